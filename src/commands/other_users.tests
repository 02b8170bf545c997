// Files of which Linux won't say whether they're open.
import io
import system
import server/scenarios { CommandResult, becomes_true, run_command, start_command, wait }
import ./scene {
  all_files, bridge, change, edit_both_sides, finish_saving, give_away, listed_copies, merged_files,
  review_list, run_during, sheet, start_saving, text_of, with_ship,
}

fn expect_kept(path: Str, comment: Str) {
  expect run_command("sync ship").exit_code < 2
  expect ([text_of(path)] + listed_copies(path)).any(text => text.contains(comment))
}

test "the watcher waits for another user's file to be closed, or for 30 s of silence"
    with scenarios {
  with_ship(() => {
    give_away(bridge)
    process = start_command("watch ship")
    wait(2s)
    file = io.open_to_write(bridge)
    file.add("10.0.0.5 horn\n")
    wait(29s)
    expect process.stderr() == "Nothing to review.\n"

    if each(true, false) {
      finish_saving(file, "# Saved\n")
      expect becomes_true(500ms, () => text_of(sheet).contains("horn"))
    } else {
      expect becomes_true(2s, () => text_of(sheet).contains("horn"))
      finish_saving(file, "# Saved\n")
    }
  })
}

test "another user's half-saved file takes no device off the other side" with scenarios {
  with_ship(() => {
    path = each(sheet, bridge)
    give_away(system.any_path(path))
    before = all_files()
    whole = text_of(path)
    cut = each(0..100)
    if cut >= whole.size { return }

    file = start_saving(system.any_path(path), whole[..cut])
    wait(29s)
    result = run_command("sync ship")
    expect result.exit_code == 2 and result.stderr == ""
    expect result.stdout.contains("Can't use {path.trim_prefix("ship/")}\n")

    finish_saving(file, whole[cut..])
    expect run_command("sync ship") == CommandResult { stdout: "Nothing to review.\n" }
    expect all_files() == before
  })
}

test "sync takes another user's edit at once, and a removal after 30 s" with scenarios {
  with_ship(() => {
    give_away(bridge)
    change(bridge, "10.0.0.1", "10.0.0.9")
    expect run_command("sync ship").stderr == "table: changed radar: address 10.0.0.1 -> 10.0.0.9\n"

    change(bridge, "10.0.0.9 radar # May\n", "")
    expect run_command("sync ship").stdout == """
      1 thing to review.

      Can't use decks/bridge.hosts
          another user may still be saving it, so it has to rest for 30s
        Nothing is updated until that's mended.

      """
    wait(30s)
    expect run_command("sync ship").stderr == "table: removed radar (10.0.0.9, bridge)\n"
  })
}

test "the watcher takes another user's removal as soon as it sees the file closed" with scenarios {
  with_ship(() => {
    give_away(bridge)
    file = start_saving(bridge, "# Bridge\n")
    process = start_command("watch ship")
    wait(20s)
    expect not process.stderr().contains("removed")

    finish_saving(file, "")
    expect becomes_true(500ms, () => text_of(sheet).contains("radar,,bridge,Furuno"))
  })
}

test "the watcher doesn't take a file for closed because its folder has arrived" with scenarios {
  with_ship(() => {
    give_away(bridge)
    process = start_command("watch ship")
    wait(2s)
    io.rename("ship/decks", "delivery")
    file = start_saving("delivery/bridge.hosts", "# Bridge\n")
    io.rename("delivery", "ship/decks")
    wait(20s)
    finish_saving(file, "10.0.0.1 radar # May\n")
    wait(1m)
    expect not process.stderr().contains("removed")
    expect text_of(review_list) == "Nothing to review.\n"
  })
}

test "what another user adds to a file that was replaced meanwhile is rescued" with scenarios {
  with_ship(() => {
    edit_both_sides()
    path = each(sheet, bridge)
    give_away(system.any_path(path))
    before = text_of(path)
    file = io.open_to_write(system.any_path(path))
    expect run_command("sync ship").exit_code == 0 and all_files() == merged_files()

    wait(167h)
    expect run_command("sync ship").exit_code == 0
    file.add("# One\n")
    expect run_command("sync ship").exit_code == 1 and listed_copies(path) == ["{before}# One\n"]
    finish_saving(file, "# Two\n")
    wait(2h)
    expect run_command("sync ship").exit_code == 1
    expect listed_copies(path) == ["{before}# One\n# Two\n"]

    // The item doesn't come back once it's dealt with, and nothing is kept for good.
    io.remove_tree("ship/rescued")
    expect run_command("sync ship").exit_code == 0
    expect not io.walk("ship", _ => true).any(entry => entry.name.contains("replaced"))
  })
}

test "another user's save at any moment of a pass is kept or rescued" with scenarios {
  set_time_limit(120s)
  with_ship(() => {
    edit_both_sides()
    path = each(sheet, bridge)
    give_away(system.any_path(path))
    file = io.open_to_write(system.any_path(path))
    (_, save) = run_during("sync ship", () => file.add("# Saved\n"))
    if save is not none { expect_kept(path, "# Saved\n") }
  })
}

test "another user's save to a file that's open across a crash is kept or rescued" with scenarios {
  with_ship(() => {
    edit_both_sides()
    give_away(bridge)
    file = io.open_to_write(bridge)
    _ = simulate(only: [:crash], () => run_command("sync ship"))
    if each(true, false) { _ = run_command("sync ship") }
    finish_saving(file, "# Saved\n")
    expect_kept(bridge, "# Saved\n")
  })
}

test "a disk that can't swap files gets no update, and isn't stuck with one" with scenarios {
  with_ship(() => {
    give_away(bridge)
    scenarios.main_host().edit_disk((edit disk) => disk.supports_swaps = false)
    change(sheet, "10.0.0.1", "10.0.0.8")
    expect run_command("sync ship").exit_code == 2 and text_of(bridge).contains("10.0.0.1")

    // Nor does such a disk say whether our own drafts are open.
    give_away("ship/decks/.twoshapes-draft-0")
    change(bridge, "10.0.0.1", "10.0.0.8")
    expect run_command("sync ship").exit_code == 0
  })
}
