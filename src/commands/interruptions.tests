// A pass that meets a kill, a power cut, a failing disk, or somebody's save.
import io
import system
import server/scenarios { CommandResult, check_concurrent, power_loss, run_command }
import ./scene {
  add_comment, all_files, bridge, change, edit_both_sides, finish_saving, give_away, hold,
  listed_copies, mast, merged_files, run_during, sheet, start_saving, text_of, with_ship,
}

test "after a kill, a power cut or a failing disk, the next pass finishes the work" with scenarios {
  with_ship(() => {
    edit_both_sides()
    if each(false, true) { give_away(bridge) }
    _ = simulate(() => run_command("sync ship"))
    expect run_command("sync ship").exit_code == 0
    power_loss()
    expect all_files() == merged_files()
  })
}

test "an edit that's taken back after a crash isn't made again" with scenarios {
  with_ship(() => {
    change(sheet, "10.0.0.1", "10.0.0.8")
    _ = simulate(() => run_command("sync ship"))
    change(sheet, "10.0.0.8", "10.0.0.1")
    expect run_command("sync ship").exit_code == 0
    expect text_of(sheet).contains("10.0.0.1") and text_of(bridge).contains("10.0.0.1")
  })
}

test "any file can be edited between a crash and the next pass" with scenarios {
  with_ship(() => {
    edit_both_sides()
    _ = simulate(() => run_command("sync ship"))
    add_comment(each(sheet, bridge, hold), "# Saved\n")
    expect run_command("sync ship").exit_code == 0
    expect all_files().map(text => text.replace("# Saved\n", "")) == merged_files()
    expect all_files().sum(text => text.count("# Saved\n")) == 1
  })
}

test "if every file is edited after a crash, no comment is lost, or the list says where it is"
    with scenarios {
  with_ship(() => {
    edit_both_sides()
    _ = simulate(() => run_command("sync ship"))
    for path in [sheet, bridge, hold] { add_comment(path, "# Saved\n") }
    result = run_command("sync ship")
    expect all_files().sum(text => text.count("# Saved\n")) == 3
    if result.exit_code == 0 {
      expect all_files().map(text => text.replace("# Saved\n", "")) == merged_files()
    } else {
      expect result.exit_code == 1 and result.stdout.contains("Half updated")
      rescued = [bridge, hold].flat_map(path => listed_copies(path))
      for comment in ["# May", "# June"] {
        expect (all_files() + rescued).any(text => text.contains(comment))
      }
    }
  })
}

test "a save at any moment of a pass is kept" with scenarios {
  set_time_limit(120s)
  with_ship(() => {
    edit_both_sides()
    path = each(sheet, bridge, hold, mast)
    (_, save) = run_during("sync ship", () => add_comment(path, "# Saved\n"))
    expect run_command("sync ship").exit_code == 0
    expect all_files().map(text => text.replace("# Saved\n", "")) == merged_files()
    expect text_of(path).contains("# Saved\n") == (save is not none)
  })
}

test "a power cut doesn't take back a save that has been carried across" with scenarios {
  with_ship(() => {
    // Like most editors, this doesn't sync.
    finish_saving(start_saving(bridge, "# Bridge\n"), "10.0.0.9 radar # May\n")
    expect run_command("sync ship").exit_code == 0
    power_loss()
    expect run_command("sync ship") == CommandResult { stdout: "Nothing to review.\n" }
    expect text_of(bridge).contains("10.0.0.9") and text_of(sheet).contains("10.0.0.9")
  })
}

test "nothing is updated while a file is open for writing" with scenarios {
  with_ship(() => {
    path = each(sheet, bridge)
    before = all_files()
    (first_line, some(rest)) = text_of(path).cut('\n') else panic("it has several lines")
    file = start_saving(system.any_path(path), "{first_line}\n")
    result = run_command("sync ship")
    expect result.exit_code == 2 and result.stderr == ""
    expect result.stdout.contains("Can't use {path.trim_prefix("ship/")}\n    another program has")

    finish_saving(file, rest)
    expect run_command("sync ship") == CommandResult { stdout: "Nothing to review.\n" }
    expect all_files() == before
  })
}

test "a line that's moved at any moment of a pass isn't taken for a removal" with scenarios {
  set_time_limit(120s)
  with_ship(() => {
    (from, to, line) =
      each((hold, bridge, "10.0.0.3 pump # June\n"), (bridge, hold, "10.0.0.1 radar # May\n"))
    (result, _) = run_during("sync ship", () => {
      add_comment(to, line)
      change(from, line, "")
    })

    expect result.exit_code == 0 and not result.stderr.contains("removed")
  })
}

test "a file that's opened at any moment of a pass keeps what's added later" with scenarios {
  set_time_limit(120s)
  with_ship(() => {
    edit_both_sides()
    path = each(sheet, bridge, hold)
    (_, opened) = run_during("sync ship", () => io.open_to_write(system.any_path(path)))
    finish_saving(opened else return, "# Saved\n")

    expect run_command("sync ship").exit_code == 0
    expect all_files().map(text => text.replace("# Saved\n", "")) == merged_files()
    expect text_of(path).contains("# Saved\n")
  })
}

test "saves to both sides at any moment of a pass undo nobody's edit" with scenarios {
  set_time_limit(120s)
  with_ship(() => {
    change(sheet, "10.0.0.3", "10.0.0.4")
    change(bridge, "10.0.0.1", "10.0.0.9")
    _ = run_during(
      "sync ship",
      () => for path in [sheet, bridge, hold] { add_comment(path, "# Saved\n") },
    )
    _ = run_command("sync ship")
    expect text_of(sheet).contains("pump,10.0.0.4") and text_of(bridge).contains("10.0.0.9 radar")
  })
}

test "two passes at once act as if one ran after the other" with scenarios {
  with_ship(() => {
    edit_both_sides()
    check_concurrent("sync ship", "sync ship", busy: ["another copy is using this folder"])
  })
}
