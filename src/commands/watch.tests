// When the watcher makes a pass.
import io
import server/scenarios { becomes_true, run_command, start_command, wait, write_file }
import ./scene {
  add_comment, bridge, change, finish_saving, hold, mast, review_list, sheet, start_saving, text_of,
  with_ship,
}

test "the watcher catches up, follows saves on both sides, and then rests" with scenarios {
  with_ship(() => {
    change(sheet, "10.0.0.1", "10.0.0.8")
    process = start_command("watch ship")
    expect becomes_true(2s, () => text_of(bridge).contains("10.0.0.8"))
    change(hold, "pump", "bilge")
    expect becomes_true(2s, () => text_of(sheet).contains("bilge,10.0.0.3,hold,Desmi"))
    add_comment(mast, "10.0.0.8 horn\n")
    expect becomes_true(2s, () => text_of(review_list).contains("Duplicate address"))

    wait(5m)
    expect run_command("sync ship").stderr == "twoshapes: another copy is using this folder\n"
    process.signal(:term)
    expect process.wait_for_exit(1s) == 143
    expect process.stderr() == """
      decks: changed radar: address 10.0.0.1 -> 10.0.0.8
      Nothing to review.
      table: changed pump: name pump -> bilge
      1 thing to review.
        Duplicate address: 10.0.0.8

      """
  })
}

test "a pass waits for its turn, and the watcher only takes one while it makes a pass"
    with scenarios {
  with_ship(() => {
    turn = io.lock("ship/.twoshapes/", 0s)
    change(sheet, "10.0.0.1", "10.0.0.8")
    _process = start_command(each("watch ship", "sync ship"))
    wait(5s)
    expect not text_of(bridge).contains("10.0.0.8")

    _ = take turn
    expect becomes_true(2s, () => text_of(bridge).contains("10.0.0.8"))
    _ = io.lock("ship/.twoshapes/", 1s)
  })
}

test "saves that come close together are taken as one" with scenarios {
  with_ship(() => {
    process = start_command("watch ship")
    wait(2s)
    change(bridge, "10.0.0.1 radar # May\n", "")
    wait(100ms)
    add_comment(hold, "10.0.0.1 radar # May\n")
    wait(2s)
    expect process.stderr() == "Nothing to review.\ntable: changed radar: deck bridge -> hold\n"
  })
}

test "the watcher outlasts a full disk" with scenarios {
  with_ship(() => {
    change(sheet, "10.0.0.1", "10.0.0.8")
    scenarios.main_host().edit_disk((edit disk) => disk.free_bytes = 0)
    process = start_command("watch ship")
    wait(1m)
    expect process.stderr().lines().size == 1 and not text_of(bridge).contains("10.0.0.8")
    scenarios.main_host().edit_disk((edit disk) => disk.free_bytes = 1 << 30)
    expect becomes_true(10s, () => text_of(bridge).contains("10.0.0.8"))
  })
}

test "saves to other files don't keep an edit waiting for more than a minute" with scenarios {
  with_ship(() => {
    _process = start_command("watch ship")
    wait(2s)
    change(sheet, "10.0.0.1", "10.0.0.8")

    // A write's close goes unreported if its folder has been moved away by then.
    if each(false, true) {
      file = start_saving(mast, "# Mast\n")
      wait(100ms)
      io.rename("ship/decks", "delivery")
      wait(100ms)
      finish_saving(file, "")
      io.remove("delivery/mast.hosts")
      io.rename("delivery", "ship/decks")
    }

    gap_ms = each(200, 2000, 20_000, 29_000)
    for _ in 0..61_000 / gap_ms {
      wait(Duration.from_ms(gap_ms))
      write_file(hold, text_of(hold))
    }

    wait(Duration.from_ms(61_000 % gap_ms))
    expect text_of(bridge).contains("10.0.0.8")
  })
}
