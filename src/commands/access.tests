// Who may read and edit the files that the program creates.
import file_details
import io
import server/scenarios { run_command, wait, write_file }
import ./scene {
  bridge, change, hold, mast, output_of, record_file, review_list, sheet, with_clashes, with_ship,
}

fn access_of(path: Path) -> (Int, Int, Int) {
  details = file_details.metadata(path, false) else panic("it's there")
  (details.mode, details.user, details.group)
}

// Gives hold.hosts and bridge.hosts different access, and adds files that aren't decks'.
fn share_decks(bridge_mode: Int) {
  scenarios.main_host().edit_disk((edit disk) => disk.user = 0)
  for path in ["ship/decks/.a.hosts", "ship/decks/a.hosts~"] { write_file(path, "# Editor's\n") }
  file_details.chown(bridge, 1001, 2001)
  file_details.chmod(bridge, bridge_mode)
  io.sync(bridge)  // Otherwise a power cut would take its access back.
  file_details.chown(hold, 1002, 2002)
  file_details.chmod(hold, 0o606)
}

test "each new deck file has the access of the first that's there" with scenarios {
  with_ship(() => {
    share_decks(each(0o664, 0o660, 0o600, 0o666, 0o755))
    if each(false, true) { io.rename(bridge, "ship/decks/wheelhouse.hosts") }
    expect run_command("sync ship").exit_code == 0
    first = if io.exists(bridge) { access_of(bridge) } else { access_of(hold) }

    change(sheet, "hold,Desmi", "aft,Desmi\nhorn,10.0.0.4,mast,")
    expect run_command("sync ship").exit_code == 0
    expect access_of("ship/decks/aft.hosts") == first and access_of(mast) == first
    expect access_of(hold) == (0o606, 1002, 2002)
  })
}

test "a new deck file has that access after a kill, a power cut or a failing disk" with scenarios {
  with_ship(() => {
    share_decks(0o660)
    change(sheet, "hold,Desmi", "mast,Desmi")
    _ = simulate(() => run_command("sync ship"))
    expect run_command("sync ship").exit_code == 0 and access_of(mast) == (0o660, 1001, 2001)
  })
}

test "a user who isn't root gives a new deck file that access only if it's in the group"
    with scenarios {
  with_ship(() => {
    mode = each(0o660, 0o666)
    share_decks(mode)
    group = each(2001, 3000)
    scenarios.main_host().edit_disk((edit disk) => {
      disk.user = 1000
      disk.group = group
    })

    wait(1m)
    change(sheet, "hold,Desmi", "mast,Desmi")
    expect run_command("sync ship").exit_code == 0
    expect access_of(mast) == (if group == 2001 { mode } else { 0o644 }, 1000, group)
  })
}

test "a new record doesn't get the deck files' access" with scenarios {
  with_clashes(() => {
    share_decks(0o666)
    _ = output_of("settle ship table --all", 0)
    expect access_of(record_file) == (0o644, 0, access_of(review_list).2)
  })
}
