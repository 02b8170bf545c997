// These tests run the real main on a simulated machine.
import file_details
import io
import sim
import server/scenarios {
  CommandResult, becomes_true, check_concurrent, power_loss, read_file, remove_file, run_command,
  start_command, wait, write_file,
}
import ./commands/scene {
  add_comment, all_files, bridge, change, hold, mast, output_of, record_file, recorded, review_list,
  run_during, sheet, text_of, with_clashes, with_ship,
}

fn table_with(radar: Str, gyro: Str, pump: Str) -> Text {
  """
    name,address,deck,maker
    radar,{radar},bridge,Furuno
    gyro,{gyro},bridge,Sperry
    pump,{pump},hold,Grundfos
    fan,10.0.0.5,hold,Novenco

    """
}

// The record has one line for each device whose line has the table's address, and no others.
fn expect_true_record() {
  lines = [
    (hold, "10.0.1.3", "kept table: pump (10.0.1.3, hold) over pump (10.0.2.3, hold)"),
    (bridge, "10.0.1.1", "kept table: radar (10.0.1.1, bridge) over radar (10.0.2.1, bridge)"),
  ]

  made = lines.filter(((path, address, _)) => text_of(path).contains(address))
  expect recorded().sorted() == made.map(line => copy line.2)
  expect text_of(review_list).count("Clash: both sides changed") == 2 - made.size
  expect text_of(bridge).contains("radar # May") and text_of(hold).contains("pump # June")
}

// The table has these rows, and the deck's file has one line for each, at the same address.
fn expect_filled(deck_file: Str, rows: [Text]) {
  for row in rows {
    [name, address, ..] = row.split(',').list()[..] else panic("it's a whole row")
    lines = text_of(deck_file).lines().filter(line => line.words().get(1) == name)
    expect text_of(sheet).lines().has(row) and lines is [line] and line.starts_with("{address} ")
  }
}

fn add_auto_row() {
  change(bridge, "10.0.0.1", "10.0.0.9")
  change(sheet, "Desmi\n", "Desmi\nvdr,auto,bridge,Danelec\n")
}

fn with_auto_for_a_removed_line(scene: fn()) {
  with_ship(() => {
    write_file(hold, "#removed# 10.0.0.3 pump # June\n")
    if each(false, true) { _ = output_of("sync ship", 0) }
    write_file(sheet, "name,address,deck,maker\nradar,10.0.0.1,bridge,\npump,auto,hold,Desmi\n")
    expect output_of("sync ship", 1).contains("Clash: ")
    scene()
  })
}

// Runs a command, and then a pass that has to leave every file and the review list as they are.
fn lasting_output_of(command: Str, exit_code: Int, logs: Str = "") -> Text {
  output = output_of(command, exit_code, logs)
  (files, list) = (all_files(), text_of(review_list))
  expect run_command("sync ship") == CommandResult { exit_code: u8(exit_code), stdout: list }
  expect all_files() == files and output.ends_with(list)
  output
}

test "sync carries edits both ways, and logs them" with scenarios {
  with_ship(() => {
    change(sheet, "bridge", "mast")
    change(hold, "10.0.0.3", "10.0.0.4")
    expect run_command("sync ship") == CommandResult {
      stdout: "Nothing to review.\n",
      stderr: """
        table: changed pump: address 10.0.0.3 -> 10.0.0.4
        decks: changed radar: deck bridge -> mast

        """,
    }

    expect text_of(sheet).contains("pump,10.0.0.4,hold,Desmi") and text_of(bridge) == "# Bridge\n"
    expect text_of("ship/decks/mast.hosts") == "10.0.0.1 radar # May\n"
    expect run_command("sync ship") == CommandResult { stdout: "Nothing to review.\n" }
  })
}

test "a clash is on the review list, and exits with 1, until the sides agree" with scenarios {
  with_ship(() => {
    change(sheet, "10.0.0.1", "10.0.0.8")
    change(bridge, "10.0.0.1", "10.0.0.9")
    result = run_command("sync ship")
    expect result.exit_code == 1 and result.stdout.contains("Clash: both sides changed radar's")
    expect text_of(review_list) == result.stdout

    change(sheet, "10.0.0.8", "10.0.0.9")
    expect run_command("sync ship").exit_code == 0
      and text_of(review_list) == "Nothing to review.\n"
  })
}

test "a file that can't be used stops all updates, and the review list says so" with scenarios {
  with_ship(() => {
    path = each("equipment.csv", "decks/bridge.hosts", ".twoshapes/state.json")
    write_file("ship/{path}", "\u{0}\u{0}")
    change(hold, "10.0.0.3", "10.0.0.4")
    result = run_command("sync ship")
    expect result.exit_code == 2 and result.stderr == ""
    expect text_of(review_list).contains("Can't use {path}\n")
  })
}

test "a missing table removes nothing" with scenarios {
  with_ship(() => {
    remove_file(sheet)
    expect run_command("sync ship").exit_code == 2
    expect text_of(bridge) == "# Bridge\n10.0.0.1 radar # May\n" and read_file(sheet) is none
  })
}

test "the wrong folder is left alone" with scenarios {
  with_ship(() => {
    expect run_command("sync ship/decks") == CommandResult {
      exit_code: 2,
      stderr: "twoshapes: \"ship/decks/equipment.csv\": no such file or folder\n",
    }

    expect read_file("ship/decks/review.txt") is none
  })
}

test "one ship gets an alias, old copies of both sides and a cut file" with scenarios {
  scenarios.run(main, autostart: false, () => {
    write_file(sheet, table_with("10.0.0.1", "10.0.0.2", "10.0.0.3"))
    write_file(bridge, "10.0.0.1 radar GYRO # May\n10.0.0.2 gyro # June\n")
    write_file(hold, "10.0.0.3 pump\n10.0.0.5 fan\n")
    expect output_of("sync ship", 1) == """
      1 thing to review.

      Duplicate name: gyro is also an alias of radar
          decks/bridge.hosts line 1: radar (10.0.0.1, bridge)
          equipment.csv row 3: gyro (10.0.0.2, bridge)
          decks/bridge.hosts line 2: gyro (10.0.0.2, bridge)
        Rename the device, or remove the alias.

      """

    write_file(bridge, "10.0.0.9 radar xband # May\n10.0.0.2 gyro # June\n10.0.0.4 horn")
    expect output_of("sync ship", 0, logs: "horn") == "Nothing to review.\n"

    write_file(sheet, table_with("10.0.0.8", "10.0.0.12", "10.0.0.3"))
    expect output_of("sync ship", 1, logs: "10.0.0.12") == """
      2 things to review.

      Clash: equipment.csv was saved without an update to horn
          decks/bridge.hosts line 3: horn (10.0.0.4, bridge)
        Make both sides the same.

      Clash: equipment.csv was saved without an update to radar
          equipment.csv row 2: radar (10.0.0.8, bridge)
          decks/bridge.hosts line 1: radar (10.0.0.9, bridge)
        Make both sides the same.

      """
    expect text_of(bridge) == "10.0.0.9 radar xband # May\n10.0.0.12 gyro # June\n10.0.0.4 horn"
    expect text_of(sheet) == table_with("10.0.0.8", "10.0.0.12", "10.0.0.3")

    write_file(sheet, table_with("10.0.0.9", "10.0.0.12", "10.0.0.3"))
    expect output_of("sync ship", 1) == """
      1 thing to review.

      Clash: equipment.csv was saved without an update to horn
          decks/bridge.hosts line 3: horn (10.0.0.4, bridge)
        Make both sides the same.

      """
    expect text_of(sheet) == table_with("10.0.0.9", "10.0.0.12", "10.0.0.3")

    write_file(bridge, "10.0.0.19 radar xband # May\n10.0.0.12 gyro # June\n")
    write_file(hold, "10.0.0.13 pump\n10.0.0.5 fan\n")
    expect output_of("sync ship", 0, logs: "10.0.0.19") == "Nothing to review.\n"

    write_file(sheet, table_with("10.0.0.18", "10.0.0.12", "10.0.0.13"))
    expect output_of("sync ship", 0, logs: "10.0.0.18") == "Nothing to review.\n"
    expect text_of(bridge).starts_with("10.0.0.18 radar ")

    write_file(bridge, "10.0.0.19 radar xband # May\n10.0.0.12 gyro # July\n")
    expect output_of("sync ship", 1) == """
      1 thing to review.

      Clash: decks/bridge.hosts was saved without an update to radar
          equipment.csv row 2: radar (10.0.0.18, bridge)
          decks/bridge.hosts line 1: radar (10.0.0.19, bridge)
        Make both sides the same.

      """
    expect text_of(sheet) == table_with("10.0.0.18", "10.0.0.12", "10.0.0.13")

    write_file(bridge, "10.0.0.18 radar xband # May\n10.0.0.12 gyro # July\n")
    write_file(hold, "10.0.0.13 pu")
    expect output_of("sync ship", 1) == """
      2 things to review.

      Not understood: decks/hold.hosts line 1
          it has no line ending, so the file may be cut short
        Put the whole file back, or end this line.

      Waiting: a mistyped or repeated line may be meant for these
          fan
          pump
        They'll be updated once it's mended.

      """
    expect text_of(sheet) == table_with("10.0.0.18", "10.0.0.12", "10.0.0.13")
  })
}

test "one ship has each kind of clash settled, and again after an old copy" with scenarios {
  scenarios.run(main, autostart: false, () => {
    write_file(sheet, """
      name,address,deck,maker
      radar,10.0.0.1,bridge,Furuno
      gyro,10.0.0.2,bridge,Sperry
      pump,10.0.0.3,hold,Grundfos
      fan,10.0.0.5,hold,Novenco
      horn,10.0.0.5,bridge,Zollner
      vdr,,mast,Danelec

      """)
    write_file(bridge, """
      10.0.0.1 radar xband # May
      10.0.0.2 gyro # June
      10.0.0.4 horn
      10.0.0.6 vdr # Capsule

      """)
    write_file(hold, "10.0.0.3 pump\n10.0.0.5 fan\n")
    expect output_of("sync ship", 1) == """
      3 things to review.

      Clash: horn was added differently on each side
          equipment.csv row 6: horn (10.0.0.5, bridge)
          decks/bridge.hosts line 3: horn (10.0.0.4, bridge)
        Make both sides the same.

      Clash: vdr was put on two decks
          equipment.csv row 7: vdr (no address, mast)
          decks/bridge.hosts line 4: vdr (10.0.0.6, bridge)
        Make both sides the same.

      Duplicate address: 10.0.0.5
          equipment.csv row 5: fan (10.0.0.5, hold)
          decks/hold.hosts line 2: fan (10.0.0.5, hold)
          equipment.csv row 6: horn (10.0.0.5, bridge)
        Give each device its own.

      """

    open = """
      name,address,deck,maker
      radar,10.0.0.8,bridge,Furuno
      gyro-a,10.0.0.2,bridge,Sperry
      pump,10.0.0.13,hold,Grundfos
      fan,10.0.0.5,hold,Novenco
      horn,10.0.0.5,bridge,Zollner
      vdr,,mast,Danelec

      """
    write_file(sheet, open)
    write_file(bridge, """
      10.0.0.9 radar xband # May
      10.0.0.2 gyro-b # June
      10.0.0.4 horn
      10.0.0.6 vdr # Capsule

      """)
    write_file(hold, "10.0.0.5 fan\n")
    expect output_of("settle ship table --all", 1, logs: "vdr") == """
      Not settled: gyro-a, as it has changed since the review list
      Not settled: horn, as its address is taken
      Not settled: pump, as it has changed since the review list
      Not settled: radar, as it has changed since the review list
      Settled: vdr (10.0.0.6, mast)

      5 things to review.

      Clash: both sides changed gyro's name (was gyro)
          equipment.csv row 3: gyro-a (10.0.0.2, bridge)
          decks/bridge.hosts line 2: gyro-b (10.0.0.2, bridge)
        Make both sides the same.

      Clash: pump (10.0.0.3, hold) was removed from the deck files, and changed on the other side
          equipment.csv row 4: pump (10.0.0.13, hold)
        Make both sides the same.

      Clash: both sides changed radar's address (was 10.0.0.1)
          equipment.csv row 2: radar (10.0.0.8, bridge)
          decks/bridge.hosts line 1: radar (10.0.0.9, bridge)
        Make both sides the same.

      Clash: horn was added differently on each side
          equipment.csv row 6: horn (10.0.0.5, bridge)
          decks/bridge.hosts line 3: horn (10.0.0.4, bridge)
        Make both sides the same.

      Duplicate address: 10.0.0.5
          equipment.csv row 5: fan (10.0.0.5, hold)
          decks/hold.hosts line 1: fan (10.0.0.5, hold)
          equipment.csv row 6: horn (10.0.0.5, bridge)
        Give each device its own.

      """

    expect output_of("settle ship decks pump GYRO-A horn fan gyro", 1, logs: "gyro-b") == """
      Not settled: fan, as no clash is listed
      Settled: gyro-b (10.0.0.2, bridge)
      Settled: horn (10.0.0.4, bridge)
      Settled: pump removed

      1 thing to review.

      Clash: both sides changed radar's address (was 10.0.0.1)
          equipment.csv row 2: radar (10.0.0.8, bridge)
          decks/bridge.hosts line 1: radar (10.0.0.9, bridge)
        Make both sides the same.

      """

    expect output_of("settle ship table", 2) == ""

    expect output_of("settle ship table radar", 0, logs: "10.0.0.8")
      == "Settled: radar (10.0.0.8, bridge)\n\nNothing to review.\n"

    write_file(sheet, open)
    expect output_of("sync ship", 1) == """
      5 things to review.

      Clash: equipment.csv was saved without an update to gyro-b
          equipment.csv row 3: gyro-a (10.0.0.2, bridge)
          decks/bridge.hosts line 2: gyro-b (10.0.0.2, bridge)
        Make both sides the same.

      Clash: equipment.csv was saved without an update to horn
          equipment.csv row 6: horn (10.0.0.5, bridge)
          decks/bridge.hosts line 3: horn (10.0.0.4, bridge)
        Make both sides the same.

      Clash: equipment.csv was saved without an update to vdr
          decks/mast.hosts line 1: vdr (10.0.0.6, mast)
        Make both sides the same.

      Clash: equipment.csv was saved without an update to pump
          equipment.csv row 4: pump (10.0.0.13, hold)
        Make both sides the same.

      Duplicate address: 10.0.0.5
          equipment.csv row 5: fan (10.0.0.5, hold)
          decks/hold.hosts line 1: fan (10.0.0.5, hold)
          equipment.csv row 6: horn (10.0.0.5, bridge)
        Give each device its own.

      """

    write_file("ship/decks/aft.hosts", "10.0.0.300 ais\n")
    expect output_of("settle ship decks --all", 1, logs: "horn") == """
      Not settled: gyro-b, as something else must be mended first
      Settled: horn (10.0.0.4, bridge)
      Not settled: pump, as something else must be mended first
      Settled: vdr (10.0.0.6, mast)

      3 things to review.

      Clash: equipment.csv was saved without an update to gyro-b
          equipment.csv row 3: gyro-a (10.0.0.2, bridge)
          decks/bridge.hosts line 2: gyro-b (10.0.0.2, bridge)
        Make both sides the same.

      Clash: equipment.csv was saved without an update to pump
          equipment.csv row 4: pump (10.0.0.13, hold)
        Make both sides the same.

      Not understood: decks/aft.hosts line 1
          "10.0.0.300" can't be a device's address
        Mend it, or start it with "# " to make it a comment.

      """

    write_file("ship/decks/aft.hosts", "10.0.0.30 ais\n")
    expect output_of("settle ship decks --all", 0, logs: "ais") == """
      Settled: gyro-b (10.0.0.2, bridge)
      Settled: pump removed

      Nothing to review.

      """

    expect text_of(sheet) == """
      name,address,deck,maker
      radar,10.0.0.8,bridge,Furuno
      gyro-b,10.0.0.2,bridge,Sperry
      pump,,hold,Grundfos
      fan,10.0.0.5,hold,Novenco
      horn,10.0.0.4,bridge,Zollner
      vdr,10.0.0.6,mast,Danelec
      ais,10.0.0.30,aft,

      """
    expect text_of(bridge) == "10.0.0.8 radar xband # May\n10.0.0.2 gyro-b # June\n10.0.0.4 horn\n"
    expect text_of(mast) == "10.0.0.6 vdr # Capsule\n"
    expect recorded() == [
      "kept table: vdr (no address, mast) over vdr (10.0.0.6, bridge)",
      "kept decks: gyro-b (10.0.0.2, bridge) over gyro-a (10.0.0.2, bridge)",
      "kept decks: horn (10.0.0.4, bridge) over horn (10.0.0.5, bridge)",
      "kept decks: nothing over pump (10.0.0.13, hold)",
      "kept table: radar (10.0.0.8, bridge) over radar (10.0.0.9, bridge)",
      "kept decks: horn (10.0.0.4, bridge) over horn (10.0.0.5, bridge)",
      "kept decks: vdr (10.0.0.6, mast) over nothing",
      "kept decks: gyro-b (10.0.0.2, bridge) over gyro-a (10.0.0.2, bridge)",
      "kept decks: nothing over pump (10.0.0.13, hold)",
    ]
  })
}

test "settle needs a side, and either names or --all" with scenarios {
  with_clashes(() => {
    add_comment(hold, "10.0.0.5 fan\n")
    before = all_files() + [text_of(review_list)]
    rest = each("", "--all", "radar", "shore radar", "shore --all", "decks", "table radar --all")
    expect output_of("settle ship {rest}".trim(), 2) == ""
    expect all_files() + [text_of(review_list)] == before and read_file(record_file) is none
  })
}

test "settle stops as sync does, and a list that only says why shows no clash" with scenarios {
  with_clashes(() => {
    write_file(mast, "\u{0}")
    expect output_of("settle ship table radar", 2) == output_of("sync ship", 2)
    remove_file(mast)
    if each(false, true) { remove_file(review_list) }
    expect output_of("settle ship table radar", 1).starts_with("Not settled: radar, as it has")
    expect read_file(record_file) is none
    expect output_of("settle ship table radar", 1).starts_with("Settled: radar")
  })
}

test "a refusal exits with 1, though nothing is left to review" with scenarios {
  with_clashes(() => {
    expect output_of("settle ship decks radar pump Horn", 1).ends_with("\n\nNothing to review.\n")
    expect output_of("settle ship decks --all", 0) == "Nothing to review.\n"
  })
}

test "nothing is settled while the record can't be written, and the list keeps its clashes"
    with scenarios {
  with_clashes(() => {
    (before, list) = (all_files(), text_of(review_list))
    var open: io.File? = none
    match each(0..3) {
      0 => io.make_folders(record_file)
      1 => open = io.open_to_write(record_file)
      else => {
        write_file(record_file, "")
        file_details.chmod(record_file, 0o444)
      }
    }

    expect output_of("settle ship table --all", 2, logs: "settled.txt") == list
    expect output_of("sync ship", 1) == list and all_files() == before
    _ = take open
    io.remove(record_file)
    expect output_of("settle ship table --all", 0).count("Settled:") == 2 and recorded().size == 2
  })
}

test "after a kill, a power cut or a failing disk, the record has just what was settled"
    with scenarios {
  set_time_limit(300s)
  with_clashes(() => {
    if each(false, true) { write_file(record_file, "") }
    result = simulate(() => run_command("settle ship table --all"))
    saved = each(List<Text>(), [bridge], [bridge, hold], [record_file], [bridge, hold, record_file])
    for path in saved {
      add_comment(path, if path == record_file { " \n" } else { "# Saved\n" })
    }

    expect run_command("sync ship").exit_code < 2
    power_loss()
    if saved.has(record_file) { change(record_file, " \n", "") }
    expect_true_record()
    expect recorded().size >= result.stdout.count("Settled:")
    expect all_files().sum(text => text.count("# Saved\n"))
      == saved.count(path => path != record_file)
  })
}

test "saves at any moment of settling are kept, and each settlement is made and recorded once"
    with scenarios {
  set_time_limit(120s)
  with_clashes(() => {
    (result, saves) = run_during(
      "settle ship table radar pump",
      () => for path in [bridge, hold] { add_comment(path, "# Saved\n") },
    )
    expect result.stdout.starts_with(
      "Settled: pump (10.0.1.3, hold)\nSettled: radar (10.0.1.1, bridge)\n\n"
    )
    expect_true_record()
    expect recorded().size == 2
    expect all_files().sum(text => text.count("# Saved\n")) == if saves is none { 0 } else { 2 }
  })
}

test "a torn update doesn't add a device whose settlement it failed to make" with scenarios {
  with_clashes(() => {
    write_file(hold, "# Hold\n")
    _ = output_of("sync ship", 1)
    _ = simulate(only: [:crash], () => run_command("settle ship table --all"))
    for path in [bridge, hold] { add_comment(path, "# Saved\n") }
    list = run_command("sync ship").stdout
    is_recorded = recorded().has("kept table: pump (10.0.1.3, hold) over nothing")
    expect text_of(hold).contains("pump") == is_recorded
    expect list.contains("Clash: pump") == not is_recorded
  })
}

test "settle works beside the watcher, which still keeps out sync and a second watcher"
    with scenarios {
  with_clashes(() => {
    process = start_command("watch ship")
    wait(2s)
    open = text_of(sheet)
    expect output_of("settle ship decks --all", 0).count("Settled:") == 2
    for command in ["sync ship", "watch ship"] { _ = output_of(command, 2, logs: "another copy") }
    wait(2s)
    expect process.stderr().ends_with("Nothing to review.\n")

    // The watcher knows what was written, though it didn't write it.
    write_file(sheet, open)
    expect becomes_true(2s, () => text_of(review_list).count("saved without an update") == 2)
    expect recorded().size == 2 and not process.stderr().contains("decks:")
  })
}

test "a list that's written while settle waits for its turn doesn't count" with scenarios {
  with_clashes(() => {
    seen = text_of(review_list)
    change(bridge, "10.0.2.1", "10.0.3.1")
    unseen = output_of("sync ship", 1)
    write_file(review_list, seen)

    turn = io.lock("ship/.twoshapes/", 0s)
    process = start_command("settle ship table radar")
    wait(1m)
    write_file(review_list, unseen)
    _ = take turn
    expect process.wait_for_exit(5s) == 1 and process.stdout().starts_with("Not settled: radar")
  })
}

test "a value that's saved at any moment of settling isn't overridden" with scenarios {
  set_time_limit(120s)
  with_clashes(() => {
    (_, save) = run_during("settle ship table radar", () => write_file(bridge, "10.0.3.1 radar\n"))
    if save is none { return }
    expect output_of("sync ship", 1).contains("radar (10.0.3.1, bridge)")
    expect text_of(sheet).contains("radar,10.0.1.1") and recorded().size <= 1
  })
}

test "the watcher, two settles and a technician can all act at once" with scenarios {
  set_time_limit(120s)
  with_clashes(() => {
    simulate(only: [], () => {
      watching = start_command("watch ship")
      first = start_command("settle ship table --all")
      second = start_command("settle ship table pump radar")
      wait(Duration.from_ms(Sim.below(500)))
      write_file(mast, "10.0.0.4 horn\n")
      for process in [first, second] { expect process.wait_for_exit(10m) is some(0 | 1) }
      expect (first.stdout() + second.stdout()).count("Settled:") == 2
      expect becomes_true(10m, () => text_of(sheet).contains("horn"))
      watching.signal(:term)
      expect watching.wait_for_exit(1m) == 143
    })

    expect output_of("sync ship", 0) == "Nothing to review.\n"
    expect_true_record()
  })
}

test "settle acts as if it ran before or after another command" with scenarios {
  set_time_limit(120s)
  with_clashes(() => {
    check_concurrent(
      "settle ship table radar",
      each("settle ship decks --all", "sync ship"),
      reads: ["sync ship"],
    )
  })
}

test "one ship has rows filled in, and again after a save without reloading" with scenarios {
  scenarios.run(main, autostart: false, () => {
    write_file(sheet, """
      name,address,deck,maker
      radar,10.1.0.9,bridge,Furuno
      gyro,10.1.0.10,bridge,Sperry
      sat,fd00::20,bridge,Cobham
      pump,10.2.0.3,hold,Grundfos
      vdr,auto,bridge,Danelec

      """)
    write_file(bridge, """
      10.1.0.10 gyro # June
      10.1.0.9 radar xband
      fd00::20 sat

      """)
    write_file(hold, "10.2.0.3 pump\n")
    expect output_of("sync ship", 0, logs: "10.1.0.11") == "Nothing to review.\n"

    write_file(sheet, """
      name,address,deck,maker
      radar,10.1.0.9,bridge,Furuno
      gyro,10.1.0.10,bridge,Sperry
      sat,fd00::20,bridge,Cobham
      pump,10.2.0.3,hold,Grundfos
      vdr,auto,bridge,Danelec
      lamp,AUTO,hold,Glamox
      ais,auto,Bridge,Saab
      fan,Auto,hold,Novenco

      """)
    expect output_of("sync ship", 0, logs: "10.1.0.12") == "Nothing to review.\n"
    expect_filled(bridge, ["vdr,10.1.0.11,bridge,Danelec", "ais,10.1.0.12,Bridge,Saab"])
    expect_filled(hold, ["lamp,10.2.0.4,hold,Glamox", "fan,10.2.0.5,hold,Novenco"])

    write_file(bridge, """
      10.1.0.10 gyro vdr lamp fan # June
      10.1.0.9 radar xband
      fd00::20 sat
      10.1.0.11 vdr
      10.1.0.12 ais

      """)
    expect output_of("sync ship", 1) == """
      3 things to review.

      Duplicate name: vdr is also an alias of gyro
          decks/bridge.hosts line 1: gyro (10.1.0.10, bridge)
          equipment.csv row 6: vdr (10.1.0.11, bridge)
          decks/bridge.hosts line 4: vdr (10.1.0.11, bridge)
        Rename the device, or remove the alias.

      Duplicate name: lamp is also an alias of gyro
          decks/bridge.hosts line 1: gyro (10.1.0.10, bridge)
          equipment.csv row 7: lamp (10.2.0.4, hold)
          decks/hold.hosts line 2: lamp (10.2.0.4, hold)
        Rename the device, or remove the alias.

      Duplicate name: fan is also an alias of gyro
          decks/bridge.hosts line 1: gyro (10.1.0.10, bridge)
          equipment.csv row 9: fan (10.2.0.5, hold)
          decks/hold.hosts line 3: fan (10.2.0.5, hold)
        Rename the device, or remove the alias.

      """
  })
}

test "auto counts removed lines, and what the same pass adds" with scenarios {
  scenarios.run(main, autostart: false, () => {
    write_file(sheet, """
      name,address,deck,maker
      fan,auto,hold,Novenco
      pump,10.2.0.3,hold,Grundfos
      vdr,auto,bridge,Danelec
      gyro,10.1.0.5,bridge,Sperry

      """)
    write_file(hold, "#removed# 10.2.0.7 winch # Scrapped\n10.2.0.3 pump\n")
    write_file(bridge, "10.1.0.1 radar\n")
    expect output_of("sync ship", 0, logs: "10.2.0.8") == "Nothing to review.\n"
    expect_filled(hold, ["fan,10.2.0.8,hold,Novenco"])
    expect_filled(bridge, ["vdr,10.1.0.6,bridge,Danelec"])
  })
}

test "rows that get no address are listed, and filled in once they can be" with scenarios {
  scenarios.run(main, autostart: false, () => {
    write_file(sheet, """
      name,address,deck,maker
      pump,10.3.0.253,aft,Grundfos
      winch,auto,aft,Hatlapa
      horn,auto,mast,Zollner
      crane,auto,aft,Liebherr

      """)
    write_file("ship/decks/aft.hosts", "10.3.0.253 pump # Ballast\n")
    expect output_of("sync ship", 1, logs: "10.3.0.254") == """
      2 things to review.

      No address: horn
          equipment.csv row 4: horn (auto, mast)
        Type an address in this row.

      No address: crane
          equipment.csv row 5: crane (auto, aft)
        Type an address in this row.

      """

    write_file(sheet, """
      name,address,deck,maker
      winch,10.3.0.254,aft,Hatlapa
      horn,auto,mast,Zollner
      crane,auto,aft,Liebherr

      """)
    expect output_of("sync ship", 1, logs: "removed pump") == """
      2 things to review.

      No address: horn
          equipment.csv row 3: horn (auto, mast)
        Type an address in this row.

      No address: crane
          equipment.csv row 4: crane (auto, aft)
        Type an address in this row.

      """

    write_file(
      "ship/decks/aft.hosts",
      """
        #removed# 10.3.0.253 pump # Ballast
        10.3.0.254 winch
        10.3.0.20 crane

        """,
    )
    write_file(mast, "10.4.0.1 lamp\n")
    expect output_of("sync ship", 0, logs: "10.4.0.2") == "Nothing to review.\n"
    expect_filled("ship/decks/aft.hosts", [
      "winch,10.3.0.254,aft,Hatlapa", "crane,10.3.0.20,aft,Liebherr",
    ])
    expect_filled(mast, ["horn,10.4.0.2,mast,Zollner"])
  })
}

test "auto is mistyped in a deck's file, and localhost gives no address" with scenarios {
  scenarios.run(main, autostart: false, () => {
    write_file(sheet, """
      name,address,deck,maker
      pump,10.2.0.3,hold,Grundfos
      horn,auto,mast,Zollner

      """)
    write_file(hold, "10.2.0.3 pump\nauto fan\n")
    write_file(mast, "127.0.0.1 localhost\nfd00::30 lamp\n")
    expect output_of("sync ship", 1) == """
      2 things to review.

      Not understood: decks/hold.hosts line 2
          "auto" can't be a device's address
        Mend it, or start it with "# " to make it a comment.

      No address: horn
          equipment.csv row 3: horn (auto, mast)
        Type an address in this row.

      """
  })
}

test "a row gets one address, after a kill, a power cut or a failing disk" with scenarios {
  with_ship(() => {
    add_auto_row()
    open = text_of(sheet)
    _ = simulate(() => run_command("sync ship"))
    if each(false, true) { write_file(sheet, open) }
    _ = run_command("sync ship")
    expect_filled(bridge, ["vdr,10.0.0.10,bridge,Danelec"])
    expect text_of(bridge).contains("10.0.0.9 radar") and not text_of(review_list).contains("vdr")
  })
}

test "a row gets one address, though the table is saved again at any moment of the pass"
    with scenarios {
  set_time_limit(120s)
  with_ship(() => {
    add_auto_row()
    open = text_of(sheet)
    _ = run_during("sync ship", () => write_file(sheet, open))
    _ = run_command("sync ship")
    expect_filled(bridge, ["vdr,10.0.0.10,bridge,Danelec"])
    expect text_of(bridge).contains("10.0.0.9 radar") and not text_of(review_list).contains("vdr")
  })
}

test "the watcher fills in a row once its deck has an address, and lists it last until then"
    with scenarios {
  with_ship(() => {
    write_file("ship/rescued/1/equipment.csv", "")
    _process = start_command("watch ship")
    change(sheet, "Desmi\n", "Desmi\nhorn,auto,mast,\n")
    expect becomes_true(2s, () => text_of(review_list).ends_with("Type an address in this row.\n"))
    expect text_of(review_list).contains("Half updated")

    write_file(mast, "10.4.0.1 lamp\n")
    expect becomes_true(2s, () => not text_of(review_list).contains("horn"))
    expect_filled(mast, ["horn,10.4.0.2,mast,"])
  })
}

test "settling fills in or clears a row that says auto, whose line was removed" with scenarios {
  with_auto_for_a_removed_line(() => {
    (side, summary, row, line) = each(
      ("table", "pump (auto, hold)", "pump,10.0.0.4,", "10.0.0.4 pump # June\n"),
      ("decks", "pump removed", "pump,,", "#removed# 10.0.0.3 pump # June\n"),
    )
    expect output_of("settle ship {side} pump", 0) == "Settled: {summary}\n\nNothing to review.\n"
    expect text_of(sheet).ends_with("{row}hold,Desmi\n") and text_of(hold) == line
    expect recorded().size == 1
  })
}

test "after a crash, such a row is filled in just if its settlement was recorded" with scenarios {
  set_time_limit(120s)
  with_auto_for_a_removed_line(() => {
    _ = simulate(() => run_command("settle ship table pump"))
    is_settled = run_command("sync ship").exit_code == 0
    expect text_of(hold).starts_with(if is_settled { "10.0.0.4 pump" } else { "#removed# " })
    expect recorded()
      == if is_settled { ["kept table: pump (auto, hold) over nothing"] } else { [] }
  })
}

test "the first list already has the name that both sides chose, and its lasting order"
    with scenarios {
  with_ship(() => {
    change(sheet, "radar,10.0.0.1,bridge", "antenna,10.0.0.1,mast")
    change(sheet, "10.0.0.3", "10.0.0.8")
    write_file(bridge, "# Bridge\n")
    write_file(hold, "10.0.0.9 pump\n10.0.0.1 antenna\n")
    first = output_of("sync ship", 1)
    expect first.starts_with("2 things to review.\n\nClash: both sides changed antenna's deck")
    expect output_of("sync ship", 1) == first and text_of(review_list) == first
  })
}

test "one ship keeps its devices apart, and their details, through old copies and slips"
    with scenarios {
  scenarios.run(main, autostart: false, () => {
    write_file(sheet, """
      name,address,deck,maker
      radar,10.1.0.9,bridge,Furuno
      vdr,10.1.0.10,bridge,JRC
      cam,10.1.0.5,bridge,Axis
      bell,10.2.0.1,mast,Zollner
      pump,10.3.0.1,hold

      """)
    write_file(bridge, """
      10.1.0.9 radar xband # May
      10.1.0.10 vdr capsule # June
      10.1.0.5 cam cctv # Port wing

      """)
    write_file(mast, "10.2.0.1 bell\n")
    write_file(hold, "10.3.0.1 pump # Ballast\n")
    expect lasting_output_of("sync ship", 0) == "Nothing to review.\n"

    write_file(sheet, """
      name,address,deck,maker
      radar,10.1.0.9,mast,Furuno
      vdr,10.2.0.5,mast,JRC
      cam,10.1.0.5,bridge,Axis
      bell,10.2.0.1,mast,Zollner
      pump,10.3.0.1,hold
      fan,10.3.0.2,hold,Novenco

      """)
    write_file(bridge, """
      10.1.0.9 radar xband # May
      #removed# 10.1.0.10 vdr capsule # June
      10.1.0.5 cam cctv # Port wing

      """)
    expect lasting_output_of("sync ship", 1, logs: "fan") == """
      1 thing to review.

      Clash: vdr (10.1.0.10, bridge) was removed from the deck files, and changed on the other side
          equipment.csv row 3: vdr (10.2.0.5, mast)
        Make both sides the same.

      """

    write_file(bridge, """
      #removed# 10.1.0.10 vdr capsule # June
      10.1.0.5 cam cctv # Port wing
      10.1.0.10 printer # Chart table

      """)
    write_file(mast, "10.2.0.1 bell # Brass\n")
    write_file(hold, "10.3.0.1 pump # Ballast\n10.3.0.2 winch mooring # Cable 7\n")
    expect lasting_output_of("sync ship", 1, logs: "added printer") == """
      4 things to review.

      Clash: decks/hold.hosts was saved without an update to fan
          equipment.csv row 7: fan (10.3.0.2, hold)
        Make both sides the same.

      Clash: decks/mast.hosts was saved without an update to radar
          equipment.csv row 2: radar (10.1.0.9, mast)
        Make both sides the same.

      Clash: vdr (10.1.0.10, bridge) was removed from the deck files, and changed on the other side
          equipment.csv row 3: vdr (10.2.0.5, mast)
        Make both sides the same.

      Duplicate address: 10.3.0.2
          equipment.csv row 7: fan (10.3.0.2, hold)
          decks/hold.hosts line 2: winch (10.3.0.2, hold)
        Give each device its own.

      """

    write_file(hold, "10.3.0.1 pump # Ballast\n10.3.0.3 winch mooring # Cable 7\n")
    expect lasting_output_of("settle ship table --all", 0, logs: "added winch") == """
      Settled: fan (10.3.0.2, hold)
      Settled: radar (10.1.0.9, mast)
      Settled: vdr (10.2.0.5, mast)

      Nothing to review.

      """
    expect text_of(mast) == """
      10.2.0.1 bell # Brass
      10.1.0.9        radar xband # May
      10.2.0.5 vdr capsule # June

      """
    expect text_of(sheet).ends_with("Novenco\nprinter,10.1.0.10,bridge,\nwinch,10.3.0.3,hold,\n")
    expect text_of(bridge) == "10.1.0.5 cam cctv # Port wing\n10.1.0.10 printer # Chart table\n"
    expect text_of(hold).ends_with("10.3.0.3 winch mooring # Cable 7\n10.3.0.2        fan\n")

    write_file(sheet, """
      name,address,deck,maker
      radar,10.1.0.9,mast,Furuno
      vdr,10.2.0.5,mast,JRC
      cam-2,10.1.0.5,bridge,Axis
      bell,10.2.0.1,mast,Zollner
      pump,10.3.0.1,hold
      fan,10.3.0.2,hold,Novenco
      printer,10.1.0.10,bridge,
      winch,10.3.0.3,hold,

      """)
    write_file(bridge, """
      10.1.0.5 cam cctv # Port wing
      10.1.0.10 printer # Chart table
      10.1.0.20 cam-2 # Stern

      """)
    expect lasting_output_of("sync ship", 1) == """
      1 thing to review.

      Duplicate name: cam-2
          equipment.csv row 4: cam-2 (10.1.0.5, bridge)
          decks/bridge.hosts line 3: cam-2 (10.1.0.20, bridge)
        Give each device its own.

      """

    write_file(sheet, """
      name,address,deck,maker
      radar,10.1.0.9,mast,Furuno
      vdr,10.2.0.5,mast,JRC
      cam-2,10.1.0.5,bridge,Axis
      buzzer,10.2.0.1,hold,Zollner
      pump,10.3.0.1,hold
      fan,10.3.0.2,hold,Novenco
      printer,10.1.0.10,bridge,
      winch,10.3.0.3,hold,

      """)
    write_file(bridge, """
      10.1.0.5 cam cctv # Port wing
      10.1.0.10 printer # Chart table
      10.1.0.20 cam-2 # Stern
      10.2.0.1 buzzer # Brass

      """)
    write_file(mast, "10.1.0.9 radar xband # May\n10.2.0.5 vdr capsule # June\n")
    saved = all_files()
    expect lasting_output_of("sync ship", 1) == """
      2 things to review.

      Clash: both sides changed buzzer's deck (was mast)
          equipment.csv row 5: buzzer (10.2.0.1, hold)
          decks/bridge.hosts line 4: buzzer (10.2.0.1, bridge)
        Make both sides the same.

      Duplicate name: cam-2
          equipment.csv row 4: cam-2 (10.1.0.5, bridge)
          decks/bridge.hosts line 3: cam-2 (10.1.0.20, bridge)
        Give each device its own.

      """
    expect all_files() == saved

    write_file(sheet, """
      name,address,deck,maker
      radar,10.1.0.9,mast,Furuno
      vdr,10.2.0.5,mast,JRC
      cam-1,10.1.0.5,bridge,Axis
      buzzer,10.2.0.1,hold,Zollner
      pump,10.3.0.1,hold
      fan,10.3.0.2,hold,Novenco
      printer,10.1.0.10,bridge,
      winch,10.3.0.3,hold,

      """)
    expect lasting_output_of("sync ship", 1, logs: "cam -> cam-1") == """
      1 thing to review.

      Clash: both sides changed buzzer's deck (was mast)
          equipment.csv row 5: buzzer (10.2.0.1, hold)
          decks/bridge.hosts line 4: buzzer (10.2.0.1, bridge)
        Make both sides the same.

      """

    write_file(sheet, """
      name,address,deck,maker
      radar,10.1.0.9,mast,Furuno
      vdr,10.2.0.5,mast,JRC
      cam-1,10.1.0.5,bridge,Axis
      buzzer,10.2.0.1,hold,Zollner
      pump,,10.3.0.1,hold
      fan,10.3.0.2,hold,Novenco
      printer,10.1.0.10,bridge,
      winch,10.3.0.3,hold,
      cam-2,10.1.0.20,bridge,

      """)
    expect lasting_output_of("sync ship", 1) == """
      3 things to review.

      Clash: both sides changed buzzer's deck (was mast)
          equipment.csv row 5: buzzer (10.2.0.1, hold)
          decks/bridge.hosts line 4: buzzer (10.2.0.1, bridge)
        Make both sides the same.

      Not understood: equipment.csv row 6
          its address is in the wrong column
        Mend it, or start it with "# " to make it a comment.

      Waiting: a mistyped or repeated line may be meant for these
          pump
        They'll be updated once it's mended.

      """
    expect text_of(bridge).starts_with("10.1.0.5 cam-1 cctv # Port wing\n")
    expect text_of(hold).starts_with("10.3.0.1 pump # Ballast\n")
  })
}
