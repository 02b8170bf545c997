// Rows whose address is `auto`.
import server/scenarios { becomes_true, run_command, start_command, write_file }
import ../main
import ./scene {
  bridge, change, hold, mast, output_of, recorded, review_list, run_during, sheet, text_of,
  with_ship,
}

// The table has these rows, and the deck's file has one line for each, at the same address.
fn expect_filled(deck_file: Str, rows: [Text]) {
  for row in rows {
    [name, address, ..] = row.split(',').list()[..] else panic("it's a whole row")
    lines = text_of(deck_file).lines().filter(line => line.words().get(1) == name)
    expect text_of(sheet).lines().has(row) and lines is [line] and line.starts_with("{address} ")
  }
}

fn add_auto_row() {
  change(bridge, "10.0.0.1", "10.0.0.9")
  change(sheet, "Desmi\n", "Desmi\nvdr,auto,bridge,Danelec\n")
}

fn with_auto_for_a_removed_line(scene: fn()) {
  with_ship(() => {
    write_file(hold, "#removed# 10.0.0.3 pump # June\n")
    if each(false, true) { _ = output_of("sync ship", 0) }
    write_file(sheet, "name,address,deck,maker\nradar,10.0.0.1,bridge,\npump,auto,hold,Desmi\n")
    expect output_of("sync ship", 1).contains("Clash: ")
    scene()
  })
}

test "one ship has rows filled in, and again after a save without reloading" with scenarios {
  scenarios.run(main.main, autostart: false, () => {
    write_file(sheet, """
      name,address,deck,maker
      radar,10.1.0.9,bridge,Furuno
      gyro,10.1.0.10,bridge,Sperry
      sat,fd00::20,bridge,Cobham
      pump,10.2.0.3,hold,Grundfos
      vdr,auto,bridge,Danelec

      """)
    write_file(bridge, """
      10.1.0.10 gyro # June
      10.1.0.9 radar xband
      fd00::20 sat

      """)
    write_file(hold, "10.2.0.3 pump\n")
    expect output_of("sync ship", 0, logs: "10.1.0.11") == "Nothing to review.\n"

    write_file(sheet, """
      name,address,deck,maker
      radar,10.1.0.9,bridge,Furuno
      gyro,10.1.0.10,bridge,Sperry
      sat,fd00::20,bridge,Cobham
      pump,10.2.0.3,hold,Grundfos
      vdr,auto,bridge,Danelec
      lamp,AUTO,hold,Glamox
      ais,auto,Bridge,Saab
      fan,Auto,hold,Novenco

      """)
    expect output_of("sync ship", 0, logs: "10.1.0.12") == "Nothing to review.\n"
    expect_filled(bridge, ["vdr,10.1.0.11,bridge,Danelec", "ais,10.1.0.12,Bridge,Saab"])
    expect_filled(hold, ["lamp,10.2.0.4,hold,Glamox", "fan,10.2.0.5,hold,Novenco"])

    write_file(bridge, """
      10.1.0.10 gyro vdr lamp fan # June
      10.1.0.9 radar xband
      fd00::20 sat
      10.1.0.11 vdr
      10.1.0.12 ais

      """)
    expect output_of("sync ship", 1) == """
      3 things to review.

      Duplicate name: vdr is also an alias of gyro
          decks/bridge.hosts line 1: gyro (10.1.0.10, bridge)
          equipment.csv row 6: vdr (10.1.0.11, bridge)
          decks/bridge.hosts line 4: vdr (10.1.0.11, bridge)
        Rename the device, or remove the alias.

      Duplicate name: lamp is also an alias of gyro
          decks/bridge.hosts line 1: gyro (10.1.0.10, bridge)
          equipment.csv row 7: lamp (10.2.0.4, hold)
          decks/hold.hosts line 2: lamp (10.2.0.4, hold)
        Rename the device, or remove the alias.

      Duplicate name: fan is also an alias of gyro
          decks/bridge.hosts line 1: gyro (10.1.0.10, bridge)
          equipment.csv row 9: fan (10.2.0.5, hold)
          decks/hold.hosts line 3: fan (10.2.0.5, hold)
        Rename the device, or remove the alias.

      """
  })
}

test "auto counts removed lines, and what the same pass adds" with scenarios {
  scenarios.run(main.main, autostart: false, () => {
    write_file(sheet, """
      name,address,deck,maker
      fan,auto,hold,Novenco
      pump,10.2.0.3,hold,Grundfos
      vdr,auto,bridge,Danelec
      gyro,10.1.0.5,bridge,Sperry

      """)
    write_file(hold, "#removed# 10.2.0.7 winch # Scrapped\n10.2.0.3 pump\n")
    write_file(bridge, "10.1.0.1 radar\n")
    expect output_of("sync ship", 0, logs: "10.2.0.8") == "Nothing to review.\n"
    expect_filled(hold, ["fan,10.2.0.8,hold,Novenco"])
    expect_filled(bridge, ["vdr,10.1.0.6,bridge,Danelec"])
  })
}

test "rows that get no address are listed, and filled in once they can be" with scenarios {
  scenarios.run(main.main, autostart: false, () => {
    write_file(sheet, """
      name,address,deck,maker
      pump,10.3.0.253,aft,Grundfos
      winch,auto,aft,Hatlapa
      horn,auto,mast,Zollner
      crane,auto,aft,Liebherr

      """)
    write_file("ship/decks/aft.hosts", "10.3.0.253 pump # Ballast\n")
    expect output_of("sync ship", 1, logs: "10.3.0.254") == """
      2 things to review.

      No address: horn
          equipment.csv row 4: horn (auto, mast)
        Type an address in this row.

      No address: crane
          equipment.csv row 5: crane (auto, aft)
        Type an address in this row.

      """

    write_file(sheet, """
      name,address,deck,maker
      winch,10.3.0.254,aft,Hatlapa
      horn,auto,mast,Zollner
      crane,auto,aft,Liebherr

      """)
    expect output_of("sync ship", 1, logs: "removed pump") == """
      2 things to review.

      No address: horn
          equipment.csv row 3: horn (auto, mast)
        Type an address in this row.

      No address: crane
          equipment.csv row 4: crane (auto, aft)
        Type an address in this row.

      """

    write_file(
      "ship/decks/aft.hosts",
      """
        #removed# 10.3.0.253 pump # Ballast
        10.3.0.254 winch
        10.3.0.20 crane

        """,
    )
    write_file(mast, "10.4.0.1 lamp\n")
    expect output_of("sync ship", 0, logs: "10.4.0.2") == "Nothing to review.\n"
    expect_filled("ship/decks/aft.hosts", [
      "winch,10.3.0.254,aft,Hatlapa", "crane,10.3.0.20,aft,Liebherr",
    ])
    expect_filled(mast, ["horn,10.4.0.2,mast,Zollner"])
  })
}

test "auto is mistyped in a deck's file, and localhost gives no address" with scenarios {
  scenarios.run(main.main, autostart: false, () => {
    write_file(sheet, """
      name,address,deck,maker
      pump,10.2.0.3,hold,Grundfos
      horn,auto,mast,Zollner

      """)
    write_file(hold, "10.2.0.3 pump\nauto fan\n")
    write_file(mast, "127.0.0.1 localhost\nfd00::30 lamp\n")
    expect output_of("sync ship", 1) == """
      2 things to review.

      Not understood: decks/hold.hosts line 2
          "auto" can't be a device's address
        Mend it, or start it with "# " to make it a comment.

      No address: horn
          equipment.csv row 3: horn (auto, mast)
        Type an address in this row.

      """
  })
}

test "a row gets one address, after a kill, a power cut or a failing disk" with scenarios {
  with_ship(() => {
    add_auto_row()
    open = text_of(sheet)
    _ = simulate(() => run_command("sync ship"))
    if each(false, true) { write_file(sheet, open) }
    _ = run_command("sync ship")
    expect_filled(bridge, ["vdr,10.0.0.10,bridge,Danelec"])
    expect text_of(bridge).contains("10.0.0.9 radar") and not text_of(review_list).contains("vdr")
  })
}

test "a row gets one address, though the table is saved again at any moment of the pass"
    with scenarios {
  set_time_limit(120s)
  with_ship(() => {
    add_auto_row()
    open = text_of(sheet)
    _ = run_during("sync ship", () => write_file(sheet, open))
    _ = run_command("sync ship")
    expect_filled(bridge, ["vdr,10.0.0.10,bridge,Danelec"])
    expect text_of(bridge).contains("10.0.0.9 radar") and not text_of(review_list).contains("vdr")
  })
}

test "the watcher fills in a row once its deck has an address, and lists it last until then"
    with scenarios {
  with_ship(() => {
    write_file("ship/rescued/1/equipment.csv", "")
    _process = start_command("watch ship")
    change(sheet, "Desmi\n", "Desmi\nhorn,auto,mast,\n")
    expect becomes_true(2s, () => text_of(review_list).ends_with("Type an address in this row.\n"))
    expect text_of(review_list).contains("Half updated")

    write_file(mast, "10.4.0.1 lamp\n")
    expect becomes_true(2s, () => not text_of(review_list).contains("horn"))
    expect_filled(mast, ["horn,10.4.0.2,mast,"])
  })
}

test "settling fills in or clears a row that says auto, whose line was removed" with scenarios {
  with_auto_for_a_removed_line(() => {
    (side, summary, row, line) = each(
      ("table", "pump (auto, hold)", "pump,10.0.0.4,", "10.0.0.4 pump # June\n"),
      ("decks", "pump removed", "pump,,", "#removed# 10.0.0.3 pump # June\n"),
    )
    expect output_of("settle ship {side} pump", 0) == "Settled: {summary}\n\nNothing to review.\n"
    expect text_of(sheet).ends_with("{row}hold,Desmi\n") and text_of(hold) == line
    expect recorded().size == 1
  })
}

test "after a crash, such a row is filled in just if its settlement was recorded" with scenarios {
  set_time_limit(120s)
  with_auto_for_a_removed_line(() => {
    _ = simulate(() => run_command("settle ship table pump"))
    is_settled = run_command("sync ship").exit_code == 0
    expect text_of(hold).starts_with(if is_settled { "10.0.0.4 pump" } else { "#removed# " })
    expect recorded()
      == if is_settled { ["kept table: pump (auto, hold) over nothing"] } else { [] }
  })
}
