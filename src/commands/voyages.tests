// One ship through many saves, with the exact answer to each.
import server/scenarios { CommandResult, run_command, write_file }
import ../main
import ./scene { all_files, bridge, hold, mast, output_of, recorded, review_list, sheet, text_of }

fn table_with(radar: Str, gyro: Str, pump: Str) -> Text {
  """
    name,address,deck,maker
    radar,{radar},bridge,Furuno
    gyro,{gyro},bridge,Sperry
    pump,{pump},hold,Grundfos
    fan,10.0.0.5,hold,Novenco

    """
}

// Runs a command, and then a pass that has to leave every file and the review list as they are.
fn lasting_output_of(command: Str, exit_code: Int, logs: Str = "") -> Text {
  output = output_of(command, exit_code, logs)
  (files, list) = (all_files(), text_of(review_list))
  expect run_command("sync ship") == CommandResult { exit_code: u8(exit_code), stdout: list }
  expect all_files() == files and output.ends_with(list)
  output
}

// A spreadsheet's own way of saving: a title, semicolons and CRLF endings.
fn as_spreadsheet(rows: Str) -> Text { "MV Emma;;;\n{rows}".replace("\n", "\r\n") }

test "one ship gets an alias, old copies of both sides and a cut file" with scenarios {
  scenarios.run(main.main, autostart: false, () => {
    write_file(sheet, table_with("10.0.0.1", "10.0.0.2", "10.0.0.3"))
    write_file(bridge, "10.0.0.1 radar GYRO # May\n10.0.0.2 gyro # June\n")
    write_file(hold, "10.0.0.3 pump\n10.0.0.5 fan\n")
    expect output_of("sync ship", 1) == """
      1 thing to review.

      Duplicate name: gyro is also an alias of radar
          decks/bridge.hosts line 1: radar (10.0.0.1, bridge)
          equipment.csv row 3: gyro (10.0.0.2, bridge)
          decks/bridge.hosts line 2: gyro (10.0.0.2, bridge)
        Rename the device, or remove the alias.

      """

    write_file(bridge, "10.0.0.9 radar xband # May\n10.0.0.2 gyro # June\n10.0.0.4 horn")
    expect output_of("sync ship", 0, logs: "horn") == "Nothing to review.\n"

    write_file(sheet, table_with("10.0.0.8", "10.0.0.12", "10.0.0.3"))
    expect output_of("sync ship", 1, logs: "10.0.0.12") == """
      2 things to review.

      Clash: equipment.csv was saved without an update to horn
          decks/bridge.hosts line 3: horn (10.0.0.4, bridge)
        Make both sides the same.

      Clash: equipment.csv was saved without an update to radar
          equipment.csv row 2: radar (10.0.0.8, bridge)
          decks/bridge.hosts line 1: radar (10.0.0.9, bridge)
        Make both sides the same.

      """
    expect text_of(bridge) == "10.0.0.9 radar xband # May\n10.0.0.12 gyro # June\n10.0.0.4 horn"
    expect text_of(sheet) == table_with("10.0.0.8", "10.0.0.12", "10.0.0.3")

    write_file(sheet, table_with("10.0.0.9", "10.0.0.12", "10.0.0.3"))
    expect output_of("sync ship", 1) == """
      1 thing to review.

      Clash: equipment.csv was saved without an update to horn
          decks/bridge.hosts line 3: horn (10.0.0.4, bridge)
        Make both sides the same.

      """
    expect text_of(sheet) == table_with("10.0.0.9", "10.0.0.12", "10.0.0.3")

    write_file(bridge, "10.0.0.19 radar xband # May\n10.0.0.12 gyro # June\n")
    write_file(hold, "10.0.0.13 pump\n10.0.0.5 fan\n")
    expect output_of("sync ship", 0, logs: "10.0.0.19") == "Nothing to review.\n"

    write_file(sheet, table_with("10.0.0.18", "10.0.0.12", "10.0.0.13"))
    expect output_of("sync ship", 0, logs: "10.0.0.18") == "Nothing to review.\n"
    expect text_of(bridge).starts_with("10.0.0.18 radar ")

    write_file(bridge, "10.0.0.19 radar xband # May\n10.0.0.12 gyro # July\n")
    expect output_of("sync ship", 1) == """
      1 thing to review.

      Clash: decks/bridge.hosts was saved without an update to radar
          equipment.csv row 2: radar (10.0.0.18, bridge)
          decks/bridge.hosts line 1: radar (10.0.0.19, bridge)
        Make both sides the same.

      """
    expect text_of(sheet) == table_with("10.0.0.18", "10.0.0.12", "10.0.0.13")

    write_file(bridge, "10.0.0.18 radar xband # May\n10.0.0.12 gyro # July\n")
    write_file(hold, "10.0.0.13 pu")
    expect output_of("sync ship", 1) == """
      2 things to review.

      Not understood: decks/hold.hosts line 1
          it has no line ending, so the file may be cut short
        Put the whole file back, or end this line.

      Waiting: a mistyped or repeated line may be meant for these
          fan
          pump
        They'll be updated once it's mended.

      """
    expect text_of(sheet) == table_with("10.0.0.18", "10.0.0.12", "10.0.0.13")
  })
}

test "one ship has each kind of clash settled, and again after an old copy" with scenarios {
  scenarios.run(main.main, autostart: false, () => {
    write_file(sheet, """
      name,address,deck,maker
      radar,10.0.0.1,bridge,Furuno
      gyro,10.0.0.2,bridge,Sperry
      pump,10.0.0.3,hold,Grundfos
      fan,10.0.0.5,hold,Novenco
      horn,10.0.0.5,bridge,Zollner
      vdr,,mast,Danelec

      """)
    write_file(bridge, """
      10.0.0.1 radar xband # May
      10.0.0.2 gyro # June
      10.0.0.4 horn
      10.0.0.6 vdr # Capsule

      """)
    write_file(hold, "10.0.0.3 pump\n10.0.0.5 fan\n")
    expect output_of("sync ship", 1) == """
      3 things to review.

      Clash: horn was added differently on each side
          equipment.csv row 6: horn (10.0.0.5, bridge)
          decks/bridge.hosts line 3: horn (10.0.0.4, bridge)
        Make both sides the same.

      Clash: vdr was put on two decks
          equipment.csv row 7: vdr (no address, mast)
          decks/bridge.hosts line 4: vdr (10.0.0.6, bridge)
        Make both sides the same.

      Duplicate address: 10.0.0.5
          equipment.csv row 5: fan (10.0.0.5, hold)
          decks/hold.hosts line 2: fan (10.0.0.5, hold)
          equipment.csv row 6: horn (10.0.0.5, bridge)
        Give each device its own.

      """

    open = """
      name,address,deck,maker
      radar,10.0.0.8,bridge,Furuno
      gyro-a,10.0.0.2,bridge,Sperry
      pump,10.0.0.13,hold,Grundfos
      fan,10.0.0.5,hold,Novenco
      horn,10.0.0.5,bridge,Zollner
      vdr,,mast,Danelec

      """
    write_file(sheet, open)
    write_file(bridge, """
      10.0.0.9 radar xband # May
      10.0.0.2 gyro-b # June
      10.0.0.4 horn
      10.0.0.6 vdr # Capsule

      """)
    write_file(hold, "10.0.0.5 fan\n")
    expect output_of("settle ship table --all", 1, logs: "vdr") == """
      Not settled: gyro-a, as it has changed since the review list
      Not settled: horn, as its address is taken
      Not settled: pump, as it has changed since the review list
      Not settled: radar, as it has changed since the review list
      Settled: vdr (10.0.0.6, mast)

      5 things to review.

      Clash: both sides changed gyro's name (was gyro)
          equipment.csv row 3: gyro-a (10.0.0.2, bridge)
          decks/bridge.hosts line 2: gyro-b (10.0.0.2, bridge)
        Make both sides the same.

      Clash: pump (10.0.0.3, hold) was removed from the deck files, and changed on the other side
          equipment.csv row 4: pump (10.0.0.13, hold)
        Make both sides the same.

      Clash: both sides changed radar's address (was 10.0.0.1)
          equipment.csv row 2: radar (10.0.0.8, bridge)
          decks/bridge.hosts line 1: radar (10.0.0.9, bridge)
        Make both sides the same.

      Clash: horn was added differently on each side
          equipment.csv row 6: horn (10.0.0.5, bridge)
          decks/bridge.hosts line 3: horn (10.0.0.4, bridge)
        Make both sides the same.

      Duplicate address: 10.0.0.5
          equipment.csv row 5: fan (10.0.0.5, hold)
          decks/hold.hosts line 1: fan (10.0.0.5, hold)
          equipment.csv row 6: horn (10.0.0.5, bridge)
        Give each device its own.

      """

    expect output_of("settle ship decks pump GYRO-A horn fan gyro", 1, logs: "gyro-b") == """
      Not settled: fan, as no clash is listed
      Settled: gyro-b (10.0.0.2, bridge)
      Settled: horn (10.0.0.4, bridge)
      Settled: pump removed

      1 thing to review.

      Clash: both sides changed radar's address (was 10.0.0.1)
          equipment.csv row 2: radar (10.0.0.8, bridge)
          decks/bridge.hosts line 1: radar (10.0.0.9, bridge)
        Make both sides the same.

      """

    expect output_of("settle ship table", 2) == ""

    expect output_of("settle ship table radar", 0, logs: "10.0.0.8")
      == "Settled: radar (10.0.0.8, bridge)\n\nNothing to review.\n"

    write_file(sheet, open)
    expect output_of("sync ship", 1) == """
      5 things to review.

      Clash: equipment.csv was saved without an update to gyro-b
          equipment.csv row 3: gyro-a (10.0.0.2, bridge)
          decks/bridge.hosts line 2: gyro-b (10.0.0.2, bridge)
        Make both sides the same.

      Clash: equipment.csv was saved without an update to horn
          equipment.csv row 6: horn (10.0.0.5, bridge)
          decks/bridge.hosts line 3: horn (10.0.0.4, bridge)
        Make both sides the same.

      Clash: equipment.csv was saved without an update to vdr
          decks/mast.hosts line 1: vdr (10.0.0.6, mast)
        Make both sides the same.

      Clash: equipment.csv was saved without an update to pump
          equipment.csv row 4: pump (10.0.0.13, hold)
        Make both sides the same.

      Duplicate address: 10.0.0.5
          equipment.csv row 5: fan (10.0.0.5, hold)
          decks/hold.hosts line 1: fan (10.0.0.5, hold)
          equipment.csv row 6: horn (10.0.0.5, bridge)
        Give each device its own.

      """

    write_file("ship/decks/aft.hosts", "10.0.0.300 ais\n")
    expect output_of("settle ship decks --all", 1, logs: "horn") == """
      Not settled: gyro-b, as something else must be mended first
      Settled: horn (10.0.0.4, bridge)
      Not settled: pump, as something else must be mended first
      Settled: vdr (10.0.0.6, mast)

      3 things to review.

      Clash: equipment.csv was saved without an update to gyro-b
          equipment.csv row 3: gyro-a (10.0.0.2, bridge)
          decks/bridge.hosts line 2: gyro-b (10.0.0.2, bridge)
        Make both sides the same.

      Clash: equipment.csv was saved without an update to pump
          equipment.csv row 4: pump (10.0.0.13, hold)
        Make both sides the same.

      Not understood: decks/aft.hosts line 1
          "10.0.0.300" can't be a device's address
        Mend it, or start it with "# " to make it a comment.

      """

    write_file("ship/decks/aft.hosts", "10.0.0.30 ais\n")
    expect output_of("settle ship decks --all", 0, logs: "ais") == """
      Settled: gyro-b (10.0.0.2, bridge)
      Settled: pump removed

      Nothing to review.

      """

    expect text_of(sheet) == """
      name,address,deck,maker
      radar,10.0.0.8,bridge,Furuno
      gyro-b,10.0.0.2,bridge,Sperry
      pump,,hold,Grundfos
      fan,10.0.0.5,hold,Novenco
      horn,10.0.0.4,bridge,Zollner
      vdr,10.0.0.6,mast,Danelec
      ais,10.0.0.30,aft,

      """
    expect text_of(bridge) == "10.0.0.8 radar xband # May\n10.0.0.2 gyro-b # June\n10.0.0.4 horn\n"
    expect text_of(mast) == "10.0.0.6 vdr # Capsule\n"
    expect recorded() == [
      "kept table: vdr (no address, mast) over vdr (10.0.0.6, bridge)",
      "kept decks: gyro-b (10.0.0.2, bridge) over gyro-a (10.0.0.2, bridge)",
      "kept decks: horn (10.0.0.4, bridge) over horn (10.0.0.5, bridge)",
      "kept decks: nothing over pump (10.0.0.13, hold)",
      "kept table: radar (10.0.0.8, bridge) over radar (10.0.0.9, bridge)",
      "kept decks: horn (10.0.0.4, bridge) over horn (10.0.0.5, bridge)",
      "kept decks: vdr (10.0.0.6, mast) over nothing",
      "kept decks: gyro-b (10.0.0.2, bridge) over gyro-a (10.0.0.2, bridge)",
      "kept decks: nothing over pump (10.0.0.13, hold)",
    ]
  })
}

test "one ship keeps its devices apart, and their details, through old copies and slips"
    with scenarios {
  scenarios.run(main.main, autostart: false, () => {
    write_file(sheet, """
      name,address,deck,maker
      radar,10.1.0.9,bridge,Furuno
      vdr,10.1.0.10,bridge,JRC
      cam,10.1.0.5,bridge,Axis
      bell,10.2.0.1,mast,Zollner
      pump,10.3.0.1,hold

      """)
    write_file(bridge, """
      10.1.0.9 radar xband # May
      10.1.0.10 vdr capsule # June
      10.1.0.5 cam cctv # Port wing

      """)
    write_file(mast, "10.2.0.1 bell\n")
    write_file(hold, "10.3.0.1 pump # Ballast\n")
    expect lasting_output_of("sync ship", 0) == "Nothing to review.\n"

    write_file(sheet, """
      name,address,deck,maker
      radar,10.1.0.9,mast,Furuno
      vdr,10.2.0.5,mast,JRC
      cam,10.1.0.5,bridge,Axis
      bell,10.2.0.1,mast,Zollner
      pump,10.3.0.1,hold
      fan,10.3.0.2,hold,Novenco

      """)
    write_file(bridge, """
      10.1.0.9 radar xband # May
      #removed# 10.1.0.10 vdr capsule # June
      10.1.0.5 cam cctv # Port wing

      """)
    expect lasting_output_of("sync ship", 1, logs: "fan") == """
      1 thing to review.

      Clash: vdr (10.1.0.10, bridge) was removed from the deck files, and changed on the other side
          equipment.csv row 3: vdr (10.2.0.5, mast)
        Make both sides the same.

      """

    write_file(bridge, """
      #removed# 10.1.0.10 vdr capsule # June
      10.1.0.5 cam cctv # Port wing
      10.1.0.10 printer # Chart table

      """)
    write_file(mast, "10.2.0.1 bell # Brass\n")
    write_file(hold, "10.3.0.1 pump # Ballast\n10.3.0.2 winch mooring # Cable 7\n")
    expect lasting_output_of("sync ship", 1, logs: "added printer") == """
      4 things to review.

      Clash: decks/hold.hosts was saved without an update to fan
          equipment.csv row 7: fan (10.3.0.2, hold)
        Make both sides the same.

      Clash: decks/mast.hosts was saved without an update to radar
          equipment.csv row 2: radar (10.1.0.9, mast)
        Make both sides the same.

      Clash: vdr (10.1.0.10, bridge) was removed from the deck files, and changed on the other side
          equipment.csv row 3: vdr (10.2.0.5, mast)
        Make both sides the same.

      Duplicate address: 10.3.0.2
          equipment.csv row 7: fan (10.3.0.2, hold)
          decks/hold.hosts line 2: winch (10.3.0.2, hold)
        Give each device its own.

      """

    write_file(hold, "10.3.0.1 pump # Ballast\n10.3.0.3 winch mooring # Cable 7\n")
    expect lasting_output_of("settle ship table --all", 0, logs: "added winch") == """
      Settled: fan (10.3.0.2, hold)
      Settled: radar (10.1.0.9, mast)
      Settled: vdr (10.2.0.5, mast)

      Nothing to review.

      """
    expect text_of(mast) == """
      10.2.0.1 bell # Brass
      10.1.0.9        radar xband # May
      10.2.0.5 vdr capsule # June

      """
    expect text_of(sheet).ends_with("Novenco\nprinter,10.1.0.10,bridge,\nwinch,10.3.0.3,hold,\n")
    expect text_of(bridge) == "10.1.0.5 cam cctv # Port wing\n10.1.0.10 printer # Chart table\n"
    expect text_of(hold).ends_with("10.3.0.3 winch mooring # Cable 7\n10.3.0.2        fan\n")

    write_file(sheet, """
      name,address,deck,maker
      radar,10.1.0.9,mast,Furuno
      vdr,10.2.0.5,mast,JRC
      cam-2,10.1.0.5,bridge,Axis
      bell,10.2.0.1,mast,Zollner
      pump,10.3.0.1,hold
      fan,10.3.0.2,hold,Novenco
      printer,10.1.0.10,bridge,
      winch,10.3.0.3,hold,

      """)
    write_file(bridge, """
      10.1.0.5 cam cctv # Port wing
      10.1.0.10 printer # Chart table
      10.1.0.20 cam-2 # Stern

      """)
    expect lasting_output_of("sync ship", 1) == """
      1 thing to review.

      Duplicate name: cam-2
          equipment.csv row 4: cam-2 (10.1.0.5, bridge)
          decks/bridge.hosts line 3: cam-2 (10.1.0.20, bridge)
        Give each device its own.

      """

    write_file(sheet, """
      name,address,deck,maker
      radar,10.1.0.9,mast,Furuno
      vdr,10.2.0.5,mast,JRC
      cam-2,10.1.0.5,bridge,Axis
      buzzer,10.2.0.1,hold,Zollner
      pump,10.3.0.1,hold
      fan,10.3.0.2,hold,Novenco
      printer,10.1.0.10,bridge,
      winch,10.3.0.3,hold,

      """)
    write_file(bridge, """
      10.1.0.5 cam cctv # Port wing
      10.1.0.10 printer # Chart table
      10.1.0.20 cam-2 # Stern
      10.2.0.1 buzzer # Brass

      """)
    write_file(mast, "10.1.0.9 radar xband # May\n10.2.0.5 vdr capsule # June\n")
    saved = all_files()
    expect lasting_output_of("sync ship", 1) == """
      2 things to review.

      Clash: both sides changed buzzer's deck (was mast)
          equipment.csv row 5: buzzer (10.2.0.1, hold)
          decks/bridge.hosts line 4: buzzer (10.2.0.1, bridge)
        Make both sides the same.

      Duplicate name: cam-2
          equipment.csv row 4: cam-2 (10.1.0.5, bridge)
          decks/bridge.hosts line 3: cam-2 (10.1.0.20, bridge)
        Give each device its own.

      """
    expect all_files() == saved

    write_file(sheet, """
      name,address,deck,maker
      radar,10.1.0.9,mast,Furuno
      vdr,10.2.0.5,mast,JRC
      cam-1,10.1.0.5,bridge,Axis
      buzzer,10.2.0.1,hold,Zollner
      pump,10.3.0.1,hold
      fan,10.3.0.2,hold,Novenco
      printer,10.1.0.10,bridge,
      winch,10.3.0.3,hold,

      """)
    expect lasting_output_of("sync ship", 1, logs: "cam -> cam-1") == """
      1 thing to review.

      Clash: both sides changed buzzer's deck (was mast)
          equipment.csv row 5: buzzer (10.2.0.1, hold)
          decks/bridge.hosts line 4: buzzer (10.2.0.1, bridge)
        Make both sides the same.

      """

    write_file(sheet, """
      name,address,deck,maker
      radar,10.1.0.9,mast,Furuno
      vdr,10.2.0.5,mast,JRC
      cam-1,10.1.0.5,bridge,Axis
      buzzer,10.2.0.1,hold,Zollner
      pump,,10.3.0.1,hold
      fan,10.3.0.2,hold,Novenco
      printer,10.1.0.10,bridge,
      winch,10.3.0.3,hold,
      cam-2,10.1.0.20,bridge,

      """)
    expect lasting_output_of("sync ship", 1) == """
      3 things to review.

      Clash: both sides changed buzzer's deck (was mast)
          equipment.csv row 5: buzzer (10.2.0.1, hold)
          decks/bridge.hosts line 4: buzzer (10.2.0.1, bridge)
        Make both sides the same.

      Not understood: equipment.csv row 6
          its address is in the wrong column
        Mend it, or start it with "# " to make it a comment.

      Waiting: a mistyped or repeated line may be meant for these
          pump
        They'll be updated once it's mended.

      """
    expect text_of(bridge).starts_with("10.1.0.5 cam-1 cctv # Port wing\n")
    expect text_of(hold).starts_with("10.3.0.1 pump # Ballast\n")
  })
}

test "one ship's spreadsheet keeps its form through a swap, an empty file and an old copy"
    with scenarios {
  scenarios.run(main.main, autostart: false, () => {
    write_file(sheet, as_spreadsheet("""
      Deck;Name;Address;Maker
      Bridge;Radar;10.1.0.9;Furuno
      bridge;vdr;10.1.0.10;JRC
      hold;pump;FD00:0::3;Desmi
      mast;lamp;10.2.0.1;

      """))
    write_file(
      bridge,
      "127.0.0.1 localhost\n10.1.0.9 radar xband # May\n10.1.0.10 vdr capsule # June\n",
    )
    write_file(hold, "fd00::3 pump # Ballast\n")
    write_file(mast, "10.2.0.1 lamp # LED\n")
    expect output_of("sync ship", 0) == "Nothing to review.\n"

    write_file(sheet, as_spreadsheet("""
      Deck;Name;Address;Maker
      Bridge;Radar;10.1.0.10;Furuno
      bridge;vdr;10.1.0.9;JRC
      hold;pump;FD00:0::3;Desmi
      mast;lamp;10.2.0.1;

      """))
    write_file(hold, "")
    expect output_of("sync ship", 1, logs: "changed radar: address 10.1.0.9 -> 10.1.0.10") == """
      1 thing to review.

      Missing or empty: decks/hold.hosts
          pump
        Put the file back. If it's meant to have no devices, save it with just a comment.

      """

    write_file(sheet, as_spreadsheet("""
      Deck;Name;Address;Maker
      Bridge;Radar;10.1.0.10;Furuno
      bridge;vdr;10.1.0.9;JRC
      hold;pump;;Desmi
      mast;lamp;10.2.0.1;

      """))
    expect output_of("sync ship", 0) == "Nothing to review.\n"

    write_file(sheet, as_spreadsheet("""
      Deck;Name;Address;Maker
      Bridge;Radar;10.1.0.10;Furuno
      bridge;vdr;10.1.0.9;JRC
      hold;pump;;Desmi
      mast;lamp;10.2.0.1;
      hold;fan;;Old
      hold;fan;;New

      """))
    write_file(hold, "fd00::3 pump # Ballast\n10.3.0.2 fan\n")
    expect output_of("sync ship", 1) == """
      2 things to review.

      Clash: pump left the table while decks/hold.hosts was missing or empty
          decks/hold.hosts line 1: pump (fd00::3, hold)
        Remove this line, or give it an address in the table again.

      Duplicate name: fan
          equipment.csv row 7: fan (no address, hold)
          equipment.csv row 8: fan (no address, hold)
          decks/hold.hosts line 2: fan (10.3.0.2, hold)
        Type the address in the row that's meant.

      """

    write_file(sheet, as_spreadsheet("""
      Deck;Name;Address;Maker
      Bridge;Radar;10.1.0.10;Furuno
      bridge;vdr;10.1.0.9;JRC
      hold;pump;;Desmi
      mast;lamp;10.2.0.1;
      hold;fan;;Old
      hold;fan;10.3.0.2;New

      """))
    expect output_of("settle ship decks Pump", 0, logs: "added pump")
      == "Settled: pump (fd00::3, hold)\n\nNothing to review.\n"
    expect text_of(sheet) == as_spreadsheet("""
      Deck;Name;Address;Maker
      Bridge;Radar;10.1.0.10;Furuno
      bridge;vdr;10.1.0.9;JRC
      hold;pump;fd00::3;Desmi
      mast;lamp;10.2.0.1;
      hold;fan;;Old
      hold;fan;10.3.0.2;New

      """)
    expect text_of(bridge).lines().has("10.1.0.10 radar xband # May")

    write_file(sheet, as_spreadsheet("""
      Deck;Name;Address;Maker
      mast;Radar;10.1.0.10;Furuno
      bridge;vdr;10.1.0.9;JRC
      hold;pump;fd00::3;Desmi
      mast;lamp;10.2.0.1;
      hold;fan;;Old
      hold;fan;10.3.0.2;New

      """))
    expect output_of("sync ship", 0, logs: "changed radar: deck bridge -> mast")
      == "Nothing to review.\n"

    write_file(mast, "10.2.0.1 lamp # LED\n10.1.0.10 winch # Cable 7\n")
    var saved = all_files()
    expect output_of("sync ship", 1) == """
      2 things to review.

      Clash: decks/mast.hosts was saved without an update to radar
          equipment.csv row 3: radar (10.1.0.10, mast)
        Make both sides the same.

      Duplicate address: 10.1.0.10
          equipment.csv row 3: radar (10.1.0.10, mast)
          decks/mast.hosts line 2: winch (10.1.0.10, mast)
        Give each device its own.

      """
    expect all_files() == saved

    write_file(sheet, as_spreadsheet("""
      Deck;Name;IP;Maker
      mast;Radar;10.1.0.10;Furuno
      bridge;vdr;10.1.0.9;JRC
      hold;pump;fd00::3;Desmi
      mast;lamp;10.2.0.1;
      hold;fan;;Old
      hold;fan;10.3.0.2;New

      """))
    saved = all_files()
    expect output_of("sync ship", 2) == """
      1 thing to review.

      Can't use equipment.csv
          no row has the headings name, address and deck
        Nothing is updated until that's mended.

      """
    expect all_files() == saved
  })
}
