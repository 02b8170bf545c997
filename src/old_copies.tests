// Saves from an editor that never reloaded its file.
import ./rehearsal { Ship, bridge, hold, sheet }

test "an old copy of the table undoes nothing, and its other edits go across" {
  var ship = Ship.sample()
  open = ship.text(sheet)
  ship.replace(bridge, "10.0.0.1", "10.0.0.9")
  ship.append(bridge, "10.0.0.4 horn")
  _ = ship.sync()
  ship.write(sheet, open.replace("10.0.0.1", "10.0.0.8").replace("10.0.0.2", "10.0.0.12"))
  expect ship.sync() == ["decks: changed gyro: address 10.0.0.2 -> 10.0.0.12"]
  expect ship.review() == """
    2 things to review.

    Clash: equipment.csv was saved without an update to horn
        decks/bridge.hosts line 4: horn (10.0.0.4, bridge)
      Make both sides the same.

    Clash: equipment.csv was saved without an update to radar
        equipment.csv row 2: radar (10.0.0.8, bridge)
        decks/bridge.hosts line 2: radar (10.0.0.9, bridge)
      Make both sides the same.

    """
}

test "an old copy of a deck file undoes nothing" {
  var ship = Ship.sample()
  open = ship.text(bridge)
  ship.replace(sheet, "10.0.0.1", "10.0.0.9")
  _ = ship.sync()
  ship.write(bridge, open.replace("May", "July"))
  ship.expect_no_change()
  expect ship.review().contains("Clash: decks/bridge.hosts was saved without an update to radar\n")
}

fn Ship.has_clash(self, path: Str, name: Str) -> Bool {
  @review().contains("Clash: {path} was saved without an update to {name}\n")
}

test "a clash lasts until the sides are the same, while the device's other fields go across" {
  var ship = Ship.sample()
  open = ship.text(sheet)
  ship.replace(bridge, "10.0.0.1", "10.0.0.9")
  _ = ship.sync()
  ship.write(sheet, open.replace("10.0.0.1,bridge", "10.0.0.1,hold"))
  expect ship.sync() == ["decks: changed radar: deck bridge -> hold"]
  ship.replace(hold, "radar", "sonar")
  expect ship.sync() == ["table: changed radar: name radar -> sonar"]
  ship.see_updates()
  ship.replace(hold, "10.0.0.9", "10.0.0.7")
  ship.expect_no_change()

  // This was the last agreed value, which would end any other clash.
  ship.replace(sheet, "10.0.0.1", "10.0.0.9")
  ship.expect_no_change()
  expect ship.has_clash(sheet, "sonar")

  ship.replace(hold, "10.0.0.7", "10.0.0.9")
  ship.expect_no_change()
  ship.replace(sheet, "10.0.0.9", "10.0.0.6")
  expect ship.sync().size == 1 and ship.is_in_order()
}

test "an edit goes across once the other side has given way to an old copy" {
  var ship = Ship.sample()
  ship.append(bridge, "10.0.0.4 horn")
  _ = ship.sync()
  ship.replace(sheet, "10.0.0.4", "10.0.0.5")
  ship.expect_no_change()
  ship.replace(bridge, "10.0.0.4", "10.0.0.5")
  ship.expect_no_change()
  ship.replace(sheet, "10.0.0.5,bridge", each("10.0.0.6,bridge", "10.0.0.5,hold", ",bridge"))
  expect ship.sync().size == 1 and ship.is_in_order()
}

test "a name that an update freed can go to another device" {
  var ship = Ship.sample()
  (row, line) = each(("sonar,", "radar"), ("sonar,", "gyro\n10.0.0.7 radar"), ("# ", "radar"))
  ship.replace(sheet, "radar,", row)
  _ = ship.sync()
  ship.replace(bridge, "gyro", line)
  expect ship.sync().size == 1 and ship.is_in_order()
}

test "an old copy isn't taken for a new one because a name or an address has been passed on" {
  var ship = Ship.sample()
  open = ship.text(sheet)
  for (was, now) in each(
    [("radar", "spare"), ("gyro", "radar")],
    [("10.0.0.1 radar", "# "), ("10.0.0.2 gyro", "10.0.0.2 gyro\n10.0.0.1 horn")],
  ) {
    ship.replace(bridge, was, now)
    expect ship.sync().size == 1
  }

  ship.write(sheet, open)
  ship.expect_no_change()
  expect ship.has_clash(sheet, "radar")
}

test "a line that moves with its new address keeps the update, in one save or in two" {
  var ship = Ship.sample()
  ship.replace(sheet, "10.0.0.2", "10.0.0.9")
  _ = ship.sync()
  ship.replace(bridge, "10.0.0.9 gyro\n", "")
  if each(true, false) { ship.expect_no_change() }
  ship.append(hold, "10.0.0.9 gyro")
  expect ship.sync() == ["table: changed gyro: deck bridge -> hold"]
  expect ship.is_in_order()
}

test "renaming a file still renames its deck, and doesn't let an old copy through" {
  var ship = Ship.sample()
  open = ship.text(hold)
  ship.replace(sheet, "10.0.0.3,hold,Desmi", "10.0.0.9,hold,Desmi\nfan,10.0.0.5,hold,")
  _ = ship.sync()
  is_old = each(true, false)
  ship.write("decks/bilge.hosts", ship.text(hold))
  if is_old { ship.write("decks/bilge.hosts", "{open}10.0.0.5 fan\n") }
  _ = ship.files.swap_remove(hold)
  expect ship.sync()
    == ["table: changed fan: deck hold -> bilge", "table: changed pump: deck hold -> bilge"]
  expect ship.has_clash(hold, "pump") == is_old
}

test "a file that can't be read in full neither keeps a removal nor undoes an addition" {
  var ship = Ship.sample()
  open = ship.text(bridge)
  ship.replace(sheet, "gyro,10.0.0.2", "horn,10.0.0.4,bridge,\ngyro,")
  _ = ship.sync()
  updated = ship.text(bridge)
  ship.write(bridge, each("", "# Bri", "10.0.0.1 radar\n10.0.0.2 gyro!\n10.0.0 horn\n"))
  if ship.text(bridge).is_empty() and each(true, false) { _ = ship.files.swap_remove(bridge) }
  ship.expect_no_change()
  expect not ship.review().contains("Clash")

  is_old = each(true, false)
  ship.write(bridge, if is_old { open } else { updated })
  ship.expect_no_change()
  expect ship.has_clash(bridge, "gyro") == is_old and ship.has_clash(bridge, "horn") == is_old
}

test "a clash outlasts a mistyped line or a lost file" {
  var ship = Ship.sample()
  open = ship.text(bridge)
  ship.replace(sheet, "10.0.0.2", "")
  _ = ship.sync()
  ship.write(bridge, open)
  ship.replace(sheet, "10.0.0.1", "10.0.0.9")
  _ = ship.sync()
  ship.see_updates()

  whole = ship.text(bridge)
  ship.write(bridge, each("", whole.replace("gyro", "gyro!")))
  ship.expect_no_change()
  ship.write(bridge, whole)
  ship.expect_no_change()
  expect ship.has_clash(bridge, "gyro")
}

test "a new file isn't an update" {
  var ship = Ship.sample()
  ship.append(sheet, "horn,10.0.0.4,mast,")
  _ = ship.sync()
  ship.replace("decks/mast.hosts", "10.0.0.4", "10.0.0.5")
  expect ship.sync() == ["table: changed horn: address 10.0.0.4 -> 10.0.0.5"]
}

test "an old name and a new one at the same address are a duplicate too" {
  var ship = Ship.sample()
  open = ship.text(sheet)
  ship.replace(bridge, "gyro", "compass")
  _ = ship.sync()
  ship.write(sheet, "{open}compass,10.0.0.2,bridge,\n")
  ship.expect_no_change()
  expect ship.has_clash(sheet, "compass") and ship.review().contains("Duplicate address: 10.0.0.2")
}

test "a seen rename that's taken back doesn't hide the loss of a later update" {
  var ship = Ship.sample()
  ship.replace(sheet, "radar,10.0.0.1,bridge,Furuno\ngyro", "sonar,10.0.0.1,bridge,Furuno\ncompass")
  _ = ship.sync()
  open = ship.text(bridge)
  ship.replace(sheet, "10.0.0.1", "10.0.0.9")
  _ = ship.sync()
  ship.replace(sheet, "10.0.0.9", "10.0.0.7")
  ship.write(bridge, open.replace("10.0.0.1 sonar", "10.0.0.7 radar"))
  ship.expect_no_change()
  expect ship.has_clash(bridge, "sonar")
}

test "an old copy doesn't bring back a device that was renamed and then removed" {
  var ship = Ship.sample()
  open = ship.text(hold)
  for (was, now) in [("pump", "horn"), ("horn,10.0.0.3", "# ")] {
    ship.replace(sheet, was, now)
    _ = ship.sync()
  }

  ship.write(hold, open)
  if each(true, false) { ship.replace(sheet, "radar", "horn") }
  saved = ship.text(sheet)
  _ = ship.sync()
  expect ship.text(sheet) == saved and ship.has_clash(hold, "pump")
}

test "a name that has been held as a new device's isn't taken for an old one on the next pass" {
  var ship = Ship.sample()
  ship.replace(sheet, "gyro", "horn")
  _ = ship.sync()
  ship.replace(bridge, "10.0.0.2 horn\n", "")
  ship.replace(sheet, "horn", "gyro")
  ship.expect_no_change()
  ship.append(sheet, "gyro,10.0.0.2,bridge,")
  ship.replace(bridge, "radar", "gyro")
  ship.replace(sheet, "radar", "radar!")
  ship.append(hold, "10.0.0 fan")
  ship.expect_no_change()
}

test "a clash over a device that's held outlasts its emptied file being started afresh" {
  var ship = Ship.sample()
  open = ship.text(hold)
  ship.replace(sheet, "10.0.0.3,hold", "10.0.0.3,bridge")
  _ = ship.sync()
  ship.write(hold, open)
  ship.expect_no_change()
  ship.write(hold, "")
  ship.replace(bridge, "10.0.0.3 pump\n", "")
  ship.replace(sheet, "pump", "fan,10.0.0.5,hold,\npump!")
  expect ship.sync() == ["decks: added fan (10.0.0.5, hold)"]
}

test "a newcomer whose name an old copy brings back doesn't change what a second pass pairs" {
  var ship = Ship.sample()
  ship.replace(sheet, "radar", "horn")
  _ = ship.sync()
  ship.write(bridge, "10.0.0.2 gyro\n")
  ship.append(hold, "10.0.0.3 radar")
  ship.expect_no_change()
  ship.append(bridge, "10.0.0.1 radar")
  ship.replace(hold, "pump", "fan")
  ship.expect_no_change()
  expect ship.review().contains("pump, renamed fan")
}

// A pass adds fan to the file at `path`, whose old copy then adds winch at the same address.
fn Ship.with_two_at_one_address(path: Str) -> Ship {
  var ship = Ship.sample()
  open = ship.text(path)
  if path == sheet {
    ship.append(hold, "10.0.0.4 fan # Aft")
  } else {
    ship.append(sheet, "fan,{each("10.0.0.4", "auto")},hold,Novenco")
  }

  _ = ship.sync()
  ship.write(path, open)
  ship.append(path, if path == sheet { "winch,10.0.0.4,hold,Hatlapa" } else { "10.0.0.4 winch" })
  ship.expect_no_change()
  ship
}

test "a new name at the address of a device that an unseen update added is another device" {
  path = each(sheet, hold)
  var ship = Ship.with_two_at_one_address(path)
  expect ship.has_clash(path, "fan") and ship.review().contains("Duplicate address: 10.0.0.4\n")
  ship.replace(path, "10.0.0.4", "10.0.0.5")
  [line] = ship.sync() else panic("one thing changes")
  expect line.ends_with("added winch (10.0.0.5, hold)") and ship.has_clash(path, "fan")
}

test "if that was a rename after all, the same one on the other side ends the clash" {
  (path, other) = each((sheet, hold), (hold, sheet))
  var ship = Ship.with_two_at_one_address(path)
  ship.replace(other, "fan", "winch")
  ship.expect_no_change()
  expect ship.is_in_order()
}

test "a save that keeps another change can rename an added device, and has seen its later updates" {
  var ship = Ship.sample()
  ship.append(sheet, "fan,10.0.0.4,hold,\nhorn,10.0.0.5,hold,")
  _ = ship.sync()
  ship.replace(sheet, "10.0.0.4", "10.0.0.6")
  ship.replace(sheet, "10.0.0.3", "10.0.0.7")
  _ = ship.sync()
  ship.replace(hold, "fan", "winch")
  ship.replace(hold, "10.0.0.7", "10.0.0.8")
  expect ship.sync().size == 2 and ship.is_in_order()
}

test "an addition to a file that the line has since left doesn't stop a rename" {
  var ship = Ship.sample()
  ship.append(sheet, "fan,10.0.0.4,hold,")
  _ = ship.sync()
  ship.replace(sheet, "10.0.0.4,hold", "10.0.0.4,bridge")
  _ = ship.sync()
  ship.append(bridge, "# Seen")
  ship.expect_no_change()
  ship.replace(bridge, "fan", "winch")
  expect ship.sync() == ["table: changed fan: name fan -> winch"]
}

test "a new name at a moved line's address is another device, unless it has some of its details" {
  var ship = Ship.sample()
  open = ship.text(hold)
  ship.replace(sheet, "10.0.0.1,bridge", "10.0.0.4,hold")
  _ = ship.sync()
  (details, is_rename) =
    each(("", false), ("m # Cable", false), ("x-band", true), ("# May 2", true))
  ship.write(hold, "{open}10.0.0.4 winch {details}\n")
  expect ship.sync().size == if is_rename { 1 } else { 0 }
  expect ship.has_clash(hold, "radar") != is_rename
}

test "an old copy's rename waits for a name that an unseen update added" {
  var ship = Ship.sample()
  open = ship.text(sheet)
  ship.append(hold, "10.0.0.5 horn")
  _ = ship.sync()
  ship.write(sheet, open.replace("radar", "horn"))
  ship.expect_no_change()
  expect ship.has_clash(sheet, "horn") and ship.review().count("Duplicate name: horn\n") == 1

  path = each(sheet, hold)
  ship.replace(path, "horn", "siren")
  _ = ship.sync()
  name = if path == sheet { "siren" } else { "horn" }
  expect ship.text(bridge).contains("10.0.0.1 {name} x-band # May\n")
  expect ship.text(sheet).contains("siren,10.0.0.5,hold") != ship.has_clash(sheet, "horn")
}

test "that rename goes on waiting while the added device's line is garbled" {
  var ship = Ship.sample()
  open = ship.text(sheet)
  ship.append(hold, "10.0.0.5 horn")
  _ = ship.sync()
  ship.write(sheet, open.replace("radar", "horn"))
  ship.expect_no_change()
  listed = ship.review()
  for (was, now) in [("horn", "horn!"), ("horn!", "horn")] {
    ship.replace(hold, was, now)
    ship.expect_no_change()
  }

  expect ship.review() == listed
}
