import ./rehearsal { Ship, bridge, hold, sheet }

test "a rename on either side keeps the other's columns, aliases and comment" {
  var ship = Ship.sample()
  ship.replace(each(sheet, bridge), "radar", "radar-1")
  expect ship.sync().size == 1
  expect ship.text(sheet) == Ship.sample().text(sheet).replace("radar", "radar-1")
  expect ship.text(bridge) == Ship.sample().text(bridge).replace("radar", "radar-1")
}

test "a rename merges with a new address and a move" {
  var ship = Ship.sample()
  ship.replace(sheet, "10.0.0.2", "10.0.0.9")
  ship.replace(bridge, "10.0.0.2 gyro\n", "")
  ship.append(hold, "10.0.0.2 compass")
  _ = ship.sync()
  expect ship.text(sheet).contains("\ncompass,10.0.0.9,hold,Sperry\n")
  expect ship.text(hold).ends_with("\n10.0.0.9 compass\n")
}

test "two renames clash unless they're the same" {
  var ship = Ship.sample()
  ship.replace(sheet, "gyro", "compass")
  ship.replace(bridge, "gyro", each("compass", "heading"))
  ship.expect_no_change()
}

test "an address that goes to another row's device isn't a rename" {
  var ship = Ship.sample()
  ship.replace(
    sheet,
    "radar,10.0.0.1,bridge,Furuno",
    "radar,,bridge,Furuno\nsonar,10.0.0.1,bridge,",
  )
  _ = ship.sync()
  expect ship.text(bridge).contains("#removed# 10.0.0.1 radar x-band # May\n")
  expect ship.text(bridge).ends_with("\n10.0.0.1        sonar\n")

  ship.see_updates()
  ship.replace(bridge, " sonar", " radar")
  _ = ship.sync()
  expect ship.text(sheet).contains("radar,10.0.0.1,bridge,Furuno\nsonar,,bridge,\n")
}

test "a rename never gives a side the same name twice" {
  var ship = Ship.sample()
  ship.replace(sheet, "gyro", "horn")
  ship.append(hold, "10.0.0.5 horn")
  _ = ship.sync()
  expect not ship.text(bridge).contains("horn") and ship.text(sheet).count("horn") == 1
}

test "a device that waited for an address doesn't inherit the row of the one that had it" {
  var ship = Ship.sample()
  ship.append(bridge, "10.0.0.2 horn")
  ship.expect_no_change()
  ship.replace(bridge, "10.0.0.2 gyro\n", "")
  expect ship.sync()
    == ["table: removed gyro (10.0.0.2, bridge)", "table: added horn (10.0.0.2, bridge)"]
}

test "a new name that might be either of two devices isn't taken for one on the next pass" {
  var ship = Ship.sample()
  for path in [sheet, bridge] { ship.replace(path, "10.0.0.2", "10.0.0.1") }
  ship.expect_no_change()
  ship.write(sheet, "name,address,deck\nhorn,10.0.0.1,bridge\npump,10.0.0.3,hold\n")
  ship.write(bridge, "10.0.0.7 radar\n10.0.0.1 pump\n")
  ship.expect_no_change()
}

test "a rename to a name that's taken waits, and removes nothing" {
  var ship = Ship.sample()
  ship.replace(sheet, "gyro,10.0.0.2", "pump,10.0.0.2")
  ship.expect_no_change()
  ship.replace(sheet, "pump,10.0.0.2", "compass,10.0.0.2")
  expect ship.sync() == ["decks: changed gyro: name gyro -> compass"]
}

test "a new name that's used twice isn't a rename of either device" {
  var ship = Ship.sample()
  ship.replace(sheet, "radar", "horn")
  ship.replace(sheet, "gyro", "horn")
  ship.expect_no_change()
  expect ship.memory.newcomers == ["horn"]
}

test "a new device doesn't take the row of one whose line is garbled or whose file is missing" {
  var ship = Ship.sample()
  if each(true, false) { ship.write(bridge, "") } else { ship.replace(bridge, "radar", "radar!") }
  ship.append(hold, "10.0.0.1 horn")
  ship.expect_no_change()

  ship.write(bridge, Ship.sample().text(bridge))
  ship.expect_no_change()
}

test "a rename that had to wait goes across once the file is mended" {
  var ship = Ship.sample()
  ship.replace(bridge, "gyro", "compass")
  ship.replace(hold, "pump", "pump!")
  ship.expect_no_change()
  ship.replace(hold, "pump!", "pump")
  expect ship.sync() == ["table: changed gyro: name gyro -> compass"]
}

test "a rename out of a file that's gone for good waits for the same rename in the table" {
  var ship = Ship.sample()
  ship.write(hold, "")
  ship.append(bridge, "10.0.0.3 bilge")
  ship.expect_no_change()
  ship.replace(sheet, "pump", "bilge")
  expect ship.sync() == ["table: changed bilge: deck hold -> bridge"]
}

// One side gives gyro a new address while the other, at `path`, removes it. That's listed.
fn Ship.with_removal_clash(path: Str) -> Ship {
  var ship = Ship.sample()
  ship.replace(if path == sheet { bridge } else { sheet }, "10.0.0.2", "10.0.0.9")
  ship.replace(path, if path == sheet { "gyro,10.0.0.2" } else { "10.0.0.2 gyro" }, "# Gone")
  ship.expect_no_change()
  expect ship.review().contains("Clash: gyro (10.0.0.2, bridge) was removed")
  ship
}

fn Ship.add_device(edit self, path: Str, name: Str, address: Str) {
  @append(path, if path == sheet { "{name},{address},bridge," } else { "{address} {name}" })
}

test "a new device at a freed address doesn't take over one whose removal has been listed" {
  var ship = Ship.with_removal_clash(each(sheet, bridge))
  listed = ship.review()
  ship.add_device(each(sheet, bridge), "printer", "10.0.0.2")
  [line] = ship.sync() else panic("one thing changes")
  expect line.ends_with("added printer (10.0.0.2, bridge)") and ship.review() == listed
}

test "a listed removal is still one after a mistyped line has hidden it" {
  var ship = Ship.with_removal_clash(bridge)
  listed = ship.review()
  ship.replace(hold, "pump", "pump!")
  ship.expect_no_change()
  ship.replace(hold, "pump!", "pump")
  ship.add_device(bridge, "printer", "10.0.0.2")
  expect ship.sync() == ["table: added printer (10.0.0.2, bridge)"] and ship.review() == listed
}

test "the side that gives way to a removal can put a new device at the freed address" {
  var ship = Ship.with_removal_clash(bridge)
  ship.replace(sheet, "gyro,10.0.0.9", "printer,10.0.0.2")
  expect ship.sync() == ["decks: added printer (10.0.0.2, bridge)"]
}

test "the side that still has a removed device can rename it, and the clash stays" {
  var ship = Ship.sample()
  ship.replace(sheet, "10.0.0.2,bridge", "10.0.0.2,hold")
  ship.replace(bridge, "10.0.0.2 gyro\n", "")
  ship.expect_no_change()
  ship.replace(sheet, "gyro", "compass")
  ship.expect_no_change()
  expect ship.review().contains("Clash: gyro (10.0.0.2, bridge) was removed")
}

test "a new device beside a renamed one doesn't end the clash over that rename" {
  var ship = Ship.sample()
  ship.replace(sheet, "gyro", "compass")
  ship.replace(bridge, "10.0.0.2 gyro", each("10.0.0.2 heading", "# Gone"))
  ship.expect_no_change()
  clash = ship.review().split_text("\n\n").list()[1]
  ship.add_device(sheet, "printer", "10.0.0.2")
  ship.expect_no_change()
  expect ship.review().contains(clash) and ship.review().contains("Duplicate address: 10.0.0.2")
}

test "a new device that gets a renamed one's old name waits, and the clash comes back" {
  var ship = Ship.sample()
  ship.replace(sheet, "gyro", "compass")
  ship.replace(bridge, "gyro", "heading")
  ship.expect_no_change()
  listed = ship.review()
  ship.add_device(sheet, "gyro", "10.0.0.7")
  ship.expect_no_change()
  expect ship.review().contains("Duplicate name: gyro")
  ship.replace(sheet, "gyro", "printer")
  expect ship.sync() == ["decks: added printer (10.0.0.7, bridge)"] and ship.review() == listed
}

test "a second row with a listed rename's new name is a duplicate of that name" {
  var ship = Ship.sample()
  ship.replace(sheet, "gyro", "compass")
  ship.replace(bridge, "gyro", "heading")
  ship.expect_no_change()
  listed = ship.review()
  ship.add_device(sheet, "compass", "10.0.0.7")
  ship.expect_no_change()
  expect ship.review().contains("\nDuplicate name: compass\n")
  ship.replace(sheet, "compass,10.0.0.7", "printer,10.0.0.7")
  expect ship.sync().size == 1 and ship.review() == listed
}
