import ./rehearsal { Ship, bridge, hold, sheet }

test "a missing or empty deck file removes nothing, and isn't started afresh" {
  var ship = Ship.sample()
  if each(true, false) { ship.write(bridge, "\n") } else { _ = ship.files.swap_remove(bridge) }
  ship.append(sheet, "horn,10.0.0.5,bridge,")
  ship.expect_no_change()

  ship.write(bridge, Ship.sample().text(bridge))
  expect ship.sync() == ["decks: added horn (10.0.0.5, bridge)"]
}

test "a file with only a comment left does remove its devices" {
  var ship = Ship.sample()
  ship.write(hold, "# Hold\n")
  expect ship.sync() == ["table: removed pump (10.0.0.3, hold)"]
}

test "renaming a file moves its devices to that deck" {
  var ship = Ship.sample()
  ship.write("decks/hold 2.hosts", ship.text(hold))
  _ = ship.files.swap_remove(hold)
  expect ship.sync() == ["table: changed pump: deck hold -> hold 2"]
  expect not ship.files.has(hold)
}

test "a new line fills in its spare row, unless the row names another deck" {
  var ship = Ship.sample()
  ship.append(sheet, "horn,,Hold,Zöllner")
  ship.append(bridge, "10.0.0.5 horn")
  ship.expect_no_change()

  ship.replace(sheet, "Hold", each("", "bridge"))
  _ = ship.sync()
  expect ship.text(sheet).ends_with("Desmi\nhorn,10.0.0.5,bridge,Zöllner\n")
}

test "a deck that's changed between a cut and a paste isn't overwritten" {
  var ship = Ship.sample()
  ship.replace(bridge, "10.0.0.2 gyro\n", "")
  _ = ship.sync()
  ship.replace(sheet, "gyro,,bridge", "gyro,,mast")
  ship.append(hold, "10.0.0.2 gyro")
  ship.expect_no_change()
}

test "a spare row's last deck is forgotten when another row takes its name" {
  var ship = Ship.sample()
  ship.write(hold, "# Hold\n")
  _ = ship.sync()
  ship.replace(sheet, "gyro", "pump")
  _ = ship.sync()
  expect ship.memory.last_decks.is_empty()
}

test "a removal from the table isn't undone when the deck's missing file comes back" {
  var ship = Ship.sample()
  _ = ship.files.swap_remove(bridge)
  ship.replace(sheet, "10.0.0.1", "")
  _ = ship.sync()
  ship.write(bridge, Ship.sample().text(bridge))
  _ = ship.sync()
  expect ship.text(sheet).contains("radar,,bridge,Furuno")
}

test "a line that's cut and pasted doesn't give its address to a spare unit of the same name" {
  var ship = Ship.sample()
  ship.replace(sheet, "gyro,", "gyro,,bridge,Boxed spare\ngyro,")
  ship.replace(bridge, "10.0.0.2 gyro\n", "")
  _ = ship.sync()
  ship.append(bridge, "10.0.0.2 gyro")
  _ = ship.sync()
  expect ship.text(sheet).contains("gyro,,bridge,Boxed spare")
}

test "a removal that's undone doesn't bring back an older line of the same name" {
  var ship = Ship.sample()
  ship.append(hold, "#removed# 10.0.0.1 radar s-band # Scrapped")
  ship.replace(sheet, "10.0.0.1", "")
  _ = ship.sync()
  ship.replace(sheet, "radar,", "radar,10.0.0.1")
  _ = ship.sync()
  expect ship.text(bridge) == Ship.sample().text(bridge)
}

test "a removal that couldn't be sent is forgotten in the pass that starts its file afresh" {
  var ship = Ship.sample()
  ship.write(hold, "")
  ship.replace(sheet, "10.0.0.3", "")
  _ = ship.sync()
  ship.write(hold, "10.0.0.3 pump\n")
  ship.expect_no_change()
  ship.write(hold, "")
  ship.append(sheet, "fan,10.0.0.5,hold,")
  expect ship.sync().size == 1 and ship.memory.unsent_removals.is_empty()
}
