import ./rehearsal { Ship, bridge, hold, sheet }

test "a duplicate address waits, while the device's other changes go across" {
  var ship = Ship.sample()
  ship.replace(sheet, "radar,10.0.0.1,bridge", "radar,10.0.0.3,hold")
  expect ship.sync() == ["decks: changed radar: deck bridge -> hold"]

  ship.replace(hold, "10.0.0.3", "10.0.0.4")
  _ = ship.sync()
  expect ship.text(hold) == "# Hold\n10.0.0.4 pump\n10.0.0.3 radar x-band # May\n"
}

test "neither side wins an address that both give out at once" {
  var ship = Ship.sample()
  ship.append(sheet, "horn,10.0.0.5,bridge,")
  ship.replace(hold, "10.0.0.3", "10.0.0.5")
  ship.expect_no_change()
}

test "two devices can swap addresses" {
  var ship = Ship.sample()
  ship.replace(sheet, "radar,10.0.0.1", "radar,10.0.0.2")
  ship.replace(sheet, "gyro,10.0.0.2", "gyro,10.0.0.1")
  _ = ship.sync()
  expect ship.text(bridge) == "# Bridge\n10.0.0.2 radar x-band # May\n10.0.0.1 gyro\n"
}

test "an address isn't free while its device is held back" {
  var ship = Ship.sample()
  ship.replace(sheet, "radar,10.0.0.1", "radar,10.0.0.2")
  ship.replace(sheet, "gyro,10.0.0.2", "gyro,10.0.0.3")
  ship.expect_no_change()
}

test "the second line of a repeated name keeps its address too" {
  var ship = Ship.sample()
  ship.append(hold, "10.0.0.9 gyro")
  ship.replace(sheet, "10.0.0.1", "10.0.0.9")
  ship.expect_no_change()
}
