import ./rehearsal { Ship, bridge, hold, sheet }

test "a duplicate address waits, while the device's other changes go across" {
  var ship = Ship.sample()
  ship.replace(sheet, "radar,10.0.0.1,bridge", "radar,10.0.0.3,hold")
  expect ship.sync() == ["decks: changed radar: deck bridge -> hold"]

  ship.replace(hold, "10.0.0.3", "10.0.0.4")
  _ = ship.sync()
  expect ship.text(hold) == "# Hold\n10.0.0.4 pump\n10.0.0.3 radar x-band # May\n"
}

test "neither side wins an address that both give out at once" {
  var ship = Ship.sample()
  ship.append(sheet, "horn,10.0.0.5,bridge,")
  ship.replace(hold, "10.0.0.3", "10.0.0.5")
  ship.expect_no_change()
}

test "two devices can swap addresses" {
  var ship = Ship.sample()
  ship.replace(sheet, "radar,10.0.0.1", "radar,10.0.0.2")
  ship.replace(sheet, "gyro,10.0.0.2", "gyro,10.0.0.1")
  _ = ship.sync()
  expect ship.text(bridge) == "# Bridge\n10.0.0.2 radar x-band # May\n10.0.0.1 gyro\n"
}

test "an address isn't free while its device is held back" {
  var ship = Ship.sample()
  ship.replace(sheet, "radar,10.0.0.1", "radar,10.0.0.2")
  ship.replace(sheet, "gyro,10.0.0.2", "gyro,10.0.0.3")
  ship.expect_no_change()
}

test "the second line of a repeated name keeps its address too" {
  var ship = Ship.sample()
  ship.append(hold, "10.0.0.9 gyro")
  ship.replace(sheet, "10.0.0.1", "10.0.0.9")
  ship.expect_no_change()
}

test "an address on a garbled line waits until the line is gone" {
  var ship = Ship.sample()
  (path, garbled) = each(
    (hold, "10.0.0.9 horn bad!"),
    (hold, "horn ::ffff:10.0.0.9"),
    (hold, "10.0.0.8 bell 10.0.0.9 horn"),
    (hold, "# Bell\r10.0.0.9 horn"),
    (sheet, "horn!, 10.0.0.9 ,hold,"),
    (sheet, "10.0.0.9,horn,hold,"),
    (sheet, "horn,,,10.0.0.9,hold"),
  )
  ship.append(path, garbled)
  match each("new row", "new line", "changed row") {
    "new row" => ship.append(sheet, "fan,10.0.0.9,hold,")
    "new line" => ship.append(bridge, "10.0.0.9 fan")
    else => ship.replace(sheet, "10.0.0.1", "10.0.0.9")
  }

  ship.expect_no_change()
  ship.replace(path, "{garbled}\n", "")
  expect ship.sync().size == 1
}

test "an address in a garbled line's comment or extra column is free" {
  var ship = Ship.sample()
  ship.append(hold, "10.0.0.8 horn! # via 10.0.0.9")
  ship.append(sheet, "bell!,10.0.0.7,hold,10.0.0.9")
  ship.append(sheet, "fan,10.0.0.9,hold,")
  expect ship.sync() == ["decks: added fan (10.0.0.9, hold)"]
}
