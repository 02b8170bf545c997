import ./rehearsal { Ship, bridge, hold, sheet }

test "the first pass gives each side what only the other has" {
  var ship = Ship {}
  ship.write(sheet, "name,address,deck\nradar,10.0.0.1,bridge\n")
  ship.write(hold, "10.0.0.3 pump\n")
  expect ship.sync()
    == ["table: added pump (10.0.0.3, hold)", "decks: added radar (10.0.0.1, bridge)"]
  expect ship.text(sheet) == "name,address,deck\nradar,10.0.0.1,bridge\npump,10.0.0.3,hold\n"
  expect ship.text(bridge) == "10.0.0.1        radar\n"
}

test "a line that moves between files is a change of deck, in one save or in two" {
  var ship = Ship.sample()
  order = each("together", "cut first", "paste first")
  if order != "cut first" { ship.append(hold, "10.0.0.2 gyro") }
  if order == "paste first" { ship.expect_no_change() }
  ship.replace(bridge, "10.0.0.2 gyro\n", "")
  if order == "cut first" {
    _ = ship.sync()
    ship.append(hold, "10.0.0.2 gyro")
  }

  _ = ship.sync()
  expect ship.text(sheet) == Ship.sample().text(sheet).replace("bridge,Sperry", "hold,Sperry")
}

test "changes to different fields are merged" {
  var ship = Ship.sample()
  ship.replace(sheet, "bridge,Furuno", "hold,Furuno")
  ship.replace(bridge, "10.0.0.1", "10.0.0.9")
  expect ship.sync() == [
    "table: changed radar: address 10.0.0.1 -> 10.0.0.9",
    "decks: changed radar: deck bridge -> hold",
  ]
  expect ship.text(sheet).contains("radar,10.0.0.9,hold,Furuno\n")
  expect ship.text(bridge) == "# Bridge\n10.0.0.2 gyro\n"
  expect ship.text(hold) == "# Hold\n10.0.0.3 pump\n10.0.0.9 radar x-band # May\n"
}

test "a clash stands until one side gives way" {
  var ship = Ship.sample()
  ship.replace(sheet, "10.0.0.1", "10.0.0.8")
  ship.replace(bridge, "10.0.0.1", "10.0.0.9")
  ship.expect_no_change()
  ship.replace(sheet, "10.0.0.8", "10.0.0.7")
  ship.expect_no_change()

  ship.replace(sheet, "10.0.0.7", each("10.0.0.1", "10.0.0.9"))
  _ = ship.sync()
  expect ship.text(sheet).contains("10.0.0.9") and ship.text(bridge).contains("10.0.0.9")
}

test "a removal that's undone leaves every file as it was" {
  var ship = Ship.sample()
  (path, line) = each((sheet, "radar,10.0.0.1,bridge,Furuno\n"), (bridge, "10.0.0.2 gyro\n"))
  before = ship.text(path)
  ship.replace(path, line, "")
  expect ship.sync().size == 1
  ship.write(path, before)
  expect ship.sync().size == 1
  ship.see_updates()
  expect ship == Ship.sample()
}

test "another spelling of the same value isn't a change" {
  var ship = Ship.sample()
  ship.replace(sheet, "radar,10.0.0.1,bridge", "RADAR, ::ffff:10.0.0.1 ,Bridge")
  ship.expect_no_change()
}
