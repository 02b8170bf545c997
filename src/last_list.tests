import ./rehearsal { Ship, bridge, hold, sheet }

// Returns a ship with one clash, and its list.
fn listed_clash() -> (Ship, LastList) {
  var ship = Ship.sample()
  ship.replace(sheet, "10.0.0.1", "10.0.0.8")
  ship.replace(bridge, "10.0.0.1", "10.0.0.9")
  ship.expect_no_change()
  (ship, LastList.parse(ship.review().replace("\n", each("\n", "\r\n"))))
}

test "a clash is still the same in other rows and lines" {
  var (ship, list) = listed_clash()
  ship.replace(sheet, "maker\n", "maker\n{"# Note\n".repeat(10)}")
  ship.replace(bridge, "# Bridge\n", "")
  expect list.shows(ship.items()[0])
}

test "a clash has changed if any of its values has" {
  var (ship, list) = listed_clash()
  (path, was, now) = each(
    (sheet, "10.0.0.8", "10.0.0.80"),
    (bridge, "10.0.0.9", "10.0.0.7"),
    (sheet, "bridge,Furuno", "hold,Furuno"),
    (bridge, "10.0.0.9 radar", "# 10.0.0.9 radar"),
  )

  ship.replace(path, was, now)
  _ = ship.sync()
  expect not list.shows(ship.items()[0])
}

test "another kind of clash isn't the same one" {
  var (ship, list) = listed_clash()
  ship.memory.agreed = []
  expect not list.shows(
    ship.items().first_where(item => item.headline.contains("radar")) else panic("it's listed")
  )
}

test "a clash is still the same once a name that both sides changed is agreed" {
  var ship = Ship.sample()
  ship.replace(sheet, "pump,10.0.0.3,hold", "bilge,10.0.0.3,mast")
  ship.write(hold, "# Hold\n")
  ship.append(bridge, "10.0.0.3 bilge")
  list = LastList.parse(ship.review())
  ship.expect_no_change()
  [clash] = ship.items() else panic("there's one")
  expect clash.headline.contains("bilge's") and list.shows(clash) and list.name_for(clash) == "pump"
}

test "any other text shows no clash" (bytes: List<u8>) {
  expect not LastList.parse(concat(["Clash: ", bytes])).shows(listed_clash().0.items()[0])
}
