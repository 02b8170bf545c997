import ./rehearsal { Ship, bridge, hold, sheet }

// Returns a ship whose gyro, pump and vdr clash.
fn with_clashes() -> Ship {
  var ship = Ship.sample()
  ship.replace(sheet, "gyro", "Gyro-A")
  ship.replace(bridge, "gyro", "gyro-b")
  ship.replace(sheet, "pump", "bilge")
  ship.write(hold, "# Hold\n")
  ship.append(sheet, "vdr,,Mast,Danelec")
  ship.append(bridge, "10.0.0.6 vdr")
  ship.expect_no_change()
  ship
}

test "a device gets one line, by whichever of its names it's chosen" {
  var ship = with_clashes()
  names: List<Text> = ["radar", each("pump", "bilge"), each("gyro", "gyro-a"), "gyro-b", "a\nb"]
  expect text(ship.settle(:decks, names)) == """
    Not settled: a\u{fffd}b, as no clash is listed
    Settled: bilge removed
    Settled: gyro-b (10.0.0.2, bridge)
    Not settled: radar, as no clash is listed


    """
}

test "a settlement's line has the time, and both sides as the list showed them" {
  var ship = with_clashes()
  verdicts = ship.settle(:table)
  expect verdicts.filter_map(verdict => verdict.settlement()?.line) == [
    "2027-01-09T14:05:00Z kept table: bilge (10.0.0.3, hold) over nothing",
    "2027-01-09T14:05:00Z kept table: gyro-a (10.0.0.2, bridge) over gyro-b (10.0.0.2, bridge)",
    "2027-01-09T14:05:00Z kept table: vdr (no address, mast) over vdr (10.0.0.6, bridge)",
  ]
}

test "a device is refused for the first reason that applies" {
  var ship = with_clashes()
  ship.append(sheet, "ais!,10.0.0.6,aft,")
  ship.replace(sheet, "Mast", "mast/top")
  ship.expect_no_change()
  for (list, reason) in [("", Refusal.changed), (ship.review(), Refusal.needs_mending)] {
    expect ship.settle(:table, ["vdr"], seen: list)[0].outcome == :refused(reason)
  }

  expect ship.settle(:decks, ["vdr"])[0].outcome == :refused(:address_taken)
  expect ship.settle(:decks, ["radar"], seen: "")[0].outcome == :refused(:no_clash)
}

test "nothing is printed if every clash is asked for, and there's none" {
  var ship = Ship.sample()
  expect text(ship.settle(:table, seen: "")) == ""
}
