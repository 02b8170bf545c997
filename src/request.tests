import ./rehearsal { Ship, bridge, hold, sheet }

// Returns a ship whose gyro, pump and vdr clash.
fn with_clashes() -> Ship {
  var ship = Ship.sample()
  ship.replace(sheet, "gyro", "Gyro-A")
  ship.replace(bridge, "gyro", "gyro-b")
  ship.replace(sheet, "pump", "bilge")
  ship.write(hold, "# Hold\n")
  ship.append(sheet, "vdr,,Mast,Danelec")
  ship.append(bridge, "10.0.0.6 vdr")
  ship.expect_no_change()
  ship
}

fn verdicts_on(ship: Ship, list: Str, kept: Side, names: [Text]) -> List<Verdict> {
  asked = Request {
    kept,
    names: if names.is_empty() { none } else { Set.of(names) },
    last_list: LastList.parse(list),
  }

  asked.decide(Survey.of(ship.memory, ship.files), ship.files, Moment.from_ms(1_799_503_500_999)).1
}

test "a device gets one line, by whichever of its names it's chosen" {
  ship = with_clashes()
  names: List<Text> = ["radar", each("pump", "bilge"), each("gyro", "gyro-a"), "gyro-b", "a\nb"]
  expect text(verdicts_on(ship, ship.review(), :decks, names)) == """
    Not settled: a\u{fffd}b, as no clash is listed
    Settled: bilge removed
    Settled: gyro-b (10.0.0.2, bridge)
    Not settled: radar, as no clash is listed


    """
}

test "a settlement's line has the time, and both sides as the list showed them" {
  ship = with_clashes()
  verdicts = verdicts_on(ship, ship.review(), :table, [])
  expect verdicts.filter_map(verdict => verdict.settlement()?.line) == [
    "2027-01-09T14:05:00Z kept table: bilge (10.0.0.3, hold) over nothing",
    "2027-01-09T14:05:00Z kept table: gyro-a (10.0.0.2, bridge) over gyro-b (10.0.0.2, bridge)",
    "2027-01-09T14:05:00Z kept table: vdr (no address, mast) over vdr (10.0.0.6, bridge)",
  ]
}

test "a device is refused for the first reason that applies" {
  var ship = with_clashes()
  ship.append(sheet, "ais!,10.0.0.6,aft,")
  ship.replace(sheet, "Mast", "mast/top")
  ship.expect_no_change()
  for (list, reason) in [("", Refusal.changed), (ship.review(), Refusal.needs_mending)] {
    expect verdicts_on(ship, list, :table, ["vdr"])[0].outcome == :refused(reason)
  }

  expect verdicts_on(ship, ship.review(), :decks, ["vdr"])[0].outcome == :refused(:address_taken)
  expect verdicts_on(ship, "", :decks, ["radar"])[0].outcome == :refused(:no_clash)
}

test "nothing is printed if every clash is asked for, and there's none" {
  expect text(verdicts_on(Ship.sample(), "", :table, [])) == ""
}
