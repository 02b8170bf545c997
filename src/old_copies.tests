// Saves from an editor that never reloaded its file.
import ./rehearsal { Ship, bridge, sheet }

test "an old copy of the table undoes nothing, and its other edits go across" {
  var ship = Ship.sample()
  open = ship.text(sheet)
  ship.replace(bridge, "10.0.0.1", "10.0.0.9")
  ship.append(bridge, "10.0.0.4 horn")
  _ = ship.sync()
  ship.write(sheet, open.replace("10.0.0.1", "10.0.0.8").replace("10.0.0.2", "10.0.0.12"))
  expect ship.sync() == ["decks: changed gyro: address 10.0.0.2 -> 10.0.0.12"]
  expect ship.review() == """
    2 things to review.

    Clash: equipment.csv was saved without an update to horn
        decks/bridge.hosts line 4: horn (10.0.0.4, bridge)
      Make both sides the same.

    Clash: equipment.csv was saved without an update to radar
        equipment.csv row 2: radar (10.0.0.8, bridge)
        decks/bridge.hosts line 2: radar (10.0.0.9, bridge)
      Make both sides the same.

    """
}

test "an old copy of a deck file undoes nothing" {
  var ship = Ship.sample()
  open = ship.text(bridge)
  ship.replace(sheet, "10.0.0.1", "10.0.0.9")
  _ = ship.sync()
  ship.write(bridge, open.replace("May", "July"))
  ship.expect_no_change()
  expect ship.review().contains("Clash: decks/bridge.hosts was saved without an update to radar\n")
}
