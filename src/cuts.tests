// Files that stop in the middle of a line, as when an upload is cut off.
import ./rehearsal { Ship, hold, sheet }

test "a deck file that's cut off renames and removes nothing" {
  var ship = Ship.sample()
  ship.append(hold, "10.0.0.5 fan")
  _ = ship.sync()
  ship.write(hold, "# Hold\n10.0.0.3 pu")
  ship.expect_no_change()
  expect ship.review() == """
    2 things to review.

    Not understood: decks/hold.hosts line 2
        it has no line ending, so the file may be cut short
      Put the whole file back, or end this line.

    Waiting: a mistyped or repeated line may be meant for these
        fan
        pump
      They'll be updated once it's mended.

    """
}

test "a table that's cut off removes nothing, and makes no deck" {
  var ship = Ship.sample()
  ship.write(sheet, "name,address,deck,maker\nradar,10.0.0.1,bri")
  ship.expect_no_change()
}
