// Rows whose address is `auto`.
import ./rehearsal { Ship, bridge, hold, sheet }

fn Ship.is_in_order(self) -> Bool { @review() == "Nothing to review.\n" }

fn Ship.headlines(self) -> List<Text> {
  @review().split_text("\n\n").list()[1..].map(item => copy item.cut('\n').0)
}

test "a row gets the address of its line, even a new one, and its other fields merge" {
  var ship = Ship.sample()
  address = each("10.0.0.1", "10.0.0.9", "fd00::1")
  ship.replace(bridge, "10.0.0.1", address)
  ship.replace(sheet, "10.0.0.1,bridge", "{each("auto", "AUTO", " Auto ")},hold")
  expect ship.sync() == [
    "table: changed radar: address auto -> {address}",
    "decks: changed radar: deck bridge -> hold",
  ]
  expect ship.text(sheet).contains("radar,{address},hold,Furuno\n") and ship.is_in_order()
  expect ship.text(hold).ends_with("\n{address} radar x-band # May\n")
}

test "a row follows its line through a rename" {
  var ship = Ship.sample()
  ship.replace(bridge, "radar", "sonar")
  ship.replace(sheet, "10.0.0.1", "auto")
  expect ship.sync() == ["table: changed radar: name radar -> sonar, address auto -> 10.0.0.1"]
}

test "a new row gets a new line's address, and they only clash if their decks differ" {
  var ship = Ship.sample()
  deck = each("bridge", "hold")
  ship.append(bridge, "10.0.0.7 horn")
  ship.append(sheet, "Horn,auto,{deck},Zollner")
  expect ship.sync() == ["table: changed horn: address auto -> 10.0.0.7"]
  expect ship.headlines()
    == if deck == "hold" { ["Clash: horn was added differently on each side"] } else { [] }
}

test "a row doesn't get its line's address while that's another device's too" {
  var ship = Ship.sample()
  ship.replace(bridge, "10.0.0.1", "10.0.0.3")
  ship.replace(sheet, "10.0.0.1,bridge", "auto,hold")
  expect ship.sync() == ["decks: changed radar: deck bridge -> hold"]
  expect ship.headlines() == ["Duplicate address: 10.0.0.3", "No address: radar"]

  ship.replace(hold, "10.0.0.3 radar", "10.0.0.4 radar")
  ship.append(hold, "# Mended")
  expect ship.sync() == ["table: changed radar: address auto -> 10.0.0.4"]
}

test "rows that get no address stay as typed, hold nothing back, and are listed last in order" {
  var ship = Ship.sample()
  ship.append(sheet, "x-band,AUTO,Mast,\nhorn,auto,mast,")
  ship.replace(sheet, "gyro,10.0.0.2", "gyro,")
  ship.replace(hold, "10.0.0.3", "10.0.0.1")
  ship.replace(bridge, "10.0.0.1", "10.0.0.3")
  expect ship.sync().size == 3

  ship.append(hold, "auto fan")
  ship.expect_no_change()
  expect ship.text(sheet).ends_with("\nx-band,AUTO,Mast,\nhorn,auto,mast,\n")
  expect ship.review() == """
    3 things to review.

    Not understood: decks/hold.hosts line 3
        "auto" can't be a device's address
      Mend it, or start it with "# " to make it a comment.

    No address: x-band
        equipment.csv row 5: x-band (auto, mast)
      Type an address in this row.

    No address: horn
        equipment.csv row 6: horn (auto, mast)
      Type an address in this row.

    """
}

test "a row with a bad name or deck is mistyped, and so is one above the headings" {
  var ship = Ship.sample()
  row = each("horn!,auto,hold,", ",auto,hold,", "horn,auto,,", "horn,auto,a/b,", "horn,autos,hold,")
  if each(true, false) {
    ship.append(sheet, row)
  } else {
    ship.write(sheet, "horn,auto,hold,\n{ship.text(sheet)}")
  }

  ship.expect_no_change()
  expect ship.headlines() is [only] and only.starts_with("Not understood: equipment.csv row ")
}

test "a spreadsheet that still says auto is no clash, whatever address the line has since got" {
  var ship = Ship.sample()
  ship.replace(sheet, "10.0.0.1", "auto")
  open = ship.text(sheet)
  for address in ["10.0.0.1", "10.0.0.1", "10.0.0.9"] {
    ship.replace(bridge, "10.0.0.1", address)
    _ = ship.sync()
    ship.write(sheet, open)
    expect ship.sync() == ["table: changed radar: address auto -> {address}"] and ship.is_in_order()
  }
}

test "saying auto again doesn't show that the rest of an update was seen" {
  var ship = Ship.sample()
  ship.replace(sheet, "10.0.0.1", "auto")
  open = ship.text(sheet)
  ship.replace(hold, "10.0.0.3", "10.0.0.4")
  _ = ship.sync()
  ship.write(sheet, open)
  expect ship.sync() == ["table: changed radar: address auto -> 10.0.0.1"]
  expect ship.headlines() == ["Clash: equipment.csv was saved without an update to pump"]
}

test "auto ends a clash over the address, in the line's favor" {
  var ship = Ship.sample()
  ship.replace(bridge, "10.0.0.1", "10.0.0.9")
  if each(true, false) { _ = ship.sync() }
  ship.write(sheet, Ship.sample().text(sheet).replace("10.0.0.1", "10.0.0.8"))
  ship.expect_no_change()
  ship.replace(sheet, "10.0.0.8", "auto")

  // A clash with an old copy is forgotten in the round that finds the sides the same.
  expect ship.pass() == ["table: changed radar: address auto -> 10.0.0.9"]
  ship.expect_no_change()
  expect ship.is_in_order()
}

test "auto doesn't bring back a line whose removal the electrician hasn't seen" {
  var ship = Ship.sample()
  ship.replace(bridge, "10.0.0.2 gyro\n", "")
  headline = each(
    "Clash: gyro (10.0.0.2, bridge) was removed from the deck files, and changed on the other side",
    "Clash: equipment.csv was saved without an update to gyro",
  )
  if headline.contains("without an update") { _ = ship.sync() }
  ship.write(sheet, Ship.sample().text(sheet).replace("10.0.0.2", "auto"))
  ship.expect_no_change()
  expect ship.headlines() == [headline, "No address: gyro"]
}

test "a row stays as typed while its name is repeated or mistyped, or its line's file is away" {
  var ship = Ship.sample()
  ship.replace(sheet, "10.0.0.3", "auto")
  (path, was, now) = each(
    (hold, "10.0.0.3 pump", "10.0.0.3 pump\n10.0.0.4 pump"),
    (sheet, "Desmi", "Desmi\npump,10.0.0.3,hold,"),
    (hold, "10.0.0.3", "10.0.0"),
    (hold, "# Hold\n10.0.0.3 pump\n", ""),
  )
  ship.replace(path, was, now)
  ship.expect_no_change()
  expect ship.headlines().size > 1 and ship.headlines().last() == "No address: pump"
}
