// Rows whose address is `auto`.
import ./rehearsal { Ship, bridge, hold, sheet }

const mast = "decks/mast.hosts"

fn Ship.headlines(self) -> List<Text> {
  @review().split_text("\n\n").list()[1..].map(item => copy item.cut('\n').0)
}

test "a row gets the address of its line, even a new one, and its other fields merge" {
  var ship = Ship.sample()
  address = each("10.0.0.1", "10.0.0.9", "fd00::1")
  ship.replace(bridge, "10.0.0.1", address)
  ship.replace(sheet, "10.0.0.1,bridge", "{each("auto", "AUTO", " Auto ")},hold")
  expect ship.sync() == [
    "table: changed radar: address auto -> {address}",
    "decks: changed radar: deck bridge -> hold",
  ]
  expect ship.text(sheet).contains("radar,{address},hold,Furuno\n") and ship.is_in_order()
  expect ship.text(hold).ends_with("\n{address} radar x-band # May\n")
}

test "a row follows its line through a rename" {
  var ship = Ship.sample()
  ship.replace(bridge, "radar", "sonar")
  ship.replace(sheet, "10.0.0.1", "auto")
  expect ship.sync() == ["table: changed radar: name radar -> sonar, address auto -> 10.0.0.1"]
}

test "a new row gets a new line's address, and they only clash if their decks differ" {
  var ship = Ship.sample()
  deck = each("bridge", "hold")
  ship.append(bridge, "10.0.0.7 horn")
  ship.append(sheet, "Horn,auto,{deck},Zollner")
  expect ship.sync() == ["table: changed horn: address auto -> 10.0.0.7"]
  expect ship.headlines()
    == if deck == "hold" { ["Clash: horn was added differently on each side"] } else { [] }
}

test "a row doesn't get its line's address while that's another device's too" {
  var ship = Ship.sample()
  ship.replace(bridge, "10.0.0.1", "10.0.0.3")
  ship.replace(sheet, "10.0.0.1,bridge", "auto,hold")
  expect ship.sync() == ["decks: changed radar: deck bridge -> hold"]
  expect ship.headlines() == ["Duplicate address: 10.0.0.3", "No address: radar"]

  ship.replace(hold, "10.0.0.3 radar", "10.0.0.4 radar")
  ship.append(hold, "# Mended")
  expect ship.sync() == ["table: changed radar: address auto -> 10.0.0.4"]
}

test "rows that get no address stay as typed, hold nothing back, and are listed last in order" {
  var ship = Ship.sample()
  ship.append(sheet, "x-band,AUTO,Mast,\nhorn,auto,mast,")
  ship.replace(sheet, "gyro,10.0.0.2", "gyro,")
  ship.replace(hold, "10.0.0.3", "10.0.0.1")
  ship.replace(bridge, "10.0.0.1", "10.0.0.3")
  expect ship.sync().size == 3

  ship.append(hold, "auto fan")
  ship.expect_no_change()
  expect ship.text(sheet).ends_with("\nx-band,AUTO,Mast,\nhorn,auto,mast,\n")
  expect ship.review() == """
    3 things to review.

    Not understood: decks/hold.hosts line 3
        "auto" can't be a device's address
      Mend it, or start it with "# " to make it a comment.

    No address: x-band
        equipment.csv row 5: x-band (auto, mast)
      Type an address in this row.

    No address: horn
        equipment.csv row 6: horn (auto, mast)
      Type an address in this row.

    """
}

test "a row with a bad name or deck is mistyped, and so is one above the headings" {
  var ship = Ship.sample()
  row = each("horn!,auto,hold,", ",auto,hold,", "horn,auto,,", "horn,auto,a/b,", "horn,autos,hold,")
  if each(true, false) {
    ship.append(sheet, row)
  } else {
    ship.write(sheet, "horn,auto,hold,\n{ship.text(sheet)}")
  }

  ship.expect_no_change()
  expect ship.headlines() is [only] and only.starts_with("Not understood: equipment.csv row ")
}

test "a spreadsheet that still says auto is no clash, whatever address the line has since got" {
  var ship = Ship.sample()
  ship.replace(sheet, "10.0.0.1", "auto")
  open = ship.text(sheet)
  for address in ["10.0.0.1", "10.0.0.1", "10.0.0.9"] {
    ship.replace(bridge, "10.0.0.1", address)
    _ = ship.sync()
    ship.write(sheet, open)
    expect ship.sync() == ["table: changed radar: address auto -> {address}"] and ship.is_in_order()
  }
}

test "saying auto again doesn't show that the rest of an update was seen" {
  var ship = Ship.sample()
  ship.replace(sheet, "10.0.0.1", "auto")
  open = ship.text(sheet)
  ship.replace(hold, "10.0.0.3", "10.0.0.4")
  _ = ship.sync()
  ship.write(sheet, open)
  expect ship.sync() == ["table: changed radar: address auto -> 10.0.0.1"]
  expect ship.headlines() == ["Clash: equipment.csv was saved without an update to pump"]
}

test "auto ends a clash over the address, in the line's favor" {
  var ship = Ship.sample()
  ship.replace(bridge, "10.0.0.1", "10.0.0.9")
  if each(true, false) { _ = ship.sync() }
  ship.write(sheet, Ship.sample().text(sheet).replace("10.0.0.1", "10.0.0.8"))
  ship.expect_no_change()
  ship.replace(sheet, "10.0.0.8", "auto")

  // A clash with an old copy is forgotten in the round that finds the sides the same.
  expect ship.pass() == ["table: changed radar: address auto -> 10.0.0.9"]
  ship.expect_no_change()
  expect ship.is_in_order()
}

test "auto doesn't bring back a line whose removal the electrician hasn't seen" {
  var ship = Ship.sample()
  ship.replace(bridge, "10.0.0.2 gyro\n", "")
  headline = each(
    "Clash: gyro (10.0.0.2, bridge) was removed from the deck files, and changed on the other side",
    "Clash: equipment.csv was saved without an update to gyro",
  )
  if headline.contains("without an update") { _ = ship.sync() }
  ship.write(sheet, Ship.sample().text(sheet).replace("10.0.0.2", "auto"))
  ship.expect_no_change()
  expect ship.headlines() == [headline, "No address: gyro"]
}

test "a row stays as typed while its name is repeated or mistyped, or its line's file is away" {
  var ship = Ship.sample()
  ship.replace(sheet, "10.0.0.3", "auto")
  (path, was, now) = each(
    (hold, "10.0.0.3 pump", "10.0.0.3 pump\n10.0.0.4 pump"),
    (sheet, "Desmi", "Desmi\npump,10.0.0.3,hold,"),
    (hold, "10.0.0.3", "10.0.0"),
    (hold, "# Hold\n10.0.0.3 pump\n", ""),
  )
  ship.replace(path, was, now)
  ship.expect_no_change()
  expect ship.headlines().size > 1 and ship.headlines().last() == "No address: pump"
}

// Returns the address in the row of this name.
fn Ship.address_of(self, name: Str) -> Text {
  row = @text(sheet).lines().first_where(line => line.starts_with("{name},")) else panic("no row")
  row.split(',').list()[1]
}

test "new rows get successive addresses in row order, after the other edits have gone across" {
  var ship = Ship.sample()
  ship.append(sheet, "vdr,auto,hold,Danelec\nfan,10.0.0.9,hold,\nais,AUTO,Hold,Saab")
  expect ship.sync() == [
    "table: changed vdr: address auto -> 10.0.0.10",
    "table: changed ais: address auto -> 10.0.0.11",
    "decks: added fan (10.0.0.9, hold)",
    "decks: added vdr (10.0.0.10, hold)",
    "decks: added ais (10.0.0.11, hold)",
  ]
  expect ship.text(sheet)
    .ends_with("vdr,10.0.0.10,hold,Danelec\nfan,10.0.0.9,hold,\nais,10.0.0.11,Hold,Saab\n")
  expect ship.text(hold)
    .ends_with("10.0.0.9        fan\n10.0.0.10       vdr\n10.0.0.11       ais\n")
  expect ship.is_in_order()
}

test "the highest address is the one that the pass's other edits leave" {
  var ship = Ship.sample()
  ship.append(hold, "10.0.0.20 fan")
  _ = ship.sync()
  ship.see_updates()
  (edited, address) = each(
    ("10.0.0.10,hold", "10.0.0.11"),
    ("10.0.0.20,bridge", "10.0.0.4"),
    ("auto,bridge", "10.0.0.4"),
    (",hold", "10.0.0.21"),
  )
  ship.replace(sheet, "10.0.0.20,hold", edited)
  ship.replace(sheet, "maker\n", "maker\nvdr,auto,hold,\n")
  _ = ship.sync()
  expect ship.address_of("vdr") == address and ship.is_in_order()
}

test "which addresses in a deck's file count, and when none can be given" {
  var ship = Ship.sample()
  (lines, address) = each(
    ("10.4.0.10 a\n10.4.0.9 b", "10.4.0.11"),
    ("9.4.0.254 a\n10.3.255.0 b", "10.3.255.1"),
    ("::ffff:10.4.0.1 a\nfd00::9 b\n127.0.0.1 localhost\n224.0.0.1 all", "10.4.0.2"),
    ("10.4.0.1 a # 10.4.0.7\n# 10.4.0.8 b\n#replaced# 10.4.0.9 c", "10.4.0.2"),
    ("#removed# 10.4.0.7 a\n#removed# 10.4.0.5 a", "10.4.0.8"),
    ("10.4.0.1 a\n10.4.0.7/24 b", "10.4.0.8"),
    ("10.4.0.7 255.255.255.0 a", "10.4.0.8"),
    ("10.4.0.253 a", "10.4.0.254"),
    ("10.4.0.254 a\n10.4.0.1 b", "auto"),
    ("#removed# 10.4.0.255 a", "auto"),
    ("255.255.255.254 a", "auto"),
    ("fd00::9 a\n127.0.0.1 localhost", "auto"),
    ("", "auto"),
  )
  ship.write(mast, "{lines}\n")
  ship.append(sheet, "vdr,auto,mast,")
  _ = ship.sync()
  expect ship.address_of("vdr") == address
  expect ship.text(mast).contains("vdr") == (address != "auto")
  expect ship.headlines().has("No address: vdr") == (address == "auto")
}

test "an address that's another device's isn't given or skipped, and is tried again" {
  var ship = Ship.sample()
  ship.append(hold, "10.0.1.1 fan")
  (path, line) = each(
    (bridge, "10.0.1.2 horn"),
    (bridge, "10.0.1.2/24 horn"),
    (sheet, "horn!,10.0.1.2,mast,"),
    (sheet, "horn,10.0.9.9,mast,\nhorn,10.0.1.2,mast,"),
  )
  ship.append(path, line)
  ship.append(sheet, "vdr,auto,hold,\nais,auto,hold,")
  _ = ship.sync()
  expect ship.headlines().last_items(2) == ["No address: vdr", "No address: ais"]

  ship.replace(path, "10.0.1.2", "10.0.2.2")
  _ = ship.sync()
  expect ship.address_of("vdr") == "10.0.1.2" and ship.address_of("ais") == "10.0.1.3"
}

test "two decks aren't given the same address" {
  var ship = Ship.sample()
  ship.append(bridge, "#removed# 10.0.0.3 lamp")
  ship.append(sheet, "vdr,auto,hold,\nais,auto,bridge,")
  _ = ship.sync()
  expect ship.address_of("vdr") == "10.0.0.4" and ship.headlines() == ["No address: ais"]
}

test "a removed line is used again with the new address, which may leave its old deck room" {
  var ship = Ship.sample()
  ship.write(mast, "10.4.0.1 lamp\n#removed# 10.4.0.254 winch capstan # Aft\n")
  ship.append(sheet, "horn,auto,mast,\nwinch,auto,hold,")
  _ = ship.sync()
  expect ship.text(hold).ends_with("pump\n10.0.0.4 winch capstan # Aft\n")
  expect ship.text(mast) == "10.4.0.1 lamp\n10.4.0.2        horn\n" and ship.is_in_order()
}

test "an alias doesn't give a row its line's address" {
  var ship = Ship.sample()
  ship.append(sheet, "x-band,auto,hold,")
  _ = ship.sync()
  expect ship.address_of("x-band") == "10.0.0.4"
  expect ship.headlines() == ["Duplicate name: x-band is also an alias of radar"]
}

test "no address is given from a cut file, or beside a mistyped line or another row of that name" {
  var ship = Ship.sample()
  ship.append(sheet, "vdr,auto,hold,")
  (path, was, now) = each(
    (hold, "10.0.0.3 pump\n", "#removed# 10.0.0.7 vdr\n10.0.0.3 pu"),
    (bridge, "# Bridge", "10.0.0 vdr"),
    (sheet, "Desmi", "Desmi\nvdr,auto,hold,"),
  )
  ship.replace(path, was, now)
  ship.expect_no_change()
  expect ship.headlines().last() == "No address: vdr"
}

test "a filled address is guarded and seen along with the rest of its update" {
  var ship = Ship.sample()
  ship.append(sheet, "vdr,auto,hold,")
  has_other_change = each(true, false)
  if has_other_change { ship.replace(bridge, "10.0.0.1", "10.0.0.9") }
  _ = ship.sync()
  ship.replace(sheet, "10.0.0.4", each("10.0.0.7", ""))
  expect ship.sync().size == if has_other_change { 1 } else { 0 }
  expect ship.is_in_order() == has_other_change
}

test "a spreadsheet that isn't reloaded can move its new device, but not undo a rename of it" {
  var ship = Ship.sample()
  ship.append(sheet, "vdr,auto,hold,")
  open = ship.text(sheet).replace("auto,hold", "auto,bridge")
  _ = ship.sync()
  ship.write(sheet, open)
  _ = ship.sync()
  expect ship.text(bridge).ends_with("10.0.0.4        vdr\n") and ship.is_in_order()

  ship.see_updates()
  ship.replace(bridge, "vdr", "recorder")
  _ = ship.sync()
  ship.write(sheet, open)
  expect ship.sync() == ["table: changed vdr: address auto -> 10.0.0.4"]
  expect ship.headlines() == ["Clash: equipment.csv was saved without an update to recorder"]
}
