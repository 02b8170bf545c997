// Slips of the hand, first one by one and then at every place in a file. None may take a device off
// the other side, and the review list has to point them out.
import random
import ./rehearsal { Ship, bridge, hold, sheet }
import ./survey { Survey }

test "a typing mistake removes nothing, and doesn't hold up other edits" {
  var ship = Ship.sample()
  (path, was, now) = each(
    (sheet, "10.0.0.1", "10.0.0,1"),
    (sheet, "radar,", "radar"),
    (bridge, "10.0.0.1", "10.0.0.1."),
    (bridge, " radar", "radar!"),
  )
  ship.replace(path, was, now)
  ship.replace(hold, "10.0.0.3", "10.0.0.4")
  expect ship.sync() == ["table: changed pump: address 10.0.0.3 -> 10.0.0.4"]
}

test "a new device isn't added beside a mistyped line for it" {
  var ship = Ship.sample()
  ship.append(sheet, "horn,10.0.0,bridge,")
  ship.append(bridge, "10.0.0.5 horn")
  ship.expect_no_change()
}

test "a table that's sorted along with its headings removes nothing" {
  var ship = Ship.sample()
  ship.write(sheet, ship.text(sheet).lines().sorted().join("\n"))
  ship.expect_no_change()
}

test "a doubled comma doesn't clear a device's address" {
  var ship = Ship.sample()
  ship.replace(sheet, "gyro,10.0.0.2,bridge,Sperry", "gyro,,10.0.0.2,bridge,")
  ship.expect_no_change()
}

test "two lines that have run together remove nothing" {
  var ship = Ship.sample()
  ship.write(
    bridge,
    each(
      "10.0.0.1 radar10.0.0.2 gyro\n",
      "127.0.0.1 localhost 10.0.0.1 radar\n10.0.0.2 gyro\n",
      "#removed# 10.0.0.7 horn\r10.0.0.1 radar\r10.0.0.2 gyro\r",
    ),
  )
  ship.expect_no_change()
}

test "an address that's typed with its prefix length isn't given to another device" {
  var ship = Ship.sample()
  ship.append(hold, "10.0.0.9/24 horn")
  ship.append(sheet, "fan,10.0.0.9,hold,")
  ship.expect_no_change()
}

test "the order of the table's rows changes nothing" (seed: u32) {
  var ship = Ship.sample(), rng = random.new(Int(seed))
  var rows = "MV Emma,,,\n# horn,10.0.0.5,bridge,\n{ship.text(sheet)}".lines().map(row => copy row)
  rng.shuffle(edit rows)
  ending = each("", "\n")
  ship.write(sheet, rows.join("\n") + ending)
  ship.expect_no_change()

  header = rows.find("name,address,deck,maker") else panic("it was only moved")
  misplaced = rows[..header].count(row => row.contains("10.") and not row.starts_with("#"))
  cut = if misplaced > 0 and ending.is_empty() { 1 } else { 0 }
  expect ship.items().count(item => item.headline.starts_with("Not understood")) == misplaced + cut
}

// Returns a ship and its one device's row. The columns are in any order, and some may be blank.
fn ship_with_any_columns(seed: u32) -> (Ship, Text) {
  var rng = random.new(Int(seed))
  var columns: List<(Text, Text)> = [("name", "radar"), ("address", "10.0.0.1"), ("deck", "bridge")]
  for heading in ["maker", "note", "serial"][..rng.below(4)] {
    columns.push((heading, if rng.below(2) == 0 { "" } else { "some {heading}" }))
  }

  rng.shuffle(edit columns)
  row = columns.map(column => column.1).join(",")
  var ship = Ship {}
  ship.write(sheet, "{columns.map(column => column.0).join(",")}\n{row}\n")
  ship.write(bridge, "10.0.0.1 radar\n")
  ship.expect_no_change()
  (ship, row)
}

test "a stray separator changes nothing" (seed: u32) {
  (before, row) = ship_with_any_columns(seed)
  for at in 0..=row.size {
    var ship = copy before
    ship.replace(sheet, row, "{row[..at]},{row[at..]}")
    ship.expect_no_change()
    expect not ship.items().is_empty()
  }
}

// A row may leave out its last cells, so these can also look like a new name or a new deck.
test "a lost separator or a stray line break removes nothing" (seed: u32) {
  (before, row) = ship_with_any_columns(seed)
  for at in 0..row.size {
    for slip in ["{row[..at]}{row[at..].trim_prefix(",")}", "{row[..at]}\n{row[at..]}"] {
      var ship = copy before
      ship.replace(sheet, row, slip)
      expect not ship.sync().any(line => line.contains("removed"))
    }
  }
}

// A line that's joined to a comment becomes part of it, unless a carriage return parts them.
test "a lost line break in a deck file changes nothing" {
  first = each(
    "10.0.0.7 cam",
    "10.0.0.7 cam-3",
    "fd00::7 cam eye.ship",
    "127.0.0.1 localhost",
    "10.0.0.7 cam # May",
    "# Bridge",
    "#removed# 10.0.0.7 cam",
  )
  second = each("10.0.0.5 horn", "192.168.100.200 horn siren", "fd00::5 horn", "  ::5 horn # June")
  joint = each("", " ", "\t", "\r")
  if first.has('#') and joint != "\r" { return }

  var ship = Ship.sample()
  ship.append(bridge, "{first}\n{second}")
  _ = ship.sync()
  ship.replace(bridge, "{first}\n{second}", "{first}{joint}{second}")
  ship.expect_no_change()
  expect not ship.items().is_empty()
}

test "an address with something stuck to it is still taken" {
  address = each("10.0.0.9", "fd00::9")
  typed = each("", "?", "IP=", "[", "host")
    + address
    + each("/24", ".", ";", "]:80", "horn", "%eth0", "\u{a0}")
  var ship = Ship.sample()
  (row, line) = each((typed, address), (address, typed))
  ship.append(sheet, "fan,{row},bridge,")
  ship.append(bridge, "{line} horn")
  ship.expect_no_change()
  expect ship.items().any(item => item.headline == "Duplicate address: {address}")
}

// The electrician edits a device's row while its deck's file is out of order.
test "what's saved while a file is missing, empty or garbled still stands once it's mended" {
  var ship = Ship.sample()
  path = each(bridge, hold)
  (name, address, deck) = if path == hold {
    ("pump", "10.0.0.3", "hold")
  } else {
    ("radar", "10.0.0.1", "bridge")
  }

  whole = ship.text(path)
  (right, wrong) = each((whole, ""), (name, "{name}!"), (address, "10.0.zero"))
  ship.replace(path, right, wrong)
  if wrong.is_empty() and each(true, false) { _ = ship.files.swap_remove(path) }

  if each(true, false) { _ = ship.sync() }
  row = "{each(name, "sonar")},{each(address, "10.0.0.9", "")},{each(deck, "mast")},"
  ship.replace(sheet, "{name},{address},{deck},", each(row, "# "))
  saved = ship.text(sheet)
  _ = ship.sync()
  if wrong.is_empty() { ship.write(path, whole) } else { ship.replace(path, wrong, right) }
  _ = ship.sync()

  expect ship.text(sheet) == saved
  found = Survey.of(ship.memory, ship.files)
  [rows, lines] = [found.equipment.listing, found.decks.listing].map(
    side => Set.of(side.entries.map(entry => entry.device))
  ) else panic("there are two")
  expect rows == lines or not ship.items().is_empty()
}

test "a stray separator before the address of a short or padded row removes nothing" {
  var ship = Ship.sample()
  if each(false, true) { ship.write(sheet, ship.text(sheet).replace("\n", ",\n")) }
  ship.replace(sheet, "pump,10.0.0.3,hold,Desmi", "pump,,10.0.0.3,hold")
  ship.expect_no_change()
  expect ship.review() == """
    2 things to review.

    Not understood: equipment.csv row 4
        its address is in the wrong column
      Mend it, or start it with "# " to make it a comment.

    Waiting: a mistyped or repeated line may be meant for these
        pump
      They'll be updated once it's mended.

    """
}

test "a stray separator doesn't remove a device whose rename is waiting" {
  var ship = Ship.sample()
  ship.replace(sheet, "pump", "horn")
  ship.append(bridge, "10.0.0.5 horn")
  ship.expect_no_change()
  ship.replace(sheet, "10.0.0.3,hold,Desmi", ",10.0.0.3,hold")
  ship.expect_no_change()
}

test "another device's address may follow a blank one, even as that device is removed" {
  var ship = Ship {}
  ship.write(sheet, "name,uplink,address,gateway,deck\nrouter,,10.0.0.1,,hold\n")
  ship.append(sheet, "fan,router,10.0.0.2,10.0.0.1,hold")
  ship.write(hold, "10.0.0.1 router\n10.0.0.2 fan\n")
  ship.expect_no_change()
  ship.replace(sheet, "10.0.0.2", "")
  expect ship.sync() == ["decks: removed fan (10.0.0.2, hold)"]
  ship.replace(sheet, "router,,10.0.0.1,,hold", each("router,,,,hold", ""))
  expect ship.sync() == ["decks: removed router (10.0.0.1, hold)"] and ship.items() == []
}

// After the address, a stray separator in such a row can look like a new name or a new deck.
test "a stray separator removes nothing from a row with room to spare, in any columns" (seed: u32) {
  (before, row) = ship_with_any_columns(seed)
  heading = before.text(sheet).cut('\n').0
  address_at = row.bytes.find_bytes("10.0.0.1") else panic("it has one")
  for at in 0..=row.size {
    var ship = copy before
    ship.write(sheet, "{heading},\n{row[..at]},{row[at..]}\n")
    log = ship.sync()
    expect not log.any(line => line.contains("removed"))
    if at <= address_at {
      expect log == [] and ship.review().contains("Not understood")
    }
  }
}
