// Files that stop in the middle of a line, as when an upload is cut off.
import ./rehearsal { Ship, bridge, hold, sheet }

test "a deck file that's cut off renames and removes nothing" {
  var ship = Ship.sample()
  ship.append(hold, "10.0.0.5 fan")
  _ = ship.sync()
  ship.write(hold, "# Hold\n10.0.0.3 pu")
  ship.expect_no_change()
  expect ship.review() == """
    2 things to review.

    Not understood: decks/hold.hosts line 2
        it has no line ending, so the file may be cut short
      Put the whole file back, or end this line.

    Waiting: a mistyped or repeated line may be meant for these
        fan
        pump
      They'll be updated once it's mended.

    """
}

test "a table that's cut off removes nothing, and makes no deck" {
  var ship = Ship.sample()
  ship.write(sheet, "name,address,deck,maker\nradar,10.0.0.1,bri")
  ship.expect_no_change()
}

// Returns a ship whose sides agree, and a file of it that has every kind of line, with fan last.
fn ship_and_path() -> (Ship, Text) {
  var ship = Ship.sample()
  ship.append(hold, "#removed# 10.0.0.6 horn siren\n# Aft\n10.0.0.55 fan vent # June")
  ship.append(sheet, "# Aft\nhorn,,hold,Zöllner\nfan,10.0.0.55,hold,Novenco")
  (path, columns) = each((hold, [0, 1, 2, 3]), (sheet, [0, 1, 2, 3]), (sheet, [2, 0, 1, 3]))
  rows = ship.text(sheet).lines().map(row => {
    cells = row.split(',').list()
    if cells.size == 1 { "{row}\n" } else { "{columns.map(at => cells[at]).join(",")}\n" }
  })

  ship.write(sheet, rows.join(""))
  if each(false, true) { ship.write(path, ship.text(path).replace("\n", "\r\n")) }
  ship.expect_no_change()
  (ship, path)
}

// Returns each start of the file that stops inside a line, and before the whole of fan's name.
fn cuts_of(ship: Ship, path: Str) -> List<List<u8>> {
  whole = ship.files[path]
  first = if path == sheet { whole.find_or_end('\n') + 1 } else { 1 }
  fan = whole.find_bytes("fan") else panic("it's in both files")
  List
    .filled_by(fan + 3 - first, at => copy whole[..first + at])
    .filter(
      // CSV allows no lone carriage return, so such a table can't be used at all.
      cut => not cut.ends_with("\n") and not (path == sheet and cut.ends_with("\r"))
    )
}

test "a cut at any byte changes nothing, and is listed until the whole file is back" {
  (whole, path) = ship_and_path()
  for cut in cuts_of(whole, path) {
    var ship = copy whole
    ship.files[path] = cut
    ship.expect_no_change()
    last = "{path} {if path == sheet { "row" } else { "line" }} {cut.count(c => c == '\n') + 1}"
    expect ship.review().count("Not understood") == 1
    expect ship.review().contains("Not understood: {last}\n    it has no line ending")

    ship.files[path] = whole.files[path]
    ship.expect_no_change()
    expect ship.is_in_order()
  }
}

test "whatever the other side saves, only a person ends a cut line, and what waits is listed" {
  (whole, path) = ship_and_path()
  (name, other, was, now) = if path == hold {
    each(
      ("lamp", sheet, "# Aft", "lamp,10.0.0.7,hold,"),
      ("gyro", sheet, "10.0.0.2,bridge", "10.0.0.2,hold"),
      ("horn", sheet, "horn,,", "horn,10.0.0.6,"),
      ("pump", sheet, "10.0.0.3,hold", "10.0.0.3,mast"),
      ("fan", sheet, "10.0.0.55", ""),
    )
  } else {
    each(
      ("lamp", bridge, "# Bridge", "10.0.0.7 lamp"),
      ("horn", hold, "#removed# ", ""),
      ("gyro", bridge, "10.0.0.2", "10.0.0.9"),
      ("fan", hold, "10.0.0.55 fan", ""),
    )
  }

  for cut in cuts_of(whole, path) {
    var ship = copy whole
    ship.files[path] = cut
    ship.replace(other, was, now)
    saved = ship.text(other)
    log = ship.sync()
    expect ship.text(other) == saved
    expect ship.files[path].cut_last('\n').1 == cut.cut_last('\n').1
    expect ship.review().contains("it has no line ending")
    is_on_both_or_neither = not log.is_empty() or name == "fan"
    expect is_on_both_or_neither or ship.review().contains("\n    {name}\n")
  }
}

test "ending the last line lets its edits through, and what waited to be added after it" {
  var ship = Ship.sample()
  ship.write(bridge, "10.0.0.9 radar")
  ship.append(sheet, "horn,10.0.0.5,bridge,")
  ship.expect_no_change()
  ship.append(bridge, "")
  expect ship.sync() == [
    "table: removed gyro (10.0.0.2, bridge)",
    "table: changed radar: address 10.0.0.1 -> 10.0.0.9",
    "decks: added horn (10.0.0.5, bridge)",
  ]
}

test "a cut file's other lines are still read and updated" {
  var ship = Ship.sample()
  ship.write(bridge, "10.0.0.9 radar\n# Gy")
  ship.replace(sheet, "radar", "sonar")
  _ = ship.sync()
  expect ship.text(bridge) == "10.0.0.9 sonar\n# Gy" and ship.text(sheet).contains("sonar,10.0.0.9")
}

test "a rename on both sides doesn't let a cut line through" {
  var ship = Ship.sample()
  ship.write(bridge, "10.0.0.1 sonar\n10.0.0.25 gyro")
  ship.replace(sheet, "radar", "sonar")
  ship.expect_no_change()
}

test "a missing ending is harmless if no name has gone from that file's side" {
  var ship = Ship.sample()
  ship.write(bridge, "10.0.0.9 radar")
  ship.write(hold, "10.0.0.2 gyro\n")
  ship.append(sheet, "horn,10.0.0.5,bridge,")
  ship.write(sheet, ship.text(sheet).trim_end())
  expect ship.sync().size == 4 and ship.is_in_order()
  expect ship.text(bridge) == "10.0.0.9 radar\n10.0.0.5        horn\n"
}
