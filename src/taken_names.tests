// A rename to a name that the other side has given to another device.
import ./merge { Side }
import ./rehearsal { Ship, bridge, hold, sheet }
import ./request

// The table renames radar to horn, while a technician adds a horn.
fn Ship.with_taken_name() -> Ship {
  var ship = Ship.sample()
  ship.replace(sheet, "radar", "horn")
  ship.append(hold, "10.0.0.5 horn # Stern")
  ship.expect_no_change()
  ship
}

test "a rename waits for a name that the other side has added, and keeps its details" {
  var ship = Ship.with_taken_name()
  expect ship.review() == """
    1 thing to review.

    Duplicate name: horn
        equipment.csv row 2: horn (10.0.0.1, bridge)
        decks/hold.hosts line 3: horn (10.0.0.5, hold)
      Give each device its own.

    """
  ship.replace(sheet, "horn", "sonar")
  expect ship.sync()
    == ["table: added horn (10.0.0.5, hold)", "decks: changed radar: name radar -> sonar"]
  expect ship.text(bridge).contains("10.0.0.1 sonar x-band # May\n")
}

test "a line's new name doesn't give it to a new row that says auto" {
  var ship = Ship.sample()
  ship.append(sheet, "horn,auto,mast,Zollner")
  if each(false, true) { ship.expect_no_change() }
  ship.replace(bridge, "radar", "horn")
  ship.expect_no_change()
  expect ship.review() == """
    2 things to review.

    Duplicate name: horn
        equipment.csv row 5: horn (auto, mast)
        decks/bridge.hosts line 2: horn (10.0.0.1, bridge)
      Give each device its own.

    No address: horn
        equipment.csv row 5: horn (auto, mast)
      Type an address in this row.

    """
}

test "other edits to the two devices wait too, and those to any other go across" {
  var ship = Ship.with_taken_name()
  ship.replace(sheet, "10.0.0.1,bridge", "10.0.0.7,hold")
  ship.replace(sheet, "gyro", "compass")
  ship.replace(hold, "10.0.0.5", "10.0.0.6")
  expect ship.sync() == ["decks: changed gyro: name gyro -> compass"]
  ship.replace(each(sheet, hold), "horn", "siren")
  expect ship.sync().size == 2 and ship.is_in_order()
  expect ship.text(hold).contains("\n10.0.0.7 ") and ship.text(hold).ends_with(" x-band # May\n")
}

test "the wait ends when the table makes way for the other device's row" {
  var ship = Ship.with_taken_name()
  (row, line) = each(
    ("radar,10.0.0.1,bridge,Furuno\n", "\n10.0.0.1 radar"),
    ("sonar,10.0.0.1,bridge,Furuno\n", "\n10.0.0.1 sonar"),
    ("", "\n#removed# 10.0.0.1 radar"),
  )

  ship.replace(sheet, "horn,10.0.0.1,bridge,Furuno\n", "{row}horn,10.0.0.5,hold,\n")
  _ = ship.sync()
  expect ship.is_in_order() and ship.text(bridge).contains(line)
}

test "once the old name's line is removed, the new name is one device's" {
  var ship = Ship.with_taken_name()
  ship.replace(bridge, "10.0.0.1 radar", "# Gone")
  ship.expect_no_change()
  expect ship.review().starts_with("1 thing to review.\n\nClash: horn was added differently")
}

test "a taken name isn't a clash to settle" {
  var ship = Ship.with_taken_name()
  expect request.text(ship.settle(each(Side.all), ["horn"]))
    == "Not settled: horn, as no clash is listed\n\n"
}

test "a clash stays listed while a new device has one of its names, and can't be settled" {
  var ship = Ship.sample()
  ship.replace(sheet, "radar", "horn")
  ship.replace(bridge, "10.0.0.1 radar", each("10.0.0.1 sonar", "# Gone"))
  ship.expect_no_change()
  clash = ship.review().split_text("\n\n").list()[1]
  ship.append(hold, "10.0.0.5 horn")
  ship.expect_no_change()
  expect ship.review().contains(clash) and ship.review().count("Duplicate name: horn\n") == 1
  expect request.text(ship.settle(:table, ["horn"]))
    == "Not settled: horn, as something else must be mended first\n\n"
}

test "an alias is listed against either device that has its name" {
  var ship = Ship.with_taken_name()
  (path, was, owner) = each((bridge, "x-band", "radar"), (hold, "# Stern", "horn"))
  ship.replace(path, was, "horn")
  ship.expect_no_change()
  expect ship.review().count("Duplicate name: horn is also an alias of {owner}\n") == 1
}

// How the other side gives the name to another device.
type Giving = added | added_and_waiting | renamed | added_as_auto

fn Ship.give_name(edit self, side: Side, how: Giving, name: Str) {
  path = if side is :table { sheet } else { hold }
  address = match how {
    :renamed => return @replace(path, "pump", name)
    :added => "10.0.0.5"
    :added_and_waiting => "10.0.0.2"
    :added_as_auto => "auto"
  }

  @append(path, if side is :table { "{name},{address},hold,New" } else { "{address} {name} # New" })
  if how is :added_and_waiting { @expect_no_change() }
}

test "a taken name changes nothing, and once it's freed all ends as if it had never been taken" {
  (renamer, how, giver_yields) = (each(Side.all), each(Giving.all), each(false, true))
  if how is :added_as_auto and renamer is :table { return }
  (path, other_path) = if renamer is :table { (sheet, hold) } else { (bridge, sheet) }
  (own_name, other_name) = if giver_yields { ("horn", "siren") } else { ("siren", "horn") }

  // Either side may change radar's address meanwhile.
  readdressed = each(none, some(sheet), some(bridge))

  var ship = Ship.sample(), plain = Ship.sample()
  plain.give_name(renamer.other(), how, other_name)
  plain.replace(path, "radar", own_name)
  _ = plain.sync()
  plain.see_updates()
  if readdressed is some(file) { plain.replace(file, "10.0.0.1", "10.0.0.9") }
  _ = plain.sync()

  ship.give_name(renamer.other(), how, "horn")
  ship.replace(path, "radar", "horn")
  ship.expect_no_change()
  if readdressed is some(file) { ship.replace(file, "10.0.0.1", "10.0.0.9") }
  ship.expect_no_change()
  expect ship.review().count("Duplicate name: horn\n") == 1 and not ship.review().contains("Clash")

  ship.replace(if giver_yields { other_path } else { path }, "horn", "siren")
  _ = ship.sync()
  expect ship.files == plain.files and ship.review() == plain.review()
}

test "a garbled row or a lost file doesn't end the wait" {
  var ship = Ship.sample()
  (renamer, garbled, was, now) = each(
    (bridge, sheet, "radar,", "radar!,"),
    (sheet, bridge, "radar ", "radar! "),
    (sheet, bridge, Ship.sample().text(bridge), "\n"),
  )

  ship.give_name(if renamer == sheet { :decks } else { :table }, :added, "horn")
  ship.replace(renamer, "radar", "horn")
  if each(false, true) { ship.expect_no_change() }
  ship.replace(garbled, was, now)
  ship.expect_no_change()
  expect not ship.review().contains("Clash")
  ship.replace(garbled, now, was)
  ship.expect_no_change()
  expect ship.review().starts_with("1 thing to review.\n\nDuplicate name: horn\n")
}
