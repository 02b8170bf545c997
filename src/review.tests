import random
import ./rehearsal { Ship, bridge, hold, sheet }

test "there's nothing to review while the sides agree" {
  expect Ship.sample().synced().review() == "Nothing to review.\n"
}

test "a clash and a duplicate address show every value, and where it is" {
  var ship = Ship.sample()
  ship.replace(sheet, "10.0.0.1", "10.0.0.8")
  ship.replace(bridge, "10.0.0.1", "10.0.0.9")
  ship.append(hold, "10.0.0.2 fan")
  expect ship.synced().review() == """
    2 things to review.

    Clash: both sides changed radar's address (was 10.0.0.1)
        equipment.csv row 2: radar (10.0.0.8, bridge)
        decks/bridge.hosts line 2: radar (10.0.0.9, bridge)
      Make both sides the same.

    Duplicate address: 10.0.0.2
        equipment.csv row 3: gyro (10.0.0.2, bridge)
        decks/bridge.hosts line 3: gyro (10.0.0.2, bridge)
        decks/hold.hosts line 3: fan (10.0.0.2, hold)
      Give each device its own.

    """
}

test "each other kind of disagreement is listed" {
  var ship = Ship.sample()
  (row, line, headline) = each(
    ("horn,::5,hold,", "::6 horn", "Clash: horn was added differently on each side"),
    ("horn,,mast,", "::6 horn", "Clash: horn was put on two decks"),
    ("", "10.0.0.2 gyro", "Duplicate name: gyro"),
    ("", "10.0.0 horn", "Not understood: decks/hold.hosts line 3"),
  )
  ship.append(sheet, row)
  ship.append(hold, line)
  expect ship.synced().review().starts_with("1 thing to review.\n\n{headline}\n")
}

test "a removal that clashes with an edit is listed" {
  var ship = Ship.sample()
  ship.replace(sheet, "10.0.0.3", "")
  ship.replace(hold, "10.0.0.3", "10.0.0.4")
  expect ship.synced().review().contains("Clash: pump (10.0.0.3, hold) was removed from the table")
}

test "devices that wait are named" {
  var ship = Ship.sample()
  ship.write(hold, "")
  ship.replace(sheet, "radar", "ra\u{1b}dar")
  review = ship.synced().review()
  expect review.contains("Missing or empty: decks/hold.hosts\n    pump\n")
  expect review.contains("may be meant for these\n    radar\n")
  expect review.contains("\"ra\u{fffd}dar\" can't be a device's name")
}

test "a waiting device that has been renamed is listed by both names" {
  var ship = Ship.sample()
  ship.write(hold, "")
  ship.replace(sheet, "pump", "fan")
  expect ship.synced().review().contains("decks/hold.hosts\n    pump, renamed fan\n")
}

test "an address that a garbled line has too is listed as a duplicate" {
  var ship = Ship.sample()
  ship.append(hold, "10.0.0.9 horn bad!")
  ship.append(sheet, "fan,10.0.0.9,hold")
  expect ship.synced().review() == """
    2 things to review.

    Duplicate address: 10.0.0.9
        equipment.csv row 5: fan (10.0.0.9, hold)
        decks/hold.hosts line 3: not understood
      Give each device its own.

    Not understood: decks/hold.hosts line 3
        "bad!" can't be a device's name
      Mend it, or start it with "# " to make it a comment.

    """
}

test "a device's own garbled line isn't a duplicate of it" {
  var ship = Ship.sample()
  ship.replace(each(sheet, hold), "pump", each("pump!", "pump bad!"))
  expect not ship.synced().review().contains("Duplicate")
}

test "a line that's back after its device left the table is a clash, until either side gives way" {
  var ship = Ship.sample()
  ship.write(hold, "")
  ship.replace(sheet, "10.0.0.3", "")
  expect ship.synced().review() == "Nothing to review.\n"
  _ = ship.sync()
  ship.append(each(hold, bridge), "10.0.0.3 pump")
  expect ship.synced()
    .review()
    .contains("pump left the table while decks/hold.hosts was missing or empty")

  ship.write(bridge, Ship.sample().text(bridge))
  ship.write(hold, "# Hold\n10.0.0.3 pump\n")
  ship.expect_no_change()
  if each(true, false) {
    ship.replace(sheet, "pump,", "pump,10.0.0.3")
  } else {
    ship.write(hold, "#")
  }

  ship.expect_no_change()
  expect ship.synced().review() == "Nothing to review.\n"
  expect ship.memory.unsent_removals.is_empty() and ship.memory.lost_decks.is_empty()
}

test "a new line that could be either of two rows is listed, until one gets its address" {
  var ship = Ship.sample()
  ship.append(sheet, "fan,,hold,Old\nfan,,,New")
  ship.append(hold, "10.0.0.5 fan")
  expect ship.synced().review() == """
    1 thing to review.

    Duplicate name: fan
        equipment.csv row 5: fan (no address, hold)
        equipment.csv row 6: fan (no address, )
        decks/hold.hosts line 3: fan (10.0.0.5, hold)
      Type the address in the row that's meant.

    """
  ship.replace(sheet, "fan,,,New", "fan,10.0.0.5,hold,New")
  expect ship.synced().review() == "Nothing to review.\n"
}

test "an alias that's another device's name is listed" {
  var ship = Ship.sample()
  ship.replace(bridge, "x-band", "GYRO")
  expect ship.synced().review() == """
    1 thing to review.

    Duplicate name: gyro is also an alias of radar
        decks/bridge.hosts line 2: radar (10.0.0.1, bridge)
        equipment.csv row 3: gyro (10.0.0.2, bridge)
        decks/bridge.hosts line 3: gyro (10.0.0.2, bridge)
      Rename the device, or remove the alias.

    """
}

test "just the aliases that are another device's name are listed, and nothing waits" (seed: u32) {
  var rng = random.new(Int(seed)), ship = Ship.sample(), expected = List<Text>()

  // The first five are on the network, though horn and fan start on one side only.
  words = ["radar", "gyro", "pump", "horn", "fan", "spare", "scrapped", "shared"]
  ship.append(sheet, "horn,10.0.0.4,hold,\nspare,,hold,")
  ship.append(hold, "10.0.0.5 fan\n#removed# 10.0.0.6 scrapped gyro\n# 10.0.0.7 cam pump")
  for (path, name) in [(bridge, "radar"), (bridge, "gyro"), (hold, "pump"), (hold, "fan")] {
    aliases = List.filled_by(rng.below(4), _ => words[rng.below(words.size)])
    typed = aliases.map(alias => if rng.below(2) == 0 { alias.upper_ascii() } else { copy alias })
    line = ship.text(path).lines().first_where(line => line.words().get(1) == name)
      else panic("it's there")
    ship.replace(path, line, "{line.words().list()[..2].join(" ")} {typed.join("\t")} # not horn")
    for alias in words[..5] {
      if alias != name and aliases.has(alias) {
        expected.push("Duplicate name: {alias} is also an alias of {name}")
      }
    }
  }

  ship.replace(sheet, "10.0.0.2", "10.0.0.9")
  expect ship.sync().size == 3
  expect ship.items().map(item => item.headline).sorted() == expected.sorted()
}

test "an item that's added later still comes before the rows that have no address" {
  row = Entry {
    device: device.Device { name: "horn", address: device.auto, deck: "mast" },
    place: Place { file: equipment.file_name, number: 2 },
  }

  (first, second) = (torn(["rescued/1"]), torn(["rescued/2"]))
  var list: List<Item> = [first, no_address(row), no_address(row)]
  add(edit list, second)
  expect list == [first, second, no_address(row), no_address(row)]
}
