fn radar(address: Str = "10.0.0.1", deck: Str = "bridge") -> Device {
  Device { name: "radar", address, deck }
}

test "changes to different fields are merged" {
  versions = Versions {
    agreed: radar(),
    in_table: radar(deck: "mast"),
    in_decks: radar("10.0.0.2"),
  }

  expect versions.merged() == everywhere(radar("10.0.0.2", "mast"))
}

test "a clash keeps both values, and doesn't hold up another field" {
  versions = Versions {
    agreed: radar(),
    in_table: radar("10.0.0.2", "mast"),
    in_decks: radar("10.0.0.3"),
  }

  expect versions.merged() == Versions {
    agreed: radar(deck: "mast"),
    in_table: radar("10.0.0.2", "mast"),
    in_decks: radar("10.0.0.3", "mast"),
  }
}

test "a removal clashes with an edit" {
  versions = Versions { agreed: radar(), in_table: none, in_decks: radar("10.0.0.3") }
  expect versions.merged() == versions
}

test "two different additions clash" {
  versions = Versions { agreed: none, in_table: radar(), in_decks: radar("10.0.0.3") }
  expect versions.merged() == versions
}

test "a disputed field keeps both values, and doesn't hold up another field" {
  versions = Versions {
    ..everywhere(radar()),
    in_table: radar("10.0.0.2", "mast"),
    disputed: [:address],
  }

  expect versions.merged()
    == Versions { ..versions, agreed: radar(deck: "mast"), in_decks: radar(deck: "mast") }
}

test "a device with a disputed field is neither added nor removed" {
  versions = Versions {
    agreed: each(radar(), none),
    in_table: none,
    in_decks: radar(),
    disputed: [:deck],
  }

  expect versions.merged() == versions
}

test "keeping a side takes its value of a clashing field, and merges the others" {
  versions = Versions {
    agreed: radar(),
    in_table: radar("10.0.0.2", "mast"),
    in_decks: radar(each("10.0.0.3", "10.0.0.1")),
    disputed: [:address],
  }

  expect versions.keeping(:table).merged() == everywhere(radar("10.0.0.2", "mast"))
  expect versions.keeping(:decks).merged().in_table?.address == versions.in_decks?.address
  expect versions.keeping(:decks).merged().in_decks?.deck == "mast"
}

test "keeping a side adds or removes a device that only one has" {
  versions = Versions { agreed: radar(), in_table: none, in_decks: radar("10.0.0.3") }
  expect versions.keeping(:table).merged() == everywhere(none)
  expect versions.keeping(:decks).merged() == everywhere(radar("10.0.0.3"))
}
