const radar = Device { name: "radar", address: "10.0.0.1", deck: "bridge" }

fn devices_in(text: Str) -> List<Device> {
  Equipment.parse(text).listing.entries.map(entry => entry.device)
}

fn problems_in(rows: Str) -> List<Text> {
  Equipment.parse("name,address,deck\n{rows}").listing.flaws.map(flaw => flaw.problem)
}

test "columns are found by their headings, whatever the separator" {
  separator = each(",", ";", "\t")
  text = "\u{feff}Ship's devices\n\n\"Deck\",Maker, NAME ,Address\nBridge,\"x\",Radar, 10.0.0.1 \n"
  expect devices_in(text.replace(",", separator)) == [radar]
}

test "comments, blank rows and rows with no address aren't devices" {
  text = "name,address,deck\n# old,10.0.0.9,bridge\n,,\nBilge pump,,hold\nspare,,Hold\n"
  equipment = Equipment.parse(text)
  expect equipment.listing == Listing {}
  expect equipment.spares.size == 1
    and equipment.spares["spare"] == [Spare { row: 5, deck: "hold" }]
}

test "a row that isn't a device is a flaw" {
  expect problems_in("a,10.0.0,b") == ["\"10.0.0\" can't be a device's address"]
  expect problems_in("a,10.0.0.1,../b") == ["\"../b\" can't be a device's deck"]
  expect problems_in(",10.0.0.1,b") == ["it has no name"]
  expect problems_in("a,") == ["it has 2 cells, and the header has 3"]
  expect problems_in("a,,10.0.0.1,b") == ["it has 4 cells, and the header has 3"]
}

test "a table that makes no sense as a whole is refused" {
  text = each("", "name,address\n", "name,address,deck,Name\n", "name,address,deck\n\"a", "n\u{0}")
  expect Equipment.parse(text) fails Unreadable { .. }
}

test "a change touches only its own cell" {
  before = "name,note,address,deck\r\n\r\nRADAR,\"two\nlines, \"\"X\"\"\",10.0.0.1, Bridge"
  equipment = Equipment.parse(before)
  after =
    equipment.edited([:change(equipment.listing.entries[0], Device { ..radar, address: "::2" })])
  expect after.utf8() == before.replace("10.0.0.1", "::2")
}

test "a new device gets a row at the end, and the file ends as it did" {
  ending = each("", "\r\n")
  after = Equipment.parse("deck;maker;name;address" + ending).edited([:add(radar)])
  expect after.utf8() == "deck;maker;name;address\r\nbridge;;radar;10.0.0.1{ending}"
}

test "a removed device keeps its row, and gets it back" {
  before = "name,address,deck,maker\nRadar,10.0.0.1,Bridge,Furuno\n"
  equipment = Equipment.parse(before)
  after = equipment.edited([:remove(equipment.listing.entries[0])])
  expect after.utf8() == "name,address,deck,maker\nRadar,,Bridge,Furuno\n"
  expect Equipment.parse(after).edited([:add(radar)]).utf8() == before
}

test "any bytes in other cells survive, in any encoding" (note: List<u8>) {
  cell = note.filter(byte => byte != 0).replace("\"", "\"\"")
  before = concat(["name,note,address,deck\nradar,\"", cell, "\",10.0.0.1,bridge\n"])
  equipment = Equipment.parse(before)
  after =
    equipment.edited([:change(equipment.listing.entries[0], Device { ..radar, deck: "mast" })])
  expect after == concat(["name,note,address,deck\nradar,\"", cell, "\",10.0.0.1,mast\n"])
}

test "a row may leave out its last cells" {
  text = "name,address,deck,gateway,maker\nradar,10.0.0.1,bridge\nfan,,hold,10.0.0.254\n"
  expect devices_in(text) == [radar] and Equipment.parse(text).listing.flaws == []
}

test "a comment or a title doesn't keep the table from being read" {
  top = each(
    "# \"sonar\",10.0.0,bridge",
    "MV \"Emma\"",
    "# Keep these columns, name, address, deck",
  )
  expect devices_in("{top}\nname,address,deck\nradar,10.0.0.1,bridge\n") == [radar]
}

test "a table with a byte order mark can have a comment in another encoding" {
  bytes = concat(["\u{feff}name,address,deck\nradar,10.0.0.1,bridge\n# Z", [0xf6], "llner\n"])
  expect Equipment.parse(bytes).listing.entries.size == 1
}

type Piece = word | quote | separator | headings | device_cells | latin_1

fn Piece.bytes(self, separator: Str) -> List<u8> {
  match self {
    :word => concat(["rack "])
    :quote => concat([" \""])  // A quote right after a separator opens a cell, as in any row.
    :separator => concat([separator])
    :headings => concat([",name,address,deck,".replace(",", separator)])
    :device_cells => concat([",\"gyro\",10.0.0.2,\"hold\",".replace(",", separator)])
    :latin_1 => [0xf6]
  }
}

test "any comment, in any place, is passed over and kept" (pieces: List<Piece>, has_mark: Bool) {
  separator = each(",", ";", "\t")
  at = each(0..=2)
  comment = concat(["# ", pieces.flat_map(piece => piece.bytes(separator)), "\n"])
  [before, after] = ["bridge", "mast"].map(deck => {
    var rows = ["name,address,deck,note\n", "radar,10.0.0.1,{deck},\"a\n# \"\"b\"\"\"\n"].map(
      row => concat([row.replace(",", separator)])
    )
    rows.insert(at, comment)
    concat([if has_mark { "\u{feff}" } else { "" }, rows.flat_map(row => row)])
  }) else panic("there are two")

  equipment = Equipment.parse(before)
  [entry] = equipment.listing.entries else panic("there's one device")
  expect entry.device == radar and equipment.listing.flaws == []
  expect equipment.edited([:change(entry, Device { ..radar, deck: "mast" })]) == after
}

test "a stray quote in a device's row makes the table unusable" {
  row = each("a,10.0.0.1,b,19\" rack", "a,10.0.0.1,b,\"X\" band")
  expect Equipment.parse("name,address,deck,note\n{row}\n") fails Unreadable {
    problem: "line 2: a quote is out of place",
    ..,
  }
}

test "the first heading may start as a comment does" {
  expect devices_in("# of ports,name,address,deck\n2,radar,10.0.0.1,bridge\n") == [radar]
}
