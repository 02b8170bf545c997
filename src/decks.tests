const radar = Device { name: "radar", address: "10.0.0.1", deck: "bridge" }

fn files_of(texts: [(Str, Str)]) -> Files {
  Map.of(texts, ((name, text)) => ("decks/{name}", copy text.bytes))
}

fn two_decks() -> Files {
  files_of([
    ("Bridge.hosts", "# Bridge\n10.0.0.1 radar x-band # May\n10.0.0.2 gyro\n"),
    ("mast.hosts", "# Mast\r\n"),
  ])
}

test "a device's deck is its file's name" {
  place = Place { file: "decks/Bridge.hosts", number: 2 }
  expect Decks.parse(two_decks()).listing.entries[0] == Entry { device: radar, place }
}

test "editors' own files are left out" {
  name = each(".#a.hosts", "a.hosts~", "a.hosts.swp", "old/a.hosts")
  expect Decks.parse(files_of([(name, "10.0.0.1 radar")])).listing == Listing {}
}

test "a mistyped line is a flaw" {
  [flaw] =
    Decks.parse(files_of([("a.hosts", "\n10.0.0 Radar # a")])).listing.flaws else panic("one")
  expect flaw.place.number == 2 and flaw.words == ["10.0.0", "radar"]
}

test "a file is refused if it isn't text, or its name can't be a deck's or is another file's" {
  expect Decks.parse(files_of([("a.hosts", "1\u{0}")])) fails Unreadable { .. }
  expect Decks.parse(files_of([("a (copy).hosts", "")])) fails Unreadable { .. }
  expect Decks.parse(files_of([("A.hosts", ""), ("a.hosts", "")])) fails Unreadable { .. }
}

test "a line takes its aliases and its comment to another deck" {
  decks = Decks.parse(two_decks())
  [first, second] = decks.listing.entries else panic("there are two")
  edits: [Edit] = [
    :change(first, Device { ..radar, deck: "mast" }),
    :change(second, Device { ..second.device, address: "::2" }),
    :add(Device { name: "pump", address: "::3", deck: "hold" }),
  ]
  expect decks.edited(edits) == files_of([
    ("Bridge.hosts", "# Bridge\n::2 gyro\n"),
    ("mast.hosts", "# Mast\r\n10.0.0.1 radar x-band # May\r\n"),
    ("hold.hosts", "::3             pump\n"),
  ])
}

test "a removed line becomes a comment, and comes back as it was" {
  decks = Decks.parse(two_decks())
  after = decks.edited([:remove(decks.listing.entries[0])])
  expect after["decks/Bridge.hosts"].utf8()
    == "# Bridge\n#removed# 10.0.0.1 radar x-band # May\n10.0.0.2 gyro\n"
  expect Decks.parse(after).edited([:add(radar)]) == two_decks()
}

test "the lines that a new system's hosts file starts with list no device" {
  debian = """
    127.0.0.1\tlocalhost
    127.0.1.1\tshore-pc.example.com shore-pc

    # The following lines are desirable for IPv6 capable hosts
    ::1     ip6-localhost ip6-loopback
    fe00::0 ip6-localnet
    ff00::0 ip6-mcastprefix
    ff02::1 ip6-allnodes
    ff02::2 ip6-allrouters
    """
  fedora = """
    127.0.0.1   localhost localhost.localdomain localhost4 localhost4.localdomain4
    ::1         localhost localhost.localdomain localhost6 localhost6.localdomain6
    """
  mac = """
    ##
    # Host Database
    ##
    127.0.0.1\tlocalhost
    255.255.255.255\tbroadcasthost
    ::1             localhost
    """
  expect Decks.parse(files_of([("a.hosts", each(debian, fedora, mac))])).listing == Listing {}
}
