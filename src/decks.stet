// The technicians' side: a hosts file for each deck, such as decks/bridge.hosts.
import ./device { Device }
import ./hosts { Hosts }
import ./listing { Edit, Entry, Files, Flaw, FormerNames, Listing, Place, Unreadable }

pub const folder_name = "decks"
const extension = ".hosts"

// Editors give their own files other names, such as .#bridge.hosts and bridge.hosts~.
pub fn is_deck_file(path: Str) -> Bool {
  name = path.strip_prefix("{folder_name}/") else return false
  name.ends_with(extension) and not name.starts_with(".") and not name.has('/')
}

// Returns none unless this is a deck file with a name that a deck can have.
pub fn deck_of(path: Str) -> Text? {
  device.parse_deck(try (try path.strip_prefix("{folder_name}/")).strip_suffix(extension))
}

// The aliases and the comment of each device's line, by name.
pub type Details = Map<Text, List<u8>>

pub type Decks {
  files: Map<Text, Hosts> = Map(),          // by path
  paths: Map<Text, Text> = Map(),           // by deck
  removed: Map<Text, List<Entry>> = Map(),  // the lines that are marked as removed, by name
  filled: Set<Text> = Set(),                // the decks whose files aren't blank
  pub readonly cut: Set<Text> = Set(),      // the decks whose files may be cut short
  pub readonly listing: Listing = Listing {},
}

pub fn Decks.parse(files: Files, agreed: [Device] = []) -> Decks {
  var decks = Decks {}
  for path, bytes in files {
    if is_deck_file(path) { decks.read_file(path, bytes) }
  }

  decks.find_cuts(agreed)
  decks
}

// A file may be cut short if its last line has no ending, and one of its devices is in no file.
fn Decks.find_cuts(edit self, agreed: [Device]) {
  if not @files.any((_, file) => file.lines.last()?.ending == "") { return }
  for deck, missing in @listing.missing(agreed).group_by(was => was.deck) {
    path = @paths.get(deck) else continue
    lines = @files[path].lines
    if lines.last() is some(last) and last.ending.is_empty() {
      place = Place { file: path, number: lines.size }
      flaw = flaw_of(hosts.unmarked(last.text) else last.text, place, listing.no_ending)
      @listing.mark_cut(flaw, missing)
      @cut.add(deck)
    }
  }
}

fn Decks.read_file(edit self, path: Str, bytes: [u8]) {
  if bytes.has(0) {
    fail Unreadable { file: path, problem: "it isn't plain text, so save it in UTF-8" }
  }

  deck = deck_of(path) else fail Unreadable {
    file: path,
    problem: "a deck's name can only have ASCII letters and digits, and then spaces, -, _ and dots",
  }

  if @paths.get(deck) is some(other) {
    fail Unreadable { file: path, problem: "{other} is for the same deck" }
  }

  file = Hosts.parse(bytes)
  for index, line in file.lines {
    @read_line(line.text, deck, Place { file: path, number: index + 1 })
  }

  if file.lines.any(line => not line.text.trim().is_empty()) { @filled.add(deck) }
  @paths[deck] = path
  @files[path] = file
}

fn Decks.read_line(edit self, line: [u8], deck: Str, place: Place) {
  if hosts.unmarked(line) is some(former) {
    // If someone has spoiled it since, it's only a comment.
    listed = (hosts.read_device(former, deck) catch _ { none }) else return
    @removed.get_or_insert(listed.name, []).push(Entry { device: listed, place })
    return
  }

  found = hosts.read_device(line, deck) catch problem {
    return @listing.flaws.push(flaw_of(line, place, problem.text))
  }

  if found is some(listed) { @listing.entries.push(Entry { device: listed, place }) }
}

fn flaw_of(line: [u8], place: Place, problem: Str) -> Flaw {
  // A carriage return may be meant to end a line, and so a comment.
  words = line.split('\r')
    .list()
    .flat_map(part => hosts.words(part).map(word => word.utf8_lossy().lower_ascii()))
  Flaw { place, problem, words, addresses: words.flat_map(word => device.addresses_within(word)) }
}

// Returns the further names on a device's line, in lower case.
pub fn Decks.aliases(self, line: Entry) -> List<Text> {
  hosts.words(@line_at(line.place))[2..].map(word => word.utf8_lossy().lower_ascii())
}

// Returns the deck of the removed line that's used again if this name comes back. Here and below,
// `remembered` is the aliases and the comment of a line of the device's that went missing.
pub fn Decks.removed_from(self, name: Str, remembered: [u8]) -> Text? {
  @removed_line(name, none, remembered)?.device.deck
}

pub fn Decks.details(self, line: Entry) -> [u8] { hosts.details_of(@line_at(line.place)) }

// Returns the aliases and the comment that a device gets if it's added.
pub fn Decks.details_if_added(self, name: Str, former_name: Text?, remembered: [u8]) -> List<u8> {
  removed = @removed_line(name, former_name, remembered) else return remembered
  hosts.details_of(@former_line(removed))
}

// Returns each deck's highest IPv4 address, if it has one. Removed lines count, and so does the
// first address on a garbled line, since a later one may be a mask or a gateway.
pub fn Decks.highest_addresses(self) -> Map<Text, u32> {
  var highest = Map<Text, u32>()
  for line in @listing.entries { note_address(edit highest, line.place, line.device.address) }
  for _, lines in @removed {
    for line in lines { note_address(edit highest, line.place, line.device.address) }
  }

  for flaw in @listing.flaws {
    note_address(edit highest, flaw.place, flaw.addresses.first() else continue)
  }

  highest
}

fn note_address(edit highest: Map<Text, u32>, place: Place, address: Str) {
  number = device.ipv4_number(address) else return
  deck = deck_of(place.file) else panic("it was read as a deck's file")
  edit so_far = highest.get_or_insert(deck, number)
  so_far = max(so_far, number)
}

// Whether the deck has a file with anything in it, even just a comment.
pub fn Decks.has_file(self, deck: Str) -> Bool { @filled.has(deck) }

pub fn Decks.path_of(self, deck: Str) -> Text {
  @paths.get(deck) else "{folder_name}/{deck}{extension}"
}

// Returns every deck file after these edits. A line that changes deck takes its aliases and its
// comment along. A removed line becomes a comment, and is used again if its name comes back.
// Otherwise an added device gets the details that are `remembered` under its name.
pub fn Decks.edited(
  self,
  edits: [Edit],
  former: FormerNames = Map(),
  remembered: Details = Map(),
) -> Files {
  var draft = Draft { files: @files }
  for step in edits {
    match step {
      :add(added) => {
        details: [u8] = remembered.get(added.name) else []
        if @removed_line(added.name, former.get(added.name), details) is some(entry) {
          line = hosts.changed(@former_line(entry), entry.device, added)
          draft.put(entry.place, @path_of(added.deck), line)
        } else {
          draft.append(@path_of(added.deck), concat([hosts.new_line(added), details]))
        }
      }
      :change(entry, now) => {
        line = hosts.changed(@line_at(entry.place), entry.device, now)
        draft.put(entry.place, @path_of(now.deck), line)
      }
      :remove(entry) => {
        draft.put(entry.place, entry.place.file, hosts.marked_removed(@line_at(entry.place)))

        // Nothing else would say which of a name's removed lines was the last to be in use.
        for older in @removed.get(entry.device.name) else continue {
          draft.put(older.place, older.place.file, hosts.marked_replaced(@former_line(older)))
        }
      }
    }
  }

  draft.finish()
}

// The old copy that lost a line may have brought back an older one, without all of its details.
fn Decks.removed_line(self, name: Str, former_name: Text?, remembered: [u8]) -> Entry? {
  removed = try (try (@removed.get(name) else @removed.get(try former_name))).last()
  kept = hosts.kept_details(remembered, hosts.details_of(@former_line(removed)))
  if kept.has(false) { none } else { removed }
}

fn Decks.line_at(self, place: Place) -> [u8] { @files[place.file].lines[place.number - 1].text }

fn Decks.former_line(self, removed: Entry) -> [u8] {
  hosts.unmarked(@line_at(removed.place)) else panic("it was read as removed")
}

// Lines that have moved are only dropped at the end, so that every Place stays right until then.
data Draft { files: Map<Text, Hosts>, moved: Set<Place> = Set() }

fn Draft.append(edit self, path: Str, line: [u8]) {
  @files.get_or_insert(path, Hosts.parse([])).append(line)
}

// Replaces the line at `place` with one in the file at `path`.
fn Draft.put(edit self, place: Place, path: Str, line: [u8]) {
  if path == place.file {
    @files[path].lines[place.number - 1].text = line
  } else {
    @moved.add(place)
    @append(path, line)
  }
}

fn Draft.finish(take self) -> Files {
  var files = Files()
  for path, edit file in @files {
    var kept = List<hosts.Line>()
    for index, line in file.lines {
      if not @moved.has(Place { file: path, number: index + 1 }) { kept.push(line) }
    }

    file.lines = kept
    files[path] = file.bytes()
  }

  files
}
