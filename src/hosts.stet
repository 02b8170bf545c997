// The lines of a hosts file, such as `10.0.0.1  radar  x-band  # Serviced in May`. They're kept as
// bytes, so that a comment survives in any encoding.
import ./device { Device }
import ./listing { Problem }

const blank = ascii_set_where(c => c.is_space())
const word = ascii_set_where(c => not c.is_space() and c != '#')
const byte_order_mark = "\u{feff}"
const removed_mark = "#removed# "
const replaced_mark = "#replaced# "

pub data Line {
  text: List<u8>,
  ending: Text,  // This is empty only on the last line.
}

pub type Hosts { has_byte_order_mark: Bool, pub lines: List<Line> }

pub fn Hosts.parse(bytes: [u8]) -> Hosts {
  var lines = List<Line>(), rest = bytes.strip_prefix(byte_order_mark) else bytes
  while not rest.is_empty() {
    (text, after) = rest.cut('\n')
    lines.push(
      if after is none {
        Line { text, ending: "" }
      } else if text.strip_suffix("\r") is some(stripped) {
        Line { text: stripped, ending: "\r\n" }
      } else {
        Line { text, ending: "\n" }
      }
    )
    rest = after else []
  }

  Hosts { has_byte_order_mark: bytes.starts_with(byte_order_mark), lines }
}

pub fn Hosts.bytes(self) -> List<u8> {
  var bytes = List<u8>()
  if @has_byte_order_mark { bytes.extend(byte_order_mark) }
  for line in @lines {
    bytes.extend(line.text)
    bytes.extend(line.ending)
  }

  bytes
}

// Adds a line, which ends as the first one does.
pub fn Hosts.append(edit self, text: [u8]) {
  ending = if @lines.first()?.ending == "\r\n" { "\r\n" } else { "\n" }
  if edit @lines.last() is some(last) and last.ending.is_empty() { last.ending = ending }
  @lines.push(Line { text, ending })
}

// Returns the words before the line's comment.
pub fn words(line: [u8]) -> List<[u8]> { line.cut('#').0.words().list() }

// Returns none for a line that doesn't try to list a device, such as a comment or localhost.
pub fn read_device(line: [u8], deck: Str) -> Device? {
  if has_inner_break(line) { fail Problem { text: "it has a carriage return inside it" } }

  found = words(line)
  address = try found.first()
  if device.is_for_no_device(address) {
    check_names(found[1..])
    return none
  }

  name = found.get(1) else []
  listed = Device {
    address: device.parse_address(address) else fail Problem.invalid(:address, address),
    name: device.parse_name(name) else fail Problem.invalid(:name, name),
    deck,
  }

  check_names(found[2..])
  listed
}

// This catches two lines that were joined by accident.
fn check_names(names: [[u8]]) {
  for name in names {
    if device.parse_name(name) is none { fail Problem.invalid(:name, name) }
  }
}

// A file with old Mac line endings could otherwise pass for one long comment.
fn has_inner_break(line: [u8]) -> Bool { line.trim_end().has('\r') }

pub fn new_line(listed: Device) -> List<u8> {
  concat([listed.address.pad_end(15), " ", listed.name])
}

// Changes the line that lists `was` to list `now`, and keeps its spacing, aliases and comment.
pub fn changed(line: [u8], was: Device, now: Device) -> List<u8> {
  address_start = line.skip(0, blank)
  address_end = line.skip(address_start, word)
  name_start = line.skip(address_end, blank)
  name_end = line.skip(name_start, word)
  concat([
    line[..address_start],
    if now.address == was.address { line[address_start..address_end] } else { now.address.bytes },
    line[address_end..name_start],
    if now.name == was.name { line[name_start..name_end] } else { now.name.bytes },
    line[name_end..],
  ])
}

// Returns what follows the name on a device's line, which is its aliases and its comment.
pub fn details_of(line: [u8]) -> [u8] {
  address_end = line.skip(line.skip(0, blank), word)
  line[line.skip(line.skip(address_end, blank), word)..].trim_end()
}

// Says whether `now` has each of the aliases in `details`, and its comment if there is one.
pub fn kept_details(details: [u8], now: [u8]) -> List<Bool> {
  aliases = words(now)
  var kept = words(details).map(alias => aliases.any(other => other.equals_no_case_ascii(alias)))
  if details.cut('#').1 is some(comment) {
    kept.push(now.cut('#').1 is some(other) and other.contains(comment.trim()))
  }

  kept
}

pub fn marked_removed(line: [u8]) -> List<u8> { concat([removed_mark, line]) }

// A line with this mark is only a comment, and is never used again.
pub fn marked_replaced(line: [u8]) -> List<u8> { concat([replaced_mark, line]) }

// Returns what a line was before `marked_removed`, or none for any other line.
pub fn unmarked(line: [u8]) -> [u8]? {
  if has_inner_break(line) { none } else { line.strip_prefix(removed_mark) }
}
