// The electrician's table: a CSV file with the columns name, address and deck, among any others.
import csv
import ./device { Device, Field }
import ./listing { Edit, Entry, Flaw, FormerNames, Listing, Place, Problem, Unreadable }

pub const file_name = "equipment.csv"
const byte_order_mark = "\u{feff}"
const hidden_quote = "\u{0}"

// A row with no address, whose device isn't on the network.
pub data Spare { row: Size, deck: Text }

pub type Equipment {
  text: Text,  // without the byte order mark, and with stray quotes hidden
  has_byte_order_mark: Bool,
  is_utf8: Bool,
  header: Header,
  pub readonly is_cut: Bool = false,
  pub readonly listing: Listing = Listing {},
  pub readonly spares: Map<Text, List<Spare>> = Map(),  // by name
}

data Header {
  separator: csv.Separator,
  row: Size,
  width: Size,
  name: Size,
  address: Size,
  deck: Size,
}

fn Header.column(self, field: Field) -> Size {
  match field {
    :name => @name
    :address => @address
    :deck => @deck
  }
}

fn unreadable(problem: Str) -> Unreadable { Unreadable { file: file_name, problem } }

// `renamed` are agreed devices too, under other names that the table is known to have for them.
pub fn Equipment.parse(bytes: [u8], agreed: [Device] = [], renamed: [Device] = []) -> Equipment {
  if bytes.has(0) {
    fail unreadable("it isn't plain text, so save it as CSV in UTF-8")
  }

  // Spreadsheets often save in a Windows code page. Reading each byte as one character keeps those
  // bytes as they are, and the cells that get written are ASCII.
  body = bytes.strip_prefix(byte_order_mark) else bytes
  decoded: Text = body.utf8() else body.map(byte => "{Char(byte)}").join("")
  header = find_header(decoded)
  text = hide_stray_quotes(decoded, header.separator)
  var equipment = Equipment {
    text,
    has_byte_order_mark: bytes.starts_with(byte_order_mark),
    is_utf8: body.utf8() is not none,
    header,
  }

  var reader = csv.reader(text, header.separator), unended: (Size, List<Text>)? = none
  var addressless = List<Row>()
  while reader.next() catch e { fail unreadable("line {e.line}: {e.kind.message()}") } {
    if not text.ends_with("\n") { unended = (reader.row_number, reader.row) }
    if is_comment(reader.row) { continue }
    if reader.row_number > header.row and reader.row.any(cell => cell.contains(hidden_quote)) {
      fail unreadable("line {reader.line}: a quote is out of place")
    }

    equipment.read_row(reader.row_number, reader.row, edit addressless)
  }

  if not addressless.is_empty() { equipment.read_addressless(addressless, agreed + renamed) }
  if unended is some((row, cells)) { equipment.find_cut(row, cells, agreed) }
  equipment
}

// The table may be cut short if this last row has no ending, and one of its devices has gone.
fn Equipment.find_cut(edit self, row: Size, cells: [Text], agreed: [Device]) {
  missing = @listing.missing(agreed)
  if missing.is_empty() { return }
  flaw = @header.flaw(row, if is_comment(cells) { [] } else { cells }, listing.no_ending)
  @listing.mark_cut(flaw, missing)
  @is_cut = true
}

fn is_comment(cells: [Text]) -> Bool { cells[0].starts_with("# ") }

// A comment or a title may have a quote where CSV allows none. So that it can be read as a row,
// this replaces the quotes on such a line with a character that the file can't have.
fn hide_stray_quotes(text: Str, separator: csv.Separator) -> Text {
  var lines = List<Text>(), is_in_cell = false
  for line in text.split('\n') {
    if not is_in_cell and has_stray_quote(line.trim_suffix("\r"), separator) {
      lines.push(line.replace("\"", hidden_quote))
    } else {
      if line.count("\"") % 2 == 1 { is_in_cell = not is_in_cell }
      lines.push(line)
    }
  }

  lines.join("\n")
}

fn has_stray_quote(line: Str, separator: csv.Separator) -> Bool {
  if not line.has('"') { return false }
  _ = csv.rows(line, separator) catch e { return e.kind is :bare_quote | :text_after_quote }
  false
}

// The header is the first row that has the three headings, so a title may come before it. One that
// looks like a comment, as in "# of ports,name,address,deck", only counts if there's no other.
fn find_header(text: Str) -> Header {
  found = first_header(text, allows_comment: false) else first_header(text, allows_comment: true)
  found else fail unreadable("no row has the headings name, address and deck")
}

fn first_header(text: Str, allows_comment: Bool) -> Header? {
  separators: [csv.Separator] = [',', ';', '\t']
  for separator in separators {
    readable = hide_stray_quotes(text, separator)
    var reader = csv.reader(readable, separator)
    while reader.next() catch _ { false } {
      if is_comment(reader.row) and not allows_comment { continue }
      headings = reader.row.map(cell => cell.trim().lower_ascii())
      name = headings.find("name") else continue
      address = headings.find("address") else continue
      deck = headings.find("deck") else continue
      for field in Field.all {
        if headings.count(heading => heading == field.name) > 1 {
          fail unreadable("it has more than one {field.name} column")
        }
      }

      return Header { separator, row: reader.row_number, width: headings.size, name, address, deck }
    }
  }

  none
}

data Row { number: Size, cells: List<Text> }

fn Equipment.read_row(edit self, row: Size, cells: [Text], edit addressless: List<Row>) {
  if cells.all(cell => cell.is_blank()) { return }

  // A device's row gets up among the titles when the headings are sorted in with the rest.
  if row <= @header.row {
    is_device = (@header.read_device(cells) catch _ { none }) is not none
    if is_device {
      @listing.flaws.push(@header.flaw(row, cells, "it's above the headings"))
    }

    return
  }

  found = @header.read_device(cells) catch problem {
    return @listing.flaws.push(@header.flaw(row, cells, problem.text))
  }

  if found is some(listed) {
    @listing.entries.push(Entry { device: listed, place: Place { file: file_name, number: row } })
  } else {
    addressless.push(Row { number: row, cells })
  }
}

// Each is a spare, unless it's shifted. `known` are the devices that a shifted row may be for.
fn Equipment.read_addressless(edit self, rows: [Row], known: [Device]) {
  addresses = Map.of(known, was => (was.name, was.address))
  listed = Set.of(
    @listing.entries.map(entry => entry.device.name)
      + rows.map(row => row.cells[@header.name].trim().lower_ascii())
  )

  for row in rows {
    (number, cells) = (row.number, row.cells[..])
    if @header.shifted_address(cells, addresses, listed) is some(address) {
      flaw = @header.flaw(number, cells, "its address is in the wrong column")
      @listing.flaws.push(Flaw { ..flaw, addresses: [address] })
    } else if device.parse_name(cells[@header.name].trim()) is some(name) {
      @spares.get_or_insert(name, [])
        .push(Spare { row: number, deck: cells[@header.deck].trim().lower_ascii() })
    }
  }

  @listing.flaws.sort_by(flaw => flaw.place.number)
}

// A row with a blank address is shifted if the next cell has its device's address, as `agreed` has
// that by name. Unlike a wrong width, this can't be told from the row alone.
fn Header.shifted_address(
  self,
  cells: [Text],
  agreed: Map<Text, Text>,
  listed: Set<Text>,
) -> Text? {
  address = try device.parse_address((try cells.get(@address + 1)).trim())
  if @names_for(cells, listed).any(name => agreed.get(name) == address) { address } else { none }
}

// Returns the names that a shifted row may be for. Its name may have been split or pushed along
// too, but then no row is `listed` under it.
fn Header.names_for(self, cells: [Text], listed: Set<Text>) -> List<Text> {
  (own, next) = (cells[@name], cells.get(@name + 1) else "")
  shifted: List<Text> = if @name == 0 { [own + next] } else { [own + next, next] }
  others = shifted.map(cell => cell.trim().lower_ascii()).filter(name => not listed.has(name))
  [own.trim().lower_ascii()] + others
}

fn Header.flaw(self, row: Size, cells: [Text], problem: Str) -> Flaw {
  Flaw {
    place: Place { file: file_name, number: row },
    problem,
    words: cells.map(cell => cell.trim().lower_ascii()),
    addresses: @addresses_in(cells),
  }
}

// Whether the row has too many cells or too few, as after a stray or a lost separator. Then none of
// them can be trusted to be under its heading.
fn Header.has_wrong_width(self, cells: [Text]) -> Bool {
  if cells.size >= @width { return cells.size > @width }
  if Field.all.any(field => @column(field) >= cells.size) { return true }

  // Spreadsheets and people leave out a row's last cells, so a short row needs a further sign.
  cells[@address].is_blank()
    and cells[..@address].any(cell => device.ends_with_address(cell.trim()))
}

// Returns the addresses that a flawed row's device may have. Another column may hold some other
// device's, such as a gateway's, so those only count if the row has the wrong width.
fn Header.addresses_in(self, cells: [Text]) -> List<Text> {
  columns = Field.all.map(field => @column(field))
  has_wrong_width = @has_wrong_width(cells)
  var addresses = List<Text>()
  for column, cell in cells {
    if has_wrong_width or columns.has(column) { addresses.append(device.addresses_within(cell)) }
  }

  addresses
}

// Returns none if the row has no address.
fn Header.read_device(self, cells: [Text]) -> Device? {
  if @has_wrong_width(cells) {
    fail Problem {
      text: "it has {cells.size.with_noun("cell", "cells")}, and the header has {@width}",
    }
  }

  (name, address, deck) = (cells[@name].trim(), cells[@address].trim(), cells[@deck].trim())
  if address.is_empty() { return none }
  Device {
    name: device.parse_name(name) else fail Problem.invalid(:name, name),
    address: read_address(address) else fail Problem.invalid(:address, address),
    deck: device.parse_deck(deck) else fail Problem.invalid(:deck, deck),
  }
}

fn read_address(cell: Str) -> Text? {
  if cell.equals_no_case_ascii(device.auto) { device.auto } else { device.parse_address(cell) }
}

// Returns the addressless rows that an added device could use again.
pub fn Equipment.spares_for(self, name: Str, former_name: Text?) -> List<Spare>? {
  @spares.get(name) else @spares.get(try former_name)
}

// Returns the file with these edits, and every other cell as it was, byte for byte. No row is ever
// removed: its address is cleared, and it's used again if its name comes back.
pub fn Equipment.edited(self, edits: [Edit], former: FormerNames = Map()) -> List<u8> {
  var changes = List<csv.Change>()
  for step in edits {
    match step {
      :add(added) => if @spares_for(added.name, former.get(added.name)) is some(spares) {
        [spare] = spares else panic("a device that has several rows to choose from is held")
        if not @spares.has(added.name) { changes.push(:set(spare.row, @header.name, added.name)) }
        changes.push(:set(spare.row, @header.address, added.address))
        if spare.deck != added.deck { changes.push(:set(spare.row, @header.deck, added.deck)) }
      } else {
        var cells = List.filled(@header.width, Text(""))
        for field in Field.all { cells[@header.column(field)] = added.get(field) }
        changes.push(:append(cells))
      }
      :change(entry, changed) => for field in Field.all {
        if changed.get(field) != entry.device.get(field) {
          changes.push(:set(entry.place.number, @header.column(field), changed.get(field)))
        }
      }
      :remove(entry) => changes.push(:set(entry.place.number, @header.address, ""))
    }
  }

  text = csv.with_changes(@text, csv.Writer.for_programs(@header.separator), changes) catch _ {
    panic("the table was parsed, and the edits are for its own rows")
  }

  body = if @is_utf8 { text.into_bytes() } else { text.char_list().map(char => u8(Int(char))) }
  concat([
    if @has_byte_order_mark { byte_order_mark } else { "" },
    body.replace(hidden_quote, "\""),
  ])
}
