// Random edits to both sides, judged by the rules in NOTES.md. The files are read here in a plain
// way of their own, and there are few names, addresses and decks, so that edits often collide.
import random
import ./listing { Files }
import ./memory { Memory }
import ./merge { Side }
import ./rehearsal { Ship, hold, sheet }

const names: List<Text> = ["radar", "gyro", "pump", "horn", "fan"]
const decks: List<Text> = ["bridge", "hold", "mast"]

data Listed { name: Text, address: Text, deck: Text }

// A row or a line, even one that's garbled or off the network. `details` is all that follows the
// shared fields, and is never the same for two of them.
data Written { listed: Listed, details: Text }

fn all_rows(ship: Ship) -> List<Written> {
  var found = List<Written>()
  for line in ship.text(sheet).lines()[1..] {
    if line.starts_with("# ") { continue }
    cells = line.split(',').list()
    [name, address, deck] = cells[..3].map(cell => cell.replace("\"", "")) else panic("three")
    found.push(Written { listed: Listed { name, address, deck }, details: cells[3..].join(",") })
  }

  found
}

fn all_lines(ship: Ship) -> List<Written> {
  var found = List<Written>()
  for deck in decks {
    if not ship.files.has("decks/{deck}.hosts") { continue }
    for line in ship.text("decks/{deck}.hosts").lines() {
      if line.starts_with("# ") { continue }
      words = line.trim_prefix("#removed# ").trim_prefix("#replaced# ").words().list()
      address = if line.starts_with("#") { "" } else { words[0] }
      listed = Listed { name: words[1], address, deck }
      found.push(Written { listed, details: words[2..].join(" ") })
    }
  }

  found
}

// This includes the garbled ones whose address can still be read.
fn with_address(side: [Written]) -> List<Listed> {
  side.map(one => one.listed).filter(one => one.address.starts_with("10."))
}

fn devices(side: [Written]) -> List<Listed> {
  with_address(side).filter(one => not one.name.ends_with("!"))
}

fn auto_rows(ship: Ship) -> List<Listed> {
  all_rows(ship).map(one => one.listed).filter(one => one.address == "auto")
}

fn comment_lines(ship: Ship) -> List<Text> {
  var found = List<Text>()
  for path, _ in ship.files {
    for line in ship.text(path).lines() {
      if line.starts_with("# ") { found.push("{path}: {line}") }
    }
  }

  found
}

// Every note that a person wrote is in angle brackets.
fn notes(ship: Ship) -> List<Text> {
  var found = List<Text>()
  for path, _ in ship.files {
    for part in ship.text(path).split('<').list()[1..] { found.push(part.cut('>').0) }
  }

  found.sorted()
}

// The last three are rare.
type Action = add | comment | remove | rename | readdress | move | mistype | garble | lose_file

fn new_row(listed: Listed, note: Str, style: Int) -> Text {
  match style {
    0 => "{listed.name},{listed.address},{listed.deck},<{note}>"
    1 => "{listed.name},{listed.address},{listed.deck},\"<{note}>, 19\"\" rack\""
    else => "\"{listed.name}\",\"{listed.address}\",\"{listed.deck}\",\"<{note}>\""
  }
}

fn new_line(listed: Listed, note: Str, style: Int) -> Text {
  match style {
    0 => "{listed.address} {listed.name} # <{note}>"
    1 => "{listed.address} {listed.name} {note}"
    else => "{listed.address} {listed.name} {note} {note}.ship #<{note}> was 10.0.0.1"
  }
}

pub fn edit_at_random(edit ship: Ship, edit rng: random.Rng, note: Str) {
  name = names[rng.below(names.size)]
  deck = decks[rng.below(decks.size)]
  address = "10.0.0.{1 + rng.below(7)}"
  action = Action.all[rng.below(Action.all.size - if rng.below(6) == 0 { 0 } else { 3 })]
  is_table = rng.below(2) == 0
  target = "decks/{deck}.hosts"
  path = if is_table { Text(sheet) } else { "decks/{decks[rng.below(decks.size)]}.hosts" }
  if action is :add | :comment {
    if not ship.files.has(path) { ship.write(path, "") }
    if action is :comment { return ship.append(path, "# {address} {name} <{note}>") }
    (listed, style) = (Listed { name, address, deck }, rng.below(3))
    line = if is_table { new_row(listed, note, style) } else { new_line(listed, note, style) }
    return ship.append(path, line)
  }

  if not ship.files.has(path) { return }
  var lines = ship.text(path).lines().map(line => copy line)
  candidates = range_of(lines.size).filter(at => lines[at].contains("10.") and lines[at][0] != '#')
  at = rng.choice(candidates) else return
  var parts = lines[at].split(if is_table { ',' } else { ' ' }).map(part => copy part)
  parts.retain(part => is_table or not part.is_empty())
  (name_at, address_at) = if is_table { (0, 1) } else { (1, 0) }
  match action {
    :rename => parts[name_at] = name
    :readdress => parts[address_at] = address
    :mistype => parts[address_at] = "?{address}"
    :garble => parts[name_at] = "{name}!"
    :move => if is_table { parts[2] = deck }
    :remove => if is_table { parts[1] = "" }
    :lose_file => if not is_table { return ship.write(path, "") }
    :add | :comment => {}
  }

  line = parts.join(if is_table { "," } else { " " })
  lines[at] = line
  is_moved = action is :move and not is_table
  if is_moved or (action is :remove and (not is_table or rng.below(2) == 0)) {
    _ = lines.remove(at)
  }

  ship.write(path, lines.map(each => "{each}\n").join(""))
  if is_moved {
    if not ship.files.has(target) { ship.write(target, "") }
    ship.append(target, line)
  }
}

// Draws a file from one of the `copies`, and sometimes saves it over the ship's. Returns its path.
pub fn maybe_save_old_copy(
  edit ship: Ship,
  edit rng: random.Rng,
  copies: [Files],
  one_in: Int,
) -> Text {
  files = copies[rng.below(copies.size)]
  path = files.keys()[rng.below(files.size)]
  if rng.below(one_in) == 0 { ship.files[path] = files[path] }
  path
}

fn range_of(size: Size) -> List<Int> { List.filled_by(size, at => at) }

// Whether two devices share an address or a name on this side, where they didn't before.
fn has_new_duplicate(before: [Listed], after: [Listed]) -> Bool {
  after.any(one => {
    at_address = after.count(other => other.address == one.address)
    with_name = after.count(other => other.name == one.name)
    at_address > max(1, before.count(other => other.address == one.address))
      or with_name > max(1, before.count(other => other.name == one.name))
  })
}

// Each row's or line's details are still there, under the same name. The one exception is a name
// that the other side, `across`, has replaced at the address that was agreed for it, or with one
// that had to wait.
fn expect_same_owners(before: [Written], after: [Written], across: [Listed], memory: Memory) {
  for was in before.filter(one => not one.details.is_empty()) {
    [now] = after.filter(one => one.details == was.details) else panic("lost {was.details}")
    (old_name, new_name) = (was.listed.name, now.listed.name)
    if new_name == old_name { continue }
    agreed = memory.agreed.first_where(one => one.name == old_name)
    has_waited = name_waited_for(memory, old_name) is not none
    expect across.any(
      one => one.name == new_name and (one.address == agreed?.address or has_waited)
    )
    expect not across.any(one => one.name == old_name)
  }
}

fn sync_and_judge(edit ship: Ship) {
  before = copy ship
  _ = ship.sync()  // This checks that a second pass does nothing.
  expect notes(ship) == notes(before)
  expect comment_lines(ship) == comment_lines(before)
  (old_rows, old_lines) = (all_rows(before), all_lines(before))
  (new_rows, new_lines) = (all_rows(ship), all_lines(ship))
  expect_same_owners(old_rows, new_rows, devices(old_lines), before.memory)
  expect_same_owners(old_lines, new_lines, devices(old_rows), before.memory)
  expect not has_new_duplicate(with_address(old_rows), with_address(new_rows))
  expect not has_new_duplicate(with_address(old_lines), with_address(new_lines))
  expect_listed(ship)
}

// Returns the taken name that a device was renamed to, and is waiting for.
fn name_waited_for(memory: Memory, name: Str) -> Text? {
  [memory.traces.in_table.get(name), memory.traces.in_decks.get(name)]
    .filter_map(left => if left is some(:waiting(taken, _)) { taken } else { none })
    .first()
}

fn expect_listed(ship: Ship) {
  (rows, lines) = (devices(all_rows(ship)), devices(all_lines(ship)))
  list = ship.review()
  for one in rows + lines {
    if (rows.has(one) and lines.has(one)) or list.contains(one.name) { continue }
    taken = name_waited_for(ship.memory, one.name) else panic("{one.name} isn't listed")
    expect list.contains("Duplicate name: {taken}\n")
  }

  for side in [rows, lines] {
    for one in side {
      if side.any(other => other.address == one.address and other.name != one.name) {
        expect list.contains("Duplicate address: {one.address}\n")
      }
    }
  }

  // Nothing stays on the list once the sides are in order.
  is_same =
    rows.size == lines.size and rows.all(row => lines.has(row)) and auto_rows(ship).is_empty()
  if is_same and not has_new_duplicate([], rows) and not list.contains("Not understood") {
    expect list == "Nothing to review.\n"
  }
}

test "the rules hold after any edits" (seed: u32) {
  var rng = random.new(Int(seed))
  for _ in 0..5 {
    var ship = Ship.sample()
    for step in 0..24 {
      edit_at_random(edit ship, edit rng, "note-{step}")
      if rng.below(3) == 0 { sync_and_judge(edit ship) }
    }
  }
}

test "a second pass does nothing, and differences are listed, after old copies and cuts" (
  seed: u32,
) {
  var rng = random.new(Int(seed))
  for _ in 0..5 {
    var ship = Ship.sample(), copies: List<Files> = [ship.files]
    for step in 0..24 {
      edit_at_random(edit ship, edit rng, "note-{step}")
      path = maybe_save_old_copy(edit ship, edit rng, copies, one_in: 6)
      if rng.below(2) == 0 { continue }

      whole = ship.files[path]
      if path != sheet and rng.below(6) == 0 {
        // If a device whose name clashes moves here, the file only counts as cut from then on. So
        // a second pass may remember something else, though it changes no file.
        ship.files[path].truncate(rng.below(whole.size + 1))
        _ = ship.pass()
        ship.expect_no_change()
        ship.files[path] = whole
      }

      _ = ship.sync()
      expect_listed(ship)
      copies.push(ship.files)
    }
  }
}

fn Listed.summary(self) -> Text { "{@name} ({@address}, {@deck})" }

fn devices_on(ship: Ship, side: Side) -> List<Listed> {
  devices(if side is :table { all_rows(ship) } else { all_lines(ship) })
}

// A value only goes if the record has it, or to make way for an address that had been waiting.
fn expect_only_recorded_overrides(before: Ship, after: Ship, record: [Text]) {
  for side in Side.all {
    for was in devices_on(before, side).filter(one => not devices_on(after, side).has(one)) {
      if record.any(line => line.contains(was.summary())) { continue }
      now = devices_on(after, side)
        .first_where(one => one.name == was.name and one.deck == was.deck)
      expect now is some(one) and before.review().contains("Duplicate address: {one.address}\n")
    }
  }
}

// Returns the text of each item that starts with this heading.
fn listed_under(ship: Ship, heading: Str) -> List<Text> {
  ship.review().split_text("\n\n").map(item => copy item).filter(item => item.starts_with(heading))
}

// No note goes. One only appears on a line that's added, with the details that it had in a copy.
fn expect_notes_kept(before: Ship, after: Ship, copies: [Files]) {
  (old_lines, new_lines) = (all_lines(before), all_lines(after))
  var expected = copy before
  for line in new_lines {
    if line.listed.address == "" or devices(old_lines).any(one => one.name == line.listed.name) {
      continue
    }

    was_saved =
      copies.any(files => all_lines(Ship { files }).any(one => one.details == line.details))
    is_restored = new_lines.count(one => one.details == line.details)
      > old_lines.count(one => one.details == line.details)
    if was_saved and is_restored { expected.append(sheet, line.details) }
  }

  expect notes(after) == notes(expected) and comment_lines(after) == comment_lines(before)
}

// `seen` is the review list that the user went by, and `copies` are the files after earlier passes.
fn settle_and_judge(edit ship: Ship, kept: Side, chosen: List<Text>?, seen: Str, copies: [Files]) {
  before = copy ship
  verdicts = ship.settle(kept, chosen, seen)
  ship.expect_no_change()
  expect_notes_kept(before, ship, copies)
  expect not has_new_duplicate(with_address(all_rows(before)), with_address(all_rows(ship)))
  expect not has_new_duplicate(with_address(all_lines(before)), with_address(all_lines(ship)))
  expect_listed(ship)

  record = verdicts.filter_map(verdict => verdict.settlement()?.line)
  expect_only_recorded_overrides(before, ship, record)
  if record.is_empty() { expect ship == before }
  for line in record {
    for shown in (line.cut_text(": ").1 else panic("it names a side")).split_text(" over ") {
      expect shown == "nothing" or seen.contains(": {shown}\n")
    }
  }

  clashes = listed_under(ship, "Clash:")
  for verdict in verdicts {
    is_listed = clashes.any(item => item.contains(": {verdict.name} ("))
    if verdict.outcome is :refused(:changed | :needs_mending | :address_taken) {
      // Moving another device's line can empty the file that this one had gone from.
      expect is_listed
        or listed_under(ship, "Missing or empty:").any(item => item.contains(verdict.name))
    } else {
      expect not is_listed
    }

    if verdict.outcome is :settled(summary, _) {
      has_it = devices_on(ship, kept).any(one => one.summary() == summary)
      expect has_it == devices_on(ship, kept.other()).any(one => one.name == verdict.name)
      expect has_it or summary == "{verdict.name} removed"
    }
  }

  // Old copies of the other side's files take no settlement back.
  var stale = copy ship
  for path, bytes in before.files {
    if (path == sheet) == (kept is :decks) { stale.files[path] = bytes }
  }

  _ = stale.sync()
  for verdict in verdicts.filter(one => one.settlement() is not none) {
    expect devices_on(stale, kept).filter(one => one.name == verdict.name)
      == devices_on(ship, kept).filter(one => one.name == verdict.name)
  }
}

test "the rules hold when any clashes are settled, after any edits and old copies" (seed: u32) {
  var rng = random.new(Int(seed))
  for _ in 0..5 {
    var ship = Ship.sample(), copies: List<Files> = [ship.files], seen = ""
    for step in 0..24 {
      edit_at_random(edit ship, edit rng, "note-{step}")
      _ = maybe_save_old_copy(edit ship, edit rng, copies, one_in: 6)
      if rng.below(3) > 0 { continue }

      _ = ship.sync()
      copies.push(ship.files)
      if rng.below(4) > 0 { seen = ship.review() }
      chosen = if rng.below(2) == 0 { none } else { names.filter(_ => rng.below(2) == 0) }
      settle_and_judge(edit ship, Side.all[rng.below(2)], chosen, seen, copies)
    }
  }
}

fn clash_headlines(ship: Ship) -> Set<Text> {
  Set.of(listed_under(ship, "Clash:").map(item => copy item.cut('\n').0))
}

fn add_device(edit ship: Ship, side: Side, listed: Listed) {
  if side is :table { return ship.append(sheet, new_row(listed, "added", 0)) }
  path = "decks/{listed.deck}.hosts"
  if not ship.files.has(path) { ship.write(path, "") }
  ship.append(path, new_line(listed, "added", 0))
}

test "no listed clash ends because a device is added, at any address on either side" (seed: u32) {
  var rng = random.new(Int(seed)), ship = Ship.sample(), copies: List<Files> = [ship.files]
  for step in 0..32 {
    edit_at_random(edit ship, edit rng, "note-{step}")
    _ = maybe_save_old_copy(edit ship, edit rng, copies, one_in: 4)
    if rng.below(3) > 0 { continue }

    _ = ship.sync()
    copies.push(ship.files)
    listed = clash_headlines(ship)
    if listed.is_empty() { continue }
    for side in Side.all {
      for number in 1..=7 {
        var next = copy ship
        added = Listed { name: "extra", address: "10.0.0.{number}", deck: decks[rng.below(3)] }
        add_device(edit next, side, added)
        _ = next.sync()
        expect listed.difference(clash_headlines(next)).keys() == []
      }
    }
  }
}

// Adds a row that says `auto`, types that over an address, or takes it out again.
fn type_auto_at_random(edit ship: Ship, edit rng: random.Rng, note: Str) {
  (name, deck) = (names[rng.below(names.size)], decks[rng.below(decks.size)])
  row = all_rows(ship).first_where(one => one.listed.name == name)?.listed else return ship.append(
    sheet,
    new_row(Listed { name, address: "auto", deck }, note, rng.below(2)),
  )

  address = if row.address == "auto" and rng.below(2) == 0 { "" } else { "auto" }
  was = "\n{name},{row.address},{row.deck},"
  now = "\n{name},{address},{if rng.below(3) == 0 { deck } else { row.deck }},"
  ship.write(sheet, ship.text(sheet).replace(was, now))
}

// Returns the last number of the highest address in a deck's file, which may be on a removed line.
fn highest_in(ship: Ship, deck: Str) -> Int? {
  text = (try ship.files.get("decks/{deck}.hosts")).utf8_lossy()
  text.lines()
    .filter_map(line => line.trim_prefix("#removed# ").trim_prefix("?").strip_prefix("10.0.0."))
    .filter_map(rest => rest.cut(' ').0.to_int())
    .max()
}

fn expect_lines_keep_addresses(before: Ship, after: Ship) {
  for line in devices(all_lines(before)) {
    rows = all_rows(before).filter(row => row.listed.name == line.name)
    if rows.is_empty() or rows.any(row => row.listed.address != "auto") { continue }
    expect devices(all_lines(after)).any(now => now.address == line.address)
  }

  expect all_lines(after).all(line => line.listed.address != "auto")
}

fn expect_auto_listed(ship: Ship) {
  list = ship.review()
  left = auto_rows(ship)
  expect listed_under(ship, "No address:").map(item => copy item.cut('\n').0)
    == left.map(row => "No address: {row.name}")

  // A row only stays if another item is about it, or its deck has no next address that's free.
  for row in left {
    if list.count(row.name) > 2 or name_waited_for(ship.memory, row.name) is not none { continue }
    next = "10.0.0.{(highest_in(ship, row.deck) else continue) + 1}"
    expect (all_rows(ship) + all_lines(ship)).any(one => one.listed.address.ends_with(next))
  }
}

// An old copy's clash that `auto` ends is only forgotten in the next round, which writes nothing.
// A row that's filled in may get back a line from the `copies` that came before the table was kept.
fn sync_with_auto(edit ship: Ship, copies: [Files]) {
  before = copy ship
  _ = ship.pass()
  ship.expect_no_change()
  expect_notes_kept(before, ship, copies)
  expect not has_new_duplicate(with_address(all_lines(before)), with_address(all_lines(ship)))
  for row in with_address(all_rows(ship))
      .filter(one => not with_address(all_rows(before)).has(one)) {
    sharing = with_address(all_rows(ship)).count(one => one.address == row.address)
    expect sharing
      <= max(1, with_address(all_rows(before)).count(one => one.address == row.address))
  }

  expect_listed(ship)
  expect_lines_keep_addresses(before, ship)
  expect_auto_listed(ship)
}

test "the rules hold when rows say auto, after any edits, old copies and settlements" (seed: u32) {
  var rng = random.new(Int(seed))
  for _ in 0..5 {
    var ship = Ship.sample(), copies: List<Files> = [ship.files]
    var synced = copy copies, restorable = List<Files>()
    for step in 0..24 {
      if rng.below(2) == 0 {
        type_auto_at_random(edit ship, edit rng, "note-{step}")
        copies.push(ship.files)
      } else {
        edit_at_random(edit ship, edit rng, "note-{step}")
      }

      _ = maybe_save_old_copy(edit ship, edit rng, copies, one_in: 6)
      if rng.below(2) == 0 { continue }

      sync_with_auto(edit ship, restorable)
      synced.push(ship.files)
      if rng.below(3) > 0 { continue }

      kept = Side.all[rng.below(2)]
      before = copy ship
      _ = ship.settle(kept)
      expect_lines_keep_addresses(before, ship)
      if kept is :table { restorable = synced }
      sync_with_auto(edit ship, restorable)
    }
  }
}

test "every pair of edits to one device ends as the spec says" {
  (row_address, line_address) =
    (each("10.0.0.3", "::1:1", "::1:2"), each("10.0.0.3", "::1:1", "::1:2"))
  (row_deck, line_deck) = (each("hold", "bridge", "mast"), each("hold", "bridge", "mast"))
  var ship = Ship.sample()
  ship.replace(sheet, "10.0.0.3,hold", "{row_address},{row_deck}")
  ship.replace(hold, "10.0.0.3 pump\n", "")
  ship.write("decks/mast.hosts", "")
  ship.append("decks/{line_deck}.hosts", "{line_address} pump")
  _ = ship.sync()

  address = outcome("10.0.0.3", row_address, line_address)
  deck = outcome("hold", row_deck, line_deck)
  expect ship.text(sheet).ends_with("\npump,{address.0},{deck.0},Desmi\n")
  expect ship.text("decks/{deck.1}.hosts").ends_with("{address.1} pump\n")
  expect decks.sum(each => ship.text("decks/{each}.hosts").count("pump")) == 1
}

// A side takes the other's value only if it hasn't changed its own.
fn outcome(was: Str, row: Str, line: Str) -> (Str, Str) {
  (if row == was { line } else { row }, if line == was { row } else { line })
}
