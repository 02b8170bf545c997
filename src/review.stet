// The review list: all that needs a person, with where it is and what to do about it.
import printf
import ./device { Field }
import ./equipment { Spare }
import ./listing { Entry, Flaw, Place, Unreadable }
import ./merge { Side }
import ./pairing { Pair }
import ./survey { Decision, Survey }

pub const file_name = "review.txt"

// An item that `comes_last` stays at the end of the list, whatever is added to that.
pub data Item { headline: Text, details: List<Text>, advice: Text, comes_last: Bool = false }

// Lists what's left once the survey calls for no more edits.
pub fn items(found: Survey) -> List<Item> {
  // Each row that still says `auto` is listed.
  claim every row in found.equipment.listing.entries {
    if row.device.address == device.auto { result.has(no_address(row)) }
  }

  flaws = found.equipment.listing.flaws + found.decks.listing.flaws
  unfilled = found.equipment.listing.entries.filter(row => row.device.is_auto())
  var list = clashes_and_duplicate_names(found)
  list.append(duplicate_addresses(found.decisions, flaws))
  list.append(duplicate_aliases(found))
  list.append(lost_files(found))
  list.append(flaws.map(flaw => not_understood(flaw)))
  if waiting_devices(found) is some(item) { list.push(item) }
  list + unfilled.map(row => no_address(row))
}

// Adds an item after the others, except those that come last.
pub fn add(edit list: List<Item>, take item: Item) {
  at = list.find_where(each => each.comes_last) else list.size
  list.insert(at, item)
}

// Each device's items stay together. A taken name is two devices', and is listed with the first.
fn clashes_and_duplicate_names(found: Survey) -> List<Item> {
  var list = List<Item>(), unlisted = entries_with_taken_names(found)
  for decision in found.decisions {
    list.append(clashes(found, decision))
    for name in decision.pair.taken_names {
      entries = unlisted.swap_remove(name) else continue
      list.push(about(entries, "Duplicate name: {name}", "Give each device its own."))
    }

    if duplicate_name(decision) is some(item) { list.push(item) }
  }

  list
}

// Returns the item for a name that one side has more than once.
fn duplicate_name(decision: Decision) -> Item? {
  pair = decision.pair
  match try decision.hold {
    :repeated_name => about(
      pair.entries(),
      "Duplicate name: {repeated_name(pair)}",
      "Remove or rename all but one on each side.",
    )
    :several_spares(spares) => about_spares(
      pair,
      spares,
      "Duplicate name: {pair.name}",
      "Type the address in the row that's meant.",
    )
    :name_taken | :mistyped | :maybe_listed | :lost_file(_) | :after_cut => none
    :other_deck(_) | :unsent_removal(_) => none
  }
}

// A listed rename's new name may be the one that's repeated. After an old copy, the device goes by
// the name that its clash has.
fn repeated_name(pair: Pair) -> Text {
  side = if pair.rows.size > 1 { pair.rows } else { pair.lines }
  name = side[0].device.name
  if pair.disputed.is_empty() and side.all(entry => entry.device.name == name) {
    name
  } else {
    pair.name
  }
}

// Returns the row and the line that have each taken name, unless one is garbled.
fn entries_with_taken_names(found: Survey) -> Map<Text, List<Entry>> {
  names = Set.of(found.decisions.flat_map(each => each.pair.taken_names))
  if names.is_empty() { return Map() }
  (found.equipment.listing.entries + found.decks.listing.entries)
    .filter(entry => names.has(entry.device.name))
    .group_by(entry => entry.device.name)
}

fn lost_files(found: Survey) -> List<Item> {
  var by_deck = Map<Text, List<Text>>()
  for decision in found.decisions {
    if decision.hold is some(:lost_file(deck)) and has_difference(decision.pair) {
      by_deck.get_or_insert(deck, []).push(all_names(decision.pair))
    }
  }

  by_deck.map((deck, names) => Item {
    headline: "Missing or empty: {found.decks.path_of(deck)}",
    details: names,
    advice: "Put the file back. If it's meant to have no devices, save it with just a comment.",
  })
}

fn not_understood(flaw: Flaw) -> Item {
  Item {
    headline: "Not understood: {locate(flaw.place)}",
    details: [flaw.problem],
    advice: if flaw.is_cut {
      "Put the whole file back, or end this line."
    } else {
      "Mend it, or start it with \"# \" to make it a comment."
    },
  }
}

fn waiting_devices(found: Survey) -> Item? {
  names = found.decisions.filter_map(each => if is_waiting(found, each) {
    all_names(each.pair)
  } else {
    none
  })

  if names.is_empty() { return none }
  Item {
    headline: "Waiting: a mistyped or repeated line may be meant for these",
    details: names,
    advice: "They'll be updated once it's mended.",
  }
}

// Whether mending a line would let something of this device's go across.
fn is_waiting(found: Survey, decision: Decision) -> Bool {
  pair = decision.pair
  if decision.hold is not some(:mistyped | :maybe_listed | :after_cut) { return false }

  // A taken name has an item of its own, and would still hold the device.
  if not has_difference(pair) or not pair.taken_names.is_empty() { return false }

  // After an old copy, only the device's other edits can be waiting.
  old_copy(found, decision) is none or pair.versions().merged() != pair.versions()
}

fn has_difference(pair: Pair) -> Bool { pair.rows.first()?.device != pair.lines.first()?.device }

fn all_names(pair: Pair) -> Text { pair.names().join(", renamed ") }

fn no_address(row: Entry) -> Item {
  Item {
    ..about([row], "No address: {row.device.name}", "Type an address in this row."),
    comes_last: true,
  }
}

// Returns a device's items that begin with "Clash:".
pub fn clashes(found: Survey, decision: Decision) -> List<Item> {
  pair = decision.pair
  var list = List<Item>()
  if old_copy(found, decision) is some(item) { list.push(item) }
  match decision.hold {
    // A clash with an old copy stands in for this one.
    none | some(:name_taken) => if list.is_empty() and clash(pair) is some(headline) {
      list.push(about(pair.entries(), "Clash: {headline}", "Make both sides the same."))
    }
    some(:other_deck(spare)) => list.push(
      about_spares(
        pair,
        [spare],
        "Clash: {pair.name} was put on two decks",
        "Make both sides the same.",
      )
    )
    some(:unsent_removal(deck)) => list.push(
      about(
        pair.entries(),
        "Clash: {pair.name} left the table while {found.decks.path_of(deck)} was missing or empty",
        "Remove this line, or give it an address in the table again.",
      )
    )
    some(:repeated_name | :several_spares(_) | :mistyped | :maybe_listed) => {}
    some(:after_cut | :lost_file(_)) => {}
  }

  list
}

fn old_copy(found: Survey, decision: Decision) -> Item? {
  saved = try found.memory.ledger.clashes.get(decision.next_name())
  entries = decision.pair.entries()
  if entries.is_empty() { return none }
  headline = "Clash: {saved.file} was saved without an update to {decision.next_name()}"
  about(entries, headline, "Make both sides the same.")
}

fn clash(pair: Pair) -> Text? {
  versions = pair.versions()
  merged = versions.merged()
  if merged.in_table == merged.in_decks { return none }
  if pair.agreed is none and versions.needs_address() { return none }

  was = pair.agreed else return "{pair.name} was added differently on each side"
  (some(row), some(line)) = (merged.in_table, merged.in_decks) else {
    side = if pair.rows.is_empty() { "the table" } else { "the deck files" }
    return "{was.summary()} was removed from {side}, and changed on the other side"
  }

  fields = Field.all.filter(field => row.get(field) != line.get(field))
  parts = fields.map(field => "{field.name} (was {was.get(field)})")
  "both sides changed {pair.name}'s {parts.join(" and ")}"
}

// The devices and the lines that have one address.
data Users { names: Set<Text> = Set(), entries: List<Entry> = [], flaws: List<Place> = [] }

fn duplicate_addresses(decisions: [Decision], flaws: [Flaw]) -> List<Item> {
  var by_address = Map<Text, Users>(), waiting = Set<Text>()
  for decision in decisions {
    if decision.hold is some(:mistyped | :maybe_listed) { waiting.add(decision.pair.name) }
    for side in [decision.pair.rows[..], decision.pair.lines[..]] {
      for entry in side {
        if entry.device.is_auto() { continue }
        edit users = by_address.get_or_insert(entry.device.address, Users {})

        // After an old copy, one side may have a device under both its old name and its new one.
        users.names.add(if side.size > 1 { entry.device.name } else { decision.pair.name })
        users.entries.push(entry)
      }
    }
  }

  for flaw in flaws {
    for address in Set.of(flaw.addresses) {
      if edit by_address.get(address) is some(users) { users.flaws.push(flaw.place) }
    }
  }

  var list = List<Item>()
  for address, users in by_address {
    // A flawed line at the address of a device that's waiting is probably that device's own.
    if users.names.size == 1 and (users.flaws.is_empty() or waiting.has_all(users.names)) {
      continue
    }

    var item = about(users.entries, "Duplicate address: {address}", "Give each device its own.")
    for place in users.flaws { item.details.push("{locate(place)}: not understood") }
    list.push(item)
  }

  list
}

fn duplicate_aliases(found: Survey) -> List<Item> {
  // All the rows of one name are in one pair, and so are all the lines.
  var in_table = Map<Text, Int>(), in_decks = Map<Text, Int>(), list = List<Item>()
  for at, decision in found.decisions {
    for row in decision.pair.rows {
      if not row.device.is_auto() { in_table[row.device.name] = at }
    }

    for line in decision.pair.lines { in_decks[line.device.name] = at }
  }

  for at, decision in found.decisions {
    for line in decision.pair.lines {
      for alias in Set.of(found.decks.aliases(line)) {
        owners = [in_table.get(alias), in_decks.get(alias)].filter_map(owner => owner)
        named = Set.of(owners.filter(owner => owner != at))
          .keys()
          .flat_map(owner => found.decisions[owner].pair.entries())
          .filter(entry => entry.device.name == alias)
        if named.is_empty() { continue }
        headline = "Duplicate name: {alias} is also an alias of {line.device.name}"
        list.push(about([line] + named, headline, "Rename the device, or remove the alias."))
      }
    }
  }

  list
}

fn about(entries: [Entry], headline: Str, advice: Str) -> Item {
  details = entries.map(entry => "{locate(entry.place)}: {entry.device.summary()}")
  Item { headline, details, advice }
}

fn about_spares(pair: Pair, spares: [Spare], headline: Str, advice: Str) -> Item {
  item = about(pair.entries(), headline, advice)
  rows = spares.map(spare => {
    place = Place { file: equipment.file_name, number: spare.row }
    "{locate(place)}: {spare_summary(pair, spare)}"
  })

  Item { ..item, details: rows + item.details }
}

fn spare_summary(pair: Pair, spare: Spare) -> Text { "{pair.name} (no address, {spare.deck})" }

// Returns what a clash shows of one side.
pub fn side_of(decision: Decision, side: Side) -> Text {
  if side is :table and decision.hold is some(:other_deck(spare)) {
    return spare_summary(decision.pair, spare)
  }

  decision.pair.versions().on(side)?.summary() else "nothing"
}

fn locate(place: Place) -> Text {
  "{place.file} {if place.file == equipment.file_name { "row" } else { "line" }} {place.number}"
}

pub fn stopped_by(failure: Unreadable) -> Item {
  Item {
    headline: "Can't use {failure.file}",
    details: [failure.problem],
    advice: "Nothing is updated until that's mended.",
  }
}

// `copies` are the folders that hold what a torn change replaced, or a save to a replaced file.
pub fn torn(copies: [Text]) -> Item {
  Item {
    headline: "Half updated: files were saved during an update, so a line may be missing",
    details: copies,
    advice: "Compare the files with these copies, and then remove the copies.",
  }
}

fn summary(list: [Item]) -> Text {
  if list.is_empty() {
    "Nothing to review."
  } else {
    "{list.size.with_noun("thing", "things")} to review."
  }
}

// The short form, for a log.
pub fn outline(list: [Item]) -> Text {
  summary(list) + list.map(item => "\n  {printf.replace_control_chars(item.headline)}").join("")
}

pub fn text(list: [Item]) -> Text {
  "{summary(list)}\n" + list.map(item => "\n{item.lines().join("\n")}\n").join("")
}

// The files' own text is made safe to show on a terminal.
pub fn Item.lines(self) -> List<Text> {
  var lines: List<Text> = [@headline]
  for detail in @details { lines.push("    {detail}") }
  lines.push("  {@advice}")
  lines.map(line => printf.replace_control_chars(line))
}
