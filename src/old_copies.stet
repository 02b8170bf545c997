// Keeps a save from undoing an update that its editor may never have loaded.
//
// An update is all that a pass writes to one file that already existed. It's seen once a save of
// that file keeps any of its changes, or any of a later update's. Until then, an edit to what it
// changed is a clash.
import json { Json }
import system
import ./decks { Decks, Details }
import ./device { Device, Field }
import ./equipment { Equipment }
import ./hashing { digest }
import ./hosts
import ./listing { Entry, Files, Place, Times }
import ./merge { Side }
import ./pairing { Pair }
import ./renames { Lead }

pub data Ledger {
  unseen: Map<Text, Unseen> = Map(),  // by path, in lower case as decks are
  clashes: Map<Text, Clash> = Map(),  // by the name of the device's pair
}

pub Ledger is Json

// A file's unseen updates, oldest first. A save shows in its digest, or only in its time if it
// leaves the bytes as they were.
pub data Unseen { updates: List<List<Change>>, digest: Text, modified: system.FileTime? = none }

fn Unseen.changes(self) -> List<Change> { @updates.flat_map(update => update) }

// What an update did to one device. `name` is its pair's, and follows later renames. A line that
// moves is a change to both files.
pub data Change { name: Text, was: Device?, now: Device? }

// `file` was saved without an update to these fields. If the name is in dispute, those that each
// side has for the device are kept too, since its address may change.
pub data Clash {
  file: Text,
  fields: List<Field> = [],
  row_names: List<Text> = [],
  line_names: List<Text> = [],
}

fn Change.alters(self, field: Field) -> Bool { @was?.get(field) != @now?.get(field) }

// Notes that a pass replaces the file at `path` with `bytes`.
pub fn Ledger.record(edit self, path: Str, bytes: [u8], take update: List<Change>) {
  var updates = @unseen.swap_remove(path.lower_ascii())?.updates else []
  if not update.is_empty() { updates.push(update) }
  if not updates.is_empty() {
    @unseen[path.lower_ascii()] = Unseen { digest: digest(bytes), updates }
  }
}

// Notes the time of the file that `record` was told of, so that our own write isn't taken for a
// save.
pub fn Ledger.stamp(edit self, path: Str, modified: system.FileTime?) {
  if edit @unseen.get(path.lower_ascii()) is some(unseen) { unseen.modified = modified }
}

// Returns each deck and device for which the deck's file has an unseen change.
pub fn Ledger.unseen_lines(self) -> Set<(Text, Text)> {
  var lines = Set<(Text, Text)>()
  for path, unseen in @unseen {
    deck = decks.deck_of(path) else continue
    for update in unseen.updates { lines.extend(update.map(change => (deck, change.name))) }
  }

  lines
}

// `renames` has the new name of each pair that gets one, by its old name.
pub fn Ledger.follow(edit self, renames: Map<Text, Text>) {
  if renames.is_empty() { return }

  // What's left under a new name was about a device that has gone from both sides.
  taken = Set.of(renames.values().filter(name => not renames.has(name)))
  for _, edit unseen in @unseen {
    for edit update in unseen.updates {
      update.retain(change => not taken.has(change.name))
      for edit change in update {
        if renames.get(change.name) is some(name) { change.name = name }
      }
    }
  }

  var clashes = Map<Text, Clash>()
  for was, clash in @clashes {
    if not taken.has(was) { clashes[renames.get(was) else was] = clash }
  }

  @clashes = clashes
  @drop_empty()
}

fn Ledger.drop_empty(edit self) {
  for _, edit unseen in @unseen { unseen.updates.retain(update => not update.is_empty()) }
  @unseen.retain((_, unseen) => not unseen.updates.is_empty())
  @clashes.retain((_, clash) => not clash.fields.is_empty())
}

// Says which device each of these entries is, if it has a name that one in a clash goes by.
pub fn Ledger.clash_leads(self, entries: [Entry]) -> Map<Place, Lead> {
  var in_table = Map<Text, Text>(), in_decks = Map<Text, Text>(), leads = Map<Place, Lead>()
  for owner, clash in @clashes {
    for name in clash.row_names { in_table[name] = owner }
    for name in clash.line_names { in_decks[name] = owner }
  }

  for entry in entries {
    owners = if entry.place.file == equipment.file_name { in_table } else { in_decks }
    if owners.get(entry.device.name) is some(name) {
      leads[entry.place] = Lead { name, is_sure: true }
    }
  }

  leads
}

// Does the same for names that an unseen update took out of the entry's file, too.
pub fn Ledger.all_leads(self, entries: [Entry]) -> Map<Place, Lead> {
  var leads = @clash_leads(entries)
  if entries.is_empty() { return leads }

  var last_changes = Map<(Text, Text), Change>()
  for path, unseen in @unseen {
    deck = decks.deck_of(path)
    for update in unseen.updates {
      for change in update {
        was = change.was else continue
        has_left = change.now?.name != was.name or (deck is not none and change.now?.deck != deck)
        if has_left { last_changes[(path, was.name)] = change }
      }
    }
  }

  for entry in entries {
    change = last_changes.get((entry.place.file.lower_ascii(), entry.device.name)) else continue
    is_sure = change.was?.address == entry.device.address
    _ = leads.get_or_insert(entry.place, Lead { name: change.name, is_sure })
  }

  leads
}

// The agreed devices that each side's editor may never have had, so that it can't have renamed
// them.
pub data Unloaded { in_table: Set<Text> = Set(), in_decks: Set<Text> = Set() }

// Those are the ones that an unseen update added. So is one that it moved, unless it had no details
// or a line at its address has some. It only matters on a side that has lost a name.
pub fn Ledger.unloaded(
  self,
  agreed: [Device],
  details: Details,
  sheet: Equipment,
  network: Decks,
) -> Unloaded {
  var unloaded = Unloaded {}
  if not sheet.listing.missing(agreed).is_empty() {
    unloaded.in_table = @added_to(path => path == equipment.file_name)
  }

  missing = Set.of(network.listing.missing(agreed).map(was => was.name))
  if missing.is_empty() { return unloaded }
  (added, arrived) = (@added_to(path => path != equipment.file_name), @arrivals())
  lines = network.listing.entries.group_by(line => line.device.address)
  for was in agreed {
    if not arrived.has((was.deck, was.name)) { continue }
    is_replaced = missing.has(was.name)
      and details.get(was.name) is some(own)
      and lines.get(was.address) is some(others)
      and not others.any(line => hosts.kept_details(own, network.details(line)).has(true))
    if added.has(was.name) or is_replaced { unloaded.in_decks.add(was.name) }
  }

  unloaded
}

fn Ledger.added_to(self, is_wanted: fn(Str) -> Bool) -> Set<Text> {
  var names = Set<Text>()
  for path, unseen in @unseen {
    if not is_wanted(path) { continue }
    for update in unseen.updates {
      names.extend(update.filter(change => change.was is none).map(change => change.name))
    }
  }

  names
}

// Returns each deck and device whose line an unseen update brought to that deck's file, and left
// there.
fn Ledger.arrivals(self) -> Set<(Text, Text)> {
  var lines = Set<(Text, Text)>()
  for path, unseen in @unseen {
    deck = decks.deck_of(path) else continue
    for change in unseen.changes() {
      if change.now?.deck != deck {
        _ = lines.swap_remove((deck, change.name))
      } else if change.was?.deck != deck {
        lines.add((deck, change.name))
      }
    }
  }

  lines
}

// Forgets the updates that a save shows to have been seen. `pairs` follow `all_leads`.
pub fn Ledger.forget_seen(
  edit self,
  pairs: [Pair],
  files: Files,
  times: Times,
  sheet: Equipment,
  network: Decks,
) {
  index = Index.of(pairs)
  for key, edit unseen in @unseen {
    file = File.of(key, files, sheet, network)
    saved = digest(files.get(file.path) else continue)
    if saved == unseen.digest and times.get(file.path) == unseen.modified { continue }

    seen = unseen.updates.find_last_where(
      update => update.any(change => file.keeps(change, index.pair(change.name)))
    )
    if seen is some(last) { unseen.updates.remove_range(0, last + 1) }
    unseen.digest = saved
    unseen.modified = times.get(file.path)
  }
}

// Starts a clash for each unseen change that its file lacks, and ends those whose sides are the
// same. That doesn't wait for a save, since a cut line can also count again without one.
pub fn Ledger.find_clashes(
  edit self,
  pairs: [Pair],
  files: Files,
  sheet: Equipment,
  network: Decks,
) {
  index = Index.of(pairs)
  for key, unseen in @unseen {
    file = File.of(key, files, sheet, network)
    for name, changes in unseen.changes().group_by(change => change.name) {
      for field in file.undone_fields(changes, index.pair(name)) {
        @clashes.get_or_insert(name, Clash { file: file.path }).fields.push_unique(field)
      }
    }
  }

  @compare_sides(index, sheet, network)
  ended = @clashes.filter((_, clash) => clash.fields.is_empty())
  for key, edit unseen in @unseen {
    unseen.stop_guarding(ended, File.of(key, files, sheet, network), index)
  }

  @drop_empty()
}

// Ends the clashes of these devices, as the other side is about to give way to the kept one.
pub fn Ledger.end_clashes(
  edit self,
  settled: [Pair],
  kept: Side,
  files: Files,
  sheet: Equipment,
  network: Decks,
) {
  index = Index.of(settled)
  ended = @clashes.filter((name, _) => index.positions.has(name))
  for key, edit unseen in @unseen {
    file = File.of(key, files, sheet, network)
    if file.side() == kept { unseen.stop_guarding(ended, file, index) }
  }

  @clashes.retain((name, _) => not ended.has(name))
  @drop_empty()
}

// Once a clash has ended with this file as it is, the changes that it undid need no more guarding.
// Otherwise they'd start the clash again.
fn Unseen.stop_guarding(edit self, ended: Map<Text, Clash>, file: File, index: Index) {
  if ended.is_empty() { return }
  var undone = Set<Text>()
  for name, changes in @changes().group_by(change => change.name) {
    clash = ended.get(name) else continue
    if clash.file == file.path or not file.undone_fields(changes, index.pair(name)).is_empty() {
      undone.add(name)
    }
  }

  for edit update in @updates {
    update.retain(
      change => not undone.has(change.name) or file.keeps(change, index.pair(change.name))
    )
  }
}

// Takes each field that the sides now agree on out of its clash.
fn Ledger.compare_sides(edit self, index: Index, sheet: Equipment, network: Decks) {
  has_doubts = not sheet.listing.flaws.is_empty()
    or not network.listing.flaws.is_empty()
    or index.pairs.any(pair => pair.rows.size > 1 or pair.lines.size > 1)
  for name, edit clash in @clashes {
    pair = index.pair(name)

    // A device that's on neither side may still be on a mistyped or repeated line, or in a lost
    // file.
    is_lost = decks.deck_of(clash.file) is some(deck) and not network.has_file(deck)
    if pair.entries().is_empty() and (has_doubts or is_lost) { continue }
    clash.fields.retain(field => values(pair.rows, field) != values(pair.lines, field))
    if not pair.rows.is_empty() {
      clash.row_names = clash.disputed_names(pair.rows, pair.agreed)
    }

    if not pair.lines.is_empty() {
      clash.line_names = clash.disputed_names(pair.lines, pair.agreed)
    }
  }
}

data Index { pairs: [Pair], positions: Map<Text, Int> }

fn Index.of(pairs: [Pair]) -> Index {
  var positions = Map<Text, Int>()
  for at, pair in pairs { positions[pair.name] = at }
  Index { pairs, positions }
}

fn Index.pair(self, name: Str) -> Pair {
  if @positions.get(name) is some(at) { @pairs[at] } else { Pair { name } }
}

fn values(entries: [Entry], field: Field) -> Set<Text> {
  Set.of(entries.map(entry => copy entry.device.get(field)))
}

fn Clash.disputed_names(self, entries: [Entry], agreed: Device?) -> List<Text> {
  if agreed is not none and not @fields.has(:name) { return [] }
  values(entries, :name).keys().filter(name => name != agreed?.name).sorted()
}

// One file, as it is now.
data File {
  path: Text,
  deck: Text?,  // none for the table
  is_missing: Bool,
  is_partial: Bool,    // It's missing, empty or cut short.
  garbled: Set<Text>,  // the names and addresses on its mistyped lines
}

fn File.of(key: Str, files: Files, sheet: Equipment, network: Decks) -> File {
  deck = decks.deck_of(key)
  (path, is_partial) = if deck is some(name) {
    (network.path_of(name), not network.has_file(name) or network.cut.has(name))
  } else {
    (copy key, sheet.is_cut)
  }

  side = if deck is none { sheet.listing } else { network.listing }
  flaws = side.flaws.filter(flaw => flaw.place.file == path)
  garbled = Set.of(flaws.flat_map(flaw => flaw.words + flaw.addresses))
  File { path, deck, is_missing: not files.has(path), is_partial, garbled }
}

fn File.side(self) -> Side {
  if @deck is none { :table } else { :decks }
}

fn File.is_for(self, listed: Device?) -> Bool {
  listed is some(one) and (@deck is none or @deck == one.deck)
}

// Returns the device as this file has it. A line that has been cut from here is followed.
fn File.versions_of(self, pair: Pair) -> List<Device> {
  side = (if @deck is none { pair.rows } else { pair.lines }).map(entry => entry.device)
  own = side.filter(one => @is_for(one))
  if own.is_empty() and @is_for(pair.agreed) { side } else { own }
}

// Whether the device could be in a part of this file that can't be read.
fn File.may_hide(self, change: Change) -> Bool {
  @is_partial
    or [change.was, change.now].any(
      version => version is some(one) and (@garbled.has(one.name) or @garbled.has(one.address))
    )
}

fn File.keeps(self, change: Change, pair: Pair) -> Bool {
  saved = @versions_of(pair)
  if not @is_for(change.now) {
    return not saved.any(one => @is_for(one)) and not @may_hide(change)
  }

  was = change.was else return saved.any(one => one == change.now)

  // If the old name is still at its address, the new one is some other device's.
  has_old_name = saved.any(one => one.name == was.name and one.address == was.address)
  Field.all.any(
    field => change.alters(field)
      and saved.any(one => one.get(field) == change.now?.get(field))
      and not (field is :name and has_old_name)
  )
}

// Returns the fields in which this file takes back any of these changes to one device.
fn File.undone_fields(self, changes: [Change], pair: Pair) -> List<Field> {
  last = changes.last() else return []
  saved = @versions_of(pair)
  belongs_here = @is_for(pair.agreed)
  changed = Field.all.filter(field => changes.any(change => change.alters(field)))
  if not @is_for(last.now) {
    if saved.is_empty() or belongs_here { return [] }

    // The device is back in a file that it was taken out of, and may have been renamed since.
    has_old_name = saved.any(
      one => one.name != pair.name and changes.any(change => change.was?.name == one.name)
    )
    return if has_old_name { changed + [Field.name] } else { changed }
  }

  // A value that the other side has given up needs no guarding.
  standing = changed.filter(field => pair.agreed?.get(field) == last.now?.get(field))
  if saved.is_empty() {
    return if belongs_here and not @may_hide(last) { standing } else { [] }
  }

  // Renaming a file isn't a save, and renames its deck.
  standing.filter(
    field => saved.any(one => contradicts(one, last, field))
      and not (field is :deck and @is_missing)
  )
}

// A row that says `auto` gets its line's address, so it takes none back.
fn contradicts(saved: Device, change: Change, field: Field) -> Bool {
  saved.get(field) != change.now?.get(field) and not (field is :address and saved.is_auto())
}
