// Which of an update's changes a file keeps, and which it takes back.
import ./decks { Decks }
import ./device { Device, Field }
import ./equipment { Equipment }
import ./hashing { digest }
import ./listing { Files, Times }
import ./merge { Side }
import ./old_copies { Change, Ledger }
import ./pairing { Pair }

// Forgets the updates that a save shows to have been seen. `pairs` follow `hints.all_leads`.
pub fn forget_seen(
  edit ledger: Ledger,
  pairs: [Pair],
  files: Files,
  times: Times,
  sheet: Equipment,
  network: Decks,
) {
  index = Index.of(pairs)
  for key, edit unseen in ledger.unseen {
    file = File.of(key, files, sheet, network)
    saved = digest(files.get(file.path) else continue)
    if saved == unseen.digest and times.get(file.path) == unseen.modified { continue }

    seen = unseen.updates.find_last_where(
      update => update.any(change => file.keeps(change, index.pair(change.name)))
    )
    if seen is some(last) { unseen.updates.remove_range(0, last + 1) }
    unseen.digest = saved
    unseen.modified = times.get(file.path)
  }
}

// The pairs, by name.
pub data Index { pairs: [Pair], positions: Map<Text, Int> }

pub fn Index.of(pairs: [Pair]) -> Index {
  var positions = Map<Text, Int>()
  for at, pair in pairs { positions[pair.name] = at }
  Index { pairs, positions }
}

pub fn Index.pair(self, name: Str) -> Pair {
  if @positions.get(name) is some(at) { @pairs[at] } else { Pair { name } }
}

// One file, as it is now.
pub data File {
  path: Text,
  deck: Text?,  // none for the table
  is_missing: Bool,
  is_partial: Bool,    // It's missing, empty or cut short.
  garbled: Set<Text>,  // the names and addresses on its mistyped lines
}

pub fn File.of(key: Str, files: Files, sheet: Equipment, network: Decks) -> File {
  deck = decks.deck_of(key)
  (path, is_partial) = if deck is some(name) {
    (network.path_of(name), not network.has_file(name) or network.cut.has(name))
  } else {
    (copy key, sheet.is_cut)
  }

  side = if deck is none { sheet.listing } else { network.listing }
  flaws = side.flaws.filter(flaw => flaw.place.file == path)
  garbled = Set.of(flaws.flat_map(flaw => flaw.words + flaw.addresses))
  File { path, deck, is_missing: not files.has(path), is_partial, garbled }
}

pub fn File.side(self) -> Side {
  if @deck is none { :table } else { :decks }
}

fn File.is_for(self, listed: Device?) -> Bool {
  listed is some(one) and (@deck is none or @deck == one.deck)
}

// Returns the device as this file has it. A line that has been cut from here is followed.
fn File.versions_of(self, pair: Pair) -> List<Device> {
  side = (if @deck is none { pair.rows } else { pair.lines }).map(entry => entry.device)
  own = side.filter(one => @is_for(one))
  if own.is_empty() and @is_for(pair.agreed) { side } else { own }
}

// Whether the device could be in a part of this file that can't be read.
fn File.may_hide(self, change: Change) -> Bool {
  @is_partial
    or [change.was, change.now].any(
      version => version is some(one) and (@garbled.has(one.name) or @garbled.has(one.address))
    )
}

pub fn File.keeps(self, change: Change, pair: Pair) -> Bool {
  saved = @versions_of(pair)
  if not @is_for(change.now) {
    return not saved.any(one => @is_for(one)) and not @may_hide(change)
  }

  was = change.was else return saved.any(one => one == change.now)

  // If the old name is still at its address, the new one is some other device's.
  has_old_name = saved.any(one => one.name == was.name and one.address == was.address)
  Field.all.any(
    field => change.alters(field)
      and saved.any(one => one.get(field) == change.now?.get(field))
      and not (field is :name and has_old_name)
  )
}

// Returns the fields in which this file takes back any of these changes to one device.
pub fn File.undone_fields(self, changes: [Change], pair: Pair) -> List<Field> {
  last = changes.last() else return []
  saved = @versions_of(pair)
  belongs_here = @is_for(pair.agreed)
  changed = Field.all.filter(field => changes.any(change => change.alters(field)))
  if not @is_for(last.now) {
    if saved.is_empty() or belongs_here { return [] }

    // The device is back in a file that it was taken out of, and may have been renamed since.
    has_old_name = saved.any(
      one => one.name != pair.name and changes.any(change => change.was?.name == one.name)
    )
    return if has_old_name { changed + [Field.name] } else { changed }
  }

  // A value that the other side has given up needs no guarding.
  standing = changed.filter(field => pair.agreed?.get(field) == last.now?.get(field))
  if saved.is_empty() {
    return if belongs_here and not @may_hide(last) { standing } else { [] }
  }

  // Renaming a file isn't a save, and renames its deck.
  standing.filter(
    field => saved.any(one => contradicts(one, last, field))
      and not (field is :deck and @is_missing)
  )
}

// A row that says `auto` gets its line's address, so it takes none back.
fn contradicts(saved: Device, change: Change, field: Field) -> Bool {
  saved.get(field) != change.now?.get(field) and not (field is :address and saved.is_auto())
}
