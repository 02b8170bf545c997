// Keeps a save from undoing an update that its editor may never have loaded.
//
// An update is all that a pass writes to one file that already existed. It's seen once a save of
// that file keeps any of its changes, or any of a later update's. Until then, an edit to what it
// changed is a clash.
//
// This module records the updates. saves.stet finds which have been seen, disputes.stet starts and
// ends the clashes, and hints.stet tells the pairing what they imply.
import json { Json }
import system
import ./decks
import ./device { Device, Field }
import ./hashing { digest }

pub data Ledger {
  unseen: Map<Text, Unseen> = Map(),  // by path, in lower case as decks are
  clashes: Map<Text, Clash> = Map(),  // by the name of the device's pair
}

pub Ledger is Json

// A file's unseen updates, oldest first. A save shows in its digest, or only in its time if it
// leaves the bytes as they were.
pub data Unseen { updates: List<List<Change>>, digest: Text, modified: system.FileTime? = none }

pub fn Unseen.changes(self) -> List<Change> { @updates.flat_map(update => update) }

// What an update did to one device. `name` is its pair's, and follows later renames. A line that
// moves is a change to both files.
pub data Change { name: Text, was: Device?, now: Device? }

// `file` was saved without an update to these fields. If the name is in dispute, those that each
// side has for the device are kept too, since its address may change.
pub data Clash {
  file: Text,
  fields: List<Field> = [],
  row_names: List<Text> = [],
  line_names: List<Text> = [],
}

pub fn Change.alters(self, field: Field) -> Bool { @was?.get(field) != @now?.get(field) }

// Notes that a pass replaces the file at `path` with `bytes`.
pub fn Ledger.record(edit self, path: Str, bytes: [u8], take update: List<Change>) {
  var updates = @unseen.swap_remove(path.lower_ascii())?.updates else []
  if not update.is_empty() { updates.push(update) }
  if not updates.is_empty() {
    @unseen[path.lower_ascii()] = Unseen { digest: digest(bytes), updates }
  }
}

// Notes the time of the file that `record` was told of, so that our own write isn't taken for a
// save.
pub fn Ledger.stamp(edit self, path: Str, modified: system.FileTime?) {
  if edit @unseen.get(path.lower_ascii()) is some(unseen) { unseen.modified = modified }
}

// Returns each deck and device for which the deck's file has an unseen change.
pub fn Ledger.unseen_lines(self) -> Set<(Text, Text)> {
  var lines = Set<(Text, Text)>()
  for path, unseen in @unseen {
    deck = decks.deck_of(path) else continue
    for update in unseen.updates { lines.extend(update.map(change => (deck, change.name))) }
  }

  lines
}

// `renames` has the new name of each pair that gets one, by its old name.
pub fn Ledger.follow(edit self, renames: Map<Text, Text>) {
  if renames.is_empty() { return }

  // What's left under a new name was about a device that has gone from both sides.
  taken = Set.of(renames.values().filter(name => not renames.has(name)))
  for _, edit unseen in @unseen {
    for edit update in unseen.updates {
      update.retain(change => not taken.has(change.name))
      for edit change in update {
        if renames.get(change.name) is some(name) { change.name = name }
      }
    }
  }

  var clashes = Map<Text, Clash>()
  for was, clash in @clashes {
    if not taken.has(was) { clashes[renames.get(was) else was] = clash }
  }

  @clashes = clashes
  @drop_empty()
}

pub fn Ledger.drop_empty(edit self) {
  for _, edit unseen in @unseen { unseen.updates.retain(update => not update.is_empty()) }
  @unseen.retain((_, unseen) => not unseen.updates.is_empty())
  @clashes.retain((_, clash) => not clash.fields.is_empty())
}
