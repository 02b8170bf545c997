// Starts and ends the clashes with saves that lacked an update.
import ./decks { Decks }
import ./device { Device, Field }
import ./equipment { Equipment }
import ./listing { Entry, Files }
import ./merge { Side }
import ./old_copies { Clash, Ledger, Unseen }
import ./pairing { Pair }
import ./saves { File, Index }

// Starts a clash for each unseen change that its file lacks, and ends those whose sides are the
// same. That doesn't wait for a save, since a cut line can also count again without one.
pub fn find_clashes(
  edit ledger: Ledger,
  pairs: [Pair],
  files: Files,
  sheet: Equipment,
  network: Decks,
) {
  index = Index.of(pairs)
  for key, unseen in ledger.unseen {
    file = File.of(key, files, sheet, network)
    for name, changes in unseen.changes().group_by(change => change.name) {
      for field in file.undone_fields(changes, index.pair(name)) {
        ledger.clashes.get_or_insert(name, Clash { file: file.path }).fields.push_unique(field)
      }
    }
  }

  compare_sides(edit ledger, index, sheet, network)
  ended = ledger.clashes.filter((_, clash) => clash.fields.is_empty())
  for key, edit unseen in ledger.unseen {
    stop_guarding(edit unseen, ended, File.of(key, files, sheet, network), index)
  }

  ledger.drop_empty()
}

// Ends the clashes of these devices, as the other side is about to give way to the kept one.
pub fn end_clashes(
  edit ledger: Ledger,
  settled: [Pair],
  kept: Side,
  files: Files,
  sheet: Equipment,
  network: Decks,
) {
  index = Index.of(settled)
  ended = ledger.clashes.filter((name, _) => index.positions.has(name))
  for key, edit unseen in ledger.unseen {
    file = File.of(key, files, sheet, network)
    if file.side() == kept { stop_guarding(edit unseen, ended, file, index) }
  }

  ledger.clashes.retain((name, _) => not ended.has(name))
  ledger.drop_empty()
}

// Once a clash has ended with this file as it is, the changes that it undid need no more guarding.
// Otherwise they'd start the clash again.
fn stop_guarding(edit unseen: Unseen, ended: Map<Text, Clash>, file: File, index: Index) {
  if ended.is_empty() { return }
  var undone = Set<Text>()
  for name, changes in unseen.changes().group_by(change => change.name) {
    clash = ended.get(name) else continue
    if clash.file == file.path or not file.undone_fields(changes, index.pair(name)).is_empty() {
      undone.add(name)
    }
  }

  for edit update in unseen.updates {
    update.retain(
      change => not undone.has(change.name) or file.keeps(change, index.pair(change.name))
    )
  }
}

// Takes each field that the sides now agree on out of its clash.
fn compare_sides(edit ledger: Ledger, index: Index, sheet: Equipment, network: Decks) {
  // Either side will do, since this only matters for a device that seems to be on neither.
  has_doubts = pairing.is_doubtful(:table, sheet.listing, index.pairs)
    or pairing.is_doubtful(:decks, network.listing, index.pairs)
  for name, edit clash in ledger.clashes {
    pair = index.pair(name)

    // A device that's on neither side may still be on a mistyped or repeated line, or in a lost
    // file.
    is_lost = decks.deck_of(clash.file) is some(deck) and not network.has_file(deck)
    if pair.entries().is_empty() and (has_doubts or is_lost) { continue }
    clash.fields.retain(field => values(pair.rows, field) != values(pair.lines, field))
    if not pair.rows.is_empty() {
      clash.row_names = disputed_names(clash, pair.rows, pair.agreed)
    }

    if not pair.lines.is_empty() {
      clash.line_names = disputed_names(clash, pair.lines, pair.agreed)
    }
  }
}

fn values(entries: [Entry], field: Field) -> Set<Text> {
  Set.of(entries.map(entry => copy entry.device.get(field)))
}

fn disputed_names(clash: Clash, entries: [Entry], agreed: Device?) -> List<Text> {
  if agreed is not none and not clash.fields.has(:name) { return [] }
  values(entries, :name).keys().filter(name => name != agreed?.name).sorted()
}
