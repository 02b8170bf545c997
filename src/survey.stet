// Compares both sides with what they last agreed on, and decides what becomes of each device.
part filling, settling, survey_terms

import ./decks { Decks }
import ./device { Device, Field }
import ./disputes
import ./duplicates
import ./equipment { Equipment, Spare }
import ./identity
import ./listing { Entry, Files, Flaw, Listing, Place, Times, Unreadable }
import ./memory { Memory }
import ./merge { Side, Versions }
import ./pairing { Pair }
import ./plan

// A reason to leave a device as it is on both sides.
pub type Hold =
  | repeated_name
  | name_taken  // One side has its name for it, and the other for another device.
  | mistyped  // A flawed line has its name.
  | maybe_listed  // Its name has left a side, but a flawed or repeated line there may be for it.
  | lost_file(deck: Text)  // It was in a file that's now missing or empty, or it's going there.
  | after_cut  // It would be added to a file that may be cut short, which would end its last line.
  | other_deck(Spare)  // It's new in the deck files, and its spare row has been given another deck.
  | several_spares(List<Spare>)  // It's new in the deck files, and could be any of these rows.
  | unsent_removal(deck: Text)  // Its line is back, but it left the table while its file was lost.

pub data Decision { pair: Pair, hold: Hold?, after: Versions }

// The name of the device's pair in the next pass. A removed device that's back under an older name
// goes by that one, since its last is free for another.
pub fn Decision.next_name(self) -> Text {
  if @after.agreed is some(now) { return now.name }
  if @pair.agreed is not none { return @pair.name }
  (@pair.rows.first() else @pair.lines.first())?.device.name else @pair.name
}

// `memory` is what to remember once the decisions have been carried out.
pub data Survey { equipment: Equipment, decks: Decks, decisions: List<Decision>, memory: Memory }

pub fn Survey.of(memory: Memory, files: Files, times: Times = Map()) -> Survey {
  table_bytes = files.get(equipment.file_name)
    else fail Unreadable { file: equipment.file_name, problem: "it's missing" }
  sheet = Equipment.parse(table_bytes, memory.agreed, memory.traces.renamed_rows(memory.agreed))
  network = Decks.parse(files, memory.agreed)

  (pairs, ledger) = identity.identify(memory, files, times, sheet, network)
  decisions = fill_in(decide(pairs, sheet, network, memory), sheet, network, memory)
  next = memory.after(decisions, Set.of(sheet.spares.keys()), network, ledger)
  Survey { equipment: sheet, decks: network, decisions, memory: next }
}

// Whether an agreed name is missing from this file's side, as it would be from half a save.
pub fn Survey.lacks_a_name(self, path: Str) -> Bool {
  side = if path == equipment.file_name { @equipment.listing } else { @decks.listing }
  not side.missing(@decisions.filter_map(each => each.pair.agreed)).is_empty()
}

fn decide(pairs: [Pair], sheet: Equipment, network: Decks, memory: Memory) -> List<Decision> {
  // There's one decision for each device.
  claim result.size == pairs.size
  claim every i in 0..pairs.size { result[i].pair == pairs[i] }

  // Nobody's edit is overwritten or removed, and nor is a disputed value.
  claim every each in result { keeps_edits(each) }

  // `auto` never changes the address on a line that's in use, and is never written to one.
  claim every each in result { keeps_auto_off_lines(each) }

  // An address that's written to either side is on no other row or line, even a garbled one.
  claim every i in 0..result.size {
    every address: Text {
      if duplicates.is_written(result[i].pair.versions(), result[i].after, address) {
        not is_elsewhere(address, result, i, sheet, network)
      }
    }
  }

  // A name is only taken off a side, by a removal or a rename, if it's certain to have gone from
  // the other.
  claim every each in result { removes_safely(each, pairs, sheet, network) }

  // No line is written to a lost file, which would make it look emptied on purpose.
  claim every each in result {
    if each.after.in_decks is some(line) and each.pair.versions().in_decks != line {
      not is_lost(line.deck, pairs, network, memory)
    }
  }

  // Nothing is added after a line that may be cut short, which would make it look whole.
  claim every each in result {
    if sheet.is_cut and each.after.in_table is some(row) {
      not each.pair.rows.is_empty() or sheet.spares.has(row.name)
    }
  }

  claim every each in result {
    if each.after.in_decks is some(line) and network.cut.has(line.deck) {
      each.pair.versions().in_decks?.deck == line.deck
        or (each.pair.lines.is_empty()
          and network.removed_from(line.name, memory.details_of(each.pair)) == line.deck)
    }
  }

  // A device with a repeated or a taken name, or a garbled line, is left as it is.
  claim every each in result {
    if each.pair.rows.size > 1
        or each.pair.lines.size > 1
        or not each.pair.taken_names.is_empty()
        or is_mistyped(each.pair, sheet, network) {
      each.hold is not none
    }
  }

  // So is a new line that could undo or overwrite something that the electrician has saved.
  claim every each in result {
    each.hold is not none or adds_safely(each.pair, sheet, memory)
  }

  // A device is only held for the reason that's given, and then it's left as it is.
  claim every each in result {
    if each.hold is some(hold) {
      is_true_of(hold, each.pair, pairs, sheet, network, memory)
        and each.after == each.pair.versions()
    }
  }

  // Any other is merged in full, unless the address that it needs is on another row or line.
  claim every i in 0..result.size {
    result[i].hold is not none
      or result[i].after == result[i].pair.versions().merged()
      or any address: Text {
        duplicates.is_written(
          result[i].pair.versions(),
          result[i].pair.versions().merged(),
          address,
        ) and is_elsewhere(address, result, i, sheet, network)
      }
  }

  doubts = Doubts.of(sheet, network, pairs, memory)
  holds = pairs.map(
    pair => doubts.hold(pair) else name_hold(pair) else cut_hold(pair, sheet, network, memory)
  )
  merge_around(pairs, holds, doubts.flawed_addresses)
}

fn name_hold(pair: Pair) -> Hold? {
  if pair.taken_names.is_empty() { none } else { :name_taken }
}

fn cut_hold(pair: Pair, sheet: Equipment, network: Decks, memory: Memory) -> Hold? {
  if not sheet.is_cut and network.cut.is_empty() { return none }
  if adds_after_cut(pair, pair.versions().merged(), sheet, network, memory) {
    :after_cut
  } else {
    none
  }
}

// A spare row, and a removed line on the same deck, are used again where they are.
fn adds_after_cut(
  pair: Pair,
  after: Versions,
  sheet: Equipment,
  network: Decks,
  memory: Memory,
) -> Bool {
  adds_row = after.in_table is some(row)
    and sheet.is_cut
    and pair.rows.is_empty()
    and not sheet.spares.has(row.name)
  adds_line = after.in_decks is some(line)
    and network.cut.has(line.deck)
    and (pair.lines.first()?.device.deck
        else network.removed_from(line.name, memory.details_of(pair)))
      != line.deck
  adds_row or adds_line
}

// Merges the devices that aren't held, and keeps them off the addresses of those that are.
fn merge_around(pairs: [Pair], holds: [Hold?], garbled: [Text]) -> List<Decision> {
  require holds.size == pairs.size
  proved require every i in 0..pairs.size {
    holds[i] is not none or (pairs[i].rows.size <= 1 and pairs[i].lines.size <= 1)
  }

  claim result.size == pairs.size
  claim every i in 0..pairs.size { result[i].pair == pairs[i] and result[i].hold == holds[i] }
  claim every i in 0..pairs.size { holds[i] is none or result[i].after == pairs[i].versions() }
  claim every i in 0..pairs.size { keeps_edits(result[i]) }
  claim every i in 0..pairs.size { keeps_auto_off_lines(result[i]) }
  claim every i in 0..pairs.size {
    holds[i] is not none or has_all_but_address(pairs[i].versions(), result[i].after)
  }

  claim every i in 0..pairs.size {
    result[i].after.in_decks == pairs[i].versions().in_decks
      or result[i].after.in_decks?.deck == pairs[i].versions().merged().in_decks?.deck
  }

  claim every i in 0..pairs.size {
    every address: Text {
      if duplicates.is_written(pairs[i].versions(), result[i].after, address) {
        not garbled.has(address) and not is_anothers(address, result, i)
      }
    }
  }

  claim every i in 0..pairs.size {
    holds[i] is not none or result[i].after == pairs[i].versions().merged() or any address: Text {
      duplicates.is_written(pairs[i].versions(), pairs[i].versions().merged(), address)
        and (garbled.has(address) or is_anothers(address, result, i))
    }
  }

  // A held device is left out of the merge, as if neither side had it.
  free = List.filled_by(pairs.size, i => if holds[i] is none {
    pairs[i].versions()
  } else {
    merge.everywhere(none)
  })

  reserved = reserve(pairs, holds, garbled)
  merged = duplicates.merge_all(free, reserved)
  List.filled_by(pairs.size, i => Decision {
    pair: pairs[i],
    hold: holds[i],
    after: if holds[i] is none { merged[i] } else { pairs[i].versions() },
  })
}

fn reserve(pairs: [Pair], holds: [Hold?], garbled: [Text]) -> List<Text> {
  require holds.size == pairs.size
  claim every address: Text {
    result.has(address)
      == (garbled.has(address)
        or any i in 0..pairs.size { holds[i] is not none and is_listed_at(pairs[i], address) })
  }

  var reserved = copy garbled
  for at, pair in pairs {
    if holds[at] is not none { reserved.append(addresses_of(pair)) }
  }

  reserved
}

fn addresses_of(pair: Pair) -> List<Text> {
  claim every address: Text { result.has(address) == is_listed_at(pair, address) }

  pair.rows.map(row => row.device.address) + pair.lines.map(line => line.device.address)
}

data Doubts {
  flawed_words: Set<Text>,
  flawed_addresses: List<Text>,
  has_doubtful_rows: Bool,
  has_doubtful_lines: Bool,
  lost_decks: Set<Text>,
  spares: Map<Text, List<Spare>>,
  memory: Memory,
}

fn Doubts.of(sheet: Equipment, network: Decks, pairs: [Pair], memory: Memory) -> Doubts {
  claim every word: Text {
    result.flawed_words.has(word)
      == (is_garbled_word(word, sheet.listing) or is_garbled_word(word, network.listing))
  }

  claim every address: Text {
    result.flawed_addresses.has(address)
      == (is_garbled(address, sheet.listing) or is_garbled(address, network.listing))
  }

  claim result.has_doubtful_rows == not has_clear_rows(pairs, sheet)
  claim result.has_doubtful_lines == not has_clear_lines(pairs, network)
  claim every deck: Text {
    result.lost_decks.has(deck) == is_lost(deck, pairs, network, memory)
  }

  claim result.spares == sheet.spares and result.memory == memory

  (rows, lines) = (sheet.listing, network.listing)
  left_decks = Set.of(pairs.filter_map(pair => deck_left(pair)) + memory.lost_decks)
  Doubts {
    flawed_words: Set.of((rows.flaws + lines.flaws).flat_map(flaw => flaw.words)),
    flawed_addresses: (rows.flaws + lines.flaws).flat_map(flaw => flaw.addresses),
    has_doubtful_rows: pairing.is_doubtful(:table, rows, pairs),
    has_doubtful_lines: pairing.is_doubtful(:decks, lines, pairs),
    lost_decks: Set.of(left_decks.keys().filter(deck => not network.has_file(deck))),
    spares: sheet.spares,
    memory,
  }
}

// Whether a device seems to have been removed from one side, or renamed on just that one. Either is
// only inferred from its name's absence there.
fn has_left(agreed: Device?, here: Device?, there: Device?) -> Bool {
  was = agreed else return false
  now = here else return true
  now.name != was.name and there?.name == was.name
}

// Returns the deck that a device was on, if it has left the deck files.
fn deck_left(pair: Pair) -> Text? {
  Versions { agreed, in_table, in_decks, .. } = pair.versions()
  if has_left(agreed, in_decks, in_table) { agreed?.deck } else { none }
}

fn Doubts.hold(self, pair: Pair) -> Hold? {
  if pair.rows.size > 1 or pair.lines.size > 1 { return :repeated_name }
  if pair.names().any(name => @flawed_words.has(name)) { return :mistyped }
  if deck_left(pair) is some(deck) and @lost_decks.has(deck) and not pair.rows.is_empty() {
    return :lost_file(deck)
  }

  // A new file in a lost one's place would look as if the other devices had been taken out of it.
  if pair.versions().merged().in_decks is some(line) and @lost_decks.has(line.deck) {
    return :lost_file(line.deck)
  }

  if pair.agreed is none {
    ([], [line]) = (pair.rows[..], pair.lines[..]) else return none
    if @memory.unsent_removals.get(pair.name) is some(deck) { return :unsent_removal(deck) }
    spares = @spares.get(pair.name) else return none
    [spare] = spares else return :several_spares(spares)
    is_placed = spare.deck != "" and @memory.last_decks.get(pair.name) != spare.deck
    return if is_placed and spare.deck != line.device.deck { :other_deck(spare) } else { none }
  }

  Versions { agreed, in_table, in_decks, .. } = pair.versions()
  if @has_doubtful_rows and has_left(agreed, in_table, in_decks) { return :maybe_listed }
  if @has_doubtful_lines and has_left(agreed, in_decks, in_table) { return :maybe_listed }
  none
}
