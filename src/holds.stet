// The reasons to leave a device as it is on both sides.
import ./decks { Decks }
import ./device { Device }
import ./equipment { Equipment, Spare }
import ./memory { Memory }
import ./merge { Versions }
import ./pairing { Pair }
import ./survey

pub type Hold =
  | repeated_name
  | name_taken  // One side has its name for it, and the other for another device.
  | mistyped  // A flawed line has its name.
  | maybe_listed  // Its name has left a side, but a flawed or repeated line there may be for it.
  | lost_file(deck: Text)  // It was in a file that's now missing or empty, or it's going there.
  | after_cut  // It would be added to a file that may be cut short, which would end its last line.
  | other_deck(Spare)  // It's new in the deck files, and its spare row has been given another deck.
  | several_spares(List<Spare>)  // It's new in the deck files, and could be any of these rows.
  | unsent_removal(deck: Text)  // Its line is back, but it left the table while its file was lost.

// What can't be trusted in the files, worked out once for all the devices.
pub data Doubts {
  flawed_words: Set<Text>,
  flawed_addresses: List<Text>,
  has_doubtful_rows: Bool,
  has_doubtful_lines: Bool,
  lost_decks: Set<Text>,
}

pub fn Doubts.of(sheet: Equipment, network: Decks, pairs: [Pair], memory: Memory) -> Doubts {
  claim every word: Text {
    result.flawed_words.has(word)
      == (survey.is_garbled_word(word, sheet.listing)
        or survey.is_garbled_word(word, network.listing))
  }

  claim every address: Text {
    result.flawed_addresses.has(address)
      == (survey.is_garbled(address, sheet.listing) or survey.is_garbled(address, network.listing))
  }

  claim result.has_doubtful_rows == not survey.has_clear_rows(pairs, sheet)
  claim result.has_doubtful_lines == not survey.has_clear_lines(pairs, network)
  claim every deck: Text {
    result.lost_decks.has(deck) == survey.is_lost(deck, pairs, network, memory)
  }

  (rows, lines) = (sheet.listing, network.listing)
  left_decks = Set.of(pairs.filter_map(pair => deck_left(pair)) + memory.lost_decks)
  Doubts {
    flawed_words: Set.of((rows.flaws + lines.flaws).flat_map(flaw => flaw.words)),
    flawed_addresses: (rows.flaws + lines.flaws).flat_map(flaw => flaw.addresses),
    has_doubtful_rows: pairing.is_doubtful(:table, rows, pairs),
    has_doubtful_lines: pairing.is_doubtful(:decks, lines, pairs),
    lost_decks: Set.of(left_decks.keys().filter(deck => not network.has_file(deck))),
  }
}

// Returns the first reason that applies, which is the one that the review list goes by. The later
// ones take it that the device has one row and one line at most.
pub fn Doubts.hold(self, pair: Pair, sheet: Equipment, network: Decks, memory: Memory) -> Hold? {
  if pair.rows.size > 1 or pair.lines.size > 1 { return :repeated_name }
  if pair.names().any(name => @flawed_words.has(name)) { return :mistyped }
  if @lost_deck_of(pair) is some(deck) { return :lost_file(deck) }
  if new_line_hold(pair, sheet, memory) is some(hold) { return hold }
  if @may_be_listed(pair) { return :maybe_listed }
  if not pair.taken_names.is_empty() { return :name_taken }
  if has_cut_file(sheet, network)
      and adds_after_cut(pair, pair.versions().merged(), sheet, network, memory) {
    return :after_cut
  }

  none
}

// Returns the deck whose lost file the device was in, or is going to.
fn Doubts.lost_deck_of(self, pair: Pair) -> Text? {
  if deck_left(pair) is some(deck) and @lost_decks.has(deck) and not pair.rows.is_empty() {
    return deck
  }

  // A new file in a lost one's place would look as if the other devices had been taken out of it.
  line = try pair.versions().merged().in_decks
  if @lost_decks.has(line.deck) { line.deck } else { none }
}

// A new line mustn't undo or overwrite something that the electrician has saved.
fn new_line_hold(pair: Pair, sheet: Equipment, memory: Memory) -> Hold? {
  if pair.agreed is not none { return none }
  ([], [line]) = (pair.rows[..], pair.lines[..]) else return none
  if memory.unsent_removals.get(pair.name) is some(deck) { return :unsent_removal(deck) }
  spares = sheet.spares.get(pair.name) else return none
  [spare] = spares else return :several_spares(spares)
  is_placed = spare.deck != "" and memory.last_decks.get(pair.name) != spare.deck
  if is_placed and spare.deck != line.device.deck { :other_deck(spare) } else { none }
}

fn Doubts.may_be_listed(self, pair: Pair) -> Bool {
  Versions { agreed, in_table, in_decks, .. } = pair.versions()
  (@has_doubtful_rows and has_left(agreed, in_table, in_decks))
    or (@has_doubtful_lines and has_left(agreed, in_decks, in_table))
}

fn has_cut_file(sheet: Equipment, network: Decks) -> Bool {
  sheet.is_cut or not network.cut.is_empty()
}

// A spare row, and a removed line on the same deck, are used again where they are.
pub fn adds_after_cut(
  pair: Pair,
  after: Versions,
  sheet: Equipment,
  network: Decks,
  memory: Memory,
) -> Bool {
  claim result == survey.would_end_cut_line(pair, after, sheet, network, memory)

  adds_row = after.in_table is some(row)
    and sheet.is_cut
    and pair.rows.is_empty()
    and not sheet.spares.has(row.name)
  adds_line = after.in_decks is some(line)
    and network.cut.has(line.deck)
    and deck_with_line(pair, line.name, network, memory) != line.deck
  adds_row or adds_line
}

// Returns the deck that has the device's line, or a removed one that it would get under this name.
fn deck_with_line(pair: Pair, name: Str, network: Decks, memory: Memory) -> Text? {
  pair.lines.first()?.device.deck else network.removed_from(name, memory.details_of(pair))
}

// Whether a device seems to have been removed from one side, or renamed on just that one. Either is
// only inferred from its name's absence there.
fn has_left(agreed: Device?, here: Device?, there: Device?) -> Bool {
  was = agreed else return false
  now = here else return true
  now.name != was.name and there?.name == was.name
}

// Returns the deck that a device was on, if it has left the deck files.
fn deck_left(pair: Pair) -> Text? {
  Versions { agreed, in_table, in_decks, .. } = pair.versions()
  if has_left(agreed, in_decks, in_table) { agreed?.deck } else { none }
}
