// Compares both sides with what they last agreed on, and decides what becomes of each device.
import json { Json }
import ./decks { Decks }
import ./device { Device }
import ./duplicates
import ./equipment { Equipment }
import ./listing { Files, Listing, Unreadable }
import ./merge { Versions }
import ./pairing { Pair }

// All that's remembered from one pass to the next.
pub data Memory { agreed: List<Device> = [] }
pub Memory is Json

// A reason to leave a device as it is on both sides.
pub type Hold =
  | repeated_name
  | mistyped      // A flawed line has its name.
  | maybe_listed  // It's gone from a side, but a flawed line there may be meant for it.

pub data Decision { pair: Pair, hold: Hold?, after: Versions }

pub data Survey { equipment: Equipment, decks: Decks, decisions: List<Decision> }

pub fn Survey.of(memory: Memory, files: Files) -> Survey {
  table_bytes = files.get(equipment.file_name)
    else fail Unreadable { file: equipment.file_name, problem: "it's missing" }
  sheet = Equipment.parse(table_bytes)
  network = Decks.parse(files)

  spares = Set.of(sheet.spares.keys())
  pairs = pairing.pair_up(memory.agreed, sheet.listing.entries, network.listing.entries, spares)
  doubts = Doubts.of(sheet.listing, network.listing)
  Survey { equipment: sheet, decks: network, decisions: decide(pairs, doubts) }
}

fn decide(pairs: [Pair], doubts: Doubts) -> List<Decision> {
  var decisions = List<Decision>(), free = List<Pair>(), reserved = List<Text>()
  for pair in pairs {
    if doubts.hold(pair) is some(hold) {
      decisions.push(Decision { pair, hold, after: pair.versions() })
      for entry in pair.entries() { reserved.push(entry.device.address) }
    } else {
      free.push(pair)
    }
  }

  for index, after in duplicates.merge_all(free.map(pair => pair.versions()), reserved) {
    decisions.push(Decision { pair: free[index], hold: none, after })
  }

  decisions
}

data Doubts { flawed_words: Set<Text>, has_flawed_rows: Bool, has_flawed_lines: Bool }

fn Doubts.of(rows: Listing, lines: Listing) -> Doubts {
  Doubts {
    flawed_words: Set.of((rows.flaws + lines.flaws).flat_map(flaw => flaw.words)),
    has_flawed_rows: not rows.flaws.is_empty(),
    has_flawed_lines: not lines.flaws.is_empty(),
  }
}

fn Doubts.hold(self, pair: Pair) -> Hold? {
  if pair.rows.size > 1 or pair.lines.size > 1 { return :repeated_name }
  names = [pair.name] + pair.entries().map(entry => entry.device.name)
  if names.any(name => @flawed_words.has(name)) { return :mistyped }
  if pair.agreed is none { return none }
  if pair.rows.is_empty() and @has_flawed_rows { return :maybe_listed }
  if pair.lines.is_empty() and @has_flawed_lines { return :maybe_listed }
  none
}
