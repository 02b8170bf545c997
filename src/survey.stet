// Compares both sides with what they last agreed on, and decides what becomes of each device.
//
// A survey reads the files, pairs their rows and lines (identity.stet), leaves some devices as they
// are (holds.stet), merges the rest (deciding.stet), fills in `auto` (filling.stet), and works out
// what to remember (memory.stet). It writes nothing: plan.stet turns it into edits.
part deciding, filling, settling, survey_terms

import ./decks { Decks }
import ./device { Device, Field }
import ./disputes
import ./duplicates
import ./equipment { Equipment, Spare }
import ./holds { Doubts, Hold }
import ./identity
import ./listing { Entry, Files, Flaw, Listing, Place, Times, Unreadable }
import ./memory { Memory }
import ./merge { Side, Versions }
import ./pairing { Pair }
import ./plan

pub data Decision { pair: Pair, hold: Hold?, after: Versions }

// The name of the device's pair in the next pass. A removed device that's back under an older name
// goes by that one, since its last is free for another.
pub fn Decision.next_name(self) -> Text {
  if @after.agreed is some(now) { return now.name }
  if @pair.agreed is not none { return @pair.name }
  (@pair.rows.first() else @pair.lines.first())?.device.name else @pair.name
}

// `memory` is what to remember once the decisions have been carried out.
pub data Survey { equipment: Equipment, decks: Decks, decisions: List<Decision>, memory: Memory }

pub fn Survey.of(memory: Memory, files: Files, times: Times = Map()) -> Survey {
  table_bytes = files.get(equipment.file_name)
    else fail Unreadable { file: equipment.file_name, problem: "it's missing" }
  sheet = Equipment.parse(table_bytes, memory.agreed, memory.traces.renamed_rows(memory.agreed))
  network = Decks.parse(files, memory.agreed)

  (pairs, ledger) = identity.identify(memory, files, times, sheet, network)
  decisions = fill_in(decide(pairs, sheet, network, memory), sheet, network, memory)
  next = memory.after(decisions, Set.of(sheet.spares.keys()), network, ledger)
  Survey { equipment: sheet, decks: network, decisions, memory: next }
}

// Whether an agreed name is missing from this file's side, as it would be from half a save.
pub fn Survey.lacks_a_name(self, path: Str) -> Bool {
  side = if path == equipment.file_name { @equipment.listing } else { @decks.listing }
  not side.missing(@decisions.filter_map(each => each.pair.agreed)).is_empty()
}
