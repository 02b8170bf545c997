// What the unseen updates and their clashes say about which device a row or a line is.
import ./decks { Decks }
import ./equipment { Equipment }
import ./hosts
import ./listing { Entry, Place }
import ./memory { Memory }
import ./old_copies { Change, Ledger }
import ./traces { Trace, Traces }

pub data Hints { leads: Leads = Map(), absences: Traces = Traces {} }

// The pair that an entry belongs to, going by a name that its device used to have. Unless that
// `is_sure`, a rename at the entry's address comes first, and a newcomer stays one.
pub data Lead { name: Text, is_sure: Bool }

pub type Leads = Map<Place, Lead>

// Says which device each of these entries is, if it has a name that one in a clash goes by.
pub fn clash_leads(ledger: Ledger, entries: [Entry]) -> Leads {
  var in_table = Map<Text, Text>(), in_decks = Map<Text, Text>(), leads = Leads()
  for owner, clash in ledger.clashes {
    for name in clash.row_names { in_table[name] = owner }
    for name in clash.line_names { in_decks[name] = owner }
  }

  for entry in entries {
    owners = if entry.place.file == equipment.file_name { in_table } else { in_decks }
    if owners.get(entry.device.name) is some(name) {
      leads[entry.place] = Lead { name, is_sure: true }
    }
  }

  leads
}

// Does the same for names that an unseen update took out of the entry's file, too.
pub fn all_leads(ledger: Ledger, entries: [Entry]) -> Leads {
  var leads = clash_leads(ledger, entries)
  if entries.is_empty() { return leads }

  var last_changes = Map<(Text, Text), Change>()
  for path, unseen in ledger.unseen {
    deck = decks.deck_of(path)
    for update in unseen.updates {
      for change in update {
        was = change.was else continue
        has_left = change.now?.name != was.name or (deck is not none and change.now?.deck != deck)
        if has_left { last_changes[(path, was.name)] = change }
      }
    }
  }

  for entry in entries {
    change = last_changes.get((entry.place.file.lower_ascii(), entry.device.name)) else continue
    is_sure = change.was?.address == entry.device.address
    _ = leads.get_or_insert(entry.place, Lead { name: change.name, is_sure })
  }

  leads
}

// Marks as absent the agreed devices that a side's editor may never have had, so that it can't have
// renamed them. That only matters on a side that has lost a name.
pub fn absences(ledger: Ledger, memory: Memory, sheet: Equipment, network: Decks) -> Traces {
  Traces {
    in_table: as_absent(unloaded_rows(ledger, memory, sheet)),
    in_decks: as_absent(unloaded_lines(ledger, memory, network)),
  }
}

fn as_absent(names: [Text]) -> Map<Text, Trace> { Map.of(names, name => (name, Trace.absent)) }

// The table's editor may lack any row that an unseen update added.
fn unloaded_rows(ledger: Ledger, memory: Memory, sheet: Equipment) -> List<Text> {
  if sheet.listing.missing(memory.agreed).is_empty() { return [] }
  added_to(ledger, path => path == equipment.file_name).keys()
}

// So may a deck's, and a line that one moved there too, unless that had no details or a line at its
// address has some of them.
fn unloaded_lines(ledger: Ledger, memory: Memory, network: Decks) -> List<Text> {
  missing = Set.of(network.listing.missing(memory.agreed).map(was => was.name))
  if missing.is_empty() { return [] }
  (added, arrived) = (added_to(ledger, path => path != equipment.file_name), arrivals(ledger))
  lines = network.listing.entries.group_by(line => line.device.address)
  var unloaded = List<Text>()
  for was in memory.agreed {
    if not arrived.has((was.deck, was.name)) { continue }
    is_replaced = missing.has(was.name)
      and memory.details.get(was.name) is some(own)
      and lines.get(was.address) is some(others)
      and not others.any(line => hosts.kept_details(own, network.details(line)).has(true))
    if added.has(was.name) or is_replaced { unloaded.push(was.name) }
  }

  unloaded
}

fn added_to(ledger: Ledger, is_wanted: fn(Str) -> Bool) -> Set<Text> {
  var names = Set<Text>()
  for path, unseen in ledger.unseen {
    if not is_wanted(path) { continue }
    for update in unseen.updates {
      names.extend(update.filter(change => change.was is none).map(change => change.name))
    }
  }

  names
}

// Returns each deck and device whose line an unseen update brought to that deck's file, and left
// there.
fn arrivals(ledger: Ledger) -> Set<(Text, Text)> {
  var lines = Set<(Text, Text)>()
  for path, unseen in ledger.unseen {
    deck = decks.deck_of(path) else continue
    for change in unseen.changes() {
      if change.now?.deck != deck {
        _ = lines.swap_remove((deck, change.name))
      } else if change.was?.deck != deck {
        lines.add((deck, change.name))
      }
    }
  }

  lines
}
