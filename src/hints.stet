// What the unseen updates and their clashes say about which device a row or a line is.
import ./decks { Decks, Details }
import ./device { Device }
import ./equipment { Equipment }
import ./hosts
import ./listing { Entry, Place }
import ./old_copies { Change, Ledger }
import ./renames { Lead }

// Says which device each of these entries is, if it has a name that one in a clash goes by.
pub fn clash_leads(ledger: Ledger, entries: [Entry]) -> Map<Place, Lead> {
  var in_table = Map<Text, Text>(), in_decks = Map<Text, Text>(), leads = Map<Place, Lead>()
  for owner, clash in ledger.clashes {
    for name in clash.row_names { in_table[name] = owner }
    for name in clash.line_names { in_decks[name] = owner }
  }

  for entry in entries {
    owners = if entry.place.file == equipment.file_name { in_table } else { in_decks }
    if owners.get(entry.device.name) is some(name) {
      leads[entry.place] = Lead { name, is_sure: true }
    }
  }

  leads
}

// Does the same for names that an unseen update took out of the entry's file, too.
pub fn all_leads(ledger: Ledger, entries: [Entry]) -> Map<Place, Lead> {
  var leads = clash_leads(ledger, entries)
  if entries.is_empty() { return leads }

  var last_changes = Map<(Text, Text), Change>()
  for path, unseen in ledger.unseen {
    deck = decks.deck_of(path)
    for update in unseen.updates {
      for change in update {
        was = change.was else continue
        has_left = change.now?.name != was.name or (deck is not none and change.now?.deck != deck)
        if has_left { last_changes[(path, was.name)] = change }
      }
    }
  }

  for entry in entries {
    change = last_changes.get((entry.place.file.lower_ascii(), entry.device.name)) else continue
    is_sure = change.was?.address == entry.device.address
    _ = leads.get_or_insert(entry.place, Lead { name: change.name, is_sure })
  }

  leads
}

// The agreed devices that each side's editor may never have had, so that it can't have renamed
// them.
pub data Unloaded { in_table: Set<Text> = Set(), in_decks: Set<Text> = Set() }

// Those are the ones that an unseen update added. So is one that it moved, unless it had no details
// or a line at its address has some. It only matters on a side that has lost a name.
pub fn unloaded(
  ledger: Ledger,
  agreed: [Device],
  details: Details,
  sheet: Equipment,
  network: Decks,
) -> Unloaded {
  var unloaded = Unloaded {}
  if not sheet.listing.missing(agreed).is_empty() {
    unloaded.in_table = added_to(ledger, path => path == equipment.file_name)
  }

  missing = Set.of(network.listing.missing(agreed).map(was => was.name))
  if missing.is_empty() { return unloaded }
  (added, arrived) = (added_to(ledger, path => path != equipment.file_name), arrivals(ledger))
  lines = network.listing.entries.group_by(line => line.device.address)
  for was in agreed {
    if not arrived.has((was.deck, was.name)) { continue }
    is_replaced = missing.has(was.name)
      and details.get(was.name) is some(own)
      and lines.get(was.address) is some(others)
      and not others.any(line => hosts.kept_details(own, network.details(line)).has(true))
    if added.has(was.name) or is_replaced { unloaded.in_decks.add(was.name) }
  }

  unloaded
}

fn added_to(ledger: Ledger, is_wanted: fn(Str) -> Bool) -> Set<Text> {
  var names = Set<Text>()
  for path, unseen in ledger.unseen {
    if not is_wanted(path) { continue }
    for update in unseen.updates {
      names.extend(update.filter(change => change.was is none).map(change => change.name))
    }
  }

  names
}

// Returns each deck and device whose line an unseen update brought to that deck's file, and left
// there.
fn arrivals(ledger: Ledger) -> Set<(Text, Text)> {
  var lines = Set<(Text, Text)>()
  for path, unseen in ledger.unseen {
    deck = decks.deck_of(path) else continue
    for change in unseen.changes() {
      if change.now?.deck != deck {
        _ = lines.swap_remove((deck, change.name))
      } else if change.was?.deck != deck {
        lines.add((deck, change.name))
      }
    }
  }

  lines
}
