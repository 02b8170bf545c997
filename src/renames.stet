// Finds which rows and lines are a known device's, though they have another name.
import ./decks { Decks }
import ./device { Device }
import ./equipment { Equipment }
import ./hints { Hints, Leads }
import ./listing { Entry, Listing }
import ./memory { Memory }
import ./traces { Trace }

// The name of a renamed device's pair, by its new one.
type Owners = Map<Text, Text>

pub data Renames {
  in_table: Owners,
  in_decks: Owners,
  taken: Set<Text>,  // the names that the table has for one device, and the deck files for another
  passed_on: Set<Text>,  // the agreed names that only other devices have now
}

pub fn Renames.find(memory: Memory, given: Hints, sheet: Equipment, network: Decks) -> Renames {
  by_name = Map.of(memory.agreed, was => (was.name, was))
  traced = memory.traces.plus(given.absences)
  var rows = View.of(sheet.listing, traced.in_table)
  var lines = View.of(network.listing, traced.in_decks)
  known = Set.of(by_name.keys() + memory.newcomers)
  rows.guess_renames(by_name, known)
  lines.guess_renames(by_name, known)

  // If the table has a row for each name, they're two devices, and one took the other's address.
  rows.owners.retain((_, was) => not sheet.spares.has(was))
  lines.owners.retain((now, _) => not sheet.spares.has(now))
  rows.follow_traces(by_name, lines)
  lines.follow_traces(by_name, rows)
  rows.follow_leads(given.leads, known)
  lines.follow_leads(given.leads, known)

  // Two agreed devices can't have one name, so what's left of the one that had it is a new device.
  // The name is only taken for now if that one may still be on a garbled or repeated line.
  var passed_on = Set.of(rows.owners.keys() + lines.owners.keys())
  passed_on.retain(name => by_name.has(name) and not rows.keeps(name) and not lines.keeps(name))
  in_doubt = Set.of(passed_on.keys().filter(name => rows.may_hide(name) or lines.may_hide(name)))
  passed_on = passed_on.difference(in_doubt)
  rows.owners.retain((_, was) => not passed_on.has(was))
  lines.owners.retain((_, was) => not passed_on.has(was))

  // A name that both sides have is one device's, unless a rename to it has left the other side with
  // both devices.
  var contested = Set.of(rows.owners.keys() + lines.owners.keys())
  contested.retain(name => {
    rows.addresses.has(name)
      and lines.addresses.has(name)
      and rows.owners.get(name) != lines.owners.get(name)
  })

  taken = rows
    .taken_names(contested, by_name, lines, deck => not network.has_file(deck))
    .union(lines.taken_names(contested, by_name, rows, _ => false))
    .union(in_doubt)
  rows.owners.retain((name, _) => taken.has(name) or not contested.has(name))
  lines.owners.retain((name, _) => taken.has(name) or not contested.has(name))
  Renames { in_table: rows.owners, in_decks: lines.owners, taken, passed_on }
}

// One side, and the renames that have been found there so far.
data View {
  entries: [Entry],
  is_doubtful: Bool,                 // It has a garbled line or a repeated name.
  addresses: Map<Text, List<Text>>,  // by name
  traces: read Map<Text, Trace>,
  owners: Owners = Map(),
}

fn View.of(side: Listing, traces: Map<Text, Trace>) -> View {
  var addresses = Map<Text, List<Text>>()
  for entry in side.entries {
    addresses.get_or_insert(entry.device.name, []).push(entry.device.address)
  }

  // This is `pairing.is_doubtful` as far as it can be known before there are pairs. It leaves out a
  // device that's listed under two names, since the renames that are found here decide that.
  is_doubtful = not side.flaws.is_empty() or addresses.size < side.entries.size
  View { entries: side.entries, is_doubtful, addresses, traces }
}

fn View.has(self, name: Str, address: Str) -> Bool {
  @addresses.get(name) is some(all) and all.has(address)
}

// Whether this side has the name, and not for a renamed device.
fn View.keeps(self, name: Str) -> Bool { @addresses.has(name) and not @owners.has(name) }

fn View.may_hide(self, name: Str) -> Bool { @is_doubtful and not @addresses.has(name) }

fn View.shares_address(self, name: Str, other: View) -> Bool {
  @addresses.get(name) is some(all) and other.has(name, all[0])
}

// It's a rename when just one name has gone from an address, and just one has appeared there.
fn View.guess_renames(edit self, agreed: Map<Text, Device>, known: Set<Text>) {
  var gone = Map<Text, List<Text>>()
  for name, was in agreed {
    if @addresses.has(name) { continue }
    match @traces.get(name) {
      none | some(:renamed(_)) => gone.get_or_insert(was.address, []).push(name)
      some(:waiting(_, address)) => gone.get_or_insert(address, []).push(name)
      some(:absent | :readdressed) => {}
    }
  }

  appeared = @entries
    .filter(entry => @is_new(entry.device, agreed, known))
    .group_by(entry => entry.device.address)

  // An agreed name stays one of two candidates, though the other is a newcomer by the next pass.
  strangers = @entries.filter(entry => not agreed.has(entry.device.name))
  crowded = Set.of(strangers.map(entry => entry.device.address))
  for address, candidates in appeared {
    [entry] = candidates else continue
    if agreed.has(entry.device.name) and crowded.has(address) { continue }
    [was] = (gone.get(address) else continue) else continue
    if @addresses[entry.device.name].size == 1 { @owners[entry.device.name] = was }
  }
}

// The name of a device that this side lacked is still new here, except at that device's address.
fn View.is_new(self, listed: Device, agreed: Map<Text, Device>, known: Set<Text>) -> Bool {
  not known.has(listed.name)
    or (@traces.get(listed.name) == :absent and agreed.get(listed.name)?.address != listed.address)
}

// A rename that has been listed stands, whatever has been added since.
fn View.follow_traces(edit self, agreed: Map<Text, Device>, other: View) {
  guessed = Set.of(@owners.values())
  var standing = Owners()
  for owner, left in @traces {
    was = agreed.get(owner) else continue
    match left {
      :renamed(name) => if @has(name, was.address) { standing[name] = owner }
      :waiting(name, address) => {
        // It's followed to a new address too, unless that's the other device's.
        has_moved = @addresses.has(name)
          and not (@addresses.has(owner) or guessed.has(owner) or @owners.has(name))
          and not @shares_address(name, other)
        if @has(name, address) or has_moved { standing[name] = owner }
      }
      :absent | :readdressed => {}
    }
  }

  found = Set.of(standing.values())
  @owners.retain((_, owner) => not found.has(owner))
  for name, owner in standing { @owners[name] = owner }
}

fn View.follow_leads(edit self, leads: Leads, known: Set<Text>) {
  for entry in @entries {
    lead = leads.get(entry.place) else continue
    name = entry.device.name
    if lead.is_sure or not (@owners.has(name) or known.has(name)) { @owners[name] = lead.name }
  }
}

// Returns the `contested` names that this side gave to a device which the other side lists apart,
// or may do on a garbled line or in a lost file, or has removed in a clash.
fn View.taken_names(
  self,
  contested: Set<Text>,
  agreed: Map<Text, Device>,
  other: View,
  is_lost: fn(Str) -> Bool,
) -> Set<Text> {
  renamed_there = Set.of(other.owners.values())
  var taken = Set<Text>()
  for name in contested {
    was = agreed.get(@owners.get(name) else continue) else continue
    is_taken = if other.keeps(was.name) {
      true
    } else if renamed_there.has(was.name) {
      @traces.get(was.name) is some(:renamed(_) | :waiting(_, _))
    } else {
      is_removed = other.traces.get(was.name) == :absent
        and not @keeps(was.name)
        and not other.has(name, device.auto)
      (is_removed or other.is_doubtful or is_lost(was.deck)) and not @shares_address(name, other)
    }

    if is_taken { taken.add(name) }
  }

  taken
}
