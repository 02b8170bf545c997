// Finds which rows and lines are a known device's, though they have another name.
import ./decks { Decks }
import ./device { Device }
import ./equipment { Equipment }
import ./hints { Hints, Leads }
import ./listing { Entry, Listing }
import ./memory { Memory }
import ./traces { Trace }

// The name of a renamed device's pair, by its new one.
type Owners = Map<Text, Text>

pub data Renames {
  in_table: Owners,
  in_decks: Owners,
  taken: Set<Text>,  // the names that the table has for one device, and the deck files for another
  passed_on: Set<Text>,  // the agreed names that only other devices have now
}

pub fn Renames.find(memory: Memory, given: Hints, sheet: Equipment, network: Decks) -> Renames {
  agreed = Map.of(memory.agreed, was => (was.name, was))
  past = Past { agreed, known: Set.of(agreed.keys() + memory.newcomers), leads: given.leads }
  traced = memory.traces.plus(given.absences)
  var rows = View.of(sheet.listing, traced.in_table)
  var lines = View.of(network.listing, traced.in_decks)

  // If the table has a row for each name, they're two devices, and one took the other's address.
  rows.owners = rows.proposed_renames(past, lines, (was, _) => sheet.spares.has(was))
  lines.owners = lines.proposed_renames(past, rows, (_, now) => sheet.spares.has(now))

  // Two rules then strike out what the sides can't both mean. The second asks whether a renamed
  // device is still on the other side, which the first can change.
  (passed_on, in_doubt) = pass_names_on(edit rows, edit lines, past)
  taken = share_or_take_names(edit rows, edit lines, past, in_doubt, network)
  Renames { in_table: rows.owners, in_decks: lines.owners, taken, passed_on }
}

// What earlier passes tell of both sides.
data Past {
  agreed: Map<Text, Device>,  // by name
  known: Set<Text>,           // those names, and the names of devices that are waiting to be added
  leads: read Leads,
}

// Two agreed devices can't have one name. So if an agreed name is now only another device's, what's
// left of the one that had it is a new device. Returns those names, and apart from them the ones
// whose first device may still be on a garbled or repeated line.
fn pass_names_on(edit rows: View, edit lines: View, past: Past) -> (Set<Text>, Set<Text>) {
  vacated = new_names(rows, lines)
    .filter(name => past.agreed.has(name) and not rows.keeps(name) and not lines.keeps(name))
  in_doubt = Set.of(vacated.filter(name => rows.may_hide(name) or lines.may_hide(name)))
  passed_on = Set.of(vacated).difference(in_doubt)
  rows.owners.retain((_, was) => not passed_on.has(was))
  lines.owners.retain((_, was) => not passed_on.has(was))
  (passed_on, in_doubt)
}

// A name that both sides have is one device's, and so isn't a rename on just one of them, unless
// it's taken. Returns the taken names, which include those `in_doubt` for as long as they are.
fn share_or_take_names(
  edit rows: View,
  edit lines: View,
  past: Past,
  in_doubt: Set<Text>,
  network: Decks,
) -> Set<Text> {
  contested = new_names(rows, lines).filter(name => {
    rows.addresses.has(name)
      and lines.addresses.has(name)
      and rows.owners.get(name) != lines.owners.get(name)
  })

  taken = rows
    .taken_names(contested, past, lines, deck => not network.has_file(deck))
    .union(lines.taken_names(contested, past, rows, _ => false))
    .union(in_doubt)
  shared = Set.of(contested).difference(taken)
  rows.owners.retain((name, _) => not shared.has(name))
  lines.owners.retain((name, _) => not shared.has(name))
  taken
}

fn new_names(rows: View, lines: View) -> List<Text> { rows.owners.keys() + lines.owners.keys() }

// One side, and the renames that have been found there so far.
data View {
  entries: [Entry],
  is_doubtful: Bool,                 // It has a garbled line or a repeated name.
  addresses: Map<Text, List<Text>>,  // by name
  traces: read Map<Text, Trace>,
  owners: Owners = Map(),
}

fn View.of(side: Listing, traces: Map<Text, Trace>) -> View {
  var addresses = Map<Text, List<Text>>()
  for entry in side.entries {
    addresses.get_or_insert(entry.device.name, []).push(entry.device.address)
  }

  // This is `pairing.is_doubtful` as far as it can be known before there are pairs. It leaves out a
  // device that's listed under two names, since the renames that are found here decide that.
  is_doubtful = not side.flaws.is_empty() or addresses.size < side.entries.size
  View { entries: side.entries, is_doubtful, addresses, traces }
}

fn View.has(self, name: Str, address: Str) -> Bool {
  @addresses.get(name) is some(all) and all.has(address)
}

// Whether this side has the name, and not for a renamed device.
fn View.keeps(self, name: Str) -> Bool { @addresses.has(name) and not @owners.has(name) }

fn View.may_hide(self, name: Str) -> Bool { @is_doubtful and not @addresses.has(name) }

fn View.shares_address(self, name: Str, other: View) -> Bool {
  @addresses.get(name) is some(all) and other.has(name, all[0])
}

// Returns the renames that this side shows by itself. A guess from the addresses gives way to what
// the review list has shown, and both give way to a sure lead from an old copy.
fn View.proposed_renames(
  self,
  past: Past,
  other: View,
  are_two_devices: fn(Str, Str) -> Bool,
) -> Owners {
  guessed = @guessed_renames(past).filter((now, was) => not are_two_devices(was, now))
  listed = @listed_renames(past, guessed, other)
  accounted_for = Set.of(listed.values())
  var owners = guessed.filter((_, was) => not accounted_for.has(was))
  for now, was in listed { owners[now] = was }
  for entry in @entries {
    lead = past.leads.get(entry.place) else continue
    name = entry.device.name
    if lead.is_sure or not (owners.has(name) or past.known.has(name)) { owners[name] = lead.name }
  }

  owners
}

// It's a rename when just one name has gone from an address, and just one has appeared there.
fn View.guessed_renames(self, past: Past) -> Owners {
  var gone = Map<Text, List<Text>>(), owners = Owners()
  for name, was in past.agreed {
    if @addresses.has(name) { continue }
    match @traces.get(name) {
      none | some(:renamed(_)) => gone.get_or_insert(was.address, []).push(name)
      some(:waiting(_, address)) => gone.get_or_insert(address, []).push(name)
      some(:absent | :readdressed) => {}
    }
  }

  appeared =
    @entries.filter(entry => @is_new(entry.device, past)).group_by(entry => entry.device.address)

  // An agreed name stays one of two candidates, though the other is a newcomer by the next pass.
  strangers = @entries.filter(entry => not past.agreed.has(entry.device.name))
  crowded = Set.of(strangers.map(entry => entry.device.address))
  for address, candidates in appeared {
    [entry] = candidates else continue
    if past.agreed.has(entry.device.name) and crowded.has(address) { continue }
    [was] = (gone.get(address) else continue) else continue
    if @addresses[entry.device.name].size == 1 { owners[entry.device.name] = was }
  }

  owners
}

// The name of a device that this side lacked is still new here, except at that device's address.
fn View.is_new(self, listed: Device, past: Past) -> Bool {
  not past.known.has(listed.name)
    or (@traces.get(listed.name) == :absent
      and past.agreed.get(listed.name)?.address != listed.address)
}

// A rename that has been listed stands, whatever has been added since.
fn View.listed_renames(self, past: Past, guessed: Owners, other: View) -> Owners {
  guessed_owners = Set.of(guessed.values())
  var standing = Owners()
  for owner, left in @traces {
    was = past.agreed.get(owner) else continue
    match left {
      :renamed(name) => if @has(name, was.address) { standing[name] = owner }
      :waiting(name, address) => {
        // It's followed to a new address too, unless that's the other device's.
        has_moved = @addresses.has(name)
          and not (@addresses.has(owner) or guessed_owners.has(owner) or guessed.has(name))
          and not @shares_address(name, other)
        if @has(name, address) or has_moved { standing[name] = owner }
      }
      :absent | :readdressed => {}
    }
  }

  standing
}

// Returns the `contested` names that this side gave to a device which the other side lists apart,
// or may do on a garbled line or in a lost file, or has removed in a clash.
fn View.taken_names(
  self,
  contested: [Text],
  past: Past,
  other: View,
  is_lost: fn(Str) -> Bool,
) -> Set<Text> {
  renamed_there = Set.of(other.owners.values())
  var taken = Set<Text>()
  for name in contested {
    was = past.agreed.get(@owners.get(name) else continue) else continue
    is_taken = if other.keeps(was.name) {
      true
    } else if renamed_there.has(was.name) {
      @traces.get(was.name) is some(:renamed(_) | :waiting(_, _))
    } else {
      is_removed = other.traces.get(was.name) == :absent
        and not @keeps(was.name)
        and not other.has(name, device.auto)
      (is_removed or other.is_doubtful or is_lost(was.deck)) and not @shares_address(name, other)
    }

    if is_taken { taken.add(name) }
  }

  taken
}
