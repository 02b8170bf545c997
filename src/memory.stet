// All that's remembered from one pass to the next, and how each pass brings it up to date.
import json { Json }
import ./decks { Decks, Details }
import ./device { Device }
import ./old_copies { Ledger }
import ./pairing { Pair }
import ./survey { Decision }
import ./traces { Traces }

pub data Memory {
  agreed: List<Device> = [],

  // The names of new devices that are held back. One isn't taken for a rename later, when the
  // device whose address it wanted is removed.
  newcomers: List<Text> = [],

  // The deck that each spare row's device was on when it left the network, by name. It tells a line
  // that was cut, saved and then pasted elsewhere from one that contradicts the electrician.
  last_decks: Map<Text, Text> = Map(),

  // The deck of each device that left the table while that deck's file was lost, by name. If its
  // line turns up again, it isn't a new device.
  unsent_removals: Map<Text, Text> = Map(),

  // The decks that such devices were on, until their files are back.
  lost_decks: List<Text> = [],

  // The updates that nobody is known to have seen, and the clashes with saves that lacked one.
  ledger: Ledger = Ledger {},

  // The details of each line that an unseen update wrote, or that has gone missing since.
  details: Details = Map(),

  traces: Traces = Traces {},
}

pub Memory is Json

// Returns the aliases and the comment that are remembered of this device's line, if any are.
pub fn Memory.details_of(self, pair: Pair) -> [u8] { @details.get(pair.name) else [] }

// Returns what to remember once these decisions have been carried out. `spares` are the names of
// the addressless rows.
pub fn Memory.after(
  self,
  decisions: [Decision],
  spares: Set<Text>,
  network: Decks,
  take ledger: Ledger,
) -> Memory {
  var last_decks = copy @last_decks
  last_decks.retain((name, _) => spares.has(name))
  for each in decisions {
    name = each.pair.name
    if each.after.agreed is some(now) {
      _ = last_decks.swap_remove(now.name)
    } else if each.pair.agreed is some(was)
        and (spares.has(name) or not each.pair.rows.is_empty()) {
      last_decks[name] = was.deck
    }
  }

  agreed = decisions.filter_map(each => each.after.agreed).sorted_by(each => each.name[..])
  newcomers = decisions
    .filter(each => each.pair.agreed is none and each.after.agreed is none)
    .filter(each => each.after.in_table is not none or each.after.in_decks is not none)
    .map(each => each.next_name())
  var next = Memory {
    ..self,
    agreed,
    newcomers: Set.of(newcomers + @taken_for_others(decisions)).keys().sorted(),
    last_decks,
    ledger,
    traces: @traces.after(decisions),
  }

  var renames = Map<Text, Text>()
  for each in decisions {
    if each.next_name() != each.pair.name { renames[each.pair.name] = each.next_name() }
  }

  next.ledger.follow(renames)
  next.drop_lost_clashes(decisions, network)
  next.track_unsent_removals(decisions, network)
  next
}

// A newcomer whose name an old copy has brought back is paired with that device, but is still no
// other's new name.
fn Memory.taken_for_others(self, decisions: [Decision]) -> List<Text> {
  if @newcomers.is_empty() { return [] }
  var names = Set<Text>()
  for each in decisions {
    if each.pair.disputed.is_empty() { continue }
    names.extend(
      each.pair.entries().map(entry => entry.device.name).filter(name => name != each.next_name())
    )
  }

  @newcomers.filter(name => names.has(name))
}

// A clash over a line that has gone with its whole file ends if that file is started afresh.
fn Memory.drop_lost_clashes(edit self, decisions: [Decision], network: Decks) {
  if @ledger.clashes.is_empty() { return }
  known =
    decisions.filter(each => each.after.agreed is not none or not each.pair.entries().is_empty())
  names = Set.of(known.map(each => each.next_name()))
  used = used_decks(decisions)
  @ledger.clashes.retain((name, clash) => {
    deck = decks.deck_of(clash.file) else return true
    names.has(name) or network.has_file(deck) or not used.has(deck)
  })
}

// Returns the decks that have a device once the decisions are carried out.
fn used_decks(decisions: [Decision]) -> Set<Text> {
  Set.of(decisions.filter_map(each => each.after.in_decks?.deck))
}

fn Memory.track_unsent_removals(edit self, decisions: [Decision], network: Decks) {
  @lost_decks.retain(deck => not network.has_file(deck))
  for each in decisions {
    was = each.pair.agreed else continue
    if each.after.agreed is none and each.pair.lines.is_empty() and not network.has_file(was.deck) {
      @unsent_removals[was.name] = was.deck
      @lost_decks.push_unique(was.deck)
    }
  }

  if @unsent_removals.is_empty() { return }

  // One is forgotten once the sides agree on the device, or its file is back and clearly lacks it.
  agreed_names = Set.of(@agreed.map(each => each.name))
  line_names = Set.of(network.listing.entries.map(line => line.device.name))
  used = used_decks(decisions)
  @unsent_removals.retain((name, deck) => {
    is_back = network.has_file(deck) or used.has(deck)
    is_gone = is_back and network.listing.flaws.is_empty() and not line_names.has(name)
    not is_gone and not agreed_names.has(name)
  })
}

// Forgets each device that the two differ on. A device that isn't remembered can be added to a
// side, but never changed or removed.
pub fn Memory.shared_with(self, other: Memory) -> Memory {
  claim every one: Device {
    result.agreed.has(one) == (@agreed.has(one) and other.agreed.has(one))
  }

  others = Set.of(other.agreed)
  Memory { ..self, agreed: @agreed.filter(each => others.has(each)) }
}
