// What each side had of the devices on the review list. A rename can only be guessed from names and
// addresses, so without this a later pass could guess differently, and take one device for another.
import json { Json }
import ./device { Device }
import ./merge { Side }
import ./survey { Decision }

pub type Trace =
  | absent  // This side lacks the device, so no new name here is a rename of it.
  | readdressed  // The other side lacks it, and here it has left its agreed address.
  | renamed(name: Text)  // It has another name here, at its agreed address.
  | waiting(name: Text, address: Text)  // It was renamed here, to a name that was taken.

// By the name of the device's pair.
pub data Traces { in_table: Map<Text, Trace> = Map(), in_decks: Map<Text, Trace> = Map() }
pub Traces is Json

// Returns the agreed devices whose rows have been listed under another name, with that name.
pub fn Traces.renamed_rows(self, agreed: [Device]) -> List<Device> {
  agreed.filter_map(was => match try @in_table.get(was.name) {
    :renamed(name) | :waiting(name, _) => Device { ..was, name }
    :absent | :readdressed => none
  })
}

// Adds each of `more` whose device has no trace on that side yet.
pub fn Traces.plus(take self, more: Traces) -> Traces {
  for name, left in more.in_table { _ = @in_table.get_or_insert(name, left) }
  for name, left in more.in_decks { _ = @in_decks.get_or_insert(name, left) }
  self
}

// Returns the traces that these decisions leave for the next pass.
pub fn Traces.after(self, decisions: [Decision]) -> Traces {
  earlier = Traces {
    in_table: still_true(@in_table, decisions, :table),
    in_decks: still_true(@in_decks, decisions, :decks),
  }

  var next = Traces {}
  for each in decisions {
    if each.hold is none and each.after.in_table == each.after.in_decks { continue }
    if earlier.trace_of(each, :table) is some(left) { next.in_table[each.next_name()] = left }
    if earlier.trace_of(each, :decks) is some(left) { next.in_decks[each.next_name()] = left }
  }

  next
}

// While a renamed device's row or line can't be read, another device may get its name on that side.
fn still_true(traces: Map<Text, Trace>, decisions: [Decision], side: Side) -> Map<Text, Trace> {
  if traces.is_empty() { return Map() }
  owners =
    Map.of_pairs(decisions.filter_map(each => ((try each.after.on(side)).name, each.pair.name)))
  present = Set.of(owners.values())
  traces.filter((owner, left) => match left {
    :renamed(name) | :waiting(name, _) => present.has(owner) or not owners.has(name)
    :absent | :readdressed => true
  })
}

// An agreed device's trace begins with a clash or a taken name, and outlasts any other hold. `self`
// has the earlier ones.
fn Traces.trace_of(self, each: Decision, side: Side) -> Trace? {
  match (each.after.agreed, each.after.on(side)) {
    // A new device that waits on the other side.
    (none, none) => if each.after.on(side.other()) is none { none } else { :absent }
    (none, some(_)) => none
    (some(_), none) => @removal(each, side)
    (some(_), some(_)) if each.pair.on(side).size > 1 => @while_repeated(each, side)

    // A waiting rename comes first, as it's the only one that's followed to a new address.
    (some(was), some(now)) => @waiting_rename(each, side, was, now)
      else if now.address == was.address {
        @listed_rename(each, side, was, now)
      } else {
        @left_address(each, side)
      }
  }
}

fn Traces.earlier(self, each: Decision, side: Side) -> Trace? {
  (if side is :table { @in_table } else { @in_decks }).get(each.pair.name)
}

// Once a removal has been listed, a new name at that address is a new device. A hold that takes the
// clash off the list for a while changes nothing.
fn Traces.removal(self, each: Decision, side: Side) -> Trace? {
  if hides_clash(each) and @earlier(each, side) is some(left) { return left }
  if has_clash(each) { :absent } else { none }
}

// The side that still has such a device can't rename it at an address that it has left, either.
fn Traces.left_address(self, each: Decision, side: Side) -> Trace? {
  is_removed = each.after.on(side.other()) is none and @removal(each, side.other()) == :absent
  if is_removed { :readdressed } else { none }
}

// Several rows or lines say nothing new of a device, except that it isn't absent.
fn Traces.while_repeated(self, each: Decision, side: Side) -> Trace? {
  left = try @earlier(each, side)
  if left is :absent { none } else { left }
}

// A rename to a taken name is still one when that name is freed.
fn Traces.waiting_rename(self, each: Decision, side: Side, was: Device, now: Device) -> Trace? {
  is_waiting = each.pair.taken_names.has(now.name) or @earlier(each, side) is some(:waiting(_, _))
  if now.name == was.name or not is_waiting { return none }
  :waiting(now.name, if now.is_auto() { was.address } else { now.address })
}

// A rename that a clash has shown is still one when a device is added beside it.
fn Traces.listed_rename(self, each: Decision, side: Side, was: Device, now: Device) -> Trace? {
  if now.name == was.name { return none }
  if has_clash(each) or @earlier(each, side) is some(:renamed(_)) {
    :renamed(now.name)
  } else {
    none
  }
}

// Whether the review list will show a clash over this agreed device.
fn has_clash(each: Decision) -> Bool {
  if each.after.in_table is none and each.after.in_decks is none { return false }
  merged = each.after.merged()
  not each.after.disputed.is_empty()
    or (not hides_clash(each) and merged.in_table != merged.in_decks)
}

fn hides_clash(each: Decision) -> Bool { each.hold is some(hold) and hold is not :name_taken }
