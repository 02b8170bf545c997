// What each side had of the devices on the review list. A rename can only be guessed from names and
// addresses, so without this a later pass could guess differently, and take one device for another.
import json { Json }
import ./merge { Side }
import ./survey { Decision }

pub type Trace =
  | absent               // This side lacks the device.
  | readdressed          // The other side lacks it, and here it has left its agreed address.
  | renamed(name: Text)  // It has another name here, at its agreed address.

// By the name of the device's pair.
pub data Traces { in_table: Map<Text, Trace> = Map(), in_decks: Map<Text, Trace> = Map() }
pub Traces is Json

// Returns the traces that these decisions leave for the next pass.
pub fn Traces.after(self, decisions: [Decision]) -> Traces {
  var next = Traces {}
  for each in decisions {
    if each.hold is none and each.after.in_table == each.after.in_decks { continue }
    if @trace_of(each, :table) is some(left) { next.in_table[each.next_name()] = left }
    if @trace_of(each, :decks) is some(left) { next.in_decks[each.next_name()] = left }
  }

  next
}

// A trace begins with a clash, and outlasts any hold that keeps the clash off the list.
fn Traces.trace_of(self, each: Decision, side: Side) -> Trace? {
  was = try each.after.agreed
  earlier = (if side is :table { @in_table } else { @in_decks }).get(each.pair.name)
  entries = if side is :table { each.pair.rows } else { each.pair.lines }
  if entries.size > 1 {
    return if earlier is some(:absent) { none } else { earlier }
  }

  now = each.after.on(side) else {
    if each.hold is not none and earlier is not none { return earlier }
    return if has_clash(each) { :absent } else { none }
  }

  if now.address != was.address {
    is_removed = each.after.on(side.other()) is none and @trace_of(each, side.other()) == :absent
    return if is_removed { :readdressed } else { none }
  }

  is_listed = has_clash(each) or earlier is some(:renamed(_))
  if now.name != was.name and is_listed { :renamed(now.name) } else { none }
}

// Whether the review list will show a clash over this agreed device.
fn has_clash(each: Decision) -> Bool {
  merged = each.after.merged()
  not each.after.disputed.is_empty() or (each.hold is none and merged.in_table != merged.in_decks)
}
