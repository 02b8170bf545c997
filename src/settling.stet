// Decides what becomes of each device when some clashes are settled for one side.
part of survey

// The first reason that applies is the one that's given.
pub table Refusal | reason: Str {
  no_clash        | "no clash is listed"
  changed         | "it has changed since the review list"
  needs_mending   | "something else must be mended first"
  address_taken   | "its address is taken"
}

// Settles each wanted device that can be, and says for each why it can't. This survey has to be
// one that called for no edit, and left the memory as it was. `files` are those that it read.
pub fn Survey.settled(self, wanted: [Bool], kept: Side, files: Files) -> (Survey, List<Refusal?>) {
  require wanted.size == @decisions.size
  claim result.0.decisions.size == wanted.size
  claim every i in 0..wanted.size {
    result.0.decisions[i].pair == @decisions[i].pair
      and (wanted[i] or keeps_edits(result.0.decisions[i]))
  }

  (decisions, refusals) = decide_settling(self, wanted, kept)
  var settled = List<Pair>(), ledger = copy @memory.ledger
  for at, each in decisions {
    if wanted[at] and refusals[at] is none { settled.push(each.pair) }
  }

  disputes.end_clashes(edit ledger, settled, kept, files, @equipment, @decks)
  memory = @memory.after(decisions, Set.of(@equipment.spares.keys()), @decks, ledger)
  (Survey { equipment: @equipment, decks: @decks, decisions, memory }, refusals)
}

fn decide_settling(found: Survey, wanted: [Bool], kept: Side) -> (List<Decision>, List<Refusal?>) {
  require wanted.size == found.decisions.size
  claim result.0.size == wanted.size and result.1.size == wanted.size
  claim every i in 0..wanted.size { result.0[i].pair == found.decisions[i].pair }

  // No edit is overridden on a device that wasn't wanted, or that's refused.
  claim every i in 0..wanted.size {
    (wanted[i] and result.1[i] is none) or keeps_edits(result.0[i])
  }

  // Any other gets the kept side's values, and only loses a name that's certain to have gone.
  claim every i in 0..wanted.size {
    if wanted[i] and result.1[i] is none { is_settled(found.decisions[i], kept, result.0[i].after) }
  }

  claim every i in 0..wanted.size {
    if wanted[i] and result.1[i] is none {
      drops_name_safely(found.decisions[i].pair.versions(), result.0[i].after, found)
    }
  }

  // Keeping a row that says `auto` doesn't change its line's address either.
  claim every i in 0..wanted.size { keeps_auto_off_lines(result.0[i]) }

  // An address that's written to either side is on no other row or line, even a garbled one.
  claim every i in 0..wanted.size {
    every address: Text {
      if duplicates.is_written(result.0[i].pair.versions(), result.0[i].after, address) {
        not is_elsewhere(address, result.0, i, found.equipment, found.decks)
      }
    }
  }

  before = found.decisions
  doubts = Doubts.of(found.equipment, found.decks, before.map(each => each.pair), found.memory)
  var refusals = List.filled_by(before.size, i => {
    if wanted[i] and needs_mending(before[i], kept, found, doubts) {
      Refusal.needs_mending
    } else {
      none
    }
  })

  // A device that's refused keeps both of its addresses, so the rest are merged again around it.
  loop {
    invariant refusals.size == before.size
    invariant every i in 0..before.size {
      if wanted[i] and refusals[i] is none {
        drops_name_safely(before[i].pair.versions(), goal_of(before[i], kept), found)
      }
    }

    settles = List.filled_by(before.size, i => wanted[i] and refusals[i] is none)
    after = merge_settling(before, settles, kept, doubts.flawed_addresses)
    next = List.filled_by(before.size, i => {
      if settles[i] and lacks_address(before[i], kept, after[i].after) {
        Refusal.address_taken
      } else {
        refusals[i]
      }
    })

    if next == refusals { return (after, refusals) }
    refusals = next
  }
}

// All are merged at once, so that they can trade addresses, and take one that's freed.
fn merge_settling(
  before: [Decision],
  settles: [Bool],
  kept: Side,
  garbled: [Text],
) -> List<Decision> {
  require settles.size == before.size
  require every i in 0..before.size {
    (before[i].hold is not none and not settles[i])
      or (before[i].pair.rows.size <= 1 and before[i].pair.lines.size <= 1)
  }

  pairs = List.filled_by(before.size, i => if settles[i] {
    as_edit(before[i], kept)
  } else {
    before[i].pair
  })

  holds = List.filled_by(before.size, i => if settles[i] { none } else { before[i].hold })
  merged = merge_around(pairs, holds, garbled)
  List.filled_by(before.size, i => Decision { ..merged[i], pair: before[i].pair })
}

// Returns the pair as it would be if the settlement were an edit that only has to go across.
fn as_edit(clash: Decision, kept: Side) -> Pair {
  pair = clash.pair

  // The line is still new to the table, but on its row's deck. One that an old copy brought back
  // isn't new, and is removed again.
  if kept is :table and clash.hold is some(:other_deck(spare)) and pair.disputed.is_empty() {
    lines =
      pair.lines.map(line => Entry { ..line, device: Device { ..line.device, deck: spare.deck } })
    return Pair { ..pair, lines }
  }

  Pair { ..pair, agreed: pair.versions().keeping(kept).agreed, disputed: [] }
}

fn goal_of(clash: Decision, kept: Side) -> Versions { as_edit(clash, kept).versions().merged() }

// Whether the settlement's own address had to wait. One that's no part of the clash may go on
// waiting.
fn lacks_address(clash: Decision, kept: Side, after: Versions) -> Bool {
  unsettled = clash.pair.versions().merged()
  is_only_waiting = not clash.pair.rows.is_empty()
    and not clash.pair.lines.is_empty()
    and unsettled.in_table?.address == unsettled.in_decks?.address
  not is_only_waiting and after != goal_of(clash, kept)
}

// Whether the same edit would be held back, had it come from the kept side.
fn needs_mending(clash: Decision, kept: Side, found: Survey, doubts: Doubts) -> Bool {
  proved require doubts.has_doubtful_rows or found.equipment.listing.flaws.is_empty()
  proved require doubts.has_doubtful_lines or found.decks.listing.flaws.is_empty()
  claim result or drops_name_safely(clash.pair.versions(), goal_of(clash, kept), found)

  if clash.hold is some(:repeated_name | :mistyped | :lost_file(_)) { return true }
  if not clash.pair.taken_names.is_empty() { return true }
  (before, goal) = (clash.pair.versions(), goal_of(clash, kept))
  if holds.adds_after_cut(clash.pair, goal, found.equipment, found.decks, found.memory) {
    return true
  }

  // An addressless row's deck can be any text.
  if goal.in_decks is some(line)
      and (doubts.lost_decks.has(line.deck) or device.parse_deck(line.deck) is none) {
    return true
  }

  // A name is only taken off a side if it's certain not to be on the other.
  if before.in_decks is some(line)
      and goal.in_decks?.name != line.name
      and doubts.has_doubtful_rows {
    return true
  }

  row = before.in_table
    else return goal.in_table is some(added) and not can_add_row(clash, added, found)
  goal.in_table?.name != row.name
    and (doubts.has_doubtful_lines
      or doubts.lost_decks.has(row.deck)
      or not found.decks.has_file(before.agreed?.deck else row.deck))
}

// It has to be clear which addressless row is meant. Nor may that row have been given another deck,
// unless that's the clash, since the review list doesn't show it.
fn can_add_row(clash: Decision, added: Device, found: Survey) -> Bool {
  pair = clash.pair
  spares = found.equipment.spares_for(added.name, pair.agreed?.name) else return true
  [spare] = spares else return false
  spare.deck == ""
    or spare.deck == added.deck
    or spare.deck == (pair.agreed?.deck else found.memory.last_decks.get(pair.name))
    or clash.hold is some(:other_deck(_))
    or (pair.agreed is not none and pair.disputed.has(:deck))
}

// Whether the kept side has its way in all that the two clash on.
spec fn is_settled(clash: Decision, kept: Side, after: Versions) -> Bool {
  before = clash.pair.versions()
  if kept is :table and clash.hold is some(:other_deck(spare)) and clash.pair.disputed.is_empty() {
    // The survey only holds a new line for this reason.
    if before.agreed is none and before.in_table is none and before.in_decks is some(line) {
      after.in_table == Device { ..line, deck: spare.deck } and after.in_decks == after.in_table
    } else {
      true
    }
  } else if kept is :table and before.needs_address() {
    // It's left as a new device, which the next round fills in.
    after == Versions { agreed: none, in_table: before.in_table, in_decks: none }
  } else if before.in_table is none or before.in_decks is none {
    after.in_table == before.on(kept) and after.in_decks == before.on(kept)
  } else {
    every field: Field {
      before.merged().in_table?.get(field) == before.merged().in_decks?.get(field)
        or (after.in_table?.get(field) == before.on(kept)?.get(field)
          and after.in_decks?.get(field) == before.on(kept)?.get(field))
    }
  }
}

// A name only leaves a side if the other has no garbled line that could be meant for it.
spec fn drops_name_safely(before: Versions, after: Versions, found: Survey) -> Bool {
  keeps_row = before.in_table is none or after.in_table?.name == before.in_table?.name
  keeps_line = before.in_decks is none or after.in_decks?.name == before.in_decks?.name
  has_file = (before.agreed else before.in_table) is some(was) and found.decks.has_file(was.deck)
  (keeps_row or (found.decks.listing.flaws.is_empty() and has_file))
    and (keeps_line or found.equipment.listing.flaws.is_empty())
}
