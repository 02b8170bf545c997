// Gives an address to each new device whose row says `auto`.
part of survey

// This goes by the deck files as the other decisions leave them. It's still part of the same plan,
// so that each file gets one update.
fn fill_in(
  take decisions: List<Decision>,
  sheet: Equipment,
  network: Decks,
  memory: Memory,
) -> List<Decision> {
  if not decisions.any(each => each.wants_address()) { return decisions }

  // Their lines are added last. New devices are already in row order.
  decisions.sort_by(each => each.wants_address())
  fill_in_order(decisions, sheet, network, memory)
}

fn fill_in_order(
  decisions: [Decision],
  sheet: Equipment,
  network: Decks,
  memory: Memory,
) -> List<Decision> {
  claim if succeeds { result.size == decisions.size }

  // Only a new row with no line is filled in, with an address that's on no other row or line, even
  // a garbled one.
  claim if succeeds {
    every i in 0..decisions.size {
      result[i] == decisions[i]
        or (is_filled_in(decisions[i], result[i])
          and result[i].after.in_decks is some(line)
          and not is_elsewhere(line.address, result, i, sheet, network))
    }
  }

  garbled = (sheet.listing.flaws + network.listing.flaws).flat_map(flaw => flaw.addresses)
  var so_far = copy decisions

  // A removed line that's used again on another deck can leave its old one room for more.
  loop {
    invariant every i in 0..decisions.size {
      so_far[i] == decisions[i]
        or (is_filled_in(decisions[i], so_far[i]) and has_free_address(so_far, i, garbled))
    }

    var highest = Decks.parse(plan.deck_files_after(so_far, network, memory)).highest_addresses()
    highest.retain((deck, _) => not network.cut.has(deck))
    filled = give_addresses(so_far, highest, garbled)
    if filled == so_far or not filled.any(each => each.wants_address()) { return filled }
    so_far = filled
  }
}

// A new line for a device that's agreed on or disputed would undo the removal of its old one.
fn Decision.wants_address(self) -> Bool {
  @hold is none and @pair.agreed is none and @pair.disputed.is_empty() and @after.needs_address()
}

fn give_addresses(
  decisions: [Decision],
  take highest: Map<Text, u32>,
  garbled: [Text],
) -> List<Decision> {
  claim result.size == decisions.size
  claim every i in 0..decisions.size {
    result[i] == decisions[i]
      or (is_filled_in(decisions[i], result[i]) and has_free_address(result, i, garbled))
  }

  var taken = addresses_after(decisions), filled = copy decisions
  taken.extend(garbled)
  for at, each in decisions {
    invariant every address in garbled { taken.has(address) }
    invariant every i in 0..filled.size {
      every address: Text {
        if ends_up_with(filled[i], address) { taken.has(address) }
      }
    }

    invariant every i in 0..filled.size {
      filled[i] == decisions[i]
        or (i < at
          and is_filled_in(decisions[i], filled[i])
          and has_free_address(filled, i, garbled))
    }

    if not each.wants_address() { continue }
    row = each.after.in_table else panic("it's the row that says auto")
    next = one_above(highest.get(row.deck) else continue) else continue
    address = device.ipv4_text(next)
    if taken.has(address) { continue }

    taken.add(address)
    highest[row.deck] = next
    filled[at].after = merge.everywhere(Device { ..row, address })
  }

  filled
}

// Nothing is known of subnets, so no address is given that ends in .255 or .0.
fn one_above(highest: u32) -> u32? {
  claim (result is none) == (highest % 256 == 254 or highest % 256 == 255)
  claim if result is some(next) { next == highest + 1 and next / 256 == highest / 256 }

  if highest % 256 < 254 { highest + 1 } else { none }
}

fn addresses_after(decisions: [Decision]) -> Set<Text> {
  claim every each in decisions {
    every address: Text {
      if ends_up_with(each, address) { result.has(address) }
    }
  }

  var used = Set<Text>()
  for each in decisions {
    if each.after.in_table is some(row) { used.add(row.address) }
    if each.after.in_decks is some(line) { used.add(line.address) }

    // A device with a repeated name keeps all of its rows and lines.
    if each.pair.rows.size > 1 or each.pair.lines.size > 1 { used.extend(addresses_of(each.pair)) }
  }

  used
}

// Whether a new device, whose row says `auto`, now has the same name and deck on both sides.
spec fn is_filled_in(before: Decision, after: Decision) -> Bool {
  before.hold is none
    and before.pair.agreed is none
    and before.pair.disputed.is_empty()
    and before.after.in_decks is none
    and before.after.in_table is some(row)
    and row.address == device.auto
    and after.after.in_decks is some(line)
    and after
      == Decision { ..before, after: merge.everywhere(Device { ..row, address: line.address }) }
}

spec fn has_free_address(decisions: [Decision], own: Int, garbled: [Text]) -> Bool {
  0 <= own < decisions.size
    and decisions[own].after.in_decks is some(line)
    and not garbled.has(line.address)
    and not is_anothers(line.address, decisions, own)
}
