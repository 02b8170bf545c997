// Gives an address to each new device whose row says `auto`.
part of survey

// This goes by the deck files as the other decisions leave them. It's still part of the same plan,
// so that each file gets one update.
fn fill_in(take decisions: List<Decision>, sheet: Equipment, network: Decks) -> List<Decision> {
  if not decisions.any(each => each.wants_address()) { return decisions }

  // Their lines are added last. New devices are already in row order.
  decisions.sort_by(each => each.wants_address())
  garbled = (sheet.listing.flaws + network.listing.flaws).flat_map(flaw => flaw.addresses)

  // A removed line that's used again on another deck can leave its old one room for more.
  loop {
    var highest = Decks.parse(plan.deck_files_after(decisions, network)).highest_addresses()
    highest.retain((deck, _) => not network.cut.has(deck))
    filled = give_addresses(decisions, highest, garbled)
    if filled == decisions or not filled.any(each => each.wants_address()) { return filled }
    decisions = filled
  }
}

// A new line for a device that's agreed on or disputed would undo the removal of its old one.
fn Decision.wants_address(self) -> Bool {
  @hold is none and @pair.agreed is none and @pair.disputed.is_empty() and @after.needs_address()
}

fn give_addresses(
  decisions: [Decision],
  take highest: Map<Text, u32>,
  garbled: [Text],
) -> List<Decision> {
  var taken = Set.of(garbled), filled = copy decisions
  for each in decisions { taken.extend(each.addresses_after()) }

  for at, each in decisions {
    if not each.wants_address() { continue }
    row = each.after.in_table else panic("it's the row that says auto")
    next = one_above(highest.get(row.deck) else continue) else continue
    address = device.ipv4_text(next)
    if taken.has(address) { continue }

    taken.add(address)
    highest[row.deck] = next
    filled[at].after = merge.everywhere(Device { ..row, address })
  }

  filled
}

// Nothing is known of subnets, so no address is given that ends in .255 or .0.
fn one_above(highest: u32) -> u32? {
  if highest % 256 < 254 { highest + 1 } else { none }
}

// A held device keeps all of its rows and lines, and any other has one of each at most.
fn Decision.addresses_after(self) -> List<Text> {
  if @hold is not none { return addresses_of(@pair) }
  [@after.in_table, @after.in_decks].filter_map(version => version?.address)
}
