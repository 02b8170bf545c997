// The terms that the survey's claims use. They speak of what the files say, and not of `Doubts`.
part of survey

pub spec fn keeps_edits(each: Decision) -> Bool {
  merge.keeps_all(each.pair.versions(), each.after)
}

spec fn keeps_auto_off_lines(each: Decision) -> Bool {
  merge.keeps_auto_off_lines(each.pair.versions(), each.after)
}

// Whether a device that's on both sides has its merged name and deck.
spec fn has_all_but_address(before: Versions, after: Versions) -> Bool {
  before.in_table is none
    or before.in_decks is none
    or (duplicates.differs_only_in_address(after.in_table, before.merged().in_table)
      and duplicates.differs_only_in_address(after.in_decks, before.merged().in_decks))
}

pub spec fn is_garbled(address: Str, side: Listing) -> Bool {
  any flaw in side.flaws { flaw.addresses.has(address) }
}

// A decision only changes a device's first row and first line, so any others stay as they are.
spec fn ends_up_with(each: Decision, address: Str) -> Bool {
  duplicates.is_used(each.after, address)
    or (any at in 1..each.pair.rows.size { each.pair.rows[at].device.address == address })
    or any at in 1..each.pair.lines.size { each.pair.lines[at].device.address == address }
}

spec fn is_listed_at(pair: Pair, address: Str) -> Bool {
  (any row in pair.rows { row.device.address == address })
    or any line in pair.lines { line.device.address == address }
}

spec fn is_anothers(address: Str, decisions: [Decision], own: Int) -> Bool {
  any other in 0..decisions.size { other != own and ends_up_with(decisions[other], address) }
}

spec fn is_elsewhere(
  address: Str,
  decisions: [Decision],
  own: Int,
  sheet: Equipment,
  network: Decks,
) -> Bool {
  is_garbled(address, sheet.listing)
    or is_garbled(address, network.listing)
    or is_anothers(address, decisions, own)
}

pub spec fn has_clear_rows(pairs: [Pair], sheet: Equipment) -> Bool {
  sheet.listing.flaws.is_empty() and every pair in pairs { pair.rows.size <= 1 }
}

pub spec fn has_clear_lines(pairs: [Pair], network: Decks) -> Bool {
  network.listing.flaws.is_empty() and every pair in pairs { pair.lines.size <= 1 }
}

spec fn removes_safely(each: Decision, pairs: [Pair], sheet: Equipment, network: Decks) -> Bool {
  pair = each.pair
  before = pair.versions()
  is_gone_from_table =
    pair.agreed is some(was) and before.in_table?.name != was.name and has_clear_rows(pairs, sheet)
  is_gone_from_decks = pair.agreed is some(was)
    and before.in_decks?.name != was.name
    and has_clear_lines(pairs, network)
    and network.has_file(was.deck)
  keeps_row = each.after.in_table?.name == before.in_table?.name
  keeps_line = each.after.in_decks?.name == before.in_decks?.name
  (pair.rows.is_empty() or keeps_row or is_gone_from_decks)
    and (pair.lines.is_empty() or keeps_line or is_gone_from_table)
}

// A new line isn't one that the table has removed. If there's an addressless row for it to fill in,
// there's only one, and the line doesn't replace a deck that was typed there since the row was
// used.
spec fn adds_safely(pair: Pair, sheet: Equipment, memory: Memory) -> Bool {
  if pair.agreed is none and pair.rows.is_empty() and pair.versions().in_decks is some(line) {
    not memory.unsent_removals.has(pair.name)
      and if sheet.spares.get(pair.name) is some(spares) {
        spares.size == 1 and every spare in spares {
          spare.deck == ""
            or spare.deck == line.deck
            or memory.last_decks.get(pair.name) == spare.deck
        }
      } else {
        true
      }
  } else {
    true
  }
}

pub spec fn is_garbled_word(word: Str, side: Listing) -> Bool {
  any flaw in side.flaws { flaw.words.has(word) }
}

spec fn is_mistyped(pair: Pair, sheet: Equipment, network: Decks) -> Bool {
  any name: Text {
    pair.is_called(name)
      and (is_garbled_word(name, sheet.listing) or is_garbled_word(name, network.listing))
  }
}

// Whether a side has no entry for an agreed device, or has renamed it while the other hasn't.
spec fn is_missed(was: Device, side: [Entry], other: [Entry]) -> Bool {
  side.is_empty() or (side[0].device.name != was.name and other.first()?.device.name == was.name)
}

// Whether the deck's file is missing or empty, although a device was in it, now or on an earlier
// pass, whose name no other file had.
pub spec fn is_lost(deck: Str, pairs: [Pair], network: Decks, memory: Memory) -> Bool {
  not network.has_file(deck)
    and (memory.lost_decks.has(deck) or any pair in pairs {
      pair.agreed is some(was) and was.deck == deck and is_missed(was, pair.lines, pair.rows)
    })
}

// Whether `after` gives the device a row or a line in a cut file that has none for it to use.
pub spec fn would_end_cut_line(
  pair: Pair,
  after: Versions,
  sheet: Equipment,
  network: Decks,
  memory: Memory,
) -> Bool {
  (after.in_table is some(row)
      and sheet.is_cut
      and pair.rows.is_empty()
      and not sheet.spares.has(row.name))
    or (after.in_decks is some(line)
      and network.cut.has(line.deck)
      and if pair.lines.is_empty() {
        network.removed_from(line.name, memory.details_of(pair)) != line.deck
      } else {
        pair.lines[0].device.deck != line.deck
      })
}

spec fn is_true_of(
  hold: Hold,
  pair: Pair,
  pairs: [Pair],
  sheet: Equipment,
  network: Decks,
  memory: Memory,
) -> Bool {
  match hold {
    :repeated_name => pair.rows.size > 1 or pair.lines.size > 1
    :name_taken => not pair.taken_names.is_empty()
    :mistyped => is_mistyped(pair, sheet, network)
    :maybe_listed => pair.agreed is some(was)
      and ((is_missed(was, pair.rows, pair.lines) and not has_clear_rows(pairs, sheet))
        or (is_missed(was, pair.lines, pair.rows) and not has_clear_lines(pairs, network)))
    :lost_file(deck) => is_lost(deck, pairs, network, memory)
      and (pair.agreed?.deck == deck or pair.versions().merged().in_decks?.deck == deck)
    :after_cut => would_end_cut_line(pair, pair.versions().merged(), sheet, network, memory)
    :other_deck(spare) => pair.agreed is none
      and pair.rows.is_empty()
      and sheet.spares.get(pair.name) is some(spares)
      and spares.has(spare)
      and spare.deck != ""
      and pair.versions().in_decks is some(line)
      and line.deck != spare.deck
    :several_spares(spares) => pair.agreed is none
      and pair.rows.is_empty()
      and sheet.spares.get(pair.name) == spares
      and spares.size != 1
    :unsent_removal(deck) =>
      pair.agreed is none and pair.rows.is_empty() and memory.unsent_removals.get(pair.name) == deck
  }
}
