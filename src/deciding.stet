// Merges every device that isn't held.
part of survey

fn decide(pairs: [Pair], sheet: Equipment, network: Decks, memory: Memory) -> List<Decision> {
  // There's one decision for each device.
  claim result.size == pairs.size
  claim every i in 0..pairs.size { result[i].pair == pairs[i] }

  // Nobody's edit is overwritten or removed, and nor is a disputed value.
  claim every each in result { keeps_edits(each) }

  // `auto` never changes the address on a line that's in use, and is never written to one.
  claim every each in result { keeps_auto_off_lines(each) }

  // An address that's written to either side is on no other row or line, even a garbled one.
  claim every i in 0..result.size {
    every address: Text {
      if duplicates.is_written(result[i].pair.versions(), result[i].after, address) {
        not is_elsewhere(address, result, i, sheet, network)
      }
    }
  }

  // A name is only taken off a side, by a removal or a rename, if it's certain to have gone from
  // the other.
  claim every each in result { removes_safely(each, pairs, sheet, network) }

  // No line is written to a lost file, which would make it look emptied on purpose.
  claim every each in result {
    if each.after.in_decks is some(line) and each.pair.versions().in_decks != line {
      not is_lost(line.deck, pairs, network, memory)
    }
  }

  // Nothing is added after a line that may be cut short, which would make it look whole.
  claim every each in result {
    if sheet.is_cut and each.after.in_table is some(row) {
      not each.pair.rows.is_empty() or sheet.spares.has(row.name)
    }
  }

  claim every each in result {
    if each.after.in_decks is some(line) and network.cut.has(line.deck) {
      each.pair.versions().in_decks?.deck == line.deck
        or (each.pair.lines.is_empty()
          and network.removed_from(line.name, memory.details_of(each.pair)) == line.deck)
    }
  }

  // A device with a repeated or a taken name, or a garbled line, is left as it is.
  claim every each in result {
    if each.pair.rows.size > 1
        or each.pair.lines.size > 1
        or not each.pair.taken_names.is_empty()
        or is_mistyped(each.pair, sheet, network) {
      each.hold is not none
    }
  }

  // So is a new line that could undo or overwrite something that the electrician has saved.
  claim every each in result {
    each.hold is not none or adds_safely(each.pair, sheet, memory)
  }

  // A device is only held for the reason that's given, and then it's left as it is.
  claim every each in result {
    if each.hold is some(hold) {
      is_true_of(hold, each.pair, pairs, sheet, network, memory)
        and each.after == each.pair.versions()
    }
  }

  // Any other is merged in full, unless the address that it needs is on another row or line.
  claim every i in 0..result.size {
    result[i].hold is not none
      or result[i].after == result[i].pair.versions().merged()
      or any address: Text {
        duplicates.is_written(
          result[i].pair.versions(),
          result[i].pair.versions().merged(),
          address,
        ) and is_elsewhere(address, result, i, sheet, network)
      }
  }

  doubts = Doubts.of(sheet, network, pairs, memory)
  held = pairs.map(pair => doubts.hold(pair, sheet, network, memory))
  merge_around(pairs, held, doubts.flawed_addresses)
}

// Merges the devices that aren't held, and keeps them off the addresses of those that are.
fn merge_around(pairs: [Pair], holds: [Hold?], garbled: [Text]) -> List<Decision> {
  require holds.size == pairs.size
  proved require every i in 0..pairs.size {
    holds[i] is not none or (pairs[i].rows.size <= 1 and pairs[i].lines.size <= 1)
  }

  claim result.size == pairs.size
  claim every i in 0..pairs.size { result[i].pair == pairs[i] and result[i].hold == holds[i] }
  claim every i in 0..pairs.size { holds[i] is none or result[i].after == pairs[i].versions() }
  claim every i in 0..pairs.size { keeps_edits(result[i]) }
  claim every i in 0..pairs.size { keeps_auto_off_lines(result[i]) }
  claim every i in 0..pairs.size {
    holds[i] is not none or has_all_but_address(pairs[i].versions(), result[i].after)
  }

  claim every i in 0..pairs.size {
    result[i].after.in_decks == pairs[i].versions().in_decks
      or result[i].after.in_decks?.deck == pairs[i].versions().merged().in_decks?.deck
  }

  claim every i in 0..pairs.size {
    every address: Text {
      if duplicates.is_written(pairs[i].versions(), result[i].after, address) {
        not garbled.has(address) and not is_anothers(address, result, i)
      }
    }
  }

  claim every i in 0..pairs.size {
    holds[i] is not none or result[i].after == pairs[i].versions().merged() or any address: Text {
      duplicates.is_written(pairs[i].versions(), pairs[i].versions().merged(), address)
        and (garbled.has(address) or is_anothers(address, result, i))
    }
  }

  // A held device is left out of the merge, as if neither side had it.
  free = List.filled_by(pairs.size, i => if holds[i] is none {
    pairs[i].versions()
  } else {
    merge.everywhere(none)
  })

  reserved = reserve(pairs, holds, garbled)
  merged = duplicates.merge_all(free, reserved)
  List.filled_by(pairs.size, i => Decision {
    pair: pairs[i],
    hold: holds[i],
    after: if holds[i] is none { merged[i] } else { pairs[i].versions() },
  })
}

fn reserve(pairs: [Pair], holds: [Hold?], garbled: [Text]) -> List<Text> {
  require holds.size == pairs.size
  claim every address: Text {
    result.has(address)
      == (garbled.has(address)
        or any i in 0..pairs.size { holds[i] is not none and is_listed_at(pairs[i], address) })
  }

  var reserved = copy garbled
  for at, pair in pairs {
    if holds[at] is not none { reserved.append(addresses_of(pair)) }
  }

  reserved
}

fn addresses_of(pair: Pair) -> List<Text> {
  claim every address: Text { result.has(address) == is_listed_at(pair, address) }

  pair.rows.map(row => row.device.address) + pair.lines.map(line => line.device.address)
}
