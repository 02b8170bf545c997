// The three-way merge of one device.
import ./device { Device, Field }

// A device as the two sides last agreed on it, and as each has it now. None means that it isn't on
// the network there.
pub data Versions {
  agreed: Device?,
  in_table: Device?,
  in_decks: Device?,
  disputed: List<Field> = [],  // A difference in these may come from an old copy, and not an edit.
}

pub type Side = table | decks

pub fn Side.other(self) -> Side {
  if self is :table { :decks } else { :table }
}

pub fn Versions.on(self, side: Side) -> Device? {
  if side is :table { @in_table } else { @in_decks }
}

pub fn Versions.has_auto(self) -> Bool { @in_table is some(row) and row.is_auto() }

// Whether the row says `auto`, and there's no line to take an address from.
pub fn Versions.needs_address(self) -> Bool { @has_auto() and @in_decks is none }

// A row that says `auto` counts as having its line's address.
pub fn Versions.resolved(self) -> Versions {
  claim if not @has_auto() { result == self }
  claim result == Versions { ..self, in_table: result.in_table }
  claim result.in_table?.name == @in_table?.name and result.in_table?.deck == @in_table?.deck

  (some(row), some(line)) = (@in_table, @in_decks) else return self
  if not row.is_auto() { return self }
  Versions { ..self, in_table: Device { ..row, address: line.address } }
}

// Returns the value that both sides should have, or none if they clash.
fn merge_value(agreed: Str, in_table: Str, in_decks: Str, is_disputed: Bool) -> Str? {
  if in_table == in_decks { return in_table }
  if is_disputed { return none }
  if in_decks == agreed { return in_table }
  if in_table == agreed { return in_decks }
  none
}

// The fields that can be merged. A field that's none is left as each version has it.
data Merged { name: Str?, address: Str?, deck: Str? }

fn Merged.over(self, device: Device) -> Device {
  Device {
    name: @name else device.name,
    address: @address else device.address,
    deck: @deck else device.deck,
  }
}

fn Versions.merge_fields(self, agreed: Device, row: Device, line: Device) -> Merged {
  Merged {
    name: merge_value(agreed.name, row.name, line.name, @disputed.has(:name)),
    address: merge_value(agreed.address, row.address, line.address, @disputed.has(:address)),
    deck: merge_value(agreed.deck, row.deck, line.deck, @disputed.has(:deck)),
  }
}

pub fn everywhere(device: Device?) -> Versions {
  Versions { agreed: device, in_table: device, in_decks: device }
}

pub fn Versions.merged(self) -> Versions {
  // The claims of `merged_as_typed` hold of every merge, with a line's address in place of `auto`.
  claim result == @resolved().merged_as_typed()
  claim keeps_all(self, result) and keeps_auto_off_lines(self, result)

  // A row that says `auto` gets its line's address, whatever was agreed or is disputed.
  claim if @has_auto() and @in_decks is some(line) { result.in_table?.address == line.address }

  @resolved().merged_as_typed()
}

fn Versions.merged_as_typed(self) -> Versions {
  // A change that only one side made reaches the other, whether it adds, edits or removes.
  claim if @in_decks == @agreed and @disputed.is_empty() and not @needs_address() {
    result.in_table == @in_table and result.in_decks == @in_table
  }

  claim if @in_table == @agreed and @disputed.is_empty() {
    result.in_table == @in_decks and result.in_decks == @in_decks
  }

  // So does a change to one field, whatever happened to the others.
  claim every field: Field {
    if @agreed is some(agreed)
        and @in_table is some(row)
        and @in_decks is some(line)
        and not @disputed.has(field) {
      result.in_table is some(new_row)
        and result.in_decks is some(new_line)
        and (line.get(field) != agreed.get(field) or new_line.get(field) == row.get(field))
        and (row.get(field) != agreed.get(field) or new_row.get(field) == line.get(field))
    }
  }

  // Nobody's edit is overwritten or removed, so in a clash both values stay.
  claim keeps_edits(@agreed, @in_table, result.in_table)
  claim keeps_edits(@agreed, @in_decks, result.in_decks)
  claim keeps_disputed(self, result)

  // What the sides agree on is remembered.
  claim if result.in_table == result.in_decks { result.agreed == result.in_table }

  if @agreed is some(agreed) and @in_table is some(row) and @in_decks is some(line) {
    merged = @merge_fields(agreed, row, line)
    return Versions {
      agreed: merged.over(agreed),
      in_table: merged.over(row),
      in_decks: merged.over(line),
      disputed: @disputed,
    }
  }

  // The device was added or removed, so it's merged as a whole.
  if @in_table == @in_decks { return everywhere(@in_table) }
  if not @disputed.is_empty() { return self }
  if @in_decks == @agreed and not @needs_address() { return everywhere(@in_table) }
  if @in_table == @agreed { return everywhere(@in_decks) }
  self
}

// Returns these versions as if only the kept side had changed what they clash on.
pub fn Versions.keeping(self, kept: Side) -> Versions {
  claim result.in_table == @in_table and result.in_decks == @in_decks

  // Merging them leaves no clash, though it may leave a new device that needs an address.
  claim if kept is :table and @needs_address() {
    result.merged() == Versions { agreed: none, in_table: @in_table, in_decks: none }
  } else {
    result.merged().in_table == result.merged().in_decks
  }

  // A device that either side lacks ends up as the kept side has it.
  claim if @in_table is none or @in_decks is none { result.merged().in_table == @on(kept) }

  // Otherwise each clashing field gets the kept side's value, and the others merge as they would.
  claim every field: Field {
    if @in_table is not none and @in_decks is not none {
      result.merged().in_table?.get(field) == @merged().on(kept)?.get(field)
    }
  }

  now = @resolved()
  overridden = now.on(kept.other())
  (some(was), some(row), some(line), some(other)) = (@agreed, now.in_table, @in_decks, overridden)
    else return Versions { agreed: overridden, in_table: @in_table, in_decks: @in_decks }
  merged = @merge_fields(was, row, line)
  agreed = Device {
    name: if merged.name is none { other.name } else { was.name },
    address: if merged.address is none { other.address } else { was.address },
    deck: if merged.deck is none { other.deck } else { was.deck },
  }

  Versions { agreed, in_table: @in_table, in_decks: line }
}

// Whether all that a person changed between `agreed` and `saved` is still so in `after`.
pub spec fn keeps_edits(agreed: Device?, saved: Device?, after: Device?) -> Bool {
  if agreed is some(was) and saved is some(now) {
    every field: Field {
      now.get(field) == was.get(field)
        or (after is some(kept) and kept.get(field) == now.get(field))
    }
  } else {
    saved == agreed or after == saved
  }
}

// Whether each side keeps its own value of each disputed field. So the device isn't added to a side
// or removed from one either.
pub spec fn keeps_disputed(before: Versions, after: Versions) -> Bool {
  every field in before.disputed {
    after.in_table?.get(field) == before.in_table?.get(field)
      and after.in_decks?.get(field) == before.in_decks?.get(field)
  }
}

// Whether every edit and every disputed value stays, except that `auto` may give way to the line's
// address.
pub spec fn keeps_all(before: Versions, after: Versions) -> Bool {
  keeps_as_typed(before, after) or keeps_as_typed(before.resolved(), after)
}

spec fn keeps_as_typed(before: Versions, after: Versions) -> Bool {
  keeps_edits(before.agreed, before.in_table, after.in_table)
    and keeps_edits(before.agreed, before.in_decks, after.in_decks)
    and keeps_disputed(before, after)
}

// Whether a line keeps its address if its row says `auto`, and that word isn't written to a line.
pub spec fn keeps_auto_off_lines(before: Versions, after: Versions) -> Bool {
  has_same_address = after.in_decks?.address == before.in_decks?.address
  is_in_use = before.in_table?.address == device.auto and before.in_decks is not none
  has_same_address or not (is_in_use or after.in_decks?.address == device.auto)
}

// Carrying a change across and back alters nothing further, and a clash doesn't wear off.
pub proof fn merging_again_changes_nothing(versions: Versions) {
  claim versions.merged().merged() == versions.merged()
}
