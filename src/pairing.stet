// Finds which rows and which lines are the same device.
import ./device { Device, Field }
import ./listing { Entry, Listing }
import ./merge { Side, Versions }
import ./renames { Renames }

// One device's rows in the table and lines in the deck files. Either should have one at most.
pub data Pair {
  name: Text,
  agreed: Device? = none,
  rows: List<Entry> = [],
  lines: List<Entry> = [],
  disputed: List<Field> = [],
  taken_names: List<Text> = [],  // those of its names that the other side has for another device
}

pub fn Pair.versions(self) -> Versions {
  Versions {
    agreed: @agreed,
    in_table: @rows.first()?.device,
    in_decks: @lines.first()?.device,
    disputed: @disputed,
  }
}

pub fn Pair.entries(self) -> List<Entry> { @rows + @lines }

pub fn Pair.on(self, side: Side) -> [Entry] {
  if side is :table { @rows } else { @lines }
}

// There's more than one while a rename hasn't gone across.
pub fn Pair.names(self) -> List<Text> {
  claim every name: Text { result.has(name) == @is_called(name) }

  var names: List<Text> = [@name]
  for entry in @entries() { names.push_unique(entry.device.name) }
  names
}

pub spec fn Pair.is_called(self, name: Str) -> Bool {
  @name == name
    or (any row in @rows { row.device.name == name })
    or any line in @lines { line.device.name == name }
}

// Whether a device that seems to have gone from this side may still be there: on a garbled line, or
// as the second row or line of another device. Those two needn't have one name, as an old copy or a
// listed rename can leave a side with a device's old name and its new one.
pub fn is_doubtful(side: Side, listed: Listing, pairs: [Pair]) -> Bool {
  not listed.flaws.is_empty() or pairs.any(pair => pair.on(side).size > 1)
}

// Every entry and every agreed device is in exactly one of the pairs. Entries of the same name are
// in the same one, unless that name is taken.
pub fn pair_up(agreed: [Device], rows: [Entry], lines: [Entry], renamed: Renames) -> List<Pair> {
  // No row or line is overlooked, so none of their addresses can be taken for a free one.
  claim every row in rows {
    any pair in result { pair.rows.has(row) }
  }

  claim every line in lines {
    any pair in result { pair.lines.has(line) }
  }

  claim result.sum(pair => pair.rows.size) == rows.size
  claim result.sum(pair => pair.lines.size) == lines.size

  var pairs = Map.of(agreed, was => (was.name, Pair { name: was.name, agreed: was }))
  for row in rows {
    name = renamed.in_table.get(row.device.name) else row.device.name
    pairs.get_or_insert(name, Pair { name }).rows.push(row)
  }

  for line in lines {
    name = renamed.in_decks.get(line.device.name) else line.device.name
    pairs.get_or_insert(name, Pair { name }).lines.push(line)
  }

  pairs.values()
}
