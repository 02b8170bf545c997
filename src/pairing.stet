// Finds which rows and which lines are the same device.
import ./device { Device }
import ./listing { Entry }
import ./merge { Versions }

// One device's rows in the table and lines in the deck files. Either should have one at most.
pub data Pair {
  name: Text,
  agreed: Device? = none,
  rows: List<Entry> = [],
  lines: List<Entry> = [],
}

pub fn Pair.versions(self) -> Versions {
  Versions { agreed: @agreed, in_table: @rows.first()?.device, in_decks: @lines.first()?.device }
}

// Every entry and every agreed device is in exactly one of the pairs.
pub fn pair_up(agreed: [Device], rows: [Entry], lines: [Entry]) -> List<Pair> {
  var pairs = Map.of(agreed, was => (was.name, Pair { name: was.name, agreed: was }))
  for row in rows {
    name = row.device.name
    pairs.get_or_insert(name, Pair { name }).rows.push(row)
  }

  for line in lines {
    name = line.device.name
    pairs.get_or_insert(name, Pair { name }).lines.push(line)
  }

  pairs.values()
}
