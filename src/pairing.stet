// Finds which rows and which lines are the same device.
import ./device { Device, Field }
import ./listing { Entry, Place }
import ./merge { Versions }
import ./traces { Trace, Traces }

// One device's rows in the table and lines in the deck files. Either should have one at most.
pub data Pair {
  name: Text,
  agreed: Device? = none,
  rows: List<Entry> = [],
  lines: List<Entry> = [],
  disputed: List<Field> = [],
}

pub fn Pair.versions(self) -> Versions {
  Versions {
    agreed: @agreed,
    in_table: @rows.first()?.device,
    in_decks: @lines.first()?.device,
    disputed: @disputed,
  }
}

pub fn Pair.entries(self) -> List<Entry> { @rows + @lines }

// There's more than one while a rename hasn't gone across.
pub fn Pair.names(self) -> List<Text> {
  claim every name: Text { result.has(name) == @is_called(name) }

  var names: List<Text> = [@name]
  for entry in @entries() { names.push_unique(entry.device.name) }
  names
}

pub spec fn Pair.is_called(self, name: Str) -> Bool {
  @name == name
    or (any row in @rows { row.device.name == name })
    or any line in @lines { line.device.name == name }
}

// The pair that an entry belongs to, going by a name that its device used to have. Unless that
// `is_sure`, a rename at the entry's address comes first, and a newcomer stays one.
pub data Lead { name: Text, is_sure: Bool }

// Every entry and every agreed device is in exactly one of the pairs, and entries of the same name
// are always in the same one. `spares` are the names of the table's rows that have no address,
// and `newcomers` are those of devices that an earlier pass saw, but couldn't add to both sides.
pub fn pair_up(
  agreed: [Device],
  rows: [Entry],
  lines: [Entry],
  spares: Set<Text>,
  newcomers: [Text],
  leads: Map<Place, Lead>,
  traced: Traces,
) -> List<Pair> {
  // No row or line is overlooked, so none of their addresses can be taken for a free one.
  claim every row in rows {
    any pair in result { pair.rows.has(row) }
  }

  claim every line in lines {
    any pair in result { pair.lines.has(line) }
  }

  claim result.sum(pair => pair.rows.size) == rows.size
  claim result.sum(pair => pair.lines.size) == lines.size

  known = Set.of(agreed.map(was => was.name) + newcomers)
  var in_table = find_renames(agreed, rows, known, traced.in_table)
  var in_decks = find_renames(agreed, lines, known, traced.in_decks)

  // If the table has a row for each name, they're two devices, and one took the other's address.
  in_table.retain((_, was) => not spares.has(was))
  in_decks.retain((now, _) => not spares.has(now))
  follow_traces(edit in_table, agreed, rows, traced.in_table)
  follow_traces(edit in_decks, agreed, lines, traced.in_decks)
  follow_leads(edit in_table, rows, leads, known)
  follow_leads(edit in_decks, lines, leads, known)

  (row_names, line_names) = (count_names(rows), count_names(lines))
  var pairs = Map.of(agreed, was => (was.name, Pair { name: was.name, agreed: was }))
  for row in rows {
    name = pair_name(row.device.name, in_table, in_decks, line_names)
    pairs.get_or_insert(name, Pair { name }).rows.push(row)
  }

  for line in lines {
    name = pair_name(line.device.name, in_decks, in_table, row_names)
    pairs.get_or_insert(name, Pair { name }).lines.push(line)
  }

  pairs.values()
}

// A renamed device's agreed name, by its new one.
type Renames = Map<Text, Text>

// A rename that has been listed stands, whatever has been added since.
fn follow_traces(
  edit renames: Renames,
  agreed: [Device],
  entries: [Entry],
  traced: Map<Text, Trace>,
) {
  if traced.is_empty() { return }
  listed = Set.of(entries.map(entry => (entry.device.name, entry.device.address)))
  var standing = Renames()
  for was in agreed {
    if traced.get(was.name) is some(:renamed(name)) and listed.has((name, was.address)) {
      standing[name] = was.name
    }
  }

  found = Set.of(standing.values())
  renames.retain((_, was) => not found.has(was))
  for name, was in standing { renames[name] = was }
}

fn follow_leads(
  edit renames: Renames,
  entries: [Entry],
  leads: Map<Place, Lead>,
  known: Set<Text>,
) {
  for entry in entries {
    lead = leads.get(entry.place) else continue
    name = entry.device.name
    if lead.is_sure or not (renames.has(name) or known.has(name)) { renames[name] = lead.name }
  }
}

// A rename isn't followed to a name that the other side has for something else.
fn pair_name(name: Str, here: Renames, there: Renames, names_there: Map<Text, Int>) -> Text {
  was = here.get(name) else return name
  if names_there.has(name) and there.get(name) != was { name } else { was }
}

fn count_names(entries: [Entry]) -> Map<Text, Int> {
  var counts = Map<Text, Int>()
  for entry in entries { counts.increment(entry.device.name) }
  counts
}

// It's a rename when just one name has gone from an address, and just one has appeared there.
fn find_renames(
  agreed: [Device],
  entries: [Entry],
  known: Set<Text>,
  traced: Map<Text, Trace>,
) -> Renames {
  names = count_names(entries)
  gone = agreed
    .filter(was => not names.has(was.name) and traced.get(was.name) is none | some(:renamed(_)))
    .group_by(was => was.address)
  appeared = entries
    .filter(entry => not known.has(entry.device.name))
    .group_by(entry => entry.device.address)

  var renames = Renames()
  for address, candidates in appeared {
    [entry] = candidates else continue
    [was] = (gone.get(address) else continue) else continue
    if names[entry.device.name] == 1 { renames[entry.device.name] = was.name }
  }

  renames
}
