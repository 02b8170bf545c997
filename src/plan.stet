// Turns a survey's decisions into new contents for the files.
import ./decks { Decks, Details }
import ./device { Device, Field }
import ./equipment
import ./listing { Edit, Entry, Files, FormerNames }
import ./memory { Memory }
import ./old_copies { Change, Ledger }
import ./survey { Decision, Survey }

pub data Plan {
  writes: Files,  // only the files that change
  memory: Memory,
  log: List<Text>,
}

// `files` are those that were surveyed.
pub fn Plan.of(found: Survey, files: Files) -> Plan {
  (table_edits, deck_edits) = edits_for(found.decisions)
  former = former_names(found.decisions)
  var writes =
    found.decks.edited(deck_edits, former, details_to_restore(found.decisions, found.memory))
  if not table_edits.is_empty() {
    writes[equipment.file_name] = found.equipment.edited(table_edits, former)
  }

  writes.retain((path, bytes) => files.get(path) != bytes)

  log = table_edits.map(step => "table: {describe(step)}")
    + deck_edits.map(step => "decks: {describe(step)}")

  var memory = copy found.memory, updates = changes_by_file(found)
  for path, bytes in writes {
    if files.has(path) {
      memory.ledger.record(path, bytes, updates.swap_remove(path) else [])
    } else {
      _ = memory.ledger.unseen.swap_remove(path.lower_ascii())  // A new file has no old copies.
    }
  }

  memory.details = details_at_risk(found, former, memory.ledger)
  Plan { writes, memory, log }
}

// An old copy can leave a line in no file. So its details are remembered until its update is seen,
// or if it goes missing, until its device has a line again or leaves the table too.
fn details_at_risk(found: Survey, former: FormerNames, ledger: Ledger) -> Details {
  unseen = ledger.unseen_lines()
  var at_risk = Details()
  for each in found.decisions {
    (name, lines) = (each.next_name(), each.pair.lines[..])
    details: List<u8> = if each.after.in_decks is some(line) and lines.size <= 1 {
      if not unseen.has((line.deck, name)) { continue }
      if lines is [entry] {
        found.decks.details(entry)
      } else {
        found.decks.details_if_added(
          line.name,
          former.get(line.name),
          found.memory.details_of(each.pair),
        )
      }
    } else {
      if each.after.agreed is none and each.after.in_table is none { continue }
      found.memory.details_of(each.pair)
    }

    if not details.is_empty() { at_risk[name] = details }
  }

  at_risk
}

// Returns every deck file as it would be after these decisions.
pub fn deck_files_after(decisions: [Decision], network: Decks, memory: Memory) -> Files {
  network.edited(
    edits_for(decisions).1,
    former_names(decisions),
    details_to_restore(decisions, memory),
  )
}

// Returns what's remembered of each device that gets a line, by the name that the line will have.
fn details_to_restore(decisions: [Decision], memory: Memory) -> Details {
  var restored = Details()
  for each in decisions {
    if each.pair.lines.is_empty() and each.after.in_decks is some(line) {
      restored[line.name] = memory.details.get(each.pair.name) else continue
    }
  }

  restored
}

// A settlement can add a device to the side that removed it, after the other side has renamed it.
fn former_names(decisions: [Decision]) -> FormerNames {
  var former = FormerNames()
  for each in decisions {
    if not each.pair.rows.is_empty() and not each.pair.lines.is_empty() { continue }
    if each.pair.agreed is some(was) and each.after.agreed is some(now) {
      former[now.name] = was.name
    }
  }

  former
}

fn changes_by_file(found: Survey) -> Map<Text, List<Change>> {
  var by_file = Map<Text, List<Change>>()
  for each in found.decisions {
    (name, before, after) = (each.next_name(), each.pair.versions(), each.after)
    if before.in_table != after.in_table {
      by_file.get_or_insert(equipment.file_name, [])
        .push(Change { name, was: before.in_table, now: after.in_table })
    }

    if before.in_decks != after.in_decks {
      for deck in Set.of([before.in_decks, after.in_decks].filter_map(line => line?.deck)) {
        by_file.get_or_insert(found.decks.path_of(deck), [])
          .push(Change { name, was: before.in_decks, now: after.in_decks })
      }
    }
  }

  by_file
}

// Returns the edits to the table, and those to the deck files.
fn edits_for(decisions: [Decision]) -> (List<Edit>, List<Edit>) {
  // Each edit carries out a decision about its own side.
  claim every step in result.0 {
    any each in decisions { carries_out(step, each.pair.rows, each.after.in_table) }
  }

  claim every step in result.1 {
    any each in decisions { carries_out(step, each.pair.lines, each.after.in_decks) }
  }

  // Each decision to change a side gets an edit, and only one.
  claim every each in decisions {
    each.after.in_table == each.pair.versions().in_table
      or any step in result.0 { carries_out(step, each.pair.rows, each.after.in_table) }
  }

  claim every each in decisions {
    each.after.in_decks == each.pair.versions().in_decks
      or any step in result.1 { carries_out(step, each.pair.lines, each.after.in_decks) }
  }

  claim result.0.size
    == decisions.count(each => each.after.in_table != each.pair.versions().in_table)
  claim result.1.size
    == decisions.count(each => each.after.in_decks != each.pair.versions().in_decks)

  (
    decisions.filter_map(each => edit_for(each.pair.rows, each.after.in_table)),
    decisions.filter_map(each => edit_for(each.pair.lines, each.after.in_decks)),
  )
}

// Whether the edit makes a device's first row or line what's wanted, which it wasn't already.
spec fn carries_out(step: Edit, entries: [Entry], wanted: Device?) -> Bool {
  match step {
    :add(added) => entries.is_empty() and wanted == added
    :change(entry, now) => entries.first() == entry and wanted == now and now != entry.device
    :remove(entry) => entries.first() == entry and wanted is none
  }
}

fn edit_for(entries: [Entry], wanted: Device?) -> Edit? {
  claim if result is some(step) { carries_out(step, entries, wanted) }
  claim (result is none) == (entries.first()?.device == wanted)

  entry = entries.first() else return :add(try wanted)
  now = wanted else return :remove(entry)
  if now == entry.device { none } else { :change(entry, now) }
}

fn describe(step: Edit) -> Text {
  match step {
    :add(added) => "added {added.summary()}"
    :remove(entry) => "removed {entry.device.summary()}"
    :change(entry, now) => {
      was = entry.device
      changed = Field.all.filter(field => was.get(field) != now.get(field))
      parts = changed.map(field => "{field.name} {was.get(field)} -> {now.get(field)}")
      "changed {was.name}: {parts.join(", ")}"
    }
  }
}
