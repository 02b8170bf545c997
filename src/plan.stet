// Turns a survey's decisions into new contents for the files.
import ./device { Device, Field }
import ./equipment
import ./listing { Edit, Entry, Files }
import ./survey { Memory, Survey }

pub data Plan {
  writes: Files,  // only the files that change
  memory: Memory,
  log: List<Text>,
}

// `files` are those that were surveyed.
pub fn Plan.of(found: Survey, files: Files) -> Plan {
  table_edits = found.decisions.filter_map(each => edit_for(each.pair.rows, each.after.in_table))
  deck_edits = found.decisions.filter_map(each => edit_for(each.pair.lines, each.after.in_decks))

  var writes = found.decks.edited(deck_edits)
  if not table_edits.is_empty() {
    writes[equipment.file_name] = found.equipment.edited(table_edits)
  }

  writes.retain((path, bytes) => files.get(path) != bytes)

  log = table_edits.map(step => "table: {describe(step)}")
    + deck_edits.map(step => "decks: {describe(step)}")
  Plan { writes, memory: found.memory, log }
}

fn edit_for(entries: [Entry], wanted: Device?) -> Edit? {
  entry = entries.first() else return :add(try wanted)
  now = wanted else return :remove(entry)
  if now == entry.device { none } else { :change(entry, now) }
}

fn describe(step: Edit) -> Text {
  match step {
    :add(added) => "added {added.summary()}"
    :remove(entry) => "removed {entry.device.summary()}"
    :change(entry, now) => {
      was = entry.device
      changed = Field.all.filter(field => was.get(field) != now.get(field))
      parts = changed.map(field => "{field.name} {was.get(field)} -> {now.get(field)}")
      "changed {was.name}: {parts.join(", ")}"
    }
  }
}
