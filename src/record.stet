// settled.txt, which has a line for each settlement that was made.
import io
import json { Json }
import printf
import time
import ./decks { Decks }
import ./equipment
import ./journal { Write }
import ./merge { Side, Versions }
import ./review
import ./survey { Decision }

pub const file_name = "settled.txt"

// `name` is the device's pair's, and `file` is the one whose replacement overrides the other side.
pub data Settlement { line: Text, name: Text, file: Text }
pub Settlement is Json

pub fn Settlement.of(clash: Decision, kept: Side, network: Decks, now: Moment) -> Settlement {
  sides = "{review.side_of(clash, kept)} over {review.side_of(clash, kept.other())}"
  line = "{time.format(now).cut('.').0}Z kept {kept.name}: {sides}"
  Settlement {
    line: printf.replace_control_chars(line),
    name: clash.pair.name,
    file: overridden_file(clash.pair.versions(), kept, network),
  }
}

fn overridden_file(before: Versions, kept: Side, network: Decks) -> Text {
  if kept is :decks { return equipment.file_name }
  listed = before.in_decks else before.in_table else panic("a clash has a row or a line")
  network.path_of(listed.deck)
}

// Returns the write that adds these settlements' lines, or fails if the file can't be written.
pub fn write_for(folder: io.Folder, settlements: [Settlement]) -> Write {
  was = journal.read_if_there(folder, file_name)
  if folder.is_open_for_writing(file_name) == true { fail folder.error(file_name, :busy) }

  // Replacing it would work even if it's read-only.
  if was is not none { folder.open_to_write(file_name, create: false).close() }
  Write { path: file_name, was, now: appended(was else [], settlements) }
}

fn appended(earlier: [u8], settlements: [Settlement]) -> List<u8> {
  ending = if earlier.is_empty() or earlier.ends_with("\n") { "" } else { "\n" }
  concat([earlier, ending, settlements.map(each => "{each.line}\n").join("")])
}
