// Keeps a replaced file for as long as someone may have it open, since what they write next goes to
// that file and not to the one that took its name.
//
// decks/a.hosts is kept as decks/.twoshapes-replaced/a.hosts/TIME-DIGEST, which says when it was
// replaced and what we know it to hold.
import io
import ./hashing { digest }
import ./journal { Write }

const folder_name = ".twoshapes-replaced"

// Nothing says when another user's file has been closed, so this is how long it may stay open.
const keep_time = 168h

// Keeps each file that `journal.finish_or_undo` left as a draft, unless it's known to be closed and
// unchanged. A copy takes its place, so that call can still be made again after a crash.
pub fn keep(folder: io.Folder, writes: [Write]) {
  for index, write in writes {
    draft = journal.draft_of(write, index)
    is_closed = folder.is_open_for_writing(draft) == false
    held = journal.read_if_there(folder, draft) else continue
    known: List<u8> = if held == write.now { write.now } else { write.was else write.now }
    if is_closed and held == known { continue }

    parent = journal.folder_of(write.path)
    versions = "{parent}{folder_name}/{write.path[parent.size..]}"
    kept = "{versions}/{Clock.now().ms()}-{digest(known)}"
    folder.make_folders(versions)
    copy_file(folder, draft, held, "{draft}-copy")
    folder.rename_new("{draft}-copy", kept)
    _ = folder.swap(draft, kept)  // On a disk that can't swap, no file has been replaced.
  }
}

// Copies each kept file that has been written to into the folder `rescued`, and removes those that
// nobody can write to any more. `parent` is "" or ends with a slash.
pub fn look_over(folder: io.Folder, parent: Str, rescued: Str) {
  top = "{parent}{folder_name}"
  file_names = folder.list_names(top) catch io.Error { reason: :missing, .. } { return }
  for file_name in file_names {
    versions = "{top}/{file_name}"
    for version in folder.list_names(versions) {
      (digits, some(known)) = version.cut('-') else continue
      time = Moment.checked_from_ms(digits.to_int() else continue) else continue
      kept = "{versions}/{version}"
      is_closed = folder.is_open_for_writing(kept) == false
      held = folder.read(kept)
      if digest(held) != known {
        into = "{rescued}/{digits}-late/{parent}"
        folder.make_folders(into.trim_suffix("/"))
        copy_file(folder, kept, held, "{into}{file_name}")
        folder.rename(kept, "{versions}/{digits}-{digest(held)}")
      } else if is_closed or Clock.now() - time > keep_time {
        folder.remove(kept)
      }
    }

    _ = folder.remove_folder_if_empty(versions)
  }

  _ = folder.remove_folder_if_empty(top)
}

// Writes `bytes` at `to`, with the permissions of the file that they were read from.
fn copy_file(folder: io.Folder, from: Str, bytes: [u8], to: Str) {
  folder.remove(to)
  folder.stage(from, bytes, at: to)
}
