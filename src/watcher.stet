// Makes a pass whenever someone has finished saving.
import file_watch { TreeWatch }
import io
import system
import tasks
import unix { Change }
import ./decks
import ./equipment
import ./review
import ./ship { Closes, Ship }
import ./state

const quiet_time = 300ms  // An editor's save takes several steps, and a move takes two saves.
const retry_time = 5s     // No event says that a disk has room again.
const rescan_time = 1m    // Nor does one report a write through another mount or a hard link.

// Runs until the task is canceled, and fails if the folder is moved or removed.
pub fn run(folder: Path) {
  watched = Ship.open(folder)
  _lock = watched.occupy()

  // The watch starts before the first pass, so that no save falls between them.
  var watch = file_watch.watch_tree_filtered(folder, [], is_ignored), last_status = ""
  var closes = Closes()
  while not tasks.is_canceled() {
    (status, is_stopped) = tasks.uncanceled(forever, () => pass(watched, closes))
    if status != last_status { io.print_error(status) }
    last_status = status
    wait_for_saves(edit watch, edit closes, if is_stopped { retry_time } else { rescan_time })
  }
}

// Returns what to tell whoever reads the log, and whether the pass has to be tried again.
fn pass(watched: Ship, closes: Closes) -> (Text, Bool) {
  report = watched.sync(closes) catch e { return ("can't write the review list: {e}", true) }
  (review.outline(report.items), report.is_stopped)
}

// Events for the program's own drafts, state and review list would only wake it again.
fn is_ignored(path: [u8], _is_folder: Bool) -> Bool {
  name = system.decode_file_name(path)
  is_watched = name == equipment.file_name
    or name == decks.folder_name
    or decks.is_deck_file(name)
    or name.cut('/').0 == state.rescued_folder
  not is_watched
}

// When each file that hasn't been closed since was last written, by path.
type Unclosed = Map<Text, MonotonicTime>

// Returns once changes have come and stopped again, or after `patience` if none come. Only a file
// that's still being written keeps it waiting beyond `patience`.
fn wait_for_saves(edit watch: TreeWatch, edit closes: Closes, patience: Duration) {
  start = Clock.monotonic()
  var timeout = patience, unclosed = Unclosed()
  while tasks.limit_waits(timeout, () => watch.next_skipping(is_ignored)) is some(changes) {
    for change in changes { track(edit unclosed, edit closes, change) }

    // A file can also change with no close, so the wait for one has to end too.
    now = Clock.monotonic()
    unclosed.retain((_, written) => now - written < ship.longest_pause)
    if unclosed.is_empty() and now - start > patience { return }
    timeout = if unclosed.is_empty() { quiet_time } else { ship.longest_pause }
  }
}

// The system only tells us whether our own user's files are open, so the events are followed too.
fn track(edit unclosed: Unclosed, edit closes: Closes, change: Change) {
  path = system.decode_file_name(change.name)
  match change.kind {
    :written => {
      unclosed[path] = Clock.monotonic()
      _ = closes.swap_remove(path)
    }
    :closed_after_write | :moved_here => {
      _ = unclosed.swap_remove(path)

      // A file in a folder that has just arrived is reported as closed, whether it is or not.
      if not change.was_listed { closes[path] = Clock.now() }
    }
    :removed | :moved_away => {
      _ = unclosed.swap_remove(path)
      _ = closes.swap_remove(path)
    }
    :created | :metadata_changed | :events_lost | :unreadable | :watch_ended => {}
  }
}
