// The program's own file, and the one way in which people's files are changed.
import file_changes
import io
import json { Json }
import system
import ./decks
import ./journal { Write }
import ./listing { Files, Unreadable }
import ./memory { Memory }
import ./plan { Plan }
import ./record { Settlement }
import ./replaced

pub const folder_name = ".twoshapes"
pub const rescued_folder = "rescued"
const path = ".twoshapes/state.json"

pub type State {
  pub readonly memory: Memory = Memory {},
  pending: Pending? = none,

  // The file that the last change wasn't allowed to replace. The next one tries it first, so that
  // the other files aren't replaced and put back on every try.
  denied: Text? = none,

  // The settlements that a torn change made. The next change adds their lines to the record.
  unrecorded: List<Settlement> = [],
}

pub State is Json { is_saved = true }

// A change whose drafts are written, and which may be partly made.
data Pending {
  writes: List<Write>,
  memory: Memory,
  log: List<Text>,
  settlements: List<Settlement> = [],
}

pub fn make_folder(folder: io.Folder) {
  folder.make_folders(folder_name, mode: 0o700)  // A pending change holds whole files.
}

// Reads the state, and finishes or undoes any change that an earlier run left pending.
pub fn State.recover(folder: io.Folder) -> State {
  // Otherwise a power cut could take back the record of a change that we've gone on to make.
  claim before State.load(_) {
    any io.Folder.sync(_, synced) returned _ { synced == folder_name }
  }

  make_folder(folder)
  folder.sync(folder_name)  // A run may have been killed before it synced what we're about to read.
  var state = State.load(folder)
  _ = state.finish_or_undo(folder)
  state
}

fn State.load(folder: io.Folder) -> State {
  bytes = journal.read_if_there(folder, path) else return State {}
  json.decode_saved<State>(bytes) catch _ {
    fail Unreadable {
      file: path,
      problem: "it's damaged or from a later version. Without it, every difference is a clash",
    }
  }
}

// Carries out a plan that was made from `files`, unless one that it replaces has been saved since.
// Returns those of the plan's settlements that were made.
pub fn State.carry_out(
  edit self,
  folder: io.Folder,
  plan: Plan,
  files: Files,
  settlements: [Settlement] = [],
) -> List<Settlement> {
  to_record = @unrecorded + settlements
  has_writes = not plan.writes.is_empty() or not to_record.is_empty()
  if not has_writes and plan.memory == @memory { return [] }

  // Few editors sync. If a power cut took back an edit that we remember, that would look like a
  // second edit, and be copied too.
  file_changes.sync_reachable(folder, files.keys())
  if not has_writes {
    @save(folder, State { memory: plan.memory })
    return []
  }

  var writes = plan.writes
    .map((file, now) => Write { path: file, was: files.get(file), now })
    .sorted_by(write => write.path != @denied)

  // The record is part of the change, and its last, so it never has a line for what wasn't done.
  if not to_record.is_empty() { writes.push(record.write_for(folder, to_record)) }
  journal.stage(folder, writes, model: files.keys().filter(file => decks.is_deck_file(file)).min())
  var memory = copy plan.memory
  for index, write in writes {
    memory.ledger.stamp(write.path, folder.stat(journal.draft_of(write, index))?.modified)
  }

  pending = Pending { writes, memory, log: plan.log, settlements }
  @save(folder, State { memory: @memory, pending, denied: none, unrecorded: @unrecorded })
  @finish_or_undo(folder)
}

// Finishes or undoes the pending change, and returns the settlements that it made.
fn State.finish_or_undo(edit self, folder: io.Folder) -> List<Settlement> {
  pending = @pending else {
    tidy(folder)
    return []
  }

  ends_with_record = pending.writes.last()?.path == record.file_name
  outcome = journal.finish_or_undo(folder, pending.writes, ends_with_record)
  replaced.keep(folder, pending.writes)
  if outcome is :torn {
    journal.rescue(folder, pending.writes, "{rescued_folder}/{Clock.now().ms()}")
  }

  standing: Set<Text> = match outcome {
    :done => Set.of(pending.writes.map(write => write.path))
    :undone | :denied(_) => Set()
    :torn => journal.still_replaced(folder, pending.writes)
  }

  made = pending.settlements.filter(each => outcome is :done or standing.has(each.file))
  unrecorded: List<Settlement> = if standing.has(record.file_name) {
    []
  } else {
    @unrecorded + made
  }

  memory = match outcome {
    :done => pending.memory
    :undone | :denied(_) => @memory
    :torn => pending.memory_if_torn(@memory, standing)
  }

  denied: Text? = if outcome is :denied(file) { file } else { none }
  @save(folder, State { memory, denied, unrecorded })
  if outcome is :done {
    for line in pending.log { Log.line("{system.unquoted_line(line)}") }
  }

  tidy(folder)
  if denied is some(file) { fail folder.error(file, :denied) }
  made
}

// A device whose settlement wasn't made is still remembered. Otherwise the next pass could end its
// clash, by adding it to the side that lacks it.
fn Pending.memory_if_torn(self, before: Memory, standing: Set<Text>) -> Memory {
  unmade = Set.of(@settlements.filter(each => not standing.has(each.file)).map(each => each.name))
  clashing = before.agreed.filter(was => unmade.has(was.name))
  before.shared_with(Memory { ..@memory, agreed: @memory.agreed + clashing })
}

fn State.save(edit self, folder: io.Folder, take next: State) {
  folder.save(path, json.encode(next))
  self = next
}

fn tidy(folder: io.Folder) {
  for subfolder in ["", decks.folder_name] { journal.remove_drafts(folder, subfolder) }
  for parent in ["", "{decks.folder_name}/"] { replaced.look_over(folder, parent, rescued_folder) }
}
