// The folder that holds both sides, and one pass over it.
import file_details
import io
import ./decks
import ./equipment
import ./journal
import ./last_list { LastList }
import ./listing { Files, Times, Unreadable }
import ./merge { Side }
import ./plan { Plan }
import ./record
import ./request { Request, Verdict }
import ./review { Item }
import ./state { State }
import ./survey { Survey }

pub type Ship { folder: io.Folder }

// If `is_stopped`, the pass couldn't be finished, and `items` says why.
pub data Report { items: List<Item>, is_stopped: Bool = false }

// What became of the devices that were to be settled. Nothing did if the record couldn't be
// written.
pub data Settling { verdicts: List<Verdict> = [], record_error: io.Error? = none }

pub data AlreadyRunning {}

// When each file was last seen to be closed after a write, by path.
pub type Closes = Map<Text, Moment>

// Linux won't say whether another user's file is open. A slow upload may pause, so a save counts as
// finished only after this much silence, unless we saw it end.
pub const longest_pause = 30s

pub fn Ship.open(path: Path) -> Ship {
  folder = io.Folder.open_to_edit(path)

  // This leaves nothing behind in a folder that was named by mistake.
  if not folder.exists(state.folder_name) and not folder.exists(equipment.file_name) {
    fail folder.error(equipment.file_name, :missing)
  }

  Ship { folder }
}

// Keeps out any other watcher or `sync`, until the result is dropped.
pub fn Ship.occupy(self) -> io.Lock {
  @folder.lock(0s) catch io.Error { reason: :busy, .. } { fail AlreadyRunning {} }
}

// Waits for any other pass to end, and keeps the next waiting until the result is dropped.
fn Ship.take_turn(self) -> io.Lock {
  state.make_folder(@folder)
  @folder.subfolder(state.folder_name).lock()
}

// Brings the two sides into agreement as far as it can, and writes the review list.
pub fn Ship.sync(self, closes: Closes) -> Report {
  _turn = @take_turn() catch error { return @publish(stopped_by(@explain(error))) }
  @publish(@report_on(() => {
    var saved = State.recover(@folder)
    review.items(@update(edit saved, closes).found)
  }))
}

// Does the same, and settles the clashes of these names, or all if there are none, before the list.
pub fn Ship.settle(self, kept: Side, names: Set<Text>?) -> (Settling, Report) {
  // This comes before the wait, as the user can't have seen a list that's written meanwhile.
  last_list = LastList.parse(journal.read_if_there(@folder, review.file_name) else [])
  _turn = @take_turn()
  var settling = Settling {}
  report = @report_on(() => @update_and_settle(Request { kept, names, last_list }, edit settling))
  (settling, @publish(report))
}

fn Ship.report_on(self, work: fn() -> List<Item> fails Unreadable | io.Error) -> Report {
  Report { items: work() } catch failure {
    match failure {
      Unreadable(unreadable) => stopped_by(unreadable)
      io.Error(error) => stopped_by(@explain(error))
    }
  }
}

fn stopped_by(cause: Unreadable) -> Report {
  Report { items: [review.stopped_by(cause)], is_stopped: true }
}

// Completes the review list, and writes it.
fn Ship.publish(self, take report: Report) -> Report {
  copies = @list(state.rescued_folder)
  if not copies.is_empty() { review.add(edit report.items, review.torn(copies)) }

  text = review.text(report.items)
  if journal.read_if_there(@folder, review.file_name) != text.bytes {
    @folder.save(review.file_name, text)
  }

  report
}

// A pass usually takes two rounds: one that writes, and one that finds nothing more to do.
const max_rounds = 10

const restless = Unreadable { file: "the files", problem: "they keep changing" }

// A round that found nothing to write and nothing new to remember, so the next pass finds the same.
data Round { found: Survey, files: Files }

fn Ship.update(self, edit saved: State, closes: Closes) -> Round {
  for _ in 0..max_rounds {
    (files, times, maybe_open) = @read_saved_files(closes) else continue
    found = Survey.of(saved.memory, files, times)
    for path in maybe_open {
      if found.lacks_a_name(path) or not files[path].ends_with("\n") {
        fail Unreadable {
          file: path,
          problem: "another user may still be saving it, so it has to rest for {longest_pause}",
        }
      }
    }

    plan = Plan.of(found, files)
    is_steady = plan.writes.is_empty() and plan.memory == saved.memory
    _ = saved.carry_out(@folder, plan, files)
    if is_steady { return Round { found, files } }
  }

  fail restless
}

// If a save undoes the settlements' update, each device that it left unsettled is judged again.
fn Ship.update_and_settle(self, take asked: Request, edit settling: Settling) -> List<Item> {
  var saved = State.recover(@folder)
  for _ in 0..max_rounds {
    round = @update(edit saved, Map())
    (settled, verdicts) = asked.decide(round.found, round.files, Clock.now())
    settlements = verdicts.filter_map(verdict => verdict.settlement())
    if settlements.is_empty() {
      settling.verdicts.append(verdicts)
      return review.items(round.found)
    }

    plan = Plan.of(settled, round.files)
    made = saved.carry_out(@folder, plan, round.files, settlements) catch error {
      if @explain(error).file != record.file_name { fail error }

      // The list keeps its clashes, so that they can be settled once this is mended.
      settling.record_error = error
      return review.items(round.found)
    }

    if made == settlements {
      settling.verdicts.append(verdicts)
      return review.items(@update(edit saved, Map()).found)
    }

    names = Set.of(made.map(each => each.name))
    done = verdicts.filter(verdict => verdict.settlement() is some(each) and names.has(each.name))
    asked.leave_out(done)
    settling.verdicts.append(done)
  }

  fail restless
}

// Returns the files, their times, and the paths of those that may be only half saved. It's none
// if a file changed meanwhile, so that what's returned was all there at one moment.
fn Ship.read_saved_files(self, closes: Closes) -> (Files, Times, List<Text>)? {
  files = @read_files()
  var times = Times(), maybe_open = List<Text>()
  for path, _ in files {
    details = try file_details.metadata_in(@folder, path)
    times[path] = details.modified
    match @folder.is_open_for_writing(path) {
      some(true) => fail Unreadable {
        file: path,
        problem: "another program has it open for writing",
      }
      some(false) => {}
      none => if may_be_saving(details.changed.moment(), closes.get(path), Clock.now()) {
        maybe_open.push(path)
      }
    }
  }

  if @read_files() == files { (files, times, maybe_open) } else { none }
}

// A change that seems to be far in the future was made before the clock was put back.
fn may_be_saving(changed: Moment, closed: Moment?, now: Moment) -> Bool {
  if closed is some(time) and changed <= time <= now { return false }
  now - longest_pause < changed < now + longest_pause
}

fn Ship.read_files(self) -> Files {
  var paths = @list(decks.folder_name).filter(path => decks.is_deck_file(path))
  paths.push(equipment.file_name)

  var files = Files()
  for path in paths {
    if journal.read_if_there(@folder, path) is some(bytes) { files[path] = bytes }
  }

  files
}

// Returns the paths in a subfolder, which may be missing.
fn Ship.list(self, subfolder: Str) -> List<Text> {
  names = @folder.list_names(subfolder) catch io.Error { reason: :missing, .. } { return [] }
  names.map(name => "{subfolder}/{name}")
}

fn Ship.explain(self, error: io.Error) -> Unreadable {
  Unreadable { file: error.path.trim_prefix("{@folder.name}/"), problem: "{error.reason}" }
}
