// The tests in this folder run the real main on a simulated machine, and share these helpers.
import file_details
import io
import sim
import server/scenarios { CommandResult, read_file, run_command, wait, write_file }
import ../main

pub const sheet = "ship/equipment.csv"
pub const bridge = "ship/decks/bridge.hosts"
pub const hold = "ship/decks/hold.hosts"
pub const mast = "ship/decks/mast.hosts"
pub const review_list = "ship/review.txt"
pub const record_file = "ship/settled.txt"
const last_operation = 600

// Runs a scene on a ship whose two sides have been found to agree.
pub fn with_ship(scene: fn()) {
  files: [(Str, [u8])] = [
    (sheet, "name,address,deck,maker\nradar,10.0.0.1,bridge,Furuno\npump,10.0.0.3,hold,Desmi\n"),
    (bridge, "# Bridge\n10.0.0.1 radar # May\n"),
    (hold, "# Hold\n10.0.0.3 pump # June\n"),
  ]
  scenarios.run(main.main, autostart: false, files: files, () => {
    expect run_command("sync ship") == CommandResult { stdout: "Nothing to review.\n" }
    scene()
  })
}

pub fn text_of(path: Str) -> Text { read_file(path) else panic("{path} is missing") }

pub fn change(path: Str, was: Str, now: Str) {
  expect text_of(path).contains(was)
  write_file(path, text_of(path).replace(was, now))
}

// These edits make a pass write all four files, and each deck gives a line to another.
pub fn edit_both_sides() {
  change(sheet, "bridge,Furuno", "hold,Furuno")
  change(sheet, "hold,Desmi", "mast,Desmi")
  change(bridge, "10.0.0.1", "10.0.0.9")
}

pub fn all_files() -> List<Text> {
  [sheet, bridge, hold, mast].map(path => read_file(path) else "")
}

pub fn merged_files() -> List<Text> {
  [
    "name,address,deck,maker\nradar,10.0.0.9,hold,Furuno\npump,10.0.0.3,mast,Desmi\n",
    "# Bridge\n",
    "# Hold\n10.0.0.9 radar # May\n",
    "10.0.0.3 pump # June\n",
  ]
}

pub fn add_comment(path: Str, comment: Str) {
  write_file(path, "{read_file(path) else ""}{comment}")
}

// Returns each rescued copy of a file that the review list points to.
pub fn listed_copies(path: Str) -> List<Text> {
  folders = text_of(review_list).words().filter(word => word.starts_with("rescued/"))
  folders.filter_map(each => read_file("ship/{each}/{path.trim_prefix("ship/")}"))
}

// Runs a command, and `interfere` before each of its file operations in turn. Returns the command's
// result, and none for the other if the command ended first.
pub fn run_during<T>(command: Str, interfere: concurrent fn() -> T) -> (CommandResult, T?) {
  operation = each(1..=last_operation)
  (result, other) =
    sim.pause_at_file_operation(operation, 1m, () => run_command(command), _ => interfere())
  if operation == last_operation { expect other is none }  // So no operation was left out.
  (result, other)
}

// Starts a save in place, which lasts until the file is closed.
pub fn start_saving(path: Path, first_half: Str) -> io.File {
  file = io.open_to_write(path)
  file.resize(0)
  file.add(first_half)
  file
}

pub fn finish_saving(take file: io.File, rest: Str) {
  file.add(rest)
  file.close()
}

// The program then runs as an ordinary user, so Linux won't tell it whether the file is open.
pub fn give_away(path: Path) {
  scenarios.main_host().edit_disk((edit disk) => disk.user = 0)
  file_details.chown(path, 1001, none)
  scenarios.main_host().edit_disk((edit disk) => disk.user = 1000)
  expect io.is_open_for_writing(path) is none
  wait(1m)  // The other files aren't the program's own either, and have only just been written.
}

// Runs a command, and returns what it printed.
pub fn output_of(command: Str, exit_code: Int, logs: Str = "") -> Text {
  result = run_command(command)
  expect result.exit_code == exit_code and result.stderr.contains(logs)
  result.stdout
}

// Returns the record's lines without their times.
pub fn recorded() -> List<Text> {
  (read_file(record_file) else "").lines()
    .map(line => copy (line.cut(' ').1 else panic("it has a time")))
}

// Runs a scene in which the review list shows a clash over each device's address.
pub fn with_clashes(scene: fn()) {
  with_ship(() => {
    change(sheet, "10.0.0.", "10.0.1.")
    for path in [bridge, hold] { change(path, "10.0.0.", "10.0.2.") }
    expect output_of("sync ship", 1).count("Clash:") == 2
    scene()
  })
}
