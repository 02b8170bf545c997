// twoshapes watch FOLDER
// twoshapes sync FOLDER
// twoshapes settle FOLDER table|decks NAME...
// twoshapes settle FOLDER table|decks --all
//
// Keeps FOLDER/equipment.csv and FOLDER/decks/*.hosts in agreement.
import cli
import io
import sockets
import ./merge { Side }
import ./request
import ./review
import ./ship { AlreadyRunning, Report, Ship }
import ./watcher

// Keeps a ship's equipment.csv and its decks/*.hosts files in agreement.
type Command =
  | watch(folder: cli.File)  // update both sides after every save, until it's stopped
  | sync(folder: cli.File)   // update both sides once
  | settle(Settle)           // do that, and then settle clashes by keeping one side

data Settle {
  folder: cli.File,
  side: Side,         // the side to keep: table or decks
  names: List<Text>,  // any name that a clash on the review list shows
  all: Bool,          // settle every clash
} where all == names.is_empty(), "give either names or --all"

Command is cli.Cli
Settle is cli.Cli { folder as "FOLDER", side as "SIDE", names as "NAME" }

// A signal lets the current pass end. If it's cut short anyway, the next run finishes or undoes it.
fn watch(folder: Path) -> u8 {
  (_, received) = sockets.until_signal([:int, :term, :hup], 10s, () => watcher.run(folder))
  if received is some(signal) { Signals.exit_with_signal(signal) }
  0
}

fn sync(folder: Path) -> u8 {
  opened = Ship.open(folder)
  report = {
    _lock = opened.occupy()
    opened.sync(Map())
  }

  io.write_stdout(review.text(report.items))
  exit_code(report)
}

fn settle(folder: Path, options: Settle) -> u8 {
  names = if options.all { none } else { Set.of(options.names.map(name => name.lower_ascii())) }
  (settling, report) = Ship.open(folder).settle(options.side, names)
  io.write_stdout(request.text(settling.verdicts) + review.text(report.items))
  if settling.record_error is some(error) { fail error }
  is_refused = settling.verdicts.any(verdict => verdict.outcome is :refused(_))
  max(exit_code(report), if is_refused { 1 } else { 0 })
}

fn exit_code(report: Report) -> u8 {
  if report.is_stopped { return 2 }
  if report.items.is_empty() { 0 } else { 1 }
}

fn main() -> u8 {
  command = cli.read<Command>("twoshapes") catch e { return cli.report(e) }
  match command {
    :watch(folder) => watch(folder.path())
    :sync(folder) => sync(folder.path())
    :settle(options) => settle(options.folder.path(), options)
  } catch failure {
    match failure {
      AlreadyRunning(_) => io.report(2, "twoshapes: another copy is using this folder")
      io.Error(error) => io.report(2, "twoshapes: {error}")
    }
  }
}
