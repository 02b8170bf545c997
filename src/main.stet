// twoshapes watch FOLDER
// twoshapes sync FOLDER
//
// Keeps FOLDER/equipment.csv and FOLDER/decks/*.hosts in agreement.
import cli
import io
import sockets
import ./review
import ./ship { AlreadyRunning, Ship }
import ./watcher

// Keeps a ship's equipment.csv and its decks/*.hosts files in agreement.
type Command =
  | watch(folder: cli.File)  // update both sides after every save, until it's stopped
  | sync(folder: cli.File)   // update both sides once

Command is cli.Cli

// A signal lets the current pass finish. One that's cut short anyway is settled by the next run.
fn watch(folder: Path) -> u8 {
  (_, received) = sockets.until_signal([:int, :term, :hup], 10s, () => watcher.run(folder))
  if received is some(signal) { Signals.exit_with_signal(signal) }
  0
}

fn sync(folder: Path) -> u8 {
  opened = Ship.open(folder)
  report = {
    _lock = opened.occupy()
    opened.sync(Map())
  }

  io.write_stdout(review.text(report.items))
  if report.is_stopped { return 2 }
  if report.items.is_empty() { 0 } else { 1 }
}

fn main() -> u8 {
  command = cli.read<Command>("twoshapes") catch e { return cli.report(e) }
  match command {
    :watch(folder) => watch(folder.path())
    :sync(folder) => sync(folder.path())
  } catch failure {
    match failure {
      AlreadyRunning(_) => io.report(2, "twoshapes: another copy is using this folder")
      io.Error(error) => io.report(2, "twoshapes: {error}")
    }
  }
}
