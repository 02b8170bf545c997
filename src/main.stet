// twoshapes sync FOLDER
//
// Keeps FOLDER/equipment.csv and FOLDER/decks/*.hosts in agreement.
import cli
import io
import ./review
import ./ship { AlreadyRunning, Ship }

// Keeps a ship's equipment.csv and its decks/*.hosts files in agreement.
type Command =
  | sync(folder: cli.File)  // update both sides once

Command is cli.Cli

fn sync(folder: Path) -> u8 {
  report = Ship.open(folder).sync()
  io.write_stdout(review.text(report.items))
  if report.is_stopped { return 2 }
  if report.items.is_empty() { 0 } else { 1 }
}

fn main() -> u8 {
  command = cli.read<Command>("twoshapes") catch e { return cli.report(e) }
  match command {
    :sync(folder) => sync(folder.path())
  } catch failure {
    match failure {
      AlreadyRunning(_) => io.report(2, "twoshapes: another copy is using this folder")
      io.Error(error) => io.report(2, "twoshapes: {error}")
    }
  }
}
