// What one side's files say, in a form that's the same for both sides.
import ./device { Device, Field }

// A line of a deck file, or a row of the table as a spreadsheet numbers it.
pub data Place { file: Text, number: Size }

pub data Entry { device: Device, place: Place }

// A line that should be a device but isn't. `words` are what it holds, in lower case, and
// `addresses` are those that its device may have.
pub data Flaw { place: Place, problem: Text, words: List<Text>, addresses: List<Text> }

pub data Listing { entries: List<Entry> = [], flaws: List<Flaw> = [] }

pub type Edit = add(Device) | change(Entry, Device) | remove(Entry)

// The failure for a file that makes no sense as a whole.
pub data Unreadable { file: Text, problem: Text }

// The failure for one line that isn't a device.
pub data Problem { text: Text }

pub fn Problem.invalid(field: Field, value: [u8]) -> Problem {
  if value.is_empty() { return Problem { text: "it has no {field.name}" } }
  Problem { text: "\"{value.utf8_lossy()}\" can't be a device's {field.name}" }
}

// Contents by path, relative to the ship's folder.
pub type Files = Map<Text, List<u8>>
