// What one side's files say, in a form that's the same for both sides.
import system
import ./device { Device, Field }

// A line of a deck file, or a row of the table as a spreadsheet numbers it.
pub data Place { file: Text, number: Size }

pub data Entry { device: Device, place: Place }

// A line that should be a device but isn't. `words` are the names that it may be for, in lower
// case, and `addresses` are those that its device may have.
pub data Flaw {
  place: Place,
  problem: Text,
  words: List<Text>,
  addresses: List<Text>,
  is_cut: Bool = false,
}

pub const no_ending = "it has no line ending, so the file may be cut short"

pub data Listing { entries: List<Entry> = [], flaws: List<Flaw> = [] }

// Returns the agreed devices whose names have gone from this side.
pub fn Listing.missing(self, agreed: [Device]) -> List<Device> {
  names = Set.of(@entries.map(entry => entry.device.name))
  agreed.filter(was => not names.has(was.name))
}

// Counts a file's last line as mistyped, whatever it was read as. The `missing` devices may have
// been in the part that was cut off, so it stands for them too.
pub fn Listing.mark_cut(edit self, last: Flaw, missing: [Device]) {
  @entries.retain(entry => entry.place != last.place)
  @flaws.retain(flaw => flaw.place != last.place)
  @flaws.push(Flaw { ..last, words: last.words + missing.map(was => was.name), is_cut: true })
}

pub type Edit = add(Device) | change(Entry, Device) | remove(Entry)

// The name that an added device had when this side last listed it, by its new one.
pub type FormerNames = Map<Text, Text>

// The failure for a file that makes no sense as a whole.
pub data Unreadable { file: Text, problem: Text }

// The failure for one line that isn't a device.
pub data Problem { text: Text }

pub fn Problem.invalid(field: Field, value: [u8]) -> Problem {
  if value.is_empty() { return Problem { text: "it has no {field.name}" } }
  Problem { text: "\"{value.utf8_lossy()}\" can't be a device's {field.name}" }
}

// Contents by path, relative to the ship's folder.
pub type Files = Map<Text, List<u8>>

// When each was last written, by path.
pub type Times = Map<Text, system.FileTime>
