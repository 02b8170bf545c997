// Which clashes a review list showed, read back from its text.
import ./review { Item }

// Each clash's gist, with the name that was left out of it.
pub type LastList { clashes: Map<Text, Text?> = Map() }

pub fn LastList.parse(bytes: [u8]) -> LastList {
  var list = LastList {}
  text = bytes.utf8_lossy()
  for lines in text.lines().split_where(line => line.is_empty()) {
    if lines.first() is some(headline) and headline.starts_with("Clash: ") {
      list.clashes[gist(lines)] = without_name(headline).1
    }
  }

  list
}

// Whether it showed this clash with these values, in whichever rows and lines.
pub fn LastList.shows(self, clash: Item) -> Bool { @clashes.has(gist_of(clash)) }

// Returns the name that its headline had for this clash, if that can have changed since.
pub fn LastList.name_for(self, clash: Item) -> Text? { try @clashes.get(gist_of(clash)) }

fn gist_of(clash: Item) -> Text { gist(clash.lines().map(line => line[..])) }

fn gist(lines: [Str]) -> Text {
  details = lines.filter(line => line.starts_with("    ")).map(line => without_number(line))
  "{without_name(lines[0]).0}\n{details.sorted().join("\n")}"
}

// If both sides gave a device the same new name, a list from an older build may have its old one.
fn without_name(headline: Str) -> (Text, Text?) {
  rest = headline.strip_prefix("Clash: both sides changed ") else return (headline, none)
  (name, fields) = rest.cut('\'')
  (fields else "", name)
}

// A detail starts with a place, as in "equipment.csv row 2:", and no file's name has a colon.
fn without_number(detail: Str) -> Text {
  (place, values) = detail.cut(':')
  "{place.cut_last(' ').0}:{values else ""}"
}
