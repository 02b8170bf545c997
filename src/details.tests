// Random edits that never clash, so a plain list of devices says exactly what the files must hold.
// Each device has its own cells, aliases and comment, which have to follow it wherever it goes.
import random
import ./rehearsal { Ship, sheet }

const decks: List<Text> = ["bridge", "hold", "mast"]
const heading = "serial,name,address,note,deck\n# Checked in May, by the electrician\n"

data Unit { id: Int, name: Text, address: Text, deck: Text }

fn Unit.row(self) -> Text {
  "SN{@id},{@name},{@address},\"Rack {@id}, 19\"\"\nleft side\",{@deck}\n"
}

fn Unit.line(self) -> Text {
  "{@address}\t{@name}  alias-{@id} unit{@id}.ship # Note {@id}\n"
}

fn path_of(deck: Str) -> Text { "decks/{deck}.hosts" }
fn table_of(units: [Unit]) -> Text { heading + units.map(unit => unit.row()).join("") }

fn ship_of(units: [Unit]) -> Ship {
  var ship = Ship {}
  ship.write(sheet, table_of(units))
  for deck in decks { ship.write(path_of(deck), "# The {deck}\n") }
  for unit in units { add_line(edit ship, unit) }
  ship.expect_no_change()
  ship
}

fn add_line(edit ship: Ship, unit: Unit) {
  ship.write(path_of(unit.deck), ship.text(path_of(unit.deck)) + unit.line())
}

fn save(edit ship: Ship, is_table: Bool, was: Unit, now: Unit) {
  if is_table { return ship.replace(sheet, was.row(), now.row()) }
  ship.replace(path_of(was.deck), was.line(), "")
  add_line(edit ship, now)
}

type Change = nothing | rename | readdress | move

// `serial` is a number that hasn't been used yet.
fn Unit.after(self, change: Change, serial: Int) -> Unit {
  match change {
    :nothing => self
    :rename => Unit { ..self, name: "name-{serial}" }
    :readdress => Unit { ..self, address: "10.1.{serial / 256}.{serial % 256}" }
    :move => Unit { ..self, deck: decks[serial % decks.size] }
  }
}

// Each side may change one field of each device, but not the same one.
fn edit_fields(edit ship: Ship, edit units: [Unit], edit rng: random.Rng, serial: Int) {
  for edit unit in units {
    var changes = Change.all.map(change => change)
    rng.shuffle(edit changes)
    number = serial + unit.id
    save(edit ship, true, unit, unit.after(changes[0], number))
    save(edit ship, false, unit, unit.after(changes[1], number))
    unit = unit.after(changes[0], number).after(changes[1], number)
  }
}

// One side deals the addresses out again, in swaps and longer cycles.
fn trade_addresses(edit ship: Ship, edit units: [Unit], edit rng: random.Rng) {
  var addresses = units.map(unit => unit.address)
  rng.shuffle(edit addresses)
  is_table = rng.below(2) == 0
  for at, edit unit in units {
    now = Unit { ..unit, address: addresses[at] }
    save(edit ship, is_table, unit, now)
    unit = now
  }
}

// One side removes a device, and after a pass puts it back at another address and on any deck.
fn remove_and_return(edit ship: Ship, edit unit: Unit, is_table: Bool, serial: Int) {
  now = unit.after(:readdress, serial).after(:move, serial)
  (path, text) = if is_table {
    (Text(sheet), unit.row())
  } else {
    (path_of(unit.deck), unit.line())
  }

  before = ship.text(path)
  ship.replace(path, text, "")
  expect ship.sync().size == 1
  ship.write(path, before)
  save(edit ship, is_table, unit, now)
  unit = now
}

fn first_units() -> List<Unit> {
  List.filled_by(5, id => Unit {
    id,
    name: "first-{id}",
    address: "10.0.0.{id + 1}",
    deck: decks[id % decks.size],
  })
}

test "details stay with their own device through renames, moves, trades and returns" (seed: u32) {
  var rng = random.new(Int(seed)), units = first_units()
  var ship = ship_of(units)
  for round in 0..10 {
    serial = round * units.size
    match rng.below(5) {
      0 => trade_addresses(edit ship, edit units, edit rng)
      1 => remove_and_return(edit ship, edit units[rng.below(5)], rng.below(2) == 0, serial)
      2 => {
        rng.shuffle(edit units)  // The electrician sorts the table.
        ship.write(sheet, table_of(units))
      }
      else => edit_fields(edit ship, edit units, edit rng, serial)
    }

    _ = ship.sync()
    ship.see_updates()
    expect ship.text(sheet) == table_of(units)
    for deck in decks {
      lines = ship.text(path_of(deck)).lines().map(line => "{line}\n")
      expect lines[0] == "# The {deck}\n"
      expect lines[1..].sorted()
        == units.filter(unit => unit.deck == deck).map(unit => unit.line()).sorted()
    }
  }
}

test "a device that returns never takes the details of another that had its name" (seed: u32) {
  var rng = random.new(Int(seed))
  var unit = Unit { id: 0, name: "fan", address: "10.0.0.1", deck: decks[rng.below(3)] }
  var ship = ship_of([unit]), rows: List<Text> = [unit.row()]
  for id in 1..=rng.below(4) {
    other = Unit { ..unit, id, address: "10.0.0.{1 + rng.below(2)}", deck: decks[rng.below(3)] }
    if rng.below(2) == 0 {
      rows.push(Unit { ..other, address: "" }.row())
    } else {
      mark = "#removed# {other.line()}"
      text = ship.text(path_of(other.deck))
      ship.write(path_of(other.deck), if rng.below(2) == 0 { mark + text } else { text + mark })
    }
  }

  rng.shuffle(edit rows)
  ship.write(sheet, heading + rows.join(""))
  is_table = rng.below(2) == 0
  remove_and_return(edit ship, edit unit, is_table, rng.below(3))
  _ = ship.sync()

  // Only the table can have several rows that the program can't choose between.
  is_in_doubt = not is_table and rows.size > 1
  expect ship.text(sheet).count(unit.address) == if is_in_doubt { 0 } else { 1 }
  expect ship.text(sheet).contains(unit.row()) != is_in_doubt
  expect ship.items().is_empty() != is_in_doubt
  lines = decks.flat_map(deck => ship.text(path_of(deck)).lines().map(line => "{line}\n"))
  expect lines.filter(line => not line.starts_with("#")) == [unit.line()]
}

// The table changes a field of some devices, and takes a few off the network and back on.
fn edit_table(edit ship: Ship, edit units: [Unit], edit rng: random.Rng, serial: Int) {
  for edit unit in units {
    if rng.below(6) == 0 {
      _ = ship.sync()
      remove_and_return(edit ship, edit unit, true, serial + unit.id)
      _ = ship.sync()
    }

    if rng.below(2) == 0 { continue }
    now = unit.after(Change.all[rng.below(4)], serial + units.size + unit.id)
    save(edit ship, true, unit, now)
    unit = now
  }

  _ = ship.sync()
}

test "keeping the table gives each device its details, whatever lines old copies lost" (seed: u32) {
  var rng = random.new(Int(seed)), units = first_units()
  var ship = ship_of(units)
  for round in 0..4 {
    open = copy ship.files
    edit_table(edit ship, edit units, edit rng, round * 2 * units.size)
    var stale = copy ship
    for deck in decks {
      if rng.below(3) > 0 { stale.files[path_of(deck)] = open[path_of(deck)] }
    }

    // A copy that keeps a change by chance counts as a new one, and a repeated line needs a person.
    if not stale.sync().is_empty() or stale.review().contains("Duplicate name") { continue }
    ship = stale
    if rng.below(2) == 0 { ship.see_updates() }
    _ = ship.settle(:table)
    ship.expect_no_change()
    lines = decks.flat_map(deck => ship.text(path_of(deck)).lines().map(line => copy line))
    expect lines.filter(line => line[0] != '#').map(line => line.words().list().join(" ")).sorted()
      == units.map(unit => unit.line().words().list().join(" ")).sorted()
    ship.see_updates()
  }
}
