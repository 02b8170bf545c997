// One side makes random changes over several passes, and then the other saves a copy of any age.
// A plain history of numbered devices says, by README.md's rule, which updates weren't seen.
import random
import ./device { Device, Field }
import ./listing { Files }
import ./rehearsal { Ship, sheet }
import ./survey { Survey }

const decks: List<Text> = ["bridge", "hold", "mast"]

// By number, which the files don't show.
type Devices = Map<Int, Device>

// What both sides had after one pass.
data Version { devices: Devices, files: Files }

fn paths_of(is_table: Bool) -> List<Text> {
  if is_table { [sheet] } else { decks.map(deck => "decks/{deck}.hosts") }
}

fn is_in(path: Str, device: Device?) -> Bool {
  device is some(one) and (path == sheet or path == "decks/{one.deck}.hosts")
}

fn save(edit ship: Ship, path: Str, devices: Devices) {
  listed = devices.values().filter(one => is_in(path, one))
  if path == sheet {
    rows = listed.map(one => "{one.name},{one.address},{one.deck}\n")
    ship.write(path, "name,address,deck\n{rows.join("")}")
  } else {
    ship.write(path, "# Deck\n{listed.map(one => "{one.address} {one.name}\n").join("")}")
  }
}

fn devices_on(ship: Ship, is_table: Bool) -> List<Device> {
  found = Survey.of(ship.memory, ship.files)
  side = if is_table { found.equipment.listing } else { found.decks.listing }
  side.entries.map(entry => entry.device)
}

// `serial` hasn't been used yet.
fn new_device(serial: Int) -> Device {
  Device { name: "name-{serial}", address: "10.0.0.{serial}", deck: decks[serial % 3] }
}

fn with_field(one: Device, field: Field, from: Device) -> Device {
  match field {
    :name => Device { ..one, name: from.name }
    :address => Device { ..one, address: from.address }
    :deck => Device { ..one, deck: from.deck }
  }
}

const numbers = 5

// Makes up to four passes, each after one side has saved a change to a few of the devices.
fn make_history(edit ship: Ship, is_table: Bool, edit rng: random.Rng) -> List<Version> {
  var devices = Map.of([0, 1, 2], number => (number, new_device(number + 1)))
  for path in paths_of(true) + paths_of(false) { save(edit ship, path, devices) }
  ship.expect_no_change()

  var history: List<Version> = [Version { devices, files: ship.files }], removed = Set<Int>()
  for pass in 1..=1 + rng.below(4) {
    for number in 0..numbers {
      if rng.below(3) > 0 or removed.has(number) { continue }
      fresh = new_device(pass * numbers + number)
      if not devices.has(number) {
        devices[number] = fresh
      } else if rng.below(5) == 0 {
        _ = devices.swap_remove(number)
        removed.add(number)
      } else {
        devices[number] = with_field(devices[number], Field.all[rng.below(3)], fresh)
      }
    }

    for path in paths_of(is_table) { save(edit ship, path, devices) }
    _ = ship.sync()
    history.push(Version { devices, files: ship.files })
  }

  history
}

// What one pass did to one device.
data Step { pass: Int, number: Int, was: Device?, now: Device? }

fn Step.changes(self, field: Field) -> Bool { @was?.get(field) != @now?.get(field) }

fn Step.is_kept(self, path: Str, saved: Devices) -> Bool {
  one = saved.get(@number)
  if not is_in(path, @now) { return not is_in(path, one) }
  if @was is none { return one == @now }
  is_in(path, one)
    and Field.all.any(field => @changes(field) and one?.get(field) == @now?.get(field))
}

fn steps_in(history: [Version], path: Str) -> List<Step> {
  var steps = List<Step>()
  for pass in 1..history.size {
    for number in 0..numbers {
      (was, now) = (history[pass - 1].devices.get(number), history[pass].devices.get(number))
      if was != now and (is_in(path, was) or is_in(path, now)) {
        steps.push(Step { pass, number, was, now })
      }
    }
  }

  steps
}

// Returns the last pass whose update to this file has been seen, and the steps since.
fn unseen_steps(history: [Version], path: Str, saved: Devices) -> (Int, List<Step>) {
  steps = steps_in(history, path)
  seen = steps.last_where(step => step.is_kept(path, saved))?.pass else 0
  (seen, steps.filter(step => step.pass > seen))
}

// Whether a device that `saved` lacks was added by an unseen update, and its file has seen nothing
// of it. Only `paths` have been saved.
fn is_unloaded(history: [Version], paths: [Text], saved: Devices, number: Int) -> Bool {
  own_steps = paths_of(paths.has(sheet)).map(path => {
    steps = if paths.has(path) {
      unseen_steps(history, path, saved).1
    } else {
      steps_in(history, path)
    }

    (path, steps.filter(step => step.number == number))
  })

  latest = history[history.size - 1].devices.get(number)
  own_steps.any(((_, steps)) => steps.any(step => step.was is none))
    and own_steps.any(
      ((path, steps)) => is_in(path, latest) and steps.any(step => not is_in(path, step.was))
    )
}

fn try_old_copy(edit rng: random.Rng) {
  var ship = Ship {}
  is_table = rng.below(2) == 0  // the side that saves the old copy
  history = make_history(edit ship, not is_table, edit rng)
  latest = history[history.size - 1]
  age = rng.below(history.size)
  is_whole_side = is_table or rng.below(2) == 0
  paths: List<Text> = if is_whole_side {
    paths_of(is_table)
  } else {
    [paths_of(false)[rng.below(3)]]
  }

  // The copy may have an edit of its own. A new name is another device unless it's at the agreed
  // address, and the old name has gone from its side.
  var saved = copy history[age].devices
  (edited, field) = (rng.below(numbers), Field.all[rng.below(if is_table { 3 } else { 2 })])
  is_repeated = not is_whole_side and latest.devices.get(edited)?.deck != saved.get(edited)?.deck
  has_edit = saved.get(edited) is some(one)
    and paths.any(path => is_in(path, one))
    and (field is not :name
      or (latest.devices.get(edited)?.address == one.address and not is_repeated))
    and with_field(one, field, new_device(100)) != one
  if has_edit {
    saved[edited] = with_field(saved[edited], field, new_device(100))
  }

  // It's another device there too, if an unseen update added the one that it replaces.
  others_saved = saved.filter((number, _) => number != edited)
  is_another = has_edit and field is :name and is_unloaded(history, paths, others_saved, edited)

  var unseen = List<Step>(), is_misjudged = false
  for path in paths {
    save(edit ship, path, saved)
    ship.append(path, "# Mine")  // These files have no times, so a save has to change a byte.
    (seen, steps) = unseen_steps(history, path, if is_another { others_saved } else { saved })
    unseen.append(steps)
    if seen > age { is_misjudged = true }
  }

  _ = ship.sync()
  others = devices_on(ship, not is_table)

  // The rule takes some old copies for new ones, as README.md says. Then only this much holds.
  if is_misjudged {
    for step in unseen {
      for changed in Field.all.filter(each => step.changes(each) and each is not :deck) {
        value = (latest.devices.get(step.number) else continue).get(changed)
        expect others.any(one => one.get(changed) == value)
      }
    }

    return
  }

  var expected = copy latest.devices
  if has_edit and not is_another and edit expected.get(edited) is some(one) {
    own_steps = unseen.filter(step => step.number == edited)
    if not is_repeated and not own_steps.any(step => step.changes(field)) {
      // A device whose name differs waits while its side has a repeated line.
      is_held = one.name != saved[edited].name and ship.review().contains("Duplicate name")
      if is_held {
        expect ship.review().contains("may be meant for these\n    {one.name}, renamed")
      }

      if not is_held { one = with_field(one, field, saved[edited]) }
    }
  }

  expect Set.of(others) == Set.of(expected.values()) and others.size == expected.size
  for step in unseen {
    name = expected.get(step.number)?.name else saved[step.number].name
    expect ship.review().contains("was saved without an update to {name}\n")
  }

  clashes = Set.of(unseen.map(step => step.number)).size
  expect ship.review().count("was saved without an update") == clashes

  // The clashes outlast further saves on both sides, and end when either side gives way.
  for path in paths_of(true) + paths_of(false) { ship.append(path, "# Saved") }
  ship.expect_no_change()
  expect ship.review().count("was saved without an update") == clashes
  if is_whole_side and rng.below(2) == 0 {
    for path in paths_of(not is_table) { save(edit ship, path, saved) }
  } else {
    for path in paths { save(edit ship, path, expected) }
  }

  ship.expect_no_change()
  expect ship.is_in_order()
}

test "no save undoes or replaces a change in an unseen update" (seed: u32) {
  var rng = random.new(Int(seed))
  for _ in 0..10 { try_old_copy(edit rng) }
}

// An old copy of the file at `path` adds a device at the address of one that it lacks.
fn try_new_device(edit rng: random.Rng) {
  var ship = Ship {}
  is_table = rng.below(2) == 0
  history = make_history(edit ship, not is_table, edit rng)
  (age, latest) = (rng.below(history.size), history[history.size - 1].devices)
  var saved = copy history[age].devices
  number = rng.choice(latest.keys().filter(each => not saved.has(each))) else return
  lacked = latest[number]
  path = if is_table { Text(sheet) } else { "decks/{lacked.deck}.hosts" }
  if unseen_steps(history, path, saved).0 > age { return }  // The rule takes it for a new copy.

  added = Device { ..lacked, name: "newcomer" }
  saved[numbers] = added
  save(edit ship, path, saved)
  ship.expect_no_change()
  expect ship.review().contains("was saved without an update to {lacked.name}\n")
  expect ship.review().contains("Duplicate address: {lacked.address}\n")

  // Given an address of its own, it's added, and the other side has lost nothing.
  saved[numbers] = Device { ..added, address: "10.0.1.1" }
  save(edit ship, path, saved)
  _ = ship.sync()
  expect Set.of(devices_on(ship, not is_table)) == Set.of(latest.values() + [saved[numbers]])
  expect ship.review().contains("was saved without an update to {lacked.name}\n")
}

test "a device that an old copy adds is never one that an unseen update added" (seed: u32) {
  var rng = random.new(Int(seed))
  for _ in 0..10 { try_new_device(edit rng) }
}
