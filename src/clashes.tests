// What settling does to the files, and what holds it back.
import ./merge { Side }
import ./plan { Plan }
import ./rehearsal { Ship, bridge, hold, sheet }
import ./survey { Refusal, Survey }

const mast = "decks/mast.hosts"

// Makes a pass, and settles the pairs of these names. Returns why any weren't.
fn Ship.keep(edit self, kept: Side, names: [Text]) -> List<Refusal> {
  _ = @sync()
  expect @review().contains("Clash:")
  found = Survey.of(@memory, @files)
  wanted = found.decisions.map(each => names.has(each.pair.name))
  expect wanted.count(is_wanted => is_wanted) == names.size
  (settled, refusals) = found.settled(wanted, kept, @files)
  _ = @carry_out(Plan.of(settled, @files))
  @expect_no_change()
  refusals.filter_map(refusal => refusal)
}

fn Ship.expect_refusal(edit self, kept: Side, name: Str, refusal: Refusal) {
  _ = @sync()
  before = copy self
  expect @keep(kept, [name]) == [refusal] and self == before
}

fn Ship.with_address_clash() -> Ship {
  var ship = Ship.sample()
  ship.replace(sheet, "10.0.0.1", "10.0.0.8")
  ship.replace(bridge, "10.0.0.1", "10.0.0.9")
  ship
}

test "a clashing field gets the kept side's value, and the others merge" {
  var ship = Ship.with_address_clash()
  ship.replace(sheet, "bridge,Furuno", "mast,Furuno")
  (kept, address) = each((Side.table, "10.0.0.8"), (Side.decks, "10.0.0.9"))
  expect ship.keep(kept, ["radar"]) == [] and ship.is_in_order()
  expect ship.text(sheet).contains("radar,{address},mast,Furuno")
  expect ship.text(mast) == "{address} radar x-band # May\n"
}

test "a device that the kept side lacks is removed, though its row is on a deck with no file" {
  var ship = Ship.sample()
  ship.replace(sheet, "10.0.0.3,hold", "10.0.0.3,mast")
  ship.replace(hold, "10.0.0.3 pump\n", "")
  expect ship.keep(:decks, ["pump"]) == [] and ship.text(sheet).contains("pump,,mast,Desmi")

  // Nor is that file taken for a lost one afterward.
  ship.append(sheet, "horn,10.0.0.4,mast,")
  expect ship.sync().size == 1 and ship.is_in_order()
}

test "a device that left the table is removed, or gets its row back" {
  var ship = Ship.sample()
  ship.replace(sheet, "10.0.0.1", "")
  ship.replace(bridge, "10.0.0.1 radar x-band # May\n", "")
  ship.append(hold, "10.0.0.9 radar x-band # May")
  kept = each(Side.all)
  expect ship.keep(kept, ["radar"]) == [] and ship.is_in_order()
  expect ship.text(hold).contains("#removed# 10.0.0.9 radar x-band # May") == (kept is :table)
  expect ship.text(sheet).contains("radar,10.0.0.9,hold,Furuno") == (kept is :decks)
}

test "a renamed device gets back the row or the line of its old name" {
  var ship = Ship.sample()
  ship.replace(sheet, "10.0.0.1", "")
  ship.replace(bridge, "radar", "sonar")
  ship.replace(sheet, "pump", "bilge")
  ship.replace(hold, "10.0.0.3 pump", "#removed# 10.0.0.3 pump p1 # June")
  expect ship.keep(:decks, ["radar"]) == [] and ship.keep(:table, ["pump"]) == []
  expect ship.text(hold) == "# Hold\n10.0.0.3 bilge p1 # June\n"
  expect ship.text(sheet) == """
    name,address,deck,maker
    sonar,10.0.0.1,bridge,Furuno
    gyro,10.0.0.2,bridge,Sperry
    bilge,10.0.0.3,hold,Desmi

    """
}

test "a renamed device isn't added if its old name has several addressless rows" {
  var ship = Ship.sample()
  ship.replace(sheet, "10.0.0.1,bridge,Furuno", ",bridge,Furuno\nradar,,bridge,Spare")
  ship.replace(bridge, "radar", "sonar")
  ship.expect_refusal(:decks, "radar", :needs_mending)
}

fn Ship.with_two_decks(row_deck: Str) -> Ship {
  var ship = Ship.sample()
  ship.append(sheet, "vdr,,{row_deck},Danelec")
  ship.append(bridge, "10.0.0.6 vdr # Capsule")
  ship
}

test "only the deck is chosen for a device that was put on two" {
  var ship = Ship.with_two_decks("mast")
  (kept, deck) = each((Side.table, "mast"), (Side.decks, "bridge"))
  expect ship.keep(kept, ["vdr"]) == [] and ship.is_in_order()
  expect ship.text(sheet).ends_with("vdr,10.0.0.6,{deck},Danelec\n")
  expect ship.text("decks/{deck}.hosts").ends_with("10.0.0.6 vdr # Capsule\n")
}

test "a line isn't moved to a deck that can't be one, or whose file is lost or cut" {
  var ship = Ship.with_two_decks(each("../aft", "=1", "hold"))
  ship.write(hold, each("", "10.0.0.3 pu"))
  ship.expect_refusal(:table, "vdr", :needs_mending)
}

test "a device that was put on two decks needs its line's address to be free" {
  var ship = Ship.with_two_decks("mast")
  ship.replace(bridge, "10.0.0.6", "10.0.0.3")
  ship.expect_refusal(each(Side.all), "vdr", :address_taken)
}

test "a line whose row left while its file was away is removed, or gets its row back" {
  var ship = Ship.sample()
  ship.write(hold, "")
  ship.replace(sheet, "10.0.0.3", "")
  _ = ship.sync()
  ship.write(hold, "10.0.0.3 pump\n")
  kept = each(Side.all)
  expect ship.keep(kept, ["pump"]) == [] and ship.is_in_order()
  expect ship.text(sheet).contains("pump,10.0.0.3,hold,Desmi") == (kept is :decks)
}

test "devices that are settled together may trade addresses" {
  var ship = Ship.with_address_clash()
  ship.replace(sheet, "10.0.0.2", "10.0.0.9")
  ship.replace(bridge, "10.0.0.2", "10.0.0.8")
  kept = each(Side.all)
  ship.expect_refusal(kept, each("radar", "gyro"), :address_taken)
  expect ship.keep(kept, ["radar", "gyro"]) == [] and ship.is_in_order()
}

test "a refused device frees no address" {
  var ship = Ship.with_address_clash()
  ship.replace(sheet, "10.0.0.2", "10.0.0.9")
  ship.replace(bridge, "10.0.0.2", "10.0.0.7")
  ship.append(hold, "10.0.0.8 horn!")
  expect ship.keep(:table, ["radar", "gyro"]) == [:address_taken, :address_taken]
}

test "what waited for a freed address goes across, even in a trade" {
  var ship = Ship.with_address_clash()
  ship.replace(sheet, "10.0.0.3", "10.0.0.9")
  if each(false, true) { ship.replace(sheet, "10.0.0.8", "10.0.0.3") }
  expect ship.keep(:table, ["radar"]) == [] and ship.is_in_order()
  expect ship.text(hold).contains("10.0.0.9 pump")
}

test "an address that's no part of the clash goes on waiting" {
  var ship = Ship.sample()
  ship.replace(sheet, "10.0.0.3,hold", "10.0.0.1,mast")
  ship.replace(hold, "10.0.0.3 pump\n", "")
  ship.append(bridge, "10.0.0.3 pump")
  expect ship.keep(:table, ["pump"]) == [] and ship.text(mast) == "10.0.0.3 pump\n"
  expect ship.review().starts_with("1 thing to review.\n\nDuplicate address: 10.0.0.1\n")
}

test "a flaw holds back a rename from its own side, and no other edit" {
  var ship = Ship.with_address_clash()
  ship.replace(sheet, "gyro", "gyro-a")
  ship.replace(bridge, "gyro", "gyro-b")
  (flawed, path, line) = each(
    (Side.table, sheet, "ais,10.0.0.300,aft,"),
    (Side.table, sheet, "pump,10.0.0.4,aft,"),
    (Side.decks, hold, "10.0.0.300 ais"),
    (Side.decks, hold, "10.0.0.4 pump"),
  )

  ship.append(path, line)
  ship.expect_refusal(flawed, "gyro", :needs_mending)
  expect ship.keep(flawed, ["radar"]) == [] and ship.keep(flawed.other(), ["gyro"]) == []
}

// The table is saved without the line that was added, and without the one that was removed.
fn Ship.with_old_table() -> Ship {
  var ship = Ship.sample()
  open = ship.text(sheet)
  ship.append(bridge, "10.0.0.4 horn")
  ship.write(hold, "# Hold\n")
  _ = ship.sync()
  ship.write(sheet, open)
  ship
}

test "a missing or empty file removes nothing" {
  var ship = Ship.with_old_table()
  if each(true, false) { ship.write(hold, "") } else { _ = ship.files.swap_remove(hold) }
  ship.expect_refusal(:decks, "pump", :needs_mending)
}

test "a mistyped row doesn't keep a device from being added to the table" {
  var ship = Ship.with_old_table()
  _ = ship.sync()
  ship.append(sheet, "ais,10.0.0.300,aft,")
  ship.expect_refusal(:table, "horn", :needs_mending)
  expect ship.keep(:decks, ["horn"]) == [] and ship.text(sheet).contains("horn,10.0.0.4")
}

test "a device isn't added if it has several addressless rows" {
  var ship = Ship.with_old_table()
  ship.append(sheet, "horn,,bridge,Zollner\nhorn,,bridge,Kockums")
  ship.expect_refusal(:decks, "horn", :needs_mending)
}

test "a deck that was typed in an addressless row, and isn't on the list, stays" {
  var ship = Ship.sample()
  ship.replace(sheet, "10.0.0.3,hold", ",store")
  ship.replace(hold, "10.0.0.3", "10.0.0.4")
  ship.expect_refusal(:decks, "pump", :needs_mending)
  ship.replace(sheet, "store", each("", "hold"))
  expect ship.keep(:decks, ["pump"]) == [] and ship.is_in_order()
}

test "a line that an old copy brought back is removed, though its row has another deck" {
  var ship = Ship.sample()
  open = ship.text(hold)
  ship.replace(sheet, "10.0.0.3,hold", ",store")
  _ = ship.sync()
  ship.write(hold, open)
  expect ship.keep(:table, ["pump"]) == [] and ship.is_in_order()
  expect ship.text(hold) == "# Hold\n#removed# 10.0.0.3 pump\n"
}

test "a settlement is guarded against old copies, and can be made again" {
  var ship = each(Ship.with_address_clash(), Ship.with_two_decks("mast"), Ship.with_old_table())
  name = ["vdr", "horn", "radar"].first_where(one => ship.text(bridge).contains(one))
    else panic("radar is")
  open = ship.text(sheet)
  for _ in 0..3 {
    expect ship.keep(:decks, [name]) == [] and not ship.review().contains(name)
    ship.write(sheet, open)
    ship.expect_no_change()
    expect ship.review().contains("equipment.csv was saved without an update to {name}\n")
  }
}

test "once an old copy is kept, its side's next edit goes across" {
  var ship = Ship.sample()
  ship.append(bridge, "10.0.0.4 horn")
  _ = ship.sync()
  ship.replace(sheet, "10.0.0.4", "10.0.0.5")
  expect ship.keep(:table, ["horn"]) == []
  ship.replace(sheet, "10.0.0.5,bridge", "10.0.0.5,hold")
  expect ship.sync().size == 1 and ship.is_in_order()
}

test "settling a deck leaves the line's address alone, though its row still says auto" {
  var ship = Ship.sample()
  ship.append(bridge, "10.0.0.3 horn")
  ship.append(sheet, "horn,auto,mast,")
  (kept, deck) = each((Side.table, "mast"), (Side.decks, "bridge"))
  expect ship.keep(kept, ["horn"]) == [] and ship.text(sheet).ends_with("horn,auto,{deck},\n")
  expect ship.text("decks/{deck}.hosts").ends_with("10.0.0.3 horn\n")
  expect not ship.review().contains("Clash") and ship.review().contains("No address: horn")

  ship.replace(sheet, "10.0.0.3", "10.0.0.4")
  _ = ship.sync()
  expect ship.text(sheet).ends_with("horn,10.0.0.3,{deck},\n") and ship.is_in_order()
}

// The table moves radar to the hold, whose file is then saved from an old copy.
fn Ship.with_lost_line() -> Ship {
  var ship = Ship.sample()
  open = ship.text(hold)
  if each(false, true) {
    ship.replace(sheet, "10.0.0.1", "")
    _ = ship.sync()
    ship.replace(sheet, "radar,", "radar,10.0.0.1")
  }

  ship.replace(sheet, "bridge,Furuno", "hold,Furuno")
  _ = ship.sync()
  ship.write(hold, open)
  ship.expect_no_change()
  ship
}

test "keeping the table restores the details of a moved line that an old copy lost, each time" {
  var ship = Ship.with_lost_line()
  open = ship.text(hold)
  ship.see_updates()
  for _ in 0..2 {
    ship.write(hold, open)
    expect ship.keep(:table, ["radar"]) == [] and ship.is_in_order()
    expect ship.text(hold) == "{open}10.0.0.1        radar x-band # May\n"
  }
}

test "a lost line's details follow its row's later edits" {
  var ship = Ship.with_lost_line()
  (was, now, path, line) = each(
    ("radar", "sonar", hold, "10.0.0.1        sonar"),
    ("10.0.0.1,hold", "10.0.0.7,mast", mast, "10.0.0.7        radar"),
    ("10.0.0.1", "auto", hold, "10.0.0.4        radar"),
  )

  ship.replace(sheet, was, now)
  _ = ship.sync()
  found = Survey.of(ship.memory, ship.files)
  wanted = found.decisions.map(each => each.pair.name == "radar")
  _ = ship.carry_out(Plan.of(found.settled(wanted, :table, ship.files).0, ship.files))
  _ = ship.sync()
  expect ship.text(path).ends_with("{line} x-band # May\n") and ship.is_in_order()
}

test "a removed line is only used for a lost one if it has all of that one's details" {
  var ship = Ship.with_lost_line()
  (removed, after) = each(
    ("10.0.0.1 radar x-band s1 # May, ashore", "10.0.0.1 radar x-band s1 # May, ashore\n"),
    (
      "10.0.0.1 radar x # May",
      "#removed# 10.0.0.1 radar x # May\n10.0.0.1        radar x-band # May\n",
    ),
  )

  ship.append(hold, "#removed# {removed}")
  expect ship.keep(:table, ["radar"]) == [] and ship.text(hold) == "# Hold\n10.0.0.3 pump\n{after}"
}

test "keeping the decks, or typing a lost line again, drops its details" {
  var ship = Ship.with_lost_line()
  if each(true, false) {
    expect ship.keep(:decks, ["radar"]) == []
    ship.see_updates()
    ship.replace(sheet, "radar,", "radar,10.0.0.1")
    _ = ship.sync()
  } else {
    open = ship.text(hold)
    ship.append(hold, "10.0.0.1 radar")
    ship.expect_no_change()
    ship.write(hold, open)
    ship.replace(sheet, "10.0.0.1", "10.0.0.7")
    expect ship.keep(:table, ["radar"]) == []
  }

  expect ship.text(hold).ends_with(" radar\n") and ship.is_in_order()
}
