# One List, Two Shapes

On a ship, the electrician keeps one table of the devices on board, while technicians ashore keep a
file of names and addresses for each deck. `twoshapes` watches both, and carries each saved edit to
the other side. It keeps what only one side holds, such as comments and extra columns. When both sides
change the same thing, or two devices get one address, it chooses neither and writes a review list. It
runs on Linux, on a local disk.

The step that decides what to change is proved never to overwrite an edit, and never to copy an address
that another device has. Reading and writing the files, telling which row and line are one device, and
surviving a crash are only tested. The last sections say [exactly what's proved](#whats-proved), and
there are some [known limits](#known-limits).

## Try it
Run these in one shell, from the top of this project. The first command proves and tests the program
before it builds it, which takes a few minutes.

```sh
stet release -o out/twoshapes
export PATH="$PWD/out:$PATH"
cd "$(mktemp -d)"

mkdir -p ship/decks
printf 'name,address,deck,maker\nradar,10.0.0.1,bridge,Furuno\n' > ship/equipment.csv
printf '10.0.0.1 radar # Serviced in May\n' > ship/decks/bridge.hosts
twoshapes watch ship 2> watch.log &
sleep 2

# The electrician moves the radar to the mast, while a technician adds a gyro.
sed -i 's/bridge/mast/' ship/equipment.csv
echo '10.0.0.2 gyro' >> ship/decks/bridge.hosts
sleep 2
cat ship/equipment.csv ship/decks/mast.hosts
```

The table has gained the gyro, and the radar's line has moved to a new file, along with its comment.

```
name,address,deck,maker
radar,10.0.0.1,mast,Furuno
gyro,10.0.0.2,bridge,
10.0.0.1 radar # Serviced in May
```

Now both of them change the radar's address at once. The watcher leaves both values, and lists them.

```sh
sed -i 's/10.0.0.1/10.0.0.8/' ship/equipment.csv; sed -i 's/10.0.0.1/10.0.0.9/' ship/decks/mast.hosts
sleep 2
cat ship/review.txt
```
```
1 thing to review.

Clash: both sides changed radar's address (was 10.0.0.1)
    equipment.csv row 2: radar (10.0.0.8, mast)
    decks/mast.hosts line 1: radar (10.0.0.9, mast)
  Make both sides the same.
```

You can edit either file, or tell the program which side to keep. This keeps the table's address, and
then stops the watcher.

```sh
twoshapes settle ship table radar
kill $!
```
```
decks: changed radar: address 10.0.0.9 -> 10.0.0.8
Settled: radar (10.0.0.8, mast)

Nothing to review.
```

## The commands

    twoshapes watch FOLDER    # updates both sides after every save, until it's stopped
    twoshapes sync FOLDER     # does it once, and prints the review list
    twoshapes settle FOLDER table|decks NAME...    # settles these clashes by keeping one side
    twoshapes settle FOLDER table|decks --all

Each time that the program compares the two sides and updates them is called a *pass*. `sync` exits
with 0 if there's nothing to review, 1 if there is, and 2 if it couldn't finish. All three commands log
every change on standard error.

## The folder

| File | What it is |
|-|-|
| `equipment.csv` | This is the electrician's table. It needs the columns `name`, `address` and `deck`, and may have any others. A row with no address is equipment that isn't on the network, and one that says `auto` is given one. |
| `decks/DECK.hosts` | This is the technicians' file for one deck, with lines such as `10.0.0.1 radar alias # comment`. Moving a line to another deck's file changes its deck. A new deck's file gets the permissions of the one whose name sorts first, if it can be given that one's group. |
| `review.txt` | This says what needs a person, where it is and what to do. An item goes away once the files are mended. |
| `settled.txt` | This has a line for each clash that was settled, with the time in UTC and both sides as the list showed them. |
| `rescued/` | This holds copies that an update couldn't put anywhere else. The review list names them until they're removed. |
| `.twoshapes/` | This holds what the two sides last agreed on, and the details of lines that an old copy could lose. |

A device that's removed from one side keeps its details on the other. Its row's address is cleared,
or its line is marked `#removed#`, and either is used again if the name comes back and it can still be
read.

The sections below explain each part of the job, and NOTES.md has the finer rules.

## Known limits
Two reviews found these, and they all still stand.

**Some slips remove a device, and nothing is listed.** Its details stay on the other side, and mending
the file brings it back. That happens if:
- its line is given a loopback address, such as 127.16.0.9 for 172.16.0.9
- its row's first cell starts with `# `, even in quotes, which makes the row a comment
- its row and the one above end in ditto marks (`,"`), which CSV reads as one cell
- its row loses a separator before `auto`, or its line is joined onto a comment
- its line is moved to a file whose name doesn't end in `.hosts`, such as `MAST.HOSTS`.

A new row or line with such a slip is ignored. A lost separator can also pass for a new name or deck.

**`auto` can give the wrong address.**
- It doesn't count a `#removed#` line that no longer reads as a device, as when a note has been added
  without a `#`. So it can give that address away, as it can a deleted or commented-out line's.
- A garbled line's address can set its range, so `DNS 192.168.1.1` leads to 192.168.1.2. So can a device
  that has moved in from another deck.
- Renaming a row while it says `auto` removes the device and adds another, without its aliases or
  comment.
- Typing the address that `auto` gave into a table that you haven't reloaded counts as having seen that
  update. Any device that the same update added is then removed, unlisted.

**Some files and rows are misread.**
- A backup such as `bridge.old.hosts` is a deck, so keep backups out of `decks/`.
- Clearing the address of a row that leaves out its last cells makes it mistyped, if an earlier cell has
  an address. That's so even when the program cleared it.
- After an old copy, a "Duplicate name" item can show one device under two different names.

**With a slash after FOLDER,** a `settle` that can't write settled.txt replaces the review list with
that error. Run `sync`, or let the watcher make a pass, before you settle again.

**Files that belong to several users need care.**
- An updated file whose group can't be given loses that group, and some of its permissions. The log has
  a warning, but nothing is listed.
- Root owns what it creates in another user's folder, such as `.twoshapes/`, `decks/` and settled.txt.
  That user's own `sync` or `settle` can then fail.
- Without CAP_LEASE, root's own update can count as another user's save. On a file with no last line
  ending, the command then does its work but exits with 2.

## Renames and new devices
No file says which device is which, so a new name at a vanished name's address is taken for a rename.
These are the exceptions, and their limits.
- **Once a removal has been listed as a clash, a new name at that address is a new device.** The clash
  stays. To bring the device back, type it under the name that the other side has. A side that still
  has it at that address can still rename it. If no pass has listed the removal, as when both edits
  are in one save or a mistyped line held it back, the new name is still taken for a rename.
- **A rename waits if the other side has given the new name to another device,** and still has the old
  one. That's listed once, as "Duplicate name", with the row and the line that have the new name.
  Neither device is updated or settled until one is renamed or removed. If the rename came with a new
  address before any pass had listed it, it's a removal and an addition instead. And if the other side
  no longer has the old name, the new name's row and line are taken for one device.
- **A new name at the address of a device that an unseen update added is always another device.** It
  waits as a duplicate address, and the missing device is a clash. "Old copies" below says what's
  unseen. So a real rename is listed that way too, if it's in your first save after reloading and you
  keep nothing else of that update. Make the same rename on the other side. Settling would leave the
  row's columns, or the line's aliases and comment, under the old name.
- **So is a new name at the address of a line that an unseen update moved,** unless it has that line's
  comment or one of its aliases. If the moved line had neither, it's taken for a rename.

## Filling in an address
Type `auto`, in any case, as a row's address. A pass first carries the other edits across. Then it
gives the row the address one above the highest IPv4 address in its deck's file, adds the device to
that file, and logs the address. Mistyped lines count, and so do those marked `#removed#` that still
read as devices. Several rows for one deck get successive addresses, in row order.

**The program knows nothing of subnets.** It only adds one to the last number. If a deck's file has
a stray address from a higher range, or its subnet ends before .254, the new address may be outside
the deck's network. Nor does it know of a device that's in neither the table nor a deck's file.

If a line already has the row's name, the row gets that line's address, and its other fields merge as
usual. So saving the spreadsheet again without reloading does no harm to the address, and `auto`
can't renumber a device that keeps its name.

If no address can be given, the row stays as typed, holds nothing else back, and is tried again by
each pass. It's listed as "No address" at the end of the review list. That happens when:
- the deck's file has no IPv4 address, or its highest ends in .254 or .255
- the address is another device's, as when two decks share a range. None is skipped.
- another item on the list is in the way, such as a cut file, a repeated name, or a clash with the
  removal of the device's line.

In a deck's file, `auto` is mistyped.

## Settling clashes
`settle` does what `sync` does, and then settles the chosen items that begin "Clash:". NAME is any
name that the item shows, in any case. It prints a line for each device, and then the review list.
- Each clashing field gets the kept side's value, and the other fields merge as usual.
- A device that the kept side lacks is removed, and one that only it has is added.
- For a device "put on two decks", only the deck is chosen, and its row gets the line's address.
- Devices that are settled together may trade addresses, and what waited for a freed one goes across.

A device is refused for the first of these reasons that applies, and the others are still settled.

| Reason | What it means |
|-|-|
| `no clash is listed` | No item that begins "Clash:" shows that name now. |
| `it has changed since the review list` | review.txt didn't show this clash with these values when the command started. Read the new list, and run it again. |
| `something else must be mended first` | A repeated or taken name, a mistyped line, or a cut, missing or empty file would hold back the same edit from the kept side. Or the row to be reused has been given a deck that the list doesn't show. |
| `its address is taken` | The address to be copied counts as another device's. |

**A running watcher keeps rewriting the list.** If someone changes a clashing value after you've read
the list, the watcher lists the new one within a second or so, and `settle` then takes it as shown.
So look just before you settle. settled.txt has any value that was overridden.

It exits with 0 if nothing was refused and nothing is left to review, and else with 1. It exits with 2
for a wrong command line, if it couldn't finish, or if settled.txt can't be written, and then that
settles nothing. If it's killed or the disk fails halfway, the next pass finishes or undoes its work,
and settled.txt says which.

`settle` and the watcher wait for each other's passes. Run it as the watcher's user. Root can run it
too, but then owns settled.txt if it's the first to settle.

## Old copies
Reload a file that has changed under your editor. No file can prove that it's an old copy, so the
program follows one rule.
- An *update* is all that one pass writes to one file that already existed. Each of its *changes* is
  a device's new name, address or deck, its removal, or its addition with all three values.
- An update is *seen* once someone's save of that file keeps any of its changes, or any of a later
  update's.
- If a save undoes or alters a change in an unseen update, that edit isn't carried across. Both
  values stay, and the device is listed as a clash until it's settled or the sides are made the
  same. The save's other edits go across, even that device's other fields.
- Filling in `auto` is a change of address. A row that still says `auto` neither keeps nor undoes one.

An old copy of a deck's file can leave a line in no file at all, if an update had moved it there or
had reused a `#removed#` line. Its aliases and comment are remembered for as long as the clash lasts,
and keeping the table with `settle` brings them back. **Keeping the decks, or typing the line again,
drops them.** So does removing the device from the table.

The rule guesses wrong in both directions.
- **A deliberate edit is listed as a clash** if you reload, and your first save changes or takes
  back everything that was updated. That's likely when only one value was. Make the same edit on the
  other side. To avoid it, save once after reloading, and let a pass run before you edit.
- **An old copy goes across unlisted** if it happens to keep a change: you typed the same new value
  yourself, or a later update put a value back or took out a device that the copy never had. So
  does one that's saved after the update was seen, as from a second editor. Creating a deck's file
  isn't an update, so any save over that goes across too. A moved line's details are then lost.

## Cut files
When a file's last line has no ending, and a name that was agreed to be in that file has gone from
its side, that line counts as mistyped, even if it's a comment. Put the whole file back, or end the
line to let the edits through. The program never ends it, so what would be added after it waits.

This rule guesses wrong too.
- **A deliberate removal or rename waits** if your editor leaves off the last line ending.
- **A cut goes unnoticed** if it falls just after a line ending, and then the later devices are
  removed. So does one that loses no agreed name, as in the last row's deck or in a new device's
  line, and then the shortened value goes across.

## Shifted rows
A row with a blank address is mistyped if the next cell has its device's agreed address, as after a
stray separator. Its device is the one in its name cell, or one with no other row whose name has been
split or pushed into the next cell. This is a guess too.
- **Clearing an address waits** if the next column holds a copy of it. Clear that as well.
- **A shifted row passes for a removal** if its address has moved two cells or more, says `auto` or
  isn't the agreed one, or if the same save renames it. The line is only marked `#removed#`, and mending
  the row brings it back.

## Files that belong to other users
Run `twoshapes` as the owner of the files, or always as root, if you can. It then asks Linux whether
each file is open for writing, and updates nothing while one is. Linux won't say that about someone
else's file to an ordinary user, or to root in a container without CAP_LEASE. Two limits follow.
- **A save that stalls for over 30 seconds counts as finished.** Until then, or until the watcher
  sees it closed, a file that looks cut short stops all updates. So `sync` exits with 2 just after
  another user's removal or rename. After the 30 seconds, the devices in the unwritten part are
  removed from the other side. They come back with their details when the save ends, unless the
  file has been replaced by then.
- **A file may be replaced while it's open.** What's written to it later doesn't reach the new
  file. It's copied to `rescued/` and listed for review, if it's written within a week. For that,
  the old file is kept in a `.twoshapes-replaced/` folder beside the new one.

## Upgrading
Restart the watcher, since one from a build that has no `settle` doesn't wait for that command. Then let
one pass run before anyone edits, since older builds didn't remember listed removals or moved lines.
Details that an old copy had already lost can't be brought back.

## What's proved
A pass reads the files, decides what becomes of each device, and writes the edits. The proofs cover
the deciding, one step at a time. They don't say that a pass ends or can't crash. The code that joins
the steps is only tested, and so is all that they start from:
- what each row and line says, which are *garbled* (mistyped), and the names and addresses on those
- which row and which line are the same device, which names are taken, and what the two sides last
  agreed on
- which files are cut, missing or empty, and which removed line a device would use again
- which fields are *disputed*, because an old copy undid an update to them.

These rules are proved of carrying edits across (src/deciding.stet and src/holds.stet).
- No name, address or deck that someone has edited is overwritten or removed. So when both sides
  change a field differently, both values stay.
- Each side keeps its own value of a disputed field, and such a device is neither added nor removed.
- The one exception to those two rules is `auto`, which may give way to the address on the device's
  line. That line keeps its address, and the word `auto` isn't copied to any line.
- No address is copied that another device ends up with on either side, even on a repeated line, or
  that was found on a garbled line.
- A removal or a rename only goes across from a side that has lost the name, and that has no garbled
  line or repeated name. From the deck files, the device's file also has to be there and not empty.
- A device whose name is repeated, taken by another device or on a garbled line is *held*: it's left as
  it is on both sides.
- No line is written to a missing or empty file that a device has gone from.
- No device is added or moved to a cut file, unless it has a row or a removed line there to reuse.
- A new line is held if it has several addressless rows, if its row has been given another deck, or
  if it's remembered as having left the table while its file was away.
- Every device is merged in full, unless one of these rules stops it.

These are proved of merging the devices that aren't held (src/merge.stet and src/duplicates.stet).
- A change that only one side made reaches the other, whatever happened to the device's other
  fields. That leaves out a disputed field, a device that one side removed and the other edited, one
  that both added differently, and an address that's taken or is still `auto`.
- While a taken address waits, a device that's on both sides still gets its name and deck.
- If merging everything would leave no duplicate, nothing waits, so devices can trade addresses.
- Merging the result again changes nothing, if the same devices are paired, held and disputed. That
  a second pass over the files changes nothing is only tested.

These are proved of filling in new addresses (src/filling.stet).
- It only changes a new device whose row says `auto`, and that has no line and isn't held or disputed.
  That device gets the same name, address and deck on both sides.
- No other device ends up with that address on either side, and it wasn't found on a garbled line.
- That it's a real address, one above the deck's highest, is only tested. So is that one is given
  whenever it can be.

These are proved of settling (src/request.stet and src/settling.stet).
- An edit is only overridden on a device that was chosen, that wasn't refused, and whose clashes
  were all found on the last list. Which names and clashes a device has, and reading that list, are
  only tested. So is leaving alone a deck that was typed in an addressless row.
- A settled device ends up with the kept side's value of each clashing field on both sides. If only
  one side had the device, it's added or removed to match the kept side. For one that was "put on two
  decks", only the deck is chosen.
- A row that says `auto` doesn't change its line's address here either, and the word isn't copied to
  a line. A kept row that says `auto` and has no line is left as a new device, to be filled in.
- A removal or a rename only goes across from a side that has no garbled line. From the deck files,
  the device's file also has to be there and not empty.
- No address is copied that another device ends up with on either side, or that was found on a
  garbled line.

The rules above on repeated and taken names and on cut, missing and empty files are meant for filling
in and settling too. Where those two lists don't repeat them, that's only tested.

These are proved of the steps before and after the deciding.
- Each row and each line is paired with exactly one device (src/pairing.stet).
- Each decision to change a side becomes one edit to that side, and there are no others
  (src/plan.stet).
- Each row that's still read as `auto` gets a "No address" item (src/review.stet). Making the review
  list from the files as the pass leaves them, and writing it, are only tested.

## What's only tested
Everything else is only tested.
- Examples test reading both formats, finding what's on a garbled line, writing the edits into the
  files, telling which entries are one device, following renames, and what's remembered between passes.
- Old copies of random histories are compared with a plain reading of the rule. That tests which updates
  have been seen, which fields an old copy disputes, and when that ends.
- Random histories also test that a listed clash outlasts a new device at any address on either side,
  and that an old copy's new device is never one that it lacks.
- Each way of taking a name is tested to change nothing. Once the name is freed, the files have to end
  as if it had never been taken.
- Keeping the table is tested to restore the details that old copies lost, after random moves and after
  a crash.
- Random edits test that comments, aliases and columns survive and stay with their own device, that the
  review list names whatever is held back, and that a second pass changes neither the files nor the
  list. Edits that don't clash are compared with a plain list of devices.
- Both formats are cut at every byte, to test which files count as cut. Random aliases test which of
  those are listed.
- Examples test that a clash is settled unless one of the four reasons applies, and which is given.
  Random edits and old copies test that settling keeps comments, aliases and columns, and is guarded as
  an update.
- settled.txt is tested to have each settlement once, and no other. That's tried with a kill, a power
  cut, a disk error and someone's save at each file operation, and beside the watcher and another
  `settle`.
- `auto` is tested to get one address after a kill, a power cut, or a save at each file operation. It's
  also mixed with random edits, old copies and settlements.
- Some slips are tested to change nothing on the other side: rows in any order, a stray separator, and
  hosts lines that have run together outside a comment. A lost separator in a row with a real address is
  only tested to remove nothing, and so is a stray one after the address in a short or padded row.
- What's saved in the table while a deck's file is away is tested to stand once that file is back.
- A simulated disk tests that no save is lost, and that one in progress removes nothing. It tries a
  kill, a power cut, a disk error, and someone saving or opening a file, at each file operation of a
  pass.
- A new deck file's permissions, a file that may not be replaced, and other users' files are simulated.
  test/new_deck.sh, test/denied.sh and test/others.sh also try real ones, but only when root runs them.
- Scripts run the watcher with real saves, and a ship of 50,000 devices. A pass over those was measured
  at about half a second, and at up to three when all of them change or clash. Settling 50,000
  clashes took three seconds, and five with all their names on the command line. Filling in 50,000
  rows took two.

The runtime checks that it touches no file outside FOLDER.

## Working on the code
Run `stet test` as you work. A change has to pass `stet prove --thorough`, and then
`stet test --thorough --scripts`.

Start reading at src/ship.stet, which makes one pass. It has src/survey.stet decide what becomes of
each device, src/plan.stet turn that into new files, src/state.stet write them, and src/review.stet
list what's left. Tests of the rules use the ship in memory that src/rehearsal.tests gives them. Those
in src/main.tests and src/commands/ run the real commands on a simulated machine, and the scripts in
test/ run the built program.
