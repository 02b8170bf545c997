# One List, Two Shapes

`twoshapes` keeps a ship's equipment table and its per-deck network files in agreement, whichever
side is edited. It merges changes to different fields, keeps what only one side holds, and writes
clashes and duplicates to a review list. It runs on Linux, on a local disk.

    twoshapes watch FOLDER    # updates both sides after every save, until it's stopped
    twoshapes sync FOLDER     # does it once, and prints the review list

`sync` exits with 0 if there's nothing to review, 1 if there is, and 2 if it couldn't finish. Both
log every change on standard error. To build it, run `stet release -o out/twoshapes`.

## The folder

| File | What it is |
|-|-|
| `equipment.csv` | The electrician's table. It needs the columns `name`, `address` and `deck`, and may have any others. A row with no address is equipment that isn't on the network. |
| `decks/DECK.hosts` | The technicians' file for one deck, with lines such as `10.0.0.1 radar alias # comment`. Moving a line to another file changes its deck. A new deck's file gets the permissions of the one whose name sorts first. |
| `review.txt` | What needs a person, where it is and what to do. An item goes away once the files are mended. |
| `rescued/` | Copies that an update couldn't put anywhere else. The review list names them until they're removed. |
| `.twoshapes/` | What the two sides last agreed on. |

A device that's removed from one side keeps its details on the other. Its row's address is cleared,
or its line is marked `#removed#`, and either is used again if the name comes back.

NOTES.md has the finer rules.

## Old copies
Reload a file that has changed under your editor. No file can prove that it's an old copy, so the
program follows one rule.
- An *update* is all that one pass writes to one file that already existed. Each of its *changes* is
  a device's new name, address or deck, its removal, or its addition with all three values.
- An update is *seen* once someone's save of that file keeps any of its changes, or any of a later
  update's.
- If a save undoes or alters a change in an unseen update, that edit isn't carried across. Both
  values stay, and the device is listed as a clash until the sides are made the same. The save's
  other edits go across, even that device's other fields.

The rule guesses wrong in both directions.
- **A deliberate edit is listed as a clash** if you reload, and your first save changes or takes
  back everything that was updated. That's likely when only one value was. Make the same edit on the
  other side. To avoid it, save once after reloading, and let a pass run before you edit.
- **An old copy goes across unlisted** if it happens to keep a change: you typed the same new value
  yourself, or a later update put a value back or took out a device that the copy never had. So
  does one that's saved after the update was seen, as from a second editor. Creating a deck's file
  isn't an update, so any save over that goes across too.

## Cut files
When a file's last line has no ending, and a name that was agreed to be in that file has gone from
its side, that line counts as mistyped, even if it's a comment. Put the whole file back, or end the
line to let the edits through. The program never ends it, so what would be added after it waits.

This rule guesses wrong too.
- **A deliberate removal or rename waits** if your editor leaves off the last line ending.
- **A cut goes unnoticed** if it falls just after a line ending, and then the later devices are
  removed. So does one that loses no agreed name, as in the last row's deck or in a new device's
  line, and then the shortened value goes across.

## Files that belong to other users
Run `twoshapes` as root, or as the owner of the files, if you can. It then asks Linux whether each
file is open for writing, and updates nothing while one is. Linux won't say that about someone
else's file to an ordinary user, or to root in a container without CAP_LEASE. Two limits follow.
- **A save that stalls for over 30 seconds counts as finished.** Until then, or until the watcher
  sees it closed, a file that looks cut short stops all updates. So `sync` exits with 2 just after
  another user's removal or rename. After the 30 seconds, the devices in the unwritten part are
  removed from the other side. They come back with their details when the save ends, unless the
  file has been replaced by then.
- **A file may be replaced while it's open.** What's written to it later doesn't reach the new
  file. It's copied to `rescued/` and listed for review, if it's written within a week. For that,
  the old file is kept in a `.twoshapes-replaced/` folder beside the new one.

## Try it

```sh
mkdir -p ship/decks
printf 'name,address,deck,maker\nradar,10.0.0.1,bridge,Furuno\n' > ship/equipment.csv
printf '10.0.0.1 radar # Serviced in May\n' > ship/decks/bridge.hosts
twoshapes sync ship

# The electrician moves the radar, while a technician gives it a new address.
sed -i 's/bridge/mast/' ship/equipment.csv
sed -i 's/10.0.0.1/10.0.0.2/' ship/decks/bridge.hosts
twoshapes sync ship
cat ship/equipment.csv       # radar,10.0.0.2,mast,Furuno
cat ship/decks/mast.hosts    # 10.0.0.2 radar # Serviced in May

# Now they both change its address.
sed -i 's/10.0.0.2/10.0.0.8/' ship/equipment.csv
sed -i 's/10.0.0.2/10.0.0.9/' ship/decks/mast.hosts
twoshapes sync ship
```
```
1 thing to review.

Clash: both sides changed radar's address (was 10.0.0.2)
    equipment.csv row 2: radar (10.0.0.8, mast)
    decks/mast.hosts line 1: radar (10.0.0.9, mast)
  Make both sides the same.
```

## What's proved
These cover the middle of a pass. They start from the rows and lines that were read, the names and
addresses found on garbled lines, the way that entries were paired up by device, and the files that
were found to be cut and the fields that an old copy was found to dispute. They end at the list of
edits for each side. They don't say that a pass ends or can't crash.

Deciding what becomes of each device (`decide` in src/survey.stet):
- No name, address or deck that someone has edited is overwritten or removed. So when both sides
  change a field differently, both values stay.
- Each side keeps its own value of a disputed field, and such a device is neither added nor removed.
- No address is copied that another device ends up with on either side, even on a repeated line, or
  that was found on a garbled line.
- A device is only removed or renamed on one side if its name has gone from the other, that side has
  no garbled line or repeated name, and, for the deck files, its deck's file is there and not empty.
- A device whose name is repeated, or on a garbled line, is left as it is. No line is written to a
  missing or empty file that a device has gone from.
- No device is added or moved to a cut file, unless it has a row or a removed line there to reuse.
- A new line is held if it has several addressless rows, if its row has been given another deck, or
  if it's remembered as having left the table while its file was away.
- Every device is merged in full, unless the address that it needs is taken, or it's held for one
  of those reasons.

Merging (src/merge.stet and src/duplicates.stet):
- A change that only one side made reaches the other, whatever happened to the device's other
  fields, unless one side removed it and the other edited it, both added it differently, it's
  disputed, or its address waits. While an address waits, a device that's on both sides still gets
  its name and deck.
- If merging everything would leave no duplicate, nothing waits, so devices can trade addresses.
- Merging the result again changes nothing, for one device or for all of them together. That's with
  the same devices paired, held and disputed, so a second pass over the files is only tested.

Around those:
- Each row and each line is paired with exactly one device (src/pairing.stet).
- Each decision to change a side becomes one edit to that side, and there are no others
  (src/plan.stet).

## What's only tested
- Reading both formats, finding what's on a garbled line, writing the edits into the files, which
  entries are the same device, following renames, and what's remembered for the next pass.
- Which updates have been seen, which fields an old copy disputes, and when that ends. Old copies of
  random histories are compared with a plain reading of the rule.
- Which files are cut, tried at every byte of both formats, and which aliases are listed.
- A new deck file's permissions. They're simulated, and test/new_deck.sh tries real ones as root.
- That comments, aliases and columns survive and stay with their own device, that the review list
  names whatever is held back, and that a second pass changes nothing. Random edits to both sides
  test these, and those without clashes are compared with a plain list of devices.
- That slips change nothing on the other side: rows in any order, a stray separator, and hosts lines
  that have run together outside a comment. A lost separator is only tested to remove nothing.
- That what's saved in the table while a deck's file is away still stands when it's back.
- That an update is undone if a file may not be replaced. test/denied.sh tries real ones, as root.
- That no save is lost, and that one in progress removes nothing. A simulated disk tries a kill, a
  power cut, a disk error, and someone saving or opening a file, at each file operation of a pass.
- Other users' files, within the limits above. They're simulated, and test/others.sh tries real
  ones as root without the capability to ask whether they're open. It's skipped for other users.
- The watcher itself, with real saves, and a ship of 50,000 devices. A pass over those was measured
  at about half a second, and at up to two when all of them change.

The runtime checks that it touches no file outside FOLDER.
