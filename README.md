# One List, Two Shapes

`twoshapes` keeps a ship's equipment table and its per-deck network files in agreement, whichever
side is edited. It merges changes to different fields, keeps what only one side holds, and writes
clashes and duplicate addresses to a review list. It runs on Linux, on a local disk.

    twoshapes watch FOLDER    # updates both sides after every save, until it's stopped
    twoshapes sync FOLDER     # does it once, and prints the review list

`sync` exits with 0 if there's nothing to review, 1 if there is, and 2 if it couldn't finish. Both
log every change on standard error. To build it, run `stet release -o out/twoshapes`.

## The folder

| File | What it is |
|-|-|
| `equipment.csv` | The electrician's table. It needs the columns `name`, `address` and `deck`, and may have any others. A row with no address is equipment that isn't on the network. |
| `decks/DECK.hosts` | The technicians' file for one deck, with lines such as `10.0.0.1 radar alias # comment`. Moving a line to another file changes its deck. |
| `review.txt` | What needs a person, where it is and what to do. An item goes away once the files are mended. |
| `.twoshapes/` | What the two sides last agreed on. |

A device that's removed from one side keeps its details on the other. Its row's address is cleared,
or its line is marked `#removed#`, and either is used again if the name comes back.

Reload a file that has changed under your editor: saving an old copy counts as changing its values
back. NOTES.md has the other open questions, and the finer rules.

## Try it

```sh
mkdir -p ship/decks
printf 'name,address,deck,maker\nradar,10.0.0.1,bridge,Furuno\n' > ship/equipment.csv
printf '10.0.0.1 radar # Serviced in May\n' > ship/decks/bridge.hosts
twoshapes sync ship

# The electrician moves the radar, while a technician gives it a new address.
sed -i 's/bridge/mast/' ship/equipment.csv
sed -i 's/10.0.0.1/10.0.0.2/' ship/decks/bridge.hosts
twoshapes sync ship
cat ship/equipment.csv       # radar,10.0.0.2,mast,Furuno
cat ship/decks/mast.hosts    # 10.0.0.2 radar # Serviced in May

# Now they both change its address.
sed -i 's/10.0.0.2/10.0.0.8/' ship/equipment.csv
sed -i 's/10.0.0.2/10.0.0.9/' ship/decks/mast.hosts
twoshapes sync ship
```
```
1 thing to review.

Clash: both sides changed radar's address (was 10.0.0.2)
    equipment.csv row 2: radar (10.0.0.8, mast)
    decks/mast.hosts line 1: radar (10.0.0.9, mast)
  Make both sides the same.
```

## What's proved
These are about the merge, once the files have been read and their entries paired up by device
(src/merge.stet and src/duplicates.stet).
- A merge never overwrites or removes a name, address or deck that someone has edited. So when both
  sides change a field differently, both values stay.
- In the merge of one device, a change that only one side made reaches the other, whatever happened
  to its other fields, unless one side removed it and the other edited it. Merging again changes
  nothing.
- A merge never copies an address that another device ends up with, on either side.

## What's only tested
- Reading and writing both formats, pairing entries, following renames, and that comments, aliases
  and columns survive.
- That a change is held back only for a reason, that the review list then names it, and that a
  second pass over the files changes nothing. Random edits to both sides test the last two.
- That no save is lost. A simulated disk tries a kill, a power cut, a disk error and someone's save
  at each file operation of a pass.
- The watcher itself, with real saves, and a ship of 50,000 devices. A pass over those was measured
  at about half a second.

The runtime checks that it touches no file outside FOLDER.
