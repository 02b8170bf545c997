# Reviews

## 2027-01-09, at 58c0dc0

### What was tried
All of it went through the built program.
- 10,000 random histories of edits, `auto`, old copies, cut and missing files, and settlements. Each
  was checked for lost details, copied duplicates, unlisted differences and a second pass's changes.
- 10,000 tables with random columns, separators, quotes, encodings and line endings, which were then
  garbled along with the deck files. Nothing panicked, and no cell changed that shouldn't have.
- Ships of 50,000 devices: all `auto`, one name, one address, all mistyped, chains of addresses, and
  5,000 decks. No run took over two seconds, on a memory disk.
- The watcher, with a spreadsheet that's never reloaded, a slow save, a flood of events, and `decks/`
  swapped or away. Also 100 kills during `sync`, links, pipes, ACLs, and output sent to its own files.
- Not tried: running as a second user, and real power cuts.

### Bugs
**1. `auto` gives away a `#removed#` line's address if someone has added a note to that line.**

```sh
mkdir -p ship/decks
printf 'name,address,deck\nais,auto,bridge\n' > ship/equipment.csv
printf '10.1.0.9 radar\n#removed# 10.1.0.10 vdr (ashore for repair)\n' > ship/decks/bridge.hosts
twoshapes sync ship
```
- Right: ais gets 10.1.0.11. The ticket and README.md count "lines marked `#removed#`", and a note
  at the end of what's already a comment is an ordinary thing to type. The same line does count
  without its note, and also without its mark.
- Seen: ais gets 10.1.0.10 on both sides, with "Nothing to review." and exit 0. When vdr is put back
  at its address, it waits as a duplicate. `#removed# 10.1.0.10` and `#removed# 10.1.0.10/24 vdr`
  aren't counted either.

**2. A row that says `auto` and has lost a separator can be dropped without a word.** This is minor,
as it needs a blank cell after the address.

```sh
mkdir ship
printf 'deck,name,address,maker\nbridge,radar,10.1.0.9,Furuno\nbridge,vdr,10.1.0.10,\n' > ship/equipment.csv
twoshapes sync ship
sed -i 's/bridge,vdr,10.1.0.10,/bridgevdr,auto,/' ship/equipment.csv
twoshapes sync ship
```
- Right: row 3 is "Not understood" and vdr stays, as happens with `bridgevdr,10.1.0.10,`. NOTES.md
  lets some lost separators pass for edits, but not one that leaves the address blank "with an
  address in an earlier cell". And each `auto` has to be filled in or listed.
- Seen: vdr's line is marked `#removed#`, with "Nothing to review." and exit 0. A new row
  `bridge vdr,auto,` is likewise neither filled in nor listed.

### For the owner to decide
Each of these was seen, and could hurt. All but the last three follow from README.md or NOTES.md.
- **Typing in the address that `auto` gave can remove a technician's device.** One pass adds gyro to
  the table and fills in vdr. The electrician copies vdr's address from the log into the spreadsheet
  that's still open, and saves. That counts as having seen the update, so gyro is removed, unlisted.
- **One moved device turns a deck's `auto` to another deck's range.** Move 10.2.0.2 to a deck of
  10.1.0.x, and its next row gets 10.2.0.3. Correcting the deck of a row that was just filled in does
  that too. The first deck's own `auto` rows can then wait, as their address is taken.
- **A garbled line sets the highest address.** With `netmask 255.255.255.0` in the file, `auto` gives
  255.255.255.1, and with `DNS 192.168.1.1` it gives 192.168.1.2. Only the garbled line is listed.
- **A deleted line's address is given out at once.** That goes for the highest line when it's deleted,
  commented out, or lost in a cut just after a line ending. After the cut, putting the file back
  lists a duplicate.
- **Renaming a row while it says `auto` renumbers the device,** as a removal and an addition. Its
  aliases and comment stay on the removed line. If no address can be given, it's still removed.
- **Decks that share a range wait,** as the first open question in NOTES.md says.
- **A first cell such as `# 2 pump` makes its row a comment,** even in quotes or in an extra column.
  The device is removed from its deck's file, and an `auto` in such a row is neither filled nor listed.
- **A lost separator or line break can pass for an edit, unlisted.** `a,10.1.0.1,holdF` moves a to a
  new deck, and a line that's joined onto a comment clears its row's address.
- **Ditto marks typed in a text editor swallow a row.** If two rows end in `,"`, CSV reads them as
  one, so the second device is removed, unlisted.
- **If root is the first to settle, root owns settled.txt,** with mode 644, in another user's folder.
  By README.md, that user's `settle` would then fail.
- **After an old copy, "Duplicate name" can head two different names,** such as b and g, and its
  headline can change from one to the other on the next pass. The files don't change.

## 2027-01-09, second review, at 14b66fa

### What was tried
The code is as the review above found it, so its bugs and gaps still stand. This one left `auto` and
random input aside, and followed cases made by hand through the built program, on a real disk.
- Which entries count as one device: renames that meet additions and other renames, and new devices
  added while a clash is open. Also whether the program can read back what it writes.
- Short rows, shifted cells, odd address spellings, backups in `decks/`, a ship inside a ship, and
  FOLDER given as a link, as `.` and with a slash at its end.
- A minute of three writers, two `settle` loops and the watcher at once. All 2,374 added devices
  reached both sides with their details.
- 50,000 devices all renamed and then undone by an old copy, or clashing in a chain, and a million
  blank rows, a 4 MB cell, 2,000 garbled decks and 60 unseen updates. No timed run took four seconds.
- Other users' files, by root without its capabilities. A real second user still hasn't been tried.

### Bugs
**1. While a removal clashes, a new device at the freed address is merged with the removed one.**

```sh
mkdir ship
printf 'name,address,deck,maker\nradar,10.1.0.9,bridge,Furuno\nvdr,10.1.0.10,bridge,JRC\n' > ship/equipment.csv
twoshapes sync ship
sed -i 's/10.1.0.10,bridge/10.2.0.5,mast/' ship/equipment.csv
sed -i '/vdr/s/^/#removed# /' ship/decks/bridge.hosts
twoshapes sync ship    # lists the clash, and no device has 10.1.0.10 on either side now
echo '10.1.0.10 printer # chart table' >> ship/decks/bridge.hosts
twoshapes sync ship
```
- Right: printer is added at 10.1.0.10 on the bridge, and vdr's clash stays. By NOTES.md, it only ends
  when it's settled, the sides are made the same, or one goes back. NOTES.md does take "a new name at
  a vanished name's address" for a rename, but an earlier pass has already listed this as a removal,
  and without the clash the same two saves are a removal and an addition.
- Seen: vdr's row becomes `printer,10.2.0.5,mast,JRC`, and the printer's line is moved to the mast
  and given 10.2.0.5. No row or line in use names vdr, with "Nothing to review." and exit 0. It's the
  same if the line was deleted. With the sides swapped, a new row takes over vdr's line, with its
  address, aliases and comment.

**2. A rename to a name that the other side has just added takes the renamed device off the network.**

```sh
mkdir -p ship/decks
printf 'name,address,deck,maker\ncam,10.1.0.9,bridge,Axis\n' > ship/equipment.csv
printf '10.1.0.9 cam cctv # port wing\n' > ship/decks/bridge.hosts
twoshapes sync ship
sed -i 's/^cam,/cam-2,/' ship/equipment.csv
echo '10.1.0.20 cam-2 # stern' >> ship/decks/bridge.hosts
twoshapes sync ship
sed -i 's/^cam-2,/cam-1,/' ship/equipment.csv    # the electrician picks a free name
twoshapes sync ship
```
- Right: the rename waits and is listed, as it is when cam-2 was there a pass earlier. The line ends
  as `10.1.0.9 cam-1 cctv # port wing`. By NOTES.md, a new name at a vanished name's address is a
  rename, and nobody removed cam.
- Seen: the second pass marks cam's line `#removed#`, and lists only "cam-2 was added differently on
  each side". The third adds a bare `10.1.0.9 cam-1`, with "Nothing to review.", so the alias cctv no
  longer works. If each side renames a different device to one name, both lose their other side. If a
  technician renames a line to the name of a new `auto` row, that row takes the line, the renamed
  device's own row is cleared, and nothing is listed.

**3. A stray separator in a short row removes its device, unlisted.**

```sh
mkdir ship
printf 'name,address,deck,maker\nradar,10.1.0.9,bridge\n' > ship/equipment.csv
twoshapes sync ship
sed -i 's/radar,/radar,,/' ship/equipment.csv
twoshapes sync ship
```
- Right: row 2 is "Not understood" and radar stays, as happens when the row has all four cells.
  NOTES.md allows short rows, and rule 6's exceptions don't include a stray separator. README.md says
  that one changes nothing on the other side.
- Seen: radar's line is marked `#removed#`, with "Nothing to review." and exit 0. So it is when one
  full row's cells are shifted right and every row is padded to the new width, as a spreadsheet does.

**4. Clearing an address can make a row that the program itself then calls mistyped.**

```sh
mkdir ship
printf 'name,gateway,address,deck,notes\nradar,10.1.0.1,10.1.0.9,bridge\nvdr,10.1.0.1,10.1.0.10,bridge\n' > ship/equipment.csv
twoshapes sync ship
sed -i '/radar/d' ship/decks/bridge.hosts
twoshapes sync ship
echo '10.1.0.9 radar' > ship/decks/mast.hosts
twoshapes sync ship
```
- Right: radar leaves the network and then comes back on the mast, with nothing to review. Nobody
  mistyped anything, and README.md says that a cleared row is used again.
- Seen: the program writes `radar,10.1.0.1,,bridge`, and lists it as "Not understood". Until someone
  mends that row, radar waits, and so does every removal or rename from the table. A device at the
  gateway's address is listed as a duplicate too. It takes a short row with an address, or a version
  such as 2.4.0.1, in an earlier cell.

**5. With a slash after FOLDER, a `settle` that can't write settled.txt wipes the review list.** This
is minor, though a shell's completion adds that slash.

```sh
mkdir -p ship/decks
printf 'name,address,deck\nradar,10.1.0.9,bridge\n' > ship/equipment.csv
printf '10.1.0.8 radar\n' > ship/decks/bridge.hosts
twoshapes sync ship
twoshapes settle ship/ table radar 3>> ship/settled.txt
twoshapes settle ship/ table radar
```
- Right: by NOTES.md, the first `settle` "says so on standard error, and the review list keeps its
  clashes". Then the second settles radar. That's what happens with `ship` for `ship/`.
- Seen: nothing is on standard error, and review.txt only says "Can't use ship/settled.txt". The second
  is refused, "as it has changed since the review list", though nothing has.

### For the owner to decide
Each of these was seen, and could hurt.
- **Typing 127.16.0.9 for 172.16.0.9 in a deck's file removes the device, unlisted.** NOTES.md leaves
  loopback lines alone, even under a known device's name. A new line with that slip is ignored.
- **An old copy can erase a moved line's comment and aliases for good.** The table moves radar to the
  mast, and a technician saves an old mast.hosts. The clash is listed, but no file has those details
  any more, and keeping the table adds a bare line.
- **Files such as `MAST.HOSTS` and `hold.hosts.txt` are ignored without a word.** A line that's moved
  to one counts as removed.
- **A backup such as `bridge.old.hosts` is a deck.** A line that's then deleted from bridge.hosts
  moves its device to the deck `bridge.old`. Only the other devices are listed, as duplicates.
- **If root makes the first pass in another user's folder, it owns `.twoshapes/`,** with mode 700, and
  a pass without root's rights then stops. It also owns a new `decks/`, with mode 755.
- **A pass that can't give a file its group replaces it anyway,** though NOTES.md says that the group
  and permissions are kept. Mode 664 became 644, with the program's own user and group, which would
  stop the technicians writing to it. The log has a warning that names no file, and nothing is listed.
- **The program's own update can count as another user's save,** for root without CAP_LEASE. On a table
  with no last line ending, `settle` settles, but exits with 2 and lists only "may still be saving it".
