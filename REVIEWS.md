# Reviews

## 2027-01-09, at 58c0dc0

### What was tried
All of it went through the built program.
- 10,000 random histories of edits, `auto`, old copies, cut and missing files, and settlements. Each
  was checked for lost details, copied duplicates, unlisted differences and a second pass's changes.
- 10,000 tables with random columns, separators, quotes, encodings and line endings, which were then
  garbled along with the deck files. Nothing panicked, and no cell changed that shouldn't have.
- Ships of 50,000 devices: all `auto`, one name, one address, all mistyped, chains of addresses, and
  5,000 decks. No run took over two seconds, on a memory disk.
- The watcher, with a spreadsheet that's never reloaded, a slow save, a flood of events, and `decks/`
  swapped or away. Also 100 kills during `sync`, links, pipes, ACLs, and output sent to its own files.
- Not tried: running as a second user, and real power cuts.

### Bugs
**1. `auto` gives away a `#removed#` line's address if someone has added a note to that line.**

```sh
mkdir -p ship/decks
printf 'name,address,deck\nais,auto,bridge\n' > ship/equipment.csv
printf '10.1.0.9 radar\n#removed# 10.1.0.10 vdr (ashore for repair)\n' > ship/decks/bridge.hosts
twoshapes sync ship
```
- Right: ais gets 10.1.0.11. The ticket and README.md count "lines marked `#removed#`", and a note
  at the end of what's already a comment is an ordinary thing to type. The same line does count
  without its note, and also without its mark.
- Seen: ais gets 10.1.0.10 on both sides, with "Nothing to review." and exit 0. When vdr is put back
  at its address, it waits as a duplicate. `#removed# 10.1.0.10` and `#removed# 10.1.0.10/24 vdr`
  aren't counted either.

**2. A row that says `auto` and has lost a separator can be dropped without a word.** This is minor,
as it needs a blank cell after the address.

```sh
mkdir ship
printf 'deck,name,address,maker\nbridge,radar,10.1.0.9,Furuno\nbridge,vdr,10.1.0.10,\n' > ship/equipment.csv
twoshapes sync ship
sed -i 's/bridge,vdr,10.1.0.10,/bridgevdr,auto,/' ship/equipment.csv
twoshapes sync ship
```
- Right: row 3 is "Not understood" and vdr stays, as happens with `bridgevdr,10.1.0.10,`. NOTES.md
  lets some lost separators pass for edits, but not one that leaves the address blank "with an
  address in an earlier cell". And each `auto` has to be filled in or listed.
- Seen: vdr's line is marked `#removed#`, with "Nothing to review." and exit 0. A new row
  `bridge vdr,auto,` is likewise neither filled in nor listed.

### For the owner to decide
Each of these was seen, and could hurt. All but the last three follow from README.md or NOTES.md.
- **Typing in the address that `auto` gave can remove a technician's device.** One pass adds gyro to
  the table and fills in vdr. The electrician copies vdr's address from the log into the spreadsheet
  that's still open, and saves. That counts as having seen the update, so gyro is removed, unlisted.
- **One moved device turns a deck's `auto` to another deck's range.** Move 10.2.0.2 to a deck of
  10.1.0.x, and its next row gets 10.2.0.3. Correcting the deck of a row that was just filled in does
  that too. The first deck's own `auto` rows can then wait, as their address is taken.
- **A garbled line sets the highest address.** With `netmask 255.255.255.0` in the file, `auto` gives
  255.255.255.1, and with `DNS 192.168.1.1` it gives 192.168.1.2. Only the garbled line is listed.
- **A deleted line's address is given out at once.** That goes for the highest line when it's deleted,
  commented out, or lost in a cut just after a line ending. After the cut, putting the file back
  lists a duplicate.
- **Renaming a row while it says `auto` renumbers the device,** as a removal and an addition. Its
  aliases and comment stay on the removed line. If no address can be given, it's still removed.
- **Decks that share a range wait,** as the first open question in NOTES.md says.
- **A first cell such as `# 2 pump` makes its row a comment,** even in quotes or in an extra column.
  The device is removed from its deck's file, and an `auto` in such a row is neither filled nor listed.
- **A lost separator or line break can pass for an edit, unlisted.** `a,10.1.0.1,holdF` moves a to a
  new deck, and a line that's joined onto a comment clears its row's address.
- **Ditto marks typed in a text editor swallow a row.** If two rows end in `,"`, CSV reads them as
  one, so the second device is removed, unlisted.
- **If root is the first to settle, root owns settled.txt,** with mode 644, in another user's folder.
  By README.md, that user's `settle` would then fail.
- **After an old copy, "Duplicate name" can head two different names,** such as b and g, and its
  headline can change from one to the other on the next pass. The files don't change.
