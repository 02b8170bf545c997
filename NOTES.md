# Notes

## What must always hold
1. What I save on one side reaches the other, or the review list tells me why it hasn't.
2. My comments, aliases and extra columns survive every update and every settlement. If an old copy
   loses a moved line, keeping the table restores its aliases and comment.
3. Once a change has been carried across, a further pass changes nothing, not even the review list.
4. If we both change the same field differently, both values stay, and the review list shows them.
5. The program never gives a device an address that another device has, even when it settles.
6. A garbled line, a missing file or a save in progress never takes a device off the other side.
7. No save of mine is lost, even if the program is updating or settling just then, is killed or loses
   power.
8. No save silently undoes or replaces a change in an unseen update, as README.md defines that.
9. Settling only overrides a value that the review list had shown, on a device that I chose. That's
   the one exception to 4.
10. Every settlement made is in settled.txt exactly once, and no other is, even after a kill or a
    power cut, once a pass has run.
11. `auto` never changes the address on a line that's in use.
12. After a pass, each `auto` has been filled in, or the review list tells me why not.
13. A clash that has been listed never ends just because another device was added.

For other users' files, 6 and 7 hold within two limits, which README.md explains: a save may stall
for 30 seconds, and a replaced file may stay open for a week. Damage that looks like an edit or a
comment counts as one, in spite of 1, 6 and 12. README.md lists it, under "Known limits", "Cut files"
and "Shifted rows".

## Other rules
These are the ones that neither SPEC.md nor README.md gives.

### Reading the files
- Names and decks are compared without case, and addresses (IPv4 or IPv6) by value. What's copied
  across is written in lower case, and a spelling that's already there is left alone.
- A name or an alias has ASCII letters, digits, `-`, `_` and dots, and at least one letter. It can't
  end in an address, as it would if two lines had run together. A deck may have spaces too, and needs
  no letter. All start with a letter or a digit.
- A device has one name and one address. Further names on its line are aliases, which move with it,
  as its comment does. A comment on a line of its own stays where it is.
- Loopback, multicast and unspecified addresses, such as localhost's, aren't devices, and nor are
  255.255.255.255 and fe00::0. Their lines are left alone, and in the table they're mistakes.
- The table's separator is a comma, a semicolon or a tab. Any encoding that extends ASCII is kept,
  and UTF-16 is refused.
- Rows that start with `# ` are comments. So are rows above the headings, except that a whole device
  there, as after a sort, counts as mistyped.
- A row with more cells than the headings is mistyped, even if they're blank. A row may leave out
  its last cells, unless that leaves its address blank with an address in an earlier cell.

### Merging
- On the first pass, each side gets the devices that only the other has, and any difference is a
  clash. A deck that has no file gets one.
- A removal clashes with an edit on the other side, even one to `auto`. A new line clashes if its
  addressless row was given another deck, or if its device left the table while its file was missing
  or empty.
- A clash ends when it's settled, when the sides are made the same, or when one goes back to the
  agreed value. The last doesn't end a clash with an old copy, whose fields can be mended one by one.
- When a line is marked `#removed#`, any older one of its name becomes `#replaced#`, which is only a
  comment.

### What waits
- A duplicate address waits on the side where it was typed, while the device's name and deck still
  go across. A new device waits altogether, as does a new line with several addressless rows.
- An address on a mistyped line counts as taken, unless it's in a comment or an extra column. In a
  shifted row, only the shifted address does. It's listed as a duplicate of another device's, unless
  the line may be that device's own.
- An alias that's another device's name is listed, and holds nothing back. Removed lines,
  addressless rows and rows that still say `auto` don't count, and lines may share an alias.
- A device with a mistyped line or a repeated name is left as it is. While a side has either, no
  removal or rename from that side goes across. Other edits do.
- A missing or empty deck file removes and renames nothing, and gets no new devices until it's back.
  One that has only a comment left does remove its devices. Renaming a file renames its deck.
- A name has gone from a cut file even if its row has only lost its address, or its line is mistyped.
  That device waits altogether, as does one that would be added or moved to the file's end. The file's
  other lines are still read and updated.

### Renames
- A new name at a vanished name's address is a rename even if one save replaced the device with
  another. It's a removal and an addition if the table has a row for each name, if the new name's
  device had been waiting to be added, or if the address changes too, even in a second save before the
  first has gone across. If names are passed along, as when cam-1 becomes cam-2 and cam-2 becomes
  cam-3, the details follow the names.
- A listed rename stands, whatever is added. One that a clash has shown has to stay at the agreed
  address, and using its old name again on that side is a duplicate name. One that waits for a taken
  name is followed to any address but the other device's, and goes on waiting while the old name may
  be on a mistyped or repeated line, or in a missing or empty file.
- A name can be taken while its device is in a clash, and the clash stays listed.
  - The other side takes that device's new name by adding it. But on a side that removed the device,
    the same address or `auto` brings the device back.
  - A rename waits for the name of a device that its side lacks, through an old copy or a listed
    removal. If that device is then renamed, it's a new one, and its clash ends.

### Old copies
- A save is told by the file's modification time too, so `touch`, or copying the folder without its
  times, makes every update seen. Otherwise an update stays unseen for any length of time, and takes
  about 170 bytes of state.json for each change, plus a changed line's aliases and comment.
- While a clash with an old copy lasts, the device is neither added to a side nor removed from one.
  It's listed once, with the first file that lacked its update.
- A line that an update moves is a change to both of its files. An old copy of the one that it left
  makes a duplicate name as well as a clash. If an earlier update added the line, that counts as unseen
  until the move to its present file is seen.
- A line that a person moves with its new name or address keeps that change. A missing, empty or cut
  file, or a mistyped line, neither keeps a device's removal nor undoes its other changes.
- An old copy's device is known by a name that an unseen update replaced, even at a new address. If
  the copy gives it a new name at an old address, that's a removal and an addition.
- A line that an old copy lost is restored at the end of its file, with new spacing before its name. A
  removed line of its name is only used instead if that has all of its aliases and its comment.

### `auto`
- Only a mistyped line's first address counts toward a deck's highest. A comment, a `#replaced#` line or
  one such as localhost's doesn't.
- Only a line that's in use, and has the row's name first, gives the row its address. If that's
  another device's too, the row stays as typed. If both are new and their decks differ, the row gets
  the address, and the decks clash. A removed line is used again, with a new address.
- Filling in is part of the same update as the pass's other changes. A row that can't be filled in is
  listed for whatever holds it, as well as under "No address". If its address is taken, the deck's
  later rows wait too.
- Keeping the table for an `auto` row with no line prints and records `auto` as its address. The row
  is then filled in like any other.

### Settling
- If review.txt is missing, or only says why a pass stopped, it shows no clash.
- A device that the kept side lacks is printed under the other side's name for it. One that was renamed
  on the kept side and removed from the other reuses the addressless row or the removed line of its old
  name, unless its new name has one.
- An address that isn't the clash, and waits as a duplicate, doesn't keep a device from being settled.
- Something else must also be mended first if a device to be added has several addressless rows, if the
  kept row's deck can't be a deck's name, or if a row would be removed or renamed while the file of its
  agreed deck, or else its own, is missing or empty. Clearing an addressless row's other deck, or making
  it the line's, lets the row be reused. A deck that an old copy disputes is overwritten.
- If a device is listed both as "put on two decks" and for an old copy that brought its line back,
  keeping the table removes the line again.
- settled.txt is only created by a settlement, and is replaced with the other files of its update. If
  it can't be written, or is open for writing, `settle` says so on standard error, and the review list
  keeps its clashes, unless FOLDER ends in a slash.

### Watching and writing
- The watcher acts 0.3 seconds after the last save, retries a failed pass every 5 seconds, and looks
  again every minute, even if saves keep coming, unless a file is still being written. A write to a
  replaced file doesn't wake it, so that may take a minute to be rescued.
- The watcher exits with 2 if its folder is moved. Only one watcher or `sync` runs per folder.
  `settle` runs beside either, or beside another `settle`, and they wait for each other's passes.
- Nothing is updated while the table is missing, or while a file can't be read as a whole, is a
  symbolic link or has a name that can't be a deck's.
- After a write to another user's file, the watcher waits for the close, but for no more than 30
  seconds of silence. Such a file looks cut short if it has changed in the last 30 seconds, wasn't seen
  to be closed, and its side lacks an agreed name or its last line has no ending.
- If its group can be given, an updated file keeps that and its permissions, and under root its owner.
  A new deck file gets those of the deck file whose name sorts first, byte by byte. If there's none, or
  the group can't be given, it gets the program's own user, group and umask.
- An update is finished or undone as a whole. If one of its files may not be replaced, none is, and the
  review list names that file.
- If one of an update's files is saved before it's replaced and another after, it can be neither
  finished nor undone. Then both saves stay, what was replaced is copied to `rescued/`, the devices
  involved are treated as on a first pass, and the review list says so. A settlement in it counts as
  made if the file that held the overridden value stays replaced. The others are still clashes.
