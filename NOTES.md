# Notes

## Open questions about the spec
- **After a listed removal, what's a new name on the side that still has the device at that address?**
  As a new device, it would end the clash and undo the removal, against rules 1 and 14. So it's a
  rename, and the clash stays.
- **Does a line that an unseen update moved count as one that it added?** Rule 15 needs that, but
  renaming a line just after its move has always gone across. So the line's details decide, as README.md
  says. Should a new name there always be another device?

## What must always hold
1. What I save on one side reaches the other, or the review list tells me why it hasn't.
2. My comments, aliases and extra columns survive every update.
3. Once a change has been carried across, nothing more changes.
4. If we both change the same field differently, both values stay, and the review list shows them.
5. The watcher never gives a device an address that another device has.
6. A garbled line, a missing file or a save in progress never takes a device off the other side.
7. No save of mine is lost, even if the watcher is writing just then, is killed or loses power.
8. No save silently undoes or replaces a change in an unseen update, as README.md defines that.
9. Settling only overrides a value that the review list had shown, on a device that I chose. That's
   the one exception to 4.
10. Every settlement made is in settled.txt exactly once, and no other is, even after a kill or a
    power cut, once a pass has run.
11. Settling loses no save, comment, alias or column, and gives no device another's address.
12. `auto` never changes the address on a line that's in use.
13. After a pass, each `auto` has been filled in, or the review list tells me why not.
14. A clash that has been listed never ends just because another device was added.
15. If an old copy loses a moved line, keeping the table restores its aliases and comment.
16. A pass over files that nobody has touched leaves the review list as it was.

For other users' files, 6 and 7 hold within two limits, which README.md explains: a save may stall
for 30 seconds, and a replaced file may stay open for a week. Damage that looks like an edit counts
as one, in spite of 6: a line that's joined onto a comment, a row that has lost a separator, and the
cuts and shifted rows that README.md lists. The details stay, and mending the file puts it right.

## Other rules
- Names and decks are compared without case, and addresses (IPv4 or IPv6) by value. What's copied
  across is written in lower case, and a spelling that's already there is left alone.
- A name has ASCII letters, digits, `-`, `_` and dots, and at least one letter. A deck may have
  spaces too, and needs no letter. Both start with a letter or a digit.
- A name or an alias can't end in an address, as it would if two lines had run together.
- A device is known by its name. With README.md's exceptions, a new name at a vanished name's address
  is a rename, even if one save replaced the device with another. Changing both name and address is a
  removal and an addition, even in two saves if the first hasn't gone across. If names are passed
  along, as when cam-1 becomes cam-2 and cam-2 becomes cam-3, the details follow the names.
- A rename that a clash has shown stands while the new name is at the agreed address, whatever is
  added. If the old name is used again on that side, that's a duplicate name until it's changed.
- A rename that waits for a taken name is followed to a new address, unless that's the other device's.
  It goes on waiting while the old name may be on a mistyped or repeated line, or in a lost file.
- The new name of a device in a listed clash is taken too if the other side adds it, and the clash
  stays listed. On a side that removed the device, the same address or `auto` brings it back instead.
- A rename also waits for the name of a device that its side lacks, through an old copy or a listed
  removal. That device is still a clash. If it's then renamed, it's a new one, and its clash ends.
- A device has one name and one address. Further names on its line are aliases, which move with it,
  as its comment does. A comment on a line of its own stays where it is.
- An alias that's another device's name is listed, and holds nothing back. Removed lines,
  addressless rows and rows that still say `auto` don't count, and lines may share an alias.
- Loopback, multicast and unspecified addresses, such as localhost's, aren't devices, and nor are
  255.255.255.255 and fe00::0. Their lines are left alone, and in the table they're mistakes.
- The table's separator is a comma, a semicolon or a tab. Any encoding that extends ASCII is kept,
  and UTF-16 is refused.
- Rows that start with `# ` are comments. So are rows above the headings, except that a whole device
  there, as after a sort, counts as mistyped.
- A row with more cells than the headings is mistyped, even if they're blank. A row may leave out
  its last cells, unless that leaves its address blank with an address in an earlier cell.
- In a row whose address is in the wrong column, only that address counts as taken.
- On the first pass, each side gets the devices that only the other has, and any difference is a
  clash. A deck that has no file gets one.
- A clash ends when it's settled, when the sides are made the same, or when one goes back to the
  agreed value. The last doesn't end a clash with an old copy, whose fields can be mended one by one.
- While such a clash lasts, the device is neither added to a side nor removed from one. It's listed
  once, with the first file that lacked its update.
- A save that changes no byte is a save, by the file's modification time. So `touch`, or copying the
  folder without its times, makes every update seen.
- An update stays unseen for any length of time. state.json grows by about 170 bytes for each change
  to a file, and by a changed line's aliases and comment, until someone saves that file.
- A lost line is restored at the end of its file, with new spacing before its name. A removed line of
  its name is only used instead if that has all of its aliases and its comment.
- A line that an update moves is a change to both of its files. An old copy of the one that it left
  makes a duplicate name as well as a clash.
- An old copy's device is known by a name that an unseen update replaced, even at a new address. If
  the copy gives it a new name at an old address, that's a removal and an addition.
- An added line that later updates move counts as unseen until the move to its present file is seen.
- A line that's moved to another file with its new name or address keeps that change.
- A missing, empty or cut file, or a mistyped line, neither keeps a device's removal nor undoes its
  other changes, until it's mended.
- A removal clashes with an edit on the other side. So does a new line whose addressless row was
  given another deck.
- A new line waits if the table has several addressless rows of its name.
- When a line is marked `#removed#`, any older one of its name becomes `#replaced#`, which is only a
  comment.
- A duplicate address waits on the side where it was typed, while the device's name and deck still
  go across. A new device waits altogether, and is never taken for a rename afterward.
- An address on a garbled line counts as taken, unless it's in a comment or an extra column. It's
  listed as a duplicate of another device's, unless the line may be that device's own.
- A new name at an old address isn't a rename if the table has a row for each name.
- A device with a mistyped line or a repeated name is left as it is. While a side has either, no
  removal or rename from that side goes across. Other edits do.
- For the rule on cut files, a name has gone if its row has only lost its address, or its line is
  mistyped. So in a table with no last line ending, clearing an address waits.
- A device that would be added or moved to the end of a cut file waits altogether, as does one whose
  name has gone from it. The file's other lines are still read and updated.
- A missing or empty deck file removes and renames nothing, and gets no new devices until it's back.
  One that has only a comment left does remove its devices. Renaming a file renames its deck.
- If a device leaves the table while its file is missing or empty, and its line then turns up again,
  that's a clash.
- Nothing is updated while the table is missing, or while a file can't be read as a whole, is a
  symbolic link, has a name that can't be a deck's or is open for writing.
- Linux only says that a file is open to its owner and to root. For other users' files, the watcher
  waits for the close that follows a write, but for no more than 30 seconds of silence.
- Such a file looks cut short if it has changed in the last 30 seconds, wasn't seen to be closed,
  and its side lacks an agreed name or its last line has no ending.
- A write to a replaced file doesn't wake the watcher, so it may take a minute to be rescued.
- The watcher acts 0.3 seconds after the last save, retries a failed pass every 5 seconds, and
  looks again every minute, even if saves keep coming, unless a file is still being written.
- The watcher exits with 2 if its folder is moved. Only one watcher or `sync` runs per folder.
  `settle` runs beside either, or beside another `settle`, and they wait for each other's passes.
- An updated file keeps its permissions and its group. It keeps its owner if the watcher is root.
- A new deck file gets the permissions and group, and under root the owner, of the deck file whose
  name sorts first, byte by byte. If there's none, or the group can't be given, it gets the
  program's own user, group and umask.
- If one of an update's files may not be replaced, none is, and the review list names that file.
- An update is finished or undone as a whole. If one of its files is saved before it's replaced and
  another after, neither can be done. Then both saves stay, what was replaced is copied to
  `rescued/`, the devices involved are treated as on a first pass, and the review list says so.
- The last review list is what review.txt holds when `settle` starts. If that's missing, or only says
  why a pass stopped, it shows no clash.
- A device that the kept side lacks is printed under the other side's name for it.
- An address that isn't the clash, and waits as a duplicate, doesn't keep a device from being settled.
- A device that was renamed on the kept side and removed from the other reuses the addressless row
  or the removed line of its old name, unless its new name has one.
- Something else must be mended first if a device to be added has several addressless rows, or if the
  kept row's deck can't be a deck's name.
- It also must if the addressless row to be reused was given another deck, which the list doesn't
  show. Clear that deck, or make it the line's. A deck that an old copy disputes is overwritten.
- If a device is listed both as "put on two decks" and for an old copy that brought its line back,
  keeping the table removes the line again.
- To remove a row or rename it, the file of its agreed deck has to be there and not empty. If none is
  agreed, that's the row's deck.
- settled.txt is replaced with the other files of its update, and is only created by a settlement.
  If it can't be written, or is open for writing, `settle` says so on standard error, and the review
  list keeps its clashes.
- If an update that settles can be neither finished nor undone, a settlement counts as made if the
  file that held the overridden value stays replaced. The others are still clashes.
- For `auto`, the highest address counts a garbled line's first address, but not a comment, a
  `#replaced#` line or one such as localhost's. A cut file gives no address.
- If the address that `auto` calls for is another device's, even its own line's, the row stays as
  typed. No address is skipped, so the deck's later rows wait as well.
- A row that says `auto` clashes with its line's removal, as a typed address would, if no pass came
  between the two or the removal is in an unseen update.
- An alias or a removed line of an `auto` row's name doesn't give the row its address. The removed
  line is used again, with the new one.
- A row that says `auto` stays so while its device is held, as for a repeated name or a mistyped
  line. It's listed as "No address" as well as for that reason.
- Filling in `auto` is a change of address, in the same update as the pass's other changes. A save
  that says `auto` neither keeps nor undoes a change of address.
- If a row says `auto` and its line is new too, but on another deck, the row gets the line's address,
  and the decks clash.
- Keeping the table for an `auto` row with no line prints and records `auto` as its address. The row
  is then filled in like any other.
