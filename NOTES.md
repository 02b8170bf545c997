# Notes

## Open questions about the spec
- **What about an editor that saves over an update that it never reloaded?** Nothing in the file
  tells that from changing the values back on purpose, so it counts as an edit. A spreadsheet that
  was open all day thus undoes the technicians' changes, even where both changed the same field, and
  only the log shows it. The program could leave a file alone while an editor's lock file is beside
  it, but then a lock left by a crash would stop updates. Or every return to a recent value could
  go to the review list, deliberate ones too.
- **Which formats?** The brief names none. The table is CSV, and each deck has a hosts file.
- **What makes two entries the same device?** A hosts file has no ids, so the name does. A new name
  at a vanished name's address is a rename. That's wrong if one save replaces a device with another
  at the same address. Changing both name and address is a removal and an addition, even in two
  saves if the first hasn't gone across. If names are passed along, as when cam-1 becomes cam-2 and
  cam-2 becomes cam-3, the details follow the names. An id in each line's comment would mend this.
- **What about damage that looks like an edit?** A file that's closed half written, or a line that's
  joined onto a comment, removes devices in spite of rule 6. A row that has lost a separator can
  look like a new name or deck. The details stay, and mending the file puts it right. The
  alternatives are to have removals confirmed, and to refuse short rows, which people often type.
- **Should a removal remove?** That would lose what only the other side holds. So the row stays
  with a blank address, and a deck's line stays as a comment.
- **Should a duplicate address be copied as well as listed?** It could take a working device off
  the network, so it's held back.
- **How far should another user's file be trusted?** Unless the program is root, Linux won't say
  whether it's open, so rules 6 and 7 hold there only within two limits, which README.md gives. A
  save may stall for 30 seconds, and a replaced file may stay open for a week. Refusing such files
  would remove both limits, but then only root could serve several users.

## What must always hold
1. What I save on one side reaches the other, or the review list tells me why it hasn't.
2. My comments, aliases and extra columns survive every update.
3. Once a change has been carried across, nothing more changes.
4. If we both change the same field differently, both values stay, and the review list shows them.
5. The watcher never gives a device an address that another device has.
6. A garbled line, a missing file or a save in progress never takes a device off the other side.
7. No save of mine is lost, even if the watcher is writing just then, is killed or loses power.
8. No save silently undoes or replaces a change in an unseen update, as README.md defines that.

## Other rules
- Names and decks are compared without case, and addresses (IPv4 or IPv6) by value. What's copied
  across is written in lower case, and a spelling that's already there is left alone.
- A name has ASCII letters, digits, `-`, `_` and dots, and at least one letter. A deck may have
  spaces too, and needs no letter. Both start with a letter or a digit.
- A name or an alias can't end in an address, as it would if two lines had run together.
- A device has one name and one address. Further names on its line are aliases, which move with it,
  as its comment does. A comment on a line of its own stays where it is.
- An alias that's another device's name is listed, and holds nothing back. Removed lines and
  addressless rows don't count, and lines may share an alias.
- Loopback, multicast and unspecified addresses, such as localhost's, aren't devices, and nor are
  255.255.255.255 and fe00::0. Their lines are left alone, and in the table they're mistakes.
- The table's separator is a comma, a semicolon or a tab. Any encoding that extends ASCII is kept,
  and UTF-16 is refused.
- Rows that start with `# ` are comments. So are rows above the headings, except that a whole device
  there, as after a sort, counts as mistyped.
- A row with more cells than the headings is mistyped, even if they're blank. A row may leave out
  its last cells, unless that leaves its address blank with an address in an earlier cell.
- On the first pass, each side gets the devices that only the other has, and any difference is a
  clash. A deck that has no file gets one.
- A clash ends when the sides are made the same, or when one goes back to the agreed value. Only
  the first ends a clash with an old copy, and it does so field by field.
- While such a clash lasts, the device is neither added to a side nor removed from one. It's listed
  once, with the first file that lacked its update.
- A file has been saved if its bytes or its modification time have changed.
- A line that an update moves is a change to both of its files. An old copy of the one that it left
  makes a duplicate name as well as a clash.
- An old copy's device is known by a name that an unseen update replaced, even at a new address. If
  the copy gives it a new name at an old address, that's a removal and an addition.
- A line that's cut from a file and pasted elsewhere in the same pass can keep its update.
- A missing, empty or cut file, or a mistyped line, neither keeps a device's removal nor undoes its
  other changes, until it's mended.
- A removal clashes with an edit on the other side. So does a new line whose addressless row was
  given another deck.
- A new line waits if the table has several addressless rows of its name.
- When a line is marked `#removed#`, any older one of its name becomes `#replaced#`, which is only a
  comment.
- A duplicate address waits on the side where it was typed, while the device's name and deck still
  go across. A new device waits altogether, and is never taken for a rename afterward.
- An address on a garbled line counts as taken, unless it's in a comment or an extra column. It's
  listed as a duplicate of another device's, unless the line may be that device's own.
- A new name at an old address isn't a rename if the table has a row for each name.
- A device with a mistyped line or a repeated name is left as it is. While a side has either, no
  removal or rename from that side goes across. Other edits do.
- A last line with no ending is mistyped, even if it's a comment, while a name that was agreed to
  be in its file has gone from its side. A name has gone if it's only on an addressless row, or on
  a removed or mistyped line. A device that would be added after that line waits altogether.
- A missing or empty deck file removes and renames nothing, and gets no new devices until it's back.
  One that has only a comment left does remove its devices. Renaming a file renames its deck.
- If a device leaves the table while its file is missing or empty, and its line then turns up again,
  that's a clash.
- Nothing is updated while the table is missing, or while a file can't be read as a whole, is a
  symbolic link, has a name that can't be a deck's or is open for writing.
- Linux only says that a file is open to its owner and to root. For other users' files, the watcher
  waits for the close that follows a write, but for no more than 30 seconds of silence.
- Such a file looks cut short if it has changed in the last 30 seconds, wasn't seen to be closed,
  and its side lacks an agreed name or its last line has no ending.
- A write to a replaced file doesn't wake the watcher, so it may take a minute to be rescued.
- The watcher acts 0.3 seconds after the last save, retries a failed pass every 5 seconds, and
  looks again every minute, even if saves keep coming, unless a file is still being written.
- The watcher exits with 2 if its folder is moved. Only one copy runs per folder.
- An updated file keeps its permissions and its group. It keeps its owner if the watcher is root.
- A new deck file gets the permissions and group, and under root the owner, of the deck file whose
  name sorts first, byte by byte. If there's none, or the group can't be given, it gets the
  program's own user, group and umask.
- If one of an update's files may not be replaced, none is, and the review list names that file.
- An update is finished or undone as a whole. If one of its files is saved before it's replaced and
  another after, neither can be done. Then both saves stay, what was replaced is copied to
  `rescued/`, the devices involved are treated as on a first pass, and the review list says so.
