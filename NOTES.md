# Notes

## Open questions about the spec
- **Which formats?** The brief names none. The table is CSV, and each deck has a hosts file.
- **What makes two entries the same device?** A hosts file has no ids, so the name does. A new name
  at a vanished name's address is a rename. That's wrong if one save replaces a device with another
  at the same address, and a save that changes both name and address is a removal and an addition.
- **Should a removal remove?** That would lose what only the other side holds. So the row stays
  with a blank address, and a deck's line stays as a comment.
- **Should a duplicate address be copied as well as listed?** It could take a working device off
  the network, so it's held back.
- **What about an editor that saves over an update that it never reloaded?** Nothing in the file
  tells that from changing the values back on purpose, so it counts as an edit. The log has the old
  and new value of everything that's copied.

## What must always hold
1. What I save on one side reaches the other, or the review list tells me why it hasn't.
2. My comments, aliases and extra columns survive every update.
3. Once a change has been carried across, nothing more changes.
4. If we both change the same field differently, both values stay, and the review list shows them.
5. The watcher never gives a device an address that another device has.
6. A typing mistake, a missing file or a half-written save never takes a device off the other side.
7. No save of mine is lost, even if the watcher is writing just then, is killed or loses power.
