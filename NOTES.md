# Notes

## Open questions
None.

## Rules that must always hold
1. Nobody loses a lock to a close or a hand-back, whichever name the descriptor was opened by, unless I
   call the override. A refusal tells me which ranges are locked and which descriptors hold them, and
   leaves every descriptor and every lock exactly as it was.
2. Two descriptors of a table that were reached through different names of one file share one lock
   record.
3. No two locked ranges of a file overlap, and bytes that I hold exclusively have no other holder.
4. Releasing a range frees exactly the bytes that I asked for, and none that another descriptor holds.
5. If the package says that I hold a lock, the system is holding it against other processes.
6. If I ban the override, a program that uses it doesn't build.
7. If I hand back each descriptor that I open, then, failed syncs aside, the number of jobs never runs
   me out of descriptors, and nothing that I handed back is still open once its file has no locks.
8. While I wait, no later request of this program that conflicts with mine is granted, unless I'm
   waiting for its descriptor.
9. A wait that fails changes nobody's locks, in the record or in the system, and holds nobody up
   afterward.
10. A file's descriptors never wait for each other in a circle.
11. A pass moves all of the bytes that it should or, if it fails, none. It changes no third
    descriptor's locks, and other processes see no change, even for an instant.
12. Untrusted code that I give only descriptors that read can never change a file. Giving it a
    refusal or a list counts as giving it the descriptors inside.
13. README.md's samples work in a new importer that grants just what README.md says to.
14. If a delivery reports a failure, trying it again doesn't store the message twice, unless I was
    warned that it may still be there.

## Other rules
These are the ones that neither SPEC.md nor README.md gives.

### Opening
- A name has to stay inside the granted folder, and have no part that's empty, `.` or `..`. A new file
  is private to its owner, unless the grant says otherwise. `:create` makes no folders.
- A grant that's limited to certain names, or to a file size, opens nothing: it fails with `:denied`.
- A folder can be opened with `:read`, and so can `.`, but reading one fails.
- A table and its `Files` belong to each other from the first successful open, even once every
  descriptor is closed.
- An open after a hand-back is as good as new. It reaches the file that the name leads to now, has
  just the access that was asked for, holds nothing, and inherits no failed sync.

### Locking
- Two descriptors of one process exclude each other as two processes would.
- An exclusive lock needs a descriptor that can write. Reading and writing need no lock.
- Locking bytes that the descriptor already holds replaces their mode. Locks aren't counted, so one
  unlock releases them, and unlocking bytes that it doesn't hold does nothing.
- If the system fails an unlock partway, the earlier bytes are released and the later ones still held.

### Waiting
- If either of two requests could give way to keep the line out of a circle, it's the newer one that
  goes ahead.
- A wait in a task that's already canceled or past its deadline fails with `:canceled`, even if the
  bytes are free.
- A wait tries once more at its limit. A negative limit is like zero.
- `:already_waiting` takes precedence over `:read_only`.

### Passing
- A pass's error has the receiver's name, unless the giver is closed or the table is on the wrong
  `Files`.
- A descriptor that's waiting can give and receive locks, and its request stays its own. It keeps what
  it received if the wait fails.
- A receiver whose sync has failed gets the locks, and still can't write. A giver's failed sync isn't
  passed on.

### Closing
- Dropping a `Descriptor` doesn't close it.
- If the system fails a close that's made at once, by `close` or `hand_back`, the error is reported and
  the descriptor is given up all the same.
- What stays open for a locked file may depend on the most readers and the most writers that were
  open at once. Only a descriptor whose sync has failed may be left over beyond that.
- After the override, the file's other descriptors stay open and hold nothing.
