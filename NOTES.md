# Notes

## Open questions
None.

## Rules that must always hold
1. I never lose a lock to a close, unless I call the override. The refusal tells me which ranges are
   locked and which descriptors hold them.
2. Two descriptors of a table that were reached through different names of one file share one lock
   record.
3. A refused close leaves every descriptor and every lock exactly as it was.
4. No two locked ranges of a file overlap, and bytes that I hold exclusively have no other holder.
5. Releasing a range frees exactly the bytes that I asked for, and none that another descriptor holds.
6. If the package says that I hold a lock, the system is holding it against other processes.
7. If I ban the override, a program that uses it doesn't build.
8. Handing back a descriptor never costs anyone a lock, whichever name it was opened by.
9. If I hand back each descriptor that I open, then, failed syncs aside, the number of jobs never runs
   me out of descriptors, and nothing that I handed back is still open once its file has no locks.
10. While I wait, no later request of this program that conflicts with mine is granted, unless I'm
    waiting for its descriptor.
11. A wait that fails changes nobody's locks, in the record or in the system, and holds nobody up
    afterward.
12. A file's descriptors never wait for each other in a circle.
13. While my locks are passed, other processes see no change in them, even for an instant.
14. A pass moves all of the bytes that it should or, if it fails, none. It changes no third
    descriptor's locks.
15. Untrusted code that I give only descriptors that read can never change a file. Giving it a
    refusal or a list counts as giving it the descriptors inside.
16. README.md's samples work in a new importer that grants just what README.md says to.
17. If a delivery reports a failure, trying it again doesn't store the message twice, unless I was
    warned that it may still be there.

## Other rules
- A second table with its own `DiskFiles` keeps its own record. The two exclude each other as two
  processes would, and neither can drop the other's locks or take its descriptors.
- Two descriptors of one process exclude each other as two processes would. They can share a shared
  lock, and anything else is refused.
- A close is refused even when the only locks are the descriptor's own. A refused close is never
  finished later.
- Handing back a descriptor that holds a lock is refused just as its close would be. If the file has
  no locks, it's a plain close. Otherwise the descriptor counts as closed from then on.
- What stays open for a locked file may depend on the most readers and the most writers that were
  open at once. Only a descriptor whose sync has failed may be left over beyond that.
- An open after a hand-back is as good as new. It reaches the file that the name leads to now, has
  just the access that was asked for, holds nothing, and inherits no failed sync.
- Handing back reports an earlier failed sync, or the failure of a close that it made at once, and the
  descriptor is handed back all the same. If a close that was put off fails, nobody is told.
- If the system fails the override, the error is reported and the locks are forgotten. Other processes
  may stay locked out until the file's next successful close.
- A read takes memory for all the bytes that it returns, with no limit.
- Dropping a `Descriptor` doesn't close it.
- A table and its `Files` belong to each other from the first successful open, even once every
  descriptor is closed. Neither can be used with a new partner.
- Locking bytes that the descriptor already holds replaces their mode. Locks aren't counted, so one
  unlock releases them, and unlocking bytes that it doesn't hold does nothing.
- An exclusive lock needs a descriptor that can write. Reading and writing need no lock.
- If the system fails an unlock partway, the earlier bytes are released and the later ones still held.
- If the system reports an error on a close, the descriptor is closed all the same.
- After the override, the file's other descriptors stay open and hold nothing.
- A name has to stay inside the granted folder, and have no part that's empty, `.` or `..`. A new file
  is private to its owner, unless the grant says otherwise. `:create` makes no folders.
- A grant that's limited to certain names, or to a file size, opens nothing: it fails with `:denied`.
- A folder can be opened with `:read`, and so can `.`, but reading one fails.
- A wait gets all of its bytes or none, and only waits for the locks and the earlier requests that are
  in its way. It leaves the line however it ends.
- A request goes ahead of one that's waiting for its descriptor. If either of two requests could give
  way to keep the line out of a circle, it's the newer one that goes ahead.
- A wait in a task that's already canceled or past its deadline fails with `:canceled`, even if the
  bytes are free.
- A wait tries once more at its limit. A negative limit is like zero.
- `:already_waiting` takes precedence over `:read_only` too.
- A request never causes a close or a hand-back to be refused. Giving up its descriptor ends the wait
  with `:closed`, and the other requests keep their places.
- A pass gives the receiver whichever of the bytes the giver holds, in the same modes. It never waits,
  and every request keeps its place in the line.
- A pass that would complete a circle is refused, and no wait is failed to make way for it.
- A pass fails with `:closed`, `:different_file`, `:read_only` or `:would_deadlock`, in that order. The
  error has the receiver's name, unless the giver is closed or the table is on the wrong `Files`.
- A descriptor that's waiting can give and receive locks, and its request stays its own. It keeps what
  it received if the wait fails. If the wait is served, the bytes that it asked for take the mode that
  it asked for, even if they were passed to it as exclusive.
- A receiver whose sync has failed gets the locks, and still can't write. A giver's failed sync isn't
  passed on.
