# Notes

## Open questions
- **Should a second table with its own `DiskFiles` be refused?** Rule 2 holds within a table. With two
  on one folder, a file has a record in each. They exclude each other as two processes would, neither
  can drop the other's locks, and neither takes the other's descriptors. Refusing the second would
  take a register for the whole process, and would rule out a table for each core.
- **May a descriptor be closed when the only locks on the file are its own?** The spec refuses a close
  that would release "locks still in use", and doesn't say whose. Every held lock counts as in use,
  so the close is refused until they're released.
- **Should a refused close be finished later for you?** It isn't, since the spec has it leave
  everything as it was. So a program that always has some lock on a file, and opens it for each job,
  runs out of descriptors. It has to reuse them, or close those that `descriptors` lists once it can.
- **Should the package try again if the system fails the override?** It reports the error and forgets
  the locks, and the system may keep other processes out of those bytes until the file's next close.
  The alternative is to keep listing them, so that they can be unlocked.
- **What if two descriptors of one process ask for the same bytes?** The system would let the second
  replace the first one's lock without a word. Here they exclude each other as two processes would:
  they can share a shared lock, and anything else is refused.

## Rules that must always hold
1. I never lose a lock to a close, unless I call the override. The refusal tells me which ranges are
   locked and which descriptors hold them.
2. Two descriptors reached through different names of one file share one lock record.
3. A refused close leaves every descriptor and every lock exactly as it was.
4. No two locked ranges of a file overlap, and bytes that I hold exclusively have no other holder.
5. Releasing a range frees exactly the bytes that I asked for, and none that another descriptor holds.
6. If the package says that I hold a lock, the system is holding it against other processes.
7. If I ban the override, a program that uses it doesn't build.

## Other rules
- Dropping a `Descriptor` doesn't close it.
- A table and its `Files` belong to each other from the first successful open, even once every
  descriptor is closed. Neither can be used with a new partner.
- Locking bytes that the descriptor already holds replaces their mode. Locks aren't counted, so one
  unlock releases them, and unlocking bytes that it doesn't hold does nothing.
- An exclusive lock needs a descriptor that can write. Reading and writing need no lock.
- If the system fails an unlock partway, the earlier bytes are released and the later ones still held.
- If the system reports an error on a close, the descriptor is closed all the same.
- After the override, the file's other descriptors stay open and hold nothing.
- A name has to stay inside the granted folder, and have no part that's empty, `.` or `..`. A new file
  is private to its owner, unless the grant says otherwise. `:create` makes no folders.
- A grant that's limited to certain names, or to a file size, opens nothing: it fails with `:denied`.
- A folder can be opened with `:read`, and so can `.`, but reading one fails.
- `open`, `lock`, `unlock` and `close` declare the files that they touch, so only the program and its
  trusted packages can call them. An untrusted one can read and write through a descriptor that
  it's given.
