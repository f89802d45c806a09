# Notes

## Open questions
- **May a descriptor be closed when the only locks on the file are its own?** The spec refuses a close
  that would release "locks still in use", and doesn't say whose. Every held lock counts as in use,
  so the close is refused until they're released.
- **What if two descriptors of one process ask for the same bytes?** The system would let the second
  replace the first one's lock without a word. Here they exclude each other as two processes would:
  they can share a shared lock, and anything else is refused.

## Rules that must always hold
1. I never lose a lock to a close, unless I call the override. The refusal tells me which ranges are
   locked and which descriptors hold them.
2. Two descriptors reached through different names of one file share one lock record.
3. A refused close leaves every descriptor and every lock exactly as it was.
4. No two locked ranges of a file overlap, and bytes that I hold exclusively have no other holder.
5. Releasing a range frees exactly the bytes that I asked for, and none that another descriptor holds.
6. If the package says that I hold a lock, the system is holding it against other processes.
7. If I ban the override, a program that uses it doesn't build.
