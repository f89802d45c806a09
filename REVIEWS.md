# Reviews

## 2027-01-07, at de61d96
I found two bugs, both about time. I saw no lost lock, wrong grant or lost data.

### Bugs
**1. A line of 1,000 tasks takes 3.5 minutes when some hold rows and others want the whole file.**
On a real disk, with one file, a writable descriptor for each task and every lock exclusive:
1. A locks byte 500, and D0 to D499 lock bytes 0 to 499, one each.
2. 500 other tasks wait for `whole_file`.
3. Once those are in line, each Di waits for byte i + 1, with D0 asking first.
4. Once `Locks.line` has all 1,000, A unlocks. Each task unlocks everything and hands back its
   descriptor as soon as its wait ends.

All 1,000 should be served within seconds. Rows are taken in ascending order, so there's no deadlock,
and README.md says "If the tasks hold locks while they wait, 1,000 can take a few seconds."

With no limit, it took 211 s, all of it processor time. With README.md's limit of `30s`, 952 of the
1,000 waits failed with `:timed_out`, though no task kept a lock after it was served.

| Tasks that hold a row | Tasks that want the whole file | Time |
|-|-|-|
| 1,000 | 0 | 2.6 s |
| 125 | 125 | 0.7 s |
| 250 | 250 | 11 s |
| 500 | 500 | 211 s |

900 and 100 took about two minutes. So did 500 and 500 when only the first in step 2 wanted the whole
file, and the other 499 wanted byte 5,000, which nobody held.

**2. An unlock among another descriptor's ranges takes time in proportion to their square.** On a real
disk, A and B can both write. For each i below n, A locks byte 4i and B locks byte 4i + 2, exclusively.
Then B unlocks 0..1,000,000 in one call.

README.md says that an unlock takes time in proportion to the number of locked ranges, with one
exception, which needs a reader. So it should take about as long as A's same unlock just afterward.

| n | B's unlock | A's unlock |
|-|-|-|
| 5,000 | 0.1 s | 3 ms |
| 10,000 | 0.7 s | 6 ms |
| 20,000 | 6.2 s | 14 ms |

This one is minor, since taking that many locks is slower still.

### For the owner to decide
Each of these is documented, and I saw it happen on a real disk.
- **A pass can fail with `:would_deadlock`,** which the ticket doesn't list. It's the open question in
  NOTES.md.
- **A passed exclusive lock can turn shared a moment later.** A holds 0..10 exclusively, B waits for
  it shared, and A passes it to B. `held` shows B's lock as exclusive, and then as shared once B's task
  runs. So code that counts on "the same modes" lets other processes' readers in.
- **A failed close can go unreported.** A writes without a sync, passes its lock to B and is handed
  back. The system then fails A's close with EIO, and every call still succeeds. On a disk that only
  reports a failed write at the close, the data is lost silently.
- **Reading a huge file ends the process,** and so drops all its locks. `read(whole_file)` of a sparse
  file of 1 TiB did that. Any program that can write the file can make it that large.
- **If the system fails the override, other processes stay locked out** while `held` is empty. An unlock
  succeeds and frees nothing. The next close frees them.
- **A deadlock across two files isn't seen.** The waits end only at their limits.

### What else I tried
All of this was on a real disk, and gave the right answers.
- Carrying on after a sync that failed with EIO, while another process probed the bytes after each
  step. Writes that failed with ENOSPC or at a limit on file size.
- Symbolic links that lead inside, outside and nowhere, a FIFO, a folder, locks and passes at 2^61, and
  a read of 3 GB.
- 150 runs of 12 tasks that lock, wait, pass, meet deadlines and hand back at random. Every wait ended
  before its limit, and no descriptor or request was left. A wait inside `as_cleanup`.
- 1,000 tasks that each lock two random rows in order, with and without some that want the whole file.
  Those took under 4 s.
- The demo, with 100 deliveries at once through two hard links, with a mailbox as its own input, and
  with bad names.
