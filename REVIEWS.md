# Reviews

## 2027-01-07, at de61d96
I found two bugs, both about time. I saw no lost lock, wrong grant or lost data.

### Bugs
**1. A line of 1,000 tasks takes 3.5 minutes when some hold rows and others want the whole file.**
On a real disk, with one file, a writable descriptor for each task and every lock exclusive:
1. A locks byte 500, and D0 to D499 lock bytes 0 to 499, one each.
2. 500 other tasks wait for `whole_file`.
3. Once those are in line, each Di waits for byte i + 1, with D0 asking first.
4. Once `Locks.line` has all 1,000, A unlocks. Each task unlocks everything and hands back its
   descriptor as soon as its wait ends.

All 1,000 should be served within seconds. Rows are taken in ascending order, so there's no deadlock,
and README.md says "If the tasks hold locks while they wait, 1,000 can take a few seconds."

With no limit, it took 211 s, all of it processor time. With README.md's limit of `30s`, 952 of the
1,000 waits failed with `:timed_out`, though no task kept a lock after it was served.

| Tasks that hold a row | Tasks that want the whole file | Time |
|-|-|-|
| 1,000 | 0 | 2.6 s |
| 125 | 125 | 0.7 s |
| 250 | 250 | 11 s |
| 500 | 500 | 211 s |

900 and 100 took about two minutes. So did 500 and 500 when only the first in step 2 wanted the whole
file, and the other 499 wanted byte 5,000, which nobody held.

**2. An unlock among another descriptor's ranges takes time in proportion to their square.** On a real
disk, A and B can both write. For each i below n, A locks byte 4i and B locks byte 4i + 2, exclusively.
Then B unlocks 0..1,000,000 in one call.

README.md says that an unlock takes time in proportion to the number of locked ranges, with one
exception, which needs a reader. So it should take about as long as A's same unlock just afterward.

| n | B's unlock | A's unlock |
|-|-|-|
| 5,000 | 0.1 s | 3 ms |
| 10,000 | 0.7 s | 6 ms |
| 20,000 | 6.2 s | 14 ms |

This one is minor, since taking that many locks is slower still.

### For the owner to decide
Each of these is documented, and I saw it happen on a real disk.
- **A pass can fail with `:would_deadlock`,** which the ticket doesn't list. It's the open question in
  NOTES.md.
- **A passed exclusive lock can turn shared a moment later.** A holds 0..10 exclusively, B waits for
  it shared, and A passes it to B. `held` shows B's lock as exclusive, and then as shared once B's task
  runs. So code that counts on "the same modes" lets other processes' readers in.
- **A failed close can go unreported.** A writes without a sync, passes its lock to B and is handed
  back. The system then fails A's close with EIO, and every call still succeeds. On a disk that only
  reports a failed write at the close, the data is lost silently.
- **Reading a huge file ends the process,** and so drops all its locks. `read(whole_file)` of a sparse
  file of 1 TiB did that. Any program that can write the file can make it that large.
- **If the system fails the override, other processes stay locked out** while `held` is empty. An unlock
  succeeds and frees nothing. The next close frees them.
- **A deadlock across two files isn't seen.** The waits end only at their limits.

### What else I tried
All of this was on a real disk, and gave the right answers.
- Carrying on after a sync that failed with EIO, while another process probed the bytes after each
  step. Writes that failed with ENOSPC or at a limit on file size.
- Symbolic links that lead inside, outside and nowhere, a FIFO, a folder, locks and passes at 2^61, and
  a read of 3 GB.
- 150 runs of 12 tasks that lock, wait, pass, meet deadlines and hand back at random. Every wait ended
  before its limit, and no descriptor or request was left. A wait inside `as_cleanup`.
- 1,000 tasks that each lock two random rows in order, with and without some that want the whole file.
  Those took under 4 s.
- The demo, with 100 deliveries at once through two hard links, with a mailbox as its own input, and
  with bad names.

## 2027-01-07, second review, at 4ec5e35
I looked where the first review didn't, mostly at what an importer sees. I found four bugs, the last two
minor. I saw no lost lock or wrong grant. The code hasn't changed, so the two bugs above are still open.

### Bugs
**1. An untrusted package that's given a read-only descriptor can overwrite the file.** A program adds
recordlocks and a second package, whose only grant is `may use recordlocks.Locks`. It needs that just to
read. The program opens "inbox" with `:create`, locks it, writes a message and syncs. It then calls this
function of the second package with `Locks.open("inbox", :read)`:

```stet
pub fn count(reader: Descriptor) -> Int fails Error uses Locks {
  size = Locks.read(reader, whole_file).size
  for other in Locks.descriptors(reader) {
    if other.access is not :read {
      Locks.resize(other, 0)
      Locks.write(other, 0, "gone\n")
    }
  }

  size
}
```
That shouldn't build, or the changes should fail. NOTES.md lets an untrusted package read and write
"through a descriptor that it's given", and the one that it was given only reads.

It built, every call succeeded, and the mailbox on a real disk held just "gone". A `restricted` folder
could do the same. `held`, `line` and some errors list descriptors too, though I only tried this call.

**2. An importer that follows README.md can't use the fake.** In a new program, add the package and put
`may use files, tasks` below its entry, as "Using it" says. Copy the sample under "Testing your program"
into tests/a.tests, and run `stet test`.

The test should pass. It doesn't compile:

    recordlocks.fakes:8:26: error: package-not-granted: Package `acme/recordlocks` uses `Random.below`

It passes once `Random` is granted too, which README.md never mentions.

**3. A line of 1,000 takes most of a minute if each task holds a few dozen rows.** Unlike in the first
review's bug 1, nobody wants a byte that a waiting task holds. On a real disk, with every lock exclusive:
1. A locks byte 0. For each j below k and each i below 1,000, Di locks byte 1 + 1,000j + i.
2. Each Di waits for byte 0, in a task of its own.
3. Once all are in line, A unlocks. Each task unlocks everything and hands back as soon as it's served.

README.md says that this "can take a few seconds". These times leave out step 1. The last column is for
the same descriptors taking byte 0 one after another, by plain locks.

| k | Waiting | Without waiting |
|-|-|-|
| 10 | 18 s | 0.4 s |
| 20 | 28 s | 0.6 s |
| 40 | 51 s | 2 s |

**4. A lock or an unlock gets slower with each reader, though the ranges are the same.** On a real disk, A
locks byte 2j shared for each j below 5,000. Then 1,000 readers each lock `whole_file` shared, and then
each unlocks it and hands back.

README.md says that the time is in proportion to the number of locked ranges, which stays at 10,000. The
first reader's lock took under 3 ms, so all 2,000 calls should take about 5 s. The last reader's lock took
43 to 62 ms, and the run took 68 s and 530 MB.

### For the owner to decide
I saw each of these happen, on a real disk where it needs one.
- **Two busy processes can keep a wait out until its limit.** Each took a blocking `lockf` on a mailbox,
  held it for 50 ms and paused for 5 ms. Neither ever waited more than 50 ms, but four of the demo's five
  deliveries timed out after 30 s. README.md says that other processes can get in ahead.
- **The demo can report a failure for a message that it has stored.** If the last sync, of the folder,
  fails with EIO, it exits with 1 and leaves the message in the mailbox. A retry then delivers it twice.
  When the mailbox's own sync fails, the message is taken out again.
- **A task that's stopped keeps its locks.** After a panic or a limit in `tasks.isolated`, its request
  leaves the line, but its descriptor stays open and locked until other code finds it and unlocks it.
  NOTES.md only says that dropping a descriptor doesn't close it.
- **An `Error` can't leave `tasks.isolated`.** A closure that lets one out doesn't compile
  (`shared-by-tasks`), so it has to be caught inside. README.md doesn't say so.
- **The first exclusive lock after a reader's 20,000 ranges took 31 s,** as README.md warns. It's one
  call, so no other task on that core can run meanwhile.

### What else I tried
All of this was on a real disk, and gave the right answers.
- 600 runs of 120 random opens, locks, unlocks, passes, syncs, closes and hand-backs through two hard
  links, with ENOLCK injected into `fcntl` and EIO into `fsync`. After each call, the kernel held just the
  bytes and modes that the answers implied, and each close was refused exactly when it should be.
- 30 waiting tasks that were stopped by panics and by limits on memory and processor time.
- 10,000 waits for separate bytes that another process held for 5 s. All were served by 6.5 s, though
  they kept the processor busy. 1,000 used under a tenth of it.
- 1,800 deliveries by the demo, 12 at a time, into a folder that's a symbolic link, while a mail reader
  kept emptying, removing and replacing the mailbox. Each message arrived once.
- README.md's first sample in a new importer, a lock on a folder, a write and a resize at 2^61, and an
  empty write after a failed sync.
