// DiskFiles, on std's fake disk. Another process is played by a handle that the package doesn't
// know of.
import file_details
import io
import recordlocks { Error, LockTable, Locks, Range, max_offset, whole_file }
import system { Disk, FakeDisk, Fs }
import unix { FileControl, FileInfo }
import ./helpers/disks { Countdown, Faults, FlakyDisk, Setup, mode_on_disk, on_disk }

with Fs, Disk, FileInfo, FileControl = FakeDisk.new()
with Setup = on_disk()

test "hard and symbolic links lead to one lock record" {
  inbox = Locks.open("inbox", :create)
  file_details.make_hard_link("inbox", "hard")
  file_details.make_symlink("inbox", "soft")
  alias = Locks.open(each("hard", "soft", "inbox"), :read)
  Locks.lock(inbox, whole_file, :exclusive)
  expect Locks.close(alias) fails Error { reason: :would_drop_locks(_), .. }
  expect mode_on_disk(0) == :exclusive and mode_on_disk(max_offset - 1) == :exclusive
}

test "a name outside the folder is refused" {
  expect Locks.open(each("../inbox", "/etc/inbox", ""), :create) fails Error {
    reason: :system(:invalid),
    ..,
  }
}

test "another process's lock is in the way" {
  outsider = io.open_to_write("inbox")
  expect Disk.lock(outsider.handle, 5, 1, :shared) is :done
  inbox = Locks.open("inbox", :write)
  expect Locks.lock(inbox, Range(0, 6), :exclusive) fails Error { reason: :held_elsewhere, .. }
  expect Locks.lock(inbox, Range(0, 6), :shared) succeeds
  outsider.close()
}

test "a writer can lock after a reader, and the reader's locks stay" {
  writer = Locks.open("inbox", :create)
  reader = Locks.open("inbox", :read)
  Locks.lock(reader, Range(0, 3), :shared)
  Locks.unlock(reader, Range(1, 2))
  Locks.lock(writer, Range(3, 4), :exclusive)
  expect [0, 1, 2, 3].map(byte => mode_on_disk(byte)) == [:shared, none, :shared, :exclusive]
  Locks.unlock(reader, whole_file)
  expect [0, 1, 2, 3].map(byte => mode_on_disk(byte)) == [none, none, none, :exclusive]
}

test "a failure while a writer takes over leaves the reader's locks as they were" {
  writer = Locks.open("inbox", :create)
  reader = Locks.open("inbox", :read)
  for start in [0, 2] { Locks.lock(reader, Range(start, start + 1), :shared) }

  // It takes three locks. The fake disk never fails an unlock, so the next test scripts that.
  Fs.failing_calls = [each(0..3)]
  expect Locks.lock(writer, Range(3, 4), :exclusive) fails Error { reason: :system(_), .. }
  expect [0, 1, 2, 3].map(byte => mode_on_disk(byte)) == [:shared, none, :shared, none]
  Locks.unlock(reader, whole_file)
  expect [0, 1, 2, 3].map(byte => mode_on_disk(byte)) == [none, none, none, none]
}

test "if the reader can't let go, it keeps its locks until they're released" {
  writer = Locks.open("inbox", :create)
  reader = Locks.open("inbox", :read)
  Locks.lock(reader, Range(0, 1), :shared)
  Disk.lock.answer_next(:done)
  Disk.lock.answer_next(:failed(:other))
  expect Locks.lock(writer, Range(3, 4), :exclusive) fails Error { reason: :system(:other), .. }
  expect Disk.lock.calls.map(call => call.args.mode) == [:shared, :shared, :unlock]
  expect [0, 3].map(byte => mode_on_disk(byte)) == [:shared, none]
  Locks.unlock(reader, whole_file)
  expect mode_on_disk(0) is none
}

test "an outage while a writer takes over leaves nothing locked after an unlock" {
  with Faults = Countdown {}, Disk = FlakyDisk {}, Setup = on_disk() {
    writer = Locks.open("inbox", :create)
    reader = Locks.open("inbox", :read)
    Locks.lock(reader, Range(0, 1), :shared)
    Faults.calls_before = 1
    Faults.is_outage = true
    expect Locks.lock(writer, Range(3, 4), :exclusive) fails Error { reason: :system(:other), .. }
    Faults.is_outage = false

    Locks.unlock(reader, whole_file)
    expect Locks.held(reader).is_empty() and mode_on_disk(0) is none
  }
}

test "the copies that a failed takeover leaves are in nobody's way" {
  (first, second) = (Locks.open("inbox", :create), Locks.open("inbox", :write))
  reader = Locks.open("inbox", :read)
  Locks.lock(reader, Range(2, 3), :shared)
  Locks.lock(second, Range(0, 1), :shared)
  Fs.failing_calls = [1]
  expect Locks.lock(first, Range(3, 4), :exclusive) fails Error { reason: :system(_), .. }

  if each(none, some(first), some(reader)) is some(closed) {
    _ = recordlocks.close_dropping_locks(closed)
    expect mode_on_disk(0) is none
  }

  Locks.lock(second, Range(0, 1), :exclusive)
  expect mode_on_disk(0) == :exclusive
}

test "the override releases the locks, whichever descriptor it closes" {
  descriptors = [Locks.open("inbox", :create), Locks.open("inbox", :write)]
  Locks.lock(descriptors[0], Range(0, 1), :exclusive)
  closed = each(0, 1)
  _ = recordlocks.close_dropping_locks(descriptors[closed])
  expect mode_on_disk(0) is none
  Locks.lock(descriptors[1 - closed], Range(0, 1), :shared)
  expect mode_on_disk(0) == :shared
}

test "a second table is refused on the disk too" {
  _ = Locks.open("inbox", :create)
  with Locks = LockTable.new() {
    expect Locks.open("inbox", :read) fails Error { reason: :second_table, .. }
  }
}

test "a file that can't be identified isn't opened" {
  Disk.stat_file.answer_next(:failed(:other))
  expect Locks.open("inbox", :create) fails Error { reason: :system(:other), .. }
  expect Locks.open("inbox", :create) succeeds
}

test "an unlock that the disk fails leaves the lock recorded" {
  inbox = Locks.open("inbox", :create)
  Locks.lock(inbox, whole_file, :exclusive)
  Disk.lock.answer_next(:failed(:other))
  expect Locks.unlock(inbox, whole_file) fails Error { reason: :system(:other), .. }
  expect Locks.held(inbox).size == 1 and mode_on_disk(0) == :exclusive
}

test "a read, a size or a sync that the disk fails is reported" {
  inbox = Locks.open("inbox", :create)
  Locks.write(inbox, 0, "x")
  if each(true, false) { Disk.size.answer_next(:failed(:other)) } else { Fs.failing_calls = [0] }
  expect Locks.read(inbox, whole_file) fails Error { name: "inbox", reason: :system(:other) }
  Disk.size.answer_next(:failed(:other))
  expect Locks.size(inbox) fails Error { name: "inbox", reason: :system(:other) }
  Fs.failing_syncs = 1
  expect Locks.sync(inbox) fails Error { name: "inbox", reason: :system(:other) }
}

test "a close that the disk fails is reported" {
  inbox = Locks.open("inbox", :create)
  Disk.close.answer_next(:failed(:other))
  expect Locks.close(inbox) fails Error { reason: :system(:other), .. }
}

test "locks that an override fails to release go with the next close" {
  inbox = Locks.open("inbox", :create)
  second = Locks.open("inbox", :read)
  Locks.lock(inbox, whole_file, :exclusive)
  Disk.lock.answer_next(:failed(:other))
  expect recordlocks.close_dropping_locks(second) fails Error { reason: :system(:other), .. }
  Locks.close(inbox)
  expect mode_on_disk(0) is none
}

test "an unlock doesn't clear them, but closing a new descriptor does" {
  inbox = Locks.open("inbox", :create)
  second = Locks.open("inbox", :read)
  Locks.lock(inbox, whole_file, :exclusive)
  Disk.lock.answer_next(:failed(:other))
  expect recordlocks.close_dropping_locks(second) fails Error { reason: :system(:other), .. }
  Locks.unlock(inbox, whole_file)
  expect mode_on_disk(0) == :exclusive
  Locks.close(Locks.open("inbox", :read))
  expect mode_on_disk(0) is none
}
