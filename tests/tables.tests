// Two tables, each with its own `Files`, can't know of each other. They have to stay out of each
// other's way, as two processes would.
import grants
import recordlocks {
  Descriptor, DiskFiles, Error, FakeFiles, Files, LockTable, Locks, Range, whole_file,
}
import system { Disk, FakeDisk, Fs }
import unix { FileControl, FileInfo }
import ./disk { mode_on_disk }

with Fs, Disk, FileInfo, FileControl = FakeDisk.new()

// Both are the first descriptor of their table, with the same name, access and file.
fn refuses_a_lookalike(foreign: Descriptor) {
  own = Locks.open("inbox", :create)
  expect own.number == foreign.number and own.file == foreign.file and own != foreign
  closed = Error { name: "inbox", reason: :closed }
  expect Locks.close(foreign) fails closed
  expect recordlocks.close_dropping_locks(foreign) fails closed
  expect Locks.lock(foreign, whole_file, :shared) fails closed
  expect Locks.unlock(foreign, whole_file) fails closed
  expect Locks.write(foreign, 0, "x") fails closed
  expect Locks.descriptors(own) == [own]
}

test "a table doesn't take another one's descriptor for its own" {
  with Files = DiskFiles.new(grants.writable(".")), Locks = LockTable.new() {
    outer = Locks.open("inbox", :create)
    if each(true, false) { Locks.close(outer) }
    with Files = DiskFiles.new(grants.writable(".")), Locks = LockTable.new() {
      refuses_a_lookalike(outer)
    }
  }
}

test "nor does it on the fake" {
  with Files = FakeFiles.new(), Locks = LockTable.new() {
    outer = Locks.open("inbox", :create)
    with Files = FakeFiles.new(), Locks = LockTable.new() { refuses_a_lookalike(outer) }
  }
}

test "a second table on the same folder can't take or drop the first one's locks" {
  with Files = DiskFiles.new(grants.writable(".")), Locks = LockTable.new() {
    outer = Locks.open("inbox", :create)
    Locks.lock(outer, Range(0, 1), :exclusive)
    with Files = DiskFiles.new(grants.writable(".")), Locks = LockTable.new() {
      inner = Locks.open("inbox", :create)
      expect Locks.lock(inner, whole_file, :shared) fails Error { reason: :held_elsewhere, .. }
      Locks.lock(inner, Range(1, 2), :exclusive)
      Locks.unlock(inner, whole_file)
      if each(true, false) {
        Locks.close(inner)
      } else {
        _ = recordlocks.close_dropping_locks(inner)
      }
    }

    expect Locks.held(outer).size == 1 and mode_on_disk(0) == :exclusive
  }
}

test "a descriptor can be a key" with recordlocks {
  inbox = Locks.open("inbox", :create)
  expect Set.of([inbox, Locks.open("inbox", :create), inbox]).size == 2
}
