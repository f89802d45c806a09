// Two tables, each with its own `Files`, can't know of each other. They have to stay out of each
// other's way, as two processes would.
import recordlocks {
  Descriptor, DiskFiles, Error, FakeFiles, Files, LockTable, Locks, Range, whole_file,
}
import system { Disk, FakeDisk, Fs }
import unix { FileControl, FileInfo }
import ./helpers/disks { Setup, disk_files, mode_on_disk, on_disk }

with Fs, Disk, FileInfo, FileControl = FakeDisk.new()

// Both are the first descriptor of their table, with the same name, access and file.
fn refuses_a_lookalike(foreign: Descriptor) {
  own = Locks.open("inbox", :create)
  expect own.number == foreign.number and own.file == foreign.file and own != foreign
  closed = Error { name: "inbox", reason: :closed }
  expect Locks.close(foreign) fails closed
  expect Locks.hand_back(foreign) fails closed
  expect recordlocks.close_dropping_locks(foreign) fails closed
  expect Locks.lock(foreign, whole_file, :shared) fails closed
  expect recordlocks.wait_for_lock(foreign, whole_file, :shared, forever) fails closed
  expect Locks.line(foreign) fails closed
  expect Locks.unlock(foreign, whole_file) fails closed
  expect Locks.pass(foreign, own, whole_file) fails closed
  expect Locks.pass(own, foreign, whole_file) fails closed
  expect Locks.write(foreign, 0, "x") fails closed
  expect Locks.descriptors(own) == [own]
}

test "a table doesn't take another one's descriptor for its own" {
  with Setup = on_disk() {
    outer = Locks.open("inbox", :create)
    if each(true, false) { Locks.close(outer) }
    with Setup = on_disk() { refuses_a_lookalike(outer) }
  }
}

test "nor does it on the fake" {
  with Files = FakeFiles.new(), Locks = LockTable.new() {
    outer = Locks.open("inbox", :create)
    with Files = FakeFiles.new(), Locks = LockTable.new() { refuses_a_lookalike(outer) }
  }
}

test "a second table on the same folder can't take or drop the first one's locks" {
  with Setup = on_disk() {
    outer = Locks.open("inbox", :create)
    Locks.lock(outer, Range(0, 1), :exclusive)
    with Setup = on_disk() {
      inner = Locks.open("inbox", :create)
      expect Locks.lock(inner, whole_file, :shared) fails Error { reason: :held_elsewhere, .. }
      Locks.lock(inner, Range(1, 2), :exclusive)
      Locks.unlock(inner, whole_file)
      if each(true, false) {
        Locks.close(inner)
      } else {
        _ = recordlocks.close_dropping_locks(inner)
      }
    }

    expect Locks.held(outer).size == 1 and mode_on_disk(0) == :exclusive
  }
}

test "a table that has outlived its DiskFiles doesn't say that it holds the locks" {
  var table = LockTable.new()
  inbox = with Files = disk_files(), Locks = edit table {
    inbox = Locks.open("inbox", :create)
    Locks.lock(inbox, whole_file, :exclusive)
    inbox
  }

  expect mode_on_disk(0) is none
  with Files = disk_files(), Locks = edit table {
    expect Locks.held(inbox) fails Error { reason: :wrong_files, .. }
    expect Locks.write(inbox, 0, "x") fails Error { reason: :wrong_files, .. }
  }
}

// Ann's descriptor and Bob's are both number 1.
fn leaves_bob_alone(edit anns_table: LockTable, ann: Descriptor) {
  bob = Locks.open("bob", :create)
  Locks.lock(bob, whole_file, :exclusive)
  with Locks = edit anns_table {
    match each(0..6) {
      0 => expect Locks.write(ann, 0, "for ann") fails Error { reason: :wrong_files, .. }
      1 => expect Locks.open("bob", :read) fails Error { reason: :wrong_files, .. }
      2 => expect Locks.hand_back(ann) fails Error { reason: :wrong_files, .. }
      3 => expect recordlocks.wait_for_lock(ann, whole_file, :shared, forever) fails Error {
        reason: :wrong_files,
        ..,
      }
      4 => expect Locks.pass(ann, ann, whole_file) fails Error { reason: :wrong_files, .. }
      else => expect Locks.close(ann) fails Error { reason: :wrong_files, .. }
    }
  }

  expect Locks.read(bob, whole_file).is_empty()
}

test "a table on another one's DiskFiles can't write to its files or drop its locks" {
  var table = LockTable.new(), files = disk_files()
  ann = with Files = edit files, Locks = edit table { Locks.open("ann", :create) }
  with Setup = on_disk() {
    leaves_bob_alone(edit table, ann)
    expect mode_on_disk(0, "bob") == :exclusive
  }

  with Files = edit files, Locks = edit table { expect Locks.close(ann) succeeds }
}

test "nor can a table on another one's fake" {
  var table = LockTable.new()
  ann = with Files = FakeFiles.new(), Locks = edit table { Locks.open("ann", :create) }
  with Files = FakeFiles.new(), Locks = LockTable.new() {
    leaves_bob_alone(edit table, ann)
    expect Files.mode_at("bob", 0) == :exclusive
  }
}
