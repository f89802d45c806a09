// Passing locks from one descriptor to another, while nobody is waiting.
import recordlocks { Descriptor, Error, Files, Locks, Range, whole_file }
import system { Disk, FakeDisk, Fs }
import unix { FileControl, FileInfo }
import ./helpers/disks { Countdown, Faults, FlakyDisk, Setup, on_disk }
import ./helpers/locks { first_ten, held_by, writer }
import ./helpers/worlds { DiskWorld, FakeWorld, World }

with recordlocks
with Fs, Disk, FileInfo, FileControl = FakeDisk.new(), Faults = Countdown {}

fn passes_to_a_hard_link<W: World>(take world: W) {
  a = writer()
  Locks.lock(a, Range(0, 100), :exclusive)
  world.add_hard_link("inbox", "alias")
  b = Locks.open("alias", :write)
  Locks.pass(a, b, Range(20, 50))
  expect Locks.held(a)
    == held_by([a], Range(0, 20), :exclusive)
      + held_by([b], Range(20, 50), :exclusive)
      + held_by([a], Range(50, 100), :exclusive)

  Locks.pass(a, b, whole_file)
  held = held_by([b], Range(0, 100), :exclusive)
  expect Locks.held(a) == held
  Locks.hand_back(a)
  expect not world.lock_elsewhere("inbox", Range(0, 1), :shared)
  expect Locks.close(b) fails Error { name: "alias", reason: :would_drop_locks(held) }

  Locks.unlock(b, whole_file)
  Locks.close(b)
  expect world.open_count() == 0
}

test "locks pass to a hard link, a part at a time, and outlast the giver" {
  passes_to_a_hard_link(FakeWorld {})
  with Setup = on_disk() { passes_to_a_hard_link(DiskWorld {}) }
}

fn holds_shared_bytes_once<W: World>(take world: W) {
  (a, b, c) = (writer(), writer(), writer())
  Locks.lock(a, first_ten, :shared)
  Locks.lock(a, Range(20, 30), :exclusive)
  Locks.lock(b, Range(5, 15), :shared)
  Locks.lock(c, first_ten, :shared)
  Locks.pass(a, b, Range(0, 25))
  expect Locks.held(a)
    == held_by([b, c], first_ten, :shared)
      + held_by([b], Range(10, 15), :shared)
      + held_by([b], Range(20, 25), :exclusive)
      + held_by([a], Range(25, 30), :exclusive)

  Locks.unlock(b, whole_file)
  expect world.lock_elsewhere("inbox", Range(10, 25), :exclusive)
  for byte in [0, 25] {
    expect not world.lock_elsewhere("inbox", Range(byte, byte + 1), :exclusive)
  }
}

test "bytes keep their modes, and those that the two shared are held once" {
  holds_shared_bytes_once(FakeWorld {})
  with Setup = on_disk() { holds_shared_bytes_once(DiskWorld {}) }
}

test "a reader can only be given shared bytes" {
  (a, r) = (writer(), Locks.open("inbox", :read))
  Locks.lock(a, first_ten, :shared)
  Locks.lock(a, Range(20, 30), :exclusive)
  exclusive = held_by([a], Range(20, 30), :exclusive)
  expect Locks.pass(a, r, whole_file) fails Error { reason: :read_only, .. }
  expect Locks.held(a) == held_by([a], first_ten, :shared) + exclusive

  Locks.pass(a, r, Range(0, 20))
  held = held_by([r], first_ten, :shared) + exclusive
  expect Locks.held(a) == held

  // None of these has anything to move.
  for (giver, receiver, range) in [(a, a, whole_file), (a, r, Range(50, 60)), (r, r, whole_file)] {
    Locks.pass(giver, receiver, range)
    expect Locks.held(a) == held
  }
}

test "a closed descriptor is refused before another file's, and that before a reader" {
  a = writer()
  Locks.lock(a, first_ten, :exclusive)
  Files.add_file("other")
  (x, range) = (Locks.open("other", :read), each(first_ten, Range(50, 60)))
  different = Error { name: "other", reason: :different_file }
  expect Locks.pass(a, x, range) fails different
  expect "{different}" == "other: it isn't the file that the locks would come from"
  expect Locks.held(a) == held_by([a], first_ten, :exclusive) and Locks.held(x).is_empty()

  Locks.close(x)
  for (giver, receiver) in [(a, x), (x, a), (x, x)] {
    expect Locks.pass(giver, receiver, range) fails Error { name: "other", reason: :closed }
    expect Locks.held(a) == held_by([a], first_ten, :exclusive)
  }
}

test "a name that now leads to a new file can't be given the old one's locks" {
  a = writer()
  Locks.lock(a, first_ten, :exclusive)
  Files.add_file("inbox")
  expect Locks.pass(a, writer(), whole_file) fails Error { reason: :different_file, .. }
}

fn expect_locked_out<W: World>(edit world: W) {
  expect not world.lock_elsewhere("inbox", Range(0, 1), :shared)
}

fn carries_on_after_a_failed_sync<W: World>(take world: W) {
  a = writer()
  Locks.lock(a, first_ten, :exclusive)
  world.fail_next(0, false)
  failure = Error { name: "inbox", reason: :system(:other) }
  expect Locks.sync(a) fails failure
  expect_locked_out(edit world)
  b = writer()
  expect_locked_out(edit world)
  Locks.pass(a, b, whole_file)
  expect_locked_out(edit world)
  expect Locks.hand_back(a) fails failure
  expect_locked_out(edit world)
  Locks.write(b, 0, "kept")
  expect_locked_out(edit world)
  Locks.sync(b)
  expect_locked_out(edit world)
}

test "a writer whose sync has failed moves to a fresh descriptor, and lets nobody in" {
  carries_on_after_a_failed_sync(FakeWorld {})
  with Disk = FlakyDisk {}, Setup = on_disk() { carries_on_after_a_failed_sync(DiskWorld {}) }
}

// This is the example in README.md.
fn move_to_fresh(failed: Descriptor) -> Descriptor {
  fresh = Locks.open(failed.name, :write)
  Locks.pass(failed, fresh, whole_file) catch error {
    Locks.hand_back(fresh)  // The name may lead to another file by now.
    fail error
  }

  // This reports the failed sync again, and gives the descriptor up all the same.
  Locks.hand_back(failed) catch Error { reason: :system(_), .. } {}
  fresh
}

test "the README's way to carry on keeps the locks, even if the name has been replaced" {
  db = writer()
  Files.add_hard_link("inbox", "alias")
  Locks.lock(db, first_ten, :exclusive)
  Files.fail_next(:other)
  expect Locks.sync(db) fails Error { reason: :system(:other), .. }
  if each(true, false) {
    fresh = move_to_fresh(db)
    Locks.write(fresh, 0, "again")
    Locks.sync(fresh)
    expect Locks.descriptors(fresh) == [fresh]
  } else {
    Files.add_file("inbox")
    expect move_to_fresh(db) fails Error { reason: :different_file, .. }
    expect Files.open_count() == 1
  }

  expect Files.mode_at("alias", 0) == :exclusive
}
