// Each test runs on the package's fake and on DiskFiles, so that the two can't drift apart.
import recordlocks { Error, Locks, Range, max_offset, whole_file }
import system { Disk, FakeDisk, Fs }
import unix { FileControl, FileInfo }
import ./helpers/disks { Countdown, Faults, FlakyDisk, Setup, on_disk }
import ./helpers/worlds { DiskWorld, FakeWorld, World }

with recordlocks
with Fs, Disk, FileInfo, FileControl = FakeDisk.new(), Faults = Countdown {}

fn writes_and_reads() {
  inbox = Locks.open("inbox", :create)
  reader = Locks.open("inbox", :read)
  Locks.write(inbox, 2, "hello")
  Locks.write(inbox, 3, "a")
  Locks.write(inbox, 50, "")
  Locks.sync(inbox)
  expect Locks.size(reader) == 7 and Locks.read(reader, whole_file) == "\0\0hallo".bytes
  expect Locks.read(reader, Range(3, 5)) == "al".bytes
  expect Locks.read(reader, Range(6, 9)) == "o".bytes and Locks.read(reader, Range(8, 9)).is_empty()

  Locks.resize(inbox, 3)
  Locks.resize(inbox, 4)
  expect Locks.read(reader, whole_file) == "\0\0h\0".bytes
}

test "what's written through one descriptor is read through another" {
  writes_and_reads()
  with Setup = on_disk() { writes_and_reads() }
}

fn refuses_what_it_must() {
  inbox = Locks.open("inbox", :create)
  reader = Locks.open("inbox", :read)
  expect Locks.write(reader, 0, "x") fails Error { reason: :read_only, .. }
  expect Locks.resize(reader, 1) fails Error { reason: :read_only, .. }
  expect Locks.write(inbox, max_offset, "x") fails Error { reason: :system(:too_large), .. }
  expect Locks.resize(inbox, max_offset) fails Error { reason: :system(:too_large), .. }

  Locks.close(inbox)
  expect Locks.size(inbox) fails Error { reason: :closed, .. }
  expect Locks.read(inbox, whole_file) fails Error { reason: :closed, .. }
  expect Locks.write(inbox, 0, "x") fails Error { reason: :closed, .. }
  expect Locks.resize(inbox, 1) fails Error { reason: :closed, .. }
  expect Locks.sync(inbox) fails Error { reason: :closed, .. }
  expect Locks.size(reader) == 0
}

test "a closed or read-only descriptor can't change a file" {
  refuses_what_it_must()
  with Setup = on_disk() { refuses_what_it_must() }
}

fn keeps_its_locks<W: World>(take world: W) {
  writer = Locks.open("inbox", :create)
  reader = Locks.open("inbox", :read)
  Locks.lock(writer, Range(0, 2), :exclusive)
  Locks.lock(reader, Range(3, 4), :shared)
  before = Locks.held(writer)

  Locks.write(writer, 0, "hello")
  Locks.resize(writer, 1)
  for descriptor in [writer, reader] {
    Locks.sync(descriptor)
    expect Locks.size(descriptor) == 1 and Locks.read(descriptor, whole_file) == "h".bytes
  }

  expect Locks.held(writer) == before
  expect [0, 1, 2, 3, 4].map(byte => world.mode_at("inbox", byte))
    == [:exclusive, :exclusive, none, :shared, none]
}

test "working on the contents leaves the locks alone" {
  keeps_its_locks(FakeWorld {})
  with Setup = on_disk() { keeps_its_locks(DiskWorld {}) }
}

fn gives_up_after_a_failed_sync<W: World>(take world: W) {
  inbox = Locks.open("inbox", :create)
  spare = Locks.open("inbox", :write)
  Locks.lock(inbox, whole_file, :exclusive)
  Locks.write(inbox, 0, "hello")
  world.fail_next(0, false)
  failure = Error { name: "inbox", reason: :system(:other) }
  for _ in 0..2 { expect Locks.sync(inbox) fails failure }
  expect Locks.write(inbox, 0, "x") fails failure
  expect Locks.write(inbox, 0, "") fails failure
  expect Locks.resize(inbox, 0) fails failure

  Locks.resize(spare, 1)
  Locks.sync(spare)
  expect Locks.size(inbox) == 1
  expect Locks.close(inbox) fails Error { reason: :would_drop_locks(_), .. }
  Locks.unlock(inbox, whole_file)
  expect Locks.close(inbox) fails failure
  expect Locks.descriptors(spare) == [spare]
  Locks.close(spare)
}

test "after a failed sync, only another descriptor can change the file" {
  gives_up_after_a_failed_sync(FakeWorld {})
  with Disk = FlakyDisk {}, Setup = on_disk() { gives_up_after_a_failed_sync(DiskWorld {}) }
}
