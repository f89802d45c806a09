// What surrounds a table in the model's tests: the file system, and another process that uses it.
import file_details
import io
import recordlocks { Files, Mode, Range }
import system { Disk, FakeDisk, Fs, OpenFile }
import unix { FileControl, FileInfo }
import ./disk { mode_on_disk }

with recordlocks
with Fs, Disk, FileInfo, FileControl = FakeDisk.new(), Faults = Countdown {}

pub trait World {
  add_file(self, name: Str, contents: [u8]) fails io.Error
  add_hard_link(self, existing: Str, name: Str) fails io.Error
  remove(self, name: Str) fails io.Error
  lock_elsewhere(edit self, name: Str, range: Range, mode: Mode) -> Bool fails io.Error
  unlock_elsewhere(edit self, name: Str, range: Range) fails io.Error

  // The lock that the system has on a byte for this process.
  mode_at(edit self, name: Str, byte: Int) -> Mode? fails io.Error

  // How many descriptors the system has open for this process.
  open_count(self) -> Int

  // These are like the fake's methods. The error is `:other`, and an outage lasts until it's
  // canceled.
  fail_next(self, calls_before: Size, is_outage: Bool)
  cancel_failure(self) -> Bool
}

pub data FakeWorld {}

pub FakeWorld is World {
  fn add_file(self, name: Str, contents: [u8]) { Files.add_file(name, contents) }
  fn add_hard_link(self, existing: Str, name: Str) { Files.add_hard_link(existing, name) }
  fn remove(self, name: Str) { Files.remove(name) }

  fn lock_elsewhere(edit self, name: Str, range: Range, mode: Mode) -> Bool {
    Files.lock_elsewhere(name, range, mode)
  }

  fn unlock_elsewhere(edit self, name: Str, range: Range) { Files.unlock_elsewhere(name, range) }
  fn mode_at(edit self, name: Str, byte: Int) -> Mode? { Files.mode_at(name, byte) }
  fn open_count(self) -> Int { Files.open_count() }

  // The table stops at the first failure that it hears of, so here an outage would make no
  // difference.
  fn fail_next(self, calls_before: Size, _is_outage: Bool) { Files.fail_next(:other, calls_before) }
  fn cancel_failure(self) -> Bool { Files.cancel_failure() }
}

// The other process has one handle for each inode.
pub data DiskWorld { outsiders: Map<Int, io.File> = Map() }

fn DiskWorld.outsider(edit self, name: Str) -> system.FileId {
  file = io.open_to_write("./{name}", durable: false)
  inode = file.stat().inode
  @outsiders.get_or_insert(inode, file).handle.id()
}

pub DiskWorld is World {
  fn add_file(self, name: Str, contents: [u8]) { Fs.write_file(name, contents) }

  fn add_hard_link(self, existing: Str, name: Str) {
    file_details.make_hard_link("./{existing}", "./{name}")
  }

  fn remove(self, name: Str) { io.remove("./{name}") }

  fn lock_elsewhere(edit self, name: Str, range: Range, mode: Mode) -> Bool {
    lock: system.Lock = if mode is :shared { :shared } else { :exclusive }
    Disk.lock(@outsider(name), range.start, range.end - range.start, lock) is :done
  }

  fn unlock_elsewhere(edit self, name: Str, range: Range) {
    expect Disk.lock(@outsider(name), range.start, range.end - range.start, :unlock) is :done
  }

  // Asking through the other process's handle leaves its own locks out.
  fn mode_at(edit self, name: Str, byte: Int) -> Mode? {
    if Disk.is_locked(@outsider(name), byte, 1) is :locked {
      mode_on_disk(byte, name)
    } else {
      none
    }
  }

  fn open_count(self) -> Int { Fs.open_count() - @outsiders.size }

  fn fail_next(self, calls_before: Size, is_outage: Bool) {
    Faults.calls_before = calls_before
    Faults.is_outage = is_outage
  }

  fn cancel_failure(self) -> Bool {
    Faults.is_outage = false
    Faults.calls_before.take() is not none
  }
}

// This is apart from FlakyDisk, which can't be shared since some of the disk's calls wait.
pub port Faults {
  is_due() -> Bool
}

// In an outage, as of a file server, the calls after the one that fails do too.
pub shared type Countdown { pub calls_before: Size? = none, pub is_outage: Bool = false }

pub Countdown is Faults {
  fn is_due(edit self) -> Bool {
    left = @calls_before else return @is_outage
    @calls_before = Size.of(left - 1)
    left == 0
  }
}

// Fails a call on an open file. FakeDisk's own `failing_calls` passes over an unlock.
pub data FlakyDisk {}

pub FlakyDisk is Disk {
  fn stat_file(self, file: OpenFile) -> Disk.stat_file {
    if Faults.is_due() { :failed(:other) } else { Disk.stat_file(file) }
  }

  fn lock(self, file: OpenFile, at: Int, count: Int, mode: system.Lock) -> Disk.lock {
    if Faults.is_due() { :failed(:other) } else { Disk.lock(file, at, count, mode) }
  }

  fn read_at(self, file: OpenFile, at: Int, edit into: [u8]) -> Disk.read_at {
    if Faults.is_due() { :failed(:other) } else { Disk.read_at(file, at, edit into) }
  }

  fn write_at(self, file: OpenFile, at: Int, data: [u8]) -> Disk.write_at {
    if Faults.is_due() { :failed(:other) } else { Disk.write_at(file, at, data) }
  }

  fn resize(self, file: OpenFile, size: Int) -> Disk.resize {
    if Faults.is_due() { :failed(:other) } else { Disk.resize(file, size) }
  }

  // The disk beneath has to fail this itself, since the handle remembers it.
  fn sync(self, file: OpenFile, whole: Bool) -> Disk.sync {
    Fs.failing_syncs = if Faults.is_due() { 1 } else { 0 }
    Disk.sync(file, whole)
  }

  fn close(self, file: OpenFile) -> Disk.close {
    outcome = Disk.close(file)
    if Faults.is_due() { :failed(:other) } else { outcome }
  }

  forward open, open_like, open_to_change, open_above, save_target, draft, draft_in_turn, draft_like
  forward create_to_replace, publish, copy_range, read_at_yielding, sync_yielding, reserve, size
  forward truncate_and_reopen, is_locked, sync_parent, unlink, keep_open, free_space, real_path
}
