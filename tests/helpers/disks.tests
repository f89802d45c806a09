// Helpers for tests of DiskFiles, which run on std's fake disk.
import grants
import io
import recordlocks { DiskFiles, Files, LockTable, Locks, Mode }
import system { Disk, FakeDisk, Fs, OpenFile }
import unix { FileControl, FileInfo }

with Fs, Disk, FileInfo, FileControl = FakeDisk.new()

pub fn disk_files() -> DiskFiles { DiskFiles.new(grants.writable(".")) }

// `with Setup = on_disk()` provides a new DiskFiles and a new table, as `with recordlocks` provides
// the fake and a table. It takes a port, since a helper's own `with` wouldn't reach a closure.
pub port Setup {}

pub type DiskSetup { pub files: DiskFiles, pub locks: LockTable }

pub DiskSetup is Setup {
  with Files = edit @files
  with Locks = edit @locks
}

pub fn on_disk() -> DiskSetup { DiskSetup { files: disk_files(), locks: LockTable.new() } }

// Finds the lock on a byte by what another process can get.
pub fn mode_on_disk(byte: Int, name: Str = "inbox") -> Mode? {
  outsider = io.open_to_write("./{name}", durable: false)
  if Disk.lock(outsider.handle, byte, 1, :shared) is not :done { return :exclusive }
  if Disk.lock(outsider.handle, byte, 1, :exclusive) is not :done { :shared } else { none }
}

// This is apart from FlakyDisk, which can't be shared since some of the disk's calls wait.
pub port Faults {
  is_due() -> Bool
}

// In an outage, as of a file server, the calls after the one that fails do too.
pub shared type Countdown { pub calls_before: Size? = none, pub is_outage: Bool = false }

pub Countdown is Faults {
  fn is_due(edit self) -> Bool {
    left = @calls_before else return @is_outage
    @calls_before = Size.of(left - 1)
    left == 0
  }
}

// Fails a call on an open file. FakeDisk's own `failing_calls` passes over an unlock.
pub data FlakyDisk {}

pub FlakyDisk is Disk {
  fn stat_file(self, file: OpenFile) -> Disk.stat_file {
    if Faults.is_due() { :failed(:other) } else { Disk.stat_file(file) }
  }

  fn lock(self, file: OpenFile, at: Int, count: Int, mode: system.Lock) -> Disk.lock {
    if Faults.is_due() { :failed(:other) } else { Disk.lock(file, at, count, mode) }
  }

  fn read_at(self, file: OpenFile, at: Int, edit into: [u8]) -> Disk.read_at {
    if Faults.is_due() { :failed(:other) } else { Disk.read_at(file, at, edit into) }
  }

  fn write_at(self, file: OpenFile, at: Int, data: [u8]) -> Disk.write_at {
    if Faults.is_due() { :failed(:other) } else { Disk.write_at(file, at, data) }
  }

  fn resize(self, file: OpenFile, size: Int) -> Disk.resize {
    if Faults.is_due() { :failed(:other) } else { Disk.resize(file, size) }
  }

  // The disk beneath has to fail this itself, since the handle remembers it.
  fn sync(self, file: OpenFile, whole: Bool) -> Disk.sync {
    Fs.failing_syncs = if Faults.is_due() { 1 } else { 0 }
    Disk.sync(file, whole)
  }

  fn close(self, file: OpenFile) -> Disk.close {
    outcome = Disk.close(file)
    if Faults.is_due() { :failed(:other) } else { outcome }
  }

  forward open, open_like, open_to_change, open_above, save_target, draft, draft_in_turn, draft_like
  forward create_to_replace, publish, copy_range, read_at_yielding, sync_yielding, reserve, size
  forward truncate_and_reopen, is_locked, sync_parent, unlink, keep_open, free_space, real_path
}
