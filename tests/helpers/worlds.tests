// What surrounds a table in a test: the file system, and another process that uses it.
//
// To run a test on both the fake and a disk, write it as a function. That takes a `World` if it
// needs more than `Locks`.
//
//     test "…" with recordlocks {
//       keeps_the_lock(FakeWorld {})
//       with Setup = on_disk() { keeps_the_lock(DiskWorld {}) }
//     }
import file_details
import io
import recordlocks { Files, Mode, Range }
import system { Disk, FakeDisk, Fs }
import unix { FileControl, FileInfo }
import ./disks { Countdown, Faults, mode_on_disk }

with recordlocks
with Fs, Disk, FileInfo, FileControl = FakeDisk.new(), Faults = Countdown {}

pub trait World {
  add_file(self, name: Str, contents: [u8]) fails io.Error
  add_folder(self, name: Str) fails io.Error
  remove(self, name: Str) fails io.Error

  // The link takes the name from any other file.
  add_hard_link(self, existing: Str, name: Str) fails io.Error

  lock_elsewhere(edit self, name: Str, range: Range, mode: Mode) -> Bool fails io.Error
  unlock_elsewhere(edit self, name: Str, range: Range) fails io.Error

  // The lock that the system has on a byte for this process.
  mode_at(edit self, name: Str, byte: Int) -> Mode? fails io.Error

  // How many descriptors the system has open for this process.
  open_count(self) -> Int

  // These are like the fake's methods. The error is `:other`, and an outage lasts until it's
  // canceled. On a disk they need `with Disk = FlakyDisk {}`.
  fail_next(self, calls_before: Size, is_outage: Bool)
  cancel_failure(self) -> Bool
}

pub data FakeWorld {}

pub FakeWorld is World {
  fn add_file(self, name: Str, contents: [u8]) { Files.add_file(name, contents) }
  fn add_folder(self, name: Str) { Files.add_folder(name) }
  fn add_hard_link(self, existing: Str, name: Str) { Files.add_hard_link(existing, name) }
  fn remove(self, name: Str) { Files.remove(name) }

  fn lock_elsewhere(edit self, name: Str, range: Range, mode: Mode) -> Bool {
    Files.lock_elsewhere(name, range, mode)
  }

  fn unlock_elsewhere(edit self, name: Str, range: Range) { Files.unlock_elsewhere(name, range) }
  fn mode_at(edit self, name: Str, byte: Int) -> Mode? { Files.mode_at(name, byte) }
  fn open_count(self) -> Int { Files.open_count() }

  // The table stops at the first failure that it hears of, so here an outage would make no
  // difference.
  fn fail_next(self, calls_before: Size, _is_outage: Bool) { Files.fail_next(:other, calls_before) }
  fn cancel_failure(self) -> Bool { Files.cancel_failure() }
}

// The other process has one handle for each inode.
pub data DiskWorld { outsiders: Map<Int, io.File> = Map() }

fn DiskWorld.outsider(edit self, name: Str) -> system.FileId {
  file = io.open_to_write("./{name}", durable: false)
  inode = file.stat().inode
  @outsiders.get_or_insert(inode, file).handle.id()
}

pub DiskWorld is World {
  fn add_file(self, name: Str, contents: [u8]) { Fs.write_file(name, contents) }
  fn add_folder(self, name: Str) { io.make_folders("./{name}") }

  fn add_hard_link(self, existing: Str, name: Str) {
    if io.exists("./{name}") { @remove(name) }
    file_details.make_hard_link("./{existing}", "./{name}")
  }

  fn remove(self, name: Str) { io.remove("./{name}") }

  fn lock_elsewhere(edit self, name: Str, range: Range, mode: Mode) -> Bool {
    lock: system.Lock = if mode is :shared { :shared } else { :exclusive }
    Disk.lock(@outsider(name), range.start, range.end - range.start, lock) is :done
  }

  fn unlock_elsewhere(edit self, name: Str, range: Range) {
    expect Disk.lock(@outsider(name), range.start, range.end - range.start, :unlock) is :done
  }

  // Asking through the other process's handle leaves its own locks out.
  fn mode_at(edit self, name: Str, byte: Int) -> Mode? {
    if Disk.is_locked(@outsider(name), byte, 1) is :locked {
      mode_on_disk(byte, name)
    } else {
      none
    }
  }

  fn open_count(self) -> Int { Fs.open_count() - @outsiders.size }

  fn fail_next(self, calls_before: Size, is_outage: Bool) {
    Faults.calls_before = calls_before
    Faults.is_outage = is_outage
  }

  fn cancel_failure(self) -> Bool {
    Faults.is_outage = false
    Faults.calls_before.take() is not none
  }
}
