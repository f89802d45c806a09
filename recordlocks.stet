// Byte-range locks on shared files that a stray close can't drop.

pub module

// A panic in a shared value ends the whole process, and its locks with it.
must only panic explicitly

part src/disk
part src/error
part src/files
part src/operations
part src/shared_file
part src/table
part src/table_terms
part src/waiting

import grants
import io
import system { Disk, FsError }
import tasks { Notify }
import ./src/circles
import ./src/file_locks { Deadlock, FileLocks }
import ./src/range as ranges
import ./src/record { Span }
import ./src/request { Request, is_earlier_rival, may_go_ahead }

pub type Mode = ranges.Mode
pub type Offset = ranges.Offset
pub type Range = ranges.Range

pub const max_offset = ranges.max_offset
pub const whole_file: Range = ranges.whole_file

// `:write` also allows reading. So does `:create`, which makes the file if it's missing.
pub type Access = read | write | create

// Identifies a file, whichever of its names it was reached by.
pub data FileKey { device: Int, inode: Int }

// Refers to one opening of a file. Dropping it closes nothing, since that could release locks. Its
// number is never used again, so a copy that outlives the close can't reach another file.
pub type Descriptor {
  pub readonly number: Int,
  pub readonly name: Text,
  pub readonly access: Access,
  pub readonly file: FileKey,
  origin: Frozen<Origin>,  // With a bare FileId in it, importers would have to write `copy`.
}

Descriptor is Equal

// Every table numbers its descriptors from 1, so this tells those of two tables apart.
type Origin = disk(system.FileId) | fake(Notify)

Descriptor is Shown {
  fn text(self) -> Text { "descriptor {@number} ({@name})" }
}

// Bytes of a file that are all locked in the same mode by the same descriptors, oldest first.
pub data HeldRange { range: Range, mode: Mode, holders: List<Descriptor> }

HeldRange is Shown {
  fn text(self) -> Text {
    holders = @holders.map(holder => "{holder}").join(" and ")
    "bytes {@range} {@mode}, held by {holders}"
  }
}

// A lock that a descriptor is waiting for.
pub data LockRequest { descriptor: Descriptor, range: Range, mode: Mode }

LockRequest is Shown {
  fn text(self) -> Text { "bytes {@range} {@mode}, wanted by {@descriptor}" }
}

// What a program calls. A `LockTable` provides it.
//
// Whoever has a descriptor can use it. So any call that can return one, or list one in a failure,
// is closed to untrusted packages, by a verb or by `program_only`.
pub port Locks {
  open(name: Str, access: Access) reads name, writes name, keeps -> Descriptor fails Error

  // Locks the bytes without waiting, and replaces the mode of any that the descriptor already
  // holds. It locks all of them or none, and doesn't jump the file's line.
  lock(descriptor: Descriptor, range: Range, mode: Mode) writes descriptor fails Error

  // Releases whichever of the bytes the descriptor holds. Those that it shares with another stay
  // locked for that one. If the system fails partway, the later bytes are still held.
  unlock(descriptor: Descriptor, range: Range) writes descriptor fails Error

  // Whichever of the bytes the giver holds become the receiver's, in the same modes, and other
  // processes see no change. It passes all of them or none, and never waits. It's refused if the
  // receiver is waiting, and would then be in a circle of descriptors that wait for each other.
  pass(giver: Descriptor, receiver: Descriptor, range: Range) writes giver, writes receiver
    fails Error

  // Refuses, and changes nothing, while any descriptor of the file holds a lock. If the system
  // reports an error, the descriptor is closed all the same.
  close(descriptor: Descriptor) writes descriptor fails Error

  // Gives up a descriptor without dropping any lock. It's refused, as a close is, if this
  // descriptor holds one. Otherwise it counts as closed, even if an error is reported. The system's
  // close may be put off until the file has no locks, and nobody is told if that fails, so sync
  // first.
  hand_back(descriptor: Descriptor) writes descriptor fails Error

  // Only `close_dropping_locks` calls this.
  internal force_close(descriptor: Descriptor) -> List<HeldRange> fails Error

  // The steps of `wait_for_lock`, which can't be an operation, since a shared table can't wait.
  // They have no verbs, since this package could then only call them if it were trusted. `key` is
  // woken when the request should try again.
  internal join_line(descriptor: Descriptor, range: Range, mode: Mode, key: Notify) fails Error
  internal take_turn(descriptor: Descriptor) -> Turn fails Error
  internal leave_line(file: FileKey, number: Int, key: Notify)

  // The open descriptors of the same file, oldest first. That includes this one.
  descriptors(descriptor: Descriptor) readonly, program_only -> List<Descriptor> fails Error

  // The file's lock record: what all of its descriptors hold, in order.
  held(descriptor: Descriptor) readonly, program_only -> List<HeldRange> fails Error

  // The file's line: the requests that are waiting for a lock on it, oldest first.
  line(descriptor: Descriptor) readonly, program_only -> List<LockRequest> fails Error

  // The rest work on a file's contents, so that there's no need to open it another way. Locks are
  // advisory, so none of these needs one.
  size(descriptor: Descriptor) readonly -> Int fails Error

  // Returns fewer bytes only if the file ends first, so `whole_file` reads all of it.
  read(descriptor: Descriptor, range: Range) readonly -> List<u8> fails Error

  // If the system fails, part of the data may have been written.
  write(descriptor: Descriptor, at: Offset, data: [u8]) keeps fails Error

  // Cuts the file short, or extends it with zeros. Its locks stay as they are.
  resize(descriptor: Descriptor, size: Offset) keeps fails Error

  // Makes the contents durable. A new file's name needs `io.sync_parent` too. A writer's sync fails
  // with `:missing` if the file has no name left. After any failure here, this descriptor's writes,
  // resizes and syncs fail in the same way, and its close reports it. Its locks are unaffected.
  sync(descriptor: Descriptor) keeps fails Error
}

// Closes the descriptor even if its file has locks, and returns the locks that were lost. The
// file's other descriptors stay open, and hold nothing. If the system reports an error, the
// descriptor and the locks are gone all the same.
pub program_only restricted fn close_dropping_locks(descriptor: Descriptor) -> List<HeldRange>
    fails Error uses Locks {
  weakens "Every lock on the file is dropped, and the descriptors that held them aren't told."

  Locks.force_close(descriptor)
}
