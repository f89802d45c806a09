// Runs generated calls on the package and on a list of single locked bytes. After each call it
// compares the answer, the lock records, and the locks that the system really has.
import file_details
import grants
import io
import recordlocks {
  Access, Descriptor, DiskFiles, Error, Files, HeldRange, LockTable, Locks, Mode, Range,
}
import system { Disk, FakeDisk, Fs }
import unix { FileControl, FileInfo }
import ./disk { mode_on_disk }

const file_size = 5

table Name | file: Int {
  inbox    | 0
  alias    | 0
  other    | 1
}

type Slot = Int where 0 <= it < 4
type Byte = Int where 0 <= it < file_size

type Step =
  | lock(Slot, Byte, Byte, Mode)
  | unlock(Slot, Byte, Byte)
  | close(Slot)
  | force_close(Slot)
  | reopen(Slot, Name, Access)

data ModelDescriptor { real: Descriptor, file: Int, can_write: Bool, is_open: Bool = true }
data LockedByte { slot: Slot, file: Int, byte: Int, mode: Mode }
data Model { slots: List<ModelDescriptor>, locked: List<LockedByte> = [] }

fn open(name: Name, access: Access) -> ModelDescriptor {
  ModelDescriptor {
    real: Locks.open(name.name, access),
    file: name.file,
    can_write: access != :read,
  }
}

fn between(a: Byte, b: Byte) -> Range { Range(min(a, b), max(a, b) + 1) }

// Builds a file's record a byte at a time.
fn Model.held(self, file: Int) -> List<HeldRange> {
  var held = List<HeldRange>()
  for byte in 0..file_size {
    here = @locked.filter(lock => lock.file == file and lock.byte == byte)
    mode = here.first()?.mode else continue
    holders = here.map(lock => @slots[lock.slot].real).sorted_by(holder => holder.number)
    if edit held.last() is some(last)
        and last.range.end == byte
        and last.mode == mode
        and last.holders == holders {
      last.range = Range(last.range.start, byte + 1)
    } else {
      held.push(HeldRange { range: Range(byte, byte + 1), mode, holders })
    }
  }

  held
}

fn Model.forget(edit self, slot: Slot, range: Range) {
  @locked.retain(lock => lock.slot != slot or lock.byte < range.start or lock.byte >= range.end)
}

fn Model.lock(edit self, slot: Slot, range: Range, mode: Mode) {
  ModelDescriptor { real, file, can_write, is_open } = copy @slots[slot]
  clashes = @locked.filter(
    lock => lock.file == file
      and lock.slot != slot
      and range.start <= lock.byte < range.end
      and (lock.mode, mode) != (:shared, :shared)
  )
  in_the_way =
    @held(file).filter(held => clashes.any(lock => held.range.start <= lock.byte < held.range.end))
  if not is_open {
    expect Locks.lock(real, range, mode) fails Error { reason: :closed, .. }
  } else if mode == :exclusive and not can_write {
    expect Locks.lock(real, range, mode) fails Error { reason: :read_only, .. }
  } else if not clashes.is_empty() {
    expect Locks.lock(real, range, mode) fails Error {
      name: real.name,
      reason: :held_here(in_the_way),
    }
  } else {
    Locks.lock(real, range, mode)
    @forget(slot, range)
    for byte in range.start..range.end { @locked.push(LockedByte { slot, file, byte, mode }) }
  }
}

fn Model.unlock(edit self, slot: Slot, range: Range) {
  if @slots[slot].is_open {
    Locks.unlock(@slots[slot].real, range)
    @forget(slot, range)
  } else {
    expect Locks.unlock(@slots[slot].real, range) fails Error { reason: :closed, .. }
  }
}

fn Model.close(edit self, slot: Slot, is_forced: Bool) {
  ModelDescriptor { real, file, is_open, .. } = copy @slots[slot]
  held = @held(file)
  if not is_open {
    expect Locks.close(real) fails Error { reason: :closed, .. }
    expect recordlocks.close_dropping_locks(real) fails Error { reason: :closed, .. }
  } else if is_forced {
    expect recordlocks.close_dropping_locks(real) == held
    @locked.retain(lock => lock.file != file)
    @slots[slot].is_open = false
  } else if held.is_empty() {
    Locks.close(real)
    @slots[slot].is_open = false
  } else {
    expect Locks.close(real) fails Error { name: real.name, reason: :would_drop_locks(held) }
  }
}

fn follow(steps: [Step], system_mode: fn(Str, Int) -> Mode? fails io.Error) {
  var model = Model {
    slots: [open(:inbox, :write), open(:alias, :write), open(:alias, :read), open(:other, :write)],
  }

  for step in steps {
    match step {
      :lock(slot, a, b, mode) => model.lock(slot, between(a, b), mode)
      :unlock(slot, a, b) => model.unlock(slot, between(a, b))
      :close(slot) => model.close(slot, is_forced: false)
      :force_close(slot) => model.close(slot, is_forced: true)
      :reopen(slot, name, access) => if not model.slots[slot].is_open {
        model.slots[slot] = open(name, access)
      }
    }

    still_open = model.slots.filter(slot => slot.is_open).sorted_by(slot => slot.real.number)
    for slot in still_open {
      expect Locks.held(slot.real) == model.held(slot.file)
      expect Locks.descriptors(slot.real)
        == still_open.filter(other => other.file == slot.file).map(other => other.real)
    }

    for name in [Name.inbox, :other] {
      for byte in 0..file_size {
        expect system_mode(name.name, byte)
          == model.locked.first_where(lock => lock.file == name.file and lock.byte == byte)?.mode
      }
    }
  }
}

test "the package agrees with the model on its fake" (steps: List<Step>) with recordlocks {
  for name in ["inbox", "other"] { Files.add_file(name) }
  Files.add_hard_link("inbox", "alias")
  follow(steps, (name, byte) => Files.mode_at(name, byte))
}

test "the package agrees with the model on a disk" (steps: List<Step>)
    with Fs, Disk, FileInfo, FileControl = FakeDisk.new() {
  for name in ["inbox", "other"] { Fs.files[name] = [] }
  file_details.make_hard_link("inbox", "alias")
  with Files = DiskFiles.new(grants.writable(".")), Locks = LockTable.new() {
    follow(steps, (name, byte) => mode_on_disk(byte, name))
  }
}
