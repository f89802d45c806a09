part of recordlocks

// The terms that a table's claims use, and two laws that hold of every table. It's all proof code.

spec fn LockTable.holds(self, descriptor: Descriptor, byte: Int, mode: Mode) -> Bool {
  @is_open(descriptor)
    and record.holds(@files[descriptor.file].locks.record.spans, descriptor.number, byte, mode)
}

spec fn LockTable.holds_any(self, descriptor: Descriptor) -> Bool {
  @is_open(descriptor) and any span in @files[descriptor.file].locks.record.spans {
    span.holders.has(descriptor.number)
  }
}

spec fn LockTable.is_waiting(self, descriptor: Descriptor) -> Bool {
  @is_open(descriptor) and @files[descriptor.file].locks.line.has(descriptor.number)
}

spec fn LockTable.lets_write(self, descriptor: Descriptor) -> Bool {
  @is_open(descriptor) and descriptor.access is :write | :create
}

spec fn Descriptor.may_lock(self, mode: Mode) -> Bool { mode is :shared or @access is not :read }

// Only other locks and requests, or the system, can keep the descriptor from a lock in this mode.
spec fn LockTable.is_valid_request(self, descriptor: Descriptor, mode: Mode) -> Bool {
  @is_open(descriptor)
    and not @is_waiting(descriptor)
    and not @is_on_other_files()
    and descriptor.may_lock(mode)
}

// No other descriptor has been opened or closed.
spec fn LockTable.has_kept_others_open(self, before: LockTable, descriptor: Descriptor) -> Bool {
  every other: Descriptor {
    other == descriptor or @is_open(other) == before.is_open(other)
  }
}

spec fn Reason.lists_no_descriptor(self) -> Bool {
  self is :closed | :read_only | :second_table | :wrong_files | :system(_)
}

spec fn LockTable.spans_of(self, key: FileKey) -> [Span] {
  if @files.get(key) is some(file) { file.locks.record.spans } else { [] }
}

spec fn LockTable.line_of(self, key: FileKey) -> [Request] {
  if @files.get(key) is some(file) { file.locks.line.requests } else { [] }
}

spec fn have_the_same_lines(a: LockTable, b: LockTable) -> Bool {
  every key: FileKey { a.line_of(key) == b.line_of(key) }
}

// The descriptor's request is gone, if it had one, and all the others have kept their places.
spec fn LockTable.has_withdrawn(self, before: LockTable, file: FileKey, number: Int) -> Bool {
  @line_of(file) == before.line_of(file).filter(request => request.holder != number)
    and every key: FileKey { key == file or @line_of(key) == before.line_of(key) }
}

// If the descriptor has just been given up, its request went with it. Otherwise no line has
// changed.
spec fn LockTable.has_kept_others_waiting(self, before: LockTable, descriptor: Descriptor) -> Bool {
  if before.is_open(descriptor) and not @is_open(descriptor) {
    @has_withdrawn(before, descriptor.file, descriptor.number)
  } else {
    have_the_same_lines(self, before)
  }
}

// The descriptor now has these bytes in this mode, and nothing else has changed hands.
spec fn LockTable.has_granted(
  self,
  before: LockTable,
  descriptor: Descriptor,
  range: Range,
  mode: Mode,
) -> Bool {
  every who: Descriptor, byte: Int, how: Mode {
    @holds(who, byte, how)
      == if who == descriptor and range.has(byte) {
        how == mode
      } else {
        before.holds(who, byte, how)
      }
  }
}

// The receiver now has whichever of these bytes the giver had, and nothing else has changed hands.
spec fn LockTable.has_passed(
  self,
  before: LockTable,
  giver: Descriptor,
  receiver: Descriptor,
  range: Range,
) -> Bool {
  every who: Descriptor, byte: Int, how: Mode {
    @holds(who, byte, how)
      == if who == receiver and range.has(byte) {
        before.holds(receiver, byte, how) or before.holds(giver, byte, how)
      } else if who == giver and range.has(byte) {
        false
      } else {
        before.holds(who, byte, how)
      }
  }
}

// Asking the system for this lock changes none that another descriptor relies on.
spec fn LockTable.is_harmless(self, descriptor: Descriptor, range: Range, mode: Mode) -> Bool {
  every who: Descriptor, byte: Int, how: Mode {
    if who != descriptor
        and who.file == descriptor.file
        and range.has(byte)
        and @holds(who, byte, how) {
      how == mode
    }
  }
}

spec fn LockTable.has_locks_on(self, key: FileKey) -> Bool {
  @files.get(key) is some(file) and not file.locks.record.spans.is_empty()
}

// No descriptor would lose a lock if the system closed one of this file's.
spec fn LockTable.is_safe_to_close(self, key: FileKey) -> Bool {
  every who: Descriptor, byte: Int, how: Mode {
    if @holds(who, byte, how) { who.file != key }
  }
}

spec fn LockTable.is_on_its_own_files(self) -> Bool {
  last Files.first_origin returned origin and origin == @first_origin
}

// This says more than `not is_on_its_own_files()`, which a call that never asked would meet.
spec fn LockTable.is_on_other_files(self) -> Bool {
  last Files.first_origin returned origin and origin != @first_origin
}

spec fn has_left_the_system_alone() -> Bool {
  Files.open never called
    and Files.lock never called
    and Files.unlock never called
    and Files.close never called
    and Files.hand_back never called
    and Files.close_handed_back never called
}

spec fn hold_the_same(a: LockTable, b: LockTable) -> Bool {
  every who: Descriptor, byte: Int, how: Mode { a.holds(who, byte, how) == b.holds(who, byte, how) }
}

// The list has all that the file's descriptors hold and nothing else, in order and without overlap.
spec fn LockTable.is_listed_in(self, key: FileKey, held: [HeldRange]) -> Bool {
  (every who: Descriptor, byte: Int, how: Mode {
    lists(held, who, byte, how) == (who.file == key and @holds(who, byte, how))
  }) and every i in 1..held.size { held[i - 1].range.end <= held[i].range.start }
}

spec fn lists(held: [HeldRange], who: Descriptor, byte: Int, mode: Mode) -> Bool {
  any entry in held {
    entry.range.has(byte) and entry.mode == mode and entry.holders.has(who)
  }
}

// Bytes that one descriptor holds exclusively are held by no other, under any name of the file.
pub proof fn exclusive_means_alone(
  locks: LockTable,
  a: Descriptor,
  b: Descriptor,
  byte: Int,
  mode: Mode,
) {
  claim if a.file == b.file and locks.holds(a, byte, :exclusive) and locks.holds(b, byte, mode) {
    a == b and mode is :exclusive
  }
}

// A file's descriptors never wait for each other's locks in a circle.
pub proof fn never_in_a_circle(locks: LockTable, key: FileKey, numbers: List<Int>) {
  claim if locks.files.get(key) is some(file) {
    not circles.is_circle(numbers, file.locks.line.requests, file.locks.record.spans)
  }
}
