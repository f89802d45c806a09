part of recordlocks

// The table's state, the rules that all of its operations keep, and the steps that they share. The
// operations are in operations.stet, and the terms that claims use are in table_terms.stet.

// Knows every descriptor that the program has open, and what each one holds. Provide one, in
// `main`. Tasks can share it.
pub shared type LockTable {
  files: Map<FileKey, SharedFile> = Map(),
  last_number: Size = 0,
  // The first open ties the table to its `Files`.
  first_origin: Origin? = none,
  no_copies: NoCopies = NoCopies {},
}
  claim every key, file in @files {
    every number, descriptor in file.descriptors {
      descriptor.file == key and number <= @last_number
    }
  }
  // Only these five change who holds what. That covers a method that's added later too.
  claim every pub method except [lock, take_turn, unlock, pass, force_close] {
    hold_the_same(self, old self)
  }
  // Nobody joins a line, leaves it or moves in it, except by a wait or by giving up a descriptor.
  claim every pub method except [join_line, take_turn, leave_line, close, hand_back, force_close] {
    have_the_same_lines(self, old self)
  }
  // Only these four change which descriptors are open.
  claim every pub method except [open, close, hand_back, force_close] {
    every who: Descriptor { @is_open(who) == (old self).is_open(who) }
  }
  // A number is never used again, since `open` gives one that's higher than this.
  claim every pub method { @last_number >= old @last_number }
  // Once it's tied to a `Files`, it stays tied to that one.
  claim every pub method {
    old @first_origin is none or @first_origin == old @first_origin
  }
  // On a `Files` other than its own, a call fails and changes nothing. The methods that don't edit
  // the table claim this for themselves. `leave_line` is a cleanup, which can't fail.
  claim every pub method except [leave_line] {
    (old self).is_on_its_own_files()
      or (fails and identical(self, old self) and has_left_the_system_alone())
  }

// A copy of a table would have its descriptors, and could close one without knowing of later locks.
unique type NoCopies {}

pub fn LockTable.new() -> LockTable { LockTable {} }

fn LockTable.is_open(self, descriptor: Descriptor) -> Bool {
  @files.get(descriptor.file) is some(file)
    and file.descriptors.get(descriptor.number) == descriptor
}

fn LockTable.check_files(self, name: Str) fails Error {
  if Files.first_origin() != @first_origin {
    fail Error { name, reason: if @first_origin is none { :second_table } else { :wrong_files } }
  }
}

fn LockTable.check_open(self, descriptor: Descriptor) fails Error {
  claim if succeeds { @is_open(descriptor) }

  if not @is_open(descriptor) { fail descriptor.error(:closed) }
  @check_files(descriptor.name)
}

fn LockTable.check_writable(self, descriptor: Descriptor) fails Error {
  claim if succeeds { @is_open(descriptor) }

  @check_open(descriptor)
  if descriptor.access is :read { fail descriptor.error(:read_only) }
}

// Makes the checks that a lock has to pass whether or not it waits.
fn LockTable.check_request(self, descriptor: Descriptor, mode: Mode) fails Error {
  claim if succeeds { @is_open(descriptor) and not @is_waiting(descriptor) }
  claim if succeeds { descriptor.may_lock(mode) }

  @check_open(descriptor)
  if @files[descriptor.file].locks.line.position_of(descriptor.number) is not none {
    fail descriptor.error(:already_waiting)
  }

  if mode is :exclusive and descriptor.access is :read { fail descriptor.error(:read_only) }
}

// Forgets the descriptor, its request and all of its file's locks.
fn LockTable.forget(edit self, descriptor: Descriptor) {
  require @is_open(descriptor)
  claim identical(self, LockTable { ..old self, files: @files })
  claim every who: Descriptor {
    @is_open(who) == (who != descriptor and (old self).is_open(who))
  }

  claim every who: Descriptor, byte: Int, how: Mode {
    @holds(who, byte, how) == (who.file != descriptor.file and (old self).holds(who, byte, how))
  }

  claim not @has_locks_on(descriptor.file)
  claim @has_withdrawn(old self, descriptor.file, descriptor.number)

  edit file = @files[descriptor.file]
  file.locks.close(descriptor.number)
  _ = file.descriptors.swap_remove(descriptor.number)
  if file.descriptors.is_empty() { _ = @files.swap_remove(descriptor.file) }
}
