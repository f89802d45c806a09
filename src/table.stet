part of recordlocks

// Knows every descriptor that the program has open, and what each one holds. Provide one, in
// `main`. Tasks can share it.
pub shared type LockTable {
  files: Map<FileKey, SharedFile> = Map(),
  last_number: Size = 0,
  // The first open ties the table to its `Files`.
  first_origin: Origin? = none,
  no_copies: NoCopies = NoCopies {},
}
  claim every key, file in @files {
    every number, descriptor in file.descriptors {
      descriptor.file == key and number <= @last_number
    }
  }
  // Only these five change who holds what. That covers a method that's added later too.
  claim every pub method except [lock, take_turn, unlock, pass, force_close] {
    hold_the_same(self, old self)
  }
  // Nobody joins a line, leaves it or moves in it, except by a wait or by giving up a descriptor.
  claim every pub method except [join_line, take_turn, leave_line, close, hand_back, force_close] {
    have_the_same_lines(self, old self)
  }
  // Only these four change which descriptors are open.
  claim every pub method except [open, close, hand_back, force_close] {
    every who: Descriptor { @is_open(who) == (old self).is_open(who) }
  }
  // A number is never used again, since `open` gives one that's higher than this.
  claim every pub method { @last_number >= old @last_number }
  // Once it's tied to a `Files`, it stays tied to that one.
  claim every pub method {
    old @first_origin is none or @first_origin == old @first_origin
  }
  // On a `Files` other than its own, a call fails and changes nothing. The methods that don't edit
  // the table claim this for themselves. `leave_line` is a cleanup, which can't fail.
  claim every pub method except [leave_line] {
    (old self).is_on_its_own_files()
      or (fails and identical(self, old self) and has_left_the_system_alone())
  }

// A copy of a table would have its descriptors, and could close one without knowing of later locks.
unique type NoCopies {}

// What all the descriptors of one file share. They're keyed by number.
type SharedFile { descriptors: Map<Int, Descriptor> = Map(), locks: FileLocks = FileLocks() }
  claim every number, descriptor in @descriptors { descriptor.number == number }
  claim every holder: Int, byte: Int, mode: Mode {
    if record.holds(@locks.record.spans, holder, byte, mode) { @descriptors.has(holder) }
  }
  claim every request in @locks.line.requests { @descriptors.has(request.holder) }

pub fn LockTable.new() -> LockTable { LockTable {} }

fn LockTable.is_open(self, descriptor: Descriptor) -> Bool {
  @files.get(descriptor.file) is some(file)
    and file.descriptors.get(descriptor.number) == descriptor
}

fn LockTable.check_files(self, name: Str) fails Error {
  if Files.first_origin() != @first_origin {
    fail Error { name, reason: if @first_origin is none { :second_table } else { :wrong_files } }
  }
}

fn LockTable.check_open(self, descriptor: Descriptor) fails Error {
  claim if succeeds { @is_open(descriptor) }

  if not @is_open(descriptor) { fail descriptor.error(:closed) }
  @check_files(descriptor.name)
}

fn LockTable.check_writable(self, descriptor: Descriptor) fails Error {
  claim if succeeds { @is_open(descriptor) }

  @check_open(descriptor)
  if descriptor.access is :read { fail descriptor.error(:read_only) }
}

// Makes the checks that a lock has to pass whether or not it waits.
fn LockTable.check_request(self, descriptor: Descriptor, mode: Mode) fails Error {
  claim if succeeds { @is_open(descriptor) and not @is_waiting(descriptor) }
  claim if succeeds { mode is :shared or descriptor.access is not :read }

  @check_open(descriptor)
  if @files[descriptor.file].locks.line.position_of(descriptor.number) is not none {
    fail descriptor.error(:already_waiting)
  }

  if mode is :exclusive and descriptor.access is :read { fail descriptor.error(:read_only) }
}

spec fn LockTable.holds(self, descriptor: Descriptor, byte: Int, mode: Mode) -> Bool {
  @is_open(descriptor)
    and record.holds(@files[descriptor.file].locks.record.spans, descriptor.number, byte, mode)
}

spec fn LockTable.holds_any(self, descriptor: Descriptor) -> Bool {
  @is_open(descriptor) and any span in @files[descriptor.file].locks.record.spans {
    span.holders.has(descriptor.number)
  }
}

spec fn LockTable.is_waiting(self, descriptor: Descriptor) -> Bool {
  @is_open(descriptor) and @files[descriptor.file].locks.line.has(descriptor.number)
}

spec fn LockTable.lets_write(self, descriptor: Descriptor) -> Bool {
  @is_open(descriptor) and descriptor.access is :write | :create
}

spec fn Reason.lists_no_descriptor(self) -> Bool {
  self is :closed | :read_only | :second_table | :wrong_files | :system(_)
}

spec fn LockTable.line_of(self, key: FileKey) -> [Request] {
  if @files.get(key) is some(file) { file.locks.line.requests } else { [] }
}

spec fn have_the_same_lines(a: LockTable, b: LockTable) -> Bool {
  every key: FileKey { a.line_of(key) == b.line_of(key) }
}

// The descriptor's request is gone, if it had one, and all the others have kept their places.
spec fn LockTable.has_withdrawn(self, before: LockTable, file: FileKey, number: Int) -> Bool {
  @line_of(file) == before.line_of(file).filter(request => request.holder != number)
    and every key: FileKey { key == file or @line_of(key) == before.line_of(key) }
}

// If the descriptor has just been given up, its request went with it. Otherwise no line has
// changed.
spec fn LockTable.has_kept_others_waiting(self, before: LockTable, descriptor: Descriptor) -> Bool {
  if before.is_open(descriptor) and not @is_open(descriptor) {
    @has_withdrawn(before, descriptor.file, descriptor.number)
  } else {
    have_the_same_lines(self, before)
  }
}

// The descriptor now has these bytes in this mode, and nothing else has changed hands.
spec fn LockTable.has_granted(
  self,
  before: LockTable,
  descriptor: Descriptor,
  range: Range,
  mode: Mode,
) -> Bool {
  every who: Descriptor, byte: Int, how: Mode {
    @holds(who, byte, how)
      == if who == descriptor and range.has(byte) {
        how == mode
      } else {
        before.holds(who, byte, how)
      }
  }
}

// The receiver now has whichever of these bytes the giver had, and nothing else has changed hands.
spec fn LockTable.has_passed(
  self,
  before: LockTable,
  giver: Descriptor,
  receiver: Descriptor,
  range: Range,
) -> Bool {
  every who: Descriptor, byte: Int, how: Mode {
    @holds(who, byte, how)
      == if who == receiver and range.has(byte) {
        before.holds(receiver, byte, how) or before.holds(giver, byte, how)
      } else if who == giver and range.has(byte) {
        false
      } else {
        before.holds(who, byte, how)
      }
  }
}

// Asking the system for this lock changes none that another descriptor relies on.
spec fn LockTable.is_harmless(self, descriptor: Descriptor, range: Range, mode: Mode) -> Bool {
  every who: Descriptor, byte: Int, how: Mode {
    if who != descriptor
        and who.file == descriptor.file
        and range.has(byte)
        and @holds(who, byte, how) {
      how == mode
    }
  }
}

spec fn LockTable.has_locks_on(self, key: FileKey) -> Bool {
  @files.get(key) is some(file) and not file.locks.record.spans.is_empty()
}

spec fn LockTable.is_on_its_own_files(self) -> Bool {
  last Files.first_origin returned origin and origin == @first_origin
}

// This says more than `not is_on_its_own_files()`, which a call that never asked would meet.
spec fn LockTable.is_on_other_files(self) -> Bool {
  last Files.first_origin returned origin and origin != @first_origin
}

spec fn has_left_the_system_alone() -> Bool {
  Files.open never called
    and Files.lock never called
    and Files.unlock never called
    and Files.close never called
    and Files.hand_back never called
    and Files.close_handed_back never called
}

spec fn hold_the_same(a: LockTable, b: LockTable) -> Bool {
  every who: Descriptor, byte: Int, how: Mode { a.holds(who, byte, how) == b.holds(who, byte, how) }
}

// The list has all that the file's descriptors hold and nothing else, in order and without overlap.
spec fn LockTable.is_listed_in(self, key: FileKey, held: [HeldRange]) -> Bool {
  (every who: Descriptor, byte: Int, how: Mode {
    lists(held, who, byte, how) == (who.file == key and @holds(who, byte, how))
  }) and every i in 1..held.size { held[i - 1].range.end <= held[i].range.start }
}

spec fn lists(held: [HeldRange], who: Descriptor, byte: Int, mode: Mode) -> Bool {
  any entry in held {
    entry.range.has(byte) and entry.mode == mode and entry.holders.has(who)
  }
}

// Bytes that one descriptor holds exclusively are held by no other, under any name of the file.
pub proof fn exclusive_means_alone(
  locks: LockTable,
  a: Descriptor,
  b: Descriptor,
  byte: Int,
  mode: Mode,
) {
  claim if a.file == b.file and locks.holds(a, byte, :exclusive) and locks.holds(b, byte, mode) {
    a == b and mode is :exclusive
  }
}

// A file's descriptors never wait for each other's locks in a circle.
pub proof fn never_in_a_circle(locks: LockTable, key: FileKey, numbers: List<Int>) {
  claim if locks.files.get(key) is some(file) {
    not circles.is_circle(numbers, file.locks.line.requests, file.locks.record.spans)
  }
}

fn SharedFile.describe(self, span: Span) -> HeldRange {
  claim result.range == span.range and result.mode == span.mode
  claim every who: Descriptor {
    result.holders.has(who)
      == (span.holders.has(who.number) and @descriptors.get(who.number) == who)
  }

  holders = span.holders.keys()
    .sorted()
    .map(number => @descriptors.get(number) else panic("a holder is an open descriptor"))
  HeldRange { range: span.range, mode: span.mode, holders }
}

fn SharedFile.held(self) -> List<HeldRange> {
  claim every who: Descriptor, byte: Int, how: Mode {
    lists(result, who, byte, how)
      == (@descriptors.get(who.number) == who
        and record.holds(@locks.record.spans, who.number, byte, how))
  }

  claim every i in 1..result.size { result[i - 1].range.end <= result[i].range.start }

  @locks.record.spans.map(span => @describe(span))
}

fn SharedFile.describe_request(self, request: Request) -> LockRequest {
  require @descriptors.has(request.holder)

  LockRequest { descriptor: @descriptors[request.holder], range: request.range, mode: request.mode }
}

fn SharedFile.describe_deadlock(self, deadlock: Deadlock) -> Reason {
  proved require every number in deadlock.circle { @descriptors.has(number) }
  claim result is :would_deadlock(members)
    and members.map(member => member.number) == deadlock.circle
    and every at, member in members { member == @descriptors[deadlock.circle[at]] }

  :would_deadlock(deadlock.circle.map(number => @descriptors[number]))
}

// Forgets the descriptor, its request and all of its file's locks.
fn LockTable.forget(edit self, descriptor: Descriptor) {
  require @is_open(descriptor)
  claim identical(self, LockTable { ..old self, files: @files })
  claim every who: Descriptor {
    @is_open(who) == (who != descriptor and (old self).is_open(who))
  }

  claim every who: Descriptor, byte: Int, how: Mode {
    @holds(who, byte, how) == (who.file != descriptor.file and (old self).holds(who, byte, how))
  }

  claim not @has_locks_on(descriptor.file)
  claim @has_withdrawn(old self, descriptor.file, descriptor.number)

  edit file = @files[descriptor.file]
  file.locks.close(descriptor.number)
  _ = file.descriptors.swap_remove(descriptor.number)
  if file.descriptors.is_empty() { _ = @files.swap_remove(descriptor.file) }
}

pub LockTable is Locks {
  fn open(edit self, name: Str, access: Access) -> Descriptor fails Error uses Files {
    claim if succeeds {
      last Files.open returned answer and answer == :ok(result.file, result.origin.value)
    }

    claim if succeeds and old @first_origin is none { @first_origin == result.origin.value }
    claim if succeeds { @is_open(result) and not (old self).is_open(result) }
    claim if succeeds { result.number > old @last_number }
    claim if succeeds {
      every other: Descriptor {
        other == result or @is_open(other) == (old self).is_open(other)
      }
    }

    claim hold_the_same(self, old self)
    claim if fails { identical(self, old self) }
    claim never uses Files except [Files.first_origin, Files.open]

    @check_files(name)
    number = @last_number + 1
    (key, origin) = match Files.open(number, name, access) {
      :ok(key, origin) => (key, origin)
      :failed(error) => fail Error { name, reason: :system(error) }
    }

    descriptor = Descriptor { number, name, access, file: key, origin: Frozen.of(origin) }
    @last_number += 1
    if @first_origin is none { @first_origin = origin }
    @files.get_or_insert(key, SharedFile {}).descriptors[number] = descriptor
    descriptor
  }

  fn lock(edit self, descriptor: Descriptor, range: Range, mode: Mode) fails Error
      uses Files, tasks {
    claim never uses Files except [Files.first_origin, Files.lock]

    // A lock is recorded exactly when the system has granted it.
    claim succeeds == (Files.lock(descriptor, range, mode) returned :done)
    claim if fails { identical(self, old self) }
    claim if succeeds { @has_granted(old self, descriptor, range, mode) }
    claim if succeeds { mode is :shared or descriptor.access is not :read }

    // The system is asked for just this lock, and is told of all that the file has.
    claim before Files.lock(through, asked, asked_mode, held) {
      (through, asked, asked_mode) == (descriptor, range, mode)
        and (old self).is_open(descriptor)
        and identical(held, (old self).files[descriptor.file].locks.record.spans[..])
    }

    // The system is never asked to change a lock that another descriptor relies on.
    claim before Files.lock(through, asked, asked_mode) {
      (old self).is_harmless(through, asked, asked_mode)
    }

    // It doesn't jump the line.
    spec line = (old self).line_of(descriptor.file)
    claim if succeeds {
      not (old self).is_waiting(descriptor)
        and may_go_ahead(
          line + [Request { holder: descriptor.number, range, mode }],
          (old self).files[descriptor.file].locks.record.spans,
          line.size,
        )
    }

    // A valid request reaches the system, unless another descriptor's lock or request is in the
    // way.
    claim if (old self).is_open(descriptor)
        and not (old self).is_waiting(descriptor)
        and not (old self).is_on_other_files()
        and (mode is :shared or descriptor.access is not :read)
        and Files.lock never called {
      any span in (old self).files[descriptor.file].locks.record.spans {
        max(span.range.start, range.start) < min(span.range.end, range.end)
          and (span.mode, mode) != (:shared, :shared)
          and any holder in span.holders { holder != descriptor.number }
      }
        or any request in (old self).files[descriptor.file].locks.line.requests {
          max(request.range.start, range.start) < min(request.range.end, range.end)
            and (request.mode, mode) != (:shared, :shared)
        }
    }

    @check_request(descriptor, mode)
    edit file = @files[descriptor.file]
    in_the_way = file.locks.record.spans.filter(span => span.blocks(descriptor.number, range, mode))
    if not in_the_way.is_empty() {
      fail descriptor.error(:held_here(in_the_way.map(span => file.describe(span))))
    }

    request = Request { holder: descriptor.number, range, mode }
    ahead = file.locks.line.ahead_of(request, file.locks.record)
    if not ahead.is_empty() {
      fail descriptor.error(:waiters_ahead(ahead.map(earlier => file.describe_request(earlier))))
    }

    match Files.lock(descriptor, range, mode, file.locks.record.spans) {
      :done => file.locks.acquire(request)
      :busy => fail descriptor.error(:held_elsewhere)
      :failed(error) => fail descriptor.error(:system(error))
    }
  }

  fn join_line(edit self, descriptor: Descriptor, range: Range, mode: Mode, key: Notify) fails Error
      uses Files, tasks {
    claim never uses Files except [Files.first_origin]
    claim if fails { identical(self, old self) }
    claim if succeeds { mode is :shared or descriptor.access is not :read }

    // The request goes to the back of its own file's line.
    claim if succeeds {
      @line_of(descriptor.file)
          == (old self).line_of(descriptor.file)
            + [Request { holder: descriptor.number, range, mode }]
        and every other: FileKey {
          other == descriptor.file or @line_of(other) == (old self).line_of(other)
        }
    }

    // A valid request is only refused for a deadlock, and the circle that it lists is real.
    claim if (old self).is_open(descriptor)
        and not (old self).is_waiting(descriptor)
        and not (old self).is_on_other_files()
        and (mode is :shared or descriptor.access is not :read)
        and fails {
      fails Error { reason: :would_deadlock(listed), .. }
        and circles.is_circle(
          listed.map(member => member.number),
          (old self).line_of(descriptor.file)
            + [Request { holder: descriptor.number, range, mode }],
          (old self).files[descriptor.file].locks.record.spans,
        )
        and listed[0] == descriptor
    }

    @check_request(descriptor, mode)
    edit file = @files[descriptor.file]
    file.locks.join(Request { holder: descriptor.number, range, mode }, key) catch deadlock {
      fail descriptor.error(file.describe_deadlock(deadlock))
    }
  }

  fn take_turn(edit self, descriptor: Descriptor) -> Turn fails Error uses Files, tasks {
    claim never uses Files except [Files.first_origin, Files.lock]

    // It's served exactly when the system has granted the lock. Until then it gains nothing.
    spec line = (old self).line_of(descriptor.file)
    claim (succeeds and result is :served) == (Files.lock returned :done)
    claim if succeeds and result is :served {
      @has_withdrawn(old self, descriptor.file, descriptor.number) and every at, request in line {
        if request.holder == descriptor.number {
          @has_granted(old self, descriptor, request.range, request.mode)
            and may_go_ahead(line, (old self).files[descriptor.file].locks.record.spans, at)
        }
      }
    } else {
      hold_the_same(self, old self) and have_the_same_lines(self, old self)
    }

    // The system is asked for just the lock that was requested, as it would be by `lock`.
    claim before Files.lock(through, range, mode, held) {
      through == descriptor
        and (old self).is_open(descriptor)
        and line.has(Request { holder: descriptor.number, range, mode })
        and identical(held, (old self).files[descriptor.file].locks.record.spans[..])
        and (old self).is_harmless(descriptor, range, mode)
    }

    // It's only kept waiting if another descriptor's lock or an earlier request is in the way.
    claim if succeeds and result is :not_due {
      every at, request in line {
        request.holder != descriptor.number
          or ((any earlier in 0..at { is_earlier_rival(line, earlier, at) }) or any holder: Int {
            request.is_held_up_by(holder, (old self).files[descriptor.file].locks.record.spans)
          })
      }
    }

    @check_open(descriptor)
    edit file = @files[descriptor.file]
    at = file.locks.line.position_of(descriptor.number)
      else panic("only a close ends another's wait")
    if not file.locks.line.is_due(at, file.locks.record) {
      file.locks.put_to_sleep(at)
      return :not_due
    }

    Request { range, mode, .. } = file.locks.line.requests[at]
    match Files.lock(descriptor, range, mode, file.locks.record.spans) {
      :done => file.locks.serve(at)
      :busy => return :held_elsewhere
      :failed(error) => fail descriptor.error(:system(error))
    }

    :served
  }

  // By now the descriptor may be closed, or be in the line for another wait.
  fn leave_line(edit self, file: FileKey, number: Int, key: Notify) uses tasks {
    claim never uses Files
    claim if (old @files).get(file) is some(found) and found.locks.line.has_key(number, key) {
      @has_withdrawn(old self, file, number)
    } else {
      identical(self, old self)
    }

    if edit @files.get(file) is some(found) and found.locks.line.has_key(number, key) {
      found.locks.withdraw(number)
    }
  }

  fn unlock(edit self, descriptor: Descriptor, range: Range) fails Error uses Files, tasks {
    claim never uses Files except [Files.first_origin, Files.unlock, Files.close_handed_back]
    claim fails
      == (not (old self).is_open(descriptor)
        or (old self).is_on_other_files()
        or Files.unlock returned :failed(_))
    claim every who: Descriptor, byte: Int, how: Mode {
      if who == descriptor and range.has(byte) {
        if @holds(who, byte, how) { fails and (old self).holds(who, byte, how) }
      } else {
        @holds(who, byte, how) == (old self).holds(who, byte, how)
      }
    }

    // The system only releases bytes that were asked for, and that no other descriptor holds.
    claim before Files.unlock(through, freed) {
      through == descriptor
        and range.start <= freed.start
        and freed.end <= range.end
        and every who: Descriptor, byte: Int, how: Mode {
          if who.file == through.file and freed.has(byte) and (old self).holds(who, byte, how) {
            who == descriptor
          }
        }
    }

    // No byte is left locked in the system for nobody.
    claim if succeeds {
      every span in (old self).files[descriptor.file].locks.record.spans {
        if span.freed_by(descriptor.number, range) is some(freed) {
          Files.unlock(descriptor, freed) returned :done
        }
      }
    }

    // What the system has released is no longer recorded as held, even after a failure.
    claim every Files.unlock(_, freed) returned answer {
      every byte: Int, how: Mode {
        if answer is :done and freed.has(byte) { not @holds(descriptor, byte, how) }
      }
    }

    // What was handed back is closed when the file's last lock goes, and never while one is left.
    claim before Files.close_handed_back(key) { key == descriptor.file }
    claim if @has_locks_on(descriptor.file) {
      Files.close_handed_back never called
    } else if (old self).has_locks_on(descriptor.file) {
      Files.close_handed_back(descriptor.file) called
    }

    @check_open(descriptor)
    edit file = @files[descriptor.file]
    for at in 0..file.locks.record.spans.size {
      invariant identical(file, (old self).files[descriptor.file])

      // The system has released what it had to of the earlier spans.
      invariant every span in file.locks.record.spans[..at] {
        if span.freed_by(descriptor.number, range) is some(freed) {
          Files.unlock(descriptor, freed) returned :done
        }
      }

      invariant every Files.unlock(_, freed) returned answer {
        answer is :done
          and at > 0
          and range.start <= freed.start
          and freed.end <= min(range.end, file.locks.record.spans[at - 1].range.end)
      }

      freed = file.locks.record.spans[at].freed_by(descriptor.number, range) else continue
      if Files.unlock(descriptor, freed) is :failed(error) {
        spec mode = file.locks.record.spans[at].mode
        prove file.locks.record.spans[at].gives(descriptor.number, freed.start, mode)
        if Range.checked(range.start, freed.start) is some(done) {
          file.locks.release(descriptor.number, done)
        }

        // The bytes that the system failed to release are still held, so the file has a lock left.
        prove record.holds(file.locks.record.spans, descriptor.number, freed.start, mode)
        fail descriptor.error(:system(error))
      }
    }

    file.locks.release(descriptor.number, range)
    if file.locks.record.spans.is_empty() { Files.close_handed_back(descriptor.file) }
  }

  // The system's locks belong to the process and not to a descriptor, so it isn't told.
  fn pass(edit self, giver: Descriptor, receiver: Descriptor, range: Range) fails Error
      uses Files, tasks {
    // No lock in the system is touched, so other processes can see no change.
    claim never uses Files except [Files.first_origin]

    // It moves all that it should, or nothing.
    claim if succeeds { @has_passed(old self, giver, receiver, range) }
    claim if fails { identical(self, old self) }

    // Whatever the system is holding still has a holder in that mode, and nothing else has one.
    claim if succeeds {
      every byte: Int, how: Mode {
        (@holds(giver, byte, how) or @holds(receiver, byte, how))
          == ((old self).holds(giver, byte, how) or (old self).holds(receiver, byte, how))
      }
    }

    // It fails for just these reasons, in this order, and a circle that it lists is real.
    claim if not (old self).is_open(giver) or not (old self).is_open(receiver) {
      fails Error { reason: :closed, .. }
    } else if (old self).is_on_other_files() {
      fails
    } else if giver.file != receiver.file {
      fails Error { reason: :different_file, .. }
    } else if receiver.access is :read and any byte: Int {
      range.has(byte) and (old self).holds(giver, byte, :exclusive)
    } {
      fails Error { reason: :read_only, .. }
    } else if fails {
      fails Error { reason: :would_deadlock(listed), .. }
        and circles.is_circle(
          listed.map(member => member.number),
          (old self).line_of(giver.file),
          (old self).files[giver.file].locks.record.after_pass(
            giver.number, receiver.number, range,
          ).spans,
        )
        and listed[0] == receiver
    }

    if not @is_open(giver) { fail giver.error(:closed) }
    if not @is_open(receiver) { fail receiver.error(:closed) }
    @check_files(giver.name)
    if receiver.file != giver.file { fail receiver.error(:different_file) }
    edit file = @files[giver.file]
    if receiver.access is :read and file.locks.record.has_exclusive(giver.number, range) {
      fail receiver.error(:read_only)
    }

    file.locks.pass(giver.number, receiver.number, range) catch deadlock {
      fail receiver.error(file.describe_deadlock(deadlock))
    }
  }

  fn close(edit self, descriptor: Descriptor) fails Error uses Files, tasks {
    claim never uses Files except [Files.first_origin, Files.close]
    claim if (old self).has_locks_on(descriptor.file) or (old self).is_on_other_files() {
      fails and identical(self, old self) and Files.close never called
    } else {
      not @is_open(descriptor)
        and if (old self).is_open(descriptor) { Files.close(descriptor) called }
    }

    // It fails for no other reason, and closes nothing else.
    claim fails
      == (not (old self).is_open(descriptor)
        or (old self).is_on_other_files()
        or (old self).has_locks_on(descriptor.file)
        or Files.close returned :failed(_))
    claim before Files.close(closed) { closed == descriptor }

    // The refusal names the locked ranges and the descriptors that hold them.
    claim if (old self).is_open(descriptor)
        and (old self).has_locks_on(descriptor.file)
        and not (old self).is_on_other_files() {
      fails Error { name, reason: :would_drop_locks(held) }
        and name == descriptor.name
        and (old self).is_listed_in(descriptor.file, held)
    }

    // Nobody loses a lock, either in the table or in the system.
    claim hold_the_same(self, old self)
    claim before Files.close(closed) {
      every who: Descriptor, byte: Int, how: Mode {
        if (old self).holds(who, byte, how) { who.file != closed.file }
      }
    }

    claim every other: Descriptor {
      other == descriptor or @is_open(other) == (old self).is_open(other)
    }

    claim @has_kept_others_waiting(old self, descriptor)

    @check_open(descriptor)
    file = @files[descriptor.file]
    if not file.locks.record.spans.is_empty() {
      fail descriptor.error(:would_drop_locks(file.held()))
    }

    @forget(descriptor)
    if Files.close(descriptor) is :failed(error) { fail descriptor.error(:system(error)) }
  }

  fn hand_back(edit self, descriptor: Descriptor) fails Error uses Files, tasks {
    claim never uses Files except [Files.first_origin, Files.close, Files.hand_back]
    claim if (old self).holds_any(descriptor) or (old self).is_on_other_files() {
      fails and identical(self, old self) and has_left_the_system_alone()
    } else {
      not @is_open(descriptor)
        and if (old self).is_open(descriptor) {
          if (old self).has_locks_on(descriptor.file) {
            Files.hand_back(descriptor) called
          } else {
            Files.close(descriptor) called
          }
        }
    }

    // It fails for no other reason, and gives up nothing else.
    claim fails
      == (not (old self).is_open(descriptor)
        or (old self).is_on_other_files()
        or (old self).holds_any(descriptor)
        or Files.close returned :failed(_)
        or Files.hand_back returned :failed(_))
    claim before Files.close(closed) { closed == descriptor and (old self).is_open(descriptor) }
    claim before Files.hand_back(given) { given == descriptor and (old self).is_open(descriptor) }
    claim every other: Descriptor {
      other == descriptor or @is_open(other) == (old self).is_open(other)
    }

    // The refusal has the list that a close's would.
    claim if (old self).holds_any(descriptor) and not (old self).is_on_other_files() {
      fails Error { name, reason: :would_drop_locks(held) }
        and name == descriptor.name
        and (old self).is_listed_in(descriptor.file, held)
    }

    // Nobody loses a lock, either in the table or to a close in the system.
    claim hold_the_same(self, old self)
    claim before Files.close(closed) {
      every who: Descriptor, byte: Int, how: Mode {
        if (old self).holds(who, byte, how) { who.file != closed.file }
      }
    }

    // Nothing is left open for a file that has no locks.
    claim if not @has_locks_on(descriptor.file) { Files.hand_back never called }
    claim @has_kept_others_waiting(old self, descriptor)

    @check_open(descriptor)
    edit file = @files[descriptor.file]
    if file.locks.record.spans.any(span => span.holders.has(descriptor.number)) {
      fail descriptor.error(:would_drop_locks(file.held()))
    }

    if file.locks.record.spans.is_empty() {
      @forget(descriptor)
      if Files.close(descriptor) is :failed(error) { fail descriptor.error(:system(error)) }
    } else {
      file.locks.withdraw(descriptor.number)
      _ = file.descriptors.swap_remove(descriptor.number)
      if Files.hand_back(descriptor) is :failed(error) { fail descriptor.error(:system(error)) }
    }
  }

  fn force_close(edit self, descriptor: Descriptor) -> List<HeldRange> fails Error
      uses Files, tasks {
    claim never uses Files except [Files.first_origin, Files.close, Files.close_handed_back]

    // The system closes this descriptor and no other open one, so no other file loses a lock.
    claim before Files.close(closed) { closed == descriptor and (old self).is_open(descriptor) }
    claim succeeds == (Files.close(descriptor) returned :done)
    claim if (old self).is_open(descriptor) and not (old self).is_on_other_files() {
      Files.close(descriptor) called and Files.close_handed_back(descriptor.file) called
    }

    claim before Files.close_handed_back(key) {
      key == descriptor.file and Files.close(descriptor) called
    }

    claim (old self).is_on_other_files() or not @is_open(descriptor)
    claim every other: Descriptor {
      other == descriptor or @is_open(other) == (old self).is_open(other)
    }

    // The file's locks are no longer recorded as held, and other files keep theirs.
    claim every who: Descriptor, byte: Int, how: Mode {
      @holds(who, byte, how)
        == ((old self).holds(who, byte, how)
          and not ((old self).is_open(descriptor)
            and (old self).is_on_its_own_files()
            and who.file == descriptor.file))
    }

    claim if succeeds { (old self).is_listed_in(descriptor.file, result) }
    claim @has_kept_others_waiting(old self, descriptor)

    @check_open(descriptor)
    lost = @files[descriptor.file].held()
    @forget(descriptor)
    outcome = Files.close(descriptor)
    Files.close_handed_back(descriptor.file)
    if outcome is :failed(error) { fail descriptor.error(:system(error)) }
    lost
  }

  fn descriptors(self, descriptor: Descriptor) -> List<Descriptor> fails Error uses Files {
    claim succeeds == (@is_open(descriptor) and not @is_on_other_files())
    claim if succeeds { @is_on_its_own_files() }
    claim if succeeds {
      every who: Descriptor {
        result.has(who) == (who.file == descriptor.file and @is_open(who))
      }
    }

    @check_open(descriptor)
    @files[descriptor.file].descriptors.values().sorted_by(other => other.number)
  }

  fn held(self, descriptor: Descriptor) -> List<HeldRange> fails Error uses Files {
    claim succeeds == (@is_open(descriptor) and not @is_on_other_files())
    claim if succeeds { @is_on_its_own_files() }
    claim if succeeds { @is_listed_in(descriptor.file, result) }

    @check_open(descriptor)
    @files[descriptor.file].held()
  }

  fn line(self, descriptor: Descriptor) -> List<LockRequest> fails Error uses Files {
    claim succeeds == (@is_open(descriptor) and not @is_on_other_files())
    claim if succeeds { @is_on_its_own_files() }
    claim if succeeds {
      result.size == @line_of(descriptor.file).size
        and every at, request in @line_of(descriptor.file) {
          result[at] == LockRequest {
            descriptor: @files[descriptor.file].descriptors[request.holder],
            range: request.range,
            mode: request.mode,
          }
        }
    }

    @check_open(descriptor)
    file = @files[descriptor.file]
    file.locks.line.requests.map(request => file.describe_request(request))
  }

  // Each call on the contents makes its own system call and no other, so it can't touch a lock.
  // Untrusted code can make these calls, so they only use the descriptor that it passes, and never
  // show it another.
  fn size(self, descriptor: Descriptor) -> Int fails Error uses Files {
    claim never uses Files except [Files.first_origin, Files.size]
    claim before Files.size(_) { @is_on_its_own_files() }
    claim if fails { fails Error { reason, .. } and reason.lists_no_descriptor() }

    @check_open(descriptor)
    match Files.size(descriptor) {
      :ok(size) => size
      :failed(error) => fail descriptor.error(:system(error))
    }
  }

  fn read(self, descriptor: Descriptor, range: Range) -> List<u8> fails Error uses Files {
    claim never uses Files except [Files.first_origin, Files.read]
    claim before Files.read(_) { @is_on_its_own_files() }
    claim if fails { fails Error { reason, .. } and reason.lists_no_descriptor() }

    @check_open(descriptor)
    match Files.read(descriptor, range) {
      :ok(data) => data
      :failed(error) => fail descriptor.error(:system(error))
    }
  }

  fn write(self, descriptor: Descriptor, at: Offset, data: [u8]) fails Error uses Files {
    claim never uses Files except [Files.first_origin, Files.write]
    claim before Files.write(_) { @is_on_its_own_files() }
    claim before Files.write(through) { @lets_write(descriptor) and through == descriptor }
    claim if fails { fails Error { reason, .. } and reason.lists_no_descriptor() }

    @check_writable(descriptor)
    if Files.write(descriptor, at, data) is :failed(error) { fail descriptor.error(:system(error)) }
  }

  fn resize(self, descriptor: Descriptor, size: Offset) fails Error uses Files {
    claim never uses Files except [Files.first_origin, Files.resize]
    claim before Files.resize(_) { @is_on_its_own_files() }
    claim before Files.resize(through) { @lets_write(descriptor) and through == descriptor }
    claim if fails { fails Error { reason, .. } and reason.lists_no_descriptor() }

    @check_writable(descriptor)
    if Files.resize(descriptor, size) is :failed(error) { fail descriptor.error(:system(error)) }
  }

  fn sync(self, descriptor: Descriptor) fails Error uses Files {
    claim never uses Files except [Files.first_origin, Files.sync]
    claim before Files.sync(_) { @is_on_its_own_files() }
    claim if fails { fails Error { reason, .. } and reason.lists_no_descriptor() }

    @check_open(descriptor)
    if Files.sync(descriptor) is :failed(error) { fail descriptor.error(:system(error)) }
  }
}
