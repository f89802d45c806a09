part of recordlocks

// Besides its own claims, each operation keeps those on `LockTable`, in table.stet.
pub LockTable is Locks {
  fn open(edit self, name: Str, access: Access) -> Descriptor fails Error uses Files {
    claim if succeeds {
      last Files.open returned answer and answer == :ok(result.file, result.origin.value)
    }

    claim if succeeds and old @first_origin is none { @first_origin == result.origin.value }
    claim if succeeds { @is_open(result) and not (old self).is_open(result) }
    claim if succeeds { result.number > old @last_number }
    claim if succeeds { @has_kept_others_open(old self, result) }
    claim if fails { identical(self, old self) }
    claim never uses Files except [Files.first_origin, Files.open]

    @check_files(name)
    number = @last_number + 1
    (key, origin) = match Files.open(number, name, access) {
      :ok(key, origin) => (key, origin)
      :failed(error) => fail Error { name, reason: :system(error) }
    }

    descriptor = Descriptor { number, name, access, file: key, origin: Frozen.of(origin) }
    @last_number += 1
    if @first_origin is none { @first_origin = origin }
    @files.get_or_insert(key, SharedFile {}).descriptors[number] = descriptor
    descriptor
  }

  fn lock(edit self, descriptor: Descriptor, range: Range, mode: Mode) fails Error
      uses Files, tasks {
    spec wanted = Request { holder: descriptor.number, range, mode }
    spec line = (old self).line_of(descriptor.file)
    spec spans = (old self).spans_of(descriptor.file)

    claim never uses Files except [Files.first_origin, Files.lock]

    // A lock is recorded exactly when the system has granted it.
    claim succeeds == (Files.lock(descriptor, range, mode) returned :done)
    claim if fails { identical(self, old self) }
    claim if succeeds { @has_granted(old self, descriptor, range, mode) }
    claim if succeeds { descriptor.may_lock(mode) }

    // The system is asked for just this lock, and is told of all that the file has.
    claim before Files.lock(through, asked, asked_mode, held) {
      (through, asked, asked_mode) == (descriptor, range, mode)
        and (old self).is_open(descriptor)
        and identical(held, spans)
    }

    // The system is never asked to change a lock that another descriptor relies on.
    claim before Files.lock(through, asked, asked_mode) {
      (old self).is_harmless(through, asked, asked_mode)
    }

    // It doesn't jump the line.
    claim if succeeds {
      not (old self).is_waiting(descriptor) and may_go_ahead(line + [wanted], spans, line.size)
    }

    // A valid request reaches the system, unless another descriptor's lock or request is in the
    // way.
    claim if (old self).is_valid_request(descriptor, mode) and Files.lock never called {
      (any holder: Int { wanted.is_held_up_by(holder, spans) })
        or any earlier in line { wanted.is_at_odds_with(earlier.range, earlier.mode) }
    }

    @check_request(descriptor, mode)
    edit file = @files[descriptor.file]
    in_the_way = file.locks.record.spans.filter(span => span.blocks(descriptor.number, range, mode))
    if not in_the_way.is_empty() {
      fail descriptor.error(:held_here(in_the_way.map(span => file.describe(span))))
    }

    request = Request { holder: descriptor.number, range, mode }
    ahead = file.locks.line.ahead_of(request, file.locks.record)
    if not ahead.is_empty() {
      fail descriptor.error(:waiters_ahead(ahead.map(earlier => file.describe_request(earlier))))
    }

    match Files.lock(descriptor, range, mode, file.locks.record.spans) {
      :done => file.locks.acquire(request)
      :busy => fail descriptor.error(:held_elsewhere)
      :failed(error) => fail descriptor.error(:system(error))
    }
  }

  fn join_line(edit self, descriptor: Descriptor, range: Range, mode: Mode, key: Notify) fails Error
      uses Files, tasks {
    spec joined =
      (old self).line_of(descriptor.file) + [Request { holder: descriptor.number, range, mode }]

    claim never uses Files except [Files.first_origin]
    claim if fails { identical(self, old self) }
    claim if succeeds { descriptor.may_lock(mode) }

    // The request goes to the back of its own file's line.
    claim if succeeds {
      @line_of(descriptor.file) == joined and every other: FileKey {
        other == descriptor.file or @line_of(other) == (old self).line_of(other)
      }
    }

    // A valid request is only refused for a deadlock, and the circle that it lists is real.
    claim if (old self).is_valid_request(descriptor, mode) and fails {
      fails Error { reason: :would_deadlock(listed), .. }
        and circles.is_circle(
          listed.map(member => member.number),
          joined,
          (old self).spans_of(descriptor.file),
        )
        and listed[0] == descriptor
    }

    @check_request(descriptor, mode)
    edit file = @files[descriptor.file]
    file.locks.join(Request { holder: descriptor.number, range, mode }, key) catch deadlock {
      fail descriptor.error(file.describe_deadlock(deadlock))
    }
  }

  fn take_turn(edit self, descriptor: Descriptor) -> Turn fails Error uses Files, tasks {
    spec line = (old self).line_of(descriptor.file)
    spec spans = (old self).spans_of(descriptor.file)

    claim never uses Files except [Files.first_origin, Files.lock]

    // It's served exactly when the system has granted the lock. Until then it gains nothing.
    claim (succeeds and result is :served) == (Files.lock returned :done)
    claim if succeeds and result is :served {
      @has_withdrawn(old self, descriptor.file, descriptor.number) and every at, request in line {
        if request.holder == descriptor.number {
          @has_granted(old self, descriptor, request.range, request.mode)
            and may_go_ahead(line, spans, at)
        }
      }
    } else {
      hold_the_same(self, old self) and have_the_same_lines(self, old self)
    }

    // The system is asked for just the lock that was requested, as it would be by `lock`.
    claim before Files.lock(through, range, mode, held) {
      through == descriptor
        and (old self).is_open(descriptor)
        and line.has(Request { holder: descriptor.number, range, mode })
        and identical(held, spans)
        and (old self).is_harmless(descriptor, range, mode)
    }

    // It's only kept waiting if another descriptor's lock or an earlier request is in the way.
    claim if succeeds and result is :not_due {
      every at, request in line {
        request.holder != descriptor.number
          or ((any earlier in 0..at { is_earlier_rival(line, earlier, at) })
            or any holder: Int { request.is_held_up_by(holder, spans) })
      }
    }

    @check_open(descriptor)
    edit file = @files[descriptor.file]
    at = file.locks.line.position_of(descriptor.number)
      else panic("only a close ends another's wait")
    if not file.locks.line.is_due(at, file.locks.record) {
      file.locks.put_to_sleep(at)
      return :not_due
    }

    Request { range, mode, .. } = file.locks.line.requests[at]
    match Files.lock(descriptor, range, mode, file.locks.record.spans) {
      :done => file.locks.serve(at)
      :busy => return :held_elsewhere
      :failed(error) => fail descriptor.error(:system(error))
    }

    :served
  }

  // By now the descriptor may be closed, or be in the line for another wait.
  fn leave_line(edit self, file: FileKey, number: Int, key: Notify) uses tasks {
    claim never uses Files
    claim if (old @files).get(file) is some(found) and found.locks.line.has_key(number, key) {
      @has_withdrawn(old self, file, number)
    } else {
      identical(self, old self)
    }

    if edit @files.get(file) is some(found) and found.locks.line.has_key(number, key) {
      found.locks.withdraw(number)
    }
  }

  fn unlock(edit self, descriptor: Descriptor, range: Range) fails Error uses Files, tasks {
    claim never uses Files except [Files.first_origin, Files.unlock, Files.close_handed_back]
    claim fails
      == (not (old self).is_open(descriptor)
        or (old self).is_on_other_files()
        or Files.unlock returned :failed(_))
    claim every who: Descriptor, byte: Int, how: Mode {
      if who == descriptor and range.has(byte) {
        if @holds(who, byte, how) { fails and (old self).holds(who, byte, how) }
      } else {
        @holds(who, byte, how) == (old self).holds(who, byte, how)
      }
    }

    // The system only releases bytes that were asked for, and that no other descriptor holds.
    claim before Files.unlock(through, freed) {
      through == descriptor
        and range.start <= freed.start
        and freed.end <= range.end
        and every who: Descriptor, byte: Int, how: Mode {
          if who.file == through.file and freed.has(byte) and (old self).holds(who, byte, how) {
            who == descriptor
          }
        }
    }

    // No byte is left locked in the system for nobody.
    claim if succeeds {
      every span in (old self).spans_of(descriptor.file) {
        if span.freed_by(descriptor.number, range) is some(freed) {
          Files.unlock(descriptor, freed) returned :done
        }
      }
    }

    // What the system has released is no longer recorded as held, even after a failure.
    claim every Files.unlock(_, freed) returned answer {
      every byte: Int, how: Mode {
        if answer is :done and freed.has(byte) { not @holds(descriptor, byte, how) }
      }
    }

    // What was handed back is closed when the file's last lock goes, and never while one is left.
    claim before Files.close_handed_back(key) { key == descriptor.file }
    claim if @has_locks_on(descriptor.file) {
      Files.close_handed_back never called
    } else if (old self).has_locks_on(descriptor.file) {
      Files.close_handed_back(descriptor.file) called
    }

    @check_open(descriptor)
    edit file = @files[descriptor.file]
    for at in 0..file.locks.record.spans.size {
      invariant identical(file, (old self).files[descriptor.file])

      // The system has released what it had to of the earlier spans.
      invariant every span in file.locks.record.spans[..at] {
        if span.freed_by(descriptor.number, range) is some(freed) {
          Files.unlock(descriptor, freed) returned :done
        }
      }

      invariant every Files.unlock(_, freed) returned answer {
        answer is :done
          and at > 0
          and range.start <= freed.start
          and freed.end <= min(range.end, file.locks.record.spans[at - 1].range.end)
      }

      freed = file.locks.record.spans[at].freed_by(descriptor.number, range) else continue
      if Files.unlock(descriptor, freed) is :failed(error) {
        spec mode = file.locks.record.spans[at].mode
        prove file.locks.record.spans[at].gives(descriptor.number, freed.start, mode)
        if Range.checked(range.start, freed.start) is some(done) {
          file.locks.release(descriptor.number, done)
        }

        // The bytes that the system failed to release are still held, so the file has a lock left.
        prove record.holds(file.locks.record.spans, descriptor.number, freed.start, mode)
        fail descriptor.error(:system(error))
      }
    }

    file.locks.release(descriptor.number, range)
    if file.locks.record.spans.is_empty() { Files.close_handed_back(descriptor.file) }
  }

  // The system's locks belong to the process and not to a descriptor, so it isn't told.
  fn pass(edit self, giver: Descriptor, receiver: Descriptor, range: Range) fails Error
      uses Files, tasks {
    // No lock in the system is touched, so other processes can see no change.
    claim never uses Files except [Files.first_origin]

    // It moves all that it should, or nothing.
    claim if succeeds { @has_passed(old self, giver, receiver, range) }
    claim if fails { identical(self, old self) }

    // Whatever the system is holding still has a holder in that mode, and nothing else has one.
    claim if succeeds {
      every byte: Int, how: Mode {
        (@holds(giver, byte, how) or @holds(receiver, byte, how))
          == ((old self).holds(giver, byte, how) or (old self).holds(receiver, byte, how))
      }
    }

    // It fails for just these reasons, in this order, and a circle that it lists is real.
    claim if not (old self).is_open(giver) or not (old self).is_open(receiver) {
      fails Error { reason: :closed, .. }
    } else if (old self).is_on_other_files() {
      fails
    } else if giver.file != receiver.file {
      fails Error { reason: :different_file, .. }
    } else if receiver.access is :read and any byte: Int {
      range.has(byte) and (old self).holds(giver, byte, :exclusive)
    } {
      fails Error { reason: :read_only, .. }
    } else if fails {
      fails Error { reason: :would_deadlock(listed), .. }
        and circles.is_circle(
          listed.map(member => member.number),
          (old self).line_of(giver.file),
          (old self).files[giver.file].locks.record.after_pass(
            giver.number, receiver.number, range,
          ).spans,
        )
        and listed[0] == receiver
    }

    if not @is_open(giver) { fail giver.error(:closed) }
    if not @is_open(receiver) { fail receiver.error(:closed) }
    @check_files(giver.name)
    if receiver.file != giver.file { fail receiver.error(:different_file) }
    edit file = @files[giver.file]
    if receiver.access is :read and file.locks.record.has_exclusive(giver.number, range) {
      fail receiver.error(:read_only)
    }

    file.locks.pass(giver.number, receiver.number, range) catch deadlock {
      fail receiver.error(file.describe_deadlock(deadlock))
    }
  }

  fn close(edit self, descriptor: Descriptor) fails Error uses Files, tasks {
    claim never uses Files except [Files.first_origin, Files.close]
    claim if (old self).has_locks_on(descriptor.file) or (old self).is_on_other_files() {
      fails and identical(self, old self) and Files.close never called
    } else {
      not @is_open(descriptor)
        and if (old self).is_open(descriptor) { Files.close(descriptor) called }
    }

    // It fails for no other reason, and closes nothing else.
    claim fails
      == (not (old self).is_open(descriptor)
        or (old self).is_on_other_files()
        or (old self).has_locks_on(descriptor.file)
        or Files.close returned :failed(_))
    claim before Files.close(closed) { closed == descriptor }

    // The refusal names the locked ranges and the descriptors that hold them.
    claim if (old self).is_open(descriptor)
        and (old self).has_locks_on(descriptor.file)
        and not (old self).is_on_other_files() {
      fails Error { name, reason: :would_drop_locks(held) }
        and name == descriptor.name
        and (old self).is_listed_in(descriptor.file, held)
    }

    // Nobody loses a lock to a close in the system.
    claim before Files.close(closed) { (old self).is_safe_to_close(closed.file) }

    claim @has_kept_others_open(old self, descriptor)
    claim @has_kept_others_waiting(old self, descriptor)

    @check_open(descriptor)
    file = @files[descriptor.file]
    if not file.locks.record.spans.is_empty() {
      fail descriptor.error(:would_drop_locks(file.held()))
    }

    @forget(descriptor)
    if Files.close(descriptor) is :failed(error) { fail descriptor.error(:system(error)) }
  }

  fn hand_back(edit self, descriptor: Descriptor) fails Error uses Files, tasks {
    claim never uses Files except [Files.first_origin, Files.close, Files.hand_back]
    claim if (old self).holds_any(descriptor) or (old self).is_on_other_files() {
      fails and identical(self, old self) and has_left_the_system_alone()
    } else {
      not @is_open(descriptor)
        and if (old self).is_open(descriptor) {
          if (old self).has_locks_on(descriptor.file) {
            Files.hand_back(descriptor) called
          } else {
            Files.close(descriptor) called
          }
        }
    }

    // It fails for no other reason, and gives up nothing else.
    claim fails
      == (not (old self).is_open(descriptor)
        or (old self).is_on_other_files()
        or (old self).holds_any(descriptor)
        or Files.close returned :failed(_)
        or Files.hand_back returned :failed(_))
    claim before Files.close(closed) { closed == descriptor and (old self).is_open(descriptor) }
    claim before Files.hand_back(given) { given == descriptor and (old self).is_open(descriptor) }
    claim @has_kept_others_open(old self, descriptor)

    // The refusal has the list that a close's would.
    claim if (old self).holds_any(descriptor) and not (old self).is_on_other_files() {
      fails Error { name, reason: :would_drop_locks(held) }
        and name == descriptor.name
        and (old self).is_listed_in(descriptor.file, held)
    }

    // Nobody loses a lock to a close in the system.
    claim before Files.close(closed) { (old self).is_safe_to_close(closed.file) }

    // Nothing is left open for a file that has no locks.
    claim if not @has_locks_on(descriptor.file) { Files.hand_back never called }
    claim @has_kept_others_waiting(old self, descriptor)

    @check_open(descriptor)
    edit file = @files[descriptor.file]
    if file.locks.record.spans.any(span => span.holders.has(descriptor.number)) {
      fail descriptor.error(:would_drop_locks(file.held()))
    }

    if file.locks.record.spans.is_empty() {
      @forget(descriptor)
      if Files.close(descriptor) is :failed(error) { fail descriptor.error(:system(error)) }
    } else {
      file.locks.withdraw(descriptor.number)
      _ = file.descriptors.swap_remove(descriptor.number)
      if Files.hand_back(descriptor) is :failed(error) { fail descriptor.error(:system(error)) }
    }
  }

  fn force_close(edit self, descriptor: Descriptor) -> List<HeldRange> fails Error
      uses Files, tasks {
    claim never uses Files except [Files.first_origin, Files.close, Files.close_handed_back]

    // The system closes this descriptor and no other open one, so no other file loses a lock.
    claim before Files.close(closed) { closed == descriptor and (old self).is_open(descriptor) }
    claim succeeds == (Files.close(descriptor) returned :done)
    claim if (old self).is_open(descriptor) and not (old self).is_on_other_files() {
      Files.close(descriptor) called and Files.close_handed_back(descriptor.file) called
    }

    claim before Files.close_handed_back(key) {
      key == descriptor.file and Files.close(descriptor) called
    }

    claim (old self).is_on_other_files() or not @is_open(descriptor)
    claim @has_kept_others_open(old self, descriptor)

    // The file's locks are no longer recorded as held, and other files keep theirs.
    claim every who: Descriptor, byte: Int, how: Mode {
      @holds(who, byte, how)
        == ((old self).holds(who, byte, how)
          and not ((old self).is_open(descriptor)
            and (old self).is_on_its_own_files()
            and who.file == descriptor.file))
    }

    claim if succeeds { (old self).is_listed_in(descriptor.file, result) }
    claim @has_kept_others_waiting(old self, descriptor)

    @check_open(descriptor)
    lost = @files[descriptor.file].held()
    @forget(descriptor)
    outcome = Files.close(descriptor)
    Files.close_handed_back(descriptor.file)
    if outcome is :failed(error) { fail descriptor.error(:system(error)) }
    lost
  }

  fn descriptors(self, descriptor: Descriptor) -> List<Descriptor> fails Error uses Files {
    claim succeeds == (@is_open(descriptor) and not @is_on_other_files())
    claim if succeeds { @is_on_its_own_files() }
    claim if succeeds {
      every who: Descriptor {
        result.has(who) == (who.file == descriptor.file and @is_open(who))
      }
    }

    @check_open(descriptor)
    @files[descriptor.file].descriptors.values().sorted_by(other => other.number)
  }

  fn held(self, descriptor: Descriptor) -> List<HeldRange> fails Error uses Files {
    claim succeeds == (@is_open(descriptor) and not @is_on_other_files())
    claim if succeeds { @is_on_its_own_files() }
    claim if succeeds { @is_listed_in(descriptor.file, result) }

    @check_open(descriptor)
    @files[descriptor.file].held()
  }

  fn line(self, descriptor: Descriptor) -> List<LockRequest> fails Error uses Files {
    claim succeeds == (@is_open(descriptor) and not @is_on_other_files())
    claim if succeeds { @is_on_its_own_files() }
    claim if succeeds {
      result.size == @line_of(descriptor.file).size
        and every at, request in @line_of(descriptor.file) {
          result[at] == LockRequest {
            descriptor: @files[descriptor.file].descriptors[request.holder],
            range: request.range,
            mode: request.mode,
          }
        }
    }

    @check_open(descriptor)
    file = @files[descriptor.file]
    file.locks.line.requests.map(request => file.describe_request(request))
  }

  // Each call on the contents makes its own system call and no other, so it can't touch a lock.
  // Untrusted code can make these calls, so they only use the descriptor that it passes, and never
  // show it another.
  fn size(self, descriptor: Descriptor) -> Int fails Error uses Files {
    claim never uses Files except [Files.first_origin, Files.size]
    claim before Files.size(_) { @is_on_its_own_files() }
    claim if fails { fails Error { reason, .. } and reason.lists_no_descriptor() }

    @check_open(descriptor)
    match Files.size(descriptor) {
      :ok(size) => size
      :failed(error) => fail descriptor.error(:system(error))
    }
  }

  fn read(self, descriptor: Descriptor, range: Range) -> List<u8> fails Error uses Files {
    claim never uses Files except [Files.first_origin, Files.read]
    claim before Files.read(_) { @is_on_its_own_files() }
    claim if fails { fails Error { reason, .. } and reason.lists_no_descriptor() }

    @check_open(descriptor)
    match Files.read(descriptor, range) {
      :ok(data) => data
      :failed(error) => fail descriptor.error(:system(error))
    }
  }

  fn write(self, descriptor: Descriptor, at: Offset, data: [u8]) fails Error uses Files {
    claim never uses Files except [Files.first_origin, Files.write]
    claim before Files.write(_) { @is_on_its_own_files() }
    claim before Files.write(through) { @lets_write(descriptor) and through == descriptor }
    claim if fails { fails Error { reason, .. } and reason.lists_no_descriptor() }

    @check_writable(descriptor)
    if Files.write(descriptor, at, data) is :failed(error) { fail descriptor.error(:system(error)) }
  }

  fn resize(self, descriptor: Descriptor, size: Offset) fails Error uses Files {
    claim never uses Files except [Files.first_origin, Files.resize]
    claim before Files.resize(_) { @is_on_its_own_files() }
    claim before Files.resize(through) { @lets_write(descriptor) and through == descriptor }
    claim if fails { fails Error { reason, .. } and reason.lists_no_descriptor() }

    @check_writable(descriptor)
    if Files.resize(descriptor, size) is :failed(error) { fail descriptor.error(:system(error)) }
  }

  fn sync(self, descriptor: Descriptor) fails Error uses Files {
    claim never uses Files except [Files.first_origin, Files.sync]
    claim before Files.sync(_) { @is_on_its_own_files() }
    claim if fails { fails Error { reason, .. } and reason.lists_no_descriptor() }

    @check_open(descriptor)
    if Files.sync(descriptor) is :failed(error) { fail descriptor.error(:system(error)) }
  }
}
