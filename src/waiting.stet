part of recordlocks

// The system doesn't say when another process lets go, so a request that's waiting for one has to
// try again this often.
const retry_interval = 50ms

// What came of a request's try for its lock.
type Turn = served | not_due | held_elsewhere

// A wait's place in a line. It's given up however the wait ends, even if its task is stopped.
unique type Place { file: FileKey, number: Int, key: Notify }
  cleanup Locks.leave_line(file, number, key)

// Waits in the file's line, and then locks the bytes as `Locks.lock` would. If it fails, it has
// changed no lock. A limit of zero tries once, and `forever` is no limit.
//
// `program_only` and `restricted` leave it to the code that may call `Locks.lock`.
pub program_only restricted fn wait_for_lock(
  descriptor: Descriptor,
  range: Range,
  mode: Mode,
  limit: Duration,
) fails Error uses Locks, tasks {
  claim never uses Locks except [Locks.join_line, Locks.take_turn, Locks.leave_line]
  claim before Locks.join_line(through, asked, asked_mode) {
    (through, asked, asked_mode) == (descriptor, range, mode)
  }

  claim before Locks.take_turn(through) { through == descriptor and Locks.join_line returned _ }

  // It never fails with the lock taken, or succeeds without it, or leaves its request behind.
  claim succeeds == (Locks.take_turn returned :served)
  claim after Locks.join_line(_, _, _, key) returned _ {
    Locks.leave_line(descriptor.file, descriptor.number, key) called
  }

  if tasks.is_canceled() { fail descriptor.error(:canceled) }
  place = Place { file: descriptor.file, number: descriptor.number, key: Notify.new() }
  Locks.join_line(descriptor, range, mode, place.key)
  if limit > 0s and tasks.limit_waits(limit, () => keep_trying(descriptor, place.key)) { return }
  if tasks.is_canceled() { fail descriptor.error(:canceled) }

  // Its way may have cleared since it last tried.
  if Locks.take_turn(descriptor) is not :served { fail descriptor.error(:timed_out) }
}

// Returns whether the request was served before a cancel or a deadline.
fn keep_trying(descriptor: Descriptor, key: Notify) -> Bool fails Error {
  while not tasks.is_canceled() {
    _ = match Locks.take_turn(descriptor) {
      :served => return true
      :not_due => key.wait()
      :held_elsewhere => key.wait(retry_interval)
    }
  }

  false
}
