// Helpers for tests in which descriptors wait for locks.
import recordlocks { Descriptor, Error, Locks, Mode, Range, Reason, wait_for_lock }
import sim
import tasks

// A test's tasks are usually resumed a little late. From here on, only a sleep moves the clock.
pub fn use_exact_clock() { sim.set_max_delay(0ms) }

// Lets the other tasks run until they're all waiting, and takes no time.
pub fn settle() {
  for _ in 0..10 { _ = tasks.sleep(0s) }
}

// Waits for a lock, and returns why that failed.
pub fn refusal_of(
  descriptor: Descriptor,
  range: Range,
  mode: Mode,
  limit: Duration = forever,
) -> Reason? {
  wait_for_lock(descriptor, range, mode, limit) catch error { return error.reason }
  none
}

// Runs `rest` while the descriptor waits in a task of its own. Returns why that wait failed.
pub fn while_waiting(
  descriptor: Descriptor,
  range: Range,
  mode: Mode,
  limit: Duration = forever,
  rest: fn() fails Error,
) -> Reason? {
  (_, refusal) = tasks.all(
    () => {
      settle()
      rest()
    },
    () => refusal_of(descriptor, range, mode, limit),
  )

  refusal
}

pub fn waiting(descriptor: Descriptor) -> List<Descriptor> {
  settle()
  Locks.line(descriptor).map(request => request.descriptor)
}
