// However a wait ends, its request leaves the line and holds nobody up.
import recordlocks { Descriptor, Error, Files, Locks, Range, Reason, whole_file }
import sim
import tasks
import ./helpers/locks { first_ten, held_by, writer }
import ./helpers/waits { refusal_of, use_exact_clock, waiting, while_waiting }

with recordlocks

type Ending = limit | cancel | deadline | stop | hand_back

// A panic in a task beside the wait stops them both.
fn wait_and_panic(w: Descriptor) {
  _ = while_waiting(w, first_ten, :exclusive, rest: () => {
    _ = tasks.sleep(1s)
    panic("stops the wait")
  }) catch _ {
    none
  }
}

// Waits for an exclusive lock, and has that end after a second. A stopped wait has no answer.
fn wait_until_ended(w: Descriptor, ending: Ending) -> Reason? {
  match ending {
    :limit => refusal_of(w, first_ten, :exclusive, 1s)
    :deadline => tasks.limit_waits(1s, () => refusal_of(w, first_ten, :exclusive, each(1s, 5s)))
    :cancel =>
      tasks.cancel_when(() => refusal_of(w, first_ten, :exclusive), () => { _ = tasks.sleep(1s) })
    :stop => {
      expect tasks.isolated(() => wait_and_panic(w)) fails tasks.StopReport { .. }
      none
    }
    :hand_back => while_waiting(w, first_ten, :exclusive, rest: () => {
      _ = tasks.sleep(1s)
      Locks.hand_back(w)
    })
  }
}

test "a reader behind a writer is served as soon as the writer's wait ends" {
  use_exact_clock()
  (ending, reason) = each(
    (Ending.limit, some(Reason.timed_out)),
    (:cancel, :canceled),
    (:deadline, :canceled),
    (:stop, none),
    (:hand_back, :closed),
  )
  if ending is :stop { sim.allow_panics(1) }
  (a, w, r) = (writer(), writer(), writer())
  Locks.lock(a, first_ten, :shared)
  start = Clock.monotonic()
  (_, refusal) = tasks.all(
    () => {
      expect waiting(a) == [w]
      expect while_waiting(r, first_ten, :shared, rest: () => {
        expect Locks.close(w) fails Error { reason: :would_drop_locks(_), .. }
        expect waiting(a) == [w, r]
      }) is none

      expect Clock.monotonic() - start == 1s
    },
    () => wait_until_ended(w, ending),
  )

  expect refusal == reason and Locks.line(a).is_empty()
  expect Locks.held(a) == held_by([a, r], first_ten, :shared)
  expect Files.mode_at("inbox", 0) == :shared
}

test "a wait that's canceled just as its turn comes gets nothing, and passes the turn on" {
  use_exact_clock()
  (a, b, c) = (writer(), writer(), writer())
  Locks.lock(a, first_ten, :exclusive)
  _ = tasks.all(
    () => {
      _ = tasks.sleep(1ms)
      expect refusal_of(c, first_ten, :exclusive) is none
    },
    () => {
      (_, refusal) = tasks.race(
        () => {
          _ = tasks.sleep(1s)
          Locks.unlock(a, whole_file)
        },
        () => refusal_of(b, first_ten, :exclusive),
      )

      expect refusal == :canceled
    },
  )

  expect Locks.held(a) == held_by([c], first_ten, :exclusive)
}

test "the override keeps the others' places" {
  use_exact_clock()
  (a, b, c) = (writer(), writer(), writer())
  Locks.lock(a, first_ten, :exclusive)
  expect while_waiting(b, first_ten, :exclusive, rest: () => {
    expect while_waiting(c, first_ten, :exclusive, rest: () => {
      lost = recordlocks.close_dropping_locks(a)
      expect lost == held_by([a], first_ten, :exclusive)
      expect waiting(b) == [c] and Locks.held(b) == held_by([b], first_ten, :exclusive)
      expect not Files.lock_elsewhere("inbox", Range(0, 1), :shared)
      Locks.unlock(b, whole_file)
    }) is none
  }) is none
}

test "if the system fails a lock when its turn comes, the next request is served" {
  use_exact_clock()
  (a, b, c) = (writer(), writer(), writer())
  Locks.lock(a, first_ten, :exclusive)
  expect while_waiting(b, first_ten, :exclusive, rest: () => {
    expect while_waiting(c, first_ten, :exclusive, rest: () => {
      _ = recordlocks.close_dropping_locks(a)
      Files.fail_next(:other)
    }) is none
  }) == :system(:other)

  expect Locks.held(b) == held_by([c], first_ten, :exclusive)
}

test "a request doesn't keep its descriptor from being given up, which ends the wait at once" {
  use_exact_clock()
  (b, c) = (writer(), writer())
  expect Files.lock_elsewhere("inbox", Range(0, 1), :exclusive)
  start = Clock.monotonic()
  expect while_waiting(b, first_ten, :exclusive, rest: () => {
    expect while_waiting(c, Range(5, 15), :exclusive, rest: () => match each(0..3) {
      0 => Locks.close(b)
      1 => Locks.hand_back(b)
      else => _ = recordlocks.close_dropping_locks(b)
    }) is none
  }) == :closed

  expect Clock.monotonic() == start and Locks.held(c) == held_by([c], Range(5, 15), :exclusive)
}

test "closing a file's only descriptor ends its wait" {
  use_exact_clock()
  b = writer()
  expect Files.lock_elsewhere("inbox", whole_file, :exclusive)
  expect while_waiting(b, first_ten, :shared, rest: () => Locks.close(b)) == :closed
  expect Files.open_count() == 0
}

test "the bytes that an unlock released before it failed go to their waiter" {
  use_exact_clock()
  (a, b) = (writer(), writer())
  for range in [first_ten, Range(20, 30)] { Locks.lock(a, range, :exclusive) }
  expect while_waiting(b, first_ten, :exclusive, rest: () => {
    Files.fail_next(:other, calls_before: 1)
    expect Locks.unlock(a, whole_file) fails Error { reason: :system(:other), .. }
    expect waiting(a).is_empty()
  }) is none
}
