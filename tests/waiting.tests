import recordlocks { Error, Files, LockRequest, Locks, Range, whole_file }
import tasks
import ./helpers/locks { first_ten, held_by, writer }
import ./helpers/waits { refusal_of, use_exact_clock, waiting, while_waiting }

with recordlocks

test "a wait gets nothing until all of its bytes are free, and then gets them at once" {
  use_exact_clock()
  a = writer()
  Locks.lock(a, Range(0, 100), :exclusive)
  Files.add_hard_link("inbox", "alias")
  b = Locks.open("alias", :write)
  start = Clock.monotonic()
  expect while_waiting(b, Range(50, 150), :exclusive, rest: () => {
    expect Locks.line(a) == [LockRequest { descriptor: b, range: Range(50, 150), mode: :exclusive }]
    expect Files.lock_elsewhere("inbox", Range(100, 150), :exclusive)
    Files.unlock_elsewhere("inbox", whole_file)
    Locks.unlock(a, Range(0, 60))
    expect waiting(a) == [b] and Locks.held(a) == held_by([a], Range(60, 100), :exclusive)
    Locks.unlock(a, whole_file)
  }) is none

  expect Locks.held(a) == held_by([b], Range(50, 150), :exclusive) and Locks.line(a).is_empty()
  expect Clock.monotonic() == start and Files.mode_at("inbox", 149) == :exclusive
}

test "a wait is served within a tenth of a second of another process's unlock, without spinning" {
  use_exact_clock()
  b = writer()
  expect Files.lock_elsewhere("inbox", whole_file, :exclusive)
  hold = each(1ms, 51ms, 2s)
  start = Clock.monotonic()
  expect while_waiting(b, first_ten, :exclusive, 5s, () => {
    _ = tasks.sleep(hold)
    Locks.close(Locks.open("inbox", :read))
    expect waiting(b) == [b]
    Files.unlock_elsewhere("inbox", whole_file)
  }) is none

  expect hold <= Clock.monotonic() - start < hold + 100ms and Files.lock.calls.size < 50
}

test "a wait gives up at its limit, and keeps what it had" {
  use_exact_clock()
  (a, b) = (writer(), writer())
  Locks.lock(b, first_ten, :shared)
  if each(true, false) {
    Locks.lock(a, Range(9, 10), :shared)
  } else {
    expect Files.lock_elsewhere("inbox", Range(9, 10), :shared)
  }

  (before, start, limit) = (Locks.held(a), Clock.monotonic(), each(-1s, 0s, 70ms, 1s))
  expect refusal_of(b, Range(0, 20), :exclusive, limit) == :timed_out
  expect Clock.monotonic() - start == max(limit, 0s)
  expect Locks.held(a) == before and Locks.line(a).is_empty()
  expect Files.mode_at("inbox", 0) == :shared and Files.mode_at("inbox", 10) is none
}

test "a limit of zero tries once" {
  use_exact_clock()
  b = writer()
  expect Files.lock_elsewhere("inbox", Range(0, 1), :exclusive)
  expect refusal_of(b, first_ten, :shared, 0s) == :timed_out and Files.lock.calls.size == 1
  expect refusal_of(b, Range(1, 10), :shared, 0s) is none
}

test "a wait whose way clears just before its limit is served" {
  use_exact_clock()
  b = writer()
  expect Files.lock_elsewhere("inbox", whole_file, :exclusive)
  expect while_waiting(b, first_ten, :exclusive, 70ms, () => {
    _ = tasks.sleep(69ms)
    Files.unlock_elsewhere("inbox", whole_file)
  }) is none
}

test "any other failure of a plain lock ends a wait at once" {
  use_exact_clock()
  a = writer()
  Locks.lock(a, first_ten, :exclusive)
  (reader, closed, start) = (Locks.open("inbox", :read), writer(), Clock.monotonic())
  Locks.hand_back(closed)
  expect refusal_of(reader, first_ten, :exclusive) == :read_only
  expect refusal_of(closed, first_ten, :exclusive) == :closed
  Files.fail_next(:other)
  expect refusal_of(reader, Range(10, 20), :shared) == :system(:other)
  expect Clock.monotonic() == start and Locks.line(a).is_empty()
}

test "a task that's past its deadline gets no lock, even a free one" {
  use_exact_clock()
  a = writer()
  tasks.limit_waits(1s, () => {
    _ = tasks.sleep(2s)
    expect refusal_of(a, first_ten, :shared, each(0s, forever)) == :canceled
  })

  expect Locks.held(a).is_empty()
}

test "a reader that waits is told so, even if it asks for an exclusive lock" {
  use_exact_clock()
  (a, reader) = (writer(), Locks.open("inbox", :read))
  Locks.lock(a, first_ten, :exclusive)
  expect while_waiting(reader, first_ten, :shared, 1s, () => {
    expect Locks.lock(reader, first_ten, :exclusive) fails Error { reason: :already_waiting, .. }
  }) == :timed_out
}

test "a descriptor that waits can't ask for another lock, but its other calls work" {
  use_exact_clock()
  (a, b) = (writer(), writer())
  Locks.lock(a, first_ten, :exclusive)
  Locks.lock(b, Range(20, 30), :exclusive)
  expect while_waiting(b, first_ten, :shared, rest: () => {
    range = each(first_ten, Range(50, 60))
    expect Locks.lock(b, range, :shared) fails Error { reason: :already_waiting, .. }
    expect refusal_of(b, range, :shared) == :already_waiting
    Locks.write(b, 20, "x")
    Locks.unlock(b, whole_file)
    expect waiting(b) == [b] and Locks.held(b) == held_by([a], first_ten, :exclusive)
    Locks.unlock(a, whole_file)
  }) is none
}
