// Who waits behind whom in a file's line.
import recordlocks { Error, Files, LockRequest, Locks, Range, wait_for_lock, whole_file }
import ./helpers/locks { byte, first_ten, held_by, writer }
import ./helpers/waits { refusal_of, use_exact_clock, waiting, while_waiting }

with recordlocks

test "neither a reader nor a plain lock gets past a waiting writer" {
  use_exact_clock()
  (a, w, r, c) = (writer(), writer(), writer(), writer())
  Locks.lock(a, first_ten, :shared)
  expect while_waiting(w, first_ten, :exclusive, rest: () => {
    expect while_waiting(r, Range(5, 15), :shared, rest: () => {
      ahead = LockRequest { descriptor: w, range: first_ten, mode: :exclusive }
      expect Locks.lock(c, byte(0), :shared) fails Error { reason: :waiters_ahead([ahead]), .. }
      expect Locks.lock(c, byte(0), :exclusive) fails Error { reason: :held_here(_), .. }
      Locks.lock(c, Range(12, 15), :shared)
      Locks.lock(c, Range(20, 30), :exclusive)

      Locks.unlock(a, whole_file)
      expect waiting(a) == [r] and Locks.held(a)[..1] == held_by([w], first_ten, :exclusive)
      if each(true, false) {
        Locks.unlock(w, whole_file)
      } else {
        Locks.lock(w, first_ten, :shared)
      }

      expect waiting(a).is_empty()
    }) is none
  }) is none
}

test "a plain lock can't slip in between an unlock and the waiters' turns" {
  use_exact_clock()
  (a, b, c) = (writer(), writer(), writer())
  Locks.lock(a, first_ten, :exclusive)
  expect while_waiting(b, byte(1), :shared, rest: () => {
    expect while_waiting(c, byte(0), :exclusive, rest: () => {
      Locks.unlock(a, whole_file)
      expect Locks.lock(a, first_ten, :exclusive) fails Error { reason: :waiters_ahead(_), .. }
      Locks.lock(a, first_ten, :exclusive) catch error {
        expect "{error}"
          == "inbox: others are waiting for it: "
            + "bytes 1..2 shared, wanted by descriptor 2 (inbox); "
            + "bytes 0..1 exclusive, wanted by descriptor 3 (inbox)"
      }
    }) is none
  }) is none
}

test "an upgrade goes ahead of those that are waiting for its descriptor" {
  use_exact_clock()
  (a, w, r) = (writer(), writer(), writer())
  Locks.lock(a, first_ten, :shared)
  expect while_waiting(w, first_ten, :exclusive, rest: () => {
    expect while_waiting(r, first_ten, :shared, rest: () => {
      if each(true, false) {
        Locks.lock(a, first_ten, :exclusive)
      } else {
        wait_for_lock(a, first_ten, :exclusive, each(0s, forever))
      }

      expect waiting(a) == [w, r] and Locks.held(a) == held_by([a], first_ten, :exclusive)
      Locks.unlock(a, whole_file)
      expect waiting(a) == [r] and Locks.held(a) == held_by([w], first_ten, :exclusive)
      Locks.unlock(w, whole_file)
      expect waiting(a).is_empty() and Locks.held(a) == held_by([r], first_ten, :shared)
    }) is none
  }) is none
}

test "an upgrade that lets go of its shared lock no longer goes ahead" {
  use_exact_clock()
  (a, b, w) = (writer(), writer(), writer())
  for reader in [a, b] { Locks.lock(reader, first_ten, :shared) }
  expect while_waiting(w, first_ten, :exclusive, rest: () => {
    expect while_waiting(a, first_ten, :exclusive, rest: () => {
      lets_go = each(true, false)
      if lets_go { Locks.unlock(a, whole_file) }
      Locks.unlock(b, whole_file)
      (first, second) = if lets_go { (w, a) } else { (a, w) }
      expect waiting(a) == [second]
      Locks.unlock(first, whole_file)
    }) is none
  }) is none
}

test "a new request can make an older one go ahead" {
  use_exact_clock()
  (w, x, y) = (writer(), writer(), writer())
  Locks.lock(x, byte(0), :exclusive)
  Locks.lock(y, byte(20), :exclusive)
  expect while_waiting(w, first_ten, :exclusive, rest: () => {
    expect while_waiting(y, byte(5), :exclusive, rest: () => {
      expect waiting(w) == [w, y]

      // Now W is waiting for Y, through X.
      expect while_waiting(x, byte(20), :exclusive, rest: () => {
        expect waiting(w) == [w, x]
        Locks.unlock(y, whole_file)
      }) is none

      Locks.unlock(x, whole_file)
    }) is none
  }) is none
}

test "a request that has gone ahead of another isn't waiting for what that one is" {
  use_exact_clock()
  (w, x, y, z) = (writer(), writer(), writer(), writer())
  for (holder, at) in [(x, 0), (y, 1), (z, 10)] { Locks.lock(holder, byte(at), :exclusive) }
  expect while_waiting(w, first_ten, :exclusive, 1s, () => {
    expect while_waiting(x, Range(9, 12), :exclusive, 1s, () => {
      // W is waiting for Y, but X only for Z.
      ahead = LockRequest { descriptor: x, range: Range(9, 12), mode: :exclusive }
      expect Locks.lock(y, byte(9), :shared) fails Error { reason: :waiters_ahead([ahead]), .. }
    }) == :timed_out
  }) == :timed_out
}

test "the second of two readers that upgrade is told of the deadlock" {
  use_exact_clock()
  (a, b) = (writer(), writer())
  for reader in [a, b] { Locks.lock(reader, first_ten, :shared) }
  expect while_waiting(a, first_ten, :exclusive, rest: () => {
    expect refusal_of(b, first_ten, :exclusive, each(0s, 1s, forever)) == :would_deadlock([b, a])
    expect waiting(a) == [a] and Locks.held(a) == held_by([a, b], first_ten, :shared)
    expect Locks.lock(a, Range(50, 60), :shared) fails Error { reason: :already_waiting, .. }
    Locks.unlock(b, whole_file)
  }) is none

  expect Locks.held(a) == held_by([a], first_ten, :exclusive)
}

test "a circle of three is listed in order, and the others go on waiting" {
  use_exact_clock()
  (a, b, c) = (writer(), writer(), writer())
  for at, holder in [a, b, c] { Locks.lock(holder, byte(at), :exclusive) }
  expect while_waiting(a, byte(1), :exclusive, rest: () => {
    expect while_waiting(b, byte(2), :exclusive, rest: () => {
      refusal = refusal_of(c, byte(0), :exclusive) else panic("it was served")
      expect refusal == :would_deadlock([c, a, b]) and waiting(a) == [a, b]
      expect "{Error { name: "inbox", reason: refusal }}"
        == "inbox: these would wait for each other: "
          + "descriptor 3 (inbox); descriptor 1 (inbox); descriptor 2 (inbox)"
      Locks.unlock(c, whole_file)
    }) is none

    Locks.unlock(b, whole_file)
  }) is none
}

test "a request on one file is in nobody's way on another" {
  use_exact_clock()
  (a, w, x) = (writer(), writer(), Locks.open("other", :create))
  Locks.lock(a, first_ten, :shared)
  expect while_waiting(w, first_ten, :exclusive, rest: () => {
    Locks.lock(x, first_ten, :exclusive)
    expect Locks.line(x).is_empty()
    Locks.unlock(x, first_ten)
    Locks.close(x)
    expect waiting(a) == [w]
    Locks.unlock(a, first_ten)
  }) is none

  expect Locks.held(a) == held_by([w], first_ten, :exclusive)
}

test "a deadlock across two files isn't seen, and lasts until a limit" {
  use_exact_clock()
  (a1, b1) = (writer(), writer())
  (a2, b2) = (Locks.open("other", :create), Locks.open("other", :write))
  for holder in [a1, b2] { Locks.lock(holder, first_ten, :exclusive) }
  start = Clock.monotonic()
  expect while_waiting(b1, first_ten, :exclusive, 5s, () => {
    expect refusal_of(a2, first_ten, :exclusive, 1s) == :timed_out
    expect Clock.monotonic() - start == 1s
    expect waiting(a1) == [b1] and Locks.held(a1) == held_by([a1], first_ten, :exclusive)
    Locks.unlock(a1, first_ten)
  }) is none

  expect Clock.monotonic() - start == 1s and Locks.held(b1) == held_by([b1], first_ten, :exclusive)
}

test "a line stays with its file when a new one takes the name" {
  use_exact_clock()
  (a, w) = (writer(), writer())
  Locks.lock(a, first_ten, :exclusive)
  expect while_waiting(w, first_ten, :exclusive, rest: () => {
    Files.add_file("inbox")
    n = writer()
    Locks.lock(n, first_ten, :exclusive)
    expect Locks.line(n).is_empty() and waiting(a) == [w]

    Locks.unlock(a, first_ten)
    expect waiting(a).is_empty() and Locks.held(a) == held_by([w], first_ten, :exclusive)
    expect Locks.held(n) == held_by([n], first_ten, :exclusive)
  }) is none
}
