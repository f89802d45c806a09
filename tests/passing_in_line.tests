// Passing locks while requests are waiting.
import recordlocks { Error, Locks, Range, whole_file }
import system { Disk, FakeDisk, Fs }
import unix { FileControl, FileInfo }
import ./helpers/disks { Setup, on_disk }
import ./helpers/locks { byte, first_ten, held_by, writer }
import ./helpers/waits { use_exact_clock, waiting, while_waiting }

with recordlocks
with Fs, Disk, FileInfo, FileControl = FakeDisk.new()

fn goes_on_as_a_writer() {
  (w, b, r) = (writer(), writer(), Locks.open("inbox", :read))
  Locks.lock(r, first_ten, :shared)
  expect while_waiting(w, first_ten, :exclusive, rest: () => {
    Locks.pass(r, b, first_ten)
    Locks.hand_back(r)
    expect waiting(b) == [w]
    Locks.lock(b, first_ten, :exclusive)
    expect waiting(b) == [w] and Locks.held(b) == held_by([b], first_ten, :exclusive)
    Locks.unlock(b, first_ten)
  }) is none

  expect Locks.held(w) == held_by([w], first_ten, :exclusive)
}

test "a reader goes on as a writer, ahead of one that's waiting" {
  use_exact_clock()
  goes_on_as_a_writer()
  with Setup = on_disk() { goes_on_as_a_writer() }
}

test "a receiver that's waiting for the bytes is served, in the mode that it asked for" {
  use_exact_clock()
  (a, w, b) = (writer(), writer(), writer())
  mode = each(recordlocks.Mode.all)
  Locks.lock(a, first_ten, :exclusive)
  expect while_waiting(w, first_ten, :exclusive, rest: () => {
    expect while_waiting(b, first_ten, mode, rest: () => {
      Locks.pass(a, b, whole_file)
      expect Locks.line(a).map(request => request.descriptor) == [w, b]
      expect waiting(a) == [w] and Locks.held(a) == held_by([b], first_ten, mode)
    }) is none

    Locks.unlock(b, whole_file)
  }) is none
}

test "a receiver keeps what it was passed when its wait fails" {
  use_exact_clock()
  (a, b) = (writer(), writer())
  Locks.lock(a, first_ten, :exclusive)
  expect while_waiting(b, first_ten, :exclusive, 1s, () => Locks.pass(a, b, byte(0))) == :timed_out
  expect Locks.held(a) == held_by([b], byte(0), :exclusive) + held_by([a], Range(1, 10), :exclusive)
}

test "a giver's request stays its own, and no longer goes ahead" {
  use_exact_clock()
  (a, b, c, w) = (writer(), writer(), writer(), writer())
  for reader in [a, c] { Locks.lock(reader, first_ten, :shared) }
  expect while_waiting(w, first_ten, :exclusive, rest: () => {
    expect while_waiting(a, first_ten, :exclusive, rest: () => {
      Locks.pass(a, b, whole_file)
      Locks.unlock(c, whole_file)
      expect waiting(a) == [w, a]
      Locks.unlock(b, whole_file)
      expect waiting(a) == [a]
      Locks.unlock(w, whole_file)
    }) is none
  }) is none
}

test "a pass can make a third descriptor's request go ahead" {
  use_exact_clock()
  (a, b, c, w) = (writer(), writer(), writer(), writer())
  Locks.lock(a, byte(0), :exclusive)
  Locks.lock(c, byte(20), :exclusive)
  expect while_waiting(w, first_ten, :exclusive, rest: () => {
    expect while_waiting(c, byte(5), :exclusive, rest: () => {
      expect while_waiting(b, byte(20), :exclusive, rest: () => {
        expect waiting(a) == [w, c, b]

        // Now W is waiting for C, through B.
        Locks.pass(a, b, whole_file)
        expect waiting(a) == [w, b]
        Locks.unlock(c, whole_file)
      }) is none

      Locks.unlock(b, whole_file)
    }) is none
  }) is none
}

test "a pass that would complete a circle is refused, and any other isn't" {
  use_exact_clock()
  (a, b, c) = (writer(), writer(), writer())
  Locks.lock(a, first_ten, :exclusive)
  Locks.lock(c, byte(20), :exclusive)
  expect while_waiting(b, byte(20), :exclusive, rest: () => {
    expect while_waiting(c, byte(0), :exclusive, rest: () => {
      held = Locks.held(a)
      expect Locks.pass(a, b, whole_file) fails Error { reason: :would_deadlock([b, c]), .. }
      expect Locks.held(a) == held and waiting(a) == [b, c]

      // C doesn't want these.
      Locks.pass(a, b, Range(1, 10))
      expect waiting(a) == [b, c]
      Locks.unlock(a, whole_file)
    }) is none

    Locks.unlock(c, whole_file)
  }) is none
}

test "a giver that's upgrading can't pass its share to one that's waiting for it" {
  use_exact_clock()
  (a, b, c) = (writer(), writer(), writer())
  for reader in [a, c] { Locks.lock(reader, byte(0), :shared) }
  Locks.lock(a, byte(20), :exclusive)
  expect while_waiting(a, byte(0), :exclusive, rest: () => {
    expect while_waiting(b, byte(20), :exclusive, rest: () => {
      expect Locks.pass(a, b, byte(0)) fails Error { reason: :would_deadlock([b, a]), .. }

      // With the rest too, B has nothing left to wait for.
      Locks.pass(a, b, whole_file)
    }) is none

    for reader in [b, c] { Locks.unlock(reader, whole_file) }
  }) is none
}

test "a reader is told that it only reads, even if the pass would complete a circle" {
  use_exact_clock()
  (a, c, r) = (writer(), writer(), Locks.open("inbox", :read))
  for (holder, at) in [(a, 0), (c, 20)] { Locks.lock(holder, byte(at), :exclusive) }
  expect while_waiting(r, byte(20), :shared, 1s, () => {
    expect while_waiting(c, byte(0), :exclusive, 1s, () => {
      expect Locks.pass(a, r, whole_file) fails Error { reason: :read_only, .. }
    }) == :timed_out
  }) == :timed_out
}
