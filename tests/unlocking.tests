import recordlocks { Descriptor, Error, Files, Locks, Range, whole_file }

with recordlocks

fn ranges_of(descriptor: Descriptor) -> List<Range> {
  Locks.held(descriptor).map(held => held.range)
}

fn locked_bytes() -> List<Int> {
  List.filled_by(10, byte => byte).filter(byte => Files.mode_at("inbox", byte) is not none)
}

test "releasing the middle of a lock leaves both ends" {
  inbox = Locks.open("inbox", :create)
  Locks.lock(inbox, Range(1, 7), :exclusive)
  Locks.unlock(inbox, Range(3, 5))
  expect ranges_of(inbox) == [Range(1, 3), Range(5, 7)] and locked_bytes() == [1, 2, 5, 6]
}

test "bytes that another descriptor holds stay locked" {
  first = Locks.open("inbox", :create)
  second = Locks.open("inbox", :write)
  Locks.lock(first, Range(0, 6), :shared)
  Locks.lock(second, Range(2, 4), :shared)
  Locks.lock(second, Range(8, 9), :exclusive)
  Locks.unlock(first, whole_file)
  expect ranges_of(first) == [Range(2, 4), Range(8, 9)] and locked_bytes() == [2, 3, 8]
}

test "releasing bytes that aren't held does nothing" {
  inbox = Locks.open("inbox", :create)
  Locks.lock(inbox, Range(0, 2), :shared)
  Locks.unlock(inbox, Range.onward(2))
  expect locked_bytes() == [0, 1]
}

test "after a failure partway, the record says what's still locked" {
  inbox = Locks.open("inbox", :create)
  for start in [0, 3, 6] { Locks.lock(inbox, Range(start, start + 2), :exclusive) }
  Files.fail_next(:other, calls_before: 1)
  expect Locks.unlock(inbox, Range.onward(1)) fails Error { reason: :system(:other), .. }
  expect ranges_of(inbox) == [Range(0, 1), Range(3, 5), Range(6, 8)]
  expect locked_bytes() == [0, 3, 4, 6, 7]
}

test "a refused close goes through once the last byte is released" {
  first = Locks.open("inbox", :create)
  second = Locks.open("inbox", :read)
  Locks.lock(first, Range(0, 5), :exclusive)
  Locks.unlock(first, Range(0, 4))
  expect Locks.close(second) fails Error { reason: :would_drop_locks(_), .. }
  Locks.unlock(first, Range(4, 5))
  expect Locks.close(second) succeeds
}
