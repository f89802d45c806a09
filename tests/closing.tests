import recordlocks { Error, Files, HeldRange, Locks, Range, whole_file }

with recordlocks

test "closing a hard link is refused while another descriptor holds a lock" {
  inbox = Locks.open("inbox", :create)
  Files.add_hard_link("inbox", "alias")
  alias = Locks.open("alias", :read)
  Locks.lock(inbox, Range(0, 10), :exclusive)
  held = [HeldRange { range: Range(0, 10), mode: :exclusive, holders: [inbox] }]

  expect Locks.close(alias) fails Error { name: "alias", reason: :would_drop_locks(held) }
  expect Locks.held(alias) == held and Locks.descriptors(alias) == [inbox, alias]
  expect Files.mode_at("inbox", 0) == :exclusive and Files.open_count() == 2
}

test "a descriptor's own locks keep it open too" {
  inbox = Locks.open("inbox", :create)
  Locks.lock(inbox, whole_file, :shared)
  expect Locks.close(inbox) fails Error { reason: :would_drop_locks(_), .. }
}

test "locks on another file, or in another process, don't stop a close" {
  Locks.lock(Locks.open("other", :create), whole_file, :exclusive)
  inbox = Locks.open("inbox", :create)
  expect Files.lock_elsewhere("inbox", whole_file, :exclusive)
  expect Locks.close(inbox) succeeds
  expect Files.mode_at("other", 0) == :exclusive
}

test "a refusal's message names the ranges and their holders" {
  inbox = Locks.open("inbox", :create)
  Files.add_hard_link("inbox", "alias")
  alias = Locks.open("alias", :read)
  Locks.lock(inbox, Range(0, 10), :exclusive)
  for descriptor in [inbox, alias] { Locks.lock(descriptor, Range.onward(64), :shared) }
  var message = ""
  Locks.close(alias) catch error { message = "{error}" }
  expect message
    == "alias: closing it would drop locks: "
      + "bytes 0..10 exclusive, held by descriptor 1 (inbox); "
      + "bytes 64.. shared, held by descriptor 1 (inbox) and descriptor 2 (alias)"
}

test "the override closes anyway, and returns what was lost" {
  inbox = Locks.open("inbox", :create)
  Files.add_hard_link("inbox", "alias")
  alias = Locks.open("alias", :read)
  other = Locks.open("other", :create)
  for descriptor in [inbox, other] { Locks.lock(descriptor, Range(0, 10), :exclusive) }

  lost = recordlocks.close_dropping_locks(alias)
  expect lost == [HeldRange { range: Range(0, 10), mode: :exclusive, holders: [inbox] }]
  expect Locks.descriptors(inbox) == [inbox] and Locks.held(inbox).is_empty()
  expect Files.mode_at("inbox", 0) is none and Files.mode_at("other", 0) == :exclusive
}

test "the override of a closed descriptor drops nothing" {
  closed = Locks.open("inbox", :create)
  Locks.close(closed)
  inbox = Locks.open("inbox", :write)
  Locks.lock(inbox, whole_file, :exclusive)
  expect recordlocks.close_dropping_locks(closed) fails Error { reason: :closed, .. }
  expect Locks.held(inbox).size == 1 and Files.mode_at("inbox", 0) == :exclusive
}

test "an override that the system fails still forgets the locks" {
  inbox = Locks.open("inbox", :create)
  second = Locks.open("inbox", :read)
  Locks.lock(inbox, whole_file, :exclusive)
  Files.fail_next(:other)
  expect recordlocks.close_dropping_locks(second) fails Error { reason: :system(:other), .. }
  expect Locks.held(inbox).is_empty() and Files.mode_at("inbox", 0) is none
}
