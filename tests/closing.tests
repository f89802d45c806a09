import recordlocks { Error, Files, HeldRange, Locks, Range, whole_file }

with recordlocks

test "closing a hard link is refused while another descriptor holds a lock" {
  inbox = Locks.open("inbox", :create)
  Files.add_hard_link("inbox", "alias")
  alias = Locks.open("alias", :read)
  Locks.lock(inbox, Range(0, 10), :exclusive)
  held = [HeldRange { range: Range(0, 10), mode: :exclusive, holders: [inbox] }]

  expect Locks.close(alias) fails Error { name: "alias", reason: :would_drop_locks(held) }
  expect Locks.held(alias) == held and Locks.descriptors(alias) == [inbox, alias]
  expect Files.mode_at("inbox", 0) == :exclusive and Files.open_count() == 2
}

test "a descriptor's own locks keep it open too" {
  inbox = Locks.open("inbox", :create)
  Locks.lock(inbox, whole_file, :shared)
  expect Locks.close(inbox) fails Error { reason: :would_drop_locks(_), .. }
}

test "locks on another file, or in another process, don't stop a close" {
  Locks.lock(Locks.open("other", :create), whole_file, :exclusive)
  inbox = Locks.open("inbox", :create)
  expect Files.lock_elsewhere("inbox", whole_file, :exclusive)
  expect Locks.close(inbox) succeeds
  expect Files.mode_at("other", 0) == :exclusive
}

test "a refusal's message names the ranges and their holders" {
  inbox = Locks.open("inbox", :create)
  Files.add_hard_link("inbox", "alias")
  alias = Locks.open("alias", :read)
  Locks.lock(inbox, Range(0, 10), :exclusive)
  for descriptor in [inbox, alias] { Locks.lock(descriptor, Range.onward(64), :shared) }
  var message = ""
  Locks.close(alias) catch error { message = "{error}" }
  expect message
    == "alias: closing it would drop locks: "
      + "bytes 0..10 exclusive, held by descriptor 1 (inbox); "
      + "bytes 64.. shared, held by descriptor 1 (inbox) and descriptor 2 (alias)"
}
