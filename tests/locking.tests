import recordlocks { Error, Files, HeldRange, Locks, Mode, Range, max_offset, whole_file }

with recordlocks

test "a lock taken through one name is in the record of another" {
  inbox = Locks.open("inbox", :create)
  Files.add_hard_link("inbox", "alias")
  Locks.lock(inbox, Range(0, 10), :exclusive)
  alias = Locks.open("alias", :read)
  expect Locks.held(alias)
    == [HeldRange { range: Range(0, 10), mode: :exclusive, holders: [inbox] }]
  expect not Files.lock_elsewhere("alias", Range(9, 11), :shared)
  expect Files.lock_elsewhere("alias", Range(10, 11), :exclusive)
}

test "a lock on the whole file reaches the last offset" {
  Locks.lock(Locks.open("inbox", :create), whole_file, :exclusive)
  expect Files.mode_at("inbox", max_offset - 1) == :exclusive
}

test "a descriptor can't weaken or take over another one's lock" {
  first = Locks.open("inbox", :create)
  second = Locks.open("inbox", :write)
  (held_mode, wanted_mode) =
    each((Mode.exclusive, Mode.shared), (:exclusive, :exclusive), (:shared, :exclusive))
  Locks.lock(first, Range(0, 10), held_mode)
  Locks.lock(first, Range(50, 60), held_mode)
  in_the_way = HeldRange { range: Range(0, 10), mode: held_mode, holders: [first] }
  expect Locks.lock(second, Range(5, 20), wanted_mode) fails Error {
    name: "inbox",
    reason: :held_here([in_the_way]),
  }

  expect Files.mode_at("inbox", 5) == held_mode and Files.mode_at("inbox", 15) is none
}

test "descriptors can share a shared lock" {
  first = Locks.open("inbox", :create)
  second = Locks.open("inbox", :read)
  Locks.lock(second, Range(0, 10), :shared)
  Locks.lock(first, Range(0, 10), :shared)
  expect Locks.held(first)
    == [HeldRange { range: Range(0, 10), mode: :shared, holders: [first, second] }]
}

test "an upgrade that's refused keeps the shared lock" {
  inbox = Locks.open("inbox", :create)
  Locks.lock(inbox, Range(0, 10), :shared)
  before = Locks.held(inbox)
  expect Files.lock_elsewhere("inbox", Range(9, 10), :shared)
  expect Locks.lock(inbox, Range(0, 10), :exclusive) fails Error { reason: :held_elsewhere, .. }
  Files.unlock_elsewhere("inbox", whole_file)
  Files.fail_next(:other)
  expect Locks.lock(inbox, Range(0, 10), :exclusive) fails Error { reason: :system(:other), .. }
  expect Locks.held(inbox) == before and Files.mode_at("inbox", 0) == :shared

  Locks.lock(inbox, Range(0, 10), :exclusive)
  expect Files.mode_at("inbox", 0) == :exclusive
}

test "an exclusive lock needs a descriptor that can write" {
  Files.add_file("inbox")
  expect Locks.lock(Locks.open("inbox", :read), whole_file, :exclusive) fails Error {
    reason: :read_only,
    ..,
  }
}
