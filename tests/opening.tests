import recordlocks { Error, Files, LockTable, Locks }

with recordlocks

test "descriptors opened through different names of one file are listed together" {
  Files.add_file("inbox")
  Files.add_hard_link("inbox", "alias")
  inbox = Locks.open("inbox", :write)
  other = Locks.open("other", :create)
  alias = Locks.open("alias", :read)
  expect Locks.descriptors(inbox) == [inbox, alias] and Locks.descriptors(alias) == [inbox, alias]
  expect Locks.descriptors(other) == [other]
}

test "the same inode on another device is another file" {
  Files.add_file("here", device: 1)
  Files.add_file("there", device: 2)
  here = Locks.open("here", :read)
  there = Locks.open("there", :read)
  expect here.file.inode == there.file.inode
  expect Locks.descriptors(here) == [here]
}

test "a new file under an old name is another file" {
  before = Locks.open("inbox", :create)
  Files.remove("inbox")
  after = Locks.open("inbox", :create)
  expect Locks.descriptors(before) == [before] and Locks.descriptors(after) == [after]
}

test "only :create makes a missing file" {
  expect Locks.open("inbox", each(:read, :write)) fails Error {
    name: "inbox",
    reason: :system(:missing),
  }

  expect Files.open_count() == 0
}

test "a closed descriptor stays closed when the file is opened again" {
  first = Locks.open("inbox", :create)
  Locks.close(first)
  second = Locks.open("inbox", :create)
  expect Locks.close(first) fails Error { reason: :closed, .. }
  expect Locks.descriptors(first) fails Error { reason: :closed, .. }
  expect Locks.descriptors(second) == [second] and Files.open_count() == 1
}

test "a close that the system fails is reported, and isn't tried twice" {
  inbox = Locks.open("inbox", :create)
  Files.fail_next(:other)
  expect Locks.close(inbox) fails Error { reason: :system(:other), .. }
  expect Locks.close(inbox) fails Error { reason: :closed, .. }
  expect Files.open_count() == 0
}

test "a second table can't open files behind the first one's back" {
  _ = Locks.open("inbox", :create)
  with Locks = LockTable.new() {
    expect Locks.open("inbox", :read) fails Error { reason: :second_table, .. }
  }

  expect Locks.open("inbox", :read) succeeds
}
