// What only the fake does. It has to cope with as many files as an importer's test may want.
import recordlocks { Error, FileKey, Files, Locks, Range, whole_file }

with recordlocks

// This wouldn't end within a test's time limit if any of these calls looked at every file.
test "nothing that the fake does with a file depends on how many others there are" {
  count = 50_000
  var keys = Set<FileKey>()
  for user in 0..count {
    Files.add_file("{user}/inbox", "old")
    Files.add_hard_link("{user}/inbox", "{user}/alias")
    inbox = Locks.open("{user}/inbox", :write)
    keys.add(inbox.file)
    Locks.lock(inbox, whole_file, :exclusive)
    Locks.write(inbox, 3, "new")
    Files.remove("{user}/inbox")
    Locks.sync(inbox)
    expect not Files.lock_elsewhere("{user}/alias", whole_file, :shared)

    draft = Locks.open("{user}/draft", :create)
    Files.add_file("{user}/draft")
    Locks.close(draft)
  }

  expect keys.size == count and Files.open_count() == count
}

// test/real_locks.py runs as many on a real disk.
test "100,000 jobs leave no more open than one does" {
  a = Locks.open("db", :create)
  Locks.lock(a, Range(0, 1), :shared)
  for job in 0..100_000 {
    writer = Locks.open("db", :write)
    expect writer.number == job + 2
    Locks.lock(writer, Range(10, 20), :exclusive)
    Locks.unlock(writer, Range(10, 20))
    Locks.hand_back(writer)
    expect Files.open_count() <= 2
  }

  expect not Files.lock_elsewhere("db", Range(0, 1), :exclusive)
  Locks.unlock(a, whole_file)
  Locks.close(a)
  expect Files.open_count() == 0
}

test "an inode's number is used again once it has no name and no descriptor, and not before" {
  inbox = Locks.open("inbox", :create)
  Files.add_hard_link("inbox", "alias")
  Files.add_hard_link("inbox", "alias")
  Files.remove("inbox")
  is_closed_first = each(true, false)
  if is_closed_first { Locks.close(inbox) } else { Files.remove("alias") }
  expect Locks.open("second", :create).file != inbox.file

  if is_closed_first { Files.add_hard_link("second", "alias") } else { Locks.close(inbox) }
  expect Locks.open("third", :create).file == inbox.file
  expect Locks.open("fourth", :create).file != inbox.file
}

test "the largest size limits a file's contents, and not its locks" {
  Files.max_file_size = 8
  inbox = Locks.open("inbox", :create)
  too_large = Error { name: "inbox", reason: :system(:too_large) }
  expect Locks.write(inbox, 3, "Hello") succeeds
  expect Locks.write(inbox, 4, "Hello") fails too_large
  expect Locks.resize(inbox, 9) fails too_large
  expect Files.contents("inbox") == "\0\0\0Hello".bytes
  expect Locks.lock(inbox, Range(100, 200), :exclusive) succeeds
}
