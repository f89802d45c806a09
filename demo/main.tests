import recordlocks { Range }
import tasks

with recordlocks

test "messages are appended, and the mailbox is left unlocked and closed" {
  for message in ["one\n", "two\n"] { deliver("ann", message) }
  expect Files.contents("ann") == "one\ntwo\n".bytes
  expect Files.mode_at("ann", 0) is none and Files.open_count() == 0
}

test "a delivery waits for a mail reader in another process" {
  Files.add_file("ann")
  expect Files.lock_elsewhere("ann", whole_file, :shared)
  _ = tasks.all(
    () => deliver("ann", "one\n"),
    () => {
      _ = tasks.sleep(2s)
      expect Files.contents("ann").is_empty()
      Files.unlock_elsewhere("ann", whole_file)
    },
  )

  expect Files.contents("ann") == "one\n".bytes
}

test "a message that can't be synced is taken out again" {
  Files.add_file("ann", "one\n")
  Files.fail_next(:full, calls_before: 4)  // Open, lock, size and write come first.
  expect deliver("ann", "two\n") fails Error { reason: :system(:full), .. }
  expect Files.contents("ann") == "one\n".bytes and Files.open_count() == 0
}

test "giving up on an alias doesn't drop the lock on the mailbox itself" {
  ann = Locks.open("ann", :create)
  Files.add_hard_link("ann", "postmaster")
  Locks.lock(ann, Range(0, 10), :exclusive)
  expect deliver("postmaster", "one\n") fails Error { reason: :held_here(_), .. }
  expect Files.mode_at("ann", 0) == :exclusive
}
