import recordlocks { Range }
import sim
import system { Disk, FakeDisk, Fs }
import tasks
import unix { FileControl, FileInfo }

with recordlocks
with Fs, Disk, FileInfo, FileControl = disk_with_mail_folder()

// A delivery syncs this folder, even if its mailbox is on the fake.
fn disk_with_mail_folder() -> FakeDisk {
  var disk = FakeDisk.new()
  disk.folders["mail"] = true
  disk
}

test "messages are appended, and the mailbox is left unlocked and closed" {
  for message in ["one\n", "two\n"] { deliver("ann", message) }
  expect Files.contents("ann") == "one\ntwo\n".bytes
  expect Files.mode_at("ann", 0) is none and Files.open_count() == 0
}

test "a delivery waits for a mail reader in another process" {
  Files.add_file("ann")
  expect Files.lock_elsewhere("ann", whole_file, :shared)
  _ = tasks.all(
    () => deliver("ann", "one\n"),
    () => {
      _ = tasks.sleep(2s)
      expect Files.contents("ann").is_empty()
      Files.unlock_elsewhere("ann", whole_file)
    },
  )

  expect Files.contents("ann") == "one\n".bytes
}

test "a delivery gives up after 30 seconds" {
  sim.set_max_delay(0ms)
  Files.add_file("ann")
  expect Files.lock_elsewhere("ann", whole_file, :shared)
  start = Clock.monotonic()
  expect deliver("ann", "one\n") fails Error { reason: :timed_out, .. }
  expect Clock.monotonic() - start == 30s
  expect Files.contents("ann").is_empty() and Files.open_count() == 0
}

test "a message that can't be synced is taken out again" {
  Files.add_file("ann", "one\n")
  Files.fail_next(:full, calls_before: 5)  // Open, lock, open, size and write come first.
  expect deliver("ann", "two\n") fails Error { reason: :system(:full), .. }
  expect Files.contents("ann") == "one\n".bytes and Files.open_count() == 0
}

test "it's taken out again on a disk too" {
  Fs.write_file("mail/ann", "one\n")
  Fs.failing_changes = [2]  // The folder's sync and the write come first.
  with Files = DiskFiles.new(grants.writable("mail")), Locks = LockTable.new() {
    expect deliver("ann", "two\n") fails Error { reason: :system(:other), .. }
    expect Locks.resize.calls.size == 1
    expect Fs.files["mail/ann"] == "one\n".bytes and Fs.open_count() == 0
  }
}

test "taking a message out doesn't cut a file that has replaced the mailbox" {
  (mailbox, spare) = (Locks.open("ann", :create), Locks.open("ann", :write))
  Files.add_file("ann", "new\n")
  expect append(mailbox, spare, "one\n") fails Error { reason: :system(:missing), .. }
  expect Files.contents("ann") == "new\n".bytes
}

test "giving up on an alias doesn't drop the lock on the mailbox itself" {
  ann = Locks.open("ann", :create)
  Files.add_hard_link("ann", "postmaster")
  Locks.lock(ann, Range(0, 10), :exclusive)
  expect deliver("postmaster", "one\n") fails Error { reason: :timed_out, .. }
  expect Files.mode_at("ann", 0) == :exclusive
}

test "giving up on a mailbox that the program has locked leaves nothing open" {
  ann = Locks.open("ann", :create)
  Locks.lock(ann, Range(0, 10), :shared)
  for _ in 0..3 {
    expect deliver("ann", "one\n") fails Error { reason: :timed_out, .. }
  }

  expect Locks.descriptors(ann) == [ann] and Files.open_count() == 2
  Locks.unlock(ann, whole_file)
  expect Files.open_count() == 1
}

test "on a disk, giving up closes the descriptor at once, while the program keeps its lock" {
  with Files = DiskFiles.new(grants.writable(".")), Locks = LockTable.new() {
    ann = Locks.open("ann", :create)
    Locks.lock(ann, Range(0, 10), :shared)
    expect deliver("ann", "one\n") fails Error { reason: :timed_out, .. }
    expect Locks.descriptors(ann) == [ann] and Fs.open_count() == 1
  }
}

test "a message isn't left in the backup that a mail reader made while it waited" {
  Files.add_file("ann", "old\n")
  expect Files.lock_elsewhere("ann", whole_file, :exclusive)
  _ = tasks.all(
    () => deliver("ann", "one\n"),
    () => {
      _ = tasks.sleep(2s)
      Files.add_hard_link("ann", "ann.bak")
      Files.add_file("ann", "kept\n")
      Files.unlock_elsewhere("ann.bak", whole_file)
    },
  )

  expect Files.contents("ann") == "kept\none\n".bytes and Files.contents("ann.bak") == "old\n".bytes
}

test "a message that's stored isn't reported as undelivered because a close fails" {
  Files.close.answer_next(:failed(:other))
  expect deliver("ann", "one\n") succeeds
  expect Files.contents("ann") == "one\n".bytes
}

// What a mail reader does with the mailbox while it has it locked.
type Rewrite = leave | replace | remove

// Returns what the mailbox has in it afterward.
fn rewrite_mailbox(rewrite: Rewrite, keeps_backup: Bool) -> Text {
  if keeps_backup { Files.add_hard_link("ann", "ann.bak") }
  Files.unlock_elsewhere("ann", whole_file)
  match rewrite {
    :leave => "old\n"
    :replace => {
      Files.add_file("ann", "kept\n")
      "kept\n"
    }
    :remove => {
      Files.remove("ann")
      ""
    }
  }
}

test "a message is in the mailbox exactly when it's reported as delivered" {
  (rewrite, keeps_backup, calls_before) = (each(Rewrite.all), each(true, false), each(0..20))
  Files.add_file("ann", "old\n")
  expect Files.lock_elsewhere("ann", whole_file, :exclusive)
  (is_delivered, earlier_mail) = tasks.all(
    () => {
      deliver("ann", "one\n") catch _ { return false }
      true
    },
    () => {
      _ = tasks.sleep(2s)
      Files.fail_next(:other, calls_before)
      rewrite_mailbox(rewrite, keeps_backup)
    },
  )

  has_met_failure = not Files.cancel_failure()
  expect has_met_failure or (is_delivered and Files.open_count() == 0)
  expect calls_before < 19 or not has_met_failure  // So every call of a delivery has had its turn.
  mailbox = Locks.read(Locks.open("ann", :create), whole_file).utf8_lossy()
  expect mailbox == if is_delivered { "{earlier_mail}one\n" } else { earlier_mail }
  if keeps_backup and rewrite is not :leave { expect Files.contents("ann.bak") == "old\n".bytes }
}
