// A small delivery agent. It appends standard input to a mailbox in the folder mail/, under a lock
// that other mail programs respect.
import backoff
import cli
import grants
import io
import recordlocks { Descriptor, DiskFiles, Error, Files, LockTable, Locks, Offset, whole_file }

// Appends standard input to a mailbox in the folder mail/.
data Options { mailbox: Text }

Options is cli.Cli { mailbox as "MAILBOX" }

fn main() -> u8 {
  options = cli.read<Options>("deliver") catch error { return cli.report(error) }
  message = io.read_stdin()
  io.make_folders("mail")
  folder = grants.writable("mail")
  with Files = DiskFiles.new(folder), Locks = LockTable.new() { deliver(options.mailbox, message) }

  // The mailbox may be new, and its name has to survive a power cut too.
  grants.writable("mail").sync_parent(options.mailbox)
  0
}

fn deliver(name: Str, message: [u8]) {
  mailbox = Locks.open(name, :create)
  {
    wait_for_lock(mailbox)
    append(mailbox, message)
  } catch error {
    finish(mailbox)
    fail error
  }

  finish(mailbox)
}

// A lock call never waits, so the caller chooses how long to keep trying.
fn wait_for_lock(mailbox: Descriptor) {
  var retries = backoff.Backoff.new(max_attempts: 50, first_delay: 10ms, max_delay: 1s)
  loop {
    return Locks.lock(mailbox, whole_file, :exclusive) catch error {
      if error.reason is :held_elsewhere | :held_here(_) and retries.wait() { continue }
      fail error
    }
  }
}

// If the message can't be stored, any part that was written is cut off again.
fn append(mailbox: Descriptor, message: [u8]) {
  end = Offset(Locks.size(mailbox))
  {
    Locks.write(mailbox, end, message)
    Locks.sync(mailbox)
  } catch error {
    Locks.resize(mailbox, end) catch _ { cut_off_and_unlock(mailbox, end) }
    fail error
  }
}

// A descriptor whose sync has failed can't change its file, so this takes another. That one can't
// be closed until the lock is released.
fn cut_off_and_unlock(mailbox: Descriptor, end: Offset) {
  spare = Locks.open(mailbox.name, :write)
  {
    // The name may lead to another file by now, and that one isn't locked.
    if spare.file == mailbox.file {
      Locks.resize(spare, end)
      Locks.sync(spare)
    }
  } catch error {
    Log.line("the message may still be there: {error}")
  }

  Locks.unlock(mailbox, whole_file)
  finish(spare)
}

// Another part of the program may have this file locked, perhaps under another name. The close is
// then refused, and the descriptor stays open until the program ends.
fn finish(mailbox: Descriptor) {
  Locks.unlock(mailbox, whole_file)
  Locks.close(mailbox) catch error {
    if error.reason is not :would_drop_locks(_) { fail error }
    Log.line("left open: {error}")
  }
}
