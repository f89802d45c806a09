// A small delivery agent. It appends standard input to a mailbox in the folder mail/, under a lock
// that other mail programs respect.
import cli
import grants
import io
import recordlocks { Descriptor, DiskFiles, Error, Files, LockTable, Locks, Offset, whole_file }

const mail_folder: Path = "mail"
const lock_limit = 30s

// Appends standard input to a mailbox in the folder mail/.
data Options { mailbox: Text }

Options is cli.Cli { mailbox as "MAILBOX" }

fn main() -> u8 {
  // A sender tries again after a failure, so none is reported once the message has been stored.
  claim if append returned _ { succeeds and result == 0 }

  options = cli.read<Options>("deliver") catch error { return cli.report(error) }
  message = io.read_stdin()
  io.make_folders(mail_folder)
  folder = grants.writable(mail_folder)
  with Files = DiskFiles.new(folder), Locks = LockTable.new() { deliver(options.mailbox, message) }
  0
}

fn deliver(name: Str, message: [u8]) {
  claim succeeds == (append returned _)

  loop {
    var opened = List<Descriptor>()
    is_delivered = try_to_deliver(name, message, edit opened) catch error {
      finish(opened)
      fail error
    }

    finish(opened)
    if is_delivered { return }
  }
}

// A lock is on a file and not on its name. So this returns false, with nothing written, if a mail
// reader has replaced or removed the mailbox by the time that it's locked.
fn try_to_deliver(name: Str, message: [u8], edit opened: List<Descriptor>) -> Bool {
  mailbox = Locks.open(name, :create)
  opened.push(mailbox)
  recordlocks.wait_for_lock(mailbox, whole_file, :exclusive, lock_limit)

  spare = Locks.open(name, :create)
  opened.push(spare)
  if spare.file != mailbox.file { return false }

  // The mailbox may be new, and its name has to survive a power cut too. That comes before the
  // message, so that a failure leaves nothing to undo.
  sync_name(name)
  append(mailbox, spare, message)
  true
}

// A failure has the mailbox's name as it was given, like those of `Locks`.
fn sync_name(name: Str) {
  path = mail_folder.inside(name) else panic("a name that could be opened is inside the folder")
  io.sync_parent(path) catch error { fail io.Error { ..error, path: name } }
}

// If the message can't be stored, any part that was written is cut off again. That takes a spare
// descriptor of the same file, since one whose sync has failed can't change it.
fn append(mailbox: Descriptor, spare: Descriptor, message: [u8]) {
  claim if mailbox != spare {
    succeeds == (Locks.write(mailbox) returned _ and Locks.sync(mailbox) returned _)
  }

  end = Offset(Locks.size(mailbox))
  {
    Locks.write(mailbox, end, message)
    Locks.sync(mailbox)
  } catch error {
    cut_off(spare, end) catch cause { Log.line("the message may still be there: {cause}") }
    fail error
  }
}

fn cut_off(mailbox: Descriptor, end: Offset) {
  Locks.resize(mailbox, end)
  Locks.sync(mailbox)
}

// Another part of the program may have the file locked, perhaps under another name. A close would
// then be refused, so each descriptor is handed back. No failure here is passed on, since a message
// that has been stored would be sent again.
fn finish(opened: [Descriptor]) {
  for descriptor in opened {
    {
      Locks.unlock(descriptor, whole_file)
      Locks.hand_back(descriptor)
    } catch error {
      Log.line("couldn't close cleanly: {error}")
    }
  }
}
