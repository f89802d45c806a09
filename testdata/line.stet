// An importer for test/lines.py, which serves a line on data/db. Its argument is each wait's limit,
// in seconds or as `forever`. Its input has a row for each plain lock and each wait, in order,
// ending with a wait:
//
//     hold DESCRIPTOR START END MODE
//     wait DESCRIPTOR START END MODE
//
// Descriptor 0 unlocks everything once they've all asked, and one that waits does so when its wait
// ends. One that's served appends its number to the file first, and a wait that fails is printed.
import grants
import io
import recordlocks {
  Descriptor, DiskFiles, Files, LockTable, Locks, Mode, Offset, Range, wait_for_lock, whole_file,
}
import tasks

data Row { is_wait: Bool, descriptor: Int, range: Range, mode: Mode }

shared port Queue = Rows { next, is_empty }

type Rows { newest_first: List<Row> }

fn Rows.next(edit self) -> Row {
  @newest_first.pop() else panic("there's a task for each wait")
}

fn Rows.is_empty(self) -> Bool { @newest_first.is_empty() }

fn main() {
  [seconds] = Env.args().map(arg => "{arg}") else panic("it takes a limit")
  limit = if seconds == "forever" { forever } else { number(seconds) * 1s }
  rows = io.read_stdin().utf8_lossy().lines().map(line => parse(line))
  with Files = DiskFiles.new(grants.writable("data")), Locks = LockTable.new() {
    serve(rows, limit)
  }
}

fn parse(line: Str) -> Row {
  [verb, descriptor, start, end, mode] = line.words().list() else panic("a row has five words")
  Row {
    is_wait: verb == "wait",
    descriptor: number(descriptor),
    range: Range(number(start), number(end)),
    mode: Mode.from_name(mode) else panic("no such mode"),
  }
}

fn number(word: Str) -> Int { word.to_int() else panic("not a number") }

fn serve(rows: [Row], limit: Duration) {
  highest = rows.map(row => row.descriptor).max() else panic("there are no rows")
  descriptors = List.filled_by(highest + 1, _ => Locks.open("db", :create))
  first_wait = rows.find_where(row => row.is_wait) else panic("nobody waits")
  for row in rows[..first_wait] { hold(descriptors, row) }

  Console.print("asking")
  _ = Stdout.flush()
  with Queue = Rows { newest_first: rows[first_wait..].reversed() } {
    _ = tasks.all(
      () => tasks.each_index(rows.count(row => row.is_wait), _ => take_turn(descriptors, limit)),
      () => {
        while not Queue.is_empty() and tasks.sleep(1ms) is :woke {}
        Locks.unlock(descriptors[0], whole_file)
      },
    )
  }

  waiters = Set.of(rows.filter(row => row.is_wait).map(row => row.descriptor))
  for at in 1..=highest {
    if not waiters.has(at) { finish(descriptors[at]) }
  }

  if Locks.descriptors(descriptors[0]).size > 1 { panic("a descriptor was left open") }
}

fn hold(descriptors: [Descriptor], row: Row) {
  Locks.lock(descriptors[row.descriptor], row.range, row.mode)
}

// Takes the locks that come before the next wait, and then makes that wait.
fn take_turn(descriptors: [Descriptor], limit: Duration) {
  var row = Queue.next()
  while not row.is_wait {
    hold(descriptors, row)
    row = Queue.next()
  }

  descriptor = descriptors[row.descriptor]
  {
    wait_for_lock(descriptor, row.range, row.mode, limit)
    Locks.write(descriptor, Offset(Locks.size(descriptor)), "{row.descriptor}\n")
  } catch error {
    Console.print("{row.descriptor}: {error}")
  }

  finish(descriptor)
}

fn finish(descriptor: Descriptor) {
  Locks.unlock(descriptor, whole_file)
  Locks.hand_back(descriptor)
}
