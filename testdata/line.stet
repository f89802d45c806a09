// An importer for test/long_lines.py, which serves a line on data/db. Its input has a row for each
// lock that's taken beforehand, and then one for each wait, in the order in which they ask:
//
//     hold DESCRIPTOR START END MODE
//     wait DESCRIPTOR START END MODE
//
// Descriptor 0 unlocks everything once they've all asked, and each of the others when its wait
// ends.
import grants
import io
import recordlocks {
  Descriptor, DiskFiles, Files, LockTable, Locks, Mode, Range, wait_for_lock, whole_file,
}
import tasks

data Row { is_wait: Bool, descriptor: Int, range: Range, mode: Mode }

shared port Queue = Waits { next, is_empty }

type Waits { newest_first: List<Row> }

fn Waits.next(edit self) -> Row {
  @newest_first.pop() else panic("there's a task for each wait")
}

fn Waits.is_empty(self) -> Bool { @newest_first.is_empty() }

fn main() {
  rows = io.read_stdin().utf8_lossy().lines().map(line => parse(line))
  with Files = DiskFiles.new(grants.writable("data")), Locks = LockTable.new() { serve(rows) }
}

fn parse(line: Str) -> Row {
  [verb, descriptor, start, end, mode] = line.words().list() else panic("a row has five words")
  Row {
    is_wait: verb == "wait",
    descriptor: number(descriptor),
    range: Range(number(start), number(end)),
    mode: Mode.from_name(mode) else panic("no such mode"),
  }
}

fn number(word: Str) -> Int { word.to_int() else panic("not a number") }

fn serve(rows: [Row]) {
  waits = rows.filter(row => row.is_wait)
  descriptors = List.filled_by(waits.size + 1, _ => Locks.open("db", :create))
  for row in rows {
    if not row.is_wait { Locks.lock(descriptors[row.descriptor], row.range, row.mode) }
  }

  Console.print("asking")
  _ = Stdout.flush()
  with Queue = Waits { newest_first: waits.reversed() } {
    _ = tasks.all(
      () => tasks.each_index(waits.size, _ => {
        row = Queue.next()
        Console.print("{row.descriptor} {take_turn(descriptors[row.descriptor], row)}")
      }),
      () => {
        while not Queue.is_empty() and tasks.sleep(1ms) is :woke {}
        Locks.unlock(descriptors[0], whole_file)
      },
    )
  }
}

// Returns how the wait ended.
fn take_turn(descriptor: Descriptor, row: Row) -> Text {
  var outcome = "served"
  wait_for_lock(descriptor, row.range, row.mode, 30s) catch error { outcome = "{error}" }
  Locks.unlock(descriptor, whole_file)
  Locks.hand_back(descriptor)
  outcome
}
