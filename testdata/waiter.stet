// An importer for test/real_waits.py, which waits for locks on data/inbox.
//
//     waiter one ACCESS LIMIT_MS   waits for bytes 0..10, and prints how that ended
//     waiter upgrade               has a reader go on as a writer while another waits
//     waiter CROWD COUNT           has that many tasks wait at once
import grants
import recordlocks {
  Access, Descriptor, DiskFiles, Error, Files, LockTable, Locks, Mode, Offset, Range, wait_for_lock,
  whole_file,
}
import tasks

fn main() {
  with Files = DiskFiles.new(grants.writable("data")), Locks = LockTable.new() {
    match Env.args().map(arg => "{arg}") {
      ["one", access, limit] =>
        wait_once(Access.from_name(access) else panic("no such access"), number(limit) * 1ms)
      ["upgrade"] => upgrade_by_passing()
      [crowd, count] =>
        serve_crowd(Crowd.from_name(crowd) else panic("no such crowd"), number(count))
      else => panic("no such command")
    }
  }
}

fn number(word: Str) -> Int { word.to_int() else panic("not a number") }

fn wait_once(access: Access, limit: Duration) {
  b = Locks.open("inbox", access)
  Console.print("asking")
  _ = tasks.all(
    () => {
      wait_for_lock(b, Range(0, 10), :exclusive, limit) catch error {
        return Console.print("{error}")
      }

      Console.print("served")
    },
    () => {
      _ = tasks.sleep(200ms)
      Locks.close(Locks.open("inbox", :read))
    },
  )
}

fn upgrade_by_passing() {
  (r, w, b) = (Locks.open("inbox", :read), Locks.open("inbox", :write), Locks.open("inbox", :write))
  Locks.lock(r, Range(0, 10), :shared)
  _ = tasks.all(
    () => {
      wait_for_lock(w, Range(0, 10), :exclusive, 5s)
      Console.print("served")
    },
    () => {
      sleep_until(() => not Locks.line(r).is_empty())
      Locks.pass(r, b, Range(0, 10))
      Locks.hand_back(r)
      Locks.lock(b, Range(0, 10), :exclusive)
      for held in Locks.held(b) { Console.print("{held}") }
      for request in Locks.line(b) { Console.print("{request}") }
      Locks.unlock(b, Range(0, 10))
    },
  )
}

// What the tasks hold, and what they wait for while the first descriptor has byte 0.
type Crowd =
  // Each wants byte 0, exclusively or shared.
  | writers
  | readers
  // Each holds a byte and wants byte 0, ahead of one that wants the whole file.
  | passing
  // Each holds a byte, and wants the one that the task before it holds.
  | chain
  // They're writers, and the file has 10,000 other ranges locked.
  | among_ranges

fn byte(at: Int) -> Range { Range(at, at + 1) }

shared port Arrivals = ArrivalCount { next }

type ArrivalCount { count: Int = 0 }

fn ArrivalCount.next(edit self) -> Int {
  @count += 1
  @count
}

// Once it's served, a task appends the number that it drew as it asked.
fn join_crowd(crowd: Crowd, task: Int) {
  descriptor = Locks.open("inbox", :write)
  if crowd is :passing {
    Locks.lock(descriptor, byte(task + 1), :exclusive)
    sleep_until(() => not Locks.line(descriptor).is_empty())
  }

  arrival = Arrivals.next()
  if crowd is :chain { Locks.lock(descriptor, byte(arrival), :exclusive) }
  wanted = if crowd is :chain { byte(arrival - 1) } else { byte(0) }
  wait_for_lock(descriptor, wanted, if crowd is :readers { :shared } else { :exclusive }, forever)
  Locks.write(descriptor, Offset(Locks.size(descriptor)), "{arrival}\n")
  Locks.unlock(descriptor, whole_file)
  Locks.hand_back(descriptor)
}

fn want_the_whole_file() {
  descriptor = Locks.open("inbox", :write)
  wait_for_lock(descriptor, whole_file, :exclusive, forever)
  Locks.unlock(descriptor, whole_file)
  Locks.hand_back(descriptor)
}

fn sleep_until(test: fn() -> Bool fails Error) {
  while not test() and tasks.sleep(1ms) is :woke {}
}

fn serve_crowd(crowd: Crowd, count: Int) {
  a = Locks.open("inbox", :create)
  Locks.lock(a, byte(0), :exclusive)
  if crowd is :among_ranges {
    for row in 1..=10_000 { Locks.lock(a, byte(2 * row), :exclusive) }
  }

  passed_count = if crowd is :passing { 1 } else { 0 }
  with Arrivals = ArrivalCount {} {
    _ = tasks.all(
      () => {
        sleep_until(() => Locks.line(a).size == passed_count + count)
        Locks.unlock(a, byte(0))
      },
      () => tasks.each_index(count, task => join_crowd(crowd, task)),
      () => if crowd is :passing {
        sleep_until(() => Locks.held(a).size > count)
        want_the_whole_file()
      },
    )
  }

  Locks.unlock(a, whole_file)
  if Locks.descriptors(a) != [a] { panic("a descriptor was left open") }
}
