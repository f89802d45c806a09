// An importer for test/real_waits.py, which waits for locks on data/inbox.
//
//     waiter one ACCESS LIMIT_MS   waits for bytes 0..10, and prints how that ended
//     waiter upgrade               has a reader go on as a writer while another waits
import grants
import recordlocks { Access, DiskFiles, Files, LockTable, Locks, Range, wait_for_lock }
import tasks

fn main() {
  with Files = DiskFiles.new(grants.writable("data")), Locks = LockTable.new() {
    match Env.args().map(arg => "{arg}") {
      ["one", access, limit] =>
        wait_once(Access.from_name(access) else panic("no such access"), number(limit) * 1ms)
      ["upgrade"] => upgrade_by_passing()
      else => panic("no such command")
    }
  }
}

fn number(word: Str) -> Int { word.to_int() else panic("not a number") }

fn wait_once(access: Access, limit: Duration) {
  b = Locks.open("inbox", access)
  Console.print("asking")
  _ = tasks.all(
    () => {
      wait_for_lock(b, Range(0, 10), :exclusive, limit) catch error {
        return Console.print("{error}")
      }

      Console.print("served")
    },
    () => {
      _ = tasks.sleep(200ms)
      Locks.close(Locks.open("inbox", :read))
    },
  )
}

fn upgrade_by_passing() {
  (r, w, b) = (Locks.open("inbox", :read), Locks.open("inbox", :write), Locks.open("inbox", :write))
  Locks.lock(r, Range(0, 10), :shared)
  _ = tasks.all(
    () => {
      wait_for_lock(w, Range(0, 10), :exclusive, 5s)
      Console.print("served")
    },
    () => {
      while Locks.line(r).is_empty() and tasks.sleep(1ms) is :woke {}
      Locks.pass(r, b, Range(0, 10))
      Locks.hand_back(r)
      Locks.lock(b, Range(0, 10), :exclusive)
      for held in Locks.held(b) { Console.print("{held}") }
      for request in Locks.line(b) { Console.print("{request}") }
      Locks.unlock(b, Range(0, 10))
    },
  )
}
