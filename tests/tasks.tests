import recordlocks { Descriptor, Error, Files, Locks, Range }
import tasks

with recordlocks

// Adds one to the file's first byte, and lets other tasks run between the read and the write.
// Returns the descriptor that it opened.
fn count_one(name: Str) -> Descriptor {
  counter = Locks.open(name, :write)
  loop {
    Locks.lock(counter, Range(0, 1), :exclusive) catch Error { reason: :held_here(_), .. } {
      _ = tasks.sleep(1ms)
      continue
    }

    break
  }

  count = Locks.read(counter, Range(0, 1))[0]
  _ = tasks.sleep(5ms)
  expect Files.mode_at(name, 0) == :exclusive
  Locks.write(counter, 0, [count + 1])
  Locks.unlock(counter, Range(0, 1))
  counter
}

fn close_when_allowed(name: Str) {
  bystander = Locks.open(name, :read)
  loop {
    _ = tasks.sleep(1ms)
    Locks.close(bystander) catch Error { reason: :would_drop_locks(_), .. } { continue }
    return
  }
}

test "tasks that hand back their descriptors drop nobody's lock, and leave nothing open" {
  Files.add_file("counter", [0])
  Files.add_hard_link("counter", "alias")
  simulate(only: [], () => tasks.each_index(6, task => {
    name = if task % 2 == 0 { "counter" } else { "alias" }
    for _ in 0..3 {
      _ = tasks.sleep(1ms)
      Locks.hand_back(if task < 4 { count_one(name) } else { Locks.open(name, :read) })
      expect Files.open_count() <= 6
    }
  }))

  expect Files.contents("counter") == [12] and Files.open_count() == 0
}

test "tasks exclude each other, and their closes drop nobody's lock" {
  Files.add_file("counter", [0])
  Files.add_hard_link("counter", "alias")
  simulate(only: [], () => tasks.each_index(6, task => {
    name = if task % 2 == 0 { "counter" } else { "alias" }
    if task < 4 { _ = count_one(name) } else { close_when_allowed(name) }
  }))

  expect Files.contents("counter") == [4] and Files.open_count() == 4
}
