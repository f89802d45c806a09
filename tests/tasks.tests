import recordlocks { Descriptor, Error, Files, Locks, Range, wait_for_lock }
import sim
import tasks
import ./helpers/locks { first_ten, held_by }
import ./helpers/waits { use_exact_clock }

with recordlocks

// Adds one to the file's first byte, and lets other tasks run between the read and the write.
// Returns the descriptor that it opened.
fn count_one(name: Str) -> Descriptor {
  counter = Locks.open(name, :write)
  loop {
    Locks.lock(counter, Range(0, 1), :exclusive) catch Error { reason: :held_here(_), .. } {
      _ = tasks.sleep(1ms)
      continue
    }

    break
  }

  count = Locks.read(counter, Range(0, 1))[0]
  _ = tasks.sleep(5ms)
  expect Files.mode_at(name, 0) == :exclusive
  Locks.write(counter, 0, [count + 1])
  Locks.unlock(counter, Range(0, 1))
  counter
}

fn close_when_allowed(name: Str) {
  bystander = Locks.open(name, :read)
  loop {
    _ = tasks.sleep(1ms)
    Locks.close(bystander) catch Error { reason: :would_drop_locks(_), .. } { continue }
    return
  }
}

test "tasks that hand back their descriptors drop nobody's lock, and leave nothing open" {
  Files.add_file("counter", [0])
  Files.add_hard_link("counter", "alias")
  simulate(only: [], () => tasks.each_index(6, task => {
    name = if task % 2 == 0 { "counter" } else { "alias" }
    for _ in 0..3 {
      _ = tasks.sleep(1ms)
      Locks.hand_back(if task < 4 { count_one(name) } else { Locks.open(name, :read) })
      expect Files.open_count() <= 6
    }
  }))

  expect Files.contents("counter") == [12] and Files.open_count() == 0
}

test "tasks exclude each other, and their closes drop nobody's lock" {
  Files.add_file("counter", [0])
  Files.add_hard_link("counter", "alias")
  simulate(only: [], () => tasks.each_index(6, task => {
    name = if task % 2 == 0 { "counter" } else { "alias" }
    if task < 4 { _ = count_one(name) } else { close_when_allowed(name) }
  }))

  expect Files.contents("counter") == [4] and Files.open_count() == 4
}

// Reads the count under a shared lock, and upgrades that to write. It starts again if it's told of
// a deadlock, or gives up waiting.
fn count_by_upgrading(counter: Descriptor, limit: Duration) {
  loop {
    wait_for_lock(counter, Range(0, 1), :shared, forever)
    count = Locks.read(counter, Range(0, 1))[0]
    _ = tasks.sleep(2ms)
    wait_for_lock(counter, Range(0, 1), :exclusive, limit) catch Error {
      reason: :would_deadlock(_) | :timed_out,
      ..,
    } {
      expect Files.mode_at(counter.name, 0) == :shared
      Locks.unlock(counter, Range(0, 1))
      continue
    }

    _ = tasks.sleep(2ms)
    expect Files.mode_at(counter.name, 0) == :exclusive
    Locks.write(counter, 0, [count + 1])
    Locks.unlock(counter, Range(0, 1))
    return
  }
}

test "readers that all upgrade each get their turn, and lose no update" {
  Files.add_file("counter", [0])
  Files.add_hard_link("counter", "alias")
  simulate(only: [], () => tasks.each_index(6, task => {
    for round in 0..3 {
      counter = Locks.open(if task % 2 == 0 { "counter" } else { "alias" }, :write)
      count_by_upgrading(counter, if task < 2 and round == 0 { 1ms } else { forever })
      Locks.hand_back(counter)
    }
  }))

  expect Files.contents("counter") == [18] and Files.open_count() == 0
}

// Reads the count through one descriptor and writes it through another. It starts again if it's
// told of a deadlock.
fn count_by_passing(name: Str) {
  loop {
    (reader, writer) = (Locks.open(name, :read), Locks.open(name, :write))
    wait_for_lock(reader, Range(0, 1), :shared, forever)
    count = Locks.read(reader, Range(0, 1))[0]
    _ = tasks.sleep(2ms)
    Locks.pass(reader, writer, Range(0, 1))
    Locks.hand_back(reader)
    wait_for_lock(
      writer,
      Range(0, 1),
      :exclusive,
      forever,
    ) catch Error { reason: :would_deadlock(_), .. } {
      Locks.unlock(writer, Range(0, 1))
      Locks.hand_back(writer)
      continue
    }

    _ = tasks.sleep(2ms)
    fresh = Locks.open(name, :write)
    Locks.pass(writer, fresh, Range(0, 1))
    Locks.hand_back(writer)
    _ = tasks.sleep(2ms)
    expect Files.mode_at(name, 0) == :exclusive
    Locks.write(fresh, 0, [count + 1])
    Locks.unlock(fresh, Range(0, 1))
    Locks.hand_back(fresh)
    return
  }
}

test "tasks that pass their locks on let nobody in between, and lose no update" {
  Files.add_file("counter", [0])
  Files.add_hard_link("counter", "alias")
  simulate(only: [], () => tasks.each_index(6, task => {
    for _ in 0..3 {
      count_by_passing(if task % 2 == 0 { "counter" } else { "alias" })
    }
  }))

  expect Files.contents("counter") == [18] and Files.open_count() == 0
}

fn keep_reading(start: Duration) {
  reader = Locks.open("inbox", :read)
  _ = tasks.sleep(start)
  for _ in 0..10 {
    wait_for_lock(reader, Range(0, 10), :shared, forever)
    _ = tasks.sleep(30ms)
    Locks.unlock(reader, Range(0, 10))
  }
}

test "a writer gets in among readers whose locks overlap in time" {
  use_exact_clock()
  writer = Locks.open("inbox", :create)
  _ = tasks.all(
    () => {
      _ = tasks.sleep(45ms)
      wait_for_lock(writer, Range(0, 10), :exclusive, 30ms)
      Locks.unlock(writer, Range(0, 10))
    },
    () => tasks.each_index(3, task => keep_reading(10ms * task)),
  )
}

fn lock_and_panic(descriptor: Descriptor) {
  Locks.lock(descriptor, first_ten, :exclusive) catch _ { return }
  panic("stops the task")
}

test "a task that's stopped keeps its locks, until other code finds its descriptor" {
  sim.allow_panics(1)
  (d, b) = (Locks.open("inbox", :create), Locks.open("inbox", :write))
  expect tasks.isolated(() => lock_and_panic(d)) fails tasks.StopReport { .. }
  expect not Files.lock_elsewhere("inbox", first_ten, :shared)
  held = held_by([d], first_ten, :exclusive)
  expect Locks.close(b) fails Error { name: "inbox", reason: :would_drop_locks(held) }

  found = Locks.held(b)[0].holders[0]
  expect found == d
  Locks.unlock(found, first_ten)
  Locks.hand_back(found)
  expect Locks.close(b) succeeds
  expect Files.open_count() == 0
}
