// Each test runs on the package's fake, which has to put off every close of a locked file, and on
// DiskFiles, which only puts off the carrier's.
import recordlocks { Error, HeldRange, Locks, Range, whole_file }
import system { Disk, FakeDisk, Fs }
import unix { FileControl, FileInfo }
import ./helpers/disks { Countdown, Faults, FlakyDisk, Setup, on_disk }
import ./helpers/worlds { DiskWorld, FakeWorld, World }

with recordlocks
with Fs, Disk, FileInfo, FileControl = FakeDisk.new(), Faults = Countdown {}

fn keeps_the_lock<W: World>(take world: W) {
  a = Locks.open("inbox", :create)
  Locks.lock(a, Range(0, 100), :exclusive)
  world.add_hard_link("inbox", "alias")
  b = Locks.open("alias", :read)
  held = [HeldRange { range: Range(0, 100), mode: :exclusive, holders: [a] }]
  expect Locks.close(b) fails Error { name: "alias", reason: :would_drop_locks(held) }

  Locks.hand_back(b)
  expect Locks.descriptors(a) == [a] and Locks.held(a) == held
  expect not world.lock_elsewhere("inbox", Range(0, 1), :shared)
  closed = Error { name: "alias", reason: :closed }
  expect Locks.read(b, whole_file) fails closed
  expect Locks.hand_back(b) fails closed

  Locks.unlock(a, Range(0, 100))
  expect world.open_count() == 1
}

test "handing back a hard link keeps another descriptor's lock" {
  keeps_the_lock(FakeWorld {})
  with Setup = on_disk() { keeps_the_lock(DiskWorld {}) }
}

fn refuses_a_holder<W: World>(world: W) {
  (a, b) = (Locks.open("inbox", :create), Locks.open("inbox", :write))
  for descriptor in [a, b] { Locks.lock(descriptor, Range(0, 10), :shared) }
  Locks.lock(a, Range(20, 30), :exclusive)
  held = [
    HeldRange { range: Range(0, 10), mode: :shared, holders: [a, b] },
    HeldRange { range: Range(20, 30), mode: :exclusive, holders: [a] },
  ]

  expect Locks.hand_back(b) fails Error { name: "inbox", reason: :would_drop_locks(held) }
  expect Locks.descriptors(a) == [a, b] and Locks.held(b) == held and world.open_count() == 2
}

test "a descriptor that holds a lock can't be handed back" {
  refuses_a_holder(FakeWorld {})
  with Setup = on_disk() { refuses_a_holder(DiskWorld {}) }
}

fn closes_at_once<W: World>(world: W, is_healthy: Bool) {
  inbox = Locks.open("inbox", :create)
  if is_healthy {
    Locks.hand_back(inbox)
  } else {
    world.fail_next(0, false)
    expect Locks.hand_back(inbox) fails Error { reason: :system(:other), .. }
  }

  expect Locks.size(inbox) fails Error { reason: :closed, .. }
  expect world.open_count() == 0
}

test "on a file with no locks it's a plain close" {
  is_healthy = each(true, false)
  closes_at_once(FakeWorld {}, is_healthy)
  with Disk = FlakyDisk {}, Setup = on_disk() { closes_at_once(DiskWorld {}, is_healthy) }
}

fn leaves_a_refused_close<W: World>(world: W) {
  (a, b) = (Locks.open("inbox", :create), Locks.open("inbox", :read))
  Locks.lock(a, whole_file, :shared)
  expect Locks.close(b) fails Error { reason: :would_drop_locks(_), .. }
  Locks.unlock(a, whole_file)
  expect Locks.descriptors(b) == [a, b] and world.open_count() == 2
}

test "a refused close isn't finished when the last lock goes" {
  leaves_a_refused_close(FakeWorld {})
  with Setup = on_disk() { leaves_a_refused_close(DiskWorld {}) }
}

fn closes_all_by_the_override<W: World>(take world: W) {
  a = Locks.open("inbox", :create)
  Locks.lock(a, Range(0, 10), :exclusive)
  for other in [Locks.open("inbox", :read), Locks.open("inbox", :write)] { Locks.hand_back(other) }
  lost = recordlocks.close_dropping_locks(a)
  expect lost == [HeldRange { range: Range(0, 10), mode: :exclusive, holders: [a] }]
  expect world.open_count() == 0 and world.lock_elsewhere("inbox", whole_file, :exclusive)
}

test "the override closes what was handed back" {
  closes_all_by_the_override(FakeWorld {})
  with Setup = on_disk() { closes_all_by_the_override(DiskWorld {}) }
}

// The first lock is taken through the descriptor that's handed back, so a disk puts its close off
// too. Either way of releasing the last lock makes its own system calls first.
fn hides_a_failed_close<W: World>(take world: W, is_forced: Bool, own_calls: Size) {
  (first, last) = (Locks.open("inbox", :create), Locks.open("inbox", :write))
  for descriptor in [first, last] { Locks.lock(descriptor, Range(0, 2), :shared) }
  Locks.unlock(first, whole_file)
  Locks.hand_back(first)
  Locks.unlock(last, Range(0, 1))
  expect world.open_count() == 2 and world.mode_at("inbox", 1) == :shared

  world.fail_next(own_calls, false)
  if is_forced {
    lost = recordlocks.close_dropping_locks(last)
    expect lost == [HeldRange { range: Range(1, 2), mode: :shared, holders: [last] }]
  } else {
    Locks.unlock(last, whole_file)
  }

  expect not world.cancel_failure()
  expect world.open_count() == if is_forced { 0 } else { 1 }
  expect world.mode_at("inbox", 1) is none
}

test "nobody is told if a close that was put off fails" {
  is_forced = each(true, false)
  hides_a_failed_close(FakeWorld {}, is_forced, own_calls: 1)
  with Disk = FlakyDisk {}, Setup = on_disk() {
    hides_a_failed_close(DiskWorld {}, is_forced, own_calls: if is_forced { 2 } else { 1 })
  }
}

fn closes_all_by_a_failed_override<W: World>(world: W) {
  a = Locks.open("inbox", :create)
  Locks.lock(a, whole_file, :exclusive)
  Locks.hand_back(Locks.open("inbox", :read))
  world.fail_next(0, false)
  expect recordlocks.close_dropping_locks(a) fails Error { reason: :system(:other), .. }
  expect world.open_count() == 0
}

test "an override that the system fails still closes what was handed back" {
  closes_all_by_a_failed_override(FakeWorld {})
  with Disk = FlakyDisk {}, Setup = on_disk() { closes_all_by_a_failed_override(DiskWorld {}) }
}

fn reports_a_failed_sync<W: World>(take world: W, is_first_to_lock: Bool) {
  (a, b) = (Locks.open("inbox", :create), Locks.open("inbox", :write))
  if is_first_to_lock { Locks.lock(b, Range(0, 1), :shared) }
  Locks.lock(a, Range(0, 1), :shared)
  Locks.unlock(b, whole_file)
  Locks.write(b, 0, "lost")
  world.fail_next(0, false)
  failure = Error { name: "inbox", reason: :system(:other) }
  expect Locks.sync(b) fails failure
  expect Locks.hand_back(b) fails failure
  expect Locks.hand_back(b) fails Error { reason: :closed, .. }

  c = Locks.open("inbox", :write)
  Locks.write(c, 0, "kept")
  Locks.sync(c)
  Locks.hand_back(c)
  expect world.mode_at("inbox", 0) == :shared
  Locks.unlock(a, whole_file)
  expect world.open_count() == 1
}

test "a failed sync is reported, and isn't passed on to a later descriptor" {
  is_first_to_lock = each(true, false)
  reports_a_failed_sync(FakeWorld {}, is_first_to_lock)
  with Disk = FlakyDisk {}, Setup = on_disk() {
    reports_a_failed_sync(DiskWorld {}, is_first_to_lock)
  }
}

fn opens_what_has_the_name_now<W: World>(take world: W, is_replaced: Bool) {
  a = Locks.open("inbox", :create)
  Locks.write(a, 0, "old")
  Locks.lock(a, whole_file, :exclusive)
  Locks.hand_back(Locks.open("inbox", :write))
  world.add_hard_link("inbox", "backup")
  world.remove("inbox")
  if is_replaced {
    world.add_file("inbox", "new")
    later = Locks.open("inbox", :write)
    expect later.file != a.file and Locks.read(later, whole_file) == "new".bytes
  } else {
    expect Locks.open("inbox", :write) fails Error { reason: :system(:missing), .. }
  }

  expect Locks.held(a).size == 1 and world.mode_at("backup", 0) == :exclusive
}

test "a later open reaches the file that the name leads to now" {
  is_replaced = each(true, false)
  opens_what_has_the_name_now(FakeWorld {}, is_replaced)
  with Setup = on_disk() { opens_what_has_the_name_now(DiskWorld {}, is_replaced) }
}

fn gives_the_access_asked_for() {
  Locks.lock(Locks.open("inbox", :create), Range(0, 1), :shared)
  Locks.hand_back(Locks.open("inbox", :write))
  c = Locks.open("inbox", :read)
  expect Locks.write(c, 0, "x") fails Error { reason: :read_only, .. }
  Locks.hand_back(c)
  d = Locks.open("inbox", :write)
  expect Locks.write(d, 0, "x") succeeds
  expect Locks.lock(d, Range(5, 6), :exclusive) succeeds
}

test "a later open has just the access that was asked for" {
  gives_the_access_asked_for()
  with Setup = on_disk() { gives_the_access_asked_for() }
}
