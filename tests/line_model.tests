// Runs generated locks and waits on the package and on a model of one file, which keeps single
// bytes and is written from the rules alone. After each step it compares the answers, the line, the
// record and what the system holds. model.tests covers names, contents and failures.
import random
import recordlocks { Descriptor, Error, LockRequest, Locks, Mode, Range, Reason }
import system { Disk, FakeDisk, Fs }
import tasks { Notify }
import unix { FileControl, FileInfo }
import ./helpers/disks { Countdown, Faults, Setup, on_disk }
import ./helpers/waits { refusal_of, settle, use_exact_clock }
import ./helpers/worlds { DiskWorld, FakeWorld, World }

with Fs, Disk, FileInfo, FileControl = FakeDisk.new(),
  Faults = Countdown {},
  Errands = ErrandList {}

const slot_count = 6
const file_size = 6

type Slot = Int where 0 <= it < slot_count
type Byte = Int where 0 <= it < file_size
type Closing = close | hand_back | override

// A descriptor that's given up is replaced by a new one.
type Step =
  | lock(Slot, Byte, Byte, Mode)
  | wait(Slot, Byte, Byte, Mode)
  | try_once(Slot, Byte, Byte, Mode)
  | unlock(Slot, Byte, Byte)
  | pass(Slot, Slot, Byte, Byte)
  | cancel(Slot)
  | give_up(Slot, Closing)
  | lock_elsewhere(Byte, Byte, Mode)
  | unlock_elsewhere(Byte, Byte)

// Each slot has a task that makes its waits, and reports how they end.
shared port Errands = ErrandList { give, next, report, take_reports }

type ErrandList { given: Map<Int, Errand> = Map(), reports: Map<Int, Reason?> = Map() }
data Errand { request: LockRequest, cancel: Notify }

fn ErrandList.give(edit self, slot: Int, take errand: Errand) { @given[slot] = errand }
fn ErrandList.next(edit self, slot: Int) -> Errand? { @given.swap_remove(slot) }
fn ErrandList.report(edit self, slot: Int, take refusal: Reason?) { @reports[slot] = refusal }
fn ErrandList.take_reports(edit self) -> Map<Int, Reason?> { replace(edit @reports, Map()) }

fn run_errands(slot: Int, given: Notify) {
  while given.wait_for_item(() => Errands.next(slot)) is :ok(errand) {
    LockRequest { descriptor, range, mode } = errand.request
    Errands.report(
      slot,
      tasks.cancel_on_wake(errand.cancel, () => refusal_of(descriptor, range, mode)),
    )
  }
}

// A slot of none is the other process.
data LockedByte { slot: Slot?, byte: Int, mode: Mode }
data Want { slot: Slot, range: Range, mode: Mode }

// The first waits directly for the second.
type Pair = (Slot, Slot)

data Model<W: World> {
  world: W,
  given: Notify,
  slots: List<Descriptor>,
  cancels: List<Notify>,
  locked: List<LockedByte> = [],
  line: List<Want> = [],
  // How the waits that this step ends should end.
  endings: Map<Int, Reason?> = Map(),
}

fn between(a: Byte, b: Byte) -> Range { Range(min(a, b), max(a, b) + 1) }

fn Want.clashes(self, byte: Int, mode: Mode) -> Bool {
  @range.start <= byte < @range.end and (@mode, mode) != (:shared, :shared)
}

fn Want.conflicts(self, other: Want) -> Bool {
  List
    .filled_by(file_size, byte => byte)
    .any(byte => other.range.start <= byte < other.range.end and @clashes(byte, other.mode))
}

fn leads_to(pairs: [Pair], from: Slot, to: Slot) -> Bool {
  var reached = List<Slot>()
  for _ in 0..slot_count {
    for (waiter, awaited) in pairs {
      if waiter == from or reached.has(waiter) { reached.push_unique(awaited) }
    }
  }

  reached.has(to)
}

fn Model.in_the_way(self, want: Want) -> List<Slot?> {
  @locked
    .filter(lock => lock.slot != want.slot and want.clashes(lock.byte, lock.mode))
    .map(lock => lock.slot)
}

fn Model.waits_for_locks(self, line: [Want]) -> List<Pair> {
  line.flat_map(want => @in_the_way(want).filter_map(holder => (want.slot, try holder)))
}

fn Model.all_waits(self, line: [Want]) -> List<Pair> {
  var pairs = @waits_for_locks(line)
  for at, want in line {
    for earlier in line[..at] {
      if earlier.conflicts(want) and not leads_to(pairs, earlier.slot, want.slot) {
        pairs.push((want.slot, earlier.slot))
      }
    }
  }

  pairs
}

fn Model.is_waiting(self, slot: Slot) -> Bool { @line.any(want => want.slot == slot) }

fn Model.request(self, want: Want) -> LockRequest {
  LockRequest { descriptor: @slots[want.slot], range: want.range, mode: want.mode }
}

fn Model.set(edit self, slot: Slot?, range: Range, mode: Mode?) {
  @locked.retain(lock => lock.slot != slot or not range.start <= lock.byte < range.end)
  new_mode = mode else return
  for byte in range.start..range.end { @locked.push(LockedByte { slot, byte, mode: new_mode }) }
}

fn Model.end_wait(edit self, slot: Slot, take refusal: Reason?) {
  if @is_waiting(slot) { @endings[slot] = refusal }
  @line.retain(want => want.slot != slot)
}

fn Model.is_free(self, line: [Want], want: Want) -> Bool {
  @in_the_way(want).is_empty() and not @all_waits(line).any(pair => pair.0 == want.slot)
}

fn Model.serve(edit self) {
  while @line.find_where(want => @is_free(@line, want)) is some(at) {
    Want { slot, range, mode } = @line[at]
    @set(slot, range, mode)
    @end_wait(slot, none)
  }
}

fn Model.lock(edit self, want: Want) {
  var found: Reason? = none
  Locks.lock(@slots[want.slot], want.range, want.mode) catch error { found = error.reason }
  pairs = @all_waits(@line + [want])
  ahead = @line.filter(earlier => pairs.has((want.slot, earlier.slot)))
  if @is_waiting(want.slot) {
    expect found == :already_waiting
  } else if @in_the_way(want).any(holder => holder is not none) {
    expect found is some(:held_here(_))
  } else if not ahead.is_empty() {
    expect found == :waiters_ahead(ahead.map(earlier => @request(earlier)))
  } else if not @in_the_way(want).is_empty() {
    expect found == :held_elsewhere
  } else {
    expect found is none
    @set(want.slot, want.range, want.mode)
  }
}

fn Model.expect_circle(self, listed: [Descriptor], first: Slot, pairs: [Pair]) {
  circle = listed.map(member => Slot(@slots.find(member) else panic("it isn't open")))
  expect circle[0] == first and Set.of(circle).size == circle.size
  for at, slot in circle { expect pairs.has((slot, circle[(at + 1) % circle.size])) }
}

fn Model.wait(edit self, want: Want, tries_once: Bool) {
  (descriptor, line) = (copy @slots[want.slot], @line + [want])
  pairs = @waits_for_locks(line)
  if @is_waiting(want.slot) {
    expect refusal_of(descriptor, want.range, want.mode) == :already_waiting
  } else if leads_to(pairs, want.slot, want.slot) {
    limit = if tries_once { 0s } else { forever }
    some(:would_deadlock(listed)) = refusal_of(descriptor, want.range, want.mode, limit)
      else panic("it should have seen the deadlock")
    @expect_circle(listed, want.slot, pairs)
  } else if not tries_once {
    Errands.give(want.slot, Errand { request: @request(want), cancel: @cancels[want.slot] })
    @given.wake_all()
    @line = line
  } else if @is_free(line, want) {
    expect refusal_of(descriptor, want.range, want.mode, 0s) is none
    @set(want.slot, want.range, want.mode)
  } else {
    expect refusal_of(descriptor, want.range, want.mode, 0s) == :timed_out
  }
}

fn Model.pass(edit self, giver: Slot, receiver: Slot, range: Range) {
  var found: Reason? = none
  Locks.pass(@slots[giver], @slots[receiver], range) catch error { found = error.reason }
  before = copy @locked
  @set(giver, range, none)
  for lock in before.filter(lock => lock.slot == giver and range.start <= lock.byte < range.end) {
    @set(receiver, Range(lock.byte, lock.byte + 1), lock.mode)
  }

  pairs = @waits_for_locks(@line)
  if @line.any(want => leads_to(pairs, want.slot, want.slot)) {
    some(:would_deadlock(listed)) = found else panic("it should have seen the deadlock")
    @expect_circle(listed, receiver, pairs)
    @locked = before
  } else {
    expect found is none
  }
}

fn Model.give_up(edit self, slot: Slot, closing: Closing) {
  descriptor = copy @slots[slot]
  refused = @locked.any(lock => match closing {
    :close => lock.slot is not none
    :hand_back => lock.slot == slot
    :override => false
  })

  match closing {
    :close => Locks.close(descriptor) catch Error { reason: :would_drop_locks(_), .. } {}
    :hand_back => Locks.hand_back(descriptor) catch Error { reason: :would_drop_locks(_), .. } {}
    :override => {
      _ = recordlocks.close_dropping_locks(descriptor)
      @locked.retain(lock => lock.slot is none)
    }
  }

  if refused { return }
  @end_wait(slot, :closed)
  @slots[slot] = open(slot)
}

fn open(slot: Int) -> Descriptor {
  Locks.open(if slot % 2 == 0 { "inbox" } else { "alias" }, :write)
}

fn Model.take_step(edit self, step: Step) {
  match step {
    :lock(slot, a, b, mode) => @lock(Want { slot, range: between(a, b), mode })
    :wait(slot, a, b, mode) => @wait(Want { slot, range: between(a, b), mode }, tries_once: false)
    :try_once(slot, a, b, mode) =>
      @wait(Want { slot, range: between(a, b), mode }, tries_once: true)
    :unlock(slot, a, b) => {
      Locks.unlock(@slots[slot], between(a, b))
      @set(slot, between(a, b), none)
    }
    :pass(giver, receiver, a, b) => @pass(giver, receiver, between(a, b))
    :cancel(slot) => {
      @cancels[slot].wake_all()
      @end_wait(slot, :canceled)
    }
    :give_up(slot, closing) => @give_up(slot, closing)
    :lock_elsewhere(a, b, mode) => {
      if @world.lock_elsewhere("inbox", between(a, b), mode) { @set(none, between(a, b), mode) }
      _ = tasks.sleep(99ms)
    }
    :unlock_elsewhere(a, b) => {
      @world.unlock_elsewhere("inbox", between(a, b))
      @set(none, between(a, b), none)
      _ = tasks.sleep(99ms)
    }
  }

  // Only the other process's steps let any time pass.
  settle()
  @serve()
  @compare()
}

fn Model.compare(edit self) {
  expect Errands.take_reports() == replace(edit @endings, Map())
  expect Locks.line(@slots[0]) == @line.map(want => @request(want))
  expect Locks.descriptors(@slots[0]) == @slots.sorted_by(descriptor => descriptor.number)
  held = Locks.held(@slots[0])
  for byte in 0..file_size {
    here = @locked.filter(lock => lock.slot is not none and lock.byte == byte)
    entry = held.first_where(range => range.range.has(byte))
    expect entry?.mode == here.first()?.mode and @world.mode_at("inbox", byte) == entry?.mode
    expect Set.of(entry?.holders else []) == Set.of(here.filter_map(lock => @slots[try lock.slot]))
  }
}

// Whatever the rules say, every wait has to end if those that aren't waiting let go.
fn Model.drain(edit self) {
  @take_step(:unlock_elsewhere(0, file_size - 1))
  for _ in 0..slot_count {
    for slot in 0..slot_count {
      if not @is_waiting(slot) and @locked.any(lock => lock.slot == slot) {
        @take_step(:unlock(slot, 0, file_size - 1))
      }
    }
  }

  expect Locks.line(@slots[0]).is_empty()
}

fn follow<W: World>(take world: W, steps: [Step]) {
  use_exact_clock()
  world.add_file("inbox", "")
  world.add_hard_link("inbox", "alias")
  given = Notify.new()
  var model = Model {
    world,
    given,
    slots: List.filled_by(slot_count, slot => open(slot)),
    cancels: List.filled_by(slot_count, _ => Notify.new()),
  }

  tasks.cancel_when(
    () => {
      for step in steps { model.take_step(step) }
      model.drain()
    },
    () => tasks.each_index(slot_count, slot => run_errands(slot, given)),
  )
}

// Generated lists seldom have several descriptors that each hold a little and wait for more, which
// is when they go ahead of each other. So this walk leans that way.
fn long_walk(seed: Int) -> List<Step> {
  var rng = random.new(seed), steps = List<Step>()
  for _ in 0..120 {
    (slot, a, mode) = (rng.below(slot_count), rng.below(file_size), Mode.all[rng.below(2)])
    b = if rng.below(2) == 0 { a } else { rng.below(file_size) }
    steps.append(match rng.below(29) {
      0..=3 => [:lock(slot, a, a, mode)]
      4..=5 => [:lock(slot, a, b, mode)]
      6..=13 => [:wait(slot, a, b, mode)]
      14 => [:try_once(slot, a, b, mode)]
      15..=16 => [:unlock(slot, a, b)]
      17..=18 => [:unlock(slot, 0, file_size - 1), :lock(slot, slot, slot, mode)]
      19..=20 => [:cancel(slot)]
      21 => [:give_up(slot, Closing.all[rng.below(3)])]
      22 => [:lock_elsewhere(a, a, mode)]
      23..=25 => [:pass(slot, rng.below(slot_count), a, b)]
      26..=27 => [:pass(slot, rng.below(slot_count), 0, file_size - 1)]
      else => [:unlock_elsewhere(0, file_size - 1)]
    })
  }

  steps
}

test "the line agrees with the model on the fake" (steps: List<Step>) with recordlocks {
  follow(FakeWorld {}, steps)
}

test "the line agrees with the model on the fake, over a long walk" (seed: Int) with recordlocks {
  follow(FakeWorld {}, long_walk(seed))
}

test "the line agrees with the model on a disk, over a long walk" (seed: Int) {
  with Setup = on_disk() { follow(DiskWorld {}, long_walk(seed)) }
}
