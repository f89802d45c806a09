// Runs generated calls on the package and on a list of single locked bytes. After each call it
// compares the answer, the lock records, the contents, and the locks and descriptors that the
// system really has.
import random
import recordlocks { Access, Descriptor, Error, HeldRange, Locks, Mode, Range, Reason, whole_file }
import system { Disk, FakeDisk, Fs, FsError }
import unix { FileControl, FileInfo }
import ./helpers/disks { Countdown, Faults, FlakyDisk, Setup, on_disk }
import ./helpers/worlds { DiskWorld, FakeWorld, World }

with Fs, Disk, FileInfo, FileControl = FakeDisk.new(), Faults = Countdown {}

const file_size = 5

type Name = inbox | alias | other
type Slot = Int where 0 <= it < 4
type Byte = Int where 0 <= it < file_size
type CallCount = Int where 0 <= it < 5

// During the package's next call, the system lets some calls through and fails one. In an outage it
// fails the rest too.
data Fault { calls_before: CallCount, is_outage: Bool }

type Step =
  | lock(Slot, Byte, Byte, Mode)
  | unlock(Slot, Byte, Byte)
  | pass(Slot, Slot, Byte, Byte)
  | close(Slot)
  | hand_back(Slot)
  | force_close(Slot)
  | reopen(Slot, Name, Access)
  | write(Slot, Byte, u8)
  | resize(Slot, Byte)
  | sync(Slot)
  | read(Slot)
  | fail_next(Fault)
  // The rest are another process's.
  | lock_elsewhere(Name, Byte, Byte, Mode)
  | unlock_elsewhere(Name, Byte, Byte)
  | remove(Name)
  | replace(Name)
  | link(Name, Name)

data ModelDescriptor {
  real: Descriptor,
  file: Int,
  can_write: Bool,
  is_open: Bool = true,
  sync_error: FsError? = none,
}

// A slot of none is the other process.
data LockedByte { slot: Slot?, file: Int, byte: Int, mode: Mode }

// The most readers and writers that a file has had open at once.
data Peak { readers: Int = 0, writers: Int = 0 }

// A file is a position in `contents`.
data Model<W: World> {
  world: W,
  names: Map<Name, Int> = Map(),
  contents: List<List<u8>> = [],
  slots: List<ModelDescriptor> = [],
  locked: List<LockedByte> = [],
  fault: Fault? = none,
  // After a failed override, the system may keep these files' locks until their next close.
  lingering: Set<Int> = Set(),
  // Those that were handed back while their file had locks, which it has had ever since.
  handed_back: List<ModelDescriptor> = [],
  peaks: Map<Int, Peak> = Map(),
}

fn between(a: Byte, b: Byte) -> Range { Range(min(a, b), max(a, b) + 1) }

fn Model.ours_at(self, file: Int, byte: Int) -> List<LockedByte> {
  @locked.filter(lock => lock.slot is not none and lock.file == file and lock.byte == byte)
}

// Builds a file's record a byte at a time.
fn Model.held(self, file: Int) -> List<HeldRange> {
  var held = List<HeldRange>()
  for byte in 0..file_size {
    here = @ours_at(file, byte)
    mode = here.first()?.mode else continue
    holders = here.filter_map(lock => @slots[try lock.slot].real).sorted_by(holder => holder.number)
    if edit held.last() is some(last)
        and last.range.end == byte
        and last.mode == mode
        and last.holders == holders {
      last.range = Range(last.range.start, byte + 1)
    } else {
      held.push(HeldRange { range: Range(byte, byte + 1), mode, holders })
    }
  }

  held
}

fn Model.clashes(self, slot: Slot?, file: Int, range: Range, mode: Mode) -> List<LockedByte> {
  @locked.filter(
    lock => lock.file == file
      and lock.slot != slot
      and range.start <= lock.byte < range.end
      and (lock.mode, mode) != (:shared, :shared)
  )
}

fn Model.forget(edit self, slot: Slot?, file: Int, range: Range) {
  @locked.retain(
    lock => lock.slot != slot or lock.file != file or not range.start <= lock.byte < range.end
  )
}

fn Model.grant(edit self, slot: Slot?, file: Int, range: Range, mode: Mode) {
  @forget(slot, file, range)
  for byte in range.start..range.end { @locked.push(LockedByte { slot, file, byte, mode }) }
}

fn Model.add_file(edit self, name: Name) {
  @names[name] = @contents.size
  @contents.push([])
}

// Makes a call, and returns why it failed. That has to be the reason that's given, unless the
// system was made to fail. A refusal mustn't reach the system at all. If the call sets off a close
// that was put off, the failure may be that one's, and then nobody is told.
fn Model.call(
  edit self,
  name: Str,
  reason: Reason?,
  call: fn() fails Error,
  sets_off_close: Bool = false,
) -> Reason? {
  fault = @fault.take()
  if fault is some(next) { @world.fail_next(next.calls_before, next.is_outage) }
  var found: Reason? = none
  call() catch error {
    expect error.name == name
    found = error.reason
  }

  has_met_failure = fault is not none and not @world.cancel_failure()
  if has_met_failure and not (sets_off_close and found is none) {
    expect found == :system(:other) and reason is none | some(:held_elsewhere | :system(_))
  } else {
    expect found == reason
  }

  found
}

// A descriptor whose sync has failed gives that error whatever the system would have said, so a
// fault is saved for a later call.
fn Model.change(
  edit self,
  slot: Slot,
  reason: Reason?,
  call: fn() fails Error,
  sets_off_close: Bool = false,
) -> Reason? {
  ModelDescriptor { real, sync_error, .. } = copy @slots[slot]
  saved = if sync_error is none { none } else { @fault.take() }
  found = @call(real.name, reason, call, sets_off_close)
  @fault = saved
  found
}

fn Model.has_handed_back(self, file: Int) -> Bool { @handed_back.any(slot => slot.file == file) }

fn Model.open(edit self, name: Name, access: Access) -> ModelDescriptor? {
  var real: Descriptor? = none
  reason: Reason? = if @names.has(name) or access == :create { none } else { :system(:missing) }
  failure = @call(name.name, reason, () => { real = Locks.open(name.name, access) })
  if access == :create and not @names.has(name) {
    // A failed open may or may not have made the file.
    if failure is not none { @world.add_file(name.name, "") }
    @add_file(name)
  }

  ModelDescriptor { real: try real, file: @names[name], can_write: access != :read }
}

fn Model.lock(edit self, slot: Slot, range: Range, mode: Mode) {
  ModelDescriptor { real, file, can_write, is_open, .. } = copy @slots[slot]
  clashes = @clashes(slot, file, range, mode)
  in_the_way = @held(file).filter(
    held => clashes.any(
      lock => lock.slot is not none and held.range.start <= lock.byte < held.range.end
    )
  )
  reason: Reason? = if not is_open {
    :closed
  } else if mode == :exclusive and not can_write {
    :read_only
  } else if not in_the_way.is_empty() {
    :held_here(in_the_way)
  } else if not clashes.is_empty() {
    :held_elsewhere
  } else {
    none
  }

  if @call(real.name, reason, () => Locks.lock(real, range, mode)) is none {
    @grant(slot, file, range, mode)
  }
}

fn Model.unlock(edit self, slot: Slot, range: Range) {
  ModelDescriptor { real, file, is_open, .. } = copy @slots[slot]
  reason: Reason? = if is_open { none } else { :closed }
  frees_the_file =
    @held(file).all(held => held.holders == [real] and range.intersection(held.range) == held.range)
  sets_off_close = frees_the_file and @has_handed_back(file)
  match @call(real.name, reason, () => Locks.unlock(real, range), sets_off_close) {
    none => @forget(slot, file, range)
    some(:system(_)) => {
      // It stopped at some byte. Those before it are released, and the rest are still held.
      kept =
        Locks.held(real).first_where(held => held.holders.has(real) and held.range.overlaps(range))
      stop = kept?.range.start else panic("a failed unlock keeps a byte")
      if Range.checked(range.start, stop) is some(released) { @forget(slot, file, released) }
    }
    else => {}
  }
}

fn Model.pass(edit self, from: Slot, to: Slot, range: Range) {
  (giver, receiver) = (copy @slots[from], copy @slots[to])
  moving = @locked.filter(lock => lock.slot == from and range.start <= lock.byte < range.end)
  reason: Reason? = if not giver.is_open or not receiver.is_open {
    :closed
  } else if giver.file != receiver.file {
    :different_file
  } else if not receiver.can_write and moving.any(lock => lock.mode == :exclusive) {
    :read_only
  } else {
    none
  }

  name = if giver.is_open { receiver.real.name } else { giver.real.name }
  if @call(name, reason, () => Locks.pass(giver.real, receiver.real, range)) is none {
    @forget(from, giver.file, range)
    for lock in moving {
      @grant(to, giver.file, Range(lock.byte, lock.byte + 1), lock.mode)
    }
  }
}

fn Model.close(edit self, slot: Slot, is_forced: Bool) {
  ModelDescriptor { real, file, is_open, sync_error, .. } = copy @slots[slot]
  held = @held(file)
  is_refused = not is_forced and not held.is_empty()
  reason: Reason? = if not is_open {
    :closed
  } else if is_refused {
    :would_drop_locks(held)
  } else {
    sync_error.map(error => Reason.system(error))
  }

  failure = @change(
    slot,
    reason,
    () => {
      if is_forced {
        lost = recordlocks.close_dropping_locks(real)
        expect lost == held
      } else {
        Locks.close(real)
      }
    },
    sets_off_close: is_open and is_forced and @has_handed_back(file),
  )

  if is_open and not is_refused {
    @locked.retain(lock => lock.slot is none or lock.file != file)
    @slots[slot].is_open = false
    if failure is none or sync_error is not none {
      _ = @lingering.swap_remove(file)
    } else if not held.is_empty() {
      @lingering.add(file)
    }
  }
}

fn Model.hand_back(edit self, slot: Slot) {
  ModelDescriptor { real, file, is_open, sync_error, .. } = copy @slots[slot]
  held = @held(file)
  is_refused = @locked.any(lock => lock.slot == slot)
  reason: Reason? = if not is_open {
    :closed
  } else if is_refused {
    :would_drop_locks(held)
  } else {
    sync_error.map(error => Reason.system(error))
  }

  failure = @change(slot, reason, () => Locks.hand_back(real))
  if not is_open or is_refused { return }
  @slots[slot].is_open = false
  if not held.is_empty() {
    @handed_back.push(@slots[slot])
  } else if failure is none or sync_error is not none {
    _ = @lingering.swap_remove(file)
  }
}

// Why a write or a resize has to fail.
fn ModelDescriptor.refusal(self) -> Reason? {
  if not @is_open { return :closed }
  if not @can_write { :read_only } else { :system(try @sync_error) }
}

fn Model.write(edit self, slot: Slot, at: Byte, value: u8) {
  writer = copy @slots[slot]
  if @change(slot, writer.refusal(), () => Locks.write(writer.real, at, [value])) is none {
    @contents[writer.file].grow_to(at + 1, 0)
    @contents[writer.file][at] = value
  }
}

fn Model.resize(edit self, slot: Slot, size: Byte) {
  writer = copy @slots[slot]
  if @change(slot, writer.refusal(), () => Locks.resize(writer.real, size)) is none {
    @contents[writer.file] = List.filled_by(size, at => @contents[writer.file].get(at) else 0)
  }
}

fn Model.sync(edit self, slot: Slot) {
  ModelDescriptor { real, file, can_write, is_open, sync_error } = copy @slots[slot]
  is_lost = can_write and not @names.values().has(file)
  error: FsError? = sync_error else if is_lost { :missing } else { none }
  reason: Reason? = if is_open { error.map(cause => Reason.system(cause)) } else { :closed }
  if @change(slot, reason, () => Locks.sync(real)) is some(:system(cause)) {
    @slots[slot].sync_error = cause
  }
}

fn Model.read(edit self, slot: Slot) {
  ModelDescriptor { real, is_open, .. } = copy @slots[slot]
  reason: Reason? = if is_open { none } else { :closed }
  _ = @call(real.name, reason, () => { _ = Locks.read(real, whole_file) })
}

fn Model.remove(edit self, name: Name) {
  if @names.swap_remove(name) is not none { @world.remove(name.name) }
}

fn Model.take_step(edit self, step: Step) {
  match step {
    :lock(slot, a, b, mode) => @lock(slot, between(a, b), mode)
    :unlock(slot, a, b) => @unlock(slot, between(a, b))
    :pass(from, to, a, b) => @pass(from, to, between(a, b))
    :close(slot) => @close(slot, is_forced: false)
    :hand_back(slot) => @hand_back(slot)
    :force_close(slot) => @close(slot, is_forced: true)
    :reopen(slot, name, access) => if not @slots[slot].is_open {
      @slots[slot] = @open(name, access) else return
    }
    :write(slot, at, value) => @write(slot, at, value)
    :resize(slot, size) => @resize(slot, size)
    :sync(slot) => @sync(slot)
    :read(slot) => @read(slot)
    :fail_next(fault) => @fault = fault
    :lock_elsewhere(name, a, b, mode) => {
      file = @names.get(name) else return
      if @lingering.has(file) { return }
      is_free = @clashes(none, file, between(a, b), mode).is_empty()
      expect @world.lock_elsewhere(name.name, between(a, b), mode) == is_free
      if is_free { @grant(none, file, between(a, b), mode) }
    }
    :unlock_elsewhere(name, a, b) => {
      file = @names.get(name) else return
      @world.unlock_elsewhere(name.name, between(a, b))
      @forget(none, file, between(a, b))
    }
    :remove(name) => @remove(name)
    :replace(name) => {
      @remove(name)
      @world.add_file(name.name, "")
      @add_file(name)
    }
    :link(existing, name) => if existing != name {
      file = @names.get(existing) else return
      @remove(name)
      @world.add_hard_link(existing.name, name.name)
      @names[name] = file
    }
  }
}

// Nothing that was handed back outlasts its file's locks, and meanwhile nothing piles up.
fn Model.compare_open_count(edit self) {
  still_open = @slots.filter(slot => slot.is_open)
  for file, slots in still_open.group_by(slot => slot.file) {
    edit peak = @peaks.get_or_insert(file, Peak {})
    peak.readers = max(peak.readers, slots.count(slot => not slot.can_write))
    peak.writers = max(peak.writers, slots.count(slot => slot.can_write))
  }

  @handed_back = @handed_back.filter(slot => not @held(slot.file).is_empty())
  var most_left_over = 0
  for file, slots in @handed_back.group_by(slot => slot.file) {
    failed_syncs = slots.count(slot => slot.sync_error is not none)
    most_left_over += min(slots.size, @peaks[file].readers + @peaks[file].writers + failed_syncs)
  }

  expect 0 <= @world.open_count() - still_open.size <= most_left_over
}

fn Model.compare(edit self) {
  @compare_open_count()
  still_open = @slots.filter(slot => slot.is_open).sorted_by(slot => slot.real.number)
  for slot in still_open {
    expect Locks.held(slot.real) == @held(slot.file)
    expect Locks.descriptors(slot.real)
      == still_open.filter(other => other.file == slot.file).map(other => other.real)
    expect Locks.read(slot.real, whole_file) == @contents[slot.file]
    expect Locks.size(slot.real) == @contents[slot.file].size
  }

  for name, file in @names {
    for byte in 0..file_size {
      mode = @ours_at(file, byte).first()?.mode
      if mode is none and @lingering.has(file) { continue }
      expect @world.mode_at(name.name, byte) == mode
    }
  }
}

fn follow<W: World>(take world: W, steps: [Step]) {
  var model = Model { world }
  for step in [Step.replace(:inbox), :link(:inbox, :alias), :replace(:other)] {
    model.take_step(step)
  }

  for (name, access) in [
    (Name.inbox, Access.write),
    (:alias, :write),
    (:alias, :read),
    (:other, :write),
  ] {
    model.slots.push(model.open(name, access) else panic("the file was just made"))
  }

  model.compare()
  for step in steps {
    model.take_step(step)
    model.compare()
  }
}

test "the package agrees with the model on its fake" (steps: List<Step>) with recordlocks {
  follow(FakeWorld {}, steps)
}

test "the package agrees with the model on a disk" (steps: List<Step>) {
  with Disk = FlakyDisk {}, Setup = on_disk() { follow(DiskWorld {}, steps) }
}

// Generated lists are short and spread evenly over the steps. They seldom have a reader hold
// several ranges when a writer takes over, or a failure in the middle of that, so this walk leans
// that way.
fn long_walk(seed: Int) -> List<Step> {
  var rng = random.new(seed), steps = List<Step>()
  for _ in 0..175 {
    (slot, name, access) = (rng.below(4), Name.all[rng.below(3)], Access.all[rng.below(3)])
    a = rng.below(file_size)
    b = if rng.below(2) == 0 { a } else { rng.below(file_size) }
    if rng.below(4) == 0 { steps.push(:fail_next(random_fault(edit rng, 5))) }
    steps.append(match rng.below(37) {
      0..=3 => [:lock(slot, a, b, :shared)]
      4..=7 => [:lock(slot, a, b, :exclusive)]
      8..=10 => [:unlock(slot, a, b)]
      11 => [:unlock(slot, 0, file_size - 1)]
      12 => [:close(slot), :reopen(slot, name, access)]
      13 => [:force_close(slot), :reopen(slot, name, access)]
      14..=16 => [:reopen(slot, name, access)]
      17 => [:write(slot, a, 'x'), :sync(slot)]
      18 => [:resize(slot, a), :read(slot)]
      19 => [:lock_elsewhere(name, a, b, Mode.all[rng.below(2)])]
      20 => [:unlock_elsewhere(name, 0, file_size - 1)]
      21 => [:remove(name)]
      22 => [:replace(:inbox), :link(:inbox, :alias)]
      23..=26 => [:hand_back(slot), :reopen(slot, name, access)]
      27..=28 => [:unlock(slot, 0, file_size - 1), :hand_back(slot), :reopen(slot, name, access)]
      29..=31 => [:pass(slot, rng.below(4), a, b)]
      32..=33 => [
        :pass(slot, rng.below(4), 0, file_size - 1),
        :hand_back(slot),
        :reopen(slot, name, access),
      ]
      else => writer_after_reader(
        a,
        unlock_fault: random_fault(edit rng, 2),
        lock_fault: random_fault(edit rng, 5),
      ) + if rng.below(2) == 0 { leave_in_turn(edit rng) } else { [] }
    })
  }

  steps
}

fn random_fault(edit rng: random.Rng, call_count: Int) -> Fault {
  Fault { calls_before: rng.below(call_count), is_outage: rng.below(2) == 0 }
}

// Closes everything, so that the reader is the first to lock the file.
fn writer_after_reader(byte: Byte, unlock_fault: Fault, lock_fault: Fault) -> List<Step> {
  [0, 1, 2, 3].map(slot => Step.force_close(slot)) + [
    :reopen(0, :inbox, :create),
    :reopen(1, :inbox, :write),
    :reopen(2, :inbox, :read),
    :lock(2, 0, 0, :shared),
    :lock(1, 2, 3, :shared),
    :fail_next(unlock_fault),
    :unlock(1, byte, byte),
    :fail_next(lock_fault),
    :lock(0, byte, byte, :exclusive),
  ]
}

// Has three descriptors unlock and be handed back in any order, so that each part of a takeover
// gets to be the one that's left.
fn leave_in_turn(edit rng: random.Rng) -> List<Step> {
  var slots: List<Slot> = [0, 1, 2], steps = List<Step>()
  rng.shuffle(edit slots)
  for slot in slots {
    for step in [Step.lock(slot, 4, 4, :exclusive), :unlock(slot, 0, 4), :hand_back(slot)] {
      if rng.below(4) == 0 { steps.push(:fail_next(random_fault(edit rng, 3))) }
      steps.push(step)
    }
  }

  steps
}

test "the package agrees with the model on its fake, over a long walk" (seed: Int)
    with recordlocks {
  follow(FakeWorld {}, long_walk(seed))
}

test "the package agrees with the model on a disk, over a long walk" (seed: Int) {
  with Disk = FlakyDisk {}, Setup = on_disk() { follow(DiskWorld {}, long_walk(seed)) }
}
