// A file system in memory, with hard links, for the tests of programs that import this package. A
// test that says `with recordlocks` gets an empty one, and reaches its methods through `Files`.
//
// Its locks are as treacherous as POSIX's: they belong to the process, and any close of a file
// releases them all. So a descriptor that's handed back stays open while its file has locks, and a
// later open takes it over. One other process can be made to hold locks too.

with Files = replaceable(FakeFiles.new()), Locks = replaceable(LockTable.new())

pub shared type FakeFiles {
  // Every byte takes memory here, so making a file larger than this fails with `:too_large`.
  pub max_file_size: Size = 1 << 30,
  names: Map<Text, FileKey> = Map.of_pairs([(".", top_folder)]),
  inodes: Map<FileKey, FakeInode> =
    Map.of_pairs([(top_folder, FakeInode { is_folder: true, name_count: 1 })]),
  devices: Map<Int, FakeDevice> = Map(),
  opened: Map<Int, FileKey> = Map(),
  handed_back: Map<FileKey, HandedBack> = Map(),
  // As on a disk, a descriptor whose sync has failed repeats that error for each later write,
  // resize and sync, and for its close.
  sync_errors: Map<Int, FsError> = Map(),
  has_opened: Bool = false,
  origin: Origin,
  fault: Fault? = none,
}

const top_folder = FileKey { device: 1, inode: 0 }

// Linux's limits, in bytes, on a whole name and on each part between its slashes.
const max_name_size = 4095
const max_part_size = 255

type FakeInode {
  contents: List<u8> = [],
  is_folder: Bool = false,
  name_count: Int = 0,
  descriptor_count: Int = 0,
  ours: List<FakeLock> = [],
  theirs: List<FakeLock> = [],
}

// Each device numbers its own inodes, and reuses the number of a file that has no name or
// descriptor left, as real ones do.
type FakeDevice { last_inode: Int = 0, free_inodes: Heap<Int> = Heap() }

fn FakeDevice.next_inode(edit self) -> Int {
  if @free_inodes.pop((a, b) => a < b) is some(inode) { return inode }
  @last_inode += 1
  @last_inode
}

// The numbers of a file's descriptors whose close has been put off.
type HandedBack { readers: List<Int> = [], writers: List<Int> = [], failed_syncs: List<Int> = [] }

// Those that are as good as a new descriptor with this access.
fn HandedBack.spares(self, access: Access) -> edit List<Int> {
  if access is :read { @readers } else { @writers }
}

data FakeLock { range: Range, mode: Mode }

data Fault { calls_before: Size, error: FsError }

// Nobody waits on this key. It's unique, and needs no grant that an importer hasn't already given.
pub fn FakeFiles.new() -> FakeFiles { FakeFiles { origin: :fake(Notify.new()) } }

// Makes a new file, which takes the name from any other, and the folders above it.
pub fn FakeFiles.add_file(edit self, name: Str, contents: [u8] = [], device: Int = 1) {
  @add_folders_above(name)
  @add_inode(name, FakeInode { contents: copy contents }, device)
}

// Makes a folder and those above it, unless they exist. `Locks.open` never makes one.
pub fn FakeFiles.add_folder(edit self, name: Str) { @add_folders_above("{name}/") }

// Gives the file `existing` another name.
pub fn FakeFiles.add_hard_link(edit self, existing: Str, name: Str) {
  @add_folders_above(name)
  @set_name(name, @key_of(existing))
}

// Removes one name. The file's other names and its descriptors go on working, but once it has no
// name, a writer's sync fails with `:missing`.
pub fn FakeFiles.remove(edit self, name: Str) {
  key = @names.swap_remove(name) else panic("the fake has no file of that name")
  @inodes[key].name_count -= 1
  @free_if_unused(key)
}

pub fn FakeFiles.contents(self, name: Str) -> List<u8> { @inodes[@key_of(name)].contents }

// Has the other process try for a lock, and returns whether it got it.
pub fn FakeFiles.lock_elsewhere(edit self, name: Str, range: Range, mode: Mode) -> Bool {
  edit inode = @inodes[@key_of(name)]
  fake_lock(edit inode.theirs, inode.ours, FakeLock { range, mode })
}

pub fn FakeFiles.unlock_elsewhere(edit self, name: Str, range: Range) {
  fake_unlock(edit @inodes[@key_of(name)].theirs, range)
}

// The lock that the system has on a byte for this process, whatever the table believes.
pub fn FakeFiles.mode_at(self, name: Str, byte: Int) -> Mode? {
  @inodes[@key_of(name)].ours.first_where(lock => lock.range.has(byte))?.mode
}

// How many descriptors are open, on all files. That includes any whose close has been put off.
pub fn FakeFiles.open_count(self) -> Int { @opened.size }

// Lets `calls_before` more system calls through, and fails the next one.
pub fn FakeFiles.fail_next(edit self, error: FsError, calls_before: Size = 0) {
  @fault = Fault { calls_before, error }
}

// Takes back a `fail_next`, and returns whether its failure was still to come.
pub fn FakeFiles.cancel_failure(edit self) -> Bool { @fault.take() is not none }

fn FakeFiles.key_of(self, name: Str) -> FileKey {
  @names.get(name) else panic("the fake has no file of that name")
}

fn FakeFiles.add_inode(edit self, name: Str, take inode: FakeInode, device: Int) {
  key = FileKey { device, inode: @devices.get_or_insert(device, FakeDevice {}).next_inode() }
  @inodes[key] = inode
  @set_name(name, key)
}

// The count goes up first, since the name may already be this file's only one.
fn FakeFiles.set_name(edit self, name: Str, key: FileKey) {
  @inodes[key].name_count += 1
  if @names.has(name) { @remove(name) }
  @names[name] = key
}

fn FakeFiles.free_if_unused(edit self, key: FileKey) {
  if @inodes[key].name_count == 0 and @inodes[key].descriptor_count == 0 {
    _ = @inodes.swap_remove(key)
    @devices.get_or_insert(key.device, FakeDevice {}).free_inodes.push(key.inode, (a, b) => a < b)
  }
}

fn FakeFiles.close_opened(edit self, number: Int) {
  key = @opened.swap_remove(number) else panic("a descriptor is closed only once")
  @inodes[key].ours.clear()
  @inodes[key].descriptor_count -= 1
  @free_if_unused(key)
}

fn FakeFiles.add_folders_above(edit self, name: Str) {
  for at, byte in name.bytes {
    if byte == '/' and not @names.has(name[..at]) {
      @add_inode(name[..at], FakeInode { is_folder: true }, top_folder.device)
    }
  }
}

// Why a disk would refuse to open this name, if it would.
fn FakeFiles.refusal_of(self, name: Str, access: Access) -> FsError? {
  if name == "." and access is :read { return none }
  if name.size > max_name_size or not name.split('/').all(is_valid_part) { return :invalid }

  var end = 0
  for part in name.split('/') {
    end += part.size
    is_last = end == name.size
    if part.size > max_part_size { return :invalid }
    key = @names.get(name[..end]) else {
      return if is_last and access is :create { none } else { :missing }
    }

    is_folder = @inodes[key].is_folder
    if not is_last and not is_folder { return :not_folder }
    if is_last and is_folder and access is not :read { return :is_folder }
    end += 1
  }

  none
}

fn is_valid_part(part: Str) -> Bool {
  part is not "" | "." | ".." and not part.has(0) and not is_unfinished_save(part)
}

// A grant refuses the hidden file that a save writes, such as .inbox.08f74e07b5925515.saving~.
fn is_unfinished_save(part: Str) -> Bool {
  part.split('.').list() is ["", _, .., tag, "saving~"]
    and tag.size == 16
    and tag.bytes.all(digit => digit.to_digit(16) is not none)
}

fn FakeFiles.next_fault(edit self) -> FsError? {
  Fault { calls_before, error } = try @fault.take()
  if calls_before == 0 { return error }
  @fault = Fault { calls_before: calls_before - 1, error }
  none
}

fn FakeFiles.change_error(edit self, descriptor: Descriptor) -> FsError? {
  fault = @next_fault()
  if @sync_errors.get(descriptor.number) is some(error) { error } else { fault }
}

fn fake_lock(edit own: List<FakeLock>, others: [FakeLock], wanted: FakeLock) -> Bool {
  is_busy = others.any(
    lock => lock.range.overlaps(wanted.range) and (lock.mode, wanted.mode) != (:shared, :shared)
  )
  if is_busy { return false }
  fake_unlock(edit own, wanted.range)
  own.push(wanted)
  true
}

fn fake_unlock(edit own: List<FakeLock>, range: Range) {
  for lock in replace(edit own, []) {
    before = Range.checked(lock.range.start, min(lock.range.end, range.start))
    after = Range.checked(max(lock.range.start, range.end), lock.range.end)
    for part in [before, after] {
      if part is some(left) { own.push(FakeLock { range: left, mode: lock.mode }) }
    }
  }
}

pub FakeFiles is Files {
  fn first_origin(self) -> Origin? {
    if @has_opened { @origin } else { none }
  }

  fn open(edit self, number: Int, name: Str, access: Access) -> Files.open {
    if @next_fault() is some(error) { return :failed(error) }
    if @refusal_of(name, access) is some(error) { return :failed(error) }
    if not @names.has(name) { @add_file(name) }
    key = @key_of(name)
    if edit @handed_back.get(key) is some(handed_back)
        and handed_back.spares(access).pop() is some(spare) {
      _ = @opened.swap_remove(spare)
    } else {
      @inodes[key].descriptor_count += 1
    }

    @opened[number] = key
    @has_opened = true
    :ok(key, @origin)
  }

  fn lock(
    edit self,
    descriptor: Descriptor,
    range: Range,
    mode: Mode,
    _held: [Span],
  ) -> Files.lock {
    if @next_fault() is some(error) { return :failed(error) }
    edit inode = @inodes[descriptor.file]
    if fake_lock(edit inode.ours, inode.theirs, FakeLock { range, mode }) { :done } else { :busy }
  }

  fn unlock(edit self, descriptor: Descriptor, range: Range) -> Files.unlock {
    if @next_fault() is some(error) { return :failed(error) }
    fake_unlock(edit @inodes[descriptor.file].ours, range)
    :done
  }

  fn close(edit self, descriptor: Descriptor) -> Files.close {
    if not @opened.has(descriptor.number) { return :failed(:closed) }
    @close_opened(descriptor.number)
    if @change_error(descriptor) is some(error) { :failed(error) } else { :done }
  }

  fn hand_back(edit self, descriptor: Descriptor) -> Files.hand_back {
    edit handed_back = @handed_back.get_or_insert(descriptor.file, HandedBack {})
    if @sync_errors.get(descriptor.number) is some(error) {
      handed_back.failed_syncs.push(descriptor.number)
      return :failed(error)
    }

    handed_back.spares(descriptor.access).push(descriptor.number)
    :done
  }

  fn close_handed_back(edit self, file: FileKey) {
    HandedBack { readers, writers, failed_syncs } = @handed_back.swap_remove(file) else return
    for number in readers + writers + failed_syncs {
      @close_opened(number)
      _ = @next_fault()
    }
  }

  fn size(edit self, descriptor: Descriptor) -> Files.size {
    if @next_fault() is some(error) { return :failed(error) }
    :ok(@inodes[descriptor.file].contents.size)
  }

  fn read(edit self, descriptor: Descriptor, range: Range) -> Files.read {
    if @next_fault() is some(error) { return :failed(error) }
    if @inodes[descriptor.file].is_folder { return :failed(:is_folder) }
    contents = @inodes[descriptor.file].contents
    :ok(copy contents[min(range.start, contents.size)..min(range.end, contents.size)])
  }

  fn write(edit self, descriptor: Descriptor, at: Offset, data: [u8]) -> Files.write {
    if @change_error(descriptor) is some(error) { return :failed(error) }
    if data.is_empty() { return :done }
    if at + data.size > @max_file_size { return :failed(:too_large) }
    edit contents = @inodes[descriptor.file].contents
    contents.grow_to(at + data.size, 0)
    for index, byte in data { contents[at + index] = byte }
    :done
  }

  fn resize(edit self, descriptor: Descriptor, size: Offset) -> Files.resize {
    if @change_error(descriptor) is some(error) { return :failed(error) }
    if size > @max_file_size { return :failed(:too_large) }
    edit contents = @inodes[descriptor.file].contents
    contents.truncate(size)
    contents.grow_to(size, 0)
    :done
  }

  fn sync(edit self, descriptor: Descriptor) -> Files.sync {
    is_lost = descriptor.access is not :read and @inodes[descriptor.file].name_count == 0
    error = @change_error(descriptor) else if is_lost { FsError.missing } else { return :done }
    @sync_errors[descriptor.number] = error
    :failed(error)
  }
}
