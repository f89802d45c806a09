part of recordlocks

// The real files in one folder and below it.
//
// Stet's locks conflict with other programs' POSIX record locks, but each belongs to one handle and
// not to the process. So all of a file's locks are taken through one descriptor, its carrier. As a
// result, code that opens and closes the file without this package can't drop them.
pub shared type DiskFiles {
  folder: grants.Writable,
  handles: Map<Int, io.File> = Map(),
  carriers: Map<FileKey, Carrier> = Map(),
  // Carriers that were handed back, whose handles stay open while the file has locks. There are at
  // most two for a file: a reader, and the writer that took over from it.
  handed_back: Map<FileKey, List<Descriptor>> = Map(),
  // A handle reports its failed sync when it's closed, which is too late if that's been put off.
  sync_errors: Map<Int, FsError> = Map(),
  first: Origin? = none,
}

// A descriptor that only reads can't take an exclusive lock. So while it's the carrier, all the
// locks are shared, and a writer has to take them over first.
type Carrier {
  number: Int,
  can_write: Bool,
  // A writer that has begun to take over. If that failed, it may have copies of some of the locks,
  // so each unlock goes to it too, and it's the one that takes over later.
  heir: Int? = none,
}

pub fn DiskFiles.new(take folder: grants.Writable) -> DiskFiles { DiskFiles { folder } }

fn Carrier.of(descriptor: Descriptor) -> Carrier {
  Carrier { number: descriptor.number, can_write: descriptor.access is not :read }
}

fn handle_of(handles: Map<Int, io.File>, number: Int) -> read io.File {
  handles.get(number) else panic("a table only passes descriptors that are open")
}

fn set_lock(file: io.File, range: Range, lock: system.Lock) fails FsError {
  claim succeeds
    == (Disk.lock(file.handle, range.start, range.end - range.start, lock) returned :done)
  claim Disk.lock.calls.size == 1
  claim never uses files except [Disk.lock]

  if Disk.lock(file.handle, range.start, range.end - range.start, lock) is :failed(error) {
    fail error
  }
}

spec fn has_taken(file: io.File, spans: [Span]) -> Bool {
  every span in spans { set_lock(file, span.range, :shared) returned _ }
}

spec fn has_kept_its_locks(file: io.File) -> Bool {
  every set_lock(through, _, lock) returned _ { through.handle != file.handle or lock is :shared }
}

fn move_shared_locks(spans: [Span], from: io.File, to: io.File) fails FsError {
  claim never uses files except [set_lock]

  // The new handle takes each lock before the old one lets go, so no other process can get in
  // between.
  claim before set_lock(file, _, _) { file.handle == to.handle or has_taken(to, spans) }

  // Afterward one of them has all the locks, and hasn't been told to let go.
  claim if from.handle != to.handle {
    if succeeds {
      has_taken(to, spans) and has_kept_its_locks(to)
    } else {
      has_kept_its_locks(from)
    }
  }

  for span in spans { set_lock(to, span.range, :shared) }
  set_lock(from, whole_file, :unlock)
}

fn DiskFiles.take_lock(edit self, descriptor: Descriptor, range: Range, mode: Mode, held: [Span])
    fails FsError {
  edit carrier = @carriers.get_or_insert(descriptor.file, Carrier.of(descriptor))
  if mode is :exclusive and not carrier.can_write {
    heir = carrier.heir else descriptor.number
    carrier.heir = heir
    move_shared_locks(held, handle_of(@handles, carrier.number), handle_of(@handles, heir))
    carrier = Carrier { number: heir, can_write: true }
  }

  set_lock(
    handle_of(@handles, carrier.number),
    range,
    if mode is :shared { :shared } else { :exclusive },
  )
}

fn DiskFiles.release(self, key: FileKey, range: Range) fails FsError {
  carrier = @carriers.get(key) else return
  if carrier.heir is some(heir) { set_lock(handle_of(@handles, heir), range, :unlock) }
  set_lock(handle_of(@handles, carrier.number), range, :unlock)
}

// Stops relying on a descriptor that's about to be closed, which releases whatever its handle has.
fn DiskFiles.retire(edit self, descriptor: Descriptor) {
  edit carrier = @carriers.get(descriptor.file) else return
  if carrier.heir == descriptor.number { carrier.heir = none }
  if carrier.number != descriptor.number { return }
  if carrier.heir is some(heir) {
    carrier = Carrier { number: heir, can_write: true }
  } else {
    _ = @carriers.swap_remove(descriptor.file)
  }
}

fn DiskFiles.close_handle(edit self, number: Int) fails FsError {
  file = @handles.swap_remove(number) else panic("a table closes a descriptor only once")
  _ = @sync_errors.swap_remove(number)
  file.close() catch error { fail error.reason }
}

table open_mode(access: Access) -> system.OpenMode {
  :read   => :read
  :write  => :write
  :create => :open_or_create
}

pub DiskFiles is Files {
  fn first_origin(self) -> Origin? { @first }

  fn open(edit self, number: Int, name: Str, access: Access) -> Files.open uses files {
    claim never uses files except [grants.Writable.open, io.File.stat]
    claim if result is :ok(key, _) {
      last io.File.stat returned stat and key.device == stat.device and key.inode == stat.inode
    }

    file = @folder.open(name, open_mode(access), none) catch error { return :failed(error.reason) }
    stat = file.stat() catch error { return :failed(error.reason) }
    origin = Origin.disk(file.handle.id())
    @handles[number] = file
    if @first is none { @first = origin }
    :ok(FileKey { device: stat.device, inode: stat.inode }, origin)
  }

  fn lock(edit self, descriptor: Descriptor, range: Range, mode: Mode, held: [Span]) -> Files.lock
      uses files {
    claim never uses files except [set_lock]
    claim if result is :done {
      last set_lock(_, asked, lock) returned _
        and asked == range
        and lock == if mode is :shared { system.Lock.shared } else { :exclusive }
    }

    @take_lock(descriptor, range, mode, held) catch error {
      return if error is :busy { :busy } else { :failed(error) }
    }

    :done
  }

  fn unlock(self, descriptor: Descriptor, range: Range) -> Files.unlock uses files {
    claim never uses files except [set_lock]
    claim before set_lock(_, asked, lock) { asked == range and lock is :unlock }

    @release(descriptor.file, range) catch error { return :failed(error) }
    :done
  }

  fn close(edit self, descriptor: Descriptor) -> Files.close uses files {
    var outcome = Files.close.done
    @retire(descriptor)
    @release(descriptor.file, whole_file) catch error { outcome = :failed(error) }
    @close_handle(descriptor.number) catch error { return :failed(error) }
    outcome
  }

  // Only the carrier has to stay open. Any other handle has no locks, or just copies.
  fn hand_back(edit self, descriptor: Descriptor) -> Files.hand_back uses files {
    claim never uses files except [io.File.close]

    // Every file keeps its carrier, and that handle stays open.
    claim every key, carrier in old @carriers { @carriers.get(key)?.number == carrier.number }

    claim if (old @carriers).get(descriptor.file)?.number == descriptor.number {
      identical(@handles, old @handles) and @handed_back[descriptor.file].has(descriptor)
    } else {
      not @handles.has(descriptor.number) and identical(@handed_back, old @handed_back)
    }

    claim every other: Int {
      other == descriptor.number or @handles.has(other) == (old @handles).has(other)
    }

    if @carriers.get(descriptor.file)?.number == descriptor.number {
      @handed_back.get_or_insert(descriptor.file, []).push(descriptor)
      return if @sync_errors.get(descriptor.number) is some(error) { :failed(error) } else { :done }
    }

    @retire(descriptor)
    @close_handle(descriptor.number) catch error { return :failed(error) }
    :done
  }

  fn close_handed_back(edit self, file: FileKey) uses files {
    claim never uses files except [io.File.close]

    // It closes the handles that were handed back for this file, and no others.
    spec put_off = (old @handed_back).get(file) else []
    claim not @handed_back.has(file)
    claim every number: Int {
      @handles.has(number)
        == ((old @handles).has(number) and not any closed in put_off { closed.number == number })
    }

    descriptors = @handed_back.swap_remove(file) else return
    for at, descriptor in descriptors {
      // Just the handles before `at` have been closed.
      invariant every number: Int {
        @handles.has(number)
          == ((old @handles).has(number)
            and not any closed in put_off[..at] { closed.number == number })
      }

      @retire(descriptor)
      @close_handle(descriptor.number) catch _ {}
    }
  }

  // The calls on the contents can't lock, unlock, close or reopen a handle.
  fn size(self, descriptor: Descriptor) -> Files.size uses files.read {
    claim never uses files except [io.File.size]

    :ok(handle_of(@handles, descriptor.number).size() catch error { return :failed(error.reason) })
  }

  fn read(self, descriptor: Descriptor, range: Range) -> Files.read uses files.read {
    claim never uses files except [io.File.size, Disk.read_at]

    file = handle_of(@handles, descriptor.number)
    size = file.size() catch error { return :failed(error.reason) }
    var data = List.filled(max(min(range.end, size) - range.start, 0), u8(0))
    count = match Disk.read_at(file.handle, range.start, edit data) {
      :ok(count) => count
      :failed(error) => return :failed(error)
    }

    data.truncate(count)
    :ok(data)
  }

  fn write(self, descriptor: Descriptor, at: Offset, data: [u8]) -> Files.write uses files {
    claim never uses files except [Disk.write_at]

    handle_of(@handles, descriptor.number).write_at(at, data) catch error {
      return :failed(error.reason)
    }

    :done
  }

  fn resize(self, descriptor: Descriptor, size: Offset) -> Files.resize uses files {
    claim never uses files except [Disk.resize]

    handle_of(@handles, descriptor.number).resize(size) catch error { return :failed(error.reason) }
    :done
  }

  // `io.File.sync` waits, which a shared type's method can't do.
  fn sync(edit self, descriptor: Descriptor) -> Files.sync uses files {
    claim never uses files except [Disk.sync]
    claim identical(self, DiskFiles { ..old self, sync_errors: @sync_errors })

    :failed(error) =
      Disk.sync(handle_of(@handles, descriptor.number).handle, true) else return :done
    @sync_errors[descriptor.number] = error
    :failed(error)
  }
}
