part of recordlocks

// The system beneath a `LockTable`. Its operations are internal, so that no importer can go around
// the table.
//
// It has the rules of POSIX record locks. A lock belongs to the process, so it makes no difference
// which of a file's descriptors is passed, and only another process's lock can be in the way.
pub port Files {
  // The origin of the first file that was opened here, which tells one `Files` from another.
  internal first_origin() readonly -> Origin?

  // The key has to come from the open file. A lookup of the name could find a newer one.
  internal open(number: Int, name: Str, access: Access) keeps
    -> ok(FileKey, Origin) | failed(FsError)

  // Replaces whatever lock the process has on these bytes. Unless it's `done`, nothing changes.
  // `held` is what the process has on the file so far.
  internal lock(
    descriptor: Descriptor,
    range: Range,
    mode: Mode,
    held: [Span],
  ) -> done | busy | failed(FsError)

  // Releases these bytes for the whole process. Unless it's `done`, nothing changes.
  internal unlock(descriptor: Descriptor, range: Range) -> done | failed(FsError)

  // Releases every lock that the process has on the file. The descriptor is closed even if this
  // fails.
  internal close(descriptor: Descriptor) -> done | failed(FsError)

  // Gives up a descriptor and releases no lock, even if this fails. If the system can't close it
  // without releasing one, it stays open until `close_handed_back`. A failed sync is reported
  // either way.
  internal hand_back(descriptor: Descriptor) -> done | failed(FsError)

  // Closes whatever `hand_back` has left open for a file, which may release any lock on it. There's
  // nobody to tell of a failure.
  internal close_handed_back(file: FileKey)

  internal size(descriptor: Descriptor) readonly -> ok(Int) | failed(FsError)
  internal read(descriptor: Descriptor, range: Range) readonly -> ok(List<u8>) | failed(FsError)
  internal write(descriptor: Descriptor, at: Offset, data: [u8]) keeps -> done | failed(FsError)
  internal resize(descriptor: Descriptor, size: Offset) keeps -> done | failed(FsError)
  internal sync(descriptor: Descriptor) keeps -> done | failed(FsError)
}
