part of recordlocks

// The system beneath a `LockTable`. Its operations are internal, so that no importer can go around
// the table.
pub port Files {
  // A table numbers its descriptors from 1. So a number that has been seen before comes from a
  // second table, and is refused.
  //
  // The key has to come from the open file. A lookup of the name could find a newer one.
  internal open(number: Int, name: Str, access: Access) keeps
    -> ok(FileKey) | number_taken | failed(FsError)

  // The descriptor is closed even if this fails.
  internal close(descriptor: Descriptor) -> done | failed(FsError)
}
