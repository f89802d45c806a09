// The package's fake has to open and refuse the same names as DiskFiles.
import grants
import recordlocks { Access, DiskFiles, Error, FakeFiles, Files, LockTable, Locks }
import system { Disk, FakeDisk, Fs }
import unix { FileControl, FileInfo }

table Part | text: Str {
  file     | "inbox"
  folder   | "archive"
  unused   | "new"
  empty    | ""
  here     | "."
  above    | ".."
  nul      | "a\0b"
  unsaved  | ".inbox.0123456789abcdef.saving~"
}

type Parts = List<Part> where 1 <= it.size <= 3

fn outcome_of(name: Str, access: Access) -> Text {
  _ = Locks.open(name, access) catch error { return "{error}" }
  "ok"
}

test "the fake opens and refuses the same names as a disk" (opens: List<(Parts, Access)>)
    with Fs, Disk, FileInfo, FileControl = FakeDisk.new() {
  calls = opens.map(((parts, access)) => (parts.map(part => part.text).join("/"), access))
  on_fake = with Files = FakeFiles.new(), Locks = LockTable.new() {
    for name in ["inbox", "archive/inbox"] { Files.add_file(name) }
    calls.map(((name, access)) => outcome_of(name, access))
  }

  for name in ["inbox", "archive/inbox"] { Fs.files[name] = [] }
  with Files = DiskFiles.new(grants.writable(".")), Locks = LockTable.new() {
    expect calls.map(((name, access)) => outcome_of(name, access)) == on_fake
  }
}

fn limits_the_size_of_a_name() {
  expect Locks.open("x".repeat(255), :create) succeeds
  for name in ["x".repeat(256), "x/".repeat(2100) + "x"] {
    expect Locks.open(name, :create) fails Error { reason: :system(:invalid), .. }
  }
}

test "the fake and a disk both refuse a name that's too long"
    with Fs, Disk, FileInfo, FileControl = FakeDisk.new() {
  with Files = FakeFiles.new(), Locks = LockTable.new() { limits_the_size_of_a_name() }
  with Files = DiskFiles.new(grants.writable(".")), Locks = LockTable.new() {
    limits_the_size_of_a_name()
  }
}
