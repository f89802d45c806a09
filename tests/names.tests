// The package's fake has to open and refuse the same names as DiskFiles.
import recordlocks { Access, Error, Locks }
import system { Disk, FakeDisk, Fs }
import unix { FileControl, FileInfo }
import ./helpers/disks { Setup, on_disk }
import ./helpers/worlds { DiskWorld, FakeWorld, World }

with recordlocks
with Fs, Disk, FileInfo, FileControl = FakeDisk.new()

table Part | text: Str {
  file     | "inbox"
  folder   | "archive"
  unused   | "new"
  empty    | ""
  here     | "."
  above    | ".."
  nul      | "a\0b"
  unsaved  | ".inbox.0123456789abcdef.saving~"
}

type Parts = List<Part> where 1 <= it.size <= 3

fn outcome_of(name: Str, access: Access) -> Text {
  _ = Locks.open(name, access) catch error { return "{error}" }
  "ok"
}

fn outcomes_of<W: World>(world: W, opens: [(Parts, Access)]) -> List<Text> {
  for name in ["inbox", "archive/inbox"] { world.add_file(name, "") }
  opens.map(((parts, access)) => outcome_of(parts.map(part => part.text).join("/"), access))
}

test "the fake opens and refuses the same names as a disk" (opens: List<(Parts, Access)>) {
  on_fake = outcomes_of(FakeWorld {}, opens)
  with Setup = on_disk() { expect outcomes_of(DiskWorld {}, opens) == on_fake }
}

fn limits_the_size_of_a_name() {
  expect Locks.open("x".repeat(255), :create) succeeds
  for name in ["x".repeat(256), "x/".repeat(2100) + "x"] {
    expect Locks.open(name, :create) fails Error { reason: :system(:invalid), .. }
  }
}

test "the fake and a disk both refuse a name that's too long" {
  limits_the_size_of_a_name()
  with Setup = on_disk() { limits_the_size_of_a_name() }
}
