// The fake has to cope with as many files as an importer's test may want.
import recordlocks { Files, Locks }

with recordlocks

test "the fake makes 5,000 mailboxes quickly" {
  for user in 0..5_000 { _ = Locks.open("box{user}", :create) }
  expect Files.open_count() == 5_000
}
