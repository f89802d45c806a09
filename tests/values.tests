// The values that the package gives its callers.
import recordlocks { Error, Locks, Reason }

fn message(take reason: Reason) -> Text { "{Error { name: "inbox", reason }}" }

test message {
  :already_waiting => "inbox: the descriptor is already waiting for a lock"
  :canceled        => "inbox: the wait for a lock was canceled"
  :second_table    => "inbox: another lock table is already in use"
  :wrong_files     => "inbox: the lock table belongs to another Files"
}

test "a descriptor can be a key" with recordlocks {
  inbox = Locks.open("inbox", :create)
  expect Set.of([inbox, Locks.open("inbox", :create), inbox]).size == 2
}
