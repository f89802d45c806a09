part of recordlocks

// Why a call failed, and the name of the file that it was about.
pub data Error { name: Text, reason: Reason }

pub type Reason =
  // The close or the hand-back was refused, since closing would have released these.
  | would_drop_locks(List<HeldRange>)
  // Other descriptors of this program hold these ranges, which are in the way.
  | held_here(List<HeldRange>)
  // Another process holds a lock that's in the way. It may be worth trying again.
  | held_elsewhere
  // A plain lock would have had to wait behind these requests, which are oldest first.
  | waiters_ahead(List<LockRequest>)
  // A task is waiting for a lock through this descriptor, so it can't ask for another.
  | already_waiting
  // A wait or a pass would have completed this circle, which starts with the descriptor that would
  // have waited or received. Each wants bytes that the next one's lock would be in the way of.
  | would_deadlock(List<Descriptor>)
  // A wait reached its limit.
  | timed_out
  // A wait's task was canceled, or passed its own deadline.
  | canceled
  // The descriptor was opened with `:read`, and this needs more.
  | read_only
  // The receiver of a pass isn't a descriptor of the giver's file.
  | different_file
  // The descriptor has been closed, or was opened by another table.
  | closed
  // Another `LockTable` is using the same `Files`, and wouldn't know of this one's locks.
  | second_table
  // The table opened its files on another `Files`. If that one has been dropped, so have the locks.
  | wrong_files
  | system(FsError)

Error is Shown {
  fn text(self) -> Text { "{@name}: {@reason.explanation()}" }
}

fn Reason.explanation(self) -> Text {
  match self {
    :would_drop_locks(held) => "closing it would drop locks: {listed(held)}"
    :held_here(held) => "locked by this program: {listed(held)}"
    :held_elsewhere => "locked by another process"
    :waiters_ahead(requests) => "others are waiting for it: {listed(requests)}"
    :already_waiting => "the descriptor is already waiting for a lock"
    :would_deadlock(circle) => "these would wait for each other: {listed(circle)}"
    :timed_out => "timed out waiting for a lock"
    :canceled => "the wait for a lock was canceled"
    :read_only => "it's only open for reading"
    :different_file => "it isn't the file that the locks would come from"
    :closed => "the descriptor is closed"
    :second_table => "another lock table is already in use"
    :wrong_files => "the lock table belongs to another Files"
    :system(error) => "{error}"
  }
}

fn listed<T: Shown>(items: [T]) -> Text { items.map(item => "{item}").join("; ") }

fn Descriptor.error(self, take reason: Reason) -> Error { Error { name: @name, reason } }
