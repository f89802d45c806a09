part of recordlocks

// Why a call failed, and the name of the file that it was about.
pub data Error { name: Text, reason: Reason }

pub type Reason =
  // The descriptor has been closed.
  | closed
  // Another `LockTable` is using the same `Files`, and wouldn't know of this one's locks.
  | second_table
  | system(FsError)

Error is Shown {
  fn text(self) -> Text { "{@name}: {@reason.explanation()}" }
}

fn Reason.explanation(self) -> Text {
  match self {
    :closed => "the descriptor is closed"
    :second_table => "another lock table is already in use"
    :system(error) => "{error}"
  }
}

fn Descriptor.error(self, take reason: Reason) -> Error { Error { name: @name, reason } }
