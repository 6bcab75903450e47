// The file that the server is moving, and which way it's going.
import ./inbox { Inbox }
import ./keeper { Keeper }
import ./lane { Direction }

pub type Cargo = outgoing(file: List<u8>) | incoming(Inbox, Keeper)

pub fn Cargo.size(self) -> Size {
  match self {
    :outgoing(file) => file.size
    :incoming(inbox, _) => inbox.expected.size
  }
}

pub fn Cargo.direction(self) -> Direction {
  if self is :outgoing(_) { :down } else { :up }
}

pub fn Cargo.into_inbox(take self) -> Inbox? {
  match take self {
    :outgoing(_) => none
    :incoming(inbox, _) => inbox
  }
}

// It's the same file, and all that had arrived of it is still there.
pub spec fn Cargo.continues(self, earlier: Cargo) -> Bool {
  match self {
    :outgoing(file) => earlier is :outgoing(same) and file == same
    :incoming(inbox, _) => earlier is :incoming(had, _)
      and inbox.expected == had.expected
      and inbox.bytes.starts_with(had.bytes)
  }
}
