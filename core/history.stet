// For claims: what a host has been asked to do. The Host trait says what each operation adds.

import ./layout { Resource }

// A buffer, an uncopyable resource, or one count of a counted handle.
pub spec data Reference { resource: Resource, handle: u64 }

// Each list is in the order of the calls.
pub spec data History {
  // What each clone or retain that succeeded was given, and what it gave.
  copied: List<Reference> = [],
  acquired: List<Reference> = [],
  released: List<Reference> = [],
}

// If the host keeps a history, just this was added to it.
pub spec fn grows_by(before: History?, after: History?, added: History) -> Bool {
  if before is some(was) {
    after is some(now)
      and now.copied == was.copied + added.copied
      and now.acquired == was.acquired + added.acquired
      and now.released == was.released + added.released
  }
}

// If the host keeps a history, it has released just what it has acquired since `before`.
pub spec fn is_undone(before: History?, after: History?) -> Bool {
  if before is some(was) {
    after is some(now)
      and was.acquired.is_prefix_of(now.acquired)
      and now.released == was.released + now.acquired[was.acquired.size..]
  }
}

pub spec fn one_copy(resource: Resource, handle: u64, new_handle: u64) -> History {
  History {
    copied: [Reference { resource, handle }],
    acquired: [Reference { resource, handle: new_handle }],
  }
}

pub spec fn one_release(resource: Resource, handle: u64) -> History {
  History { released: [Reference { resource, handle }] }
}
