// For claims: what a host has been asked to do. The Host trait says what each operation adds.

import ./layout { Resource }

// A buffer, an uncopyable resource, or one count of a counted handle.
pub spec data Reference { resource: Resource, handle: u64 }

// Each list is in the order of the calls.
pub spec data History {
  // What each clone or retain that succeeded was given, and what it gave.
  copied: List<Reference> = [],
  acquired: List<Reference> = [],
  released: List<Reference> = [],

  // How many of the releases came before the last of those clones and retains.
  early_releases: Int = 0,
}

// If the host keeps a history, just this was added to it.
pub spec fn grows_by(before: History?, after: History?, added: History) -> Bool {
  if before is some(was) {
    after is some(now)
      and now.copied == was.copied + added.copied
      and now.acquired == was.acquired + added.acquired
      and now.released == was.released + added.released
      and now.early_releases == early_releases_of_both(was, added)
  }
}

pub spec fn early_releases_of_both(earlier: History, later: History) -> Int {
  if later.acquired.size == 0 { return earlier.early_releases }
  earlier.released.size + later.early_releases
}

// If the host keeps a history, it copied the first few of `originals`, and only then released just
// what that gave it.
pub spec fn is_undone(originals: [Reference], before: History?, after: History?) -> Bool {
  was = before else return true
  now = after else return false
  count = now.acquired.size - was.acquired.size
  if not 0 <= count <= originals.size { return false }

  acquired = now.acquired[was.acquired.size..]
  grows_by(before, after, History { copied: originals[..count], acquired, released: acquired })
}

pub spec fn one_copy(resource: Resource, handle: u64, new_handle: u64) -> History {
  History {
    copied: [Reference { resource, handle }],
    acquired: [Reference { resource, handle: new_handle }],
  }
}

pub spec fn one_release(resource: Resource, handle: u64) -> History {
  History { released: [Reference { resource, handle }] }
}
