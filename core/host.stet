// What a host does to its resources when a plan asks.

import ./history { History, grows_by, one_copy, one_release }
import ./layout { Resource }

// Each operation gets the `kind` that the field was described with, and the field's handle. The
// package gives no meaning to either number, and 0 is a handle like any other.
//
// `clone_buffer` and `retain` may fail, with failures of your own, and have to acquire nothing if
// they do. The other three can't fail, since they're how a failed copy is undone.
//
// `Any` lets a host hold Values of its own, and copy or clean them up in these operations. That
// recurses once for each value in a chain, which can overflow the stack. demo/list_host.stet shows
// how to avoid that.
pub trait Host: Any {
  type Failure

  // Only the package's proofs use this, so leave it out. The claims below then ask nothing of you.
  spec history(self) -> History? { none }

  // Returns the handle of a new buffer with the same contents.
  clone_buffer(edit self, kind: u32, handle: u64) -> u64 fails Self.Failure
    claim grows_by(
      (old self).history(),
      @history(),
      if succeeds { one_copy(buffer(kind), handle, result) } else { History {} },
    )

  free_buffer(edit self, kind: u32, handle: u64)
    claim grows_by((old self).history(), @history(), one_release(buffer(kind), handle))

  // These raise and lower a counted handle's count by one.
  retain(edit self, kind: u32, handle: u64) fails Self.Failure
    claim grows_by(
      (old self).history(),
      @history(),
      if succeeds { one_copy(counted(kind), handle, handle) } else { History {} },
    )

  release(edit self, kind: u32, handle: u64)
    claim grows_by((old self).history(), @history(), one_release(counted(kind), handle))

  // Disposes of an uncopyable resource.
  destroy(edit self, kind: u32, handle: u64)
    claim grows_by((old self).history(), @history(), one_release(uncopyable(kind), handle))
}

spec fn buffer(kind: u32) -> Resource { Resource { ownership: :buffer, kind } }
spec fn counted(kind: u32) -> Resource { Resource { ownership: :counted, kind } }
spec fn uncopyable(kind: u32) -> Resource { Resource { ownership: :uncopyable, kind } }
