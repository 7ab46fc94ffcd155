// What a host does to its resources when a plan asks.

// Each operation gets the `kind` that the field was described with, and the field's handle. The
// package gives no meaning to either number, and 0 is a handle like any other.
//
// `clone_buffer` and `retain` may fail, with failures of your own, and have to acquire nothing if
// they do. The other three can't fail, since they're how a failed copy is undone.
//
// `Any` lets a host hold Values of its own, and copy or clean them up in these operations.
pub trait Host: Any {
  type Failure

  // Returns the handle of a new buffer with the same contents.
  clone_buffer(edit self, kind: u32, handle: u64) -> u64 fails Self.Failure
  free_buffer(edit self, kind: u32, handle: u64)

  // These raise and lower a counted handle's count by one.
  retain(edit self, kind: u32, handle: u64) fails Self.Failure
  release(edit self, kind: u32, handle: u64)

  // Disposes of an uncopyable resource.
  destroy(edit self, kind: u32, handle: u64)
}
