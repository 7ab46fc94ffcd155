// A host whose buffers hold values, so that those can form lists and trees. It frees a buffer by
// cleaning up the value inside, and clones one by cloning that.
//
// Done plainly, both would recurse once for each node, and a long list would overflow the stack.
// So a free that comes during another waits its turn, and a copy that goes too deep fails.

import cleanup_plans { Host, Refusal, Value }

// The most nodes that a copy can follow in a row, counting the value that you copy. This fits on
// JavaScript's stack too, where 1,000 don't.
pub const max_copy_length = 200

// Why a buffer wasn't cloned. It's `refused` if the value inside is partial or uncopyable.
pub type CopyError = too_long | refused(Refusal)

pub unique type ListHost {
  pub readonly buffers: Map<u64, Value> = Map(),
  pub readonly counts: Map<u64, Int> = Map(),
  next_handle: u64 = 0,

  // The buffer that's being freed, and then those that wait for it.
  to_free: Deque<u64> = Deque(),

  // The position in its list of the node that's being copied.
  copy_length: Int = 1,
}

pub fn ListHost.new() -> ListHost { ListHost {} }

// Ends a host that holds nothing.
pub fn ListHost.close(take self) {
  require @buffers.is_empty() and @counts.is_empty()

  ListHost { buffers, .. } = take self
  buffers.drop_empty()
}

// Returns the handle of a new buffer, which owns this value.
pub fn ListHost.add_buffer(edit self, take value: Value) -> u64 {
  @next_handle += 1
  @store(@next_handle, value)
  @next_handle
}

fn ListHost.store(edit self, handle: u64, take value: Value) {
  if @buffers.put(handle, value) is some(_other) { panic("a handle was reused") }
}

fn ListHost.take_out(edit self, handle: u64) -> Value {
  @buffers.swap_remove(handle) else panic("a buffer was used after it was freed")
}

pub ListHost is Host {
  // allow(may-not-terminate): `copy_length` stops the recursion at `max_copy_length`.
  fn clone_buffer(edit self, _kind: u32, handle: u64) -> u64 fails CopyError {
    if @copy_length == max_copy_length { fail CopyError.too_long }

    // The value is out of the map while it's cloned, since that needs the host too.
    value = @take_out(handle)
    @copy_length += 1
    twin = value.clone(edit self) catch problem {
      @copy_length -= 1
      @store(handle, value)
      match problem {
        CopyError(error) => fail error
        Refusal(refusal) => fail CopyError.refused(refusal)
      }
    }

    @copy_length -= 1
    @store(handle, value)
    @add_buffer(twin)
  }

  // allow(may-not-terminate): only the outermost call cleans values up, and the others just queue.
  fn free_buffer(edit self, _kind: u32, handle: u64) {
    @to_free.push_back(handle)
    if @to_free.size > 1 { return }
    while @to_free.first() is some(next) {
      @take_out(next).clean_up(edit self)
      _ = @to_free.pop_front()
    }
  }

  fn retain(edit self, _kind: u32, handle: u64) fails nothing { @counts.increment(handle) }

  fn release(edit self, _kind: u32, handle: u64) {
    edit count = @counts.get(handle) else panic("a handle was released too often")
    count -= 1
    if count == 0 { _ = @counts.swap_remove(handle) }
  }

  fn destroy(edit self, _kind: u32, _handle: u64) { panic("this host has no uncopyable resources") }
}
