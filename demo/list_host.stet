// A host whose buffers hold values, so that those can form lists and trees. It frees a buffer by
// cleaning up the value inside, and clones one by cloning that.

import cleanup_plans { Host, Refusal, Value }

// The most nodes that a copy can follow in a row, counting the value that you copy.
pub const max_copy_length = 1_000

// Why a buffer wasn't cloned. It's `refused` if the value inside is partial or uncopyable.
pub type CopyError = too_long | refused(Refusal)

pub unique type ListHost {
  pub readonly buffers: Map<u64, Value> = Map(),
  pub readonly counts: Map<u64, Int> = Map(),
  next_handle: u64 = 0,
}

pub fn ListHost.new() -> ListHost { ListHost {} }

// Ends a host that holds nothing.
pub fn ListHost.close(take self) {
  require @buffers.is_empty() and @counts.is_empty()

  ListHost { buffers, .. } = take self
  buffers.drop_empty()
}

// Returns the handle of a new buffer, which owns this value.
pub fn ListHost.add_buffer(edit self, take value: Value) -> u64 {
  @next_handle += 1
  @store(@next_handle, value)
  @next_handle
}

fn ListHost.store(edit self, handle: u64, take value: Value) {
  if @buffers.put(handle, value) is some(_other) { panic("a handle was reused") }
}

fn ListHost.take_out(edit self, handle: u64) -> Value {
  @buffers.swap_remove(handle) else panic("a buffer was used after it was freed")
}

pub ListHost is Host {
  fn clone_buffer(edit self, _kind: u32, handle: u64) -> u64 fails CopyError {
    // The value is out of the map while it's cloned, since that needs the host too.
    value = @take_out(handle)
    twin = value.clone(edit self) catch problem {
      @store(handle, value)
      match problem {
        CopyError(error) => fail error
        Refusal(refusal) => fail CopyError.refused(refusal)
      }
    }

    @store(handle, value)
    @add_buffer(twin)
  }

  fn free_buffer(edit self, _kind: u32, handle: u64) { @take_out(handle).clean_up(edit self) }

  fn retain(edit self, _kind: u32, handle: u64) fails nothing { @counts.increment(handle) }

  fn release(edit self, _kind: u32, handle: u64) {
    edit count = @counts.get(handle) else panic("a handle was released too often")
    count -= 1
    if count == 0 { _ = @counts.swap_remove(handle) }
  }

  fn destroy(edit self, _kind: u32, _handle: u64) { panic("this host has no uncopyable resources") }
}
