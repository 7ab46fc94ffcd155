// A host for tests, which panics as soon as a resource is used after its release, or through the
// wrong operation or kind.

pub type Ownership = buffer | counted | uncopyable
pub data FakeResource { ownership: Ownership, kind: u32, count: Int }
pub data Exhausted {}

pub data FakeHost {
  // Each resource that hasn't been released, by its handle. No handle is used twice.
  live: Map<u64, FakeResource> = Map(),
  next_handle: u64 = 0,

  // How many more clones and retains will succeed, if there's a limit.
  budget: Int? = none,

  // Each operation that was asked for, such as "retain 3".
  calls: List<Text> = [],
}

pub fn FakeHost.make(edit self, ownership: Ownership, kind: u32 = 0) -> u64 {
  @live[@next_handle] = FakeResource { ownership, kind, count: 1 }
  @next_handle += 1
  @next_handle - 1
}

pub FakeHost is Host {
  fn clone_buffer(edit self, kind: u32, handle: u64) -> u64 fails Exhausted {
    @calls.push("clone_buffer {handle}")
    @add_to_count(:buffer, kind, handle, 0)
    @spend()
    @make(:buffer, kind)
  }

  fn free_buffer(edit self, kind: u32, handle: u64) {
    @calls.push("free_buffer {handle}")
    @add_to_count(:buffer, kind, handle, -1)
  }

  fn retain(edit self, kind: u32, handle: u64) fails Exhausted {
    @calls.push("retain {handle}")
    @add_to_count(:counted, kind, handle, 0)
    @spend()
    @add_to_count(:counted, kind, handle, 1)
  }

  fn release(edit self, kind: u32, handle: u64) {
    @calls.push("release {handle}")
    @add_to_count(:counted, kind, handle, -1)
  }

  fn destroy(edit self, kind: u32, handle: u64) {
    @calls.push("destroy {handle}")
    @add_to_count(:uncopyable, kind, handle, -1)
  }
}

fn FakeHost.add_to_count(edit self, ownership: Ownership, kind: u32, handle: u64, change: Int) {
  edit resource = @live.get(handle) else panic("a handle was used that isn't live")
  if resource.ownership != ownership or resource.kind != kind {
    panic("a handle was used as another kind of resource")
  }

  resource.count += change
  if resource.count == 0 { _ = @live.swap_remove(handle) }
}

fn FakeHost.spend(edit self) fails Exhausted {
  left = @budget else return
  if left == 0 { fail Exhausted {} }
  @budget = left - 1
}
