// The other tests, and users' own, rely on a FakeHost to notice a resource that's misused.

import cleanup_plans { FakeHost, Host, Ownership }
import sim
import tasks

table Operation | ownership: Ownership {
  clone_buffer  | :buffer
  free_buffer   | :buffer
  retain        | :counted
  release       | :counted
  destroy       | :uncopyable
}

fn panics_at(fake: FakeHost, operation: Operation, kind: u32, handle: u64) -> Bool {
  sim.allow_panics(1)
  tasks.isolated(() => {
    var host = copy fake
    match operation {
      :clone_buffer => _ = host.clone_buffer(kind, handle)
      :free_buffer => host.free_buffer(kind, handle)
      :retain => host.retain(kind, handle)
      :release => host.release(kind, handle)
      :destroy => host.destroy(kind, handle)
    } catch _ {}
  }) catch _ {
    return true
  }

  false
}

test "a retain after the last release panics, even if the budget is spent" {
  var fake = FakeHost { budget: 0 }
  handle = fake.make(:counted)
  fake.release(0, handle)
  expect panics_at(fake, :retain, 0, handle)
}

test "an operation panics just when its resource is dead or of another kind" {
  (operation, ownership) = (each(Operation.all), each(Ownership.all))
  (kind, is_live) = (u32(each(0, 1)), each(true, false))
  var fake = FakeHost { budget: each(none, 0, 1) }
  handle = fake.make(ownership)
  if not is_live { fake.live.clear() }

  is_fair = is_live and kind == 0 and ownership == operation.ownership
  expect panics_at(fake, operation, kind, handle) == not is_fair
}
