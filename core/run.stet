// Runs a layout's plans, and makes their calls to the host.

import ./flags { Flags }
import ./history { History, grows_by }
import ./host { Host }
import ./layout { Layout, Resource }
import ./memory { Memory, Slot }
import ./plan
import ./walk { Walk }

// Releases each initialized resource of the part that starts at this byte and this flag.
internal fn clean_up<H: Host>(
  layout: Layout,
  at: Size,
  flag: Size,
  bytes: [u8],
  flags: Flags,
  edit host: H,
) {
  spec memory = Memory { bytes, flags }
  claim if plan.has_no_collision(layout) {
    grows_by((old host).history(), host.history(), History {
      released: memory.references(memory.slots(layout.shape, at, flag)),
    })
  }

  proof if plan.has_no_collision(layout) { plan.plan_is_right(layout, memory, at, flag) }
  spec all = plan.reached(layout.shape.steps, memory, at, flag)
  spec var done: List<Slot> = []
  var rest = Walk.new(layout.shape.steps, at, flag)
  while rest.next(bytes, flags) is some(run) {
    invariant done + rest.remaining(memory) == all
    invariant grows_by((old host).history(), host.history(), History {
      released: memory.references(done),
    })

    var slot_at = run.at, slot_flag = run.flag
    for i in 0..run.count {
      invariant slot_at == run.at + i * run.stride and slot_flag == run.flag + i * run.flag_stride
      invariant done + run.slots_from(i, memory) + rest.remaining(memory) == all
      invariant grows_by((old host).history(), host.history(), History {
        released: memory.references(done),
      })

      proof walk.run_goes_on(run, i, memory)
      if flags.has(slot_flag) {
        release(run.resource, bytes.load_le64(slot_at), edit host)
        spec done += [Slot { resource: run.resource, at: slot_at }]
      }

      slot_at += run.stride
      slot_flag += run.flag_stride
    }
  }
}

// Copies the whole part at byte `from` of `source` to byte `to` of `target`.
internal inline fn duplicate<H: Host>(
  layout: Layout,
  source: [u8],
  from: Size,
  edit target: [u8],
  to: Size,
  edit host: H,
) fails H.Failure {
  size = layout.size()
  target[to..to + size].copy_from(source[from..from + size])
  acquire_all(layout, source[from..from + size], edit target[to..to + size], edit host)
}

// The same, between two ranges of `bytes` that don't overlap.
internal inline fn duplicate_within<H: Host>(
  layout: Layout,
  edit bytes: [u8],
  from: Size,
  to: Size,
  edit host: H,
) fails H.Failure {
  if from < to {
    duplicate(layout, bytes[..to], from, edit bytes[to..], 0, edit host)
  } else {
    duplicate(layout, bytes[from..], 0, edit bytes[..from], to, edit host)
  }
}

// Turns `target`, which has the same bytes as the whole part in `source`, into an owner of its own.
// If the host fails, this releases what it acquired, and `target` owns nothing.
//
// The tags are read from `source`, so the handles that this stores can't change where it goes.
internal fn acquire_all<H: Host>(layout: Layout, source: [u8], edit target: [u8], edit host: H)
    fails H.Failure {
  var rest = Walk.new(layout.shape.steps, 0, 0)
  while rest.next(source, none) is some(run) {
    var at = run.at
    for _ in 0..run.count {
      handle = acquire(run.resource, source.load_le64(at), edit host) catch problem {
        undo(layout, source, target, at, edit host)
        fail problem
      }

      target.store_le64(at, handle)
      at += run.stride
    }
  }
}

// Releases the handles in `target` that are before the byte `reached`. The rest are the source's.
fn undo<H: Host>(layout: Layout, source: [u8], target: [u8], reached: Int, edit host: H) {
  var rest = Walk.new(layout.shape.steps, 0, 0)
  while rest.next(source, none) is some(run) {
    for i in 0..run.count {
      at = run.at + i * run.stride
      if at == reached { return }
      release(run.resource, target.load_le64(at), edit host)
    }
  }
}

// Returns the handle that a copy is to hold.
inline fn acquire<H: Host>(resource: Resource, handle: u64, edit host: H) -> u64 fails H.Failure {
  match resource.ownership {
    :buffer => return host.clone_buffer(resource.kind, handle)
    :counted => host.retain(resource.kind, handle)
    :uncopyable => panic("a copyable layout has no uncopyable step")
  }

  handle
}

inline fn release<H: Host>(resource: Resource, handle: u64, edit host: H) {
  claim grows_by((old host).history(), host.history(), history.one_release(resource, handle))

  match resource.ownership {
    :buffer => host.free_buffer(resource.kind, handle)
    :counted => host.release(resource.kind, handle)
    :uncopyable => host.destroy(resource.kind, handle)
  }
}
