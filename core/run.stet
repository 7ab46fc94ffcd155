// Runs a layout's plans, and makes their calls to the host.

part proofs/run

import ./flags { Flags }
import ./history { History, grows_by }
import ./host { Host }
import ./layout { Layout, Resource }
import ./memory { Memory, Slot }
import ./plan
import ./span { keeps_other_bytes }
import ./view { View }
import ./walk

// Releases each initialized resource of the part that starts at this byte and this flag.
internal fn clean_up<H: Host>(
  layout: Layout,
  at: Size,
  flag: Size,
  bytes: [u8],
  flags: Flags,
  edit host: H,
) {
  spec memory = Memory { bytes, flags }
  claim if plan.has_no_collision(layout) {
    grows_by((old host).history(), host.history(), History {
      released: memory.references(memory.slots(layout.shape, at, flag)),
    })
  }

  proof if plan.has_no_collision(layout) { plan.plan_is_right(layout, memory, at, flag) }
  var done = walk.nothing_done()
  walk.each_slot(layout.shape.steps, at, flag, bytes, flags, edit done, (resource, slot_at) => {
    invariant grows_by((old host).history(), host.history(), History {
      released: memory.references(done),
    })

    release(resource, bytes.load_le64(slot_at), edit host)
    true
  })
}

// Copies the whole part at byte `from` of `source` to byte `to` of `target`.
internal inline fn duplicate<H: Host>(
  layout: Layout,
  source: [u8],
  from: Size,
  edit target: [u8],
  to: Size,
  edit host: H,
) fails H.Failure {
  spec end = to + layout.shape.size
  claim keeps_other_bytes(target, old target, to, end)
  claim from + layout.shape.size <= source.size and end <= target.size
  claim copy_ended(
    succeeds,
    layout,
    source[from..from + layout.shape.size],
    target[to..end],
    (old host).history(),
    host.history(),
  )

  size = layout.size()
  target[to..to + size].copy_from(source[from..from + size])
  acquire_all(layout, source[from..from + size], edit target[to..to + size], edit host)
}

// The same, between two ranges of `bytes` that don't overlap.
internal inline fn duplicate_within<H: Host>(
  layout: Layout,
  edit bytes: [u8],
  from: Size,
  to: Size,
  edit host: H,
) fails H.Failure {
  spec end = to + layout.shape.size
  claim keeps_other_bytes(bytes, old bytes, to, end)
  claim from + layout.shape.size <= bytes.size and end <= bytes.size
  claim copy_ended(
    succeeds,
    layout,
    (old bytes)[from..from + layout.shape.size],
    bytes[to..end],
    (old host).history(),
    host.history(),
  )

  if from < to {
    duplicate(layout, bytes[..to], from, edit bytes[to..], 0, edit host)
  } else {
    duplicate(layout, bytes[from..], 0, edit bytes[..from], to, edit host)
  }
}

// Turns `target`, which has the same bytes as the whole part in `source`, into an owner of its own.
// If the host fails, this releases what it acquired, and `target` owns nothing.
//
// The tags are read from `source`, so the handles that this stores can't change where it goes.
internal fn acquire_all<H: Host>(layout: Layout, source: [u8], edit target: [u8], edit host: H)
    fails H.Failure {
  proved require target == source
  claim copy_ended(succeeds, layout, source, target, (old host).history(), host.history())

  spec before = host.history()
  spec original = view.of_bytes(layout, source)
  spec memory = original.memory
  spec all = plan.reached(layout.shape.steps, memory, 0, 0)
  spec is_right = all == original.slots()
  proof if plan.has_no_collision(layout) { plan.plan_is_right(layout, memory, 0, 0) }
  proof copy_starts(source, before)

  var done = walk.nothing_done(), acquired = 0
  walk.each_slot(layout.shape.steps, 0, 0, source, none, edit done, (resource, at) => {
    invariant acquired == done.size
    invariant if is_right { has_copied(done, source, target, before, host.history()) }

    spec then = host.history()
    spec was = target
    handle = acquire(resource, source.load_le64(at), edit host)
    target.store_le64(at, handle)
    acquired += 1
    proof if is_right {
      slot = Slot { resource, at }
      next_slot_is_later(original, done, slot, all[acquired..])
      prove Memory { bytes: target, flags: none }.handle(at) == handle
      prove memory.handle(at) == source.load_le64(at)
      copy_goes_on(done, slot, source, was, target, before, then, host.history())
    }

    true
  }) catch problem {
    spec at_failure = host.history()
    undo(layout, source, target, acquired, edit host)
    prove all[..acquired] == done
    proof if is_right {
      copy_is_undone(all, done, source, target, before, at_failure, host.history())
    }

    fail problem
  }

  proof if is_right and source.size == layout.shape.size {
    copy_ends(layout, source, target, before, host.history())
  }
}

// Releases the first `count` handles in `target`. The rest are still the source's.
fn undo<H: Host>(layout: Layout, source: [u8], target: [u8], count: Int, edit host: H) {
  spec memory = Memory { bytes: source, flags: none }
  spec twin = Memory { bytes: target, flags: none }
  spec all = plan.reached(layout.shape.steps, memory, 0, 0)
  proved require 0 <= count <= all.size
  claim grows_by((old host).history(), host.history(), History {
    released: twin.references(all[..count]),
  })

  var done = walk.nothing_done(), released = 0
  walk.each_slot(layout.shape.steps, 0, 0, source, none, edit done, (resource, at) => {
    invariant done.size == released and released <= count
    invariant grows_by((old host).history(), host.history(), History {
      released: twin.references(done),
    })

    prove all[..released] == done
    if released >= count { return false }  // With `==`, the sum below would need a guard.
    release(resource, target.load_le64(at), edit host)
    released += 1
    true
  })
}

// Returns the handle that a copy is to hold.
inline fn acquire<H: Host>(resource: Resource, handle: u64, edit host: H) -> u64 fails H.Failure {
  claim grows_by(
    (old host).history(),
    host.history(),
    if succeeds { history.one_copy(resource, handle, result) } else { History {} },
  )

  match resource.ownership {
    :buffer => return host.clone_buffer(resource.kind, handle)
    :counted => host.retain(resource.kind, handle)
    :uncopyable => panic("a copyable layout has no uncopyable step")
  }

  handle
}

inline fn release<H: Host>(resource: Resource, handle: u64, edit host: H) {
  claim grows_by((old host).history(), host.history(), history.one_release(resource, handle))

  match resource.ownership {
    :buffer => host.free_buffer(resource.kind, handle)
    :counted => host.release(resource.kind, handle)
    :uncopyable => host.destroy(resource.kind, handle)
  }
}

// The claims above are written in terms of these.

// The host copied each of the original's resources once, and the twin owns just those copies.
internal spec fn was_copied(twin: View, original: View, before: History?, now: History?) -> Bool {
  twin.is_copy_of(original) and grows_by(before, now, History {
    copied: original.references(),
    acquired: twin.references(),
  })
}

internal spec fn copy_ended(
  has_succeeded: Bool,
  layout: Layout,
  source: [u8],
  target: [u8],
  before: History?,
  now: History?,
) -> Bool {
  if plan.has_no_collision(layout) and source.size == layout.shape.size {
    if has_succeeded {
      was_copied(view.of_bytes(layout, target), view.of_bytes(layout, source), before, now)
    } else {
      history.is_undone(view.of_bytes(layout, source).references(), before, now)
    }
  }
}
