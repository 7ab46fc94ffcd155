// Lemmas for why a copy that's under way holds just what it has acquired.

part of run

// These slots of `target` have been given handles of their own, and nothing else has happened.
spec fn has_copied(
  done: [Slot],
  source: [u8],
  target: [u8],
  before: History?,
  now: History?,
) -> Bool {
  opaque
  target.size == source.size
    and (every i in 0..source.size { target[i] == source[i] or view.covers(done, i) })
    and grows_by(before, now, History {
      copied: Memory { bytes: source, flags: none }.references(done),
      acquired: Memory { bytes: target, flags: none }.references(done),
    })
}

proof fn copy_starts(source: [u8], before: History?) {
  claim has_copied([], source, source, before, before)
}

proof fn next_slot_is_later(original: View, done: [Slot], slot: Slot, rest: [Slot]) {
  require original.slots() == done + [slot] + rest
  claim every earlier in done { earlier.at + 8 <= slot.at }

  view.slots_are_in_order(original)
}

proof fn copy_goes_on(
  done: [Slot],
  slot: Slot,
  source: [u8],
  was: [u8],
  target: [u8],
  before: History?,
  then: History?,
  now: History?,
) {
  spec stored = Memory { bytes: target, flags: none }

  require has_copied(done, source, was, before, then),
    every earlier in done { earlier.at + 8 <= slot.at }
  require keeps_other_bytes(target, was, slot.at, slot.at + 8), target.size <= 1 << 48
  require grows_by(
    then,
    now,
    history.one_copy(
      slot.resource,
      Memory { bytes: source, flags: none }.handle(slot.at),
      stored.handle(slot.at),
    ),
  )

  claim has_copied(done + [slot], source, target, before, now)
}

proof fn copy_ends(layout: Layout, source: [u8], target: [u8], before: History?, now: History?) {
  spec original = view.of_bytes(layout, source)

  require source.size == layout.shape.size, source.size <= 1 << 48
  require has_copied(original.slots(), source, target, before, now)

  claim was_copied(view.of_bytes(layout, target), original, before, now)

  view.copy_is_alike(view.of_bytes(layout, target), original)
}

proof fn copy_is_undone(
  all: [Slot],
  done: [Slot],
  source: [u8],
  target: [u8],
  before: History?,
  then: History?,
  now: History?,
) {
  require done.size <= all.size, all[..done.size] == done
  require has_copied(done, source, target, before, then)
  require grows_by(then, now, History {
    released: Memory { bytes: target, flags: none }.references(done),
  })

  claim history.is_undone(Memory { bytes: source, flags: none }.references(all), before, now)
}

// It doesn't matter where the two parts are.
internal proof fn copy_is_anywhere(
  twin: View,
  original: View,
  twin_there: View,
  original_there: View,
  before: History?,
  now: History?,
) {
  require was_copied(twin, original, before, now)
  require twin_there.is_same_as(twin), original_there.is_same_as(original)
  claim was_copied(twin_there, original_there, before, now)

  view.same_owns_same(twin_there, twin)
  view.same_owns_same(original_there, original)
  view.copy_is_alike(original_there, original)
}
