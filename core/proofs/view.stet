// Lemmas for why what a part owns depends only on its own bytes and flags.

part of view

internal spec fn View.slots_of_first(self, n: Int) -> [Slot] {
  @memory.slots_of_first(n, @layout.shape, @at, @flag)
}

internal spec fn are_in_order(slots: [Slot], start: Int, end: Int) -> Bool {
  (every slot in slots { start <= slot.at <= end - 8 }) and every j in 0..slots.size {
    every i in 0..j { slots[i].at + 8 <= slots[j].at }
  }
}

// No resource is listed twice, and no two handles overlap.
internal proof fn slots_are_in_order(view: View) {
  claim are_in_order(view.slots(), view.at, view.end())
  decreases (view.layout.shape.weight(), view.part_count() + 1)

  if not view.is_choice() {
    first_slots_are_in_order(view, view.part_count())
  } else {
    if view.has_part(view.tag()) { slots_are_in_order(view.part(view.tag())) }
  }
}

proof fn first_slots_are_in_order(view: View, n: Int) {
  require not view.is_choice(), 0 <= n <= view.part_count()
  claim are_in_order(view.slots_of_first(n), view.at, view.at + view.layout.shape.part_at(n))
  decreases (view.layout.shape.weight(), n)

  if n > 0 {
    last = view.part(n - 1)
    first_slots_are_in_order(view, n - 1)
    slots_are_in_order(last)
  }
}

// An empty part or a plain one owns nothing, whatever its bytes are.
internal proof fn owns_nothing(view: View) {
  require view.holds_none() or view.layout.shape.is_plain
  claim view.slots().size == 0 and view.is_sound()
  decreases (view.layout.shape.weight(), view.part_count() + 1)

  if not view.is_choice() { first_own_nothing(view, view.part_count()) }
}

proof fn first_own_nothing(view: View, n: Int) {
  require view.holds_none() or view.layout.shape.is_plain
  require not view.is_choice(), 0 <= n <= view.part_count()
  claim view.slots_of_first(n).size == 0 and every i in 0..n { view.part(i).is_sound() }
  decreases (view.layout.shape.weight(), n)

  if n > 0 {
    first_own_nothing(view, n - 1)
    layout.part_is_inside(view.layout, n - 1)
    owns_nothing(view.part(n - 1))
  }
}

// Only a part's own handles are among its bytes.
proof fn part_covers(view: View, i: Int, byte: Int) {
  require view.has_part(i), view.part(i).at <= byte < view.part(i).end()
  claim if covers(view.slots(), byte) { covers(view.part(i).slots(), byte) }

  if not view.is_choice() { first_cover(view, view.part_count(), i, byte) }
}

proof fn first_cover(view: View, n: Int, i: Int, byte: Int) {
  require not view.is_choice(), 0 <= n <= view.part_count()
  require view.has_part(i), view.part(i).at <= byte < view.part(i).end()
  claim if covers(view.slots_of_first(n), byte) { covers(view.part(i).slots(), byte) }
  decreases n

  if n > 0 {
    first_cover(view, n - 1, i, byte)
    if i != n - 1 {
      slots_are_in_order(view.part(n - 1))
      layout.parts_are_apart(view.layout, min(i, n - 1), max(i, n - 1))
    }
  }
}

internal spec fn shifted(slots: [Slot], bytes: Int) -> [Slot] {
  slots.map(slot => Slot { resource: slot.resource, at: slot.at + bytes })
}

// A copy has its resources in the same places as its original.
internal proof fn copy_is_alike(twin: View, view: View) {
  require twin.is_copy_of(view)
  claim twin.slots() == shifted(view.slots(), twin.at - view.at)
  claim if view.is_sound() { twin.is_sound() }
  decreases (view.layout.shape.weight(), view.part_count() + 1)

  if not view.is_choice() {
    first_are_alike(twin, view, view.part_count())
  } else {
    tags_are_alike(twin, view)
    prove every flag in twin.flag..twin.end_flag() {
      twin.memory.is_set(flag) == view.memory.is_set(flag - twin.flag + view.flag)
    }

    if view.has_part(view.tag()) {
      part_is_copy(twin, view, view.tag())
      copy_is_alike(twin.part(view.tag()), view.part(view.tag()))
    }
  }
}

proof fn first_are_alike(twin: View, view: View, n: Int) {
  require twin.is_copy_of(view), not view.is_choice(), 0 <= n <= view.part_count()
  claim twin.slots_of_first(n) == shifted(view.slots_of_first(n), twin.at - view.at)
  claim every i in 0..n {
    if view.part(i).is_sound() { twin.part(i).is_sound() }
  }

  decreases (view.layout.shape.weight(), n)

  if n > 0 {
    first_are_alike(twin, view, n - 1)
    part_is_copy(twin, view, n - 1)
    copy_is_alike(twin.part(n - 1), view.part(n - 1))
  }
}

internal proof fn part_is_copy(twin: View, view: View, i: Int) {
  require twin.is_copy_of(view), view.has_part(i)
  claim twin.part(i).is_copy_of(view.part(i))

  (shape, part) = (view.layout.shape, view.part(i))
  layout.part_is_inside(view.layout, i)

  prove every k in 0..part.layout.shape.size {
    twin.part(i).byte(k) == part.byte(k) or covers(part.slots(), part.at + k)
  } by {
    part_covers(view, i, part.at + k)
  }
}

proof fn tags_are_alike(twin: View, view: View) {
  require twin.is_copy_of(view), view.is_choice()
  claim twin.tag() == view.tag()

  if view.has_part(view.tag()) { slots_are_in_order(view.part(view.tag())) }
}

internal proof fn tags_go_by_bytes(one: View, other: View) {
  require one.fits(), other.fits(), one.is_choice(), other.is_choice()
  require every i in 0..4 { one.byte(i) == other.byte(i) }
  claim one.tag() == other.tag()
}

// A part that's moved, or left alone, owns what it did.
internal proof fn same_owns_same(twin: View, view: View) {
  require twin.is_same_as(view)
  claim twin.references() == view.references()
  claim if view.is_sound() { twin.is_sound() }

  copy_is_alike(twin, view)
  slots_are_in_order(view)
  prove every slot in view.slots() {
    twin.memory.handle(slot.at + twin.at - view.at) == view.memory.handle(slot.at)
  }
}

// One test of a range of flags says whether a part is whole.
internal proof fn flags_show_whole(view: View) {
  require view.is_sound()
  claim view.holds_all() == view.is_whole()
  decreases (view.layout.shape.weight(), view.part_count() + 1)

  if not view.is_choice() { first_flags_show_whole(view, view.part_count()) }
  if view.is_choice() and view.has_part(view.tag()) { flags_show_whole(view.part(view.tag())) }
}

proof fn first_flags_show_whole(view: View, n: Int) {
  spec end = view.flag + view.layout.shape.part_flag(n)

  require view.is_sound(), not view.is_choice(), 0 <= n <= view.part_count()

  claim (every flag in view.flag..end { view.memory.is_set(flag) })
    == every i in 0..n { view.part(i).is_whole() }

  decreases (view.layout.shape.weight(), n)

  if n > 0 {
    first_flags_show_whole(view, n - 1)
    flags_show_whole(view.part(n - 1))
  }
}
