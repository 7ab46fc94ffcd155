// Lemmas for why a change to one active part changes nothing else that its value owns.

part of site

internal spec fn Site.root_view(self, memory: Memory) -> View { View { memory, layout: @root() } }

internal proof fn site_is_inside(site: Site, memory: Memory) {
  spec part = site.view(memory)

  require site.is_active(memory)

  claim 0 <= part.at and part.end() <= site.root().shape.size
  claim 0 <= part.flag and part.end_flag() <= site.root().shape.flag_count
  claim if site.root_view(memory).is_sound() { part.is_sound() }
  claim if plan.has_no_collision(site.root()) { plan.has_no_collision(site.layout()) }

  if site is :inside(parent, i) {
    site_is_inside(parent, memory)
    layout.part_is_inside(parent.layout(), i)
  }
}

// In `after`, the outer part has gained and lost just what the inner one has.
spec fn follows(outer: View, inner: View, after: Memory) -> Bool {
  (if outer.is_sound() and inner.in_memory(after).is_sound() { outer.in_memory(after).is_sound() })
    and every reference: Reference {
      outer.in_memory(after).owns(reference) - outer.owns(reference)
        == inner.in_memory(after).owns(reference) - inner.owns(reference)
    }
}

internal proof fn change_is_local(site: Site, before: Memory, after: Memory) {
  require site.is_active(before), site.root_view(before).fits()
  require after.is_same_outside(before, site.view(before).span(), site.root().shape.flag_count)
  claim site.is_active(after) and follows(site.root_view(before), site.view(before), after)

  if site is :inside(parent, i) {
    site_is_inside(parent, before)
    layout.part_is_inside(parent.layout(), i)
    change_is_local(parent, before, after)
    parent_follows(parent.view(before), i, after, site.root().shape.flag_count)
  }
}

spec fn changes_only_part(parent: View, i: Int, after: Memory, flag_count: Int) -> Bool {
  parent.has_part(i)
    and parent.fits()
    and 0 <= parent.flag
    and parent.end_flag() <= flag_count
    and after.is_same_outside(parent.memory, parent.part(i).span(), flag_count)
}

proof fn parent_follows(parent: View, i: Int, after: Memory, flag_count: Int) {
  require changes_only_part(parent, i, after, flag_count)
  claim parent.in_memory(after).has_part(i) and follows(parent, parent.part(i), after)

  changed = parent.in_memory(after)
  layout.part_is_inside(parent.layout, i)
  prove identical(changed.part(i), parent.part(i).in_memory(after))
  if parent.is_choice() {
    view.tags_go_by_bytes(changed, parent)
    prove changed.has_part(i)
    prove parent.slots() == parent.part(i).slots() and changed.slots() == changed.part(i).slots()
  } else {
    first_follow(parent, parent.part_count(), i, after, flag_count)
  }
}

spec fn first_own(parent: View, n: Int, reference: Reference) -> Int {
  parent.memory.references(parent.slots_of_first(n)).count_of(reference)
}

proof fn one_more_part(parent: View, n: Int) {
  require 0 < n <= parent.part_count()
  claim every reference: Reference {
    first_own(parent, n, reference)
      == first_own(parent, n - 1, reference) + parent.part(n - 1).owns(reference)
  }
}

proof fn first_follow(parent: View, n: Int, i: Int, after: Memory, flag_count: Int) {
  spec changed = parent.in_memory(after)

  require changes_only_part(parent, i, after, flag_count)
  require not parent.is_choice(), 0 <= n <= parent.part_count()

  claim every j in 0..n {
    if j != i and parent.part(j).is_sound() { changed.part(j).is_sound() }
  }

  claim every reference: Reference {
    first_own(changed, n, reference) - first_own(parent, n, reference)
      == if i < n {
        changed.part(i).owns(reference) - parent.part(i).owns(reference)
      } else {
        0
      }
  }

  decreases n

  if n > 0 {
    first_follow(parent, n - 1, i, after, flag_count)
    one_more_part(parent, n)
    one_more_part(changed, n)
    if i != n - 1 {
      neighbor_is_same(parent, i, n - 1, after, flag_count)
      view.same_owns_same(changed.part(n - 1), parent.part(n - 1))
    }
  }
}

proof fn neighbor_is_same(parent: View, i: Int, j: Int, after: Memory, flag_count: Int) {
  require changes_only_part(parent, i, after, flag_count), parent.has_part(j), i != j
  claim parent.in_memory(after).part(j).is_same_as(parent.part(j))

  layout.part_is_inside(parent.layout, j)
  layout.parts_are_apart(parent.layout, min(i, j), max(i, j))
}

// Changing a part only deactivates what's inside it. This site has a flag that isn't.
internal proof fn stays_active(
  site: Site,
  flag: Int,
  changed: Site,
  before: Memory,
  after: Memory,
) {
  require are_both_active(site, changed, before), site.has_flag(flag), not changed.has_flag(flag)
  require site.root_view(before).fits()
  require after.is_same_outside(before, changed.view(before).span(), site.root().shape.flag_count)

  claim site.is_active(after)

  if site is :inside(parent, i) {
    outer = parent.view(before)
    layout.part_is_inside(outer.layout, i)
    stays_active(parent, flag, changed, before, after)
    site_is_inside(parent, before)
    if outer.is_choice() {
      own_flag_tells(parent, changed, before)
      view.tags_go_by_bytes(parent.view(after), outer)
    }
  }
}

// A flag that's in each active part that has this byte.
spec fn flag_for(part: View, byte: Int) -> Int {
  decreases part.layout.shape.weight()

  i = part_with_byte(part, part.part_count(), byte)
  if part.has_part(i) { flag_for(part.part(i), byte) } else { part.flag }
}

spec fn part_has_byte(parent: View, i: Int, byte: Int) -> Bool {
  parent.has_part(i) and parent.part(i).at <= byte < parent.part(i).end()
}

// Which of the first `n` parts is active and has this byte, or else -1.
spec fn part_with_byte(parent: View, n: Int, byte: Int) -> Int {
  claim part_has_byte(parent, result, byte)
    or (result == -1 and every i in 0..n { not part_has_byte(parent, i, byte) })

  if n <= 0 {
    -1
  } else if part_has_byte(parent, n - 1, byte) {
    n - 1
  } else {
    part_with_byte(parent, n - 1, byte)
  }
}

proof fn flag_is_inside(part: View, byte: Int) {
  require part.at <= byte < part.end()
  claim part.flag <= flag_for(part, byte) < part.end_flag()
  decreases part.layout.shape.weight()

  i = part_with_byte(part, part.part_count(), byte)
  if part.has_part(i) {
    flag_is_inside(part.part(i), byte)
    layout.part_is_inside(part.layout, i)
  }
}

// Active parts that share a byte also share a flag.
internal proof fn flag_is_found(site: Site, memory: Memory, byte: Int) {
  spec part = site.view(memory)
  spec flag = flag_for(site.root_view(memory), byte)

  require site.is_active(memory), part.at <= byte < part.end()

  claim flag == flag_for(part, byte) and part.flag <= flag < part.end_flag()

  flag_is_inside(part, byte)
  if site is :inside(parent, i) {
    outer = parent.view(memory)
    layout.part_is_inside(outer.layout, i)
    prove identical(part, outer.part(i)) and part_has_byte(outer, i, byte)
    flag_is_found(parent, memory, byte)
    j = part_with_byte(outer, outer.part_count(), byte)
    if j != i { layout.parts_are_apart(outer.layout, min(i, j), max(i, j)) }
  }
}
