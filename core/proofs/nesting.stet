// Lemmas for why two active parts of a value only overlap if one is inside the other.

part of site

internal spec fn Site.has_flag(self, flag: Int) -> Bool {
  @flag() <= flag < @flag() + @layout().shape.flag_count
}

spec fn Site.weight(self) -> Int { @layout().shape.weight() }

internal spec fn are_both_active(one: Site, other: Site, memory: Memory) -> Bool {
  one.is_active(memory) and other.is_active(memory) and identical(one.root(), other.root())
}

spec fn part_has_flag(parent: View, i: Int, flag: Int) -> Bool {
  parent.has_part(i) and parent.part(i).flag <= flag < parent.part(i).end_flag()
}

// Which of the first `n` parts is active and has this flag, or else -1.
spec fn part_with_flag(parent: View, n: Int, flag: Int) -> Int {
  claim part_has_flag(parent, result, flag)
    or (result == -1 and every i in 0..n { not part_has_flag(parent, i, flag) })

  if n <= 0 { return -1 }
  if part_has_flag(parent, n - 1, flag) { n - 1 } else { part_with_flag(parent, n - 1, flag) }
}

// Goes into the active parts that have this flag, as far as the first that weighs at most `weight`.
spec fn descend(site: Site, memory: Memory, flag: Int, weight: Int) -> Site {
  decreases site.weight()

  parent = site.view(memory)
  i = part_with_flag(parent, parent.part_count(), flag)
  if site.weight() <= weight or not parent.has_part(i) { return site }
  descend(:inside(site, i), memory, flag, weight)
}

spec fn is_inside(inner: View, outer: View) -> Bool {
  outer.at <= inner.at
    and inner.end() <= outer.end()
    and outer.flag <= inner.flag
    and inner.end_flag() <= outer.end_flag()
}

proof fn descent_stays_inside(site: Site, memory: Memory, flag: Int, weight: Int) {
  claim is_inside(descend(site, memory, flag, weight).view(memory), site.view(memory))
  decreases site.weight()

  parent = site.view(memory)
  i = part_with_flag(parent, parent.part_count(), flag)
  if parent.has_part(i) {
    layout.part_is_inside(parent.layout, i)
    descent_stays_inside(:inside(site, i), memory, flag, weight)
  }
}

proof fn descent_passes(site: Site, memory: Memory, flag: Int, weight: Int) {
  require site.is_active(memory), site.has_flag(flag), weight <= site.weight()
  claim identical(
    descend(:top(site.root()), memory, flag, weight),
    descend(site, memory, flag, weight),
  )

  if site is :inside(parent, i) {
    outer = parent.view(memory)
    layout.part_is_inside(outer.layout, i)
    prove identical(site.view(memory), outer.part(i)) and part_has_flag(outer, i, flag)
    descent_passes(parent, memory, flag, weight)
    j = part_with_flag(outer, outer.part_count(), flag)
    if j != i { layout.parts_are_apart(outer.layout, min(i, j), max(i, j)) }
    prove j == i
  }
}

// Of two active sites that share a flag, the lighter is the other, or is in one of its parts.
proof fn sites_nest(inner: Site, outer: Site, memory: Memory, flag: Int) {
  spec parent = outer.view(memory)

  require are_both_active(inner, outer, memory), inner.has_flag(flag), outer.has_flag(flag)
  require inner.weight() <= outer.weight()

  claim is_inside(inner.view(memory), parent)
  claim identical(inner, outer)
    or (inner.weight() < outer.weight()
      and part_has_flag(parent, part_with_flag(parent, parent.part_count(), flag), flag))

  // The way down from the root ends at the inner site.
  descent_passes(inner, memory, flag, inner.weight())

  // It goes through the outer one too.
  descent_passes(outer, memory, flag, inner.weight())
  descent_stays_inside(outer, memory, flag, inner.weight())
}

// They share no byte and no flag.
internal spec fn are_apart(one: View, other: View) -> Bool {
  (one.end() <= other.at or other.end() <= one.at)
    and (one.end_flag() <= other.flag or other.end_flag() <= one.flag)
}

// No layout is a part of itself.
internal proof fn alike_are_apart(one: Site, other: Site, memory: Memory) {
  require are_both_active(one, other, memory), identical(one.layout(), other.layout())
  claim identical(one, other) or are_apart(one.view(memory), other.view(memory))

  byte = max(one.at(), other.at())
  if byte < one.view(memory).end() and byte < other.view(memory).end() {
    flag_is_found(one, memory, byte)
    flag_is_found(other, memory, byte)
  }

  flag = max(one.flag(), other.flag())
  if one.has_flag(flag) and other.has_flag(flag) { sites_nest(one, other, memory, flag) }
}

// A handle or a tag is in another active part if its flag is, or one of its first four bytes.
proof fn own_flag_tells(site: Site, other: Site, memory: Memory) {
  spec part = site.view(memory)
  spec hole = other.view(memory)

  require are_both_active(site, other, memory), part.layout.shape.form is :resource(_) | :choice(_)

  claim if other.has_flag(part.flag) {
    is_inside(part, hole)
  } else {
    max(part.at, hole.at) >= min(part.at + 4, hole.end())
  }

  byte = max(part.at, hole.at)
  if other.has_flag(part.flag) {
    if site.weight() <= other.weight() {
      sites_nest(site, other, memory, part.flag)
    } else {
      sites_nest(other, site, memory, part.flag)
    }
  } else if byte < min(part.at + 4, hole.end()) {
    flag_is_found(site, memory, byte)
    flag_is_found(other, memory, byte)
  }
}

// In `after`, the site's flags are clear, and nothing else has changed.
internal spec fn is_emptied(site: Site, before: Memory, after: Memory) -> Bool {
  after.bytes == before.bytes
    and site.view(after).holds_none()
    and after.is_same_outside(before, site.view(before).span(), site.root().shape.flag_count)
}

// Once a part is emptied, any other has just the resources that were outside it, in the same order.
internal proof fn rest_is_left(site: Site, emptied: Site, before: Memory, after: Memory) {
  spec part = site.view(before)

  require are_both_active(site, emptied, before), is_emptied(emptied, before, after)

  claim site.view(after).slots() == view.outside(part.slots(), emptied.view(before))

  decreases (site.weight(), part.part_count() + 1)

  site_is_inside(site, before)
  match part.layout.shape.form {
    :plain => {}
    :resource(_) => own_flag_tells(site, emptied, before)
    :choice(_) => {
      own_flag_tells(site, emptied, before)
      view.slots_are_in_order(part)
      prove after.tag(part.at) == part.tag()
      if part.has_part(part.tag()) {
        rest_is_left(:inside(site, part.tag()), emptied, before, after)
      }
    }
    :record(_) | :array(_, _) => first_are_left(site, part.part_count(), emptied, before, after)
  }
}

proof fn first_are_left(site: Site, n: Int, emptied: Site, before: Memory, after: Memory) {
  spec part = site.view(before)

  require are_both_active(site, emptied, before), is_emptied(emptied, before, after)
  require not part.is_choice(), 0 <= n <= part.part_count()

  claim site.view(after).slots_of_first(n)
    == view.outside(part.slots_of_first(n), emptied.view(before))

  decreases (site.weight(), n)

  if n > 0 {
    first_are_left(site, n - 1, emptied, before, after)
    rest_is_left(:inside(site, n - 1), emptied, before, after)
  }
}

// A change to one part can't deactivate another of the same layout.
internal proof fn alike_stays_active(site: Site, changed: Site, before: Memory, after: Memory) {
  require are_both_active(site, changed, before), identical(site.layout(), changed.layout())
  require site.root_view(before).fits()
  require after.is_same_outside(before, changed.view(before).span(), site.root().shape.flag_count)
  claim site.is_active(after)
  claim identical(site, changed) or are_apart(site.view(before), changed.view(before))

  alike_are_apart(site, changed, before)
  if identical(site, changed) or site.layout().shape.flag_count == 0 {
    change_is_local(site, before, after)
  } else {
    stays_active(site, site.flag(), changed, before, after)
  }
}

// Nor can it deactivate a choice that has more flags, or change its case.
internal proof fn larger_choice_is_kept(
  choice: Site,
  changed: Site,
  before: Memory,
  after: Memory,
) {
  require are_both_active(choice, changed, before), choice.view(before).is_choice()
  require changed.layout().shape.flag_count < choice.layout().shape.flag_count
  require choice.root_view(before).fits(), is_emptied(changed, before, after)
  claim choice.is_active(after) and after.is_set(choice.flag()) == before.is_set(choice.flag())
  claim after.tag(choice.at()) == before.tag(choice.at())

  site_is_inside(choice, before)
  own_flag_tells(choice, changed, before)
  stays_active(choice, choice.flag(), changed, before, after)
}
