// Lemmas for why two active parts of a value only overlap if one is inside the other.

part of site

internal spec fn Site.has_flag(self, flag: Int) -> Bool {
  @flag() <= flag < @flag() + @layout().shape.flag_count
}

spec fn Site.weight(self) -> Int { @layout().shape.weight() }

internal spec fn are_both_active(one: Site, other: Site, memory: Memory) -> Bool {
  one.is_active(memory) and other.is_active(memory) and identical(one.root(), other.root())
}

spec fn part_has_flag(parent: View, i: Int, flag: Int) -> Bool {
  parent.has_part(i) and parent.part(i).flag <= flag < parent.part(i).end_flag()
}

// Which of the first `n` parts is active and has this flag, or else -1.
spec fn part_with_flag(parent: View, n: Int, flag: Int) -> Int {
  claim part_has_flag(parent, result, flag)
    or (result == -1 and every i in 0..n { not part_has_flag(parent, i, flag) })

  if n <= 0 { return -1 }
  if part_has_flag(parent, n - 1, flag) { n - 1 } else { part_with_flag(parent, n - 1, flag) }
}

// Goes into the active parts that have this flag, as far as the first that weighs at most `weight`.
spec fn descend(site: Site, memory: Memory, flag: Int, weight: Int) -> Site {
  decreases site.weight()

  parent = site.view(memory)
  i = part_with_flag(parent, parent.part_count(), flag)
  if site.weight() <= weight or not parent.has_part(i) { return site }
  descend(:inside(site, i), memory, flag, weight)
}

spec fn is_inside(inner: View, outer: View) -> Bool {
  outer.at <= inner.at
    and inner.end() <= outer.end()
    and outer.flag <= inner.flag
    and inner.end_flag() <= outer.end_flag()
}

proof fn descent_stays_inside(site: Site, memory: Memory, flag: Int, weight: Int) {
  claim is_inside(descend(site, memory, flag, weight).view(memory), site.view(memory))
  decreases site.weight()

  parent = site.view(memory)
  i = part_with_flag(parent, parent.part_count(), flag)
  if parent.has_part(i) {
    layout.part_is_inside(parent.layout, i)
    descent_stays_inside(:inside(site, i), memory, flag, weight)
  }
}

proof fn descent_passes(site: Site, memory: Memory, flag: Int, weight: Int) {
  require site.is_active(memory), site.has_flag(flag), weight <= site.weight()
  claim identical(
    descend(:whole(site.root()), memory, flag, weight),
    descend(site, memory, flag, weight),
  )

  if site is :inside(parent, i) {
    outer = parent.view(memory)
    layout.part_is_inside(outer.layout, i)
    prove identical(site.view(memory), outer.part(i)) and part_has_flag(outer, i, flag)
    descent_passes(parent, memory, flag, weight)
    j = part_with_flag(outer, outer.part_count(), flag)
    if j != i { layout.parts_are_apart(outer.layout, min(i, j), max(i, j)) }
    prove j == i
  }
}

// Of two active sites that share a flag, the lighter is the other, or is in one of its parts.
proof fn sites_nest(inner: Site, outer: Site, memory: Memory, flag: Int) {
  spec parent = outer.view(memory)

  require are_both_active(inner, outer, memory), inner.has_flag(flag), outer.has_flag(flag)
  require inner.weight() <= outer.weight()

  claim is_inside(inner.view(memory), parent)
  claim identical(inner, outer)
    or (inner.weight() < outer.weight()
      and part_has_flag(parent, part_with_flag(parent, parent.part_count(), flag), flag))

  descent_passes(inner, memory, flag, inner.weight())
  descent_passes(outer, memory, flag, inner.weight())
  prove identical(descend(outer, memory, flag, inner.weight()), inner)
  descent_stays_inside(outer, memory, flag, inner.weight())
}

// They share no byte and no flag.
internal spec fn are_apart(one: View, other: View) -> Bool {
  (one.end() <= other.at or other.end() <= one.at)
    and (one.end_flag() <= other.flag or other.end_flag() <= one.flag)
}

// No layout is a part of itself.
internal proof fn alike_are_apart(one: Site, other: Site, memory: Memory) {
  require are_both_active(one, other, memory), identical(one.layout(), other.layout())
  claim identical(one, other) or are_apart(one.view(memory), other.view(memory))

  byte = max(one.at(), other.at())
  if byte < one.view(memory).end() and byte < other.view(memory).end() {
    flag_is_found(one, memory, byte)
    flag_is_found(other, memory, byte)
  }

  flag = max(one.flag(), other.flag())
  if one.has_flag(flag) and other.has_flag(flag) { sites_nest(one, other, memory, flag) }
}
