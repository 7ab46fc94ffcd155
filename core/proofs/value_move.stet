// The lemma for why a move within a value neither makes nor loses a resource.

part of value

// `emptied` is how the flags were after the part had been emptied, and before the target was
// filled.
proof fn move_keeps_all(before: Value, emptied: Flags, after: Value, target: Place, part: Place) {
  spec middle = Memory { bytes: before.bytes, flags: emptied }
  spec gap = before.view(target).in_memory(middle)
  spec hole = before.view(part).in_memory(middle)
  spec flag_count = before.layout.shape.flag_count

  require can_judge_transfer(before, target, before, part),
    can_transfer(before, target, before, part)
  require identical(after.layout, before.layout), after.view(target).is_same_as(before.view(part))
  require middle.is_same_outside(before.memory(), part.span(), flag_count),
    hole.holds_none(),
    gap.holds_none()
  require after.memory().is_same_outside(middle, target.span(), flag_count)

  claim after.has_traded(before, [], [])

  place_is_inside(before, part)
  if part.layout.shape.flag_count == 0 {
    site.change_is_local(part.site, before.memory(), after.memory())
    view.owns_nothing(before.view(part))
    view.owns_nothing(after.view(part))
    return
  }

  site.change_is_local(part.site, before.memory(), middle)
  site.stays_active(target.site, target.flag, part.site, before.memory(), middle)
  site.change_is_local(target.site, middle, after.memory())
  view.owns_nothing(hole)
  view.owns_nothing(gap)
  view.same_owns_same(after.view(target), before.view(part))
}
