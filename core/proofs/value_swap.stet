// Lemmas for why a swap neither makes nor loses a resource.

part of value

proof fn place_receives(before: Value, after: Value, place: Place, given: View) {
  require before.can_judge(place), before.is_active(place), given.is_sound()
  require after.is_same_outside(before, place.span())
  require after.view(place).is_same_as(given)
  claim after.has_received(before, place, given)

  site.change_is_local(place.site, before.memory(), after.memory())
  view.same_owns_same(after.view(place), given)
}

// It's as if `one` had changed first, and then `other`.
proof fn swap_keeps_all(before: Value, after: Value, one: Place, other: Place) {
  require can_judge_transfer(before, one, before, other), can_swap(before, one, before, other)
  require identical(after.layout, before.layout), after.flags.room() == before.flags.room()
  require after.has_swapped(before, one, other), one.at != other.at
  claim after.is_active(one) and after.is_active(other) and after.has_traded(before, [], [])

  (was, now) = (before.memory(), after.memory())
  place_is_inside(before, one)
  place_is_inside(before, other)
  middle = halfway(before, after, one, other)
  site.change_is_local(one.site, was, middle)
  site.alike_stays_active(other.site, one.site, was, middle)
  site.change_is_local(other.site, middle, now)
  site.alike_stays_active(one.site, other.site, middle, now)
  view.same_owns_same(one.site.view(middle), before.view(other))
  view.same_owns_same(other.site.view(middle), before.view(other))
  view.same_owns_same(after.view(other), before.view(one))
}

// The memory in which `one` has its new contents, and `other` still has its old ones.
spec fn halfway(before: Value, after: Value, one: Place, other: Place) -> Memory {
  require before.view(one).fits(), after.view(one).fits(), after.flags.room() == before.flags.room()

  end = before.view(one).end()
  bytes = before.bytes[..one.at] + after.bytes[one.at..end] + before.bytes[end..]
  (low, high) = if one.flag < other.flag {
    (after.flags, before.flags)
  } else {
    (before.flags, after.flags)
  }

  cut = max(one.flag, other.flag)
  Memory { bytes, flags: if cut < low.room() { low.followed_by(high, cut) } else { low } }
}
