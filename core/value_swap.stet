// Swaps. A place's own bytes and flags are all that say what it holds, which cases it has selected
// and which of its parts are empty, so a swap needs no plan and no host.

part of value

// Gives a place in this value and one in `other` just what the other had. Each may be whole,
// partial or empty.
pub fn Value.swap_with(edit self, place: Place, edit other: Value, other_place: Place)
    fails Refusal {
  claim if fails { identical(self, old self) and identical(other, old other) }
  claim succeeds == can_swap(old self, place, old other, other_place)
  claim identical(other.layout, (old other).layout)
  claim if succeeds and can_judge_transfer(old self, place, old other, other_place) {
    (ours, theirs) = ((old self).view(place), (old other).view(other_place))
    @has_received(old self, place, theirs) and other.has_received(old other, other_place, ours)
  }

  check_swap(self, place, other, other_place)
  swap_bytes(edit @bytes, place.at, edit other.bytes, other_place.at, place.layout.size())
  @flags.swap_with(place.flag, edit other.flags, other_place.flag, place.layout.shape.flag_count)
  proof if can_judge_transfer(old self, place, old other, other_place) {
    place_is_inside(old self, place)
    place_is_inside(old other, other_place)
    place_receives(old self, self, place, (old other).view(other_place))

    // The same holds in the other direction.
    place_receives(old other, other, other_place, (old self).view(place))
  }
}

// Like `swap_with`, between two places of one value.
pub fn Value.swap_within(edit self, one: Place, other: Place) fails Refusal {
  claim if fails or identical(one.site, other.site) { identical(self, old self) }
  claim succeeds == can_swap(old self, one, old self, other)
  claim if succeeds and can_judge_transfer(old self, one, old self, other) {
    @has_swapped(old self, one, other)
      and @is_active(one)
      and @is_active(other)
      and @has_traded(old self, [], [])
  }

  check_swap(self, one, self, other)
  proof if can_judge_transfer(self, one, self, other) {
    place_is_inside(self, one)
    place_is_inside(self, other)
    site.alike_are_apart(one.site, other.site, @memory())
  }

  // Two active places of one layout either start at the same byte, or don't overlap.
  if one.at == other.at { return }
  (low, high) = (min(one.at, other.at), max(one.at, other.at))
  swap_bytes(edit @bytes[..high], low, edit @bytes[high..], 0, one.layout.size())
  @flags.swap_within(one.flag, other.flag, one.layout.shape.flag_count)
  proof if can_judge_transfer(old self, one, old self, other) {
    swap_keeps_all(old self, self, one, other)
  }
}

fn check_swap(value: Value, place: Place, other: Value, other_place: Place) fails Refusal {
  claim succeeds == can_swap(value, place, other, other_place)

  if not place.layout.is_same(other_place.layout) { fail :wrong_layout }
  other.check_active(other_place)
  value.check_active(place)
}

fn swap_bytes(edit one: [u8], at: Size, edit other: [u8], other_at: Size, size: Size) {
  require at + size <= one.size, other_at + size <= other.size
  claim has_taken_bytes(one, old one, at, old other, other_at, size)
  claim has_taken_bytes(other, old other, other_at, old one, at, size)

  for i in 0..size { swap(edit one[at + i], edit other[other_at + i]) }
}

spec fn has_taken_bytes(
  now: [u8],
  was: [u8],
  at: Size,
  giver: [u8],
  from: Size,
  size: Int,
) -> Bool {
  now.size == was.size and from + size <= giver.size and every i in 0..now.size {
    now[i] == if at <= i < at + size { giver[i - at + from] } else { was[i] }
  }
}
