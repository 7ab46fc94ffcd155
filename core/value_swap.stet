// Swaps. A place's own bytes and flags are all that say what it holds, which cases it has selected
// and which of its parts are empty, so a swap needs no plan and no host.

part of value

// Gives a place in this value and one in `other` just what the other had. Each may be whole,
// partial or empty.
pub fn Value.swap_with(edit self, place: Place, edit other: Value, other_place: Place)
    fails Refusal {
  check_swap(self, place, other, other_place)
  swap_bytes(edit @bytes, place.at, edit other.bytes, other_place.at, place.layout.size())
  @flags.swap_with(place.flag, edit other.flags, other_place.flag, place.layout.shape.flag_count)
}

// Like `swap_with`, between two places of one value.
pub fn Value.swap_within(edit self, one: Place, other: Place) fails Refusal {
  check_swap(self, one, self, other)

  // Two active places of one layout either start at the same byte, or don't overlap.
  if one.at == other.at { return }
  (low, high) = (min(one.at, other.at), max(one.at, other.at))
  swap_bytes(edit @bytes[..high], low, edit @bytes[high..], 0, one.layout.size())
  @flags.swap_within(one.flag, other.flag, one.layout.shape.flag_count)
}

fn check_swap(value: Value, place: Place, other: Value, other_place: Place) fails Refusal {
  if not place.layout.is_same(other_place.layout) { fail :wrong_layout }
  other.check_active(other_place)
  value.check_active(place)
}

fn swap_bytes(edit one: [u8], at: Size, edit other: [u8], other_at: Size, size: Size) {
  require at + size <= one.size, other_at + size <= other.size

  for i in 0..size { swap(edit one[at + i], edit other[other_at + i]) }
}
