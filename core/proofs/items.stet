// Lemmas for why an array owns what its ranges do, and a range what its bytes and flags say.

part of items

internal proof fn offsets_ascend(range: Items, i: Int, j: Int) {
  require i <= j
  claim range.at(i) <= range.at(j) and range.flag(i) <= range.flag(j)
}

internal proof fn range_is_inside(array: View, start: Int, end: Int) {
  spec range = of(array, start, end)

  require is_range_of(array.layout, start, end)

  claim array.at <= range.at(start) <= range.at(end) <= array.end()
  claim array.flag <= range.flag(start) <= range.flag(end) <= array.end_flag()
}

internal proof fn range_splits(range: Items, cut: Int) {
  require range.start <= cut <= range.end
  claim range.references()
    == range.between(range.start, cut).references() + range.between(cut, range.end).references()
  decreases range.end - cut

  if cut < range.end { range_splits(range.between(range.start, range.end - 1), cut) }
}

internal proof fn array_owns_its_items(array: View, n: Int) {
  require is_range_of(array.layout, 0, n)
  claim array.memory.references(array.slots_of_first(n)) == of(array, 0, n).references()
  decreases n

  if n > 0 { array_owns_its_items(array, n - 1) }
}

proof fn item_is_same(one: Items, other: Items, i: Int) {
  spec j = i - one.start + other.start

  require one.are_same_as(other), one.start <= i < one.end

  claim one.item(i).is_same_as(other.item(j))

  // Each item starts inside its range.
  offsets_ascend(one, one.start, i)
  offsets_ascend(other, other.start, j)

  // Each item also ends inside its range.
  offsets_ascend(one, i + 1, one.end)
  offsets_ascend(other, j + 1, other.end)
}

// A range that's stored, or left alone, owns what it did.
internal proof fn same_own_same(one: Items, other: Items) {
  require one.are_same_as(other), one.count() >= 0
  claim one.references() == other.references()
  claim if other.are_sound() { one.are_sound() }

  first_own_same(one, other, one.count())
}

proof fn first_own_same(one: Items, other: Items, n: Int) {
  spec ours = one.between(one.start, one.start + n)

  require one.are_same_as(other), 0 <= n <= one.count()

  claim ours.references() == other.between(other.start, other.start + n).references()
  claim if other.are_sound() { ours.are_sound() }

  decreases n

  if n > 0 {
    first_own_same(one, other, n - 1)
    item_is_same(one, other, one.start + n - 1)
    view.same_owns_same(one.item(one.start + n - 1), other.item(other.start + n - 1))
  }
}

// A change to one range leaves another range of its array alone.
internal proof fn neighbors_are_same(
  array: View,
  changed: Items,
  start: Int,
  end: Int,
  after: Memory,
) {
  require identical(changed, of(array, changed.start, changed.end))
  require array.fits(),
    0 <= array.flag,
    after.is_same_outside(array.memory, changed.span(), array.end_flag())
  require is_range_of(array.layout, start, end), end <= changed.start or changed.end <= start
  claim of(array.in_memory(after), start, end).are_same_as(of(array, start, end))

  range_is_inside(array, start, end)
  if end <= changed.start {
    offsets_ascend(changed, end, changed.start)
  } else {
    offsets_ascend(changed, changed.end, start)
  }
}

proof fn array_splits(array: View, start: Int, end: Int) {
  spec all = of(array, 0, array.part_count())
  spec earlier = of(array, 0, start)
  spec range = of(array, start, end)
  spec later = of(array, end, all.end)

  require is_range_of(array.layout, start, end)

  claim array.references() == earlier.references() + range.references() + later.references()
  claim array.is_sound() == (earlier.are_sound() and range.are_sound() and later.are_sound())

  array_owns_its_items(array, all.end)
  range_splits(all, end)
  range_splits(of(array, 0, end), start)
  prove every i in 0..all.end { identical(array.part(i), all.item(i)) }
  prove array.is_sound() == all.are_sound()
}

// An array gains and loses just what a range of it does.
internal proof fn array_follows(array: View, start: Int, end: Int, after: Memory) {
  spec changed = array.in_memory(after)
  spec was = of(array, start, end)
  spec now = of(changed, start, end)

  require array.fits(), 0 <= array.flag, is_range_of(array.layout, start, end)
  require after.is_same_outside(array.memory, was.span(), array.end_flag())

  claim if array.is_sound() and now.are_sound() { changed.is_sound() }
  claim every reference: Reference {
    changed.owns(reference) - array.owns(reference)
      == now.references().count_of(reference) - was.references().count_of(reference)
  }

  count = array.part_count()
  array_splits(array, start, end)
  array_splits(changed, start, end)

  // The items on both sides of the range are as they were.
  neighbors_are_same(array, was, 0, start, after)
  neighbors_are_same(array, was, end, count, after)
  same_own_same(of(changed, 0, start), of(array, 0, start))
  same_own_same(of(changed, end, count), of(array, end, count))
}

// Items that have no bytes are copies of their like already.
internal proof fn nothing_is_copied(range: Items, original: View) {
  require identical(range.first.layout, original.layout), original.layout.shape.size == 0
  require range.fit(), original.fits()
  claim range.are_copies_of(original) and range.references().size == 0
  decreases range.count()

  if range.count() > 0 {
    nothing_is_copied(range.between(range.start, range.end - 1), original)
    view.owns_nothing(range.item(range.end - 1))
  }
}

proof fn repeats_are_same(bytes: [u8], count: Int, i: Int) {
  require 0 <= i < count
  claim 0 <= i * bytes.size and i * bytes.size + bytes.size <= bytes.repeat(count).size
  claim every k in 0..bytes.size { bytes.repeat(count)[i * bytes.size + k] == bytes[k] }
  decreases count

  if i < count - 1 { repeats_are_same(bytes, count - 1, i) }
}

// The array is whole, and its bytes are a whole original's, once for each item.
spec fn repeats(array: View, original: View) -> Bool {
  array.layout.shape.form is :array(item, count)
    and identical(item, original.layout)
    and array.fits()
    and original.fits()
    and original.holds_all()
    and identical(
      array,
      view.of_bytes(array.layout, original.memory.bytes[original.at..original.end()].repeat(count)),
    )
}

proof fn item_repeats(array: View, original: View, i: Int) {
  require repeats(array, original), 0 <= i < array.part_count()
  claim array.part(i).is_same_as(original)

  repeats_are_same(original.memory.bytes[original.at..original.end()], array.part_count(), i)
}

proof fn first_repeat(array: View, original: View, n: Int) {
  require repeats(array, original), 0 <= n <= array.part_count()
  claim of(array, 0, n).references() == original.references().repeat(n)
  decreases n

  if n > 0 {
    first_repeat(array, original, n - 1)
    item_repeats(array, original, n - 1)
    view.same_owns_same(array.part(n - 1), original)
  }
}

internal proof fn references_repeat(array: View, original: View) {
  require repeats(array, original)
  claim array.references() == original.references().repeat(array.part_count())

  array_owns_its_items(array, array.part_count())
  first_repeat(array, original, array.part_count())
}

internal proof fn each_item_is_copied(twin: View, array: View, original: View) {
  spec copies = of(twin, 0, array.part_count())

  require repeats(array, original), twin.is_copy_of(array), twin.memory.flags is none

  claim copies.are_copies_of(original) and copies.references() == twin.references()

  array_owns_its_items(twin, copies.end)
  prove every i in 0..copies.end { copies.item(i).is_copy_of(original) } by {
    item_repeats(array, original, i)
    view.part_is_copy(twin, array, i)
    run.copy_is_anywhere(twin.part(i), array.part(i), twin.part(i), original, none, none)
  }
}

// It doesn't matter where the copies are.
internal proof fn copies_are_stored(stored: Items, copies: Items, original: View) {
  require stored.are_same_as(copies), stored.count() >= 0
  require copies.are_copies_of(original), original.is_sound()
  claim stored.are_copies_of(original) and stored.are_sound()
  claim stored.references() == copies.references()

  same_own_same(stored, copies)
  prove every i in stored.start..stored.end {
    stored.item(i).holds_all() and stored.item(i).is_copy_of(original) and stored.item(i).is_sound()
  } by {
    item_is_same(stored, copies, i)
    same_is_copy_too(stored.item(i), copies.item(i - stored.start + copies.start), original)
  }
}

// What has a copy's bytes and flags is a copy too.
proof fn same_is_copy_too(stored: View, twin: View, original: View) {
  require stored.is_same_as(twin), twin.holds_all(), twin.is_copy_of(original), original.is_sound()
  claim stored.holds_all() and stored.is_copy_of(original) and stored.is_sound()

  view.copy_is_alike(stored, original)
}

internal proof fn copies_are_divided(bytes: [u8], count: Int, rest: Int, original: View) {
  spec all = of_bytes(original.layout, bytes, count + rest)
  spec cut = count * original.layout.shape.size

  require 0 <= count, 0 <= rest, all.fit(), 0 <= cut <= bytes.size, all.are_copies_of(original)
  require original.is_sound()

  claim of_bytes(original.layout, bytes[..cut], count).are_copies_of(original)
  claim of_bytes(original.layout, bytes[cut..], rest).are_copies_of(original)
  claim all.references()
    == of_bytes(original.layout, bytes[..cut], count).references()
      + of_bytes(original.layout, bytes[cut..], rest).references()

  range_splits(all, count)
  copies_are_stored(of_bytes(original.layout, bytes[..cut], count), all.between(0, count), original)
  copies_are_stored(
    of_bytes(original.layout, bytes[cut..], rest),
    all.between(count, all.end),
    original,
  )
}
