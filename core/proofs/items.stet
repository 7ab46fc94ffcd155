// Lemmas for why an array owns what its ranges do, and a range what its bytes and flags say.

part of items

internal proof fn are_in_order(range: Items, i: Int, j: Int) {
  require i <= j
  claim range.at(i) <= range.at(j) and range.flag(i) <= range.flag(j)

  mul_monotonic(i, j, range.first.layout.shape.size)
  mul_monotonic(i, j, range.first.layout.shape.flag_count)
}

internal proof fn range_is_inside(array: View, start: Int, end: Int) {
  spec range = of(array, start, end)

  require is_range_of(array.layout, start, end)

  claim array.at <= range.at(start) <= range.at(end) <= array.end()
  claim array.flag <= range.flag(start) <= range.flag(end) <= array.end_flag()

  are_in_order(range, 0, start)
  are_in_order(range, start, end)
  are_in_order(range, end, array.part_count())
}

internal proof fn range_splits(range: Items, cut: Int) {
  require range.start <= cut <= range.end
  claim range.references()
    == range.between(range.start, cut).references() + range.between(cut, range.end).references()
  decreases range.end - cut

  if cut < range.end { range_splits(range.between(range.start, range.end - 1), cut) }
}

internal proof fn array_owns_its_items(array: View, n: Int) {
  require is_range_of(array.layout, 0, n)
  claim array.memory.references(array.slots_of_first(n)) == of(array, 0, n).references()
  decreases n

  if n > 0 {
    array_owns_its_items(array, n - 1)
    prove identical(array.part(n - 1), of(array, 0, n).item(n - 1))
  }
}

proof fn item_is_same(one: Items, other: Items, i: Int) {
  spec j = i - one.start + other.start

  require one.are_same_as(other), one.start <= i < one.end

  claim one.item(i).is_same_as(other.item(j))

  are_in_order(one, one.start, i)
  are_in_order(one, i + 1, one.end)
  are_in_order(other, other.start, j)
  are_in_order(other, j + 1, other.end)
  (bytes, flags) = (one.at(i) - one.at(one.start), one.flag(i) - one.flag(one.start))
  prove other.at(j) == other.at(other.start) + bytes
  prove other.flag(j) == other.flag(other.start) + flags
  prove every k in 0..one.first.layout.shape.size {
    one.item(i).byte(k) == other.item(j).byte(k)
  } by {
    prove one.item(one.start).byte(bytes + k) == other.item(other.start).byte(bytes + k)
  }

  prove every k in 0..one.first.layout.shape.flag_count {
    one.item(i).mark(k) == other.item(j).mark(k)
  } by {
    prove one.item(one.start).mark(flags + k) == other.item(other.start).mark(flags + k)
  }
}

// A range that's stored, or left alone, owns what it did.
internal proof fn same_own_same(one: Items, other: Items) {
  require one.are_same_as(other), one.count() >= 0
  claim one.references() == other.references()
  claim if other.are_sound() { one.are_sound() }

  first_own_same(one, other, one.count())
}

proof fn first_own_same(one: Items, other: Items, n: Int) {
  spec ours = one.between(one.start, one.start + n)

  require one.are_same_as(other), 0 <= n <= one.count()

  claim ours.references() == other.between(other.start, other.start + n).references()
  claim if other.are_sound() { ours.are_sound() }

  decreases n

  if n > 0 {
    first_own_same(one, other, n - 1)
    item_is_same(one, other, one.start + n - 1)
    view.same_owns_same(one.item(one.start + n - 1), other.item(other.start + n - 1))
  }
}

// A change to one range leaves another range of its array alone.
internal proof fn neighbors_are_same(
  array: View,
  changed: Items,
  start: Int,
  end: Int,
  after: Memory,
) {
  require identical(changed, of(array, changed.start, changed.end))
  require array.fits(), 0 <= array.flag, changes_only(changed, after, array.end_flag())
  require is_range_of(array.layout, start, end), end <= changed.start or changed.end <= start
  claim of(array.in_memory(after), start, end).are_same_as(of(array, start, end))

  range_is_inside(array, start, end)
  if end <= changed.start {
    are_in_order(changed, end, changed.start)
  } else {
    are_in_order(changed, changed.end, start)
  }
}

proof fn array_splits(array: View, start: Int, end: Int) {
  spec all = of(array, 0, array.part_count())
  spec earlier = of(array, 0, start)
  spec range = of(array, start, end)
  spec later = of(array, end, all.end)

  require is_range_of(array.layout, start, end)

  claim array.references() == earlier.references() + range.references() + later.references()
  claim array.is_sound() == (earlier.are_sound() and range.are_sound() and later.are_sound())

  array_owns_its_items(array, all.end)
  range_splits(all, end)
  range_splits(of(array, 0, end), start)
  prove every i in 0..all.end { identical(array.part(i), all.item(i)) }
  prove array.is_sound() == all.are_sound()
}

// An array gains and loses just what a range of it does.
internal proof fn array_follows(array: View, start: Int, end: Int, after: Memory) {
  spec changed = array.in_memory(after)
  spec was = of(array, start, end)
  spec now = of(changed, start, end)

  require array.fits(), 0 <= array.flag, is_range_of(array.layout, start, end)
  require changes_only(was, after, array.end_flag())

  claim if array.is_sound() and now.are_sound() { changed.is_sound() }
  claim every reference: Reference {
    changed.owns(reference) - array.owns(reference)
      == now.references().count_of(reference) - was.references().count_of(reference)
  }

  count = array.part_count()
  array_splits(array, start, end)
  array_splits(changed, start, end)
  neighbors_are_same(array, was, 0, start, after)
  neighbors_are_same(array, was, end, count, after)
  same_own_same(of(changed, 0, start), of(array, 0, start))
  same_own_same(of(changed, end, count), of(array, end, count))
}
