// Lemmas for why an assignment to a range trades just what its items owned for their copies.

part of value

proof fn items_are_overwritten(before: Value, after: Value, array: Place, start: Int, end: Int) {
  spec was = before.items(array, start, end)
  spec now = after.items(array, start, end)

  require before.can_judge(array), before.has_range(array, start, end)
  require after.is_same_outside(before, was.span())

  claim after.is_active(array)
  claim if now.are_sound() { after.has_traded(before, was.references(), now.references()) }

  place_is_inside(before, array)
  items.range_is_inside(before.view(array), start, end)
  items.array_follows(before.view(array), start, end, after.memory())
  site.change_is_local(array.site, before.memory(), after.memory())
}

proof fn no_bytes_need_no_work(
  value: Value,
  array: Place,
  start: Int,
  end: Int,
  kept: Int?,
  source: Value,
  part: Place,
  now: History?,
) {
  require can_judge_range(value, array, source, part)
  require can_assign_range(value, array, start, end, source, part)
  require if kept is some(i) { start <= i < end }
  claim if start == end or part.layout.shape.size == 0 {
    value.has_assigned_range(value, array, start, end, kept, source.view(part), now, now)
  }

  if part.layout.shape.size > 0 { return }
  place_is_inside(value, array)
  place_is_inside(source, part)
  view.owns_nothing(source.view(part))
  items.nothing_is_copied(value.items(array, start, end), source.view(part))
  if kept is some(i) {
    items.nothing_is_copied(value.items(array, start, i), source.view(part))
    items.nothing_is_copied(value.items(array, i + 1, end), source.view(part))
  }
}

// Both are active, and the part has the layout of the array's items.
spec fn Value.has_array_of(self, array: Place, start: Int, end: Int, part: Place) -> Bool {
  can_judge_range(self, array, self, part)
    and @has_range(array, start, end)
    and @is_active(part)
    and identical(items.item_layout(array.layout), part.layout)
}

// Such a part is either an item in the range, or shares no byte and no flag with it.
proof fn part_is_item_or_apart(value: Value, array: Place, start: Int, end: Int, part: Place) {
  spec range = value.items(array, start, end)
  spec original = value.view(part)

  require value.has_array_of(array, start, end, part), part.layout.shape.size > 0

  claim if index_in_range(array, start, end, part) is some(i) {
    identical(original, range.item(i))
  } else if start < end {
    (original.end() <= range.at(start) or range.at(end) <= original.at)
      and (original.end_flag() <= range.flag(start) or range.flag(end) <= original.flag)
  }

  decreases end - start

  if start < end {
    last = Site.inside(array.site, end - 1)
    site.alike_are_apart(last, part.site, value.memory())
    part_is_item_or_apart(value, array, start, end - 1, part)
  }
}

proof fn index_is_found(value: Value, array: Place, start: Int, end: Int, part: Place, index: Int) {
  spec range = value.items(array, start, end)

  require value.has_array_of(array, start, end, part)
  require range.at(index) <= part.at < range.at(index + 1)

  claim (index_in_range(array, start, end, part) else end)
    == if start <= index < end { index } else { end }

  part_is_item_or_apart(value, array, start, end, part)
}

proof fn source_outlasts_range(
  before: Value,
  after: Value,
  array: Place,
  start: Int,
  end: Int,
  part: Place,
) {
  require before.has_array_of(array, start, end, part), part.layout.shape.size > 0
  require after.is_same_outside(before, before.items(array, start, end).span()),
    after.is_active(array)
  require index_in_range(array, start, end, part) is none
  claim after.is_active(part) and after.view(part).is_same_as(before.view(part))

  count = array.layout.shape.part_count()
  place_is_inside(before, part)
  place_is_inside(before, array)
  items.range_is_inside(before.view(array), start, end)
  part_is_item_or_apart(before, array, start, end, part)
  part_is_item_or_apart(before, array, 0, count, part)
  if start == end {
    site.change_is_local(part.site, before.memory(), after.memory())
  } else if index_in_range(array, 0, count, part) is none {
    site.stays_active(part.site, part.flag, array.site, before.memory(), after.memory())
  }
}

// The items before the source were stored in `middle`, and then those after it in `after`.
proof fn sides_make_the_range(
  before: Value,
  middle: Value,
  after: Value,
  array: Place,
  start: Int,
  end: Int,
  part: Place,
  copies: [u8],
  split: Int,
) {
  spec kept = index_in_range(array, start, end, part)
  spec stop = kept else end
  spec resume = min(stop + 1, end)
  spec original = before.view(part)
  spec earlier = middle.items(array, start, stop)
  spec later = after.items(array, resume, end)
  spec range = after.items(array, start, end)
  spec released = before.items(array, start, end).references_except(kept)
  spec twins = items.of_bytes(part.layout, copies, earlier.count() + later.count())

  require before.has_array_of(array, start, end, part)
  require before.holds_all(part), part.layout.shape.size > 0
  require twins.fit(), twins.are_copies_of(original)
  require split == twins.at(earlier.count()), 0 <= split <= copies.size
  require identical(middle.layout, before.layout), identical(after.layout, before.layout)
  require middle.has_stored_items(before, array, start, stop, copies[..split])
  require if middle.is_sound() {
    after.has_stored_items(middle, array, resume, end, copies[split..])
  }

  claim middle.is_sound()
  claim after.is_same_outside(before, range.span()) and range.are_copies_of(original)
  claim after.is_active(part) and after.view(part).is_same_as(original)
  claim range.references_except(kept) == twins.references()
  claim after.has_traded(before, released, twins.references())
  claim released
    == before.items(array, start, stop).references() + middle.items(array, resume, end).references()

  place_is_inside(before, array)
  place_is_inside(before, part)
  items.copies_are_divided(copies, earlier.count(), later.count(), original)
  items.copies_are_stored(
    earlier,
    items.of_bytes(part.layout, copies[..split], earlier.count()),
    original,
  )
  items.copies_are_stored(
    later,
    items.of_bytes(part.layout, copies[split..], later.count()),
    original,
  )
  items.offsets_ascend(range, start, resume)
  items.offsets_ascend(range, stop, end)
  part_is_item_or_apart(before, array, start, end, part)
  source_outlasts_range(before, middle, array, start, stop, part)
  source_outlasts_range(middle, after, array, resume, end, part)
  items.neighbors_are_same(
    before.view(array),
    before.items(array, start, stop),
    resume,
    end,
    middle.memory(),
  )
  items.neighbors_are_same(
    middle.view(array),
    middle.items(array, resume, end),
    start,
    stop,
    after.memory(),
  )
  items.same_own_same(middle.items(array, resume, end), before.items(array, resume, end))
  items.copies_are_stored(after.items(array, start, stop), earlier, original)
  prove if kept is some(i) {
    range.item(i).holds_all() and range.item(i).is_copy_of(original)
  }
}
