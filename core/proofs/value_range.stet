// Lemmas for why an assignment to a range trades just what its items owned for their copies.

part of value

proof fn items_are_overwritten(before: Value, after: Value, array: Place, start: Int, end: Int) {
  spec was = before.items(array, start, end)
  spec now = after.items(array, start, end)

  require before.can_judge(array), before.has_range(array, start, end)
  require identical(after.layout, before.layout)
  require items.changes_only(was, after.memory(), after.flags.room())

  claim after.is_active(array)
  claim if now.are_sound() { after.has_traded(before, was.references(), now.references()) }

  place_is_inside(before, array)
  items.range_is_inside(before.view(array), start, end)
  items.array_follows(before.view(array), start, end, after.memory())
  site.change_is_local(array.site, before.memory(), after.memory())
  place_is_replaced(before, after, array)
}

proof fn no_bytes_need_no_work(
  value: Value,
  array: Place,
  start: Int,
  end: Int,
  kept: Int?,
  source: Value,
  part: Place,
  now: History?,
) {
  require can_judge_range(value, array, source, part)
  require can_assign_range(value, array, start, end, source, part)
  require if kept is some(i) { start <= i < end }
  claim if start == end or part.layout.shape.size == 0 {
    value.has_assigned_range(value, array, start, end, kept, source.view(part), now, now)
  }

  if part.layout.shape.size > 0 { return }
  place_is_inside(value, array)
  place_is_inside(source, part)
  view.owns_nothing(source.view(part))
  items.nothing_is_copied(value.items(array, start, end), source.view(part))
  if kept is some(i) {
    items.nothing_is_copied(value.items(array, start, i), source.view(part))
    items.nothing_is_copied(value.items(array, i + 1, end), source.view(part))
  }
}
