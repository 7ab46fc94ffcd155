// Lemmas for why an assignment to a range trades just what its items owned for their copies.

part of value

proof fn items_are_overwritten(before: Value, after: Value, array: Place, start: Int, end: Int) {
  spec was = before.items(array, start, end)
  spec now = after.items(array, start, end)

  require before.can_judge(array), before.has_range(array, start, end)
  require identical(after.layout, before.layout)
  require items.changes_only(was, after.memory(), after.flags.room())

  claim after.is_active(array)
  claim if now.are_sound() { after.has_traded(before, was.references(), now.references()) }

  place_is_inside(before, array)
  items.range_is_inside(before.view(array), start, end)
  items.array_follows(before.view(array), start, end, after.memory())
  site.change_is_local(array.site, before.memory(), after.memory())
  place_is_replaced(before, after, array)
}
