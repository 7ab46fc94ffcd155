// Lemmas for why each call changes what a value owns by just what went in or out.

part of value

proof fn place_is_inside(value: Value, place: Place) {
  spec part = value.view(place)

  require value.can_judge(place), value.is_active(place)

  claim part.fits() and part.is_sound() and plan.has_no_collision(place.layout)
  claim part.end_flag() <= value.layout.shape.flag_count

  site.site_is_inside(place.site, value.memory())
}

proof fn place_is_replaced(before: Value, after: Value, place: Place) {
  require before.can_judge(place), before.is_active(place)
  require identical(after.layout, before.layout), after.differs_only_at(before, place)
  claim if after.view(place).is_sound() {
    after.has_traded(before, before.view(place).references(), after.view(place).references())
  }

  claim if before.holds_none(place) or place.layout.shape.is_plain {
    before.view(place).references().size == 0
  }

  claim if after.holds_none(place) or place.layout.shape.is_plain {
    after.view(place).references().size == 0 and after.view(place).is_sound()
  }

  site.change_is_local(place.site, before.memory(), after.memory())
  if before.holds_none(place) or place.layout.shape.is_plain {
    view.owns_nothing(before.view(place))
  }

  if after.holds_none(place) or place.layout.shape.is_plain { view.owns_nothing(after.view(place)) }
}

proof fn resource_is_held(value: Value, place: Place) {
  require place.layout.shape.form is :resource(_), value.holds_all(place)
  claim value.view(place).is_sound()
  claim value.view(place).references() == held_as(place, value.memory().handle(place.at))
}

proof fn case_starts_empty(before: Value, after: Value, case: Place, choice: Condition) {
  require before.can_judge(case), before.can_select(case), identical(after.layout, before.layout)
  require case.condition is some(own) and identical(own.value, choice),
    after.has_selected(before, case, choice)
  claim after.has_traded(before, [], []) and after.has_empty(case)

  if case.site is :inside(parent, i) {
    (was, now) = (parent.view(before.memory()), parent.view(after.memory()))
    site.site_is_inside(parent, before.memory())
    layout.part_is_inside(parent.layout(), i)
    prove was.holds_none()
    prove identical(now.part(i), after.view(case)) and now.has_part(i)
    view.owns_nothing(now.part(i))
    prove now.slots().size == 0 and now.is_sound()
    site.change_is_local(parent, before.memory(), after.memory())
  }
}

// `emptied` is how the flags were after the part had been emptied, and before the target was
// filled.
proof fn move_keeps_all(before: Value, emptied: Flags, after: Value, target: Place, part: Place) {
  spec middle = Memory { bytes: before.bytes, flags: emptied }
  spec gap = before.view(target).in_memory(middle)
  spec hole = before.view(part).in_memory(middle)
  spec flag_count = before.layout.shape.flag_count

  require can_judge_transfer(before, target, before, part),
    can_transfer(before, target, before, part)
  require identical(after.layout, before.layout), after.view(target).is_same_as(before.view(part))
  require site.changes_only(before.view(part), middle, flag_count),
    hole.holds_none(),
    gap.holds_none()
  require site.changes_only(gap, after.memory(), flag_count)

  claim after.has_traded(before, [], [])

  place_is_inside(before, part)
  if part.layout.shape.flag_count == 0 {
    site.change_is_local(part.site, before.memory(), after.memory())
    view.owns_nothing(before.view(part))
    view.owns_nothing(after.view(part))
    return
  }

  site.change_is_local(part.site, before.memory(), middle)
  site.stays_active(target.site, target.flag, part.site, before.memory(), middle)
  site.change_is_local(target.site, middle, after.memory())
  view.owns_nothing(hole)
  view.owns_nothing(gap)
  view.same_owns_same(after.view(target), before.view(part))
}

spec fn Value.bytes_of(self, place: Place) -> View {
  require @view(place).fits()

  view.of_bytes(place.layout, @bytes[place.at..@view(place).end()])
}

// A copy reads no flags, since its source is whole.
proof fn bytes_own_the_same(value: Value, part: Place) {
  require value.view(part).fits(), value.holds_all(part)
  claim value.bytes_of(part).references() == value.view(part).references()

  view.same_owns_same(value.bytes_of(part), value.view(part))
}

proof fn copy_is_in_place(
  before: Value,
  after: Value,
  target: Place,
  source: Value,
  part: Place,
  was: History?,
  now: History?,
) {
  require can_judge_transfer(before, target, source, part),
    can_transfer(before, target, source, part)
  require identical(after.layout, before.layout),
    after.differs_only_at(before, target),
    after.holds_all(target)
  require after.view(target).fits(), source.view(part).fits()
  require run.was_copied(after.bytes_of(target), source.bytes_of(part), was, now)
  claim run.was_copied(after.view(target), source.view(part), was, now)
  claim after.has_traded(before, [], after.view(target).references())

  place_is_inside(source, part)
  run.copy_is_anywhere(
    after.bytes_of(target),
    source.bytes_of(part),
    after.view(target),
    source.view(part),
    was,
    now,
  )
  view.copy_is_alike(after.view(target), source.view(part))
  place_is_replaced(before, after, target)
}

proof fn clone_is_in_place(value: Value, twin: Value, was: History?, now: History?) {
  spec copied = view.of_bytes(value.layout, twin.bytes)
  spec original = view.of_bytes(value.layout, value.bytes)

  require identical(twin.layout, value.layout), identical(twin.flags, value.flags)
  require value.whole().holds_all(), run.was_copied(copied, original, was, now)

  claim run.was_copied(twin.whole(), value.whole(), was, now)
  claim if value.is_sound() { twin.is_sound() }

  run.copy_is_anywhere(copied, original, twin.whole(), value.whole(), was, now)
  view.copy_is_alike(twin.whole(), value.whole())
}

// A whole part and an empty one share no flags, and so no bytes.
proof fn source_is_kept(before: Value, after: Value, target: Place, part: Place) {
  require can_judge_transfer(before, target, before, part),
    can_transfer(before, target, before, part)
  require identical(after.layout, before.layout), after.differs_only_at(before, target)
  claim after.view(part).is_same_as(before.view(part))

  place_is_inside(before, part)
  byte = max(target.at, part.at)
  if byte < before.view(target).end() and byte < before.view(part).end() {
    site.flag_is_found(target.site, before.memory(), byte)
    site.flag_is_found(part.site, before.memory(), byte)
  }
}
