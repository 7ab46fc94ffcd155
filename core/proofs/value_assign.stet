// Lemmas for why an assignment trades just what it replaces for what it stores.

part of value

spec fn Value.choice_view(self, choice: Condition) -> View {
  View { memory: @memory(), layout: choice.layout, at: choice.at, flag: choice.flag }
}

proof fn replaced_is_found(value: Value, target: Place) {
  spec replaced = value.replaced(target)

  require value.can_judge(target), value.can_overwrite(target)

  claim replaced.fits() and plan.has_no_collision(replaced.layout)
  claim replaced.end_flag() <= value.layout.shape.flag_count
  claim is_met(target.condition, value.memory()) == value.is_active(target)
  claim if value.is_active(target) { identical(replaced, value.view(target)) }
  claim if not value.is_active(target) {
    target.condition is some(choice)
      and identical(replaced, value.choice_view(choice.value))
      and choice.end_flag == replaced.end_flag()
      and replaced.is_choice()
      and target.at == choice.at + 4
      and target.flag == choice.flag + 1
      and value.view(target).end() <= replaced.end()
      and value.view(target).end_flag() <= choice.end_flag
  }

  condition_is_right(target.condition, target.site, value.memory())
  site.site_is_inside(value.replaced_site(target), value.memory())
}

proof fn place_is_overwritten(before: Value, after: Value, target: Place) {
  spec replaced = before.replaced(target)

  require before.can_judge(target), before.can_overwrite(target)
  require replaced.in_memory(after.memory()).holds_all()
  require after.is_same_outside(before, replaced.span())
  require before.is_active(target)
    or (target.condition is some(choice) and after.memory().tag(choice.at) == choice.tag)

  claim after.has_overwritten(before, target)
  claim if after.view(target).is_sound() {
    after.has_traded(before, replaced.references(), after.view(target).references())
  }

  replaced_is_found(before, target)
  site.change_is_local(before.replaced_site(target), before.memory(), after.memory())
  if not before.is_active(target) and target.site is :inside(_, i) {
    now = replaced.in_memory(after.memory())
    prove identical(now.part(i), after.view(target)) and now.has_part(i)
    prove now.slots() == after.view(target).slots()
    prove if after.view(target).is_sound() { now.is_sound() }
  }
}

proof fn copy_is_stored(value: Value, target: Place, contents: [u8], source: Value, part: Place) {
  spec twin = view.of_bytes(part.layout, contents)

  require source.can_judge(part), source.has_whole(part), twin.is_copy_of(source.view(part))
  require identical(target.layout, part.layout)
  require value.has_bytes(target, contents), value.holds_all(target)

  claim value.view(target).is_copy_of(source.view(part)) and value.view(target).is_sound()
  claim value.view(target).references() == twin.references()

  place_is_inside(source, part)
  view.same_owns_same(value.view(target), twin)
  view.copy_is_alike(value.view(target), source.view(part))
}

// The place is active, and has no bytes.
spec fn Value.has_nothing_at(self, place: Place) -> Bool {
  @is_active(place)
    and @view(place).fits()
    and place.layout.shape.size == 0
    and @view(place).references().size == 0
}

proof fn same_start_is_same_place(value: Value, one: Place, other: Place) {
  require can_judge_transfer(value, one, value, other), identical(one.layout, other.layout)
  require value.is_active(one), value.is_active(other)
  claim if one.at == other.at and not identical(one.site, other.site) {
    value.has_nothing_at(one) and value.has_nothing_at(other)
  }

  site.alike_are_apart(one.site, other.site, value.memory())
  place_is_inside(value, one)
  if one.layout.shape.size == 0 {
    view.owns_nothing(value.view(one))
    view.owns_nothing(value.view(other))
  }
}

// Emptying the part doesn't change which place is replaced, but only what that owns.
proof fn rest_is_replaced(before: Value, after: Value, target: Place, part: Place) {
  spec replaced = before.replaced(target)

  require can_judge_transfer(before, target, before, part), can_assign(before, target, before, part)
  require not identical(target.site, part.site)
  require after.bytes == before.bytes,
    after.is_same_outside(before, part.span()),
    after.holds_none(part)

  claim after.has_traded(before, before.view(part).references(), [])
  claim after.can_overwrite(target)
  claim identical(after.replaced(target), replaced.in_memory(after.memory()))
  claim after.replaced(target).references() == replaced.references_outside(before.view(part))
  claim if before.is_active(target) { site.are_apart(replaced, before.view(part)) }

  (was, now) = (before.memory(), after.memory())
  place_is_replaced(before, after, part)
  replaced_is_found(before, target)
  if before.is_active(target) {
    site.alike_stays_active(target.site, part.site, was, now)
  } else {
    site.larger_choice_is_kept(before.replaced_site(target), part.site, was, now)
  }

  prove identical(after.replaced_site(target), before.replaced_site(target))
  site.rest_is_left(before.replaced_site(target), part.site, was, now)
}
