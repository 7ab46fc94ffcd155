// Lemmas for why each call changes what a value owns by just what went in or out.

part of value

proof fn place_is_inside(value: Value, place: Place) {
  spec part = value.view(place)

  require value.can_judge(place), value.is_active(place)

  claim part.fits() and part.is_sound() and plan.has_no_collision(place.layout)
  claim part.end_flag() <= value.layout.shape.flag_count

  site.site_is_inside(place.site, value.memory())
}

proof fn place_is_replaced(before: Value, after: Value, place: Place) {
  require before.can_judge(place), before.is_active(place)
  require after.is_same_outside(before, place.span())
  claim if after.view(place).is_sound() {
    after.has_traded(before, before.view(place).references(), after.view(place).references())
  }

  claim if before.holds_none(place) or place.layout.shape.is_plain {
    before.view(place).references().size == 0
  }

  claim if after.holds_none(place) or place.layout.shape.is_plain {
    after.view(place).references().size == 0 and after.view(place).is_sound()
  }

  site.change_is_local(place.site, before.memory(), after.memory())
  if before.holds_none(place) or place.layout.shape.is_plain {
    view.owns_nothing(before.view(place))
  }

  if after.holds_none(place) or place.layout.shape.is_plain { view.owns_nothing(after.view(place)) }
}

proof fn resource_is_held(value: Value, place: Place) {
  require place.layout.shape.form is :resource(_), value.holds_all(place)
  claim value.view(place).is_sound()
  claim value.view(place).references() == held_as(place, value.memory().handle(place.at))
}

proof fn case_starts_empty(before: Value, after: Value, case: Place, choice: Condition) {
  require before.can_judge(case), before.can_select(case), identical(after.layout, before.layout)
  require case.condition is some(own) and identical(own.value, choice),
    after.has_selected(before, case, choice)
  claim after.has_traded(before, [], []) and after.has_empty(case)

  if case.site is :inside(parent, i) {
    (was, now) = (parent.view(before.memory()), parent.view(after.memory()))
    site.site_is_inside(parent, before.memory())
    layout.part_is_inside(parent.layout(), i)
    prove was.holds_none()
    prove identical(now.part(i), after.view(case)) and now.has_part(i)
    view.owns_nothing(now.part(i))
    prove now.slots().size == 0 and now.is_sound()
    site.change_is_local(parent, before.memory(), after.memory())
  }
}
