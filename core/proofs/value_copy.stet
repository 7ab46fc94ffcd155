// Lemmas for why a copy owns just what it acquired, and leaves its source alone.

part of value

spec fn Value.bytes_of(self, place: Place) -> View {
  require @view(place).fits()

  view.of_bytes(place.layout, @bytes[place.at..@view(place).end()])
}

// A copy reads no flags, since its source is whole.
proof fn bytes_own_the_same(value: Value, part: Place) {
  require value.view(part).fits(), value.holds_all(part)
  claim value.bytes_of(part).references() == value.view(part).references()

  view.same_owns_same(value.bytes_of(part), value.view(part))
}

proof fn copy_is_in_place(
  before: Value,
  after: Value,
  target: Place,
  source: Value,
  part: Place,
  was: History?,
  now: History?,
) {
  require can_judge_transfer(before, target, source, part),
    can_transfer(before, target, source, part)
  require after.is_same_outside(before, target.span()), after.holds_all(target)
  require after.view(target).fits(), source.view(part).fits()
  require run.was_copied(after.bytes_of(target), source.bytes_of(part), was, now)
  claim run.was_copied(after.view(target), source.view(part), was, now)
  claim after.has_traded(before, [], after.view(target).references())

  place_is_inside(source, part)
  run.copy_is_anywhere(
    after.bytes_of(target),
    source.bytes_of(part),
    after.view(target),
    source.view(part),
    was,
    now,
  )
  view.copy_is_alike(after.view(target), source.view(part))
  place_is_replaced(before, after, target)
}

proof fn clone_is_in_place(value: Value, twin: Value, was: History?, now: History?) {
  spec copied = view.of_bytes(value.layout, twin.bytes)
  spec original = view.of_bytes(value.layout, value.bytes)

  require identical(twin.layout, value.layout), identical(twin.flags, value.flags)
  require value.root_view().holds_all(), run.was_copied(copied, original, was, now)

  claim run.was_copied(twin.root_view(), value.root_view(), was, now)
  claim if value.is_sound() { twin.is_sound() }

  run.copy_is_anywhere(copied, original, twin.root_view(), value.root_view(), was, now)
  view.copy_is_alike(twin.root_view(), value.root_view())
}

// A whole part and an empty one share no flags, and so no bytes.
proof fn source_is_kept(before: Value, after: Value, target: Place, part: Place) {
  require can_judge_transfer(before, target, before, part),
    can_transfer(before, target, before, part)
  require after.is_same_outside(before, target.span())
  claim after.view(part).is_same_as(before.view(part))

  place_is_inside(before, part)
  byte = max(target.at, part.at)
  if byte < before.view(target).end() and byte < before.view(part).end() {
    site.flag_is_found(target.site, before.memory(), byte)
    site.flag_is_found(part.site, before.memory(), byte)
  }
}
