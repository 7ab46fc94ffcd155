// The terms in which a Value's claims are written.

part of value

spec fn Value.memory(self) -> Memory { Memory { bytes: @bytes, flags: @flags } }
spec fn Value.root_view(self) -> View { View { memory: @memory(), layout: @layout } }

spec fn Value.view(self, place: Place) -> View {
  View { memory: @memory(), layout: place.layout, at: place.at, flag: place.flag }
}

spec fn Value.items(self, array: Place, start: Int, end: Int) -> Items {
  items.of(@view(array), start, end)
}

spec fn Value.holds_all(self, place: Place) -> Bool {
  every flag in place.flag..place.end_flag() { @flags.is_set(flag) }
}

spec fn Value.holds_none(self, place: Place) -> Bool {
  every flag in place.flag..place.end_flag() { not @flags.is_set(flag) }
}

// When a call is valid.

spec fn Value.accepts(self, place: Place) -> Bool {
  place.site.root().shape.digest == @layout.shape.digest
}

spec fn Value.is_active(self, place: Place) -> Bool {
  @accepts(place) and place.site.is_active(@memory())
}

spec fn Value.has_whole(self, place: Place) -> Bool { @is_active(place) and @holds_all(place) }
spec fn Value.has_empty(self, place: Place) -> Bool { @is_active(place) and @holds_none(place) }

spec fn Value.has_active_choice(self, case: Place) -> Bool {
  @accepts(case)
    and case.site.is_case()
    and case.site is :inside(choice, _)
    and choice.is_active(@memory())
}

spec fn Value.can_select(self, case: Place) -> Bool {
  @has_active_choice(case) and case.site is :inside(choice, _) and not @flags.is_set(choice.flag())
}

spec fn can_transfer(receiver: Value, target: Place, source: Value, part: Place) -> Bool {
  target.layout.shape.digest == part.layout.shape.digest
    and source.has_whole(part)
    and receiver.has_empty(target)
}

// An assignment replaces what its target holds, or for an inactive case, what its choice holds.
spec fn Value.replaced_site(self, target: Place) -> Site {
  :inside(parent, _) = target.site else return target.site
  if target.site.is_case() and not target.site.is_active(@memory()) { parent } else { target.site }
}

spec fn Value.can_overwrite(self, target: Place) -> Bool {
  @accepts(target) and @replaced_site(target).is_active(@memory())
}

spec fn can_assign(receiver: Value, target: Place, source: Value, part: Place) -> Bool {
  target.layout.shape.digest == part.layout.shape.digest
    and source.has_whole(part)
    and receiver.can_overwrite(target)
}

spec fn Value.has_range(self, array: Place, start: Int, end: Int) -> Bool {
  @is_active(array) and items.is_range_of(array.layout, start, end)
}

spec fn can_assign_range(
  receiver: Value,
  array: Place,
  start: Int,
  end: Int,
  source: Value,
  part: Place,
) -> Bool {
  receiver.has_range(array, start, end)
    and items.item_layout(array.layout).shape.digest == part.layout.shape.digest
    and part.layout.shape.is_copyable
    and source.has_whole(part)
}

spec fn can_swap(value: Value, place: Place, other: Value, other_place: Place) -> Bool {
  place.layout.shape.digest == other_place.layout.shape.digest
    and value.is_active(place)
    and other.is_active(other_place)
}

// What a call changes.

spec fn Value.has_bytes(self, place: Place, bytes: [u8]) -> Bool {
  end = @view(place).end()
  end <= @bytes.size and @bytes[place.at..end] == bytes
}

spec fn Value.is_same_outside(self, before: Value, changed: Span) -> Bool {
  identical(@layout, before.layout)
    and @memory().is_same_outside(before.memory(), changed, @flags.room())
}

// The tag was stored, and the choice's flags were set, except for the case's own.
spec fn Value.has_selected(self, before: Value, case: Place, choice: Condition) -> Bool {
  @memory().tag(choice.at) == choice.tag
    and keeps_other_bytes(@bytes, before.bytes, choice.at, choice.at + 4)
    and every flag in 0..@flags.room() {
      @flags.is_set(flag)
        == (before.flags.is_set(flag)
          or (choice.flag <= flag < choice.end_flag and not case.span().has_flag(flag)))
    }
}

spec fn Value.replaced(self, target: Place) -> View { @replaced_site(target).view(@memory()) }

// The target is active and whole, and nothing has changed outside what it replaced.
spec fn Value.has_overwritten(self, before: Value, target: Place) -> Bool {
  @has_whole(target) and @is_same_outside(before, before.replaced(target).span())
}

// The same, except that the part is empty, unless it was in what was replaced.
spec fn Value.has_moved_over(self, before: Value, target: Place, part: Place) -> Bool {
  replaced = before.replaced(target)
  @has_whole(target)
    and (if before.is_active(target) { @holds_none(part) })
    and keeps_other_bytes(@bytes, before.bytes, replaced.at, replaced.end())
    and every flag in 0..@flags.room() {
      replaced.span().has_flag(flag)
        or @flags.is_set(flag) == (before.flags.is_set(flag) and not part.span().has_flag(flag))
    }
}

// The host copied each of the original's resources, and only then released just what was replaced.
// The target owns those copies.
spec fn Value.has_assigned_copy(
  self,
  before: Value,
  target: Place,
  original: View,
  was: History?,
  now: History?,
) -> Bool {
  (acquired, released) = (@view(target).references(), before.replaced(target).references())
  calls = History { copied: original.references(), acquired, released, early_releases: 0 }
  @has_overwritten(before, target)
    and @view(target).is_copy_of(original)
    and @has_traded(before, released, acquired)
    and grows_by(was, now, calls)
}

// The array is still active, and its range is whole, with just these bytes. Nothing else has
// changed.
spec fn Value.has_stored_items(
  self,
  before: Value,
  array: Place,
  start: Int,
  end: Int,
  contents: [u8],
) -> Bool {
  (was, now) = (before.items(array, start, end), @items(array, start, end))
  @is_active(array)
    and now.are_same_as(items.of_bytes(items.item_layout(array.layout), contents, end - start))
    and @flags.room() == before.flags.room()
    and @is_same_outside(before, was.span())
    and if now.are_sound() { @has_traded(before, was.references(), now.references()) }
}

// Each item in the range is a whole copy of the original, and nothing else has changed. For each
// but the one that's `kept`, the host copied the original's resources, which that item now owns.
// Only then did it release just what those items had owned.
spec fn Value.has_assigned_range(
  self,
  before: Value,
  array: Place,
  start: Int,
  end: Int,
  kept: Int?,
  original: View,
  was: History?,
  now: History?,
) -> Bool {
  (replaced, range) = (before.items(array, start, end), @items(array, start, end))
  (acquired, released) = (range.references_except(kept), replaced.references_except(kept))
  copied = originals_for(start, end, kept, original)
  @is_active(array)
    and range.are_copies_of(original)
    and @is_same_outside(before, replaced.span())
    and @has_traded(before, released, acquired)
    and grows_by(was, now, History { copied, acquired, released, early_releases: 0 })
}

// Which item the part is, if it's one in this range of the array.
spec fn index_in_range(array: Place, start: Int, end: Int, part: Place) -> Int? {
  :inside(parent, i) = part.site else return none
  if identical(parent, array.site) and start <= i < end { i } else { none }
}

// The original's resources, once for each item that needs a copy of them.
spec fn originals_for(start: Int, end: Int, kept: Int?, original: View) -> [Reference] {
  original.references().repeat(max(if kept is none { end - start } else { end - start - 1 }, 0))
}

// The place is still active, and has just what `given` had. Nothing else has changed.
spec fn Value.has_received(self, before: Value, place: Place, given: View) -> Bool {
  @is_active(place)
    and @view(place).is_same_as(given)
    and @is_same_outside(before, place.span())
    and @has_traded(before, before.view(place).references(), given.references())
}

// Each of the two places has just what the other had, and nothing else has changed.
spec fn Value.has_swapped(self, before: Value, one: Place, other: Place) -> Bool {
  @view(one).is_same_as(before.view(other))
    and @view(other).is_same_as(before.view(one))
    and @bytes.size == before.bytes.size
    and (every i in 0..@bytes.size {
      one.span().has_byte(i) or other.span().has_byte(i) or @bytes[i] == before.bytes[i]
    })
    and every flag in 0..@flags.room() {
      one.span().has_flag(flag)
        or other.span().has_flag(flag)
        or @flags.is_set(flag) == before.flags.is_set(flag)
    }
}

// The two have the same layout, bytes and flags.
internal spec fn Value.is_same_as(self, other: Value) -> Bool {
  @root_view().is_same_as(other.root_view())
}

// What a value owns.

// How many of its initialized, active fields hold this.
internal spec fn Value.owns(self, reference: Reference) -> Int { @root_view().owns(reference) }

// It starts sound, and each call keeps it so.
internal spec fn Value.is_sound(self) -> Bool { @root_view().is_sound() }

// It owns just what it did before, less what's `lost` and plus what's `gained`.
spec fn Value.has_traded(self, before: Value, lost: [Reference], gained: [Reference]) -> Bool {
  @is_sound() and every reference: Reference {
    @owns(reference)
      == before.owns(reference) - lost.count_of(reference) + gained.count_of(reference)
  }
}

// The claims about ownership have this as their condition. Only a collision of SHA-256 can make it
// false: in the layout, with the place's layout, or in an earlier call.
internal spec fn Value.can_judge(self, place: Place) -> Bool {
  @is_sound() and plan.has_no_collision(@layout) and not collide(place.site.root(), @layout)
}

internal spec fn can_judge_transfer(
  receiver: Value,
  target: Place,
  source: Value,
  part: Place,
) -> Bool {
  receiver.can_judge(target) and source.can_judge(part) and not collide(target.layout, part.layout)
}

spec fn can_judge_range(receiver: Value, array: Place, source: Value, part: Place) -> Bool {
  receiver.can_judge(array)
    and source.can_judge(part)
    and not collide(items.item_layout(array.layout), part.layout)
}

internal spec fn collide(one: Layout, other: Layout) -> Bool {
  one.shape.digest == other.shape.digest and not identical(one, other)
}

// What a place owns if it's a resource and holds this handle.
internal spec fn held_as(place: Place, handle: u64) -> [Reference] {
  if place.layout.shape.form is :resource(resource) { [Reference { resource, handle }] } else { [] }
}
