// Assignments, which replace what a place holds. The target may be whole, partial or empty. It may
// also be an inactive case of an active choice, and then all that the choice holds is replaced.

part of value

// Copies a whole part of `source`, and only then releases what the copy replaces. If the host
// fails, what the copy had acquired is released, and this value is as it was.
pub fn Value.assign_copy_from<H: Host>(
  edit self,
  target: Place,
  source: Value,
  part: Place,
  edit host: H,
) fails Refusal | H.Failure {
  claim if fails { identical(self, old self) }
  claim if fails Refusal(_) { identical(host, old host) }
  claim (fails Refusal(_))
    == not (part.layout.is_copyable() and can_assign(old self, target, source, part))
  claim if can_judge_transfer(old self, target, source, part) {
    (was, now) = ((old host).history(), host.history())
    if succeeds {
      @has_assigned_copy(old self, target, source.view(part), was, now)
    } else {
      history.is_undone(source.view(part).references(), was, now)
    }
  }

  if not part.layout.is_copyable() { fail :uncopyable }
  check_assignment(self, target, source, part)
  contents = source.copy_out(part, edit host)
  @overwrite(target, contents, edit host)
  proof if can_judge_transfer(old self, target, source, part) {
    copy_is_stored(self, target, contents, source, part)
  }
}

// Like `assign_copy_from`, between two places of one value. The part may be in the case that the
// target replaces. If it's the target itself, nothing happens.
pub fn Value.assign_copy_within<H: Host>(edit self, target: Place, part: Place, edit host: H)
    fails Refusal | H.Failure {
  spec is_itself = identical(target.site, part.site)
  claim if fails or is_itself { identical(self, old self) }
  claim if (fails Refusal(_)) or is_itself { identical(host, old host) }
  claim (fails Refusal(_))
    == not (part.layout.is_copyable() and can_assign(old self, target, old self, part))
  claim if can_judge_transfer(old self, target, old self, part) and not is_itself {
    (was, now) = ((old host).history(), host.history())
    if succeeds {
      @has_assigned_copy(old self, target, (old self).view(part), was, now)
    } else {
      history.is_undone((old self).view(part).references(), was, now)
    }
  }

  claim if can_judge_transfer(old self, target, old self, part)
      and can_assign(old self, target, old self, part)
      and (old self).is_active(target) {
    @view(part).is_same_as((old self).view(part))
  } by {
    place_is_inside(old self, part)
    site.alike_are_apart(target.site, part.site, (old self).memory())
  }

  if not part.layout.is_copyable() { fail :uncopyable }
  check_assignment(self, target, self, part)
  if @is_already_there(target, part) { return }
  contents = @copy_out(part, edit host)
  @overwrite(target, contents, edit host)
  proof if can_judge_transfer(old self, target, old self, part) {
    copy_is_stored(self, target, contents, old self, part)
  }
}

// Releases what the target still owns, moves a whole part of `source` there, and leaves that part
// empty.
pub fn Value.assign_move_from<H: Host>(
  edit self,
  target: Place,
  edit source: Value,
  part: Place,
  edit host: H,
) fails Refusal {
  claim if fails {
    identical(self, old self) and identical(source, old source) and identical(host, old host)
  }

  claim succeeds == can_assign(old self, target, old source, part)
  claim source.bytes == (old source).bytes and source.is_same_outside(old source, part.span())
  claim if succeeds { source.holds_none(part) }
  claim if succeeds and can_judge_transfer(old self, target, old source, part) {
    moved = (old source).view(part).references()
    released = (old self).replaced(target).references()
    @has_overwritten(old self, target)
      and @view(target).is_same_as((old source).view(part))
      and source.has_traded(old source, moved, [])
      and @has_traded(old self, released, moved)
      and grows_by((old host).history(), host.history(), History { released })
  }

  check_assignment(self, target, source, part)
  source.mark(part, false)
  @overwrite(target, source.bytes[part.at..part.end()], edit host)
  proof if can_judge_transfer(old self, target, old source, part) {
    place_is_inside(old source, part)
    place_is_replaced(old source, source, part)
    view.same_owns_same(@view(target), (old source).view(part))
  }
}

// Like `assign_move_from`, between two places of one value. The part may be in the case that the
// target replaces, and then only the rest of that is released. If it's the target itself, nothing
// happens.
pub fn Value.assign_move_within<H: Host>(edit self, target: Place, part: Place, edit host: H)
    fails Refusal {
  spec is_itself = identical(target.site, part.site)
  claim if fails or is_itself { identical(self, old self) and identical(host, old host) }
  claim succeeds == can_assign(old self, target, old self, part)
  claim if succeeds and can_judge_transfer(old self, target, old self, part) and not is_itself {
    released = (old self).replaced(target).references_outside((old self).view(part))
    @has_moved_over(old self, target, part)
      and @view(target).is_same_as((old self).view(part))
      and @has_traded(old self, released, [])
      and grows_by((old host).history(), host.history(), History { released })
  }

  check_assignment(self, target, self, part)
  if @is_already_there(target, part) { return }
  contents = copy @bytes[part.at..part.end()]
  @mark(part, false)
  proof if can_judge_transfer(old self, target, old self, part) {
    rest_is_replaced(old self, self, target, part)
  }

  @overwrite(target, contents, edit host)
  proof if can_judge_transfer(old self, target, old self, part) {
    place_is_inside(old self, part)
    view.same_owns_same(@view(target), (old self).view(part))
  }
}

fn check_assignment(receiver: Value, target: Place, source: Value, part: Place) fails Refusal {
  claim succeeds == can_assign(receiver, target, source, part)

  if not target.layout.is_same(part.layout) { fail :wrong_layout }
  source.check_whole(part)
  if target.is_case { _ = receiver.active_choice_of(target) } else { receiver.check_active(target) }
}

// Two active places of one layout only start at the same byte if they're the same place, or have
// no bytes. But an inactive case starts where the active one does.
fn Value.is_already_there(self, target: Place, part: Place) -> Bool {
  proved require can_assign(self, target, self, part)
  claim if identical(target.site, part.site) {
    result
  } else if result and can_judge_transfer(self, target, self, part) {
    @has_nothing_at(target) and @has_nothing_at(part)
  }

  proof condition_is_right(target.condition, target.site, @memory())
  proof if can_judge_transfer(self, target, self, part) and @is_active(target) {
    same_start_is_same_place(self, target, part)
  }

  target.at == part.at and @meets(target.condition)
}

// Returns the bytes of a copy of a whole part. The caller has to store them, as they own resources.
fn Value.copy_out<H: Host>(self, part: Place, edit host: H) -> List<u8> fails H.Failure {
  claim if @can_judge(part) and @has_whole(part) {
    (was, now) = ((old host).history(), host.history())
    if succeeds {
      run.was_copied(view.of_bytes(part.layout, result), @view(part), was, now)
    } else {
      history.is_undone(@view(part).references(), was, now)
    }
  }

  proof if @can_judge(part) and @has_whole(part) {
    place_is_inside(self, part)
    bytes_own_the_same(self, part)
  }

  original = @bytes[part.at..part.end()]
  var contents = copy original
  run.acquire_all(part.layout, original, edit contents, edit host)
  proof if @can_judge(part) and @has_whole(part) {
    twin = view.of_bytes(part.layout, contents)
    (was, now) = ((old host).history(), host.history())
    run.copy_is_anywhere(twin, @bytes_of(part), twin, @view(part), was, now)
  }

  contents
}

// Releases what's in the target's way, and makes it active and whole, with these bytes.
fn Value.overwrite<H: Host>(edit self, target: Place, contents: [u8], edit host: H) {
  spec can_judge = (old self).can_judge(target) and (old self).can_overwrite(target)
  claim @has_bytes(target, contents)
  claim if can_judge {
    released = (old self).replaced(target).references()
    @has_overwritten(old self, target)
      and grows_by((old host).history(), host.history(), History { released })
      and if @view(target).is_sound() {
        @has_traded(old self, released, @view(target).references())
      }
  }

  proof if can_judge { replaced_is_found(self, target) }
  if @meets(target.condition) {
    run.clean_up(target.layout, target.at, target.flag, @bytes, @flags, edit host)
    @mark(target, true)
  } else {
    choice = target.condition else panic("an inactive place has a condition")
    run.clean_up(choice.layout, choice.at, choice.flag, @bytes, @flags, edit host)
    @bytes.store_le32(choice.at, choice.tag)
    @flags.fill(choice.flag, choice.end_flag, true)
  }

  @bytes[target.at..target.end()].copy_from(contents)
  proof if can_judge { place_is_overwritten(old self, self, target) }
}
