// Copies of a whole part to an empty place, or of a whole value to a new one.

part of value

// Returns a copy of a whole value. If the host fails, what the copy had acquired is released.
pub fn Value.clone<H: Host>(self, edit host: H) -> Value fails Refusal | H.Failure {
  claim if fails Refusal(_) { identical(host, old host) }
  claim (fails Refusal(_)) == not (@layout.is_copyable() and @root_view().holds_all())
  claim if succeeds {
    identical(result.layout, @layout) and result.root_view().holds_all()
  }

  claim if plan.has_no_collision(@layout) {
    (was, now) = ((old host).history(), host.history())
    if succeeds {
      run.was_copied(result.root_view(), @root_view(), was, now)
        and if @is_sound() { result.is_sound() }
    } else {
      history.is_undone(@root_view().references(), was, now)
    }
  }

  if not @layout.is_copyable() { fail :uncopyable }
  if not @flags.are_all(0, @layout.shape.flag_count, true) { fail :not_whole }

  proof view.same_owns_same(view.of_bytes(@layout, @bytes), @root_view())
  var bytes = copy @bytes
  run.acquire_all(@layout, @bytes, edit bytes, edit host)
  twin = Value { layout: @layout, bytes, flags: @flags }
  proof if plan.has_no_collision(@layout) {
    clone_is_in_place(self, twin, (old host).history(), host.history())
  }

  twin
}

// Copies a whole part of `source` to an empty place in this value. If the host fails, what the copy
// had acquired is released, and the place is still empty.
pub fn Value.copy_from<H: Host>(edit self, target: Place, source: Value, part: Place, edit host: H)
    fails Refusal | H.Failure {
  claim if fails Refusal(_) { identical(self, old self) and identical(host, old host) }
  claim (fails Refusal(_))
    == not (part.layout.is_copyable() and can_transfer(old self, target, source, part))
  claim if succeeds { @holds_all(target) } else { identical(@flags, old @flags) }
  claim @is_same_outside(old self, target.span())
  claim if can_judge_transfer(old self, target, source, part) {
    (was, now) = ((old host).history(), host.history())
    if succeeds {
      run.was_copied(@view(target), source.view(part), was, now)
        and @has_traded(old self, [], @view(target).references())
    } else {
      history.is_undone(source.view(part).references(), was, now) and @has_traded(old self, [], [])
    }
  } by {
    if (old self).is_active(target) { place_is_replaced(old self, self, target) }
  }

  if not part.layout.is_copyable() { fail :uncopyable }
  check_transfer(self, target, source, part)
  proof if source.can_judge(part) {
    place_is_inside(source, part)
    bytes_own_the_same(source, part)
  }

  run.duplicate(target.layout, source.bytes, part.at, edit @bytes, target.at, edit host)
  @mark(target, true)
  proof if can_judge_transfer(old self, target, source, part) {
    copy_is_in_place(old self, self, target, source, part, (old host).history(), host.history())
  }
}

// Like `copy_from`, between two places of one value.
pub fn Value.copy_within<H: Host>(edit self, target: Place, part: Place, edit host: H)
    fails Refusal | H.Failure {
  claim if fails Refusal(_) { identical(self, old self) and identical(host, old host) }
  claim (fails Refusal(_))
    == not (part.layout.is_copyable() and can_transfer(old self, target, old self, part))
  claim if succeeds { @holds_all(target) } else { identical(@flags, old @flags) }
  claim @is_same_outside(old self, target.span())
  claim if can_judge_transfer(old self, target, old self, part) {
    (was, now) = ((old host).history(), host.history())
    if succeeds {
      run.was_copied(@view(target), (old self).view(part), was, now)
        and @has_traded(old self, [], @view(target).references())
    } else {
      history.is_undone((old self).view(part).references(), was, now)
        and @has_traded(old self, [], [])
    }
  } by {
    if (old self).is_active(target) { place_is_replaced(old self, self, target) }
  }

  claim if can_judge_transfer(old self, target, old self, part)
      and can_transfer(old self, target, old self, part) {
    @view(part).is_same_as((old self).view(part))
  } by {
    source_is_kept(old self, self, target, part)
  }

  if not part.layout.is_copyable() { fail :uncopyable }
  check_transfer(self, target, self, part)
  proof if @can_judge(part) {
    place_is_inside(self, part)
    bytes_own_the_same(self, part)
  }

  run.duplicate_within(target.layout, edit @bytes, part.at, target.at, edit host)
  @mark(target, true)
  proof if can_judge_transfer(old self, target, old self, part) {
    copy_is_in_place(old self, self, target, old self, part, (old host).history(), host.history())
  }
}
