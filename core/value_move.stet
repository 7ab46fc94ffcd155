// Moves of a whole part to an empty place. Its resources only change owners, so a move needs no
// host.

part of value

// Moves a whole part of `source` to an empty place in this value, and leaves that part empty.
pub fn Value.move_from(edit self, target: Place, edit source: Value, part: Place) fails Refusal {
  claim if fails { identical(self, old self) and identical(source, old source) }
  claim succeeds == can_transfer(old self, target, old source, part)
  claim if succeeds { source.holds_none(part) and @holds_all(target) }
  claim if succeeds and identical(target.layout, part.layout) {
    @view(target).is_same_as((old source).view(part))
  }

  claim @is_same_outside(old self, target.span())
  claim source.bytes == (old source).bytes and source.is_same_outside(old source, part.span())
  claim if succeeds and can_judge_transfer(old self, target, old source, part) {
    moved = (old source).view(part).references()
    source.has_traded(old source, moved, []) and @has_traded(old self, [], moved)
  }

  check_transfer(self, target, source, part)
  @bytes[target.at..target.end()].copy_from(source.bytes[part.at..part.end()])
  source.mark(part, false)
  @mark(target, true)
  proof if can_judge_transfer(old self, target, old source, part) {
    place_is_inside(old source, part)
    place_is_replaced(old source, source, part)
    place_is_replaced(old self, self, target)
    view.same_owns_same(@view(target), (old source).view(part))
  }
}

// Like `move_from`, between two places of one value.
pub fn Value.move_within(edit self, target: Place, part: Place) fails Refusal {
  claim if fails { identical(self, old self) }
  claim succeeds == can_transfer(old self, target, old self, part)
  claim if succeeds { @holds_none(part) and @holds_all(target) }
  claim if succeeds and identical(target.layout, part.layout) {
    @view(target).is_same_as((old self).view(part))
  }

  claim keeps_other_bytes(@bytes, old @bytes, target.at, target.end())
  claim every flag in 0..@flags.room() {
    target.span().has_flag(flag)
      or part.span().has_flag(flag)
      or @flags.is_set(flag) == (old @flags).is_set(flag)
  }

  claim if succeeds and can_judge_transfer(old self, target, old self, part) {
    @has_traded(old self, [], [])
  }

  check_transfer(self, target, self, part)
  @bytes.copy_items(part.at, target.at, target.layout.size())
  @mark(part, false)
  spec emptied = @flags
  @mark(target, true)
  proof if can_judge_transfer(old self, target, old self, part) {
    move_keeps_all(old self, emptied, self, target, part)
  }
}
