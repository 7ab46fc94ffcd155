// Assignments, which replace what a place holds. The target may be whole, partial or empty. It may
// also be an inactive case of an active choice, and then all that the choice holds is replaced.

part of value

// Copies a whole part of `source`, and only then releases what the copy replaces. If the host
// fails, what the copy had acquired is released, and this value is as it was.
pub fn Value.assign_copy_from<H: Host>(
  edit self,
  target: Place,
  source: Value,
  part: Place,
  edit host: H,
) fails Refusal | H.Failure {
  if not part.layout.is_copyable() { fail :uncopyable }
  check_assignment(self, target, source, part)
  contents = source.copy_out(part, edit host)
  @overwrite(target, contents, edit host)
}

// Like `assign_copy_from`, between two places of one value. The part may be in the case that the
// target replaces. If it's the target itself, nothing happens.
pub fn Value.assign_copy_within<H: Host>(edit self, target: Place, part: Place, edit host: H)
    fails Refusal | H.Failure {
  if not part.layout.is_copyable() { fail :uncopyable }
  check_assignment(self, target, self, part)
  if @is_already_there(target, part) { return }
  contents = @copy_out(part, edit host)
  @overwrite(target, contents, edit host)
}

// Releases what the target still owns, moves a whole part of `source` there, and leaves that part
// empty.
pub fn Value.assign_move_from<H: Host>(
  edit self,
  target: Place,
  edit source: Value,
  part: Place,
  edit host: H,
) fails Refusal {
  check_assignment(self, target, source, part)
  source.mark(part, false)
  @overwrite(target, source.bytes[part.at..part.end()], edit host)
}

// Like `assign_move_from`, between two places of one value. The part may be in the case that the
// target replaces, and then only the rest of that is released. If it's the target itself, nothing
// happens.
pub fn Value.assign_move_within<H: Host>(edit self, target: Place, part: Place, edit host: H)
    fails Refusal {
  check_assignment(self, target, self, part)
  if @is_already_there(target, part) { return }
  contents = copy @bytes[part.at..part.end()]
  @mark(part, false)
  @overwrite(target, contents, edit host)
}

fn check_assignment(receiver: Value, target: Place, source: Value, part: Place) fails Refusal {
  if not target.layout.is_same(part.layout) { fail :wrong_layout }
  source.check_whole(part)
  if not target.is_case { return receiver.check_active(target) }

  if target.root != receiver.layout.shape.digest { fail :foreign_place }
  choice = target.condition else panic("a case has a condition")
  if not receiver.meets(choice.outer) { fail :inactive }
}

// Two active places of one layout only start at the same byte if they're the same place, or have
// no bytes. But an inactive case starts where the active one does.
fn Value.is_already_there(self, target: Place, part: Place) -> Bool {
  target.at == part.at and @meets(target.condition)
}

// Returns the bytes of a copy of a whole part. The caller has to store them, as they own resources.
fn Value.copy_out<H: Host>(self, part: Place, edit host: H) -> List<u8> fails H.Failure {
  original = @bytes[part.at..part.end()]
  var contents = copy original
  run.acquire_all(part.layout, original, edit contents, edit host)
  contents
}

// Releases what's in the target's way, and makes it active and whole, with these bytes.
fn Value.overwrite<H: Host>(edit self, target: Place, contents: [u8], edit host: H) {
  if @meets(target.condition) {
    run.clean_up(target.layout, target.at, target.flag, @bytes, @flags, edit host)
    @mark(target, true)
  } else {
    choice = target.condition else panic("an inactive place has a condition")
    run.clean_up(choice.layout, choice.at, choice.flag, @bytes, @flags, edit host)
    @bytes.store_le32(choice.at, choice.tag)
    @flags.fill(choice.flag, choice.end_flag, true)
  }

  @bytes[target.at..target.end()].copy_from(contents)
}
