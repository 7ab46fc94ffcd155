// Assignments of one source to a range of an array's items, each of which may be whole, partial or
// empty.

part of value

// Gives each item from `start` up to `end` its own copy of a whole part of `source`. It makes all
// the copies, and only then releases what they replace. If the host fails, what the copies had
// acquired is released, and this value is as it was.
pub fn Value.assign_range_from<H: Host>(
  edit self,
  array: Place,
  start: Int,
  end: Int,
  source: Value,
  part: Place,
  edit host: H,
) fails Refusal | H.Failure {
  spec can_judge = can_judge_range(old self, array, source, part)
  claim if fails or start == end { identical(self, old self) }
  claim if (fails Refusal(_)) or start == end { identical(host, old host) }
  claim (fails Refusal(_)) == not can_assign_range(old self, array, start, end, source, part)
  claim if can_judge {
    (was, now) = ((old host).history(), host.history())
    if succeeds {
      @has_assigned_range(old self, array, start, end, none, source.view(part), was, now)
    } else {
      history.is_undone(originals_for(start, end, none, source.view(part)), was, now)
    }
  }

  check_range_assignment(self, array, start, end, source, part)
  proof if can_judge {
    no_bytes_need_no_work(self, array, start, end, none, source, part, host.history())
  }

  // An array may have 2^56 items that have no bytes, so those can't be visited.
  if start == end or part.layout.size() == 0 { return }
  copies = source.copy_out_many(part, end - start, edit host)
  @overwrite_items(array, start, end, copies, edit host)
  proof if can_judge {
    place_is_inside(source, part)
    items.copies_are_stored(
      @items(array, start, end),
      items.of_bytes(part.layout, copies, end - start),
      source.view(part),
    )
  }
}

// Like `assign_range_from`, between two places of one value. If the part is an item in the range,
// that item stays as it is.
pub fn Value.assign_range_within<H: Host>(
  edit self,
  array: Place,
  start: Int,
  end: Int,
  part: Place,
  edit host: H,
) fails Refusal | H.Failure {
  spec can_judge = can_judge_range(old self, array, old self, part)
  spec original = (old self).view(part)
  spec kept = index_in_range(array, start, end, part)
  claim if fails or start == end { identical(self, old self) }
  claim if (fails Refusal(_)) or start == end { identical(host, old host) }
  claim (fails Refusal(_)) == not can_assign_range(old self, array, start, end, old self, part)
  claim if can_judge {
    (was, now) = ((old host).history(), host.history())
    if succeeds {
      @has_assigned_range(old self, array, start, end, kept, original, was, now)
    } else {
      history.is_undone(originals_for(start, end, kept, original), was, now)
    }
  }

  claim if can_judge and succeeds { @is_active(part) and @view(part).is_same_as(original) }

  check_range_assignment(self, array, start, end, self, part)
  proof if can_judge {
    place_is_inside(self, part)
    no_bytes_need_no_work(self, array, start, end, kept, self, part, host.history())
  }

  size = part.layout.size()
  if start == end or size == 0 { return }

  // An active part that has an item's layout only starts inside the array if it's an item.
  index = (part.at - array.at).floor_div(size)
  (stop, resume) = if start <= index < end { (index, index + 1) } else { (end, end) }
  proof if can_judge { index_is_found(self, array, start, end, part, index) }
  prove if can_judge { stop == (kept else end) }
  copies = @copy_out_many(part, (stop - start) + (end - resume), edit host)
  split = (stop - start) * size
  @overwrite_items(array, start, stop, copies[..split], edit host)
  spec middle = self
  @overwrite_items(array, resume, end, copies[split..], edit host)
  proof if can_judge {
    sides_make_the_range(old self, middle, self, array, start, end, part, copies, split)
  }
}

fn check_range_assignment(
  receiver: Value,
  array: Place,
  start: Int,
  end: Int,
  source: Value,
  part: Place,
) fails Refusal {
  claim succeeds == can_assign_range(receiver, array, start, end, source, part)

  :array(item, count) = array.layout.shape.form else fail :not_array
  if not 0 <= start <= end <= count { fail :out_of_range }
  if not part.layout.is_copyable() { fail :uncopyable }
  if not item.is_same(part.layout) { fail :wrong_layout }
  source.check_whole(part)
  receiver.check_active(array)
}

// Like `copy_out`, for `count` copies in a row. They're acquired as one array, so that a failure
// releases the earlier ones too, and in order.
fn Value.copy_out_many<H: Host>(self, part: Place, count: Size, edit host: H) -> List<u8>
    fails H.Failure {
  spec can_judge = @can_judge(part) and @has_whole(part)
  claim if can_judge {
    (was, now) = ((old host).history(), host.history())
    copied = @view(part).references().repeat(count)
    if succeeds {
      twins = items.of_bytes(part.layout, result, count)
      twins.are_copies_of(@view(part))
        and grows_by(was, now, History { copied, acquired: twins.references() })
    } else {
      history.is_undone(copied, was, now)
    }
  }

  batch = Layout.array(part.layout, count) catch _ { panic("a range is no larger than its array") }
  originals = @bytes[part.at..part.end()].repeat(count)
  proof if can_judge {
    place_is_inside(self, part)
    items.references_repeat(view.of_bytes(batch, originals), @view(part))
  }

  var copies = copy originals
  run.acquire_all(batch, originals, edit copies, edit host)
  proof if can_judge {
    items.each_item_is_copied(
      view.of_bytes(batch, copies),
      view.of_bytes(batch, originals),
      @view(part),
    )
  }

  copies
}

// Releases what these items still own, and makes them whole, with these bytes.
fn Value.overwrite_items<H: Host>(
  edit self,
  array: Place,
  start: Size,
  end: Size,
  contents: [u8],
  edit host: H,
) {
  spec can_judge = (old self).can_judge(array) and (old self).has_range(array, start, end)
  claim if can_judge {
    released = (old self).items(array, start, end).references()
    @has_stored_items(old self, array, start, end, contents)
      and grows_by((old host).history(), host.history(), History { released })
  }

  proof if can_judge { place_is_inside(self, array) }
  :array(item, _) = array.layout.shape.form else panic("only an array has items")
  (size, flag_count) = (item.size(), item.shape.flag_count)
  for i in start..end {
    invariant if can_judge {
      grows_by((old host).history(), host.history(), History {
        released: @items(array, start, i).references(),
      })
    }

    run.clean_up(item, array.at + i * size, array.flag + i * flag_count, @bytes, @flags, edit host)
  }

  @bytes[array.at + start * size..array.at + end * size].copy_from(contents)
  @flags.fill(array.flag + start * flag_count, array.flag + end * flag_count, true)
  proof if can_judge { items_are_overwritten(old self, self, array, start, end) }
}
