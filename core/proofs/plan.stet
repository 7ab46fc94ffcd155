// Lemmas for why splicing and merging steps doesn't change what they reach.

part of plan

proof fn fields_are_reached(n: Int, layout: Layout, fields: [Part], start: Start) {
  require has_no_collision(layout), 0 <= n <= fields.size
  require layout.shape.form is :record(parts) and identical(parts.list, fields)
  require every i in 0..n {
    start.run_part(fields[i]) == start.memory.slots(
      fields[i].layout.shape,
      start.at + fields[i].at,
      start.flag + fields[i].flag,
    )
  }

  claim start.run_first(n, fields)
    == start.memory.slots_of_first(n, layout.shape, start.at, start.flag)
  decreases n

  if n > 0 { fields_are_reached(n - 1, layout, fields, start) }
}

spec fn Start.item(self, item: Layout, i: Int) -> Start {
  Start { ..self, at: @at + i * item.shape.size, flag: @flag + i * item.shape.flag_count }
}

spec fn Start.suits(self, layout: Layout) -> Bool {
  @run(layout.shape.steps) == @memory.slots(layout.shape, @at, @flag)
}

proof fn items_are_reached(n: Int, layout: Layout, item: Layout, start: Start) {
  require layout.shape.form is :array(held, count) and identical(held, item) and 0 <= n <= count
  require every i in 0..n { start.item(item, i).suits(item) }
  claim start.run_items(item, n)
    == start.memory.slots_of_first(n, layout.shape, start.at, start.flag)
  decreases n

  if n > 0 {
    items_are_reached(n - 1, layout, item, start)
    run_splits(:nest(item), n - 1, 1, item.shape.size, item.shape.flag_count, start)
    last = start.item(item, n - 1)
    run_of_one(:nest(item), item.shape.size, item.shape.flag_count, last)
  }
}

spec fn Start.after(self, bytes: Int, flags: Int) -> Start {
  Start { ..self, at: @at + bytes, flag: @flag + flags }
}

inline spec fn Start.repeat(
  self,
  action: Action,
  count: Int,
  stride: Int,
  flag_stride: Int,
) -> [Slot] {
  action.repeated(count, stride, flag_stride, @memory, @at, @flag)
}

proof fn run_of_one(action: Action, stride: Int, flag_stride: Int, start: Start) {
  claim start.repeat(action, 1, stride, flag_stride)
    == action.reaches(start.memory, start.at, start.flag)
}

proof fn run_splits(
  action: Action,
  first: Int,
  rest: Int,
  stride: Int,
  flag_stride: Int,
  start: Start,
) {
  require first >= 0, rest >= 0
  claim start.repeat(action, first + rest, stride, flag_stride)
    == start.repeat(action, first, stride, flag_stride)
      + start.after(first * stride, first * flag_stride).repeat(action, rest, stride, flag_stride)
  decreases first

  if first > 0 {
    run_splits(action, first - 1, rest, stride, flag_stride, start.after(stride, flag_stride))
  }
}

proof fn one_more_step(steps: [Step], step: Step, start: Start) {
  claim start.run(steps + [step])
    == start.run(steps) + step.reaches(start.memory, start.at, start.flag)

  if steps.size > 0 { one_more_step(steps[1..], step, start) }
}

proof fn steps_shift(steps: [Step], moved: [Step], at: Int, flag: Int, start: Start) {
  require moved.size == steps.size
  require every i in 0..steps.size { moved[i].is_shift_of(steps[i], at, flag) }
  claim start.run(moved) == start.after(at, flag).run(steps)

  if steps.size > 0 { steps_shift(steps[1..], moved[1..], at, flag, start) }
}

spec fn Step.is_shift_of(self, step: Step, at: Int, flag: Int) -> Bool {
  @at == step.at + at
    and @flag == step.flag + flag
    and identical(self, Step { ..step, at: @at, flag: @flag })
}

// It does `first`, and carries straight on with `second`.
spec fn Step.joins(self, first: Step, second: Step) -> Bool {
  identical(@action, first.action)
    and identical(@action, second.action)
    and @at == first.at
    and @flag == first.flag
    and @count == first.count + second.count
    and second.at == @at + first.count * @stride
    and second.flag == @flag + first.count * @flag_stride
    and first.can_advance_by(@stride, @flag_stride)
    and second.can_advance_by(@stride, @flag_stride)
}

proof fn last_step_grows(before: [Step], step: Step, after: [Step], start: Start) {
  spec n = before.size - 1

  require n >= 0,
    after.size == before.size,
    identical(after[..n], before[..n]),
    after[n].joins(before[n], step)

  claim start.run(after) == start.run(before + [step])

  (first, both) = (before[n], after[n])
  one_more_step(before[..n], first, start)
  one_more_step(before[..n], both, start)
  run_splits(
    both.action,
    first.count,
    step.count,
    both.stride,
    both.flag_stride,
    start.after(both.at, both.flag),
  )

  // Each of the two can be read with the merged step's strides.
  step_advances(first, both.stride, both.flag_stride, start)
  step_advances(step, both.stride, both.flag_stride, start)
}

proof fn step_advances(step: Step, stride: Size, flag_stride: Size, start: Start) {
  require step.can_advance_by(stride, flag_stride)
  claim step.reaches(start.memory, start.at, start.flag)
    == start.after(step.at, step.flag).repeat(step.action, step.count, stride, flag_stride)
}

proof fn items_have_no_steps(item: Layout, count: Int, start: Start) {
  require count <= 0 or item.shape.steps.size == 0
  claim start.run_items(item, count).size == 0
  decreases max(count, 0)

  if count > 0 {
    items_have_no_steps(item, count - 1, start.after(item.shape.size, item.shape.flag_count))
  }
}

// With these strides, it ends just where the next item's would start.
spec fn Step.spans(self, item: Layout, stride: Size, flag_stride: Size) -> Bool {
  @can_advance_by(stride, flag_stride)
    and @count * stride == item.shape.size
    and @count * flag_stride == item.shape.flag_count
}

proof fn items_make_one_run(
  item: Layout,
  count: Int,
  stride: Size,
  flag_stride: Size,
  start: Start,
) {
  require count >= 0
  claim if item.shape.steps is [only] and only.spans(item, stride, flag_stride) {
    start.run_items(item, count) == start.after(only.at, only.flag)
      .repeat(only.action, only.count * count, stride, flag_stride)
  }

  decreases count

  if count > 0 and item.shape.steps is [only] and only.spans(item, stride, flag_stride) {
    items_make_one_run(
      item,
      count - 1,
      stride,
      flag_stride,
      start.after(item.shape.size, item.shape.flag_count),
    )
    run_splits(
      only.action,
      only.count,
      only.count * (count - 1),
      stride,
      flag_stride,
      start.after(only.at, only.flag),
    )
  }
}

proof fn actions_are_told_apart(fields: [Part], one: Action, other: Action) {
  require are_told_apart(fields), one.is_from(fields), other.is_from(fields)
  claim not one.collides_with(other)
}
