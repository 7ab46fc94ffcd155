// What a plan's steps mean, and when they're right for a layout.

part of plan

// The resources that these steps reach, if they count from this byte and this flag.
internal spec fn reached(steps: [Step], memory: Memory, at: Int, flag: Int) -> [Slot] {
  if steps.size == 0 { return [] }
  steps[0].reaches(memory, at, flag) + reached(steps[1..], memory, at, flag)
}

internal inline spec fn Step.reaches(self, memory: Memory, at: Int, flag: Int) -> [Slot] {
  @action.repeated(@count, @stride, @flag_stride, memory, at + @at, flag + @flag)
}

internal spec fn Action.repeated(
  self,
  count: Int,
  stride: Int,
  flag_stride: Int,
  memory: Memory,
  at: Int,
  flag: Int,
) -> [Slot] {
  if count <= 0 { return [] }
  @reaches(memory, at, flag)
    + @repeated(count - 1, stride, flag_stride, memory, at + stride, flag + flag_stride)
}

internal spec fn Action.reaches(self, memory: Memory, at: Int, flag: Int) -> [Slot] {
  match self {
    :own(resource) => if memory.is_set(flag) { [Slot { resource, at }] } else { [] }
    :nest(part) => reached(part.shape.steps, memory, at, flag)
    :switch(switch) => if memory.is_set(flag) and memory.tag(at) < switch.cases.size {
      reached(switch.cases[memory.tag(at)].steps, memory, at, flag)
    } else {
      []
    }
  }
}

// Whatever the bytes and the flags are, a layout's plan reaches just the resources that its
// description says are there, each once and in order.
internal proof fn plan_is_right(layout: Layout, memory: Memory, at: Int, flag: Int) {
  require has_no_collision(layout)
  claim reached(layout.shape.steps, memory, at, flag) == memory.slots(layout.shape, at, flag)

  start = Start { memory, at, flag }
  steps = layout.shape.steps

  if layout.shape.form is :record(fields) {
    prove every field in fields.list {
      start.run_part(field) == memory.slots(field.layout.shape, at + field.at, flag + field.flag)
    } by {
      plan_is_right(field.layout, memory, at + field.at, flag + field.flag)
    }

    fields_are_reached(fields.list.size, layout, fields.list, start)
    prove start.run(steps) == start.run_first(fields.list.size, fields.list)
  }

  if layout.shape.form is :choice(cases) {
    tag = memory.tag(at)
    if tag < cases.list.size {
      plan_is_right(cases.list[tag].layout, memory, at + 4, flag + 1)
    }
  }

  if layout.shape.form is :array(item, count) {
    prove every i in 0..count { start.item(item, i).suits(item) } by {
      plan_is_right(item, memory, start.item(item, i).at, start.item(item, i).flag)
    }

    items_are_reached(count, layout, item, start)
  }
}

// A record's steps are merged if their digests match. No proof can rule out a collision of SHA-256,
// so this is a condition of the claims: no record in the layout has one among its fields' actions.
internal spec fn has_no_collision(layout: Layout) -> Bool {
  match layout.shape.form {
    :plain | :resource(_) => true
    :record(fields) => are_told_apart(fields.list)
      and every field in fields.list { has_no_collision(field.layout) }
    :choice(cases) => every case in cases.list { has_no_collision(case.layout) }
    :array(item, _) => has_no_collision(item)
  }
}

spec fn are_told_apart(fields: [Part]) -> Bool {
  opaque
  every field in fields {
    Action.nest(field.layout).is_told_from(fields)
      and every step in field.layout.shape.steps { step.action.is_told_from(fields) }
  }
}

spec fn Action.is_told_from(self, fields: [Part]) -> Bool {
  every field in fields {
    not @collides_with(:nest(field.layout))
      and every step in field.layout.shape.steps { not @collides_with(step.action) }
  }
}

spec fn Action.is_from(self, fields: [Part]) -> Bool {
  any field in fields { @is_for(field.layout) }
}

spec fn Action.is_for(self, part: Layout) -> Bool {
  (self is :nest(nested) and identical(nested, part))
    or any step in part.shape.steps { identical(step.action, self) }
}

spec fn Action.collides_with(self, other: Action) -> Bool {
  not identical(self, other) and match self {
    :own(_) => false
    :nest(part) => other is :nest(another) and part.shape.digest == another.shape.digest
    :switch(switch) => other is :switch(another) and switch.digest == another.digest
  }
}

// The steps do what the plans of the form's parts do. Every layout claims this of its own.
internal spec fn is_plan_for(steps: [Step], form: Form) -> Bool {
  match form {
    :plain => steps.size == 0
    :resource(resource) => identical(steps, [Step { action: :own(resource) }])
    :record(fields) => is_record_plan(steps, fields.list)
    :choice(cases) => is_choice_plan(steps, cases.list)
    :array(item, count) => is_array_plan(steps, item, count)
  }
}

// Anywhere that a plan might be run.
spec data Start { memory: Memory, at: Int, flag: Int }

spec fn Start.run(self, steps: [Step]) -> [Slot] { reached(steps, @memory, @at, @flag) }

spec fn Start.run_part(self, part: Part) -> [Slot] {
  reached(part.layout.shape.steps, @memory, @at + part.at, @flag + part.flag)
}

spec fn Start.run_first(self, n: Int, fields: [Part]) -> [Slot] {
  if 0 < n <= fields.size { @run_first(n - 1, fields) + @run_part(fields[n - 1]) } else { [] }
}

spec fn Start.run_active(self, cases: [Part]) -> [Slot] {
  tag = @memory.tag(@at)
  if @memory.is_set(@flag) and tag < cases.size { @run_part(cases[tag]) } else { [] }
}

spec fn Start.run_items(self, item: Layout, count: Int) -> [Slot] {
  Action.nest(item).repeated(count, item.shape.size, item.shape.flag_count, @memory, @at, @flag)
}

spec fn is_record_plan(steps: [Step], fields: [Part]) -> Bool {
  opaque
  if are_told_apart(fields) {
    every start: Start { start.run(steps) == start.run_first(fields.size, fields) }
  }
}

spec fn is_choice_plan(steps: [Step], cases: [Part]) -> Bool {
  opaque
  every start: Start { start.run(steps) == start.run_active(cases) }
}

spec fn is_array_plan(steps: [Step], item: Layout, count: Int) -> Bool {
  opaque
  every start: Start { start.run(steps) == start.run_items(item, count) }
}

// The steps are in order, and all come before this byte and this flag. That's why no sum overflows
// as a plan is derived.
internal spec fn stay_within(steps: [Step], end: Int, end_flag: Int) -> Bool {
  (every step in steps { step.ends_before(end, end_flag) })
    and every i in 1..steps.size { steps[i - 1].ends_before(steps[i].at, steps[i].flag) }
}

spec fn Step.ends_before(self, at: Int, flag: Int) -> Bool {
  (@count == 1 or @stride > 0)
    and @at + (@count - 1) * @stride < at
    and @flag + (@count - 1) * @flag_stride < flag
}

spec fn can_start_at(part: Layout, at: Int, flag: Int) -> Bool {
  at + part.shape.size <= 1 << 56 and flag + part.shape.flag_count <= 1 << 56
}
