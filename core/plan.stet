// Derives the steps that reach a layout's resources. All three plans come from the same steps. A
// copy transfers every byte in bulk, and then acquires at each step. A cleanup releases at each
// step. A move only transfers the bytes.

part plan_rules, proofs/plan

import ./layout { Digest, Form, Layout, Part, Resource }
import ./memory { Memory, Slot }

// A part with at most this many steps has them spliced into its parent's. A longer one is referred
// to, so that a plan's length grows with its description, and not with its values.
const max_spliced_steps = 8

// Does an action `count` times, starting at byte `at` and at `flag`, and advancing by the strides.
// A plan's steps are in the order of their bytes, which is also the order of their flags.
internal data Step {
  action: Action,
  at: Size = 0,
  flag: Size = 0,
  count: Count = 1,
  stride: Size = 0,
  flag_stride: Size = 0,
}

internal type Count = Size where it >= 1
internal type Action = own(Resource) | nest(Layout) | switch(Frozen<Switch>)

// The steps for each value of a tag. They count from the start of the choice.
internal data Switch { digest: Digest, cases: List<Case> }
internal data Case { name: Text, steps: List<Step> }

internal fn record_steps(fields: [Part]) -> List<Step> {
  proved require layout.are_packed(fields)
  proved require every field in fields { can_start_at(field.layout, field.at, field.flag) }
  claim never panics
  claim is_record_plan(result, fields)
  claim stay_within(
    result,
    layout.bytes_before(fields, fields.size),
    layout.flags_before(fields, fields.size),
  )

  var steps = List<Step>()
  for i, field in fields {
    invariant stay_within(steps, layout.bytes_before(fields, i), layout.flags_before(fields, i))
    invariant every step in steps { step.action.is_from(fields) }
    invariant if are_told_apart(fields) {
      every start: Start { start.run(steps) == start.run_first(i, fields) }
    }

    more = steps_at(field.layout, field.at, field.flag)
    for j, step in more {
      invariant stay_within(
        steps,
        field.at + field.layout.shape.size,
        field.flag + field.layout.shape.flag_count,
      )
      invariant if j < more.size { stay_within(steps, more[j].at, more[j].flag) }
      invariant if are_told_apart(fields) {
        every start: Start {
          start.run(steps) == start.run_first(i, fields) + start.run(more[..j])
        }
      }

      prove every start: Start {
        start.run(more[..j + 1]) == start.run(more[..j]) + start.run([step])
      } by {
        one_more_step(more[..j], step, start)
      }

      proof if are_told_apart(fields) {
        prove every earlier in steps { not earlier.action.collides_with(step.action) } by {
          actions_are_told_apart(fields, earlier.action, step.action)
        }
      }

      add_step(edit steps, step)
    }
  }

  steps
}

internal fn choice_steps(parts: [Part], digest: Digest) -> List<Step> {
  claim is_choice_plan(result, parts)

  cases =
    parts.map(part => Case { name: part.name, steps: steps_at(part.layout, part.at, part.flag) })

  if cases.all(case => case.steps.is_empty()) { return [] }
  [Step { action: :switch(Frozen.of(Switch { digest, cases })) }]
}

internal fn array_steps(item: Layout, count: Size) -> List<Step> {
  claim is_array_plan(result, item, count)
  claim stay_within(result, count * item.shape.size, count * item.shape.flag_count)

  if count == 0 or item.shape.steps.is_empty() {
    prove every start: Start { start.run_items(item, count).size == 0 } by {
      items_have_no_steps(item, count, start)
    }

    return []
  }

  if count == 1 { return steps_at(item, 0, 0) }

  [step_over_items(item, count)]
}

fn step_over_items(item: Layout, count: Count) -> Step {
  proved require not item.shape.steps.is_empty()
  claim result.ends_before(count * item.shape.size, count * item.shape.flag_count)
  claim every start: Start { start.run([result]) == start.run_items(item, count) } by {
    items_make_one_run(item, count, result.stride, result.flag_stride, start)
  }

  stride = item.shape.size
  flag_stride = item.shape.flag_count
  if item.shape.steps[..] is [only] {
    if only.count == 1 { return Step { ..only, count, stride, flag_stride } }

    // Each item's run may carry straight on into the next item's.
    if only.count * only.stride == stride and only.count * only.flag_stride == flag_stride {
      return Step { ..only, count: only.count * count }
    }
  }

  Step { action: :nest(item), count, stride, flag_stride }
}

// The steps for a part that starts at this byte and this flag of its parent.
fn steps_at(part: Layout, at: Size, flag: Size) -> List<Step> {
  claim every step in result {
    step.action.is_for(part) and step.at >= at and step.flag >= flag
  }

  claim stay_within(result, at + part.shape.size, flag + part.shape.flag_count)
  claim every start: Start {
    start.run(result) == start.after(at, flag).run(part.shape.steps)
  } by {
    if part.shape.steps.size <= max_spliced_steps {
      steps_shift(part.shape.steps, result, at, flag, start)
    }
  }

  if part.shape.steps.size > max_spliced_steps { return [Step { action: :nest(part), at, flag }] }
  part.shape.steps.map(step => Step { ..step, at: at + step.at, flag: flag + step.flag })
}

// Lengthens the last step instead, if the two make one evenly spaced run.
fn add_step(edit steps: List<Step>, take step: Step) {
  proved require stay_within(steps, step.at, step.flag), step.ends_before(1 << 56, 1 << 56)
  claim never panics
  claim every end: Int {
    every end_flag: Int {
      if step.ends_before(end, end_flag) { stay_within(steps, end, end_flag) }
    }
  }

  claim every i, kept in steps {
    identical(kept.action, if i < (old steps).size { (old steps)[i].action } else { step.action })
  }

  claim if every earlier in old steps { not earlier.action.collides_with(step.action) } {
    every start: Start { start.run(steps) == start.run(old steps) + start.run([step]) }
  }

  prove every start: Start {
    start.run(steps + [step]) == start.run(steps) + start.run([step])
  } by {
    one_more_step(steps, step, start)
  }

  if edit steps.last() is some(last) and last.action.is_same(step.action) {
    stride = step.at - (last.at + (last.count - 1) * last.stride)
    flag_stride = step.flag - (last.flag + (last.count - 1) * last.flag_stride)
    if last.can_advance_by(stride, flag_stride) and step.can_advance_by(stride, flag_stride) {
      last.count += step.count
      last.stride = stride
      last.flag_stride = flag_stride
      proof if not last.action.collides_with(step.action) {
        prove every start: Start { start.run(steps) == start.run(old steps + [step]) } by {
          last_step_grows(old steps, step, steps, start)
        }
      }

      return
    }
  }

  steps.push(step)
}

fn Step.can_advance_by(self, stride: Int, flag_stride: Int) -> Bool {
  @count == 1 or (@stride == stride and @flag_stride == flag_stride)
}

fn Action.is_same(self, other: Action) -> Bool {
  match self {
    :own(resource) => other is :own(another) and resource == another
    :nest(part) => other is :nest(another) and part.is_same(another)
    :switch(switch) => other is :switch(another) and switch.digest == another.digest
  }
}
