// Derives the steps that reach a layout's resources. All three plans come from the same steps. A
// copy transfers every byte in bulk, and then acquires at each step. A cleanup releases at each
// step. A move only transfers the bytes.

import ./layout { Digest, Layout, Part, Resource }

// A part with at most this many steps has them spliced into its parent's. A longer one is referred
// to, so that a plan's length grows with its description, and not with its values.
const max_spliced_steps = 8

// Does an action `count` times, starting at byte `at` and at `flag`, and advancing by the strides.
// A plan's steps are in the order of their bytes, which is also the order of their flags.
internal data Step {
  action: Action,
  at: Size = 0,
  flag: Size = 0,
  count: Size = 1,
  stride: Size = 0,
  flag_stride: Size = 0,
}

internal type Action = own(Resource) | nest(Layout) | switch(Frozen<Switch>)

// The steps for each value of a tag. They count from the start of the choice.
internal data Switch { digest: Digest, cases: List<Case> }
internal data Case { name: Text, steps: List<Step> }

internal fn record_steps(fields: [Part]) -> List<Step> {
  var steps = List<Step>()
  for field in fields {
    for step in steps_at(field.layout, field.at, field.flag) { add_step(edit steps, step) }
  }

  steps
}

internal fn choice_steps(parts: [Part], digest: Digest) -> List<Step> {
  cases =
    parts.map(part => Case { name: part.name, steps: steps_at(part.layout, part.at, part.flag) })
  if cases.all(case => case.steps.is_empty()) { return [] }
  [Step { action: :switch(Frozen.of(Switch { digest, cases })) }]
}

internal fn array_steps(item: Layout, count: Size) -> List<Step> {
  if count == 0 or item.shape.steps.is_empty() { return [] }
  if count == 1 { return steps_at(item, 0, 0) }

  stride = item.shape.size
  flag_stride = item.shape.flag_count
  if item.shape.steps[..] is [only] {
    if only.count == 1 { return [Step { ..only, count, stride, flag_stride }] }

    // Each item's run may carry straight on into the next item's.
    if only.count * only.stride == stride and only.count * only.flag_stride == flag_stride {
      return [Step { ..only, count: only.count * count }]
    }
  }

  [Step { action: :nest(item), count, stride, flag_stride }]
}

// The steps for a part that starts at this byte and this flag of its parent.
fn steps_at(part: Layout, at: Size, flag: Size) -> List<Step> {
  if part.shape.steps.size > max_spliced_steps { return [Step { action: :nest(part), at, flag }] }
  part.shape.steps.map(step => Step { ..step, at: at + step.at, flag: flag + step.flag })
}

// Lengthens the last step instead, if the two make one evenly spaced run.
fn add_step(edit steps: List<Step>, take step: Step) {
  if edit steps.last() is some(last) and last.action.is_same(step.action) {
    stride = step.at - (last.at + (last.count - 1) * last.stride)
    flag_stride = step.flag - (last.flag + (last.count - 1) * last.flag_stride)
    if last.can_advance_by(stride, flag_stride) and step.can_advance_by(stride, flag_stride) {
      last.count += step.count
      last.stride = stride
      last.flag_stride = flag_stride
      return
    }
  }

  steps.push(step)
}

fn Step.can_advance_by(self, stride: Int, flag_stride: Int) -> Bool {
  @count == 1 or (@stride == stride and @flag_stride == flag_stride)
}

fn Action.is_same(self, other: Action) -> Bool {
  match self {
    :own(resource) => other is :own(another) and resource == another
    :nest(part) => other is :nest(another) and part.is_same(another)
    :switch(switch) => other is :switch(another) and switch.digest == another.digest
  }
}
