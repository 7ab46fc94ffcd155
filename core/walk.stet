// Goes through a plan's steps, and finds the resources that a value's tags lead to.

import ./flags { Flags }
import ./layout { Resource }
import ./memory { Memory, Slot }
import ./plan { Action, Step }

// The slots that a walk has finished with. It's only for proofs, so it costs nothing.
internal type Done = ProofOnly<List<Slot>>

internal inline fn nothing_done() -> Done { proof_only([]) }

// Calls `visit` with each initialized resource that the steps reach, and the byte where its handle
// starts, in order, until it returns false. With no flags, everything is initialized.
//
// Each slot is added to `done` after its visit, so that an invariant in `visit` can refer to those
// before it. This is inline so that each caller gets its own loops, with no call for a resource.
internal inline fn each_slot<E>(
  steps: [Step],
  at: Size,
  flag: Size,
  bytes: [u8],
  flags: read Flags?,
  edit done: Done,
  visit: fn(Resource, Int) -> Bool fails E,
) fails E {
  spec memory = Memory { bytes, flags }
  spec all = plan.reached(steps, memory, at, flag)
  proved require done.size == 0

  var rest = Walk.new(steps, at, flag)
  while rest.next(bytes, flags) is some(stretch) {
    invariant done + rest.remaining(memory) == all

    for position in 0..stretch.run_count() {
      invariant done + stretch.slots_from(position, memory) + rest.remaining(memory) == all

      run = stretch.run(position)
      var slot_at = run.at, slot_flag = run.flag
      for i in 0..run.count {
        invariant slot_at == run.at + i * run.stride
        invariant flags is none or slot_flag == run.flag + i * run.flag_stride
        invariant done
            + run.slots_from(i, memory)
            + stretch.slots_from(position + 1, memory)
            + rest.remaining(memory)
          == all

        proof run_goes_on(run, i, memory)
        if is_set(flags, slot_flag) {
          if not visit(run.resource, slot_at) { return }
          done = proof_only(done + [Slot { resource: run.resource, at: slot_at }])
        }

        slot_at += run.stride

        // Without the test, a copy would pay for this sum's guard, though it reads no flags.
        if flags is not none { slot_flag += run.flag_stride }
      }
    }
  }
}

inline fn is_set(flags: read Flags?, flag: Int) -> Bool {
  if flags is some(marks) { marks.has(flag) } else { true }
}

// `count` resources of one kind, which start at byte `at` and at `flag`, and are evenly spaced.
data Run { resource: Resource, at: Int, flag: Int, count: Size, stride: Size, flag_stride: Size }

// Steps that follow one another and have no nested plans, and where they count from.
type Stretch { steps: [Step], at: Int, flag: Int }

inline fn Stretch.run_count(self) -> Size { @steps.size }

inline fn Stretch.run(self, i: Int) -> Run {
  claim every memory: Memory {
    @slots_from(i, memory) == result.slots_from(0, memory) + @slots_from(i + 1, memory)
  }

  step = @steps[i]
  :own(resource) = step.action else panic("a stretch has no nested plans")
  Run {
    resource,
    at: @at + step.at,
    flag: @flag + step.flag,
    count: step.count,
    stride: step.stride,
    flag_stride: step.flag_stride,
  }
}

// What's left of one plan: its steps, where they count from, and how many times the first of them
// has been done.
type Frame { steps: [Step], at: Int = 0, flag: Int = 0, done: Int = 0 }
  // Only a nested plan is ever left partly done.
  claim @done == 0
    or (@steps.size > 0 and 0 < @done < @steps[0].count and @steps[0].action is not :own(_))

inline fn Frame.new(steps: [Step], at: Int, flag: Int) -> Frame {
  claim every memory: Memory {
    result.remaining(memory) == plan.reached(steps, memory, at, flag)
  }

  Frame { steps, at, flag }
}

// Removes and returns the steps before the first nested plan.
inline fn Frame.take_stretch(edit self) -> Stretch {
  proved require @done == 0
  claim every memory: Memory {
    (old self).remaining(memory) == result.slots_from(0, memory) + @remaining(memory)
  } by {
    steps_split(old @steps, result.steps.size, memory, @at, @flag)
  }

  count = @steps.find_where(step => step.action is not :own(_)) else @steps.size
  stretch = Stretch { steps: @steps[..count], at: @at, flag: @flag }
  self = Frame.new(@steps[count..], @at, @flag)
  stretch
}

// Counts one more turn of the first step, and returns the byte and the flag where that turn starts.
inline fn Frame.advance(edit self) -> (Int, Int) {
  proved require @steps.size > 0, @steps[0].action is not :own(_)
  claim every memory: Memory {
    (old self).remaining(memory)
      == (old self).steps[0].action.reaches(memory, result.0, result.1) + @remaining(memory)
  }

  step = @steps[0]
  start = (@at + step.at + @done * step.stride, @flag + step.flag + @done * step.flag_stride)
  @done += 1
  if @done == step.count { self = Frame.new(@steps[1..], @at, @flag) }
  start
}

// It keeps its own stack, so that layouts can nest to any depth. A nested plan that has only
// resources is returned on the spot, so most layouts never allocate that stack.
type Walk { frame: Frame, callers: List<Frame> }

inline fn Walk.new(steps: [Step], at: Size, flag: Size) -> Walk {
  claim every memory: Memory {
    result.remaining(memory) == plan.reached(steps, memory, at, flag)
  }

  Walk { frame: Frame.new(steps, at, flag), callers: [] }
}

// Returns the next stretch, in the order of the bytes. With no flags, everything is initialized.
inline fn Walk.next(edit self, bytes: [u8], flags: read Flags?) -> Stretch? {
  spec memory = Memory { bytes, flags }
  claim (old self).remaining(memory)
    == if result is some(stretch) { stretch.slots_from(0, memory) + @remaining(memory) } else { [] }

  loop {
    // Leaving a finished plan skips no resource.
    invariant @remaining(memory) == (old self).remaining(memory)

    if @frame.steps.is_empty() {
      @frame = try @callers.pop()
      continue
    }

    step = @frame.steps[0]
    if step.action is :own(_) { return @frame.take_stretch() }

    (at, flag) = @frame.advance()
    var inner = Frame.new(nested_steps(step.action, bytes, flags, at, flag), at, flag)

    // The nested plan's resources come before all that was left.
    prove (old self).remaining(memory) == inner.remaining(memory) + @remaining(memory)
    stretch = inner.take_stretch()
    if not inner.steps.is_empty() { @enter(inner) }
    return stretch
  }
}

inline fn Walk.enter(edit self, take inner: Frame) {
  claim every memory: Memory {
    @remaining(memory) == inner.remaining(memory) + (old self).remaining(memory)
  }

  if not @frame.steps.is_empty() { @callers.push(@frame) }
  @frame = inner
}

// A tag is only read if it's initialized, and only its own case is entered.
inline fn nested_steps(
  action: Action,
  bytes: [u8],
  flags: read Flags?,
  at: Int,
  flag: Int,
) -> [Step] {
  from action
  spec memory = Memory { bytes, flags }
  claim plan.reached(result, memory, at, flag) == action.reaches(memory, at, flag)

  match action {
    :own(_) => panic("a resource has no nested plan")
    :nest(part) => part.shape.steps
    :switch(switch) => {
      if not is_set(flags, flag) { return [] }
      tag = bytes.load_le32(at)
      switch.cases[tag].steps
    }
  }
}

// The claims above are written in terms of these.

// The run's initialized resources, from the one at this position on.
spec fn Run.slots_from(self, i: Int, memory: Memory) -> [Slot] {
  Action.own(@resource).repeated(
    @count - i,
    @stride,
    @flag_stride,
    memory,
    @at + i * @stride,
    @flag + i * @flag_stride,
  )
}

// The stretch's initialized resources, from the run at this position on.
spec fn Stretch.slots_from(self, i: Int, memory: Memory) -> [Slot] {
  if 0 <= i <= @steps.size { plan.reached(@steps[i..], memory, @at, @flag) } else { [] }
}

// The initialized resources that are still to be found.
spec fn Walk.remaining(self, memory: Memory) -> [Slot] {
  @frame.remaining(memory) + remaining_in(@callers, memory)
}

spec fn remaining_in(frames: [Frame], memory: Memory) -> [Slot] {
  if frames.size == 0 { return [] }
  frames[frames.size - 1].remaining(memory) + remaining_in(frames[..frames.size - 1], memory)
}

spec fn Frame.remaining(self, memory: Memory) -> [Slot] {
  if @steps.size == 0 { return [] }
  step = @steps[0]
  at = @at + step.at + @done * step.stride
  flag = @flag + step.flag + @done * step.flag_stride
  step.action.repeated(step.count - @done, step.stride, step.flag_stride, memory, at, flag)
    + plan.reached(@steps[1..], memory, @at, @flag)
}

proof fn run_goes_on(run: Run, i: Int, memory: Memory) {
  require i < run.count
  claim run.slots_from(i, memory)
    == if memory.is_set(run.flag + i * run.flag_stride) {
      [Slot { resource: run.resource, at: run.at + i * run.stride }] + run.slots_from(i + 1, memory)
    } else {
      run.slots_from(i + 1, memory)
    }
}

proof fn steps_split(steps: [Step], n: Int, memory: Memory, at: Int, flag: Int) {
  require 0 <= n <= steps.size
  claim plan.reached(steps, memory, at, flag)
    == plan.reached(steps[..n], memory, at, flag) + plan.reached(steps[n..], memory, at, flag)
  decreases n

  if n > 0 { steps_split(steps[1..], n - 1, memory, at, flag) }
}
