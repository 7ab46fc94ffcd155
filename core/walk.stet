// Goes through a plan's steps, and finds the runs of resources that a value's tags lead to.

import ./flags { Flags }
import ./layout { Resource }
import ./plan { Step }

// `count` resources of one kind, which start at byte `at` and at `flag`, and are evenly spaced.
internal data Run {
  resource: Resource,
  at: Int,
  flag: Int,
  count: Size,
  stride: Size,
  flag_stride: Size,
}

inline fn Run.of(resource: Resource, step: Step, at: Int, flag: Int) -> Run {
  Run {
    resource,
    at: at + step.at,
    flag: flag + step.flag,
    count: step.count,
    stride: step.stride,
    flag_stride: step.flag_stride,
  }
}

// What's left of one plan: its steps, where they count from, and how many times the first of them
// has been done.
data Frame { steps: [Step], at: Int = 0, flag: Int = 0, done: Int = 0 }

// It keeps its own stack, so that layouts can nest to any depth. The top two frames are kept out of
// the list, so most layouts never allocate it.
internal type Walk { frame: Frame, caller: Frame, older: List<Frame> }

internal inline fn Walk.new(steps: [Step], at: Size, flag: Size) -> Walk {
  Walk { frame: Frame { steps, at, flag }, caller: Frame { steps: steps[..0] }, older: [] }
}

// Returns the next run, in the order of the bytes. A tag is only read if it's initialized, and only
// its own case is entered. With no flags, everything is initialized.
internal inline fn Walk.next(edit self, bytes: [u8], flags: read Flags?) -> Run? {
  loop {
    if @frame.steps.is_empty() {
      if @caller.steps.is_empty() {
        @frame = try @older.pop()
      } else {
        @frame = @caller
        @caller.steps = @caller.steps[..0]
      }

      continue
    }

    step = @frame.steps[0]
    if step.action is :own(resource) {
      @frame.steps = @frame.steps[1..]
      return Run.of(resource, step, @frame.at, @frame.flag)
    }

    at = @frame.at + step.at + @frame.done * step.stride
    flag = @frame.flag + step.flag + @frame.done * step.flag_stride
    @frame.done += 1
    if @frame.done == step.count {
      @frame = Frame { ..@frame, steps: @frame.steps[1..], done: 0 }
    }

    steps: [Step] = match step.action {
      :own(_) => panic("a run of resources was returned above")
      :nest(part) => part.shape.steps
      :switch(switch) => {
        if flags is some(marks) and not marks.has(flag) { continue }
        switch.cases[bytes.load_le32(at)].steps
      }
    }

    if steps.is_empty() { continue }
    if steps is [only] and only.action is :own(resource) { return Run.of(resource, only, at, flag) }
    if not @frame.steps.is_empty() {
      if not @caller.steps.is_empty() { @older.push(@caller) }
      @caller = @frame
    }

    @frame = Frame { steps, at, flag }
  }
}
