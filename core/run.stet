// Runs a plan's steps over a value's bytes.

import ./host { Host }
import ./layout { Resource }
import ./plan { Step }

// What's left of one plan: its steps, where they count from, and how many times the first of them
// has been done.
internal data Frame { steps: [Step], at: Size = 0, flag: Size = 0, done: Size = 0 }

// Turns a part's bytes, which were just copied from a whole one, into an owner of its own. If the
// host fails, this releases what it acquired, and the bytes own nothing.
internal fn acquire<H: Host>(part: Frame, edit bytes: [u8], edit host: H) fails H.Failure {
  var reached: Size = 0
  walk(
    part,
    edit bytes,
    _ => true,
    (resource, edit slot, flag) => {
      reached = flag
      handle = slot.load_le64(0)
      match resource.ownership {
        :buffer => slot.store_le64(0, host.clone_buffer(resource.kind, handle))
        :counted => host.retain(resource.kind, handle)
        :uncopyable => panic("a copyable layout has no uncopyable step")
      }
    },
  ) catch problem {
    // The handles from `reached` on are still the source's.
    release(part, edit bytes, edit host, flag => flag < reached)
    fail problem
  }
}

// Releases each resource in the part whose flag `is_live` accepts.
internal fn release<H: Host>(
  part: Frame,
  edit bytes: [u8],
  edit host: H,
  is_live: fn(Size) -> Bool,
) {
  walk(part, edit bytes, is_live, (resource, edit slot, _) => {
    handle = slot.load_le64(0)
    match resource.ownership {
      :buffer => host.free_buffer(resource.kind, handle)
      :counted => host.release(resource.kind, handle)
      :uncopyable => host.destroy(resource.kind, handle)
    }
  })
}

// Visits each live resource in the frame, with its bytes and its flag, in the order of the flags.
// A tag is only read if it's live, and only its own case is entered.
//
// It keeps its own stack, so that layouts can nest to any depth. A nested plan that has only
// resources is run on the spot, so most layouts never allocate that stack.
inline fn walk<E>(
  start: Frame,
  edit bytes: [u8],
  is_live: fn(Size) -> Bool,
  visit: fn(Resource, edit [u8], Size) fails E,
) fails E {
  var frame = start, callers = List<Frame>()
  loop {
    visit_leading(edit frame, edit bytes, is_live, visit)
    if frame.steps.is_empty() {
      frame = callers.pop() else return
      continue
    }

    step = frame.steps[0]
    at = frame.at + step.at + frame.done * step.stride
    flag = frame.flag + step.flag + frame.done * step.flag_stride
    frame.done += 1
    if frame.done == step.count { frame = Frame { ..frame, steps: frame.steps[1..], done: 0 } }

    steps: [Step] = match step.action {
      :own(_) => panic("visit_leading stops at a nested plan")
      :nest(part) => part.shape.steps
      :switch(switch) => {
        if not is_live(flag) { continue }
        switch.cases[bytes.load_le32(at)].steps
      }
    }

    var inner = Frame { steps, at, flag }
    visit_leading(edit inner, edit bytes, is_live, visit)
    if not inner.steps.is_empty() {
      if not frame.steps.is_empty() { callers.push(frame) }
      frame = inner
    }
  }
}

// Does the frame's steps up to its first nested plan.
inline fn visit_leading<E>(
  edit frame: Frame,
  edit bytes: [u8],
  is_live: fn(Size) -> Bool,
  visit: fn(Resource, edit [u8], Size) fails E,
) fails E {
  while frame.steps.first() is some(step) and step.action is :own(resource) {
    var at = frame.at + step.at, flag = frame.flag + step.flag
    for _ in 0..step.count {
      if is_live(flag) {
        visit(resource, edit bytes[at..at + layout.handle_size], flag)
      }

      at += step.stride
      flag += step.flag_stride
    }

    frame.steps = frame.steps[1..]
  }
}
