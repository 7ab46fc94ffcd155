// Runs a plan's steps over a value's bytes.

import ./host { Host }
import ./layout { Resource }
import ./place { Place }
import ./plan { Step }

// Turns a place's bytes, which were just copied from a whole part, into an owner of its own. If the
// host fails, this releases what it acquired, and the bytes own nothing.
internal fn acquire<H: Host>(place: Place, edit bytes: [u8], edit host: H) fails H.Failure {
  var reached: Size = 0
  walk(
    place,
    edit bytes,
    _ => true,
    (resource, edit slot, flag) => {
      reached = flag
      handle = slot.load_le64(0)
      match resource.ownership {
        :buffer => slot.store_le64(0, host.clone_buffer(resource.kind, handle))
        :counted => host.retain(resource.kind, handle)
        :uncopyable => panic("a copyable layout has no uncopyable step")
      }
    },
  ) catch problem {
    // The handles from `reached` on are still the source's.
    release(place, edit bytes, edit host, flag => flag < reached)
    fail problem
  }
}

// Releases each resource in the place whose flag `is_live` accepts.
internal fn release<H: Host>(
  place: Place,
  edit bytes: [u8],
  edit host: H,
  is_live: fn(Size) -> Bool,
) {
  walk(place, edit bytes, is_live, (resource, edit slot, _) => {
    handle = slot.load_le64(0)
    match resource.ownership {
      :buffer => host.free_buffer(resource.kind, handle)
      :counted => host.release(resource.kind, handle)
      :uncopyable => host.destroy(resource.kind, handle)
    }
  })
}

// What's left of one plan: its steps, where they count from, and how many times the first of them
// has been done.
type Frame { steps: [Step], at: Size, flag: Size, done: Size = 0 }

// Visits each live resource in the place, with its bytes and its flag, in the order of the flags.
// A tag is only read if it's live, and only its own case is entered.
//
// It keeps its own stack, so that layouts can nest to any depth.
fn walk<E>(
  place: Place,
  edit bytes: [u8],
  is_live: fn(Size) -> Bool,
  visit: fn(Resource, edit [u8], Size) fails E,
) fails E {
  var frame = Frame { steps: place.layout.shape.steps, at: place.at, flag: place.flag }
  var callers = List<Frame>()
  loop {
    if frame.steps.is_empty() { frame = callers.pop() else return }

    step = frame.steps[0]
    at = frame.at + step.at + frame.done * step.stride
    flag = frame.flag + step.flag + frame.done * step.flag_stride
    frame.done += 1
    if frame.done == step.count { frame = Frame { ..frame, steps: frame.steps[1..], done: 0 } }

    inner: [Step] = match step.action {
      :own(resource) => {
        if is_live(flag) {
          visit(resource, edit bytes[at..at + layout.handle_size], flag)
        }

        continue
      }
      :nest(part) => part.shape.steps
      :switch(switch) => if is_live(flag) {
        switch.cases[bytes.load_le32(at)].steps
      } else {
        continue
      }
    }

    if not frame.steps.is_empty() { callers.push(frame) }
    frame = Frame { steps: inner, at, flag }
  }
}
