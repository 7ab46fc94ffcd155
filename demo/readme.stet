// README.md's examples, word for word, so that they're compiled and tested.

import cleanup_plans { Host, Layout, Value }

// This host has one counted object, and no other resources.
type Heap { count: Int }

Heap is Host {
  fn retain(edit self, _kind: u32, _handle: u64) fails nothing { @count += 1 }
  fn release(edit self, _kind: u32, _handle: u64) { @count -= 1 }
  fn clone_buffer(edit self, _kind: u32, _handle: u64) -> u64 fails nothing { panic("no buffers") }
  fn free_buffer(edit self, _kind: u32, _handle: u64) { panic("no buffers") }
  fn destroy(edit self, _kind: u32, _handle: u64) { panic("nothing is uncopyable") }
}

fn main() {
  order = Layout.record([("id", Layout.plain(4)), ("customer", Layout.counted())])
  pair = Layout.array(order, 2)
  Console.print(pair.copy_plan() else "A pair can't be copied.")
  var heap = Heap { count: 1 }

  // The value is cleaned up when the closure returns or fails, but not if it's stopped.
  Value.scoped(pair, edit heap, (edit value, edit host) => {
    // The value takes over our reference. If that's refused, it's still ours to release.
    value.put_handle(pair.place("0.customer"), 42) catch refusal {
      host.release(0, 42)
      fail refusal
    }

    value.write(pair.place("0.id"), u32(7).le_bytes())
    value.copy_within(pair.place("1"), pair.place("0"), edit host)
    _ = value.take_handle(pair.place("0.customer"))  // This reference is ours again.
    Console.print("{host.count} references, and the pair is {value.status(pair.place())}")

    // This is `pair[0] = pair[1]`. Its target may be in use, and a failed copy leaves it alone.
    value.assign_copy_within(pair.place("0"), pair.place("1"), edit host)
    Console.print("{host.count} references, and the pair is {value.status(pair.place())}")
  })

  Console.print("{heap.count} reference")
  heap.release(0, 42)  // That's the one that we took back.
}

pub fn put_buffer<H: Host>(edit value: Value, at: cleanup_plans.Place, handle: u64, edit host: H) {
  value.put_handle(at, handle) catch refusal {
    host.free_buffer(0, handle)
    fail refusal
  }
}

pub type Instruction = assign_to_all(Int) | jump_to(Int)
pub data OutOfSteps {}

// Runs a script on four counted handles. Item 0 takes over the caller's reference to `argument`.
pub fn run_script<H: Host>(script: [Instruction], argument: u64, max_steps: Size, edit heap: H) {
  items = Layout.array(Layout.counted(), 4).place()
  Value.scoped(items.layout, edit heap, (edit value, edit host) => {
    value.put_handle(items.item(0), argument) catch refusal {
      host.release(0, argument)
      fail refusal
    }

    var next = 0, steps_left = max_steps
    while script.get(next) is some(instruction) {
      if steps_left == 0 { fail OutOfSteps {} }
      steps_left -= 1
      next += 1
      match instruction {
        :assign_to_all(i) => value.assign_range_within(items, 0, 4, items.item(i), edit host)
        :jump_to(target) => next = target
      }
    }
  })
}
