// An interpreter's view of the package. It describes a message, copies one, runs out of memory
// partway through another copy, and moves the body out of the original.

import cleanup_plans { Host, Layout, Place, Value }

// The interpreter's heap, which has strings and one shared user.
type Heap { strings: Map<u64, Text> = Map(), next_handle: u64 = 0, user_count: Int = 0 }

const user: u64 = 0
const max_strings = 5

data OutOfMemory {}

fn Heap.add_string(edit self, text: Str) -> u64 fails OutOfMemory {
  if @strings.size == max_strings { fail OutOfMemory {} }
  @next_handle += 1
  @strings[@next_handle] = text
  @next_handle
}

Heap is Host {
  fn clone_buffer(edit self, _kind: u32, handle: u64) -> u64 fails OutOfMemory {
    @add_string(@strings[handle])
  }

  fn free_buffer(edit self, _kind: u32, handle: u64) { _ = @strings.swap_remove(handle) }
  fn retain(edit self, _kind: u32, _handle: u64) fails nothing { @user_count += 1 }
  fn release(edit self, _kind: u32, _handle: u64) { @user_count -= 1 }
  fn destroy(edit self, _kind: u32, _handle: u64) { panic("this heap has no uncopyable resources") }
}

fn Heap.show(self, event: Str) {
  Console.print(
    "{event.pad_end(28)}user count {@user_count}, strings: {@strings.values().join(" ")}".trim()
  )
}

// A handle that's refused is still ours, so these two release it.
fn put_string(edit variables: Value, place: Place, text: Str, edit heap: Heap) {
  handle = heap.add_string(text)
  variables.put_handle(place, handle) catch refusal {
    heap.free_buffer(0, handle)
    fail refusal
  }
}

fn put_user(edit variables: Value, place: Place, edit heap: Heap) {
  heap.retain(0, user)
  variables.put_handle(place, user) catch refusal {
    heap.release(0, user)
    fail refusal
  }
}

fn main() {
  body = Layout.choice([("blank", Layout.plain(0)), ("text", Layout.buffer())])
  message = Layout.record([
    ("id", Layout.plain(4)),
    ("subject", Layout.buffer()),
    ("sender", Layout.counted()),
    ("body", body),
  ])

  Console.print(message.copy_plan() else "It can't be copied.")

  // A function's variables are a record too. Find each place once, and use it for every call.
  frame =
    Layout.record([("original", message), ("backup", message), ("spare", message), ("body", body)])
  original = frame.place("original")
  var interpreter_heap = Heap {}
  Value.scoped(frame, edit interpreter_heap, (edit variables, edit heap) => {
    variables.write(original.part("id"), u32(7).le_bytes())
    put_string(edit variables, original.part("subject"), "Lunch", edit heap)
    put_user(edit variables, original.part("sender"), edit heap)
    text = frame.place("original.body.text")
    variables.select(text)
    put_string(edit variables, text, "Noon?", edit heap)
    heap.show("built the original")

    variables.copy_within(frame.place("backup"), original, edit heap)
    heap.show("copied it")

    // There's room for the subject, but not for the body.
    variables.copy_within(frame.place("spare"), original, edit heap) catch OutOfMemory {} {
      heap.show("failed to copy it again")
    }

    variables.move_within(frame.place("body"), original.part("body"))
    heap.show("moved its body out")

    variables.clear(original, edit heap)
    heap.show("cleared what was left")
  })

  interpreter_heap.show("cleaned up the frame")
}
