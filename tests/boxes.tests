// A host whose buffers hold values of their own, so that its operations call back into the package.

import cleanup_plans { Exhausted, Host, Layout, Refusal, Value }

unique type Boxes { values: Map<u64, Value> = Map(), next_handle: u64 = 0, room: Int }

fn Boxes.add(edit self, take value: Value) -> u64 {
  @next_handle += 1
  @restore(@next_handle, value)
  @next_handle
}

fn Boxes.restore(edit self, handle: u64, take value: Value) {
  if @values.put(handle, value) is some(_other) { panic("a handle was reused") }
}

Boxes is Host {
  // The box is out of the map while it's cloned, since that needs the host too.
  fn clone_buffer(edit self, _kind: u32, handle: u64) -> u64 fails Exhausted {
    if @room == 0 { fail Exhausted {} }
    @room -= 1
    value = @values.swap_remove(handle) else panic("a box isn't live")
    twin = value.clone(edit self) catch problem {
      @restore(handle, value)
      match problem {
        Exhausted(_) => fail Exhausted {}
        Refusal(_) => panic("a box is whole and copyable")
      }
    }

    @restore(handle, value)
    @add(twin)
  }

  fn free_buffer(edit self, _kind: u32, handle: u64) {
    value = @values.swap_remove(handle) else panic("a box isn't live")
    value.clean_up(edit self)
  }

  fn retain(edit self, _kind: u32, _handle: u64) fails nothing { panic("nothing is counted") }
  fn release(edit self, _kind: u32, _handle: u64) { panic("nothing is counted") }
  fn destroy(edit self, _kind: u32, _handle: u64) { panic("nothing is uncopyable") }
}

// A tree whose nodes each have two boxed children, down to this depth.
fn tree(depth: Int, edit boxes: Boxes) -> Value {
  layout = Layout.array(Layout.buffer(), if depth == 0 { 0 } else { 2 })
  var node = Value.new(layout)
  if depth > 0 {
    for side in ["0", "1"] {
      child = boxes.add(tree(depth - 1, edit boxes) catch _ { panic("it fits") })
      node.put_handle(layout.place(side), child) catch _ { panic("it's empty") }
    }
  }

  node
}

test "a copy of a tree of boxes is undone at every level" {
  room = each(0..=14)
  var boxes = Boxes { room }
  root = tree(3, edit boxes) catch _ { panic("it fits") }
  var has_failed = false
  {
    twin = root.clone(edit boxes)
    expect boxes.values.size == 28
    twin.clean_up(edit boxes)
  } catch _ {
    has_failed = true
  }

  expect has_failed == (room < 14) and boxes.values.size == 14
  root.clean_up(edit boxes)
  expect boxes.values.is_empty()
  boxes.values.drop_empty()
}
