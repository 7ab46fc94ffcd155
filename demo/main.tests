import system { FakeLog, FakeStdout }

test "the failed copy leaves no trace, and nothing is left at the end" {
  var stdout = FakeStdout.new()
  code = with Console = edit stdout, Log = FakeLog.new() { main() }
  expect code == 0
  expect stdout.out.utf8_lossy().lines().last_items(6) == [
    "built the original          user count 1, strings: Lunch Noon?",
    "copied it                   user count 2, strings: Lunch Noon? Lunch Noon?",
    "failed to copy it again     user count 2, strings: Lunch Noon? Lunch Noon?",
    "moved its body out          user count 2, strings: Lunch Noon? Lunch Noon?",
    "cleared what was left       user count 1, strings: Noon? Noon? Lunch",
    "cleaned up the frame        user count 0, strings:",
  ]
}

test "a handle that's refused is released" {
  layout = Layout.record([("text", Layout.buffer()), ("sender", Layout.counted())])
  (text, sender) = (layout.place("text"), layout.place("sender"))
  var interpreter_heap = Heap {}
  Value.scoped(layout, edit interpreter_heap, (edit variables, edit heap) => {
    put_string(edit variables, text, "kept", edit heap)
    put_user(edit variables, sender, edit heap)
    expect put_string(edit variables, text, "refused", edit heap) fails :occupied
    expect put_user(edit variables, sender, edit heap) fails :occupied
    expect heap.strings.values() == ["kept"] and heap.user_count == 1
  })

  expect interpreter_heap.strings.is_empty() and interpreter_heap.user_count == 0
}
