import /tests/layouts { record_of }

test "plain data is one bulk copy, and needs no cleanup" {
  number = Layout.choice([("small", Layout.plain(1)), ("large", Layout.plain(8))])
  layout = Layout.array(record_of([Layout.plain(4), number]), 100)
  expect layout.copy_plan() == "copy 1600 bytes\n"
  expect layout.move_plan() == "move 1600 bytes\n"
  expect layout.cleanup_plan() == ""
}

test "nested records are flattened, and only their resources get steps" {
  inner = record_of([Layout.plain(2), Layout.counted(7)])
  layout = record_of([Layout.plain(4), Layout.buffer(1), inner])
  expect layout.copy_plan() == "copy 22 bytes\nat 4: clone_buffer kind 1\nat 14: retain kind 7\n"
  expect layout.cleanup_plan() == "at 4: free_buffer kind 1\nat 14: release kind 7\n"
}

test "an uncopyable layout has no copy plan" {
  layout = record_of([Layout.plain(4), Layout.uncopyable(2)])
  expect layout.copy_plan() is none
  expect layout.move_plan() == "move 12 bytes\n"
  expect layout.cleanup_plan() == "at 4: destroy kind 2\n"
}

test "evenly spaced resources of one kind share a step" {
  handle = Layout.counted()
  expect record_of([handle, Layout.array(handle, 3), handle]).cleanup_plan()
    == "at 0, 5 times, every 8: release kind 0\n"

  row = Layout.array(record_of([Layout.plain(2), handle]), 1000)
  expect Layout.array(row, 1000).cleanup_plan() == "at 2, 1000000 times, every 10: release kind 0\n"
}

test "resources that differ in kind or in spacing don't share a step" {
  handle = Layout.counted()
  expect record_of([handle, Layout.counted(1)]).shape.steps.size == 2
  expect record_of([handle, handle, Layout.plain(1), handle]).shape.steps.size == 2

  // The bytes are evenly spaced here, but the flags aren't.
  two_fields = record_of([Layout.plain(1), Layout.plain(1)])
  expect record_of([handle, Layout.plain(2), handle, two_fields, handle]).shape.steps.size == 2
}

test "a run doesn't carry on into the next item if its flags wouldn't line up" {
  handle = Layout.counted()
  two_fields = record_of([Layout.plain(1), Layout.plain(1)])
  item = record_of([handle, Layout.plain(2), handle, two_fields])
  expect Layout.array(item, 5).cleanup_plan().starts_with("at 0, 5 times, every 20: run plan 1\n")
}

test "an array loops over its item's plan, and a choice switches on its tag" {
  cell = Layout.choice([("nil", Layout.plain(0)), ("text", Layout.buffer(1))])
  layout = Layout.array(record_of([Layout.counted(2), cell, cell]), 10)
  expect layout.cleanup_plan() == """
    at 0, 10 times, every 32: run plan 1
    plan 1:
      at 0: release kind 2
      at 8, 2 times, every 12: switch to plan 2
    plan 2:
      if text, at 4: free_buffer kind 1

    """
}

test "a plan stays short when its layout doubles again and again" {
  var layout = Layout.buffer()
  for _ in 0..50 { layout = record_of([layout, Layout.counted(), layout]) }
  expect layout.size() > 1 << 53
  expect layout.cleanup_plan().lines().size < 500
}
