import cleanup_plans { FakeHost, Layout, Value }
import ./calls { new_calls, refusal_of }
import ./rows { at, row_at, with_rows }

test "assigning by moving releases what the target still owned, and empties the source" {
  with_rows([10], (edit value, edit _, edit host) => {
    _ = value.take_handle(at("x.name"))
    value.assign_move_within(at("x"), at("y"), edit host)
    expect new_calls(edit host) == "release 20"
    expect row_at(value, "x") == (2, 11, 21) and value.status(at("y")) == :empty
  })
}

test "moving a place to itself does nothing, but it has to be whole" {
  with_rows([100], (edit value, edit _, edit host) => {
    value.assign_copy_within(at("x"), at("y"), edit host)
    host.calls.clear()
    value.assign_move_within(at("x"), at("x"), edit host)
    value.assign_move_within(at("e.left"), at("e.left"), edit host)
    expect row_at(value, "x") == (2, 100, 21) and row_at(value, "e.left") == (3, 12, 22)
    _ = value.take_handle(at("x.name"))
    expect value.assign_move_within(at("x"), at("x"), edit host) fails :not_whole
    expect host.calls.is_empty()
  })
}

test "moving between two values can change a case, or select the first one" {
  with_rows([], (edit value, edit other, edit host) => {
    other.assign_move_from(at("e.right"), edit value, at("y.name"), edit host)
    expect host.calls.is_empty() and other.status(at("e")) == :whole
    value.assign_move_from(at("e.right"), edit other, at("e.right"), edit host)
    expect new_calls(edit host) == "free_buffer 12, release 22"
    expect value.status(at("e")) == :whole and value.handle(at("e.right")) == 11
    expect other.status(at("e")) == :partial and other.status(at("e.right")) == :empty
  })
}

test "an uncopyable resource can be assigned by moving" {
  with_rows([], (edit value, edit _, edit host) => {
    value.assign_move_within(at("p"), at("p"), edit host)
    value.assign_move_within(at("p"), at("q"), edit host)
    expect new_calls(edit host) == "destroy 30"
    expect value.handle(at("p")) == 31 and value.status(at("q")) == :empty
  })
}

test "a part of the old case can become the new case, and only the rest is released" {
  with_rows([], (edit value, edit _, edit host) => {
    value.assign_move_within(at("e.right"), at("e.left.name"), edit host)
    expect new_calls(edit host) == "release 22"
    expect value.status(at("e")) == :whole and value.handle(at("e.right")) == 12
    expect value.status(at("e.left.name")) == :inactive
    value.clear(at("e"), edit host)
    expect new_calls(edit host) == "free_buffer 12"
  })
}

test "all of the old case can become the new case" {
  with_rows([], (edit value, edit _, edit host) => {
    value.assign_move_within(at("e.other"), at("e.left"), edit host)
    expect host.calls.is_empty() and row_at(value, "e.other") == (3, 12, 22)
    expect value.status(at("e.left")) == :inactive
    value.clear(at("e"), edit host)
    expect new_calls(edit host) == "free_buffer 12, release 22"
    value.assign_copy_within(at("e.left"), at("y"), edit host)
    expect new_calls(edit host) == "clone_buffer 11, retain 21"
    expect row_at(value, "e.left") == (2, 100, 21)
  })
}

test "the source can be in a choice that's inside the old case" {
  with_rows([], (edit value, edit _, edit host) => {
    value.assign_move_within(at("stream.pending"), at("e"), edit host)
    value.assign_move_within(at("stream.named"), at("stream.pending.left.name"), edit host)
    expect new_calls(edit host) == "release 22"
    expect value.status(at("stream")) == :whole and value.handle(at("stream.named")) == 12
  })
}

test "a misused assignment by moving is refused as a move would be" {
  with_rows([], (edit value, edit other, edit host) => {
    for (target, part, refusal) in rows.misuses() {
      expect refusal_of(() => value.assign_move_within(target, part, edit host)) == refusal
      expect refusal_of(() => other.assign_move_from(target, edit value, part, edit host))
        == refusal
      expect refusal_of(() => value.move_within(target, part)) == refusal
    }

    expect host.calls.is_empty() and row_at(value, "y") == (2, 11, 21)
  })
}

test "a case of an inner choice can only be reached once that choice is active" {
  inner = Layout.choice([("none", Layout.plain(0)), ("some", Layout.buffer())])
  outer = Layout.choice([("text", Layout.buffer()), ("inner", inner)])
  layout = Layout.record([("s", Layout.buffer()), ("e", outer)])
  (s, e, target) = (layout.place("s"), layout.place("e"), layout.place("e.inner.some"))
  var fake = FakeHost { next_handle: 7 }
  Value.scoped(layout, edit fake, (edit value, edit host) => {
    value.put_handle(s, host.make(:buffer))
    value.select(e.part("text"))
    value.put_handle(e.part("text"), host.make(:buffer))
    expect value.status(target) == :inactive
    expect value.select(target) fails :inactive
    expect value.clear(target, edit host) fails :inactive
    expect value.assign_move_within(target, s, edit host) fails :inactive
    expect value.select(e.part("inner")) fails :occupied
    expect value.select(e.part("text")) fails :occupied
    expect host.calls.is_empty()

    value.clear(e, edit host)
    expect new_calls(edit host) == "free_buffer 8"
    expect value.assign_move_within(target, s, edit host) fails :inactive

    value.select(e.part("inner"))
    expect value.status(e) == :partial and value.status(e.part("inner")) == :empty
    value.assign_move_within(target, s, edit host)
    expect value.status(e) == :whole and value.selected(e.part("inner")) == 1
    expect value.status(s) == :empty and host.calls.is_empty()
  })

  expect fake.calls == ["free_buffer 7"]
}
