import cleanup_plans { Exhausted }
import ./calls { new_calls, refusal_of }
import ./rows { at, row_at, with_rows }

test "a copy is acquired before what it replaces is released" {
  with_rows([], (edit value, edit _, edit host) => {
    value.assign_copy_within(at("x"), at("y"), edit host)
    expect new_calls(edit host) == "clone_buffer 11, retain 21, free_buffer 10, release 20"
    expect row_at(value, "x") == (2, 100, 21) and row_at(value, "y") == (2, 11, 21)
  })
}

test "assigning a copy of a place to itself does nothing, but it has to be whole" {
  with_rows([100], (edit value, edit _, edit host) => {
    value.assign_copy_within(at("x"), at("y"), edit host)
    host.calls.clear()
    value.assign_copy_within(at("x"), at("x"), edit host)
    expect row_at(value, "x") == (2, 100, 21)
    _ = value.take_handle(at("x.name"))
    expect value.assign_copy_within(at("x"), at("x"), edit host) fails :not_whole
    expect host.calls.is_empty()
  })
}

test "the same place in another value gets a copy" {
  with_rows([], (edit value, edit other, edit host) => {
    other.assign_copy_from(at("x"), value, at("x"), edit host)
    expect new_calls(edit host) == "clone_buffer 10, retain 20"
    value.assign_copy_from(at("x"), other, at("x"), edit host)
    expect new_calls(edit host) == "clone_buffer 100, retain 20, free_buffer 10, release 20"
    expect row_at(value, "x") == (1, 101, 20) and row_at(other, "x") == (1, 100, 20)
  })
}

test "a failed assignment leaves a partial target as it was" {
  with_rows([10], (edit value, edit _, edit host) => {
    _ = value.take_handle(at("x.name"))
    host.budget = 1
    expect value.assign_copy_within(at("x"), at("y"), edit host) fails Exhausted {}
    expect new_calls(edit host) == "clone_buffer 11, retain 21, free_buffer 100"
    expect value.status(at("x")) == :partial and value.status(at("x.name")) == :empty
    expect value.read(at("x.id")) == [1, 0, 0, 0] and value.handle(at("x.owner")) == 20
  })
}

test "a copy of something uncopyable isn't assigned, even to itself" {
  with_rows([], (edit value, edit other, edit host) => {
    expect value.assign_copy_within(at("p"), at("q"), edit host) fails :uncopyable
    expect value.assign_copy_within(at("p"), at("p"), edit host) fails :uncopyable
    expect other.assign_copy_from(at("p"), value, at("q"), edit host) fails :uncopyable
    expect host.calls.is_empty()
  })
}

test "a case only changes once the copy out of it has succeeded" {
  with_rows([], (edit value, edit _, edit host) => {
    host.budget = 0
    expect value.assign_copy_within(at("e.right"), at("e.left.name"), edit host) fails Exhausted {}
    expect new_calls(edit host) == "clone_buffer 12"
    expect row_at(value, "e.left") == (3, 12, 22)

    host.budget = none
    value.assign_copy_within(at("e.right"), at("e.left.name"), edit host)
    expect new_calls(edit host) == "clone_buffer 12, free_buffer 12, release 22"
    expect value.status(at("e")) == :whole and value.handle(at("e.right")) == 100
    expect value.status(at("e.left.name")) == :inactive
  })
}

test "another case of the same layout isn't the same place" {
  with_rows([], (edit value, edit _, edit host) => {
    value.assign_copy_within(at("e.other"), at("e.left"), edit host)
    expect new_calls(edit host) == "clone_buffer 12, retain 22, free_buffer 12, release 22"
    expect row_at(value, "e.other") == (3, 100, 22)
  })
}

test "a copy with no bytes still changes the case, even of an uncopyable choice" {
  with_rows([], (edit value, edit _, edit host) => {
    value.select(at("stream.open"))
    value.move_within(at("stream.open"), at("p"))
    value.assign_copy_within(at("stream.closed"), at("unit"), edit host)
    expect new_calls(edit host) == "destroy 30"
    expect value.selected(at("stream")) == 0 and value.status(at("stream")) == :whole
  })
}

test "a misused assignment of a copy is refused as a copy would be" {
  with_rows([], (edit value, edit other, edit host) => {
    for (target, part, refusal) in rows.misuses() {
      expect refusal_of(() => value.assign_copy_within(target, part, edit host)) == refusal
      expect refusal_of(() => other.assign_copy_from(target, value, part, edit host)) == refusal
      expect refusal_of(() => value.copy_within(target, part, edit host)) == refusal
    }

    expect host.calls.is_empty()
  })
}
