import cleanup_plans { Exhausted, Place, Refusal }
import ./calls { new_calls, refusal_of }
import ./rows { at, give, give_row, most_items, row_at, with_values }

test "each item in a range gets its own copy" {
  with_values([], (edit value, edit other, edit host) => {
    give_row(edit other, "y", (2, 11, 21), edit host)
    value.assign_range_from(at("rows"), 1, 3, other, at("y"), edit host)
    expect new_calls(edit host) == "clone_buffer 11, retain 21, clone_buffer 11, retain 21"
    expect row_at(value, "rows.1") == (2, 100, 21) and row_at(value, "rows.2") == (2, 101, 21)
    expect value.status(at("rows.0")) == :empty and value.status(at("rows.3")) == :empty
    expect value.status(at("rows")) == :partial and row_at(other, "y") == (2, 11, 21)
  })
}

test "a range releases just what its items still owned" {
  with_values([12], (edit value, edit other, edit host) => {
    give_row(edit other, "y", (2, 11, 21), edit host)
    give_row(edit value, "rows.0", (1, 10, 20), edit host)
    give_row(edit value, "rows.2", (3, 12, 22), edit host)
    give_row(edit value, "rows.3", (4, 13, 23), edit host)
    _ = value.take_handle(at("rows.2.name"))
    value.assign_range_from(at("rows"), 1, 3, other, at("y"), edit host)
    expect new_calls(edit host)
      == "clone_buffer 11, retain 21, clone_buffer 11, retain 21, release 22"
    expect value.status(at("rows")) == :whole
    expect List.filled_by(4, i => row_at(value, "rows.{i}"))
      == [(1, 10, 20), (2, 100, 21), (2, 101, 21), (4, 13, 23)]
  })
}

test "every copy is made before any item's old contents are released" {
  with_values([], (edit value, edit other, edit host) => {
    give_row(edit other, "y", (2, 11, 21), edit host)
    give_row(edit value, "rows.0", (1, 10, 20), edit host)
    give_row(edit value, "rows.1", (3, 12, 22), edit host)
    value.assign_range_from(at("rows"), 0, 2, other, at("y"), edit host)
    expect host.calls[..4] == ["clone_buffer 11", "retain 21", "clone_buffer 11", "retain 21"]
    expect host.calls[4..] == ["free_buffer 10", "release 20", "free_buffer 12", "release 22"]
  })
}

test "wherever the host fails, no item changes, and the copies are released in order" {
  budget = each(0..6)
  copies: List<Text> = ["clone_buffer 11", "retain 21"]
  undone: List<Text> = [
    "free_buffer 100", "release 21", "free_buffer 101", "release 21", "free_buffer 102",
  ]
  with_values([12], (edit value, edit other, edit host) => {
    give_row(edit other, "y", (2, 11, 21), edit host)
    give_row(edit value, "rows.0", (1, 10, 20), edit host)
    give_row(edit value, "rows.2", (3, 12, 22), edit host)
    _ = value.take_handle(at("rows.2.name"))
    before = copy host.live
    host.budget = budget
    expect value.assign_range_from(at("rows"), 0, 3, other, at("y"), edit host) fails Exhausted {}
    expect host.calls == copies.repeat(3)[..budget + 1] + undone[..budget] and host.live == before
    expect row_at(value, "rows.0") == (1, 10, 20) and value.status(at("rows.1")) == :empty
    expect value.status(at("rows.2.name")) == :empty and value.handle(at("rows.2.owner")) == 22
  })
}

test "items that are choices get the source's case" {
  with_values([], (edit value, edit other, edit host) => {
    value.select(at("choices.1.left"))
    give_row(edit value, "choices.1.left", (3, 12, 22), edit host)
    other.select(at("e.right"))
    give(edit other, "e.right", :buffer, 13, edit host)
    value.assign_range_from(at("choices"), 0, 2, other, at("e"), edit host)
    expect new_calls(edit host) == "clone_buffer 13, clone_buffer 13, free_buffer 12, release 22"
    expect value.status(at("choices")) == :whole
    expect value.handle(at("choices.0.right")) == 100 and value.handle(at("choices.1.right")) == 101
  })
}

test "a source that's in the range stays as it is" {
  with_values([], (edit value, edit _, edit host) => {
    give_row(edit value, "rows.1", (1, 10, 20), edit host)
    value.assign_range_within(at("rows"), 0, 4, at("rows.1"), edit host)
    expect new_calls(edit host) == List.filled(3, "clone_buffer 10, retain 20").join(", ")
    value.assign_range_within(at("rows"), 1, 2, at("rows.1"), edit host)
    expect host.calls.is_empty()
    expect List.filled_by(4, i => row_at(value, "rows.{i}"))
      == [(1, 100, 20), (1, 10, 20), (1, 101, 20), (1, 102, 20)]
  })
}

test "the items on both sides of the source change together, or not at all" {
  with_values([], (edit value, edit _, edit host) => {
    for i in 0..3 {
      give_row(edit value, "rows.{i}", (1, u64(12 + i), u64(22 + i)), edit host)
    }

    host.budget = 3
    expect value.assign_range_within(at("rows"), 0, 3, at("rows.1"), edit host) fails Exhausted {}
    expect host.calls[4..] == ["free_buffer 100", "release 23", "free_buffer 101"]
    expect List.filled_by(3, i => row_at(value, "rows.{i}"))
      == [(1, 12, 22), (1, 13, 23), (1, 14, 24)]

    host.budget = none
    host.calls.clear()
    value.assign_range_within(at("rows"), 0, 3, at("rows.1"), edit host)
    expect host.calls[..4] == ["clone_buffer 13", "retain 23", "clone_buffer 13", "retain 23"]
    expect host.calls[4..] == ["free_buffer 12", "release 22", "free_buffer 14", "release 24"]
  })
}

test "a source that's next to the range isn't in it" {
  (source, start) = each(("before", 0), ("rows.0", 1), ("rows.3", 1), ("after", 2))
  with_values([], (edit value, edit _, edit host) => {
    give_row(edit value, source, (1, 10, 20), edit host)
    value.assign_range_within(at("rows"), start, start + 2, at(source), edit host)
    expect row_at(value, "rows.{start}") == (1, 100, 20) and row_at(value, source) == (1, 10, 20)
    expect row_at(value, "rows.{start + 1}") == (1, 101, 20)
  })
}

test "the same item of another value isn't in the range" {
  with_values([], (edit value, edit other, edit host) => {
    give_row(edit other, "rows.1", (1, 10, 20), edit host)
    value.assign_range_from(at("rows"), 1, 2, other, at("rows.1"), edit host)
    expect row_at(value, "rows.1") == (1, 100, 20)
  })
}

test "a range with no bytes changes nothing, however many items it has" {
  with_values([], (edit value, edit other, edit host) => {
    give_row(edit other, "y", (2, 11, 21), edit host)
    value.assign_range_from(at("rows"), 2, 2, other, at("y"), edit host)
    value.assign_range_from(at("rows"), 4, 4, other, at("y"), edit host)
    value.assign_range_from(at("units"), 0, most_items, other, at("units.7"), edit host)
    value.assign_range_within(at("units"), 0, most_items, at("units.7"), edit host)
    expect host.calls.is_empty() and value.status(at("")) == :empty
  })
}

// An array, a range, a source, and why they're refused.
fn misuses() -> List<(Place, Int, Int, Place, Refusal)> {
  [
    (at("rows"), 3, 2, at("y"), :out_of_range),
    (at("rows"), 0, 5, at("y"), :out_of_range),
    (at("rows"), 5, 5, at("y"), :out_of_range),
    (at("rows"), -1, 2, at("y"), :out_of_range),
    (at("rows"), Int.min_value(), Int.max_value(), at("y"), :out_of_range),
    (at("units"), 0, most_items + 1, at("units.0"), :out_of_range),
    (at("rows"), 0, 4, at("y.name"), :wrong_layout),
    (at("rows"), 0, 0, at("rows"), :wrong_layout),
    (at("rows.0"), 0, 1, at("y"), :not_array),
    (at("files"), 1, 2, at("files.0"), :uncopyable),
    (at("files"), 0, 1, at("files.0"), :uncopyable),
    (at("files"), 0, 0, at("files.0"), :uncopyable),
    (at("group.many"), 0, 4, at("y"), :inactive),
    (at("group.many"), 0, 0, at("y"), :inactive),
    (at("rows"), 0, 4, at("group.many.0"), :inactive),
    (at("rows"), 0, 1, at("rows.0"), :not_whole),
    (at("rows").layout.place(), 0, 0, at("y"), :foreign_place),
    (at("rows"), 0, 4, at("y").layout.place(), :foreign_place),

    // Each of these has several faults.
    (at("y"), 1, 0, at("files.0"), :not_array),
    (at("group.many"), 1, 0, at("files.0"), :out_of_range),
    (at("group.many"), 0, 1, at("files.0"), :uncopyable),
    (at("group.many"), 0, 1, at("e"), :wrong_layout),
    (at("group.many"), 0, 1, at("x"), :not_whole),
  ]
}

test "a misused range is refused, even if it's empty" {
  with_values([11], (edit value, edit other, edit host) => {
    give_row(edit other, "y", (2, 11, 21), edit host)
    give(edit other, "files.0", :uncopyable, 30, edit host)
    give(edit other, "files.1", :uncopyable, 31, edit host)
    value.select(at("group.one"))
    give_row(edit value, "group.one", (3, 12, 22), edit host)
    for (array, start, end, part, refusal) in misuses() {
      expect refusal_of(() => value.assign_range_from(array, start, end, other, part, edit host))
        == refusal
      expect refusal_of(() => other.assign_range_within(array, start, end, part, edit host))
        == refusal
    }

    _ = other.take_handle(at("y.name"))
    expect value.assign_range_from(at("rows"), 2, 2, other, at("y"), edit host) fails :not_whole
    expect host.calls.is_empty()
    expect value.status(at("rows")) == :empty and row_at(value, "group.one") == (3, 12, 22)
  })
}
