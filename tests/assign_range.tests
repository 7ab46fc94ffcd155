import cleanup_plans { Exhausted, FakeHost, FakeResource, Layout, Ownership, Place, Refusal, Value }
import ./rows { new_calls, refusal_of }

const most_items = 1 << 56

fn variables() -> Layout {
  name = Layout.buffer()
  row = Layout.record([("id", Layout.plain(4)), ("name", name), ("owner", Layout.counted())])
  either = Layout.choice([("left", row), ("right", name)])
  Layout.record([
    ("x", row),
    ("a", Layout.array(row, 4)),
    ("y", row),
    ("b", Layout.array(Layout.uncopyable(), 2)),
    ("c", Layout.array(either, 2)),
    ("e", Layout.choice([("one", row), ("many", Layout.array(row, 4))])),
    ("f", either),
    ("units", Layout.array(Layout.plain(0), most_items)),
  ])
}

fn at(path: Str) -> Place { variables().place(path) }

fn give(edit value: Value, path: Str, ownership: Ownership, handle: u64, edit host: FakeHost) {
  host.live[handle] = FakeResource { ownership, kind: 0, count: 1 }
  value.put_handle(at(path), handle)
}

fn give_row(edit value: Value, path: Str, row: (u32, u64, u64), edit host: FakeHost) {
  value.write(at("{path}.id"), row.0.le_bytes())
  give(edit value, "{path}.name", :buffer, row.1, edit host)
  give(edit value, "{path}.owner", :counted, row.2, edit host)
}

fn row_at(value: Value, path: Str) -> (u32, u64, u64) {
  expect value.status(at(path)) == :whole
  id = value.read(at("{path}.id")).load_le32(0)
  (id, value.handle(at("{path}.name")), value.handle(at("{path}.owner")))
}

// Lends `body` an empty value, and another in which y is (2, 11, 21). Clones get handles from 100
// on. After the cleanup, only the handles in `taken` may be live.
fn with_arrays<E>(taken: [u64], body: fn(edit Value, edit Value, edit FakeHost) fails E) {
  var fake = FakeHost { next_handle: 100 }
  Value.scoped(variables(), edit fake, (edit value, edit outer_host) => {
    Value.scoped(variables(), edit outer_host, (edit other, edit host) => {
      give_row(edit other, "y", (2, 11, 21), edit host)
      body(edit value, edit other, edit host)
    })
  })

  expect fake.live.keys() == taken
}

test "each item in a range gets its own copy" {
  with_arrays([], (edit value, edit other, edit host) => {
    value.assign_range_from(at("a"), 1, 3, other, at("y"), edit host)
    expect new_calls(edit host) == "clone_buffer 11, retain 21, clone_buffer 11, retain 21"
    expect row_at(value, "a.1") == (2, 100, 21) and row_at(value, "a.2") == (2, 101, 21)
    expect value.status(at("a.0")) == :empty and value.status(at("a.3")) == :empty
    expect value.status(at("a")) == :partial and row_at(other, "y") == (2, 11, 21)
  })
}

test "a range releases just what its items still owned" {
  with_arrays([12], (edit value, edit other, edit host) => {
    give_row(edit value, "a.0", (1, 10, 20), edit host)
    give_row(edit value, "a.2", (3, 12, 22), edit host)
    give_row(edit value, "a.3", (4, 13, 23), edit host)
    _ = value.take_handle(at("a.2.name"))
    value.assign_range_from(at("a"), 1, 3, other, at("y"), edit host)
    expect new_calls(edit host)
      == "clone_buffer 11, retain 21, clone_buffer 11, retain 21, release 22"
    expect value.status(at("a")) == :whole
    expect List.filled_by(4, i => row_at(value, "a.{i}"))
      == [(1, 10, 20), (2, 100, 21), (2, 101, 21), (4, 13, 23)]
  })
}

test "every copy is made before any item's old contents are released" {
  with_arrays([], (edit value, edit other, edit host) => {
    give_row(edit value, "a.0", (1, 10, 20), edit host)
    give_row(edit value, "a.1", (3, 12, 22), edit host)
    value.assign_range_from(at("a"), 0, 2, other, at("y"), edit host)
    expect host.calls[..4] == ["clone_buffer 11", "retain 21", "clone_buffer 11", "retain 21"]
    expect host.calls[4..] == ["free_buffer 10", "release 20", "free_buffer 12", "release 22"]
  })
}

test "wherever the host fails, no item changes, and the copies are released in order" {
  budget = each(0..6)
  copies: List<Text> = ["clone_buffer 11", "retain 21"]
  undone: List<Text> = [
    "free_buffer 100", "release 21", "free_buffer 101", "release 21", "free_buffer 102",
  ]
  with_arrays([12], (edit value, edit other, edit host) => {
    give_row(edit value, "a.0", (1, 10, 20), edit host)
    give_row(edit value, "a.2", (3, 12, 22), edit host)
    _ = value.take_handle(at("a.2.name"))
    before = copy host.live
    host.budget = budget
    expect value.assign_range_from(at("a"), 0, 3, other, at("y"), edit host) fails Exhausted {}
    expect host.calls == copies.repeat(3)[..budget + 1] + undone[..budget] and host.live == before
    expect row_at(value, "a.0") == (1, 10, 20) and value.status(at("a.1")) == :empty
    expect value.status(at("a.2.name")) == :empty and value.handle(at("a.2.owner")) == 22
  })
}

test "items that are choices get the source's case" {
  with_arrays([], (edit value, edit other, edit host) => {
    value.select(at("c.1.left"))
    give_row(edit value, "c.1.left", (3, 12, 22), edit host)
    other.select(at("f.right"))
    give(edit other, "f.right", :buffer, 13, edit host)
    value.assign_range_from(at("c"), 0, 2, other, at("f"), edit host)
    expect new_calls(edit host) == "clone_buffer 13, clone_buffer 13, free_buffer 12, release 22"
    expect value.status(at("c")) == :whole
    expect value.handle(at("c.0.right")) == 100 and value.handle(at("c.1.right")) == 101
  })
}

test "a source that's in the range stays as it is" {
  with_arrays([], (edit value, edit _, edit host) => {
    give_row(edit value, "a.1", (1, 10, 20), edit host)
    value.assign_range_within(at("a"), 0, 4, at("a.1"), edit host)
    expect new_calls(edit host) == List.filled(3, "clone_buffer 10, retain 20").join(", ")
    value.assign_range_within(at("a"), 1, 2, at("a.1"), edit host)
    expect host.calls.is_empty()
    expect List.filled_by(4, i => row_at(value, "a.{i}"))
      == [(1, 100, 20), (1, 10, 20), (1, 101, 20), (1, 102, 20)]
  })
}

test "the items on both sides of the source change together, or not at all" {
  with_arrays([], (edit value, edit _, edit host) => {
    for i in 0..3 {
      give_row(edit value, "a.{i}", (1, u64(12 + i), u64(22 + i)), edit host)
    }

    host.budget = 3
    expect value.assign_range_within(at("a"), 0, 3, at("a.1"), edit host) fails Exhausted {}
    expect host.calls[4..] == ["free_buffer 100", "release 23", "free_buffer 101"]
    expect List.filled_by(3, i => row_at(value, "a.{i}")) == [(1, 12, 22), (1, 13, 23), (1, 14, 24)]

    host.budget = none
    host.calls.clear()
    value.assign_range_within(at("a"), 0, 3, at("a.1"), edit host)
    expect host.calls[..4] == ["clone_buffer 13", "retain 23", "clone_buffer 13", "retain 23"]
    expect host.calls[4..] == ["free_buffer 12", "release 22", "free_buffer 14", "release 24"]
  })
}

test "a source that's next to the range isn't in it" {
  (source, start) = each(("x", 0), ("a.0", 1), ("a.3", 1), ("y", 2))
  with_arrays([], (edit value, edit _, edit host) => {
    give_row(edit value, source, (1, 10, 20), edit host)
    value.assign_range_within(at("a"), start, start + 2, at(source), edit host)
    expect row_at(value, "a.{start}") == (1, 100, 20) and row_at(value, source) == (1, 10, 20)
    expect row_at(value, "a.{start + 1}") == (1, 101, 20)
  })
}

test "the same item of another value isn't in the range" {
  with_arrays([], (edit value, edit other, edit host) => {
    give_row(edit other, "a.1", (1, 10, 20), edit host)
    value.assign_range_from(at("a"), 1, 2, other, at("a.1"), edit host)
    expect row_at(value, "a.1") == (1, 100, 20)
  })
}

test "a range with no bytes changes nothing, however many items it has" {
  with_arrays([], (edit value, edit other, edit host) => {
    value.assign_range_from(at("a"), 2, 2, other, at("y"), edit host)
    value.assign_range_from(at("a"), 4, 4, other, at("y"), edit host)
    value.assign_range_from(at("units"), 0, most_items, other, at("units.7"), edit host)
    value.assign_range_within(at("units"), 0, most_items, at("units.7"), edit host)
    expect host.calls.is_empty() and value.status(at("")) == :empty
  })
}

// An array, a range, a source, and why they're refused.
fn misuses() -> List<(Place, Int, Int, Place, Refusal)> {
  [
    (at("a"), 3, 2, at("y"), :out_of_range),
    (at("a"), 0, 5, at("y"), :out_of_range),
    (at("a"), 5, 5, at("y"), :out_of_range),
    (at("a"), -1, 2, at("y"), :out_of_range),
    (at("a"), Int.min_value(), Int.max_value(), at("y"), :out_of_range),
    (at("units"), 0, most_items + 1, at("units.0"), :out_of_range),
    (at("a"), 0, 4, at("y.name"), :wrong_layout),
    (at("a"), 0, 0, at("a"), :wrong_layout),
    (at("a.0"), 0, 1, at("y"), :not_array),
    (at("b"), 1, 2, at("b.0"), :uncopyable),
    (at("b"), 0, 1, at("b.0"), :uncopyable),
    (at("b"), 0, 0, at("b.0"), :uncopyable),
    (at("e.many"), 0, 4, at("y"), :inactive),
    (at("e.many"), 0, 0, at("y"), :inactive),
    (at("a"), 0, 4, at("e.many.0"), :inactive),
    (at("a"), 0, 1, at("a.0"), :not_whole),
    (at("a").layout.place(), 0, 0, at("y"), :foreign_place),
    (at("a"), 0, 4, at("y").layout.place(), :foreign_place),

    // Each of these has several faults.
    (at("y"), 1, 0, at("b.0"), :not_array),
    (at("e.many"), 1, 0, at("b.0"), :out_of_range),
    (at("e.many"), 0, 1, at("b.0"), :uncopyable),
    (at("e.many"), 0, 1, at("f"), :wrong_layout),
    (at("e.many"), 0, 1, at("x"), :not_whole),
  ]
}

test "a misused range is refused, even if it's empty" {
  with_arrays([11], (edit value, edit other, edit host) => {
    give(edit other, "b.0", :uncopyable, 30, edit host)
    give(edit other, "b.1", :uncopyable, 31, edit host)
    value.select(at("e.one"))
    give_row(edit value, "e.one", (3, 12, 22), edit host)
    for (array, start, end, part, refusal) in misuses() {
      expect refusal_of(() => value.assign_range_from(array, start, end, other, part, edit host))
        == refusal
      expect refusal_of(() => other.assign_range_within(array, start, end, part, edit host))
        == refusal
    }

    _ = other.take_handle(at("y.name"))
    expect value.assign_range_from(at("a"), 2, 2, other, at("y"), edit host) fails :not_whole
    expect host.calls.is_empty()
    expect value.status(at("a")) == :empty and row_at(value, "e.one") == (3, 12, 22)
  })
}
