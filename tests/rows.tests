// The values that the tests of assignments, ranges and swaps share.

import cleanup_plans { FakeHost, FakeResource, Layout, Ownership, Place, Refusal, Value }

pub const most_items = 1 << 56

fn variables() -> Layout {
  (name, file) = (Layout.buffer(), Layout.uncopyable())
  row = Layout.record([("id", Layout.plain(4)), ("name", name), ("owner", Layout.counted())])
  either = Layout.choice([("left", row), ("right", name), ("other", row)])
  stream = Layout.choice([
    ("closed", Layout.plain(0)),
    ("open", file),
    ("named", name),
    ("pending", either),
  ])
  Layout.record([
    ("x", row),
    ("y", row),
    ("e", either),
    ("p", file),
    ("q", file),
    ("unit", Layout.plain(0)),
    ("stream", stream),
    ("before", row),
    ("rows", Layout.array(row, 4)),
    ("after", row),
    ("files", Layout.array(file, 2)),
    ("choices", Layout.array(either, 2)),
    ("group", Layout.choice([("one", row), ("many", Layout.array(row, 4))])),
    ("units", Layout.array(Layout.plain(0), most_items)),
  ])
}

pub fn at(path: Str = "") -> Place { variables().place(path) }

pub fn give(edit value: Value, path: Str, ownership: Ownership, handle: u64, edit host: FakeHost) {
  host.live[handle] = FakeResource { ownership, kind: 0, count: 1 }
  value.put_handle(at(path), handle)
}

pub fn give_row(edit value: Value, path: Str, row: (u32, u64, u64), edit host: FakeHost) {
  value.write(at("{path}.id"), row.0.le_bytes())
  give(edit value, "{path}.name", :buffer, row.1, edit host)
  give(edit value, "{path}.owner", :counted, row.2, edit host)
}

// A whole row's id, name and owner.
pub fn row_at(value: Value, path: Str) -> (u32, u64, u64) {
  expect value.status(at(path)) == :whole
  id = value.read(at("{path}.id")).load_le32(0)
  (id, value.handle(at("{path}.name")), value.handle(at("{path}.owner")))
}

// Lends `body` two empty values. Clones get handles from 100 on. After the cleanup, only the
// handles in `taken` may be live.
pub fn with_values<E>(taken: [u64], body: fn(edit Value, edit Value, edit FakeHost) fails E) {
  var fake = FakeHost { next_handle: 100 }
  Value.scoped(variables(), edit fake, (edit value, edit outer_host) => {
    Value.scoped(variables(), edit outer_host, (edit other, edit host) => {
      body(edit value, edit other, edit host)
    })
  })

  expect fake.live.keys() == taken
}

// The same, but in the first value x is (1, 10, 20), y is (2, 11, 21), e is left (3, 12, 22), p is
// 30 and q is 31.
pub fn with_rows<E>(taken: [u64], body: fn(edit Value, edit Value, edit FakeHost) fails E) {
  with_values(taken, (edit value, edit other, edit host) => {
    give_row(edit value, "x", (1, 10, 20), edit host)
    give_row(edit value, "y", (2, 11, 21), edit host)
    value.select(at("e.left"))
    give_row(edit value, "e.left", (3, 12, 22), edit host)
    give(edit value, "p", :uncopyable, 30, edit host)
    give(edit value, "q", :uncopyable, 31, edit host)
    body(edit value, edit other, edit host)
  })
}

// A target in either value, a source in the first, and why no call accepts the two.
pub fn misuses() -> List<(Place, Place, Refusal)> {
  foreign_case = at("e").layout.place("left")
  foreign_row = at("x").layout.place()
  [
    (at("x.name"), at("y.owner"), :wrong_layout),
    (at("e"), at("e.left"), :wrong_layout),
    (foreign_row, at("e.right"), :wrong_layout),
    (foreign_case, at("y"), :foreign_place),
    (foreign_row, at("x"), :foreign_place),
    (foreign_row, foreign_row, :foreign_place),
    (at("stream.pending.left"), foreign_row, :foreign_place),
    (foreign_row, at("e.other"), :inactive),
    (at("e.other.name"), at("y.name"), :inactive),
    (at("stream.pending.left"), at("y"), :inactive),
    (at("x"), at("e.other"), :inactive),
    (at("e.other"), at("e.other"), :inactive),
  ]
}
