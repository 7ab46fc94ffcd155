// Times copies, moves and cleanups with a host that only counts, so that the time is the plans'.

import cleanup_plans { Host, Layout, Place, Value }

const rounds = 10_000_000
const rows = 1_000_000

type Counter { references: Int = 0 }

Counter is Host {
  fn clone_buffer(edit self, _kind: u32, handle: u64) -> u64 fails nothing {
    @references += 1
    handle + 1
  }

  fn free_buffer(edit self, _kind: u32, _handle: u64) { @references -= 1 }
  fn retain(edit self, _kind: u32, _handle: u64) fails nothing { @references += 1 }
  fn release(edit self, _kind: u32, _handle: u64) { @references -= 1 }
  fn destroy(edit self, _kind: u32, _handle: u64) { @references -= 1 }
}

// 68 bytes, with three resources, one of which is in a choice.
fn row_layout() -> Layout {
  note = Layout.choice([("blank", Layout.plain(0)), ("text", Layout.buffer())])
  Layout.record([
    ("numbers", Layout.plain(32)),
    ("name", Layout.buffer()),
    ("note", note),
    ("owner", Layout.counted()),
    ("total", Layout.plain(8)),
  ])
}

fn fill_row(edit value: Value, row: Place, edit host: Counter) {
  value.write(row.part("numbers"), [1; 32])
  value.put_handle(row.part("name"), 1)
  text = row.part("note").part("text")
  value.select(text)
  value.put_handle(text, 2)
  value.put_handle(row.part("owner"), 3)
  value.write(row.part("total"), [2; 8])
  host.references += 3
}

fn time<E>(name: Str, count: Int, work: fn(Int) fails E) fails E {
  start = Clock.monotonic()
  for round in 0..count { work(round) }
  nanoseconds = F64((Clock.monotonic() - start).micros()) * 1000.0 / F64(count)
  Console.print("{name.pad_end(40)}{nanoseconds.to_fixed(1).pad_start(12)} ns")
}

fn time_one_row(edit counter: Counter) {
  row = row_layout()
  Value.scoped(row, edit counter, (edit value, edit host) => {
    fill_row(edit value, row.place(), edit host)
    time("clone a row and clean it up", rounds, _ => value.clone(edit host).clean_up(edit host))
  })

  pair = Layout.array(row, 2)
  (first, second) = (pair.place("0"), pair.place("1"))
  Value.scoped(pair, edit counter, (edit value, edit host) => {
    fill_row(edit value, first, edit host)
    time("copy a row in place and clear it", rounds, _ => {
      value.copy_within(second, first, edit host)
      value.clear(second, edit host)
    })

    time("move a row there and back", rounds, _ => {
      value.move_within(second, first)
      value.move_within(first, second)
    })

    time("assign by moving, there and back", rounds, _ => {
      value.assign_move_within(second, first, edit host)
      value.assign_move_within(first, second, edit host)
    })

    time("assign a copy of a row", rounds, _ => value.assign_copy_within(second, first, edit host))
    time("swap two rows", rounds, _ => value.swap_within(second, first))
  })
}

fn time_many(
  name: Str,
  item: Layout,
  edit counter: Counter,
  fill: fn(edit Value, Place, edit Counter) fails cleanup_plans.Refusal | cleanup_plans.NoSuchPart,
) {
  layout = Layout.array(item, rows)
  root = layout.place()
  Value.scoped(layout, edit counter, (edit value, edit host) => {
    time("find and fill one of the {name}", rows, i => fill(edit value, root.item(i), edit host))
    time("clone and clean up a million {name}", 20, _ => value.clone(edit host).clean_up(edit host))

    first = root.item(0)
    time("assign to a range of seven {name}", rows, _ => {
      value.assign_range_within(root, 2, 9, first, edit host)
    })

    time("assign to a range of a million {name}", 20, _ => {
      value.assign_range_within(root, 0, rows, first, edit host)
    })
  })
}

fn main() {
  var counter = Counter {}
  time_one_row(edit counter)
  time_many("rows", row_layout(), edit counter, fill_row)
  time_many("handles", Layout.counted(), edit counter, (edit value, place, edit host) => {
    value.put_handle(place, 1)
    host.references += 1
  })

  Console.print("{counter.references} references are left")
}
