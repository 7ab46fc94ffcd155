// Swaps and assigns single rows of an array of a million. If a call took time for the rest of its
// value, this would take hours. It also assigns one row to all of them.

import cleanup_plans { Host, Layout, Place, Value }

const count = 1_000_000

// It only counts its calls. Clones get handles from 100 on.
data Tally { clones: Int = 0, retains: Int = 0, frees: Int = 0, releases: Int = 0 }

Tally is Host {
  fn clone_buffer(edit self, _kind: u32, _handle: u64) -> u64 fails nothing {
    @clones += 1
    u64(99 + @clones)
  }

  fn retain(edit self, _kind: u32, _handle: u64) fails nothing { @retains += 1 }
  fn free_buffer(edit self, _kind: u32, _handle: u64) { @frees += 1 }
  fn release(edit self, _kind: u32, _handle: u64) { @releases += 1 }
  fn destroy(edit self, _kind: u32, _handle: u64) { panic("nothing is uncopyable") }
}

fn row_at(value: Value, row: Place) -> (u32, u64, u64) {
  id = value.read(row.part("id")).load_le32(0)
  (id, value.handle(row.part("name")), value.handle(row.part("owner")))
}

fn assign_ranges(edit value: Value, edit source: Value, edit host: Tally) {
  (rows, row) = (value.layout.place(), source.layout.place())
  source.write(row.part("id"), u32(2).le_bytes())
  source.put_handle(row.part("name"), 11)
  source.put_handle(row.part("owner"), 21)

  start = Clock.monotonic()
  value.assign_range_from(rows, 0, count, source, row, edit host)
  Console.print("assigned a million rows in {Clock.monotonic() - start}")
  if host != (Tally { clones: count, retains: count }) { panic("the range made the wrong calls") }
  if value.status(rows) != :whole { panic("the range missed a part") }
  if row_at(value, rows.item(count - 1)) != (2, 1_000_099, 21) { panic("the last row is wrong") }

  for i in 0..count by 10 {
    value.assign_range_within(rows, i, i + 3, rows.item(i + 1), edit host)
  }

  copied = Tally { clones: 1_200_000, retains: 1_200_000, frees: 200_000, releases: 200_000 }
  if host != copied { panic("the short ranges made the wrong calls") }
}

fn main() {
  row = Layout.record([
    ("id", Layout.plain(4)),
    ("name", Layout.buffer()),
    ("owner", Layout.counted()),
  ])
  rows = Layout.array(row, count).place()
  var tally = Tally {}
  Value.scoped(rows.layout, edit tally, (edit value, edit host) => {
    for i in 0..count {
      value.write(rows.item(i).part("id"), u32(i).le_bytes())
      value.put_handle(rows.item(i).part("name"), u64(2_000_000 + i))
      value.put_handle(rows.item(i).part("owner"), 20)
    }

    first = rows.item(0)
    for i in 0..count / 2 { value.swap_within(rows.item(i), rows.item(count - 1 - i)) }
    if host != (Tally {}) { panic("a swap called the host") }
    if row_at(value, first) != (999_999, 2_999_999, 20) { panic("the rows weren't reversed") }

    for i in 1..count { value.assign_copy_within(rows.item(i), first, edit host) }
    copied = Tally { clones: 999_999, retains: 999_999, frees: 999_999, releases: 999_999 }
    if host != copied { panic("the copies made the wrong calls") }
    if row_at(value, rows.item(1)) != (999_999, 100, 20) { panic("row 1 isn't the first copy") }

    for i in 1..count { value.assign_move_within(first, rows.item(i), edit host) }
    moved = Tally { ..copied, frees: 2 * 999_999, releases: 2 * 999_999 }
    if host != moved { panic("the moves made the wrong calls") }
    if row_at(value, first) != (999_999, 1_000_098, 20) { panic("row 0 isn't the last copy") }
  })

  tally = Tally {}
  Value.scoped(rows.layout, edit tally, (edit value, edit outer_host) => {
    Value.scoped(row, edit outer_host, (edit source, edit host) => {
      assign_ranges(edit value, edit source, edit host)
    })
  })
}
