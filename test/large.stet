// Runs the package at sizes that the other tests don't reach: a million rows, a hundred thousand
// fields, and twenty thousand levels of nesting.

import cleanup_plans { Host, Layout, Value }

data Exhausted {}

// Each handle is an index into `counts`.
type Counts { counts: List<Int> = [], budget: Int = 0 }

fn Counts.make(edit self) -> u64 {
  @counts.push(1)
  u64(@counts.size - 1)
}

fn Counts.add(edit self, handle: u64, change: Int) {
  if @counts[Int(handle)] == 0 { panic("a handle was used after its release") }
  @counts[Int(handle)] += change
}

fn Counts.spend(edit self) fails Exhausted {
  if @budget == 0 { fail Exhausted {} }
  @budget -= 1
}

Counts is Host {
  fn clone_buffer(edit self, _kind: u32, handle: u64) -> u64 fails Exhausted {
    @spend()
    @add(handle, 0)
    @make()
  }

  fn retain(edit self, _kind: u32, handle: u64) fails Exhausted {
    @spend()
    @add(handle, 1)
  }

  fn free_buffer(edit self, _kind: u32, handle: u64) { @add(handle, -1) }
  fn release(edit self, _kind: u32, handle: u64) { @add(handle, -1) }
  fn destroy(edit self, _kind: u32, handle: u64) { @add(handle, -1) }
}

// Fills a value, fails a copy at its last resource, makes a good one, assigns and swaps between the
// two, assigns to a range, and cleans them all up.
fn exercise<E>(layout: Layout, fill: fn(edit Value, edit Counts) fails E) {
  var counts = Counts {}
  Value.scoped(layout, edit counts, (edit value, edit host) => {
    fill(edit value, edit host)
    resources = host.counts.size
    host.budget = resources - 1
    var has_failed = false
    value.clone(edit host).clean_up(edit host) catch Exhausted {} { has_failed = true }
    if not has_failed { panic("the copy should have failed") }
    if host.counts[..resources].any(count => count != 1) or host.counts.sum() != resources {
      panic("a failed copy changed a count")
    }

    host.budget = resources
    var twin = value.clone(edit host)
    if host.counts.sum() != 2 * resources { panic("a copy missed a resource") }
    assign_and_swap(edit value, edit twin, edit host) catch _ { panic("a valid call failed") }
    twin.clean_up(edit host)
    assign_to_range(value, edit host)
  })

  if counts.counts.any(count => count != 0) { panic("a resource was leaked") }
}

// The two start whole, and `twin` ends empty.
fn assign_and_swap(edit value: Value, edit twin: Value, edit host: Counts) {
  root = value.layout.place()
  before = copy host.counts
  resources = before.sum() / 2
  host.budget = resources - 1
  var has_failed = false
  twin.assign_copy_from(root, value, root, edit host) catch Exhausted {} { has_failed = true }
  if not has_failed { panic("the assignment should have failed") }
  if not host.counts.starts_with(before) or host.counts.sum() != 2 * resources {
    panic("a failed assignment changed a count")
  }

  host.budget = resources
  twin.assign_copy_from(root, value, root, edit host)
  twin.assign_move_from(root, edit value, root, edit host)
  value.swap_with(root, edit twin, root)
  if host.counts.sum() != resources { panic("an assignment missed a resource") }
  if value.status(root) != :whole or twin.status(root) != :empty { panic("a swap missed a part") }
}

// Assigns the root of `source` to both items of an array, and then fails to at the last resource.
fn assign_to_range(source: Value, edit counts: Counts) {
  (root, pair) = (source.layout.place(), Layout.array(source.layout, 2).place())
  resources = counts.counts.sum()
  counts.budget = 4 * resources - 1
  Value.scoped(pair.layout, edit counts, (edit value, edit host) => {
    value.assign_range_from(pair, 0, 2, source, root, edit host)
    var has_failed = false
    value.assign_range_from(pair, 0, 2, source, root, edit host) catch Exhausted {} {
      has_failed = true
    }

    if not has_failed { panic("the second range should have failed") }
    if host.counts.sum() != 3 * resources { panic("a range missed a resource") }
  })
}

fn many_rows(count: Size) {
  note = Layout.choice([("blank", Layout.plain(0)), ("text", Layout.buffer())])
  layout = Layout.array(Layout.record([("owner", Layout.counted()), ("note", note)]), count)
  exercise(layout, (edit value, edit host) => {
    for i in 0..count {
      value.put_handle(layout.place("{i}.owner"), host.make())
      case = layout.place(if i % 3 == 0 { "{i}.note.blank" } else { "{i}.note.text" })
      value.select(case)
      if i % 3 != 0 { value.put_handle(case, host.make()) }
    }
  })
}

fn many_fields(count: Size) {
  names = List.filled_by(count, i => "field {i}")
  layout = Layout.record(List.filled_by(count, i => (names[i][..], Layout.buffer(u32(i)))))
  exercise(layout, (edit value, edit host) => {
    for name in names { value.put_handle(layout.place(name), host.make()) }
  })
}

fn many_levels(count: Size) {
  var layout = Layout.plain(0)
  for _ in 0..count {
    layout = Layout.record([
      ("item", Layout.counted()),
      ("next", Layout.choice([("more", layout)])),
      ("text", Layout.buffer()),
    ])
  }

  exercise(layout, (edit value, edit host) => {
    var place = layout.place()
    for _ in 0..count {
      value.put_handle(place.part("item"), host.make())
      value.put_handle(place.part("text"), host.make())
      place = place.part("next").part("more")
      value.select(place)
    }
  })
}

fn main() {
  many_rows(1_000_000)
  many_fields(100_000)
  many_levels(20_000)
}
