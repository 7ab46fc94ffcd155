// Work that's stopped by a panic or a limit releases nothing more, and so nothing twice.

import cleanup_plans { Exhausted, FakeHost, Host, Layout, Value }
import sim
import tasks { Limits, StopReason, StopReport }
import ./letters { at, fill_letter, letter }

// Isolated work can't change what it captures, so its host's calls are kept here.
shared port Journal = Entries { add, all }

type Entries { calls: List<Text> = [] }

fn Entries.add(edit self, call: Text) { @calls.push(call) }
fn Entries.all(self) -> List<Text> { @calls }

// It makes `calls_left` calls, and panics in the next.
type Fragile { fake: FakeHost = FakeHost {}, calls_left: Int = Int.max_value() }

fn Fragile.record(edit self, call: Text) {
  if @calls_left == 0 { panic("the host broke") }
  @calls_left -= 1
  Journal.add(call)
}

Fragile is Host {
  fn clone_buffer(edit self, kind: u32, handle: u64) -> u64 fails Exhausted {
    @record("clone_buffer {handle}")
    @fake.clone_buffer(kind, handle)
  }

  fn free_buffer(edit self, kind: u32, handle: u64) {
    @record("free_buffer {handle}")
    @fake.free_buffer(kind, handle)
  }

  fn retain(edit self, kind: u32, handle: u64) fails Exhausted {
    @record("retain {handle}")
    @fake.retain(kind, handle)
  }

  fn release(edit self, kind: u32, handle: u64) {
    @record("release {handle}")
    @fake.release(kind, handle)
  }

  fn destroy(edit self, _kind: u32, _handle: u64) { panic("nothing is uncopyable") }
}

data Run { calls: List<Text>, stop: StopReason? }

fn run_isolated<E: Copy>(limits: Limits, work: concurrent fn() fails E) -> Run {
  sim.allow_panics(1)
  var stop: StopReason? = none
  tasks.isolated(limits: limits, work) catch StopReport(report) { stop = report.reason }
  Run { calls: Journal.all(), stop }
}

// Item 0 holds 7, and is assigned to all four items. Then `rest` runs.
fn fill_four(calls_left: Int, rest: fn()) {
  items = Layout.array(Layout.counted(), 4).place()
  var fragile = Fragile { fake: FakeHost { next_handle: 7 }, calls_left }
  Value.scoped(items.layout, edit fragile, (edit value, edit host) => {
    value.put_handle(items.item(0), host.fake.make(:counted))
    value.assign_range_within(items, 0, 4, items.item(0), edit host)
    rest()
  })
}

fn loop_forever() {
  loop {}
}

fn fill_memory() {
  var pages = List<List<u8>>()
  loop { pages.push(List.filled(1 << 20, u8(1))) }
}

test "a script that's stopped releases nothing more" with Journal = Entries {} {
  reason = each(StopReason.panic, :cpu, :memory)
  limits = if reason == :cpu { Limits { cpu: :total(200ms) } } else { Limits { memory: 64 << 20 } }
  run = run_isolated(limits, () => fill_four(Int.max_value(), () => match reason {
    :cpu => loop_forever()
    :memory => fill_memory()
    else => panic("the script broke")
  }))

  expect run == Run { calls: ["retain 7", "retain 7", "retain 7"], stop: reason }
}

test "a host that panics in a range's third retain is asked nothing more"
    with Journal = Entries {} {
  run = run_isolated(Limits {}, () => fill_four(2, () => {}))
  expect run == Run { calls: ["retain 7", "retain 7"], stop: :panic }
}

// Makes each call that involves the host. `budget` is how many clones and retains succeed.
fn use_letters(budget: Int, calls_left: Int) {
  rows = Layout.array(letter(), 3).place()
  (first, second, third) = (rows.item(0), rows.item(1), rows.item(2))
  var fragile = Fragile { fake: FakeHost { budget }, calls_left }
  Value.scoped(letter(), edit fragile, (edit source, edit outer_host) => {
    fill_letter(edit source, edit outer_host.fake)
    Value.scoped(rows.layout, edit outer_host, (edit value, edit host) => {
      source.clone(edit host).clean_up(edit host)
      value.copy_from(first, source, at(), edit host)
      value.copy_within(second, first, edit host)
      value.assign_copy_from(first, source, at(), edit host)
      value.assign_copy_within(second, first, edit host)
      value.assign_range_from(rows, 1, 3, source, at(), edit host)
      value.assign_range_within(rows, 0, 3, second, edit host)
      value.assign_move_within(first, second, edit host)
      value.assign_move_from(third, edit source, at(), edit host)
      value.clear(first, edit host)
    })
  }) catch Exhausted {} {}

  expect fragile.fake.live.is_empty()
}

fn run_letters(budget: Int, calls_left: Int) -> Run {
  with Journal = Entries {} {
    run_isolated(Limits {}, () => use_letters(budget, calls_left))
  }
}

// The calls need 36 clones and retains. With fewer, some stops come while a copy is being undone.
test "wherever work is stopped, its host's calls are just the first of those that were due" {
  budget = each(3, 7, 11, 15, 19, 27, 35, 36)
  unstopped = run_letters(budget, Int.max_value())
  expect unstopped.stop is none
  for count in 0..unstopped.calls.size {
    expect run_letters(budget, count) == Run { calls: unstopped.calls[..count], stop: :panic }
  }
}
