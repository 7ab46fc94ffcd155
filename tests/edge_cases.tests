// Odd layouts, paths and handles, which the random tests seldom or never reach.

import cleanup_plans { Exhausted, FakeHost, FakeResource, Layout, NoSuchPart, Value }
import ./calls { clone_and_clean_up }
import ./layouts { choice_of, record_of }

test "bytes can't be written over a handle or a tag, whatever it's inside" {
  inner = each(Layout.buffer(), Layout.counted(), Layout.uncopyable(), choice_of([Layout.plain(4)]))
  pair = Layout.array(inner, 2)
  row = record_of([Layout.plain(1), inner, Layout.plain(1)])
  layout = each(inner, pair, row, Layout.array(inner, 1), Layout.array(row, 2), record_of([pair]))
  var fake = FakeHost {}
  Value.scoped(layout, edit fake, (edit value, edit _) => {
    expect value.write(layout.place(), List.filled(layout.size(), u8(0))) fails :not_plain
    expect value.read(layout.place()) fails :not_plain
  })

  expect fake.calls.is_empty()
}

test "neighbors of one size keep their own nested plans" {
  (buffer, counted) = (Layout.buffer(), Layout.counted())
  layout = record_of(List.filled_by(2, side => {
    record_of(List.filled_by(9, i => if (side + i) % 2 == 0 { buffer } else { counted }))
  }))

  var fake = FakeHost {}
  Value.scoped(layout, edit fake, (edit value, edit host) => {
    for side in 0..2 {
      for i in 0..9 {
        handle = host.make(if (side + i) % 2 == 0 { :buffer } else { :counted })
        value.put_handle(layout.place("{side}.{i}"), handle)
      }
    }

    clone_and_clean_up(value, edit host)
  })

  expect fake.live.is_empty()
}

test "neighbors of one size keep their own switches" {
  layout = record_of([choice_of([Layout.buffer()]), choice_of([Layout.counted()])])
  var fake = FakeHost {}
  Value.scoped(layout, edit fake, (edit value, edit host) => {
    value.select(layout.place("0.0"))
    value.put_handle(layout.place("0.0"), host.make(:buffer))
    value.select(layout.place("1.0"))
    value.put_handle(layout.place("1.0"), host.make(:counted))
  })

  expect fake.calls == ["free_buffer 0", "release 1"]
}

test "an item or a field of a case can't be selected" {
  buffer = Layout.buffer()
  layout = choice_of([each(Layout.array(buffer, 3), record_of([buffer, buffer, buffer]))])
  position = each(0..3)
  var fake = FakeHost {}
  Value.scoped(layout, edit fake, (edit value, edit _) => {
    expect value.select(layout.place("0.{position}")) fails :not_case
    expect value.status(layout.place()) == :empty
  })

  expect fake.calls.is_empty()
}

test "a handle keeps all 64 of its bits" {
  first = each(u64((1 << 40) + 5), u64(0xfedc_ba98_7654_3210), u64.max_value() - 9)
  layout = Layout.array(record_of([Layout.buffer(u32.max_value()), Layout.counted()]), 3)
  var fake = FakeHost { next_handle: first }
  Value.scoped(layout, edit fake, (edit value, edit host) => {
    value.put_handle(layout.place("0.0"), host.make(:buffer, u32.max_value()))
    value.put_handle(layout.place("0.1"), host.make(:counted))
    value.move_within(layout.place("1"), layout.place("0"))
    value.copy_within(layout.place("2"), layout.place("1"), edit host)
    host.budget = 1
    expect value.copy_within(layout.place("0"), layout.place("1"), edit host) fails Exhausted {}
    expect value.handle(layout.place("1.0")) == first
    expect value.take_handle(layout.place("2.0")) == first + 2
  })

  expect fake.live.keys() == [first + 2]
}

test "a tag keeps more than its low bytes" {
  last = each(1 << 8, 1 << 16)
  is_counted = each(false, true)
  var cases = List.filled(last, Layout.buffer())
  cases.push(if is_counted { Layout.counted() } else { Layout.plain(8) })
  layout = choice_of(cases)
  case = layout.place("{last}")
  var fake = FakeHost {}
  Value.scoped(layout, edit fake, (edit value, edit host) => {
    value.select(case)
    if is_counted { value.put_handle(case, host.make(:counted)) } else { value.write(case, [7; 8]) }
    expect value.selected(layout.place()) == last
    expect value.status(layout.place("0")) == :inactive
    clone_and_clean_up(value, edit host)
  })

  expect fake.calls.join(", ") == if is_counted { "retain 0, release 0, release 0" } else { "" }
}

test "a choice with no cases is always empty" {
  layout = Layout.choice([])
  expect layout.size() == 4 and layout.is_copyable()
  var fake = FakeHost {}
  Value.scoped(layout, edit fake, (edit value, edit host) => {
    expect value.status(layout.place()) == :empty and value.selected(layout.place()) is none
    expect clone_and_clean_up(value, edit host) fails :not_whole
    value.clear(layout.place(), edit host)
  })

  expect fake.calls.is_empty()
}

test "an array of no buffers is always whole, but isn't plain" {
  layout = Layout.array(Layout.buffer(), 0)
  expect layout.size() == 0
  var fake = FakeHost {}
  Value.scoped(layout, edit fake, (edit value, edit host) => {
    expect value.status(layout.place()) == :whole
    value.clear(layout.place(), edit host)
    expect value.status(layout.place()) == :whole
    expect value.read(layout.place()) fails :not_plain
    expect value.write(layout.place(), []) fails :not_plain
    clone_and_clean_up(value, edit host)
  })

  expect fake.calls.is_empty()
}

test "an array of no uncopyable resources is whole, but can't be copied" {
  layout = Layout.array(Layout.uncopyable(), 0)
  var fake = FakeHost {}
  Value.scoped(layout, edit fake, (edit value, edit host) => {
    expect value.status(layout.place()) == :whole
    expect clone_and_clean_up(value, edit host) fails :uncopyable
  })

  expect fake.calls.is_empty()
}

test "an item's number may have a sign or leading zeros, but has to be in range" {
  layout = Layout.array(Layout.buffer(), 3)
  var fake = FakeHost { next_handle: 7 }
  Value.scoped(layout, edit fake, (edit value, edit host) => {
    for path in ["0", "1"] { value.put_handle(layout.place(path), host.make(:buffer)) }
    expect ["+1", "01", "-0"].map(path => value.handle(layout.place(path))) == [8, 8, 7]
    expect host.calls.is_empty()
  })

  path = each("-1", "3", "99999999999999999999")
  expect layout.place(path) fails NoSuchPart { name: "{path}" }
}

test "a handle that's given twice is accepted, and is freed twice" {
  layout = Layout.record([("a", Layout.buffer()), ("b", Layout.buffer())])

  // With a count of 1, the fake would panic at the second free.
  var fake = FakeHost {}
  fake.live[7] = FakeResource { ownership: :buffer, kind: 0, count: 2 }
  Value.scoped(layout, edit fake, (edit value, edit _) => {
    for path in ["a", "b"] { value.put_handle(layout.place(path), 7) }
  })

  expect fake.calls == ["free_buffer 7", "free_buffer 7"]
}
