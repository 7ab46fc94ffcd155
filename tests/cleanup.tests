import cleanup_plans { Exhausted, FakeHost, Layout, Value }
import ./layouts { record_of }
import ./letters { at, fill_letter, letter, with_letter }

test "a cleanup releases each resource once, in order" {
  host = with_letter((edit value, edit _) => { expect value.status(at()) == :whole })
  expect host.calls == ["free_buffer 0", "release 1", "free_buffer 2", "release 3"]
}

test "a value that was never initialized releases nothing" {
  var host = FakeHost {}
  Value.new(letter()).clean_up(edit host)
  expect host.calls.is_empty()
}

test "a resource that was taken out isn't released" {
  fake = with_letter((edit value, edit _) => {
    expect value.take_handle(at("body.link.title")) == 2
    expect value.status(at("body.link.title")) == :empty
    expect value.status(at("body")) == :partial and value.status(at()) == :partial
    expect value.take_handle(at("body.link.title")) fails :not_whole
  })

  expect fake.calls == ["free_buffer 0", "release 1", "release 3"] and fake.live.keys() == [2]
}

test "a case that's no longer active isn't released again" {
  fake = with_letter((edit value, edit host) => {
    expect value.select(at("body.blank")) fails :occupied
    value.clear(at("body"), edit host)
    expect value.selected(at("body")) is none
    value.select(at("body.blank"))
    expect value.selected(at("body")) == 0 and value.status(at()) == :whole
    expect value.status(at("body.link.page")) == :inactive
    expect value.handle(at("body.link.page")) fails :inactive
  })

  expect fake.calls == ["free_buffer 2", "release 3", "free_buffer 0", "release 1"]
}

test "a case that was selected and never filled doesn't own the last case's handle" {
  fake = with_letter((edit value, edit host) => {
    value.clear(at("body"), edit host)
    value.select(at("body.text"))
    expect value.status(at("body.text")) == :empty and value.status(at("body")) == :partial
  })

  expect fake.live.is_empty()
}

test "a scoped value is cleaned up when its body fails" {
  var fake = FakeHost {}
  expect Value.scoped(letter(), edit fake, (edit value, edit host) => {
    fill_letter(edit value, edit host)
    if host.live.size == 4 { fail Exhausted {} }
  }) fails Exhausted {}

  expect fake.live.is_empty()
}

test "plain fields are tracked one by one, and can be read together" {
  point = Layout.record([("x", Layout.plain(1)), ("y", Layout.plain(2))])
  var fake = FakeHost {}
  Value.scoped(point, edit fake, (edit value, edit _) => {
    value.write(point.place("y"), [2, 3])
    expect value.read(point.place()) fails :not_whole
    value.write(point.place("x"), [1])
    expect value.read(point.place()) == [1, 2, 3]
    value.write(point.place(), [4, 5, 6])
    expect value.read(point.place("y")) == [5, 6]
  })
}

test "a handle or a tag can't be overwritten, forged or reached through the wrong place" {
  fake = with_letter((edit value, edit host) => {
    expect value.put_handle(at("subject"), 99) fails :occupied
    expect value.put_handle(at("body.text"), 99) fails :inactive
    expect value.put_handle(at("id"), 99) fails :not_resource
    expect value.write(at("subject"), [0; 8]) fails :not_plain
    expect value.write(at("id"), [0; 3]) fails :wrong_size
    expect value.read(at("body")) fails :not_plain
    expect value.select(at("body.link.page")) fails :not_case
    expect value.selected(at("id")) fails :not_choice
    expect value.take_handle(Layout.buffer(1).place()) fails :foreign_place
    expect value.clear(Layout.buffer(1).place(), edit host) fails :foreign_place
    expect value.status(Layout.buffer(1).place()) fails :foreign_place
    expect value.select(at("body").layout.place("text")) fails :foreign_place
    expect value.take_handle(at("id")) fails :not_resource
    expect host.calls.is_empty()
  })

  expect fake.live.is_empty()
}

test "an empty choice's tag isn't read, though another case left its bytes there" {
  inner = Layout.choice([("text", Layout.buffer())])
  outer = Layout.choice([("number", Layout.plain(4)), ("inner", inner)])
  var fake = FakeHost {}
  Value.scoped(outer, edit fake, (edit value, edit host) => {
    value.select(outer.place("number"))
    value.write(outer.place("number"), [255; 4])
    value.clear(outer.place(), edit host)
    value.select(outer.place("inner"))
  })

  expect fake.calls.is_empty()
}

test "a hole is skipped in a part whose plan is too long to splice" {
  wide = record_of(List.filled_by(9, i => Layout.counted(u32(i))))
  layout = Layout.record([("id", Layout.plain(1)), ("wide", wide)])
  hole = each(0..9)
  var fake = FakeHost {}
  Value.scoped(layout, edit fake, (edit value, edit host) => {
    for i in 0..9 {
      value.put_handle(layout.place("wide.{i}"), host.make(:counted, u32(i)))
    }

    _ = value.take_handle(layout.place("wide.{hole}"))
  })

  expect fake.live.keys() == [u64(hole)]
}
