import cleanup_plans { Exhausted, FakeHost, Host, Layout, Refusal, Value }
import ./calls { clone_and_clean_up }
import ./letters { at, fill_letter, letter, with_letter }

test "a copy has its own buffers, and shares the counted handles" {
  fake = with_letter((edit value, edit outer_host) => {
    Value.scoped(letter(), edit outer_host, (edit twin, edit host) => {
      twin.copy_from(at(), value, at(), edit host)
      expect host.calls == ["clone_buffer 0", "retain 1", "clone_buffer 2", "retain 3"]
      expect twin.read(at("id")) == [7, 9] and twin.status(at()) == :whole
      expect twin.handle(at("subject")) == 4 and value.handle(at("subject")) == 0
      expect twin.handle(at("body.link.page")) == 3 and host.live[3].count == 2
    })
  })

  expect fake.live.is_empty()
}

test "a copy that fails midway releases only what it acquired" {
  fake = with_letter((edit value, edit host) => {
    host.budget = 2
    expect clone_and_clean_up(value, edit host) fails Exhausted {}
    expect host.calls
      == ["clone_buffer 0", "retain 1", "clone_buffer 2", "free_buffer 4", "release 1"]
  })

  expect fake.live.is_empty()
}

test "wherever a copy fails, the source and the counts are as they were" {
  budget = each(0..4)
  fake = with_letter((edit value, edit outer_host) => {
    Value.scoped(letter(), edit outer_host, (edit twin, edit host) => {
      before = copy host.live
      host.budget = budget
      expect twin.copy_from(at(), value, at(), edit host) fails Exhausted {}
      expect host.live == before and twin.status(at()) == :empty
      expect value.status(at()) == :whole and value.handle(at("subject")) == 0
    })
  })

  expect fake.live.is_empty()
}

test "a value with a hole can't be copied, but its whole parts can" {
  fake = with_letter((edit value, edit host) => {
    value.clear(at("subject"), edit host)
    expect clone_and_clean_up(value, edit host) fails :not_whole
    value.copy_within(at("subject"), at("body.link.title"), edit host)
    expect value.handle(at("subject")) == 4
    clone_and_clean_up(value, edit host)
  })

  expect fake.live.is_empty()
}

test "an uncopyable field stops a copy, even in a case that isn't active" {
  source = Layout.choice([("text", Layout.buffer()), ("file", Layout.uncopyable())])
  pair = Layout.array(source, 2)
  var fake = FakeHost {}
  Value.scoped(pair, edit fake, (edit value, edit host) => {
    value.select(pair.place("0.text"))
    value.put_handle(pair.place("0.text"), host.make(:buffer))
    expect value.copy_within(pair.place("1"), pair.place("0"), edit host) fails :uncopyable

    value.select(pair.place("1.text"))
    value.copy_within(pair.place("1.text"), pair.place("0.text"), edit host)
    expect clone_and_clean_up(value, edit host) fails :uncopyable
  })

  expect fake.calls == ["clone_buffer 0", "free_buffer 0", "free_buffer 1"]
}

test "a failed copy is undone through thousands of levels of nesting" {
  depth = 2000
  var layout = Layout.buffer()
  for _ in 0..depth {
    layout =
      Layout.record([("next", Layout.choice([("more", layout)])), ("item", Layout.counted())])
  }

  var fake = FakeHost {}
  Value.scoped(layout, edit fake, (edit value, edit host) => {
    var place = layout.place()
    for _ in 0..depth {
      value.put_handle(place.part("item"), host.make(:counted))
      place = place.part("next").part("more")
      value.select(place)
    }

    value.put_handle(place, host.make(:buffer))
    before = copy host.live
    host.budget = depth
    expect clone_and_clean_up(value, edit host) fails Exhausted {}
    expect host.live == before
  })

  expect fake.live.is_empty()
}

test "a clone outlives the scoped value that it came from" {
  var fake = FakeHost {}
  twin = Value.scoped(letter(), edit fake, (edit value, edit host) => {
    fill_letter(edit value, edit host)
    value.clone(edit host)
  })

  expect fake.live.size == 4
  twin.clean_up(edit fake)
  expect fake.live.is_empty()
}

// A host that holds values of its own may pass on a Refusal that it got from one of them.
type RefusingHost { count: Int }

RefusingHost is Host {
  fn clone_buffer(edit self, _kind: u32, _handle: u64) -> u64 fails Refusal { fail :not_whole }
  fn free_buffer(edit self, _kind: u32, _handle: u64) {}
  fn retain(edit self, _kind: u32, _handle: u64) fails nothing { @count += 1 }
  fn release(edit self, _kind: u32, _handle: u64) { @count -= 1 }
  fn destroy(edit self, _kind: u32, _handle: u64) { panic("nothing is uncopyable") }
}

test "a host's own Refusal is passed on like any other failure, and the copy is undone" {
  layout = Layout.record([("owner", Layout.counted()), ("box", Layout.buffer())])
  var refusing = RefusingHost { count: 1 }
  Value.scoped(layout, edit refusing, (edit value, edit host) => {
    value.put_handle(layout.place("owner"), 1)
    value.put_handle(layout.place("box"), 2)
    expect clone_and_clean_up(value, edit host) fails :not_whole
    expect host.count == 1 and value.status(layout.place()) == :whole
  })

  expect refusing.count == 0
}

test "a clone that fails in its last row is undone in order, and leaves the rows whole" {
  note = Layout.choice([("blank", Layout.plain(0)), ("text", Layout.buffer())])
  rows = Layout.array(Layout.record([("owner", Layout.counted()), ("note", note)]), 3)
  expect rows.copy_plan() == """
    copy 60 bytes
    at 0, 3 times, every 20: run plan 1
    plan 1:
      at 0: retain kind 0
      at 8: switch to plan 2
    plan 2:
      if text, at 4: clone_buffer kind 0

    """

  var fake = FakeHost {}
  Value.scoped(rows, edit fake, (edit value, edit host) => {
    for i, case in ["text", "blank", "text"] {
      host.next_handle = u64(20 + i)
      value.put_handle(rows.place("{i}.owner"), host.make(:counted))
      value.select(rows.place("{i}.note.{case}"))
      host.next_handle = u64(10 + i)
      if case == "text" {
        value.put_handle(rows.place("{i}.note.text"), host.make(:buffer))
      }
    }

    host.next_handle = 100
    host.budget = 4
    expect clone_and_clean_up(value, edit host) fails Exhausted {}
    expect host.calls[..5]
      == ["retain 20", "clone_buffer 10", "retain 21", "retain 22", "clone_buffer 12"]
    expect host.calls[5..] == ["release 20", "free_buffer 100", "release 21", "release 22"]
    expect value.status(rows.place()) == :whole

    host.calls.clear()
    expect value.take_handle(rows.place("0.note.text")) == 10
  })

  expect fake.calls == ["release 20", "release 21", "release 22", "free_buffer 12"]
}
