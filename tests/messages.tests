// How the package's failures read when they're printed.

import cleanup_plans { FakeHost, Layout, Value }

fn message_of<E: Shown>(call: fn() fails E) -> Text? {
  call() catch problem { return "{problem}" }
  none
}

test "a description that's refused says why" {
  byte = Layout.plain(1)
  expect message_of(() => { _ = Layout.record([("a", byte), ("a", byte)]) })
    == `two parts are named "a"`
  expect message_of(() => { _ = Layout.array(Layout.plain(1 << 56), 2) })
    == "a layout can't have over 2^56 bytes, or a choice over 2^32 cases"
}

test "a part that's missing is named" {
  items = Layout.array(Layout.buffer(), 4).place()
  expect message_of(() => { _ = items.item(4) }) == `there's no field, case or item "4"`
}

test "a call that's refused says why" {
  place = Layout.buffer().place()
  var fake = FakeHost {}
  Value.scoped(place.layout, edit fake, (edit value, edit host) => {
    value.put_handle(place, host.make(:buffer))
    expect message_of(() => value.put_handle(place, 9)) == "the place isn't empty"
    expect host.calls.is_empty()
  })
}
