import cleanup_plans { FakeHost, Layout, Value }
import ./letters { at, letter, with_letter }

test "a moved part is released by its new owner, and the rest by the old one" {
  body = at("body").layout
  fake = with_letter((edit value, edit outer_host) => {
    Value.scoped(body, edit outer_host, (edit moved, edit host) => {
      moved.move_from(body.place(), edit value, at("body"))
      expect host.calls.is_empty()
      expect value.status(at("body")) == :empty and value.status(at("body.link")) == :inactive
      expect moved.handle(body.place("link.page")) == 3
    })
  })

  expect fake.calls == ["free_buffer 2", "release 3", "free_buffer 0", "release 1"]
}

test "a value with a hole can't be moved until the hole is filled" {
  fake = with_letter((edit value, edit outer_host) => {
    Value.scoped(letter(), edit outer_host, (edit moved, edit _) => {
      page = value.take_handle(at("body.link.page"))
      expect moved.move_from(at(), edit value, at()) fails :not_whole
      value.put_handle(at("body.link.page"), page)
      moved.move_from(at(), edit value, at())
      expect value.status(at()) == :empty and moved.read(at("id")) == [7, 9]
    })
  })

  expect fake.live.is_empty()
}

test "a move within a value needs a whole source and an empty target of the same layout" {
  fake = with_letter((edit value, edit host) => {
    (subject, title) = (at("subject"), at("body.link.title"))
    expect value.move_within(subject, title) fails :occupied
    expect value.move_within(title, title) fails :occupied
    value.clear(subject, edit host)
    expect value.move_within(subject, at("sender")) fails :wrong_layout
    expect value.move_within(subject, at("body.text")) fails :inactive
    value.move_within(subject, title)
    expect value.handle(subject) == 2
    expect value.move_within(title, title) fails :not_whole
  })

  expect fake.calls == ["free_buffer 0", "free_buffer 2", "release 1", "release 3"]
}

test "an uncopyable resource can be moved" {
  files = Layout.array(Layout.uncopyable(5), 3)
  var fake = FakeHost {}
  Value.scoped(files, edit fake, (edit value, edit host) => {
    value.put_handle(files.place("0"), host.make(:uncopyable, 5))
    value.move_within(files.place("2"), files.place("0"))
  })

  expect fake.calls == ["destroy 0"]
}
