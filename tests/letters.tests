// The letter that the tests of cleanups, copies, moves and stopped work share.

import cleanup_plans { FakeHost, Layout, Place, Value }

pub fn letter() -> Layout {
  link = Layout.record([("title", Layout.buffer(1)), ("page", Layout.counted(2))])
  body = Layout.choice([("blank", Layout.plain(0)), ("text", Layout.buffer(1)), ("link", link)])
  Layout.record([
    ("id", Layout.plain(2)),
    ("subject", Layout.buffer(1)),
    ("sender", Layout.counted(2)),
    ("body", body),
  ])
}

pub fn at(path: Str = "") -> Place { letter().place(path) }

// On a new host, the subject gets handle 0, the sender 1, the title 2 and the page 3.
pub fn fill_letter(edit value: Value, edit host: FakeHost) {
  value.write(at("id"), [7, 9])
  value.put_handle(at("subject"), host.make(:buffer, 1))
  value.put_handle(at("sender"), host.make(:counted, 2))
  value.select(at("body.link"))
  value.put_handle(at("body.link.title"), host.make(:buffer, 1))
  value.put_handle(at("body.link.page"), host.make(:counted, 2))
}

// Runs `body` on a whole letter, cleans that up, and returns the host.
pub fn with_letter<E>(body: fn(edit Value, edit FakeHost) fails E) -> FakeHost {
  var fake = FakeHost {}
  Value.scoped(letter(), edit fake, (edit value, edit host) => {
    fill_letter(edit value, edit host)
    body(edit value, edit host)
  })

  fake
}
