// Users copy the examples, so each has to release a handle that's refused, even where it never is.
// No run can show that, so this reads their code. demo/readme.stet has README.md's.

const demo = embed "../demo/"

// `code` starts with the arguments of a `put_handle`.
fn releases_if_refused(code: Str) -> Bool {
  (line, _) = code.cut('\n')
  (arguments, _) = line.cut_last(')')
  handle = arguments.cut_last(' ').1 else return false
  handler = code[arguments.size + 1..].trim_chars(ascii_set(" \n}"))
  match handler.lines().map(text => text.trim())[..] {
    ["catch refusal \{", call, "fail refusal", ..] =>
      call.ends_with(".free_buffer(0, {handle})") or call.ends_with(".release(0, {handle})")
    else => false
  }
}

test "wherever an example gives a value a handle, it releases one that's refused" {
  var count = 0, leaks = List<Text>()
  for (name, bytes) in demo {
    if not name.ends_with(".stet") { continue }
    source = bytes.utf8_lossy()
    for code in source.split_text(".put_handle(").list()[1..] {
      count += 1
      if not releases_if_refused(code) { leaks.push("{name}: {code.cut('\n').0}") }
    }
  }

  expect count > 0
  expect leaks == []
}
