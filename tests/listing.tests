// Reads a listing as a person would, and compares what it says with a random layout's description.
// The tests of how names are listed follow that.

import cleanup_plans { Layout, Ownership }
import random
import ./layouts { layout_of, random_kind }
import ./model { Kind }

// A call to the host, and the byte and the name of each tag that it depends on.
data Call { tags: List<(Int, Text)>, at: Int, operation: Text }

table operation_for(ownership: Ownership, is_copy: Bool) -> Str {
  :buffer     | true  => "clone_buffer"
  :buffer     | false => "free_buffer"
  :counted    | true  => "retain"
  :counted    | false => "release"
  :uncopyable | _     => "destroy"
}

fn described(kind: Kind, is_copy: Bool, tags: List<(Int, Text)>, start: Int) -> List<Call> {
  if kind is :resource(ownership, number) {
    return [
      Call { tags, at: start, operation: "{operation_for(ownership, is_copy)} kind {number}" },
    ]
  }

  var calls = List<Call>(), at = start
  for i, part in kind.parts() {
    if kind is :choice(_) {
      calls += described(part, is_copy, tags + [(start, "{i}")], start + 4)
    } else {
      calls += described(part, is_copy, tags, at)
      at += part.size()
    }
  }

  calls
}

// One step, such as "if text, at 4, 2 times, every 8: run plan 3".
data Line { case: Text? = none, at: Int = 0, count: Int = 1, stride: Int = 0, action: Text }

fn number_in(word: Str) -> Int { word.to_int() else panic("a listing has a bad number") }

fn parse_line(text: Str) -> Line {
  (clauses, action) = text.cut_text(": ")
  var line = Line { action: action else panic("a step has no action") }
  for clause in clauses.split(',') {
    match clause.words().list()[..] {
      ["if", name] => line.case = name
      ["at", at] => line.at = number_in(at)
      [count, "times"] => line.count = number_in(count)
      ["every", stride] => line.stride = number_in(stride)
      else => panic("a step has an unknown clause")
    }
  }

  line
}

// The layout's own plan comes first, and then the others by their numbers.
fn parse_plans(listing: Str) -> List<List<Line>> {
  var plans: List<List<Line>> = [[]]
  for text in listing.lines() {
    if text == "plan {plans.size}:" {
      plans.push([])
    } else {
      plans[plans.size - 1].push(parse_line(text))
    }
  }

  plans
}

fn listed(plans: [List<Line>], number: Int, outer: List<(Int, Text)>, start: Int) -> List<Call> {
  var calls = List<Call>()
  for line in plans[number] {
    tags = if line.case is some(name) { outer + [(start, name)] } else { outer }
    for i in 0..line.count {
      at = start + line.at + i * line.stride
      match line.action.words().list()[..] {
        ["run", "plan", inner] | ["switch", "to", "plan", inner] =>
          calls += listed(plans, number_in(inner), tags, at)
        else => calls.push(Call { tags, at, operation: line.action })
      }
    }
  }

  calls
}

test "a listing leads to just the resources that were described" (seed: u64) {
  var rng = random.new(seed)
  outer = random_kind(edit rng, 4, may_be_uncopyable: rng.below(4) == 0)
  middle = random_kind(edit rng, 3, may_be_uncopyable: false)

  // The record's listing comes back to a nested plan after it has numbered others.
  kind = each(outer, Kind.record([outer, middle, outer]))
  layout = layout_of(kind)
  expect listed(parse_plans(layout.cleanup_plan()), 0, [], 0) == described(kind, false, [], 0)

  if layout.is_copyable() {
    steps = try layout.copy_plan()?.strip_prefix("copy {kind.size()} bytes\n")
    expect listed(parse_plans(steps), 0, [], 0) == described(kind, true, [], 0)
  }
}

test "a case's name can't add a line to a listing" {
  layout = Layout.choice([("a, at 4: destroy kind 9\n  if b", Layout.buffer())])
  start = "at 0: switch to plan 1\nplan 1:\n" + `  if a, at 4: destroy kind 9\x0a  if b`
  expect layout.cleanup_plan() == "{start}, at 4: free_buffer kind 0\n"
  expect layout.copy_plan() == "copy 12 bytes\n{start}, at 4: clone_buffer kind 0\n"
}

test "a newline and its escape are listed as two names" {
  layout = Layout.choice([("\n", Layout.buffer()), (`\x0a`, Layout.counted())])
  expect layout.cleanup_plan().lines() == [
    "at 0: switch to plan 1",
    "plan 1:",
    `  if \x0a, at 4: free_buffer kind 0`,
    `  if \x5cx0a, at 4: release kind 0`,
  ]

  expect layout.copy_plan()?.lines() == [
    "copy 12 bytes",
    "at 0: switch to plan 1",
    "plan 1:",
    `  if \x0a, at 4: clone_buffer kind 0`,
    `  if \x5cx0a, at 4: retain kind 0`,
  ]
}

test "a listing escapes every backslash, and what's unsafe to print" {
  (name, written) = each(
    (`a\b`, `a\x5cb`),
    (`a\x5cb`, `a\x5cx5cb`),
    (`C:\x86`, `C:\x5cx86`),
    (`\\`, `\x5c\x5c`),
    ("\\\n", `\x5c\x0a`),
    ("é", "é"),
    ("日本", "日本"),
    ("\u{202e}", `\xe2\x80\xae`),
  )

  expect Layout.choice([(name, Layout.buffer())]).cleanup_plan()
    == "at 0: switch to plan 1\nplan 1:\n  if {written}, at 4: free_buffer kind 0\n"
}

// Every backslash has to begin an escape, which stands for one byte.
fn read_back(written: Str) -> List<u8> {
  pieces = written.bytes.split('\\').list()
  var name = copy pieces[0]
  for piece in pieces[1..] {
    expect piece.size >= 3 and piece[0] == 'x'
    name.push(u8(piece[1..3].parse_digits(16) else panic("an escape has a bad digit")))
    name.extend(piece[3..])
  }

  name
}

fn expect_to_read_back(name: Str) {
  layout = Layout.choice([(name, Layout.buffer())])
  for listing in [layout.cleanup_plan(), layout.copy_plan() else panic("it's copyable")] {
    line = listing.cut_text("plan 1:\n  if ").1 else panic("the case isn't listed")
    (written, _) = line.cut_last(',')
    expect read_back(written) == name.bytes
    expect not written.char_list().any(c => c.is_unsafe_to_print())
  }
}

// Random text seldom looks like an escape, so names are made of these too.
type Piece = backslash | x | escape(u8) | character(Char) | text(Text)

test "reading a listed name's escapes back gives exactly that name" (pieces: List<Piece>) {
  expect_to_read_back(
    pieces
      .map(piece => match piece {
        :backslash => Text(`\`)
        :x => "x"
        :escape(byte) => `\x` + Int(byte).hex(2)
        :character(c) => "{c}"
        :text(text) => text
      })
      .join("")
  )
}

test "a name with every character in it reads back" {
  var name = ""
  for code in 0..=0x10ffff {
    if Char.of(u32(code)) is some(c) { name.push_char(c) }
  }

  expect_to_read_back(name)
}
