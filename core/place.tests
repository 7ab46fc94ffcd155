fn sample() -> Layout {
  pair = Layout.record([("key", Layout.plain(2)), ("text", Layout.buffer())])
  cell = Layout.choice([("nil", Layout.plain(0)), ("pair", pair)])
  Layout.record([("a.b", Layout.plain(1)), ("cells", Layout.array(cell, 3))])
}

// A Place has no `==`, since its site is only for proofs. These are all of its other fields.
fn Place.is_same(self, other: Place) -> Bool {
  (@root, @layout, @at, @flag, @condition, @is_case)
    == (other.root, other.layout, other.at, other.flag, other.condition, other.is_case)
}

test "a path goes through fields, items and cases" {
  text = sample().place("cells.2.pair.text")
  expect text.layout.is_same(Layout.buffer())
  expect text.at == 1 + 2 * 14 + 4 + 2 and text.flag == 1 + 2 * 3 + 1 + 1
  cell = sample().place("cells.2").layout
  expect text.condition
    == Frozen.of(Condition { layout: cell, at: 29, flag: 7, end_flag: 10, tag: 1, outer: none })
  expect not text.is_case and sample().place("cells.2.pair").is_case
}

test "a place can also be reached a step at a time" {
  root = sample().place()
  expect root.layout.is_same(sample())
  expect root.part("cells").item(1).part("pair").is_same(sample().place("cells.1.pair"))
  expect root.part("a.b").layout.size() == 1
}

test "a part that isn't there is named in the failure" {
  expect sample().place("cels.0") fails NoSuchPart { name: "cels" }
  expect sample().place("cells.0.nill") fails NoSuchPart { name: "nill" }
  expect sample().place("cells.0.pair.key.x") fails NoSuchPart { name: "x" }
  expect sample().place("cells.") fails NoSuchPart { name: "" }
  expect sample().place().item(0) fails NoSuchPart { name: "0" }

  index = each(-1, 3, Int.max_value())
  expect sample().place("cells.{index}") fails NoSuchPart { name: "{index}" }
  expect sample().place("cells").item(index) fails NoSuchPart { name: "{index}" }
}

test "a path can't name a field that has a dot in its name, but `part` can" {
  inner = Layout.record([("b", Layout.plain(4))])
  layout = Layout.record([("", Layout.plain(1)), ("a.b", Layout.plain(2)), ("a", inner)])
  expect layout.place("a.b").layout.size() == 4 and layout.place().part("a.b").layout.size() == 2
  expect layout.place("").layout.size() == 7 and layout.place().part("").layout.size() == 1
}
