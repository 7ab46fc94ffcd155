test "a record is packed, and a choice is a tag and its largest case" {
  record = Layout.record([("id", Layout.plain(3)), ("name", Layout.buffer())])
  expect record.size() == 11
  expect Layout.choice([("one", record), ("other", Layout.counted())]).size() == 15
  expect Layout.array(record, 5).size() == 55
  expect Layout.record([]).size() == 0
}

test "an uncopyable field makes everything around it uncopyable" {
  file = Layout.record([("mode", Layout.plain(1)), ("file", Layout.uncopyable())])
  maybe_file = Layout.choice([("closed", Layout.plain(0)), ("open", file)])
  expect not file.is_copyable() and not maybe_file.is_copyable()
  expect not Layout.array(maybe_file, each(0, 3)).is_copyable()
  expect Layout.record([("a", Layout.buffer()), ("b", Layout.counted())]).is_copyable()
}

test "a name can't be used twice" {
  parts: List<(Str, Layout)> = [("a", Layout.plain(1)), ("a", Layout.buffer())]
  expect Layout.record(parts) fails :duplicate_name("a")
  expect Layout.choice(parts) fails :duplicate_name("a")
}

test "a size that would overflow is refused" {
  huge = Layout.plain(1 << 56)
  expect Layout.array(huge, 1).size() == 1 << 56
  expect Layout.array(huge, each(2, 1 << 56)) fails :too_large
  expect Layout.record([("a", huge), ("b", Layout.plain(1))]) fails :too_large
  expect Layout.choice([("a", huge)]) fails :too_large
}

fn lookalikes() -> List<Layout> {
  word = Layout.plain(8)
  [
    word,
    Layout.plain(9),
    Layout.buffer(8),
    Layout.buffer(9),
    Layout.counted(8),
    Layout.uncopyable(8),
    Layout.array(word, 1),
    Layout.array(word, 2),
    Layout.array(Layout.buffer(), 1),
    Layout.record([("a", word)]),
    Layout.record([("b", word)]),
    Layout.record([("a", Layout.buffer())]),
    Layout.choice([("a", word)]),
    Layout.record([("a", word), ("bc", word)]),
    Layout.record([("ab", word), ("c", word)]),
    Layout.record([("bc", word), ("a", word)]),
  ]
}

test "two layouts are the same just when their descriptions are" {
  for i, one in lookalikes() {
    for j, other in lookalikes() { expect one.is_same(other) == (i == j) }
  }
}
