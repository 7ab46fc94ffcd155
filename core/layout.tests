test "a record is packed, and a choice is a tag and its largest case" {
  record = Layout.record([("id", Layout.plain(3)), ("name", Layout.buffer())])
  expect record.size() == 11
  expect Layout.choice([("one", record), ("other", Layout.counted())]).size() == 15
  expect Layout.array(record, 5).size() == 55
  expect Layout.record([]).size() == 0
}

test "an uncopyable field makes everything around it uncopyable" {
  file = Layout.record([("mode", Layout.plain(1)), ("file", Layout.uncopyable())])
  maybe_file = Layout.choice([("closed", Layout.plain(0)), ("open", file)])
  expect not file.is_copyable() and not maybe_file.is_copyable()
  expect not Layout.array(maybe_file, each(0, 3)).is_copyable()
  expect Layout.record([("a", Layout.buffer()), ("b", Layout.counted())]).is_copyable()
}

test "a name can't be used twice" {
  parts: List<(Str, Layout)> = [("a", Layout.plain(1)), ("a", Layout.buffer())]
  expect Layout.record(parts) fails :duplicate_name("a")
  expect Layout.choice(parts) fails :duplicate_name("a")
}

test "a size that would overflow is refused" {
  huge = Layout.plain(1 << 56)
  expect Layout.array(huge, 1).size() == 1 << 56
  expect Layout.array(huge, each(2, 1 << 56)) fails :too_large
  expect Layout.record([("a", huge), ("b", Layout.plain(1))]) fails :too_large
  expect Layout.choice([("a", huge)]) fails :too_large
}

fn lookalikes() -> List<Layout> {
  word = Layout.plain(8)
  [
    word,
    Layout.plain(9),
    Layout.buffer(8),
    Layout.buffer(9),
    Layout.counted(8),
    Layout.uncopyable(8),
    Layout.array(word, 1),
    Layout.array(word, 2),
    Layout.array(Layout.buffer(), 1),
    Layout.record([("a", word)]),
    Layout.record([("b", word)]),
    Layout.record([("a", Layout.buffer())]),
    Layout.choice([("a", word)]),
    Layout.record([("a", word), ("bc", word)]),
    Layout.record([("ab", word), ("c", word)]),
    Layout.record([("bc", word), ("a", word)]),
  ]
}

test "two layouts are the same just when their descriptions are" {
  for i, one in lookalikes() {
    for j, other in lookalikes() { expect one.is_same(other) == (i == j) }
  }
}

// Every layout that has up to two of these as its parts.
fn combinations(parts: [Layout]) -> List<Layout> {
  var all = List<Layout>()
  for one in parts {
    for count in 0..3 { all.push(Layout.array(one, count)) }
    all.extend([Layout.record([("a", one)]), Layout.choice([("a", one)])])
    for other in parts {
      both: List<(Str, Layout)> = [("a", one), ("b", other)]
      all.extend([Layout.record(both), Layout.choice(both)])
    }
  }

  all
}

fn have_distinct_digests(layouts: [Layout]) -> Bool {
  Set.of(layouts.map(layout => layout.shape.digest)).size == layouts.size
}

// The proofs suppose that different layouts have different digests, so only these tests would
// notice if something were left out of one.
test "no two small descriptions have the same digest" {
  leaves = [Layout.plain(0), Layout.buffer(), Layout.counted(), Layout.choice([])]
  expect have_distinct_digests(combinations(combinations(leaves) + leaves) + leaves)
}

test "a digest covers each bit of a size, a count and a kind" {
  var all = List<Layout>()
  for number in List.filled_by(57, bit => 1 << bit) + [0] {
    all.extend([Layout.plain(number), Layout.array(Layout.plain(0), number)])
  }

  for kind in List.filled_by(32, bit => u32(1 << bit)) + [0] {
    all.extend([Layout.buffer(kind), Layout.counted(kind), Layout.uncopyable(kind)])
  }

  expect have_distinct_digests(all)
}

test "a digest covers the name and the layout of every part" {
  names = List.filled_by(70, i => "{"long ".repeat(20)}{i}")
  parts = List.filled_by(names.size, i => (names[i][..], Layout.buffer()))
  var all: List<Layout> = [Layout.record(parts), Layout.choice(parts)]
  for i, name in names {
    longer = name + "x"
    for odd in [(longer[..], Layout.buffer()), (name[..], Layout.counted())] {
      var changed = copy parts
      changed[i] = odd
      all.extend([Layout.record(changed), Layout.choice(changed)])
    }
  }

  expect have_distinct_digests(all)
}

test "a name can't pass for the end of one part and the start of the next" {
  // A search found this size, whose digest is valid UTF-8 and so can be put in a name.
  first = Layout.plain(27_985_368)
  digest = first.shape.digest.utf8() else panic("digests have changed, so search for another size")
  one = Layout.record([("a", first), ("b{digest}c", Layout.buffer())])
  other = Layout.record([("a{digest}b", first), ("c", Layout.buffer())])
  expect not one.is_same(other)
}
