// What holds of every layout, and the terms in which claims name its parts.

part of layout

// Every layout claims this.
spec fn Shape.suits_its_form(self) -> Bool {
  @has_room_for_parts()
    and min(@size, 1) <= @flag_count <= @size
    and @is_copyable == @has_only_copyable_parts()
    and (if @form is :choice(cases) { cases.list.size <= 1 << 32 })
    and @is_plain == @has_only_plain_parts()
    and if @form is :record(parts) | :choice(parts) { parts.is_indexed() }
}

// How many fields, cases or items it has.
internal spec fn Shape.part_count(self) -> Int {
  match @form {
    :plain | :resource(_) => 0
    :record(parts) | :choice(parts) => parts.list.size
    :array(_, count) => count
  }
}

// How many layouts it was described with, itself included. It's why a recursion over parts ends.
internal spec fn Shape.weight(self) -> Int {
  claim result > 0

  match @form {
    :plain | :resource(_) => 1
    :record(parts) | :choice(parts) => 1 + parts.list.sum(part => part.layout.shape.weight())
    :array(item, _) => 1 + item.shape.weight()
  }
}

internal spec fn Shape.part(self, i: Int) -> Layout {
  require 0 <= i < @part_count()
  claim result.shape.weight() < @weight()

  match @form {
    :plain | :resource(_) => never
    :record(parts) | :choice(parts) => parts.list[i].layout
    :array(item, _) => item
  }
}

// Where a part's bytes start.
internal spec fn Shape.part_at(self, i: Int) -> Int {
  match @form {
    :plain | :resource(_) => 0
    :record(fields) => bytes_before(fields.list, i)
    :choice(_) => 4
    :array(item, _) => i * item.shape.size
  }
}

// Where a part's flags start.
internal spec fn Shape.part_flag(self, i: Int) -> Int {
  match @form {
    :plain | :resource(_) => 0
    :record(fields) => flags_before(fields.list, i)
    :choice(_) => 1
    :array(item, _) => i * item.shape.flag_count
  }
}

internal spec fn bytes_before(fields: [Part], i: Int) -> Int {
  if 0 < i <= fields.size { fields[i - 1].at + fields[i - 1].layout.shape.size } else { 0 }
}

internal spec fn flags_before(fields: [Part], i: Int) -> Int {
  if 0 < i <= fields.size { fields[i - 1].flag + fields[i - 1].layout.shape.flag_count } else { 0 }
}

// Each field starts where the one before it ends.
internal spec fn are_packed(fields: [Part]) -> Bool {
  every i, field in fields {
    field.at == bytes_before(fields, i) and field.flag == flags_before(fields, i)
  }
}

// Each case follows the tag, and needs no more than this.
spec fn fit_in(cases: [Part], size: Int, flag_count: Int) -> Bool {
  every case in cases {
    case.at == 4
      and case.flag == 1
      and case.layout.shape.size <= size
      and case.layout.shape.flag_count <= flag_count
  }
}

spec fn Shape.has_room_for_parts(self) -> Bool {
  match @form {
    :plain => @flag_count == min(@size, 1)
    :resource(_) => @size == 8 and @flag_count == 1
    :record(fields) => are_packed(fields.list)
      and @size == bytes_before(fields.list, fields.list.size)
      and @flag_count == flags_before(fields.list, fields.list.size)
    :choice(cases) =>
      @size >= 4 and @flag_count >= 1 and fit_in(cases.list, @size - 4, @flag_count - 1)
    :array(item, count) =>
      @size == count * item.shape.size and @flag_count == count * item.shape.flag_count
  }
}

spec fn Shape.has_only_copyable_parts(self) -> Bool {
  match @form {
    :plain => true
    :resource(resource) => resource.ownership != :uncopyable
    :record(parts) | :choice(parts) => every part in parts.list { part.layout.shape.is_copyable }
    :array(item, _) => item.shape.is_copyable
  }
}

spec fn Shape.has_only_plain_parts(self) -> Bool {
  match @form {
    :plain => true
    :resource(_) | :choice(_) => false
    :record(fields) => every field in fields.list { field.layout.shape.is_plain }
    :array(item, _) => item.shape.is_plain
  }
}

// Each name leads to the part that has it, and no other name leads anywhere.
spec fn Parts.is_indexed(self) -> Bool {
  (every i, part in @list {
    @positions.get(part.name) is some(position) and position == i
  }) and every name, i in @positions { i < @list.size and @list[i].name == name }
}

// The parts have these names and layouts, in this order.
spec fn Parts.are(self, described: [(Str, Layout)]) -> Bool {
  @list.size == described.size and every i, part in @list {
    part.name == described[i].0 and identical(part.layout, described[i].1)
  }
}

spec fn have_distinct_names(described: [(Str, Layout)]) -> Bool {
  every j in 0..described.size {
    every i in 0..j { described[i].0 != described[j].0 }
  }
}

spec fn total_size(described: [(Str, Layout)]) -> Int { described.sum(part => part.1.shape.size) }

// A part's bytes and flags are among its parent's.
internal proof fn part_is_inside(layout: Layout, i: Int) {
  spec shape = layout.shape

  require 0 <= i < shape.part_count()

  claim 0 <= shape.part_at(i) <= shape.size - shape.part(i).shape.size
  claim 0 <= shape.part_flag(i) <= shape.flag_count - shape.part(i).shape.flag_count

  if shape.form is not :choice(_) { parts_touch(layout, i) }
}

// No two fields or items share a byte or a flag.
internal proof fn parts_are_apart(layout: Layout, i: Int, j: Int) {
  spec shape = layout.shape

  require shape.form is not :choice(_), 0 <= i < j <= shape.part_count()

  claim shape.part_at(i) + shape.part(i).shape.size <= shape.part_at(j)
  claim shape.part_flag(i) + shape.part(i).shape.flag_count <= shape.part_flag(j)
}

internal proof fn parts_touch(layout: Layout, i: Int) {
  spec shape = layout.shape

  require shape.form is not :choice(_), 0 <= i < shape.part_count()

  claim shape.part_at(i) + shape.part(i).shape.size == shape.part_at(i + 1)
  claim shape.part_flag(i) + shape.part(i).shape.flag_count == shape.part_flag(i + 1)
}
