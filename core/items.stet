// For claims: a range of an array's items, as it stands in some memory.

part proofs/items

import ./history { Reference }
import ./layout { Layout }
import ./memory { Memory }
import ./run
import ./span { Span }
import ./view { View }

// `first` is the array's item 0, wherever the range starts.
internal spec data Items { first: View, start: Int, end: Int }

internal spec fn item_layout(array: Layout) -> Layout {
  if array.shape.form is :array(item, _) { item } else { array }
}

internal spec fn of(array: View, start: Int, end: Int) -> Items {
  Items { first: View { ..array, layout: item_layout(array.layout) }, start, end }
}

// Whole items that have just these bytes.
internal spec fn of_bytes(item: Layout, bytes: [u8], count: Int) -> Items {
  Items { first: view.of_bytes(item, bytes), start: 0, end: count }
}

internal spec fn is_range_of(array: Layout, start: Int, end: Int) -> Bool {
  array.shape.form is :array(_, count) and 0 <= start <= end <= count
}

internal spec fn Items.between(self, start: Int, end: Int) -> Items { Items { ..self, start, end } }
internal spec fn Items.count(self) -> Int { @end - @start }

// Where an item's bytes start, and where its flags do.
internal spec fn Items.at(self, i: Int) -> Int { @first.at + i * @first.layout.shape.size }

internal spec fn Items.flag(self, i: Int) -> Int {
  @first.flag + i * @first.layout.shape.flag_count
}

internal spec fn Items.item(self, i: Int) -> View { View { ..@first, at: @at(i), flag: @flag(i) } }

internal spec fn Items.span(self) -> Span {
  Span { at: @at(@start), end: @at(@end), flag: @flag(@start), end_flag: @flag(@end) }
}

// What they own, in item order.
internal spec fn Items.references(self) -> [Reference] {
  decreases @end - @start

  if @end <= @start { return [] }
  @between(@start, @end - 1).references() + @item(@end - 1).references()
}

internal spec fn Items.references_except(self, kept: Int?) -> [Reference] {
  i = kept else return @references()
  @between(@start, i).references() + @between(i + 1, @end).references()
}

internal spec fn Items.are_sound(self) -> Bool {
  every i in @start..@end { @item(i).is_sound() }
}

// Each is whole, and has the original's contents, apart from its handles.
internal spec fn Items.are_copies_of(self, original: View) -> Bool {
  opaque
  every i in @start..@end { @item(i).holds_all() and @item(i).is_copy_of(original) }
}

// The two ranges have the same layout, flags and bytes.
internal spec fn Items.are_same_as(self, other: Items) -> Bool {
  (ours, theirs) = (@item(@start), other.item(other.start))
  identical(ours.layout, theirs.layout)
    and @count() == other.count()
    and @fit()
    and other.fit()
    and (every i in 0..@flag(@end) - @flag(@start) { ours.mark(i) == theirs.mark(i) })
    and every i in 0..@at(@end) - @at(@start) { ours.byte(i) == theirs.byte(i) }
}

internal spec fn Items.fit(self) -> Bool {
  0 <= @at(@start) and @at(@end) <= @first.memory.bytes.size <= 1 << 48
}
