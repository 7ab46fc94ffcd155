// For claims: one part of a value, as it stands in some memory.

part proofs/view

import ./history { Reference }
import ./layout { Layout }
import ./memory { Memory, Slot }
import ./span { Span }

internal spec data View { memory: Memory, layout: Layout, at: Int = 0, flag: Int = 0 }

// A whole part that has just these bytes.
internal spec fn of_bytes(layout: Layout, bytes: [u8]) -> View {
  View { memory: Memory { bytes, flags: none }, layout }
}

internal spec fn View.in_memory(self, memory: Memory) -> View { View { ..self, memory } }
internal spec fn View.end(self) -> Int { @at + @layout.shape.size }
internal spec fn View.end_flag(self) -> Int { @flag + @layout.shape.flag_count }
internal spec fn View.fits(self) -> Bool { 0 <= @at and @end() <= @memory.bytes.size <= 1 << 48 }
internal spec fn View.part_count(self) -> Int { @layout.shape.part_count() }
internal spec fn View.is_choice(self) -> Bool { @layout.shape.form is :choice(_) }
internal spec fn View.tag(self) -> Int { @memory.tag(@at) }

internal spec fn View.span(self) -> Span {
  Span { at: @at, end: @end(), flag: @flag, end_flag: @end_flag() }
}

internal spec fn View.part(self, i: Int) -> View {
  require 0 <= i < @part_count()

  shape = @layout.shape
  View {
    memory: @memory,
    layout: shape.part(i),
    at: @at + shape.part_at(i),
    flag: @flag + shape.part_flag(i),
  }
}

// A field or an item always exists, and a case only while it's selected.
internal spec fn View.has_part(self, i: Int) -> Bool {
  0 <= i < @part_count() and (not @is_choice() or (@memory.is_set(@flag) and @tag() == i))
}

internal spec fn View.slots(self) -> [Slot] { @memory.slots(@layout.shape, @at, @flag) }

// What it owns, in the order that it was described.
internal spec fn View.references(self) -> [Reference] { @memory.references(@slots()) }

// The same, less what's in the bytes of `hole`.
internal spec fn View.references_outside(self, hole: View) -> [Reference] {
  @memory.references(outside(@slots(), hole))
}

internal spec fn outside(slots: [Slot], hole: View) -> [Slot] {
  slots.filter(slot => not hole.at <= slot.at < hole.end())
}

// How many times it owns this.
internal spec fn View.owns(self, reference: Reference) -> Int { @references().count_of(reference) }

internal spec fn View.holds_all(self) -> Bool {
  every flag in @flag..@end_flag() { @memory.is_set(flag) }
}

internal spec fn View.holds_none(self) -> Bool {
  every flag in @flag..@end_flag() { not @memory.is_set(flag) }
}

// Each choice in it either has no flags set, or has a real case and the flags that this leaves
// over.
internal spec fn View.is_sound(self) -> Bool {
  decreases @layout.shape.weight()

  if not @is_choice() {
    return every i in 0..@part_count() { @part(i).is_sound() }
  }

  if not @has_part(@tag()) { return @holds_none() }
  case = @part(@tag())
  case.is_sound() and every flag in case.end_flag()..@end_flag() { @memory.is_set(flag) }
}

// Each of its fields is initialized, and each of its choices has a case that's whole.
internal spec fn View.is_whole(self) -> Bool {
  decreases @layout.shape.weight()

  match @layout.shape.form {
    :plain | :resource(_) => @layout.shape.size == 0 or @memory.is_set(@flag)
    :choice(_) => @has_part(@tag()) and @part(@tag()).is_whole()
    :record(_) | :array(_, _) => every i in 0..@part_count() { @part(i).is_whole() }
  }
}

// The two have the same layout, flags and bytes.
internal spec fn View.is_same_as(self, other: View) -> Bool {
  @is_marked_like(other) and every i in 0..@layout.shape.size { @byte(i) == other.byte(i) }
}

// The same, except that its handles may differ.
internal spec fn View.is_copy_of(self, other: View) -> Bool {
  @is_marked_like(other) and every i in 0..@layout.shape.size {
    @byte(i) == other.byte(i) or covers(other.slots(), other.at + i)
  }
}

internal spec fn covers(slots: [Slot], byte: Int) -> Bool {
  any slot in slots { slot.at <= byte < slot.at + 8 }
}

spec fn View.is_marked_like(self, other: View) -> Bool {
  identical(@layout, other.layout)
    and @fits()
    and other.fits()
    and every i in 0..@layout.shape.flag_count { @mark(i) == other.mark(i) }
}

internal spec fn View.byte(self, i: Int) -> u8 {
  if 0 <= @at + i < @memory.bytes.size { @memory.bytes[@at + i] } else { 0 }
}

internal spec fn View.mark(self, i: Int) -> Bool { @memory.is_set(@flag + i) }
