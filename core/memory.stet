// For claims: which resources some bytes and flags hold, going by a layout's description alone.
// Plans are judged against this, so nothing here may read one.

import ./flags { Flags }
import ./history { Reference }
import ./layout { Resource, Shape }
import ./span { Span, keeps_other_bytes }

// With no flags, everything is initialized.
internal spec data Memory { bytes: List<u8>, flags: Flags? }

// A resource whose handle starts at this byte.
internal spec data Slot { resource: Resource, at: Int }

internal spec fn Memory.is_set(self, flag: Int) -> Bool {
  if @flags is some(flags) { flags.is_set(flag) } else { true }
}

// In a value with this many flags, every byte and flag outside the span is as it was.
internal spec fn Memory.is_same_outside(
  self,
  before: Memory,
  changed: Span,
  flag_count: Int,
) -> Bool {
  keeps_other_bytes(@bytes, before.bytes, changed.at, changed.end) and every flag in 0..flag_count {
    changed.has_flag(flag) or @is_set(flag) == before.is_set(flag)
  }
}

internal spec fn Memory.tag(self, at: Int) -> u32 {
  opaque
  if 0 <= at and at + 4 <= @bytes.size <= 1 << 48 { @bytes.load_le32(at) } else { 0 }
}

internal spec fn Memory.handle(self, at: Int) -> u64 {
  opaque
  if 0 <= at and at + 8 <= @bytes.size <= 1 << 48 { @bytes.load_le64(at) } else { 0 }
}

internal spec fn Memory.references(self, slots: [Slot]) -> [Reference] {
  slots.map(slot => Reference { resource: slot.resource, handle: @handle(slot.at) })
}

// The resources that are initialized and active in the part at this byte and this flag, in the
// order that they were described.
internal spec fn Memory.slots(self, shape: Shape, at: Int, flag: Int) -> [Slot] {
  decreases (shape.weight(), shape.part_count() + 1)

  match shape.form {
    :plain => []
    :resource(resource) => if @is_set(flag) { [Slot { resource, at }] } else { [] }
    :choice(_) => if @is_set(flag) and @tag(at) < shape.part_count() {
      @slots(shape.part(@tag(at)).shape, at + 4, flag + 1)
    } else {
      []
    }
    :record(_) | :array(_, _) => @slots_of_first(shape.part_count(), shape, at, flag)
  }
}

// The same, for just the first `n` fields or items.
internal spec fn Memory.slots_of_first(self, n: Int, shape: Shape, at: Int, flag: Int) -> [Slot] {
  decreases (shape.weight(), max(n, 0))

  if not 0 < n <= shape.part_count() { return [] }
  @slots_of_first(n - 1, shape, at, flag)
    + @slots(shape.part(n - 1).shape, at + shape.part_at(n - 1), flag + shape.part_flag(n - 1))
}
