// For claims: the bytes and the flags that a part, or a range of items, takes up.

internal spec data Span { at: Int, end: Int, flag: Int, end_flag: Int }

internal spec fn Span.has_byte(self, byte: Int) -> Bool { @at <= byte < @end }
internal spec fn Span.has_flag(self, flag: Int) -> Bool { @flag <= flag < @end_flag }

// The bytes before `start`, and from `end` on, are as they were.
internal spec fn keeps_other_bytes(now: [u8], was: [u8], start: Int, end: Int) -> Bool {
  now.size == was.size and every i in 0..now.size { start <= i < end or now[i] == was[i] }
}
