// A row of bits that's tested and changed a range at a time.

internal type Flags { words: List<u64> }

const ones: u64 = 0xffff_ffff_ffff_ffff

// They all start clear.
internal fn Flags.new(count: Size) -> Flags {
  Flags { words: List.filled(count.ceil_div(64), u64(0)) }
}

internal fn Flags.has(self, flag: Size) -> Bool { (@words[flag >> 6] >> (flag & 63)) & 1 == 1 }

// Whether every flag from `start` up to `end` is `value`.
internal fn Flags.are_all(self, start: Size, end: Size, value: Bool) -> Bool {
  require start <= end <= @words.size * 64
  claim if result {
    every flag in start..end { @has(flag) == value }
  }

  tested claim if not result {
    any flag in start..end { @has(flag) != value }
  }

  if start == end { return true }
  first = start >> 6
  last = (end - 1) >> 6
  wanted = if value { ones } else { 0 }
  if first == last {
    return (@words[first] ^ wanted) & bits_from(start) & bits_through(end - 1) == 0
  }

  (@words[first] ^ wanted) & bits_from(start) == 0
    and (@words[last] ^ wanted) & bits_through(end - 1) == 0
    and @words[first + 1..last].all(word => word == wanted)
}

// Makes every flag from `start` up to `end` be `value`.
internal fn Flags.fill(edit self, start: Size, end: Size, value: Bool) {
  require start <= end <= @words.size * 64
  claim @words.size == old @words.size
  claim every flag in 0..@words.size * 64 {
    @has(flag) == if start <= flag < end { value } else { (old self).has(flag) }
  }

  if start == end { return }
  first = start >> 6
  last = (end - 1) >> 6
  if first == last {
    fill_bits(edit @words[first], bits_from(start) & bits_through(end - 1), value)
    return
  }

  fill_bits(edit @words[first], bits_from(start), value)
  fill_bits(edit @words[last], bits_through(end - 1), value)
  @words[first + 1..last].fill(if value { ones } else { 0 })
}

// In the word that has this flag, its bit and those above it.
fn bits_from(flag: Size) -> u64 { ones <<% (flag & 63) }

// In the word that has this flag, its bit and those below it.
fn bits_through(flag: Size) -> u64 { ones >> (63 - (flag & 63)) }

fn fill_bits(edit word: u64, mask: u64, value: Bool) {
  word = if value { word | mask } else { word & ~mask }
}
