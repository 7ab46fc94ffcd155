// A row of bits that's tested and changed a range at a time.

internal type Flags { words: List<u64> }

const ones: u64 = 0xffff_ffff_ffff_ffff

// How many flags it has room for.
internal spec fn Flags.room(self) -> Int { @words.size * 64 }

internal spec fn Flags.is_set(self, flag: Int) -> Bool {
  opaque
  0 <= flag < @room() and has_bit(@words[flag >> 6], flag & 63)
}

spec fn has_bit(word: u64, bit: Int) -> Bool { 0 <= bit < 64 and (word >> bit) & 1 == 1 }

// They all start clear.
internal fn Flags.new(count: Size) -> Flags {
  claim count <= result.room()
  claim every flag in 0..result.room() { not result.is_set(flag) }

  Flags { words: List.filled(count.ceil_div(64), u64(0)) }
}

internal fn Flags.has(self, flag: Int) -> Bool {
  claim result == @is_set(flag)

  (@words[flag >> 6] >> (flag & 63)) & 1 == 1
}

// Whether every flag from `start` up to `end` is `value`.
internal fn Flags.are_all(self, start: Size, end: Size, value: Bool) -> Bool {
  require start <= end <= @words.size * 64
  claim if result {
    every flag in start..end { @is_set(flag) == value }
  }

  claim if not result {
    any flag in start..end { @is_set(flag) != value }
  }

  if start == end { return true }
  first = start >> 6
  last = (end - 1) >> 6
  wanted = if value { ones } else { 0 }
  proof if every flag in start..end { @is_set(flag) == value } {
    if first != last {
      // The last word matches as far as `end`, and those in between match in full.
      word_is_uniform(self, last, 0, (end - 1) & 63, value)
      prove every i in first + 1..last { @words[i] == wanted } by {
        word_is_uniform(self, i, 0, 63, value)
      }
    }
  }

  if first == last {
    return (@words[first] ^ wanted) & bits_from(start) & bits_through(end - 1) == 0
  }

  (@words[first] ^ wanted) & bits_from(start) == 0
    and (@words[last] ^ wanted) & bits_through(end - 1) == 0
    and @words[first + 1..last].all(word => word == wanted)
}

// Makes every flag from `start` up to `end` be `value`.
internal fn Flags.fill(edit self, start: Size, end: Size, value: Bool) {
  require start <= end <= @words.size * 64
  claim @words.size == old @words.size
  claim every flag in 0..@words.size * 64 {
    @is_set(flag) == if start <= flag < end { value } else { (old self).is_set(flag) }
  }

  if start == end { return }
  first = start >> 6
  last = (end - 1) >> 6
  if first == last {
    fill_bits(edit @words[first], bits_from(start) & bits_through(end - 1), value)
    return
  }

  fill_bits(edit @words[first], bits_from(start), value)
  fill_bits(edit @words[last], bits_through(end - 1), value)
  @words[first + 1..last].fill(if value { ones } else { 0 })
}

// Exchanges `count` of its flags with as many of `other`'s.
internal fn Flags.swap_with(
  edit self,
  start: Size,
  edit other: Flags,
  other_start: Size,
  count: Size,
) {
  claim @has_received(old self, start, old other, other_start, count)
  claim other.has_received(old other, other_start, old self, start, count)

  for i in 0..count {
    invariant @has_received(old self, start, old other, other_start, i)
    invariant other.has_received(old other, other_start, old self, start, i)

    if @has(start + i) != other.has(other_start + i) {
      @flip(start + i)
      other.flip(other_start + i)
    }
  }
}

// The same, between two ranges that don't overlap.
internal fn Flags.swap_within(edit self, start: Size, other_start: Size, count: Size) {
  spec are_apart = start + count <= other_start or other_start + count <= start
  claim @room() == (old self).room()
  claim if are_apart { @has_exchanged(old self, start, other_start, count) }

  for i in 0..count {
    if @has(start + i) != @has(other_start + i) {
      @flip(start + i)
      @flip(other_start + i)
    }
  }
}

fn Flags.flip(edit self, flag: Int) {
  claim @room() == (old self).room()
  claim every other in 0..@room() {
    (@is_set(other) != (old self).is_set(other)) == (other == flag)
  }

  @words[flag >> 6] ^= u64(1) << (flag & 63)
}

// In the word that has this flag, its bit and those above it.
fn bits_from(flag: Size) -> u64 { ones <<% (flag & 63) }

// In the word that has this flag, its bit and those below it.
fn bits_through(flag: Size) -> u64 { ones >> (63 - (flag & 63)) }

fn fill_bits(edit word: u64, mask: u64, value: Bool) {
  word = if value { word | mask } else { word & ~mask }
}

// It's as it was, except that `count` of its flags are those that `giver` had from `from` on.
spec fn Flags.has_received(
  self,
  before: Flags,
  start: Int,
  giver: Flags,
  from: Int,
  count: Int,
) -> Bool {
  @room() == before.room() and every flag in 0..@room() {
    @is_set(flag)
      == if start <= flag < start + count {
        giver.is_set(flag - start + from)
      } else {
        before.is_set(flag)
      }
  }
}

spec fn Flags.has_exchanged(self, before: Flags, one: Int, other: Int, count: Int) -> Bool {
  every flag in 0..@room() {
    @is_set(flag) == before.is_set(partner(flag, one, other, count))
  }
}

// Where an index goes when two ranges are exchanged.
spec fn partner(i: Int, one: Int, other: Int, count: Int) -> Int {
  if one <= i < one + count { return i - one + other }
  if other <= i < other + count { i - other + one } else { i }
}

// Its own flags up to `cut`, and then those of `rest`.
internal spec fn Flags.followed_by(self, rest: Flags, cut: Int) -> Flags {
  opaque

  require 0 <= cut < @room(), rest.room() == @room()
  claim result.room() == @room()
  claim every flag in 0..@room() {
    result.is_set(flag) == if flag < cut { @is_set(flag) } else { rest.is_set(flag) }
  }

  index = cut >> 6
  word = (@words[index] & ~bits_from(cut)) | (rest.words[index] & bits_from(cut))
  Flags { words: @words[..index] + [word] + rest.words[index + 1..] }
}

// If the flags in these bits of one word are all `value`, a mask shows that.
proof fn word_is_uniform(flags: Flags, index: Int, low: Int, high: Int, value: Bool) {
  require 0 <= index < flags.words.size, 0 <= low <= high < 64
  require every flag in index * 64 + low..index * 64 + high + 1 { flags.is_set(flag) == value }
  claim (flags.words[index] ^ if value { ones } else { 0 }) & (ones <<% low) & (ones >> (63 - high))
    == 0
  decreases high - low

  if low < high { word_is_uniform(flags, index, low, high - 1, value) }
}
