const count = 256

// The ends of each word, and their neighbors.
const edges = [0, 1, 2, 62, 63, 64, 65, 127, 128, 129, 191, 192, 193, 255, 256]

type Position = Int where 0 <= it <= count

test "it behaves like a list of Bools" (fills: List<(Position, Position, Bool)>) {
  var flags = Flags.new(count), model = List.filled(count, false)
  for (one, other, value) in fills {
    (start, end) = (min(one, other), max(one, other))
    expect flags.are_all(start, end, value) == model[start..end].all(flag => flag == value)
    flags.fill(start, end, value)
    model[start..end].fill(value)
    expect List.filled_by(count, flag => flags.has(flag)) == model
  }
}

test "a range has just its own flags, wherever it meets the ends of words" {
  value = each(false, true)
  for i, start in edges {
    for end in edges[i..] {
      var flags = Flags.new(count)
      flags.fill(0, count, not value)
      flags.fill(start, end, value)
      for flag in 0..count {
        is_inside = start <= flag < end
        expect (flags.has(flag) == value) == is_inside

        // One odd flag is noticed just if it's in the range.
        var odd = copy flags
        odd.fill(flag, flag + 1, not value)
        expect odd.are_all(start, end, value) == not is_inside
      }
    }
  }
}

fn every_nth(n: Int) -> (Flags, List<Bool>) {
  var flags = Flags.new(count)
  model = List.filled_by(count, flag => flag % n == 0)
  for flag, value in model { flags.fill(flag, flag + 1, value) }
  (flags, model)
}

test "a swap exchanges just its two ranges, wherever they meet the ends of words" {
  for start in edges {
    for other_start in edges {
      var (flags, model) = every_nth(3)
      var (other, other_model) = every_nth(5)
      size = count - max(start, other_start)
      flags.swap_with(start, edit other, other_start, size)
      for i in 0..size {
        swap(edit model[start + i], edit other_model[other_start + i])
      }

      expect List.filled_by(count, flag => other.has(flag)) == other_model

      apart = min(size, (start - other_start).abs())
      flags.swap_within(start, other_start, apart)
      for i in 0..apart { model.swap(start + i, other_start + i) }
      expect List.filled_by(count, flag => flags.has(flag)) == model
    }
  }
}
