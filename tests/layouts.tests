// Layouts whose parts are named by their positions, and random ones for the model to describe.

import cleanup_plans { Layout }
import random { Rng }
import ./model { Kind }

pub fn record_of(parts: [Layout]) -> Layout {
  names = List.filled_by(parts.size, i => "{i}")
  Layout.record(List.filled_by(parts.size, i => (names[i][..], parts[i])))
}

pub fn choice_of(parts: [Layout]) -> Layout {
  names = List.filled_by(parts.size, i => "{i}")
  Layout.choice(List.filled_by(parts.size, i => (names[i][..], parts[i])))
}

pub fn layout_of(kind: Kind) -> Layout {
  match kind {
    :plain(size) => Layout.plain(size)
    :resource(:buffer, number) => Layout.buffer(number)
    :resource(:counted, number) => Layout.counted(number)
    :resource(:uncopyable, number) => Layout.uncopyable(number)
    :record(parts) => record_of(parts.map(part => layout_of(part)))
    :choice(parts) => choice_of(parts.map(part => layout_of(part)))
    :array(item, count) => Layout.array(layout_of(item), count)
  }
}

// Few kinds and repeated parts make it likely that steps merge.
pub fn random_kind(edit rng: Rng, depth: Int, may_be_uncopyable: Bool) -> Kind {
  if depth == 0 or rng.below(5) == 0 {
    return match rng.below(8) {
      0..=1 => :plain(rng.below(3) * 4)
      2..=4 => :resource(:buffer, u32(rng.below(2)))
      5 if may_be_uncopyable => :resource(:uncopyable, 0)
      else => :resource(:counted, 0)
    }
  }

  form = rng.below(4)
  if form == 0 {
    return :array(random_kind(edit rng, depth - 1, may_be_uncopyable), rng.below(4))
  }

  var parts = List<Kind>()
  for _ in 0..rng.below(if depth == 1 and form > 1 { 14 } else { 4 }) {
    repeated = if rng.below(3) == 0 { rng.choice(parts) } else { none }
    parts.push(repeated else random_kind(edit rng, depth - 1, may_be_uncopyable))
  }

  if form == 1 { :choice(parts) } else { :record(parts) }
}
