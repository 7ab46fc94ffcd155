// Chooses random calls on random layouts, for a World to make on its values and on the model.

import random { Rng }
import ./layouts { random_kind }
import ./model { Kind, Trail }
import ./world { Spot, World, spots_of }

fn random_bytes(size: Size, edit rng: Rng) -> List<u8> {
  List.filled_by(size, _ => u8(rng.below(256)))
}

// Initializes a part, as far as what's already there allows.
fn World.fill(edit self, spot: Spot, edit rng: Rng) {
  count = spot.kind.parts().size
  match spot.kind {
    :plain(size) => @write(spot, random_bytes(size, edit rng))
    :resource(_, _) => @put_handle(spot)
    :choice(_) => if count > 0 {
      case = spot.part(rng.below(count))
      @select(case)
      @fill(case, edit rng)
    }
    :record(_) | :array(_, _) => for i in 0..count { @fill(spot.part(i), edit rng) }
  }
}

// Changes whichever cases keep a part from being active.
fn World.activate(edit self, spot: Spot, spots: [Spot]) {
  way = spots.filter(outer => spot.trail.starts_with(outer.trail))
  for depth in 1..way.size {
    if @model.status(way[depth].trail) != :inactive { continue }
    @clear(way[depth - 1])
    @select(way[depth])
  }
}

// Makes calls on a part, whether or not it's the kind of part that they're for.
fn World.probe(edit self, spot: Spot, edit rng: Rng) {
  @select(spot)
  @read(spot)
  size = spot.kind.size() + if rng.below(4) == 0 { 1 } else { 0 }
  @write(spot, random_bytes(size, edit rng))
  if rng.below(2) == 0 { @put_handle(spot) } else { @take_handle(spot) }
}

// Prefers spots near the top, which are few but have the most to do.
fn pick(spots: [Spot], edit rng: Rng) -> Spot {
  depth = 1 + rng.below(6)
  near = spots.filter(spot => spot.trail.size <= depth)
  rng.choice(if near.is_empty() { spots } else { near[..] }) else panic("there are spots")
}

// Fills, clears, moves or copies a part, takes a handle or clones a value. The budget that it sets
// lasts through the other kinds of turn.
fn World.take_basic_turn(edit self, spots: [Spot], edit rng: Rng) {
  for _ in 0..3 { @probe(pick(spots, edit rng), edit rng) }

  source = pick(spots, edit rng)
  alike = spots.filter(spot => spot.kind == source.kind)
  target = pick(if rng.below(10) == 0 { spots } else { alike[..] }, edit rng)
  @set_budget(if rng.below(2) == 0 { rng.below(12) } else { none })

  action = rng.below(10)
  if action >= 4 {
    // Without these, nearly every transfer would be refused.
    if rng.below(4) > 0 {
      @clear(source)
      @fill(source, edit rng)
    }

    if rng.below(4) > 0 and target.trail != source.trail { @clear(target) }
  }

  match action {
    0..=1 => @fill(source, edit rng)
    2 => @clear(source)
    3 => if rng.choice(spots.filter(spot => spot.kind is :resource(_, _))) is some(spot) {
      @take_handle(spot)
    }
    4..=5 => @transfer(:move_part, target, source)
    6..=8 => @transfer(:copy_part, target, source)
    else => @clone(spots[spots.size / 2])
  }
}

// Makes a call whose target may be in use. That's often a case, and its source is often in the same
// choice.
fn World.take_overwriting_turn(edit self, spots: [Spot], edit rng: Rng) {
  var target = pick(spots, edit rng), scope: Trail = []
  choices = spots.filter(spot => spot.kind is :choice(cases) and not cases.is_empty())
  if rng.below(2) == 0 and rng.choice(choices) is some(choice) {
    @activate(choice, spots)
    if rng.below(2) == 0 { @fill(choice, edit rng) }
    target = choice.part(rng.below(choice.kind.parts().size))
    if rng.below(2) == 0 { scope = choice.trail }
  }

  alike = spots.filter(spot => spot.kind == target.kind and spot.trail.starts_with(scope))
  source = pick(if rng.below(20) == 0 { spots } else { alike[..] }, edit rng)
  if rng.below(10) > 0 { @activate(source, spots) }
  if rng.below(2) == 0 { @fill(target, edit rng) }
  if rng.below(4) > 0 { @fill(source, edit rng) }

  match rng.below(3) {
    0 => @transfer(:assign_copy, target, source)
    1 => @transfer(:assign_move, target, source)
    else => @transfer(:swap_parts, target, source)
  }
}

// Assigns to a range, whose source is often one of the array's own items.
fn World.take_range_turn(edit self, spots: [Spot], edit rng: Rng) {
  arrays = spots.filter(spot => spot.kind is :array(_, _))
  array = pick(if rng.below(20) == 0 { spots } else { arrays[..] }, edit rng)
  items = array.kind.parts()
  scope: Trail = if rng.below(2) == 0 { array.trail } else { [] }
  alike = spots.filter(spot => items.has(spot.kind) and spot.trail.starts_with(scope))
  source = pick(if alike.is_empty() or rng.below(20) == 0 { spots } else { alike[..] }, edit rng)
  if rng.below(10) > 0 { @activate(array, spots) }
  if rng.below(10) > 0 { @activate(source, spots) }
  if rng.below(2) == 0 { @fill(array, edit rng) }
  if rng.below(4) > 0 { @fill(source, edit rng) }

  start = if rng.below(3) > 0 { 0 } else { rng.below(items.size + 3) - 1 }
  end = if rng.below(3) > 0 { items.size } else { rng.below(items.size + 3) - 1 }
  @transfer(:assign_range(start, end), array, source)
}

fn World.play_round(edit self, spots: [Spot], edit rng: Rng) {
  @take_basic_turn(spots, edit rng)
  @check(spots)
  @take_overwriting_turn(spots, edit rng)
  @check(spots)
  @take_range_turn(spots, edit rng)
  @check(spots)
}

fn run_world(seed: u64) {
  var rng = random.new(seed)
  item = random_kind(edit rng, 3, may_be_uncopyable: rng.below(4) == 0)
  kind = Kind.record([item, :array(item, 2)])
  spots = spots_of(kind)

  // Handles are often addresses, so these use all 64 bits.
  next_handle = u64.max_value() - 1_000_000 - u64(rng.below(1 << 55))
  var world = World.new(kind, next_handle)
  for _ in 0..20 {
    world.play_round(spots, edit rng) catch problem { panic("a round failed: {problem}") }
  }

  world.clean_up()
}

test "values agree with the model, and no resource is lost or released twice" (seed: u64) {
  set_time_limit(120s)
  run_world(seed)
}
