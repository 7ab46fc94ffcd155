// Runs the same random calls on two real values and on the model, for random layouts.

import cleanup_plans { Exhausted, FakeHost, Ownership, Place, Refusal, Value }
import random { Rng }
import ./layouts { layout_of, random_kind }
import ./model { Cell, Kind, Model, Trail }

// A part of one of the two values. The model's root is an array of both, so a trail starts with
// the value's number.
data Site { trail: Trail, kind: Kind, place: Place }

fn Site.part(self, i: Int) -> Site {
  Site { trail: @trail + [i], kind: @kind.parts()[i], place: @place.part("{i}") }
}

fn add_sites(edit sites: List<Site>, site: Site) {
  expect site.place.layout.size() == site.kind.size()
  sites.push(site)
  for i in 0..site.kind.parts().size { add_sites(edit sites, site.part(i)) }
}

unique type World {
  values: List<Value>,
  host: FakeHost = FakeHost {},
  model: Model,
  model_host: FakeHost = FakeHost {},

  // Handles that were taken out, or that a value refused.
  loose: List<u64> = [],
}

type Outcome = done | refused(Refusal) | exhausted

fn outcome(call: fn() fails Refusal | Exhausted) -> Outcome {
  call() catch problem {
    return match problem {
      Refusal(refusal) => :refused(refusal)
      Exhausted(_) => :exhausted
    }
  }

  :done
}

// Initializes a part, as far as what's already there allows.
fn World.fill(edit self, site: Site, edit rng: Rng) {
  count = site.kind.parts().size
  match site.kind {
    :plain(size) => @write(site, size, edit rng)
    :resource(_, _) => @put_handle(site)
    :choice(_) => if count > 0 {
      case = site.part(rng.below(count))
      @select(case)
      @fill(case, edit rng)
    }
    :record(_) | :array(_, _) => for i in 0..count { @fill(site.part(i), edit rng) }
  }
}

// Changes whichever cases keep a part from being active.
fn World.activate(edit self, site: Site, sites: [Site]) {
  way = sites.filter(outer => site.trail.starts_with(outer.trail))
  for depth in 1..way.size {
    if @model.status(way[depth].trail) != :inactive { continue }
    @clear(way[depth - 1])
    @select(way[depth])
  }
}

// Makes calls on a part, whether or not it's the kind of part that they're for.
fn World.probe(edit self, site: Site, edit rng: Rng) {
  @select(site)
  @read(site)
  @write(site, site.kind.size() + if rng.below(4) == 0 { 1 } else { 0 }, edit rng)
  if rng.below(2) == 0 { @put_handle(site) } else { @take_handle(site) }
}

fn World.write(edit self, site: Site, size: Size, edit rng: Rng) {
  bytes = List.filled_by(size, _ => u8(rng.below(256)))
  expect outcome(() => @values[site.trail[0]].write(site.place, bytes))
    == outcome(() => @model.write(site.trail, bytes))
}

fn World.read(self, site: Site) {
  var bytes = List<u8>(), expected = List<u8>()
  expect outcome(() => bytes.extend(@values[site.trail[0]].read(site.place)))
    == outcome(() => expected.append(@model.read(site.trail)))

  expect bytes == expected
}

fn World.select(edit self, site: Site) {
  expect outcome(() => @values[site.trail[0]].select(site.place))
    == outcome(() => @model.select(site.trail))
}

fn World.put_handle(edit self, site: Site) {
  (ownership, kind) = match site.kind {
    :resource(described, number) => (described, number)
    else => (Ownership.buffer, u32(0))
  }

  handle = @host.make(ownership, kind)
  expect @model_host.make(ownership, kind) == handle
  ending = outcome(() => @values[site.trail[0]].put_handle(site.place, handle))
  expect ending == outcome(() => @model.put_handle(site.trail, handle))
  if ending != :done { @loose.push(handle) }
}

fn World.take_handle(edit self, site: Site) {
  var taken = List<u64>()
  expect outcome(() => @loose.push(@values[site.trail[0]].take_handle(site.place)))
    == outcome(() => taken.push(@model.take_handle(site.trail)))

  expect @loose.last_items(taken.size) == taken
}

fn World.clear(edit self, site: Site) {
  expect outcome(() => @values[site.trail[0]].clear(site.place, edit @host))
    == outcome(() => @model.clear(site.trail, edit @model_host))
}

// A call on two places, which has one form within a value and another between two.
type Transfer =
  | move_part
  | copy_part
  | assign_copy
  | assign_move
  | assign_range(Int, Int)
  | swap_parts

fn World.transfer(edit self, call: Transfer, target: Site, source: Site) {
  (to, from) = (target.trail[0], source.trail[0])
  before = copy @host.live
  ending = outcome(() => if to == from {
    call.make_within(edit @values[to], target.place, source.place, edit @host)
  } else {
    @values.edit_two(to, from, (receiver, giver) => {
      call.make_between(edit receiver, target.place, edit giver, source.place, edit @host)
    })
  })

  expect ending
    == outcome(() => call.make_on_model(edit @model, target.trail, source.trail, edit @model_host))
  if ending != :done { expect @host.live == before }
}

fn Transfer.make_within(self, edit value: Value, target: Place, part: Place, edit host: FakeHost) {
  match self {
    :move_part => value.move_within(target, part)
    :copy_part => value.copy_within(target, part, edit host)
    :assign_copy => value.assign_copy_within(target, part, edit host)
    :assign_move => value.assign_move_within(target, part, edit host)
    :assign_range(start, end) => value.assign_range_within(target, start, end, part, edit host)
    :swap_parts => value.swap_within(target, part)
  }
}

fn Transfer.make_between(
  self,
  edit value: Value,
  target: Place,
  edit source: Value,
  part: Place,
  edit host: FakeHost,
) {
  match self {
    :move_part => value.move_from(target, edit source, part)
    :copy_part => value.copy_from(target, source, part, edit host)
    :assign_copy => value.assign_copy_from(target, source, part, edit host)
    :assign_move => value.assign_move_from(target, edit source, part, edit host)
    :assign_range(start, end) =>
      value.assign_range_from(target, start, end, source, part, edit host)
    :swap_parts => value.swap_with(target, edit source, part)
  }
}

fn Transfer.make_on_model(
  self,
  edit model: Model,
  target: Trail,
  part: Trail,
  edit host: FakeHost,
) {
  match self {
    :move_part => model.move_part(target, part)
    :copy_part => model.copy_part(target, part, edit host)
    :assign_copy => model.assign_copy(target, part, edit host)
    :assign_move => model.assign_move(target, part, edit host)
    :assign_range(start, end) => model.assign_range(target, start, end, part, edit host)
    :swap_parts => model.swap_parts(target, part)
  }
}

// Replaces the second value with a clone of the first.
fn World.clone(edit self, second: Site) {
  @clear(second)
  ending = outcome(() => {
    twin = @values[0].clone(edit @host)
    replace(edit @values[1], twin).clean_up(edit @host)
  })

  expect ending == outcome(() => @model.copy_part([1], [0], edit @model_host))
}

fn World.check(edit self, sites: [Site]) {
  expect @host == @model_host
  @host.calls.clear()
  @model_host.calls.clear()

  // Each reference that the host has counted is held in exactly one spot.
  var held = Map<u64, Int>()
  for handle in @loose { held.increment(handle) }
  for site in sites {
    status = @values[site.trail[0]].status(site.place)
    expect status == @model.status(site.trail)
    if status == :inactive { continue }

    cell = cell_at(@values[site.trail[0]], site)
    expect cell == @model.cells.get(site.trail)
    if cell is some(:handle(_, _, handle)) { held.increment(handle) }
  }

  expect held == Map.of_pairs(@host.live.map((handle, resource) => (handle, resource.count)))
}

fn cell_at(value: Value, site: Site) -> Cell? {
  is_whole = value.status(site.place) == :whole
  match site.kind {
    :plain(size) if is_whole and size > 0 => :bytes(value.read(site.place))
    :resource(ownership, kind) if is_whole => :handle(ownership, kind, value.handle(site.place))
    :choice(_) => :tag(try value.selected(site.place))
    else => none
  }
}

// Prefers sites near the top, which are few but have the most to do.
fn pick(sites: [Site], edit rng: Rng) -> Site {
  depth = 1 + rng.below(6)
  near = sites.filter(site => site.trail.size <= depth)
  rng.choice(if near.is_empty() { sites } else { near[..] }) else panic("there are sites")
}

fn World.take_turn(edit self, sites: [Site], edit rng: Rng) {
  for _ in 0..3 { @probe(pick(sites, edit rng), edit rng) }

  source = pick(sites, edit rng)
  alike = sites.filter(site => site.kind == source.kind)
  target = pick(if rng.below(10) == 0 { sites } else { alike[..] }, edit rng)
  @host.budget = if rng.below(2) == 0 { rng.below(12) } else { none }
  @model_host.budget = @host.budget

  action = rng.below(10)
  if action >= 4 {
    // Without these, nearly every transfer would be refused.
    if rng.below(4) > 0 {
      @clear(source)
      @fill(source, edit rng)
    }

    if rng.below(4) > 0 and target.trail != source.trail { @clear(target) }
  }

  match action {
    0..=1 => @fill(source, edit rng)
    2 => @clear(source)
    3 => if rng.choice(sites.filter(site => site.kind is :resource(_, _))) is some(site) {
      @take_handle(site)
    }
    4..=5 => @transfer(:move_part, target, source)
    6..=8 => @transfer(:copy_part, target, source)
    else => @clone(sites[sites.size / 2])
  }
}

// Makes a call whose target may be in use. That's often a case, and its source is often in the same
// choice.
fn World.take_overwriting_turn(edit self, sites: [Site], edit rng: Rng) {
  var target = pick(sites, edit rng), scope: Trail = []
  choices = sites.filter(site => site.kind is :choice(cases) and not cases.is_empty())
  if rng.below(2) == 0 and rng.choice(choices) is some(choice) {
    @activate(choice, sites)
    if rng.below(2) == 0 { @fill(choice, edit rng) }
    target = choice.part(rng.below(choice.kind.parts().size))
    if rng.below(2) == 0 { scope = choice.trail }
  }

  alike = sites.filter(site => site.kind == target.kind and site.trail.starts_with(scope))
  source = pick(if rng.below(20) == 0 { sites } else { alike[..] }, edit rng)
  if rng.below(10) > 0 { @activate(source, sites) }
  if rng.below(2) == 0 { @fill(target, edit rng) }
  if rng.below(4) > 0 { @fill(source, edit rng) }

  match rng.below(3) {
    0 => @transfer(:assign_copy, target, source)
    1 => @transfer(:assign_move, target, source)
    else => @transfer(:swap_parts, target, source)
  }
}

// Assigns to a range, whose source is often one of the array's own items.
fn World.take_range_turn(edit self, sites: [Site], edit rng: Rng) {
  arrays = sites.filter(site => site.kind is :array(_, _))
  array = pick(if rng.below(20) == 0 { sites } else { arrays[..] }, edit rng)
  items = array.kind.parts()
  scope: Trail = if rng.below(2) == 0 { array.trail } else { [] }
  alike = sites.filter(site => items.has(site.kind) and site.trail.starts_with(scope))
  source = pick(if alike.is_empty() or rng.below(20) == 0 { sites } else { alike[..] }, edit rng)
  if rng.below(10) > 0 { @activate(array, sites) }
  if rng.below(10) > 0 { @activate(source, sites) }
  if rng.below(2) == 0 { @fill(array, edit rng) }
  if rng.below(4) > 0 { @fill(source, edit rng) }

  start = if rng.below(3) > 0 { 0 } else { rng.below(items.size + 3) - 1 }
  end = if rng.below(3) > 0 { items.size } else { rng.below(items.size + 3) - 1 }
  @transfer(:assign_range(start, end), array, source)
}

fn run_world(seed: u64) {
  var rng = random.new(seed)
  item = random_kind(edit rng, 3, may_be_uncopyable: rng.below(4) == 0)
  kind = Kind.record([item, :array(item, 2)])
  layout = layout_of(kind)
  var sites = List<Site>()
  for number in 0..2 {
    add_sites(edit sites, Site { trail: [number], kind, place: layout.place() })
  }

  // Handles are often addresses, so these use all 64 bits.
  next_handle = u64.max_value() - 1_000_000 - u64(rng.below(1 << 55))
  var world = World {
    values: [Value.new(layout), Value.new(layout)],
    host: FakeHost { next_handle },
    model: Model { root: :array(kind, 2) },
    model_host: FakeHost { next_handle },
  }

  for _ in 0..20 {
    world.take_turn(sites, edit rng) catch problem { panic("a turn failed: {problem}") }
    world.check(sites) catch problem { panic("a check failed: {problem}") }
    world.take_overwriting_turn(sites, edit rng) catch problem { panic("a turn failed: {problem}") }
    world.check(sites) catch problem { panic("a check failed: {problem}") }
    world.take_range_turn(sites, edit rng) catch problem { panic("a turn failed: {problem}") }
    world.check(sites) catch problem { panic("a check failed: {problem}") }
  }

  for value in take world.values { value.clean_up(edit world.host) }
  expect world.host.live.values().sum(resource => resource.count) == world.loose.size
}

test "values agree with the model, and no resource is lost or released twice" (seed: u64) {
  set_time_limit(120s)
  run_world(seed)
}
