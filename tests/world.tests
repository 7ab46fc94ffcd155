// Two real values beside the model. Each call is made on both, and has to end the same way.

import cleanup_plans { Exhausted, FakeHost, Ownership, Place, Refusal, Value }
import ./layouts { layout_of }
import ./model { Cell, Kind, Model, Trail }

// A part of one of the two values. The model's root is an array of both, so a trail starts with
// the value's number.
pub data Spot { trail: Trail, kind: Kind, place: Place }

pub fn Spot.part(self, i: Int) -> Spot {
  Spot { trail: @trail + [i], kind: @kind.parts()[i], place: @place.part("{i}") }
}

// Every part of the first value, outermost first, and then every part of the second.
pub fn spots_of(kind: Kind) -> List<Spot> {
  place = layout_of(kind).place()
  var spots = List<Spot>()
  for number in 0..2 { add_spots(edit spots, Spot { trail: [number], kind, place }) }
  spots
}

fn add_spots(edit spots: List<Spot>, spot: Spot) {
  expect spot.place.layout.size() == spot.kind.size()
  spots.push(spot)
  for i in 0..spot.kind.parts().size { add_spots(edit spots, spot.part(i)) }
}

pub unique type World {
  values: List<Value>,
  host: FakeHost = FakeHost {},
  pub readonly model: Model,
  model_host: FakeHost = FakeHost {},

  // Handles that were taken out, or that a value refused.
  loose: List<u64> = [],
}

// Both values start empty.
pub fn World.new(kind: Kind, next_handle: u64) -> World {
  layout = layout_of(kind)
  World {
    values: [Value.new(layout), Value.new(layout)],
    host: FakeHost { next_handle },
    model: Model { root: :array(kind, 2) },
    model_host: FakeHost { next_handle },
  }
}

// Only the loose handles may outlive the values.
pub fn World.clean_up(take self) {
  for value in take @values { value.clean_up(edit @host) }
  expect @host.live.values().sum(resource => resource.count) == @loose.size
}

// How many more clones and retains will succeed, if there's a limit.
pub fn World.set_budget(edit self, budget: Int?) {
  @host.budget = budget
  @model_host.budget = budget
}

type Outcome = done | refused(Refusal) | exhausted

fn outcome(call: fn() fails Refusal | Exhausted) -> Outcome {
  call() catch problem {
    return match problem {
      Refusal(refusal) => :refused(refusal)
      Exhausted(_) => :exhausted
    }
  }

  :done
}

pub fn World.write(edit self, spot: Spot, bytes: [u8]) {
  expect outcome(() => @values[spot.trail[0]].write(spot.place, bytes))
    == outcome(() => @model.write(spot.trail, bytes))
}

pub fn World.read(self, spot: Spot) {
  var bytes = List<u8>(), expected = List<u8>()
  expect outcome(() => bytes.extend(@values[spot.trail[0]].read(spot.place)))
    == outcome(() => expected.append(@model.read(spot.trail)))

  expect bytes == expected
}

pub fn World.select(edit self, spot: Spot) {
  expect outcome(() => @values[spot.trail[0]].select(spot.place))
    == outcome(() => @model.select(spot.trail))
}

pub fn World.put_handle(edit self, spot: Spot) {
  (ownership, kind) = match spot.kind {
    :resource(described, number) => (described, number)
    else => (Ownership.buffer, u32(0))
  }

  handle = @host.make(ownership, kind)
  expect @model_host.make(ownership, kind) == handle
  ending = outcome(() => @values[spot.trail[0]].put_handle(spot.place, handle))
  expect ending == outcome(() => @model.put_handle(spot.trail, handle))
  if ending != :done { @loose.push(handle) }
}

pub fn World.take_handle(edit self, spot: Spot) {
  var taken = List<u64>()
  expect outcome(() => @loose.push(@values[spot.trail[0]].take_handle(spot.place)))
    == outcome(() => taken.push(@model.take_handle(spot.trail)))

  expect @loose.last_items(taken.size) == taken
}

pub fn World.clear(edit self, spot: Spot) {
  expect outcome(() => @values[spot.trail[0]].clear(spot.place, edit @host))
    == outcome(() => @model.clear(spot.trail, edit @model_host))
}

// A call on two places, which has one form within a value and another between two.
pub type Transfer =
  | move_part
  | copy_part
  | assign_copy
  | assign_move
  | assign_range(Int, Int)
  | swap_parts

pub fn World.transfer(edit self, call: Transfer, target: Spot, source: Spot) {
  (to, from) = (target.trail[0], source.trail[0])
  before = copy @host.live
  ending = outcome(() => if to == from {
    call.make_within(edit @values[to], target.place, source.place, edit @host)
  } else {
    @values.edit_two(to, from, (receiver, giver) => {
      call.make_between(edit receiver, target.place, edit giver, source.place, edit @host)
    })
  })

  expect ending
    == outcome(() => call.make_on_model(edit @model, target.trail, source.trail, edit @model_host))
  if ending != :done { expect @host.live == before }
}

fn Transfer.make_within(self, edit value: Value, target: Place, part: Place, edit host: FakeHost) {
  match self {
    :move_part => value.move_within(target, part)
    :copy_part => value.copy_within(target, part, edit host)
    :assign_copy => value.assign_copy_within(target, part, edit host)
    :assign_move => value.assign_move_within(target, part, edit host)
    :assign_range(start, end) => value.assign_range_within(target, start, end, part, edit host)
    :swap_parts => value.swap_within(target, part)
  }
}

fn Transfer.make_between(
  self,
  edit value: Value,
  target: Place,
  edit source: Value,
  part: Place,
  edit host: FakeHost,
) {
  match self {
    :move_part => value.move_from(target, edit source, part)
    :copy_part => value.copy_from(target, source, part, edit host)
    :assign_copy => value.assign_copy_from(target, source, part, edit host)
    :assign_move => value.assign_move_from(target, edit source, part, edit host)
    :assign_range(start, end) =>
      value.assign_range_from(target, start, end, source, part, edit host)
    :swap_parts => value.swap_with(target, edit source, part)
  }
}

fn Transfer.make_on_model(
  self,
  edit model: Model,
  target: Trail,
  part: Trail,
  edit host: FakeHost,
) {
  match self {
    :move_part => model.move_part(target, part)
    :copy_part => model.copy_part(target, part, edit host)
    :assign_copy => model.assign_copy(target, part, edit host)
    :assign_move => model.assign_move(target, part, edit host)
    :assign_range(start, end) => model.assign_range(target, start, end, part, edit host)
    :swap_parts => model.swap_parts(target, part)
  }
}

// Replaces the second value with a clone of the first.
pub fn World.clone(edit self, second: Spot) {
  @clear(second)
  ending = outcome(() => {
    twin = @values[0].clone(edit @host)
    replace(edit @values[1], twin).clean_up(edit @host)
  })

  expect ending == outcome(() => @model.copy_part([1], [0], edit @model_host))
}

pub fn World.check(edit self, spots: [Spot]) {
  expect @host == @model_host
  @host.calls.clear()
  @model_host.calls.clear()

  // Each reference that the host has counted is held exactly once.
  var held = Map<u64, Int>()
  for handle in @loose { held.increment(handle) }
  for spot in spots {
    status = @values[spot.trail[0]].status(spot.place)
    expect status == @model.status(spot.trail)
    if status == :inactive { continue }

    cell = cell_at(@values[spot.trail[0]], spot)
    expect cell == @model.cells.get(spot.trail)
    if cell is some(:handle(_, _, handle)) { held.increment(handle) }
  }

  expect held == Map.of_pairs(@host.live.map((handle, resource) => (handle, resource.count)))
}

fn cell_at(value: Value, spot: Spot) -> Cell? {
  is_whole = value.status(spot.place) == :whole
  match spot.kind {
    :plain(size) if is_whole and size > 0 => :bytes(value.read(spot.place))
    :resource(ownership, kind) if is_whole => :handle(ownership, kind, value.handle(spot.place))
    :choice(_) => :tag(try value.selected(spot.place))
    else => none
  }
}
