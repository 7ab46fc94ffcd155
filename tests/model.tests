// A slow and obvious version of the package, with no bytes, flags or plans. It keeps a map from the
// path of each initialized leaf or tag to what's there.

import cleanup_plans { FakeHost, Host, Ownership, Refusal, Status }

pub type Kind =
  | plain(Size)
  | resource(Ownership, u32)
  | record(List<Kind>)
  | choice(List<Kind>)
  | array(Kind, Size)

// The positions of the fields, cases and items on the way to a part.
pub type Trail = List<Int>
pub type Cell = bytes(List<u8>) | handle(Ownership, u32, u64) | tag(Int)
pub data Model { root: Kind, cells: Map<Trail, Cell> = Map() }

pub fn Kind.parts(self) -> List<Kind> {
  match self {
    :plain(_) | :resource(_, _) => []
    :record(parts) | :choice(parts) => parts
    :array(item, count) => List.filled(count, item)
  }
}

pub fn Kind.at(self, trail: [Int]) -> Kind {
  if trail.is_empty() { self } else { @parts()[trail[0]].at(trail[1..]) }
}

fn Kind.has_uncopyable(self) -> Bool {
  if self is :array(item, _) { return item.has_uncopyable() }
  self is :resource(:uncopyable, _) or @parts().any(part => part.has_uncopyable())
}

fn Kind.is_plain(self) -> Bool {
  match self {
    :plain(_) => true
    :resource(_, _) | :choice(_) => false
    :record(parts) => parts.all(part => part.is_plain())
    :array(item, _) => item.is_plain()
  }
}

pub fn Kind.size(self) -> Int {
  match self {
    :plain(size) => size
    :resource(_, _) => 8
    :choice(parts) => 4 + (parts.map(part => part.size()).max() else 0)
    :record(_) | :array(_, _) => @parts().sum(part => part.size())
  }
}

pub fn Model.status(self, trail: Trail) -> Status {
  if not @is_active(trail) { return :inactive }
  if @is_whole(trail) { :whole } else if @inside(trail).is_empty() { :empty } else { :partial }
}

fn Model.store(edit self, trail: Trail, cell: Cell) fails Refusal {
  if not @is_active(trail) { fail :inactive }
  if cell is not :bytes(_) and @cells.has(trail) { fail :occupied }
  if cell != :bytes([]) { @cells[trail] = cell }
}

pub fn Model.write(edit self, trail: Trail, bytes: [u8]) fails Refusal {
  kind = @root.at(trail)
  if not kind.is_plain() { fail :not_plain }
  if bytes.size != kind.size() { fail :wrong_size }
  if not @is_active(trail) { fail :inactive }
  if kind is :plain(_) { @store(trail, :bytes(bytes)) }

  var rest = bytes
  for i, part in kind.parts() {
    @write(trail + [i], rest[..part.size()])
    rest = rest[part.size()..]
  }
}

pub fn Model.read(self, trail: Trail) -> List<u8> fails Refusal {
  if not @root.at(trail).is_plain() { fail :not_plain }
  if not @is_active(trail) { fail :inactive }
  if not @is_whole(trail) { fail :not_whole }

  var all = List<u8>()
  for key in @inside(trail) {
    if @cells[key] is :bytes(bytes) { all.extend(bytes) }
  }

  all
}

pub fn Model.put_handle(edit self, trail: Trail, handle: u64) fails Refusal {
  :resource(ownership, kind) = @root.at(trail) else fail :not_resource
  @store(trail, :handle(ownership, kind, handle))
}

pub fn Model.select(edit self, case: Trail) fails Refusal {
  var choice = copy case
  position = choice.pop() else fail :not_case
  if @root.at(choice) is not :choice(_) { fail :not_case }
  @store(choice, :tag(position))
}

pub fn Model.take_handle(edit self, trail: Trail) -> u64 fails Refusal {
  if @root.at(trail) is not :resource(_, _) { fail :not_resource }
  if not @is_active(trail) { fail :inactive }
  some(:handle(_, _, handle)) = @cells.swap_remove(trail) else fail :not_whole
  handle
}

pub fn Model.clear(edit self, trail: Trail, edit host: FakeHost) fails Refusal {
  if not @is_active(trail) { fail :inactive }
  for key in @inside(trail) {
    release(@cells.swap_remove(key) else panic("it's a key"), edit host)
  }
}

pub fn Model.move_part(edit self, target: Trail, source: Trail) fails Refusal {
  @check_transfer(target, source)
  for key in @inside(source) {
    @cells[target + key[source.size..]] = @cells.swap_remove(key) else panic("it's a key")
  }
}

pub fn Model.copy_part(edit self, target: Trail, source: Trail, edit host: FakeHost) {
  if @root.at(source).has_uncopyable() { fail Refusal.uncopyable }
  @check_transfer(target, source)
  for key in @inside(source) {
    @cells[target + key[source.size..]] = acquire(@cells[key], edit host) catch problem {
      @clear(target, edit host)
      fail problem
    }
  }
}

pub fn Model.assign_copy(edit self, target: Trail, source: Trail, edit host: FakeHost) {
  if @root.at(source).has_uncopyable() { fail Refusal.uncopyable }
  replaced = @replaced_by(target, source)
  if target == source { return }

  var spare = Model { root: @root.at(source) }
  for key in @inside(source) {
    spare.cells[copy key[source.size..]] = acquire(@cells[key], edit host) catch problem {
      spare.clear([], edit host)
      fail problem
    }
  }

  @clear(replaced, edit host)
  if replaced != target { @select(target) }
  @put_in(target, spare)
}

pub fn Model.assign_range(
  edit self,
  array: Trail,
  start: Int,
  end: Int,
  source: Trail,
  edit host: FakeHost,
) {
  :array(item, count) = @root.at(array) else fail Refusal.not_array
  if start < 0 or start > end or end > count { fail Refusal.out_of_range }
  if @root.at(source).has_uncopyable() { fail Refusal.uncopyable }
  if @root.at(source) != item { fail Refusal.wrong_layout }
  if not @is_active(source) { fail Refusal.inactive }
  if not @is_whole(source) { fail Refusal.not_whole }
  if not @is_active(array) { fail Refusal.inactive }

  targets = List.filled_by(end - start, i => start + i).filter(i => array + [i] != source)
  var spare = Model { root: @root.at(array) }
  for i in targets {
    for key in @inside(source) {
      spare.cells[[i] + key[source.size..]] = acquire(@cells[key], edit host) catch problem {
        spare.clear([], edit host)
        fail problem
      }
    }
  }

  for i in targets {
    @clear(array + [i], edit host)
    @put_in(array + [i], spare.take_out([i]))
  }
}

pub fn Model.assign_move(edit self, target: Trail, source: Trail, edit host: FakeHost) {
  replaced = @replaced_by(target, source)
  if target == source { return }

  spare = @take_out(source)
  @clear(replaced, edit host)
  if replaced != target { @select(target) }
  @put_in(target, spare)
}

pub fn Model.swap_parts(edit self, one: Trail, other: Trail) fails Refusal {
  if @root.at(one) != @root.at(other) { fail :wrong_layout }
  if not @is_active(one) or not @is_active(other) { fail :inactive }
  from_one = @take_out(one)
  from_other = @take_out(other)
  @put_in(one, from_other)
  @put_in(other, from_one)
}

// The part whose contents an assignment replaces, unless it's refused.
fn Model.replaced_by(self, target: Trail, source: Trail) -> Trail fails Refusal {
  if @root.at(target) != @root.at(source) { fail :wrong_layout }
  if not @is_active(source) { fail :inactive }
  if not @is_whole(source) { fail :not_whole }
  if @is_active(target) { return target }

  parent = copy target[..target.size - 1]
  if not @is_active(parent) { fail :inactive }
  parent
}

fn Model.take_out(edit self, trail: Trail) -> Model {
  var part = Model { root: @root.at(trail) }
  for key in @inside(trail) {
    part.cells[copy key[trail.size..]] = @cells.swap_remove(key) else panic("it's a key")
  }

  part
}

fn Model.put_in(edit self, trail: Trail, part: Model) {
  for key, cell in part.cells { @cells[trail + key] = cell }
}

fn Model.check_transfer(self, target: Trail, source: Trail) fails Refusal {
  if @root.at(target) != @root.at(source) { fail :wrong_layout }
  if not @is_active(source) { fail :inactive }
  if not @is_whole(source) { fail :not_whole }
  if not @is_active(target) { fail :inactive }
  if not @inside(target).is_empty() { fail :occupied }
}

fn Model.is_active(self, trail: Trail) -> Bool {
  for depth, position in trail {
    outer = trail[..depth]
    if @root.at(outer) is :choice(_) and @cells.get(outer) != Cell.tag(position) { return false }
  }

  true
}

fn Model.is_whole(self, trail: Trail) -> Bool {
  kind = @root.at(trail)
  match kind {
    :plain(0) => true
    :plain(_) | :resource(_, _) => @cells.has(trail)
    :choice(_) => @cells.get(trail) is some(:tag(case)) and @is_whole(trail + [case])
    :record(_) | :array(_, _) =>
      List.filled_by(kind.parts().size, i => trail + [i]).all(part => @is_whole(part))
  }
}

// What's initialized in a part, in the order that it was described.
fn Model.inside(self, trail: Trail) -> List<Trail> {
  @cells.keys().filter(key => key.first_items(trail.size) == trail).sorted()
}

fn acquire(cell: Cell, edit host: FakeHost) -> Cell {
  match cell {
    :handle(:buffer, kind, handle) => return :handle(:buffer, kind, host.clone_buffer(kind, handle))
    :handle(_, kind, handle) => host.retain(kind, handle)
    :bytes(_) | :tag(_) => {}
  }

  cell
}

fn release(cell: Cell, edit host: FakeHost) {
  match cell {
    :handle(:buffer, kind, handle) => host.free_buffer(kind, handle)
    :handle(:counted, kind, handle) => host.release(kind, handle)
    :handle(:uncopyable, kind, handle) => host.destroy(kind, handle)
    :bytes(_) | :tag(_) => {}
  }
}
