// A value's bytes, and the flags that say which of its parts are initialized.
//
// The flags are kept so that a part is whole just when all of its flags are set, and empty just
// when none is. For that, selecting a case also sets the flags that only longer cases would use.
// The bytes of an empty part mean nothing, and may still hold handles that it no longer owns.
//
// This file has the calls on one place. Moves, copies, assignments, ranges and swaps each have a
// part of their own. The claims' terms are in value_rules.stet, memory.stet defines what a value
// owns, and lifetime.stet adds the claims up for a series of calls.

part value_assign, value_copy, value_move, value_range, value_rules, value_swap
part proofs/value, proofs/value_assign, proofs/value_copy, proofs/value_move
part proofs/value_range, proofs/value_swap

import ./flags { Flags }
import ./history { History, Reference, grows_by }
import ./host { Host }
import ./items { Items }
import ./layout { Layout }
import ./memory { Memory }
import ./place { Condition, Place, condition_is_right, is_met }
import ./plan
import ./run
import ./site { Site }
import ./span { Span, keeps_other_bytes }
import ./view { View }

// It can't be dropped or duplicated. The only way to end one is `clean_up`.
pub unique type Value { pub readonly layout: Layout, bytes: List<u8>, flags: Flags } must finish
  claim @bytes.size == @layout.shape.size and @layout.shape.flag_count <= @flags.room()
  claim every method { identical(@layout, old @layout) }

// A part that has no bytes is always whole, and can still be stored to. A choice that has a case
// selected is at least partial.
pub type Status = whole | partial | empty | inactive

// Why a call did nothing.
pub table Refusal | reason: Str {
  foreign_place   | "the place belongs to another layout"
  inactive        | "the place is in a case that isn't active"
  not_whole       | "something in the place was moved away or never initialized"
  occupied        | "the place isn't empty"
  uncopyable      | "the place contains an uncopyable field"
  not_plain       | "the place holds resources or tags"
  not_resource    | "the place isn't a resource"
  not_choice      | "the place isn't a choice"
  not_case        | "the place isn't a case of a choice"
  wrong_layout    | "the two places have different layouts"
  wrong_size      | "the bytes aren't the size of the place"
  not_array       | "the place isn't an array"
  out_of_range    | "the start or the end is out of range"
}

Refusal is Shown {
  fn text(self) -> Text { @reason }
}

// A value with nothing initialized.
pub fn Value.new(layout: Layout) -> Value {
  claim identical(result.layout, layout) and result.root_view().holds_none()
  claim result.is_sound() and result.root_view().references().size == 0 by {
    view.owns_nothing(result.root_view())
  }

  Value {
    layout,
    bytes: List.filled(layout.size(), u8(0)),
    flags: Flags.new(layout.shape.flag_count),
  }
}

// Releases all that the value still owns, and ends it.
pub fn Value.clean_up<H: Host>(take self, edit host: H) {
  claim if plan.has_no_collision(@layout) {
    grows_by((old host).history(), host.history(), History { released: @root_view().references() })
  }

  Value { layout, bytes, flags } = take self
  run.clean_up(layout, 0, 0, bytes, flags, edit host)
}

// Lends `body` a new value, and cleans it up whether `body` returns or fails. If a limit or any
// panic stops `body`, nothing more is released, so what the value owns may leak.
pub fn Value.scoped<H: Host, R: Owned + Any, E>(
  layout: Layout,
  edit host: H,
  body: fn(edit Value, edit H) -> R fails E,
) -> R fails E {
  var value = Value.new(layout)
  answer = body(edit value, edit host) catch problem {
    value.clean_up(edit host)
    fail problem
  }

  value.clean_up(edit host)
  answer
}

pub fn Value.status(self, place: Place) -> Status fails Refusal {
  claim succeeds == @accepts(place)
  claim if succeeds {
    match result {
      :inactive => not @is_active(place)
      :whole => @has_whole(place)
      :empty => @has_empty(place) and not @holds_all(place)
      :partial => @is_active(place) and not @holds_all(place) and not @holds_none(place)
    }
  }

  claim if @can_judge(place) and @is_active(place) {
    succeeds and (result == :whole) == @view(place).is_whole()
  } by {
    place_is_inside(self, place)
    view.flags_show_whole(@view(place))
  }

  @check_active(place) catch :inactive { return :inactive }
  if @is_whole(place) { :whole } else if @is_empty(place) { :empty } else { :partial }
}

// Releases whatever the place still owns, and leaves it empty.
pub fn Value.clear<H: Host>(edit self, place: Place, edit host: H) fails Refusal {
  claim if fails { identical(self, old self) and identical(host, old host) }
  claim if succeeds { @holds_none(place) }
  claim succeeds == (old self).is_active(place)
  claim @bytes == old @bytes and @is_same_outside(old self, place.span())
  claim if succeeds and (old self).can_judge(place) {
    released = (old self).view(place).references()
    @has_traded(old self, released, [])
      and grows_by((old host).history(), host.history(), History { released })
  }

  @check_active(place)
  proof if @can_judge(place) { place_is_inside(self, place) }
  run.clean_up(place.layout, place.at, place.flag, @bytes, @flags, edit host)
  @mark(place, false)
  proof if (old self).can_judge(place) { place_is_replaced(old self, self, place) }
}

// Initializes or overwrites a place that holds only plain bytes, even in a record or an array.
pub fn Value.write(edit self, place: Place, bytes: [u8]) fails Refusal {
  claim if fails { identical(self, old self) }
  claim succeeds
    == (place.layout.shape.is_plain
      and bytes.size == place.layout.shape.size
      and (old self).is_active(place))
  claim if succeeds { @holds_all(place) and @has_bytes(place, bytes) }
  claim @is_same_outside(old self, place.span())
  claim if succeeds and (old self).can_judge(place) { @has_traded(old self, [], []) }

  if not place.layout.shape.is_plain { fail :not_plain }
  if bytes.size != place.layout.size() { fail :wrong_size }
  @check_active(place)
  @bytes[place.at..place.end()].copy_from(bytes)
  @mark(place, true)
  proof if (old self).can_judge(place) { place_is_replaced(old self, self, place) }
}

pub fn Value.read(self, place: Place) -> [u8] fails Refusal {
  from self
  claim succeeds == (place.layout.shape.is_plain and @has_whole(place))
  claim if succeeds { @has_bytes(place, result) }

  if not place.layout.shape.is_plain { fail :not_plain }
  @check_whole(place)
  @bytes[place.at..place.end()]
}

// Gives the value a resource to own. If that's refused, the resource is still yours.
pub fn Value.put_handle(edit self, place: Place, handle: u64) fails Refusal {
  claim if fails { identical(self, old self) }
  claim succeeds == (place.layout.shape.form is :resource(_) and (old self).has_empty(place))
  claim if succeeds { @holds_all(place) and @memory().handle(place.at) == handle }
  claim @is_same_outside(old self, place.span())
  claim if succeeds and (old self).can_judge(place) {
    @has_traded(old self, [], held_as(place, handle))
  }

  if place.layout.shape.form is not :resource(_) { fail :not_resource }
  @check_empty(place)
  @bytes.store_le64(place.at, handle)
  @mark(place, true)
  proof resource_is_held(self, place)
  proof if (old self).can_judge(place) { place_is_replaced(old self, self, place) }
}

// Shows a resource, which the value goes on owning.
pub fn Value.handle(self, place: Place) -> u64 fails Refusal {
  claim succeeds == (place.layout.shape.form is :resource(_) and @has_whole(place))
  claim if succeeds { result == @memory().handle(place.at) }

  if place.layout.shape.form is not :resource(_) { fail :not_resource }
  @check_whole(place)
  @bytes.load_le64(place.at)
}

// Moves a resource out of the value. It's then yours to release.
pub fn Value.take_handle(edit self, place: Place) -> u64 fails Refusal {
  claim if fails { identical(self, old self) }
  claim succeeds == (place.layout.shape.form is :resource(_) and (old self).has_whole(place))
  claim if succeeds {
    @holds_none(place) and result == (old self).memory().handle(place.at)
  }

  claim @bytes == old @bytes and @is_same_outside(old self, place.span())
  claim if succeeds and (old self).can_judge(place) {
    @has_traded(old self, held_as(place, result), [])
  }

  handle = @handle(place)
  @mark(place, false)
  proof if (old self).can_judge(place) { place_is_replaced(old self, self, place) }
  handle
}

// Makes a case active, with nothing in it yet. Its choice has to be empty, so `clear` that first to
// change cases.
pub fn Value.select(edit self, case: Place) fails Refusal {
  claim if fails { identical(self, old self) }
  claim succeeds == (old self).can_select(case)
  claim if succeeds {
    case.condition is some(chosen) and @has_selected(old self, case, chosen.value)
  }

  claim if succeeds and (old self).can_judge(case) {
    @has_traded(old self, [], []) and @has_empty(case)
  }

  if not case.is_case { fail :not_case }
  choice = @active_choice_of(case)
  if @flags.has(choice.flag) { fail :occupied }
  @bytes.store_le32(choice.at, choice.tag)
  @flags.fill(choice.flag, case.flag, true)
  @flags.fill(case.end_flag(), choice.end_flag, true)
  proof if (old self).can_judge(case) { case_starts_empty(old self, self, case, choice) }
}

// The position of a choice's active case, counting from 0, or none if the choice is empty.
pub fn Value.selected(self, choice: Place) -> Int? fails Refusal {
  claim succeeds == (choice.layout.shape.form is :choice(_) and @is_active(choice))
  claim if succeeds { (result is none) == not @flags.is_set(choice.flag) }
  claim if succeeds and result is some(tag) { tag == @view(choice).tag() }

  if choice.layout.shape.form is not :choice(_) { fail :not_choice }
  @check_active(choice)
  if @flags.has(choice.flag) { Int(@bytes.load_le32(choice.at)) } else { none }
}

// A whole part and an empty one can't overlap, unless they have no bytes.
fn check_transfer(receiver: Value, target: Place, source: Value, part: Place) fails Refusal {
  claim succeeds == can_transfer(receiver, target, source, part)

  if not target.layout.is_same(part.layout) { fail :wrong_layout }
  source.check_whole(part)
  receiver.check_empty(target)
}

// An inner tag may be another case's bytes, but then an outer one doesn't match.
fn Value.meets(self, innermost: Frozen<Condition>?) -> Bool {
  claim result == is_met(innermost, @memory())

  var choice: read Condition = (innermost else return true).value
  loop {
    invariant is_met(innermost, @memory())
      == (@flags.is_set(choice.flag)
        and @memory().tag(choice.at) == choice.tag
        and is_met(choice.outer, @memory()))

    if not @flags.has(choice.flag) or @bytes.load_le32(choice.at) != choice.tag { return false }
    choice = (choice.outer else return true).value
  }
}

fn Value.is_whole(self, place: Place) -> Bool { @flags.are_all(place.flag, place.end_flag(), true) }

fn Value.is_empty(self, place: Place) -> Bool {
  @flags.are_all(place.flag, place.end_flag(), false)
}

fn Value.mark(edit self, place: Place, is_whole: Bool) {
  @flags.fill(place.flag, place.end_flag(), is_whole)
}

fn Value.check_accepted(self, place: Place) fails Refusal {
  if place.root != @layout.shape.digest { fail :foreign_place }
}

fn Value.check_active(self, place: Place) fails Refusal {
  claim succeeds == @is_active(place)

  @check_accepted(place)
  proof condition_is_right(place.condition, place.site, @memory())
  if not @meets(place.condition) { fail :inactive }
}

// The choice that a case belongs to, which has to be active even if the case isn't.
inline fn Value.active_choice_of(self, case: Place) -> read Condition fails Refusal {
  from case
  proved require case.is_case
  claim succeeds == @has_active_choice(case)
  claim if succeeds { case.condition is some(own) and identical(result, own.value) }

  @check_accepted(case)
  choice = case.condition else panic("a case has a condition")
  proof if case.site is :inside(parent, _) { condition_is_right(choice.outer, parent, @memory()) }
  if not @meets(choice.outer) { fail :inactive }
  choice.value
}

fn Value.check_whole(self, place: Place) fails Refusal {
  claim succeeds == @has_whole(place)

  @check_active(place)
  if not @is_whole(place) { fail :not_whole }
}

fn Value.check_empty(self, place: Place) fails Refusal {
  claim succeeds == @has_empty(place)

  @check_active(place)
  if not @is_empty(place) { fail :occupied }
}
