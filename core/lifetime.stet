// This file is only here for its proofs. It states the package's main rule for any series of calls.

import ./history { History, Reference, one_copy, one_release }
import ./host { Host }
import ./items
import ./layout { Layout, Resource }
import ./place { Place }
import ./plan
import ./value { Value, can_judge_transfer, collide, held_as }

pub type Operation =
  | write
  | put_handle
  | take_handle
  | select
  | clear
  | move_from
  | move_within
  | copy_from
  | copy_within
  | assign_copy_from
  | assign_copy_within
  | assign_move_from
  | assign_move_within
  | assign_range_from(Int, Int)
  | assign_range_within(Int, Int)
  | swap_with
  | swap_within
  | clone
  | swap_values

// A call on the first of two values. It may be a misuse, and its places may be any layout's.
pub data Call { operation: Operation, target: Place, part: Place, handle: u64, bytes: List<u8> }

// What `put_handle` has accepted, and what `take_handle` has returned.
pub spec data Handovers { given: List<Reference> = [], taken: List<Reference> = [] }

// Makes two values, makes the calls, and cleans up both.
pub fn live_and_clean_up<H: Host>(
  one: Layout,
  other: Layout,
  calls: [Call],
  edit host: H,
) -> ProofOnly<Handovers> {
  spec has_no_collision = are_told_from(calls, one) and are_told_from(calls, other)

  // Whatever is refused and wherever the host fails, each resource is released or taken back
  // exactly as often as it was given or acquired. So none is leaked, released twice or made up.
  claim if has_no_collision and (old host).history() is some(was) {
    host.history() is some(now) and every reference: Reference {
      outstanding(now, result, reference) == outstanding(was, Handovers {}, reference)
    }
  }

  var first = Value.new(one), second = Value.new(other)
  var handovers: ProofOnly<Handovers> = proof_only(Handovers {})
  for call in calls {
    invariant if has_no_collision {
      are_told_from(calls, first.layout)
        and are_told_from(calls, second.layout)
        and is_balanced(first, second, handovers, (old host).history(), host.history())
    }

    make_call(
      call,
      edit first,
      edit second,
      edit host,
      edit handovers,
      proof_only((old host).history()),
    )
  }

  first.clean_up(edit host)
  second.clean_up(edit host)
  handovers
}

spec fn outstanding(history: History, handovers: Handovers, reference: Reference) -> Int {
  handovers.given.count_of(reference)
    + history.acquired.count_of(reference)
    - handovers.taken.count_of(reference)
    - history.released.count_of(reference)
}

// No two different layouts that these calls would compare have the same SHA-256.
spec fn are_told_from(calls: [Call], layout: Layout) -> Bool {
  plan.has_no_collision(layout) and every call in calls { call.is_told_from(layout) }
}

spec fn Call.is_told_from(self, layout: Layout) -> Bool {
  plan.has_no_collision(layout)
    and not collide(@target.site.root(), layout)
    and not collide(@part.site.root(), layout)
    and not collide(@target.layout, @part.layout)
    and if @operation is :assign_range_from(_, _) | :assign_range_within(_, _) {
      not collide(items.item_layout(@target.layout), @part.layout)
    }
}

// The two values own all that has become outstanding since `start`.
spec fn is_balanced(
  first: Value,
  second: Value,
  handovers: Handovers,
  start: History?,
  latest: History?,
) -> Bool {
  first.is_sound()
    and second.is_sound()
    and if start is some(was) {
      latest is some(now) and every reference: Reference {
        outstanding(now, handovers, reference)
          == outstanding(was, Handovers {}, reference)
            + first.owns(reference)
            + second.owns(reference)
      }
    }
}

fn make_call<H: Host>(
  call: Call,
  edit first: Value,
  edit second: Value,
  edit host: H,
  edit handovers: ProofOnly<Handovers>,
  start: ProofOnly<History?>,
) {
  claim identical(first.layout, (old first).layout) or identical(first.layout, (old second).layout)
  claim identical(second.layout, (old first).layout)
    or identical(second.layout, (old second).layout)
  claim if call.is_told_from((old first).layout)
      and call.is_told_from((old second).layout)
      and is_balanced(old first, old second, old handovers, start, (old host).history()) {
    is_balanced(first, second, handovers, start, host.history())
  }

  Call { operation, target, part, handle, bytes } = call
  {
    match operation {
      :write => first.write(target, bytes)
      :put_handle => {
        first.put_handle(target, handle)
        handovers =
          proof_only(Handovers { ..handovers, given: handovers.given + held_as(target, handle) })
      }
      :take_handle => {
        taken = first.take_handle(target)
        handovers =
          proof_only(Handovers { ..handovers, taken: handovers.taken + held_as(target, taken) })
      }
      :select => first.select(target)
      :clear => first.clear(target, edit host)
      :move_from => first.move_from(target, edit second, part)
      :move_within => first.move_within(target, part)
      :copy_from => first.copy_from(target, second, part, edit host)
      :copy_within => first.copy_within(target, part, edit host)
      :assign_copy_from => first.assign_copy_from(target, second, part, edit host)
      :assign_copy_within => first.assign_copy_within(target, part, edit host)
      :assign_move_from => first.assign_move_from(target, edit second, part, edit host)
      :assign_move_within => first.assign_move_within(target, part, edit host)
      :assign_range_from(from, to) =>
        first.assign_range_from(target, from, to, second, part, edit host)
      :assign_range_within(from, to) => first.assign_range_within(target, from, to, part, edit host)
      :swap_with => first.swap_with(target, edit second, part)
      :swap_within => first.swap_within(target, part)
      :clone => {
        twin = first.clone(edit host)
        replace(edit second, twin).clean_up(edit host)
      }
      :swap_values => swap(edit first, edit second)
    }
  } catch _ {}
}

// Swapping twice restores every byte and every flag. The second swap can't be refused alone.
pub fn swap_twice(edit first: Value, one: Place, edit second: Value, other: Place) {
  claim if can_judge_transfer(old first, one, old second, other) {
    first.is_same_as(old first) and second.is_same_as(old second)
  }

  first.swap_with(one, edit second, other)
  first.swap_with(one, edit second, other)
}

pub fn swap_twice_within(edit first: Value, one: Place, other: Place) {
  claim if can_judge_transfer(old first, one, old first, other) { first.is_same_as(old first) }

  first.swap_within(one, other)
  first.swap_within(one, other)
}

// Any host can be wrapped in this, which passes on each call and keeps a history. So the claims
// about a host's history say what every host is asked to do.
pub type Recorded<H: Host> { host: H, so_far: ProofOnly<History> }

pub Recorded<H: Host> is Host {
  spec fn history(self) -> History? { @so_far }

  fn clone_buffer(edit self, kind: u32, handle: u64) -> u64 fails H.Failure {
    twin = @host.clone_buffer(kind, handle)
    @so_far =
      proof_only(joined(@so_far, one_copy(Resource { ownership: :buffer, kind }, handle, twin)))
    twin
  }

  fn free_buffer(edit self, kind: u32, handle: u64) {
    @host.free_buffer(kind, handle)
    @so_far =
      proof_only(joined(@so_far, one_release(Resource { ownership: :buffer, kind }, handle)))
  }

  fn retain(edit self, kind: u32, handle: u64) fails H.Failure {
    @host.retain(kind, handle)
    @so_far =
      proof_only(joined(@so_far, one_copy(Resource { ownership: :counted, kind }, handle, handle)))
  }

  fn release(edit self, kind: u32, handle: u64) {
    @host.release(kind, handle)
    @so_far =
      proof_only(joined(@so_far, one_release(Resource { ownership: :counted, kind }, handle)))
  }

  fn destroy(edit self, kind: u32, handle: u64) {
    @host.destroy(kind, handle)
    @so_far =
      proof_only(joined(@so_far, one_release(Resource { ownership: :uncopyable, kind }, handle)))
  }
}

spec fn joined(earlier: History, later: History) -> History {
  History {
    copied: earlier.copied + later.copied,
    acquired: earlier.acquired + later.acquired,
    released: earlier.released + later.released,
    early_releases: history.early_releases_of_both(earlier, later),
  }
}
