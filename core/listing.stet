// Writes a layout's plans as text, for people to read.

import grants
import ./layout { Digest, Ownership }
import ./plan { Action, Step }

internal type Job = copying | cleaning_up

// Each nested plan gets a number, and is listed once however often it's used.
type Listing {
  job: Job,
  text: Text = "",
  numbers: Map<Digest, Int> = Map(),
  waiting: Deque<Action> = Deque(),
}

internal fn text(steps: [Step], job: Job) -> Text {
  var listing = Listing { job }, listed = 0
  listing.add_steps("", steps)
  while listing.waiting.pop_front() is some(action) {
    listed += 1
    listing.text.add("plan {listed}:\n")
    match action {
      :own(_) => panic("only nested plans wait to be listed")
      :nest(part) => listing.add_steps("  ", part.shape.steps)
      :switch(switch) => for case in switch.cases {
        listing.add_steps("  if {escaped(case.name)}, ", case.steps)
      }
    }
  }

  listing.text
}

// `grants.escaped` leaves a backslash alone if it begins an escape, so each one is escaped first.
fn escaped(name: Str) -> Text {
  grants.escaped(name.replace(`\`, `\x5c`), max_bytes: Int.max_value())
}

fn Listing.add_steps(edit self, prefix: Str, steps: [Step]) {
  for step in steps {
    action = match step.action {
      :own(resource) => "{host_call(@job, resource.ownership)} kind {resource.kind}"
      :nest(part) => "run plan {@number(part.shape.digest, step.action)}"
      :switch(switch) => "switch to plan {@number(switch.digest, step.action)}"
    }

    @text.add("{prefix}at {step.at}")
    if step.count > 1 { @text.add(", {step.count} times, every {step.stride}") }
    @text.add(": {action}\n")
  }
}

fn Listing.number(edit self, digest: Digest, action: Action) -> Int {
  if @numbers.get(digest) is some(number) { return number }
  number = @numbers.size + 1
  @numbers[digest] = number
  @waiting.push_back(action)
  number
}

fn host_call(job: Job, ownership: Ownership) -> Str {
  match (job, ownership) {
    (:copying, :buffer) => "clone_buffer"
    (:copying, :counted) => "retain"
    (:copying, :uncopyable) => panic("a copyable layout has no uncopyable step")
    (:cleaning_up, :buffer) => "free_buffer"
    (:cleaning_up, :counted) => "release"
    (:cleaning_up, :uncopyable) => "destroy"
  }
}
