import cleanup_plans { FakeHost, Place }
import system { FakeLog, FakeStdout }
import tasks { Limits }

const readme: [u8] = embed "../README.md"
const source: [u8] = embed "readme.stet"

test "README.md shows just the code that's tested here" {
  text = readme.utf8_lossy().replace("local/cleanup_plans", "cleanup_plans")
  blocks = text.split_text("```stet\n").list()[1..].map(rest => rest.cut_text("```").0)
  expect source.utf8_lossy().cut_text("\n\n").1 == blocks.join("\n")
}

test "the first example prints what README.md says" {
  var stdout = FakeStdout.new()
  code = with Console = edit stdout, Log = FakeLog.new() { main() }
  expect code == 0
  shown = readme.utf8_lossy()
  expect stdout.out.utf8_lossy() == (try shown.cut_text("```text\n").1).cut_text("```").0
}

// Runs `body` on a record whose buffers a and b hold 7 and 8, and returns the host's calls.
fn calls_on_buffers<E>(body: fn(edit Value, Place, Place, edit FakeHost) fails E) -> List<Text> {
  layout = Layout.record([("a", Layout.buffer()), ("b", Layout.buffer())])
  (a, b) = (layout.place("a"), layout.place("b"))
  var fake = FakeHost { next_handle: 7 }
  Value.scoped(layout, edit fake, (edit value, edit host) => {
    for place in [a, b] { put_buffer(edit value, place, host.make(:buffer), edit host) }
    body(edit value, a, b, edit host)
    expect value.handle(b) == 8
  })

  fake.calls
}

test "a handle that's refused is still the caller's" {
  calls = calls_on_buffers((edit value, a, b, edit host) => {
    handle = value.take_handle(a)
    expect value.put_handle(b, handle) fails :occupied
    expect host.calls.is_empty()
  })

  expect calls == ["free_buffer 8"]
}

test "a handle that's refused is freed, if it's given as README.md shows" {
  calls = calls_on_buffers((edit value, a, b, edit host) => {
    handle = value.take_handle(a)
    expect put_buffer(edit value, b, handle, edit host) fails :occupied
    expect host.calls == ["free_buffer 7"]
  })

  expect calls == ["free_buffer 7", "free_buffer 8"]
}

test "a move that's refused leaves the handle where it was" {
  calls = calls_on_buffers((edit value, a, b, edit host) => {
    expect value.move_within(b, a) fails :occupied
    expect host.calls.is_empty()
  })

  expect calls == ["free_buffer 7", "free_buffer 8"]
}

test "a runaway script runs out of steps before its limits, and leaks nothing" {
  calls = tasks.isolated(limits: Limits { cpu: :total(10s), memory: 64 << 20 }, () => {
    var host = FakeHost { next_handle: 7 }
    script: List<Instruction> = [:assign_to_all(0), :jump_to(1)]
    expect run_script(script, host.make(:counted), 1_000_000, edit host) fails OutOfSteps {}
    host.calls
  })

  expect calls == List<Text>.filled(3, "retain 7") + List<Text>.filled(4, "release 7")
}

test "a script leaks nothing, however it ends" (script: List<Instruction>, steps: u8, retains: u8) {
  var host = FakeHost { budget: Int(retains) }
  run_script(script, host.make(:counted), Int(steps), edit host) catch _ {}
  expect host.live.is_empty()
}
