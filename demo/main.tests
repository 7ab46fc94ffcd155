import system { FakeLog, FakeStdout }

test "the failed copy leaves no trace, and nothing is left at the end" {
  var stdout = FakeStdout.new()
  code = with Console = edit stdout, Log = FakeLog.new() { main() }
  expect code == 0
  expect stdout.out.utf8_lossy().lines().last_items(6) == [
    "built the original          user count 1, strings: Lunch Noon?",
    "copied it                   user count 2, strings: Lunch Noon? Lunch Noon?",
    "failed to copy it again     user count 2, strings: Lunch Noon? Lunch Noon?",
    "moved its body out          user count 2, strings: Lunch Noon? Lunch Noon?",
    "cleared what was left       user count 1, strings: Noon? Noon? Lunch",
    "cleaned up the frame        user count 0, strings:",
  ]
}
