import system { FakeLog, FakeStdout }

const readme: [u8] = embed "../README.md"
const source: [u8] = embed "readme.stet"

test "README.md shows just the code that's tested here" {
  text = readme.utf8_lossy().replace("local/cleanup_plans", "cleanup_plans")
  blocks = text.split_text("```stet\n").list()[1..].map(rest => rest.cut_text("```").0)
  expect source.utf8_lossy().cut_text("\n\n").1 == blocks.join("\n")
}

test "the first example prints what README.md says" {
  var stdout = FakeStdout.new()
  code = with Console = edit stdout, Log = FakeLog.new() { main() }
  expect code == 0
  expect stdout.out.utf8_lossy().lines() == [
    "2 references, and the pair is partial",
    "3 references, and the pair is whole",
    "1 reference",
  ]
}
