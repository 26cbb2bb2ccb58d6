import system { FakeLog, FakeStdout }

test "the demo shows each stage" {
  var stdout = FakeStdout.new()
  code = with Console = edit stdout, Log = FakeLog.new() { main() }
  expect code == 0
  expect stdout.out.utf8_lossy().lines().filter(line => line.starts_with("  ")) == [
    `  floor is in text_1, and has {"text":"12"}`,
    `  team is in overflow.f4, and has {"text":"Sales"}`,
    `  floor is in text_1, and has {"text":"12"}`,
    `  team is in overflow.f4, and has {"text":"Sales"}`,
    `  floor is in int_1, and has {"integer":12}`,
    `  team is in overflow.f4, and has {"text":"Sales"}`,
    `  floor is in int_1, and has {"integer":12}`,
    `  team is in text_1, and has {"text":"Sales"}`,
    `  floor is in int_1, and has {"integer":12}`,
    `  badge is in overflow.f12, and has nothing`,
  ]
}
