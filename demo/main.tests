import system { FakeLog, FakeStdout }

test "the demo finds the far wall, the pillar and the way through the door" {
  set_time_limit(120s)
  var stdout = FakeStdout.new()
  code = with Console = edit stdout, Log = FakeLog.new() { main() }
  expect code == 0

  text = stdout.out.utf8_lossy()
  lines = text.lines()
  expect lines[1] == "The far wall is 12975 mm from the eye."
  expect lines[2] == "The line to a lamp over the sarcophagus is open."
  expect lines[3] == "The line to a lamp behind a pillar is blocked after 3120 mm."
  expect lines[4] == "With 25 mm cells, a box in the doorway is clear."
  expect lines[5].starts_with("With 200 mm cells, a box in the doorway is blocked")
  expect lines.last() == "#".repeat(71)
}
