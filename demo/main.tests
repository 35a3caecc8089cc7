import system { FakeLog, FakeStdout }

test "the lamp reaches 500 lux of white, and runs out of red before 950" {
  var stdout = FakeStdout.new()
  code = with Console = edit stdout, Log = FakeLog.new() { main() }
  printed = stdout.out.utf8_lossy()
  expect code == 0 and printed.count("Calibrated:") == 1
  expect printed.ends_with(
    "these targets conflict: x, y, lux; red is at its high limit, and needs more room\n"
  )
}
