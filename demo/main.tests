import system { FakeLog, FakeStdout }

test "the new setting reaches the far corner, and the sensor that was reset" {
  var stdout = FakeStdout.new()
  code = with Console = edit stdout, Log = FakeLog.new() { main() }
  expect code == 0
  printed = stdout.out.utf8_lossy()
  expect printed.contains("The far corner has version 2: every 5 minutes\n")
  expect printed.contains("reset to its factory settings, and all agree after ")
}
