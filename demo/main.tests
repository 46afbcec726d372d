import system { FakeLog, FakeStdout }

test "the demo finds a best time, which only the drift causes" {
  var stdout = FakeStdout.new()
  code = with Console = edit stdout, Log = FakeLog.new() { main() }
  printed = stdout.out.utf8_lossy()
  expect code == 0
  expect printed.contains("The best averaging time is 10.24 s.")
  expect printed.contains("longer averages aren't clearly worse so far")
}
