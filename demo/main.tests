import system { FakeLog, FakeStdout }

test "the meter's log gets through the summer" {
  var stdout = FakeStdout.new()
  code = with Console = edit stdout, Log = FakeLog.new() { main() }
  expect code == 0
  expect stdout.out.utf8_lossy().lines().has("The log is intact.")
}
