import system { FakeLog, FakeStdout }

test "the demo prints what its comments say" {
  var stdout = FakeStdout.new()
  code = with Console = edit stdout, Log = FakeLog.new() { main() }
  expect code == 0
  expect stdout.out.utf8_lossy().lines() == ["[700, 4100]", "[25]"]
}
