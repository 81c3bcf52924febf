import system { FakeLog, FakeStdout }

test "the demo prints what its comments say" {
  var stdout = FakeStdout.new()
  code = with Console = edit stdout, Log = FakeLog.new() { main() }
  expect code == 0
  expect stdout.out.utf8_lossy().lines()
    == ["line(1), cancelled", "[8, 60], with [0, -1] left over", "9:02, 9:01"]
}
