import system { FakeLog, FakeStdout }

test "the demo prints its three baskets" {
  var stdout = FakeStdout.new()
  code = with Console = edit stdout, Log = FakeLog.new() { main() }
  expect code == 0
  expect stdout.out.utf8_lossy().lines() == [
    "basket 0",
    "  1 of product 12 at 95",
    "  1 of product 40 at 199",
    "  3 of product 40 at 250",
    "basket 1",
    "basket 2",
    "  1 of product 40 at 250",
  ]
}
