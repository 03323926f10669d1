import system { FakeLog, FakeStdout }

test "the slow fetches are reported, and the idle worker isn't" {
  var stdout = FakeStdout.new()
  code = with Console = edit stdout, Log = FakeLog.new() { main() }
  expect code == 0
  expect stdout.out.utf8_lossy().lines() == [
    "100 tasks stuck with 5,214,400 bytes (1,004,192 live, 49,073,600 garbage)",
    "  fetch.go:18: 100 tasks, 5,214,400 bytes",
    "after an ordinary collection: 6,218,592 bytes",
    "after reclaiming: 1,004,192 bytes",
  ]
}
