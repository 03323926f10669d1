import system { FakeLog, FakeStdout }

test "the requests are reported, and the worker's send is to blame" {
  var stdout = FakeStdout.new()
  code = with Console = edit stdout, Log = FakeLog.new() { main() }
  expect code == 0
  expect stdout.out.utf8_lossy().lines() == [
    "1,001 tasks stuck with 2,050,144 bytes (2,056 live, 0 garbage)",
    "  cache:12: 1,000 tasks, 2,048,000 bytes",
    "  cache:20: 1 task, 2,144 bytes",
    "  cause: 1,000 tasks behind a holder stuck at cache:20",
    "stuck_holder: mend cache:20 to free 1000",
  ]
}
