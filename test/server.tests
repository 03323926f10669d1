import system { FakeLog }

test "a small run with churn gives the totals that it did before the package was tuned" {
  totals = with Log = FakeLog.new() { run(1000, has_churn: true) }
  expect totals == Totals {
    answered: 22470,
    timed_out: 2496,
    wakeups: 4733636401947089735,
    stuck_tasks: 12192,
    stuck_bytes: 630833216,
    live_bytes: 565498880,
    garbage_bytes: 1225182336,
  }
}
