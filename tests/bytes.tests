import stuck { Report, Runtime, Task }

// Spawns a task of one byte that holds these slots, and waits forever.
fn strand(edit runtime: Runtime, parent: Task, holding: [Int], at: Str) {
  task = runtime.spawn(parent, holding, bytes: 1)
  expect runtime.select(task, runtime.site(at), []) == :blocked
}

fn bytes_by_site(report: Report) -> List<(Text, Int)> {
  report.groups.map(group => (group.site, group.bytes))
}

test "what two tasks of one group share is counted once, for that group" {
  var runtime = Runtime()
  main = runtime.start(slots: 1)
  runtime.new_object(main, into: 0, bytes: 1000)
  for _ in 0..2 { strand(edit runtime, main, [0], at: "a") }
  runtime.finish(main)

  report = runtime.collect(:keep_stuck)
  expect bytes_by_site(report) == [("a", 1002)] and report.shared_bytes == 0
}

test "what live code can reach isn't blamed on a stuck task" {
  var runtime = Runtime()
  main = runtime.start(slots: 1, bytes: 10)
  runtime.new_object(main, into: 0, bytes: 1000)
  for site in ["a", "b"] { strand(edit runtime, main, [0], at: site) }

  report = runtime.collect(:keep_stuck)
  expect report.stuck_bytes() == 2 and report.live_bytes == 1010
}

test "what several groups share is counted once, along with all that it leads to" {
  var runtime = Runtime()
  main = runtime.start(slots: 3, bytes: 20_000)

  // A chain of 10, 100 and 1000 bytes, whose last two form a cycle.
  for slot, bytes in [u32(10), 100, 1000] { runtime.new_object(main, into: slot, bytes, fields: 1) }
  for (object, from) in [(0, 1), (1, 2), (2, 1)] { runtime.store(main, object, field: 0, from) }

  // Which group is traced first makes no difference.
  _ = runtime.site(each("head", "middle", "tail"))
  for slot, site in ["head", "middle", "tail"] { strand(edit runtime, main, [slot], at: site) }
  runtime.finish(main)

  report = runtime.collect(:keep_stuck)
  expect bytes_by_site(report)[0] == ("head", 11)
  expect report.shared_bytes == 1100 and report.stuck_bytes() == 1113
  expect report.garbage_bytes == 20_000 and report.live_bytes == 0
}

test "tasks that wait on one channel from two sites share the channel, and not each other" {
  var runtime = Runtime()
  main = runtime.start(slots: 1, bytes: 0)
  runtime.new_channel(main, into: 0, bytes: 96)
  for (site, bytes) in [("small", u32(1000)), ("large", 2000)] {
    worker = runtime.spawn(main, [0], bytes: bytes)
    expect runtime.receive(worker, runtime.site(site), 0) == :blocked
  }

  runtime.finish(main)
  expect "{runtime.collect(:keep_stuck)}" == """
    2 tasks stuck with 3,096 bytes (0 live, 0 garbage)
      large: 1 task, 2,000 bytes
      small: 1 task, 1,000 bytes
      shared between sites: 96 bytes
    """
}
