import stuck { Cause, Policy, Runtime, Slot, Task }
import ./helpers { LockKind, acquire, add_waiter, new_lock, start_server, wait_for }

fn printed(edit runtime: Runtime, policy: Policy = :keep_stuck) -> List<Text> {
  "{runtime.collect(policy)}".lines().map(line => copy line)
}

// A worker sticks while it holds the server's lock, and 1,000 requests queue behind it.
fn pile_up(edit runtime: Runtime, kind: LockKind) -> Task {
  server = runtime.start(slots: 2)
  new_lock(edit runtime, server, 0, kind)
  runtime.new_channel(server, into: 1)
  worker = runtime.spawn(server, [0, 1])
  acquire(edit runtime, worker, 0, "cache:10")
  expect runtime.send(worker, runtime.site("cache:20"), 1) == :blocked
  for _ in 0..1000 {
    request = runtime.spawn(server, [0], extra_slots: 1)
    runtime.new_object(request, into: 1, bytes: 10_000)
    wait_for(edit runtime, request, 0, "cache:12")
  }

  for _ in 0..5 {
    expect printed(edit runtime) == ["0 tasks stuck with 0 bytes (12,052,200 live, 0 garbage)"]
  }

  runtime.clear(server, 1)
  server
}

test "requests pile up behind a stuck holder, whose lock is abandoned once it's reclaimed" {
  var runtime = Runtime()
  server = pile_up(edit runtime, :owned)
  for policy in [Policy.keep_stuck, :reclaim_stuck] {
    expect printed(edit runtime, policy) == [
      "1,001 tasks stuck with 12,050,144 bytes (2,056 live, 0 garbage)",
      "  cache:12: 1,000 tasks, 12,048,000 bytes",
      "  cache:20: 1 task, 2,144 bytes",
      "  cause: 1,000 tasks behind a holder stuck at cache:20",
    ]
  }

  late = runtime.spawn(server, [0])
  expect runtime.unlock(late, 0) fails :not_holder
  wait_for(edit runtime, late, 0, "cache:12")
  expect printed(edit runtime) == [
    "1 task stuck with 2,048 bytes (2,056 live, 0 garbage)",
    "  cache:12: 1 task, 2,048 bytes",
    "  cause: 1 task behind an abandoned lock taken at cache:10",
  ]
}

test "with a plain lock, only the holder is stuck, and there's no cause" {
  var runtime = Runtime()
  _ = pile_up(edit runtime, :plain)
  expect printed(edit runtime) == [
    "1 task stuck with 2,144 bytes (12,050,056 live, 0 garbage)",
    "  cache:20: 1 task, 2,144 bytes",
  ]
}

test "a deadlock on live locks names where its circle waits, and counts those behind it" {
  var runtime = Runtime()
  server = start_server(edit runtime, locks: 2)
  [a, b, c] = List.filled_by(3, _ => runtime.spawn(server, [0, 1])) else panic("there are three")
  acquire(edit runtime, a, 0, "a:1")
  acquire(edit runtime, b, 1, "b:1")
  wait_for(edit runtime, a, 1, "a:2")
  wait_for(edit runtime, b, 0, "b:2")
  wait_for(edit runtime, c, 0, "c:1")
  expect printed(edit runtime, each(Policy.all)) == [
    "3 tasks stuck with 6,144 bytes (2,064 live, 0 garbage)",
    "  a:2: 1 task, 2,048 bytes",
    "  b:2: 1 task, 2,048 bytes",
    "  c:1: 1 task, 2,048 bytes",
    "  cause: 3 tasks in or behind a deadlock at a:2, b:2",
  ]
}

test "a lock that's handed over was taken where its new holder waited" {
  var runtime = Runtime()
  server = start_server(edit runtime, locks: 1)
  (b, c) = (runtime.spawn(server, [0]), runtime.spawn(server, [0]))
  expect runtime.unlock(server, 0) fails :not_locked
  acquire(edit runtime, server, 0, "a:1")
  wait_for(edit runtime, b, 0, "b:1")
  wait_for(edit runtime, c, 0, "c:1")
  runtime.unlock(server, 0)
  expect runtime.unlock(server, 0) fails :not_holder
  expect runtime.collect(:keep_stuck).stuck_tasks() == 0

  expect runtime.resume()?.task == b
  runtime.finish(b)
  report = runtime.collect(:keep_stuck)
  expect report.stuck_tasks() == 1 and report.live_bytes == 2056 and report.garbage_bytes == 2048
  expect report.causes == [Cause { kind: :abandoned_lock, sites: ["b:1"], tasks: [c] }]
}

test "a live holder can abandon a lock, and one task can be a deadlock" {
  var runtime = Runtime()
  server = start_server(edit runtime, locks: 1)
  acquire(edit runtime, server, 0, "s:1")
  w = runtime.spawn(server, [0])
  runtime.clear(server, 0)
  wait_for(edit runtime, w, 0, "w:1")
  expect printed(edit runtime) == [
    "1 task stuck with 2,056 bytes (2,048 live, 0 garbage)",
    "  w:1: 1 task, 2,056 bytes",
    "  cause: 1 task behind an abandoned lock taken at s:1",
  ]

  runtime.new_owned_lock(server, into: 0)
  r = runtime.spawn(server, [0])
  acquire(edit runtime, r, 0, "r:1")
  wait_for(edit runtime, r, 0, "r:2")
  expect printed(edit runtime) == [
    "2 tasks stuck with 4,104 bytes (2,056 live, 0 garbage)",
    "  w:1: 1 task, 2,056 bytes",
    "  r:2: 1 task, 2,048 bytes",
    "  cause: 1 task in or behind a deadlock at r:2",
    "  cause: 1 task behind an abandoned lock taken at s:1",
  ]
}

test "a task that's stuck on a channel has no cause, even if a lock is to blame" {
  var runtime = Runtime()
  server = start_server(edit runtime, locks: 1)
  holder = runtime.spawn(server, [0])
  acquire(edit runtime, holder, 0, "h:1")
  runtime.finish(holder)
  x = runtime.spawn(server, [0], extra_slots: 1)
  runtime.new_channel(x, into: 1)
  expect runtime.receive(runtime.spawn(x, [1]), runtime.site("y:1"), 0) == :blocked
  wait_for(edit runtime, x, 0, "x:1")

  report = runtime.collect(:keep_stuck)
  expect report.causes == [Cause { kind: :abandoned_lock, sites: ["h:1"], tasks: [x] }]
  expect "{report}".lines() == [
    "2 tasks stuck with 4,192 bytes (2,056 live, 2,048 garbage)",
    "  y:1: 1 task, 2,048 bytes",
    "  x:1: 1 task, 2,048 bytes",
    "  shared between sites: 96 bytes",
    "  cause: 1 task behind an abandoned lock taken at h:1",
  ]
}

// The first lock is freed by the first collection, since only the kept task refers to it.
test "a kept task's cause changes when its lock's holder gets stuck" {
  var runtime = Runtime()
  server = start_server(edit runtime, locks: 2)
  kept = runtime.spawn(server, [0, 1])
  acquire(edit runtime, server, 0, "s:1")
  acquire(edit runtime, kept, 1, "k:1")
  wait_for(edit runtime, kept, 0, "k:2")
  runtime.clear(server, 0)
  expect printed(edit runtime).last() == "  cause: 1 task behind an abandoned lock taken at s:1"

  if each(true, false) {
    wait_for(edit runtime, server, 1, "s:2")
    expect printed(edit runtime).last() == "  cause: 2 tasks in or behind a deadlock at k:2, s:2"
  } else {
    expect runtime.select(server, runtime.site("s:2"), []) == :blocked
    expect printed(edit runtime).last() == "  cause: 1 task behind a holder stuck at s:2"
  }
}

// Makes a circle of tasks that wait at these sites, each for the lock of the next.
fn deadlock(edit runtime: Runtime, sites: [Str]) {
  server = start_server(edit runtime, locks: sites.size)
  tasks = List.filled_by(sites.size, at => runtime.spawn(server, [at, (at + 1) % sites.size]))
  for task in tasks { acquire(edit runtime, task, 0, "taking") }
  for at, task in tasks { wait_for(edit runtime, task, 1, sites[at]) }
}

test "deadlocks at the same sites are one, and ties go by the order that sites were named" {
  var runtime = Runtime()
  for name in ["z", "y", "x"] { _ = runtime.site(name) }
  deadlock(edit runtime, ["y", "y", "y"])
  deadlock(edit runtime, ["x", "z", "x"])
  deadlock(edit runtime, ["x", "y", "z"])
  deadlock(edit runtime, ["y", "z", "z"])
  deadlock(edit runtime, ["x", "y"])
  deadlock(edit runtime, ["y", "x"])
  expect runtime.collect(:keep_stuck).causes.map(cause => (cause.tasks.size, cause.sites.join(" ")))
    == [(4, "y x"), (3, "z y"), (3, "z y x"), (3, "z x"), (3, "y")]
}

// Spawns a task with just the lock in this slot of the server, and has it take that.
fn add_holder(edit runtime: Runtime, server: Task, lock: Slot, at: Str) -> Task {
  task = runtime.spawn(server, [lock])
  acquire(edit runtime, task, 0, at)
  task
}

test "a live holder that has lost its lock keeps the queue live until it finishes" {
  var runtime = Runtime()
  server = start_server(edit runtime)
  holder = add_holder(edit runtime, server, 0, "h:1")
  runtime.clear(holder, 0)
  add_waiter(edit runtime, server, 0, "w:1")
  expect printed(edit runtime, :reclaim_stuck)
    == ["0 tasks stuck with 0 bytes (6,152 live, 0 garbage)"]

  runtime.finish(holder)
  expect printed(edit runtime) == [
    "1 task stuck with 2,048 bytes (2,056 live, 2,048 garbage)",
    "  w:1: 1 task, 2,048 bytes",
    "  cause: 1 task behind an abandoned lock taken at h:1",
  ]
}

test "causes are listed by their tasks, and ties by their kinds" {
  var runtime = Runtime()
  (server, a, b, c) = (start_server(edit runtime, locks: 3), 0, 1, 2)
  quitter = add_holder(edit runtime, server, a, "a:1")
  runtime.finish(quitter)
  add_waiter(edit runtime, server, a, "a:2")
  stuck_holder = add_holder(edit runtime, server, b, "b:1")
  expect runtime.select(stuck_holder, runtime.site("b:2"), []) == :blocked
  add_waiter(edit runtime, server, b, "b:3")
  repeater = add_holder(edit runtime, server, c, "c:1")
  wait_for(edit runtime, repeater, 0, "c:2")
  expect printed(edit runtime) == [
    "4 tasks stuck with 8,192 bytes (2,072 live, 2,048 garbage)",
    "  a:2: 1 task, 2,048 bytes",
    "  b:2: 1 task, 2,048 bytes",
    "  b:3: 1 task, 2,048 bytes",
    "  c:2: 1 task, 2,048 bytes",
    "  cause: 1 task in or behind a deadlock at c:2",
    "  cause: 1 task behind a holder stuck at b:2",
    "  cause: 1 task behind an abandoned lock taken at a:1",
  ]

  add_waiter(edit runtime, server, a, "a:2")
  expect runtime.collect(:keep_stuck).causes.map(cause => "{cause}") == [
    "2 tasks behind an abandoned lock taken at a:1",
    "1 task in or behind a deadlock at c:2",
    "1 task behind a holder stuck at b:2",
  ]
}

test "holders that are stuck at one site are one cause, and leave two once they're reclaimed" {
  var runtime = Runtime()
  (server, a, b) = (start_server(edit runtime, locks: 2), 0, 1)
  holders = [add_holder(edit runtime, server, a, "h:1"), add_holder(edit runtime, server, b, "h:2")]
  for holder in holders {
    expect runtime.select(holder, runtime.site("h:9"), []) == :blocked
  }

  for lock in [a, b] { add_waiter(edit runtime, server, lock, "w:1") }
  report = runtime.collect(:reclaim_stuck)
  expect report.stuck_tasks() == 4 and report.live_bytes == 2064
  expect report.causes.map(cause => "{cause}") == ["2 tasks behind a holder stuck at h:9"]

  for lock in [b, a] { add_waiter(edit runtime, server, lock, "w:1") }
  expect runtime.collect(:keep_stuck).causes.map(cause => "{cause}") == [
    "1 task behind an abandoned lock taken at h:1",
    "1 task behind an abandoned lock taken at h:2",
  ]
  for lock in [a, b] { expect runtime.queue_length(server, lock) == 2 }
}
