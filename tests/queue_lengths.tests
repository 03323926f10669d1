import stuck { Policy, Runtime, Slot, Task }
import ./helpers { LockKind, add_waiter, new_lock }

test "a queue grows as tasks block, and shrinks as soon as the lock is handed over" {
  var runtime = Runtime()
  server = runtime.start(slots: 1)
  new_lock(edit runtime, server, 0, each(LockKind.all))
  expect runtime.queue_length(server, 0) == 0
  expect runtime.lock(server, runtime.site("take"), 0) == :done(0)
  expect runtime.queue_length(server, 0) == 0

  var waiters = List<Task>()
  for length in 1..=3 {
    waiters.push(add_waiter(edit runtime, server, 0))
    expect runtime.queue_length(server, 0) == length
  }

  runtime.unlock(server, 0)
  expect runtime.queue_length(server, 0) == 2
  for index, length in [1, 0, 0] {
    expect runtime.resume()?.task == waiters[index]
    runtime.unlock(waiters[index], 0)
    expect runtime.queue_length(server, 0) == length
  }
}

// A load from an object with many fields is finished late.
test "the length belongs to the lock, however a task came by it" {
  var runtime = Runtime()
  (server, kind) = (runtime.start(slots: 3), each(LockKind.all))
  (x, y, object) = (0, 1, 2)
  for lock in [x, y] {
    new_lock(edit runtime, server, lock, kind)
    expect runtime.lock(server, runtime.site("take"), lock) == :done(0)
  }

  for lock in [x, x, y] { add_waiter(edit runtime, server, lock) }
  runtime.new_object(server, into: object, bytes: 8, fields: each(1, 1000))
  runtime.store(server, object, field: 0, from: x)
  reader = runtime.spawn(server, [object], extra_slots: 1)
  runtime.load(reader, object: 0, field: 0, into: 1)
  expect runtime.queue_length(reader, 1) == 2
  expect runtime.queue_length(server, x) == 2 and runtime.queue_length(server, y) == 1
}

fn refusal_of(runtime: Runtime, task: Task, slot: Slot) -> Text? {
  _ = runtime.queue_length(task, slot) catch refusal { return "{refusal}" }
  none
}

test "only a running task may ask, and only of a slot that refers to a lock" {
  var runtime = Runtime()
  server = runtime.start(slots: 3)
  new_lock(edit runtime, server, 0, each(LockKind.all))
  runtime.new_channel(server, into: 1)
  expect refusal_of(runtime, server, 1) == "slot 1 doesn't refer to a lock"
  expect refusal_of(runtime, server, 2) == "slot 2 doesn't refer to a lock"
  expect refusal_of(runtime, server, 3) == "the task has no slot 3"

  expect runtime.lock(server, runtime.site("take"), 0) == :done(0)
  waiter = add_waiter(edit runtime, server, 0)
  expect refusal_of(runtime, waiter, 0) == "the task isn't running: it's blocked"
}

test "a task that waits for a lock that it has is counted" {
  var runtime = Runtime()
  (server, site) = (runtime.start(slots: 1), runtime.site("take"))
  runtime.new_lock(server, into: 0)
  task = runtime.spawn(server, [0])
  expect runtime.lock(task, site, 0) == :done(0) and runtime.lock(task, site, 0) == :blocked
  expect runtime.queue_length(server, 0) == 1
  runtime.unlock(server, 0)
  expect runtime.queue_length(server, 0) == 0
}

test "a server can turn away each request that would be the 101st in line" {
  var runtime = Runtime()
  (server, site) = (runtime.start(slots: 1), runtime.site("take"))
  runtime.new_owned_lock(server, into: 0)
  worker = runtime.spawn(server, [0])
  expect runtime.lock(worker, site, 0) == :done(0)
  runtime.sleep(worker, 1s)

  requests = List.filled_by(1000, _ => runtime.spawn(server, [0]))
  for request in requests {
    if runtime.queue_length(request, 0) < 100 {
      _ = runtime.lock(request, site, 0)
    } else {
      runtime.finish(request)
    }
  }

  expect requests.count(request => runtime.state(request) == :blocked) == 100
  expect requests.count(request => runtime.state(request) == :gone) == 900
  expect runtime.queue_length(server, 0) == 100

  runtime.advance(1s)
  expect runtime.resume()?.task == worker
  runtime.unlock(worker, 0)
  expect runtime.queue_length(server, 0) == 99
}

// The first lock is garbage, so that the second moves. One of 2^21 bytes is laid out differently.
test "tasks that are stuck on an owned lock still count, whether they're kept or reclaimed" {
  var runtime = Runtime()
  (server, site) = (runtime.start(slots: 1), runtime.site("take"))
  for bytes in [8, each(u32(8), 1 << 21)] { runtime.new_owned_lock(server, into: 0, bytes) }
  holder = runtime.spawn(server, [0])
  expect runtime.lock(holder, site, 0) == :done(0)
  if each(true, false) { runtime.finish(holder) } else { _ = runtime.select(holder, site, []) }

  var length = 0
  for newcomers in [each(1, 3), 0, 1, 2] {
    for _ in 0..newcomers {
      add_waiter(edit runtime, server, 0)
      length += 1
      expect runtime.queue_length(server, 0) == length
    }

    expect runtime.collect(each(Policy.all)).stuck_tasks() >= newcomers
    expect runtime.queue_length(server, 0) == length
  }
}
