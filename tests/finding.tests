import stuck { Group, Runtime, Task }
import ./helpers { stuck_tasks }

// Spawns a task with these of its parent's slots, which waits to receive from the first of them.
fn spawn_receiver(edit runtime: Runtime, parent: Task, arguments: [Int], at: Str = "here") -> Task {
  task = runtime.spawn(parent, arguments)
  expect runtime.receive(task, runtime.site(at), 0) == :blocked
  task
}

test "a task is stuck once the last live task forgets its channel" {
  var runtime = Runtime()
  main = runtime.start(slots: 1)
  runtime.new_channel(main, into: 0)
  worker = spawn_receiver(edit runtime, main, [0])
  expect stuck_tasks(edit runtime) == []

  runtime.clear(main, 0)
  expect stuck_tasks(edit runtime) == [worker]
}

test "a select is live if any one of its channels is reached" {
  var runtime = Runtime()
  main = runtime.start(slots: 3)
  for slot in 0..3 { runtime.new_channel(main, into: slot) }
  worker = runtime.spawn(main, [0, 1, 2])
  site = runtime.site("select")
  expect runtime.select(worker, site, [:receive(0, none), :send(1, none), :receive(2, none)])
    == :blocked

  kept = each(0..3)
  for slot in 0..3 {
    if slot != kept { runtime.clear(main, slot) }
  }

  expect stuck_tasks(edit runtime) == []
  runtime.clear(main, kept)
  expect stuck_tasks(edit runtime) == [worker]
}

test "a select with no cases is stuck, even if it's the only task" {
  var runtime = Runtime()
  main = runtime.start(slots: 0)
  expect runtime.select(main, runtime.site("forever"), []) == :blocked
  expect stuck_tasks(edit runtime) == [main]
}

test "a blocked task that's live keeps alive the tasks that it could wake" {
  var runtime = Runtime()
  main = runtime.start(slots: 2)
  for slot in 0..2 { runtime.new_channel(main, into: slot) }
  inner = spawn_receiver(edit runtime, main, [1])
  outer = spawn_receiver(edit runtime, main, [0, 1])
  runtime.clear(main, 1)
  expect stuck_tasks(edit runtime) == []

  runtime.clear(main, 0)
  expect stuck_tasks(edit runtime) == [inner, outer]
}

test "a channel counts as reached while it's in a buffer, and not after it's received" {
  var runtime = Runtime()
  site = runtime.site("main")
  main = runtime.start(slots: 2)
  runtime.new_channel(main, into: 0, capacity: 2)
  runtime.new_channel(main, into: 1)
  worker = spawn_receiver(edit runtime, main, [1])
  expect runtime.send(main, site, 0, from: 1) == :done(0)
  runtime.clear(main, 1)
  expect stuck_tasks(edit runtime) == []

  expect runtime.receive(main, site, 0) == :done(0)
  expect stuck_tasks(edit runtime) == [worker]
}

test "a slot that a live task waits to receive into keeps its contents alive until then" {
  var runtime = Runtime()
  (server, x, y) = (runtime.start(slots: 2), 0, 1)
  for slot in [x, y] { runtime.new_channel(server, into: slot) }
  waiter = spawn_receiver(edit runtime, server, [x], at: "x:1")
  receiver = runtime.spawn(server, [x, y])
  expect runtime.receive(receiver, runtime.site("y:1"), y, into: x) == :blocked
  runtime.clear(server, x)
  before = runtime.collect(:reclaim_stuck)
  expect before.stuck_tasks() == 0 and before.live_bytes == 6336

  expect runtime.send(server, runtime.site("server"), y) == :done(0)
  expect runtime.peek(receiver, x) == :empty
  after = runtime.collect(:keep_stuck)
  expect after.groups == [Group { site: "x:1", tasks: [waiter], bytes: 2144 }]
  expect after.stuck_bytes() == 2144 and after.live_bytes == 4192
}

test "a pending timer keeps its channel's waiters alive" {
  var runtime = Runtime()
  main = runtime.start(slots: 1)
  runtime.new_channel(main, into: 0)
  runtime.close_after(main, channel: 0, delay: 1000h)
  _ = spawn_receiver(edit runtime, main, [0])
  runtime.finish(main)
  expect stuck_tasks(edit runtime) == []
}

test "a task is a root while it's asleep, and while it waits to be resumed" {
  var runtime = Runtime()
  main = runtime.start(slots: 1)
  runtime.new_channel(main, into: 0)
  _ = spawn_receiver(edit runtime, main, [0])
  runtime.sleep(main, 1s)
  expect stuck_tasks(edit runtime) == []

  runtime.advance(1s)
  expect runtime.state(main) == :woken and stuck_tasks(edit runtime) == []
}

test "two tasks that take two locks in opposite orders are stuck once nobody else could unlock" {
  var runtime = Runtime()
  site = runtime.site("transfer")
  main = runtime.start(slots: 2)
  for slot in 0..2 { runtime.new_lock(main, into: slot) }
  pair = [runtime.spawn(main, [0, 1]), runtime.spawn(main, [1, 0])]
  for task in pair { expect runtime.lock(task, site, 0) == :done(0) }
  for task in pair { expect runtime.lock(task, site, 1) == :blocked }

  runtime.clear(main, 0)
  expect stuck_tasks(edit runtime) == []
  runtime.clear(main, 1)
  expect stuck_tasks(edit runtime) == pair
}

test "stuck tasks are grouped by where their last wait began" {
  var runtime = Runtime()
  main = runtime.start(slots: 1)
  runtime.new_channel(main, into: 0)
  mover = spawn_receiver(edit runtime, main, [0], at: "earlier")
  expect runtime.send(main, runtime.site("main"), 0) == :done(0) and runtime.resume()?.task == mover
  expect runtime.receive(mover, runtime.site("a"), 0) == :blocked
  other = spawn_receiver(edit runtime, main, [0], at: "b")
  last = spawn_receiver(edit runtime, main, [0], at: "a")
  runtime.finish(main)

  report = runtime.collect(:keep_stuck)
  expect report.groups.map(group => (group.site, group.tasks))
    == [("a", [mover, last]), ("b", [other])]
  expect report.stuck_tasks() == 3
}
