// Collects large heaps of awkward shapes, checks each report and prints how long it took. A
// collector that went over the blocked tasks repeatedly, or traced each group by itself, would need
// hours for these. The argument is how many tasks or objects each heap has.
import random
import stuck { Case, CauseKind, Policy, Report, Runtime }

fn check(holds: Bool, what: Str) {
  if not holds { panic("wrong: {what}") }
}

fn timed_collect(edit runtime: Runtime, policy: Policy, title: Str) -> Report {
  start = Clock.monotonic()
  report = runtime.collect(policy)
  Console.print("{title}: {(Clock.monotonic() - start).ms()} ms")
  report
}

// Each task has a channel and an object of its own, and every other one is forgotten.
fn leaking_server(count: Size) {
  var runtime = Runtime()
  site = runtime.site("fetch")
  main = runtime.start(slots: 3, bytes: 0)
  runtime.new_object(main, into: 2, bytes: 0, fields: count)
  for index in 0..count {
    runtime.new_channel(main, into: 0, bytes: 1)
    runtime.new_object(main, into: 1, bytes: 10)
    _ = runtime.send(runtime.spawn(main, [0, 1], bytes: 100), site, 0, from: 1)
    if index % 2 == 1 { runtime.store(main, object: 2, field: index, from: 0) }
  }

  for slot in 0..2 { runtime.clear(main, slot) }
  report = timed_collect(edit runtime, :reclaim_stuck, "half of the tasks stuck")
  check(report.stuck_tasks() == count.ceil_div(2), "the forgotten tasks are reported")
  check(report.stuck_bytes() == 111 * count.ceil_div(2), "their bytes are counted")
  check(runtime.bytes() == 111 * (count / 2), "their bytes are freed")
}

// Only the task that started after it can wake each task.
fn chain(count: Size) {
  var runtime = Runtime()
  site = runtime.site("link")
  main = runtime.start(slots: 2)
  for _ in 0..count {
    runtime.assign(main, into: 1, from: 0)
    runtime.new_channel(main, into: 0)
    _ = runtime.receive(runtime.spawn(main, [0, 1]), site, 0)
  }

  live = timed_collect(edit runtime, :reclaim_stuck, "a chain of tasks, all live")
  check(live.stuck_tasks() == 0, "a live chain isn't reported")
  runtime.finish(main)
  cut = timed_collect(edit runtime, :reclaim_stuck, "a chain of tasks, all stuck")
  check(cut.stuck_tasks() == count and runtime.bytes() == 0, "a cut chain is reclaimed")
}

// Each task is stuck at a site of its own, and holds one more link of the same list.
fn shared_list(count: Size) {
  var runtime = Runtime()
  main = runtime.start(slots: 2)
  for index in 0..count {
    runtime.assign(main, into: 1, from: 0)
    runtime.new_object(main, into: 0, bytes: 1, fields: 1)
    runtime.store(main, object: 0, field: 0, from: 1)
    _ = runtime.select(runtime.spawn(main, [0], bytes: u32(index)), runtime.site("{index}"), [])
  }

  runtime.finish(main)
  report = timed_collect(edit runtime, :keep_stuck, "a site for each task, sharing a list")
  check(report.groups.size == count and report.shared_bytes == count - 1, "links count once")
  check(report.groups[0].site == "{count - 1}", "the largest group is first")
}

// One task waits on every channel, and many wait on the last, which is the only one that main
// keeps.
fn wide_select(count: Size) {
  var runtime = Runtime()
  site = runtime.site("select")
  main = runtime.start(slots: count)
  slots = List.filled_by(count, slot => slot)
  for slot in slots { runtime.new_channel(main, into: slot) }
  _ = runtime.select(runtime.spawn(main, slots), site, slots.map(slot => Case.receive(slot, none)))
  for _ in slots {
    _ = runtime.receive(runtime.spawn(main, [count - 1]), site, 0)
  }

  for slot in slots[..count - 1] { runtime.clear(main, slot) }

  report = timed_collect(edit runtime, :reclaim_stuck, "a wide select and a long queue")
  check(report.stuck_tasks() == 0, "one reached channel is enough")
  runtime.close(main, count - 1)
  check(runtime.resume()?.outcome == :closed(count - 1), "the select still wakes")
}

// Each request's reply channel is in an outbox that has a deadline, and that the server has
// dropped. The deadlines run from half of `longest` up to all of it, in no order.
fn dropped_connections(count: Size, longest: Duration) {
  var runtime = Runtime(), rng = random.new(1)
  site = runtime.site("rpc:11")
  server = runtime.start(slots: 1)
  for index in 0..count {
    runtime.new_channel(server, into: 0, capacity: 16)
    extra = if index == 0 { 0us } else { rng.below(longest.micros() / 2) * 1us }
    runtime.close_after(server, 0, longest / 2 + extra)
    request = runtime.spawn(server, [0], extra_slots: 2)
    runtime.new_channel(request, into: 1)
    runtime.new_object(request, into: 2, bytes: 50_000)
    _ = runtime.send(request, site, 0, from: 1)
    _ = runtime.receive(request, site, 1)
  }

  runtime.clear(server, 0)
  report = timed_collect(edit runtime, :reclaim_stuck, "dropped outboxes, due within {longest}")
  check(report.stuck_tasks() == count, "every request is stuck")
  check(report.stuck_bytes() == 52_240 * count and runtime.bytes() == 2048, "its bytes are freed")
  check(runtime.until_next_timer() == longest / 2, "the timers are still pending")
  runtime.advance(longest)
  check(runtime.resume() is none and runtime.until_next_timer() is none, "they wake nobody")
}

fn has_one_cause(report: Report, kind: CauseKind, tasks: Int) -> Bool {
  report.causes is [cause] and cause.kind == kind and cause.tasks.size == tasks
}

// Each task takes a lock of its own, and waits for that of the one before. Main has the last.
fn chain_of_holders(count: Size) {
  var runtime = Runtime()
  site = runtime.site("t:2")
  main = runtime.start(slots: 2)
  runtime.new_owned_lock(main, into: 0)
  first = runtime.spawn(main, [0])
  _ = runtime.lock(first, site, 0)
  runtime.sleep(first, 1s)
  for _ in 0..count {
    runtime.assign(main, into: 1, from: 0)
    runtime.new_owned_lock(main, into: 0)
    task = runtime.spawn(main, [0, 1])
    for slot in 0..2 { _ = runtime.lock(task, site, slot) }
  }

  runtime.clear(main, 1)
  live = timed_collect(edit runtime, :keep_stuck, "a chain of holders, all live")
  check(live.stuck_tasks() == 0 and live.causes.is_empty(), "a live chain isn't reported")

  runtime.advance(1s)
  check(runtime.resume()?.task == first, "the first task wakes")
  _ = runtime.select(first, runtime.site("end:1"), [])
  for (policy, title) in [
    (Policy.keep_stuck, "all stuck"),
    (:reclaim_stuck, "kept and reclaimed"),
  ] {
    report = timed_collect(edit runtime, policy, "a chain of holders, {title}")
    check(report.stuck_tasks() == count + 1, "the whole chain is stuck")
    check(has_one_cause(report, :stuck_holder, count), "the first task is the cause")
    check(report.causes[0].sites == ["end:1"], "the cause names where it waits")
  }
}

// Main has every lock, so marking comes to each before it knows that its holder is live. The chain
// runs through the slots in a random order, and is then closed into a circle with a site for each.
fn circle_of_holders(count: Size) {
  var runtime = Runtime(), rng = random.new(1), slots = List.filled_by(count, slot => slot)
  rng.shuffle(edit slots)
  main = runtime.start(slots: count)
  for slot in 0..count { runtime.new_owned_lock(main, into: slot) }
  sites = List.filled_by(count, index => runtime.site("{index}"))
  tasks = List.filled_by(count, at => runtime.spawn(main, [slots[at], slots[(at + 1) % count]]))
  for task in tasks { _ = runtime.lock(task, sites[0], 0) }
  for at in 1..count { _ = runtime.lock(tasks[at], sites[slots[at]], 1) }
  live = timed_collect(edit runtime, :keep_stuck, "a shuffled chain of holders, all live")
  check(live.stuck_tasks() == 0, "one running holder keeps them all live")

  _ = runtime.lock(tasks[0], sites[slots[0]], 1)
  report = timed_collect(edit runtime, :reclaim_stuck, "a circle of holders, with a site for each")
  check(has_one_cause(report, :deadlock, count), "the circle is one deadlock")
  check(report.causes[0].sites == List.filled_by(count, index => "{index}"), "sites are in order")
}

// Each task waits for itself, at a site of its own.
fn many_deadlocks(count: Size) {
  var runtime = Runtime()
  sites = List.filled_by(count, index => runtime.site("{index}"))
  for _, site in reverse sites {
    task = runtime.start(slots: 1)
    runtime.new_owned_lock(task, into: 0)
    for _ in 0..2 { _ = runtime.lock(task, site, 0) }
  }

  report = timed_collect(edit runtime, :reclaim_stuck, "a deadlock for each task")
  check(report.causes.size == count, "each is a cause")
  for index, cause in report.causes { check(cause.sites == ["{index}"], "ties go by site") }
}

// Each object refers to two others, anywhere in the heap.
fn random_graph(count: Size) {
  var runtime = Runtime(), rng = random.new(1)
  main = runtime.start(slots: count, bytes: 0)
  for slot in 0..count { runtime.new_object(main, into: slot, bytes: 1, fields: 2) }
  for object in 0..count {
    for field in 0..2 { runtime.store(main, object, field, from: rng.below(count)) }
  }

  _ = runtime.spawn(main, [0], bytes: 0)
  runtime.finish(main)
  first = timed_collect(edit runtime, :keep_stuck, "a random graph of objects")
  second = runtime.collect(:keep_stuck)
  check(second.live_bytes == first.live_bytes and second.garbage_bytes == 0, "moving keeps links")
}

// Not a collection: each message blocks a task, wakes it and resumes it.
fn messages(count: Size) {
  var runtime = Runtime()
  site = runtime.site("pipe")
  main = runtime.start(slots: 2)
  runtime.new_channel(main, into: 0)
  worker = runtime.spawn(main, [0, 1])

  start = Clock.monotonic()
  for _ in 0..count {
    _ = runtime.receive(worker, site, 0, into: 1)
    _ = runtime.send(main, site, 0, from: 1)
    check(runtime.resume()?.task == worker, "the receiver wakes")
  }

  Console.print("messages between two tasks: {(Clock.monotonic() - start).ms()} ms")
}

// Not a collection either: each task asks how long a lock's queue is, and then joins it. Walking
// the queue to answer would take many minutes.
fn long_queue(count: Size, is_owned: Bool) {
  var runtime = Runtime()
  site = runtime.site("cache")
  main = runtime.start(slots: 1)
  if is_owned { runtime.new_owned_lock(main, into: 0) } else { runtime.new_lock(main, into: 0) }
  _ = runtime.lock(main, site, 0)

  start = Clock.monotonic()
  for ahead in 0..count {
    task = runtime.spawn(main, [0])
    check(runtime.queue_length(task, 0) == ahead, "each task is told how many are ahead of it")
    _ = runtime.lock(task, site, 0)
  }

  check(runtime.queue_length(main, 0) == count, "every task is counted")
  elapsed = Clock.monotonic() - start
  kind = if is_owned { "an owned" } else { "a plain" }
  Console.print("asking and then waiting for {kind} lock: {elapsed.ms()} ms")
  check(elapsed < 1s + count * 4us, "asking doesn't slow down as the queue grows")

  // Once main has finished, those that wait for an owned lock are stuck.
  observer = runtime.spawn(main, [0])
  runtime.finish(main)
  stuck_tasks = runtime.collect(:reclaim_stuck).stuck_tasks()
  check(stuck_tasks == if is_owned { count } else { 0 }, "an abandoned queue is reclaimed")
  check(runtime.queue_length(observer, 0) == count, "a collection doesn't change the length")
}

fn main() -> u8 {
  count = if Env.args() is [argument] { argument.to_int() else 0 } else { 1_000_000 }
  if not 2 <= count < 1 << 30 {
    Log.line("usage: scale [COUNT], where COUNT is at least 2")
    return 2
  }

  leaking_server(count)
  chain(count)
  shared_list(count)
  wide_select(count)
  for longest in [1m, 2h] { dropped_connections(count, longest) }
  chain_of_holders(count)
  circle_of_holders(count)
  many_deadlocks(count)
  random_graph(count)
  messages(count)
  for is_owned in [false, true] { long_queue(count, is_owned) }
  0
}
