// The work that marking saves: the settled heap, and timers' channels. These look inside the
// runtime, to be sure that the shortcut was really taken.

// Main's first slot holds a table of 10 bytes. That holds an entry of 100, the channel of an idle
// worker that has 1,000 of its own, a channel with 10,000 in its buffer, and a lock that's taken.
fn settled_runtime() -> (Runtime, Task) {
  var runtime = Runtime()
  site = runtime.site("here")
  main = runtime.start(slots: 3, bytes: 0)
  runtime.new_object(main, into: 0, bytes: 10, fields: 5)
  runtime.new_object(main, into: 1, bytes: 100)
  runtime.store(main, object: 0, field: 0, from: 1)

  runtime.new_channel(main, into: 1, bytes: 0)
  runtime.store(main, object: 0, field: 1, from: 1)
  runtime.new_object(main, into: 2, bytes: 1000)
  expect runtime.receive(runtime.spawn(main, [1, 2], bytes: 0), site, 0) == :blocked

  runtime.new_channel(main, into: 1, capacity: 2, bytes: 0)
  runtime.store(main, object: 0, field: 2, from: 1)
  runtime.new_object(main, into: 2, bytes: 10_000)
  expect runtime.send(main, site, 1, from: 2) == :done(0)

  runtime.new_lock(main, into: 1, bytes: 0)
  runtime.store(main, object: 0, field: 3, from: 1)
  expect runtime.lock(main, site, 1) == :done(0)

  for slot in 1..3 { runtime.clear(main, slot) }
  for _ in 0..3 { expect runtime.collect(:keep_stuck).live_bytes == 11_110 }
  expect runtime.settled.end == runtime.arena.words.size and runtime.settled.bytes == 11_110
  (runtime, main)
}

test "what a settled heap loses is no longer live" {
  (settled, main) = settled_runtime()
  var runtime = settled
  (field, lost_bytes) = each((0, 100), (1, 1000), (2, 10_000))
  runtime.load(main, object: 0, field, into: 1)
  match field {
    0 => runtime.store(main, object: 0, field, from: 2)
    1 => {
      runtime.close(main, 1)
      runtime.finish(runtime.resume()?.task else panic("the worker woke"))
    }
    else => expect runtime.try_select(main, [:receive(1, none)]) == :done(0)
  }

  runtime.clear(main, 1)
  expect runtime.collect(:keep_stuck).garbage_bytes == lost_bytes
}

test "a settled worker is stuck once the heap's anchor is let go, though an entry is still held" {
  (settled, main) = settled_runtime()
  var runtime = settled
  runtime.load(main, object: 0, field: 0, into: 0)
  report = runtime.collect(:reclaim_stuck)
  expect report.stuck_tasks() == 1 and report.stuck_bytes() == 1000 and report.live_bytes == 100
}

test "what a settled heap gains is live, and leaves it settled" {
  (settled, main) = settled_runtime()
  var runtime = settled
  site = runtime.site("here")
  for bytes in [u32(7), 1] { runtime.new_object(main, into: 2, bytes) }  // The second will move.
  field = each(1..5)
  runtime.load(main, object: 0, field, into: 1)
  match field {
    1 => expect runtime.receive(runtime.spawn(main, [1, 2], bytes: 0), site, 0) == :blocked
    2 => expect runtime.send(main, site, 1, from: 2) == :done(0)
    3 => expect runtime.lock(runtime.spawn(main, [1, 2], bytes: 0), site, 0) == :blocked
    else => runtime.store(main, object: 0, field, from: 2)
  }

  for slot in 1..3 { runtime.clear(main, slot) }
  for _ in 0..2 {
    expect runtime.settled.bytes == 11_110
    expect runtime.collect(:reclaim_stuck).live_bytes == 11_111
  }
}

test "a new cell that only the settled heap holds can't keep that heap alive" {
  (settled, main) = settled_runtime()
  var runtime = settled
  runtime.new_object(main, into: 1, bytes: 1, fields: 1)
  runtime.store(main, object: 1, field: 0, from: 0)
  runtime.store(main, object: 0, field: 4, from: 1)
  for slot in 0..2 { runtime.clear(main, slot) }
  expect runtime.collect(:keep_stuck).live_bytes == 0
}

test "collections needn't look into timers' channels while only other channels buffer messages" {
  var runtime = Runtime()
  site = runtime.site("here")
  main = runtime.start(slots: 2)
  for slot in 0..2 { runtime.new_channel(main, into: slot, capacity: 1) }
  runtime.close_after(main, channel: 0, delay: 1s)
  expect runtime.send(main, site, 1) == :done(0) and not runtime.arena.has_timed_messages
  expect runtime.send(main, site, 0) == :done(0) and runtime.arena.has_timed_messages
}
