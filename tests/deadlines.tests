// What a timer keeps alive, when its channel has a buffer.
import stuck { Policy, Runtime, Task, Wakeup }

test "requests are stuck in the outboxes of dropped connections, though those have deadlines" {
  var runtime = Runtime()
  (outbox, reply, page) = (0, 1, 2)
  site = runtime.site("rpc:11")
  server = runtime.start(slots: 1)
  is_closed_first = each(false, true)
  for _ in 0..1000 {
    runtime.new_channel(server, into: outbox, capacity: 16)
    runtime.close_after(server, outbox, 1h)
    request = runtime.spawn(server, [outbox], extra_slots: 2)
    runtime.new_channel(request, into: reply)
    runtime.new_object(request, into: page, bytes: 50_000)
    expect runtime.send(request, site, outbox, from: reply) == :done(0)
    expect runtime.receive(request, site, reply) == :blocked
    if is_closed_first { runtime.close(server, outbox) }
  }

  runtime.clear(server, outbox)
  expect "{runtime.collect(:reclaim_stuck)}" == """
    1,000 tasks stuck with 52,240,000 bytes (2,048 live, 0 garbage)
      rpc:11: 1,000 tasks, 52,240,000 bytes
    """
  expect runtime.bytes() == 2048
  expect_idle_timers(edit runtime, 1h)
}

// The timers are all due after this delay, and then wake nobody.
fn expect_idle_timers(edit runtime: Runtime, delay: Duration) {
  expect runtime.until_next_timer() == delay
  runtime.advance(delay)
  expect runtime.resume() is none and runtime.until_next_timer() is none
}

// Returns the tasks that are stuck, and the bytes that are stuck, live and garbage.
fn totals(edit runtime: Runtime, policy: Policy = :keep_stuck) -> (Int, Int, Int, Int) {
  report = runtime.collect(policy)
  (report.stuck_tasks(), report.stuck_bytes(), report.live_bytes, report.garbage_bytes)
}

// The server's slots.
const x = 0
const y = 1
const z = 2

// A waiter waits on X, which is only in the buffer of Y. That has a timer, and the server has it.
fn with_x_in_y() -> (Runtime, Task, Task) {
  var runtime = Runtime()
  site = runtime.site("x:1")
  server = runtime.start(slots: 3)
  runtime.new_channel(server, into: x)
  runtime.new_channel(server, into: y, capacity: 1)
  waiter = runtime.spawn(server, [x])
  expect runtime.receive(waiter, site, 0) == :blocked
  expect runtime.send(server, site, y, from: x) == :done(0)
  runtime.close_after(server, y, 24h)
  runtime.clear(server, x)
  (runtime, server, waiter)
}

test "a timer doesn't keep a buffer alive, even in a heap that has settled" {
  (begun, server, _) = with_x_in_y()
  var runtime = begun
  for _ in 0..5 { expect totals(edit runtime) == (0, 0, 4288, 0) }

  if each(false, true) { runtime.close(server, y) }
  runtime.clear(server, y)
  expect "{runtime.collect(:keep_stuck)}" == """
    1 task stuck with 2,144 bytes (2,048 live, 96 garbage)
      x:1: 1 task, 2,144 bytes
    """
}

test "a timer keeps alive a sender that it will wake, and the buffer that the sender can read" {
  (begun, server, waiter) = with_x_in_y()
  var runtime = begun
  site = runtime.site("s:1")
  sender = runtime.spawn(server, [y], extra_slots: 1)
  runtime.clear(server, y)
  expect runtime.send(sender, site, 0) == :blocked
  expect totals(edit runtime, :reclaim_stuck) == (0, 0, 6336, 0)

  runtime.advance(24h)
  expect runtime.resume() == Wakeup { task: sender, outcome: :closed(0) }
  expect runtime.receive(sender, site, 0, into: 1) == :done(0)
  runtime.close(sender, 1)
  expect runtime.resume() == Wakeup { task: waiter, outcome: :closed(0) }
}

test "a timer lets go of a buffer once the last sender has left its queue" {
  (begun, server, _) = with_x_in_y()
  var runtime = begun
  site = runtime.site("s:1")
  runtime.new_channel(server, into: z)
  sender = runtime.spawn(server, [y, z])
  runtime.clear(server, y)
  expect runtime.select(sender, site, [:send(0, none), :receive(1, none)]) == :blocked
  for _ in 0..each(1, 5) { expect totals(edit runtime) == (0, 0, 6432, 0) }

  expect runtime.send(server, site, z) == :done(0)
  expect runtime.resume() == Wakeup { task: sender, outcome: :done(1) }
  runtime.finish(sender)
  expect totals(edit runtime) == (1, 2144, 2144, 2144)
}

test "a timer whose channel has been freed stays pending, and closes no other" {
  (begun, server, waiter) = with_x_in_y()
  var runtime = begun
  runtime.clear(server, y)
  _ = runtime.collect(:reclaim_stuck)
  expect runtime.state(waiter) == :gone

  for slot in [x, y] { runtime.new_channel(server, into: slot) }
  expect_idle_timers(edit runtime, 24h)
  for slot in [x, y] { runtime.close(server, slot) }
}

test "the timers of a freed channel come due in turn with a sleeper's" {
  var runtime = Runtime()
  server = runtime.start(slots: 1)
  runtime.new_channel(server, into: 0, capacity: 1)
  expect runtime.send(server, runtime.site("server"), 0) == :done(0)
  for delay in [1h, 3h] { runtime.close_after(server, 0, delay) }
  runtime.clear(server, 0)
  runtime.sleep(server, 2h)
  expect totals(edit runtime) == (0, 0, 2048, 96)

  for hour in 1..=3 {
    expect runtime.until_next_timer() == 1h
    runtime.advance(1h)
    if hour == 2 {
      expect runtime.resume() == Wakeup { task: server, outcome: :done(0) }
    }

    expect runtime.resume() is none
  }

  expect runtime.until_next_timer() is none
}

test "a buffer that only stuck tasks and a timer have is shared between those tasks" {
  var runtime = Runtime()
  server = runtime.start(slots: 2)
  runtime.new_channel(server, into: 0, capacity: 1)
  runtime.close_after(server, 0, 24h)
  runtime.new_object(server, into: 1, bytes: 10_000)
  expect runtime.send(server, runtime.site("server"), 0, from: 1) == :done(0)
  runtime.clear(server, 1)
  for name in ["a:1", "b:1"] {
    expect runtime.select(runtime.spawn(server, [0]), runtime.site(name), []) == :blocked
  }

  expect totals(edit runtime) == (2, 4096, 12_144, 0)

  runtime.clear(server, 0)
  expected = """
    2 tasks stuck with 14,192 bytes (2,048 live, 0 garbage)
      a:1: 1 task, 2,048 bytes
      b:1: 1 task, 2,048 bytes
      shared between sites: 10,096 bytes
    """
  expect "{runtime.collect(:keep_stuck)}" == expected
  expect_idle_timers(edit runtime, 24h)
  expect "{runtime.collect(:keep_stuck)}" == expected
}

test "a timer keeps a channel alive if its buffer is empty" {
  var runtime = Runtime()
  server = runtime.start(slots: 1)
  runtime.new_channel(server, into: 0, capacity: 1)
  runtime.close_after(server, 0, 24h)
  runtime.clear(server, 0)
  expect totals(edit runtime) == (0, 0, 2144, 0)

  runtime.advance(24h)
  expect totals(edit runtime) == (0, 0, 2048, 96)
}

test "a timer keeps a channel alive if it has no buffer, however many bytes it has" {
  var runtime = Runtime()
  server = runtime.start(slots: 1, bytes: 0)
  runtime.new_channel(server, into: 0, bytes: u32.max_value())
  runtime.close_after(server, 0, 24h)
  runtime.clear(server, 0)
  expect totals(edit runtime) == (0, 0, Int(u32.max_value()), 0)
}

test "it makes no difference when the timer is set, or how often the buffer has wrapped around" {
  var runtime = Runtime()
  site = runtime.site("server")
  server = runtime.start(slots: 2)
  runtime.new_channel(server, into: 0, capacity: 2)
  timer_turn = each(0..=5)
  for turn in 0..=5 {
    if turn == timer_turn { runtime.close_after(server, 0, 24h) }
    if turn == 5 { break }
    runtime.new_object(server, into: 1, bytes: 0, tag: u32(turn))
    expect runtime.send(server, site, 0, from: 1) == :done(0)
    if turn == 0 { continue }
    expect runtime.receive(server, site, 0, into: 1) == :done(0)
    expect runtime.peek(server, 1) == :object(u32(turn - 1))
  }

  runtime.clear(server, 0)
  expect totals(edit runtime) == (0, 0, 2048, 96)
}

test "a signal counts as a message, until it's received" {
  var runtime = Runtime()
  site = runtime.site("server")
  server = runtime.start(slots: 1)
  runtime.new_channel(server, into: 0, capacity: each(1, 200))
  runtime.close_after(server, 0, 24h)
  expect runtime.send(server, site, 0) == :done(0)
  is_received = each(false, true)
  if is_received { expect runtime.receive(server, site, 0) == :done(0) }
  runtime.clear(server, 0)
  expect totals(edit runtime) == if is_received { (0, 0, 2144, 0) } else { (0, 0, 2048, 96) }
}
