import stuck { Policy, Runtime, Wakeup }

test "a stuck task stays until it's reclaimed, and then its bytes are freed" {
  var runtime = Runtime()
  main = runtime.start(slots: 1, bytes: 1)
  runtime.new_object(main, into: 0, bytes: 10)
  runtime.new_object(main, into: 0, bytes: 100, tag: 7)
  worker = runtime.spawn(main, [0], bytes: 1000)
  expect runtime.select(worker, runtime.site("forever"), []) == :blocked
  runtime.clear(main, 0)

  expect runtime.collect(:keep_stuck).garbage_bytes == 10 and runtime.bytes() == 1101
  expect runtime.state(worker) == :blocked and runtime.peek(worker, 0) == :object(7)

  expect runtime.collect(:reclaim_stuck).stuck_bytes() == 1100 and runtime.bytes() == 1
  expect runtime.state(worker) == :gone
  expect runtime.collect(:reclaim_stuck).groups == []
}

test "a lock that a reclaimed task took stays locked" {
  var runtime = Runtime()
  site = runtime.site("here")
  main = runtime.start(slots: 1)
  runtime.new_lock(main, into: 0)
  holder = runtime.spawn(main, [0])
  waiter = runtime.spawn(main, [0])
  expect runtime.lock(holder, site, 0) == :done(0) and runtime.lock(waiter, site, 0) == :blocked
  expect runtime.select(holder, site, []) == :blocked

  expect runtime.collect(:reclaim_stuck).groups.map(group => group.tasks) == [[holder]]
  expect runtime.resume() is none
  runtime.unlock(main, 0)
  expect runtime.resume()?.task == waiter
}

test "waits, buffers and timers still work after their cells have moved" {
  var runtime = Runtime()
  site = runtime.site("here")
  main = runtime.start(slots: 3)
  runtime.new_object(main, into: 0, bytes: 8, fields: 100)  // This will be garbage.
  runtime.new_channel(main, into: 0, capacity: 1)
  runtime.new_channel(main, into: 1)
  runtime.close_after(main, channel: 1, delay: 1s)
  runtime.new_object(main, into: 2, bytes: 8, tag: 1)
  expect runtime.send(main, site, 0, from: 2) == :done(0)
  runtime.new_object(main, into: 2, bytes: 8, tag: 2)
  sender = runtime.spawn(main, [0, 2])
  expect runtime.send(sender, site, 0, from: 1) == :blocked
  receiver = runtime.spawn(main, [1, 2])
  expect runtime.receive(receiver, site, 0, into: 1) == :blocked

  expect runtime.collect(each(Policy.all)).garbage_bytes == 8
  for tag in [u32(1), 2] {
    expect runtime.receive(main, site, 0, into: 2) == :done(0)
    expect runtime.peek(main, 2) == :object(tag)
  }

  runtime.advance(1s)
  expect runtime.resume() == Wakeup { task: sender, outcome: :done(0) }
  expect runtime.resume() == Wakeup { task: receiver, outcome: :closed(0) }
  expect runtime.peek(receiver, 1) == :empty
}
