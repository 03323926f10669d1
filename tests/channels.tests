import stuck { Runtime, Wakeup }

test "an unbuffered channel hands a message over, whoever comes first" {
  var runtime = Runtime()
  site = runtime.site("here")
  main = runtime.start(slots: 2)
  runtime.new_channel(main, into: 0)
  worker = runtime.spawn(main, [0], extra_slots: 1)

  runtime.new_object(main, into: 1, bytes: 8, tag: 1)
  expect runtime.receive(worker, site, 0, into: 1) == :blocked
  expect runtime.send(main, site, 0, from: 1) == :done(0)
  expect runtime.resume() == Wakeup { task: worker, outcome: :done(0) }
  expect runtime.peek(worker, 1) == :object(1)

  runtime.new_object(worker, into: 1, bytes: 8, tag: 2)
  expect runtime.send(worker, site, 0, from: 1) == :blocked
  expect runtime.receive(main, site, 0, into: 1) == :done(0)
  expect runtime.resume() == Wakeup { task: worker, outcome: :done(0) }
  expect runtime.peek(main, 1) == :object(2)
}

test "messages arrive in order, through the buffer and from waiting senders" {
  var runtime = Runtime()
  site = runtime.site("here")
  main = runtime.start(slots: 2)
  capacity = each(0..4)
  runtime.new_channel(main, into: 0, capacity)
  for tag in 0..7 {
    sender = runtime.spawn(main, [0], extra_slots: 1)
    runtime.new_object(sender, into: 1, bytes: 8, tag: u32(tag))
    expect (runtime.send(sender, site, 0, from: 1) == :blocked) == (tag >= capacity)
  }

  for tag in 0..7 {
    expect runtime.receive(main, site, 0, into: 1) == :done(0)
    expect runtime.peek(main, 1) == :object(u32(tag))
  }

  expect runtime.try_select(main, [:receive(0, 1)]) is none
}

test "a select that's woken by one channel stops waiting on the others" {
  var runtime = Runtime()
  site = runtime.site("here")
  main = runtime.start(slots: 2)
  runtime.new_channel(main, into: 0)
  runtime.new_channel(main, into: 1)
  worker = runtime.spawn(main, [0, 1])

  expect runtime.select(worker, site, [:receive(0, none), :receive(1, none)]) == :blocked
  expect runtime.send(main, site, 1) == :done(0)
  expect runtime.resume() == Wakeup { task: worker, outcome: :done(1) }
  expect runtime.try_select(main, [:send(0, none)]) is none
}

test "a select can't meet itself" {
  var runtime = Runtime()
  site = runtime.site("here")
  main = runtime.start(slots: 1)
  runtime.new_channel(main, into: 0)
  expect runtime.select(main, site, [:send(0, none), :receive(0, none)]) == :blocked
}

test "closing wakes those that wait, and keeps what's buffered" {
  var runtime = Runtime()
  site = runtime.site("here")
  main = runtime.start(slots: 2)
  runtime.new_channel(main, into: 0, capacity: 1)
  runtime.new_object(main, into: 1, bytes: 8, tag: 3)
  sender = runtime.spawn(main, [0])
  expect runtime.send(main, site, 0, from: 1) == :done(0)
  expect runtime.send(sender, site, 0) == :blocked

  runtime.close(main, 0)
  expect runtime.resume() == Wakeup { task: sender, outcome: :closed(0) }
  expect runtime.close(main, 0) fails :already_closed
  expect runtime.send(main, site, 0) == :closed(0)
  expect runtime.receive(main, site, 0, into: 1) == :done(0) and runtime.peek(main, 1) == :object(3)
  expect runtime.receive(main, site, 0, into: 1) == :closed(0) and runtime.peek(main, 1) == :empty
}

test "a bad case is refused even when an earlier one is ready" {
  var runtime = Runtime()
  site = runtime.site("here")
  main = runtime.start(slots: 2)
  runtime.new_channel(main, into: 0, capacity: 1)
  expect runtime.select(main, site, [:send(0, none), :send(1, none)]) fails :not_a_channel(1)
  expect runtime.try_select(main, [:receive(0, none)]) is none
}
