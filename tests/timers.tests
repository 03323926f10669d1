import stuck { Runtime, Wakeup }

test "sleepers wake by their deadlines, and then in the order that they slept" {
  var runtime = Runtime()
  sleepers = List.filled_by(4, _ => runtime.start(slots: 0))
  for index, delay in [5s, 2s, 5s, 6s] { runtime.sleep(sleepers[index], delay) }
  expect runtime.until_next_timer() == 2s

  runtime.advance(5s)
  for index in [1, 0, 2] { expect runtime.resume()?.task == sleepers[index] }
  expect runtime.resume() is none and runtime.state(sleepers[3]) == :asleep
  expect runtime.now == 5s and runtime.until_next_timer() == 1s
}

test "a select can time out" {
  var runtime = Runtime()
  site = runtime.site("here")
  main = runtime.start(slots: 2)
  runtime.new_channel(main, into: 0)
  runtime.new_channel(main, into: 1)
  runtime.close_after(main, channel: 1, delay: 1s)
  expect runtime.select(main, site, [:receive(0, none), :receive(1, none)]) == :blocked

  runtime.advance(999ms)
  expect runtime.resume() is none
  runtime.advance(1ms)
  expect runtime.resume() == Wakeup { task: main, outcome: :closed(1) }
}

test "a timer does nothing to a channel that's already closed" {
  var runtime = Runtime()
  main = runtime.start(slots: 1)
  runtime.new_channel(main, into: 0)
  runtime.close_after(main, channel: 0, delay: 1s)
  runtime.close(main, 0)
  runtime.advance(1s)
  expect runtime.resume() is none and runtime.until_next_timer() is none
}

test "time doesn't run backward" {
  var runtime = Runtime()
  main = runtime.start(slots: 0)
  expect runtime.advance(-1ms) fails :negative_delay
  expect runtime.sleep(main, -1ms) fails :negative_delay
  expect runtime.now == 0s and runtime.state(main) == :running
}

test "a sleep that's as good as forever is still a pending timer" {
  var runtime = Runtime()
  main = runtime.start(slots: 0)
  runtime.advance(1h)
  runtime.sleep(main, Duration.from_ms(Int.max_value()))
  runtime.advance(1_000_000h)
  expect runtime.collect(:reclaim_stuck).groups == [] and runtime.state(main) == :asleep
}

test "a sleep of no time lasts until the clock is next advanced" {
  var runtime = Runtime()
  main = runtime.start(slots: 0)
  runtime.sleep(main, 0s)
  expect runtime.state(main) == :asleep and runtime.resume() is none
  expect runtime.until_next_timer() == 0s
  report = runtime.collect(:reclaim_stuck)
  expect report.stuck_tasks() == 0 and report.live_bytes == 2048

  runtime.advance(0s)
  expect runtime.state(main) == :woken
  expect runtime.resume() == Wakeup { task: main, outcome: :done(0) }
  expect runtime.until_next_timer() is none
}
