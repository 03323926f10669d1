// Real memory that has been given back has to be asked for again. So these go through a peak twice,
// and compare what was allocated each time.
import sim
import stuck { Runtime }

// The smallest peak after which memory is given back.
const peak = 1 << 16

// A list that starts again from a few items is spared its first, small allocations.
const slack_bytes = 1000

fn expect_given_back(live_through: fn(edit Runtime) fails stuck.Refusal) {
  var runtime = Runtime()
  _ = runtime.collect(:reclaim_stuck)  // The first has nothing settled, so it allocates more.
  first = sim.bytes_allocated(() => live_through(edit runtime))
  for _ in 0..2 { _ = runtime.collect(:reclaim_stuck) }
  second = sim.bytes_allocated(() => live_through(edit runtime))
  expect first > peak and first - second <= slack_bytes
}

test "the memory of a peak of tasks with many slots is given back" {
  expect_given_back((edit runtime) => {
    for task in List.filled_by(peak, _ => runtime.start(slots: 7)) { runtime.finish(task) }
  })
}

type Fate = finished | woken | reclaimed | kept

// Each task waits alone, since the lists of shared waits and of timers stay at their largest size.
test "so is that of any tasks and their cells, however they end" {
  (slots, fate) = (each(2, 7), each(Fate.all))
  expect_given_back((edit runtime) => {
    site = runtime.site("here")
    main = runtime.start(slots: peak)
    tasks = List.filled_by(peak, slot => {
      runtime.new_channel(main, into: slot)
      runtime.spawn(main, [slot], extra_slots: slots - 1)
    })

    for slot, task in tasks {
      runtime.new_object(task, into: 1, bytes: 8, fields: 1)
      if fate == :finished { runtime.finish(task) } else { _ = runtime.receive(task, site, 0) }
      if fate == :woken { runtime.close(main, slot) }
    }

    while runtime.resume() is some(wakeup) { runtime.finish(wakeup.task) }
    runtime.finish(main)
    if fate == :kept { expect runtime.collect(:keep_stuck).stuck_tasks() == peak }
  })
}
