import stuck { Policy, Refusal, Runtime, Wakeup }
import ./helpers { start_server, stuck_tasks }

test "only its holder may unlock an owned lock, from the moment that it's handed over" {
  var runtime = Runtime()
  (server, site) = (start_server(edit runtime), runtime.site("here"))
  worker = runtime.spawn(server, [0])
  expect runtime.peek(worker, 0) == :lock
  expect runtime.unlock(server, 0) fails :not_locked
  expect runtime.lock(server, site, 0) == :done(0)
  expect runtime.unlock(worker, 0) fails :not_holder
  expect runtime.lock(worker, site, 0) == :blocked

  runtime.unlock(server, 0)
  expect runtime.unlock(server, 0) fails :not_holder
  expect runtime.resume() == Wakeup { task: worker, outcome: :done(0) }
  runtime.unlock(worker, 0)
  expect runtime.unlock(each(server, worker), 0) fails :not_locked
}

expect "{Refusal.not_holder}" == "the task doesn't hold the lock"

test "a task that takes the row of a holder that's gone doesn't get its lock" {
  var runtime = Runtime()
  (server, site) = (start_server(edit runtime), runtime.site("here"))
  holder = runtime.spawn(server, [0])
  expect runtime.lock(holder, site, 0) == :done(0)
  if each(true, false) {
    runtime.finish(holder)
  } else {
    expect runtime.select(holder, site, []) == :blocked
    expect runtime.collect(:reclaim_stuck).stuck_tasks() == 1
  }

  heir = runtime.spawn(server, [0])
  expect runtime.unlock(heir, 0) fails :not_holder
  expect runtime.lock(heir, site, 0) == :blocked
}

// A lock of 2^21 bytes or more is laid out differently.
test "a lock of any size is still owned, or still plain, after it has moved" {
  var runtime = Runtime()
  (server, site) = (start_server(edit runtime), runtime.site("here"))
  bytes = each(u32(8), 1 << 21)
  runtime.new_owned_lock(server, into: 0, bytes)
  runtime.new_lock(server, into: 1, bytes)
  for slot in 0..2 { expect runtime.lock(server, site, slot) == :done(0) }
  expect runtime.collect(:keep_stuck).garbage_bytes == 8

  other = runtime.spawn(server, [0, 1])
  expect runtime.unlock(other, 0) fails :not_holder
  runtime.unlock(other, 1)
  runtime.unlock(server, 0)
}

test "a holder doesn't keep its lock alive" {
  var runtime = Runtime()
  server = start_server(edit runtime)
  expect runtime.lock(server, runtime.site("here"), 0) == :done(0)
  runtime.clear(server, 0)
  expect runtime.collect(:keep_stuck).garbage_bytes == 8
}

// The collections before the server lets go settle the heap, and the holder with it.
test "those that wait for a live lock are stuck just when its holder is" {
  var runtime = Runtime()
  (server, site) = (start_server(edit runtime), runtime.site("here"))
  runtime.new_channel(server, into: 1)
  holder = runtime.spawn(server, [0, 1])
  expect runtime.lock(holder, site, 0) == :done(0) and runtime.receive(holder, site, 1) == :blocked
  waiters = List.filled_by(each(1, 3), _ => runtime.spawn(server, [0]))
  for waiter in waiters { expect runtime.lock(waiter, site, 0) == :blocked }
  for _ in 0..each(0, 1, 5) { expect stuck_tasks(edit runtime) == [] }

  runtime.clear(server, 1)
  policy = each(Policy.all)
  expect stuck_tasks(edit runtime, policy) == [holder] + waiters

  // These take the rows and the waiters that were freed.
  late = List.filled_by(2, _ => runtime.spawn(server, [0]))
  for task in late { expect runtime.lock(task, site, 0) == :blocked }
  expect stuck_tasks(edit runtime)
    == if policy == :keep_stuck { [holder] + waiters + late } else { late }
}

test "a holder that's only live through another owned lock keeps its own waiters live" {
  var runtime = Runtime()
  (server, site) = (start_server(edit runtime), runtime.site("here"))
  runtime.new_owned_lock(server, into: 1)
  (outer, inner) = each((0, 1), (1, 0))
  (middle, last) = (runtime.spawn(server, [0, 1]), runtime.spawn(server, [0, 1]))
  expect runtime.lock(server, site, outer) == :done(0)
  expect runtime.lock(middle, site, inner) == :done(0)
  expect runtime.lock(middle, site, outer) == :blocked
    and runtime.lock(last, site, inner) == :blocked
  expect stuck_tasks(edit runtime) == []

  runtime.finish(server)
  expect stuck_tasks(edit runtime) == [middle, last]
}
