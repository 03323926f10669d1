import stuck { Refusal, Runtime, Task, Wakeup }

// Returns a server that has an owned lock in its first slot.
fn start_server(edit runtime: Runtime) -> Task {
  server = runtime.start(slots: 2)
  runtime.new_owned_lock(server, into: 0)
  server
}

test "only its holder may unlock an owned lock, from the moment that it's handed over" {
  var runtime = Runtime()
  (server, site) = (start_server(edit runtime), runtime.site("here"))
  worker = runtime.spawn(server, [0])
  expect runtime.peek(worker, 0) == :lock
  expect runtime.unlock(server, 0) fails :not_locked
  expect runtime.lock(server, site, 0) == :done(0)
  expect runtime.unlock(worker, 0) fails :not_holder
  expect runtime.lock(worker, site, 0) == :blocked

  runtime.unlock(server, 0)
  expect runtime.unlock(server, 0) fails :not_holder
  expect runtime.resume() == Wakeup { task: worker, outcome: :done(0) }
  runtime.unlock(worker, 0)
  expect runtime.unlock(each(server, worker), 0) fails :not_locked
}

expect "{Refusal.not_holder}" == "the task doesn't hold the lock"

test "a task that takes the row of a holder that's gone doesn't get its lock" {
  var runtime = Runtime()
  (server, site) = (start_server(edit runtime), runtime.site("here"))
  holder = runtime.spawn(server, [0])
  expect runtime.lock(holder, site, 0) == :done(0)
  if each(true, false) {
    runtime.finish(holder)
  } else {
    expect runtime.select(holder, site, []) == :blocked
    expect runtime.collect(:reclaim_stuck).stuck_tasks() == 1
  }

  heir = runtime.spawn(server, [0])
  expect runtime.unlock(heir, 0) fails :not_holder
  expect runtime.lock(heir, site, 0) == :blocked
}

// A lock of 2^21 bytes or more is laid out differently.
test "a lock of any size is still owned, or still plain, after it has moved" {
  var runtime = Runtime()
  (server, site) = (start_server(edit runtime), runtime.site("here"))
  bytes = each(u32(8), 1 << 21)
  runtime.new_owned_lock(server, into: 0, bytes)
  runtime.new_lock(server, into: 1, bytes)
  for slot in 0..2 { expect runtime.lock(server, site, slot) == :done(0) }
  expect runtime.collect(:keep_stuck).garbage_bytes == 8

  other = runtime.spawn(server, [0, 1])
  expect runtime.unlock(other, 0) fails :not_holder
  runtime.unlock(other, 1)
  runtime.unlock(server, 0)
}

test "a holder doesn't keep its lock alive" {
  var runtime = Runtime()
  server = start_server(edit runtime)
  expect runtime.lock(server, runtime.site("here"), 0) == :done(0)
  runtime.clear(server, 0)
  expect runtime.collect(:keep_stuck).garbage_bytes == 8
}
