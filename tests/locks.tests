import stuck { Runtime, Wakeup }

test "tasks get a lock one at a time, in the order that they asked" {
  var runtime = Runtime()
  site = runtime.site("lock")
  main = runtime.start(slots: 1)
  runtime.new_lock(main, into: 0)
  expect runtime.lock(main, site, 0) == :done(0)
  workers = List.filled_by(3, _ => runtime.spawn(main, [0]))
  for worker in workers { expect runtime.lock(worker, site, 0) == :blocked }

  var holder = main
  for worker in workers {
    runtime.unlock(holder, 0)
    expect runtime.resume() == Wakeup { task: worker, outcome: :done(0) }
    expect runtime.resume() is none
    holder = worker
  }

  runtime.unlock(holder, 0)
  expect runtime.unlock(holder, 0) fails :not_locked
}

test "a task can make no calls from when it blocks until it's resumed" {
  var runtime = Runtime()
  site = runtime.site("lock")
  main = runtime.start(slots: 1)
  runtime.new_lock(main, into: 0)
  worker = runtime.spawn(main, [0])
  expect runtime.lock(worker, site, 0) == :done(0) and runtime.lock(worker, site, 0) == :blocked
  expect runtime.unlock(worker, 0) fails :not_running(:blocked)

  runtime.unlock(main, 0)
  expect runtime.finish(worker) fails :not_running(:woken)
  expect runtime.resume()?.task == worker
  runtime.finish(worker)
}

test "a site goes by its name, and one that the runtime never made is refused" {
  var runtime = Runtime(), other = Runtime()
  site = other.site("a")
  expect other.site("a") == site and other.site("b") != site

  main = runtime.start(slots: 1)
  runtime.new_lock(main, into: 0)
  expect runtime.lock(main, site, 0) fails :unknown_site
}
