// A worker sticks while it holds the cache's lock, and requests queue up behind it. The lock is
// owned, so they're reported too, along with the line to mend.
import stuck { Runtime }

const cache_lock = 0
const results = 1

fn main() {
  var runtime = Runtime()
  server = runtime.start(slots: 2)
  runtime.new_owned_lock(server, into: cache_lock)
  runtime.new_channel(server, into: results)

  worker = runtime.spawn(server, [cache_lock, results])
  _ = runtime.lock(worker, runtime.site("cache:10"), cache_lock)
  _ = runtime.send(worker, runtime.site("cache:20"), results)
  for _ in 0..1000 {
    _ = runtime.lock(runtime.spawn(server, [cache_lock]), runtime.site("cache:12"), cache_lock)
  }

  // The server still has the lock, but nobody will receive from the worker now.
  runtime.clear(server, results)
  report = runtime.collect(:keep_stuck)
  Console.print("{report}")
  for cause in report.causes {
    Console.print("{cause.kind.name}: mend {cause.sites.join(" or ")} to free {cause.tasks.size}")
  }
}
