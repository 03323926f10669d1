// A server with a classic leak. Each request spawns a fetch, and gives up on it after a second. A
// fetch that's slower than that sends its page to a channel that nobody holds any more.
import stuck { Runtime, Task }

// The slots of a handler.
const config = 0
const reply = 1
const timeout = 2

// A fetch has the first two, and then this.
const page = 2

// Returns the fetch, which has begun to download.
fn handle_request(edit runtime: Runtime, server: Task, download_time: Duration) -> Task {
  handler = runtime.spawn(server, [config], extra_slots: 2)
  runtime.new_channel(handler, into: reply)  // A capacity of 1 would mend the leak.
  runtime.new_channel(handler, into: timeout)
  runtime.close_after(handler, timeout, 1s)

  fetch = runtime.spawn(handler, [config, reply], extra_slots: 1)
  runtime.sleep(fetch, download_time)
  site = runtime.site("handler.go:31")
  _ = runtime.select(handler, site, [:receive(reply, none), :receive(timeout, none)])
  fetch
}

// Plays every task until no timer is left. A fetch that wakes from its download sends its page, and
// any other task that wakes has nothing more to do.
fn run_until_idle(edit runtime: Runtime, take downloading: Set<Task>) {
  while runtime.until_next_timer() is some(delay) {
    runtime.advance(delay)
    while runtime.resume() is some(wakeup) {
      task = wakeup.task
      if downloading.swap_remove(task) {
        runtime.new_object(task, into: page, bytes: 50_000)
        if runtime.send(task, runtime.site("fetch.go:18"), reply, from: page) is :blocked {
          continue
        }
      }

      runtime.finish(task)
    }
  }
}

fn main() {
  var runtime = Runtime()
  server = runtime.start(slots: 2)
  runtime.new_object(server, into: config, bytes: 1_000_000)

  // A worker waits for jobs that the server could still send, so it isn't stuck.
  jobs = 1
  runtime.new_channel(server, into: jobs)
  _ = runtime.receive(runtime.spawn(server, [jobs]), runtime.site("worker.go:9"), 0)

  // One download in ten is slow.
  fetches = List.filled_by(1000, number => {
    handle_request(edit runtime, server, if number % 10 == 0 { 3s } else { 200ms })
  })

  run_until_idle(edit runtime, Set.of(fetches))
  Console.print("{runtime.collect(:keep_stuck)}")
  Console.print("after an ordinary collection: {runtime.bytes().with_commas()} bytes")
  _ = runtime.collect(:reclaim_stuck)
  Console.print("after reclaiming: {runtime.bytes().with_commas()} bytes")
}
