// Keeps stuck tasks until they hold as many simulated bytes as an Int can count. What they hold
// takes no real memory, so no other limit comes first. It takes about a minute.
import stuck { Runtime }

const objects_per_task = 10_000
const object_bytes = u32.max_value()

fn strand_large_task(edit runtime: Runtime) {
  task = runtime.start(slots: 2)
  runtime.new_object(task, into: 0, bytes: 0, fields: objects_per_task)
  for field in 0..objects_per_task {
    runtime.new_object(task, into: 1, bytes: object_bytes)
    runtime.store(task, object: 0, field, from: 1)
  }

  _ = runtime.select(task, runtime.site("forever"), [])
}

fn main() {
  var runtime = Runtime()
  loop {
    for _ in 0..10 {
      strand_large_task(edit runtime) catch :heap_full { return check_full(edit runtime) }
    }

    _ = runtime.collect(:keep_stuck)
  }
}

fn check_full(edit runtime: Runtime) {
  total = runtime.bytes()
  if total <= Int.max_value() - object_bytes { panic("it was refused while there was room") }

  report = runtime.collect(:reclaim_stuck)
  Console.print("{report}")
  if report.stuck_bytes() + report.live_bytes != total { panic("the report doesn't add up") }
  strand_large_task(edit runtime)
}
