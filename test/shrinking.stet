// Checks that a small heap is quick to collect, however large it once was and however many sites
// have been named. Each history is timed against a runtime that has had none.
import stuck { Policy, Runtime, Task }

const peak = 1_000_000

// This leaves room for a noisy machine. A history that cost a collection one step for each of the
// `peak` things that it made would be thousands of times slower.
const max_slowdown = 20

// A task never moves, so one that was started at the peak keeps the task table at that size. Its
// empty rows are passed over 64 at a time.
const max_slowdown_with_straggler = 2000

type History =
  | sites
  | stuck_sites
  | settled_objects
  | stuck_tasks
  | finished_tasks
  | timers
  | timers_of_freed_channels
  | straggler

fn live_through(edit runtime: Runtime, main: Task, history: History) {
  match history {
    :sites => for index in 0..peak { _ = runtime.site("{index}") }
    :stuck_sites => for index in 0..peak {
      _ = runtime.select(runtime.start(slots: 0), runtime.site("{index}"), [])
    }
    :settled_objects => for _ in 0..peak {
      runtime.assign(main, into: 1, from: 0)
      runtime.new_object(main, into: 0, bytes: 1, fields: 1)
      runtime.store(main, object: 0, field: 0, from: 1)
    }
    :stuck_tasks => {
      runtime.new_channel(main, into: 0)
      for _ in 0..peak {
        _ = runtime.receive(runtime.spawn(main, [0], extra_slots: 8), runtime.site("queue"), 0)
      }
    }
    :finished_tasks => for task in List.filled_by(peak, _ => runtime.start(slots: 0)) {
      runtime.finish(task)
    }
    :straggler => for task in List.filled_by(peak, _ => runtime.start(slots: 0, bytes: 0))[..peak
        - 1] {
      runtime.finish(task)
    }
    :timers => for index in 0..peak {
      runtime.new_channel(main, into: 0)
      runtime.close_after(main, channel: 0, delay: index * 100us)
    }
    :timers_of_freed_channels => for index in 0..peak {
      runtime.new_channel(main, into: 0, capacity: 1)
      runtime.close_after(main, channel: 0, delay: 2h + index * 100us)  // These stay pending.
      _ = runtime.send(main, runtime.site("outbox"), 0)
    }
  }

  // The heap settles at its peak, and then loses everything but main.
  for _ in 0..3 { _ = runtime.collect(:keep_stuck) }
  runtime.advance(1h)
  for slot in 0..2 { runtime.clear(main, slot) }
  for policy in [Policy.keep_stuck, :reclaim_stuck] { _ = runtime.collect(policy) }
}

// Times 200 rounds that each strand a task, report it and reclaim it. It takes the best of several
// tries, since another program can hold up any one of them.
fn time_small_collections(edit runtime: Runtime, main: Task) -> Duration {
  site = runtime.site("the last")
  times = List.filled_by(15, _ => {
    start = Clock.monotonic()
    for _ in 0..200 {
      for slot in 0..2 { runtime.new_channel(main, into: slot, bytes: 1) }
      _ = runtime.select(runtime.spawn(main, [0]), site, [])
      for policy in [Policy.keep_stuck, :reclaim_stuck] {
        report = runtime.collect(policy)
        if report.stuck_tasks() != 1 or report.live_bytes != 2 { panic("wrong report: {report}") }
      }
    }

    Clock.monotonic() - start
  })

  times.min() else panic("there were several tries")
}

fn time_after(history: History?) -> Duration {
  var runtime = Runtime()
  main = runtime.start(slots: 2, bytes: 0)
  if history is some(past) { live_through(edit runtime, main, past) }
  time_small_collections(edit runtime, main)
}

fn main() -> u8 {
  usual = time_after(none)
  Console.print("no history: {usual}")

  var status: u8 = 0
  for history in History.all {
    time = time_after(history)
    Console.print("{history.name}: {time}")
    if time
        > usual * (if history == :straggler { max_slowdown_with_straggler } else { max_slowdown }) {
      Log.line("a small heap is slow to collect after {history.name}")
      status = 1
    }
  }

  status
}
