# stuck
A simulated heap of tasks, channels, locks and objects, whose collector finds the tasks that are stuck forever. Marking starts from runnable tasks and pending timers, and adds a blocked task only when it reaches a channel or a lock that the task waits for. The tasks that are left over are grouped by where they began waiting, with the bytes that they hold, and can be reclaimed.

## Using it
Add the package with `stet add DIR me/stuck`, where DIR is this folder.

You play each task, by making calls in its name. A task keeps its references in numbered *slots*, and calls name those slots, so a task can only use what it can reach.

```stet
import me/stuck { Runtime }

const reply = 0
const page = 1

fn main() {
  var runtime = Runtime()
  handler = runtime.start(slots: 1)
  runtime.new_channel(handler, into: reply)

  // The fetch gets the channel in its first slot, and waits to send a page on it.
  fetch = runtime.spawn(handler, [reply], extra_slots: 1)
  runtime.new_object(fetch, into: page, bytes: 50_000)
  outcome = runtime.send(fetch, runtime.site("fetch.go:18"), reply, from: page)
  Console.print("{outcome}, and {runtime.collect(:keep_stuck).stuck_tasks()} stuck")

  // The handler gives up, so nobody will ever receive.
  runtime.clear(handler, reply)
  Console.print("{runtime.collect(:reclaim_stuck)}")
}
```
```text
blocked, and 0 stuck
1 task stuck with 52,144 bytes (2,048 live, 0 garbage)
  fetch.go:18: 1 task, 52,144 bytes
```

demo/main.stet is a larger example, with timeouts and a scheduler's loop. To run it, use `stet build demo/main.stet -o tmp/demo && tmp/demo`.

| For | Calls |
|-|-|
| Tasks | `start`, `spawn`, `finish`, `state` |
| Slots | `peek`, `assign`, `clear` |
| Objects | `new_object`, `load`, `store` |
| Channels | `new_channel`, `send`, `receive`, `select`, `try_select`, `close` |
| Locks | `new_lock`, `lock`, `unlock` |
| Timers | `sleep`, `close_after`, `advance`, `until_next_timer`, `now` |
| Waiting | `site` names a place where tasks wait, and `resume` returns the next task that has been woken |
| Collecting | `collect(:keep_stuck)` or `collect(:reclaim_stuck)`, and `bytes` |

- A call that has to wait returns `:blocked`. After that or a `sleep`, the task can make no calls until `resume` has returned it.
- A mistake, such as sending on a slot that holds a lock, fails with a `Refusal`.
- Nothing is freed until you call `collect`. Either policy frees ordinary garbage.
- A report counts each byte once: as live, as garbage, as one group's, or as shared between groups.
- A task whose channel or lock is still reachable isn't reported, even if nobody will ever use it. So `clear` a slot when its variable goes out of scope.

## How it works
Everything lies in one list of 32-bit words (core/arena.stet). Each channel and lock has queues of the tasks that wait for it, which marking follows like any other reference (collector.stet). The stuck tasks are then traced a group at a time, which scans no cell more than twice (core/retention.stet), and the survivors slide down over the gaps (core/compaction.stet).

On one core, a collection takes 30 to 300 ms for a million tasks, depending on the shape of the heap, and 1 to 5.5 s for twenty million. Blocking a task, waking it and resuming it takes about 55 ns. test/scale.stet prints these times.

The heap holds up to 2^32 words, and one task, object or channel up to 2^30 - 1 slots, fields or messages. Sizes in bytes are simulated, and take no real memory. Real memory that a collection frees is kept for reuse, and the tables of tasks and waits stay at their largest size, which each collection sweeps.

## What's proved, and what's only tested
**Proved:** a refused call changes nothing. Which calls are refused is only tested.

**Only tested,** as is everything else about the collector:

| Rule | Test |
|-|-|
| A task that live code could wake is never reported | After random programs, live tasks close and unlock all that they can find, and no reported task wakes (tests/harm.tests) |
| Reclaiming changes nothing that the others can observe | Random programs get the same answers with and without collections (tests/harm.tests) |
| One reached channel keeps a select alive, and every stuck task is reported under its site | Examples (tests/finding.tests), and each call and report against a slow model (tests/model.tests) |
| Shared bytes are counted once | That model, and random graphs (core/retention.tests) |
| A collection is linear | Heaps of a million tasks, in shapes that would take a quadratic collector hours (test/scale.stet) |

Many of the package's own indexes and sums are checked at run time, and not proved.
