# stuck
A server's memory creeps up when forgotten tasks wait on channels that nobody will ever use, or pile up behind a lock that will never be unlocked. The rest of the program runs on, so an ordinary deadlock detector sees nothing wrong.

This package finds such tasks in a simulated program. It keeps the program's tasks, channels, locks and objects in one heap, and its garbage collector reports the tasks that nothing can ever wake. The report says where they began waiting and how many bytes they hold, and the collector can reclaim them.

## Finding stuck tasks
In your own project, run `stet add DIR me/stuck`, where DIR is this folder. Save this program there as leak.stet, and run it with `stet run leak.stet`.

```stet
import me/stuck { Runtime }

const reply = 0
const page = 1

fn main() {
  var runtime = Runtime()
  handler = runtime.start(slots: 1)
  runtime.new_channel(handler, into: reply)

  // The fetch gets the channel in its first slot, and waits to send a page on it.
  fetch = runtime.spawn(handler, [reply], extra_slots: 1)
  runtime.new_object(fetch, into: page, bytes: 50_000)
  outcome = runtime.send(fetch, runtime.site("fetch.go:18"), reply, from: page)
  Console.print("{outcome}, and {runtime.collect(:keep_stuck).stuck_tasks()} stuck")

  // The handler gives up, so nobody will ever receive.
  runtime.clear(handler, reply)
  Console.print("{runtime.collect(:reclaim_stuck)}")
}
```
```text
blocked, and 0 stuck
1 task stuck with 52,144 bytes (2,048 live, 0 garbage)
  fetch.go:18: 1 task, 52,144 bytes
```

You play each task by making calls in its name. A task keeps its references in numbered *slots*, and calls name those slots, so it can only use what it can reach. A *site* is a named place in your program where tasks wait or take locks.

| For | Calls |
|-|-|
| Tasks | `start`, `spawn`, `finish`, `state` |
| Slots | `peek`, `assign`, `clear` |
| Objects | `new_object`, `load`, `store` |
| Channels | `new_channel`, `send`, `receive`, `select`, `try_select`, `close` |
| Locks | `new_lock`, `new_owned_lock`, `lock`, `unlock`, `queue_length` |
| Timers | `sleep`, `close_after`, `advance`, `until_next_timer`, `now` |
| Waiting | `site`, `resume` |
| Collecting | `collect`, `bytes` |

- A call that has to wait returns `:blocked`. After that or a `sleep`, the task can make no calls until it has been woken and `resume` has returned it.
- A mistake, such as sending on a slot that holds a lock, fails with a `Refusal`.
- Nothing is freed until you call `collect`, which always frees ordinary garbage. With `:reclaim_stuck` it frees the stuck tasks too. With `:keep_stuck` they stay, and are reported again each time.
- A report has a group of stuck tasks for each site. It counts each byte once: as live, as garbage, as one group's, or as shared between groups.
- **Use a Task or a Site only with the Runtime that made it,** or with a copy made later. Any other Runtime, even an earlier copy, may take it for its own. It takes a Task for the one with the same number and row in its table, and otherwise counts it as gone. It takes a Site for the one that it named in the same turn, and only refuses it if it has named too few.

For a larger example, with timeouts and a scheduler's loop, run `stet run demo/main.stet` in this folder. NOTES.md has the finer rules, such as the default sizes and the order of a report.

## Which waiting tasks it won't report
A task is *live* if it can run or is asleep, and whatever a live task can reach is live too. A blocked task is live if it waits on something live, even one channel of several, though an owned lock also needs a live holder. Only the other blocked tasks are reported.

The collector doesn't know what your code will do next, so it misses a task that waits forever in these cases:

- **Live code can still reach its channel or plain lock,** but will never use it. So `clear` a slot when its variable goes out of scope. Anyone may unlock a plain lock, even after the task that took it has finished or got stuck, so use an owned lock (see below) to find those that queue behind it.
- **What it waits on is kept alive by a slot that a live task waits to receive into.** That slot keeps its old contents alive until they're overwritten.
- **It waits for an owned lock whose holder is live, but no longer refers to the lock.** That holder may never be able to unlock it. While live code reaches the lock, its queue isn't reported until the holder finishes or is stuck.

A task that a timer will wake isn't reported either, however far off that is. A timer keeps its channel alive, except while that has a message buffered and no task waits on it, since closing it would hand that message to nobody. If the channel is then freed, the timer stays pending until it's due, and does nothing.

## Owned locks and causes
A lock from `new_owned_lock` can only be unlocked by its *holder*, which is the task that took it or that an unlock handed it to. Anyone else is refused with `not_holder`. So a task that waits for it is only live if both the lock and its holder are. If the holder finishes or is reclaimed, it stays locked for good. `peek` shows either kind of lock as `lock`.

In demo/pile_up.stet, a worker takes the cache's lock and then waits to send on a channel that the server drops. The server still has the lock, and 1,000 requests wait for it. The report names the line to mend:

```text
1,001 tasks stuck with 2,050,144 bytes (2,056 live, 0 garbage)
  cache:12: 1,000 tasks, 2,048,000 bytes
  cache:20: 1 task, 2,144 bytes
  cause: 1,000 tasks behind a holder stuck at cache:20
```

Each task that's stuck on an owned lock is under one of `report.causes`, which has a `kind`, `sites` and `tasks`. The cause is found by going from the lock to its holder, and on likewise while that holder is stuck on an owned lock.

| `kind` | The chain ends | `sites` |
|-|-|-|
| `deadlock` | In a circle, perhaps of one task | Where the circle's tasks wait |
| `stuck_holder` | At a holder that's stuck on anything else, and isn't one of `tasks` | Where that holder waits |
| `abandoned_lock` | At a lock whose holder is gone, or is live although nothing live reaches the lock | Where the lock was taken |

Causes with the most tasks come first. Each collection works them out afresh, so a kept task's cause can change.

## The length of a lock's queue
`queue_length` tells a running task how many tasks wait for a lock of either kind, which it needn't hold. It's refused as an unlock is if the task isn't running or has no lock in that slot. Asking never blocks, so a server can use it to turn requests away when 100 are already waiting.

A task counts from when its `lock` blocks until an unlock hands it the lock, which is before it's resumed. **A task that's stuck on an owned lock counts for good, even once it's reclaimed,** since live tasks can't observe a collection. So after 100 have got stuck, that server goes on turning requests away, even when its reports no longer show them.

## Limits
- Channels, locks and objects are together called *cells*, and can take up to 2^32 words of 32 bits. So can the tasks, at two words each and one for each slot past the sixth.
- One task, object or channel holds up to 2^30 - 1 slots, fields or messages.
- Sizes in bytes are simulated, take no real memory, and can add up to 2^63 - 1. A call that would pass any of these limits is refused with `heap_full`.
- The real memory of cells and tasks is kept for reuse, and is given back once they've stayed below a sixteenth of their peak from one collection to the next. The lists of waits and timers stay at their largest size. A task never moves, so the table of tasks only shrinks as far as the last row that's in use.

## What's proved, and what's only tested
A proof here covers the calls that return. Many of the package's own indexes and sums are checked at run time, and not proved.

**The proofs about a collection assume that it begins on a sound heap, and it's only tested that the heap stays sound.** A heap is *sound* if the package's own records are right: for instance, live cells don't overlap, and a task that was found stuck has stayed stuck. reliance.stet has the whole condition, and tests/soundness.tests checks it after each step of random programs.

- **A task that could still be woken is never reported.** It's proved that no live task is reported, as live.stet defines that word. It's only tested that a task stays in the queue of each thing that it waits on, and that nothing else can wake it.
- **Every other blocked task is reported,** apart from the cases above. It's proved that each one that isn't live is listed exactly once, under the site that's recorded for its wait. Recording that site is only tested.
- **Reclaiming changes nothing that live tasks can observe.** It's proved that a collection leaves each of them in the same state, leaves the clock and the queue of woken tasks alone, and finds every live cell. It's only tested that their slots, those cells and the timers' deadlines stay the same.
- **A reclaim removes every stuck task.** This is proved. It's only tested that `:keep_stuck` leaves them there, and that garbage is freed.
- **Each byte is counted once.** Every count of bytes in a report is only tested. It's proved that a collection's own total of stuck bytes gains just the newly stuck tasks and some cells that aren't live, each once, but not that those are the right cells.
- **A refused call changes nothing.** This is proved, and so is just when each call is accepted (permitted.stet). Which `Refusal` a mistake gets is only tested, as is the exact point at which the table of tasks is full.
- **Only its holder unlocks an owned lock.** It's proved that a new one is free, that taking a free one records the task and its site, and that only the recorded holder can unlock it. The rest of what locks do is only tested, including that they keep others out and pass to the next in line.
- **A task that's stuck on an owned lock has exactly one cause.** This is proved, going by the wait that's recorded for it, and so is that no other task has any. Which cause it has is only tested, as are the causes' kinds, sites and order.
- **A lock's queue has the length given above.** It's proved that a new lock's is 0, and the types show that asking changes nothing and that no length is negative. The rest is only tested, including that asking takes no longer when the queue is long.
- **Messages arrive in order, timers fire in order, and a collection takes linear time.** These are only tested, as is giving memory back.

Some inner parts have proofs of their own, such as moving cells and disarming timers, but the way that they fit together is only tested. `stet prove --list-claims` lists every claim.

Besides examples, the tests compare random programs with a slow model (tests/model.tests). They also run them with and without collections, and have live code try to wake every task (tests/harm.tests). The scripts in test/ try heaps of a million tasks, and `stet test --scripts` runs it all. Only slow/most_bytes.stet, which leaks until the limit on bytes, has to be run by hand.

## Speed
These times are from one core of a shared machine. test/scale.stet and test/server.stet print them.

| Job | Time |
|-|-|
| A first collection of a million tasks | 15 to 150 ms, and 0.5 to 4 s for twenty million |
| The same, in chains or circles of holders | 140 ms to 1 s, and 2 to 14 s for ten million |
| A later collection, beside a cache of a million objects | About 5 ms, or 30 to 40 ms if the cache keeps changing |
| Serving five million requests, and then leaking a million tasks | 1 to 1.8 s, in 101 MB |
| Blocking a task, waking it and resuming it | About 20 ns |

Tasks are quickest with at most six slots. A collection also spends 50 to 100 microseconds on each million empty rows in the table of tasks.

## Finding your way in the code
stuck.stet and the files beside it are one module, and core/ has the structures that it's built on. Cells lie in one list of words (core/arena.stet), and tasks in a table (core/task_table.stet). A collection (collector.stet) takes these steps:

1. It marks what's live, and follows a queue of waiting tasks like any other reference (marking.stet). It passes over old cells that haven't changed (core/settled.stet).
2. It takes stuck tasks out of owned locks' queues (lock_waits.stet), and finds their causes (causes.stet).
3. It groups the stuck tasks (stranded.stet), counts what they hold (core/retention.stet) and makes the report (reporting.stet).
4. It slides the live cells down over the gaps (core/compaction.stet).

A function such as `spec_bytes_of` is the twin that claims use in place of `bytes_of`. It has a value for every input, where the running one may panic. Keep the two apart, so that one slip can't change both.
