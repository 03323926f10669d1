# stuck
A simulated heap of tasks, channels, locks and objects, whose collector finds the tasks that are stuck forever. Marking starts from runnable tasks and pending timers, and adds a blocked task only when it reaches a channel or a lock that the task waits for. The tasks that are left over are grouped by where they began waiting, with the bytes that they hold, and can be reclaimed. If a lock is *owned*, the tasks that pile up behind a stuck holder are found too, and the report names the line to mend.

## Using it
Add the package with `stet add DIR me/stuck`, where DIR is this folder.

You play each task, by making calls in its name. A task keeps its references in numbered *slots*, and calls name those slots, so a task can only use what it can reach.

```stet
import me/stuck { Runtime }

const reply = 0
const page = 1

fn main() {
  var runtime = Runtime()
  handler = runtime.start(slots: 1)
  runtime.new_channel(handler, into: reply)

  // The fetch gets the channel in its first slot, and waits to send a page on it.
  fetch = runtime.spawn(handler, [reply], extra_slots: 1)
  runtime.new_object(fetch, into: page, bytes: 50_000)
  outcome = runtime.send(fetch, runtime.site("fetch.go:18"), reply, from: page)
  Console.print("{outcome}, and {runtime.collect(:keep_stuck).stuck_tasks()} stuck")

  // The handler gives up, so nobody will ever receive.
  runtime.clear(handler, reply)
  Console.print("{runtime.collect(:reclaim_stuck)}")
}
```
```text
blocked, and 0 stuck
1 task stuck with 52,144 bytes (2,048 live, 0 garbage)
  fetch.go:18: 1 task, 52,144 bytes
```

demo/main.stet is a larger example, with timeouts and a scheduler's loop. To run it, use `stet build demo/main.stet -o tmp/demo && tmp/demo`.

| For | Calls |
|-|-|
| Tasks | `start`, `spawn`, `finish`, `state` |
| Slots | `peek`, `assign`, `clear` |
| Objects | `new_object`, `load`, `store` |
| Channels | `new_channel`, `send`, `receive`, `select`, `try_select`, `close` |
| Locks | `new_lock`, `new_owned_lock`, `lock`, `unlock`, `queue_length` |
| Timers | `sleep`, `close_after`, `advance`, `until_next_timer`, `now` |
| Waiting | `site` names a place where tasks wait or take locks, and `resume` returns the next task that has been woken |
| Collecting | `collect(:keep_stuck)` or `collect(:reclaim_stuck)`, and `bytes` |

- A call that has to wait returns `:blocked`. After that or a `sleep`, the task can make no calls until `resume` has returned it.
- A mistake, such as sending on a slot that holds a lock, fails with a `Refusal`.
- **Use a Task or a Site only with the Runtime that made it,** or with a copy made later. A copy from before it was made counts as another Runtime. Another Runtime can't tell it from its own. It takes a Task for its own task of the same number, if that's in the same row of its table, so `b.finish(a's first task)` ends b's first task. Otherwise the task counts as gone. It takes a Site for the one that it named in the same turn, and only refuses it if it has named too few.
- Nothing is freed until you call `collect`. Either policy frees ordinary garbage. A stuck task that's kept is reported again by each collection.
- A report counts each byte once: as live, as garbage, as one group's, or as shared between groups.
- A task whose channel or plain lock is still reachable isn't reported, even if nobody will ever use it. So `clear` a slot when its variable goes out of scope.
- A timer keeps its channel alive, except while that has a message buffered and no task waits on it, since closing it would hand that message to nobody. So a deadline on a dropped outbox hides nothing. If the channel is freed, the timer stays pending until it's due, and then does nothing.

### Owned locks and causes
Anyone may unlock a plain lock, so its queue is live as long as the lock is reached. A lock from `new_owned_lock` can only be unlocked by its *holder*: the task that took it, or that an unlock handed it to. Anyone else is refused with `not_holder`. So a task that waits for it is only live if the lock is reached and its holder is live too. If the holder finishes or is reclaimed, it stays locked for good. `peek` shows either kind as `lock`.

**A live holder counts as live even if it no longer refers to its lock.** It may never be able to unlock it, but while the lock is reached, its queue isn't reported until that holder finishes or is stuck.

In demo/pile_up.stet, a worker takes the cache's lock and then waits to send on a channel that the server drops. The server still has the lock, and 1,000 requests are waiting for it:

```text
1,001 tasks stuck with 2,050,144 bytes (2,056 live, 0 garbage)
  cache:12: 1,000 tasks, 2,048,000 bytes
  cache:20: 1 task, 2,144 bytes
  cause: 1,000 tasks behind a holder stuck at cache:20
```

Each task that's stuck on an owned lock is under one of `report.causes`, which has a `kind`, `sites` and `tasks`. It's found by going from the lock to its holder, and on likewise while that holder is stuck on an owned lock.

| `kind` | The chain ends | `sites` |
|-|-|-|
| `deadlock` | In a circle, perhaps of one task | Where the circle's tasks wait |
| `stuck_holder` | At a holder that's stuck on anything else, and isn't one of `tasks` | Where that holder waits |
| `abandoned_lock` | At a lock whose holder is gone, or is live although nothing live reaches the lock | Where the lock was taken |

Causes with the most tasks come first. Each collection works them out afresh, so a kept task's cause can change.

### The length of a lock's queue
`queue_length` tells a running task how many tasks wait for the lock in one of its slots, whether that's plain or owned. The task needn't hold the lock. Asking never blocks, changes nothing and takes no longer when the queue is long, so a server can shed load with it:

```stet
if runtime.queue_length(request, cache_lock) < 100 {
  _ = runtime.lock(request, runtime.site("cache:12"), cache_lock)
} else {
  runtime.finish(request)
}
```

- A task counts from when its `lock` blocks until an unlock hands it the lock, which is before it's resumed. A free lock's queue has length 0.
- **A task that's stuck on an owned lock counts for good, even once it's reclaimed,** since live tasks can't observe a collection. So that server goes on turning requests away after 100 have stuck behind the lock.
- It's refused as an unlock is if the task isn't running, has no such slot, or has anything but a lock there.

## How it works
Channels, locks and objects lie in one list of 32-bit words (core/arena.stet), and tasks in a table (core/task_table.stet). Each channel and lock has a queue of the tasks that wait for it, which marking follows like any other reference (marking.stet). An owned lock's queue is put off until its holder has been reached (core/pending_locks.stet). What the stuck tasks hold is then traced, which scans no cell more than twice (core/retention.stet), and the live cells slide down over the gaps (core/compaction.stet). Finding the causes follows each link from a waiter to a holder once (causes.stet), and they're put in order by radix sorts (core/ranking.stet). Waiters are numbered as they join a queue, so a lock's length comes from its first and its last (core/waiters.stet), and an owned lock adds its count of those that collections have taken out (core/ownership.stet).

These save work, and change no answer:
- The old part of the heap isn't traced again until it loses a reference, one of its tasks wakes, or live code lets go of it (core/settled.stet).
- A stuck task is traced once, however often it's reported (stranded.stet).
- A task that shares its queues with nobody waits without a list (core/waiters.stet).
- Timers are only sorted as they come due, and those whose channels have been freed cost later collections nothing (core/calendar.stet).
- A collection doesn't look into timers' channels until some channel has had a timer and a buffered message at once (core/arena.stet).
- A load from a large object doesn't wait for its cache miss (core/promise.stet).

test/server.stet serves five million requests beside a cache of a million objects, and then strands a million tasks. On one core of a shared machine, that takes 1 to 1.8 s and 101 MB, with about 5 ms for each collection while it serves. If the cache keeps changing, those collections take 30 to 40 ms.

A first collection takes 15 to 150 ms for a million tasks, depending on the shape of the heap, and 0.5 to 4 s for twenty million. A chain of a million holders of owned locks takes about 140 ms, or up to 1 s if it's shuffled, is a circle with a site for each task, or is split into a million deadlocks. Ten million take 2 to 14 s. Reclaiming a million requests from dropped outboxes that have deadlines takes about 100 ms. Blocking a task, waking it and resuming it takes about 20 ns. A million tasks that each ask for the length of a lock's queue and then join it take about 35 ms. test/scale.stet prints these times.

The cells can take up to 2^32 words, and so can the tasks, at two words each and one for each slot past the sixth. One task, object or channel holds up to 2^30 - 1 slots, fields or messages. Tasks are quickest with at most six slots. Sizes in bytes are simulated, take no real memory, and can add up to 2^63 - 1. Real memory that a collection frees is kept for reuse, and that of the cells and tasks is given back once they've stayed below a sixteenth of their peak from one collection to the next. The lists of waits and timers stay at their largest size. A task never moves, so the task table only shrinks as far as the last row that's in use, and each collection spends 50 to 100 microseconds on each million empty rows before it. Sites that have no stuck tasks cost a collection nothing.

## What's proved, and what's only tested
A proof here covers the calls that return. Many of the package's own indexes and sums are checked at run time, and not proved. Below, a *cell* is a channel, a lock or an object.

**Proved of every call:**
- A refused call changes nothing.
- A call is accepted exactly when its task is running, the slots that it names exist and hold the right kinds of thing, and the call's own conditions are met, such as a known site or room in the heap (permitted.stet). `peek` only needs the task and the slot to exist. Which `Refusal` a mistake gets is only tested, and so is the exact point at which the task table is full.

**Proved of locks:**
- A new owned lock is owned and free. Taking a free one records the task as its holder, and the call's site. Only the recorded holder can unlock it.
- A new lock's queue has length 0. The types of `queue_length` show that asking changes nothing, and that no length is negative.

The rest of what locks do is only tested: that a taken lock keeps others out, that an unlock hands it to the next in line and records that task and its site, and that nothing else changes the holder. So is how a queue's length goes up and down, and that it's 0 whenever the lock is free.

**Proved of a collection, if it begins on a sound heap** (see below). A task or a cell is *live* if a chain of references and wait queues leads to it from a task that can run or is asleep, or from a channel that a timer will close, unless that has a message buffered and nobody in its queue. An owned lock only leads to its queue if its recorded holder is live already, so a circle of holders can't keep itself live (live.stet).

| Proved | Only tested |
|-|-|
| No live task is reported. One reached channel is enough for a task that's in several queues | That a task stays in the queue of each thing that it waits for, and that only those can wake it |
| Every other blocked task is reported exactly once, under the site that's recorded for its wait | That a wait records the site that its call was given |
| Each stuck task that's recorded as waiting for an owned lock is under exactly one cause, and no other task is under any | Which cause that is, the causes' kinds, sites and order, and that a kept task's record stays right |
| Every live task is still there afterward, in the same state, under either policy | That it finds the same things in its slots |
| Marking finds every live cell | That those cells are then kept intact, and that garbage is freed |
| After a reclaim, every stuck task is gone | That they're still there after `:keep_stuck` |
| The clock doesn't move, and the queue of woken tasks doesn't change | That each timer stays pending, with the same deadline |

So the rule that reclaiming changes nothing that the others can observe is only proved of their states, the clock and the queue of woken tasks.

**It's only tested that the heap stays sound,** after any call, including `collect`. A heap is *sound* if the package's own records are right (reliance.stet):
- Live cells don't overlap or refer outside the heap.
- The summary that lets marking skip the old part of the heap hides nothing that's live, and keeps no stuck task alive.
- Each timer's channel is live, or has a message buffered and nobody in its queue. That only happens once the arena has noted a channel with both a timer and a message.
- A stuck task that was kept has stayed stuck, and is listed once.
- Only those tasks are noted as stuck on owned locks, and nobody waits for an owned lock before one has been made.

**Proved of the parts,** with the way that they fit together only tested:

| Part | Proved | Only tested |
|-|-|-|
| Counting bytes once | A collection adds to its own total of stuck bytes just the sizes of the newly stuck tasks and of some cells that marking didn't find, each once | That those are the right cells, that no later collection counts them again, and **every count of bytes in a report.** Those add up to the heap's size only because garbage is worked out as what's left |
| Moving cells | If the kept cells don't overlap, each kept word arrives at its new address, and references between cells follow | That whole cells are kept, and the updating of slots and timers |
| Timers of freed channels | Given the cells that are kept, no timer is left to close any other, and each kept channel that had a timer still has one | That a collection does this whenever it frees such a channel, and that deadlines and their order don't change |
| Making a cell | It reads back as it was made, has fewer than 2^30 references, and leaves the others alone | A channel's buffer |
| A load from a large object | A slot gets what the field held when it was loaded, and keeps it through a store, a spawn, another load and the start of a collection | That it keeps it through the other calls |
| A task that waits without a list | Once it has blocked, marking finds it from each cell that it waits for, and whoever wakes it finds the right case. It displaces nobody | Leaving a queue, and queues that are lists |
| Skipping the old part of the heap | After a store, a buffered message or a new wait there, that cell is no longer skipped. Once that part loses a reference between its own cells, or one of its tasks wakes, all of it is traced again | That nothing else changes that part, or its summary |

**Tested:**

| Rule | Test |
|-|-|
| Every call keeps the heap sound | The proofs' own condition, after each step of random programs (tests/soundness.tests) |
| A task that live code or a timer could wake is never reported | After random programs, every timer fires, live tasks close and unlock all that they can find, and no reported task wakes (tests/harm.tests) |
| A task that neither live code nor a timer can wake is reported | The same, and every other blocked task wakes. Those programs have no owned locks, and no wait that would overwrite a slot (tests/harm.tests). Examples of timers on buffered channels (tests/deadlines.tests) |
| Reclaiming changes nothing that the others can observe | Random programs get the same answers, and the same time until the next timer, with and without collections (tests/harm.tests) |
| Calls and reports do what SPEC.md says | Examples (tests/), and each call and report against a slow model, with up to 65,538 sites and 257 groups (tests/model.tests) |
| Owned locks and causes do what's said above | Examples (tests/owned_locks.tests, tests/causes.tests), and that model, on random programs and on tangles of owned locks |
| A lock's queue has the length that's said above | Examples (tests/queue_lengths.tests), and that model after every step. In random programs, collections change no length, and a lock with a queue can't be taken at once (tests/harm.tests). Counts that pass 2^32 (core/waiters.tests, core/ownership.tests) |
| Asking takes no longer when the queue is long | A million tasks ask and then wait, with each kind of lock (test/scale.stet) |
| Shared bytes are counted once | That model, and random graphs (core/retention.tests) |
| The ways of saving work change no answer | That model, on heaps that keep settling and on a small leaking server, examples (stuck.tests, tests/promises.tests), and the totals from before the package was tuned (test/server.stet) |
| Timers fire in order | Random deadlines, some of whose channels are freed, against a sorted list (core/calendar.tests) |
| A collection is linear, which isn't proved at all | Heaps of a million tasks, in shapes that would take a quadratic collector hours, with chains and circles of holders among them (test/scale.stet). Small heaps, after a million sites or a peak of a million tasks, objects or timers, or with a million timers pending on freed channels (test/shrinking.stet) |
| The real memory of tasks and cells is given back after a peak | A second peak has to allocate as much as the first did (tests/memory.tests) |
| A heap with the most bytes refuses more, and doesn't panic | Each step of random programs, at the limit (stuck.tests), and a leak that's kept until then (slow/most_bytes.stet, which the gate doesn't run) |
