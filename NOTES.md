# Notes

## Open questions
None.

## Rules that must always hold
1. A task that live code or a timer could still wake, through any one of the things that it waits on, is never reported.
2. Every task that waits only on what nothing live can reach, or on an owned lock whose holder isn't live, is reported, once, under the place where it began waiting. If it's stuck on an owned lock, it's also listed under exactly one cause.
3. No collection, even one that reclaims stuck tasks, changes what live tasks can observe, or when the next timer is due.
4. No byte is counted twice, and bytes that live code can reach are never blamed on a stuck task.
5. A collection takes time in proportion to the heap, whatever its shape and however long the chains of holders are. That may include the task table's empty rows, up to the last row in use.
6. A call that's refused changes nothing.
7. Only its holder ever unlocks an owned lock.
8. The length of a lock's queue is never negative, and is 0 if the lock is free. Asking for it changes nothing, and takes no longer when the queue is long.

## Other rules
- Queues are first come, first served, and a select does its first case that's ready. Nothing is random, so a caller who wants Go's fairness shuffles the cases.
- A send on a closed channel ends with `closed`, and closing a channel twice is refused. Neither ends the task.
- A select with no cases waits forever, and is reported. A wait on an empty slot is refused.
- Even a plain lock stays locked when the task that took it finishes or is reclaimed.
- A task that's handed an owned lock is its holder even before it's resumed, and counts as having taken it at the site of its own call to `lock`.
- Holding a lock is no reference, in either direction.
- There are no globals. A global is an object that each task is handed.
- A timer can't be canceled. Timers that are due together fire in the order that they were set.
- For what a timer keeps alive, a buffered signal counts as a message, and a closed channel is like an open one.
- The clock and deadlines stop at the largest Duration, which is about 36,000 years.
- What only a kept stuck task holds takes no words, so it only counts toward `heap_full` by its bytes.
- Groups are listed by their bytes, largest first, and then in the order that their sites were named.
- Causes of the same kind with the same sites are one. Those with equally many tasks are listed by kind (deadlocks, stuck holders, abandoned locks), and then by their lists of sites, in the order that the sites were named. A list comes before a longer one that begins with it.
- Unless the caller gives a size, a task is 2,048 bytes, a channel 96 and a lock of either kind 8. A size is at most 2^32 - 1 bytes.
