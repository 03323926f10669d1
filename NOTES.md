# Notes

## Open questions
None.

## Rules that must always hold
1. A task that live code or a timer could still wake is never reported.
2. A task that waits on several channels is live if any one of them is reached.
3. Every task that waits only on what nothing live can reach, or on an owned lock whose holder isn't live, is reported, once, under the place where it began waiting.
4. No collection, even one that reclaims stuck tasks, changes what live tasks can observe, or when the next timer is due.
5. No byte is counted twice, and bytes that live code can reach are never blamed on a stuck task.
6. A collection takes time in proportion to the heap, whatever its shape and however long the chains of holders are. That may include the task table's empty rows, up to the last row in use.
7. A call that's refused changes nothing.
8. Only its holder ever unlocks an owned lock.
9. Every task that's stuck on an owned lock is listed under exactly one cause.
10. Asking for the length of a lock's queue changes nothing, and takes no longer when the queue is long.
11. A free lock's queue has length 0, and no length is ever negative.

## Other rules
- Queues are first come, first served, and a select does its first case that's ready. Nothing is random, so a caller who wants Go's fairness shuffles the cases.
- A send on a closed channel ends with `closed`, and closing a channel twice is refused. Neither ends the task.
- A select with no cases waits forever, and is reported. A wait on an empty slot is refused.
- A lock stays locked when the task that took it finishes or is reclaimed. Any task that reaches a plain lock may unlock it, but an owned one then stays locked for good.
- An owned lock's holder is the task that took it, or that an unlock handed it to, even before that task is resumed. It was taken at the site of that task's call to `lock`.
- A task that waits for an owned lock is live only if the lock is reached and its holder is live. Holding is no reference, in either direction. A live holder counts even if it no longer refers to the lock.
- The length of a lock's queue goes up by one when a call to take the lock blocks, and down by one when an unlock hands it over, even before that task is resumed. Nothing else changes it. So a task that's stuck on an owned lock still counts once it has been reported, and even once it has been reclaimed, as rule 4 requires.
- Any running task that refers to a lock may ask for that length. It's refused as an unlock is if the task isn't running or has no lock in that slot.
- `peek` shows an owned lock as `lock`, like a plain one.
- A cause is where the chain from a stuck task's owned lock to its holder, and so on, ends: in a deadlock, at a holder that's stuck on anything else, or at an abandoned lock. Causes of the same kind with the same sites are one. Each collection works them out afresh.
- Causes are listed by their tasks, most first, then in that order of kinds, and then by their lists of sites, in the order that the sites were named. A list comes before a longer one that begins with it.
- There are no globals. A global is an object that each task is handed.
- While a channel has any message buffered, even a signal, and no task waits on it, its timers keep nothing alive, whether it's open or closed. It and its messages count as they would with no timer. Any other channel is kept alive by its timers.
- A timer can't be canceled. It stays pending until it's due, even if its channel has been freed, and then does nothing.
- Timers that are due together fire in the order that they were set.
- The clock and deadlines stop at the largest Duration, which is about 36,000 years.
- A stuck task that's kept is reported again by each collection. What only it holds takes no words, so it only counts toward `heap_full` by its bytes.
- Groups are listed by their bytes, largest first, and then in the order that their sites were named.
- Unless the caller gives a size, a task is 2,048 bytes, a channel 96 and a lock of either kind 8. A size is at most 2^32 - 1 bytes.
