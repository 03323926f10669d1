# Notes

## Open questions
- **Who may unlock a lock?** SPEC.md keeps a task alive when live code can reach what it waits on, so any task that reaches a lock may unlock it, as in Go. Two tasks that deadlock on a pair of locks are therefore reported only once no live task can reach either lock. If only the holder could unlock, they could be reported sooner.
- **Whose are the bytes that two groups share?** SPEC.md only says that they're counted once. They're given to neither group, and the report has one figure for them, so a group's bytes are what mending that one place would free.
- **Are there globals?** SPEC.md's roots are runnable tasks and pending timers, so there are none. A global is an object that each task is handed.
- **Should a Task or a Site from another Runtime be refused?** Today it can be taken for one of this Runtime's, as README.md warns. Going back to a saved copy does the same to those that were made since, so a call can block the wrong task, and a report can name the wrong place. A Runtime is a plain value, and two new ones are identical, so telling them apart needs an id from outside. A random one would make every importer grant a port, and one from the caller would only help those who thought to pass it. A Site alone could carry a hash of its name, at the cost of a lookup in each call that may wait.
- **Does rule 6 count the empty rows of the task table?** It does today, up to the last row in use, since a task never moves. So one task that's left from a peak of a million adds 50 to 100 microseconds to each collection, and keeps the table's 40 MB. Avoiding that would cost every call a lookup.
- **Should the memory of waits and timers be given back after a peak?** SPEC.md doesn't say. It's kept for reuse, so it doesn't creep up, but a million tasks that were stuck on one channel leave about 40 MB once they're reclaimed, and a million timers up to 25 MB. Giving it back would mean renumbering the waits that remain, and keeping track of the timers' peak.

## Rules that must always hold
1. A task that live code could still wake is never reported.
2. A task that waits on several channels is live if any one of them is reached.
3. Every task that waits only on what nothing live can reach is reported, once, under the place where it began waiting.
4. Reclaiming stuck tasks changes nothing that the others can observe.
5. No byte is counted twice, and bytes that live code can reach are never blamed on a stuck task.
6. A collection takes time in proportion to the heap, whatever its shape.
7. A call that's refused changes nothing.

## Other rules
- Queues are first come, first served, and a select does its first case that's ready. Nothing is random, so a caller who wants Go's fairness shuffles the cases.
- A send on a closed channel ends with `closed`, and closing a channel twice is refused. Neither ends the task.
- A select with no cases waits forever, and is reported. A wait on an empty slot is refused.
- A lock stays locked when the task that took it finishes or is reclaimed.
- A timer can't be canceled. Until it fires, it keeps its channel and what's buffered there alive, even if the channel is already closed.
- Timers that are due together fire in the order that they were set.
- The clock and deadlines stop at the largest Duration, which is about 36,000 years.
- A stuck task that's kept is reported again by each collection. What only it holds takes no words, so it only counts toward `heap_full` by its bytes.
- Groups are listed by their bytes, largest first, and then in the order that their sites were named.
- Unless the caller gives a size, a task is 2,048 bytes, a channel 96 and a lock 8. A size is at most 2^32 - 1 bytes.
