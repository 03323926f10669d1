# Notes

## Open questions
- **Who may unlock a lock?** SPEC.md keeps a task alive when live code can reach what it waits on, so any task that reaches a lock may unlock it, as in Go. Two tasks that deadlock on a pair of locks are therefore reported only once no live task can reach either lock. If only the holder could unlock, they could be reported sooner.
- **Whose are the bytes that two groups share?** SPEC.md only says that they're counted once. They're given to neither group, and the report has one figure for them, so a group's bytes are what mending that one place would free.
- **Are there globals?** SPEC.md's roots are runnable tasks and pending timers, so there are none. A global is an object that each task is handed.

## Rules that must always hold
1. A task that live code could still wake is never reported.
2. A task that waits on several channels is live if any one of them is reached.
3. Every task that waits only on what nothing live can reach is reported, once, under the place where it began waiting.
4. Reclaiming stuck tasks changes nothing that the others can observe.
5. No byte is counted twice, and bytes that live code can reach are never blamed on a stuck task.
6. A collection takes time in proportion to the heap, whatever its shape.
7. A call that's refused changes nothing.
