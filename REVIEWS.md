# Reviews

## 2027-01-08, at 5d33e0b
**No bug found.**

### What I tried
All of it went through built programs that import the package.
- **A second model,** written apart from the project's own. It agreed on every answer, refusal and report of 26,000 random programs, with 52 million calls and 3.8 million collections. They mixed both kinds of lock, `queue_length`, selects, both policies, wide tasks, large objects, up to 65,540 sites, tied timers, the end of the clock, and slots as far out as an Int goes.
- **Lengths of queues.** Ten million hand-overs took about as long with a million waiting as with 2, for each kind of lock, and every length was right. So was that of a queue that never emptied in more than 2^32 hand-overs.
- **Heaps with known answers and many ties,** at a quarter of a million, one million and four million: deadlocks of 2, 30 and 1,000 tasks that differ only in their last site, one huge deadlock among many small ones, one holder of every lock, and one channel with all of a select's cases and all of the timers. The counts were right. Four times the size took 4 to 9 times as long, and 3.7 s at most.
- **Limits.** An object of 2^30 - 1 fields kept its last one through a collection that moved it. Larger objects, channels and tasks were refused. I didn't fill a heap to its 2^32 words.
- README.md's first example, in a new project after `stet add`, and demo/pile_up.stet.

### For the owner to decide
Both are as NOTES.md says, but could hurt a user.
1. **After a reclaim, a server can turn every request away while its reports show nothing wrong.** A worker takes an owned lock and sticks. Of 1,000 requests that only wait if the length is below 100, 100 wait. A reclaim reports them and their cause, once. The length stays 100, so the next 1,000 are all turned away, and the next report has "0 tasks stuck" and no cause. Should it stay so? Lowering the length would let live tasks observe a reclaim, and the requests that it let in would only stick too.
2. **A timer that has nothing left to do can hide a stuck task.** A task waits on channel X. Main puts X in the buffer of channel Y, calls `close_after` on Y with 24 hours, closes Y itself, and finishes. Nothing can ever run again, but collections report "0 tasks stuck" and 2,240 bytes live until the 24 hours have passed. Should a timer let go of a channel that's already closed?

### What's called proved
In a scratch copy I made four slips, and the claims of each function that I changed were still proved. README.md didn't make it plain that only tests cover these:
- `lock` never marks a free lock as locked, so any number of tasks can take it.
- A report doubles each group's bytes. Its figures still add up, since garbage is whatever is left.
- A collection frees every cell after marking the live ones.
- A collection that moves any cell drops every timer.
