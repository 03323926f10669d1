# Reviews

## 2027-01-08, at 5d33e0b
**No bug found.**

### What I tried
All of it went through built programs that import the package.
- **A second model,** written apart from the project's own. It agreed on every answer, refusal and report of 26,000 random programs, with 52 million calls and 3.8 million collections. They mixed both kinds of lock, `queue_length`, selects, both policies, wide tasks, large objects, up to 65,540 sites, tied timers, the end of the clock, and slots as far out as an Int goes.
- **Lengths of queues.** Ten million hand-overs took about as long with a million waiting as with 2, for each kind of lock, and every length was right. So was that of a queue that never emptied in more than 2^32 hand-overs.
- **Heaps with known answers and many ties,** at a quarter of a million, one million and four million: deadlocks of 2, 30 and 1,000 tasks that differ only in their last site, one huge deadlock among many small ones, one holder of every lock, and one channel with all of a select's cases and all of the timers. The counts were right. Four times the size took 4 to 9 times as long, and 3.7 s at most.
- **Limits.** An object of 2^30 - 1 fields kept its last one through a collection that moved it. Larger objects, channels and tasks were refused. I didn't fill a heap to its 2^32 words.
- README.md's first example, in a new project after `stet add`, and demo/pile_up.stet.

### For the owner to decide
Both are as NOTES.md says, but could hurt a user.
1. **After a reclaim, a server can turn every request away while its reports show nothing wrong.** A worker takes an owned lock and sticks. Of 1,000 requests that only wait if the length is below 100, 100 wait. A reclaim reports them and their cause, once. The length stays 100, so the next 1,000 are all turned away, and the next report has "0 tasks stuck" and no cause. Should it stay so? Lowering the length would let live tasks observe a reclaim, and the requests that it let in would only stick too.
2. **A timer that has nothing left to do can hide a stuck task.** A task waits on channel X. Main puts X in the buffer of channel Y, calls `close_after` on Y with 24 hours, closes Y itself, and finishes. Nothing can ever run again, but collections report "0 tasks stuck" and 2,240 bytes live until the 24 hours have passed. Should a timer let go of a channel that's already closed?

### What's called proved
In a scratch copy I made four slips, and the claims of each function that I changed were still proved. README.md didn't make it plain that only tests cover these:
- `lock` never marks a free lock as locked, so any number of tasks can take it.
- A report doubles each group's bytes. Its figures still add up, since garbage is whatever is left.
- A collection frees every cell after marking the live ones.
- A collection that moves any cell drops every timer.

## 2027-01-08, at c709aeb
**No bug found.** This review looked where the one above didn't.

### What I tried
All of it went through a separate project that got the package by `stet add`.
- **A heap filled to its 2^32 words,** with an owned lock's queue, a buffer, a timer and a stuck task's cells at the very top. It refused more, had room again after a collection, and gave the right bytes, slots and lengths before and after every cell moved. That took 18 GB, and up to 19 s a collection.
- **Long-lived heaps, against a model in Python.** It agreed on every answer and report of 1,000 programs, with 70 million calls and 175,000 collections. They had up to 7,000 live cells and 3,000 tasks, and went from leaving the old part of the heap alone to changing it all the time. They also rolled back to copies of the Runtime, kept stuck tasks over many collections, and had up to 600 sites and sizes of 2^32 - 1 bytes.
- **Two million timers, against a sorted list,** in eight spreads from a millisecond to 40 days, some nearly all ties, while collections moved their channels. All fired in order, within 3 s.
- **Changing one argument, at half a million and two million:** 30 or 31 fields, 6 or 7 slots, a buffer of 0, 1 or 100,000 behind a long queue, holders in every row or every 64th or 1,024th, groups whose sizes tie, and tasks that hold every link of a list. The answers were right. Four times the size took 4 to 8 times as long, and 1.5 s at most.
- **An importer's other builds.** A leak of 300,000 tasks gave the same report in a plain build, a test, a release and a Python wheel, and `stet prove deps` passed. JavaScript and Wasm libraries build, but I didn't run them.
- Sites with odd names, such as empty ones or ones with a comma or a newline. Each is its own site, and is printed as it is.

### For the owner to decide
All are as README.md or NOTES.md says, but could hurt a user.
1. **After a rollback, an old handle silently means something else.** Copy a Runtime, name the site "fetch.go:18" and start task A. Go back to the copy, name "cache.go:12" and start task B. A task that then sticks at the first site is reported at "cache.go:12", and `finish(A)` ends B. Should such handles be refused? Each would have to carry more than a number.
2. **Two pile-ups that can never move aren't reported.** In each, the server still has a lock that a worker took, and 1,000 requests wait for it. Collections report "0 tasks stuck" and 2 MB live.
   - The lock is plain, and the worker has finished. The server could unlock it, so SPEC.md requires this. An owned lock finds all 1,000.
   - The lock is owned, and the worker runs on but has cleared its only slot for it. Nothing links it to the server, so it can never unlock it, yet it counts as a live holder. Is that good enough? Telling would need a trace from each holder.
3. **The timer in question 2 above hides a stuck task even if Y is still open,** as long as only the timer refers to Y. Closing Y hands its buffer to nobody. So letting go of closed channels would mend only part of that.
