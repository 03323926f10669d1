// The collector. It treats a blocked task as dead until marking reaches a channel or a lock that
// the task waits for.
part of stuck

// What a collection does with the stuck tasks that it reports. Those that it keeps can be looked at
// with `peek`, and are reported again next time.
pub type Policy = keep_stuck | reclaim_stuck

// Reports the tasks that nothing can ever wake, and frees garbage. It takes time in proportion to
// the heap. A task that's reclaimed takes no last steps, so a lock that it took stays locked.
pub fn Runtime.collect(edit self, policy: Policy) -> Report {
  var rows = @table.occupied(), tracer = Tracer(@arena)
  rows.remove_all(@stranded.rows)
  var unreached = copy rows
  live_bytes = @mark_live(edit tracer, edit unreached)
  rows.remove_all(unreached)

  @strand(unreached, tracer.kept, policy)
  report = @report(policy, live_bytes)
  @total_bytes = live_bytes
  match policy {
    :keep_stuck => @total_bytes += report.stuck_bytes()
    :reclaim_stuck => @reclaim_stranded()
  }

  @table.trim()
  @keep_only(take tracer.kept, rows)
  report
}

// Marks all that live code can reach or wake, and returns its size. `unreached` begins as the
// rows of the tasks that weren't known to be stuck, and ends as those of the ones that are.
fn Runtime.mark_live(self, edit tracer: Tracer, edit unreached: Marks) -> Int {
  var bytes = 0
  (copy unreached).each(row => {
    // A task that's asleep is what its pending timer holds.
    if not @table.rows[row].has_state(:blocked) {
      bytes += @reach_task(edit tracer, edit unreached, row)
    }
  })

  @timers.each_channel(channel => { tracer.reach(channel) })

  // A wait queue is followed like any other reference, when its cell is scanned. That's what saves
  // going over the blocked tasks again and again until no more of them come to life.
  while tracer.next(@arena) is some(cell) {
    bytes += @arena.bytes_of(cell)
    for reference in @arena.references(cell) { tracer.reach(reference) }
    @waiters.each_in(@arena, cell, row => {
      bytes += @reach_task(edit tracer, edit unreached, row)
    })
  }

  bytes
}

// Returns the task's size, or 0 if it had been reached already.
inline fn Runtime.reach_task(self, edit tracer: Tracer, edit unreached: Marks, row: Row) -> Int {
  if not unreached.remove(row) { return 0 }
  @table.each_reference(row, cell => { tracer.reach(cell) })
  @table.rows[row].bytes
}

fn Runtime.report(edit self, policy: Policy, live_bytes: Int) -> Report {
  var groups = @groups(policy)
  groups.sort_by_int(group => -group.bytes)  // This is a radix sort, so it's linear too.
  shared_bytes = @stranded.ledger.shared_bytes()
  garbage_bytes = @total_bytes - live_bytes - groups.sum(group => group.bytes) - shared_bytes
  Report { groups, shared_bytes, live_bytes, garbage_bytes }
}

// Frees the unmarked cells, and updates every address that's kept outside the arena.
fn Runtime.keep_only(edit self, take kept: Kept, live_rows: Marks) {
  moves = compaction.slide(edit @arena, kept) else return
  @table.relocate(live_rows, moves)
  @timers.relocate(moves)
  @stranded.ledger.relocate(moves)
}
