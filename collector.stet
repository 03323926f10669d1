// A collection marks what's live, reports the tasks that are left, and frees the rest.
part of stuck

// What a collection does with the stuck tasks that it reports. Those that it keeps can be looked at
// with `peek`, and are reported again next time.
pub type Policy = keep_stuck | reclaim_stuck

// Reports the tasks that nothing can ever wake, and frees garbage. It takes time in proportion to
// the heap. A task that's reclaimed takes no last steps, so a lock that it took stays locked.
pub fn Runtime.collect(edit self, policy: Policy) -> Report {
  @prepare_to_collect()
  var rows = copy @table.taken
  rows.remove_all(@stranded.rows)
  Marking { tracer, unreached, bytes: live_bytes, .. } = take @mark_live(rows)
  first_dead = tracer.kept.first_gap()
  @fence.consider(first_dead)

  @strand(unreached, tracer.kept.marks, first_dead, policy)
  report = @report(policy, live_bytes)
  @total_bytes = live_bytes
  match policy {
    :keep_stuck => @total_bytes += report.stuck_bytes()
    :reclaim_stuck => @reclaim_stranded()
  }

  @table.trim()
  rows.remove_all(unreached)
  rows.remove_all(@settled.rows)  // What they hold doesn't move.
  @keep_only(take tracer.kept, rows)
  report
}

fn Runtime.prepare_to_collect(edit self) {
  @promise.keep(@arena, edit @table)
  @most_words.release(edit @arena.words)
  @most_rows.release(edit @table.rows)
  @table.release_vacant()
}

// The runtime as a collection would begin to mark it. Only claims and tests use this.
fn Runtime.prepared(self) -> Runtime {
  var runtime = copy self
  runtime.prepare_to_collect()
  runtime
}

fn Runtime.report(edit self, policy: Policy, live_bytes: Int) -> Report {
  var groups = @groups(policy)
  groups.sort_by_int(group => -group.bytes)  // This is a radix sort, so it's linear too.
  shared_bytes = @stranded.ledger.shared_bytes()
  garbage_bytes = @total_bytes - live_bytes - groups.sum(group => group.bytes) - shared_bytes
  Report { groups, shared_bytes, live_bytes, garbage_bytes }
}

// Frees the unmarked cells, and updates every address that's kept outside the arena.
fn Runtime.keep_only(edit self, take kept: Kept, rows: Marks) {
  moves = compaction.slide(edit @arena, kept) else return
  @table.relocate(rows, moves)
  @timers.relocate(moves)
  @stranded.ledger.relocate(moves)
}
