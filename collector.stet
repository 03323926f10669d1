// The collector. It treats a blocked task as dead until marking reaches a channel or a lock that
// the task waits for.
part of stuck

// What a collection does with the stuck tasks that it reports. Those that it keeps can be looked at
// with `peek`, and are reported again next time.
pub type Policy = keep_stuck | reclaim_stuck

// Reports the tasks that nothing can ever wake, and frees garbage. It takes time in proportion to
// the heap. A task that's reclaimed takes no last steps, so a lock that it took stays locked.
pub fn Runtime.collect(edit self, policy: Policy) -> Report {
  var unreached = @table.occupied(), tracer = Tracer(@arena)
  live_bytes = @mark_live(edit tracer, edit unreached)
  live = copy tracer.kept

  stuck = @stuck_by_site(unreached, live.marks)
  held = retention.measure(@arena, edit tracer, stuck.roots)
  report = @report(stuck.groups, held, live_bytes)

  match policy {
    :keep_stuck => {
      @total_bytes = live_bytes + report.stuck_bytes()
      @keep_only(tracer.kept)
    }
    :reclaim_stuck => {
      unreached.each(row => @reclaim(row))
      @total_bytes = live_bytes
      @keep_only(live)
    }
  }

  report
}

// Marks all that live code can reach or wake, and returns its size. `unreached` begins as every
// task's row, and ends as those of the stuck ones.
fn Runtime.mark_live(self, edit tracer: Tracer, edit unreached: Marks) -> Int {
  var bytes = 0
  (copy unreached).each(row => {
    // A task that's asleep is what its pending timer holds.
    if not @table.rows[row].has_state(:blocked) {
      bytes += @reach_task(edit tracer, edit unreached, row)
    }
  })

  @timers.each_channel(channel => { tracer.reach(channel) })

  // A wait queue is followed like any other reference, when its cell is scanned. That's what saves
  // going over the blocked tasks again and again until no more of them come to life.
  while tracer.next(@arena) is some(cell) {
    bytes += @arena.bytes_of(cell)
    for reference in @arena.references(cell) { tracer.reach(reference) }
    @waiters.each_in(@arena, cell, row => {
      bytes += @reach_task(edit tracer, edit unreached, row)
    })
  }

  bytes
}

// Returns the task's size, or 0 if it had been reached already.
inline fn Runtime.reach_task(self, edit tracer: Tracer, edit unreached: Marks, row: Row) -> Int {
  if not unreached.remove(row) { return 0 }
  @table.each_reference(row, cell => { tracer.reach(cell) })
  @table.rows[row].bytes
}

// The groups, each with only its tasks' own bytes, and what their slots refer to that isn't live.
data Stuck { groups: List<Group>, roots: List<List<Address>> }

// The groups are in the order that their sites were named.
fn Runtime.stuck_by_site(self, rows: Marks, live: Marks) -> Stuck {
  var groups = List.filled(@sites.size, Group { site: "", tasks: [], bytes: 0 })
  var roots = List.filled(@sites.size, List<Address>())
  rows.each(row => {
    site = @waiters.site_of(@table, row)
    groups[site].tasks.push(@table.task_at(row))
    groups[site].bytes += @table.rows[row].bytes
    @table.each_reference(row, cell => {
      if not live.has(cell) { roots[site].push(cell) }
    })
  })

  for name, site in @sites {
    if not groups[site.index].tasks.is_empty() { groups[site.index].site = name }
  }

  Stuck { groups, roots }
}

fn Runtime.report(
  self,
  take groups: List<Group>,
  held: retention.Retention,
  live_bytes: Int,
) -> Report {
  for index, edit group in groups { group.bytes += held.by_group[index] }
  groups.retain(group => not group.tasks.is_empty())
  groups.sort_by_int(group => -group.bytes)  // This is a radix sort, so it's linear too.
  garbage_bytes = @total_bytes - live_bytes - groups.sum(group => group.bytes) - held.shared
  Report { groups, shared_bytes: held.shared, live_bytes, garbage_bytes }
}

// No live task can notice this, since every queue that a stuck task is in belongs to a cell that
// marking didn't reach.
fn Runtime.reclaim(edit self, row: Row) {
  @waiters.forget(@table, row)
  @table.reclaim(row)
}

// Frees the unmarked cells, and updates every address that's kept outside the arena.
fn Runtime.keep_only(edit self, take kept: Kept) {
  @table.trim()
  moves = compaction.slide(edit @arena, kept) else return
  @table.relocate(moves)
  @timers.relocate(moves)
}
