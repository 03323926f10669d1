// The collector. It treats a blocked task as dead until marking reaches a channel or a lock that
// the task waits for.
part of stuck

// What a collection does with the stuck tasks that it reports. Those that it keeps can be looked at
// with `peek`, and are reported again next time.
pub type Policy = keep_stuck | reclaim_stuck

// Reports the tasks that nothing can ever wake, and frees garbage. It takes time in proportion to
// the heap. A task that's reclaimed takes no last steps, so a lock that it took stays locked.
pub fn Runtime.collect(edit self, policy: Policy) -> Report {
  var tracer = Tracer(@arena)
  live_bytes = @mark_live(edit tracer)
  live = copy tracer.marks

  stuck = @stuck_by_site(live)
  frames = stuck.map(found => found.rows.map(row => @table.rows[row].frame))
  held = retention.measure(@arena, edit tracer, frames)
  report = @report(stuck, held, live_bytes)

  match policy {
    :keep_stuck => @keep_only(tracer.marks)
    :reclaim_stuck => {
      for found in stuck {
        for row in found.rows { @reclaim(row) }
      }

      @keep_only(live)
    }
  }

  report
}

// Marks all that live code can reach or wake, and returns its size.
fn Runtime.mark_live(self, edit tracer: Tracer) -> Int {
  for record in @table.rows {
    // A task that's asleep is what its pending timer holds.
    if record.state is :running | :woken | :asleep { tracer.reach(record.frame) }
  }

  @timers.each_channel(channel => { tracer.reach(channel) })

  // A wait queue is followed like any other reference, when its cell is scanned. That's what saves
  // going over the blocked tasks again and again until no more of them come to life.
  var bytes = 0
  while tracer.next(@arena) is some(cell) {
    bytes += @arena.bytes_of(cell)
    for reference in @arena.references(cell) { tracer.reach(reference) }
    match @arena.kind(cell) {
      :channel => {
        @reach_waiters(edit tracer, cell + arena.receivers_word)
        @reach_waiters(edit tracer, cell + arena.senders_word)
      }
      :lock => @reach_waiters(edit tracer, cell + arena.lockers_word)
      :object | :task => {}
    }
  }

  bytes
}

fn Runtime.reach_waiters(self, edit tracer: Tracer, queue: Address) {
  @waiters.each_in(@arena, queue, wait => { tracer.reach(@table.rows[wait.row].frame) })
}

data StuckAt { site: Text, rows: List<Row> }

// Groups the blocked tasks that marking didn't reach, in the order that their sites were named.
fn Runtime.stuck_by_site(self, live: Marks) -> List<StuckAt> {
  var by_site = List.filled(@sites.size, List<Row>())
  for row, record in @table.rows {
    if record.state is :blocked and not live.has(record.frame) {
      by_site[record.site].push(u32(row))
    }
  }

  @sites.filter_map((name, site) => {
    rows = by_site[site.index].take()
    if rows.is_empty() { none } else { StuckAt { site: name, rows } }
  })
}

fn Runtime.report(self, stuck: [StuckAt], held: retention.Retention, live_bytes: Int) -> Report {
  var groups = List.filled_by(stuck.size, index => Group {
    site: stuck[index].site,
    tasks: stuck[index].rows.map(row => @table.task_at(row)),
    bytes: held.by_group[index],
  })

  groups.sort_by_int(group => -group.bytes)  // This is a radix sort, so it's linear too.
  garbage_bytes = @arena.bytes - live_bytes - held.by_group.sum() - held.shared
  Report { groups, shared_bytes: held.shared, live_bytes, garbage_bytes }
}

// No live task can notice this, since every queue that a stuck task is in belongs to a cell that
// marking didn't reach.
fn Runtime.reclaim(edit self, row: Row) {
  @waiters.withdraw(edit @arena, @table.rows[row].first_waiter)
  @table.remove(row)
}

// Frees the unmarked cells, and updates every address that's kept outside the arena.
fn Runtime.keep_only(edit self, kept: Marks) {
  moves = kept.moves()
  if moves.word_count == @arena.words.size { return }

  compaction.slide(edit @arena, kept, moves)
  for edit record in @table.rows { record.frame = moves.new_address(record.frame) }
  @waiters.relocate(moves)
  @timers.relocate(moves)
}
