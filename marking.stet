// Marking, which treats a blocked task as dead until it reaches a channel or a lock that the task
// waits for.
//
// It goes over the heap in three parts, so that it can pass over the old cells if they're settled
// (core/settled.stet): the new cells that the roots lead to, then the old ones that those refer to,
// and last whatever the old ones lead on to.
part of stuck

type Marking {
  tracer: Tracer,
  unreached: Marks,  // The rows of the tasks that may yet be stuck.
  fence: Address,    // A cell before this is only added to `entries`, and not followed.
  entries: List<Address> = [],
  bytes: Int = 0,
}

// Marks all that live code can reach or wake. `rows` are the tasks that aren't known to be stuck.
fn Runtime.mark_live(edit self, rows: Marks) -> Marking {
  var marking = Marking { tracer: Tracer(@arena), unreached: rows, fence: @fence.at }
  @mark_roots(edit marking)
  @follow(edit marking)

  entries = marking.entries.take()
  if @settled.end == @fence.at and @settled.is_reached_from(entries) {
    marking.tracer.kept.marks.add_range(null, @fence.at - 2)
  } else {
    @settled = @mark_old(edit marking, entries)
  }

  marking.bytes += @settled.bytes
  marking.unreached.remove_all(@settled.rows)
  old_end = marking.tracer.kept.first_gap()

  marking.fence = null
  for cell in @settled.exits {
    marking.tracer.kept.add_body(@arena, cell)
    @scan(edit marking, cell)
  }

  @follow(edit marking)
  if old_end < @fence.at {
    @settled = Settled.nothing()
    @fence.pull_back(old_end)
  }

  marking
}

fn Runtime.mark_roots(self, edit marking: Marking) {
  var rows = copy marking.unreached
  rows.remove_all(@settled.rows)
  for row in rows.iter() {
    // A task that's asleep is what its pending timer holds.
    if not @table.rows[row].has_state(:blocked) { @reach_task(edit marking, row) }
  }

  for channel in @timers.channels() { marking.reach(channel) }
}

inline fn Marking.reach(edit self, cell: Address) {
  if cell >= @fence { @tracer.reach(cell) } else if cell != null { @entries.push(cell) }
}

inline fn Runtime.reach_task(self, edit marking: Marking, row: Row) {
  if not marking.unreached.remove(row) { return }
  marking.bytes += @table.rows[row].bytes
  @table.each_reference(row, cell => marking.reach(cell))
}

fn Runtime.follow(self, edit marking: Marking) {
  while marking.tracer.next(@arena) is some(cell) {
    marking.bytes += @arena.bytes_of(cell)
    @scan(edit marking, cell)
  }
}

// A wait queue is followed like any other reference, when its cell is scanned. That's what saves
// going over the blocked tasks again and again until no more of them come to life.
inline fn Runtime.scan(self, edit marking: Marking, cell: Address) {
  if not @arena.is_bare(cell) {
    for reference in @arena.references(cell) { marking.reach(reference) }
  }

  if @arena.has_flag(cell, arena.waiting_flags) {
    for row in @waiters.iter(@arena, cell) { @reach_task(edit marking, row) }
  }
}

// Marks the old cells that these ones lead to without crossing the fence, and sums them up.
fn Runtime.mark_old(self, edit marking: Marking, entries: [Address]) -> Settled {
  var settled = Settled(@fence.at, @table.rows.size), seen_rows = Marks(@table.rows.size)
  var starts = List<Address>(), is_start = Marks(@fence.at)
  edit tracer = marking.tracer
  for entry in entries {
    if tracer.kept.marks.has(entry) or not is_start.add(entry) { continue }
    tracer.reach(entry)
    @follow_old(edit tracer, edit settled, edit seen_rows)

    // It loses its mark for now. If a later start marks it again, it needn't be an anchor.
    _ = tracer.kept.marks.remove(entry)
    settled.add_bytes(-Int(@arena.bytes_of(entry)))
    starts.push(entry)
  }

  for start in starts {
    if tracer.kept.marks.add(start) {
      settled.add_bytes(@arena.bytes_of(start))
      settled.add_anchor(start)
    }
  }

  settled
}

fn Runtime.follow_old(self, edit tracer: Tracer, edit settled: Settled, edit seen_rows: Marks) {
  while tracer.next(@arena) is some(cell) {
    settled.add_bytes(@arena.bytes_of(cell))
    var is_exit = false
    for reference in @arena.references(cell) {
      if reference < settled.end { tracer.reach(reference) } else { is_exit = true }
    }

    if @arena.has_flag(cell, arena.waiting_flags) {
      for row in @waiters.iter(@arena, cell) {
        // A wait for a lock is usually short, and its end would unsettle everything.
        if seen_rows.add(row)
            and @arena.has_kind(cell, :channel)
            and @holds_only_before(row, settled.end) {
          settled.add_row(row)
          settled.add_bytes(@table.rows[row].bytes)
          @table.each_reference(row, held => tracer.reach(held))
        }

        if not settled.rows.has(row) { is_exit = true }
      }
    }

    if is_exit { settled.add_exit(cell) }
  }
}

inline fn Runtime.holds_only_before(self, row: Row, end: Address) -> Bool {
  var last = null
  @table.each_reference(row, cell => { last = max(last, cell) })
  last < end
}
