// Marking, which treats a blocked task as dead until it reaches a channel or a lock that the task
// waits for.
//
// It goes over the heap in three parts, so that it can pass over the old cells if they're settled
// (core/settled.stet): the new cells that the roots lead to, then the old ones that those refer to,
// and then whatever the old ones lead on to. The queues of owned locks are left until last, since
// they're only followed if their holders are live too.
part of stuck

type Marking {
  tracer: Tracer,
  unreached: Marks,  // The rows of the tasks that may yet be stuck.
  fence: Address,    // A cell before this is only added to `entries`, and not followed.
  entries: List<Address> = [],
  locks: PendingLocks = PendingLocks(),
  bytes: Int = 0,
}

// Marks all that live code can reach or wake. `rows` are the tasks that aren't known to be stuck.
fn Runtime.mark_live(edit self, rows: Marks) -> Marking {
  spec links = (old self).links()
  spec live = links.live()
  spec is_ready = (old self).is_sound(live)
    and every row: Row { rows.spec_has(row) == (old self).is_undecided(row) }

  // Just the tasks that aren't live are left over, and every live cell is marked.
  claim if is_ready {
    every row: Row {
      result.unreached.spec_has(row) == (rows.spec_has(row) and not live.has_row(row))
    }
  }

  claim if is_ready {
    every cell: Address {
      if live.has_cell(cell) { result.tracer.has(cell) }
    }
  }

  claim identical(self, Runtime { ..old self, settled: @settled, fence: @fence })

  var marking = Marking { tracer: Tracer(@arena), unreached: rows, fence: @fence.at }
  spec begun = marking
  @mark_roots(edit marking)
  @follow(edit marking)
  spec among_new = marking
  prove if is_ready { links.has_advanced(begun, among_new) }

  entries = marking.entries.take()
  prove if is_ready { links.is_at_fence(marking.tracer, entries, @fence.at) }
  @cover_old(edit marking.tracer, entries)
  marking.bytes += @settled.bytes
  marking.unreached.remove_all(@settled.rows)
  old_end = marking.tracer.kept.first_gap()

  marking.fence = null
  spec past_old = marking
  prove if is_ready { links.is_on_track(past_old) }
  @scan_exits(edit marking)
  @follow(edit marking)
  proof if is_ready {
    three_parts_leave_only_locks(links, begun, among_new, @settled, past_old, marking)
  }

  @follow_owned_locks(edit marking, rows)
  proof if is_ready { all_is_reached(links, marking, rows) }

  if old_end < @fence.at {
    @settled = Settled.nothing()
    @fence.pull_back(old_end)
  }

  marking
}

// Passes over the old cells if they're still settled, and otherwise traces them.
inline fn Runtime.cover_old(edit self, edit tracer: Tracer, entries: [Address]) {
  spec links = (old self).links()
  spec is_ready = links.is_summed_up_by(old @settled, links.live())
    and links.is_at_fence(old tracer, entries, old @fence.at)

  claim if is_ready { links.has_covered(old tracer, tracer, entries, @settled) }
  claim identical(self, Runtime { ..old self, settled: @settled })

  if @settled.end == @fence.at and @settled.is_reached_from(entries) {
    prove if is_ready { @settled.is_anchored_in(links.live().cells) }
    tracer.kept.marks.add_range(null, @fence.at - 2)
  } else {
    @settled = @mark_old(edit tracer, entries)
  }
}

inline fn Runtime.scan_exits(self, edit marking: Marking) {
  spec links = @links()
  spec is_ready = old marking.fence == null
    and links.is_on_track(old marking)
    and every cell in @settled.exits { links.live().has_cell(cell) }

  claim if is_ready {
    links.has_advanced(old marking, marking)
      and every cell in @settled.exits { links.is_scanned(marking, cell) }
  }

  for at, cell in @settled.exits {
    invariant if is_ready {
      links.has_advanced(old marking, marking)
        and every done in @settled.exits[..at] { links.is_scanned(marking, done) }
    }

    marking.tracer.kept.add_body(@arena, cell)
    @scan(edit marking, cell)
  }
}

fn Runtime.mark_roots(self, edit marking: Marking) {
  spec links = @links()
  spec is_ready = @is_sound(links.live()) and links.is_on_track(old marking) and every row: Row {
    (if (old marking.unreached).spec_has(row) { @table.taken.spec_has(row) })
      and every lock: Address { not (old marking.locks).is_behind(row, lock) }
  }

  claim if is_ready {
    links.has_advanced(old marking, marking)
      and (every row: Row {
        if links.is_root(:task(row)) { not marking.unreached.spec_has(row) }
      })
      and every channel: Address {
        if links.is_root(:cell(channel)) { marking.has_seen(channel) }
      }
  }

  var rows = copy marking.unreached
  rows.remove_all(@settled.rows)
  for row in rows.iter() {
    invariant if is_ready {
      links.has_advanced(old marking, marking)
        and (every other: Row {
          if _rest.has_left(other) { rows.spec_has(other) }
        })
        and every other: Row {
          if links.is_root(:task(other)) and not _rest.has_left(other) {
            not marking.unreached.spec_has(other)
          }
        }
    }

    // A task that's asleep is what its pending timer holds.
    if not @table.rows[row].has_state(:blocked) { @reach_task(edit marking, row) }
  }

  var channels = @timers.channels()
  if @arena.has_timed_messages { channels.retain(channel => not @is_dormant(channel)) }
  @reach_all(edit marking, channels)
}

// A timer only wakes the tasks that wait on its channel, so it's no way to reach what's buffered.
inline fn Runtime.is_dormant(self, channel: Address) -> Bool {
  claim result == @links().is_dormant(channel)

  @arena.has_buffered(channel) and @waiters.iter(@arena, channel).first() is none
}

inline fn Marking.reach(edit self, cell: Address) {
  if cell >= @fence { @tracer.reach(cell) } else if cell != null { @entries.push(cell) }
}

inline fn Runtime.reach_all(self, edit marking: Marking, cells: [Address]) {
  spec links = @links()
  spec is_ready = links.is_on_track(old marking) and links.live().has_all(cells)

  claim if is_ready {
    links.has_advanced(old marking, marking) and marking.has_seen_all(cells)
  }

  for cell in cells { marking.reach(cell) }
}

inline fn Runtime.reach_task(self, edit marking: Marking, row: Row) {
  spec links = @links()
  spec is_ready = links.is_on_track(old marking)
    and links.live().has_row(row)
    and every lock: Address { not (old marking.locks).is_behind(row, lock) }

  claim if is_ready {
    links.has_advanced(old marking, marking) and not marking.unreached.spec_has(row)
  }

  if not marking.unreached.remove(row) { return }
  marking.bytes += @table.rows[row].bytes
  @reach_all(edit marking, @table.near(row))
  @reach_all(edit marking, @table.far(row))
}

fn Runtime.follow(self, edit marking: Marking) {
  spec links = @links()

  claim if links.is_on_track(old marking) { links.has_advanced(old marking, marking) }
  claim every cell: Address { not marking.tracer.is_pending(cell) }

  while marking.tracer.next(@arena) is some(cell) {
    invariant if links.is_on_track(old marking) { links.has_advanced(old marking, marking) }

    marking.bytes += @arena.bytes_of(cell)
    @scan(edit marking, cell)
  }
}

// A wait queue is followed like any other reference, when its cell is scanned. That's what saves
// going over the blocked tasks again and again until no more of them come to life.
inline fn Runtime.scan(self, edit marking: Marking, cell: Address) {
  spec links = @links()
  spec is_ready = links.is_on_track(old marking) and links.live().has_cell(cell)

  claim if is_ready {
    links.has_advanced(old marking, marking) and links.is_scanned(marking, cell)
  }

  if not @arena.is_bare(cell) { @reach_all(edit marking, @arena.references(cell)) }
  if @arena.has_flag(cell, arena.waiting_flags) {
    if @arena.is_owned_lock(cell) {
      hint.cold_path()
      marking.locks.add(cell)
    } else {
      @reach_queue(edit marking, cell)
    }
  }
}

inline fn Runtime.reach_queue(self, edit marking: Marking, cell: Address) {
  spec links = @links()
  spec queue = @waiters.rows_in(@arena, cell)
  spec is_ready = links.is_on_track(old marking)
    and every row in queue { links.live().has_row(row) }

  claim if is_ready {
    links.has_advanced(old marking, marking)
      and every row in queue { not marking.unreached.spec_has(row) }
  }

  for row in @waiters.iter(@arena, cell) {
    invariant if is_ready { links.has_advanced(old marking, marking) }
    invariant if is_ready {
      every other in queue {
        _rest.remaining().has(other) or not marking.unreached.spec_has(other)
      }
    }

    marking.locks.note_live(row)
    @reach_task(edit marking, row)
  }
}

// Follows the queue of each owned lock that's reached and whose holder is live. `rows` are the
// tasks that weren't known to be stuck when marking began.
fn Runtime.follow_owned_locks(self, edit marking: Marking, rows: Marks) {
  spec links = @links()
  spec is_ready = links.has_only_locks_left(old marking, rows)

  claim if is_ready { links.has_only_locks_left(marking, rows) }
  claim every lock: Address { not marking.locks.is_ready(lock) }

  while marking.locks.next() is some(lock) {
    invariant if is_ready { links.has_only_locks_left(marking, rows) }

    holder = @table.find(ownership.read(@arena, lock).holder) else continue
    if marking.unreached.has(holder) {
      marking.locks.set_aside(lock, holder)
    } else if rows.has(holder) {
      @reach_queue(edit marking, lock)
      @follow(edit marking)
    }
  }
}

// Marks the old cells that these ones lead to without crossing the fence, and sums them up.
fn Runtime.mark_old(self, edit tracer: Tracer, entries: [Address]) -> Settled {
  spec links = @links()
  spec is_ready = links.is_at_fence(old tracer, entries, @fence.at)

  claim if is_ready { links.has_covered(old tracer, tracer, entries, result) }

  var settled = Settled(@fence.at, @table.rows.size), seen_rows = Marks(@table.rows.size)
  var starts = List<Address>(), is_start = Marks(@fence.at)
  spec begun = OldTrace { tracer, settled }
  for at, entry in entries {
    spec trace = OldTrace { tracer, settled, starts }

    invariant every cell: Address { is_start.spec_has(cell) == starts.has(cell) }
    invariant every cell: Address { not tracer.is_pending(cell) or not is_ready }
    invariant if is_ready {
      links.has_settled(begun, trace) and every done in entries[..at] { trace.has_seen(done) }
    }

    if tracer.kept.marks.has(entry) or not is_start.add(entry) { continue }
    tracer.reach(entry)
    @follow_old(edit tracer, edit settled, edit seen_rows)
    spec followed = OldTrace { tracer, settled, starts }
    prove if is_ready { links.has_settled(begun, followed) }

    // It loses its mark for now. If a later start marks it again, it needn't be an anchor.
    _ = tracer.kept.marks.remove(entry)
    settled.add_bytes(-Int(@arena.bytes_of(entry)))
    starts.push(entry)

    // The entry still counts as seen, so what was true after following it still is.
    prove if is_ready {
      every cell: Address {
        OldTrace { tracer, settled, starts }.has_seen(cell) == followed.has_seen(cell)
      }
    }
  }

  spec traced = OldTrace { tracer, settled, starts }
  for at, start in starts {
    invariant every cell: Address { tracer.is_pending(cell) == traced.tracer.is_pending(cell) }
    invariant every cell: Address {
      tracer.has(cell) == (traced.tracer.has(cell) or starts[..at].has(cell))
    }

    if tracer.kept.marks.add(start) {
      settled.add_bytes(@arena.bytes_of(start))
      settled.add_anchor(start)
    }
  }

  settled
}

fn Runtime.follow_old(self, edit tracer: Tracer, edit settled: Settled, edit seen_rows: Marks) {
  spec links = @links()
  spec before = OldTrace { tracer: old tracer, settled: old settled }

  claim if links.is_old_on_track(before) { links.has_settled(before, OldTrace { tracer, settled }) }
  claim every cell: Address { not tracer.is_pending(cell) }

  while tracer.next(@arena) is some(cell) {
    invariant if links.is_old_on_track(before) {
      links.has_settled(before, OldTrace { tracer, settled })
    }

    settled.add_bytes(@arena.bytes_of(cell))
    @scan_old(edit tracer, edit settled, edit seen_rows, cell)
  }
}

inline fn Runtime.scan_old(
  self,
  edit tracer: Tracer,
  edit settled: Settled,
  edit seen_rows: Marks,
  cell: Address,
) {
  spec links = @links()
  spec before = OldTrace { tracer: old tracer, settled: old settled }
  spec is_ready = links.is_old_on_track(before) and links.live().has_cell(cell)

  claim if is_ready {
    links.has_settled(before, OldTrace { tracer, settled })
      and links.is_noted(OldTrace { tracer, settled }, cell)
  }

  var is_exit = not reach_old(edit tracer, @arena.references(cell), settled.end)
  if @arena.has_flag(cell, arena.waiting_flags) {
    spec queue = @waiters.rows_in(@arena, cell)
    spec scanned = OldTrace { tracer, settled }
    spec was_exit = is_exit
    for row in @waiters.iter(@arena, cell) {
      invariant if is_ready { links.has_settled(scanned, OldTrace { tracer, settled }) }

      invariant is_exit
        or (not was_exit
          and every other in queue { _rest.remaining().has(other) or settled.rows.spec_has(other) })

      // A wait for a lock is usually short, and its end would unsettle everything.
      if seen_rows.add(row) and @arena.has_kind(cell, :channel) {
        @try_settle(edit tracer, edit settled, row)
      }

      if not settled.rows.has(row) { is_exit = true }
    }
  }

  if is_exit { settled.add_exit(cell) }
}

// Settles a blocked task, unless it holds a new cell.
inline fn Runtime.try_settle(self, edit tracer: Tracer, edit settled: Settled, row: Row) {
  spec links = @links()
  spec before = OldTrace { tracer: old tracer, settled: old settled }

  claim if links.is_old_on_track(before) and links.live().has_row(row) {
    links.has_settled(before, OldTrace { tracer, settled })
  }

  claim every other: Row {
    if before.settled.rows.spec_has(other) { settled.rows.spec_has(other) }
  }

  (near, far, end) = (@table.near(row), @table.far(row), settled.end)
  if near.any(cell => cell >= end) or far.any(cell => cell >= end) { return }

  settled.add_row(row)
  settled.add_bytes(@table.rows[row].bytes)
  _ = reach_old(edit tracer, near, end)
  _ = reach_old(edit tracer, far, end)
}

// Reaches those of these cells that come before `end`. Returns true if that's all of them.
inline fn reach_old(edit tracer: Tracer, cells: [Address], end: Address) -> Bool {
  claim result == every cell in cells { cell < end }
  claim has_reached_old(old tracer, tracer, cells, end)

  var are_all_old = true
  for cell in cells {
    if cell < end { tracer.reach(cell) } else { are_all_old = false }
  }

  are_all_old
}
