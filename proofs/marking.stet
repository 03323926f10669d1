// The words and lemmas of the proof that marking finds just what's live.
part of stuck

// It's marked, or it's an old cell that has been set aside for later.
spec fn Marking.has_seen(self, cell: Address) -> Bool { @tracer.has(cell) or @entries.has(cell) }

spec fn Marking.has_seen_all(self, cells: [Address]) -> Bool {
  every cell in cells { @has_seen(cell) }
}

spec fn Links.is_scanned(self, marking: Marking, cell: Address) -> Bool {
  marking.has_seen_all(@arena.spec_references(cell))
    and (@has_reached_queue(marking, cell) or @is_put_off(marking, cell))
}

spec fn Links.has_reached_queue(self, marking: Marking, cell: Address) -> Bool {
  every row in @waiters.rows_in(@arena, cell) { not marking.unreached.spec_has(row) }
}

// It's an owned lock that marking will come back to, if its holder is live.
spec fn Links.is_put_off(self, marking: Marking, cell: Address) -> Bool {
  @is_held_up(cell, @live())
    or marking.locks.is_ready(cell)
    or (@holder_of(cell) is some(row) and marking.locks.is_behind(row, cell))
}

spec fn Links.is_live_owned_lock(self, cell: Address) -> Bool {
  @live().has_cell(cell) and @arena.spec_is_owned_lock(cell)
}

// All that's waiting to be scanned is live, and is on the right side of the fence.
spec fn Links.is_on_track(self, marking: Marking) -> Bool {
  @is_laid_out(@live())
    and marking.tracer.has(null)
    and (every cell: Address {
      if marking.tracer.is_pending(cell) { @live().has_cell(cell) and cell >= marking.fence }
    })
    and (every cell: Address {
      if marking.entries.has(cell) { @live().has_cell(cell) and cell < marking.fence }
    })
    and (every lock: Address {
      if marking.locks.is_ready(lock) { @is_live_owned_lock(lock) }
    })
    and every row: Row {
      every lock: Address {
        if marking.locks.is_behind(row, lock) {
          @is_live_owned_lock(lock) and marking.unreached.spec_has(row)
        }
      }
    }
}

// Marking has gone on from `before`, and has dropped nothing on the way.
spec fn Links.has_advanced(self, before: Marking, after: Marking) -> Bool {
  @is_on_track(after)
    and after.fence == before.fence
    and (every cell: Address {
      if before.tracer.has(cell) { after.tracer.has(cell) }
    })
    and (every cell: Address {
      if before.entries.has(cell) { after.entries.has(cell) }
    })
    and (every lock: Address {
      if before.locks.is_ready(lock) { after.locks.is_ready(lock) }
    })
    and (every row: Row {
      every lock: Address {
        if before.locks.is_behind(row, lock) {
          after.locks.is_behind(row, lock) or after.locks.is_ready(lock)
        } else {
          not after.locks.is_behind(row, lock)
        }
      }
    })
    and (every row: Row {
      if after.unreached.spec_has(row) { before.unreached.spec_has(row) }
    })
    and (every row: Row {
      if before.unreached.spec_has(row) and not after.unreached.spec_has(row) {
        @live().has_row(row) and after.has_seen_all(@table.references_of(row))
      }
    })
    and every cell: Address {
      if before.tracer.is_pending(cell)
          or (@live().has_cell(cell) and after.tracer.has(cell) and not before.tracer.has(cell)) {
        after.tracer.is_pending(cell) or (cell >= after.fence and @is_scanned(after, cell))
      }
    }
}

// The state of a trace of the old cells. A cell in `starts` has had its mark taken off for now.
spec data OldTrace { tracer: Tracer, settled: Settled, starts: [Address] = [] }

spec fn OldTrace.has_seen(self, cell: Address) -> Bool { @tracer.has(cell) or @starts.has(cell) }

spec fn OldTrace.has_seen_old(self, cells: [Address]) -> Bool {
  every cell in cells { cell >= @settled.end or @has_seen(cell) }
}

spec fn Links.is_noted(self, trace: OldTrace, cell: Address) -> Bool {
  trace.has_seen_old(@arena.spec_references(cell))
    and (trace.settled.exits.has(cell) or @stays_inside(cell, trace.settled))
}

spec fn Links.is_old_on_track(self, trace: OldTrace) -> Bool {
  @is_laid_out(@live())
    and trace.tracer.has(null)
    and (every cell: Address {
      if trace.tracer.is_pending(cell) { @live().has_cell(cell) and cell < trace.settled.end }
    })
    and (every cell: Address {
      if trace.settled.exits.has(cell) { @live().has_cell(cell) }
    })
    and every row: Row {
      if trace.settled.rows.spec_has(row) { @live().has_row(row) }
    }
}

// Like `has_advanced`, for a trace of the old cells.
spec fn Links.has_settled(self, before: OldTrace, after: OldTrace) -> Bool {
  @is_old_on_track(after)
    and after.settled.end == before.settled.end
    and (every cell: Address {
      if before.has_seen(cell) { after.has_seen(cell) }
    })
    and (every cell: Address {
      if before.settled.exits.has(cell) { after.settled.exits.has(cell) }
    })
    and (every row: Row {
      if before.settled.rows.spec_has(row) { after.settled.rows.spec_has(row) }
    })
    and (every row: Row {
      if after.settled.rows.spec_has(row) and not before.settled.rows.spec_has(row) {
        every cell in @table.references_of(row) { after.has_seen(cell) }
      }
    })
    and every cell: Address {
      if before.tracer.is_pending(cell)
          or (@live().has_cell(cell) and after.has_seen(cell) and not before.has_seen(cell)) {
        after.tracer.is_pending(cell) or (cell < after.settled.end and @is_noted(after, cell))
      }
    }
}

// The trace of the new cells has ended at the fence, with these entries.
spec fn Links.is_at_fence(self, tracer: Tracer, entries: [Address], fence: Address) -> Bool {
  @is_laid_out(@live())
    and tracer.has(null)
    and (every cell: Address { not tracer.is_pending(cell) })
    and (every cell in entries { @live().has_cell(cell) and cell < fence })
    and every cell: Address {
      if @live().has_cell(cell) and cell < fence { not tracer.has(cell) }
    }
}

// The old cells have been dealt with, by tracing them or by passing over them.
spec fn Links.has_covered(
  self,
  before: Tracer,
  after: Tracer,
  entries: [Address],
  settled: Settled,
) -> Bool {
  after.has(null)
    and (every cell: Address { not after.is_pending(cell) })
    and (every cell in entries { after.has(cell) })
    and (every cell: Address {
      if settled.exits.has(cell) { @live().has_cell(cell) }
    })
    and (every row: Row {
      if settled.rows.spec_has(row) {
        @live().has_row(row) and every cell in @table.references_of(row) { after.has(cell) }
      }
    })
    and (every cell: Address {
      if before.has(cell) and @live().has_cell(cell) { after.has(cell) }
    })
    and every cell: Address {
      if @live().has_cell(cell)
          and after.has(cell)
          and not before.has(cell)
          and not settled.exits.has(cell) {
        (every reference in @arena.spec_references(cell) { after.has(reference) })
          and every row in @waiters.rows_in(@arena, cell) { settled.rows.spec_has(row) }
      }
    }
}

// A node counts as reached if it's a marked cell, or a task that's no longer `unreached`.
spec fn Links.has_reached(self, marking: Marking, node: Node) -> Bool {
  match node {
    :cell(cell) => cell == null or (@live().has_cell(cell) and marking.tracer.has(cell))
    :task(row) => @live().has_row(row) and not marking.unreached.spec_has(row)
  }
}

// The roots have been reached, and so has all that a reached node leads to.
spec fn Links.is_complete(self, marking: Marking) -> Bool {
  (every node: Node {
    if @is_root(node) { @has_reached(marking, node) }
  })
    and every from: Node {
      every to: Node {
        if @has_reached(marking, from)
            and @leads_to(from, to)
            and (if (from, to) is (:cell(lock), :task(_)) and @arena.spec_is_owned_lock(lock) {
              @holder_of(lock) is some(row) and @has_reached(marking, :task(row))
            }) {
          @has_reached(marking, to)
        }
      }
    }
}

proof fn trail_is_reached(links: Links, marking: Marking, trail: [Node]) {
  require links.is_complete(marking), links.is_trail(trail)
  decreases trail.size
  claim every node in trail { links.has_reached(marking, node) }

  if trail.size > 0 { trail_is_reached(links, marking, trail[..trail.size - 1]) }
}

proof fn live_is_reached(links: Links, marking: Marking) {
  require links.is_complete(marking)
  claim every node: Node {
    if links.is_live(node) { links.has_reached(marking, node) }
  } by {
    prove every trail: List<Node> {
      if links.is_trail(trail) and trail.has(node) { links.has_reached(marking, node) }
    } by {
      trail_is_reached(links, marking, trail)
    }
  }
}

spec fn has_reached_old(before: Tracer, after: Tracer, cells: [Address], end: Address) -> Bool {
  every cell: Address {
    is_new = cell < end and cells.has(cell) and not before.has(cell)
    after.has(cell) == (before.has(cell) or is_new)
      and after.is_pending(cell) == (before.is_pending(cell) or is_new)
  }
}

// All that's left to do is the queues of the owned locks that have been put off. `rows` are the
// tasks that marking began with.
spec fn Links.has_only_locks_left(self, marking: Marking, rows: Marks) -> Bool {
  @is_on_track(marking)
    and marking.fence == null
    and marking.is_finished()
    and (every row: Row {
      if @is_root(:task(row)) { not marking.unreached.spec_has(row) }
    })
    and (every channel: Address {
      if @is_root(:cell(channel)) { marking.tracer.has(channel) }
    })
    and (every row: Row {
      if marking.unreached.spec_has(row) or @live().has_row(row) { rows.spec_has(row) }
    })
    and (every row: Row {
      if rows.spec_has(row) and not marking.unreached.spec_has(row) {
        @live().has_row(row) and marking.has_seen_all(@table.references_of(row))
      }
    })
    and every cell: Address {
      if @live().has_cell(cell) and marking.tracer.has(cell) { @is_scanned(marking, cell) }
    }
}

// The new cells that the roots lead to, the old ones, and what those lead on to are all that's
// live, apart from what owned locks lead to.
proof fn three_parts_leave_only_locks(
  links: Links,
  begun: Marking,
  among_new: Marking,
  settled: Settled,
  past_old: Marking,
  marking: Marking,
) {
  spec live = links.live()

  require every cell: Address { begun.tracer.has(cell) == (cell == null) }
  require every row: Row {
    if live.has_row(row) { begun.unreached.spec_has(row) }
  }

  require links.has_advanced(begun, among_new), among_new.is_finished()
  require every row: Row {
    if links.is_root(:task(row)) { not among_new.unreached.spec_has(row) }
  }

  require every channel: Address {
    if links.is_root(:cell(channel)) { among_new.has_seen(channel) }
  }

  require links.has_covered(among_new.tracer, past_old.tracer, among_new.entries, settled)
  require every row: Row {
    past_old.unreached.spec_has(row)
      == (among_new.unreached.spec_has(row) and not settled.rows.spec_has(row))
  }

  require past_old.fence == null, identical(past_old.locks, among_new.locks)
  require links.has_advanced(past_old, marking), marking.is_finished()
  require every cell in settled.exits { links.is_scanned(marking, cell) }

  claim links.has_only_locks_left(marking, begun.unreached)

  prove every cell: Address {
    if among_new.has_seen(cell) and (cell == null or live.has_cell(cell)) {
      marking.tracer.has(cell)
    }
  }

  prove every cell: Address {
    if live.has_cell(cell) and marking.tracer.has(cell) { links.is_scanned(marking, cell) }
  }
}

// A lock that's still set aside is behind a holder that wasn't reached, so it hides nothing live.
proof fn all_is_reached(links: Links, marking: Marking, rows: Marks) {
  spec live = links.live()

  require links.has_only_locks_left(marking, rows)
  require every lock: Address { not marking.locks.is_ready(lock) }

  claim every row: Row {
    marking.unreached.spec_has(row) == (rows.spec_has(row) and not live.has_row(row))
  }

  claim every cell: Address {
    if live.has_cell(cell) { marking.tracer.has(cell) }
  }

  prove every cell: Address { not marking.entries.has(cell) }

  // So what has been reached has the roots, and no way out.
  prove links.is_complete(marking)
  live_is_reached(links, marking)
}

spec fn Marking.is_finished(self) -> Bool {
  every cell: Address { not @tracer.is_pending(cell) }
}
