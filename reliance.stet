// What a collection relies on the other calls to have kept true. The claims about a collection hold
// whenever this does, and tests/soundness.tests checks it after every step of random programs.
part of stuck

// It's only asked once `prepare_to_collect` has run.
spec fn Runtime.is_sound(self, live: Live) -> Bool {
  @links().is_laid_out(live)
    and @links().is_summed_up_by(@settled, live)
    and @has_every_live_row(live)
    and @has_stranded_listed()
    and @has_lock_waits_known()
    and (@arena.has_timed_messages or @timers.closes_only(channel => live.has_cell(channel)))
}

// Each timer's channel is live or dormant, nothing live refers outside the heap, and no live cell
// lies inside another or inside null.
spec fn Links.is_laid_out(self, live: Live) -> Bool {
  @timers.closes_only(channel => live.has_cell(channel) or @is_dormant(channel))
    and (every row in 0..in_range(@table.rows.size) {
      if @is_root(:task(u32(row))) { live.has_row(row) }
    })
    and (every row in 0..in_range(live.rows.size) {
      if live.has_row(row) { live.has_all(@table.references_of(u32(row))) }
    })
    and every cell in 0..in_range(live.cells.size) {
      if live.has_cell(cell) { @is_intact(u32(cell), live) }
    }
}

spec fn Links.is_intact(self, cell: Address, live: Live) -> Bool {
  @arena.spec_start(cell) >= arena.bare_size
    and live.has_all(@arena.spec_references(cell))
    and (@is_held_up(cell, live)
      or every row in @waiters.rows_in(@arena, cell) { live.has_row(row) })
    and every at in @arena.spec_start(cell)..@arena.spec_end(cell) {
      at == cell or not live.has_cell(at)
    }
}

// Says whether a cell is an owned lock that has no live holder.
spec fn Links.is_held_up(self, cell: Address, live: Live) -> Bool {
  @arena.spec_is_owned_lock(cell) and not (@holder_of(cell) is some(row) and live.has_row(row))
}

// Marking may pass over the settled heap, so the only ways out of it have to be its exits. It may
// also take all of that heap to be live, once it has reached the anchors.
spec fn Links.is_summed_up_by(self, settled: Settled, live: Live) -> Bool {
  (every cell in 0..settled.end {
    if live.has_cell(cell) {
      cell + 2 <= settled.end and (settled.exits.has(cell) or @stays_inside(u32(cell), settled))
    }
  })
    and (every row in 0..in_range(settled.rows.room()) {
      if settled.rows.spec_has(row) { @is_settled(u32(row), settled) }
    })
    and if settled.is_anchored_in(live.cells) {
      (every cell in settled.exits { live.has_cell(cell) })
        and every row in 0..in_range(settled.rows.room()) {
          if settled.rows.spec_has(row) { live.has_row(row) }
        }
    }
}

spec fn Links.stays_inside(self, cell: Address, settled: Settled) -> Bool {
  (every reference in @arena.spec_references(cell) { reference < settled.end })
    and every row in @waiters.rows_in(@arena, cell) { settled.rows.spec_has(row) }
}

spec fn Links.is_settled(self, row: Row, settled: Settled) -> Bool {
  @table.rows.get(row) is some(record)
    and record.has_state(:blocked)
    and every reference in @table.references_of(row) { reference < settled.end }
}

// A collection only looks at the rows that are taken and not stranded. So those have to include all
// that are live: a task that was once found stuck has stayed stuck.
spec fn Runtime.has_every_live_row(self, live: Live) -> Bool {
  every row in 0..in_range(max(max(@table.rows.size, @table.taken.room()), live.rows.size)) {
    @table.taken.spec_has(row)
        == (@table.rows.get(row) is some(record) and not record.has_state(:gone))
      and if live.has_row(row) { @is_undecided(row) }
  }
}

// The groups that are kept from earlier collections have each stranded task once, and no others.
spec fn Runtime.has_stranded_listed(self) -> Bool {
  (every row in 0..in_range(@stranded.rows.room()) {
    if @stranded.rows.spec_has(row) {
      @table.taken.spec_has(row)
        and row < @table.rows.size
        and @stranded.times_listed(@table.task_at(u32(row))) == 1
    }
  })
    and every group in @stranded.by_site {
      every task in group.tasks {
        @table.spec_find(task) is some(row) and @stranded.rows.spec_has(row)
      }
    }
}

// Only stranded tasks are noted as waiting for owned locks, and nobody waits for one before it's
// made.
spec fn Runtime.has_lock_waits_known(self) -> Bool {
  (every task, _ in @stranded.lock_waits {
    @table.spec_find(task) is some(row) and @stranded.rows.spec_has(row)
  })
    and (@has_owned_locks or every row in 0..in_range(@table.rows.size) {
      if @is_undecided(row) and @table.rows[row].has_state(:blocked) {
        not @is_queued_for_owned_lock(u32(row))
      }
    })
}

spec fn Runtime.is_undecided(self, row: Int) -> Bool {
  @table.taken.spec_has(row) and not @stranded.rows.spec_has(row)
}
