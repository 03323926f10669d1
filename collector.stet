// A collection marks what's live, reports the tasks that are left, and frees the rest.
part of stuck

// What a collection does with the stuck tasks that it reports. Those that it keeps can be looked at
// with `peek`, and are reported again next time.
pub type Policy = keep_stuck | reclaim_stuck

// Reports the tasks that nothing can ever wake, and frees garbage. It takes time in proportion to
// the heap, including the empty rows of the task table. A task that's reclaimed takes no last
// steps, so a lock that it took stays locked.
pub fn Runtime.collect(edit self, policy: Policy) -> Report {
  spec before = (old self).prepared()
  spec is_ready = before.is_sound(before.links().live())

  // Each task that's stuck is reported once, and no other task is.
  claim if is_ready {
    every task: Task {
      times_listed(result.groups, task) == Int(before.is_stuck(task))
    }
  }

  // One that no collection has found before is listed under the site where it began waiting.
  claim if is_ready {
    every task: Task {
      if before.is_stuck(task) and before.is_undecided(task.row_number()) {
        lists(result.groups, before.name_of(before.recorded_site(task)), task)
      }
    }
  }

  // One that was found before stays under the same site.
  claim every site: u32 {
    every task: Task {
      if before.stranded.lists(site, task) { lists(result.groups, before.name_of(site), task) }
    }
  }

  // Each task that's stuck on an owned lock is under exactly one cause, and no other is under any.
  claim if is_ready {
    every task: Task { before.is_explained_by(result.causes, task) }
  }

  // A live task is still there afterward, in the same state.
  claim if is_ready {
    every row: Row {
      if row < before.table.rows.size and before.links().is_live(:task(row)) {
        @table.rows.get(row) is some(record) and record.is_like(before.table.rows[row])
      }
    }
  }

  // The same tasks will be resumed, in the same order and with the same outcomes. No time passes.
  claim identical(@wakeups, old @wakeups) and @now == old @now

  // A reclaim leaves no stuck task behind.
  claim if is_ready and policy == :reclaim_stuck {
    every task: Task {
      if before.is_stuck(task) { @state(task) == :gone }
    }
  }

  @prepare_to_collect()
  var rows = copy @table.taken
  rows.remove_all(@stranded.rows)
  Marking { tracer, unreached, bytes: live_bytes, .. } = take @mark_live(rows)
  first_dead = tracer.kept.first_gap()
  @fence.consider(first_dead)

  if @has_owned_locks { @leave_owned_locks(unreached) }
  causes = @causes(unreached)
  prove every task: Task {
    if is_ready { before.is_explained_by(causes, task) }
  } by {
    stuck_is_old_or_new(before, task)
  }

  @strand(unreached, tracer.kept.marks, first_dead, policy)

  report = @report(policy, live_bytes, causes)
  @total_bytes = live_bytes
  match policy {
    :keep_stuck => @total_bytes += report.stuck_bytes()
    :reclaim_stuck => @reclaim_stranded()
  }

  prove if is_ready and policy == :reclaim_stuck {
    every task: Task {
      if before.is_stuck(task) { @table.is_empty_at(task.row_number()) }
    }
  }

  @table.trim()
  rows.remove_all(unreached)
  rows.remove_all(@settled.rows)  // What they hold doesn't move.
  @keep_only(take tracer.kept, rows)
  report
}

fn Runtime.prepare_to_collect(edit self) {
  // It finishes the last load, and changes nothing else that decides who's live or where they wait.
  claim every row: Row {
    every slot: Size {
      if (old self).reference_in(row, slot) is some(reference) {
        @table.contents(row, slot) == reference
      }
    }
  }

  claim @table.rows.size == old @table.rows.size and every row, record in @table.rows {
    record.is_like(old @table.rows[row]) and record.site == old @table.rows[row].site
  }

  claim identical(@arena, old @arena)
    and identical(@waiters, old @waiters)
    and identical(@timers, old @timers)
    and identical(@sites, old @sites)
    and identical(@stranded, old @stranded)

  @promise.keep(@arena, edit @table)
  @most_words.release(edit @arena.words)
  @table.release_vacant()
  if @most_rows.release(edit @table.rows) {
    @table.shrink_side_lists()
    @wakeups.shrink_to_fit()
  }
}

// The runtime as a collection would begin to mark it. Only claims and tests use this.
fn Runtime.prepared(self) -> Runtime {
  var runtime = copy self
  runtime.prepare_to_collect()
  runtime
}

// Frees the unmarked cells, disarms the timers that would have closed them, and updates every
// address that's kept outside the arena.
fn Runtime.keep_only(edit self, take kept: Kept, rows: Marks) {
  claim every row: Row { @table.is_empty_at(row) == (old @table).is_empty_at(row) }

  // A timer keeps its channel alive unless that has a message buffered. So until some channel has
  // had both, there's nothing to disarm, and a pass over all of the timers can be saved.
  if @arena.has_timed_messages { @timers.disarm(kept.marks) }
  moves = compaction.slide(edit @arena, kept) else return
  @table.relocate(rows, moves)
  @timers.relocate(moves)
  @stranded.ledger.relocate(moves)
}
