// The stuck tasks that wait for owned locks. Unlike other stuck tasks, they may be in the queue of
// a cell that's live, so a collection has to take them out of it. causes.stet explains them from
// the notes that are made here.
part of stuck

// Says whether a blocked task waits for an owned lock. A stranded one has left its queue, so that
// goes by its note.
spec fn Runtime.waits_for_owned_lock(self, task: Task) -> Bool {
  row = task.row_number()
  if @stranded.rows.spec_has(row) {
    @stranded.lock_waits.has(task)
  } else {
    @is_queued_for_owned_lock(row)
  }
}

// The task has to be blocked, and not stranded.
spec fn Runtime.is_queued_for_owned_lock(self, row: Row) -> Bool {
  @arena.spec_is_owned_lock(@waiters.spec_awaited_cell(@table, row))
}

// Notes which of these stuck tasks wait for owned locks, and empties those locks' queues.
// All in a queue depend on the same holder, so none of them is live.
fn Runtime.leave_owned_locks(edit self, rows: Marks) {
  spec before = old self

  claim every task: Task {
    is_new = @table.spec_find(task) is some(row)
      and rows.spec_has(row)
      and before.is_queued_for_owned_lock(row)
    @stranded.lock_waits.has(task) == (before.stranded.lock_waits.has(task) or is_new)
  }

  var locks = List<Address>()
  for row in rows.iter() {
    invariant every other: Row {
      if _rest.has_left(other) { rows.spec_has(other) }
    }

    invariant every task: Task {
      is_new = @table.spec_find(task) is some(other)
        and rows.spec_has(other)
        and not _rest.has_left(other)
        and before.is_queued_for_owned_lock(other)
      @stranded.lock_waits.has(task) == (before.stranded.lock_waits.has(task) or is_new)
    }

    lock = @waiters.awaited_cell(@table, row)
    if not @arena.is_owned_lock(lock) { continue }
    @stranded.lock_waits[@table.task_at(row)] = ownership.read(@arena, lock)
    locks.push(lock)
  }

  // A lock is here once for each task. They go on counting toward its queue's length, or a live
  // task could tell that they'd been found.
  for lock in locks {
    ownership.count_stuck_task(edit @arena, lock)
    waiters.drop_queue(edit @arena, lock)
  }
}
