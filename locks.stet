// Locks. As in Go, a plain lock has no owner, so any task that can reach it may unlock it. An owned
// lock can only be unlocked by its holder.
part of stuck

pub fn Runtime.new_lock(edit self, task: Task, into: Slot, bytes: u32 = 8) fails Refusal {
  claim succeeds == (old self).can_create(task, into, :lock, 0, bytes)

  // Nobody waits for it. Every arena begins with the null cell.
  claim if succeeds and old @arena.words.size >= arena.bare_size { @queue_length(task, into) == 0 }

  @create(task, into, :lock, 0, bytes)
}

// Makes a lock that only its holder may unlock, which is the task that took it or was handed it. If
// that task finishes or is reclaimed, it stays locked for good. Those that wait for it are stuck
// unless its holder is live.
pub fn Runtime.new_owned_lock(edit self, task: Task, into: Slot, bytes: u32 = 8) fails Refusal {
  claim succeeds == (old self).can_create(task, into, :lock, 1, bytes)

  // It's owned and free, and nobody waits for it. Every arena begins with the null cell.
  claim if succeeds and old @arena.words.size >= arena.bare_size {
    @is_owned(task, into) and not @is_shut(task, into) and @queue_length(task, into) == 0
  }

  @create(task, into, :lock, ownership.reference_count, bytes)
  @has_owned_locks = true
}

// Takes a lock, or waits for it. A task that takes the same lock twice waits for itself.
pub inline fn Runtime.lock(edit self, task: Task, site: Site, lock: Slot) -> Outcome fails Refusal {
  claim succeeds == ((old self).has_site(site) and (old self).can_use_as(task, lock, :lock))

  // Whoever takes a free owned lock is its holder.
  claim if succeeds and (old self).is_owned(task, lock) and not (old self).is_shut(task, lock) {
    ownership.spec_read(@arena, (old self).cell_in(task, lock))
      == Ownership { holder: task, taken_at: site.index }
  }

  row = @running_at(task, site)
  cell = @lock_in(row, lock)
  if not @arena.has_flag(cell, arena.shut_flag) {
    @arena.set_flag(cell, arena.shut_flag)
    if @arena.is_owned_lock(cell) {
      ownership.write(edit @arena, cell, Ownership { holder: task, taken_at: site.index })
    }

    return :done(0)
  }

  @wait_for_lock(site, Wait { row, slot: u32(lock) })
  :blocked
}

fn Runtime.wait_for_lock(edit self, site: Site, wait: Wait) {
  if not @try_block_alone(site, wait, none) { @block_listed(site, wait) }
}

// Hands a lock to the task that has waited for it the longest, or else leaves it free.
pub inline fn Runtime.unlock(edit self, task: Task, lock: Slot) fails Refusal {
  claim succeeds
    == ((old self).can_use_as(task, lock, :lock)
      and (old self).is_shut(task, lock)
      and if (old self).is_owned(task, lock) { (old self).is_holder(task, lock) })

  cell = @lock_in(@running(task), lock)
  if not @arena.has_flag(cell, arena.shut_flag) { fail Refusal.not_locked }
  is_owned = @arena.is_owned_lock(cell)
  if is_owned and ownership.read(@arena, cell).holder != task { fail Refusal.not_holder }

  if @oldest(cell, is_send: false) is some(next) {
    if is_owned { @hand_over(cell, next.row) }
    @unblock(cell, next)
  } else {
    @arena.clear_flag(cell, arena.shut_flag)
  }
}

// This has to come before the task is woken, which forgets where it waited.
fn Runtime.hand_over(edit self, lock: Address, row: Row) {
  taken_at = @waiters.site_of(@table, row)
  ownership.write(edit @arena, lock, Ownership { holder: @table.task_at(row), taken_at })
}

// Returns how many tasks wait for a lock, which this task needn't hold. One that has been handed
// the lock doesn't count, even before it's resumed. One that's stuck on it does, even after it's
// reclaimed. This takes no longer when the queue is long.
pub inline fn Runtime.queue_length(self, task: Task, lock: Slot) -> Size fails Refusal {
  claim succeeds == @can_use_as(task, lock, :lock)

  cell = @lock_in(@running(task), lock)
  queued = @waiters.length(@arena, cell)
  if @arena.is_owned_lock(cell) { queued + ownership.stuck_count(@arena, cell) } else { queued }
}

inline fn Runtime.lock_in(self, row: Row, slot: Slot) -> Address {
  @cell(row, slot, :lock) else fail Refusal.not_a_lock(slot)
}
