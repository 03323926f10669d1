// Locks. As in Go, a lock has no owner, so any task that can reach it may unlock it.
part of stuck

pub fn Runtime.new_lock(edit self, task: Task, into: Slot, bytes: u32 = 8) fails Refusal {
  claim succeeds == (old self).can_create(task, into, :lock, 0, bytes)

  @create(task, into, :lock, 0, bytes)
}

// Takes a lock, or waits for it. A task that takes the same lock twice waits for itself.
pub inline fn Runtime.lock(edit self, task: Task, site: Site, lock: Slot) -> Outcome fails Refusal {
  claim succeeds == ((old self).has_site(site) and (old self).can_use_as(task, lock, :lock))

  row = @running_at(task, site)
  cell = @lock_in(row, lock)
  if not @arena.has_flag(cell, arena.shut_flag) {
    @arena.set_flag(cell, arena.shut_flag)
    return :done(0)
  }

  @wait_for_lock(site, Wait { row, slot: u32(lock) })
  :blocked
}

fn Runtime.wait_for_lock(edit self, site: Site, wait: Wait) {
  if not @try_block_alone(site, wait, none) { @block_listed(site, wait) }
}

// Hands a lock to the task that has waited for it the longest, or else leaves it free.
pub inline fn Runtime.unlock(edit self, task: Task, lock: Slot) fails Refusal {
  claim succeeds == ((old self).can_use_as(task, lock, :lock) and (old self).is_shut(task, lock))

  cell = @lock_in(@running(task), lock)
  if not @arena.has_flag(cell, arena.shut_flag) { fail Refusal.not_locked }

  if @oldest(cell, is_send: false) is some(next) {
    @unblock(cell, next)
  } else {
    @arena.clear_flag(cell, arena.shut_flag)
  }
}

inline fn Runtime.lock_in(self, row: Row, slot: Slot) -> Address {
  @cell(row, slot, :lock) else fail Refusal.not_a_lock(slot)
}
