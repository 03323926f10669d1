// Locks. As in Go, a lock has no owner, so any task that can reach it may unlock it.
part of stuck

pub fn Runtime.new_lock(edit self, task: Task, into: Slot, bytes: u32 = 8) fails Refusal {
  @create(task, into, :lock, 0, bytes)
}

// Takes a lock, or waits for it. A task that takes the same lock twice waits for itself.
pub fn Runtime.lock(edit self, task: Task, site: Site, lock: Slot) -> Outcome fails Refusal {
  row = @running_at(task, site)
  cell = @lock_in(row, lock)
  if @arena.words[cell + arena.locked_word] == 0 {
    @arena.words[cell + arena.locked_word] = 1
    return :done(0)
  }

  @waiters.enqueue(edit @arena, @table, Wait {
    row,
    slot: u32(lock),
    queue: u8(arena.lockers_word),
  })

  @block(row, site)
  :blocked
}

// Hands a lock to the task that has waited for it the longest, or else leaves it free.
pub fn Runtime.unlock(edit self, task: Task, lock: Slot) fails Refusal {
  cell = @lock_in(@running(task), lock)
  if @arena.words[cell + arena.locked_word] == 0 { fail Refusal.not_locked }

  if @waiters.oldest(@arena, cell + arena.lockers_word) is some(next) {
    @wake(next.row, :done(0))
  } else {
    @arena.words[cell + arena.locked_word] = 0
  }
}

fn Runtime.lock_in(self, row: Row, slot: Slot) -> Address {
  @cell(row, slot, :lock) else fail Refusal.not_a_lock(slot)
}
