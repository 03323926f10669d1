// The owned locks that marking has reached, and whose queues it has yet to follow. A queue is only
// followed once the lock's holder is live, so a lock is set aside until its holder is reached. That
// way no lock is looked at more than twice, however long the chains of holders are.
import ./arena { Address }
import ./task_table { Row }

pub type PendingLocks { ready: List<Address> = [], by_holder: Map<Row, List<Address>> = Map() }

pub spec fn PendingLocks.is_ready(self, lock: Address) -> Bool {
  opaque
  @ready.has(lock)
}

pub spec fn PendingLocks.is_behind(self, holder: Row, lock: Address) -> Bool {
  opaque
  @by_holder.get(holder) is some(locks) and locks.has(lock)
}

pub fn PendingLocks.new() -> PendingLocks {
  claim every lock: Address {
    not result.is_ready(lock) and every row: Row { not result.is_behind(row, lock) }
  }

  PendingLocks {}
}

pub inline fn PendingLocks.add(edit self, lock: Address) {
  claim every other: Address {
    @is_ready(other) == ((old self).is_ready(other) or other == lock)
  }

  claim every row: Row {
    every other: Address { @is_behind(row, other) == (old self).is_behind(row, other) }
  }

  @ready.push(lock)
}

// Returns a lock whose holder has to be looked at.
pub fn PendingLocks.next(edit self) -> Address? {
  claim every lock: Address {
    (old self).is_ready(lock) == (@is_ready(lock) or result == lock)
  }

  claim if result is none {
    every lock: Address { not @is_ready(lock) }
  }

  claim every row: Row {
    every lock: Address { @is_behind(row, lock) == (old self).is_behind(row, lock) }
  }

  @ready.pop()
}

pub fn PendingLocks.set_aside(edit self, lock: Address, holder: Row) {
  claim every other: Address { @is_ready(other) == (old self).is_ready(other) }
  claim every row: Row {
    every other: Address {
      @is_behind(row, other)
        == ((old self).is_behind(row, other) or (row == holder and other == lock))
    }
  }

  @by_holder.get_or_insert(holder, []).push(lock)
}

// Has to be told of each blocked task that marking reaches.
pub inline fn PendingLocks.note_live(edit self, holder: Row) {
  claim every lock: Address {
    @is_ready(lock) == ((old self).is_ready(lock) or (old self).is_behind(holder, lock))
  }

  claim every row: Row {
    every lock: Address {
      @is_behind(row, lock) == ((old self).is_behind(row, lock) and row != holder)
    }
  }

  if not @by_holder.is_empty() { @bring_back(holder) }
}

fn PendingLocks.bring_back(edit self, holder: Row) {
  if @by_holder.swap_remove(holder) is some(locks) { @ready.extend(locks) }
}
