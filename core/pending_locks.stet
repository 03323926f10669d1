// The owned locks that marking has reached, and whose queues it has yet to follow. A queue is only
// followed once the lock's holder is live, so a lock is set aside until its holder is reached. That
// way no lock is looked at more than twice, however long the chains of holders are.
import ./arena { Address }
import ./task_table { Row }

pub type PendingLocks { ready: List<Address> = [], by_holder: Map<Row, List<Address>> = Map() }

pub fn PendingLocks.new() -> PendingLocks { PendingLocks {} }

pub inline fn PendingLocks.add(edit self, lock: Address) { @ready.push(lock) }

// Returns a lock whose holder has to be looked at.
pub fn PendingLocks.next(edit self) -> Address? { @ready.pop() }

pub fn PendingLocks.set_aside(edit self, lock: Address, holder: Row) {
  @by_holder.get_or_insert(holder, []).push(lock)
}

// Has to be told of each blocked task that marking reaches.
pub inline fn PendingLocks.note_live(edit self, row: Row) {
  if not @by_holder.is_empty() { @bring_back(row) }
}

fn PendingLocks.bring_back(edit self, holder: Row) {
  if @by_holder.swap_remove(holder) is some(locks) { @ready.extend(locks) }
}
