// The queues of tasks that wait for channels and locks.
//
// A queue is a circular, doubly linked list of waiters, and one word of the channel or the lock
// holds its first. It only has both senders and receivers when all of them are cases of one select,
// since any other task would have met that one. A task in a select has a waiter for each case, and
// those are chained as siblings, so that it can leave all its queues without searching them.
import ./arena { Address, Arena }
import ./task_table { Row, TaskTable }

pub type WaiterId = u32

pub const nobody: WaiterId = 0

// One thing that a task waits to do. It names slots, which can't change while the task waits, so a
// compaction has nothing to update here.
pub data Wait {
  row: Row,
  slot: u32,  // It refers to the channel or the lock.
  is_send: Bool = false,
  message: u32? = none,  // The slot that's sent or received into.
  case: u32 = 0,
}

// Vacant waiters are chained by `sibling` too.
type Waiter { wait: Wait, previous: WaiterId, next: WaiterId, sibling: WaiterId }

fn vacant_waiter(sibling: WaiterId) -> Waiter {
  Waiter { wait: Wait { row: 0, slot: 0 }, previous: nobody, next: nobody, sibling }
}

pub type Waiters {
  pool: List<Waiter>,
  first_vacant: WaiterId,
  chains: List<WaiterId> = [],  // The head of each task's chain of siblings, by row.
}

const waiting_flags = arena.receivers_flag | arena.senders_flag

fn side_flag(is_send: Bool) -> u32 {
  if is_send { arena.senders_flag } else { arena.receivers_flag }
}

fn cell_of(table: TaskTable, wait: Wait) -> Address { table.slot(wait.row, wait.slot) }

pub fn Waiters.new() -> Waiters {
  Waiters { pool: [vacant_waiter(nobody)], first_vacant: nobody }
}

// Adds a waiter at the back of its queue, and at the head of its task's chain of siblings.
pub fn Waiters.enqueue(edit self, edit heap: Arena, table: TaskTable, wait: Wait) {
  id = @take_vacant()
  @chains.grow_to(Int(wait.row) + 1, nobody)
  sibling = replace(edit @chains[wait.row], id)
  cell = cell_of(table, wait)
  heap.set_flag(cell, side_flag(wait.is_send))
  first = heap.queue(cell)
  if first == nobody {
    @pool[id] = Waiter { wait, previous: id, next: id, sibling }
    heap.queue(cell) = id
  } else {
    last = @pool[first].previous
    @pool[id] = Waiter { wait, previous: last, next: first, sibling }
    @pool[last].next = id
    @pool[first].previous = id
  }
}

fn Waiters.take_vacant(edit self) -> WaiterId {
  if @first_vacant == nobody {
    @pool.push(vacant_waiter(nobody))
    return u32(@pool.size - 1)
  }

  replace(edit @first_vacant, @pool[@first_vacant].sibling)
}

// Returns the send or the receive that has been in a queue the longest.
pub inline fn Waiters.oldest(self, heap: Arena, cell: Address, is_send: Bool) -> Wait? {
  if not heap.has_flag(cell, side_flag(is_send)) { return none }

  var id = heap.queue(cell)
  while @pool[id].wait.is_send != is_send { id = @pool[id].next }
  @pool[id].wait
}

// Visits a queue's waits, oldest first.
pub inline fn Waiters.each_in(self, heap: Arena, cell: Address, visit: fn(Wait)) {
  if not heap.has_flag(cell, waiting_flags) { return }

  first = heap.queue(cell)
  var id = first
  loop {
    visit(@pool[id].wait)
    id = @pool[id].next
    if id == first { break }
  }
}

// Takes a task's waiters out of their queues.
pub fn Waiters.withdraw(edit self, edit heap: Arena, table: TaskTable, row: Row) {
  var id = if row < @chains.size { replace(edit @chains[row], nobody) } else { nobody }
  while id != nobody {
    Waiter { wait, previous, next, sibling } = @pool[id]
    cell = cell_of(table, wait)
    @pool[previous].next = next
    @pool[next].previous = previous
    if next == id {
      heap.queue(cell) = nobody
      heap.clear_flag(cell, waiting_flags)
    } else if heap.queue(cell) == id {
      heap.queue(cell) = next
    }

    @pool[id] = vacant_waiter(@first_vacant)
    @first_vacant = id
    id = sibling
  }
}
