// The queues of tasks that wait for channels and locks.
//
// A queue is a circular, doubly linked list of waiters, and one word of the channel or the lock
// holds its first. A task in a select has a waiter for each case, and those are chained as
// siblings, so that it can leave all its queues without searching them.
import ./arena { Address, Arena, null }
import ./marks { Moves }
import ./task_table { Row }

pub type WaiterId = u32

pub const nobody: WaiterId = 0

// One thing that a task waits to do.
pub data Wait {
  row: Row,
  queue: Address,         // The word that holds the queue's first waiter.
  place: Address = null,  // The slot that's sent or received into, if there is one.
  case: u32 = 0,
}

// Vacant waiters are chained by `sibling` too.
type Waiter { wait: Wait, previous: WaiterId, next: WaiterId, sibling: WaiterId }

fn vacant_waiter(sibling: WaiterId) -> Waiter {
  Waiter { wait: Wait { row: 0, queue: null }, previous: nobody, next: nobody, sibling }
}

pub type Waiters { pool: List<Waiter>, first_vacant: WaiterId }

pub fn Waiters.new() -> Waiters {
  Waiters { pool: [vacant_waiter(nobody)], first_vacant: nobody }
}

// Adds a waiter at the back of its queue, and at the head of a chain of siblings.
pub fn Waiters.enqueue(edit self, edit heap: Arena, wait: Wait, sibling: WaiterId) -> WaiterId {
  id = @take_vacant()
  first = heap.words[wait.queue]
  if first == nobody {
    @pool[id] = Waiter { wait, previous: id, next: id, sibling }
    heap.words[wait.queue] = id
  } else {
    last = @pool[first].previous
    @pool[id] = Waiter { wait, previous: last, next: first, sibling }
    @pool[last].next = id
    @pool[first].previous = id
  }

  id
}

fn Waiters.take_vacant(edit self) -> WaiterId {
  if @first_vacant == nobody {
    @pool.push(vacant_waiter(nobody))
    return u32(@pool.size - 1)
  }

  replace(edit @first_vacant, @pool[@first_vacant].sibling)
}

// Returns the wait that has been in a queue the longest.
pub fn Waiters.oldest(self, heap: Arena, queue: Address) -> Wait? {
  first = heap.words[queue]
  if first == nobody { none } else { @pool[first].wait }
}

// Visits a queue's waits, oldest first.
pub fn Waiters.each_in(self, heap: Arena, queue: Address, visit: fn(Wait)) {
  first = heap.words[queue]
  if first == nobody { return }

  var id = first
  loop {
    visit(@pool[id].wait)
    id = @pool[id].next
    if id == first { break }
  }
}

// Takes a chain of siblings out of their queues.
pub fn Waiters.withdraw(edit self, edit heap: Arena, head: WaiterId) {
  var id = head
  while id != nobody {
    Waiter { wait, previous, next, sibling } = @pool[id]
    @pool[previous].next = next
    @pool[next].previous = previous
    if heap.words[wait.queue] == id {
      heap.words[wait.queue] = if next == id { nobody } else { next }
    }

    @pool[id] = vacant_waiter(@first_vacant)
    @first_vacant = id
    id = sibling
  }
}

// Follows a compaction. A vacant waiter's addresses are null, which never moves.
pub fn Waiters.relocate(edit self, moves: Moves) {
  for edit waiter in @pool {
    waiter.wait.queue = moves.new_address(waiter.wait.queue)
    waiter.wait.place = moves.new_address(waiter.wait.place)
  }
}
