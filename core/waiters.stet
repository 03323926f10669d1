// The queues of tasks that wait for channels and locks.
//
// Most tasks wait for one or two things that nobody else waits for. Such a task waits alone: its
// record holds its cases, and each cell's queue is just its row.
//
// Any other task is listed. A queue is then a circular, doubly linked list of waiters, whose first
// is in the cell. A task has a waiter for each case, and those are chained as siblings, so that it
// can leave all its queues without searching them.
//
// A queue only has both senders and receivers when all of them are cases of one select, since any
// other task would have met that one.
import ./arena { Address, Arena, alone_flag, receivers_flag, senders_flag, waiting_flags }
import ./task_table { Row, TaskTable, near_slots }

// One thing that a task waits to do. It names slots, which can't change while the task waits, so a
// compaction has nothing to update here.
pub data Wait {
  row: Row,
  slot: u32,  // It refers to the channel or the lock.
  is_send: Bool = false,
  message: u32 = no_message,  // The slot that's sent or received into.
  case: u32 = 0,
}

pub const no_message = u32.max_value()

fn side_flag(is_send: Bool) -> u32 {
  if is_send { senders_flag } else { receivers_flag }
}

inline fn cell_of(table: TaskTable, wait: Wait) -> Address { table.slot(wait.row, wait.slot) }

// A case in a record is a byte: three bits for each slot, and one that's set for a send.
const no_slot: u8 = 7
const no_case = no_slot

inline fn Wait.fits_in_record(self) -> Bool {
  @slot < near_slots and (@message < near_slots or @message == no_message)
}

inline fn Wait.packed(self) -> u8 {
  u8(@slot) | (u8(min(@message, u32(no_slot))) << 3) | (u8(Int(@is_send)) << 6)
}

inline fn unpacked(row: Row, case: u32, packed: u8) -> Wait {
  message = (packed >> 3) & no_slot
  Wait {
    row,
    slot: packed & no_slot,
    is_send: packed >> 6 != 0,
    message: if message == no_slot { no_message } else { u32(message) },
    case,
  }
}

type WaiterId = u32

const nobody: WaiterId = 0

// Vacant waiters are chained by `sibling` too. `turn` is one more than that of the waiter that was
// last when this one joined. It wraps, since a queue may never be empty.
type Waiter { wait: Wait, previous: WaiterId, next: WaiterId, sibling: WaiterId, turn: u32 = 0 }

const vacant_waiter = Waiter {
  wait: Wait { row: 0, slot: 0 },
  previous: nobody,
  next: nobody,
  sibling: nobody,
}

// What a listed task has in place of its record's site and cases.
type Listing { site: u32, first_waiter: WaiterId = nobody }

pub type Waiters {
  pool: List<Waiter> = [],
  first_vacant: WaiterId = nobody,
  listings: List<Listing> = [],  // By row, as far as the last task that has been listed.
}

pub fn Waiters.new() -> Waiters { Waiters {} }

// Blocks a running task with one case or two, unless it would have to be listed.
pub inline fn try_block_alone(
  edit heap: Arena,
  edit table: TaskTable,
  site: u32,
  first: Wait,
  second: Wait?,
) -> Bool {
  spec cases = [first] + if second is some(other) { [other] } else { [] }
  spec cells = cases.map(wait => (old table).contents(wait.row, wait.slot))

  claim result or (identical(heap, old heap) and identical(table, old table))

  // It takes nobody's place, and changes no other cell.
  claim if result {
    every cell in cells { not (old heap).has_flag(cell, waiting_flags) }
  }

  claim heap.words.size == old heap.words.size and every at, word in heap.words {
    word == old heap.words[at] or cells.has(at) or cells.has(at - 1)
  }

  // Marking finds the task from each of its cells, and whoever wakes it finds the case as it was.
  claim if result
      and (every case, wait in cases { wait.row == first.row and wait.case == case })
      and (cells.size == 1 or (cells[0] != cells[1] + 1 and cells[1] != cells[0] + 1)) {
    table.rows[first.row].has_state(:blocked)
      and Waiters {}.spec_site_of(table, first.row) == site
      and every case, wait in cases {
        Waiters {}.rows_in(heap, cells[case]) == [first.row]
          and Waiters {}.oldest(heap, table, cells[case], wait.is_send) == wait
      }
  }

  if site > u16.max_value() or not can_wait_alone(heap, table, first) { return false }
  if second is some(other) {
    if not can_wait_alone(heap, table, other) or cell_of(table, other) == cell_of(table, first) {
      return false
    }

    wait_alone(edit heap, cell_of(table, other), other)
  }

  wait_alone(edit heap, cell_of(table, first), first)
  edit record = table.rows[first.row]
  record.set_state(:blocked)
  record.site = u16(site)
  record.cases = [first.packed(), if second is some(other) { other.packed() } else { no_case }]
  true
}

inline fn can_wait_alone(heap: Arena, table: TaskTable, wait: Wait) -> Bool {
  wait.fits_in_record() and not heap.has_flag(cell_of(table, wait), waiting_flags)
}

inline fn wait_alone(edit heap: Arena, cell: Address, wait: Wait) {
  heap.set_flag(cell, alone_flag | side_flag(wait.is_send))
  heap.queue(cell) = wait.row
}

// Blocks a task, as one that's listed and has no cases yet.
pub fn Waiters.begin_listing(edit self, edit table: TaskTable, row: Row, site: u32) {
  table.rows[row].set_state(:blocked)
  table.rows[row].set_listed()
  if row >= @listings.size { @listings.grow_to(Int(row) + 1, Listing { site: 0 }) }
  @listings[row] = Listing { site }
}

// Puts a case of a listed task at the back of its queue.
pub fn Waiters.enqueue(edit self, edit heap: Arena, edit table: TaskTable, wait: Wait) {
  cell = cell_of(table, wait)
  if heap.has_flag(cell, alone_flag) { @list_lone_task(edit heap, edit table, heap.queue(cell)) }
  @link(edit heap, cell, wait)
}

// A task that was waiting alone is about to have company.
fn Waiters.list_lone_task(edit self, edit heap: Arena, edit table: TaskTable, row: Row) {
  leave_alone(edit heap, table, row)
  @begin_listing(edit table, row, table.rows[row].site)
  for case, packed in table.rows[row].cases {
    if packed == no_case { break }
    wait = unpacked(row, u32(case), packed)
    @link(edit heap, cell_of(table, wait), wait)
  }
}

// Adds a waiter at the back of its queue, and at the head of its task's chain of siblings.
fn Waiters.link(edit self, edit heap: Arena, cell: Address, wait: Wait) {
  id = @take_vacant()
  sibling = replace(edit @listings[wait.row].first_waiter, id)
  if heap.has_flag(cell, waiting_flags) {
    first = heap.queue(cell)
    last = @pool[first].previous
    @pool[id] = Waiter { wait, previous: last, next: first, sibling, turn: @pool[last].turn +% 1 }
    @pool[last].next = id
    @pool[first].previous = id
  } else {
    @pool[id] = Waiter { wait, previous: id, next: id, sibling }
    heap.queue(cell) = id
  }

  heap.set_flag(cell, side_flag(wait.is_send))
}

fn Waiters.take_vacant(edit self) -> WaiterId {
  if @first_vacant != nobody {
    return replace(edit @first_vacant, @pool[@first_vacant].sibling)
  }

  if @pool.is_empty() { @pool.push(vacant_waiter) }  // This one is nobody.
  @pool.push(vacant_waiter)
  u32(@pool.size - 1)
}

// Where a blocked task began waiting.
pub spec fn Waiters.spec_site_of(self, table: TaskTable, row: Row) -> u32 {
  record = table.rows.get(row) else return 0
  if record.is_listed() { @listings.get(row)?.site else 0 } else { record.site }
}

pub inline fn Waiters.site_of(self, table: TaskTable, row: Row) -> u32 {
  claim result == @spec_site_of(table, row)

  if table.rows[row].is_listed() { @listings[row].site } else { table.rows[row].site }
}

// Like `awaited_cell`, but it has a value at any row.
pub spec fn Waiters.spec_awaited_cell(self, table: TaskTable, row: Row) -> Address {
  record = table.rows.get(row) else return arena.null
  if not record.is_listed() {
    return record.slots.get(record.cases[0] & no_slot) else arena.null
  }

  id = @listings.get(row)?.first_waiter else nobody
  waiter = @pool.get(id) else return arena.null
  if id == nobody { arena.null } else { table.contents(waiter.wait.row, waiter.wait.slot) }
}

// Returns one of the cells that a blocked task waits for, or null if its select has no cases.
pub fn Waiters.awaited_cell(self, table: TaskTable, row: Row) -> Address {
  claim result == @spec_awaited_cell(table, row)

  record = table.rows[row]
  if not record.is_listed() { return record.slots[record.cases[0] & no_slot] }
  id = @listings[row].first_waiter
  if id == nobody { arena.null } else { cell_of(table, @pool[id].wait) }
}

// Returns the send or the receive that has been in a queue the longest.
pub inline fn Waiters.oldest(
  self,
  heap: Arena,
  table: TaskTable,
  cell: Address,
  is_send: Bool,
) -> Wait? {
  if not heap.has_flag(cell, side_flag(is_send)) { return none }
  if not heap.has_flag(cell, alone_flag) { return @oldest_listed(heap.queue(cell), is_send) }

  row = heap.queue(cell)
  record = table.rows[row]
  case = u32(Int(record.slots[record.cases[0] & no_slot] != cell))
  unpacked(row, case, record.cases[case])
}

fn Waiters.oldest_listed(self, first: WaiterId, is_send: Bool) -> Wait {
  var id = first
  while @pool[id].wait.is_send != is_send { id = @pool[id].next }
  @pool[id].wait
}

// Returns how many tasks are in a lock's queue. They only ever leave from its front, so their turns
// have no gaps. That isn't so of a channel's, which a select can leave from the middle.
pub inline fn Waiters.length(self, heap: Arena, lock: Address) -> Size {
  if not heap.has_flag(lock, waiting_flags) { return 0 }
  if heap.has_flag(lock, alone_flag) { return 1 }
  first = @pool[heap.queue(lock)]
  Int(@pool[first.previous].turn -% first.turn) + 1
}

// The rows in a cell's queue, oldest first. An object has none.
pub spec fn Waiters.rows_in(self, heap: Arena, cell: Address) -> [Row] {
  if cell + 1 >= heap.words.size or not heap.has_flag(cell, waiting_flags) { return [] }
  first = heap.words[cell + 1]
  if heap.has_flag(cell, alone_flag) { [first] } else { rows_from(@pool, first, first, @pool.size) }
}

// Follows a list from `id` until it's back at `first`, which takes at most `left` steps.
spec fn rows_from(pool: [Waiter], first: WaiterId, id: WaiterId, left: Int) -> [Row] {
  decreases left

  if left <= 0 or id >= pool.size { return [] }
  next = pool[id].next
  [pool[id].wait.row] + rows_from(pool, first, next, if next == first { 0 } else { left - 1 })
}

pub inline fn Waiters.iter(self, heap: Arena, cell: Address) -> Queued {
  claim result.remaining() == @rows_in(heap, cell)

  if not heap.has_flag(cell, waiting_flags) { return Queued { pool: @pool } }
  first = heap.queue(cell)
  if heap.has_flag(cell, alone_flag) { return Queued { pool: @pool, lone: first } }
  Queued { pool: @pool, first, id: first, left: @pool.size }
}

pub type Queued {
  pool: [Waiter],
  lone: Row? = none,
  first: WaiterId = nobody,
  id: WaiterId = nobody,
  left: Size = 0,
}

pub spec fn Queued.remaining(self) -> [Row] {
  (if @lone is some(row) { [row] } else { [] }) + rows_from(@pool, @first, @id, @left)
}

pub Queued is Iterator {
  inline fn next(edit self) -> Row? {
    claim if result is some(row) {
      (old self).remaining() == [row] + @remaining()
    } else {
      (old self).remaining().is_empty()
    }

    if @lone.take() is some(row) { return row }
    if @left == 0 { return none }
    waiter = @pool[@id]
    @id = waiter.next
    @left = if @id == @first { 0 } else { @left - 1 }
    waiter.wait.row
  }
}

// Takes a blocked task out of its queues.
pub inline fn Waiters.withdraw(edit self, edit heap: Arena, table: TaskTable, row: Row) {
  if table.rows[row].is_listed() {
    @unlink(edit heap, table, row)
  } else {
    leave_alone(edit heap, table, row)
  }
}

inline fn leave_alone(edit heap: Arena, table: TaskTable, row: Row) {
  record = table.rows[row]
  for packed in record.cases {
    if packed != no_case {
      heap.clear_flag(record.slots[packed & no_slot], waiting_flags | alone_flag)
    }
  }
}

fn Waiters.unlink(edit self, edit heap: Arena, table: TaskTable, row: Row) {
  var id = @listings[row].first_waiter
  while id != nobody {
    Waiter { wait, previous, next, sibling, turn: _ } = @pool[id]
    cell = cell_of(table, wait)
    @pool[previous].next = next
    @pool[next].previous = previous
    if next == id {
      heap.clear_flag(cell, waiting_flags)
    } else if heap.queue(cell) == id {
      heap.queue(cell) = next
    }

    @pool[id].sibling = replace(edit @first_vacant, id)
    id = sibling
  }
}

// Empties a queue. Each task that was in it has to be forgotten too.
pub fn drop_queue(edit heap: Arena, cell: Address) {
  heap.clear_flag(cell, waiting_flags | alone_flag)
}

// Frees the waiters of a task whose queues have all been dropped, or are being freed.
pub inline fn Waiters.forget(edit self, table: TaskTable, row: Row) {
  if not table.rows[row].is_listed() { return }

  var id = @listings[row].first_waiter
  while id != nobody {
    id = replace(edit @pool[id].sibling, replace(edit @first_vacant, id))
  }
}
