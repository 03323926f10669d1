// A simulated heap of tasks, channels, locks and objects, whose collector finds the tasks that are
// stuck forever.
//
// The caller plays each task, by making calls in its name. A task keeps its references in numbered
// slots, and calls name those slots. No reference ever leaves the heap, so a task can only use what
// it can reach, and the collector knows of every reference there is.

pub module

import hint
import ./core/arena { Address, Arena, Kind, in_range, null }
import ./core/calendar { Action, Calendar }
import ./core/compaction { Kept }
import ./core/high_water { HighWater }
import ./core/marks { Marked, Marks }
import ./core/ownership { Ownership }
import ./core/pending_locks { PendingLocks }
import ./core/promise { Promise }
import ./core/queue { Queue }
import ./core/ranking
import ./core/retention { Ledger, Survey }
import ./core/settled { Fence, Settled }
import ./core/task_table { Row, TaskTable }
import ./core/tracer { Tracer }
import ./core/waiters { Wait, Waiters, no_message }

part objects
part waiting
part locks
part channels
part timers
part collector
part marking
part stranded
part lock_waits
part causes
part reporting
part report
part permitted
part live
part reliance
part proofs/marking
part proofs/stranded

pub type Task = task_table.Task
pub type State = task_table.State

// The number of one of a task's slots, from 0.
pub type Slot = Int

// What a slot refers to. An object shows its tag.
pub type Value = empty | object(u32) | channel | lock

// Why a call was refused. A refused call changes nothing.
pub type Refusal =
  | not_running(State)
  | no_such_slot(Slot)
  | no_such_field(Int)
  | not_an_object(Slot)
  | not_a_lock(Slot)
  | not_a_channel(Slot)
  | not_locked
  | not_holder
  | already_closed
  | unknown_site
  | negative_delay
  | heap_full

Refusal is Shown {
  fn text(self) -> LogLine {
    match self {
      :not_running(state) => "the task isn't running: it's {state.name}"
      :no_such_slot(slot) => "the task has no slot {slot}"
      :no_such_field(field) => "the object has no field {field}"
      :not_an_object(slot) => "slot {slot} doesn't refer to an object"
      :not_a_lock(slot) => "slot {slot} doesn't refer to a lock"
      :not_a_channel(slot) => "slot {slot} doesn't refer to a channel"
      :not_locked => "the lock isn't locked"
      :not_holder => "the task doesn't hold the lock"
      :already_closed => "the channel is already closed"
      :unknown_site => "the site is from another runtime"
      :negative_delay => "a delay can't be negative"
      :heap_full =>
        "no room: the heap holds 2^32 words and 2^63 bytes, and one cell 2^30 references"
    }
  }
}

// Use a Task or a Site only with the Runtime that it came from, or a later copy of that one.
// Any other Runtime may take it for one of its own.
pub type Runtime {
  arena: Arena = Arena {},
  table: TaskTable = TaskTable(),
  promise: Promise = Promise(),
  waiters: Waiters = Waiters(),
  wakeups: Queue<Woken> = Queue(),  // One for each woken task.
  sites: Map<Text, Site> = Map(),   // In the order of their indexes.
  last_groups: List<u32> = [],      // The group that each site last had, which may be gone by now.
  pub readonly now: Duration = 0s,  // Simulated time, which only `advance` moves.
  timers: Calendar = Calendar(),
  settled: Settled = Settled.nothing(),
  fence: Fence = Fence(),
  stranded: Stranded = Stranded {},
  // Until one is made, no stuck task has to be asked if it waits for one.
  has_owned_locks: Bool = false,
  total_bytes: Int = 0,
  most_words: HighWater = HighWater(),
  most_rows: HighWater = HighWater(),
}
  // A call that's refused changes nothing.
  claim every pub method {
    if fails { identical(self, old self) }
  }

pub fn Runtime.new() -> Runtime { Runtime {} }

// The simulated size of everything in the heap, including garbage that hasn't been collected.
pub fn Runtime.bytes(self) -> Int { @total_bytes }

// Go's smallest stack.
const default_stack_bytes: u32 = 2048

// Starts a task that refers to nothing, such as main.
pub fn Runtime.start(edit self, slots: Size, bytes: u32 = default_stack_bytes) -> Task
    fails Refusal {
  claim succeeds == (old self).can_start(slots, bytes)
  claim if succeeds { @has_started(result, slots) }

  @add_task(slots, bytes)
}

// Starts a task whose first slots are copies of these slots of its parent. It has `extra_slots`
// empty ones after them.
pub inline fn Runtime.spawn(
  edit self,
  parent: Task,
  arguments: [Slot],
  extra_slots: Size = 0,
  bytes: u32 = default_stack_bytes,
) -> Task fails Refusal {
  spec slots = arguments.size + extra_slots

  claim succeeds
    == ((old self).is_running(parent)
      and (every slot in arguments { (old self).can_use(parent, slot) })
      and (old self).can_start(slots, bytes))
  claim if succeeds { @has_started(result, slots) }

  // The new task refers to what its parent does, even by a load that isn't finished.
  claim if succeeds and result.row_number() != parent.row_number() {
    every index, slot in arguments {
      if (old self).reference_in(parent.row_number(), slot) is some(reference) {
        @reference_in(result.row_number(), index) == reference
      }
    }
  }

  claim if succeeds {
    every row: Row {
      every slot: Size {
        row == result.row_number() or @has_kept_slot(old self, row, slot)
      }
    }
  }

  parent_row = @running(parent)
  for slot in arguments { @check_slot(parent_row, slot) }

  task = @add_task(arguments.size + extra_slots, bytes)
  row = @table.find(task) else panic("it was just added")
  for index, slot in arguments {
    invariant @has_started(task, slots) and identical(@arena, old @arena)
    invariant every other_row: Row {
      every other: Size {
        other_row == row or @has_kept_slot(old self, other_row, other)
      }
    }

    invariant row == parent_row or every done, argument in arguments[..index] {
      if (old self).reference_in(parent_row, argument) is some(reference) {
        @reference_in(row, done) == reference
      }
    }

    @promise.pass(@arena, edit @table, @table.slot(parent_row, slot), row, index)
  }

  task
}

inline fn Runtime.add_task(edit self, slots: Int, bytes: u32) -> Task {
  @check_bytes(bytes)
  if not @table.has_room(slots) { fail Refusal.heap_full }
  @total_bytes += bytes
  @table.add(slots, bytes)
}

// Ends a task. What only it referred to becomes garbage.
pub inline fn Runtime.finish(edit self, task: Task) fails Refusal {
  claim succeeds == (old self).is_running(task)

  @table.finish(@running(task))
}

pub fn Runtime.state(self, task: Task) -> State {
  claim (result == :running) == @is_running(task)

  row = @table.find(task) else return :gone
  @table.rows[row].state()
}

// Says what a slot refers to. This also works on a task that's waiting, to see what it holds.
pub inline fn Runtime.peek(self, task: Task, slot: Slot) -> Value fails Refusal {
  claim succeeds == (@table.spec_find(task) is some(row) and 0 <= slot < @table.slot_count(row))

  row = @table.find(task) else fail Refusal.not_running(:gone)
  @check_slot(row, slot)
  if @table.rows[row].stranded_at() is some(start) { return @stranded.values[start + slot] }
  @value_of(@read(row, slot))
}

inline fn Runtime.value_of(self, cell: Address) -> Value {
  if @arena.has_kind(cell, :object) { return :object(@arena.tag(cell)) }
  if @arena.has_kind(cell, :channel) { :channel } else if cell == null { :empty } else { :lock }
}

// Makes one slot refer to what another does.
pub inline fn Runtime.assign(edit self, task: Task, into: Slot, from: Slot) fails Refusal {
  claim succeeds == ((old self).can_use(task, into) and (old self).can_use(task, from))

  row = @running(task)
  @check_slot(row, into)
  @table.slot(row, into) = @reference(row, from)
}

// Empties a slot, as when a variable goes out of scope.
pub inline fn Runtime.clear(edit self, task: Task, slot: Slot) fails Refusal {
  claim succeeds == (old self).can_use(task, slot)

  row = @running(task)
  @check_slot(row, slot)
  @table.slot(row, slot) = null
}

spec fn Runtime.reference_in(self, row: Row, slot: Size) -> Address? {
  @promise.reference_in(@arena, @table, row, slot)
}

// Says whether a slot still refers to what it did in `before`.
spec fn Runtime.has_kept_slot(self, before: Runtime, row: Row, slot: Size) -> Bool {
  if before.reference_in(row, slot) is some(reference) { @reference_in(row, slot) == reference }
}

// Returns the row of the task in whose name a call is made.
inline fn Runtime.running(self, task: Task) -> Row {
  @table.find_running(task) else fail Refusal.not_running(@state(task))
}

inline fn Runtime.check_slot(self, row: Row, slot: Slot) {
  if not @table.has_slot(row, slot) { fail Refusal.no_such_slot(slot) }
}

// What stuck tasks hold takes no words, so the limits on those don't limit the total of bytes.
inline fn Runtime.check_bytes(self, bytes: u32) {
  if @total_bytes > Int.max_value() - bytes { fail Refusal.heap_full }
}

inline fn Runtime.reference(self, row: Row, slot: Slot) -> Address {
  @check_slot(row, slot)
  @read(row, slot)
}

// The task has to have this slot.
inline fn Runtime.read(self, row: Row, slot: Slot) -> Address {
  @promise.read(@arena, @table.slot(row, slot))
}

// Returns the cell that a slot refers to, or none if it doesn't refer to one of this kind.
inline fn Runtime.cell(self, row: Row, slot: Slot, kind: Kind) -> Address? {
  cell = @reference(row, slot)
  if @arena.has_kind(cell, kind) { cell } else { none }
}

// Makes a cell, and puts it in one of a task's slots.
inline fn Runtime.create(
  edit self,
  task: Task,
  into: Slot,
  kind: Kind,
  references: Size,
  bytes: u32,
) -> ignorable Address {
  row = @running(task)
  @check_slot(row, into)
  @check_bytes(bytes)
  cell = @arena.allocate(kind, references, bytes) else fail Refusal.heap_full
  @total_bytes += bytes
  @table.slot(row, into) = cell
  cell
}
