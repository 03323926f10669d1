// What's known about each task, apart from its slots, which are a cell in the arena. Cells move, so
// a Task names a row of this table.
import ./arena { Address, null }
import ./waiters { WaiterId, nobody }

// Names a task. Rows are reused but numbers aren't, so an old Task never finds a newer one.
pub type Task { row: Row, pub readonly number: Int }

Task is Equal

pub type Row = u32

pub type State =
  | running  // It may make calls.
  | woken    // Its wait is over, and `resume` hasn't returned it yet.
  | asleep   // A timer will wake it.
  | blocked  // It waits for a channel or a lock.
  | gone     // It has finished, or was reclaimed.

pub data Record {
  number: Int,
  frame: Address,
  state: State,
  site: u32 = 0,                    // Where it began waiting, while it's blocked.
  first_waiter: WaiterId = nobody,  // What it waits for, while it's blocked.
}

const vacant_record = Record { number: 0, frame: null, state: :gone }

pub type TaskTable { pub rows: List<Record> = [], vacant: List<Row> = [], started: Size = 0 }

pub fn TaskTable.new() -> TaskTable { TaskTable {} }

// Adds a running task, whose slots are in the cell at `frame`.
pub fn TaskTable.add(edit self, frame: Address) -> Task {
  row = @vacant.pop() else @add_row()
  @started += 1
  @rows[row] = Record { number: @started, frame, state: :running }
  @task_at(row)
}

fn TaskTable.add_row(edit self) -> Row {
  @rows.push(vacant_record)
  u32(@rows.size - 1)  // Each task has a cell, so the arena fills before this overflows.
}

pub fn TaskTable.remove(edit self, row: Row) {
  @rows[row] = vacant_record
  @vacant.push(row)
}

pub fn TaskTable.task_at(self, row: Row) -> Task { Task { row, number: @rows[row].number } }

// Returns none if the task is gone.
pub fn TaskTable.find(self, task: Task) -> Row? {
  claim if result is some(row) { @task_at(row) == task }

  if @rows.get(task.row)?.number == task.number { task.row } else { none }
}
