// The tasks, with their slots. Nothing refers to a task, so a row can be reused as soon as its task
// finishes, while it's still in the processor's cache.
import ./arena { Address, max_references, null }
import ./marks { Marks, Moves }

// Names a task. Rows are reused but numbers aren't, so an old Task never finds a newer one.
pub type Task { row: Row, pub readonly number: Int }
  claim 0 <= @number < 1 << 56

Task is Equal

pub spec fn Task.row_number(self) -> Row { @row }

// Returns a task as words that a cell can hold.
pub inline fn Task.packed(self) -> [u32; 3] {
  [@row, u32(@number % (1 << 32)), u32(@number / (1 << 32))]
}

pub inline fn Task.unpacked(words: [u32; 3]) -> Task {
  Task { row: words[0], number: Int(words[1]) + Int(words[2]) % (1 << 24) * (1 << 32) }
}

pub type Row = u32

pub type State =
  | running  // It may make calls.
  | woken    // Its wait is over, and `resume` hasn't returned it yet.
  | asleep   // A timer will wake it.
  | blocked  // It waits for a channel or a lock.
  | gone     // It has finished, or was reclaimed.

// How many slots a record has room for. A task with more is wide, and has the rest in a list.
pub const near_slots = 6

// A header is a task's number, whether it's stranded, its count of slots, whether it's listed, and
// its state. A wide task counts as having just one slot more than fits.
const number_shift = 8
const slots_shift = 4
const stranded_bit = u64(0x80)
const slots_bits = u64(0x70)
const listed_bit = u64(0x08)
const state_bits = u64(0x07)

fn state_code(state: State) -> u64 { u64(Int(state)) }

pub type Record {
  header: u64,
  pub bytes: u32,
  pub site: u16 = 0,                 // Where it began waiting, while it's blocked and not listed.
  pub cases: [u8; 2] = [0, 0],       // What it waits for then, as Waiters packs it.
  pub slots: [Address; near_slots],  // Any that it doesn't have are null.
}
  // Only a blocked task is listed or stranded, which lets `find_running` make a single comparison.
  claim (@header & state_bits) == state_code(:blocked)
    or (@header & (listed_bit | stranded_bit)) == 0

pub inline fn Record.state(self) -> State { State.all[@header & state_bits] }

// Says whether both are records of the same task, in the same state.
pub spec fn Record.is_like(self, other: Record) -> Bool { @header == other.header }

pub inline fn Record.has_state(self, state: State) -> Bool {
  (@header & state_bits) == state_code(state)
}

pub inline fn Record.set_state(edit self, state: State) {
  @header = (@header & ~(state_bits | listed_bit | stranded_bit)) | state_code(state)
}

// Says whether a blocked task's site and cases are kept by Waiters. A change of state clears this.
pub inline fn Record.is_listed(self) -> Bool { (@header & listed_bit) != 0 }

pub inline fn Record.set_listed(edit self) {
  require @has_state(:blocked)

  @header |= listed_bit
}

// Gives up the slots of a task that's stuck, for the position of a note of what they held.
pub fn Record.strand(edit self, position: Size) {
  require @has_state(:blocked)

  @header |= stranded_bit
  (@slots[0], @slots[1]) = (u32.wrap(position), u32(position >> 32))
}

pub inline fn Record.stranded_at(self) -> Int? {
  if (@header & stranded_bit) == 0 { none } else { Int(@slots[0]) | (Int(@slots[1]) << 32) }
}

// Returns the cell that was made last, of those that its near slots refer to.
pub inline fn Record.newest(self) -> Address {
  max(max(max(@slots[0], @slots[1]), max(@slots[2], @slots[3])), max(@slots[4], @slots[5]))
}

inline fn Record.number(self) -> Int { Int(@header >> number_shift) }

inline fn Record.slot_count(self) -> Int { Int((@header & slots_bits) >> slots_shift) }

inline fn Record.is_wide(self) -> Bool { (@header & slots_bits) == slots_bits }

pub type TaskTable {
  pub rows: List<Record> = [],
  far_slots: List<List<Address>> = [],   // By row, as far as the last wide task.
  far_count: Size = 0,                   // How many slots are in those lists.
  vacant: List<Row> = [],                // The rows to use next, from the last.
  pub readonly taken: Marks = Marks(0),  // The rows that have a task or are in `vacant`.
  first_untaken: Row = 0,                // No row before this one is missing from `taken`.
  started: Int = 0,
  max_words: u32,  // Tests lower this, since it takes 16 GiB to reach.
}

pub fn TaskTable.new(max_words: u32 = u32.max_value()) -> TaskTable { TaskTable { max_words } }

// Says whether a task with this many slots can be added. A row counts as two words.
pub inline fn TaskTable.has_room(self, slot_count: Int) -> Bool {
  // A task is never refused while there are words for it and for a new row.
  claim if slot_count < 1 << 30
      and 2 * (@rows.size + 1) + @far_count + max(0, slot_count - near_slots) <= @max_words {
    result
  }

  claim if result { slot_count < 1 << 30 }

  if slot_count <= near_slots and not @vacant.is_empty() { return true }
  rows =
    @rows.size + Int(@vacant.is_empty() and @taken.first_gap_from(@first_untaken) >= @rows.size)
  slot_count <= max_references
    and 2 * rows + @far_count + max(0, slot_count - near_slots) <= @max_words
}

// Adds a running task, whose slots are empty. There has to be room for it.
pub inline fn TaskTable.add(edit self, slot_count: Size, bytes: u32) -> Task {
  row = @vacant.pop() else @take_row()
  @started += 1
  header = (u64(@started) << number_shift) | (u64(min(slot_count, near_slots + 1)) << slots_shift)
  @rows[row] = Record { header, bytes, slots: [null; near_slots] }
  if slot_count > near_slots { @widen(row, slot_count - near_slots) }
  Task { row, number: @started }
}

// Takes the lowest free row, so that tasks gather at the start of the table and its end can be cut.
fn TaskTable.take_row(edit self) -> Row {
  row = u32(@taken.first_gap_from(@first_untaken))
  if row == @rows.size {
    @rows.push(Record { header: state_code(:gone), bytes: 0, slots: [null; near_slots] })
    @taken.grow_to(@rows.size)
  }

  @taken.add(row)
  @first_untaken = row + 1
  row
}

fn TaskTable.widen(edit self, row: Row, count: Int) {
  @far_slots.grow_to(Int(row) + 1, [])
  @far_slots[row] = List.filled(count, null)
  @far_count += count
}

pub inline fn TaskTable.finish(edit self, row: Row) {
  @empty(row)
  @vacant.push(row)
}

// Removes a task during a collection, which has to end with `trim`.
pub inline fn TaskTable.reclaim(edit self, row: Row) {
  claim @is_empty_at(row)
  claim every other: Row { other == row or @has_kept(old self, other) }

  @empty(row)
  _ = @taken.remove(row)
}

inline fn TaskTable.empty(edit self, row: Row) {
  if @rows[row].is_wide() { @narrow(row) }
  @rows[row].header = state_code(:gone)
}

fn TaskTable.narrow(edit self, row: Row) { @far_count -= @far_slots[row].take().size }

// Leaves just the rows that have a task in `taken`. A collection begins with this.
pub fn TaskTable.release_vacant(edit self) {
  for row in @vacant { _ = @taken.remove(row) }
  @vacant.clear()
  @first_untaken = 0
}

// Gives back the spare memory of the lists that grow along with `rows`.
pub fn TaskTable.shrink_side_lists(edit self) {
  @far_slots.shrink_to_fit()
  @vacant.shrink_to_fit()
  @taken.shrink_to_fit()
}

// Drops the free rows at the end of the table.
pub fn TaskTable.trim(edit self) {
  claim every row: Row {
    if (old @taken).spec_has(row) { @rows.get(row) == (old @rows).get(row) }
  }

  claim every row: Row {
    if (old self).is_empty_at(row) { @is_empty_at(row) }
  }

  size = @taken.end()
  @rows.truncate(size)
  @far_slots.truncate(size)
  @taken.truncate(size)
}

pub inline fn TaskTable.task_at(self, row: Row) -> Task {
  Task { row, number: @rows[row].number() }
}

// The row whose record has this task's number, unless the task is gone.
pub spec fn TaskTable.spec_find(self, task: Task) -> Row? {
  if task.row < @rows.size and @rows[task.row].header >> number_shift == task.number {
    task.row
  } else {
    none
  }
}

pub spec fn TaskTable.slot_count(self, row: Row) -> Int {
  record = @rows.get(row) else return 0
  if record.is_wide() {
    near_slots + (@far_slots.get(row)?.size else 0)
  } else {
    record.slot_count()
  }
}

// What's in one of a task's slots, or null if there's no room for such a slot.
pub spec fn TaskTable.contents(self, row: Row, slot: Int) -> Address {
  if slot < near_slots {
    @rows.get(row)?.slots.get(slot) else null
  } else {
    @far_slots.get(row)?.get(slot - near_slots) else null
  }
}

// Says whether a row has the same record as it had in `before`, and is taken if it was then.
pub spec fn TaskTable.has_kept(self, before: TaskTable, row: Row) -> Bool {
  @rows.get(row) == before.rows.get(row) and @taken.spec_has(row) == before.taken.spec_has(row)
}

// Says whether a row has no task.
pub spec fn TaskTable.is_empty_at(self, row: Row) -> Bool {
  if @rows.get(row) is some(record) { record.header == state_code(:gone) }
}

// Returns none if the task is gone.
pub inline fn TaskTable.find(self, task: Task) -> Row? {
  claim result == @spec_find(task)
  claim if result is some(row) { @task_at(row) == task }

  if (try @rows.get(task.row)).number() == task.number { task.row } else { none }
}

// Returns none unless the task is running.
pub inline fn TaskTable.find_running(self, task: Task) -> Row? {
  claim result
    == if @spec_find(task) is some(row) and @rows[row].has_state(:running) {
      task.row
    } else {
      none
    }

  header = (try @rows.get(task.row)).header
  if (header & ~slots_bits) == u64.wrap(task.number) <<% number_shift { task.row } else { none }
}

pub inline fn TaskTable.has_slot(self, row: Row, slot: Int) -> Bool {
  claim result == (0 <= slot < @slot_count(row))

  if 0 <= slot < near_slots { return slot < @rows[row].slot_count() }
  @rows[row].is_wide() and near_slots <= slot < near_slots + @far_slots[row].size
}

// The task has to have this slot.
pub inline fn TaskTable.slot(self, row: Row, slot: Int) -> edit Address {
  if slot < near_slots { @rows[row].slots[slot] } else { @far_slots[row][slot - near_slots] }
}

// What each of a task's slots refers to, in order.
pub spec fn TaskTable.references_of(self, row: Row) -> [Address] {
  record = @rows.get(row) else return []
  near = record.slots[..min(record.slot_count(), near_slots)]
  if record.is_wide() and row < @far_slots.size { near + @far_slots[row] } else { near }
}

// Visits what each of a task's slots refers to, in order.
pub inline fn TaskTable.each_reference(self, row: Row, visit: fn(Address)) {
  for reference in @near(row) { visit(reference) }
  for reference in @far(row) { visit(reference) }
}

// A task's first slots, which are in its record.
pub inline fn TaskTable.near(self, row: Row) -> [Address] {
  @rows[row].slots[..min(@rows[row].slot_count(), near_slots)]
}

// The rest of them.
pub inline fn TaskTable.far(self, row: Row) -> [Address] {
  if @rows[row].is_wide() { @far_slots[row] } else { [] }
}

// Follows a compaction.
pub fn TaskTable.relocate(edit self, rows: Marks, moves: Moves) {
  claim @rows.size == old @rows.size
    and every row, record in @rows { record.is_like(old @rows[row]) }

  for row in rows.iter() {
    for edit reference in @rows[row].slots { reference = moves.new_address(reference) }
    if @rows[row].is_wide() {
      for edit reference in @far_slots[row] { reference = moves.new_address(reference) }
    }
  }
}
