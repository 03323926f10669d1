// The old part of the heap, which needn't be traced again while it stays as it is.
//
// Cells lie in the order that they were made, so those that last gather at the start of the arena,
// before a fence. When a trace finds that all of them can be reached from a few, by references
// among themselves, those few are noted as anchors. A later trace that comes to every anchor has
// then reached all of the old cells, as long as none of those references has been lost.
import ./arena { Address, in_range, null }
import ./marks { Marks }
import ./task_table { Row }

pub type Settled {
  pub readonly end: Address,  // The fence, or null if nothing is settled.
  // The blocked tasks that wait for old channels and hold only old cells.
  pub readonly rows: Marks,
  pub readonly bytes: Int,  // The size of the old cells and those tasks.
  anchors: Marks,
  anchor_count: Size,

  // The old cells that may lead to a newer cell or to some other task. Every trace scans them.
  pub readonly exits: List<Address>,
  is_exit: Marks,
}
  claim @anchor_count == @anchors.spec_count()
  claim every cell: Address { @is_exit.spec_has(cell) == @exits.has(cell) }

pub fn Settled.nothing() -> Settled { Settled(null, 0) }

// Begins a summary, for a trace to fill in.
pub fn Settled.new(end: Address, row_count: Size) -> Settled {
  Settled {
    end,
    rows: Marks(row_count),
    bytes: 0,
    anchors: Marks(0),
    anchor_count: 0,
    exits: [],
    is_exit: Marks(end),
  }
}

pub inline fn Settled.add_bytes(edit self, bytes: Int) { @bytes += bytes }

pub inline fn Settled.add_row(edit self, row: Row) { @rows.add(row) }

pub fn Settled.add_anchor(edit self, cell: Address) {
  @anchors.grow_to(Int(cell) + 1)
  if @anchors.add(cell) { @anchor_count += 1 }
}

pub fn Settled.add_exit(edit self, cell: Address) {
  claim every other: Address {
    @exits.has(other) == ((old @exits).has(other) or other == cell)
  }

  if @is_exit.add(cell) { @exits.push(cell) }
}

pub spec fn Settled.is_anchor(self, cell: Address) -> Bool { @anchors.spec_has(cell) }

// Says whether something is settled, and each anchor is among the cells that are true here.
pub spec fn Settled.is_anchored_in(self, cells: [Bool]) -> Bool {
  @end != null and every cell in 0..in_range(@anchors.room()) {
    if @anchors.spec_has(cell) { cells.get(cell) == true }
  }
}

// Says whether all that's settled can be reached from these old cells.
pub fn Settled.is_reached_from(self, cells: [Address]) -> Bool {
  claim if result {
    @end != null and every cell: Address {
      if @is_anchor(cell) { cells.has(cell) }
    }
  }

  var missing = copy @anchors, count = @anchor_count
  for cell in cells {
    invariant count == missing.spec_count()
    invariant every anchor: Address {
      if @is_anchor(anchor) { missing.spec_has(anchor) or cells.has(anchor) }
    }

    if count == 0 { break }
    if cell < missing.room() and missing.remove(cell) { count -= 1 }
  }

  @end != null and count == 0
}

// Says whether the next trace will scan this cell if it's live, whatever it has come to lead to.
pub spec fn Settled.will_scan(self, cell: Address) -> Bool { cell >= @end or @exits.has(cell) }

// Says whether it allows for a change to a reference of this cell, which was `before`.
pub spec fn Settled.has_noted(self, cell: Address, before: Address) -> Bool {
  @will_scan(cell) and not (cell < @end and null < before < @end)
}

// Has to be told of each change to one of a cell's references, and what that was before.
pub inline fn Settled.note_change(edit self, cell: Address, before: Address) {
  if cell >= @end { return }
  if null < before < @end { @unsettle() } else { @add_exit(cell) }
}

// Has to be told of each channel or lock that a task begins to wait for.
pub inline fn Settled.note_wait(edit self, cell: Address) {
  if cell < @end { @add_exit(cell) }
}

// Has to be told of each task that a channel or a lock wakes.
pub inline fn Settled.note_wake(edit self, cell: Address, row: Row) {
  if cell < @end and row < @rows.room() and @rows.has(row) { @unsettle() }
}

fn Settled.unsettle(edit self) { self = Settled.nothing() }

// Where the next trace should try to settle the heap up to.
pub type Fence {
  pub readonly at: Address = arena.bare_size,
  retraced: Int = 0,  // How many words just past it have been traced and kept, since it last moved.
}

pub fn Fence.new() -> Fence { Fence {} }

// The old cells only hold together up to here.
pub fn Fence.pull_back(edit self, to: Address) { self = Fence { at: to } }

// A trace has found nothing dead before `first_dead`. Moving the fence up to there costs a trace of
// all that's behind it, or two if the guess is wrong, so it waits until not moving has cost as
// much.
pub fn Fence.consider(edit self, first_dead: Address) {
  @retraced += first_dead - @at
  if @retraced >= 2 * Int(@at) { self = Fence { at: first_dead } }
}
