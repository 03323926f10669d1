// What SPEC.md means by live, in words that claims can use. None of this is run.
part of stuck

// All that decides who's live. It leaves out whatever the collector remembers to save work.
spec data Links { arena: Arena, table: TaskTable, waiters: Waiters, timers: Calendar }

spec fn Runtime.links(self) -> Links {
  Links { arena: @arena, table: @table, waiters: @waiters, timers: @timers }
}

type Node = cell(Address) | task(Row)

// A task that can run or is asleep, or a channel that a timer will close and that isn't dormant.
spec fn Links.is_root(self, node: Node) -> Bool {
  match node {
    :cell(channel) => @timers.will_close(channel) and not @is_dormant(channel)
    :task(row) => @table.rows.get(row) is some(record)
      and not record.has_state(:blocked)
      and not record.has_state(:gone)
  }
}

// It has a message buffered, and no task waits on it. Closing it hands that message to nobody.
spec fn Links.is_dormant(self, channel: Address) -> Bool {
  @arena.buffered_in(channel) > 0 and @waiters.rows_in(@arena, channel).is_empty()
}

// A task or a cell leads to what it refers to, and a channel or a lock to each task in its queue.
// So one channel is enough to lead to a task that waits for several.
spec fn Links.leads_to(self, from: Node, to: Node) -> Bool {
  match (from, to) {
    (:task(row), :cell(cell)) => @table.references_of(row).has(cell)
    (:cell(source), :cell(cell)) => source != null and @arena.spec_references(source).has(cell)
    (:cell(cell), :task(row)) => cell != null and @waiters.rows_in(@arena, cell).has(row)
    (:task(_), :task(_)) => false
  }
}

// The row of an owned lock's holder, unless that task is gone.
spec fn Links.holder_of(self, lock: Address) -> Row? {
  @table.spec_find(ownership.spec_read(@arena, lock).holder)
}

// Says whether a node is live if these are. An owned lock only leads on to the tasks in its queue
// if its holder is among them too.
spec fn Links.follows_from(self, earlier: [Node], node: Node) -> Bool {
  @is_root(node) or any from in earlier {
    @leads_to(from, node)
      and if (from, node) is (:cell(lock), :task(_)) and @arena.spec_is_owned_lock(lock) {
        @holder_of(lock) is some(row) and earlier.has(:task(row))
      }
  }
}

// Each node of a trail follows from those before it, so nothing can be its own reason to be live.
spec fn Links.is_trail(self, trail: [Node]) -> Bool {
  every step, node in trail { @follows_from(trail[..step], node) }
}

spec fn Links.is_live(self, node: Node) -> Bool {
  opaque
  any trail: List<Node> { @is_trail(trail) and trail.has(node) }
}

spec fn Runtime.is_stuck(self, task: Task) -> Bool {
  @table.spec_find(task) is some(row)
    and @table.rows[row].has_state(:blocked)
    and not @links().is_live(:task(row))
}

// Which cells and tasks are live, by address and by row. Unlike `is_live`, a test can work it out.
data Live { cells: List<Bool>, rows: List<Bool> }

spec fn Live.has_cell(self, cell: Int) -> Bool { 0 < cell < @cells.size and @cells[cell] }

spec fn Live.has_all(self, references: [Address]) -> Bool {
  every reference in references { reference == null or @has_cell(reference) }
}

spec fn Live.has_row(self, row: Int) -> Bool { 0 <= row < @rows.size and @rows[row] }

spec fn Links.live(self) -> Live {
  opaque

  claim result.cells.size == in_range(@arena.words.size)
    and result.rows.size == in_range(@table.rows.size)
  claim every cell: Address {
    result.has_cell(cell) == (null < cell < @arena.words.size and @is_live(:cell(cell)))
  }

  claim every row: Row {
    result.has_row(row) == (row < @table.rows.size and @is_live(:task(row)))
  }

  Live {
    cells: range_list(0, in_range(@arena.words.size)).map(cell => @is_live(:cell(u32(cell)))),
    rows: range_list(0, in_range(@table.rows.size)).map(row => @is_live(:task(u32(row)))),
  }
}
