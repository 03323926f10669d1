// The words in which each call claims just when it's accepted.
part of stuck

spec fn Runtime.is_running(self, task: Task) -> Bool {
  @table.spec_find(task) is some(row) and @table.rows[row].has_state(:running)
}

// Says whether a task is running, and has this slot.
spec fn Runtime.can_use(self, task: Task, slot: Slot) -> Bool {
  @is_running(task) and @table.spec_find(task) is some(row) and 0 <= slot < @table.slot_count(row)
}

// What one of a task's slots refers to.
spec fn Runtime.cell_in(self, task: Task, slot: Slot) -> Address {
  row = @table.spec_find(task) else return null
  @promise.spec_read(@arena, @table.contents(row, slot))
}

// Says whether a task is running, and this slot of it refers to a cell of this kind.
spec fn Runtime.can_use_as(self, task: Task, slot: Slot, kind: Kind) -> Bool {
  cell = @cell_in(task, slot)
  @can_use(task, slot) and cell < @arena.words.size and @arena.has_kind(cell, kind)
}

spec fn Runtime.can_use_field(self, task: Task, object: Slot, field: Int) -> Bool {
  @can_use_as(task, object, :object)
    and 0 <= field < @arena.spec_reference_count(@cell_in(task, object))
}

// Says whether a slot refers to a closed channel or a locked lock.
spec fn Runtime.is_shut(self, task: Task, slot: Slot) -> Bool {
  cell = @cell_in(task, slot)
  cell < @arena.words.size and @arena.has_flag(cell, arena.shut_flag)
}

// Says whether a slot refers to an owned lock.
spec fn Runtime.is_owned(self, task: Task, slot: Slot) -> Bool {
  @arena.spec_is_owned_lock(@cell_in(task, slot))
}

// Says whether a task is the one that's recorded as holding the owned lock in this slot of it.
spec fn Runtime.is_holder(self, task: Task, slot: Slot) -> Bool {
  ownership.spec_read(@arena, @cell_in(task, slot)).holder == task
}

spec fn Runtime.can_try(self, task: Task, case: Case) -> Bool {
  match case {
    :send(channel, message) | :receive(channel, message) =>
      @can_use_as(task, channel, :channel) and (if message is some(slot) { @can_use(task, slot) })
  }
}

spec fn Runtime.can_try_all(self, task: Task, cases: [Case]) -> Bool {
  @is_running(task) and every case in cases { @can_try(task, case) }
}

spec fn Runtime.has_site(self, site: Site) -> Bool { site.index < @sites.size }

spec fn Runtime.can_create(
  self,
  task: Task,
  into: Slot,
  kind: Kind,
  count: Size,
  bytes: u32,
) -> Bool {
  @can_use(task, into) and @arena.has_room(kind, count, bytes) and @can_count(bytes)
}

spec fn Runtime.can_start(self, slot_count: Int, bytes: u32) -> Bool {
  @table.has_room(slot_count) and @can_count(bytes)
}

spec fn Runtime.can_count(self, bytes: u32) -> Bool { @bytes() + bytes <= Int.max_value() }

// Says whether a task is running, and has just this many slots.
spec fn Runtime.has_started(self, task: Task, slot_count: Int) -> Bool {
  @is_running(task) and @table.spec_find(task) is some(row) and @table.slot_count(row) == slot_count
}
