// How a task begins to wait, and how it comes back.
part of stuck

// A place in the simulated program where tasks wait or take locks. Stuck tasks are grouped by it.
pub type Site { index: u32 }

Site is Equal

// How a call that may wait has ended. The number says which case of a select it was, and is 0 for
// any other call. After `blocked`, the task can make no calls until `resume` has returned it.
pub type Outcome = done(Size) | closed(Size) | blocked

// A task that can run again, and how its wait ended, which is never `blocked`.
pub data Wakeup { task: Task, outcome: Outcome }

// Returns the site with this name, such as "fetch.go:42". Names are kept for good, so use one for
// each place in the program, and not one for each task.
pub fn Runtime.site(edit self, name: Str) -> Site {
  fresh = Site { index: u32(@sites.size) }
  site = @sites.get_or_insert(name, fresh)
  if site == fresh { @last_groups.push(0) }
  site
}

// A Wakeup, as it's kept.
type Woken { row: Row, case: u32, is_closed: Bool }

// Sets running the task that was woken longest ago. Returns none if there's no woken task.
pub inline fn Runtime.resume(edit self) -> Wakeup? {
  Woken { row, case, is_closed } = try @wakeups.pop()
  @table.rows[row].set_state(:running)
  Wakeup { task: @table.task_at(row), outcome: if is_closed { :closed(case) } else { :done(case) } }
}

inline fn Runtime.running_at(self, task: Task, site: Site) -> Row {
  row = @running(task)
  if site.index >= @sites.size { fail Refusal.unknown_site }
  row
}

// Blocks a task with one case or two, unless it would have to be listed.
inline fn Runtime.try_block_alone(edit self, site: Site, first: Wait, second: Wait?) -> Bool {
  claim @settled.will_scan(@table.contents(first.row, first.slot))
  claim if second is some(other) { @settled.will_scan(@table.contents(other.row, other.slot)) }

  @prepare_to_wait(first)
  if second is some(other) { @prepare_to_wait(other) }
  waiters.try_block_alone(edit @arena, edit @table, site.index, first, second)
}

fn Runtime.block_listed(edit self, site: Site, wait: Wait) {
  @waiters.begin_listing(edit @table, wait.row, site.index)
  @enqueue(wait)
}

fn Runtime.enqueue(edit self, wait: Wait) {
  claim @settled.will_scan(@table.contents(wait.row, wait.slot))

  @prepare_to_wait(wait)
  @waiters.enqueue(edit @arena, edit @table, wait)
}

inline fn Runtime.prepare_to_wait(edit self, wait: Wait) {
  claim @settled.will_scan(@table.contents(wait.row, wait.slot))

  cell = @read(wait.row, wait.slot)
  @table.slot(wait.row, wait.slot) = cell  // Waiters can't read through a promise.
  @settled.note_wait(cell)
}

// Returns the send or the receive that has waited for a channel or a lock the longest.
inline fn Runtime.oldest(self, cell: Address, is_send: Bool) -> Wait? {
  @waiters.oldest(@arena, @table, cell, is_send)
}

// Ends a blocked task's wait, with its case for this channel or lock.
inline fn Runtime.unblock(edit self, cell: Address, wait: Wait, is_closed: Bool = false) {
  // A task that can run isn't passed over as settled.
  claim not (cell < @settled.end and @settled.rows.spec_has(wait.row))

  @settled.note_wake(cell, wait.row)
  @waiters.withdraw(edit @arena, @table, wait.row)
  @wake(Woken { row: wait.row, case: wait.case, is_closed })
}

inline fn Runtime.wake(edit self, woken: Woken) {
  @table.rows[woken.row].set_state(:woken)
  @wakeups.push(woken)
}
