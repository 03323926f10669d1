// How a task begins to wait, and how it comes back.
part of stuck

// A place in the simulated program where tasks wait. Stuck tasks are grouped by it.
pub type Site { index: u32 }

Site is Equal

// How a call that may wait has ended. The number says which case of a select it was, and is 0 for
// any other call. After `blocked`, the task can make no calls until `resume` has returned it.
pub type Outcome = done(Size) | closed(Size) | blocked

// A task that can run again, and how its wait ended, which is never `blocked`.
pub data Wakeup { task: Task, outcome: Outcome }

// Returns the site with this name, such as "fetch.go:42". Names are kept for good, so use one for
// each place in the program, and not one for each task.
pub fn Runtime.site(edit self, name: Str) -> Site {
  fresh = Site { index: u32(@sites.size) }
  @sites.get_or_insert(name, fresh)
}

// Sets running the task that was woken longest ago. Returns none if there's no woken task.
pub fn Runtime.resume(edit self) -> Wakeup? {
  wakeup = try @wakeups.pop_front()
  row = @table.find(wakeup.task) else panic("a woken task is a root, and can't finish")
  @table.rows[row].set_state(:running)
  wakeup
}

fn Runtime.running_at(self, task: Task, site: Site) -> Row {
  row = @running(task)
  if site.index >= @sites.size { fail Refusal.unknown_site }
  row
}

fn Runtime.block(edit self, row: Row, site: Site) {
  edit record = @table.rows[row]
  record.set_state(:blocked)
  record.site = site.index
}

fn Runtime.wake(edit self, row: Row, outcome: Outcome) {
  if @table.rows[row].has_state(:blocked) { @waiters.withdraw(edit @arena, @table, row) }
  @table.rows[row].set_state(:woken)
  @wakeups.push_back(Wakeup { task: @table.task_at(row), outcome })
}
