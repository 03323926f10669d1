// The collector. It treats a blocked task as dead until marking reaches a channel or a lock that
// the task waits for.
part of stuck

// The stuck tasks that began waiting at one site, in no particular order.
pub data Group { site: Text, tasks: List<Task> }

pub data Report { groups: List<Group> }

pub fn Report.stuck_tasks(self) -> Int { @groups.sum(group => group.tasks.size) }

// Finds the tasks that nothing can ever wake.
pub fn Runtime.collect(self) -> Report {
  var tracer = Tracer(@arena)
  @mark_live(edit tracer)
  Report { groups: @group_stuck(tracer) }
}

fn Runtime.mark_live(self, edit tracer: Tracer) {
  for record in @table.rows {
    // A task that's asleep is what its pending timer holds.
    if record.state is :running | :woken | :asleep { tracer.reach(record.frame) }
  }

  for timer in @timers.unordered() {
    if timer.action is :close(channel) { tracer.reach(channel) }
  }

  // A wait queue is followed like any other reference, when its cell is scanned. That's what saves
  // going over the blocked tasks again and again until no more of them come to life.
  while tracer.next(@arena) is some(cell) {
    for reference in @arena.references(cell) { tracer.reach(reference) }
    match @arena.kind(cell) {
      :channel => {
        @reach_waiters(edit tracer, cell + arena.receivers_word)
        @reach_waiters(edit tracer, cell + arena.senders_word)
      }
      :lock => @reach_waiters(edit tracer, cell + arena.lockers_word)
      :object | :task => {}
    }
  }
}

fn Runtime.reach_waiters(self, edit tracer: Tracer, queue: Address) {
  @waiters.each_in(@arena, queue, wait => { tracer.reach(@table.rows[wait.row].frame) })
}

// Groups the blocked tasks that marking didn't reach, in the order that their sites were named.
fn Runtime.group_stuck(self, tracer: Tracer) -> List<Group> {
  var by_site = List.filled(@sites.size, List<Task>())
  for row, record in @table.rows {
    if record.state is :blocked and not tracer.marks.has(record.frame) {
      by_site[record.site].push(@table.task_at(u32(row)))
    }
  }

  var groups = List<Group>()
  for name, site in @sites {
    tasks = by_site[site.index].take()
    if not tasks.is_empty() { groups.push(Group { site: name, tasks }) }
  }

  groups
}
