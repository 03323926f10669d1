// The tasks that collections have found stuck, and kept.
//
// A stuck task stays stuck, so it's only traced once. All that can be asked of it afterward is its
// report and a `peek`. So those answers are written down, and the cells that only it holds are
// freed at once, though their simulated bytes still count.
part of stuck

type Stranded {
  rows: Marks = Marks(0),
  by_site: List<SiteTasks> = [],  // A position here is a group's number in the ledger.
  values: List<Value> = [],  // What their slots referred to. A record says where its own start.
  ledger: Ledger = Ledger(),
}

// A site only gets one of these once it has a stuck task, so the others cost a collection nothing.
type SiteTasks { site: u32, tasks: List<Task> }

// Adds a task to its site's group, and returns that group's number.
inline fn Runtime.add_to_group(edit self, site: u32, task: Task) -> u32 {
  edit by_site = @stranded.by_site
  edit group = @last_groups[site]
  if group >= by_site.size or by_site[group].site != site {
    group = u32(by_site.size)
    by_site.push(SiteTasks { site, tasks: [] })
  }

  by_site[group].tasks.push(task)
  group
}

// Adds the tasks that a collection has just found stuck, and the cells that have died in the hands
// of those that were found before.
fn Runtime.strand(edit self, rows: Marks, live: Marks, first_dead: Address, policy: Policy) {
  is_last = policy == :reclaim_stuck
  ledger = replace(edit @stranded.ledger, Ledger())
  most_groups = min(@sites.size, @stranded.by_site.size + rows.count())
  var survey = Survey(ledger, @arena, live, first_dead, most_groups, is_last)
  for row in rows.iter() {
    group = @add_to_group(@waiters.site_of(@table, row), @table.task_at(row))
    survey.add_bytes(group, @table.rows[row].bytes)
    @table.each_reference(row, cell => survey.add_root(@arena, live, group, cell))

    // No live task can notice this, since every queue that a stuck task is in belongs to a cell
    // that marking didn't reach.
    @waiters.forget(@table, row)
    if is_last { @table.reclaim(row) }
  }

  @stranded.ledger = survey.finish(@arena, live)
  if not is_last { @write_down_slots(rows) }
}

fn Runtime.write_down_slots(edit self, rows: Marks) {
  @stranded.rows.add_all(rows)
  var cells = List<Address>()
  for row in rows.iter() {
    start = @stranded.values.size + cells.size
    @table.each_reference(row, cell => cells.push(cell))
    @table.rows[row].strand(start)
  }

  for index, cell in cells {
    if cells.get(index + 24) is some(later) { @arena.words.prefetch(later) }
    @stranded.values.push(@value_of(cell))
  }
}

// Returns the groups in the order that their sites were named. It takes their lists of tasks, and
// doesn't copy them, if they're about to be reclaimed.
fn Runtime.groups(edit self, policy: Policy) -> List<Group> {
  edit by_site = @stranded.by_site
  var order = List.filled_by(by_site.size, group => u32(group))
  order.sort_by_int(group => by_site[group].site)
  order.map(group => {
    edit tasks = by_site[group].tasks
    Group {
      site: @sites.key_at(by_site[group].site),
      tasks: if policy == :reclaim_stuck { tasks.take() } else { tasks },
      bytes: @stranded.ledger.bytes_of(group),
    }
  })
}

fn Runtime.reclaim_stranded(edit self) {
  for row in replace(edit @stranded, Stranded {}).rows.iter() { @table.reclaim(row) }
}
