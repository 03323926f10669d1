// The tasks that collections have found stuck, and kept.
//
// A stuck task stays stuck, so it's only traced once. All that can be asked of it afterward is its
// report and a `peek`. So those answers are written down, and the cells that only it holds are
// freed at once, though their simulated bytes still count.
part of stuck

type Stranded {
  rows: Marks = Marks(0),
  by_site: List<List<Task>> = [],
  values: List<Value> = [],  // What their slots referred to. A record says where its own start.
  ledger: Ledger = Ledger(),
}

// Adds the tasks that a collection has just found stuck, and the cells that have died in the hands
// of those that were found before.
fn Runtime.strand(edit self, rows: Marks, live: Marks, first_dead: Address, policy: Policy) {
  is_last = policy == :reclaim_stuck
  ledger = replace(edit @stranded.ledger, Ledger())
  var survey = Survey(ledger, @arena, live, first_dead, @sites.size, is_last)
  @stranded.by_site.grow_to(@sites.size, [])
  rows.each(row => {
    site = @waiters.site_of(@table, row)
    @stranded.by_site[site].push(@table.task_at(row))
    survey.add_bytes(site, @table.rows[row].bytes)
    @table.each_reference(row, cell => survey.add_root(@arena, live, site, cell))

    // No live task can notice this, since every queue that a stuck task is in belongs to a cell
    // that marking didn't reach.
    @waiters.forget(@table, row)
    if is_last { @table.reclaim(row) }
  })

  @stranded.ledger = survey.finish(@arena, live)
  if not is_last { @write_down_slots(rows) }
}

fn Runtime.write_down_slots(edit self, rows: Marks) {
  @stranded.rows.add_all(rows)
  var cells = List<Address>()
  rows.each(row => {
    start = @stranded.values.size + cells.size
    @table.each_reference(row, cell => cells.push(cell))
    @table.rows[row].strand(start)
  })

  for index, cell in cells {
    if cells.get(index + 24) is some(later) { @arena.words.prefetch(later) }
    @stranded.values.push(@value_of(cell))
  }
}

// Returns the groups in the order that their sites were named. It takes their lists of tasks, and
// doesn't copy them, if they're about to be reclaimed.
fn Runtime.groups(edit self, policy: Policy) -> List<Group> {
  @sites.filter_map((name, site) => {
    edit tasks = @stranded.by_site[site.index]
    if tasks.is_empty() { return none }
    Group {
      site: name,
      tasks: if policy == :reclaim_stuck { tasks.take() } else { tasks },
      bytes: @stranded.ledger.bytes_of(site.index),
    }
  })
}

fn Runtime.reclaim_stranded(edit self) {
  replace(edit @stranded, Stranded {}).rows.each(row => @table.reclaim(row))
}
