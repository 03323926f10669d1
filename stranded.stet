// The stranded tasks, which are those that collections have found stuck and not yet reclaimed.
//
// A stuck task stays stuck, so it's only traced once. All that can be asked of it afterward is its
// report and, if it's kept, a `peek`. So what those need is written down, and the cells that only
// it holds are freed at once, though their simulated bytes still count.
part of stuck

type Stranded {
  rows: Marks = Marks(0),
  by_site: List<SiteTasks> = [],  // A position here is a group's number in the ledger.
  values: List<Value> = [],  // What their slots referred to. A record says where its own start.
  ledger: Ledger = Ledger(),

  // Who holds the owned lock that each waits for, if any. Such a lock will never change hands.
  lock_waits: Map<Task, Ownership> = Map(),
}

// A site only gets one of these once it has a stuck task, so the others cost a collection nothing.
type SiteTasks { site: u32, tasks: List<Task> }

spec fn Stranded.times_listed(self, task: Task) -> Int {
  @by_site.sum(group => group.tasks.count_of(task))
}

spec fn Stranded.lists(self, site: u32, task: Task) -> Bool {
  any group in @by_site { group.site == site and group.tasks.has(task) }
}

// Adds a task to its site's group, and returns that group's number.
inline fn Runtime.add_to_group(edit self, site: u32, task: Task) -> u32 {
  claim @stranded.lists(site, task)
  claim every other: Task {
    @stranded.times_listed(other) == (old @stranded).times_listed(other) + Int(other == task)
  }

  claim every place: u32 {
    every other: Task {
      if (old @stranded).lists(place, other) { @stranded.lists(place, other) }
    }
  }

  edit by_site = @stranded.by_site
  edit group = @last_groups[site]
  if group >= by_site.size or by_site[group].site != site {
    group = u32(by_site.size)
    by_site.push(SiteTasks { site, tasks: [] })
  }

  by_site[group].tasks.push(task)
  group
}

// The tasks in these rows have each been added once, under their own sites, and no others have.
spec fn Stranded.has_listed(self, before: Runtime, is_added: fn(Row) -> Bool) -> Bool {
  every task: Task {
    is_new = before.table.spec_find(task) is some(row) and is_added(row)
    @times_listed(task) == before.stranded.times_listed(task) + Int(is_new)
      and (if is_new { @lists(before.recorded_site(task), task) })
      and every site: u32 {
        if before.stranded.lists(site, task) { @lists(site, task) }
      }
  }
}

// The size of each row's task, or 0 if it's not one of these rows.
spec fn Runtime.sizes_in(self, rows: Marks) -> [Int] {
  range_list(0, in_range(@table.rows.size))
    .map(row => if rows.spec_has(row) { Int(@table.rows[row].bytes) } else { 0 })
}

spec fn Runtime.recorded_site(self, task: Task) -> u32 {
  @waiters.spec_site_of(@table, task.row_number())
}

// Adds the tasks that a collection has just found stuck, and the cells that have died in the hands
// of those that were found before.
fn Runtime.strand(edit self, rows: Marks, live: Marks, first_dead: Address, policy: Policy) {
  spec before = old self
  spec sizes = before.sizes_in(rows)

  claim @stranded.has_listed(before, row => rows.spec_has(row))
  claim every row: Row {
    if not rows.spec_has(row) { @table.has_kept(before.table, row) }
  }

  claim if policy == :reclaim_stuck {
    identical(@stranded.rows, before.stranded.rows) and every row: Row {
      if rows.spec_has(row) { @table.is_empty_at(row) }
    }
  }

  // The ledger gains these tasks' own bytes, and those of some cells. None of them is marked as
  // live, and none is counted twice.
  claim retention.is_fair_gain(
    @stranded.ledger.total() - before.stranded.ledger.total() - sizes.sum(),
    @arena,
    live,
  )

  // Each task is dealt with in one visit, since its record is seldom in the processor's cache.
  var survey = @begin_survey(rows, live, first_dead, policy)
  spec var added: [Int] = sizes.map(_ => 0)
  for row in rows.iter() {
    invariant @stranded.has_listed(before, other => is_visited(rows, _rest, other))
    invariant @has_only_changed_visited(before, rows, _rest, policy)
    invariant survey.is_fair(live) and are_visited_sizes(added, sizes, _rest)
    invariant survey.other_bytes(@arena) == before.stranded.ledger.total() + added.sum()

    group = @add_to_group(@waiters.site_of(@table, row), @table.task_at(row))
    @count_bytes(edit survey, live, group, row)
    spec added = added.with_item_at(row, sizes[row])

    // No live task can notice this, since every queue that a stuck task is in belongs to a cell
    // that marking didn't reach, or to an owned lock that nobody will ever unlock, and that has
    // counted it.
    @waiters.forget(@table, row)
    if policy == :reclaim_stuck { @table.reclaim(row) }
  }

  prove added == sizes
  @stranded.ledger = survey.finish(@arena, live)
  if policy == :keep_stuck { @write_down_slots(rows) }
}

// The survey has the ledger until it's finished. A reclaim drops that, so its survey is the last.
inline fn Runtime.begin_survey(
  edit self,
  rows: Marks,
  live: Marks,
  first_dead: Address,
  policy: Policy,
) -> Survey {
  ledger = replace(edit @stranded.ledger, Ledger())
  most_groups = min(@sites.size, @stranded.by_site.size + rows.count())
  Survey(ledger, @arena, live, first_dead, most_groups, is_last: policy == :reclaim_stuck)
}

// Adds a stuck task's own bytes to its group, and all that its slots lead to.
inline fn Runtime.count_bytes(self, edit survey: Survey, live: Marks, group: u32, row: Row) {
  survey.add_bytes(group, @table.rows[row].bytes)
  spec with_task = survey
  @table.each_reference(row, cell => {
    invariant survey.follows(with_task, @arena, live)

    survey.add_root(@arena, live, group, cell)
  })
}

// A slot's cell is fetched this many slots before it's written down.
const slot_lead = 24

// Keeps these tasks, with a note of what `peek` should say of each of their slots.
fn Runtime.write_down_slots(edit self, rows: Marks) {
  claim every row: Row {
    if not rows.spec_has(row) { @table.has_kept(old @table, row) }
  }

  @stranded.rows.add_all(rows)
  var cells = List<Address>()
  for row in rows.iter() {
    invariant every other: Row {
      if _rest.has_left(other) { rows.spec_has(other) }
    }

    start = @stranded.values.size + cells.size
    @table.each_reference(row, cell => cells.push(cell))
    @table.rows[row].strand(start)
  }

  for index, cell in cells {
    if cells.get(index + slot_lead) is some(later) { @arena.words.prefetch(later) }
    @stranded.values.push(@value_of(cell))
  }
}

fn Runtime.reclaim_stranded(edit self) {
  claim every row: Row {
    if (old @stranded.rows).spec_has(row) {
      @table.is_empty_at(row)
    } else {
      @table.has_kept(old @table, row)
    }
  }

  rows = replace(edit @stranded, Stranded {}).rows
  for row in rows.iter() {
    invariant every other: Row {
      if _rest.has_left(other) { rows.spec_has(other) }
    }

    invariant every other: Row {
      if rows.spec_has(other) and not _rest.has_left(other) { @table.is_empty_at(other) }
    }

    @table.reclaim(row)
  }
}
