// The words and lemmas of the proof that a collection accounts for each stuck task once.
part of stuck

// Says whether a loop over `rows`, which has `rest` to go, has been to this row.
spec fn is_visited(rows: Marks, rest: Marked, row: Row) -> Bool {
  rows.spec_has(row) and not rest.has_left(row)
}

// The rows that haven't been visited are as they were, and a reclaim has emptied the others.
spec fn Runtime.has_only_changed_visited(
  self,
  before: Runtime,
  rows: Marks,
  rest: Marked,
  policy: Policy,
) -> Bool {
  every row: Row {
    (if rest.has_left(row) { rows.spec_has(row) })
      and if is_visited(rows, rest, row) {
        if policy == :reclaim_stuck { @table.is_empty_at(row) }
      } else {
        @table.has_kept(before.table, row)
          and @waiters.spec_site_of(@table, row) == before.waiters.spec_site_of(before.table, row)
      }
  }
}

// Says whether `added` is `sizes`, but with 0 for each row that's still to come.
spec fn are_visited_sizes(added: [Int], sizes: [Int], rest: Marked) -> Bool {
  added.size == sizes.size and every row in 0..in_range(sizes.size) {
    added[row] == if rest.has_left(u32(row)) { 0 } else { sizes[row] }
  }
}

// A stuck task is either listed already, or in a row that marking looks at and leaves over.
proof fn stuck_is_old_or_new(runtime: Runtime, task: Task) {
  spec live = runtime.links().live()
  spec is_new = runtime.table.spec_find(task) is some(row)
    and runtime.is_undecided(row)
    and not live.has_row(row)

  require runtime.is_sound(live)

  claim Int(runtime.is_stuck(task)) == runtime.stranded.times_listed(task) + Int(is_new)
}
