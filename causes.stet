// Why the tasks that are stuck on owned locks are stuck.
//
// Each such task leads to one other, the holder of its lock, so a chain of them ends in just one
// way. A holder can finish or get stuck later, so each collection follows the chains afresh.
part of stuck

// How a chain ends. It's a Cause without its tasks.
type Ending { kind: CauseKind, sites: List<u32> }

// What's known of a task's chain. The number is a position in `Chains.endings`.
type Progress = unvisited | on_path | ends_in(Int)

// A task goes by its position in `Stranded.lock_waits`.
type Chains { progress: List<Progress>, path: List<Int> = [], endings: Map<Ending, Int> = Map() }

// A task is under exactly one of these causes if it's stuck on an owned lock, and otherwise none.
spec fn Runtime.is_explained_by(self, causes: [Cause], task: Task) -> Bool {
  times_explained(causes, task) == Int(@is_stuck(task) and @waits_for_owned_lock(task))
}

// Returns the causes in a report's order. `newly_stuck` are the stuck tasks that aren't stranded
// yet.
fn Runtime.causes(self, newly_stuck: Marks) -> List<Cause> {
  claim every task: Task {
    times_explained(result, task) == Int(@stranded.lock_waits.has(task))
  }

  waits = @stranded.lock_waits
  var chains = Chains { progress: List.filled(waits.size, Progress.unvisited) }
  numbers = List.filled_by(waits.size, first => {
    number = @follow_chain(edit chains, first, newly_stuck)
    while chains.path.pop() is some(at) { chains.progress[at] = :ends_in(number) }
    number
  })

  endings = chains.endings.keys()
  ranks = ranking.ranks(endings.map(ending => ending.sites))
  var causes = List.filled(endings.size, Cause { kind: :deadlock, sites: [], tasks: [] })
  for number, Ending { kind, sites } in endings {
    invariant every cause in causes { cause.tasks.is_empty() }

    causes[ranks[number]] = Cause { kind, sites: sites.map(site => @sites.key_at(site)), tasks: [] }
  }

  for at, task in waits.keys() {
    invariant every other: Task {
      times_explained(causes, other) == Int(waits.position(other) is some(done) and done < at)
    }

    causes[ranks[numbers[at]]].tasks.push(task)
  }

  // These sorts are stable, and linear.
  causes.sort_by_int(cause => Int(cause.kind))
  causes.sort_by_int(cause => -cause.tasks.size)
  causes
}

// Returns the number of a task's ending, and leaves the tasks that it has visited in `chains.path`.
// It stops at any that an earlier call visited, so no link is followed twice.
fn Runtime.follow_chain(self, edit chains: Chains, first: Int, newly_stuck: Marks) -> Int {
  waits = @stranded.lock_waits
  var at = first
  while chains.progress[at] == :unvisited {
    chains.progress[at] = :on_path
    chains.path.push(at)
    lock = waits.value_at(at)
    at = waits.position(lock.holder) else return chains.number(@ending_at(lock, newly_stuck))
  }

  if chains.progress[at] is :ends_in(number) { return number }

  circle = chains.path[(chains.path.find(at) else panic("it's on the path"))..]
  var sites = circle.map(member => @waiters.site_of(@table, @row_of_waiter(member)))
  sites.sort_by_int(site => site)
  sites.dedup()
  chains.number(Ending { kind: :deadlock, sites })
}

fn Runtime.row_of_waiter(self, position: Int) -> Row {
  @table.find(@stranded.lock_waits.key_at(position)) else panic("no stuck task is reclaimed yet")
}

// How a chain ends at a lock whose holder isn't stuck on an owned lock.
fn Runtime.ending_at(self, lock: Ownership, newly_stuck: Marks) -> Ending {
  if @table.find(lock.holder) is some(row)
      and (newly_stuck.has(row) or @table.rows[row].stranded_at() is not none) {
    Ending { kind: :stuck_holder, sites: [@waiters.site_of(@table, row)] }
  } else {
    Ending { kind: :abandoned_lock, sites: [lock.taken_at] }
  }
}

fn Chains.number(edit self, ending: Ending) -> Int { @endings.get_or_insert(ending, @endings.size) }
