// What a collection found.
part of stuck

// The stuck tasks that began waiting at one site.
pub data Group {
  site: Text,
  tasks: List<Task>,  // In no particular order.
  bytes: Int,         // The tasks themselves, and all that no other group or live code can reach.
}

// Where the chain from a stuck task's owned lock to its holder, and so on, ends.
pub type CauseKind =
  // In a circle. The sites are where the circle's tasks wait.
  | deadlock
  // At a holder that's stuck on anything else. The site is where that holder waits.
  | stuck_holder
  // At a lock whose holder is gone, or is live although nothing live reaches the lock. The site is
  // where that lock was taken.
  | abandoned_lock

// The tasks that are stuck on owned locks for one reason. Each is in a Group too, which has its
// bytes.
pub data Cause {
  kind: CauseKind,
  // Each once, in the order that they were named. Only a deadlock can have several.
  sites: List<Text>,
  tasks: List<Task>,  // In no particular order. A stuck holder isn't among them.
}

Cause is Shown {
  fn text(self) -> Text {
    relation = match @kind {
      :deadlock => "in or behind a deadlock"
      :stuck_holder => "behind a holder stuck"
      :abandoned_lock => "behind an abandoned lock taken"
    }

    "{task_count(@tasks.size)} {relation} at {@sites.join(", ")}"
  }
}

// Each byte that was in the heap is counted in just one place: a group, or one of the three totals.
pub data Report {
  groups: List<Group>,  // Those with the most bytes come first, and then the sites named first.
  shared_bytes: Int,    // What several groups can reach, and live code can't.
  live_bytes: Int,
  garbage_bytes: Int,  // What nothing can reach, not even a stuck task.

  // Those with the most tasks come first. Ties go by their kinds, and then by their sites.
  causes: List<Cause> = [],
}

spec fn times_listed(groups: [Group], task: Task) -> Int {
  groups.sum(group => group.tasks.count_of(task))
}

spec fn lists(groups: [Group], site: Text?, task: Task) -> Bool {
  any group in groups { site == group.site and group.tasks.has(task) }
}

spec fn times_explained(causes: [Cause], task: Task) -> Int {
  causes.sum(cause => cause.tasks.count_of(task))
}

pub fn Report.stuck_tasks(self) -> Int { @groups.sum(group => group.tasks.size) }

// The bytes that are only in the heap because of stuck tasks.
pub fn Report.stuck_bytes(self) -> Int { @groups.sum(group => group.bytes) + @shared_bytes }

Report is Shown {
  fn text(self) -> Text {
    var text = "{task_count(@stuck_tasks())} stuck with {byte_count(@stuck_bytes())}"
    text.add(" ({@live_bytes.with_commas()} live, {@garbage_bytes.with_commas()} garbage)")
    for group in @groups {
      text.add("\n  {group.site}: {task_count(group.tasks.size)}, {byte_count(group.bytes)}")
    }

    if @shared_bytes > 0 {
      text.add("\n  shared between sites: {byte_count(@shared_bytes)}")
    }

    for cause in @causes { text.add("\n  cause: {cause}") }
    text
  }
}

fn task_count(count: Int) -> Text { count.with_noun("task", "tasks") }

fn byte_count(count: Int) -> Text { count.with_noun("byte", "bytes") }
