// What a collection found.
part of stuck

// The stuck tasks that began waiting at one site.
pub data Group {
  site: Text,
  tasks: List<Task>,  // In no particular order.
  bytes: Int,         // The tasks themselves, and all that no other group or live code can reach.
}

// Each byte that was in the heap is counted in just one place: a group, or one of the three totals.
pub data Report {
  groups: List<Group>,  // Those with the most bytes come first, and then the sites named first.
  shared_bytes: Int,    // What several groups can reach, and live code can't.
  live_bytes: Int,
  garbage_bytes: Int,  // What nothing can reach, not even a stuck task.
}

spec fn times_listed(groups: [Group], task: Task) -> Int {
  groups.sum(group => group.tasks.count_of(task))
}

spec fn lists(groups: [Group], site: Text?, task: Task) -> Bool {
  any group in groups { site == group.site and group.tasks.has(task) }
}

pub fn Report.stuck_tasks(self) -> Int { @groups.sum(group => group.tasks.size) }

// The bytes that are only in the heap because of stuck tasks.
pub fn Report.stuck_bytes(self) -> Int { @groups.sum(group => group.bytes) + @shared_bytes }

Report is Shown {
  fn text(self) -> Text {
    var text = "{task_count(@stuck_tasks())} stuck with {byte_count(@stuck_bytes())}"
    text.add(" ({@live_bytes.with_commas()} live, {@garbage_bytes.with_commas()} garbage)")
    for group in @groups {
      text.add("\n  {group.site}: {task_count(group.tasks.size)}, {byte_count(group.bytes)}")
    }

    if @shared_bytes > 0 {
      text.add("\n  shared between sites: {byte_count(@shared_bytes)}")
    }

    text
  }
}

fn task_count(count: Int) -> Text { count.with_noun("task", "tasks") }

fn byte_count(count: Int) -> Text { count.with_noun("byte", "bytes") }
