type Step = add(u8) | finish(u8) | reclaim(u8)

test "a task keeps its own slots until it's removed, however rows are reused" (steps: List<Step>) {
  var table = TaskTable(), present = List<(Task, Size)>(), removed = List<Task>()
  for step in steps {
    match step {
      :add(pick) => {
        count = Int(pick % 10)
        task = table.add(count, 0)
        for slot in 0..count {
          expect replace(edit table.slot(task.row, slot), u32(task.number)) == null
        }

        present.push((task, count))
      }
      :finish(pick) | :reclaim(pick) => if not present.is_empty() {
        (task, _) = present.remove(Int(pick) % present.size)
        removed.push(task)
        if step is :finish(_) {
          table.finish(task.row)
        } else {
          table.release_vacant()
          expect table.taken.has(task.row)
          table.reclaim(task.row)
          table.trim()
          expect table.rows.size == (present.map(other => Int(other.0.row) + 1).max() else 0)
        }
      }
    }

    for task in removed {
      expect table.find(task) is none and table.find_running(task) is none
    }

    for (task, count) in present {
      expect table.find_running(task) == task.row
      for slot in -1..11 { expect table.has_slot(task.row, slot) == (0 <= slot < count) }
      for slot in 0..count { expect table.slot(task.row, slot) == task.number }
    }
  }
}

test "there's room for a task just when its words fit, whatever has come and gone" (
  steps: List<Step>,
) {
  max_words = each(u32(4), 7, 12)
  var table = TaskTable(max_words), present = List<(Row, Int)>()
  for step in steps {
    far_words = present.sum(((_, count)) => max(count - 6, 0))
    rows = max(table.rows.size, present.size + 1)
    for count in 0..12 {
      expect table.has_room(count) == (2 * rows + far_words + max(count - 6, 0) <= max_words)
    }

    match step {
      :add(pick) => {
        count = Int(pick % 10)
        if table.has_room(count) { present.push((table.add(count, 0).row, count)) }
      }
      :finish(pick) | :reclaim(pick) => if not present.is_empty() {
        (row, _) = present.remove(Int(pick) % present.size)
        if step is :finish(_) {
          table.finish(row)
        } else {
          table.release_vacant()
          table.reclaim(row)
          table.trim()
        }
      }
    }
  }
}
