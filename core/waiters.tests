type Queue = Int where 0 <= it < 3
type Step = wait(List<Queue>) | withdraw(u8)

test "queues agree with a plain list of waits" (steps: List<Step>) {
  var heap = Arena {}, waiters = Waiters()
  cells = List.filled_by(3, _ => heap.allocate(:channel, 0, 0) else panic("it's small"))
  var table = TaskTable(), model = List<Wait>(), rows = List<Row>(), most_waits = 0
  for step in steps {
    match step {
      :wait(queues) => {
        row = table.find(table.add(queues.size, 0)) else panic("it was just added")
        for case, queue in queues {
          table.slot(row, case) = cells[queue]
          wait = Wait { row, slot: u32(case), is_send: queue == 0, case: u32(case) }
          waiters.enqueue(edit heap, table, wait)
          model.push(wait)
        }

        rows.push(row)
      }
      :withdraw(pick) => if not rows.is_empty() {
        row = rows.remove(Int(pick) % rows.size)
        waiters.withdraw(edit heap, table, row)
        model.retain(wait => wait.row != row)
      }
    }

    for queue, cell in cells {
      var visited = List<Wait>()
      waiters.each_in(heap, cell, wait => visited.push(wait))
      expect visited == model.filter(wait => table.slot(wait.row, wait.slot) == cell)
      expect waiters.oldest(heap, cell, queue == 0) == visited.first()
      expect waiters.oldest(heap, cell, queue != 0) is none
    }

    // Vacant waiters are reused before the pool grows.
    most_waits = max(most_waits, model.size)
    expect waiters.pool.size == most_waits + 1
  }
}
