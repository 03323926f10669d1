type Queue = Address where 1 <= it <= 3
type Step = wait(List<Queue>) | withdraw(u8)

test "queues agree with a plain list of waits" (steps: List<Step>) {
  var heap = Arena { words: [arena.null, nobody, nobody, nobody] }, waiters = Waiters()
  var table = TaskTable(), model = List<Wait>(), rows = List<Row>(), most_waits = 0
  for step in steps {
    match step {
      :wait(queues) => {
        row = table.find(table.add(queues.size, 0)) else panic("it was just added")
        for case, queue in queues {
          wait = Wait { row, slot: u32(case), queue: u8(queue), case: u32(case) }
          waiters.enqueue(edit heap, table, wait)
          model.push(wait)
        }

        rows.push(row)
      }
      :withdraw(pick) => if not rows.is_empty() {
        row = rows.remove(Int(pick) % rows.size)
        waiters.withdraw(edit heap, table, row)
        model.retain(wait => wait.row != row)
      }
    }

    for queue in [u32(1), 2, 3] {
      var visited = List<Wait>()
      waiters.each_in(heap, queue, wait => visited.push(wait))
      expect visited == model.filter(wait => wait.queue == queue)
      expect waiters.oldest(heap, queue) == visited.first()
    }

    // Vacant waiters are reused before the pool grows.
    most_waits = max(most_waits, model.size)
    expect waiters.pool.size == most_waits + 1
  }
}
