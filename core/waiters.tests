type Queue = Address where 1 <= it <= 3
type Step = wait(List<Queue>) | withdraw(u8)

test "queues agree with a plain list of waits" (steps: List<Step>) {
  var heap = Arena { words: [null, nobody, nobody, nobody] }, waiters = Waiters()
  var model = List<Wait>(), chains = List<(Row, WaiterId)>(), most_waits = 0
  for number, step in steps {
    match step {
      :wait(queues) => {
        var head = nobody
        for case, queue in queues {
          wait = Wait { row: u32(number), queue, case: u32(case) }
          head = waiters.enqueue(edit heap, wait, head)
          model.push(wait)
        }

        chains.push((u32(number), head))
      }
      :withdraw(pick) => if not chains.is_empty() {
        (row, head) = chains.remove(Int(pick) % chains.size)
        waiters.withdraw(edit heap, head)
        model.retain(wait => wait.row != row)
      }
    }

    for queue in [u32(1), 2, 3] {
      var visited = List<Wait>()
      waiters.each_in(heap, queue, wait => visited.push(wait))
      expect visited == model.filter(wait => wait.queue == queue)
      expect waiters.oldest(heap, queue) == visited.first()
    }

    // Vacant waiters are reused before the pool grows.
    most_waits = max(most_waits, model.size)
    expect waiters.pool.size == most_waits + 1
  }
}
