type Queue = Int where 0 <= it < 4
type Message = u32 where it < 8
type Step = wait(List<(Queue, Message?)>, Bool) | withdraw(u8)

// Those in the first queue send, and the rest receive.
test "queues agree with a plain list of waits" (steps: List<Step>) {
  var heap = Arena {}, table = TaskTable(), waiters = Waiters()
  cells = List.filled_by(4, _ => heap.allocate(:channel, 0, 0) else panic("it's small"))
  var model = List<Wait>(), blocked = List<(Row, u32)>(), most_waits = 0
  for number, step in steps {
    match step {
      :wait(cases, has_large_site) => {
        row = table.find(table.add(cases.size, 0)) else panic("it was just added")
        site = u32(number + if has_large_site { 1 << 16 } else { 0 })
        var waits = List<Wait>()
        for index, (queue, message) in cases {
          table.slot(row, index) = cells[queue]
          case = u32(index)
          waits.push(Wait {
            row,
            slot: case,
            is_send: queue == 0,
            message: message else no_message,
            case,
          })
        }

        if not 1 <= waits.size <= 2
            or not try_block_alone(edit heap, edit table, site, waits[0], waits.get(1)) {
          waiters.begin_listing(edit table, row, site)
          for wait in waits { waiters.enqueue(edit heap, edit table, wait) }
        }

        model.append(waits)
        blocked.push((row, site))
      }
      :withdraw(pick) => if not blocked.is_empty() {
        (row, _) = blocked.remove(Int(pick) % blocked.size)
        waiters.withdraw(edit heap, table, row)
        model.retain(wait => wait.row != row)
      }
    }

    for (row, site) in blocked { expect waiters.site_of(table, row) == site }
    for queue, cell in cells {
      expected = model.filter(wait => table.slot(wait.row, wait.slot) == cell)
      expect waiters.iter(heap, cell).list() == expected.map(wait => wait.row)
      expect waiters.oldest(heap, table, cell, queue == 0) == expected.first()
      expect waiters.oldest(heap, table, cell, queue != 0) is none
    }

    // Vacant waiters are reused before the pool grows.
    most_waits = max(most_waits, model.count(wait => table.rows[wait.row].is_listed()))
    expect max(waiters.pool.size, 1) == most_waits + 1
  }
}

// Setting the first turn stands for a queue that hasn't been empty in 2^32 hand-overs.
test "a lock's queue keeps its length as its turns wrap" (joins: List<Bool>) {
  var heap = Arena {}, table = TaskTable(), waiters = Waiters(), rows = List<Row>()
  lock = heap.allocate(:lock, 0, 0) else panic("it's small")
  for is_join in joins {
    if is_join {
      row = table.find(table.add(1, 0)) else panic("it was just added")
      table.slot(row, 0) = lock
      waiters.begin_listing(edit table, row, 0)
      waiters.enqueue(edit heap, edit table, Wait { row, slot: 0 })
      if rows.is_empty() { waiters.pool[heap.queue(lock)].turn = u32.max_value() - 1 }
      rows.push(row)
    } else if not rows.is_empty() {
      waiters.withdraw(edit heap, table, rows.remove(0))
    }

    expect waiters.length(heap, lock) == rows.size
  }
}
