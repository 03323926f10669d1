test "the count of stuck tasks goes on past what one word can hold" {
  var heap = Arena {}
  lock = heap.allocate(:lock, reference_count, 8) else panic("the arena is empty")
  heap.words[lock + stuck_offset] = u32.max_value()
  for count in (1 << 32)..(1 << 32) + 2 {
    count_stuck_task(edit heap, lock)
    expect stuck_count(heap, lock) == count
  }
}

test "who took a lock and its count of stuck tasks fill just the words after its references" {
  var heap = Arena {}
  lock = heap.allocate(:lock, reference_count, each(u32(8), 1 << 21)) else panic("it's small")
  write(edit heap, lock, Ownership { holder: Task.unpacked([11, 12, 13]), taken_at: 14 })
  count_stuck_task(edit heap, lock)
  expect heap.references(lock) == [arena.null]
  expect heap.words[lock + offset..heap.end(lock)] == [11, 12, 13, 14, 1, 0]
}
