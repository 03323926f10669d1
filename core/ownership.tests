test "the count of stuck tasks goes on past what one word can hold" {
  var heap = Arena {}
  lock = heap.allocate(:lock, reference_count, 8) else panic("the arena is empty")
  heap.words[lock + stuck_offset] = u32.max_value()
  for count in (1 << 32)..(1 << 32) + 2 {
    count_stuck_task(edit heap, lock)
    expect stuck_count(heap, lock) == count
  }
}
