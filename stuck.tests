// These look at real memory, which a user of the package can't see.

test "a steady leak that's reclaimed needs no more real memory" {
  var runtime = Runtime()
  site = runtime.site("leak")
  main = runtime.start(slots: 1)
  for _ in 0..100 {
    runtime.new_channel(main, into: 0)
    expect runtime.receive(runtime.spawn(main, [0]), site, 0) == :blocked
    runtime.clear(main, 0)
    expect runtime.collect(:reclaim_stuck).stuck_tasks() == 1
  }

  expect runtime.arena.words.size == 2 and runtime.table.rows.size == 1
}

test "a full heap refuses new cells until a collection makes room" {
  var runtime = Runtime { arena: Arena { max_words: 7 } }
  main = runtime.start(slots: 1)
  for tag in [u32(1), 2] { runtime.new_object(main, into: 0, bytes: 8, tag: tag) }
  expect runtime.new_lock(main, into: 0) fails :heap_full
  expect runtime.peek(main, 0) == :object(2)

  expect runtime.collect(:keep_stuck).garbage_bytes == 8
  runtime.new_object(main, into: 0, bytes: 8, tag: 3)
  expect runtime.peek(main, 0) == :object(3)
}

test "a full table refuses new tasks until one finishes" {
  var runtime = Runtime { table: TaskTable(max_words: 5) }
  main = runtime.start(slots: 1)
  expect runtime.start(slots: 8) fails :heap_full
  other = runtime.start(slots: 7)
  expect runtime.spawn(main, [0]) fails :heap_full
  expect runtime.table.rows.size == 2

  runtime.finish(other)
  expect runtime.spawn(main, [0]).number == 3
}
