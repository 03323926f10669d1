// Tests of real memory and of the heap's limits, which a user of the package can't see or lower.
// After them comes the plain search that soundness is checked against, which has to be in this file
// for tests/soundness.tests to import it.
import random
import ./tests/programs { Program, shapes }

test "a steady leak that's reclaimed needs no more real memory" {
  var runtime = Runtime()
  site = runtime.site("leak")
  main = runtime.start(slots: 1)
  for _ in 0..100 {
    runtime.new_channel(main, into: 0)
    expect runtime.receive(runtime.spawn(main, [0]), site, 0) == :blocked
    runtime.clear(main, 0)
    expect runtime.collect(:reclaim_stuck).stuck_tasks() == 1
  }

  expect runtime.arena.words.size == 2 and runtime.table.rows.size == 1
}

test "a full heap refuses new cells until a collection makes room" {
  var runtime = Runtime { arena: Arena { max_words: 7 } }
  main = runtime.start(slots: 1)
  for tag in [u32(1), 2] { runtime.new_object(main, into: 0, bytes: 8, tag: tag) }
  expect runtime.new_lock(main, into: 0) fails :heap_full
  expect runtime.peek(main, 0) == :object(2)

  expect runtime.collect(:keep_stuck).garbage_bytes == 8
  runtime.new_object(main, into: 0, bytes: 8, tag: 3)
  expect runtime.peek(main, 0) == :object(3)
}

test "a full table refuses new tasks until one finishes" {
  var runtime = Runtime { table: TaskTable(max_words: 5) }
  main = runtime.start(slots: 1)
  expect runtime.start(slots: 8) fails :heap_full
  other = runtime.start(slots: 7)
  expect runtime.spawn(main, [0]) fails :heap_full
  expect runtime.table.rows.size == 2

  runtime.finish(other)
  expect runtime.spawn(main, [0]).number == 3
}

// The bytes that it begins with stand for garbage. slow/most_bytes.stet gets there by real calls.
test "a heap whose bytes can't be counted any higher refuses more until some are freed" {
  var runtime = Runtime { total_bytes: Int.max_value() - 10 }
  main = runtime.start(slots: 1, bytes: 4)
  expect runtime.new_object(main, into: 0, bytes: 7) fails :heap_full
  runtime.new_object(main, into: 0, bytes: 6)
  expect runtime.bytes() == Int.max_value()

  expect runtime.collect(:keep_stuck).live_bytes == 10
  runtime.new_object(main, into: 0, bytes: 7)
}

test "near the most bytes, a step goes as usual if its bytes fit, and is refused if not" (
  seed: u32,
) {
  var rng = random.new(seed), program = Program(each(shapes))
  for _ in 0..40 {
    step = program.random_step(edit rng)
    var crowded = copy program
    answer = program.run(step)
    needed = program.runtime.bytes() - crowded.runtime.bytes()

    room = max(needed - rng.below(2), 0)
    crowded.runtime.total_bytes = Int.max_value() - room
    crowded_answer = crowded.run(step) catch refusal { :refused(refusal) }
    expect crowded_answer == if needed <= room { answer } else { :refused(:heap_full) }
  }
}

// The condition that the claims about a collection have, for tests/soundness.tests.
pub spec fn is_sound_to_collect(runtime: Runtime) -> Bool {
  ready = runtime.prepared()
  ready.is_sound(ready.search())
}

// Works out what's live, with none of the collector's shortcuts.
fn Runtime.search(self) -> Live {
  var live = Live {
    cells: List.filled(@arena.words.size, false),
    rows: List.filled(@table.rows.size, false),
  }

  var pending = List<Node>()
  for channel in @timers.channels() {
    var drained = copy @arena
    if drained.pop_buffered(channel) is none or @arena.has_flag(channel, arena.waiting_flags) {
      pending.push(:cell(channel))
    }
  }

  for row, record in @table.rows {
    if record.state() is :running | :woken | :asleep { pending.push(:task(u32(row))) }
  }

  var owned = List<Address>()
  while pending.pop() is some(node) {
    match node {
      :cell(cell) => if cell != null and not replace(edit live.cells[cell], true) {
        for reference in @arena.references(cell) { pending.push(:cell(reference)) }
        if @arena.is_owned_lock(cell) {
          owned.push(cell)
        } else {
          for row in @waiters.iter(@arena, cell) { pending.push(:task(row)) }
        }
      }
      :task(row) => if not replace(edit live.rows[row], true) {
        @table.each_reference(row, cell => pending.push(:cell(cell)))
      }
    }

    if not pending.is_empty() { continue }
    for lock in owned {
      for row in @waiters.iter(@arena, lock) {
        holder = @table.find(ownership.read(@arena, lock).holder) else break
        if live.rows[holder] and not live.rows[row] { pending.push(:task(row)) }
      }
    }
  }

  live
}
