// These look at real memory, which a user of the package can't see.
import random
import ./tests/programs { Program, shapes }

test "a steady leak that's reclaimed needs no more real memory" {
  var runtime = Runtime()
  site = runtime.site("leak")
  main = runtime.start(slots: 1)
  for _ in 0..100 {
    runtime.new_channel(main, into: 0)
    expect runtime.receive(runtime.spawn(main, [0]), site, 0) == :blocked
    runtime.clear(main, 0)
    expect runtime.collect(:reclaim_stuck).stuck_tasks() == 1
  }

  expect runtime.arena.words.size == 2 and runtime.table.rows.size == 1
}

test "a full heap refuses new cells until a collection makes room" {
  var runtime = Runtime { arena: Arena { max_words: 7 } }
  main = runtime.start(slots: 1)
  for tag in [u32(1), 2] { runtime.new_object(main, into: 0, bytes: 8, tag: tag) }
  expect runtime.new_lock(main, into: 0) fails :heap_full
  expect runtime.peek(main, 0) == :object(2)

  expect runtime.collect(:keep_stuck).garbage_bytes == 8
  runtime.new_object(main, into: 0, bytes: 8, tag: 3)
  expect runtime.peek(main, 0) == :object(3)
}

test "a full table refuses new tasks until one finishes" {
  var runtime = Runtime { table: TaskTable(max_words: 5) }
  main = runtime.start(slots: 1)
  expect runtime.start(slots: 8) fails :heap_full
  other = runtime.start(slots: 7)
  expect runtime.spawn(main, [0]) fails :heap_full
  expect runtime.table.rows.size == 2

  runtime.finish(other)
  expect runtime.spawn(main, [0]).number == 3
}

// The bytes that it begins with stand for garbage. slow/most_bytes.stet gets there by real calls.
test "a heap whose bytes can't be counted any higher refuses more until some are freed" {
  var runtime = Runtime { total_bytes: Int.max_value() - 10 }
  main = runtime.start(slots: 1, bytes: 4)
  expect runtime.new_object(main, into: 0, bytes: 7) fails :heap_full
  runtime.new_object(main, into: 0, bytes: 6)
  expect runtime.bytes() == Int.max_value()

  expect runtime.collect(:keep_stuck).live_bytes == 10
  runtime.new_object(main, into: 0, bytes: 7)
}

test "near the most bytes, a step goes as usual if its bytes fit, and is refused if not" (
  seed: u32,
) {
  var rng = random.new(seed), program = Program(each(shapes))
  for _ in 0..40 {
    step = program.random_step(edit rng)
    var crowded = copy program
    answer = program.run(step)
    needed = program.runtime.bytes() - crowded.runtime.bytes()

    room = max(needed - rng.below(2), 0)
    crowded.runtime.total_bytes = Int.max_value() - room
    crowded_answer = crowded.run(step) catch refusal { :refused(refusal) }
    expect crowded_answer == if needed <= room { answer } else { :refused(:heap_full) }
  }
}

// Main's first slot holds a table of 10 bytes. That holds an entry of 100, the channel of an idle
// worker that has 1,000 of its own, a channel with 10,000 in its buffer, and a lock that's taken.
fn settled_runtime() -> (Runtime, Task) {
  var runtime = Runtime()
  site = runtime.site("here")
  main = runtime.start(slots: 3, bytes: 0)
  runtime.new_object(main, into: 0, bytes: 10, fields: 5)
  runtime.new_object(main, into: 1, bytes: 100)
  runtime.store(main, object: 0, field: 0, from: 1)

  runtime.new_channel(main, into: 1, bytes: 0)
  runtime.store(main, object: 0, field: 1, from: 1)
  runtime.new_object(main, into: 2, bytes: 1000)
  expect runtime.receive(runtime.spawn(main, [1, 2], bytes: 0), site, 0) == :blocked

  runtime.new_channel(main, into: 1, capacity: 2, bytes: 0)
  runtime.store(main, object: 0, field: 2, from: 1)
  runtime.new_object(main, into: 2, bytes: 10_000)
  expect runtime.send(main, site, 1, from: 2) == :done(0)

  runtime.new_lock(main, into: 1, bytes: 0)
  runtime.store(main, object: 0, field: 3, from: 1)
  expect runtime.lock(main, site, 1) == :done(0)

  for slot in 1..3 { runtime.clear(main, slot) }
  for _ in 0..3 { expect runtime.collect(:keep_stuck).live_bytes == 11_110 }
  expect runtime.settled.end == runtime.arena.words.size and runtime.settled.bytes == 11_110
  (runtime, main)
}

test "what a settled heap loses is no longer live" {
  (settled, main) = settled_runtime()
  var runtime = settled
  (field, lost_bytes) = each((0, 100), (1, 1000), (2, 10_000))
  runtime.load(main, object: 0, field, into: 1)
  match field {
    0 => runtime.store(main, object: 0, field, from: 2)
    1 => {
      runtime.close(main, 1)
      runtime.finish(runtime.resume()?.task else panic("the worker woke"))
    }
    else => expect runtime.try_select(main, [:receive(1, none)]) == :done(0)
  }

  runtime.clear(main, 1)
  expect runtime.collect(:keep_stuck).garbage_bytes == lost_bytes
}

test "a settled worker is stuck once the heap's anchor is let go, though an entry is still held" {
  (settled, main) = settled_runtime()
  var runtime = settled
  runtime.load(main, object: 0, field: 0, into: 0)
  report = runtime.collect(:reclaim_stuck)
  expect report.stuck_tasks() == 1 and report.stuck_bytes() == 1000 and report.live_bytes == 100
}

test "what a settled heap gains is live, and leaves it settled" {
  (settled, main) = settled_runtime()
  var runtime = settled
  site = runtime.site("here")
  for bytes in [u32(7), 1] { runtime.new_object(main, into: 2, bytes) }  // The second will move.
  field = each(1..5)
  runtime.load(main, object: 0, field, into: 1)
  match field {
    1 => expect runtime.receive(runtime.spawn(main, [1, 2], bytes: 0), site, 0) == :blocked
    2 => expect runtime.send(main, site, 1, from: 2) == :done(0)
    3 => expect runtime.lock(runtime.spawn(main, [1, 2], bytes: 0), site, 0) == :blocked
    else => runtime.store(main, object: 0, field, from: 2)
  }

  for slot in 1..3 { runtime.clear(main, slot) }
  for _ in 0..2 {
    expect runtime.settled.bytes == 11_110
    expect runtime.collect(:reclaim_stuck).live_bytes == 11_111
  }
}

test "a new cell that only the settled heap holds can't keep that heap alive" {
  (settled, main) = settled_runtime()
  var runtime = settled
  runtime.new_object(main, into: 1, bytes: 1, fields: 1)
  runtime.store(main, object: 1, field: 0, from: 0)
  runtime.store(main, object: 0, field: 4, from: 1)
  for slot in 0..2 { runtime.clear(main, slot) }
  expect runtime.collect(:keep_stuck).live_bytes == 0
}

test "collections needn't look into timers' channels while only other channels buffer messages" {
  var runtime = Runtime()
  site = runtime.site("here")
  main = runtime.start(slots: 2)
  for slot in 0..2 { runtime.new_channel(main, into: slot, capacity: 1) }
  runtime.close_after(main, channel: 0, delay: 1s)
  expect runtime.send(main, site, 1) == :done(0) and not runtime.arena.has_timed_messages
  expect runtime.send(main, site, 0) == :done(0) and runtime.arena.has_timed_messages
}

// The condition that the claims about a collection have, for tests/soundness.tests.
pub spec fn is_sound_to_collect(runtime: Runtime) -> Bool {
  ready = runtime.prepared()
  ready.is_sound(ready.search())
}

// Works out what's live, with none of the collector's shortcuts.
fn Runtime.search(self) -> Live {
  var live = Live {
    cells: List.filled(@arena.words.size, false),
    rows: List.filled(@table.rows.size, false),
  }

  var pending = List<Node>()
  for channel in @timers.channels() {
    var drained = copy @arena
    if drained.pop_buffered(channel) is none or @arena.has_flag(channel, arena.waiting_flags) {
      pending.push(:cell(channel))
    }
  }

  for row, record in @table.rows {
    if record.state() is :running | :woken | :asleep { pending.push(:task(u32(row))) }
  }

  var owned = List<Address>()
  while pending.pop() is some(node) {
    match node {
      :cell(cell) => if cell != null and not replace(edit live.cells[cell], true) {
        for reference in @arena.references(cell) { pending.push(:cell(reference)) }
        if @arena.is_owned(cell) {
          owned.push(cell)
        } else {
          for row in @waiters.iter(@arena, cell) { pending.push(:task(row)) }
        }
      }
      :task(row) => if not replace(edit live.rows[row], true) {
        @table.each_reference(row, cell => pending.push(:cell(cell)))
      }
    }

    if not pending.is_empty() { continue }
    for lock in owned {
      for row in @waiters.iter(@arena, lock) {
        holder = @table.find(ownership.read(@arena, lock).holder) else break
        if live.rows[holder] and not live.rows[row] { pending.push(:task(row)) }
      }
    }
  }

  live
}
