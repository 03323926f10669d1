import random
import ./tests/programs { Program, Step, shapes }

// Works out what's live, with none of the collector's shortcuts.
fn Runtime.search(self) -> Live {
  var live = Live {
    cells: List.filled(@arena.words.size, false),
    rows: List.filled(@table.rows.size, false),
  }

  var pending = @timers.channels().map(channel => Node.cell(channel))
  for row, record in @table.rows {
    if record.state() is :running | :woken | :asleep { pending.push(:task(u32(row))) }
  }

  while pending.pop() is some(node) {
    match node {
      :cell(cell) => if cell != null and not replace(edit live.cells[cell], true) {
        for reference in @arena.references(cell) { pending.push(:cell(reference)) }
        for row in @waiters.iter(@arena, cell) { pending.push(:task(row)) }
      }
      :task(row) => if not replace(edit live.rows[row], true) {
        @table.each_reference(row, cell => pending.push(:cell(cell)))
      }
    }
  }

  live
}

// Several collections in a row settle the whole heap, so the steps after them change something old.
test "every call leaves true what a collection relies on" (seed: u32) {
  var rng = random.new(seed), program = Program(each(shapes))
  for number in 0..160 {
    step: Step = if number % 20 < 4 { :collect(:keep_stuck) } else { program.random_step(edit rng) }
    _ = program.run(step)
    ready = program.runtime.prepared()
    live = ready.search()
    claim ready.is_sound(live)
  }
}
