// Random programs seldom build deep structures for groups to share, so this draws graphs directly.
import random

// Cell n has 2^n bytes, so a total says exactly which cells were counted.
const cell_count = 24

fn reachable(heap: Arena, roots: [Address]) -> Set<Address> {
  var seen = Set<Address>(), pending = copy roots
  while pending.pop() is some(cell) {
    if cell != arena.null and seen.add(cell) { pending.extend(heap.references(cell)) }
  }

  seen
}

test "it agrees with tracing each group by itself" (seed: u32) {
  var rng = random.new(seed), heap = Arena {}
  cells =
    List.filled_by(cell_count, n => heap.allocate(:object, 2, u32(1 << n)) else panic("it's small"))
  for cell in cells {
    for edit field in heap.references(cell) {
      if rng.chance(0.5) { field = cells[rng.below(cell_count)] }
    }
  }

  // Live code loses its roots one at a time, and tasks get stuck holding what was live until then.
  // The last group's retainer is 255 if there are 254, which is the most that a narrow list can
  // hold.
  group_count = each(5, 254, 255, 256, 300)
  var live_roots = rng.sample(cells, 3), reachable_before = cells
  var groups = List.filled(5, List<Address>()), ledger = Ledger()
  while live_roots.pop() is not none {
    live = reachable(heap, live_roots)
    var marks = Marks(heap.words.size)
    for cell in live { marks.add(cell) }

    var survey = Survey(ledger, heap, marks, cells[0], group_count, is_last: live_roots.is_empty())
    for _ in 0..rng.below(5) {
      (index, root) = (rng.below(5), rng.choice(reachable_before) else null)
      groups[index].push(root)
      survey.add_root(heap, marks, u32(group_count - 1 - index), root)
    }

    ledger = survey.finish(heap, marks)
    reachable_before = live.keys()

    held = groups.map(roots => reachable(heap, roots).difference(live))
    var by_group = List.filled(5, 0), shared_bytes = 0
    for cell in cells {
      retainers = held.count(group => group.has(cell))
      if retainers > 1 { shared_bytes += heap.bytes_of(cell) }
      for index, group in held {
        if retainers == 1 and group.has(cell) { by_group[index] += heap.bytes_of(cell) }
      }
    }

    expect ledger.shared_bytes() == shared_bytes
    for index, bytes in by_group {
      expect ledger.bytes_of(u32(group_count - 1 - index)) == bytes
    }
  }
}
