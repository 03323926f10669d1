// Random programs seldom build deep structures for groups to share, so this draws graphs directly.
import random

// Cell n has 2^n bytes, so a total says exactly which cells were counted.
const cell_count = 24

fn reachable(heap: Arena, roots: [Address]) -> Set<Address> {
  var seen = Set<Address>(), pending = copy roots
  while pending.pop() is some(cell) {
    if cell != arena.null and seen.add(cell) { pending.extend(heap.references(cell)) }
  }

  seen
}

test "it agrees with tracing each group by itself" (seed: u32) {
  var rng = random.new(seed), heap = Arena {}
  cells =
    List.filled_by(cell_count, n => heap.allocate(:object, 2, u32(1 << n)) else panic("it's small"))
  for cell in cells {
    for edit field in heap.references(cell) {
      if rng.chance(0.5) { field = cells[rng.below(cell_count)] }
    }
  }

  // The first cell is live.
  live = reachable(heap, [cells[0]])
  groups = List.filled_by(
    rng.below(6),
    _ => List.filled_by(1 + rng.below(2), _ => cells[rng.below(cell_count)]),
  )

  var tracer = Tracer(heap)
  for cell in live { tracer.reach(cell) }
  while tracer.next(heap) is not none {}
  measured = measure(heap, edit tracer, groups)

  held = groups.map(roots => reachable(heap, roots).difference(live))
  var expected = Retention { by_group: List.filled(groups.size, 0), shared: 0 }
  for cell in cells {
    holders = held.count(group => group.has(cell))
    if holders > 1 { expected.shared += heap.bytes_of(cell) }
    for index, group in held {
      if holders == 1 and group.has(cell) { expected.by_group[index] += heap.bytes_of(cell) }
    }
  }

  expect measured == expected
}
