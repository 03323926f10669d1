// Each link picks one of the cells that are kept.
data Planned { links: List<u8>, padding: u8, is_kept: Bool }

// Lays out the cells, or only those that are kept, and marks those.
fn build(plan: [Planned], has_garbage: Bool) -> (Arena, Kept) {
  var heap = Arena {}, kept = List<(Address, List<u8>)>()
  for index, planned in plan {
    if not planned.is_kept and not has_garbage { continue }
    size = planned.links.size + Int(planned.padding)
    cell = heap.allocate(:object, size, u32(index)) else panic("the plan is small")
    if planned.is_kept { kept.push((cell, planned.links)) }
  }

  var marked = Kept(heap)
  for (cell, links) in kept {
    marked.marks.add(cell)
    marked.add_body(heap, cell)
    for field, link in links { heap.references(cell)[field] = kept[Int(link) % kept.size].0 }
  }

  (heap, marked)
}

test "sliding leaves the arena as if the garbage had never been made" (plan: List<Planned>) {
  (built, kept) = build(plan, has_garbage: true)
  var heap = built
  _ = slide(edit heap, kept)

  (clean, _) = build(plan, has_garbage: false)
  expect heap.words == clean.words
}
