// Frees cells by sliding the others down over them, in one sweep that never reads a dead cell.
// Allocation then stays a matter of adding to the end, and there are no holes to manage.
import ./arena { Address, Arena, null }
import ./marks { Marks, Moves }

// The cells that are to be kept.
pub data Kept {
  marks: Marks,    // Each word of a cell but its last, so that a bare cell takes a single mark.
  holders: Marks,  // The cells that aren't bare, which are the only ones that can hold references.
}

pub fn Kept.new(heap: Arena) -> Kept {
  claim every at: Address { result.marks.is_set(at) == (at == null) }

  var kept = Kept { marks: Marks(heap.words.size), holders: Marks(heap.words.size) }
  kept.marks.add(null)
  kept
}

// Completes the marking of a cell whose header is marked.
pub inline fn Kept.add_body(edit self, heap: Arena, cell: Address) {
  // It marks nothing outside the cell.
  claim every at: Address {
    if (old @marks).is_set(at) {
      @marks.is_set(at)
    } else {
      if @marks.is_set(at) { heap.start_of(cell) <= at < heap.end_of(cell) }
    }
  }

  if heap.is_bare(cell) { return }
  @marks.add_range(heap.start(cell), heap.end(cell) - 2)
  @holders.add(cell)
}

// Returns where the first cell that isn't kept starts, or else the end of the arena.
pub fn Kept.first_gap(self) -> Address { u32(@marks.first_double_gap()) }

// Keeps only these cells, which have to include all that they refer to. Returns where they went, or
// none if nothing had to move.
pub fn slide(edit heap: Arena, take kept: Kept) -> Moves? {
  kept.marks.add_successors()
  moves = kept.marks.moves()
  if moves.word_count == heap.words.size { return none }

  for cell in kept.holders.iter() {
    for edit reference in heap.references(cell) { reference = moves.new_address(reference) }
  }

  moves.apply(edit heap.words)
  moves
}
