// Frees cells by sliding the others down over them, in one sweep that never reads a dead cell.
// Allocation then stays a matter of adding to the end, and there are no holes to manage.
import ./arena { Address, Arena, null }
import ./marks { Marks, Moves }

// The cells that are to be kept.
pub data Kept {
  // Each word of a cell but its last, so that a bare cell takes a single mark.
  marks: Marks,
  // The cells that aren't bare, which are the only ones that can hold references.
  referrers: Marks,
}

pub fn Kept.new(heap: Arena) -> Kept {
  claim every at: Address { result.marks.spec_has(at) == (at == null) }

  var kept = Kept { marks: Marks(heap.words.size), referrers: Marks(heap.words.size) }
  kept.marks.add(null)
  kept
}

// Completes the marking of a cell whose header is marked.
pub inline fn Kept.add_body(edit self, heap: Arena, cell: Address) {
  // It marks nothing outside the cell.
  claim every at: Address {
    if (old @marks).spec_has(at) {
      @marks.spec_has(at)
    } else {
      if @marks.spec_has(at) { heap.spec_start(cell) <= at < heap.spec_end(cell) }
    }
  }

  if heap.is_bare(cell) { return }
  @marks.add_range(heap.start(cell), heap.end(cell) - 2)
  @referrers.add(cell)
}

// Returns where the first cell that isn't kept starts, or else the end of the arena.
pub fn Kept.first_gap(self) -> Address { u32(@marks.first_double_gap()) }

// Says whether a word is one of this cell's references.
spec fn is_reference_of(heap: Arena, cell: Address, at: Int) -> Bool {
  cell + 2 <= at < cell + 2 + heap.spec_reference_count(cell)
}

spec fn Kept.has_reference_at(self, heap: Arena, at: Int) -> Bool {
  any cell: Address {
    @referrers.spec_has(cell) and is_reference_of(heap, cell, at)
  }
}

spec fn Kept.has_no_overlap(self, heap: Arena) -> Bool {
  every a: Address {
    every b: Address {
      if a < b and @referrers.spec_has(a) and @referrers.spec_has(b) {
        heap.spec_end(a) <= heap.spec_start(b)
      }
    }
  }
}

// Keeps only these cells, which have to include all that they refer to. Returns where they went, or
// none if nothing had to move.
pub fn slide(edit heap: Arena, take kept: Kept) -> Moves? {
  spec before = old heap

  // Each kept word arrives at its new address. A reference goes on pointing to the same word, which
  // may have moved too, and anything else is unchanged.
  claim if result is some(moves) and kept.has_no_overlap(before) {
    every at in 0..min(min(before.words.size, kept.marks.room()), 1 << 32) {
      word = before.words[at]
      if kept.marks.spec_has(at) or kept.marks.spec_has(at - 1) {
        heap.words.get(moves.spec_new_address(at))
          == if kept.has_reference_at(before, at) { moves.spec_new_address(word) } else { word }
      }
    }
  }

  claim result is not none or identical(heap, before)

  spec is_ready = kept.has_no_overlap(before)
  kept.marks.add_successors()
  moves = kept.marks.moves()
  if moves.word_count == heap.words.size { return none }

  for cell in kept.referrers.iter() {
    invariant every other: Address {
      if _rest.has_left(other) { kept.referrers.spec_has(other) }
    }

    invariant if is_ready {
      every at, word in before.words {
        is_done = any referrer: Address {
          kept.referrers.spec_has(referrer)
            and not _rest.has_left(referrer)
            and is_reference_of(before, referrer, at)
        }

        heap.words[at] == if is_done { moves.spec_new_address(word) } else { word }
      }
    }

    moves.rewrite(edit heap.references(cell))
  }

  moves.apply(edit heap.words)
  moves
}
