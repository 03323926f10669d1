// Marks cells breadth first. A queue needs no call stack, however long a chain is, and it says
// which cells will be read next, so that they can be fetched early.
import ./arena { Address, Arena, null }
import ./compaction { Kept }
import ./queue { Queue }

const prefetch_distance = 16

pub type Tracer {
  pub kept: Kept,
  found: Queue<Address>,  // The cells that have been reached, and not yet scanned.
}

pub spec fn Tracer.has(self, cell: Address) -> Bool { @kept.marks.spec_has(cell) }

pub spec fn Tracer.is_pending(self, cell: Address) -> Bool {
  opaque
  @found.contents().has(cell)
}

pub fn Tracer.new(heap: Arena) -> Tracer {
  claim every cell: Address {
    result.has(cell) == (cell == null) and not result.is_pending(cell)
  }

  Tracer { kept: Kept(heap), found: Queue() }
}

// Marks a cell and queues it, unless it's marked already.
pub inline fn Tracer.reach(edit self, cell: Address) {
  claim every other: Address { @has(other) == ((old self).has(other) or other == cell) }
  claim every other: Address {
    @is_pending(other)
      == ((old self).is_pending(other) or (other == cell and not (old self).has(cell)))
  }

  if @kept.marks.add(cell) { @found.push(cell) }
}

// Returns a cell that has been reached, for the caller to follow what it refers to.
pub inline fn Tracer.next(edit self, heap: Arena) -> Address? {
  claim every other: Address {
    (old self).is_pending(other) == (@is_pending(other) or result == other)
  }

  claim every other: Address {
    if (old self).has(other) { @has(other) }
  }

  claim every other: Address {
    if @has(other) and not (old self).has(other) {
      result is some(cell) and heap.spec_start(cell) <= other < heap.spec_end(cell)
    }
  }

  claim if result is none {
    every other: Address { not @is_pending(other) }
  }

  cell = try @found.pop()
  if @found.get(prefetch_distance) is some(later) { heap.words.prefetch(later) }
  @kept.add_body(heap, cell)
  cell
}
