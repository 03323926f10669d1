// Marks cells breadth first. A queue needs no call stack, however long a chain is, and it says
// which cells will be read next, so that they can be fetched early.
import ./arena { Address, Arena }
import ./compaction { Kept }

const prefetch_distance = 16

pub type Tracer {
  pub kept: Kept,
  found: List<Address>,  // The cells that have been reached, in order.
  scanned: Size,         // How many of those `next` has returned.
}

pub fn Tracer.new(heap: Arena) -> Tracer { Tracer { kept: Kept(heap), found: [], scanned: 0 } }

// Marks a cell and queues it, unless it's marked already.
pub inline fn Tracer.reach(edit self, cell: Address) {
  if @kept.marks.add(cell) { @found.push(cell) }
}

// Returns a cell that has been reached, for the caller to follow what it refers to.
pub inline fn Tracer.next(edit self, heap: Arena) -> Address? {
  if @scanned == @found.size {
    @found.clear()
    @scanned = 0
    return none
  }

  cell = @found[@scanned]
  if @found.get(@scanned + prefetch_distance) is some(later) { heap.words.prefetch(later) }
  @scanned += 1
  @kept.add_body(heap, cell)
  cell
}
