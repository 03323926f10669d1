// Marks cells breadth first. A queue needs no call stack, however long a chain is, and it says
// which cells will be read next, so that they can be fetched early.
import ./arena { Address, Arena }
import ./compaction { Kept }
import ./queue { Queue }

const prefetch_distance = 16

pub type Tracer {
  pub kept: Kept,
  found: Queue<Address>,  // The cells that have been reached, and not yet scanned.
}

pub fn Tracer.new(heap: Arena) -> Tracer { Tracer { kept: Kept(heap), found: Queue() } }

// Marks a cell and queues it, unless it's marked already.
pub inline fn Tracer.reach(edit self, cell: Address) {
  if @kept.marks.add(cell) { @found.push(cell) }
}

// Returns a cell that has been reached, for the caller to follow what it refers to.
pub inline fn Tracer.next(edit self, heap: Arena) -> Address? {
  cell = try @found.pop()
  if @found.get(prefetch_distance) is some(later) { heap.words.prefetch(later) }
  @kept.add_body(heap, cell)
  cell
}
