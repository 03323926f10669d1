// Marks cells breadth first. A queue needs no call stack, however long a chain is, and it says
// which cells will be read next, so that they can be fetched early.
import ./arena { Address, Arena, null }
import ./marks { Marks }

const prefetch_distance = 12

pub type Tracer {
  pub readonly marks: Marks,
  pub readonly found: List<Address>,  // The cells that have been reached, in order.
  scanned: Size,                      // How many of those `next` has returned.
}

pub fn Tracer.new(heap: Arena) -> Tracer {
  var marks = Marks(heap.words.size)
  marks.add(null)  // So an empty reference needs no test of its own.
  Tracer { marks, found: [], scanned: 0 }
}

// Marks a cell and queues it. Returns false if it was already marked.
pub fn Tracer.reach(edit self, cell: Address) -> ignorable Bool {
  if not @marks.add(cell) { return false }
  @found.push(cell)
  true
}

// Returns a cell that has been reached, for the caller to follow what it refers to. The rest of
// its words are marked now, since compaction counts them.
pub fn Tracer.next(edit self, heap: Arena) -> Address? {
  cell = try @found.get(@scanned)
  if @found.get(@scanned + prefetch_distance) is some(later) { heap.words.prefetch(later) }
  @scanned += 1
  @marks.add_range(cell, heap.end(cell) - 1)
  cell
}

// Empties the queue once all of it has been scanned, and keeps the marks.
pub fn Tracer.clear_found(edit self) {
  require @scanned == @found.size

  @found.clear()
  @scanned = 0
}
