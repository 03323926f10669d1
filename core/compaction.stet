// Frees cells by sliding the others down over them, in one sweep that never reads a dead cell.
// Allocation then stays a matter of adding to the end, and there are no holes to manage.
import ./arena { Address, Arena }
import ./marks { Marks, Moves }

// Keeps only the marked cells. All of their words have to be marked, and so does all that they
// refer to.
pub fn slide(edit heap: Arena, kept: Marks, moves: Moves) {
  var from: Address = 1, to: Address = 1
  while kept.first_from(from) is some(cell) {
    first_reference = heap.first_reference(cell)
    from = heap.end(cell)

    gap = cell - to
    for word in cell..first_reference { heap.words[word - gap] = heap.words[word] }
    for word in first_reference..from {
      heap.words[word - gap] = moves.new_address(heap.words[word])
    }

    to = from - gap
  }

  heap.words.truncate(to)
}
