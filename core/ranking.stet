// Puts lists in dictionary order, in time that's in proportion to their total size. A sort that
// compared them wouldn't be linear.

// Returns the position that each list would have if they were sorted. None may be empty.
pub fn ranks(lists: [List<u32>]) -> List<Int> {
  var shorter = List.filled_by(lists.size, index => index), order = List<Int>()
  shorter.sort_by_int(index => lists[index].size)

  // This is a radix sort from the last item to the first, which a list joins at its own last item.
  for depth in reverse 0..(lists.map(list => list.size).max() else 0) {
    count = (shorter.find_last_where(index => lists[index].size <= depth) else -1) + 1
    order = shorter.split_off(count) + order
    order.sort_by_int(index => lists[index][depth])
  }

  var positions = List.filled(lists.size, 0)
  for position, index in order { positions[index] = position }
  positions
}
