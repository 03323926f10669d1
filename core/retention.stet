// Works out how many bytes each group of stuck tasks keeps from being freed.
//
// Tracing each group by itself would go over a shared structure once for every group. Here a cell
// is claimed by the first group that reaches it, and becomes shared if a later one does too, so
// it's scanned twice at most.
import ./arena { Address, Arena }
import ./marks { Marks }
import ./tracer { Tracer }

pub data Retention {
  by_group: List<Int>,  // The bytes that only this group reaches.
  shared: Int,          // The bytes that several groups reach.
}

// Marks and measures all that the groups' cells reach. What's marked already is live, and is left
// out. Wait queues aren't followed, since each task in one belongs to its own site's group.
pub fn measure(heap: Arena, edit tracer: Tracer, groups: [List<Address>]) -> Retention {
  tracer.clear_found()
  var unshared = Marks(heap.words.size)  // The cells that just one finished group has reached.
  var contested = List<Address>(), claims = List<(Size, Size)>()
  for roots in groups {
    start = tracer.found.size
    for root in roots {
      if not tracer.reach(root) and unshared.remove(root) { contested.push(root) }
    }

    while tracer.next(heap) is some(cell) {
      for reference in heap.references(cell) {
        if not tracer.reach(reference) and unshared.remove(reference) { contested.push(reference) }
      }
    }

    for cell in tracer.found[start..] { unshared.add(cell) }
    claims.push((start, tracer.found.size))
  }

  shared = share(heap, contested, edit unshared)
  by_group = claims.map(((start, end)) => {
    tracer.found[start..end].sum(cell => if unshared.has(cell) {
      Int(heap.bytes_of(cell))
    } else {
      0
    })
  })

  Retention { by_group, shared }
}

// Whatever a shared cell reaches is shared too. Returns the size of all that.
fn share(heap: Arena, take pending: List<Address>, edit unshared: Marks) -> Int {
  var bytes = 0
  while pending.pop() is some(cell) {
    bytes += heap.bytes_of(cell)
    for reference in heap.references(cell) {
      if unshared.remove(reference) { pending.push(reference) }
    }
  }

  bytes
}
