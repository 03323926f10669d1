// Who holds an owned lock, and how many tasks are stuck on it. These are kept in the lock's last
// six words, which aren't references, so neither the lock nor its holder keeps the other alive.
import ./arena { Address, Arena }
import ./task_table { Task }

// The holder is a Task and not a row, since it may be gone and its row reused.
pub data Ownership { holder: Task, taken_at: u32 }

// An owned lock is made with this many references, which is what sets it apart.
pub const reference_count = 1

const offset = arena.bare_size + reference_count
const stuck_offset = offset + arena.ownership_size

// Like `read`, but it has a value at any address.
pub spec fn spec_read(heap: Arena, lock: Address) -> Ownership {
  words = heap.words
  Ownership {
    holder: Task.unpacked([
      words.get(lock + 3) else 0,
      words.get(lock + 4) else 0,
      words.get(lock + 5) else 0,
    ]),
    taken_at: words.get(lock + 6) else 0,
  }
}

// The lock has to be owned, and locked.
pub inline fn read(heap: Arena, lock: Address) -> Ownership {
  claim result == spec_read(heap, lock)

  words = heap.words[lock + offset..]
  Ownership { holder: Task.unpacked([words[0], words[1], words[2]]), taken_at: words[3] }
}

pub fn write(edit heap: Arena, lock: Address, ownership: Ownership) {
  claim spec_read(heap, lock) == ownership
  claim heap.words.size == old heap.words.size
    and every at, word in heap.words { word == old heap.words[at] or lock + 3 <= at <= lock + 6 }

  holder = ownership.holder.packed()
  edit words = heap.words[lock + offset..]
  (words[0], words[1], words[2], words[3]) = (holder[0], holder[1], holder[2], ownership.taken_at)
}

// Like `stuck_count`, but it has a value at any address.
pub spec fn spec_stuck_count(heap: Arena, lock: Address) -> Int {
  Int(heap.words.get(lock + 7) else 0) + Int(heap.words.get(lock + 8) else 0) * (1 << 32)
}

// Returns how many tasks collections have taken out of an owned lock's queue. It needs two words,
// since any number of them can be reclaimed while the lock lives on.
pub inline fn stuck_count(heap: Arena, lock: Address) -> Size {
  claim result == spec_stuck_count(heap, lock)

  words = heap.words[lock + stuck_offset..]
  Int(words[0]) + Int(words[1]) * (1 << 32)
}

pub inline fn count_stuck_task(edit heap: Arena, lock: Address) {
  claim spec_stuck_count(heap, lock) == spec_stuck_count(old heap, lock) + 1
  claim heap.words.size == old heap.words.size
    and every at, word in heap.words { word == old heap.words[at] or lock + 7 <= at <= lock + 8 }

  count = stuck_count(heap, lock) + 1
  edit words = heap.words[lock + stuck_offset..]
  (words[0], words[1]) = (u32(count % (1 << 32)), u32(count / (1 << 32)))
}
