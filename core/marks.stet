// A bit for each word of the arena. It's a 32nd of the arena's size, so testing a mark seldom
// misses the cache, as reading a cell's header would.
import ./arena { Address }

pub type Marks { blocks: List<u64> }

// Returns marks, all clear, for this many words.
pub fn Marks.new(word_count: Size) -> Marks {
  Marks { blocks: List.filled(word_count.ceil_div(64), u64(0)) }
}

// An address's bit in its block.
fn bit(address: Address) -> u64 { u64(1) << (address & 63) }

pub fn Marks.has(self, address: Address) -> Bool { (@blocks[address >> 6] & bit(address)) != 0 }

// Returns true if the mark is new.
pub fn Marks.add(edit self, address: Address) -> ignorable Bool {
  if @has(address) { return false }
  @blocks[address >> 6] |= bit(address)
  true
}

// Returns true if there was a mark to remove.
pub fn Marks.remove(edit self, address: Address) -> Bool {
  if not @has(address) { return false }
  @blocks[address >> 6] &= ~bit(address)
  true
}
