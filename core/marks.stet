// A bit for each word of the arena. It's a 32nd of the arena's size, so testing a mark seldom
// misses the cache, as reading a cell's header would.
import ./arena { Address }

pub type Marks { blocks: List<u64> }

// Returns marks, all clear, for this many words.
pub fn Marks.new(word_count: Size) -> Marks {
  Marks { blocks: List.filled(word_count.ceil_div(64), u64(0)) }
}

// An address's bit in its block.
fn bit(address: Address) -> u64 { u64(1) << (address & 63) }

pub fn Marks.has(self, address: Address) -> Bool { (@blocks[address >> 6] & bit(address)) != 0 }

// Returns true if the mark is new.
pub fn Marks.add(edit self, address: Address) -> ignorable Bool {
  if @has(address) { return false }
  @blocks[address >> 6] |= bit(address)
  true
}

// Returns true if there was a mark to remove.
pub fn Marks.remove(edit self, address: Address) -> Bool {
  if not @has(address) { return false }
  @blocks[address >> 6] &= ~bit(address)
  true
}

// The bits of an address's block that come before its own.
fn bits_before(address: Address) -> u64 { bit(address) - 1 }

// Marks the words from `first` to `last`, inclusive.
pub fn Marks.add_range(edit self, first: Address, last: Address) {
  var bits = ~bits_before(first)
  for block in (first >> 6)..(last >> 6) {
    @blocks[block] |= bits
    bits = u64.max_value()
  }

  @blocks[last >> 6] |= bits & (bits_before(last) | bit(last))
}

// Returns the first marked address that's at least `from`.
pub fn Marks.first_from(self, from: Address) -> Address? {
  var block = Int(from >> 6)
  var bits = (try @blocks.get(block)) & ~bits_before(from)
  while bits == 0 {
    block += 1
    bits = try @blocks.get(block)
  }

  u32(block * 64 + bits.trailing_zeros())
}

// Returns the first address that's at least `from` and isn't marked, even if it's past the end.
pub fn Marks.first_gap_from(self, from: Address) -> Int {
  var block = Int(from >> 6)
  var gaps = ~(@blocks.get(block) else 0) & ~bits_before(from)
  while gaps == 0 {
    block += 1
    gaps = ~(@blocks.get(block) else 0)
  }

  block * 64 + gaps.trailing_zeros()
}

// Returns the address just past the last mark.
pub fn Marks.end(self) -> Int {
  block = @blocks.find_last_where(bits => bits != 0) else return 0
  block * 64 + @blocks[block].bit_width()
}

pub fn Marks.grow_to(edit self, word_count: Size) { @blocks.grow_to(word_count.ceil_div(64), 0) }

// There has to be no mark past the new end.
pub fn Marks.truncate(edit self, word_count: Int) { @blocks.truncate(word_count.ceil_div(64)) }

// Visits the marked addresses, in order.
pub inline fn Marks.each(self, visit: fn(Address)) {
  for block, marked in @blocks {
    var bits = marked
    while bits != 0 {
      visit(u32(block * 64 + bits.trailing_zeros()))
      bits &= bits - 1
    }
  }
}

// Where each marked word will be once the unmarked ones are squeezed out. That's the number of
// marks before it, so no cell needs room for a forwarding address.
pub type Moves { blocks: List<CountedBlock>, pub readonly word_count: u32 }

type CountedBlock { bits: u64, marks_before: u32 }

pub fn Marks.moves(self) -> Moves {
  var blocks = List<CountedBlock>(), word_count = u32(0)
  blocks.reserve(@blocks.size)
  for bits in @blocks {
    blocks.push(CountedBlock { bits, marks_before: word_count })
    word_count += u32(bits.count_ones())
  }

  Moves { blocks, word_count }
}

pub fn Moves.new_address(self, address: Address) -> Address {
  CountedBlock { bits, marks_before } = @blocks[address >> 6]
  marks_before + u32((bits & bits_before(address)).count_ones())
}
