// A bit for each word of the arena. It's a 32nd of the arena's size, so testing a mark seldom
// misses the cache, as reading a cell's header would.
import ./arena { Address }

part proofs/marks

pub type Marks { blocks: List<u64> }

// Like `has`, but it's false past the end.
pub spec fn Marks.spec_has(self, address: Int) -> Bool {
  opaque

  claim if result { 0 <= address < @room() }

  0 <= address < @blocks.size * 64 and has_bit(@blocks[address / 64], address % 64)
}

// Returns marks, all clear, for this many words.
pub fn Marks.new(word_count: Size) -> Marks {
  claim result.spec_count() == 0
  claim every address: Address { not result.spec_has(address) }

  Marks { blocks: List.filled(word_count.ceil_div(64), u64(0)) }
}

// Addresses below this can be marked.
pub fn Marks.room(self) -> Int { @blocks.size * 64 }

// An address's bit in its block.
fn bit(address: Address) -> u64 { u64(1) << (address & 63) }

pub fn Marks.has(self, address: Address) -> Bool {
  claim result == @spec_has(address)

  (@blocks[address >> 6] & bit(address)) != 0
}

// How many marks there are.
pub spec fn Marks.spec_count(self) -> Int {
  claim if result == 0 {
    every address: Address { not @spec_has(address) }
  }

  @blocks.sum(bits => bits.count_ones())
}

pub fn Marks.count(self) -> Int {
  claim result == @spec_count()

  @blocks.sum(bits => bits.count_ones())
}

// Returns true if the mark is new.
pub fn Marks.add(edit self, address: Address) -> ignorable Bool {
  claim @spec_count() == (old self).spec_count() + Int(result)
  claim result != (old self).spec_has(address)
  claim every other: Address {
    @spec_has(other) == ((old self).spec_has(other) or other == address)
  }

  if @has(address) { return false }
  @blocks[address >> 6] |= bit(address)
  true
}

// Returns true if there was a mark to remove.
pub fn Marks.remove(edit self, address: Address) -> Bool {
  claim @spec_count() == (old self).spec_count() - Int(result)
  claim result == (old self).spec_has(address)
  claim every other: Address {
    @spec_has(other) == ((old self).spec_has(other) and other != address)
  }

  if not @has(address) { return false }
  @blocks[address >> 6] &= ~bit(address)
  true
}

// Grows to the size of `other`, if that's larger.
pub fn Marks.add_all(edit self, other: Marks) {
  claim every address: Address {
    @spec_has(address) == ((old self).spec_has(address) or other.spec_has(address))
  }

  @blocks.grow_to(other.blocks.size, 0)
  spec grown = @blocks
  for block, bits in other.blocks {
    invariant every at in 0..grown.size {
      @blocks[at] == if at < block { grown[at] | other.blocks[at] } else { grown[at] }
    }

    @blocks[block] |= bits
  }
}

// The two may have different sizes.
pub fn Marks.remove_all(edit self, other: Marks) {
  claim every address: Address {
    @spec_has(address) == ((old self).spec_has(address) and not other.spec_has(address))
  }

  for block in 0..min(@blocks.size, other.blocks.size) {
    invariant every at in 0..@blocks.size {
      @blocks[at] == if at < block { old @blocks[at] & ~other.blocks[at] } else { old @blocks[at] }
    }

    @blocks[block] &= ~other.blocks[block]
  }
}

// The bits of an address's block that come before its own.
fn bits_before(address: Address) -> u64 { bit(address) - 1 }

// Marks the words from `first` to `last`, inclusive.
pub fn Marks.add_range(edit self, first: Address, last: Address) {
  require first <= last
  claim every address: Address {
    @spec_has(address) == ((old self).spec_has(address) or first <= address <= last)
  }

  var bits = ~bits_before(first)
  for block in (first >> 6)..(last >> 6) {
    invariant bits == if block == first >> 6 { ~bits_before(first) } else { u64.max_value() }
    invariant every address: Address {
      @spec_has(address) == ((old self).spec_has(address) or first <= address < block * 64)
    }

    @blocks[block] |= bits
    bits = u64.max_value()
  }

  @blocks[last >> 6] |= bits & (bits_before(last) | bit(last))
}

// Returns the first marked address that's at least `from`.
pub fn Marks.first_from(self, from: Address) -> Address? {
  var block = Int(from >> 6)
  var bits = (try @blocks.get(block)) & ~bits_before(from)
  while bits == 0 {
    block += 1
    bits = try @blocks.get(block)
  }

  u32(block * 64 + bits.trailing_zeros())
}

// Returns the first address that's at least `from` and isn't marked, even if it's past the end.
pub fn Marks.first_gap_from(self, from: Address) -> Int {
  var block = Int(from >> 6)
  var gaps = ~(@blocks.get(block) else 0) & ~bits_before(from)
  while gaps == 0 {
    block += 1
    gaps = ~(@blocks.get(block) else 0)
  }

  block * 64 + gaps.trailing_zeros()
}

// Returns the address just past the last mark.
pub fn Marks.end(self) -> Int {
  claim every address: Address {
    if @spec_has(address) { address < result }
  }

  block = @blocks.find_last_where(bits => bits != 0) else return 0
  block * 64 + @blocks[block].bit_width()
}

pub fn Marks.grow_to(edit self, word_count: Size) {
  claim @spec_count() == (old self).spec_count()
  claim every address: Address { @spec_has(address) == (old self).spec_has(address) }

  @blocks.grow_to(word_count.ceil_div(64), 0)
}

// There has to be no mark past the new end.
pub fn Marks.truncate(edit self, word_count: Int) { @blocks.truncate(word_count.ceil_div(64)) }

pub fn Marks.shrink_to_fit(edit self) { @blocks.shrink_to_fit() }

// Returns the marked addresses, in order.
pub inline fn Marks.iter(self) -> Marked {
  claim every address: Address { result.has_left(address) == @spec_has(address) }

  Marked { blocks: @blocks, next_block: 0, bits: 0 }
}

// `bits` are those that are left of the block before `next_block`.
pub type Marked { blocks: [u64], next_block: Size, bits: u64 }

pub spec fn Marked.has_left(self, address: Address) -> Bool {
  opaque
  block = address / 64
  if block < @next_block {
    block == @next_block - 1 and has_bit(@bits, address % 64)
  } else {
    block < @blocks.size and has_bit(@blocks[block], address % 64)
  }
}

pub Marked is Iterator {
  inline fn next(edit self) -> Address? {
    claim if result is some(address) { (old self).has_left(address) }
    claim every address: Address {
      @has_left(address) == ((old self).has_left(address) and result != address)
    }

    claim if result is none {
      every address: Address { not @has_left(address) }
    }

    while @bits == 0 {
      invariant every address: Address { @has_left(address) == (old self).has_left(address) }

      @bits = try @blocks.get(@next_block)
      @next_block += 1
    }

    address = u32((@next_block - 1) * 64 + @bits.trailing_zeros())
    @bits &= @bits - 1
    address
  }
}

// Returns what `first_gap_from(0)` would after `add_successors`.
pub fn Marks.first_double_gap(self) -> Int {
  first = @blocks.find_where(bits => bits != u64.max_value()) else @blocks.size
  var carry = u64(Int(first > 0))
  for block in first..@blocks.size {
    bits = @blocks[block]
    gaps = ~(bits | (bits <<% 1) | replace(edit carry, bits >> 63))
    if gaps != 0 { return block * 64 + gaps.trailing_zeros() }
  }

  @blocks.size * 64
}

// Marks the word after each one that's marked.
pub fn Marks.add_successors(edit self) {
  claim every address in 0..@room() {
    @spec_has(address) == ((old self).spec_has(address) or (old self).spec_has(address - 1))
  }

  claim @room() == (old self).room()

  var carry = u64(0)
  for block, edit bits in @blocks {
    invariant carry == if block == 0 { 0 } else { old @blocks[block - 1] >> 63 }
    invariant every at in block..@blocks.size { @blocks[at] == old @blocks[at] }
    invariant every address in 0..block * 64 {
      @spec_has(address) == ((old self).spec_has(address) or (old self).spec_has(address - 1))
    }

    bits |= (bits <<% 1) | replace(edit carry, bits >> 63)
  }
}

// Where each marked word will be once the unmarked ones are squeezed out. That's its address less
// the gaps before it, so no cell needs room for a forwarding address.
pub type Moves {
  first_block: Size,  // There's no gap before this block, so the list starts here.
  blocks: List<CountedBlock>,
  pub readonly word_count: u32,
}
  claim every index, block in @blocks {
    block.gaps_before
      == if index == 0 {
        0
      } else {
        @blocks[index - 1].gaps_before + @blocks[index - 1].gaps.count_ones()
      }
  }

type CountedBlock { gaps: u64, gaps_before: u32 }

pub spec fn Moves.keeps(self, address: Int) -> Bool {
  opaque
  index = address / 64 - @first_block
  address >= 0
    and (index < 0 or (@blocks.get(index) is some(block) and not has_bit(block.gaps, address % 64)))
}

// Like `new_address`, but it has a value at any address.
pub spec fn Moves.spec_new_address(self, address: Int) -> Int {
  opaque
  block = @blocks.get(address / 64 - @first_block) else return address
  if address < 0 {
    address
  } else {
    address - block.gaps_before - gaps_below(block.gaps, address % 64)
  }
}

spec fn gaps_below(gaps: u64, bit: Int) -> Int {
  if 0 <= bit < 64 { (gaps & ((u64(1) << bit) - 1)).count_ones() } else { gaps.count_ones() }
}

pub fn Marks.moves(self) -> Moves {
  claim every address: Address {
    if @spec_has(address) { result.keeps(address) }
  }

  first_block = min(@first_gap_from(0) / 64, @blocks.size - 1)
  var blocks = List<CountedBlock>(), gap_count = 0
  blocks.reserve(@blocks.size - first_block)
  for at, bits in @blocks[first_block..] {
    invariant blocks.size == at
    invariant gap_count
      == if blocks.last() is some(last) { last.gaps_before + last.gaps.count_ones() } else { 0 }
    invariant every index, block in blocks {
      block.gaps == ~@blocks[first_block + index]
        and block.gaps_before
          == if index == 0 {
            0
          } else {
            blocks[index - 1].gaps_before + blocks[index - 1].gaps.count_ones()
          }
    }

    blocks.push(CountedBlock { gaps: ~bits, gaps_before: u32(gap_count) })
    gap_count += (~bits).count_ones()
  }

  Moves { first_block, blocks, word_count: u32(@blocks.size * 64 - gap_count) }
}

pub inline fn Moves.new_address(self, address: Address) -> Address {
  claim result == @spec_new_address(address)

  offset = u32(max(address - @first_block * 64, 0))
  CountedBlock { gaps, gaps_before } = @blocks[offset >> 6]
  address - gaps_before - u32((gaps & bits_before(offset)).count_ones())
}

pub inline fn Moves.rewrite(self, edit references: [Address]) {
  claim references.size == old references.size
    and every at, reference in references { reference == @spec_new_address(old references[at]) }

  for edit reference in references { reference = @new_address(reference) }
}

// Squeezes the unmarked words out of a list.
pub fn Moves.apply(self, edit words: List<u32>) {
  // Each word that's kept is now where `new_address` says.
  claim every address, word in old words {
    if @keeps(address) { words.get(@spec_new_address(address)) == word }
  }

  var to = @first_block * 64
  for index, block in @blocks {
    invariant @has_moved(old words, words, (@first_block + index) * 64, to)
    invariant index == @blocks.size
      or to == (@first_block + index) * 64 - @blocks[index].gaps_before

    from = (@first_block + index) * 64
    if block.gaps == 0 {
      words.copy_items(from, to, 64)
      to += 64
      continue
    }

    var bits = ~block.gaps
    spec var done = 0
    while bits != 0 {
      invariant 0 <= done <= 64 and bits == ~block.gaps & bits_from(done)
      invariant to == from + done - block.gaps_before - gaps_below(block.gaps, done)
      invariant @has_moved(old words, words, from + done, to)

      spec next = bits.trailing_zeros()
      proof {
        next_kept_bit(block.gaps, done, bits)
        run_of_gaps(block.gaps, done, next)
        one_more_bit(block.gaps, next)
      }

      prove @spec_new_address(from + next) == to
      prove every address in from + done..from + next { not @keeps(address) }
      words[to] = words[from + bits.trailing_zeros()]
      to += 1
      bits &= bits - 1
      spec done = next + 1
    }

    proof {
      no_kept_bit(block.gaps, done)
      run_of_gaps(block.gaps, done, 64)
    }

    prove every address in from + done..from + 64 { not @keeps(address) }
  }

  words.truncate(to)
}
