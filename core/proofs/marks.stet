// The words and lemmas of the proof that a compaction puts each kept word where it says.
part of marks

// The words before `from` that are kept have moved to before `to`, and the later ones are
// untouched.
spec fn Moves.has_moved(self, before: [u32], words: [u32], from: Int, to: Int) -> Bool {
  words.size == before.size
    and 0 <= to <= from
    and (every address in 0..min(from, before.size) {
      if @keeps(address) {
        0 <= @spec_new_address(address) < to
          and words.get(@spec_new_address(address)) == before[address]
      }
    })
    and every address in from..before.size { words[address] == before[address] }
}

spec fn bits_from(first: Int) -> u64 {
  if 0 <= first < 64 { ~((u64(1) << first) - 1) } else { 0 }
}

proof fn next_kept_bit(gaps: u64, done: Int, bits: u64) {
  spec next = bits.trailing_zeros()

  require 0 <= done <= 64, bits == ~gaps & bits_from(done), bits != 0

  claim done <= next < 64 and not has_bit(gaps, next)
  claim (bits & (bits - 1)) == ~gaps & bits_from(next + 1) by bits
  claim every bit in done..next { has_bit(gaps, bit) }
}

proof fn no_kept_bit(gaps: u64, done: Int) {
  require 0 <= done <= 64, (~gaps & bits_from(done)) == 0
  claim every bit in done..64 { has_bit(gaps, bit) }
}

proof fn run_of_gaps(gaps: u64, first: Int, end: Int) {
  require 0 <= first <= end <= 64, every bit in first..end { has_bit(gaps, bit) }
  decreases end
  claim gaps_below(gaps, end) == gaps_below(gaps, first) + end - first

  if first < end {
    run_of_gaps(gaps, first, end - 1)
    one_more_bit(gaps, end - 1)
  }
}

proof fn one_more_bit(gaps: u64, bit: Int) {
  require 0 <= bit < 64
  claim gaps_below(gaps, bit + 1) == gaps_below(gaps, bit) + Int(has_bit(gaps, bit))
}
