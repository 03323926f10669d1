// The memory that channels, locks and objects share: one list of 32-bit words, with cells
// laid end to end. A cell is made of
//
//     header   its kind in the low two bits, and how many references it has in the rest
//     bytes    the size that it stands for in the simulated program
//     state    a few words whose meaning depends on its kind
//     references
//
// Every kind keeps its references last, so the collector reads them all in the same way.

// The position of a word. A cell goes by the address of its header.
pub type Address = u32

// The reference to no cell. The word at this address belongs to no cell and always holds null.
pub const null: Address = 0

// `prefix` is how many words come before the references.
pub table Kind | prefix: u32 {
  object       | 3
  channel      | 7
  lock         | 4
}

const bytes_word: u32 = 1

// An object's state. Its references are its fields.
pub const tag_word: u32 = 2

// A channel's state. Its references are its buffer, which is a ring.
pub const receivers_word: u32 = 2
pub const senders_word: u32 = 3
pub const oldest_word: u32 = 4
pub const buffered_word: u32 = 5
pub const closed_word: u32 = 6

// A lock's state. It has no references.
pub const lockers_word: u32 = 2
pub const locked_word: u32 = 3

pub const max_references = (1 << 30) - 1

type ReferenceCount = u32 where it <= max_references

fn header(kind: Kind, reference_count: ReferenceCount) -> u32 {
  claim kind_in(result) == kind and reference_count_in(result) == reference_count

  (reference_count << 2) | u32(Int(kind))
}

fn kind_in(header_word: u32) -> Kind { Kind.all[header_word & 3] }

fn reference_count_in(header_word: u32) -> ReferenceCount { header_word >> 2 }

pub type Arena {
  pub words: List<u32> = [null],
  pub max_words: u32 = u32.max_value(),  // Tests lower this, since it takes 16 GiB to reach.
}

// Adds a cell whose state is zero and whose references are null. Returns none if it doesn't fit.
pub fn Arena.allocate(edit self, kind: Kind, reference_count: Size, bytes: u32) -> Address? {
  count = try ReferenceCount.of(reference_count)
  size = Int(kind.prefix) + count
  if @words.size + size > @max_words { return none }

  cell = u32(@words.size)
  @words.grow_by(size, 0)
  @words[cell] = header(kind, count)
  @words[cell + bytes_word] = bytes
  cell
}

pub fn Arena.kind(self, cell: Address) -> Kind { kind_in(@words[cell]) }

pub fn Arena.bytes_of(self, cell: Address) -> u32 { @words[cell + bytes_word] }

pub fn Arena.reference_count(self, cell: Address) -> u32 { reference_count_in(@words[cell]) }

pub fn Arena.first_reference(self, cell: Address) -> Address { cell + @kind(cell).prefix }

// Returns the address just past a cell.
pub fn Arena.end(self, cell: Address) -> Address { @first_reference(cell) + @reference_count(cell) }

pub fn Arena.references(self, cell: Address) -> edit [Address] {
  @words[@first_reference(cell)..@end(cell)]
}

// Returns where one of a cell's references is stored, or none if the cell has no such reference.
pub fn Arena.place(self, cell: Address, index: Int) -> Address? {
  if 0 <= index < @reference_count(cell) { @first_reference(cell) + u32(index) } else { none }
}
