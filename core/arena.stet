// The memory that channels, locks and objects share: one list of 32-bit words, with cells laid end
// to end. A cell is made of
//
//     count, bytes   only in a long cell, which is one whose header has no room for them
//     header         its kind, its flags, how many references it has, and its simulated size
//     tag or queue   an object's tag, or the first of those that wait for a channel or a lock
//     references     an object's fields, or a channel's buffer, which is a ring
//     oldest, size   only after a buffer: where its messages start, and how many there are
//     ownership      only in an owned lock: four words for who took it, and where
//     stuck count    only in an owned lock: two words for how many tasks were found stuck on it
//
// So a plain lock, an unbuffered channel or an object with no fields is usually a bare cell of two
// words. A header has no bit to spare, so an owned lock is told from a plain one by having a single
// reference, which stays null. A buffer's `oldest` has bits to spare, and one says that a timer has
// been set on its channel.

// The position of a word. A cell goes by the address of its header.
pub type Address = u32

// The reference to no cell. There's a bare cell of no kind at this address, so that marking and
// tests of kind need no special case for it.
pub const null: Address = 0

// Limits a count to the numbers that an address or a row can have.
pub spec fn in_range(count: Int) -> Int { min(count, 1 << 32) }

pub type Kind = object | channel | lock

pub const bare_size: u32 = 2
pub const max_references = (1 << 30) - 1

// How many words the parts after a cell's references take. The spec functions spell these out, so
// that a slip here fails a proof.
const buffer_trailer_size = 2
pub const ownership_size = 4
const stuck_count_size = 2

const kind_bits: u32 = 3

// A channel is closed, or a lock is locked.
pub const shut_flag: u32 = 1 << 2

// Who's in the queue. Those that wait for a lock count as receivers.
pub const receivers_flag: u32 = 1 << 3
pub const senders_flag: u32 = 1 << 4
pub const waiting_flags = receivers_flag | senders_flag
pub const alone_flag: u32 = 1 << 5  // The queue is a single task's row, and not a list.
pub const all_flags = shut_flag | waiting_flags | alone_flag

const count_shift = 6
const long_count: u32 = 31  // This count says that the cell is long.
const bytes_shift = 11
const max_short_bytes: u32 = (1 << 21) - 1

fn header(kind: Kind, count: u32, bytes: u32) -> u32 {
  require count <= long_count, bytes <= max_short_bytes
  claim (result & kind_bits) == Int(kind)
    and (result & all_flags) == 0
    and count_in(result) == count
    and result >> bytes_shift == bytes

  (bytes << bytes_shift) | (count << count_shift) | u32(Int(kind))
}

fn count_in(header_word: u32) -> u32 { (header_word >> count_shift) & long_count }

pub type Arena {
  pub words: List<u32> = [kind_bits, 0],
  pub max_words: u32 = u32.max_value(),  // Tests lower this, since it takes 16 GiB to reach.
  // Whether any channel has ever had a timer and a buffered message at once. Until one has, a
  // collection needn't look into the channels of timers.
  pub has_timed_messages: Bool = false,
}

fn trailer_size(kind: Kind, count: Int) -> Int {
  if count == 0 or kind == :object { return 0 }
  if kind == :channel { buffer_trailer_size } else { ownership_size + stuck_count_size }
}

// The last cell of `after` reads back as it was asked for, and `before` had all of the others.
spec fn is_allocated(
  before: Arena,
  after: Arena,
  cell: Address,
  kind: Kind,
  count: Size,
  bytes: u32,
) -> Bool {
  before.words.is_prefix_of(after.words)
    and after.max_words == before.max_words
    and after.spec_start(cell) == before.words.size
    and after.spec_end(cell) == after.words.size <= after.max_words
    and after.start(cell) == before.words.size
    and after.end(cell) == after.words.size
    and after.has_kind(cell, kind)
    and not after.has_flag(cell, all_flags)
    and after.reference_count(cell) == count < 1 << 30
    and after.bytes_of(cell) == bytes
    and every at in cell + 1..after.words.size { after.words[at] == null }
}

// Says whether there's room for such a cell, going by the layout at the top of this file.
pub spec fn Arena.has_room(self, kind: Kind, count: Size, bytes: u32) -> Bool {
  prefix = if count >= 31 or bytes >= 1 << 21 { 2 } else { 0 }
  trailer = if count == 0 or kind == :object { 0 } else if kind == :channel { 2 } else { 6 }
  count < 1 << 30 and @words.size + prefix + 2 + count + trailer <= @max_words
}

// Adds a cell whose other words are zero and whose references are null. Returns none if it doesn't
// fit.
pub inline fn Arena.allocate(edit self, kind: Kind, count: Size, bytes: u32) -> Address? {
  claim (result is not none) == (old self).has_room(kind, count, bytes)
  claim if result is some(cell) {
    is_allocated(old self, self, cell, kind, count, bytes)
  } else {
    identical(self, old self)
  }

  if count >= long_count or bytes > max_short_bytes { return @allocate_long(kind, count, bytes) }

  cell = @words.size
  rest = count + trailer_size(kind, count)
  if cell + bare_size + rest > @max_words { return none }

  @words.extend([header(kind, u32(count), bytes), 0])
  for _ in 0..rest { @words.push(0) }
  u32(cell)
}

fn Arena.allocate_long(edit self, kind: Kind, count: Size, bytes: u32) -> Address? {
  cell = @words.size + 2
  end = cell + bare_size + count + trailer_size(kind, count)
  if count > max_references or end > @max_words { return none }

  @words.extend([u32(count), bytes, header(kind, long_count, 0)])
  @words.grow_to(end, 0)
  u32(cell)
}

// This is false for null.
pub inline fn Arena.has_kind(self, cell: Address, kind: Kind) -> Bool {
  (@words[cell] & kind_bits) == Int(kind)
}

pub inline fn Arena.has_flag(self, cell: Address, flags: u32) -> Bool {
  (@words[cell] & flags) != 0
}

pub inline fn Arena.set_flag(edit self, cell: Address, flags: u32) { @words[cell] |= flags }

pub inline fn Arena.clear_flag(edit self, cell: Address, flags: u32) { @words[cell] &= ~flags }

pub inline fn Arena.tag(self, object: Address) -> edit u32 { @words[Int(object) + 1] }

pub inline fn Arena.queue(self, cell: Address) -> edit u32 { @words[Int(cell) + 1] }

pub inline fn Arena.is_bare(self, cell: Address) -> Bool { count_in(@words[cell]) == 0 }

// Says whether a cell is bare, and has no flags.
pub inline fn Arena.is_blank(self, cell: Address) -> Bool {
  (@words[cell] & ((1 << bytes_shift) - 1 - kind_bits)) == 0
}

pub inline fn Arena.is_long(self, cell: Address) -> Bool { count_in(@words[cell]) == long_count }

// Like `bytes_of`, but it has a value at any address.
pub spec fn Arena.spec_bytes_of(self, cell: Address) -> Int {
  word = @words.get(cell) else 0
  if count_in(word) == long_count { @words.get(cell - 1) else 0 } else { word >> bytes_shift }
}

pub inline fn Arena.bytes_of(self, cell: Address) -> u32 {
  claim result == @spec_bytes_of(cell)

  if @is_long(cell) { @words[Int(cell) - 1] } else { @words[cell] >> bytes_shift }
}

// How many references a cell has. Unlike `reference_count`, it has a value at any address.
pub spec fn Arena.spec_reference_count(self, cell: Address) -> Int {
  short = count_in(@words.get(cell) else 0)
  if short == long_count { @words.get(cell - 2) else 0 } else { short }
}

pub inline fn Arena.reference_count(self, cell: Address) -> u32 {
  if @is_long(cell) { @words[Int(cell) - 2] } else { count_in(@words[cell]) }
}

pub inline fn Arena.references(self, cell: Address) -> edit [Address] {
  first = Int(cell) + bare_size
  @words[first..first + @reference_count(cell)]
}

// Like `references`, but it has a value at any address.
pub spec fn Arena.spec_references(self, cell: Address) -> [Address] {
  end = cell + 2 + @spec_reference_count(cell)
  if end <= @words.size { @words[cell + 2..end] } else { [] }
}

// Returns the address of a cell's first word.
pub inline fn Arena.start(self, cell: Address) -> Address {
  if @is_long(cell) { cell - 2 } else { cell }
}

// Returns the address just past a cell.
pub inline fn Arena.end(self, cell: Address) -> Address {
  count = @reference_count(cell)
  end = cell + bare_size + count
  if @has_kind(cell, :channel) { return end + u32(trailer_size(:channel, count)) }
  if @has_kind(cell, :lock) { end + u32(trailer_size(:lock, count)) } else { end }
}

// Like `start` and `end`, but they have a value at any address.
pub spec fn Arena.spec_start(self, cell: Address) -> Int {
  if cell < @words.size and @is_long(cell) { cell - 2 } else { cell }
}

pub spec fn Arena.spec_end(self, cell: Address) -> Int {
  has_buffer = cell < @words.size and @has_kind(cell, :channel) and @spec_reference_count(cell) > 0
  cell
    + 2
    + @spec_reference_count(cell)
    + if has_buffer { 2 } else if @spec_is_owned_lock(cell) { 6 } else { 0 }
}

// Like `is_owned_lock`, but it has a value at any address.
pub spec fn Arena.spec_is_owned_lock(self, cell: Address) -> Bool {
  cell < @words.size and @has_kind(cell, :lock) and @spec_reference_count(cell) > 0
}

// Says whether a cell is an owned lock.
pub inline fn Arena.is_owned_lock(self, cell: Address) -> Bool {
  claim result == @spec_is_owned_lock(cell)

  not @is_bare(cell) and @has_kind(cell, :lock) and @reference_count(cell) > 0
}

// Returns where one of a cell's references is stored, or none if the cell has no such reference.
pub inline fn Arena.place(self, cell: Address, index: Int) -> Address? {
  if 0 <= index < @reference_count(cell) { cell + bare_size + u32(index) } else { none }
}

// The state of a channel's buffer. Only `buffer` and `save_buffer` know how it's packed.
type Buffer {
  capacity: u32,
  trailer: Size,  // Where the other fields are kept.
  oldest: u32,
  size: u32,
  has_timer: Bool,  // Whether a timer has ever been set on the channel.
}

const timer_bit: u32 = 1 << 31

// Returns none if the channel is unbuffered.
inline fn Arena.buffer(self, channel: Address) -> Buffer? {
  capacity = @reference_count(channel)
  if capacity == 0 { return none }

  trailer = Int(channel) + bare_size + capacity
  (size, first) = (@words[trailer + 1], @words[trailer])
  Buffer {
    capacity,
    trailer,
    oldest: first & ~timer_bit,
    size,
    has_timer: (first & timer_bit) != 0,
  }
}

inline fn Arena.save_buffer(edit self, buffer: Buffer) {
  @words[buffer.trailer] = buffer.oldest | if buffer.has_timer { timer_bit } else { 0 }
  @words[buffer.trailer + 1] = buffer.size
  if buffer.has_timer and buffer.size > 0 { @has_timed_messages = true }
}

// How many messages a channel has buffered. It has a value at any address.
pub spec fn Arena.buffered_in(self, channel: Address) -> Int {
  if @spec_reference_count(channel) == 0 {
    0
  } else {
    @words.get(channel + 2 + @spec_reference_count(channel) + 1) else 0
  }
}

pub inline fn Arena.has_buffered(self, channel: Address) -> Bool {
  claim result == (@buffered_in(channel) > 0)

  @buffer(channel) is some(buffer) and buffer.size > 0
}

// Has to be told of each channel that a timer is set on.
pub inline fn Arena.note_timer(edit self, channel: Address) {
  if @buffer(channel) is some(buffer) { @save_buffer(Buffer { ..buffer, has_timer: true }) }
}

// Adds a message to a channel's buffer. Returns false if there's no room.
pub fn Arena.push_buffered(edit self, channel: Address, message: Address) -> ignorable Bool {
  buffer = @buffer(channel) else return false
  if buffer.size == buffer.capacity { return false }

  @save_buffer(Buffer { ..buffer, size: buffer.size + 1 })
  @words[Int(channel) + bare_size + buffer.position(buffer.size)] = message
  true
}

// Takes the oldest message from a channel's buffer.
pub fn Arena.pop_buffered(edit self, channel: Address) -> Address? {
  buffer = try @buffer(channel)
  if buffer.size == 0 { return none }

  @save_buffer(Buffer { ..buffer, oldest: buffer.position(1), size: buffer.size - 1 })

  // The collector reads the whole ring, so a message that was left there would stay alive.
  replace(edit @words[Int(channel) + bare_size + buffer.oldest], null)
}

// Returns where in the ring a message goes that has this many before it.
inline fn Buffer.position(self, index: u32) -> u32 {
  at = @oldest + index
  if at < @capacity { at } else { at - @capacity }
}
