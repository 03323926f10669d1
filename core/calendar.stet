// The pending timers. They fire by their deadlines, and then in the order that they were set.
//
// Time is cut into ticks of about a millisecond, and a ring has a bucket for each tick to come.
// Setting a timer appends it to its bucket, which is only sorted when its turn comes. A timer
// that's due within the present tick, or beyond the ring, goes into a binary heap.
//
// A timer whose channel has been freed is disarmed. It's still pending, but only its deadline is
// kept, apart from the armed timers, so that it costs later collections nothing.
import ./arena { Address }
import ./marks { Marks, Moves }
import ./task_table { Row }

pub type Action = wake(Row) | close(Address)

// Times are in microseconds.
const tick_bits = 10
const tick_mask = (1 << tick_bits) - 1
const end_of_time = Int.max_value()

// The ring grows to reach a deadline only if there are enough timers to pay for its buckets.
const min_ring_size = 64
const max_ring_size = 1 << 16
const buckets_per_timer = 4

// A timer in the ring: how far into its tick it's due, a bit that's set for `close`, and a target.
type Entry = u64

const offset_shift = 33
const close_bit = u64(1) << 32

fn entry_for(due: Int, action: Action) -> Entry {
  (u64(due & tick_mask) << offset_shift) | match action {
    :wake(row) => u64(row)
    :close(channel) => close_bit | u64(channel)
  }
}

fn offset_of(entry: Entry) -> Int { Int(entry >> offset_shift) }

// `same_tick` is any time in the entry's tick.
fn due_of(entry: Entry, same_tick: Int) -> Int { (same_tick & ~tick_mask) + offset_of(entry) }

fn action_of(entry: Entry) -> Action {
  if (entry & close_bit) == 0 { :wake(u32.wrap(entry)) } else { :close(u32.wrap(entry)) }
}

type Bucket { entries: List<Entry> = [], first_due: Int = end_of_time }

// A timer in the heap. If it's due at the same time as one in the ring, it was set first, unless it
// was set in the very tick that they're due.
type Stray { due: Int, order: Size, action: Action, follows_ring: Bool }

fn fires_before(a: Stray, b: Stray) -> Bool { (a.due, a.order) < (b.due, b.order) }

fn is_earlier(a: Int, b: Int) -> Bool { a < b }

pub type Calendar {
  ring: List<Bucket> = [],      // Its size is 0 or a power of two.
  filled: Marks = Marks(0),     // Which buckets have entries.
  opened: List<Entry> = [],     // The sorted entries of the bucket whose turn it is.
  fired: Int = 0,               // How many of those have fired.
  sleepers: List<Row> = [],     // The tasks that `opened` wakes, in order.
  pub readonly woken: Int = 0,  // How many of those have been woken.
  scratch: List<Entry> = [],    // Room to sort in.
  ring_due: Int = end_of_time,  // The first deadline in `opened` and `ring`.
  strays: Heap<Stray> = Heap(),
  stray_due: Int = end_of_time,  // The first deadline in `strays`.
  strays_set: Size = 0,
  armed_count: Int = 0,          // How many timers are left in `opened`, `ring` and `strays`.
  disarmed: Heap<Int> = Heap(),  // The deadlines of the other pending timers.
}
  claim 0 <= @fired <= @opened.size and @ring.size <= max_ring_size
  claim every index, bucket in @ring { bucket.entries.is_empty() or @filled.spec_has(index) }

pub fn Calendar.new() -> Calendar { Calendar {} }

// Returns when the next timer is due, or none if none is pending.
pub fn Calendar.next_due(self) -> Duration? {
  if @armed_count == 0 and @disarmed.is_empty() { return none }
  min(min(@ring_due, @stray_due), @disarmed.peek() else end_of_time) * 1us
}

// Every timer that was due before `now` has to have fired.
pub inline fn Calendar.set(edit self, now: Duration, due: Duration, action: Action) {
  ticks_ahead = (due.micros() >> tick_bits) - (now.micros() >> tick_bits)
  @armed_count += 1
  if 0 < ticks_ahead < @ring.size or @grow_ring(ticks_ahead) {
    @set_in_ring(due.micros(), action)
  } else {
    @set_stray(due.micros(), action, follows_ring: ticks_ahead == 0)
  }
}

fn Calendar.bucket_for(self, due: Int) -> u32 { u32((due >> tick_bits) & (@ring.size - 1)) }

inline fn Calendar.set_in_ring(edit self, due: Int, action: Action) {
  index = @bucket_for(due)
  edit bucket = @ring[index]
  if bucket.entries.is_empty() { @filled.add(index) }
  bucket.entries.push(entry_for(due, action))
  bucket.first_due = min(bucket.first_due, due)
  @ring_due = min(@ring_due, due)
}

fn Calendar.set_stray(edit self, due: Int, action: Action, follows_ring: Bool) {
  @strays.push(Stray { due, order: @strays_set, action, follows_ring }, fires_before)
  @strays_set += 1
  @stray_due = min(@stray_due, due)
}

// Returns false if a timer that's this far ahead belongs in the heap.
fn Calendar.grow_ring(edit self, ticks_ahead: Int) -> Bool {
  if not 0 < ticks_ahead < max_ring_size { return false }
  size = max(min_ring_size, 1 << ticks_ahead.bit_width())
  if size > max(min_ring_size, @armed_count * buckets_per_timer) { return false }

  buckets = replace(edit @ring, List.filled(size, Bucket {}))
  @filled = Marks(size)
  for bucket in take buckets {
    if bucket.entries.is_empty() { continue }
    index = @bucket_for(bucket.first_due)
    @filled.add(index)
    @ring[index] = bucket
  }

  true
}

// Removes the first timer that has something to do, if it's due by `now`. Once it returns none, the
// disarmed ones that were due are gone too.
pub inline fn Calendar.pop_due(edit self, now: Duration) -> Action? {
  if @stray_due <= now.micros() and @is_stray_first() { return @pop_stray() }
  if @ring_due > now.micros() {
    while @disarmed.peek() is some(due) and due <= now.micros() { @disarmed.pop(is_earlier) }
    return none
  }

  if @fired == @opened.size { @open_bucket() }
  entry = @opened[@fired]
  @fired += 1
  @woken += Int((entry & close_bit) == 0)
  @armed_count -= 1
  @update_ring_due()
  action_of(entry)
}

inline fn Calendar.update_ring_due(edit self) {
  @ring_due = if @opened.get(@fired) is some(next) {
    due_of(next, @ring_due)
  } else {
    @first_due_in_ring()
  }
}

fn Calendar.is_stray_first(self) -> Bool {
  @stray_due < @ring_due or (@stray_due == @ring_due and @strays.peek()?.follows_ring == false)
}

fn Calendar.pop_stray(edit self) -> Action {
  stray = @strays.pop(fires_before) else panic("a stray timer is due")
  @stray_due = @strays.peek()?.due else end_of_time
  @armed_count -= 1
  stray.action
}

fn Calendar.open_bucket(edit self) {
  index = @bucket_for(@ring_due)
  _ = @filled.remove(index)
  @opened = replace(edit @ring[index], Bucket {}).entries
  @fired = 0
  sort_by_offset(edit @opened, edit @scratch)

  // Each target is stored, and only a row is kept, since a branch would be mispredicted.
  @sleepers.grow_to(@opened.size, 0)
  var count = 0
  for entry in @opened {
    @sleepers[count] = u32.wrap(entry)
    count += Int((entry & close_bit) == 0)
  }

  @sleepers.truncate(count)
  @woken = 0
}

// Returns the task that will be woken after this many others, if it's in the open bucket.
pub inline fn Calendar.sleeper_ahead(self, distance: Size) -> Row? {
  @sleepers.get(@woken + distance)
}

pub fn Calendar.sleepers_ahead(self) -> [Row] { @sleepers[@woken..] }

// Searches once around the ring, from the bucket that was opened last.
fn Calendar.first_due_in_ring(self) -> Int {
  if @armed_count == @strays.size { return end_of_time }
  index = @filled.first_from(@bucket_for(@ring_due)) else @filled.first_from(0)
  @ring[index else panic("the ring has a timer")].first_due
}

const digit_bits = tick_bits / 2
const digit_count = 1 << digit_bits

// A stable sort, by the two halves of each offset in turn.
fn sort_by_offset(edit entries: List<Entry>, edit scratch: List<Entry>) {
  if entries.is_sorted_by(offset_of) { return }

  var low = [0; digit_count], high = [0; digit_count]
  for entry in entries {
    low[digit(entry, 0)] += 1
    high[digit(entry, digit_bits)] += 1
  }

  scratch.grow_to(entries.size, 0)
  sort_by_digit(entries, edit scratch[..entries.size], 0, edit low)
  sort_by_digit(scratch[..entries.size], edit entries, digit_bits, edit high)
}

inline fn digit(entry: Entry, shift: Int) -> Int { (offset_of(entry) >> shift) & (digit_count - 1) }

// `counts` says how many entries have each digit, and is used up.
inline fn sort_by_digit(
  from: [Entry],
  edit to: [Entry],
  shift: Int,
  edit counts: [Int; digit_count],
) {
  var total = 0
  for edit count in counts { total += replace(edit count, total) }
  for entry in from {
    edit position = counts[digit(entry, shift)]
    to[position] = entry
    position += 1
  }
}

// Says whether a pending timer will close this channel, wherever that timer is kept.
pub spec fn Calendar.will_close(self, channel: Address) -> Bool {
  opaque
  @strays_close(channel) or @opened_closes(channel) or @ring_closes(channel)
}

spec fn Calendar.strays_close(self, channel: Address) -> Bool {
  any stray in @strays.items() { stray.action == :close(channel) }
}

spec fn Calendar.opened_closes(self, channel: Address) -> Bool {
  closes(@opened[@fired..], channel)
}

spec fn Calendar.ring_closes(self, channel: Address) -> Bool {
  any bucket in @ring { closes(bucket.entries, channel) }
}

// Says whether each of those channels is allowed, in a way that a test can work out.
pub spec fn Calendar.closes_only(self, is_allowed: fn(Address) -> Bool) -> Bool {
  claim if result {
    every channel: Address {
      if @will_close(channel) { is_allowed(channel) }
    }
  }

  (every stray in @strays.items() { stray.action.closes_only(is_allowed) })
    and (every entry in @opened[@fired..] { action_of(entry).closes_only(is_allowed) })
    and every bucket in @ring {
      every entry in bucket.entries { action_of(entry).closes_only(is_allowed) }
    }
}

spec fn Action.closes_only(self, is_allowed: fn(Address) -> Bool) -> Bool {
  if self is :close(channel) { is_allowed(channel) }
}

spec fn closes(entries: [Entry], channel: Address) -> Bool {
  any entry in entries { action_of(entry) == :close(channel) }
}

// Returns the channel of each timer that will close one.
pub fn Calendar.channels(self) -> List<Address> {
  claim every channel: Address { result.has(channel) == @will_close(channel) }

  var channels = List<Address>()
  for at, stray in @strays.unordered() {
    invariant every channel: Address {
      channels.has(channel)
        == any before in @strays.items()[..at] { before.action == :close(channel) }
    }

    if stray.action is :close(channel) { channels.push(channel) }
  }

  add_channels(@opened[@fired..], edit channels)
  spec outside_ring = channels
  for index in @filled.iter() {
    invariant every channel: Address {
      channels.has(channel)
        == (outside_ring.has(channel) or any at in 0..@ring.size {
          not _rest.has_left(u32(at)) and closes(@ring[at].entries, channel)
        })
    }

    add_channels(@ring[index].entries, edit channels)
  }

  channels
}

inline fn add_channels(entries: [Entry], edit channels: List<Address>) {
  claim every channel: Address {
    channels.has(channel) == ((old channels).has(channel) or closes(entries, channel))
  }

  for entry in entries {
    if action_of(entry) is :close(channel) { channels.push(channel) }
  }
}

// Disarms each timer whose channel isn't among those that are kept.
pub fn Calendar.disarm(edit self, kept: Marks) {
  // No timer is left to close a cell that takes a freed channel's place, and no other is lost.
  claim every channel: Address {
    @will_close(channel) == ((old self).will_close(channel) and kept.spec_has(channel))
  }

  var dues = List<Int>()
  @retain_armed_strays(kept, edit dues)
  @retain_armed_in_opened(kept, edit dues)
  @retain_armed_in_ring(kept, edit dues)
  @armed_count -= dues.size
  @update_ring_due()
  for due in dues { @disarmed.push(due, is_earlier) }
}

// This and the next two drop the timers of freed channels, and add their deadlines to `dues`.
fn Calendar.retain_armed_strays(edit self, kept: Marks, edit dues: List<Int>) {
  claim every channel: Address {
    @strays_close(channel) == ((old self).strays_close(channel) and kept.spec_has(channel))
  }

  for stray in @strays.unordered() {
    if stray.action.is_freed(kept) { dues.push(stray.due) }
  }

  @strays.retain(stray => not stray.action.is_freed(kept), fires_before)
  @stray_due = @strays.peek()?.due else end_of_time
}

fn Calendar.retain_armed_in_opened(edit self, kept: Marks, edit dues: List<Int>) {
  claim every channel: Address {
    @opened_closes(channel) == ((old self).opened_closes(channel) and kept.spec_has(channel))
  }

  @opened.remove_range(0, replace(edit @fired, 0))
  retain_armed(edit @opened, @ring_due, kept, edit dues)
}

fn Calendar.retain_armed_in_ring(edit self, kept: Marks, edit dues: List<Int>) {
  claim every channel: Address {
    @ring_closes(channel) == ((old self).ring_closes(channel) and kept.spec_has(channel))
  }

  filled = copy @filled
  for index in filled.iter() {
    invariant @ring.size == old @ring.size and every at in 0..@ring.size {
      every channel: Address {
        closes(@ring[at].entries, channel)
          == (closes(old @ring[at].entries, channel)
            and (_rest.has_left(u32(at)) or kept.spec_has(channel)))
      }
    }

    edit bucket = @ring[index]
    retain_armed(edit bucket.entries, bucket.first_due, kept, edit dues)
    if bucket.entries.min_by(offset_of) is some(first) {
      bucket.first_due = due_of(first, bucket.first_due)
    } else {
      bucket = Bucket {}
      _ = @filled.remove(index)
    }
  }
}

// Adds the deadlines of the others to `dues`.
fn retain_armed(edit entries: List<Entry>, same_tick: Int, kept: Marks, edit dues: List<Int>) {
  claim every channel: Address {
    closes(entries, channel) == (closes(old entries, channel) and kept.spec_has(channel))
  }

  for entry in entries {
    if action_of(entry).is_freed(kept) { dues.push(due_of(entry, same_tick)) }
  }

  entries.retain(entry => not action_of(entry).is_freed(kept))
}

fn Action.is_freed(self, kept: Marks) -> Bool { self is :close(channel) and not kept.has(channel) }

// Follows a compaction, which has to keep the channel of each timer that's armed.
pub fn Calendar.relocate(edit self, moves: Moves) {
  var strays = replace(edit @strays, Heap()).into_list()
  for edit stray in strays {
    if stray.action is :close(channel) { stray.action = :close(moves.new_address(channel)) }
  }

  @strays = Heap.of(strays, fires_before)
  relocate_entries(edit @opened[@fired..], moves)
  for index in @filled.iter() { relocate_entries(edit @ring[index].entries, moves) }
}

fn relocate_entries(edit entries: [Entry], moves: Moves) {
  for edit entry in entries {
    if action_of(entry) is :close(channel) { entry -= u64(channel - moves.new_address(channel)) }
  }
}
