// Timers, on a simulated clock.
part of stuck

// Puts a task to sleep. It's woken by the first `advance` that brings the clock to the end of the
// delay, even if the delay is 0.
pub inline fn Runtime.sleep(edit self, task: Task, delay: Duration) fails Refusal {
  claim succeeds == ((old self).is_running(task) and delay >= 0s)

  row = @running(task)
  @set_timer(delay, :wake(row))
  @table.rows[row].set_state(:asleep)
}

// Sets a timer that closes a channel, unless something else has by then. For a timeout, add a case
// that receives from that channel to a select. The timer keeps the channel alive, except while that
// has a message buffered and no task waits on it.
pub inline fn Runtime.close_after(edit self, task: Task, channel: Slot, delay: Duration)
    fails Refusal {
  claim succeeds == ((old self).can_use_as(task, channel, :channel) and delay >= 0s)

  cell = @channel_in(@running(task), channel)
  @set_timer(delay, :close(cell))
  @arena.note_timer(cell)
}

inline fn Runtime.set_timer(edit self, delay: Duration, action: Action) {
  if delay < 0s { fail Refusal.negative_delay }
  @timers.set(@now, @now + delay, action)
}

// Returns how far to advance the clock for the next timer to fire, or none if none is pending.
pub fn Runtime.until_next_timer(self) -> Duration? { @timers.next_due().map(due => due - @now) }

// Moves the clock forward, and fires the timers that come due.
pub fn Runtime.advance(edit self, delay: Duration) fails Refusal {
  claim succeeds == (delay >= 0s)

  if delay < 0s { fail Refusal.negative_delay }

  @now += delay
  while @timers.pop_due(@now) is some(action) {
    match action {
      :wake(row) => {
        @wake(Woken { row, case: 0, is_closed: false })
        @prefetch_sleepers()
      }
      :close(channel) => @close_cell(channel)
    }
  }
}

// A task that has slept has left the processor's cache. So its record is fetched some turns before
// it wakes, then the newest cell that it holds, and then whoever waits for that.
inline fn Runtime.prefetch_sleepers(self) {
  if @timers.woken == 1 { @prefetch_first_sleepers() }
  if @timers.sleeper_ahead(record_lead) is some(row) { @table.rows.prefetch(row) }
  if @timers.sleeper_ahead(cell_lead) is some(row) { @prefetch_cell(row) }
  if @timers.sleeper_ahead(waiter_lead) is some(row) { @prefetch_waiter(row) }
}

const record_lead = 10
const cell_lead = 6
const waiter_lead = 2

// Those at the start of a bucket have had no turns to be fetched in.
fn Runtime.prefetch_first_sleepers(self) {
  rows = @timers.sleepers_ahead()
  for row in rows.first_items(record_lead) { @table.rows.prefetch(row) }
  for row in rows.first_items(cell_lead) { @prefetch_cell(row) }
  for row in rows.first_items(waiter_lead) { @prefetch_waiter(row) }
}

inline fn Runtime.prefetch_cell(self, row: Row) { @arena.words.prefetch(@table.rows[row].newest()) }

// This is a wasted hint unless the cell has a lone waiter, but it costs less than a test would.
inline fn Runtime.prefetch_waiter(self, row: Row) {
  @table.rows.prefetch(@arena.queue(@table.rows[row].newest()))
}
