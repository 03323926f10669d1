// Timers, on a simulated clock.
part of stuck

// Puts a task to sleep. It's woken by the first `advance` that brings the clock to the end of the
// delay, even if the delay is 0.
pub inline fn Runtime.sleep(edit self, task: Task, delay: Duration) fails Refusal {
  row = @running(task)
  @set_timer(delay, :wake(row))
  @table.rows[row].set_state(:asleep)
}

// Sets a timer that closes a channel, unless something else has by then. For a timeout, add a case
// that receives from that channel to a select.
pub inline fn Runtime.close_after(edit self, task: Task, channel: Slot, delay: Duration)
    fails Refusal {
  @set_timer(delay, :close(@channel_in(@running(task), channel)))
}

inline fn Runtime.set_timer(edit self, delay: Duration, action: Action) {
  if delay < 0s { fail Refusal.negative_delay }
  @timers.set(@now, @now + delay, action)
}

// Returns how far to advance the clock for the next timer to fire, or none if none is pending.
pub fn Runtime.until_next_timer(self) -> Duration? { @timers.next_due().map(due => due - @now) }

// Moves the clock forward, and fires the timers that come due.
pub fn Runtime.advance(edit self, delay: Duration) fails Refusal {
  if delay < 0s { fail Refusal.negative_delay }

  @now += delay
  while @timers.pop_due(@now) is some(action) {
    match action {
      :wake(row) => @wake(Woken { row, case: 0, is_closed: false })
      :close(channel) => @close_cell(channel)
    }
  }
}
