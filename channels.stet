// Channels, which carry references, and select. They follow Go's rules, except that a send on a
// closed channel ends with `closed` and not a panic.
part of stuck

// One thing that a select may do. The first slot refers to the channel. The second is the one to
// send or to receive into, or none if the message is only a signal.
pub type Case = send(Slot, Slot?) | receive(Slot, Slot?)

// Makes a channel that buffers up to `capacity` messages. `bytes` should include that buffer.
pub inline fn Runtime.new_channel(
  edit self,
  task: Task,
  into: Slot,
  capacity: Size = 0,
  bytes: u32 = 96,
) fails Refusal {
  claim succeeds == (old self).can_create(task, into, :channel, capacity, bytes)

  @create(task, into, :channel, capacity, bytes)
}

// Sends what a slot refers to, or waits for room or for a receiver.
pub inline fn Runtime.send(
  edit self,
  task: Task,
  site: Site,
  channel: Slot,
  from: Slot? = none,
) -> Outcome fails Refusal {
  claim succeeds == ((old self).has_site(site) and (old self).can_try(task, :send(channel, from)))

  @select_one(@running_at(task, site), site, :send(channel, from))
}

// Receives the oldest message, or waits for one. Once a closed channel has none left, this empties
// the slot and returns `closed`.
pub inline fn Runtime.receive(
  edit self,
  task: Task,
  site: Site,
  channel: Slot,
  into: Slot? = none,
) -> Outcome fails Refusal {
  claim succeeds
    == ((old self).has_site(site) and (old self).can_try(task, :receive(channel, into)))

  @select_one(@running_at(task, site), site, :receive(channel, into))
}

// Does the first case that's ready, or waits until one is. With no cases, it waits forever.
pub inline fn Runtime.select(edit self, task: Task, site: Site, cases: [Case]) -> Outcome
    fails Refusal {
  claim succeeds == ((old self).has_site(site) and (old self).can_try_all(task, cases))

  row = @running_at(task, site)

  // The usual select waits for a result or a timeout, on channels of its own.
  if cases.size == 2 {
    first = @checked(row, cases[0], 0)
    second = @checked(row, cases[1], 1)
    if @is_idle(first) and @is_idle(second) and @try_block_alone(site, first, second) {
      return :blocked
    }
  } else {
    @check_cases(row, cases)
  }

  @select_any(row, site, cases)
}

inline fn Runtime.select_one(edit self, row: Row, site: Site, case: Case) -> Outcome {
  wait = @checked(row, case, 0)
  if @attempt(wait) is some(outcome) { return outcome }
  if not @try_block_alone(site, wait, none) { @block_listed(site, wait) }
  :blocked
}

// The cases have to have been checked.
fn Runtime.select_any(edit self, row: Row, site: Site, cases: [Case]) -> Outcome {
  if @do_first_ready(row, cases) is some(outcome) { return outcome }

  is_alone = match cases {
    [only] => @try_block_alone(site, only.wait(row, 0), none)
    [first, second] => @try_block_alone(site, first.wait(row, 0), second.wait(row, 1))
    else => false
  }

  if not is_alone {
    @waiters.begin_listing(edit @table, row, site.index)
    for index, case in cases { @enqueue(case.wait(row, u32(index))) }
  }

  :blocked
}

// Does the first case that's ready, or returns none at once, like a select with a default.
pub fn Runtime.try_select(edit self, task: Task, cases: [Case]) -> Outcome? fails Refusal {
  claim succeeds == (old self).can_try_all(task, cases)

  row = @running(task)
  @check_cases(row, cases)
  @do_first_ready(row, cases)
}

// Closes a channel, and wakes each task that waits on it. Buffered messages can still be received.
pub fn Runtime.close(edit self, task: Task, channel: Slot) fails Refusal {
  claim succeeds
    == ((old self).can_use_as(task, channel, :channel) and not (old self).is_shut(task, channel))

  cell = @channel_in(@running(task), channel)
  if @is_closed(cell) { fail Refusal.already_closed }
  @close_cell(cell)
}

inline fn Runtime.close_cell(edit self, channel: Address) {
  @arena.set_flag(channel, arena.shut_flag)
  if @arena.has_flag(channel, arena.waiting_flags) { @wake_for_close(channel) }
}

fn Runtime.wake_for_close(edit self, channel: Address) {
  while @oldest(channel, is_send: false) is some(receiver) {
    @unblock(channel, receiver, is_closed: true)
    @deliver(receiver, null)
  }

  while @oldest(channel, is_send: true) is some(sender) {
    @unblock(channel, sender, is_closed: true)
  }
}

fn Case.slots(self) -> (Slot, Slot?) {
  match self {
    :send(channel, message) | :receive(channel, message) => (channel, message)
  }
}

// The case has to have been checked.
inline fn Case.wait(self, row: Row, case: u32) -> Wait {
  (channel, message) = @slots()
  Wait {
    row,
    slot: u32(channel),
    is_send: self is :send(_, _),
    message: if message is some(slot) { u32(slot) } else { no_message },
    case,
  }
}

inline fn Runtime.checked(self, row: Row, case: Case, index: u32) -> Wait {
  (channel, message) = case.slots()
  _ = @channel_in(row, channel)
  if message is some(slot) { @check_slot(row, slot) }
  case.wait(row, index)
}

// A bad case is refused even if an earlier one is ready, so that it doesn't depend on timing.
fn Runtime.check_cases(self, row: Row, cases: [Case]) {
  for case in cases { _ = @checked(row, case, 0) }
}

fn Runtime.do_first_ready(edit self, row: Row, cases: [Case]) -> Outcome? {
  for index, case in cases {
    if @attempt(case.wait(row, u32(index))) is some(outcome) { return outcome }
  }

  none
}

// No case is ready on a channel that's open, and has no buffer and no queue.
inline fn Runtime.is_idle(self, wait: Wait) -> Bool { @arena.is_blank(@read(wait.row, wait.slot)) }

// Does a case, if it's ready.
inline fn Runtime.attempt(edit self, wait: Wait) -> Outcome? {
  channel = @read(wait.row, wait.slot)
  if wait.is_send {
    if @is_closed(channel) { return :closed(wait.case) }
    if @offer(channel, @message_of(wait)) { return :done(wait.case) }
  } else if @next_message(channel) is some(message) {
    @deliver(wait, message)
    return :done(wait.case)
  } else if @is_closed(channel) {
    @deliver(wait, null)
    return :closed(wait.case)
  }

  none
}

// Gives a message to a waiting receiver or to the buffer. Returns false if neither can take it.
inline fn Runtime.offer(edit self, channel: Address, message: Address) -> Bool {
  if @oldest(channel, is_send: false) is some(receiver) {
    // It leaves its queues first, since the message may replace one of the channels that it names.
    @unblock(channel, receiver)
    @deliver(receiver, message)
    return true
  }

  not @arena.is_bare(channel) and @push_buffered(channel, message)
}

// Takes the oldest message, and lets the first waiting sender go on.
inline fn Runtime.next_message(edit self, channel: Address) -> Address? {
  oldest = if @arena.is_bare(channel) { none } else { @pop_buffered(channel) }
  sender = @oldest(channel, is_send: true) else return oldest
  sent = @message_of(sender)
  @unblock(channel, sender)
  if oldest is none { return sent }

  @push_buffered(channel, sent)
  oldest
}

fn Runtime.push_buffered(edit self, channel: Address, message: Address) -> ignorable Bool {
  claim @settled.will_scan(channel)

  @settled.note_change(channel, null)
  @arena.push_buffered(channel, message)
}

fn Runtime.pop_buffered(edit self, channel: Address) -> Address? {
  claim if result is some(message) { @settled.has_noted(channel, message) }

  message = try @arena.pop_buffered(channel)
  @settled.note_change(channel, message)
  message
}

// A signal has no slot, and arrives as null.
inline fn Runtime.message_of(self, sender: Wait) -> Address {
  if sender.message == no_message { null } else { @read(sender.row, sender.message) }
}

inline fn Runtime.deliver(edit self, receiver: Wait, message: Address) {
  if receiver.message != no_message { @table.slot(receiver.row, receiver.message) = message }
}

inline fn Runtime.is_closed(self, channel: Address) -> Bool {
  @arena.has_flag(channel, arena.shut_flag)
}

inline fn Runtime.channel_in(self, row: Row, slot: Slot) -> Address {
  @cell(row, slot, :channel) else fail Refusal.not_a_channel(slot)
}
