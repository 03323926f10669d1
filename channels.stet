// Channels, which carry references, and select. They follow Go's rules, except that a send on a
// closed channel ends with `closed` and not a panic.
part of stuck

// One thing that a select may do. The first slot refers to the channel. The second is the one to
// send or to receive into, or none if the message is only a signal.
pub type Case = send(Slot, Slot?) | receive(Slot, Slot?)

// Makes a channel that buffers up to `capacity` messages. `bytes` should include that buffer.
pub fn Runtime.new_channel(edit self, task: Task, into: Slot, capacity: Size = 0, bytes: u32 = 96)
    fails Refusal {
  @create(task, into, :channel, capacity, bytes)
}

// Sends what a slot refers to, or waits for room or for a receiver.
pub fn Runtime.send(edit self, task: Task, site: Site, channel: Slot, from: Slot? = none) -> Outcome
    fails Refusal {
  @select(task, site, [:send(channel, from)])
}

// Receives the oldest message, or waits for one. Once a closed channel has none left, this empties
// the slot and returns `closed`.
pub fn Runtime.receive(
  edit self,
  task: Task,
  site: Site,
  channel: Slot,
  into: Slot? = none,
) -> Outcome fails Refusal {
  @select(task, site, [:receive(channel, into)])
}

// Does the first case that's ready, or waits until one is. With no cases, it waits forever.
pub fn Runtime.select(edit self, task: Task, site: Site, cases: [Case]) -> Outcome fails Refusal {
  Caller { row, frame } = @running_at(task, site)
  @check_cases(frame, cases)
  if @do_first_ready(frame, cases) is some(outcome) { return outcome }

  var head = nobody
  for index, case in cases {
    Transfer { channel, place, is_send } = @transfer(frame, case)
    queue = channel + if is_send { arena.senders_word } else { arena.receivers_word }
    head = @waiters.enqueue(edit @arena, Wait { row, queue, place, case: u32(index) }, head)
  }

  @block(row, site, head)
  :blocked
}

// Does the first case that's ready, or returns none at once, like a select with a default.
pub fn Runtime.try_select(edit self, task: Task, cases: [Case]) -> Outcome? fails Refusal {
  frame = @running(task).frame
  @check_cases(frame, cases)
  @do_first_ready(frame, cases)
}

// Closes a channel, and wakes each task that waits on it. Buffered messages can still be received.
pub fn Runtime.close(edit self, task: Task, channel: Slot) fails Refusal {
  cell = @channel_in(@running(task).frame, channel)
  if @is_closed(cell) { fail Refusal.already_closed }
  @close_cell(cell)
}

fn Runtime.close_cell(edit self, channel: Address) {
  @arena.words[channel + arena.closed_word] = 1
  while @waiters.oldest(@arena, channel + arena.receivers_word) is some(receiver) {
    @deliver(receiver.place, null)
    @wake(receiver.row, :closed(receiver.case))
  }

  while @waiters.oldest(@arena, channel + arena.senders_word) is some(sender) {
    @wake(sender.row, :closed(sender.case))
  }
}

fn Case.slots(self) -> (Slot, Slot?) {
  match self {
    :send(channel, message) | :receive(channel, message) => (channel, message)
  }
}

// A bad case is refused even if an earlier one is ready, so that it doesn't depend on timing.
fn Runtime.check_cases(self, frame: Address, cases: [Case]) {
  for case in cases {
    (channel, message) = case.slots()
    _ = @channel_in(frame, channel)
    if message is some(slot) { _ = @place(frame, slot) }
  }
}

// A case, with addresses in place of slots. A signal's place is null, and null is what's read
// there.
data Transfer { channel: Address, place: Address, is_send: Bool }

// The case has to have passed `check_cases`.
fn Runtime.transfer(self, frame: Address, case: Case) -> Transfer {
  (channel, message) = case.slots()
  Transfer {
    channel: @arena.references(frame)[channel],
    place: if message is some(slot) { @arena.first_reference(frame) + u32(slot) } else { null },
    is_send: case is :send(_, _),
  }
}

fn Runtime.do_first_ready(edit self, frame: Address, cases: [Case]) -> Outcome? {
  for index, case in cases {
    Transfer { channel, place, is_send } = @transfer(frame, case)
    if is_send {
      if @is_closed(channel) { return :closed(index) }
      if @offer(channel, @arena.words[place]) { return :done(index) }
    } else if @next_message(channel) is some(message) {
      @deliver(place, message)
      return :done(index)
    } else if @is_closed(channel) {
      @deliver(place, null)
      return :closed(index)
    }
  }

  none
}

// Gives a message to a waiting receiver or to the buffer. Returns false if neither can take it.
fn Runtime.offer(edit self, channel: Address, message: Address) -> Bool {
  if @waiters.oldest(@arena, channel + arena.receivers_word) is some(receiver) {
    @deliver(receiver.place, message)
    @wake(receiver.row, :done(receiver.case))
    return true
  }

  if @buffered(channel) == @arena.reference_count(channel) { return false }
  @push_buffered(channel, message)
  true
}

// Takes the oldest message, and lets the first waiting sender go on.
fn Runtime.next_message(edit self, channel: Address) -> Address? {
  oldest = @pop_buffered(channel)
  sender = @waiters.oldest(@arena, channel + arena.senders_word) else return oldest
  sent = @arena.words[sender.place]
  @wake(sender.row, :done(sender.case))
  if oldest is none { return sent }

  @push_buffered(channel, sent)
  oldest
}

fn Runtime.push_buffered(edit self, channel: Address, message: Address) {
  capacity = @arena.reference_count(channel)
  end = @arena.words[channel + arena.oldest_word] + @buffered(channel)
  @arena.references(channel)[if end < capacity { end } else { end - capacity }] = message
  @arena.words[channel + arena.buffered_word] += 1
}

fn Runtime.pop_buffered(edit self, channel: Address) -> Address? {
  if @buffered(channel) == 0 { return none }

  oldest = @arena.words[channel + arena.oldest_word]
  is_last = oldest + 1 == @arena.reference_count(channel)
  @arena.words[channel + arena.oldest_word] = if is_last { 0 } else { oldest + 1 }
  @arena.words[channel + arena.buffered_word] -= 1

  // The collector reads the whole ring, so a message that was left there would stay alive.
  replace(edit @arena.references(channel)[oldest], null)
}

fn Runtime.deliver(edit self, place: Address, message: Address) {
  if place != null { @arena.words[place] = message }
}

fn Runtime.buffered(self, channel: Address) -> u32 { @arena.words[channel + arena.buffered_word] }

fn Runtime.is_closed(self, channel: Address) -> Bool {
  @arena.words[channel + arena.closed_word] != 0
}

fn Runtime.channel_in(self, frame: Address, slot: Slot) -> Address {
  @cell(frame, slot, :channel) else fail Refusal.not_a_channel(slot)
}
