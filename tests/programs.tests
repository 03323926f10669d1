// Random programs, for the tests that compare the package with something else. Stet's generated
// lists are too short and too seldom valid to build up chains of blocked tasks, so steps are drawn
// here, with an eye on what the task's slots hold.
import random { Rng }
import stuck { Case, Outcome, Policy, Refusal, Runtime, Slot, Task, Value }

// Sites go by their position in the order that they were named.
pub fn site_name(site: Int) -> Text { "line {site}" }

pub const task_bytes: u32 = 1_000_000

// One call by a task. The Int of a call that may wait picks a site, and a u32 is a size in bytes.
// An object's size is its tag too.
pub type Call =
  | spawn(List<Slot>)
  | finish
  | clear(Slot)
  | assign(Slot, Slot)
  | new_object(Slot, Size, u32)
  | load(Slot, Int, Slot)
  | store(Slot, Int, Slot)
  | new_lock(Slot, u32)
  | new_owned_lock(Slot, u32)
  | lock(Int, Slot)
  | unlock(Slot)
  | queue_length(Slot)
  | new_channel(Slot, Size, u32)
  | send(Int, Slot, Slot?)
  | receive(Int, Slot, Slot?)
  | select(Int, List<Case>)
  | try_select(List<Case>)
  | close(Slot)
  | close_after(Slot, Duration)
  | sleep(Duration)

// Tasks go by their position in the order that they started.
pub type Step = start | call(Size, Call) | resume | advance(Duration) | collect(Policy)

pub type Answer =
  | nothing
  | outcome(Outcome)
  | length(Int)
  | resumed(Size, Outcome)
  | refused(Refusal)

// Every task of a program has the same number of slots, and waits only at these sites, which are in
// order. With few of either, tasks meet more often. A program with owned locks spends half of its
// calls on locks, so that chains and circles of holders form. One with deadlines spends half of
// them on filling small buffers, setting timers on those and dropping them.
pub data Shape {
  slot_count: Size,
  sites: List<Size> = [0, 1, 2],
  has_owned_locks: Bool = false,
  has_deadlines: Bool = false,
}

// The third has sites on both sides of what one byte can count.
pub const shapes: List<Shape> = [
  Shape { slot_count: 3 },
  Shape { slot_count: 9 },
  Shape { slot_count: 4, sites: [0, 1, 2, 100, 253, 254, 255, 256, 257] },
  Shape { slot_count: 3, has_owned_locks: true },
  Shape { slot_count: 7, sites: [0, 1, 2, 3, 4], has_owned_locks: true },
  Shape { slot_count: 3, has_deadlines: true },
]

pub data Program { shape: Shape, runtime: Runtime, tasks: List<Task> = [] }

pub fn Program.new(shape: Shape) -> Program {
  var runtime = Runtime()
  for site in 0..=(shape.sites.max() else 0) { _ = runtime.site(site_name(site)) }
  Program { shape, runtime }
}

pub fn Program.run(edit self, step: Step) -> Answer {
  match step {
    :start => @tasks.push(@runtime.start(@shape.slot_count, task_bytes))
    :call(task, call) => return @call(@tasks[task], call) catch refusal { :refused(refusal) }
    :resume => if @runtime.resume() is some(wakeup) {
      return :resumed(wakeup.task.number - 1, wakeup.outcome)
    }
    :advance(delay) => @runtime.advance(delay)
    :collect(policy) => _ = @runtime.collect(policy)
  }

  :nothing
}

fn Program.call(edit self, task: Task, call: Call) -> Answer {
  edit runtime = @runtime
  match call {
    :spawn(slots) =>
      @tasks.push(runtime.spawn(task, slots, @shape.slot_count - slots.size, task_bytes))
    :finish => runtime.finish(task)
    :clear(slot) => runtime.clear(task, slot)
    :assign(into, from) => runtime.assign(task, into, from)
    :new_object(into, fields, tag) => runtime.new_object(task, into, bytes: tag, fields, tag)
    :load(object, field, into) => runtime.load(task, object, field, into)
    :store(object, field, from) => runtime.store(task, object, field, from)
    :new_lock(into, bytes) => runtime.new_lock(task, into, bytes)
    :new_owned_lock(into, bytes) => runtime.new_owned_lock(task, into, bytes)
    :lock(site, lock) => return :outcome(runtime.lock(task, runtime.site(site_name(site)), lock))
    :unlock(lock) => runtime.unlock(task, lock)
    :queue_length(lock) => return :length(runtime.queue_length(task, lock))
    :new_channel(into, capacity, bytes) => runtime.new_channel(task, into, capacity, bytes)
    :send(site, channel, from) =>
      return :outcome(runtime.send(task, runtime.site(site_name(site)), channel, from))
    :receive(site, channel, into) =>
      return :outcome(runtime.receive(task, runtime.site(site_name(site)), channel, into))
    :select(site, cases) =>
      return :outcome(runtime.select(task, runtime.site(site_name(site)), cases))
    :try_select(cases) => if runtime.try_select(task, cases) is some(outcome) {
      return :outcome(outcome)
    }
    :close(channel) => runtime.close(task, channel)
    :close_after(channel, delay) => runtime.close_after(task, channel, delay)
    :sleep(delay) => runtime.sleep(task, delay)
  }

  :nothing
}

// Most steps are allowed, and a few are mistakes that have to be refused.
pub fn Program.random_step(self, edit rng: Rng) -> Step {
  match rng.below(20) {
    0..=2 => return :resume
    3 => return :advance(rng.below(3) * time_unit(edit rng))
    4 => return :collect(if rng.chance(0.3) { :reclaim_stuck } else { :keep_stuck })
    else => {}
  }

  running = @tasks.filter(task => @runtime.state(task) == :running)
  task = rng.choice(running) else return :start
  values = List.filled_by(@shape.slot_count, slot => @runtime.peek(task, slot))
  caller = if rng.chance(0.02) { rng.below(@tasks.size) } else { task.number - 1 }
  if @shape.has_owned_locks and rng.chance(0.5) {
    return :call(caller, random_lock_call(edit rng, values, @shape.sites))
  }

  if @shape.has_deadlines and rng.chance(0.5) {
    return :call(caller, random_deadline_call(edit rng, values, @shape.sites))
  }

  :call(caller, random_call(edit rng, values, @shape.sites))
}

fn random_deadline_call(edit rng: Rng, values: [Value], sites: [Size]) -> Call {
  slot = pick_slot(edit rng, values, _ => true)
  channel = pick_slot(edit rng, values, value => value is :channel)
  site = sites[rng.below(sites.size)]
  if values.count(value => value is :channel) < 2 or rng.chance(0.15) {
    return :new_channel(slot, rng.below(3), random_bytes(edit rng, 10_000))
  }

  match rng.below(10) {
    0..=1 => :spawn(List.filled_by(values.size, index => index))
    2..=4 => :close_after(channel, rng.below(30) * time_unit(edit rng))
    5..=7 => :try_select([:send(channel, slot)])
    8 => :receive(site, channel, none)
    else => :clear(channel)
  }
}

fn random_lock_call(edit rng: Rng, values: [Value], sites: [Size]) -> Call {
  lock = pick_slot(edit rng, values, value => value is :lock)
  if values.count(value => value is :lock) < 2 or rng.chance(0.1) {
    slot = pick_slot(edit rng, values, value => value is not :lock)
    return :new_owned_lock(slot, random_bytes(edit rng, 1000))
  }

  match rng.below(10) {
    0..=2 => :spawn(List.filled_by(values.size, slot => slot))
    3..=6 => :lock(sites[rng.below(sites.size)], lock)
    else => :unlock(lock)
  }
}

fn random_call(edit rng: Rng, values: [Value], sites: [Size]) -> Call {
  slot = pick_slot(edit rng, values, _ => true)
  other = pick_slot(edit rng, values, _ => true)
  object = pick_slot(edit rng, values, value => value is :object(_))
  channel = pick_slot(edit rng, values, value => value is :channel)
  lock = pick_slot(edit rng, values, value => value is :lock)
  field = if rng.chance(0.06) { rng.choice([-1, 2, many - 1, many]) else 0 } else { rng.below(2) }
  site = sites[rng.below(sites.size)]
  delay = rng.between(-1, 9) * time_unit(edit rng)
  arguments = List.filled_by(values.size - 1, index => index) + [slot]
  case_count = if rng.chance(0.03) { 0 } else { 1 + rng.below(3) }
  cases = List.filled_by(case_count, _ => random_case(edit rng, values))

  match rng.below(45) {
    0..=6 => :spawn(rng.sample(arguments, values.size - rng.below(2)))
    7 => :finish
    8 => :clear(slot)
    9 => :assign(slot, other)
    10..=12 => :new_object(slot, mostly(edit rng, 2), random_bytes(edit rng, rng.below(100)))
    13..=14 => :load(object, field, slot)
    15..=17 => :store(object, field, slot)
    18 => :new_lock(slot, random_bytes(edit rng, 1000))
    19..=21 => :lock(site, lock)
    22 => :unlock(lock)
    23..=26 => {
      capacity = mostly(edit rng, rng.below(2) * rng.below(4))
      :new_channel(slot, capacity, random_bytes(edit rng, 10_000))
    }
    27..=34 => :select(site, cases)
    35..=36 => :try_select(cases)
    37 => if rng.chance(0.5) { :close(channel) } else { :close_after(channel, delay) }
    38..=39 => :sleep(delay)
    40 => :queue_length(lock)
    else => match random_case(edit rng, values) {
      :send(to, message) => :send(site, to, message)
      :receive(from, message) => :receive(site, from, message)
    }
  }
}

fn time_unit(edit rng: Rng) -> Duration {
  if rng.chance(0.5) { 1s } else { 500us }
}

// How many fields a large object has, and how many messages a large channel buffers.
const many = 200

fn mostly(edit rng: Rng, usual: Size) -> Size {
  if rng.chance(0.3) { many } else { usual }
}

// Now and then, this is a power of two or just below one.
fn random_bytes(edit rng: Rng, usual: Int) -> u32 {
  u32(if rng.chance(0.1) { (1 << rng.below(32)) - rng.below(2) } else { usual })
}

fn random_case(edit rng: Rng, values: [Value]) -> Case {
  channel = pick_slot(edit rng, values, value => value is :channel)
  message: Slot? = if rng.chance(0.2) { none } else { pick_slot(edit rng, values, _ => true) }
  if rng.chance(0.5) { :send(channel, message) } else { :receive(channel, message) }
}

fn pick_slot(edit rng: Rng, values: [Value], suits: fn(Value) -> Bool) -> Slot {
  if rng.chance(0.02) { return rng.choice([-1, values.size]) else 0 }
  slots = List.filled_by(values.size, slot => slot)
  rng.choice(slots.filter(slot => suits(values[slot]))) else rng.below(values.size)
}
