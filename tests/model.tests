// A slow and obvious runtime, written from SPEC.md and NOTES.md. It never moves or forgets
// anything: even a reclaimed task stays in its queues, so the package would disagree with it if one
// could be woken.
import random
import stuck { Case, CauseKind, Outcome, Policy, Refusal, Report, Slot, State, Value }
import ./programs { Answer, Call, Program, Shape, Step, shapes, site_name }

type Kind = task | object(u32) | channel(Size) | lock | owned_lock

// `references` are a task's slots, an object's fields or a channel's messages. `is_set` means
// closed or locked. Only an owned lock that's locked has a holder. A lock's `queue_length` is kept
// as the rule words it, and not worked out from the waits.
data Cell {
  kind: Kind,
  bytes: Int,
  references: List<Int?>,
  is_set: Bool = false,
  is_freed: Bool = false,
  holder: Size? = none,
  taken_at: Int = 0,
  queue_length: Int = 0,
}

data ModelTask { cell: Int, state: State = :running, site: Int = 0 }

// A wait for a lock isn't a send, and has no slot.
data Wait { task: Size, case: Size, cell: Int, is_send: Bool, slot: Slot? }

type Alarm = wake(Size) | close(Int)

data Model {
  shape: Shape,
  cells: List<Cell> = [],
  tasks: List<ModelTask> = [],
  waits: List<Wait> = [],
  woken: List<Answer> = [],
  timers: List<(Duration, Alarm)> = [],
  now: Duration = 0s,
}

data Findings {
  groups: List<(Text, List<Int>, Int)>,
  shared: Int,
  live: Int,
  garbage: Int,
  causes: List<(CauseKind, List<Text>, List<Int>)>,
}

test "the package agrees with the model, call by call and report by report" (seed: u32) {
  shape = each(shapes)
  var rng = random.new(seed), program = Program(shape), model = Model { shape }
  for _ in 0..250 {
    compare(edit program, edit model, program.random_step(edit rng))
  }
}

// Several collections in a row settle the whole heap, so the next step changes something old.
test "it agrees when the heap keeps settling" (seed: u32) {
  shape = each(shapes)
  var rng = random.new(seed), program = Program(shape), model = Model { shape }
  for number in 1..=200 {
    compare(edit program, edit model, program.random_step(edit rng))
    for _ in 0..if number % 10 == 0 { 5 } else { 1 } {
      compare(edit program, edit model, :collect(:keep_stuck))
    }
  }
}

// A task can't wait alone at a site past 65,535. Naming that many is slow, so the seeds are few.
test "it agrees when there are more sites than a task's record can name" {
  shape = Shape { slot_count: 3, sites: [0, 1, 65_535, 65_536, 65_537] }
  var rng = random.new(each(0..10)), program = Program(shape), model = Model { shape }
  for _ in 0..400 {
    compare(edit program, edit model, program.random_step(edit rng))
  }
}

// Retainers take a byte each until there are 255 groups. The tasks get stuck in the opposite order
// to their sites. Each holds an object of its own, and one that it shares with a neighbor.
test "it agrees as the groups outgrow a byte, all at once or one at a time" {
  shape = Shape { slot_count: 2, sites: List.filled_by(257, site => site) }
  var program = Program(shape), model = Model { shape }
  first_collection = each(253..=257)
  compare(edit program, edit model, :start)
  for task in 1..=257 {
    var steps: List<Step> = if task % 2 == 1 { [:call(0, :new_object(0, 0, 1000))] } else { [] }
    steps.extend([
      :call(0, :spawn([0])),
      :call(task, :new_object(1, 0, u32(task % 7))),
      :call(task, :select(257 - task, [])),
    ])

    for step in steps { expect program.run(step) == model.run(step) }
    if task >= first_collection { compare(edit program, edit model, :collect(:keep_stuck)) }
  }

  compare_all(edit program, edit model, [:call(0, :finish), :collect(:reclaim_stuck)])
}

// Random programs seldom close a circle of several tasks. Here each task takes a lock of its own,
// and has one other at random. Then they take turns to wait for that, or to do something else.
test "it agrees on tangles of owned locks" (seed: u32) {
  shape = Shape { slot_count: 12, sites: [0, 1, 2, 3] }
  var rng = random.new(seed), program = Program(shape), model = Model { shape }
  count = 1 + rng.below(shape.slot_count)
  var steps: List<Step> = [:start]
  for lock in 0..count { steps.push(:call(0, :new_owned_lock(lock, 8))) }
  for lock in 0..count {
    steps.extend([
      :call(0, :spawn([lock, rng.below(count)])),
      :call(lock + 1, :lock(rng.below(4), 0)),
    ])
  }

  compare_all(edit program, edit model, steps)
  for _ in 0..3 * count {
    task = 1 + rng.below(count)
    compare(edit program, edit model, match rng.below(16) {
      0 => :call(task, :finish)
      1 => :call(task, :select(rng.below(4), []))
      2 => :call(task, :unlock(rng.below(2)))
      3 => :resume
      4..=5 => :call(task, :clear(0))
      6..=7 => :call(0, :clear(task - 1))
      else => :call(task, :lock(rng.below(4), 1))
    })

    compare(
      edit program,
      edit model,
      :collect(if rng.chance(0.1) { :reclaim_stuck } else { :keep_stuck }),
    )
  }
}

// The load of test/server.stet, as small as the model needs it to be. The server has its cache in
// slot 0, its lock in 1 and its workers' channels in 2.
test "it agrees on a leaking server" {
  shape = Shape { slot_count: 6 }
  var program = Program(shape), model = Model { shape }
  var steps: List<Step> = [:start, :call(0, :new_object(0, 40, 320)), :call(0, :new_lock(1, 8))]
  steps.push(:call(0, :new_object(2, 3, 24)))
  for key in 0..40 {
    entry: [Call] = [:assign(4, 3), :new_object(3, 1, 64), :store(3, 0, 4), :store(0, key, 3)]
    steps.extend(entry.map(call => :call(0, call)))
  }

  for index in 0..3 {
    inbox: [Call] = [:new_channel(3, 0, 96), :store(2, index, 3), :spawn([3]), :clear(3), :clear(4)]
    steps.extend(inbox.map(call => :call(0, call)))
    steps.push(:call(1 + index, :receive(0, 0, none)))
  }

  compare_all(edit program, edit model, steps)
  for request in 1..=60 {
    serve(edit program, edit model, request)
    if request == 45 { compare_all(edit program, edit model, [:call(0, :clear(2))]) }
    policy: Policy = if request % 20 == 0 { :reclaim_stuck } else { :keep_stuck }
    if request % 4 == 0 { compare(edit program, edit model, :collect(policy)) }
  }

  compare_all(edit program, edit model, [:call(0, :finish), :collect(:reclaim_stuck)])
}

// Handlers have even numbers, and each is followed by its fetch.
fn serve(edit program: Program, edit model: Model, request: Int) {
  (handler, fetch) = (model.tasks.size, model.tasks.size + 1)
  compare_all(edit program, edit model, [
    :call(0, :spawn([0, 1])),
    :call(handler, :lock(0, 1)),
    :call(handler, :load(0, request * 7 % 40, 2)),
    :call(handler, :unlock(1)),
    :call(handler, :new_channel(3, 0, 96)),
    :call(handler, :spawn([3, 2])),
    :call(fetch, :sleep(if request % 3 == 0 { 15ms } else { 3ms })),
    :call(handler, :new_channel(4, 0, 96)),
    :call(handler, :close_after(4, 10ms)),
    :call(handler, :select(0, [:receive(3, 5), :receive(4, none)])),
    :advance(1ms),
  ])

  while model.woken.first() is some(:resumed(task, _)) {
    compare(edit program, edit model, :resume)
    if task % 2 == 1 {
      send: Call = :send(request % 3, 0, 2)
      compare_all(edit program, edit model, [
        :call(task, :new_object(2, 0, 50_000)),
        :call(task, send),
      ])
    }

    if model.tasks[task].state == :running {
      compare(edit program, edit model, :call(task, :finish))
    }
  }
}

fn compare_all(edit program: Program, edit model: Model, steps: [Step]) {
  for step in steps { compare(edit program, edit model, step) }
}

fn compare(edit program: Program, edit model: Model, step: Step) {
  if step is :collect(policy) {
    expect findings_of(program.runtime.collect(policy)) == model.collect(policy)
  } else {
    expect program.run(step) == model.run(step)
  }

  expect program.runtime.bytes() == model.bytes_where(_ => true)
  for index, task in program.tasks {
    expect program.runtime.state(task) == model.tasks[index].state
    if model.tasks[index].state == :gone { continue }
    for slot in 0..program.shape.slot_count {
      value = model.peek(index, slot)
      expect program.runtime.peek(task, slot) == value
      if value == :lock and model.tasks[index].state == :running {
        expect program.runtime.queue_length(task, slot)
          == model.cells[model.lock(index, slot)].queue_length
      }
    }
  }
}

fn findings_of(report: Report) -> Findings {
  groups = report.groups.map(group => {
    (group.site, group.tasks.map(task => task.number - 1).sorted(), group.bytes)
  })

  Findings {
    groups,
    shared: report.shared_bytes,
    live: report.live_bytes,
    garbage: report.garbage_bytes,
    causes: report.causes.map(cause => {
      (cause.kind, cause.sites, cause.tasks.map(task => task.number - 1).sorted())
    }),
  }
}

fn Model.collect(edit self, policy: Policy) -> Findings {
  live = @live_cells()
  stuck = List.filled_by(@tasks.size, task => task).filter(task => {
    @tasks[task].state == :blocked and not live.has(@tasks[task].cell)
  })

  by_site = @shape.sites.map(site => stuck.filter(task => @tasks[task].site == site))
  held = by_site.map(group => @reachable(group.map(task => @tasks[task].cell)).difference(live))
  retainers = List.filled_by(@cells.size, cell => held.count(cells => cells.has(cell)))
  groups = List.filled_by(by_site.size, group => {
    (
      site_name(@shape.sites[group]),
      by_site[group],
      @bytes_where(cell => held[group].has(cell) and retainers[cell] == 1),
    )
  })

  findings = Findings {
    groups: groups.filter(group => group.1.size > 0).sorted_by(group => -group.2),
    shared: @bytes_where(cell => retainers[cell] > 1),
    live: @bytes_where(cell => live.has(cell)),
    garbage: @bytes_where(cell => not live.has(cell) and retainers[cell] == 0),
    causes: @causes(stuck),
  }

  for index, edit cell in @cells {
    if not live.has(index) and (retainers[index] == 0 or policy == :reclaim_stuck) {
      cell.is_freed = true
    }
  }

  if policy == :reclaim_stuck {
    for task in stuck { @tasks[task].state = :gone }
  }

  findings
}

fn Model.causes(self, stuck: [Int]) -> List<(CauseKind, List<Text>, List<Int>)> {
  var found = Map<(CauseKind, List<Int>), List<Int>>()
  for task in stuck {
    if @owned_lock_awaited(task) is not none {
      found.get_or_insert(@cause_of([task], stuck), []).push(task)
    }
  }

  found.entry_list()
    .sorted_by(entry => (-entry.value.size, Int(entry.key.0), entry.key.1[..]))
    .map(entry => (entry.key.0, entry.key.1.map(site => site_name(site)), entry.value))
}

// The chain is the tasks that have been passed so far, each of which is stuck on an owned lock.
fn Model.cause_of(self, chain: [Int], stuck: [Int]) -> (CauseKind, List<Int>) {
  lock = @owned_lock_awaited(chain[chain.size - 1]) else panic("it's stuck on one")
  holder = lock.holder else panic("nobody waits for a free lock")
  if chain.find(holder) is some(start) {
    return (:deadlock, Set.of(chain[start..].map(task => @tasks[task].site)).keys().sorted())
  }

  if not stuck.has(holder) { return (:abandoned_lock, [lock.taken_at]) }
  if @owned_lock_awaited(holder) is none { return (:stuck_holder, [@tasks[holder].site]) }
  @cause_of(chain + [holder], stuck)
}

fn Model.owned_lock_awaited(self, task: Int) -> Cell? {
  wait = try @waits.first_where(wait => wait.task == task and @cells[wait.cell].kind == :owned_lock)
  @cells[wait.cell]
}

// Starts over each time that another blocked task turns out to be live.
fn Model.live_cells(self) -> Set<Int> {
  var roots = @tasks.filter(task => task.state is :running | :woken).map(task => task.cell)
  for (_, alarm) in @timers {
    match alarm {
      :wake(task) => roots.push(@tasks[task].cell)
      :close(channel) => {
        is_awaited = @waits.any(wait => wait.cell == channel)
        if is_awaited or @cells[channel].references.is_empty() { roots.push(channel) }
      }
    }
  }

  loop {
    live = @reachable(roots)
    revived = @waits.filter(wait => {
      has_live_holder = @cells[wait.cell].holder.map(holder => live.has(@tasks[holder].cell))
      live.has(wait.cell) and has_live_holder != false and not live.has(@tasks[wait.task].cell)
    })

    if revived.is_empty() { return live }
    for wait in revived { roots.push(@tasks[wait.task].cell) }
  }
}

fn Model.reachable(self, roots: [Int]) -> Set<Int> {
  var seen = Set<Int>(), pending = copy roots
  while pending.pop() is some(cell) {
    if seen.add(cell) {
      pending.extend(@cells[cell].references.filter_map(target => target))
    }
  }

  seen
}

fn Model.bytes_where(self, counts: fn(Int) -> Bool) -> Int {
  var total = 0
  for index, cell in @cells {
    if not cell.is_freed and counts(index) { total += cell.bytes }
  }

  total
}

fn Model.run(edit self, step: Step) -> Answer {
  match step {
    :start => @start([])
    :call(task, call) => return @call(task, call) catch refusal { :refused(refusal) }
    :resume => if @woken.first() is some(:resumed(task, _)) {
      @tasks[task].state = :running
      return @woken.remove(0)
    }
    :advance(delay) => {
      @now += delay
      for (_, alarm) in @timers.filter(timer => timer.0 <= @now).sorted_by(timer => timer.0) {
        match alarm {
          :wake(task) => @wake(task, :done(0))
          :close(channel) => @close(channel)
        }
      }

      @timers.retain(timer => timer.0 > @now)
    }
    :collect(policy) => _ = @collect(policy)
  }

  :nothing
}

fn Model.call(edit self, task: Size, call: Call) -> Answer {
  if @tasks[task].state != :running { fail Refusal.not_running(@tasks[task].state) }

  match call {
    :spawn(slots) => @start(slots.map(slot => @get(task, slot)))
    :finish => @tasks[task].state = :gone
    :clear(slot) => @set(task, slot, none)
    :assign(into, from) => {
      _ = @get(task, into)
      @set(task, into, @get(task, from))
    }
    :new_object(into, fields, tag) =>
      @create(task, into, :object(tag), tag, List<Int?>.filled(fields, none))
    :load(object, field, into) =>
      @set(task, into, @cells[@object(task, object, field)].references[field])
    :store(object, field, from) => {
      cell = @object(task, object, field)
      @cells[cell].references[field] = @get(task, from)
    }
    :new_lock(into, bytes) => @create(task, into, :lock, bytes, [])
    :new_owned_lock(into, bytes) => @create(task, into, :owned_lock, bytes, [])
    :lock(site, slot) => {
      cell = @lock(task, slot)
      if not @cells[cell].is_set {
        @give_lock(cell, task, site)
        return :outcome(:done(0))
      }

      @cells[cell].queue_length += 1
      return @block(task, site, [Wait { task, case: 0, cell, is_send: false, slot: none }])
    }
    :unlock(slot) => {
      cell = @lock(task, slot)
      if not @cells[cell].is_set { fail Refusal.not_locked }
      if @cells[cell].holder is some(holder) and holder != task { fail Refusal.not_holder }
      if @oldest(cell, false) is some(wait) {
        @cells[cell].queue_length -= 1
        @give_lock(cell, wait.task, @tasks[wait.task].site)
        @wake(wait.task, :done(0))
      } else {
        @cells[cell] = Cell { ..@cells[cell], is_set: false, holder: none }
      }
    }
    :queue_length(slot) => return :length(@cells[@lock(task, slot)].queue_length)
    :new_channel(into, capacity, bytes) => @create(task, into, :channel(capacity), bytes, [])
    :send(site, channel, from) => return @call(task, :select(site, [:send(channel, from)]))
    :receive(site, channel, into) => return @call(task, :select(site, [:receive(channel, into)]))
    :select(site, cases) => {
      waits = @waits_for(task, cases)
      return if @first_ready(waits) is some(outcome) {
        :outcome(outcome)
      } else {
        @block(task, site, waits)
      }
    }
    :try_select(cases) => if @first_ready(@waits_for(task, cases)) is some(outcome) {
      return :outcome(outcome)
    }
    :close(slot) => {
      cell = @channel(task, slot)
      if @cells[cell].is_set { fail Refusal.already_closed }
      @close(cell)
    }
    :close_after(slot, delay) => @set_timer(delay, :close(@channel(task, slot)))
    :sleep(delay) => {
      @set_timer(delay, :wake(task))
      @tasks[task].state = :asleep
    }
  }

  :nothing
}

fn Model.give_lock(edit self, cell: Int, task: Size, site: Int) {
  edit lock = @cells[cell]
  lock.is_set = true
  if lock.kind == :owned_lock { (lock.holder, lock.taken_at) = (task, site) }
}

fn Model.first_ready(edit self, waits: [Wait]) -> Outcome? {
  for wait in waits {
    Cell { kind, references: messages, is_set: is_closed, .. } = @cells[wait.cell]
    partner = @oldest(wait.cell, not wait.is_send)
    if is_closed and (wait.is_send or messages.is_empty()) {
      if not wait.is_send { @put(wait, none) }
      return :closed(wait.case)
    }

    is_stalled = if wait.is_send { kind == :channel(messages.size) } else { messages.is_empty() }
    if is_stalled and partner is none { continue }

    // Every message goes through the buffer, even if it leaves again at once.
    both: List<Wait> = if partner is some(other) { [wait, other] } else { [wait] }
    for sender in both.filter(side => side.is_send) {
      message = if sender.slot is some(slot) { @get(sender.task, slot) } else { none }
      @cells[wait.cell].references.push(message)
    }

    for receiver in both.filter(side => not side.is_send) {
      message = @cells[wait.cell].references.remove(0)
      @put(receiver, message)
    }

    if partner is some(other) { @wake(other.task, :done(other.case)) }
    return :done(wait.case)
  }

  none
}

fn Model.close(edit self, cell: Int) {
  @cells[cell].is_set = true
  while (@oldest(cell, false) else @oldest(cell, true)) is some(wait) {
    if not wait.is_send { @put(wait, none) }
    @wake(wait.task, :closed(wait.case))
  }
}

fn Model.waits_for(self, task: Size, cases: [Case]) -> List<Wait> {
  List.filled_by(cases.size, case => {
    wait = match cases[case] {
      :send(channel, slot) => Wait {
        task,
        case,
        cell: @channel(task, channel),
        is_send: true,
        slot,
      }
      :receive(channel, slot) => Wait {
        task,
        case,
        cell: @channel(task, channel),
        is_send: false,
        slot,
      }
    }

    if wait.slot is some(slot) { _ = @get(task, slot) }
    wait
  })
}

fn Model.oldest(self, cell: Int, is_send: Bool) -> Wait? {
  @waits.first_where(wait => wait.cell == cell and wait.is_send == is_send)
}

fn Model.block(edit self, task: Size, site: Int, waits: [Wait]) -> Answer {
  @tasks[task] = ModelTask { ..@tasks[task], state: :blocked, site }
  @waits.extend(waits)
  :outcome(:blocked)
}

fn Model.wake(edit self, task: Size, outcome: Outcome) {
  @tasks[task].state = :woken
  @waits.retain(wait => wait.task != task)
  @woken.push(:resumed(task, outcome))
}

fn Model.set_timer(edit self, delay: Duration, alarm: Alarm) {
  if delay < 0s { fail Refusal.negative_delay }
  @timers.push((@now + delay, alarm))
}

fn Model.start(edit self, take references: List<Int?>) {
  references.grow_to(@shape.slot_count, none)
  @tasks.push(ModelTask { cell: @cells.size })
  @cells.push(Cell { kind: :task, bytes: programs.task_bytes, references })
}

fn Model.create(edit self, task: Size, into: Slot, kind: Kind, bytes: Int, references: [Int?]) {
  @set(task, into, @cells.size)
  @cells.push(Cell { kind, bytes, references })
}

fn Model.get(self, task: Size, slot: Slot) -> Int? {
  if not 0 <= slot < @shape.slot_count { fail Refusal.no_such_slot(slot) }
  @cells[@tasks[task].cell].references[slot]
}

fn Model.set(edit self, task: Size, slot: Slot, target: Int?) {
  _ = @get(task, slot)
  @cells[@tasks[task].cell].references[slot] = target
}

fn Model.put(edit self, receiver: Wait, message: Int?) {
  if receiver.slot is some(slot) {
    @cells[@tasks[receiver.task].cell].references[slot] = message
  }
}

fn Model.peek(self, task: Size, slot: Slot) -> Value {
  cell = @get(task, slot) else return :empty
  match @cells[cell].kind {
    :object(tag) => :object(tag)
    :channel(_) => :channel
    :lock | :owned_lock => :lock
    :task => panic("no slot refers to a task")
  }
}

fn Model.object(self, task: Size, slot: Slot, field: Int) -> Int {
  if @peek(task, slot) is not :object(_) { fail Refusal.not_an_object(slot) }
  cell = @get(task, slot) else panic("it's an object")
  if not 0 <= field < @cells[cell].references.size { fail Refusal.no_such_field(field) }
  cell
}

fn Model.channel(self, task: Size, slot: Slot) -> Int {
  if @peek(task, slot) != :channel { fail Refusal.not_a_channel(slot) }
  @get(task, slot) else panic("it's a channel")
}

fn Model.lock(self, task: Size, slot: Slot) -> Int {
  if @peek(task, slot) != :lock { fail Refusal.not_a_lock(slot) }
  @get(task, slot) else panic("it's a lock")
}
