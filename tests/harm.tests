// These don't know how marking works. They ask whether anyone was harmed by it.
import random
import stuck { Case, Runtime, Task }
import ./programs { Call, Program, Step, shapes, site_name }

const step_count = 300

test "a program goes the same way with collections as without" (seed: u32) {
  shape = each(shapes)
  var rng = random.new(seed), collected = Program(shape), untouched = Program(shape)
  for _ in 0..step_count {
    step = collected.random_step(edit rng)
    answer = collected.run(step)
    if step is :collect(_) { continue }

    // A reclaimed task's own calls are refused either way, but the reason differs.
    expected = untouched.run(step)
    is_reclaimed =
      expected == :refused(:not_running(:blocked)) and answer == :refused(:not_running(:gone))
    expect answer == expected or is_reclaimed
    expect collected.runtime.until_next_timer() == untouched.runtime.until_next_timer()
    if step is :call(index, _) and collected.runtime.state(collected.tasks[index]) != :gone {
      for slot in 0..shape.slot_count {
        expect collected.runtime.peek(collected.tasks[index], slot)
          == untouched.runtime.peek(untouched.tasks[index], slot)
        if collected.runtime.state(collected.tasks[index]) == :running {
          question: Step = :call(index, :queue_length(slot))
          expect collected.run(question) == untouched.run(question)
        }
      }
    }
  }
}

test "nobody is told that there's a queue for a lock that they could take at once" (seed: u32) {
  var rng = random.new(seed), program = Program(each(shapes))
  site = program.runtime.site(site_name(0))
  for _ in 0..step_count {
    step = program.random_step(edit rng)
    _ = program.run(step)
    :call(index, _) = step else continue
    task = program.tasks[index]
    for slot in 0..program.shape.slot_count {
      length = program.runtime.queue_length(task, slot) catch _ { continue }
      if length == 0 { continue }
      var tried = copy program.runtime
      expect tried.lock(task, site, slot) == :blocked
    }
  }
}

test "live code can't wake a reported task, however hard it tries" (seed: u32) {
  var rng = random.new(seed), program = Program(each(shapes))
  for number in 1..=step_count {
    step = with_unique_tag(program.random_step(edit rng), number)
    if step is not :collect(_) { _ = program.run(step) }

    if number % 50 != 0 { continue }
    var inspected = copy program.runtime, attacked = copy program.runtime
    report = inspected.collect(:keep_stuck)
    wake_everything(edit attacked, program.tasks, program.shape.slot_count)
    for group in report.groups {
      for task in group.tasks { expect attacked.state(task) == :blocked }
    }
  }
}

// Two things are known to keep a task live although it can't be woken, so these programs have
// neither: an owned lock whose live holder has lost it, and a slot that a receive will overwrite.
test "a blocked task is only left out of a report if live code or a timer can wake it" (seed: u32) {
  shape = each(shapes.filter(shape => not shape.has_owned_locks))
  var rng = random.new(seed), program = Program(shape)
  for number in 1..=step_count {
    _ = program.run(match with_unique_tag(program.random_step(edit rng), number) {
      :call(task, call) => :call(task, without_receiving_into(call))
      step => step
    })

    if number % 25 != 0 { continue }
    var attacked = copy program.runtime
    wake_everything(edit attacked, program.tasks, shape.slot_count)
    reported = program.runtime.collect(:keep_stuck).groups.flat_map(group => group.tasks)
    for task in program.tasks {
      expect reported.has(task) == (attacked.state(task) == :blocked)
    }
  }
}

// Tags a new object with its step's number, so that `attack` can tell which it has searched, and
// gives it just the two fields that `attack` looks in.
fn with_unique_tag(step: Step, number: Int) -> Step {
  :call(task, :new_object(into, _, _)) = step else return step
  :call(task, :new_object(into, 2, u32(number)))
}

// Makes a receive that may wait discard its message.
fn without_receiving_into(call: Call) -> Call {
  match call {
    :receive(site, channel, _) => :receive(site, channel, none)
    :select(site, cases) => :select(site, cases.map(case => {
      if case is :receive(channel, _) { Case.receive(channel, none) } else { case }
    }))
    else => call
  }
}

// Fires every timer, and has every task that can run close every channel and unlock every lock that
// it can find. Each task that this wakes joins in.
fn wake_everything(edit runtime: Runtime, tasks: [Task], slot_count: Size) {
  var ready = tasks.filter(task => runtime.state(task) == :running), searched = Set<u32>()
  runtime.advance(1h)
  loop {
    task = ready.pop() else (runtime.resume() else return).task
    for slot in 0..slot_count {
      attack(edit runtime, task, slot, edit searched)
      runtime.unlock(task, slot) catch _ {}  // A helper can't unlock an owned lock for it.
    }
  }
}

fn attack(edit runtime: Runtime, owner: Task, slot: Int, edit searched: Set<u32>) {
  helper = runtime.spawn(owner, [slot], extra_slots: 1)
  match runtime.peek(helper, 0) {
    :empty => {}
    :object(tag) => if searched.add(tag) {
      for field in 0..2 {
        runtime.load(helper, object: 0, field, into: 1)
        attack(edit runtime, helper, 1, edit searched)
      }
    }
    :channel => {
      runtime.close(helper, 0) catch :already_closed {}
      while runtime.try_select(helper, [:receive(0, 1)]) == :done(0) {
        attack(edit runtime, helper, 1, edit searched)
      }
    }
    :lock => loop {
      runtime.unlock(helper, 0) catch :not_locked | :not_holder { break }
    }
  }
}
