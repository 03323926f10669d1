// A load from a large object is finished late (core/promise.stet), which nobody may be able to
// tell.
import stuck { Runtime, Task, Wakeup }

// Main has a large object in slot 0, whose fields hold an object tagged 1, one tagged 2 and a
// channel.
fn with_table() -> (Runtime, Task) {
  var runtime = Runtime()
  main = runtime.start(slots: 8)
  runtime.new_object(main, into: 0, bytes: 1)  // This is garbage, so a collection moves the rest.
  runtime.new_object(main, into: 0, bytes: 0, fields: 1000)
  for field in 0..3 {
    if field == 2 {
      runtime.new_channel(main, into: 1)
    } else {
      runtime.new_object(main, into: 1, bytes: 0, tag: u32(field + 1))
    }

    runtime.store(main, object: 0, field, from: 1)
  }

  runtime.clear(main, 1)
  (runtime, main)
}

test "a load gives what the field held at the time, to every task that it's passed to" {
  (built, main) = with_table()
  var runtime = built
  slot = each(1, 7)
  runtime.load(main, object: 0, field: 0, into: slot)
  child = runtime.spawn(main, each([slot], [0, 0, 0, 0, 0, 0, slot], [slot, slot]))
  last = if runtime.peek(child, 0) == :object(0) { 6 } else { 0 }
  grandchild = runtime.spawn(child, [last])
  runtime.assign(main, into: 2, from: slot)
  match each(0..4) {
    0 => runtime.store(main, object: 0, field: 0, from: 3)
    1 => runtime.load(main, object: 0, field: 1, into: 3)
    2 => _ = runtime.collect(:keep_stuck)
    else => {}
  }

  for (task, filled) in [(main, slot), (main, 2), (child, last), (grandchild, 0)] {
    expect runtime.peek(task, filled) == :object(1)
  }
}

test "a slot that's written after a load keeps what was written" {
  (built, main) = with_table()
  var runtime = built
  runtime.load(main, object: 0, field: 0, into: 1)
  runtime.finish(runtime.spawn(main, [1]))
  successor = runtime.spawn(main, [0])
  runtime.clear(main, 1)
  runtime.load(main, object: 0, field: 1, into: 2)
  expect runtime.peek(main, 1) == :empty and runtime.peek(successor, 0) == :object(0)
}

test "a channel that has just been loaded can be waited for, and sent" {
  (built, main) = with_table()
  var runtime = built
  site = runtime.site("here")
  runtime.load(main, object: 0, field: 2, into: 1)
  workers = List.filled_by(each(1, 2), _ => runtime.spawn(main, [1], extra_slots: 1))
  for worker in workers { expect runtime.receive(worker, site, 0, into: 1) == :blocked }
  for worker in workers {
    expect runtime.send(main, site, 1, from: 1) == :done(0)
    expect runtime.resume() == Wakeup { task: worker, outcome: :done(0) }
  }

  runtime.load(main, object: 0, field: 0, into: 1)
  for worker in workers { expect runtime.peek(worker, 1) == :channel }
}
