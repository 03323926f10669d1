import stuck { Runtime }

test "a spawned task gets its arguments, in order, and then empty slots" {
  var runtime = Runtime()
  main = runtime.start(slots: 2)
  runtime.new_object(main, into: 0, bytes: 10, tag: 7)
  runtime.new_object(main, into: 1, bytes: 20, tag: 8)
  child = runtime.spawn(main, [1, 0], extra_slots: 1, bytes: 100)

  expect [0, 1, 2].map(slot => runtime.peek(child, slot)) == [:object(8), :object(7), :empty]
  expect runtime.peek(child, 3) fails :no_such_slot(3)
  expect runtime.bytes() == 2048 + 10 + 20 + 100
}

test "tasks share an object's fields, but not their slots" {
  var runtime = Runtime()
  main = runtime.start(slots: 2)
  runtime.new_object(main, into: 0, bytes: 16, fields: 2)
  child = runtime.spawn(main, [0], extra_slots: 1)
  runtime.new_object(child, into: 1, bytes: 8, tag: 5)
  runtime.store(child, object: 0, field: 1, from: 1)
  runtime.clear(child, 0)

  runtime.load(main, object: 0, field: 1, into: 1)
  expect runtime.peek(main, 1) == :object(5)
  runtime.assign(main, into: 0, from: 1)
  expect runtime.peek(main, 0) == :object(5) and runtime.peek(child, 0) == :empty
}

test "a finished task isn't mistaken for the one that takes its place" {
  var runtime = Runtime()
  first = runtime.start(slots: 1)
  runtime.finish(first)
  second = runtime.start(slots: 1)

  expect runtime.state(first) == :gone and runtime.state(second) == :running
  expect runtime.clear(first, 0) fails :not_running(:gone)
  expect (first.number, second.number) == (1, 2)
}

test "a refused call takes no memory" {
  var runtime = Runtime()
  main = runtime.start(slots: 2, bytes: 0)
  runtime.new_object(main, into: 0, bytes: 8, fields: 1)

  expect runtime.new_object(main, into: -1, bytes: 8) fails :no_such_slot(-1)
  expect runtime.new_object(main, into: 0, bytes: 8, fields: 1 << 30) fails :heap_full
  expect runtime.spawn(main, [0, 2]) fails :no_such_slot(2)
  expect runtime.spawn(main, [0], extra_slots: 1 << 56) fails :heap_full
  expect runtime.load(main, object: 0, field: 1, into: 1) fails :no_such_field(1)
  expect runtime.store(main, object: 1, field: 0, from: 0) fails :not_an_object(1)
  expect runtime.bytes() == 8
}
