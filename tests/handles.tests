// A Task or a Site doesn't know which Runtime made it. These pin down what README.md says of that.
import stuck { Runtime }

test "a task from another runtime is taken for the one here that has its number and its row" {
  var here = Runtime(), other = Runtime()
  own = here.start(slots: 0)
  here.finish(other.start(slots: 0))
  expect here.state(own) == :gone
}

test "any other task from another runtime is gone, and disturbs nobody" {
  var here = Runtime(), other = Runtime()
  own = List.filled_by(2, _ => here.start(slots: 1))

  // The first of these has the number of one task here and the row of the other.
  other.finish(other.start(slots: 1))
  foreign = List.filled_by(3, _ => other.start(slots: 1))
  for task in foreign {
    expect here.finish(task) fails :not_running(:gone)
    expect here.peek(task, 0) fails :not_running(:gone)
  }

  for task in own { expect here.state(task) == :running }
}

test "a site from another runtime is taken for the one here that was named in the same turn" {
  var here = Runtime(), other = Runtime()
  _ = here.site("first here")
  (first, second) = (other.site("first there"), other.site("second there"))
  main = here.start(slots: 0)
  expect here.select(main, second, []) fails :unknown_site
  expect here.select(main, first, []) == :blocked
  expect here.collect(:keep_stuck).groups.map(group => group.site) == ["first here"]
}

test "a copy of a runtime takes the tasks and sites from before it was made, and goes its own way" {
  var original = Runtime()
  (main, site) = (original.start(slots: 0), original.site("here"))
  var later = copy original
  expect later.select(main, site, []) == :blocked
  expect later.collect(:reclaim_stuck).stuck_tasks() == 1 and original.state(main) == :running
}
