// The steps that the examples in several files share.
import stuck { Policy, Runtime, Slot, Task }

pub type LockKind = plain | owned

pub fn new_lock(edit runtime: Runtime, task: Task, into: Slot, kind: LockKind) {
  match kind {
    :plain => runtime.new_lock(task, into)
    :owned => runtime.new_owned_lock(task, into)
  }
}

// Returns a server that has this many owned locks in its first slots, and then an empty one.
pub fn start_server(edit runtime: Runtime, locks: Size = 1) -> Task {
  server = runtime.start(slots: locks + 1)
  for slot in 0..locks { runtime.new_owned_lock(server, into: slot) }
  server
}

// Has a task take the lock in one of its slots, which has to be free.
pub fn acquire(edit runtime: Runtime, task: Task, slot: Slot, at: Str) {
  expect runtime.lock(task, runtime.site(at), slot) == :done(0)
}

// Has a task wait for the lock in one of its slots, which has to be taken.
pub fn wait_for(edit runtime: Runtime, task: Task, slot: Slot, at: Str) {
  expect runtime.lock(task, runtime.site(at), slot) == :blocked
}

// Spawns a task with just the lock in this slot of the server, and has it wait for that.
pub fn add_waiter(
  edit runtime: Runtime,
  server: Task,
  lock: Slot,
  at: Str = "wait",
) -> ignorable Task {
  task = runtime.spawn(server, [lock])
  wait_for(edit runtime, task, 0, at)
  task
}

// Collects, and returns the tasks that are reported, in the order that they started.
pub fn stuck_tasks(edit runtime: Runtime, policy: Policy = :keep_stuck) -> List<Task> {
  runtime.collect(policy).groups.flat_map(group => group.tasks).sorted_by(task => task.number)
}
