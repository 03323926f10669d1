test "it agrees with a Deque, and keeps few of the items that have left" (bursts: List<(u8, u8)>) {
  var queue = Queue<Int>(), model = Deque<Int>(), count = 0
  for (pushes, pops) in bursts {
    for _ in 0..pushes {
      count += 1
      queue.push(count)
      model.push_back(count)
    }

    for _ in 0..pops { expect queue.pop() == model.pop_front() }
    expect queue.size() == model.size and queue.get(3) == model.get(3)
    expect queue.popped <= max(min_to_drop, model.size)
  }
}
