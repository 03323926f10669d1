import random { Rng }

// Multiples of a tenth of a tick often tie, and the larger spans go past the ring.
fn random_span(edit rng: Rng, scale: Int) -> Duration {
  step = if rng.chance(0.8) { 100us } else { 1us }
  rng.below(1 << rng.below(scale)) * step
}

// In the list, a timer that has been disarmed has no action.
test "timers fire as they would from a sorted list" (seed: u32) {
  var rng = random.new(seed), calendar = Calendar(), now = 0s
  var plain = List<(Duration, Action?)>()
  scale = 4 + rng.below(19)
  (sleep_chance, disarm_chance) = each((0.5, 0.0), (0.5, 0.05), (0.05, 0.05))
  for target in 0..u32(600) {
    // Half of the timers join one that was set earlier, when its deadline was further off.
    due = if rng.chance(0.5) and rng.choice(plain) is some(other) {
      other.0
    } else {
      now + random_span(edit rng, scale)
    }

    action: Action = if rng.chance(sleep_chance) { :wake(u32(target)) } else { :close(u32(target)) }
    calendar.set(now, due, action)
    plain.insert(plain.partition_point(timer => timer.0 <= due), (due, action))
    if rng.chance(disarm_chance) { disarm_some(edit calendar, edit plain, edit rng) }
    expect calendar.next_due() == plain[0].0
    if rng.chance(0.8) { continue }

    now = if rng.chance(0.5) {
      max(now, plain[0].0 - 1us)
    } else {
      now + random_span(edit rng, scale)
    }

    while calendar.pop_due(now) is some(fired) {
      while plain[0].1 is none { _ = plain.remove(0) }
      if calendar.sleeper_ahead(0) is some(row) {
        expect plain[1..].any(timer => timer.1 == :wake(row))
      }

      expect plain[0].0 <= now and fired == plain.remove(0).1
    }

    plain.retain(timer => timer.1 is not none or timer.0 > now)
    expect calendar.next_due() == plain.first()?.0 and plain.all(timer => timer.0 > now)
  }

  expect calendar.channels().sorted() == plain.filter_map(timer => channel_of(timer.1)).sorted()
}

fn disarm_some(edit calendar: Calendar, edit plain: List<(Duration, Action?)>, edit rng: Rng) {
  var kept = Marks(600)
  keep_chance = 0.4 * F64(rng.below(3))
  for edit timer in plain {
    channel = channel_of(timer.1) else continue
    if rng.chance(keep_chance) { kept.add(channel) } else { timer.1 = none }
  }

  calendar.disarm(kept)
}

fn channel_of(action: Action?) -> Address? {
  if action is some(:close(channel)) { channel } else { none }
}

test "a compaction moves the channel of each timer, wherever it's kept, and no row" {
  var calendar = Calendar(), kept = Marks(64)
  for address in [u32(0), 40] { kept.add(address) }
  deadlines = [2ms, 2001us, 30ms, 1h]
  for due in deadlines {
    for action in [Action.wake(40), :close(40)] { calendar.set(0s, due, action) }
  }

  while calendar.pop_due(2ms) is not none {}
  calendar.relocate(kept.moves())
  for due in deadlines[1..] {
    expect calendar.pop_due(due) == :wake(40) and calendar.pop_due(due) == :close(1)
  }
}
