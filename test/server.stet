// The load that the package is tuned on: a leaking server, an outage and then a quiet spell. It
// checks totals of what it was told, and logs how long each part took.
//
// The first argument divides every count. With `churn` after it, requests also replace cache
// entries and give the workers jobs, so that no part of the heap stays the same for long.
import random { Rng }
import stuck { Policy, Runtime, Site, Task }

// The slots of the server. A handler gets the first two.
const cache = 0
const cache_lock = 1
const inboxes = 2
const newest = 3
const previous = 4

// The other slots of a handler.
const entry = 2
const reply = 3
const timeout = 4
const answer = 5

// The slots of a fetch, which holds its cache entry between these.
const fetch_reply = 0
const fetch_page = 2

// The slots of a worker.
const inbox = 0

const time_between_requests = 20us

data Totals {
  answered: Int = 0,
  timed_out: Int = 0,
  wakeups: u64 = 0,  // A hash of who was woken, in order.
  stuck_tasks: Int = 0,
  stuck_bytes: Int = 0,
  live_bytes: Int = 0,
  garbage_bytes: Int = 0,
}

// What the package gave for the whole load before it was tuned.
const expected = Totals {
  answered: 4_517_536,
  timed_out: 502_419,
  wakeups: 14_491_109_837_107_082_045,
  stuck_tasks: 3_796_124,
  stuck_bytes: 193_009_088_256,
  live_bytes: 17_359_109_600,
  garbage_bytes: 246_333_948_224,
}

const expected_with_churn = Totals {
  answered: 4_518_044,
  timed_out: 501_917,
  wakeups: 9_451_841_934_457_786_223,
  stuck_tasks: 3_790_385,
  stuck_bytes: 192_709_887_088,
  live_bytes: 17_441_579_488,
  garbage_bytes: 246_363_646_464,
}

type Server {
  runtime: Runtime,
  task: Task,
  lock_site: Site,
  select_site: Site,
  worker_site: Site,
  fetch_sites: List<Site>,
  has_churn: Bool,
  entry_count: Size = 0,
  worker_count: Size = 0,
  rng: Rng = random.new(1),
  totals: Totals = Totals {},
  collecting: Duration = 0s,
}

fn Server.new(has_churn: Bool) -> Server {
  var runtime = Runtime()
  task = runtime.start(slots: 5)
  runtime.new_lock(task, into: cache_lock)
  lock_site = runtime.site("cache.go:12")
  select_site = runtime.site("handler.go:31")
  worker_site = runtime.site("worker.go:9")
  fetch_sites = List.filled_by(50, line => runtime.site("fetch.go:{line}"))
  Server { runtime, task, lock_site, select_site, worker_site, fetch_sites, has_churn }
}

// The cache is a table of entries, each of which is linked to the one before it.
fn Server.fill_cache(edit self, count: Size) {
  @entry_count = count
  @runtime.new_object(@task, into: cache, bytes: u32(8 * count), fields: count)
  for key in 0..count {
    @runtime.assign(@task, into: previous, from: newest)
    @runtime.new_object(@task, into: newest, bytes: 64, fields: 1, tag: u32(key))
    @runtime.store(@task, object: newest, field: 0, from: previous)
    @runtime.store(@task, object: cache, field: key, from: newest)
  }

  for slot in [newest, previous] { @runtime.clear(@task, slot) }
}

fn Server.start_workers(edit self, count: Size) {
  @worker_count = count
  @runtime.new_object(@task, into: inboxes, bytes: u32(8 * count), fields: count)
  for index in 0..count {
    @runtime.new_channel(@task, into: newest)
    @runtime.store(@task, object: inboxes, field: index, from: newest)
    _ = @runtime.receive(@runtime.spawn(@task, [newest]), @worker_site, inbox)
  }

  @runtime.clear(@task, newest)
}

fn Server.serve(edit self, requests: Size) {
  for _ in 0..requests {
    @handle_request()
    if @has_churn and @rng.below(100) == 0 { @churn() }
    @runtime.advance(time_between_requests)
    @run_woken()
  }
}

fn Server.handle_request(edit self) {
  handler = @runtime.spawn(@task, [cache, cache_lock], extra_slots: 4)
  _ = @runtime.lock(handler, @lock_site, cache_lock)
  @runtime.load(handler, object: cache, field: @rng.below(@entry_count), into: entry)
  @runtime.unlock(handler, cache_lock)

  @runtime.new_channel(handler, into: reply)
  fetch = @runtime.spawn(handler, [reply, entry], extra_slots: 1)
  is_late = @rng.below(10) == 0
  @runtime.sleep(fetch, @rng.below(200_000) * 1us + if is_late { 1500ms } else { 5ms })

  @runtime.new_channel(handler, into: timeout)
  @runtime.close_after(handler, timeout, 1s)
  _ = @runtime.select(handler, @select_site, [:receive(reply, answer), :receive(timeout, none)])
}

// Replaces a cache entry, and gives a worker a job.
fn Server.churn(edit self) {
  @runtime.new_object(@task, into: newest, bytes: 64, fields: 1)
  @runtime.store(@task, object: cache, field: @rng.below(@entry_count), from: newest)
  if @worker_count > 0 {
    @runtime.load(@task, object: inboxes, field: @rng.below(@worker_count), into: newest)
    _ = @runtime.try_select(@task, [:send(newest, none)])
  }

  @runtime.clear(@task, newest)
}

fn Server.run_woken(edit self) {
  while @runtime.resume() is some(wakeup) {
    task = wakeup.task
    @totals.wakeups = (@totals.wakeups *% 31) +% u64(task.number)
    if task.number <= 1 + @worker_count {
      _ = @runtime.receive(task, @worker_site, inbox)
    } else if @runtime.peek(task, fetch_reply) is :channel {
      if @send_page(task) { @runtime.finish(task) }
    } else {
      if wakeup.outcome is :done(_) { @totals.answered += 1 } else { @totals.timed_out += 1 }
      @runtime.finish(task)
    }
  }
}

// Returns false if nobody was waiting for the page.
fn Server.send_page(edit self, fetch: Task) -> ignorable Bool {
  @runtime.new_object(fetch, into: fetch_page, bytes: 50_000)
  site = @fetch_sites[@rng.below(@fetch_sites.size)]
  @runtime.send(fetch, site, fetch_reply, from: fetch_page) is not :blocked
}

fn Server.strand(edit self, count: Size) {
  for _ in 0..count {
    @runtime.new_channel(@task, into: newest)
    @runtime.load(@task, object: cache, field: @rng.below(@entry_count), into: previous)
    @send_page(@runtime.spawn(@task, [newest, previous], extra_slots: 1))
  }

  for slot in [newest, previous] { @runtime.clear(@task, slot) }
}

// Lets the requests that are under way end, and then drops the cache and the workers.
fn Server.let_go(edit self) {
  while @runtime.until_next_timer() is some(delay) {
    @runtime.advance(delay)
    @run_woken()
  }

  @runtime.clear(@task, inboxes)
  @worker_count = 0
  @fill_cache(100)
}

fn Server.collect(edit self, policy: Policy) {
  start = Clock.monotonic()
  report = @runtime.collect(policy)
  @collecting += Clock.monotonic() - start
  @totals.stuck_tasks += report.stuck_tasks()
  @totals.stuck_bytes += report.stuck_bytes()
  @totals.live_bytes += report.live_bytes
  @totals.garbage_bytes += report.garbage_bytes
}

fn policy_for(round: Int) -> Policy {
  if round % 10 == 0 { :reclaim_stuck } else { :keep_stuck }
}

fn Server.timed(edit self, title: Str, part: fn(edit Server) fails stuck.Refusal) {
  start = Clock.monotonic()
  part(edit self)
  collecting = replace(edit @collecting, 0s)
  Log.line("{title}: {(Clock.monotonic() - start).ms()} ms, {collecting.ms()} of them collecting")
}

fn run(divisor: Int, has_churn: Bool) -> Totals {
  var whole = Server(has_churn)
  whole.timed("starting", (edit server) => {
    server.fill_cache(1_000_000 / divisor)
    server.start_workers(100_000 / divisor)
  })

  whole.timed("serving", (edit server) => {
    for round in 1..=50 {
      server.serve(100_000 / divisor)
      server.collect(policy_for(round))
    }
  })

  whole.timed("the outage", (edit server) => {
    server.strand(1_000_000 / divisor)
    server.collect(:reclaim_stuck)
    server.let_go()
    server.collect(:reclaim_stuck)
  })

  whole.timed("light traffic", (edit server) => {
    for round in 1..=200 {
      server.serve(100)
      server.runtime.advance(200ms)
      server.run_woken()
      server.collect(policy_for(round))
    }
  })

  whole.totals
}

fn main() -> u8 {
  arguments = Env.args()
  divisor = if arguments.first() is some(argument) { argument.to_int() else 0 } else { 1 }
  has_churn = arguments.size == 2 and arguments[1] == "churn"
  if not 1 <= divisor <= 100_000 or arguments.size > 1 + Int(has_churn) {
    Log.line("usage: server [DIVISOR [churn]], where DIVISOR is from 1 to 100,000")
    return 2
  }

  totals = run(divisor, has_churn)
  Console.print("{totals}")
  if divisor == 1 and totals != if has_churn { expected_with_churn } else { expected } {
    Log.line("those aren't the expected totals")
    return 1
  }

  0
}
