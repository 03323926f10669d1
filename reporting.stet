// How a collection makes its report from the stranded tasks and their ledger.
part of stuck

fn Runtime.report(edit self, policy: Policy, live_bytes: Int, take causes: List<Cause>) -> Report {
  claim every task: Task {
    times_listed(result.groups, task) == (old @stranded).times_listed(task)
  }

  claim every site: u32 {
    every task: Task {
      if (old @stranded).lists(site, task) { lists(result.groups, @name_of(site), task) }
    }
  }

  claim identical(result.causes, causes)
  claim result.live_bytes
      + result.garbage_bytes
      + result.shared_bytes
      + result.groups.sum(group => group.bytes)
    == @total_bytes

  var groups = @groups(policy)
  groups.sort_by_int(group => -group.bytes)  // This is a radix sort, so it's linear too.
  shared_bytes = @stranded.ledger.shared_bytes()
  garbage_bytes = @total_bytes - live_bytes - groups.sum(group => group.bytes) - shared_bytes
  Report { groups, shared_bytes, live_bytes, garbage_bytes, causes }
}

// Returns the groups in the order that their sites were named. It takes their lists of tasks, and
// doesn't copy them, if they're about to be reclaimed.
fn Runtime.groups(edit self, policy: Policy) -> List<Group> {
  spec before = old @stranded

  claim every task: Task { times_listed(result, task) == before.times_listed(task) }
  claim every site: u32 {
    every task: Task {
      if before.lists(site, task) { lists(result, @name_of(site), task) }
    }
  }

  var found = List<(u32, Group)>()
  for number, edit listed in @stranded.by_site {
    invariant found.size == number and @stranded.by_site.size == before.by_site.size

    invariant every done, (site, made) in found {
      site == before.by_site[done].site
        and made.tasks == before.by_site[done].tasks
        and @name_of(site) == made.site
    }

    group = Group {
      site: @sites.key_at(listed.site),
      tasks: if policy == :reclaim_stuck { listed.tasks.take() } else { listed.tasks },
      bytes: @stranded.ledger.bytes_of(u32(number)),
    }

    found.push((listed.site, group))
  }

  prove every task: Task {
    found.sum(pair => pair.1.tasks.count_of(task)) == before.times_listed(task)
  }

  found.sort_by_int(pair => pair.0)
  spec sorted = found
  var groups = List<Group>()
  for at, pair in take found {
    invariant groups == sorted[..at].map(done => done.1)

    groups.push(pair.1)
  }

  groups
}

spec fn Runtime.name_of(self, site: u32) -> Text? { @sites.entry_list().get(site)?.key }
