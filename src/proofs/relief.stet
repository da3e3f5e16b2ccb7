part of relief

spec fn use_of(workload: Workload, shares: [allocation.Share], grant: Grant) -> Int {
  thread = workload.positions.get(grant.id) else return 0
  shares.sum(share => if share.thread == thread and share.cpu == grant.cpu {
    share.amount
  } else {
    0
  })
}

proof fn solution_is_a_limit(
  workload: Workload,
  grants: [Grant],
  wider: [Need],
  solution: Solution,
) {
  require is_widened(workload, grants, wider), is_solution(wider, solution)
  claim is_short_at_most(workload, grants, solution.shortfall)

  prove every crowd: Crowd {
    if stays_confined(workload, grants, crowd) {
      excess(workload.needs, crowd) <= solution.shortfall
    }
  } by {
    if stays_confined(workload, grants, crowd) {
      allocation.no_allocation_beats_a_crowd(wider, crowd, solution.shares)
    }
  }
}

// Without that grant, the shortfall rises by no more than the time that was given through it.
spec fn use_is_a_limit(
  workload: Workload,
  grants: [Grant],
  skipped: Size,
  solution: Solution,
) -> Bool {
  limit = solution.shortfall + use_of(workload, solution.shares, grants[skipped])
  is_short_at_most(workload, grants.without(skipped), limit)
}

spec fn uses_are_limits(workload: Workload, grants: [Grant], solution: Solution) -> Bool {
  every skipped in 0..grants.size { use_is_a_limit(workload, grants, skipped, solution) }
}

proof fn loss_is_within_use(
  workload: Workload,
  grants: [Grant],
  skipped: Size,
  wider: [Need],
  solution: Solution,
) {
  require skipped < grants.size, is_widened(workload, grants, wider), is_solution(wider, solution)

  claim use_is_a_limit(workload, grants, skipped, solution)

  limit = solution.shortfall + use_of(workload, solution.shares, grants[skipped])
  prove every crowd: Crowd {
    if stays_confined(workload, grants.without(skipped), crowd) {
      excess(workload.needs, crowd) <= limit
    }
  } by {
    if stays_confined(workload, grants.without(skipped), crowd) {
      allocation.excess_is_unmet_or_elsewhere(wider, crowd, solution.shares)
      only_one_way_out(workload, grants, skipped, wider, crowd, solution.shares)
    }
  }
}

proof fn only_one_way_out(
  workload: Workload,
  grants: [Grant],
  skipped: Size,
  wider: [Need],
  crowd: Crowd,
  shares: [allocation.Share],
) {
  require skipped < grants.size, is_widened(workload, grants, wider)
  require allocation.is_allocation(wider, shares)
  require stays_confined(workload, grants.without(skipped), crowd)
  claim allocation.got_elsewhere(crowd.threads, crowd.cpus, shares)
    <= use_of(workload, shares, grants[skipped])

  prove every grant in grants {
    grant == grants[skipped] or grants.without(skipped).has(grant)
  }

  prove every share in shares {
    if crowd.threads.has(share.thread) and not crowd.cpus.has(share.cpu) {
      workload.positions.get(grants[skipped].id) == share.thread
        and share.cpu == grants[skipped].cpu
    }
  }
}

// A crowd's excess doesn't depend on what its threads are allowed.
pub proof fn same_excess(needs: [Need], wider: [Need], crowd: Crowd) {
  require wider.size == needs.size, every at, need in wider { need.demand == needs[at].demand }
  claim excess(needs, crowd) == excess(wider, crowd)
}
