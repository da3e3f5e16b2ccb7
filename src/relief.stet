// Finds added permissions that relieve an overload. Throughout, `openable[thread]` is the set of
// processors that the thread could be given, which is empty if it mustn't be widened.
import bitset { BitSet }
import ./allocation { Crowd, Need, excess, is_confined }
import ./solver { Solution, is_solution, solve }

// Lets one thread use one more processor.
pub data Grant { thread: Size, cpu: Size }

// `after` is the allocation with all the grants, and `shortfalls_without[i]` is how much demand is
// unmet with all of them but `grants[i]`. `stuck` accounts for what `after` leaves unmet, and would
// be just as crowded with every permission that could be added.
pub data Plan { grants: List<Grant>, shortfalls_without: List<Int>, after: Solution, stuck: Crowd }

pub spec fn is_permitted(openable: [BitSet], grant: Grant) -> Bool {
  grant.thread < openable.size and openable[grant.thread].has(grant.cpu)
}

// The plan's numbers come from solving again, and it's worse without any one of its grants.
pub spec fn is_checked(needs: [Need], plan: Plan) -> Bool {
  is_solution(widened(needs, plan.grants), plan.after)
    and plan.shortfalls_without.size == plan.grants.size
    and every at, shortfall in plan.shortfalls_without {
      shortfall == shortfall_without(needs, plan.grants, at) and shortfall > plan.after.shortfall
    }
}

// What the plan leaves unmet is the excess of a crowd that no added permission would let out.
pub spec fn is_at_limit(widest_needs: [Need], plan: Plan) -> Bool {
  is_confined(widest_needs, plan.stuck) and plan.after.shortfall == excess(widest_needs, plan.stuck)
}

pub fn plan(needs: [Need], openable: [BitSet]) -> Plan {
  require openable.size == needs.size
  claim every grant in result.grants { is_permitted(openable, grant) }
  claim is_checked(needs, result)
  claim is_at_limit(widest(needs, openable), result)

  best = solve(widest(needs, openable))
  target = best.shortfall
  var grants = propose(needs, openable, target)
  var at = grants.size
  while at > 0 {
    at -= 1
    if shortfall_without(needs, grants, at) == target { _ = grants.remove(at) }
  }

  grants.sort_by(grant => (grant.thread, grant.cpu))
  after = solve(widened(needs, grants))
  if after.shortfall != target { panic("the plan doesn't give the relief that's possible") }
  var shortfalls_without = List<Int>()
  for skipped in 0..grants.size {
    shortfall = shortfall_without(needs, grants, skipped)
    if shortfall <= target { panic("the plan has a needless permission") }
    shortfalls_without.push(shortfall)
  }

  Plan { grants, shortfalls_without, after, stuck: best.crowded }
}

// No other permissions would do better: any allocation that stays within what could be opened
// leaves at least as much unmet as the plan does.
pub proof fn no_plan_is_better(widest_needs: [Need], found: Plan, shares: [allocation.Share]) {
  require is_at_limit(widest_needs, found), allocation.is_allocation(widest_needs, shares)
  claim allocation.unmet(widest_needs, shares) >= found.after.shortfall

  allocation.no_allocation_beats_a_crowd(widest_needs, found.stuck, shares)
}

pub fn widened(needs: [Need], grants: [Grant]) -> List<Need> {
  claim result.size == needs.size
  claim every thread, need in result {
    need.demand == needs[thread].demand and every cpu: Size {
      need.allowed.has(cpu) == (needs[thread].allowed.has(cpu) or grants.has(Grant { thread, cpu }))
    }
  }

  var wider = copy needs
  for grant in grants { wider[grant.thread].allowed.add(grant.cpu) }
  wider
}

// The needs with every permission that could be added.
pub fn widest(needs: [Need], openable: [BitSet]) -> List<Need> {
  require openable.size == needs.size
  claim result.size == needs.size
  claim every thread, need in result {
    need.demand == needs[thread].demand and every cpu: Size {
      need.allowed.has(cpu) == (needs[thread].allowed.has(cpu) or openable[thread].has(cpu))
    }
  }

  var wider = copy needs
  for thread, cpus in openable { wider[thread].allowed.add_all(cpus) }
  wider
}

pub fn shortfall_without(needs: [Need], grants: [Grant], skipped: Size) -> Int {
  claim result == solve(widened(needs, grants.without(skipped))).shortfall

  var others = copy grants
  _ = others.remove(skipped)
  solve(widened(needs, others)).shortfall
}

// Keeps letting a crowded thread out of the crowded processors, until the shortfall is down to
// `target`. If the processor that it gets is full, the crowd grows to include the threads there,
// and one of those may be able to make room. If no crowded thread can be let out, the crowd is
// confined even in the widest allocation, so the target has been reached.
fn propose(needs: [Need], openable: [BitSet], target: Int) -> List<Grant> {
  claim every grant in result { is_permitted(openable, grant) }

  var grants = List<Grant>()
  loop {
    current = widened(needs, grants)
    solution = solve(current)
    if solution.shortfall == target { return grants }
    grants.push(best_way_out(current, openable, solution) else panic("relief is out of reach"))
  }
}

// Opens the emptiest processor to the thread that looks able to move the most demand there.
fn best_way_out(needs: [Need], openable: [BitSet], solution: Solution) -> Grant? {
  claim if result is some(grant) { is_permitted(openable, grant) }

  var exits = BitSet.new(), used = Map<Size, Int>()
  for thread in solution.crowded.threads { exits.add_all(openable[thread]) }
  exits.remove_all(BitSet.of(solution.crowded.cpus))
  for share in solution.shares { used.get_or_insert(share.cpu, 0) += share.amount }
  cpu = try exits.list().min_by(exit => used.get(exit) else 0)

  gains = likely_gains(needs, solution)
  candidates = solution.crowded.threads.filter(thread => openable[thread].has(cpu))
  Grant { thread: try candidates.min_by(thread => -gains[thread]), cpu }
}

// Estimates what moving each thread out would gain: its own unmet demand, and the part of its time
// that threads with unmet demand are waiting for.
fn likely_gains(needs: [Need], solution: Solution) -> List<Int> {
  var gains = needs.map(need => Int(need.demand)), wanted = Map<Size, Int>()
  for share in solution.shares { gains[share.thread] -= share.amount }
  for thread, unmet in gains {
    if unmet == 0 { continue }
    for cpu in needs[thread].allowed.iter() { wanted.get_or_insert(cpu, 0) += unmet }
  }

  for share in solution.shares {
    gains[share.thread] += min(share.amount, wanted.get(share.cpu) else 0)
  }

  gains
}
