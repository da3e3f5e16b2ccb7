// Finds one set of added permissions that relieves the overloads in all of some windows.
part proofs/relief

import bitset { BitSet }
import ./allocation { Crowd, Need, excess, is_confined }
import ./machine { Id }
import ./picks { Place }
import ./solver { Solution, is_solution, solve }

// Lets one thread use one more processor, in every window that has the thread.
pub data Grant { id: Id, cpu: Size }

// What the planner needs to know of one window: its busy threads, by position. `openable[thread]`
// is the set of processors that the thread could be given, which is empty if it mustn't be widened.
pub type Workload {
  pub readonly ids: List<Id>,
  pub readonly needs: List<Need>,
  pub readonly openable: List<BitSet>,
  positions: Map<Id, Size>,
}
  claim @needs.size == @ids.size and @openable.size == @ids.size
  claim every thread, id in @ids { @positions.get(id) == thread }
  claim every id, thread in @positions { thread < @ids.size and @ids[thread] == id }

// A window's allocation with all the grants. `stuck` accounts for what that leaves unmet, and would
// be just as crowded with every permission that could be added.
pub data Outcome { after: Solution, stuck: Crowd }

// The window whose shortfall rises most without some grant, and its whole shortfall then.
pub data Loss { place: Place, shortfall: Int }

// It has a loss for each grant, and an outcome for each place. Grants are by id and processor.
pub data Plan { grants: List<Grant>, losses: List<Loss>, outcomes: List<Outcome> }

pub fn Workload.new(
  take ids: List<Id>,
  take needs: List<Need>,
  take openable: List<BitSet>,
) -> Workload {
  require needs.size == ids.size, openable.size == ids.size
  proved require ids.all_distinct(id => id)
  claim result.ids == ids
    and identical(result.needs, needs)
    and identical(result.openable, openable)

  var positions = Map<Id, Size>()
  for thread, id in ids { positions[id] = thread }
  Workload { ids, needs, openable, positions }
}

pub spec fn is_permitted(workload: Workload, grant: Grant) -> Bool {
  any thread, id in workload.ids { id == grant.id and workload.openable[thread].has(grant.cpu) }
}

// The plan's numbers come from solving again, and some window is worse without any one grant.
pub spec fn is_checked(workloads: [Workload], plan: Plan) -> Bool {
  plan.outcomes.size == workloads.size
    and plan.losses.size == plan.grants.size
    and (every place, workload in workloads {
      is_solution(widened(workload, plan.grants), plan.outcomes[place].after)
    })
    and every skipped, loss in plan.losses {
      is_loss(workloads, plan.outcomes, plan.grants, skipped, loss)
    }
}

// Without that grant the window is worse. No other loses more, and no earlier one as much.
pub spec fn is_loss(
  workloads: [Workload],
  outcomes: [Outcome],
  grants: [Grant],
  skipped: Size,
  loss: Loss,
) -> Bool {
  if outcomes.size != workloads.size or loss.place >= workloads.size { return false }
  most = loss.shortfall - outcomes[loss.place].after.shortfall
  loss.shortfall == shortfall_without(workloads[loss.place], grants, skipped)
    and most > 0
    and every place, workload in workloads {
      rise = if place < loss.place { most - 1 } else { most }
      is_short_at_most(workload, grants.without(skipped), outcomes[place].after.shortfall + rise)
    }
}

// A shortfall is the excess of a confined crowd, so with these grants it's no more than `limit`.
pub spec fn is_short_at_most(workload: Workload, grants: [Grant], limit: Int) -> Bool {
  every crowd: Crowd {
    if stays_confined(workload, grants, crowd) { excess(workload.needs, crowd) <= limit }
  }
}

spec fn stays_confined(workload: Workload, grants: [Grant], crowd: Crowd) -> Bool {
  is_confined(workload.needs, crowd) and every thread in crowd.threads {
    every grant in grants {
      if grant.id == workload.ids[thread] { crowd.cpus.has(grant.cpu) }
    }
  }
}

// What's left unmet is the excess of a crowd that no added permission would let out.
pub spec fn is_at_limit(widest_needs: [Need], outcome: Outcome) -> Bool {
  is_confined(widest_needs, outcome.stuck)
    and outcome.after.shortfall == excess(widest_needs, outcome.stuck)
}

pub fn plan(workloads: [Workload]) -> Plan {
  claim every grant in result.grants {
    any workload in workloads { is_permitted(workload, grant) }
  }

  claim is_checked(workloads, result)
  claim every place, workload in workloads { is_at_limit(widest(workload), result.outcomes[place]) }

  before = workloads.map(workload => bare_shortfall(workload))
  best = workloads.map(workload => solve(widest(workload)))

  // What serves the window with the most to relieve is likely to serve others too.
  var needy = List<Place>()
  for place in 0..workloads.size {
    if before[place] > best[place].shortfall { needy.push(place) }
  }

  needy.sort_by(place => best[place].shortfall - before[place])
  var grants = List<Grant>()
  for place in needy {
    grants = propose(workloads[place], grants, best[place].shortfall)
  }

  // A later grant can make an earlier one needless, so each is tried without, from the last back.
  for skipped in reverse 0..grants.size {
    if needy.all(
      place => shortfall_without(workloads[place], grants, skipped) == best[place].shortfall
    ) {
      _ = grants.remove(skipped)
    }
  }

  grants.sort_by(grant => (grant.id, grant.cpu))
  var outcomes = List<Outcome>()
  for place, workload in workloads {
    invariant outcomes.size == place and every done, outcome in outcomes {
      uses_are_limits(workloads[done], grants, outcome.after)
    }

    after = solve_with(workload, grants)
    if after.shortfall != best[place].shortfall {
      panic("the plan doesn't give the relief that's possible")
    }

    outcomes.push(Outcome { after, stuck: best[place].crowded })
  }

  losses = List.filled_by(
    grants.size,
    skipped => loss_without(workloads, before, outcomes, grants, skipped),
  )
  Plan { grants, losses, outcomes }
}

fn bare_shortfall(workload: Workload) -> Int {
  claim is_short_at_most(workload, [], result)

  solution = solve(workload.needs)
  proof solution_is_a_limit(workload, [], workload.needs, solution)
  solution.shortfall
}

fn solve_with(workload: Workload, grants: [Grant]) -> Solution {
  claim is_solution(widened(workload, grants), result) and uses_are_limits(workload, grants, result)

  needs = widened(workload, grants)
  solution = solve(needs)
  prove every skipped in 0..grants.size { use_is_a_limit(workload, grants, skipped, solution) } by {
    loss_is_within_use(workload, grants, skipped, needs, solution)
  }

  solution
}

// `before` has each window's shortfall with no grants at all.
fn loss_without(
  workloads: [Workload],
  before: [Int],
  outcomes: [Outcome],
  grants: [Grant],
  skipped: Size,
) -> Loss {
  require before.size == workloads.size, outcomes.size == workloads.size, skipped < grants.size
  proved require every place, workload in workloads {
    is_short_at_most(workload, [], before[place])
      and uses_are_limits(workload, grants, outcomes[place].after)
  }

  claim is_loss(workloads, outcomes, grants, skipped, result)

  var worst = 0, most = 0
  for place, workload in workloads {
    invariant most >= 0 and worst <= place
    invariant if most > 0 {
      worst < place
        and outcomes[worst].after.shortfall + most
          == shortfall_without(workloads[worst], grants, skipped)
    }

    // No window so far has lost more, and none before the worst as much.
    invariant every done in 0..place {
      limit = outcomes[done].after.shortfall + (if done < worst { most - 1 } else { most })
      is_short_at_most(workloads[done], grants.without(skipped), limit)
    }

    if rise_above(most, workload, before[place], outcomes[place].after, grants, skipped)
        is some(rise) {
      (worst, most) = (place, rise)
    }
  }

  if most == 0 { panic("the plan has a needless permission") }
  Loss { place: worst, shortfall: outcomes[worst].after.shortfall + most }
}

// How much the window's shortfall rises without that grant, or none if that's no more than `least`.
fn rise_above(
  least: Int,
  workload: Workload,
  before: Int,
  after: Solution,
  grants: [Grant],
  skipped: Size,
) -> Int? {
  require skipped < grants.size
  proved require is_short_at_most(workload, [], before) and uses_are_limits(workload, grants, after)
  claim is_short_at_most(workload, grants.without(skipped), after.shortfall + (result else least))
  claim if result is some(rise) {
    rise > least and after.shortfall + rise == shortfall_without(workload, grants, skipped)
  }

  // A window can't lose more than it gained from the whole plan, or than it uses of this grant.
  // That spares most of the solving in a long series.
  if before - after.shortfall <= least { return none }
  if time_on(workload, after, grants[skipped]) <= least { return none }
  rise = shortfall_without(workload, grants, skipped) - after.shortfall
  if rise > least { rise } else { none }
}

// How much time the solution gives the grant's thread on the grant's processor.
fn time_on(workload: Workload, solution: Solution, grant: Grant) -> Int {
  claim result == use_of(workload, solution.shares, grant)

  thread = workload.positions.get(grant.id) else return 0
  solution.shares.sum(share => if share.thread == thread and share.cpu == grant.cpu {
    Int(share.amount)
  } else {
    0
  })
}

// The earliest of the windows that are left the shortest.
pub fn Plan.worst_place(self) -> Place {
  require @outcomes.size > 0
  claim result < @outcomes.size
  claim every place, outcome in @outcomes {
    most = @outcomes[result].after.shortfall
    outcome.after.shortfall < most or (outcome.after.shortfall == most and place >= result)
  }

  @outcomes.find_max_by(outcome => outcome.after.shortfall) else panic("there's no window")
}

pub fn Plan.most_left(self) -> Int { @outcomes[@worst_place()].after.shortfall }

pub fn Plan.places_left_short(self) -> List<Place> {
  var found = List<Place>()
  for place, outcome in @outcomes {
    if outcome.after.shortfall > 0 { found.push(place) }
  }

  found
}

pub spec fn is_widened(workload: Workload, grants: [Grant], wider: [Need]) -> Bool {
  wider.size == workload.needs.size and every thread, need in wider {
    need.demand == workload.needs[thread].demand and every cpu: Size {
      need.allowed.has(cpu)
        == (workload.needs[thread].allowed.has(cpu)
          or grants.has(Grant { id: workload.ids[thread], cpu }))
    }
  }
}

pub fn widened(workload: Workload, grants: [Grant]) -> List<Need> {
  claim is_widened(workload, grants, result)

  var wider = copy workload.needs
  for grant in grants {
    if workload.positions.get(grant.id) is some(thread) { wider[thread].allowed.add(grant.cpu) }
  }

  wider
}

pub spec fn is_widest(workload: Workload, wider: [Need]) -> Bool {
  wider.size == workload.needs.size and every thread, need in wider {
    need.demand == workload.needs[thread].demand and every cpu: Size {
      need.allowed.has(cpu)
        == (workload.needs[thread].allowed.has(cpu) or workload.openable[thread].has(cpu))
    }
  }
}

// The needs with every permission that could be added.
pub fn widest(workload: Workload) -> List<Need> {
  claim is_widest(workload, result)

  var wider = copy workload.needs
  for thread, cpus in workload.openable { wider[thread].allowed.add_all(cpus) }
  wider
}

pub fn shortfall_without(workload: Workload, grants: [Grant], skipped: Size) -> Int {
  claim result == solve(widened(workload, grants.without(skipped))).shortfall
  claim is_short_at_most(workload, grants.without(skipped), result)

  var others = copy grants
  _ = others.remove(skipped)
  needs = widened(workload, others)
  solution = solve(needs)
  proof solution_is_a_limit(workload, others, needs, solution)
  solution.shortfall
}

// Adds to the grants so far, letting a crowded thread out of the crowded processors until the
// shortfall is down to `target`. If the processor that it gets is full, the crowd grows to include
// the threads there, and one of those may be able to make room. If no crowded thread can be let
// out, the crowd is confined even in the widest allocation, so the target has been reached.
fn propose(workload: Workload, so_far: [Grant], target: Int) -> List<Grant> {
  claim every grant in result { so_far.has(grant) or is_permitted(workload, grant) }

  var grants = copy so_far
  loop {
    current = widened(workload, grants)
    solution = solve(current)
    if solution.shortfall == target { return grants }
    grants.push(best_way_out(workload, current, solution) else panic("relief is out of reach"))
  }
}

// Opens the emptiest processor to the thread that looks able to move the most demand there.
fn best_way_out(workload: Workload, needs: [Need], solution: Solution) -> Grant? {
  claim if result is some(grant) { is_permitted(workload, grant) }

  var exits = BitSet.new(), used = Map<Size, Int>()
  for thread in solution.crowded.threads { exits.add_all(workload.openable[thread]) }
  exits.remove_all(BitSet.of(solution.crowded.cpus))
  for share in solution.shares { used.get_or_insert(share.cpu, 0) += share.amount }
  cpu = try exits.list().min_by(exit => used.get(exit) else 0)

  gains = likely_gains(needs, solution)
  candidates = solution.crowded.threads.filter(thread => workload.openable[thread].has(cpu))
  Grant { id: workload.ids[try candidates.min_by(thread => -gains[thread])], cpu }
}

// Estimates what moving each thread out would gain: its own unmet demand, and the part of its time
// that threads with unmet demand are waiting for.
fn likely_gains(needs: [Need], solution: Solution) -> List<Int> {
  var gains = needs.map(need => Int(need.demand)), wanted = Map<Size, Int>()
  for share in solution.shares { gains[share.thread] -= share.amount }
  for thread, unmet in gains {
    if unmet == 0 { continue }
    for cpu in needs[thread].allowed.iter() { wanted.get_or_insert(cpu, 0) += unmet }
  }

  for share in solution.shares {
    gains[share.thread] += min(share.amount, wanted.get(share.cpu) else 0)
  }

  gains
}
