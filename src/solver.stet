// Solves the allocation as a flow problem. Time flows from a source to threads, on to the
// processors that they may use, and from those to a sink.
import bitset { BitSet }
import graph
import ./allocation { Crowd, Need, Share, excess, is_allocation, is_confined, unmet, whole }

// The shares meet all the demand but `shortfall`, and `crowded` shows that none could do better.
pub data Solution { shares: List<Share>, crowded: Crowd, shortfall: Int }

pub spec fn is_solution(needs: [Need], solution: Solution) -> Bool {
  is_allocation(needs, solution.shares)
    and is_confined(needs, solution.crowded)
    and solution.shortfall == unmet(needs, solution.shares)
    and solution.shortfall == excess(needs, solution.crowded)
}

pub fn solve(needs: [Need]) -> Solution {
  claim is_solution(needs, result)

  (shares, crowded) = max_flow(needs)
  shortfall = needs.sum(need => Int(need.demand)) - shares.sum(share => Int(share.amount))
  is_right = allocation.check_allocation(needs, shares)
    and allocation.check_confined(needs, crowded)
    and shortfall == crowded.demand(needs) - crowded.capacity()
  if not is_right { panic("the flow and its cut don't agree") }
  Solution { shares, crowded, shortfall }
}

// The time that the shares leave unused on these processors.
pub fn Solution.spare_on(self, cpus: [Size]) -> Int {
  claim result == cpus.sum(cpu => 1000 - allocation.used(@shares, cpu))

  var used = Map<Size, Int>()
  for at, share in @shares {
    invariant every cpu: Size {
      (used.get(cpu) else 0) == allocation.used(@shares[..at], cpu)
    }

    used.get_or_insert(share.cpu, 0) += share.amount
  }

  cpus.sum(cpu => whole - (used.get(cpu) else 0))
}

// Threads that may use the same processors share one node. Most threads on a machine may use all
// of them, so this keeps the network small.
data Pool { threads: List<Size>, cpus: List<Size> }

fn pools_of(needs: [Need]) -> List<Pool> {
  var pools = Map<List<u64>, Pool>()
  for thread, need in needs {
    if need.demand == 0 { continue }
    edit pool = pools.get_or_insert_by(need.allowed.key(), () => Pool {
      threads: [],
      cpus: need.allowed.list(),
    })

    pool.threads.push(thread)
  }

  pools.values()
}

const source = 0
const sink = 1
const first_pool = 2

// Returns the flow as shares, and the source's side of the smallest minimum cut as a crowd.
fn max_flow(needs: [Need]) -> (List<Share>, Crowd) {
  pools = pools_of(needs)
  cpus = BitSet.of(pools.flat_map(pool => pool.cpus)).list()
  first_cpu = first_pool + pools.size

  // The edges from pools to processors come first, since `shares_of` reads their flows in order.
  // They have more room than a processor has, so that they're never part of a cut.
  var edges = List<(Int, Int)>(), capacities = List<u32>()
  for at, pool in pools {
    for cpu in pool.cpus { edges.push((first_pool + at, first_cpu + cpu)) }
  }

  capacities.grow_by(edges.size, whole + 1)

  for at, pool in pools {
    edges.push((source, first_pool + at))

    // Linux has at most 2^22 threads, whose demand just fits.
    capacities.push(u32(pool.threads.sum(thread => Int(needs[thread].demand))))
  }

  for cpu in cpus {
    edges.push((first_cpu + cpu, sink))
    capacities.push(whole)
  }

  node_count = first_cpu + (cpus.last() else 0) + 1
  network = graph.Network.from_edges(node_count, edges) else panic("the network is too large")
  flow = network.max_flow(source, sink, capacities)

  var threads = List<Size>()
  for at, pool in pools {
    if flow.is_source_side[first_pool + at] { threads.extend(pool.threads) }
  }

  threads.sort()

  crowded = Crowd { threads, cpus: cpus.filter(cpu => flow.is_source_side[first_cpu + cpu]) }
  (shares_of(needs, pools, flow.edge_flows), crowded)
}

// Hands out what each pool gets to its threads, filling one thread before starting on the next.
fn shares_of(needs: [Need], pools: [Pool], edge_flows: [u32]) -> List<Share> {
  var shares = List<Share>(), edge = 0
  for pool in pools {
    var member = 0, given = 0
    for cpu in pool.cpus {
      var left = Int(edge_flows[edge])
      edge += 1
      while left > 0 {
        thread = pool.threads[member]
        amount = min(left, needs[thread].demand - given)
        shares.push(Share { thread, cpu, amount })
        left -= amount
        given += amount
        if given == needs[thread].demand {
          member += 1
          given = 0
        }
      }
    }
  }

  shares
}

pub spec fn is_open_to_any(needs: [Need], threads: [Size], cpu: Int) -> Bool {
  any thread in threads { thread < needs.size and needs[thread].allowed.has(cpu) }
}

// The group lists each processor once, and only if one of its threads may use it.
pub spec fn lists_only_its_own(needs: [Need], group: Crowd) -> Bool {
  (every at in 1..group.cpus.size { group.cpus[at - 1] < group.cpus[at] })
    and every cpu in group.cpus { is_open_to_any(needs, group.threads, cpu) }
}

pub spec fn share_no_processor(groups: [Crowd]) -> Bool {
  every at, group in groups {
    every other_at, other in groups {
      if at != other_at {
        every cpu in group.cpus { not other.cpus.has(cpu) }
      }
    }
  }
}

pub spec fn is_worst_first(needs: [Need], groups: [Crowd]) -> Bool {
  every at in 1..groups.size { excess(needs, groups[at - 1]) >= excess(needs, groups[at]) }
}

// Splits the crowded threads into groups that have no processor in common, worst first.
pub fn overloads(needs: [Need], solution: Solution) -> List<Crowd> {
  claim every group in result { is_confined(needs, group) and excess(needs, group) > 0 }
  claim if solution.shortfall != 0 { not result.is_empty() }
  claim every group in result { lists_only_its_own(needs, group) }
  claim share_no_processor(result)
  claim is_worst_first(needs, result)
  claim result.sum(group => excess(needs, group)) == solution.shortfall

  var groups = separate(needs, solution.crowded.threads)
  groups.sort_by(group => group.capacity() - group.demand(needs))
  for group in groups {
    if not allocation.check_confined(needs, group) or group.demand(needs) <= group.capacity() {
      panic("a part of the cut isn't overloaded")
    }
  }

  if groups.sum(group => group.demand(needs) - group.capacity()) != solution.shortfall {
    panic("the groups don't account for the shortfall")
  }

  groups
}

fn separate(needs: [Need], threads: [Size]) -> List<Crowd> {
  claim every group in result { lists_only_its_own(needs, group) }
  claim share_no_processor(result)

  var groups = List<(List<Size>, BitSet)>()
  for thread in threads {
    invariant every group in groups {
      every cpu: Size {
        if group.1.has(cpu) { is_open_to_any(needs, group.0, cpu) }
      }
    }

    invariant every later in 0..groups.size {
      every earlier in 0..later {
        every cpu: Size {
          not (groups[earlier].1.has(cpu) and groups[later].1.has(cpu))
        }
      }
    }

    allowed = needs[thread].allowed
    if groups.find_where(((_, cpus)) => cpus.has_all(allowed)) is some(at)
        and not allowed.is_empty() {
      groups[at].0.push(thread)
      continue
    }

    var members: List<Size> = [thread], joined = copy allowed
    for (others, cpus) in groups {
      invariant every group in groups {
        group.1.has_any(allowed) or every cpu: Size { not (group.1.has(cpu) and joined.has(cpu)) }
      }

      if cpus.has_any(allowed) {
        members.extend(others)
        joined.add_all(cpus)
      }
    }

    groups.retain(((_, cpus)) => not cpus.has_any(allowed))
    groups.push((members, joined))
  }

  groups.map(((members, cpus)) => Crowd { threads: members.sorted(), cpus: cpus.list() })
}
