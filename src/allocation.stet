// What it means to allocate processor time, and the checks that every answer has to pass.
part proofs/allocation

import bitset { BitSet }

pub const whole = 1000  // Time is counted in thousandths of one processor.

// A thread runs on one processor at a time, so it can't use more than a whole one.
pub type Load = Int where 0 <= it <= whole

// What one thread asks for. A thread is known by its position in a list of these.
pub data Need { demand: Load, allowed: BitSet }

// Some of a processor's time, given to a thread.
pub data Share { thread: Size, cpu: Size, amount: Load }

// Some threads, in ascending order, and all the processors that are open to them.
pub data Crowd { threads: List<Size>, cpus: List<Size> }

pub spec fn received(shares: [Share], thread: Int) -> Int {
  shares.sum(share => if share.thread == thread { share.amount } else { 0 })
}

pub spec fn used(shares: [Share], cpu: Int) -> Int {
  shares.sum(share => if share.cpu == cpu { share.amount } else { 0 })
}

// Threads only run where they may, none gets more than it asks for, and no processor is over full.
pub spec fn is_allocation(needs: [Need], shares: [Share]) -> Bool {
  (every share in shares {
    share.thread < needs.size and needs[share.thread].allowed.has(share.cpu)
  })
    and (every thread in 0..needs.size { received(shares, thread) <= needs[thread].demand })
    and (every cpu: Size { used(shares, cpu) <= 1000 })
}

// The crowd names each of its threads once, and none of them may run outside its processors.
pub spec fn is_confined(needs: [Need], crowd: Crowd) -> Bool {
  (every later in 0..crowd.threads.size {
    every earlier in 0..later { crowd.threads[earlier] < crowd.threads[later] }
  })
    and (every thread in crowd.threads {
      thread < needs.size and every cpu: Size {
        if needs[thread].allowed.has(cpu) { crowd.cpus.has(cpu) }
      }
    })
}

pub spec fn demand_of(needs: [Need], thread: Int) -> Int {
  if 0 <= thread < needs.size { needs[thread].demand } else { 0 }
}

// How much more the crowd asks for than its processors have.
pub spec fn excess(needs: [Need], crowd: Crowd) -> Int {
  crowd.threads.sum(thread => demand_of(needs, thread)) - 1000 * crowd.cpus.size
}

// The demand that these shares don't meet.
pub spec fn unmet(needs: [Need], shares: [Share]) -> Int {
  needs.sum(need => need.demand) - shares.sum(share => share.amount)
}

// Why a crowd is evidence: however time is allocated, at least the crowd's excess goes unmet.
pub proof fn no_allocation_beats_a_crowd(needs: [Need], crowd: Crowd, shares: [Share]) {
  require is_confined(needs, crowd), is_allocation(needs, shares)
  claim unmet(needs, shares) >= excess(needs, crowd)

  excess_is_unmet_or_elsewhere(needs, crowd, shares)
}

// When nothing is unmet in total, no single thread goes short.
pub proof fn all_are_served(needs: [Need], shares: [Share], thread: Size) {
  require is_allocation(needs, shares), unmet(needs, shares) == 0, thread < needs.size
  claim received(shares, thread) == needs[thread].demand

  lack_adds_up(needs, shares, needs.size)
  some_lack_at_most_all(needs, shares, [thread], needs.size)
}

pub fn Crowd.demand(self, needs: [Need]) -> Int {
  claim result == @threads.sum(thread => demand_of(needs, thread))

  @threads.sum(thread => Int(needs[thread].demand))
}

pub fn Crowd.capacity(self) -> Int { whole * @cpus.size }

pub fn check_allocation(needs: [Need], shares: [Share]) -> Bool {
  claim if result { is_allocation(needs, shares) }

  var by_thread = List.filled(needs.size, 0), by_cpu = Map<Size, Int>()
  for at, share in shares {
    invariant every thread in 0..needs.size {
      by_thread[thread] == received(shares[..at], thread) <= needs[thread].demand
    }

    invariant every cpu: Size { (by_cpu.get(cpu) else 0) == used(shares[..at], cpu) <= whole }

    need = needs.get(share.thread) else return false
    if not need.allowed.has(share.cpu) { return false }
    thread_total = by_thread[share.thread] + share.amount
    cpu_total = (by_cpu.get(share.cpu) else 0) + share.amount
    if thread_total > need.demand or cpu_total > whole { return false }
    by_thread[share.thread] = thread_total
    by_cpu[share.cpu] = cpu_total
  }

  true
}

pub fn check_confined(needs: [Need], crowd: Crowd) -> Bool {
  claim if result { is_confined(needs, crowd) }

  open = BitSet.of(crowd.cpus)
  for at, thread in crowd.threads {
    if at > 0 and crowd.threads[at - 1] >= thread { return false }
    need = needs.get(thread) else return false
    if not open.has_all(need.allowed) { return false }
  }

  true
}
