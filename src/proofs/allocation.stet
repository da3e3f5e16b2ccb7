part of allocation

spec fn is_ascending(threads: [Size]) -> Bool {
  every later in 0..threads.size {
    every earlier in 0..later { threads[earlier] < threads[later] }
  }
}

pub spec fn is_among(needs: [Need], crowd: Crowd) -> Bool {
  is_ascending(crowd.threads) and every thread in crowd.threads { thread < needs.size }
}

// The time that these threads get on other processors than these.
pub spec fn got_elsewhere(threads: [Size], cpus: [Size], shares: [Share]) -> Int {
  shares.sum(share => if threads.has(share.thread) and not cpus.has(share.cpu) {
    share.amount
  } else {
    0
  })
}

// A crowd that isn't confined only escapes its excess by the time that it gets elsewhere.
pub proof fn excess_is_unmet_or_elsewhere(needs: [Need], crowd: Crowd, shares: [Share]) {
  require is_among(needs, crowd), is_allocation(needs, shares)
  claim excess(needs, crowd)
    <= unmet(needs, shares) + got_elsewhere(crowd.threads, crowd.cpus, shares)

  crowd_receives_at_most_its_capacity(needs, crowd, shares)
  crowd_lacks_at_most_all_that_is_unmet(needs, crowd, shares)
}

// A share counts toward just one of the threads, if any.
proof fn counted_once(threads: [Size], share: Share) {
  require is_ascending(threads)
  claim threads.sum(thread => if share.thread == thread { share.amount } else { 0 })
    == if threads.has(share.thread) { share.amount } else { 0 }

  if threads.size > 0 { counted_once(threads[..threads.size - 1], share) }
}

proof fn received_within_used(threads: [Size], cpus: [Size], shares: [Share]) {
  require is_ascending(threads)
  claim threads.sum(thread => received(shares, thread))
    <= cpus.sum(cpu => used(shares, cpu)) + got_elsewhere(threads, cpus, shares)

  if shares.size > 0 {
    rest = shares[..shares.size - 1]
    last = shares[shares.size - 1]
    received_within_used(threads, cpus, rest)
    counted_once(threads, last)
    prove threads.sum(thread => received(shares, thread))
      == threads.sum(thread => received(rest, thread))
        + threads.sum(thread => if last.thread == thread { last.amount } else { 0 })
  }
}

proof fn crowd_receives_at_most_its_capacity(needs: [Need], crowd: Crowd, shares: [Share]) {
  require is_among(needs, crowd), is_allocation(needs, shares)
  claim crowd.threads.sum(thread => received(shares, thread))
    <= 1000 * crowd.cpus.size + got_elsewhere(crowd.threads, crowd.cpus, shares)

  received_within_used(crowd.threads, crowd.cpus, shares)
}

spec fn lack(needs: [Need], shares: [Share], thread: Int) -> Int {
  demand_of(needs, thread) - received(shares, thread)
}

// What the first `count` threads lack between them.
spec fn lack_below(needs: [Need], shares: [Share], count: Int) -> Int {
  if count <= 0 {
    0
  } else {
    lack_below(needs, shares, count - 1) + lack(needs, shares, count - 1)
  }
}

spec fn received_below(shares: [Share], count: Int) -> Int {
  shares.sum(share => if share.thread < count { share.amount } else { 0 })
}

proof fn lack_adds_up(needs: [Need], shares: [Share], count: Int) {
  require 0 <= count <= needs.size
  claim lack_below(needs, shares, count)
    == needs[..count].sum(need => need.demand) - received_below(shares, count)

  if count > 0 { lack_adds_up(needs, shares, count - 1) }
}

proof fn some_lack_at_most_all(needs: [Need], shares: [Share], threads: [Size], count: Int) {
  require is_ascending(threads), 0 <= count, every thread in threads { thread < count }
  require every thread in 0..count { lack(needs, shares, thread) >= 0 }
  claim threads.sum(thread => lack(needs, shares, thread)) <= lack_below(needs, shares, count)
  decreases count

  if count > 0 {
    if threads.size > 0 and threads[threads.size - 1] == count - 1 {
      some_lack_at_most_all(needs, shares, threads[..threads.size - 1], count - 1)
    } else {
      some_lack_at_most_all(needs, shares, threads, count - 1)
    }
  }
}

proof fn crowd_lacks_at_most_all_that_is_unmet(needs: [Need], crowd: Crowd, shares: [Share]) {
  require is_among(needs, crowd), is_allocation(needs, shares)
  claim crowd.threads.sum(thread => demand_of(needs, thread))
      - crowd.threads.sum(thread => received(shares, thread))
    <= unmet(needs, shares)

  lack_adds_up(needs, shares, needs.size)
  some_lack_at_most_all(needs, shares, crowd.threads, needs.size)
  prove received_below(shares, needs.size) == shares.sum(share => share.amount)
}
