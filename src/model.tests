// A slow, obvious model for small machines, which calls none of the program's code.
import bitset { BitSet }
import ./allocation { Crowd, Need }

pub const cpu_count = 5

// A set of processors, with a bit for each.
pub type Mask = Int where 0 <= it < 32

// Demands that often fill a processor exactly, or miss by one.
pub table Busyness | demand: allocation.Load {
  idle             | 0
  tiny             | 1
  light            | 250
  half             | 500
  heavy            | 750
  nearly           | 999
  flat_out         | 1000
}

pub data Sketch { busyness: Busyness, mask: Mask }

pub fn set_of(mask: Int) -> BitSet { BitSet.of_words([u64(mask)]) }

pub fn need(demand: allocation.Load, allowed: [Size]) -> Need {
  Need { demand, allowed: BitSet.of(allowed) }
}

pub fn needs_of(sketches: [Sketch]) -> List<Need> {
  sketches.map(sketch => Need { demand: sketch.busyness.demand, allowed: set_of(sketch.mask) })
}

// Tries every set of processors, and finds the one that its captive threads overfill the most.
pub fn shortfall(needs: [Need]) -> Int {
  var worst = 0
  for mask in 0..1 << cpu_count {
    cpus = set_of(mask)
    captive = needs.sum(each => if cpus.has_all(each.allowed) { Int(each.demand) } else { 0 })
    worst = max(worst, captive - 1000 * cpus.count())
  }

  worst
}

fn captives(needs: [Need], cpus: BitSet) -> List<Size> {
  var threads = List<Size>()
  for thread, each in needs {
    if each.demand > 0 and cpus.has_all(each.allowed) { threads.push(thread) }
  }

  threads
}

fn excess(needs: [Need], threads: [Size], cpus: Int) -> Int {
  threads.sum(thread => Int(needs[thread].demand)) - 1000 * cpus
}

// The smallest of the sets of processors that are overfilled the most, and its captive threads.
pub fn worst_crowd(needs: [Need]) -> Crowd {
  worst = shortfall(needs)
  for mask in 0..1 << cpu_count {
    cpus = set_of(mask)
    threads = captives(needs, cpus)
    if excess(needs, threads, cpus.count()) == worst { return Crowd { threads, cpus: cpus.list() } }
  }

  panic("no set has the shortfall")
}

// The parts of that crowd that no thread links, in the order of their first threads.
pub fn groups(needs: [Need]) -> List<Crowd> {
  var left = worst_crowd(needs).threads, found = List<Crowd>()
  while left.first() is some(first) {
    var cpus = copy needs[first].allowed
    for _ in 0..cpu_count {
      for thread in left {
        if cpus.has_any(needs[thread].allowed) { cpus.add_all(needs[thread].allowed) }
      }
    }

    threads = left.filter(thread => thread == first or cpus.has_any(needs[thread].allowed))
    left.retain(thread => not threads.has(thread))
    found.push(Crowd { threads, cpus: cpus.list() })
  }

  found
}
