// A slow, obvious model for small machines, which calls none of the program's code.
import bitset { BitSet }
import ./allocation { Need }

pub const cpu_count = 5

// A set of processors, with a bit for each.
pub type Mask = Int where 0 <= it < 32

// Demands that often fill a processor exactly, or miss by one.
pub table Busyness | demand: allocation.Load {
  idle             | 0
  tiny             | 1
  light            | 250
  half             | 500
  heavy            | 750
  nearly           | 999
  flat_out         | 1000
}

pub data Sketch { busyness: Busyness, mask: Mask }

pub fn set_of(mask: Int) -> BitSet { BitSet.of_words([u64(mask)]) }

pub fn need(demand: allocation.Load, allowed: [Size]) -> Need {
  Need { demand, allowed: BitSet.of(allowed) }
}

pub fn needs_of(sketches: [Sketch]) -> List<Need> {
  sketches.map(sketch => Need { demand: sketch.busyness.demand, allowed: set_of(sketch.mask) })
}

// Tries every set of processors, and finds the one that its captive threads overfill the most.
pub fn shortfall(needs: [Need]) -> Int {
  var worst = 0
  for mask in 0..1 << cpu_count {
    cpus = set_of(mask)
    captive = needs.sum(each => if cpus.has_all(each.allowed) { Int(each.demand) } else { 0 })
    worst = max(worst, captive - 1000 * cpus.count())
  }

  worst
}
