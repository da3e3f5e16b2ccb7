// Sets of processors, written as Linux and taskset write them: "0-3,8,10-11".
import bitset { BitSet }
import ./ranges

const max_cpus = 8192  // The most that Linux can be built for.

type Number = Int where 0 <= it < max_cpus

pub data Cpus { set: BitSet }

pub fn Cpus.empty() -> Cpus { Cpus { set: BitSet.new() } }

pub spec fn are_same(one: Cpus, other: Cpus) -> Bool {
  every cpu: Size { one.set.has(cpu) == other.set.has(cpu) }
}

pub fn Cpus.matches(self, other: Cpus) -> Bool {
  claim result == are_same(self, other)

  @set.has_all(other.set) and other.set.has_all(@set)
}

pub Cpus is Shown {
  fn text(self) -> Text { ranges.format(@set.list()) }
}

pub Cpus is FromText {
  misfit = "must be a list of processors, such as 0-3,8"

  fn read(text: Str) -> Cpus? { parse(text) }
}

// An empty text is the empty set, as in /sys/devices/system/cpu/isolated.
pub fn parse(text: Str) -> Cpus? {
  var set = BitSet.new()
  if text.is_empty() { return Cpus { set } }
  for part in text.split(',') {
    range = try ranges.parse(part)
    last = try Number.of(range.last)
    _ = set.add_range(range.first, last + 1)
  }

  Cpus { set }
}
