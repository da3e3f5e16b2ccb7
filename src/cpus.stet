// Sets of processors, written as Linux and taskset write them: "0-3,8,10-11".
import bitset { BitSet }

const max_cpus = 8192  // The most that Linux can be built for.

type Number = Int where 0 <= it < max_cpus

pub data Cpus { set: BitSet }

pub fn Cpus.empty() -> Cpus { Cpus { set: BitSet.new() } }

pub Cpus is Shown {
  fn text(self) -> Text { format(@set.list()) }
}

pub Cpus is FromText {
  misfit = "must be a list of processors, such as 0-3,8"

  fn read(text: Str) -> Cpus? { parse(text) }
}

// An empty text is the empty set, as in /sys/devices/system/cpu/isolated.
pub fn parse(text: Str) -> Cpus? {
  var set = BitSet.new()
  if text.is_empty() { return Cpus { set } }
  for range in text.split(',') {
    (from, to) = range.cut('-')
    first = try parse_number(from)
    last = try parse_number(to else from)
    if last < first { return none }
    _ = set.add_range(first, last + 1)
  }

  Cpus { set }
}

fn parse_number(text: Str) -> Number? { Number.of(try text.parse_digits(10)) }

// Joins each run of consecutive numbers into a range.
pub fn format(numbers: [Size]) -> Text {
  var ranges = List<Text>(), start: Size = 0
  for at, last in numbers {
    if numbers.get(at + 1) is some(next) and next == last + 1 { continue }
    ranges.push(if start == at { "{last}" } else { "{numbers[start]}-{last}" })
    start = at + 1
  }

  ranges.join(",")
}
