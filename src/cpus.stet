// Sets of processors, written as Linux and taskset write them: "0-3,8,10-11".
import bitset { BitSet }

const max_cpus = 8192  // The most that Linux can be built for.

type Number = Int where 0 <= it < max_cpus

pub data Cpus { set: BitSet }

pub fn Cpus.empty() -> Cpus { Cpus { set: BitSet.new() } }

pub spec fn are_same(one: Cpus, other: Cpus) -> Bool {
  every cpu: Size { one.set.has(cpu) == other.set.has(cpu) }
}

pub fn Cpus.matches(self, other: Cpus) -> Bool {
  claim result == are_same(self, other)

  @set.has_all(other.set) and other.set.has_all(@set)
}

pub Cpus is Shown {
  fn text(self) -> Text { format(@set.list()) }
}

pub Cpus is FromText {
  misfit = "must be a list of processors, such as 0-3,8"

  fn read(text: Str) -> Cpus? { parse(text) }
}

// An empty text is the empty set, as in /sys/devices/system/cpu/isolated.
pub fn parse(text: Str) -> Cpus? {
  var set = BitSet.new()
  if text.is_empty() { return Cpus { set } }
  for part in text.split(',') {
    range = try parse_range(part)
    last = try Number.of(range.last)
    _ = set.add_range(range.first, last + 1)
  }

  Cpus { set }
}

// Reads "8" or "10-11".
pub fn parse_range(part: Str) -> Range? {
  claim if result is some(range) {
    range.first <= range.last and every number: Size {
      range_names(part, number) == (range.first <= number <= range.last)
    }
  }

  (from, to) = part.cut('-')
  first = try parse_size(from)
  last = try parse_size(to else from)
  if last < first { none } else { Range { first, last } }
}

fn parse_size(text: Str) -> Size? { Size.of(try text.parse_digits(10)) }

// Whether taskset would read this text as naming the processor.
pub spec fn names(text: [u8], cpu: Int) -> Bool {
  any part in text.parts(',') { range_names(part, cpu) }
}

pub spec fn range_names(part: [u8], cpu: Int) -> Bool {
  (from, to) = part.cut('-')
  from.parse_digits(10) is some(first)
    and (to else from).parse_digits(10) is some(last)
    and first <= cpu <= last
}

pub fn format(numbers: [Size]) -> Text {
  claim every cpu: Size { names(result, cpu) == numbers.has(cpu) }

  ranges = ranges_of(numbers)
  parts = ranges.map(range => range.text())
  proof join_splits_back(parts.map(part => part.bytes))
  parts.join(",")
}

pub data Range { first: Size, last: Size }

// Joins each run of consecutive numbers into a range.
fn ranges_of(numbers: [Size]) -> List<Range> {
  claim every cpu: Size {
    numbers.has(cpu) == any range in result { range.first <= cpu <= range.last }
  }

  var ranges = List<Range>()
  for number in numbers {
    invariant every range in ranges { range.first <= range.last }

    if ranges.last() is some(range) and range.last + 1 == number {
      ranges[ranges.size - 1].last = number
    } else {
      ranges.push(Range { first: number, last: number })
    }
  }

  ranges
}

pub fn Range.text(self) -> Text {
  claim not result.has(',')
  claim every cpu: Size { range_names(result, cpu) == (@first <= cpu <= @last) }

  if @first == @last { "{@first}" } else { "{@first}-{@last}" }
}

proof fn join_splits_back(parts: [[u8]]) {
  require every part in parts { not part.has(',') }
  claim if parts.size > 0 { parts.join(",").parts(',') == parts }

  if parts.size > 1 {
    rest = parts[..parts.size - 1]
    join_splits_back(rest)
  }
}
