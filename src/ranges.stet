// Lists of whole numbers, written as in "0-3,8,10-11". Both processors and windows are listed so.

pub data Range { first: Size, last: Size }

// Reads "8" or "10-11".
pub fn parse(part: Str) -> Range? {
  claim if result is some(range) {
    range.first <= range.last and every number: Size {
      range_names(part, number) == (range.first <= number <= range.last)
    }
  }

  (from, to) = part.cut('-')
  first = try parse_size(from)
  last = try parse_size(to else from)
  if last < first { none } else { Range { first, last } }
}

fn parse_size(text: Str) -> Size? { Size.of(try text.parse_digits(10)) }

// Whether the list has this number. For processors, that's how taskset reads it.
pub spec fn names(text: [u8], number: Int) -> Bool {
  any part in text.parts(',') { range_names(part, number) }
}

pub spec fn range_names(part: [u8], number: Int) -> Bool {
  (from, to) = part.cut('-')
  from.parse_digits(10) is some(first)
    and (to else from).parse_digits(10) is some(last)
    and first <= number <= last
}

pub fn format(numbers: [Size]) -> Text {
  claim every number: Size { names(result, number) == numbers.has(number) }

  parts = ranges_of(numbers).map(range => range.text())
  proof join_splits_back(parts.map(part => part.bytes))
  parts.join(",")
}

// Joins each run of consecutive numbers into a range.
fn ranges_of(numbers: [Size]) -> List<Range> {
  claim every number: Size {
    numbers.has(number) == any range in result { range.first <= number <= range.last }
  }

  var ranges = List<Range>()
  for number in numbers {
    invariant every range in ranges { range.first <= range.last }

    if ranges.last() is some(range) and range.last + 1 == number {
      ranges[ranges.size - 1].last = number
    } else {
      ranges.push(Range { first: number, last: number })
    }
  }

  ranges
}

pub fn Range.text(self) -> Text {
  claim not result.has(',')
  claim every number: Size { range_names(result, number) == (@first <= number <= @last) }

  if @first == @last { "{@first}" } else { "{@first}-{@last}" }
}

proof fn join_splits_back(parts: [[u8]]) {
  require every part in parts { not part.has(',') }
  claim if parts.size > 0 { parts.join(",").parts(',') == parts }

  if parts.size > 1 {
    rest = parts[..parts.size - 1]
    join_splits_back(rest)
  }
}
