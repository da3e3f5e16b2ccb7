// The windows that the engineer asks to have judged, listed by number as in "2,5-7".
import bitset { BitSet }
import ./ranges { Range }

// It's kept as ranges, since nothing limits its numbers until the recording has been read.
pub type Pick { ranges: List<Range> }
  claim @ranges.size > 0
  claim every range in @ranges { 1 <= range.first <= range.last }

pub Pick is Shown {
  fn text(self) -> Text { @ranges.map(range => range.text()).join(",") }
}

pub Pick is FromText {
  misfit = "must be a list of window numbers from 1 up, such as 2,5-7"

  fn read(text: Str) -> Pick? { parse(text) }
}

pub spec fn Pick.has(self, number: Int) -> Bool {
  any range in @ranges { range.first <= number <= range.last }
}

fn parse(text: Str) -> Pick? {
  claim if result is some(pick) {
    every number: Size { pick.has(number) == ranges.names(text, number) }
  }

  var listed = List<Range>()
  for part in text.split(',') {
    range = try ranges.parse(part)
    if range.first == 0 { return none }
    listed.push(range)
  }

  Pick { ranges: listed }
}

// Some of the positions of `count` windows, in order and each once.
pub spec fn are_positions(picked: [Size], count: Size) -> Bool {
  picked.size > 0
    and (every at in picked { at < count })
    and every at in 1..picked.size { picked[at - 1] < picked[at] }
}

// The positions of the picked windows among `count`, or none if it has a number beyond them.
pub fn Pick.positions(self, count: Size) -> List<Size>? {
  claim (result is none) == any number: Size { number > count and @has(number) }
  claim if result is some(picked) {
    are_positions(picked, count) and every at: Size { picked.has(at) == @has(at + 1) }
  }

  var picked = BitSet.new()
  for done, range in @ranges {
    invariant every at: Size {
      picked.has(at) == any earlier in @ranges[..done] { earlier.first <= at + 1 <= earlier.last }
    }

    if range.last > count { return none }
    _ = picked.add_range(range.first - 1, range.last)
  }

  prove picked.has(@ranges[0].first - 1)
  picked.list()
}
