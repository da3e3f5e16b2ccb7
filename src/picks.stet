// The windows that the engineer asks to have judged, listed by number as in "2,5-7".
import bitset { BitSet }
import ./ranges { Range }
import ./series { WindowNumber }

// Where a window is among those that are judged, from 0. With "2,5-7", window 5 has the place 1.
pub type Place = Size

// It's kept as ranges, since nothing limits its numbers until the recording has been read.
pub type Pick { ranges: List<Range> }
  claim @ranges.size > 0
  claim every range in @ranges { 1 <= range.first <= range.last }

pub Pick is Shown {
  fn text(self) -> Text { @ranges.map(range => range.text()).join(",") }
}

pub Pick is FromText {
  misfit = "must be a list of window numbers from 1 up, such as 2,5-7"

  fn read(text: Str) -> Pick? { parse(text) }
}

pub spec fn Pick.has(self, number: Int) -> Bool {
  any range in @ranges { range.first <= number <= range.last }
}

fn parse(text: Str) -> Pick? {
  claim if result is some(pick) {
    every number: Size { pick.has(number) == ranges.names(text, number) }
  }

  var listed = List<Range>()
  for part in text.split(',') {
    range = try ranges.parse(part)
    if range.first == 0 { return none }
    listed.push(range)
  }

  Pick { ranges: listed }
}

// The numbers of some of `count` windows, in order and each once.
pub spec fn are_numbers(picked: [WindowNumber], count: Size) -> Bool {
  picked.size > 0
    and (every number in picked { 1 <= Int(number) <= count })
    and every place in 1..picked.size { picked[place - 1] < picked[place] }
}

// The numbers of the picked windows among `count`, or none if it has a number beyond them.
pub fn Pick.numbers(self, count: Size) -> List<WindowNumber>? {
  claim (result is none) == any number: Size { number > count and @has(number) }
  claim if result is some(picked) {
    are_numbers(picked, count)
      and every number: WindowNumber { picked.has(number) == @has(Int(number)) }
  }

  var picked = BitSet.new()
  for done, range in @ranges {
    invariant every number: Size {
      picked.has(number)
        == any earlier in @ranges[..done] { earlier.first <= number <= earlier.last }
    }

    if range.last > count { return none }
    _ = picked.add_range(range.first, range.last + 1)
  }

  picked.list().map(number => WindowNumber(number))
}
