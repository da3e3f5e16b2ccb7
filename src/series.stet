// Windows that were measured one after another on the same processors.
import ./cpus
import ./machine { Window }

// What the user calls a window. The first in the whole series is 1, whichever are picked. It's a
// type of its own so that it can't be mixed up with a `picks.Place`.
pub type WindowNumber = distinct Int

pub type Series { pub readonly windows: List<Window> }
  claim @windows.size > 0
  claim every window in @windows { has_same_processors(window, @windows[0]) }
  claim every window in @windows { machine.keeps_to_cpusets(window) }

pub data BadWindow { number: WindowNumber, reason: Text }

pub BadWindow is Shown {
  fn text(self) -> Text { "window {@number}: {@reason}" }
}

pub spec fn has_same_processors(window: Window, other: Window) -> Bool {
  cpus.are_same(window.online, other.online) and cpus.are_same(window.isolated, other.isolated)
}

pub fn Series.of(take first: Window) -> Series {
  proved require machine.keeps_to_cpusets(first)
  claim result.windows == [first]

  Series { windows: [first] }
}

pub fn Series.add(edit self, take window: Window) {
  proved require machine.keeps_to_cpusets(window)
  claim succeeds == has_same_processors(window, old @windows[0])
  claim @windows == if succeeds { old @windows + [window] } else { old @windows }

  number = WindowNumber(@windows.size + 1)
  if not window.online.matches(@windows[0].online) {
    fail BadWindow { number, reason: "its online processors differ from the first window's" }
  }

  if not window.isolated.matches(@windows[0].isolated) {
    fail BadWindow { number, reason: "its isolated processors differ from the first window's" }
  }

  @windows.push(window)
}

pub fn Series.is_single(self) -> Bool { @windows.size == 1 }

pub fn Series.window(self, number: WindowNumber) -> read Window { @windows[Int(number) - 1] }

pub fn Series.last(self) -> read Window { @windows[@windows.size - 1] }

pub fn encode(measured: Series) -> Text {
  measured.windows.map(window => machine.encode(window)).join("")
}

// Reads one or more recordings, with or without white space between them.
pub fn decode(recordings: [u8]) -> Series {
  // Cutting would add a third to the time that a single recording takes.
  if (some(machine.decode(recordings)) catch _ { none }) is some(only) { return Series.of(only) }
  (first, rest) = cut_first(recordings)
  var measured = Series.of(machine.decode(first))
  if not rest.is_empty() { measured.add_recorded(rest) }
  measured
}

// Reads one or more further recordings, as the next windows.
pub fn Series.add_recorded(edit self, recordings: [u8]) {
  var rest = recordings
  loop {
    (next, after) = cut_first(rest)
    number = WindowNumber(@windows.size + 1)
    @add(machine.decode(next) catch e { fail BadWindow { number, reason: "{e}" } })
    if after.is_empty() { return }
    rest = after
  }
}

const white_space = ascii_set(" \t\r\n")

// Cuts where the first bracket closes, after any white space there. It's for the JSON reader to
// find any fault, so if the bracket never closes, the first part is everything.
fn cut_first(input: [u8]) -> ([u8], [u8]) {
  claim result.0 + result.1 == input

  var depth = 0, is_quoted = false, is_escaped = false
  for at, byte in input {
    if is_quoted {
      is_quoted = is_escaped or byte != '"'
      is_escaped = not is_escaped and byte == '\\'
    } else if byte == '"' {
      is_quoted = true
    } else if byte is '{' | '[' {
      depth += 1
    } else if byte is '}' | ']' {
      depth -= 1
      if depth == 0 {
        end = input.skip(at + 1, white_space)
        return (input[..end], input[end..])
      }
    }
  }

  (input, input[input.size..])
}
