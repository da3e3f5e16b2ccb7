import ./machine { Thread }
import ./model

fn window_with(names: [Text]) -> Window {
  first = cpus.Cpus { set: model.set_of(1) }
  threads = List.filled_by(names.size, at => Thread {
    id: at + 1,
    name: names[at],
    process_id: 1,
    process_name: "rig",
    ran: 1,
    waited: 0,
    allowed: first,
  })

  Window { online: first, threads }
}

const empty = `{"online":"0-1","isolated":"1","threads":[]}`

fn refusal(recordings: Str) -> Text {
  _ = decode(recordings) catch e { return "{e}" }
  "accepted"
}

test "whatever the threads are called, a series reads back" (first: List<Text>, later: List<Text>) {
  var measured = Series.of(window_with(first))
  for name in later { measured.add(window_with([name])) }
  expect decode(encode(measured)).windows == measured.windows
}

test "brackets and quotes in a name don't end a recording, whatever comes between two" {
  window = window_with([each(`}]}`, `{[`, `"}]}`, `\`, `\"}]}`, `\\`, empty)])
  gap = each("", "\n", " \t\r\n\n", "\n\u{feff}")
  recording = machine.encode(window).trim()
  expect decode(" {recording}{gap}{recording}{gap}{recording}\n").windows
    == [window, window, window]
}

test "a later window that's bad is named" {
  bad = each(
    "x",
    ",{empty}",
    `}`,
    "[]",
    empty.replace(`]}`, ""),
    empty.replace("threads", "thread"),
    empty.replace("0-1", "0-2"),
    empty.replace(`"1"`, `"0"`),
    empty.replace(`"isolated":"1",`, ""),
  )

  expect refusal(empty + bad + each("", empty, "nonsense")).starts_with("window 2: ")
  expect refusal(empty.repeat(11) + bad).starts_with("window 12: ")
}

test "a bad first window is refused as it would be alone" {
  expect refusal(each("", " \n")) != "accepted"
  bad = empty.replace("threads", "thread")
  expect refusal(bad + empty) == refusal(bad) and not refusal(bad).contains("window")
}

test "processors are compared as sets, however they're written" {
  expect decode(empty + empty.replace("0-1", "1,0")).windows.size == 2
}
