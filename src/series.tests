import server/scenarios { CommandResult }
import ./machine { Thread }
import ./model
import ./recordings { check_files, day, expect_check, quiet_day, thread, window }

fn window_with(names: [Text]) -> Window {
  first = cpus.Cpus { set: model.set_of(1) }
  threads = List.filled_by(names.size, at => Thread {
    id: at + 1,
    name: names[at],
    process_id: 1,
    process_name: "rig",
    ran: 1,
    waited: 0,
    allowed: first,
  })

  Window { online: first, threads }
}

const empty = `{"online":"0-1","isolated":"1","threads":[]}`

fn refusal(input: Str) -> Text {
  _ = decode(input) catch e { return "{e}" }
  "accepted"
}

test "whatever the threads are called, a series reads back" (first: List<Text>, later: List<Text>) {
  var measured = Series.of(window_with(first))
  for name in later { measured.add(window_with([name])) }
  expect decode(encode(measured)).windows == measured.windows
}

test "brackets and quotes in a name don't end a recording, whatever comes between two" {
  named = window_with([each(`}]}`, `{[`, `"}]}`, `\`, `\"}]}`, `\\`, empty)])
  gap = each("", "\n", " \t\r\n\n", "\n\u{feff}")
  recording = machine.encode(named).trim()
  expect decode(" {recording}{gap}{recording}{gap}{recording}\n").windows == [named, named, named]
}

test "a later window that's bad is named" {
  bad = each(
    "x",
    ",{empty}",
    `}`,
    "[]",
    empty.replace(`]}`, ""),
    empty.replace("threads", "thread"),
    empty.replace("0-1", "0-2"),
    empty.replace(`"1"`, `"0"`),
    empty.replace(`"isolated":"1",`, ""),
  )

  expect refusal(empty + bad + each("", empty, "nonsense")).starts_with("window 2: ")
  expect refusal(empty.repeat(11) + bad).starts_with("window 12: ")
}

test "a bad first window is refused as it would be alone" {
  expect refusal(each("", " \n")) != "accepted"
  bad = empty.replace("threads", "thread")
  expect refusal(bad + empty) == refusal(bad) and not refusal(bad).contains("window")
}

test "processors are compared as sets, however they're written" {
  expect decode(empty + empty.replace("0-1", "1,0")).windows.size == 2
}

test "a window with other online processors is refused" with scenarios {
  windows: List<Text> = [
    window("'online':'0-1'", [
      thread(811, "can-rx", 400, 500, "0"),
      thread(920, "logger", 600, 100, "0"),
    ]),
    window("'online':'0-2'", [thread(811, "can-rx", 100, 0, "0")]),
    window("'online':'0-1'", [
      thread(811, "can-rx", 400, 500, "0"),
      thread(920, "logger", 600, 100, "0"),
    ]),
  ]

  stderr = "too-many: -: window 2: its online processors differ from the first window's\n"
  expect_check(windows, "", CommandResult { exit_code: 2, stderr })
}

test "a window that's cut off is refused" with scenarios {
  windows: List<Text> = [
    window("'online':'0-1'", [
      thread(811, "can-rx", 600, 0, "0"),
      thread(920, "logger", 100, 0, "0"),
    ]),
    window("'online':'0-1'", [
      thread(811, "can-rx", 600, 0, "0"),
      thread(920, "logger", 100, 0, "0"),
    ]),
    window("'online':'0-1'", [
      thread(811, "can-rx", 600, 0, "0"),
      thread(920, "logger", 100, 0, "0"),
    ]).cut_text(`","ran":100`).0,
  ]

  stderr = "too-many: -: window 3: must be JSON, but ends too soon\n"
  expect_check(windows, "", CommandResult { exit_code: 2, stderr })
}

test "an overload in the first of two files is reported" with scenarios {
  files = [("mon.json", day((400, 200), (600, 300))), ("tue.json", quiet_day())]
  stdout = """
    2 windows on processors 0-1: 1 overloaded, 0 in doubt, 1 fitting.

    Window 1:
    Overloaded: 2 threads confined to processor 0. Demand 1500, capacity 1000, short by 500.
      THREAD  NAME    PROCESS       RAN  WAITED  DEMAND  ALLOWED
         920  logger  logger (920)  600     300     900  0
         811  can-rx  can-rx (811)  400     200     600  0

    Suggested permissions. Solved again in every window with all of these, all the demand fits.
      THREAD  NAME    ADD PROCESSOR  SHORT WITHOUT IT  IN WINDOW
         920  logger              1               500          1

    To add them, run these, and then measure again:
      taskset -pc 0-1 920

    """
  expect check_files("--from mon.json --from tue.json --fixed can-rx", files)
    == CommandResult { exit_code: 1, stdout }
}

test "windows are numbered and picked through files and standard input" with scenarios {
  files = [
    ("wed.json", day((400, 200), (600, 300)) + quiet_day()),
    ("mon.json", day((500, 100), (500, 100)) + quiet_day()),
  ]

  stdout = """
    3 of 5 windows (2-4) on processors 0-1: 1 overloaded, 0 in doubt, 2 fitting.

    Window 4:
    Overloaded: 2 threads confined to processor 0. Demand 1200, capacity 1000, short by 200.
      THREAD  NAME    PROCESS       RAN  WAITED  DEMAND  ALLOWED
         811  can-rx  can-rx (811)  500     100     600  0
         920  logger  logger (920)  500     100     600  0

    Suggested permissions. Solved again in every picked window with all of these, all the demand fits.
      THREAD  NAME    ADD PROCESSOR  SHORT WITHOUT IT  IN WINDOW
         920  logger              1               200          4

    To add them, run these, and then measure again:
      taskset -pc 0-1 920

    """
  options = "--from wed.json --from - --from mon.json --pick 2-4 --fixed can-rx"
  expect check_files(options, files, input: quiet_day()) == CommandResult { exit_code: 1, stdout }
}

test "a later file with other online processors is refused" with scenarios {
  files = [("mon.json", quiet_day().repeat(2)), ("tue.json", quiet_day(online: "0-2"))]
  stderr = "too-many: tue.json: window 3: its online processors differ from the first window's\n"
  expect check_files("--from mon.json --from tue.json", files)
    == CommandResult { exit_code: 2, stderr }
}

test "each file has to hold whole recordings, even if they'd be whole once joined" with scenarios {
  cut = each(0, 20)
  files = [("mon.json", quiet_day()[..cut] + "\n"), ("tue.json", copy quiet_day()[cut..])]
  result = check_files("--from mon.json --from tue.json", files)
  expect result.exit_code == 2 and result.stdout == ""
  expect result.stderr.starts_with("too-many: mon.json: ")
}

test "standard input can't be given twice" with scenarios {
  options = "--from - {each("", "--from mon.json ")}--from -"
  result = check_files(options, [("mon.json", quiet_day())], input: quiet_day())
  expect result.exit_code == 2 and result.stdout == "" and result.stderr.contains("--from")
}
