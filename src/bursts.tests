// These tests run the real main on series of windows, and compare all that it prints.
import server/scenarios { CommandResult }
import ./recordings { check_files, day, expect_check, quiet_day, thread, window }

test "a group that comes back is shown once, from the earliest window where it's worst"
    with scenarios {
  windows: List<Text> = [
    window("'online':'0-1'", [
      thread(811, "can-rx", 500, 200, "0"),
      thread(920, "logger", 400, 100, "0"),
    ]),
    window("'online':'0-1'", [
      thread(811, "can-rx", 550, 100, "0"),
      thread(920, "logger", 300, 100, "0"),
    ]),
    window("'online':'0-1'", [
      thread(811, "can-rx", 400, 500, "0"),
      thread(920, "logger", 600, 100, "0"),
    ]),
    window("'online':'0-1'", [
      thread(811, "can-rx", 600, 0, "0"),
      thread(920, "logger", 0, 0, "0"),
    ]),
    window("'online':'0-1'", [
      thread(811, "can-rx", 450, 350, "0"),
      thread(920, "logger", 550, 250, "0"),
    ]),
  ]

  stdout = """
    5 windows on processors 0-1: 4 overloaded, 0 in doubt, 1 fitting.

    Window 3 (also 1-2,5):
    Overloaded: 2 threads confined to processor 0. Demand 1600, capacity 1000, short by 600.
      THREAD  NAME    PROCESS       RAN  WAITED  DEMAND  ALLOWED
         811  can-rx  can-rx (811)  400     500     900  0
         920  logger  logger (920)  600     100     700  0

    Suggested permissions. Solved again in every window with all of these, all the demand fits.
      THREAD  NAME    ADD PROCESSOR  SHORT WITHOUT IT  IN WINDOW
         920  logger              1               600          3

    To add them, run these, and then measure again:
      taskset -pc 0-1 920

    """
  expect_check(windows, "--fixed can-rx", CommandResult { exit_code: 1, stdout })
}

test "a thread gets one command, with the processors that different windows need" with scenarios {
  windows: List<Text> = [
    window("'online':'0-2'", [
      thread(811, "can-rx", 500, 300, "0"),
      thread(920, "logger", 400, 200, "0"),
      thread(930, "gps", 0, 0, "0", cpuset: "0-1"),
      thread(1100, "camera", 0, 0, "1"),
      thread(1200, "pto-control", 1000, 0, "2"),
    ]),
    window("'online':'0-2'", [
      thread(811, "can-rx", 500, 400, "0"),
      thread(920, "logger", 450, 350, "0"),
      thread(930, "gps", 0, 0, "0", cpuset: "0-1"),
      thread(1100, "camera", 1000, 0, "1"),
      thread(1200, "pto-control", 0, 0, "2"),
    ]),
    window("'online':'0-2'", [
      thread(811, "can-rx", 500, 100, "0"),
      thread(920, "logger", 250, 50, "0"),
      thread(930, "gps", 200, 100, "0", cpuset: "0-1"),
      thread(1100, "camera", 100, 0, "1"),
      thread(1200, "pto-control", 100, 0, "2"),
    ]),
  ]

  stdout = """
    3 windows on processors 0-2: 3 overloaded, 0 in doubt, 0 fitting.

    Window 2 (also 1,3):
    Overloaded: 2 threads confined to processor 0. Demand 1700, capacity 1000, short by 700.
      THREAD  NAME    PROCESS       RAN  WAITED  DEMAND  ALLOWED
         811  can-rx  can-rx (811)  500     400     900  0
         920  logger  logger (920)  450     350     800  0

    Suggested permissions. Solved again in every window with all of these, all the demand fits.
      THREAD  NAME    ADD PROCESSOR  SHORT WITHOUT IT  IN WINDOW
         920  logger              1               400          1
         920  logger              2               700          2

    To add them, run these, and then measure again:
      taskset -pc 0-2 920

    """
  expect_check(windows, "--fixed can-rx --fixed camera --fixed pto-control", CommandResult {
    exit_code: 1,
    stdout,
  })
}

test "a series fits if each window does, though their peaks together wouldn't" with scenarios {
  windows: List<Text> = [
    window("'online':'0-3','isolated':'3','ended':2", [
      thread(811, "can-rx", 900, 0, "0"),
      thread(920, "logger", 100, 0, "0"),
    ]),
    window("'online':'0-3','isolated':'3','used':[1000,300,0,0]", [
      thread(811, "can-rx", 100, 0, "0"),
      thread(920, "logger", 900, 0, "0"),
    ]),
  ]

  stdout = """
    2 windows on processors 0-3: 0 overloaded, 0 in doubt, 2 fitting.

    Fits: every thread's demand can be met on the processors it may use.

    Isolated, and so never suggested: processor 3.
    Linux doesn't move threads to, from or among isolated processors. Demand that fits on them
    is only met if each thread is pinned to one that has room for it.

    """
  expect_check(windows, "", CommandResult { exit_code: 0, stdout })
}

test "the earliest window in doubt is shown, and the others are listed" with scenarios {
  windows: List<Text> = [
    window("'online':'0-3','isolated':'2-3','used':[0,600,100,0]", [
      thread(811, "can-rx", 600, 0, "1"),
      thread(920, "logger", 100, 0, "2-3"),
    ]),
    window("'online':'0-3','isolated':'2-3','used':[0,1000,100,0]", [
      thread(811, "can-rx", 400, 240, "1"),
      thread(920, "logger", 100, 150, "2-3"),
    ]),
    window("'online':'0-3','isolated':'2-3'", [
      thread(811, "can-rx", 600, 0, "1"),
      thread(920, "logger", 100, 99, "2-3"),
    ]),
    window("'online':'0-3','isolated':'2-3'", [
      thread(811, "can-rx", 600, 0, "1"),
      thread(920, "logger", 500, 500, "2-3"),
    ]),
  ]

  stdout = """
    4 windows on processors 0-3: 0 overloaded, 2 in doubt, 2 fitting.

    Window 2 (also 4):
    No verdict: uncounted work may be crowding processor 1.
    No verdict: thread 920 waited 150, and Linux won't spread it over processors 2-3.

    Isolated, and so never suggested: processors 2-3.
    Linux doesn't move threads to, from or among isolated processors. Demand that fits on them
    is only met if each thread is pinned to one that has room for it.

    """
  expect_check(windows, "", CommandResult { exit_code: 2, stdout })
}

test "a thread that's gone or has changed isn't widened, and an overload hides doubt"
    with scenarios {
  windows: List<Text> = [
    window("'online':'0-2'", [
      thread(811, "can-rx", 500, 150, "0"),
      thread(920, "logger", 400, 50, "0"),
      thread(940, "gzip", 500, 400, "1"),
      thread(1100, "camera", 500, 300, "1"),
    ]),
    window("'online':'0-2'", [
      thread(811, "can-rx", 500, 400, "0"),
      thread(920, "logger", 400, 100, "0"),
      thread(940, "gzip", 600, 100, "1"),
      thread(1100, "camera", 400, 0, "1"),
    ]),
    window("'online':'0-2','used':[1000,300,0]", [
      thread(811, "can-rx", 600, 0, "0"),
      thread(920, "logger", 0, 0, "0"),
      thread(1100, "camera", 300, 0, "1-2"),
    ]),
  ]

  stdout = """
    3 windows on processors 0-2: 2 overloaded, 1 in doubt, 0 fitting.

    Window 1 (also 2):
    Overloaded: 2 threads confined to processor 1. Demand 1700, capacity 1000, short by 700.
      THREAD  NAME    PROCESS        RAN  WAITED  DEMAND  ALLOWED
         940  gzip    gzip (940)     500     400     900  1
        1100  camera  camera (1100)  500     300     800  1

    Window 2 (also 1):
    Overloaded: 2 threads confined to processor 0. Demand 1400, capacity 1000, short by 400.
      THREAD  NAME    PROCESS       RAN  WAITED  DEMAND  ALLOWED
         811  can-rx  can-rx (811)  500     400     900  0
         920  logger  logger (920)  400     100     500  0

    Suggested permissions. Solved again in every window with all of these, it is still short by 700.
      THREAD  NAME    ADD PROCESSOR  SHORT WITHOUT IT  IN WINDOW
         920  logger              2               500          2

    To add them, run these, and then measure again:
      taskset -pc 0,2 920

    Window 1 (also 2):
    No added permission can meet the remaining 700: 2 threads can't go beyond processor 1.
      Thread gzip (940) is gone by the last window.
      Thread camera (1100) is not the same in every window.

    """
  expect_check(windows, "--fixed 811", CommandResult { exit_code: 1, stdout })
}

test "a mark in one window holds in all, and a suggestion has the thread's last name"
    with scenarios {
  windows: List<Text> = [
    window("'online':'0-1'", [thread(811, "can-init", 100, 0, "0", process: (810, "sensord"))]),
    window("'online':'0-1'", [
      thread(811, "can-rx", 600, 400, "0", process: (810, "sensord")),
      thread(921, "worker", 400, 100, "0", process: (920, "logger")),
    ]),
    window("'online':'0-1'", [
      thread(811, "can-rx", 600, 0, "0", process: (810, "sensord")),
      thread(921, "compress", 0, 0, "0", process: (920, "logger")),
    ]),
  ]

  stdout = """
    3 windows on processors 0-1: 1 overloaded, 0 in doubt, 2 fitting.

    Window 2:
    Overloaded: 2 threads confined to processor 0. Demand 1500, capacity 1000, short by 500.
      THREAD  NAME    PROCESS        RAN  WAITED  DEMAND  ALLOWED
         811  can-rx  sensord (810)  600     400    1000  0
         921  worker  logger (920)   400     100     500  0

    Suggested permissions. Solved again in every window with all of these, all the demand fits.
      THREAD  NAME      ADD PROCESSOR  SHORT WITHOUT IT  IN WINDOW
         921  compress              1               500          2

    To add them, run these, and then measure again:
      taskset -pc 0-1 921

    """
  expect_check(windows, "--fixed can-init", CommandResult { exit_code: 1, stdout })
}

test "a window with other online processors is refused" with scenarios {
  windows: List<Text> = [
    window("'online':'0-1'", [
      thread(811, "can-rx", 400, 500, "0"),
      thread(920, "logger", 600, 100, "0"),
    ]),
    window("'online':'0-2'", [thread(811, "can-rx", 100, 0, "0")]),
    window("'online':'0-1'", [
      thread(811, "can-rx", 400, 500, "0"),
      thread(920, "logger", 600, 100, "0"),
    ]),
  ]

  stderr = "too-many: -: window 2: its online processors differ from the first window's\n"
  expect_check(windows, "", CommandResult { exit_code: 2, stderr })
}

test "a window that's cut off is refused" with scenarios {
  windows: List<Text> = [
    window("'online':'0-1'", [
      thread(811, "can-rx", 600, 0, "0"),
      thread(920, "logger", 100, 0, "0"),
    ]),
    window("'online':'0-1'", [
      thread(811, "can-rx", 600, 0, "0"),
      thread(920, "logger", 100, 0, "0"),
    ]),
    window("'online':'0-1'", [
      thread(811, "can-rx", 600, 0, "0"),
      thread(920, "logger", 100, 0, "0"),
    ]).cut_text(`","ran":100`).0,
  ]

  stderr = "too-many: -: window 3: must be JSON, but ends too soon\n"
  expect_check(windows, "", CommandResult { exit_code: 2, stderr })
}

// What can-rx and logger, on processor 0, and gauges and backup, on 1, each ran and waited.
table Stage   | can_rx: (Int, Int) | logger: (Int, Int) | gauges: (Int, Int) | backup: (Int, Int) {
  startup     | (500, 450)         | (500, 400)         | (400, 400)         | (600, 400)
  quiet       | (600, 0)           | (200, 0)           | (900, 0)           | (0, 0)
  small_burst | (550, 150)         | (400, 100)         | (900, 0)           | (0, 0)
  large_burst | (500, 300)         | (450, 150)         | (900, 0)           | (0, 0)
  backing_up  | (600, 0)           | (200, 0)           | (450, 450)         | (550, 450)
}

fn Stage.window(self, fields: Str = "'online':'0-2'") -> Text {
  window(fields, [
    thread(811, "can-rx", @can_rx.0, @can_rx.1, "0"),
    thread(812, "gauges", @gauges.0, @gauges.1, "1"),
    thread(920, "logger", @logger.0, @logger.1, "0"),
    thread(1300, "backup", @backup.0, @backup.1, "1"),
  ])
}

fn stages(all: [Stage]) -> List<Text> { all.map(stage => stage.window()) }

test "the picked windows can fit, though others don't" with scenarios {
  windows = stages([:startup, :startup, :quiet, :quiet, :quiet])
  stdout = """
    3 of 5 windows (3-5) on processors 0-2: 0 overloaded, 0 in doubt, 3 fitting.

    Fits: every thread's demand can be met on the processors it may use.

    """
  expect_check(windows, "--pick 3-5", CommandResult { exit_code: 0, stdout })
}

test "picked windows keep their numbers, and the plan is for them alone" with scenarios {
  windows = stages([:startup, :small_burst, :backing_up, :quiet, :large_burst])
  stdout = """
    3 of 5 windows (2,4-5) on processors 0-2: 2 overloaded, 0 in doubt, 1 fitting.

    Window 5 (also 2):
    Overloaded: 2 threads confined to processor 0. Demand 1400, capacity 1000, short by 400.
      THREAD  NAME    PROCESS       RAN  WAITED  DEMAND  ALLOWED
         811  can-rx  can-rx (811)  500     300     800  0
         920  logger  logger (920)  450     150     600  0

    Suggested permissions. Solved again in every picked window with all of these, all the demand fits.
      THREAD  NAME    ADD PROCESSOR  SHORT WITHOUT IT  IN WINDOW
         920  logger              2               400          5

    To add them, run these, and then measure again:
      taskset -pc 0,2 920

    """
  expect_check(windows, "--pick 2,4-5 --fixed can-rx --fixed gauges", CommandResult {
    exit_code: 1,
    stdout,
  })
}

test "one picked window is reported as a series" with scenarios {
  windows = stages([:startup, :small_burst, :backing_up, :quiet, :large_burst])
  stdout = """
    1 of 5 windows (3) on processors 0-2: 1 overloaded, 0 in doubt, 0 fitting.

    Window 3:
    Overloaded: 2 threads confined to processor 1. Demand 1900, capacity 1000, short by 900.
      THREAD  NAME    PROCESS        RAN  WAITED  DEMAND  ALLOWED
        1300  backup  backup (1300)  550     450    1000  1
         812  gauges  gauges (812)   450     450     900  1

    Suggested permissions. Solved again in every picked window with all of these, all the demand fits.
      THREAD  NAME    ADD PROCESSOR  SHORT WITHOUT IT  IN WINDOW
        1300  backup              2               900          3

    To add them, run these, and then measure again:
      taskset -pc 1-2 1300

    """
  expect_check(windows, "--pick 3 --fixed gauges --fixed can-rx --fixed logger", CommandResult {
    exit_code: 1,
    stdout,
  })
}

test "doubt comes from the picked windows, and another's overload doesn't hide it" with scenarios {
  doubtful = Stage.quiet.window("'online':'0-2','used':[1000,900,0]")
  windows: List<Text> = [Stage.startup.window(), doubtful, Stage.quiet.window(), doubtful, doubtful]
  stdout = """
    3 of 5 windows (3-5) on processors 0-2: 0 overloaded, 2 in doubt, 1 fitting.

    Window 4 (also 5):
    No verdict: uncounted work may be crowding processor 0.

    """
  expect_check(windows, "--pick 3-5", CommandResult { exit_code: 2, stdout })
}

test "picking every window is like picking none" with scenarios {
  windows = stages([:small_burst, :quiet, :large_burst])
  stdout = """
    3 windows on processors 0-2: 2 overloaded, 0 in doubt, 1 fitting.

    Window 3 (also 1):
    Overloaded: 2 threads confined to processor 0. Demand 1400, capacity 1000, short by 400.
      THREAD  NAME    PROCESS       RAN  WAITED  DEMAND  ALLOWED
         811  can-rx  can-rx (811)  500     300     800  0
         920  logger  logger (920)  450     150     600  0

    Suggested permissions. Solved again in every window with all of these, all the demand fits.
      THREAD  NAME    ADD PROCESSOR  SHORT WITHOUT IT  IN WINDOW
         920  logger              2               400          3

    To add them, run these, and then measure again:
      taskset -pc 0,2 920

    """
  expect_check(windows, "--pick 3,1-2,2 --fixed can-rx --fixed gauges", CommandResult {
    exit_code: 1,
    stdout,
  })
}

test "what's beyond relief is headed by picked windows alone" with scenarios {
  windows = stages([:startup, :large_burst, :backing_up, :small_burst, :large_burst])
  stdout = """
    3 of 5 windows (2,4-5) on processors 0-2: 3 overloaded, 0 in doubt, 0 fitting.

    Window 2 (also 4-5):
    Overloaded: 2 threads confined to processor 0. Demand 1400, capacity 1000, short by 400.
      THREAD  NAME    PROCESS       RAN  WAITED  DEMAND  ALLOWED
         811  can-rx  can-rx (811)  500     300     800  0
         920  logger  logger (920)  450     150     600  0

    Window 2 (also 4-5):
    No added permission can meet the remaining 400: 2 threads can't go beyond processor 0.
      Thread can-rx (811) is marked as fixed.
      Thread logger (920) is marked as fixed.

    """
  expect_check(windows, "--pick 4-5,2 --fixed can-rx --fixed logger", CommandResult {
    exit_code: 1,
    stdout,
  })
}

test "a pick beyond the last window is refused" with scenarios {
  windows = stages([:small_burst, :quiet, :quiet])
  stderr = "too-many: --pick goes beyond the last window, which is window 3\n"
  expect_check(windows, "--pick 2-4", CommandResult { exit_code: 2, stderr })
}

test "a bad window is refused even if it isn't picked" with scenarios {
  windows = ["0-2", "0-3", "0-2"].map(online => Stage.quiet.window("'online':'{online}'"))
  stderr = "too-many: -: window 2: its online processors differ from the first window's\n"
  expect_check(windows, "--pick {each("1,3", "1", "4")}", CommandResult { exit_code: 2, stderr })
}

test "a window that isn't picked still keeps a thread from being widened" with scenarios {
  windows: List<Text> = [
    window("'online':'0-2'", [thread(811, "can-init", 100, 0, "0")]),
    window("'online':'0-2'", [
      thread(811, "can-rx", 300, 600, "0"),
      thread(940, "gzip", 300, 500, "0"),
      thread(1100, "camera", 300, 400, "0"),
    ]),
    window("'online':'0-2'", [
      thread(811, "can-rx", 600, 0, "0"),
      thread(1100, "camera", 300, 0, "0,2"),
    ]),
  ]

  stdout = """
    1 of 3 windows (2) on processors 0-2: 1 overloaded, 0 in doubt, 0 fitting.

    Window 2:
    Overloaded: 3 threads confined to processor 0. Demand 2400, capacity 1000, short by 1400.
      THREAD  NAME    PROCESS        RAN  WAITED  DEMAND  ALLOWED
         811  can-rx  can-rx (811)   300     600     900  0
         940  gzip    gzip (940)     300     500     800  0
        1100  camera  camera (1100)  300     400     700  0

    Window 2:
    No added permission can meet the remaining 1400: 3 threads can't go beyond processor 0.
      Thread can-rx (811) is marked as fixed.
      Thread gzip (940) is gone by the last window.
      Thread camera (1100) is not the same in every window.

    """
  expect_check(windows, "--pick 2 --fixed can-init", CommandResult { exit_code: 1, stdout })
}

test "a suggestion has its name from the recording's last window, picked or not" with scenarios {
  renamed = Stage.quiet.window().replace("logger", "archiver")
  stdout = """
    1 of 2 windows (1) on processors 0-2: 1 overloaded, 0 in doubt, 0 fitting.

    Window 1:
    Overloaded: 2 threads confined to processor 0. Demand 1400, capacity 1000, short by 400.
      THREAD  NAME    PROCESS       RAN  WAITED  DEMAND  ALLOWED
         811  can-rx  can-rx (811)  500     300     800  0
         920  logger  logger (920)  450     150     600  0

    Suggested permissions. Solved again in every picked window with all of these, all the demand fits.
      THREAD  NAME      ADD PROCESSOR  SHORT WITHOUT IT  IN WINDOW
         920  archiver              2               400          1

    To add them, run these, and then measure again:
      taskset -pc 0,2 920

    """
  expect_check([Stage.large_burst.window(), renamed], "--pick 1 --fixed can-rx", CommandResult {
    exit_code: 1,
    stdout,
  })
}

test "an overload in the first of two files is reported" with scenarios {
  files = [("mon.json", day((400, 200), (600, 300))), ("tue.json", quiet_day())]
  stdout = """
    2 windows on processors 0-1: 1 overloaded, 0 in doubt, 1 fitting.

    Window 1:
    Overloaded: 2 threads confined to processor 0. Demand 1500, capacity 1000, short by 500.
      THREAD  NAME    PROCESS       RAN  WAITED  DEMAND  ALLOWED
         920  logger  logger (920)  600     300     900  0
         811  can-rx  can-rx (811)  400     200     600  0

    Suggested permissions. Solved again in every window with all of these, all the demand fits.
      THREAD  NAME    ADD PROCESSOR  SHORT WITHOUT IT  IN WINDOW
         920  logger              1               500          1

    To add them, run these, and then measure again:
      taskset -pc 0-1 920

    """
  expect check_files("--from mon.json --from tue.json --fixed can-rx", files)
    == CommandResult { exit_code: 1, stdout }
}

test "windows are numbered and picked through files and standard input" with scenarios {
  files = [
    ("wed.json", day((400, 200), (600, 300)) + quiet_day()),
    ("mon.json", day((500, 100), (500, 100)) + quiet_day()),
  ]

  stdout = """
    3 of 5 windows (2-4) on processors 0-1: 1 overloaded, 0 in doubt, 2 fitting.

    Window 4:
    Overloaded: 2 threads confined to processor 0. Demand 1200, capacity 1000, short by 200.
      THREAD  NAME    PROCESS       RAN  WAITED  DEMAND  ALLOWED
         811  can-rx  can-rx (811)  500     100     600  0
         920  logger  logger (920)  500     100     600  0

    Suggested permissions. Solved again in every picked window with all of these, all the demand fits.
      THREAD  NAME    ADD PROCESSOR  SHORT WITHOUT IT  IN WINDOW
         920  logger              1               200          4

    To add them, run these, and then measure again:
      taskset -pc 0-1 920

    """
  options = "--from wed.json --from - --from mon.json --pick 2-4 --fixed can-rx"
  expect check_files(options, files, input: quiet_day()) == CommandResult { exit_code: 1, stdout }
}

test "a later file with other online processors is refused" with scenarios {
  files = [("mon.json", quiet_day().repeat(2)), ("tue.json", quiet_day(online: "0-2"))]
  stderr = "too-many: tue.json: window 3: its online processors differ from the first window's\n"
  expect check_files("--from mon.json --from tue.json", files)
    == CommandResult { exit_code: 2, stderr }
}

test "each file has to hold whole recordings, even if they'd be whole once joined" with scenarios {
  cut = each(0, 20)
  files = [("mon.json", quiet_day()[..cut] + "\n"), ("tue.json", copy quiet_day()[cut..])]
  result = check_files("--from mon.json --from tue.json", files)
  expect result.exit_code == 2 and result.stdout == ""
  expect result.stderr.starts_with("too-many: mon.json: ")
}

test "standard input can't be given twice" with scenarios {
  options = "--from - {each("", "--from mon.json ")}--from -"
  result = check_files(options, [("mon.json", quiet_day())], input: quiet_day())
  expect result.exit_code == 2 and result.stdout == "" and result.stderr.contains("--from")
}

fn with_overran(recording: Str, overran: Bool) -> Text {
  recording.replace(`"threads"`, "\"overran\":{overran},\"threads\"")
}

test "windows that ran long are in doubt if they're picked" with scenarios {
  long = with_overran(quiet_day(), true)
  windows = [with_overran(quiet_day(), false), long, quiet_day(), long]
  (options, exit_code, stdout) = each(
    (
      "",
      2,
      """
        4 windows on processors 0-1: 0 overloaded, 2 in doubt, 2 fitting.

        Window 2 (also 4):
        No verdict: the window ran long, and may hide a burst.

        """,
    ),
    (
      "--pick 1,3",
      0,
      """
        2 of 4 windows (1,3) on processors 0-1: 0 overloaded, 0 in doubt, 2 fitting.

        Fits: every thread's demand can be met on the processors it may use.

        """,
    ),
  )

  expect_check(windows, options, CommandResult { exit_code, stdout })
}

test "an overload in a window that ran long is reported as usual" with scenarios {
  crowded = day((500, 100), (500, 100))
  windows = [with_overran(quiet_day(), true), with_overran(crowded, true), quiet_day()]
  stdout = """
    3 windows on processors 0-1: 1 overloaded, 1 in doubt, 1 fitting.

    Window 2:
    Overloaded: 2 threads confined to processor 0. Demand 1200, capacity 1000, short by 200.
      THREAD  NAME    PROCESS       RAN  WAITED  DEMAND  ALLOWED
         811  can-rx  can-rx (811)  500     100     600  0
         920  logger  logger (920)  500     100     600  0

    Suggested permissions. Solved again in every window with all of these, all the demand fits.
      THREAD  NAME    ADD PROCESSOR  SHORT WITHOUT IT  IN WINDOW
         920  logger              1               200          2

    To add them, run these, and then measure again:
      taskset -pc 0-1 920

    """
  expect_check(windows, "--fixed can-rx", CommandResult { exit_code: 1, stdout })
}
