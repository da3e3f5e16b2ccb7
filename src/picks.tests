import server/scenarios { CommandResult }
import ./recordings { expect_check, thread, window }

fn numbers_in(text: Str, count: Size) -> List<WindowNumber>? {
  (parse(text) else panic("not a list of windows")).numbers(count)
}

test "order and repeats don't matter" {
  expect numbers_in(each("2,5-7", "5-7,2", "7,2-2,5-6,6-7,2"), each(7, 8)) is some([2, 5, 6, 7])
}

test "refuses a list that's empty or malformed, or has a 0" {
  expect parse(each("", "3-1", "1,", ",1", "-1", "+1", "1-", "1-2-3", "a", "1, 2", "1.5")) is none
  expect parse(each("0", "0-2", "1,00")) is none
}

test "a number can be higher than any processor's" {
  expect numbers_in("8191-8193,100000", 100_000) is some([8191, 8192, 8193, 100_000])
}

test "refuses a number beyond the last window, however far" {
  expect numbers_in(each("6", "5-6", "6,1", "1-9999999999999999"), 5) is none
}

test "a list is shown as it was written" {
  expect "{parse("5-7,2") else panic("not a list of windows")}" == "5-7,2"
}

// What can-rx and logger, on processor 0, and gauges and backup, on 1, each ran and waited.
table Stage   | can_rx: (Int, Int) | logger: (Int, Int) | gauges: (Int, Int) | backup: (Int, Int) {
  startup     | (500, 450)         | (500, 400)         | (400, 400)         | (600, 400)
  quiet       | (600, 0)           | (200, 0)           | (900, 0)           | (0, 0)
  small_burst | (550, 150)         | (400, 100)         | (900, 0)           | (0, 0)
  large_burst | (500, 300)         | (450, 150)         | (900, 0)           | (0, 0)
  backing_up  | (600, 0)           | (200, 0)           | (450, 450)         | (550, 450)
}

fn Stage.window(self, fields: Str = "'online':'0-2'") -> Text {
  window(fields, [
    thread(811, "can-rx", @can_rx.0, @can_rx.1, "0"),
    thread(812, "gauges", @gauges.0, @gauges.1, "1"),
    thread(920, "logger", @logger.0, @logger.1, "0"),
    thread(1300, "backup", @backup.0, @backup.1, "1"),
  ])
}

fn stages(all: [Stage]) -> List<Text> { all.map(stage => stage.window()) }

test "the picked windows can fit, though others don't" with scenarios {
  windows = stages([:startup, :startup, :quiet, :quiet, :quiet])
  stdout = """
    3 of 5 windows (3-5) on processors 0-2: 0 overloaded, 0 in doubt, 3 fitting.

    Fits: every thread's demand can be met on the processors it may use.

    """
  expect_check(windows, "--pick 3-5", CommandResult { exit_code: 0, stdout })
}

test "picked windows keep their numbers, and the plan is for them alone" with scenarios {
  windows = stages([:startup, :small_burst, :backing_up, :quiet, :large_burst])
  stdout = """
    3 of 5 windows (2,4-5) on processors 0-2: 2 overloaded, 0 in doubt, 1 fitting.

    Window 5 (also 2):
    Overloaded: 2 threads confined to processor 0. Demand 1400, capacity 1000, short by 400.
      THREAD  NAME    PROCESS       RAN  WAITED  DEMAND  ALLOWED
         811  can-rx  can-rx (811)  500     300     800  0
         920  logger  logger (920)  450     150     600  0

    Suggested permissions. Solved again in every picked window with all of these, all the demand fits.
      THREAD  NAME    ADD PROCESSOR  SHORT WITHOUT IT  IN WINDOW
         920  logger              2               400          5

    To add them, run these, and then measure again:
      taskset -pc 0,2 920

    """
  expect_check(windows, "--pick 2,4-5 --fixed can-rx --fixed gauges", CommandResult {
    exit_code: 1,
    stdout,
  })
}

test "one picked window is reported as a series" with scenarios {
  windows = stages([:startup, :small_burst, :backing_up, :quiet, :large_burst])
  stdout = """
    1 of 5 windows (3) on processors 0-2: 1 overloaded, 0 in doubt, 0 fitting.

    Window 3:
    Overloaded: 2 threads confined to processor 1. Demand 1900, capacity 1000, short by 900.
      THREAD  NAME    PROCESS        RAN  WAITED  DEMAND  ALLOWED
        1300  backup  backup (1300)  550     450    1000  1
         812  gauges  gauges (812)   450     450     900  1

    Suggested permissions. Solved again in every picked window with all of these, all the demand fits.
      THREAD  NAME    ADD PROCESSOR  SHORT WITHOUT IT  IN WINDOW
        1300  backup              2               900          3

    To add them, run these, and then measure again:
      taskset -pc 1-2 1300

    """
  expect_check(windows, "--pick 3 --fixed gauges --fixed can-rx --fixed logger", CommandResult {
    exit_code: 1,
    stdout,
  })
}

test "doubt comes from the picked windows, and another's overload doesn't hide it" with scenarios {
  doubtful = Stage.quiet.window("'online':'0-2','used':[1000,900,0]")
  windows: List<Text> = [Stage.startup.window(), doubtful, Stage.quiet.window(), doubtful, doubtful]
  stdout = """
    3 of 5 windows (3-5) on processors 0-2: 0 overloaded, 2 in doubt, 1 fitting.

    Window 4 (also 5):
    No verdict: uncounted work may be crowding processor 0.

    """
  expect_check(windows, "--pick 3-5", CommandResult { exit_code: 2, stdout })
}

test "picking every window is like picking none" with scenarios {
  windows = stages([:small_burst, :quiet, :large_burst])
  stdout = """
    3 windows on processors 0-2: 2 overloaded, 0 in doubt, 1 fitting.

    Window 3 (also 1):
    Overloaded: 2 threads confined to processor 0. Demand 1400, capacity 1000, short by 400.
      THREAD  NAME    PROCESS       RAN  WAITED  DEMAND  ALLOWED
         811  can-rx  can-rx (811)  500     300     800  0
         920  logger  logger (920)  450     150     600  0

    Suggested permissions. Solved again in every window with all of these, all the demand fits.
      THREAD  NAME    ADD PROCESSOR  SHORT WITHOUT IT  IN WINDOW
         920  logger              2               400          3

    To add them, run these, and then measure again:
      taskset -pc 0,2 920

    """
  expect_check(windows, "--pick 3,1-2,2 --fixed can-rx --fixed gauges", CommandResult {
    exit_code: 1,
    stdout,
  })
}

test "what's beyond relief is headed by picked windows alone" with scenarios {
  windows = stages([:startup, :large_burst, :backing_up, :small_burst, :large_burst])
  stdout = """
    3 of 5 windows (2,4-5) on processors 0-2: 3 overloaded, 0 in doubt, 0 fitting.

    Window 2 (also 4-5):
    Overloaded: 2 threads confined to processor 0. Demand 1400, capacity 1000, short by 400.
      THREAD  NAME    PROCESS       RAN  WAITED  DEMAND  ALLOWED
         811  can-rx  can-rx (811)  500     300     800  0
         920  logger  logger (920)  450     150     600  0

    Window 2 (also 4-5):
    No added permission can meet the remaining 400: 2 threads can't go beyond processor 0.
      Thread can-rx (811) is marked as fixed.
      Thread logger (920) is marked as fixed.

    """
  expect_check(windows, "--pick 4-5,2 --fixed can-rx --fixed logger", CommandResult {
    exit_code: 1,
    stdout,
  })
}

test "a pick beyond the last window is refused" with scenarios {
  windows = stages([:small_burst, :quiet, :quiet])
  stderr = "too-many: --pick goes beyond the last window, which is window 3\n"
  expect_check(windows, "--pick 2-4", CommandResult { exit_code: 2, stderr })
}

test "a bad window is refused even if it isn't picked" with scenarios {
  windows = ["0-2", "0-3", "0-2"].map(online => Stage.quiet.window("'online':'{online}'"))
  stderr = "too-many: -: window 2: its online processors differ from the first window's\n"
  expect_check(windows, "--pick {each("1,3", "1", "4")}", CommandResult { exit_code: 2, stderr })
}

test "a window that isn't picked still keeps a thread from being widened" with scenarios {
  windows: List<Text> = [
    window("'online':'0-2'", [thread(811, "can-init", 100, 0, "0")]),
    window("'online':'0-2'", [
      thread(811, "can-rx", 300, 600, "0"),
      thread(940, "gzip", 300, 500, "0"),
      thread(1100, "camera", 300, 400, "0"),
    ]),
    window("'online':'0-2'", [
      thread(811, "can-rx", 600, 0, "0"),
      thread(1100, "camera", 300, 0, "0,2"),
    ]),
  ]

  stdout = """
    1 of 3 windows (2) on processors 0-2: 1 overloaded, 0 in doubt, 0 fitting.

    Window 2:
    Overloaded: 3 threads confined to processor 0. Demand 2400, capacity 1000, short by 1400.
      THREAD  NAME    PROCESS        RAN  WAITED  DEMAND  ALLOWED
         811  can-rx  can-rx (811)   300     600     900  0
         940  gzip    gzip (940)     300     500     800  0
        1100  camera  camera (1100)  300     400     700  0

    Window 2:
    No added permission can meet the remaining 1400: 3 threads can't go beyond processor 0.
      Thread can-rx (811) is marked as fixed.
      Thread gzip (940) is gone by the last window.
      Thread camera (1100) is not the same in every window.

    """
  expect_check(windows, "--pick 2 --fixed can-init", CommandResult { exit_code: 1, stdout })
}

test "a suggestion has its name from the recording's last window, picked or not" with scenarios {
  renamed = Stage.quiet.window().replace("logger", "archiver")
  stdout = """
    1 of 2 windows (1) on processors 0-2: 1 overloaded, 0 in doubt, 0 fitting.

    Window 1:
    Overloaded: 2 threads confined to processor 0. Demand 1400, capacity 1000, short by 400.
      THREAD  NAME    PROCESS       RAN  WAITED  DEMAND  ALLOWED
         811  can-rx  can-rx (811)  500     300     800  0
         920  logger  logger (920)  450     150     600  0

    Suggested permissions. Solved again in every picked window with all of these, all the demand fits.
      THREAD  NAME      ADD PROCESSOR  SHORT WITHOUT IT  IN WINDOW
         920  archiver              2               400          1

    To add them, run these, and then measure again:
      taskset -pc 0,2 920

    """
  expect_check([Stage.large_burst.window(), renamed], "--pick 1 --fixed can-rx", CommandResult {
    exit_code: 1,
    stdout,
  })
}

test "a second pick replaces the first, and a command goes to the last thread with its id"
    with scenarios {
  windows: List<Text> = [
    window("'online':'0-1'", [
      thread(811, "can-rx", 100, 0, "0-1"),
      thread(920, "logger", 0, 0, "0"),
    ]),
    window("'online':'0-1'", [
      thread(811, "can-rx", 300, 400, "0"),
      thread(920, "logger", 300, 200, "0"),
      thread(940, "gzip", 400, 200, "0"),
    ]),
    window("'online':'0-1'", [
      thread(811, "can-rx", 600, 0, "0"),
      thread(920, "archiver", 0, 0, "0"),
    ]),
  ]

  stdout = """
    1 of 3 windows (2) on processors 0-1: 1 overloaded, 0 in doubt, 0 fitting.

    Window 2:
    Overloaded: 3 threads confined to processor 0. Demand 1800, capacity 1000, short by 800.
      THREAD  NAME    PROCESS       RAN  WAITED  DEMAND  ALLOWED
         811  can-rx  can-rx (811)  300     400     700  0
         940  gzip    gzip (940)    400     200     600  0
         920  logger  logger (920)  300     200     500  0

    Suggested permissions. Solved again in every picked window with all of these, it is still short by 300.
      THREAD  NAME      ADD PROCESSOR  SHORT WITHOUT IT  IN WINDOW
         920  archiver              1               800          2

    To add them, run these, and then measure again:
      taskset -pc 0-1 920

    Window 2:
    No added permission can meet the remaining 300: 2 threads can't go beyond processor 0.
      Thread can-rx (811) is not the same in every window.
      Thread gzip (940) is gone by the last window.

    """
  expect_check(windows, "--pick 3 --pick 2", CommandResult { exit_code: 1, stdout })
}
