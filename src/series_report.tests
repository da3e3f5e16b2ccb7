// These tests run the real main on series of windows, and compare all that it prints.
import server/scenarios { CommandResult }
import ./recordings { expect_check, thread, window }

test "a group that comes back is shown once, from the earliest window where it's worst"
    with scenarios {
  windows: List<Text> = [
    window("'online':'0-1'", [
      thread(811, "can-rx", 500, 200, "0"),
      thread(920, "logger", 400, 100, "0"),
    ]),
    window("'online':'0-1'", [
      thread(811, "can-rx", 550, 100, "0"),
      thread(920, "logger", 300, 100, "0"),
    ]),
    window("'online':'0-1'", [
      thread(811, "can-rx", 400, 500, "0"),
      thread(920, "logger", 600, 100, "0"),
    ]),
    window("'online':'0-1'", [
      thread(811, "can-rx", 600, 0, "0"),
      thread(920, "logger", 0, 0, "0"),
    ]),
    window("'online':'0-1'", [
      thread(811, "can-rx", 450, 350, "0"),
      thread(920, "logger", 550, 250, "0"),
    ]),
  ]

  stdout = """
    5 windows on processors 0-1: 4 overloaded, 0 in doubt, 1 fitting.

    Window 3 (also 1-2,5):
    Overloaded: 2 threads confined to processor 0. Demand 1600, capacity 1000, short by 600.
      THREAD  NAME    PROCESS       RAN  WAITED  DEMAND  ALLOWED
         811  can-rx  can-rx (811)  400     500     900  0
         920  logger  logger (920)  600     100     700  0

    Suggested permissions. Solved again in every window with all of these, all the demand fits.
      THREAD  NAME    ADD PROCESSOR  SHORT WITHOUT IT  IN WINDOW
         920  logger              1               600          3

    To add them, run these, and then measure again:
      taskset -pc 0-1 920

    """
  expect_check(windows, "--fixed can-rx", CommandResult { exit_code: 1, stdout })
}

test "a thread gets one command, with the processors that different windows need" with scenarios {
  windows: List<Text> = [
    window("'online':'0-2'", [
      thread(811, "can-rx", 500, 300, "0"),
      thread(920, "logger", 400, 200, "0"),
      thread(930, "gps", 0, 0, "0", cpuset: "0-1"),
      thread(1100, "camera", 0, 0, "1"),
      thread(1200, "pto-control", 1000, 0, "2"),
    ]),
    window("'online':'0-2'", [
      thread(811, "can-rx", 500, 400, "0"),
      thread(920, "logger", 450, 350, "0"),
      thread(930, "gps", 0, 0, "0", cpuset: "0-1"),
      thread(1100, "camera", 1000, 0, "1"),
      thread(1200, "pto-control", 0, 0, "2"),
    ]),
    window("'online':'0-2'", [
      thread(811, "can-rx", 500, 100, "0"),
      thread(920, "logger", 250, 50, "0"),
      thread(930, "gps", 200, 100, "0", cpuset: "0-1"),
      thread(1100, "camera", 100, 0, "1"),
      thread(1200, "pto-control", 100, 0, "2"),
    ]),
  ]

  stdout = """
    3 windows on processors 0-2: 3 overloaded, 0 in doubt, 0 fitting.

    Window 2 (also 1,3):
    Overloaded: 2 threads confined to processor 0. Demand 1700, capacity 1000, short by 700.
      THREAD  NAME    PROCESS       RAN  WAITED  DEMAND  ALLOWED
         811  can-rx  can-rx (811)  500     400     900  0
         920  logger  logger (920)  450     350     800  0

    Suggested permissions. Solved again in every window with all of these, all the demand fits.
      THREAD  NAME    ADD PROCESSOR  SHORT WITHOUT IT  IN WINDOW
         920  logger              1               400          1
         920  logger              2               700          2

    To add them, run these, and then measure again:
      taskset -pc 0-2 920

    """
  expect_check(windows, "--fixed can-rx --fixed camera --fixed pto-control", CommandResult {
    exit_code: 1,
    stdout,
  })
}

test "a series fits if each window does, though their peaks together wouldn't" with scenarios {
  windows: List<Text> = [
    window("'online':'0-3','isolated':'3','ended':2", [
      thread(811, "can-rx", 900, 0, "0"),
      thread(920, "logger", 100, 0, "0"),
    ]),
    window("'online':'0-3','isolated':'3','used':[1000,300,0,0]", [
      thread(811, "can-rx", 100, 0, "0"),
      thread(920, "logger", 900, 0, "0"),
    ]),
  ]

  stdout = """
    2 windows on processors 0-3: 0 overloaded, 0 in doubt, 2 fitting.

    Fits: every thread's demand can be met on the processors it may use.

    Isolated, and so never suggested: processor 3.
    Linux doesn't move threads to, from or among isolated processors. Demand that fits on them
    is only met if each thread is pinned to one that has room for it.

    """
  expect_check(windows, "", CommandResult { exit_code: 0, stdout })
}

test "a thread that's gone or has changed isn't widened, and an overload hides doubt"
    with scenarios {
  windows: List<Text> = [
    window("'online':'0-2'", [
      thread(811, "can-rx", 500, 150, "0"),
      thread(920, "logger", 400, 50, "0"),
      thread(940, "gzip", 500, 400, "1"),
      thread(1100, "camera", 500, 300, "1"),
    ]),
    window("'online':'0-2'", [
      thread(811, "can-rx", 500, 400, "0"),
      thread(920, "logger", 400, 100, "0"),
      thread(940, "gzip", 600, 100, "1"),
      thread(1100, "camera", 400, 0, "1"),
    ]),
    window("'online':'0-2','used':[1000,300,0]", [
      thread(811, "can-rx", 600, 0, "0"),
      thread(920, "logger", 0, 0, "0"),
      thread(1100, "camera", 300, 0, "1-2"),
    ]),
  ]

  stdout = """
    3 windows on processors 0-2: 2 overloaded, 1 in doubt, 0 fitting.

    Window 1 (also 2):
    Overloaded: 2 threads confined to processor 1. Demand 1700, capacity 1000, short by 700.
      THREAD  NAME    PROCESS        RAN  WAITED  DEMAND  ALLOWED
         940  gzip    gzip (940)     500     400     900  1
        1100  camera  camera (1100)  500     300     800  1

    Window 2 (also 1):
    Overloaded: 2 threads confined to processor 0. Demand 1400, capacity 1000, short by 400.
      THREAD  NAME    PROCESS       RAN  WAITED  DEMAND  ALLOWED
         811  can-rx  can-rx (811)  500     400     900  0
         920  logger  logger (920)  400     100     500  0

    Suggested permissions. Solved again in every window with all of these, it is still short by 700.
      THREAD  NAME    ADD PROCESSOR  SHORT WITHOUT IT  IN WINDOW
         920  logger              2               500          2

    To add them, run these, and then measure again:
      taskset -pc 0,2 920

    Window 1 (also 2):
    No added permission can meet the remaining 700: 2 threads can't go beyond processor 1.
      Thread gzip (940) is gone by the last window.
      Thread camera (1100) is not the same in every window.

    """
  expect_check(windows, "--fixed 811", CommandResult { exit_code: 1, stdout })
}

test "a mark in one window holds in all, and a suggestion has the thread's last name"
    with scenarios {
  windows: List<Text> = [
    window("'online':'0-1'", [thread(811, "can-init", 100, 0, "0", process: (810, "sensord"))]),
    window("'online':'0-1'", [
      thread(811, "can-rx", 600, 400, "0", process: (810, "sensord")),
      thread(921, "worker", 400, 100, "0", process: (920, "logger")),
    ]),
    window("'online':'0-1'", [
      thread(811, "can-rx", 600, 0, "0", process: (810, "sensord")),
      thread(921, "compress", 0, 0, "0", process: (920, "logger")),
    ]),
  ]

  stdout = """
    3 windows on processors 0-1: 1 overloaded, 0 in doubt, 2 fitting.

    Window 2:
    Overloaded: 2 threads confined to processor 0. Demand 1500, capacity 1000, short by 500.
      THREAD  NAME    PROCESS        RAN  WAITED  DEMAND  ALLOWED
         811  can-rx  sensord (810)  600     400    1000  0
         921  worker  logger (920)   400     100     500  0

    Suggested permissions. Solved again in every window with all of these, all the demand fits.
      THREAD  NAME      ADD PROCESSOR  SHORT WITHOUT IT  IN WINDOW
         921  compress              1               500          2

    To add them, run these, and then measure again:
      taskset -pc 0-1 921

    """
  expect_check(windows, "--fixed can-init", CommandResult { exit_code: 1, stdout })
}
