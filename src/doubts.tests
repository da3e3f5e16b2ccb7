// These tests run the real main on recordings whose demand may fit only on paper.
import server/scenarios { CommandResult }
import ./recordings { day, expect_check, quiet_day, thread, window }

test "there's no verdict on a processor that's full of uncounted work" with scenarios {
  stdout = """
    1 thread on processors 0-3, 1 of them busy.
    Demand is 640 of 4000, where one processor is 1000.
    That leaves out 2 threads that ended during the measurement.
    Another 620 was used by work that no listed thread accounts for.

    No verdict: uncounted work may be crowding processor 1.

    """
  recording =
    window("'online':'0-3','ended':2,'used':[10,1000,5,5]", [thread(811, "can-rx", 400, 240, "1")])
  expect_check([recording], "", CommandResult { exit_code: 2, stdout })
}

test "one line names all the processors in doubt, by their own numbers" with scenarios {
  stdout = """
    0 threads on processors 1-3,6, 0 of them busy.
    Demand is 0 of 4000, where one processor is 1000.
    Another 2800 was used by work that no listed thread accounts for.

    No verdict: uncounted work may be crowding processors 1,3,6.

    """
  recording = window("'online':'1-3,6','used':[900,0,1000,900]", [])
  expect_check([recording], "", CommandResult { exit_code: 2, stdout })
}

test "a processor isn't in doubt if its own threads fill it, or it has some room" with scenarios {
  stdout = """
    2 threads on processors 0-3, 1 of them busy.
    Demand is 1000 of 4000, where one processor is 1000.
    Another 1049 was used by work that no listed thread accounts for.

    Fits: every thread's demand can be met on the processors it may use.

    """
  threads = [
    thread(700, "poller", 1000, 0, "2,6", cpuset: "2"),
    thread(31, "kworker/3:0", 0, 0, "3", cpuset: "0-1", is_bound: true),
  ]

  recording = window("'online':'0-3','used':[150,0,1000,899]", threads)
  expect_check([recording], "", CommandResult { stdout })
}

test "uncounted work of 99 and a wait of 99 raise no doubt" with scenarios {
  stdout = """
    2 threads on processors 0-3, 2 of them busy.
    Demand is 1500 of 4000, where one processor is 1000.

    Fits: every thread's demand can be met on the processors it may use.

    Isolated, and so never suggested: processors 2-3.
    Linux doesn't move threads to, from or among isolated processors. Demand that fits on them
    is only met if each thread is pinned to one that has room for it.

    """
  recording = window("'online':'0-3','isolated':'2-3','used':[1000,0,500,0]", [
    thread(920, "logger", 901, 0, "0-1"),
    thread(811, "can-rx", 500, 99, "2-3"),
  ])
  expect_check([recording], "", CommandResult { stdout })
}

test "an overload is reported in full, though a processor is in doubt" with scenarios {
  stdout = """
    2 threads on processors 0-1, 2 of them busy.
    Demand is 1500 of 2000, where one processor is 1000.
    Another 300 was used by work that no listed thread accounts for.

    Overloaded: 2 threads confined to processor 0. Demand 1500, capacity 1000, short by 500.
      THREAD  NAME    PROCESS       RAN  WAITED  DEMAND  ALLOWED
         811  can-rx  can-rx (811)  400     500     900  0
         920  logger  logger (920)  300     300     600  0

    There is 1000 to spare on processor 1.

    Suggested permissions. Solved again with all of these, all the demand fits.
      THREAD  NAME    ADD PROCESSOR  SHORT WITHOUT IT
         920  logger              1               500

    To add them, run these, and then measure again:
      taskset -pc 0-1 920

    """
  recording = window("'online':'0-1','used':[1000,0]", [
    thread(811, "can-rx", 400, 500, "0"),
    thread(920, "logger", 300, 300, "0"),
  ])
  expect_check([recording], "--fixed can-rx", CommandResult { exit_code: 1, stdout })
}

test "there's no verdict on threads that wait among isolated processors" with scenarios {
  stdout = """
    2 threads on processors 0-3, 2 of them busy.
    Demand is 2000 of 4000, where one processor is 1000.

    No verdict: thread 811 waited 500, and Linux won't spread it over processors 2-3.
    No verdict: thread 812 waited 500, and Linux won't spread it over processors 2-3.

    Isolated, and so never suggested: processors 2-3.
    Linux doesn't move threads to, from or among isolated processors. Demand that fits on them
    is only met if each thread is pinned to one that has room for it.

    """
  recording = window("'online':'0-3','isolated':'2-3'", [
    thread(812, "gauges", 500, 500, "2-3"),
    thread(811, "can-rx", 500, 500, "2-3"),
  ])
  expect_check([recording], "", CommandResult { exit_code: 2, stdout })
}

test "both kinds of doubt start at their thresholds, and go by online processors" with scenarios {
  stdout = """
    3 threads on processors 0,2-3,5, 3 of them busy.
    Demand is 1900 of 4000, where one processor is 1000.
    Another 100 was used by work that no listed thread accounts for.

    No verdict: uncounted work may be crowding processor 0.
    No verdict: thread 920 waited 100, and Linux won't spread it over processors 3,5.

    Isolated, and so never suggested: processor 5.
    Linux doesn't move threads to, from or among isolated processors. Demand that fits on them
    is only met if each thread is pinned to one that has room for it.

    """
  threads = [
    thread(811, "can-rx", 800, 100, "0-1"),
    thread(812, "gauges", 801, 0, "3"),
    thread(920, "logger", 99, 100, "3-5"),
  ]

  recording = window("'online':'0,2-3,5','isolated':'5','used':[900,0,900,0]", threads)
  expect_check([recording], "", CommandResult { exit_code: 2, stdout })
}

test "a window that ran long is in doubt, and that's said first" with scenarios {
  stdout = """
    2 threads on processors 0-1, 2 of them busy.
    Demand is 650 of 2000, where one processor is 1000.
    Another 310 was used by work that no listed thread accounts for.

    No verdict: the window ran long, and may hide a burst.
    No verdict: uncounted work may be crowding processor 0.

    """
  recording = window("'online':'0-1','used':[950,10],'overran':true", [
    thread(811, "can-rx", 600, 0, "0"),
    thread(920, "logger", 50, 0, "0"),
  ])
  expect_check([recording], "", CommandResult { exit_code: 2, stdout })
}

test "the earliest window in doubt is shown, and the others are listed" with scenarios {
  windows: List<Text> = [
    window("'online':'0-3','isolated':'2-3','used':[0,600,100,0]", [
      thread(811, "can-rx", 600, 0, "1"),
      thread(920, "logger", 100, 0, "2-3"),
    ]),
    window("'online':'0-3','isolated':'2-3','used':[0,1000,100,0]", [
      thread(811, "can-rx", 400, 240, "1"),
      thread(920, "logger", 100, 150, "2-3"),
    ]),
    window("'online':'0-3','isolated':'2-3'", [
      thread(811, "can-rx", 600, 0, "1"),
      thread(920, "logger", 100, 99, "2-3"),
    ]),
    window("'online':'0-3','isolated':'2-3'", [
      thread(811, "can-rx", 600, 0, "1"),
      thread(920, "logger", 500, 500, "2-3"),
    ]),
  ]

  stdout = """
    4 windows on processors 0-3: 0 overloaded, 2 in doubt, 2 fitting.

    Window 2 (also 4):
    No verdict: uncounted work may be crowding processor 1.
    No verdict: thread 920 waited 150, and Linux won't spread it over processors 2-3.

    Isolated, and so never suggested: processors 2-3.
    Linux doesn't move threads to, from or among isolated processors. Demand that fits on them
    is only met if each thread is pinned to one that has room for it.

    """
  expect_check(windows, "", CommandResult { exit_code: 2, stdout })
}

fn with_overran(recording: Str, overran: Bool) -> Text {
  recording.replace(`"threads"`, "\"overran\":{overran},\"threads\"")
}

test "windows that ran long are in doubt if they're picked" with scenarios {
  long = with_overran(quiet_day(), true)
  windows = [with_overran(quiet_day(), false), long, quiet_day(), long]
  (options, exit_code, stdout) = each(
    (
      "",
      2,
      """
        4 windows on processors 0-1: 0 overloaded, 2 in doubt, 2 fitting.

        Window 2 (also 4):
        No verdict: the window ran long, and may hide a burst.

        """,
    ),
    (
      "--pick 1,3",
      0,
      """
        2 of 4 windows (1,3) on processors 0-1: 0 overloaded, 0 in doubt, 2 fitting.

        Fits: every thread's demand can be met on the processors it may use.

        """,
    ),
  )

  expect_check(windows, options, CommandResult { exit_code, stdout })
}

test "an overload in a window that ran long is reported as usual" with scenarios {
  crowded = day((500, 100), (500, 100))
  windows = [with_overran(quiet_day(), true), with_overran(crowded, true), quiet_day()]
  stdout = """
    3 windows on processors 0-1: 1 overloaded, 1 in doubt, 1 fitting.

    Window 2:
    Overloaded: 2 threads confined to processor 0. Demand 1200, capacity 1000, short by 200.
      THREAD  NAME    PROCESS       RAN  WAITED  DEMAND  ALLOWED
         811  can-rx  can-rx (811)  500     100     600  0
         920  logger  logger (920)  500     100     600  0

    Suggested permissions. Solved again in every window with all of these, all the demand fits.
      THREAD  NAME    ADD PROCESSOR  SHORT WITHOUT IT  IN WINDOW
         920  logger              1               200          2

    To add them, run these, and then measure again:
      taskset -pc 0-1 920

    """
  expect_check(windows, "--fixed can-rx", CommandResult { exit_code: 1, stdout })
}
