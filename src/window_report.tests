// These tests run the real main on single windows, and compare all that it prints.
import server/scenarios { CommandResult }
import ./recordings { expect_check, thread, window }

test "each thread that can't be widened has its reason" with scenarios {
  recording = window("'online':'0-3','isolated':'3'", [
    thread(31, "kworker/0:1", 100, 50, "0", is_bound: true),
    thread(812, "strain-gauge-re", 500, 400, "0", process: (810, "sensord")),
    thread(920, "logger", 400, 300, "0", cpuset: "0"),
    thread(1004, "pto-control", 500, 100, "3"),
    thread(1005, "pto-brake", 500, 50, "3", process: (1004, "pto-control")),
  ])

  stdout = """
    5 threads on processors 0-3, 5 of them busy.
    Demand is 2900 of 4000, where one processor is 1000.

    Overloaded: 3 threads confined to processor 0. Demand 1750, capacity 1000, short by 750.
      THREAD  NAME             PROCESS           RAN  WAITED  DEMAND  ALLOWED
         812  strain-gauge-re  sensord (810)     500     400     900  0
         920  logger           logger (920)      400     300     700  0
          31  kworker/0:1      kworker/0:1 (31)  100      50     150  0

    Overloaded: 2 threads confined to processor 3. Demand 1150, capacity 1000, short by 150.
      THREAD  NAME         PROCESS             RAN  WAITED  DEMAND  ALLOWED
        1004  pto-control  pto-control (1004)  500     100     600  3
        1005  pto-brake    pto-control (1004)  500      50     550  3

    There is 2000 to spare on processors 1-2.

    No added permission can meet the remaining 900: 5 threads can't go beyond processors 0,3.
      Thread kworker/0:1 (31) is bound by the kernel.
      Thread strain-gauge-re (812) is marked as fixed.
      Thread logger (920) is kept to processor 0 by its cpuset.
      Thread pto-control (1004) is on isolated processors, which Linux wouldn't move it from.
      Thread pto-brake (1005) is on isolated processors, which Linux wouldn't move it from.

    Isolated, and so never suggested: processor 3.
    Linux doesn't move threads to, from or among isolated processors. Demand that fits on them
    is only met if each thread is pinned to one that has room for it.

    """
  expect_check([recording], "--fixed strain-gauge-reader", CommandResult { exit_code: 1, stdout })
}

test "a thread outside the group makes room, and keeps its offline processor" with scenarios {
  recording = window("'online':'0-2'", [
    thread(811, "can-rx", 500, 400, "0"),
    thread(920, "logger", 500, 200, "0", cpuset: "0-1"),
    thread(1100, "camera", 800, 0, "1,5"),
  ])

  stdout = """
    3 threads on processors 0-2, 3 of them busy.
    Demand is 2400 of 3000, where one processor is 1000.

    Overloaded: 2 threads confined to processor 0. Demand 1600, capacity 1000, short by 600.
      THREAD  NAME    PROCESS       RAN  WAITED  DEMAND  ALLOWED
         811  can-rx  can-rx (811)  500     400     900  0
         920  logger  logger (920)  500     200     700  0

    There is 1200 to spare on processors 1-2.

    Suggested permissions. Solved again with all of these, all the demand fits.
      THREAD  NAME    ADD PROCESSOR  SHORT WITHOUT IT
         920  logger              1               600
        1100  camera              2               400

    To add them, run these, and then measure again:
      taskset -pc 0-1 920
      taskset -pc 1-2,5 1100

    """
  expect_check([recording], "--fixed can-*", CommandResult { exit_code: 1, stdout })
}

test "a full machine has no time to spare, and gets no suggestion" with scenarios {
  recording = window("'online':'0-1'", [
    thread(811, "can-rx", 600, 300, "0"),
    thread(920, "logger", 700, 100, "0-1"),
    thread(1100, "camera", 700, 0, "1"),
  ])

  stdout = """
    3 threads on processors 0-1, 3 of them busy.
    Demand is 2400 of 2000, where one processor is 1000.

    Overloaded: 3 threads confined to processors 0-1. Demand 2400, capacity 2000, short by 400.
      THREAD  NAME    PROCESS        RAN  WAITED  DEMAND  ALLOWED
         811  can-rx  can-rx (811)   600     300     900  0
         920  logger  logger (920)   700     100     800  0-1
        1100  camera  camera (1100)  700       0     700  1

    No processor has time to spare.

    No added permission can meet the remaining 400: 3 threads can't go beyond processors 0-1.

    """
  expect_check([recording], "", CommandResult { exit_code: 1, stdout })
}
