// These tests run the real main on a simulated machine.
import server/scenarios { CommandResult, run_command }

const rig: [u8] = embed "../examples/test-rig.json"

fn with_tool(scene: fn()) {
  scenarios.run(main, autostart: false, files: [("rig", rig)], scene)
}

// Runs `check` on the example, with one piece of its text replaced.
fn check_edited(from: Str, to: Str, options: Str = "") -> CommandResult {
  run_command("check --from - {options}", input: rig.replace(from, to))
}

test "names the group that overlapping sets have squeezed" with scenarios {
  with_tool(() => {
    stdout = """
      9 threads on processors 0-7, 7 of them busy.
      Demand is 4830 of 8000, where one processor is 1000.

      Overloaded: 5 threads confined to processors 0-2. Demand 3900, capacity 3000, short by 900.
        THREAD  NAME           PROCESS             RAN  WAITED  DEMAND  ALLOWED
           921  compress       logger (920)        780     170     950  1-2
           811  can-rx         sensord (810)       610     290     900  0-1
           812  strain-gauges  sensord (810)       560     290     850  0-1
           920  logger         logger (920)        520     180     700  1-2
          1004  pto-control    pto-control (1004)  450      50     500  2

      There is 4070 to spare on processors 3-7.

      Suggested permissions. Solved again with all of these, all the demand fits.
        THREAD  NAME      ADD PROCESSOR  SHORT WITHOUT IT
           921  compress              4               900

      To add them, run these, and then measure again:
        taskset -pc 1-2,4 921

      """
    expect run_command("check --from rig") == CommandResult { exit_code: 1, stdout }
  })
}

test "says when the demand fits" with scenarios {
  with_tool(() => {
    stdout = """
      9 threads on processors 0-7, 7 of them busy.
      Demand is 4830 of 8000, where one processor is 1000.

      Fits: every thread's demand can be met on the processors it may use.

      """
    expect check_edited(`"1-2"`, `"1-4"`) == CommandResult { stdout }
  })
}

test "a processor that's switched off gives nothing" with scenarios {
  with_tool(() => {
    report = check_edited(`"online":"0-7"`, `"online":"0,2-7"`).stdout
    expect report.contains("2 threads confined to processor 0. Demand 1750, capacity 1000")
    expect report.contains("3 threads confined to processor 2. Demand 2150, capacity 1000")
  })
}

test "a thread's name can't send codes to the terminal" with scenarios {
  with_tool(() => {
    report = check_edited("compress", `a\u001b[2Jb`, each("", "--fixed *")).stdout
    expect report.contains("[2Jb") and not report.has(27)
  })
}

test "a thread's name can't pass for a command" with scenarios {
  with_tool(() => {
    report = check_edited("compress", "taskset -pc 0 1", "--fixed *").stdout
    expect report.contains("taskset -pc 0 1 (921) is marked as fixed.")
    expect not report.lines().any(line => line.trim().starts_with("taskset"))
  })
}

test "fixed threads are left out of the suggestions" with scenarios {
  with_tool(() => {
    result = run_command("check --from rig --fixed logger --fixed can-*")
    expect result.exit_code == 1
    expect result.stdout.ends_with(":\n  taskset -pc 0-1,5 812\n  taskset -pc 2,4 1004\n")
  })
}

test "says how much can't be relieved, and why" with scenarios {
  with_tool(() => {
    ending = """
      Suggested permissions. Solved again with all of these, it is still short by 400.
        THREAD  NAME         ADD PROCESSOR  SHORT WITHOUT IT
          1004  pto-control              4               900

      To add them, run these, and then measure again:
        taskset -pc 2,4 1004

      No added permission can meet the remaining 400: 4 threads can't go beyond processors 0-2.
        Thread can-rx (811) is marked as fixed.
        Thread strain-gauges (812) is marked as fixed.
        Thread logger (920) is marked as fixed.
        Thread compress (921) is marked as fixed.

      """
    expect run_command("check --from rig --fixed sensord --fixed 920").stdout.ends_with(ending)
    expect not run_command("check --from rig --fixed *").stdout.contains("taskset")
  })
}

test "a thread on isolated processors isn't widened" with scenarios {
  with_tool(() => {
    report = check_edited(`"0-7",`, `"0-7","isolated":"0-2",`).stdout
    expect report.contains("can-rx (811) is on isolated processors")
      and not report.contains("taskset")
  })
}

test "a processor that's switched off is no way out of isolation" with scenarios {
  threads = [1, 2].map(
    id => `{"id":`
      + "{id}"
      + `,"name":"a","process_id":1,"process_name":"a","ran":900,"waited":0,"allowed":"2-3"}`
  )
  input = `{"online":"0-2","isolated":"2","threads":[` + threads.join(",") + "]}"
  with_tool(() => {
    result = run_command("check --from -", input: input)
    expect result.exit_code == 1 and not result.stdout.contains("taskset")
    expect result.stdout.contains("remaining 800: 2 threads can't go beyond processor 2.")
    expect result.stdout.count("is on isolated processors") == 2
  })
}

test "a mark that matches nothing is refused" with scenarios {
  with_tool(() => {
    expect run_command("check --from rig --fixed sensrod")
      == CommandResult { exit_code: 2, stderr: "too-many: --fixed \"sensrod\" matches no thread\n" }
  })
}

test "a window has to be positive, and makes no sense for a recording" with scenarios {
  with_tool(() => {
    result =
      run_command(each("check --window 0s", "record --window 0s", "check --from rig --window 1s"))
    expect result.exit_code == 2 and result.stderr.contains("--window")
  })
}

test "a count has to be a positive whole number, and makes no sense for a recording"
    with scenarios {
  with_tool(() => {
    bad = "{each("check", "record")} --count {each("0", "-1", "1.5", "x")}"
    result = run_command(each(bad, "check --from rig --count 1", "check --count 2 --from rig"))
    expect result.exit_code == 2 and result.stdout == "" and result.stderr.contains("--count")
  })
}

test "a pick needs a recording, and a list of its windows" with scenarios {
  with_tool(() => {
    bad = "check --from rig --pick{each("", "=", " 0", " 0-1", " 1,", " x", " -1", " 2", " 1-99999999999999999999")}"
    result = run_command(each(bad, "check --pick 1", "check --count 2 --pick 1", "record --pick 1"))
    expect result.exit_code == 2 and result.stdout == "" and result.stderr.contains("--pick")
  })
}

test "picking the only window changes nothing" with scenarios {
  with_tool(() => {
    expect run_command("check --from rig --pick 1") == run_command("check --from rig")
  })
}

table Damage     | from: Str   | to: Str     | message: Str {
  repeated_id    | `"id":812`  | `"id":811`  | "a thread is listed twice"
  over_whole     | `"ran":610` | `"ran":711` | "add up to more than 1000"
  negative       | `"ran":610` | `"ran":-1`  | "threads[2].ran"
  fraction       | `"ran":610` | `"ran":0.5` | "threads[2].ran"
  backward_range | `"1-2"`     | `"2-1"`     | "must be a list of processors"
  misspelled     | `"online"`  | `"onlin"`   | "onlin"
  cut_off        | "]}"        | ""          | "too-many: -: "
}

test "a recording that's damaged or missing gets no verdict" with scenarios {
  damage = each(Damage.all)
  with_tool(() => {
    result = check_edited(damage.from, damage.to)
    expect result.exit_code == 2 and result.stdout == ""
    expect result.stderr.contains(damage.message)
    expect run_command("check --from x")
      == CommandResult { exit_code: 2, stderr: "too-many: \"x\": no such file or folder\n" }
  })
}

test "`used` is a whole number from 0 to 1000 for each online processor" with scenarios {
  used =
    each("[]", "[0,0]", "[0,0,0,0]", "[0,1001,0]", "[-1,0,0]", "[0,0.5,0]", `[0,"1",0]`, "null")
  with_tool(() => {
    expect check_edited(`"0-7",`, `"0,2,7","used":[0,1000,7],`).exit_code == 1
    result = check_edited(`"0-7",`, `"0,2,7","used":` + used + ",")
    expect result.exit_code == 2 and result.stdout == "" and result.stderr.contains("used")
  })
}

test "`overran` is true or false" with scenarios {
  overran = each("null", "0", "1", `"true"`, "[]")
  with_tool(() => {
    expect check_edited(`"0-7",`, `"0-7","overran":false,`) == run_command("check --from rig")
    result = check_edited(`"0-7",`, `"0-7","overran":` + overran + ",")
    expect result.exit_code == 2 and result.stdout == "" and result.stderr.contains("overran")
  })
}
