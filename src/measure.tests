// These tests measure whole windows and series, and pause the tool as it does.
import sim
import server/scenarios { CommandResult, run_command, start_command, write_file }
import ./proc_files { stat_after }
import ./staged_linux { FakeThread, put, run_series, run_while, usages, windows_in, with_machine }
import ./timed_linux {
  Pause, demand_of, measure_among, process, repeated, sleepers, tolerance, working,
}

test "records what each thread did in the window, and leaves itself out" with scenarios {
  sim.set_max_delay(0ms)  // Slow reads would lengthen the window, and so change the exact shares.
  with_machine(() => {
    put(FakeThread { id: 101 })
    result = run_while("record --window 4s", () => {
      put(FakeThread { id: 101, ran_ms: 6001, waited_ms: 400, allowed: "1,3" })
      write_file("/proc/stat", stat_after([400, 300, 399, 0]))
    })

    stdout = [
      `{"online":"0-3","isolated":"","ended":0,"used":[0,250,2,1000],"threads":[`,
      `{"id":100,"name":"sensord","process_id":100,"process_name":"sensord",`
        + `"ran":0,"waited":0,"allowed":"0","is_bound":false},`,
      `{"id":101,"name":"worker","process_id":100,"process_name":"sensord",`
        + `"ran":250,"waited":100,"allowed":"1,3","is_bound":false}]}`,
      "",
    ].join("\n")
    expect result == CommandResult { stdout }
  })
}

test "a recording gives the same report as the machine itself" with scenarios {
  with_machine(() => {
    write_file("/sys/devices/system/cpu/isolated", "1\n")
    write_file("/sys/fs/cgroup/cpuset.cpus.effective", "0-2\n")
    put(FakeThread { id: 14, process_id: 14, state: "R", flags: 0x0420_8040 })
    for at, name in [`{"id":`, `a\`, "x\ny"] {
      put(FakeThread { id: 101 + at, name, state: "R" })
      write_file("/proc/100/task/{101 + at}/cgroup", "0::/\n")
    }

    live = run_command("check")
    expect live.exit_code == 1
    expect ["bound by the kernel", "by its cpuset", "Isolated"].all(
      part => live.stdout.contains(part)
    )
    expect run_command("check --from -", input: run_command("record").stdout) == live
  })
}

test "output that can't be written is no verdict" with scenarios {
  with_machine(() => {
    tool = start_command(each("check", "record"), has_piped_output: true)
    tool.close_output()
    expect tool.wait_for_exit(1m) == 2 and tool.stderr().contains("the output is incomplete")
  })
}

test "records each window of a series, with what was done in that one alone" with scenarios {
  sim.set_max_delay(0ms)
  with_machine(() => {
    put(FakeThread { id: 101 })
    result = run_series("record", 3, number => {
      put(FakeThread { id: 101, ran_ms: [5200, 6800, 6800][number - 1], waited_ms: 100 * number })
      write_file("/proc/stat", stat_after([[180, 220, 420][number - 1], 200 * number, 0, 0]))
    })

    windows = windows_in(result.stdout)
    expect result.exit_code == 0 and result.stdout == windows.map(w => machine.encode(w)).join("")
    expect windows.map(window => usages(window)[1])
      == [(101, 100, 50), (101, 800, 50), (101, 0, 50)]
    expect windows.map(window => (window.used else [])[0]) == [100, 800, 0]
  })
}

test "if a later window can't be measured, nothing is printed" with scenarios {
  sim.set_max_delay(0ms)
  with_machine(() => {
    var message = ""
    result = run_series(each("check", "record"), 3, number => if number == 2 {
      match each(0..4) {
        0 => {
          write_file("/proc/100/task/100/schedstat", "nonsense")
          message = "/proc/100/task/100/schedstat"
        }
        1 => {
          put(FakeThread { id: 101, started: 600 })  // It started in the first window.
          message = "thread 101 was missed at the start"
        }
        2 => {
          write_file("/sys/devices/system/cpu/online", "0-2\n")
          message = "window 2: its online processors differ"
        }
        else => {
          write_file("/sys/fs/cgroup/cpuset.cpus.isolated", "3\n")
          message = "window 2: its isolated processors differ"
        }
      }
    })

    expect result.exit_code == 2 and result.stdout == "" and result.stderr.contains(message)
  })
}

// Whichever file the tool is about to read between two windows, work done just then is in one of
// them.
test "no time goes unmeasured between windows" with scenarios {
  sim.set_max_delay(0ms)
  with_machine(() => {
    put(FakeThread { id: 101 })
    start = Clock.monotonic()
    step = each(1..=250)
    (result, worked_at) = sim.pause_at_file_operation(
      step,
      1m,
      () => run_command("record --count 3"),
      _ => {
        put(FakeThread { id: 101, ran_ms: 5600 })
        write_file("/proc/stat", stat_after([60, 0, 0, 0]))
        Clock.monotonic() - start
      },
    )

    if step == 250 { expect worked_at is none }  // So every step has been tried.
    if worked_at is some(time) and 0s < time < 6s {
      windows = windows_in(result.stdout)
      expect windows.sum(window => usages(window)[1].1) == 300
      expect windows.sum(window => 1000 - (window.used else [])[0]) == 300
    }
  })
}

// A reader runs for 60% of the time, and a logger beside it works for one second in ten.
fn work_with_a_burst(command: Str, window_seconds: Int) -> CommandResult {
  put(FakeThread { id: 101, name: "reader" })
  put(FakeThread { id: 102, name: "logger" })
  write_file("/proc/stat", stat_after([0; 4]))
  tool = start_command("{command} --window {window_seconds}s --count {10 / window_seconds}")
  scenarios.wait(500ms)
  for second in 1..=10 {
    bursts = if second >= 4 { 1 } else { 0 }
    ran_ms = 5000 + 600 * second - 100 * bursts
    put(FakeThread { id: 101, name: "reader", ran_ms, waited_ms: 400 * bursts })
    put(FakeThread {
      id: 102,
      name: "logger",
      ran_ms: 5000 + 500 * bursts,
      waited_ms: 500 * bursts,
    })

    idle = 100 * second
    write_file("/proc/stat", stat_after([40 * (second - bursts), idle, idle, idle]))
    scenarios.wait(1s)
  }

  exit_code = tool.wait_for_exit(1m) else panic("it didn't end")
  CommandResult { exit_code, stdout: tool.stdout(), stderr: tool.stderr() }
}

test "a series catches the burst that one average hides, and so does its recording" with scenarios {
  sim.set_max_delay(0ms)
  with_machine(() => {
    expect work_with_a_burst("check", 10).exit_code == 0
    live = work_with_a_burst("check --fixed reader", 1)
    expect live.exit_code == 1 and live.stdout.ends_with(":\n  taskset -pc 0-1 102\n")
    expect live.stdout.starts_with(
      "10 windows on processors 0-3: 1 overloaded, 0 in doubt, 9 fitting.\n\nWindow 4:\nOverloaded"
    )

    recording = work_with_a_burst("record", 1).stdout
    expect run_command("check --fixed reader --from -", input: recording) == live
  })
}

test "reading an edge counts toward the next window, which is drawn out if it would be mostly that" {
  start = Clock.monotonic()
  (reading_time, length) = each((0ms, 100ms), (50ms, 100ms), (51ms, 102ms), (300ms, 600ms))
  idle = readings.Idle { ticks: Map(), at: start }
  surveyed = surveys.Survey { threads: Map(), busiest_first: [], at_work: 0, took: 0s }
  edge = Edge { surveyed, idle, began: start, finished: start + reading_time, next_look: start }
  expect due(edge, 100ms) - start == length
}

test "a pause doesn't hide a burst" with scenarios {
  sim.set_max_delay(0ms)
  with_machine(() => {
    put(FakeThread { id: 101, name: "reader" })
    put(FakeThread { id: 102, name: "hog" })
    tool = start_command("check --window 500ms --count 4")
    scenarios.wait(250ms)
    write_file("/proc/stat", stat_after([50; 4]))
    scenarios.wait(450ms)
    tool.signal(:stop)
    scenarios.wait(4s)
    put(FakeThread { id: 101, name: "reader", ran_ms: 7300, waited_ms: 500 })
    put(FakeThread { id: 102, name: "hog", ran_ms: 5500, waited_ms: 500 })
    write_file("/proc/stat", stat_after([140, 470, 470, 470]))
    tool.signal(:cont)
    for step in 1..=2 {
      scenarios.wait(if step == 1 { 250ms } else { 500ms })
      write_file("/proc/stat", stat_after([470 + 50 * step; 4]))
    }

    expect tool.wait_for_exit(1m) == 2
    expect tool.stdout()
      == "4 windows on processors 0-3: 0 overloaded, 1 in doubt, 3 fitting.\n\n"
        + "Window 2:\nNo verdict: the window ran long, and may hide a burst.\n"
  })
}

fn ran_long(window: Window) -> Bool { machine.encode(window).contains(`"overran":true`) }

test "wherever the tool is paused, a window is in doubt or else true to its length" {
  lives = [process(100, repeated(working(0, 150), 450, 3000)), process(300, [])]
  pause = Pause { after_steps: each(0..250), time: each(90_000, 210_000, 1_000_000) }
  measured = measure_among(lives, 200ms, 3, pause)

  // The last step is past the end, so every one has been tried.
  if pause.after_steps == 249 { expect measured == measure_among(lives, 200ms, 3) }
  for at, window in measured.windows {
    (from, to) = (measured.edges[at], measured.edges[at + 1])
    if ran_long(window) {
      expect pause.time > 200_000
    } else {
      expect to - from <= 400_000
      truth = 1000 * lives[0].runnable_time(from, to) / (to - from)
      if pause.time > 200_000 { expect (demand_of(window, 100) - truth).abs() <= tolerance }
    }
  }
}

test "a window that's drawn out by slow reading is in doubt once that doubles it" {
  (count, is_doubled) = each((2000, false), (6000, true))
  measured = measure_among(sleepers(count), 200ms, 3)
  expect measured.windows.all(window => ran_long(window) == is_doubled)
}
