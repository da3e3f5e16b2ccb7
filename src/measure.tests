// These tests run the real main against a simulated /proc, which changes while it sleeps.
import random
import sim
import system { FakeDisk }
import server/scenarios { CommandResult, main_host, run_command, start_command, write_file }
import ./model
import ./proc_files { stat_after }
import ./staged_linux {
  FakeThread, Mask, end, line_of, put, record_while, run_series, run_while, usages, windows_in,
  with_machine,
}

test "records what each thread did in the window, and leaves itself out" with scenarios {
  sim.set_max_delay(0ms)  // Slow reads would lengthen the window, and so change the exact shares.
  with_machine(() => {
    put(FakeThread { id: 101 })
    result = run_while("record --window 4s", () => {
      put(FakeThread { id: 101, ran_ms: 6001, waited_ms: 400, allowed: "1,3" })
      write_file("/proc/stat", stat_after([400, 300, 399, 0]))
    })

    stdout = [
      `{"online":"0-3","isolated":"","ended":0,"used":[0,250,2,1000],"threads":[`,
      `{"id":100,"name":"sensord","process_id":100,"process_name":"sensord",`
        + `"ran":0,"waited":0,"allowed":"0","is_bound":false},`,
      `{"id":101,"name":"worker","process_id":100,"process_name":"sensord",`
        + `"ran":250,"waited":100,"allowed":"1,3","is_bound":false}]}`,
      "",
    ].join("\n")
    expect result == CommandResult { stdout }
  })
}

test "a processor that goes offline is left out, and one that comes online spoils the window"
    with scenarios {
  sim.set_max_delay(0ms)
  with_machine(() => {
    window = record_while(() => {
      write_file("/sys/devices/system/cpu/online", "0,2-3\n")
      write_file("/proc/stat", stat_after([20, 40, 60], processors: [0, 2, 3]))
    })

    expect window.used == [900, 800, 700]
    result = run_while("record", () => {
      write_file("/sys/devices/system/cpu/online", "0-3\n")
      write_file("/proc/stat", stat_after([99, 99, 99, 99]))
    })

    stderr = "too-many: processor 1 wasn't online throughout, so please measure again\n"
    expect result == CommandResult { exit_code: 2, stderr }
  })
}

test "the processors' use covers just the window, though a wait is watched after it"
    with scenarios {
  sim.set_max_delay(0ms)
  with_machine(() => {
    put(FakeThread { id: 101 })
    window = record_while(() => {
      put(FakeThread { id: 101, state: "R" })
      write_file("/proc/stat", stat_after([0, 100, 200, 200]))
      scenarios.wait(1499ms)
      write_file("/proc/stat", stat_after([50, 150, 200, 250]))
    })

    expect window.used == [1000, 500, 0, 0]
  })
}

test "short jobs that come and go between the edges don't pass for spare time" with scenarios {
  sim.set_max_delay(0ms)
  with_machine(() => {
    put(FakeThread { id: 101, allowed: "1" })
    result = run_while("check", () => {
      put(FakeThread { id: 101, allowed: "1", ran_ms: 5800, waited_ms: 480 })
      write_file("/proc/stat", stat_after([200, 0, 200, 200]))
    })

    expect result.exit_code == 2
    expect result.stdout.ends_with("\n\nNo verdict: uncounted work may be crowding processor 1.\n")
  })
}

test "a thread that's shut out by another is found, though its counters stand still"
    with scenarios {
  with_machine(() => {
    put(FakeThread { id: 101, state: "R" })
    put(FakeThread { id: 102, state: "R", name: "hog" })
    result = run_while("check --fixed hog", () => {
      put(FakeThread { id: 102, state: "R", name: "hog", ran_ms: 7000 })
    })

    expect result.exit_code == 1
    expect result.stdout.contains("Demand 2000, capacity 1000")
    expect result.stdout.ends_with(":\n  taskset -pc 0-1 101\n")
  })
}

test "a thread that starts in the window and is shut out at once isn't idle" with scenarios {
  sim.set_max_delay(0ms)
  with_machine(() => {
    window = record_while(() => {
      put(FakeThread { id: 101, started: 549, state: "R", ran_ms: 0 })
      put(FakeThread { id: 102, started: 549, state: "R", ran_ms: 201, waited_ms: 20 })
      put(FakeThread { id: 103, started: 549, state: "R", ran_ms: 201, sleeps: 1 })
      put(FakeThread { id: 104, started: 700, state: "R", ran_ms: 0 })  // It has only just started.

      // Half a second after the window, they all get their turns.
      scenarios.wait(1499ms)
      put(FakeThread { id: 101, started: 549, ran_ms: 1, waited_ms: 1999, sleeps: 1 })
      put(FakeThread { id: 102, started: 549, ran_ms: 202, waited_ms: 1798, sleeps: 1 })
      put(FakeThread { id: 103, started: 549, ran_ms: 202, waited_ms: 499, sleeps: 2 })
      put(FakeThread { id: 104, started: 700, ran_ms: 1, waited_ms: 499, sleeps: 1 })
    })

    expect usages(window)
      == [(100, 0, 0), (101, 0, 750), (102, 100, 650), (103, 100, 0), (104, 0, 0)]
  })
}

test "a thread that wakes in the window and is shut out to its end isn't idle" with scenarios {
  sim.set_max_delay(0ms)
  with_machine(() => {
    put(FakeThread { id: 101 })
    put(FakeThread { id: 102 })
    window = record_while(() => {
      put(FakeThread { id: 101, state: "R" })
      put(FakeThread { id: 102, state: "R" })

      // Half a second after the window, one of them gets its turn.
      scenarios.wait(1499ms)
      put(FakeThread { id: 101, ran_ms: 5001, waited_ms: 1499, sleeps: 1 })
    })

    expect usages(window) == [(100, 0, 0), (101, 0, 500), (102, 0, 1000)]
  })
}

test "a thread that ends or is replaced while it's watched keeps its reading" with scenarios {
  sim.set_max_delay(0ms)
  with_machine(() => {
    put(FakeThread { id: 101 })
    put(FakeThread { id: 102 })
    window = record_while(() => {
      for id in 101..=102 { put(FakeThread { id, state: "R", ran_ms: 5200 }) }
      put(FakeThread { id: 103, started: 549, state: "R", ran_ms: 0 })
      scenarios.wait(1499ms)
      end("/proc/100/task/101")
      end("/proc/100/task/103")
      put(FakeThread { id: 102, started: 740, state: "R", ran_ms: 5200, waited_ms: 900 })
    })

    expect usages(window) == [(100, 0, 0), (101, 100, 0), (102, 100, 0), (103, 0, 750)]
  })
}

test "a new thread that's shut out isn't idle if an old shell became the tool" with scenarios {
  with_machine(() => {
    write_file("/proc/self/stat", FakeThread { id: 900, started: 20 }.stat())
    window = record_while(() => put(FakeThread { id: 101, started: 600, state: "R", ran_ms: 0 }))
    expect usages(window) == [(100, 0, 0), (101, 0, 1000)]
  })
}

test "the part of a wait that came before the window isn't demand" with scenarios {
  sim.set_max_delay(0ms)
  with_machine(() => {
    put(FakeThread { id: 101, state: "R" })
    process = start_command("record")
    scenarios.wait(199ms)
    put(FakeThread { id: 101, ran_ms: 5001, waited_ms: 9000, sleeps: 1 })
    expect process.wait_for_exit(1m) == 0
    expect usages(machine.decode(process.stdout())) == [(100, 0, 0), (101, 0, 100)]
  })
}

// What a thread does for 10 ms.
type Tick = asleep | waiting | running

// At least 8 seconds, in spells of a few ticks or of up to 4 seconds.
fn random_life(edit rng: random.Rng) -> List<Tick> {
  var life = List<Tick>()
  while life.size < 800 {
    life.grow_by(rng.below(if rng.below(2) == 0 { 3 } else { 100 }), :asleep)
    life.grow_by(rng.below(if rng.below(3) == 0 { 400 } else { 20 }), :waiting)
    life.grow_by(1 + rng.below(10), :running)
  }

  life
}

// Counts as Linux does, which adds a wait only when it's over.
fn begin_tick(edit thread: FakeThread, life: [Tick], tick: Int) {
  (done, next) = (life[tick - 1], life[tick])
  if done is :running { thread.ran_ms += 10 }
  if done is :running and next is :asleep { thread.sleeps += 1 }
  if done is :waiting and next is :running {
    began = (life[..tick].find_last_where(earlier => earlier is not :waiting) else -1) + 1
    thread.waited_ms += 10 * (tick - began)
  }

  thread.state = if next is :asleep { "S" } else { "R" }
}

test "demand is the part of the window in which the thread really was runnable" (seed: u64)
    with scenarios {
  sim.set_max_delay(0ms)
  var rng = random.new(seed), thread = FakeThread { id: 101 }
  life = random_life(edit rng)
  with_machine(() => {
    // The window is the ticks from 300 to 500, and falls a millisecond behind them.
    for tick in 1..=300 { begin_tick(edit thread, life, tick) }
    put(thread)
    process = start_command("record")
    scenarios.wait(9ms)
    for tick in 301..=700 {
      earlier = copy thread
      begin_tick(edit thread, life, tick)
      if thread != earlier { put(thread) }
      scenarios.wait(10ms)
    }

    expect process.wait_for_exit(1m) == 0
    demand = Int(machine.decode(process.stdout()).threads[1].demand())
    if life[500..=700].all(tick => tick is :waiting) {
      expect demand == 1000  // It's starved, and nothing shows since when.
    } else {
      // It may be out by a hundredth of the window, and by one tick of running.
      expect (demand - 5 * life[300..500].count(tick => tick is not :asleep)).abs() <= 15
    }
  })
}

test "neither a bound thread nor an isolated processor is suggested" with scenarios {
  with_machine(() => {
    write_file("/sys/devices/system/cpu/isolated", "1,3\n")
    put(FakeThread { id: 14, process_id: 14, state: "R", flags: 0x0420_8040 })
    put(FakeThread { id: 101, state: "R" })
    report = run_command("check").stdout
    expect report.contains(
      ":\n  taskset -pc 0,2 101\n\nIsolated, and so never suggested: processors 1,3."
    )
    expect run_command("check --fixed 101").stdout.contains("worker (14) is bound by the kernel.")
  })
}

test "a cpuset's isolated partition is as isolated as processors that were at boot" with scenarios {
  sim.set_max_delay(0ms)
  with_machine(() => {
    write_file("/sys/fs/cgroup/cpuset.cpus.isolated", "2-3\n")
    for id in 101..=102 { put(FakeThread { id, state: "R", allowed: "2-3" }) }
    result = run_while("check", () => write_file("/proc/stat", stat_after([200, 200, 200, 200])))
    expect result.exit_code == 2
    expect result.stdout.contains("thread 102 waited 1000, and Linux won't spread it over")

    for id in 101..=102 { put(FakeThread { id, state: "R", allowed: "2" }) }
    report = run_command("check").stdout
    expect report.contains("(101) is on isolated processors") and not report.contains("taskset")
  })
}

test "a processor is isolated exactly if Linux lists it so, in either place" (
  at_boot: Mask,
  in_partitions: Mask?,
) with scenarios {
  with_machine(() => {
    write_file("/sys/devices/system/cpu/isolated", line_of(at_boot))
    if in_partitions is some(mask) {
      write_file("/sys/fs/cgroup/cpuset.cpus.isolated", line_of(mask))
    }

    expect "{record_while(() => {}).isolated}\n" == line_of(at_boot | (in_partitions else 0))
  })
}

test "suggestions stay inside a thread's cpuset" with scenarios {
  with_machine(() => {
    write_file("/sys/fs/cgroup/cpuset.cpus.effective", "0-3\n")
    write_file("/sys/fs/cgroup/rig.slice/cpuset.cpus.effective", "0,3\n")
    for id in 101..=103 {
      put(FakeThread { id, state: "R" })
      write_file("/proc/100/task/{id}/cgroup", "0::/rig.slice/sensord.service\n")
    }

    report = run_command("check").stdout
    expect report.count("taskset") == 1 and report.contains("taskset -pc 0,3 10")
    expect report.contains("remaining 1000: 3 threads can't go beyond processors 0,3.")
    expect report.contains("worker (101) is kept to processors 0,3 by its cpuset.")
  })
}

test "threads start and end, and ids are used again" with scenarios {
  sim.set_max_delay(0ms)
  with_machine(() => {
    put(FakeThread { id: 101 })
    put(FakeThread { id: 102 })
    put(FakeThread { id: 104 })
    put(FakeThread { id: 200, process_id: 200 })
    window = record_while(() => {
      end("/proc/100/task/101")
      end("/proc/200")
      put(FakeThread { id: 102, started: 600, ran_ms: 201 })
      put(FakeThread { id: 103, started: 600, ran_ms: 401, waited_ms: 200 })

      // An old thread took over this id by exec, and its lifetime's work says nothing about the
      // window.
      put(FakeThread { id: 104, ran_ms: 4000 })
    })

    expect usages(window) == [(100, 0, 0), (102, 100, 0), (103, 200, 100)]
    expect window.ended == 4
    report = run_command("check --from -", input: machine.encode(window)).stdout
    expect report.contains("That leaves out 4 threads that ended during the measurement.")
  })
}

test "a thread that Linux leaves out of a listing is still measured"
    with Fs, Disk, FileInfo, FileControl = FakeDisk.new() {
  Fs.files["/proc/self/stat"] = FakeThread { id: 900, started: 500 }.stat().into_bytes()
  Fs.files["/proc/stat"] = stat_after([0, 0, 0, 0]).into_bytes()
  Fs.files["/sys/devices/system/cpu/online"] = copy "0-3\n".bytes
  Fs.files["/sys/devices/system/cpu/isolated"] = copy "\n".bytes
  for thread in [FakeThread { id: 100 }, FakeThread { id: 101, state: "R" }] {
    for (path, contents) in thread.files() { Fs.files[path] = copy contents.bytes }
  }

  // The threads are listed three times at the start, and twice at the end.
  for _ in 0..5 {
    Fs.list.answer_next(:ok(["100"]))  // The processes.
    Fs.list.answer_next(:ok(["100"]))  // That process's threads.
    Fs.list.answer_next(:ok(["100", "101"]))
  }

  expect usages(measure(2s, 1).windows[0]) == [(100, 0, 0), (101, 0, 1000)]
}

test "whenever an old thread comes into view, it's counted or there's no verdict" with scenarios {
  with_machine(() => {
    put(FakeThread { id: 101, state: "R" })
    (result, _) = sim.pause_at_file_operation(
      each(1..=80),
      1m,
      () => run_while("check", () => put(FakeThread { id: 102, state: "R" })),
      _ => put(FakeThread { id: 102, state: "R" }),
    )

    if result.exit_code == 1 {
      expect result.stdout.contains("Demand 2000, capacity 1000")
    } else {
      stderr = "too-many: thread 102 was missed at the start, so please measure again\n"
      expect result == CommandResult { exit_code: 2, stderr }
    }
  })
}

test "a process that ends between the listing and the reading is passed over" with scenarios {
  with_machine(() => {
    write_file("/proc/300/stat", "")
    expect usages(record_while(() => {})) == [(100, 0, 0)]
  })
}

test "there's no verdict if a live thread can't be measured" with scenarios {
  with_machine(() => {
    path = "/proc/100/task/100/schedstat"
    var message = path
    match each(0..4) {
      0 => scenarios.remove_file(path)
      1 => write_file(path, "nonsense")
      2 => main_host().edit_disk(disk => disk.denied.push(path))
      else => {
        write_file(path, "0 0 0\n")
        message = "this kernel isn't counting"
      }
    }

    result = run_command("check")
    expect result.exit_code == 2 and result.stdout == "" and result.stderr.contains(message)
  })
}

test "there's no verdict if a file about the processors can't be read" with scenarios {
  with_machine(() => {
    write_file("/proc/100/task/100/cgroup", "0::/\n")
    path = each(
      "/sys/fs/cgroup/cpuset.cpus.effective",
      "/sys/devices/system/cpu/online",
      "/sys/devices/system/cpu/isolated",
      "/sys/fs/cgroup/cpuset.cpus.isolated",
      "/proc/stat",
    )

    is_denied = each(true, false)
    write_file(path, if is_denied { "0\n" } else { "nonsense\n" })
    if is_denied { main_host().edit_disk(disk => disk.denied.push(path)) }
    result = run_command("check")
    expect result.exit_code == 2 and result.stdout == "" and result.stderr.contains(path)
  })
}

test "a recording gives the same report as the machine itself" with scenarios {
  with_machine(() => {
    write_file("/sys/devices/system/cpu/isolated", "1\n")
    write_file("/sys/fs/cgroup/cpuset.cpus.effective", "0-2\n")
    put(FakeThread { id: 14, process_id: 14, state: "R", flags: 0x0420_8040 })
    for at, name in [`{"id":`, `a\`, "x\ny"] {
      put(FakeThread { id: 101 + at, name, state: "R" })
      write_file("/proc/100/task/{101 + at}/cgroup", "0::/\n")
    }

    live = run_command("check")
    expect live.exit_code == 1
    expect ["bound by the kernel", "by its cpuset", "Isolated"].all(
      part => live.stdout.contains(part)
    )
    expect run_command("check --from -", input: run_command("record").stdout) == live
  })
}

// A cpuset is read after its threads, and may have changed since, so the two needn't agree.
test "whatever Linux shows, its recording is accepted and judged as the machine is" (
  allowed: Mask,
  cpuset: Mask,
  isolated: Mask,
  is_bound: Bool,
  is_idle: Bool,
) with scenarios {
  sim.set_max_delay(0ms)
  with_machine(() => {
    write_file("/sys/devices/system/cpu/online", "0-2\n")
    write_file("/sys/fs/cgroup/cpuset.cpus.isolated", line_of(isolated))
    write_file("/sys/fs/cgroup/cpuset.cpus.effective", line_of(cpuset))
    flags = if is_bound { 0x0420_8040 } else { 0 }
    for id in 101..=102 {
      put(FakeThread { id, flags, state: "R", allowed: line_of(allowed).trim() })
      write_file("/proc/100/task/{id}/cgroup", "0::/\n")
    }

    results = ["check", "record"].map(command => {
      write_file("/proc/stat", stat_after([0; 4]))
      run_while(command, () => if is_idle { write_file("/proc/stat", stat_after([200; 4])) })
    })

    (live, recording) = (results[0], results[1].stdout)
    expect live.stderr == "" and run_command("check --from -", input: recording) == live

    // The thread keeps the processors that Linux showed, and could be offered just its cpuset's.
    thread = machine.decode(recording).threads[1]
    expect thread.allowed.set == model.set_of(allowed)
    var others = copy (thread.cpuset else panic("the cpuset was lost")).set
    others.remove_all(thread.allowed.set)
    expect others == model.set_of(cpuset & ~allowed)
  })
}

test "output that can't be written is no verdict" with scenarios {
  with_machine(() => {
    process = start_command(each("check", "record"), has_piped_output: true)
    process.close_output()
    expect process.wait_for_exit(1m) == 2 and process.stderr().contains("the output is incomplete")
  })
}

test "records each window of a series, with what was done in that one alone" with scenarios {
  sim.set_max_delay(0ms)
  with_machine(() => {
    put(FakeThread { id: 101 })
    result = run_series("record", 3, number => {
      put(FakeThread { id: 101, ran_ms: [5200, 6800, 6800][number - 1], waited_ms: 100 * number })
      write_file("/proc/stat", stat_after([[180, 220, 420][number - 1], 200 * number, 0, 0]))
    })

    windows = windows_in(result.stdout)
    expect result.exit_code == 0 and result.stdout == windows.map(w => machine.encode(w)).join("")
    expect windows.map(window => usages(window)[1])
      == [(101, 100, 50), (101, 800, 50), (101, 0, 50)]
    expect windows.map(window => (window.used else [])[0]) == [100, 800, 0]
  })
}

test "a thread that starts in a later window is timed from that window's start" with scenarios {
  sim.set_max_delay(0ms)
  with_machine(() => {
    result = run_series("record", 3, number => if number == 2 {
      put(FakeThread { id: 101, started: 749, ran_ms: 400 })
      put(FakeThread { id: 102, started: 749, state: "R", ran_ms: 0 })
    } else if number == 3 {
      end("/proc/100/task/101")
      end("/proc/100/task/102")
    })

    windows = windows_in(result.stdout)
    expect usages(windows[1]) == [(100, 0, 0), (101, 200, 0), (102, 0, 750)]
    expect windows.map(window => (window.threads.size, window.ended)) == [(1, 0), (3, 0), (1, 2)]
  })
}

test "if a later window can't be measured, nothing is printed" with scenarios {
  sim.set_max_delay(0ms)
  with_machine(() => {
    var message = ""
    result = run_series(each("check", "record"), 3, number => if number == 2 {
      match each(0..4) {
        0 => {
          write_file("/proc/100/task/100/schedstat", "nonsense")
          message = "/proc/100/task/100/schedstat"
        }
        1 => {
          put(FakeThread { id: 101, started: 600 })  // It started in the first window.
          message = "thread 101 was missed at the start"
        }
        2 => {
          write_file("/sys/devices/system/cpu/online", "0-2\n")
          message = "window 2: its online processors differ"
        }
        else => {
          write_file("/sys/fs/cgroup/cpuset.cpus.isolated", "3\n")
          message = "window 2: its isolated processors differ"
        }
      }
    })

    expect result.exit_code == 2 and result.stdout == "" and result.stderr.contains(message)
  })
}

// Whichever file the tool is about to read between two windows, work done just then is in one of
// them.
test "no time goes unmeasured between windows" with scenarios {
  sim.set_max_delay(0ms)
  with_machine(() => {
    put(FakeThread { id: 101 })
    start = Clock.monotonic()
    step = each(1..=250)
    (result, worked_at) = sim.pause_at_file_operation(
      step,
      1m,
      () => run_command("record --count 3"),
      _ => {
        put(FakeThread { id: 101, ran_ms: 5600 })
        write_file("/proc/stat", stat_after([60, 0, 0, 0]))
        Clock.monotonic() - start
      },
    )

    if step == 250 { expect worked_at is none }  // So every step has been tried.
    if worked_at is some(time) and 0s < time < 6s {
      windows = windows_in(result.stdout)
      expect windows.sum(window => usages(window)[1].1) == 300
      expect windows.sum(window => 1000 - (window.used else [])[0]) == 300
    }
  })
}

test "each window's demand is the part of it in which the thread really was runnable" (seed: u64)
    with scenarios {
  sim.set_max_delay(0ms)
  var rng = random.new(seed), thread = FakeThread { id: 101 }
  life = random_life(edit rng) + random_life(edit rng)
  with_machine(() => {
    // The windows are 200 ticks each from 300 on, and fall a millisecond behind them.
    for tick in 1..=300 { begin_tick(edit thread, life, tick) }
    put(thread)
    process = start_command("record --count 3")
    scenarios.wait(9ms)
    for tick in 301..=1100 {
      earlier = copy thread
      begin_tick(edit thread, life, tick)
      if thread != earlier { put(thread) }
      scenarios.wait(10ms)
    }

    expect process.wait_for_exit(1m) == 0
    for at, window in windows_in(process.stdout()) {
      demand = Int(window.threads[1].demand())
      last = 500 + 200 * at
      if life[last..=last + 200].all(tick => tick is :waiting) {
        expect demand == 1000
      } else {
        // Each of its ends may be out by a hundredth of the window, and by one tick of running.
        expect (demand - 5 * life[last - 200..last].count(tick => tick is not :asleep)).abs() <= 15
      }
    }
  })
}

test "reading an edge counts toward the next window, which is drawn out if it would be mostly that" {
  start = Clock.monotonic()
  (reading_time, length) = each((0ms, 100ms), (50ms, 100ms), (51ms, 102ms), (300ms, 600ms))
  idle = readings.Idle { ticks: Map(), at: start }
  surveyed = surveys.Survey { threads: Map(), busiest_first: [], at_work: 0, took: 0s }
  edge = Edge { surveyed, idle, began: start, finished: start + reading_time, next_look: start }
  expect due(edge, 100ms) - start == length
}

// A reader runs for 60% of the time, and a logger beside it works for one second in ten.
fn work_with_a_burst(command: Str, window_seconds: Int) -> CommandResult {
  put(FakeThread { id: 101, name: "reader" })
  put(FakeThread { id: 102, name: "logger" })
  write_file("/proc/stat", stat_after([0; 4]))
  process = start_command("{command} --window {window_seconds}s --count {10 / window_seconds}")
  scenarios.wait(500ms)
  for second in 1..=10 {
    bursts = if second >= 4 { 1 } else { 0 }
    ran_ms = 5000 + 600 * second - 100 * bursts
    put(FakeThread { id: 101, name: "reader", ran_ms, waited_ms: 400 * bursts })
    put(FakeThread {
      id: 102,
      name: "logger",
      ran_ms: 5000 + 500 * bursts,
      waited_ms: 500 * bursts,
    })

    idle = 100 * second
    write_file("/proc/stat", stat_after([40 * (second - bursts), idle, idle, idle]))
    scenarios.wait(1s)
  }

  exit_code = process.wait_for_exit(1m) else panic("it didn't end")
  CommandResult { exit_code, stdout: process.stdout(), stderr: process.stderr() }
}

test "a series catches the burst that one average hides, and so does its recording" with scenarios {
  sim.set_max_delay(0ms)
  with_machine(() => {
    expect work_with_a_burst("check", 10).exit_code == 0
    live = work_with_a_burst("check --fixed reader", 1)
    expect live.exit_code == 1 and live.stdout.ends_with(":\n  taskset -pc 0-1 102\n")
    expect live.stdout.starts_with(
      "10 windows on processors 0-3: 1 overloaded, 0 in doubt, 9 fitting.\n\nWindow 4:\nOverloaded"
    )

    recording = work_with_a_burst("record", 1).stdout
    expect run_command("check --fixed reader --from -", input: recording) == live
  })
}

test "a process that has ended isn't widened, though its parent hasn't reaped it" with scenarios {
  sim.set_max_delay(0ms)
  with_machine(() => {
    reader = FakeThread { id: 101, name: "reader" }
    logger = FakeThread { id: 200, process_id: 200, name: "logger" }
    put(reader)
    put(logger)
    result = run_series("check", 3, number => {
      put(FakeThread { ..reader, ran_ms: 5000 + 1200 * number })
      state = if number == 1 { "S" } else { "Z" }
      put(FakeThread { ..logger, state, ran_ms: 5800, waited_ms: 1000 })
    })

    expect result.exit_code == 1 and result.stdout.ends_with(":\n  taskset -pc 0-1 101\n")
  })
}

test "a process's other threads keep its id and name once its first has ended" with scenarios {
  sim.set_max_delay(0ms)
  with_machine(() => {
    put(FakeThread { id: 101 })
    window = record_while(() => {
      put(FakeThread { id: 100, name: "sensord", state: each("Z", "X"), ran_ms: 5400 })
      put(FakeThread { id: 101, ran_ms: 5200 })
    })

    expect usages(window) == [(101, 100, 0)] and window.ended == 1
    expect window.threads[0].process_id == 100 and window.threads[0].process_name == "sensord"
  })
}

test "a pause doesn't hide a burst" with scenarios {
  sim.set_max_delay(0ms)
  with_machine(() => {
    put(FakeThread { id: 101, name: "reader" })
    put(FakeThread { id: 102, name: "hog" })
    process = start_command("check --window 500ms --count 4")
    scenarios.wait(250ms)
    write_file("/proc/stat", stat_after([50; 4]))
    scenarios.wait(450ms)
    process.signal(:stop)
    scenarios.wait(4s)
    put(FakeThread { id: 101, name: "reader", ran_ms: 7300, waited_ms: 500 })
    put(FakeThread { id: 102, name: "hog", ran_ms: 5500, waited_ms: 500 })
    write_file("/proc/stat", stat_after([140, 470, 470, 470]))
    process.signal(:cont)
    for step in 1..=2 {
      scenarios.wait(if step == 1 { 250ms } else { 500ms })
      write_file("/proc/stat", stat_after([470 + 50 * step; 4]))
    }

    expect process.wait_for_exit(1m) == 2
    expect process.stdout()
      == "4 windows on processors 0-3: 0 overloaded, 1 in doubt, 3 fitting.\n\n"
        + "Window 2:\nNo verdict: the window ran long, and may hide a burst.\n"
  })
}

test "a thread that calls exec isn't charged for its earlier work" with scenarios {
  sim.set_max_delay(0ms)
  with_machine(() => {
    put(FakeThread { id: 101, name: "reader" })
    put(FakeThread { id: 200, process_id: 200, ran_ms: 10 })
    put(FakeThread { id: 201, process_id: 200, ran_ms: 2500 })
    result = run_while("check", () => {
      put(FakeThread { id: 101, name: "reader", ran_ms: 6200 })
      end("/proc/200/task/201")
      put(FakeThread { id: 200, process_id: 200, name: each("sleep", "worker"), ran_ms: 2501 })
      write_file("/proc/stat", stat_after([80, 200, 200, 200]))
    })

    expect result.exit_code == 0 and result.stdout.contains("Demand is 600 of 4000")
  })
}

test "a first thread still counts if its time can only be its own" with scenarios {
  sim.set_max_delay(0ms)
  with_machine(() => {
    // It has no other, or one that's behind it, stays ahead of it, or is still there.
    (other_ms, does_other_end) =
      each<(Int?, Bool)>((none, true), (4000, true), (7000, true), (5500, false))
    if other_ms is some(ran_ms) { put(FakeThread { id: 101, ran_ms }) }
    window = record_while(() => {
      put(FakeThread { id: 100, name: "new-program", ran_ms: 6000 })
      if does_other_end { end("/proc/100/task/101") }
    })

    expect usages(window)[0] == (100, 500, 0)
  })
}

test "a first thread that may have been replaced counts for what either would have done"
    with scenarios {
  sim.set_max_delay(0ms)
  with_machine(() => {
    put(FakeThread { id: 101, ran_ms: 5400 })
    window = record_while(() => {
      put(FakeThread { id: 100, ran_ms: 6000 })
      end("/proc/100/task/101")
    })

    expect usages(window) == [(100, 300, 0)] and window.ended == 1
  })
}
