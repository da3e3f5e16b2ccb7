// These tests measure how much the processors were used, and threads that don't keep to their
// cpusets.
import sim
import server/scenarios { CommandResult, run_command, write_file }
import ./model
import ./proc_files { stat_after }
import ./staged_linux { FakeThread, Mask, line_of, put, record_while, run_while, with_machine }

test "a processor that goes offline is left out, and one that comes online spoils the window"
    with scenarios {
  sim.set_max_delay(0ms)
  with_machine(() => {
    window = record_while(() => {
      write_file("/sys/devices/system/cpu/online", "0,2-3\n")
      write_file("/proc/stat", stat_after([20, 40, 60], processors: [0, 2, 3]))
    })

    expect window.used == [900, 800, 700]
    result = run_while("record", () => {
      write_file("/sys/devices/system/cpu/online", "0-3\n")
      write_file("/proc/stat", stat_after([99, 99, 99, 99]))
    })

    stderr = "too-many: processor 1 wasn't online throughout, so please measure again\n"
    expect result == CommandResult { exit_code: 2, stderr }
  })
}

test "the processors' use covers just the window, though a wait is watched after it"
    with scenarios {
  sim.set_max_delay(0ms)
  with_machine(() => {
    put(FakeThread { id: 101 })
    window = record_while(() => {
      put(FakeThread { id: 101, state: "R" })
      write_file("/proc/stat", stat_after([0, 100, 200, 200]))
      scenarios.wait(1499ms)
      write_file("/proc/stat", stat_after([50, 150, 200, 250]))
    })

    expect window.used == [1000, 500, 0, 0]
  })
}

test "short jobs that come and go between the edges don't pass for spare time" with scenarios {
  sim.set_max_delay(0ms)
  with_machine(() => {
    put(FakeThread { id: 101, allowed: "1" })
    result = run_while("check", () => {
      put(FakeThread { id: 101, allowed: "1", ran_ms: 5800, waited_ms: 480 })
      write_file("/proc/stat", stat_after([200, 0, 200, 200]))
    })

    expect result.exit_code == 2
    expect result.stdout.ends_with("\n\nNo verdict: uncounted work may be crowding processor 1.\n")
  })
}

// A cpuset is read after its threads, and may have changed since, so the two needn't agree.
test "whatever Linux shows, its recording is accepted and judged as the machine is" (
  allowed: Mask,
  cpuset: Mask,
  isolated: Mask,
  is_bound: Bool,
  is_idle: Bool,
) with scenarios {
  sim.set_max_delay(0ms)
  with_machine(() => {
    write_file("/sys/devices/system/cpu/online", "0-2\n")
    write_file("/sys/fs/cgroup/cpuset.cpus.isolated", line_of(isolated))
    write_file("/sys/fs/cgroup/cpuset.cpus.effective", line_of(cpuset))
    flags = if is_bound { 0x0420_8040 } else { 0 }
    for id in 101..=102 {
      put(FakeThread { id, flags, state: "R", allowed: line_of(allowed).trim() })
      write_file("/proc/100/task/{id}/cgroup", "0::/\n")
    }

    results = ["check", "record"].map(command => {
      write_file("/proc/stat", stat_after([0; 4]))
      run_while(command, () => if is_idle { write_file("/proc/stat", stat_after([200; 4])) })
    })

    (live, recording) = (results[0], results[1].stdout)
    expect live.stderr == "" and run_command("check --from -", input: recording) == live

    // The thread keeps the processors that Linux showed, and could be offered just its cpuset's.
    thread = machine.decode(recording).threads[1]
    expect thread.allowed.set == model.set_of(allowed)
    var others = copy (thread.cpuset else panic("the cpuset was lost")).set
    others.remove_all(thread.allowed.set)
    expect others == model.set_of(cpuset & ~allowed)
  })
}
