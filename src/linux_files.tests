// These tests change what Linux's files say, or keep them from being read.
import sim
import system { FakeDisk }
import server/scenarios { main_host, run_command, write_file }
import ./measure
import ./proc_files { stat_after }
import ./staged_linux {
  FakeThread, Mask, line_of, put, record_while, run_while, usages, with_machine,
}

test "neither a bound thread nor an isolated processor is suggested" with scenarios {
  with_machine(() => {
    write_file("/sys/devices/system/cpu/isolated", "1,3\n")
    put(FakeThread { id: 14, process_id: 14, state: "R", flags: 0x0420_8040 })
    put(FakeThread { id: 101, state: "R" })
    report = run_command("check").stdout
    expect report.contains(
      ":\n  taskset -pc 0,2 101\n\nIsolated, and so never suggested: processors 1,3."
    )
    expect run_command("check --fixed 101").stdout.contains("worker (14) is bound by the kernel.")
  })
}

test "a cpuset's isolated partition is as isolated as processors that were at boot" with scenarios {
  sim.set_max_delay(0ms)
  with_machine(() => {
    write_file("/sys/fs/cgroup/cpuset.cpus.isolated", "2-3\n")
    for id in 101..=102 { put(FakeThread { id, state: "R", allowed: "2-3" }) }
    result = run_while("check", () => write_file("/proc/stat", stat_after([200, 200, 200, 200])))
    expect result.exit_code == 2
    expect result.stdout.contains("thread 102 waited 1000, and Linux won't spread it over")

    for id in 101..=102 { put(FakeThread { id, state: "R", allowed: "2" }) }
    report = run_command("check").stdout
    expect report.contains("(101) is on isolated processors") and not report.contains("taskset")
  })
}

test "a processor is isolated exactly if Linux lists it so, in either place" (
  at_boot: Mask,
  in_partitions: Mask?,
) with scenarios {
  with_machine(() => {
    write_file("/sys/devices/system/cpu/isolated", line_of(at_boot))
    if in_partitions is some(mask) {
      write_file("/sys/fs/cgroup/cpuset.cpus.isolated", line_of(mask))
    }

    expect "{record_while(() => {}).isolated}\n" == line_of(at_boot | (in_partitions else 0))
  })
}

test "suggestions stay inside a thread's cpuset" with scenarios {
  with_machine(() => {
    write_file("/sys/fs/cgroup/cpuset.cpus.effective", "0-3\n")
    write_file("/sys/fs/cgroup/rig.slice/cpuset.cpus.effective", "0,3\n")
    for id in 101..=103 {
      put(FakeThread { id, state: "R" })
      write_file("/proc/100/task/{id}/cgroup", "0::/rig.slice/sensord.service\n")
    }

    report = run_command("check").stdout
    expect report.count("taskset") == 1 and report.contains("taskset -pc 0,3 10")
    expect report.contains("remaining 1000: 3 threads can't go beyond processors 0,3.")
    expect report.contains("worker (101) is kept to processors 0,3 by its cpuset.")
  })
}

test "a thread that Linux leaves out of a listing is still measured"
    with Fs, Disk, FileInfo, FileControl = FakeDisk.new() {
  Fs.files["/proc/self/stat"] = FakeThread { id: 900, started: 500 }.stat().into_bytes()
  Fs.files["/proc/stat"] = stat_after([0, 0, 0, 0]).into_bytes()
  Fs.files["/sys/devices/system/cpu/online"] = copy "0-3\n".bytes
  Fs.files["/sys/devices/system/cpu/isolated"] = copy "\n".bytes
  for thread in [FakeThread { id: 100 }, FakeThread { id: 101, state: "R" }] {
    for (path, contents) in thread.files() { Fs.files[path] = copy contents.bytes }
  }

  // The threads are listed three times at the start, and twice at the end.
  for _ in 0..5 {
    Fs.list.answer_next(:ok(["100"]))  // The processes.
    Fs.list.answer_next(:ok(["100"]))  // That process's threads.
    Fs.list.answer_next(:ok(["100", "101"]))
  }

  expect usages(measure.measure(2s, 1).windows[0]) == [(100, 0, 0), (101, 0, 1000)]
}

test "a process that ends between the listing and the reading is passed over" with scenarios {
  with_machine(() => {
    write_file("/proc/300/stat", "")
    expect usages(record_while(() => {})) == [(100, 0, 0)]
  })
}

test "there's no verdict if a live thread can't be measured" with scenarios {
  with_machine(() => {
    path = "/proc/100/task/100/schedstat"
    var message = path
    match each(0..4) {
      0 => scenarios.remove_file(path)
      1 => write_file(path, "nonsense")
      2 => main_host().edit_disk(disk => disk.denied.push(path))
      else => {
        write_file(path, "0 0 0\n")
        message = "this kernel isn't counting"
      }
    }

    result = run_command("check")
    expect result.exit_code == 2 and result.stdout == "" and result.stderr.contains(message)
  })
}

test "there's no verdict if a file about the processors can't be read" with scenarios {
  with_machine(() => {
    write_file("/proc/100/task/100/cgroup", "0::/\n")
    path = each(
      "/sys/fs/cgroup/cpuset.cpus.effective",
      "/sys/devices/system/cpu/online",
      "/sys/devices/system/cpu/isolated",
      "/sys/fs/cgroup/cpuset.cpus.isolated",
      "/proc/stat",
    )

    is_denied = each(true, false)
    write_file(path, if is_denied { "0\n" } else { "nonsense\n" })
    if is_denied { main_host().edit_disk(disk => disk.denied.push(path)) }
    result = run_command("check")
    expect result.exit_code == 2 and result.stdout == "" and result.stderr.contains(path)
  })
}
