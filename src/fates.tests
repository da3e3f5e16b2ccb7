// These tests measure threads that start or end.
import random
import sim
import server/scenarios { CommandResult, run_command }
import ./staged_linux {
  FakeThread, end, put, record_while, run_series, run_while, usages, windows_in, with_machine,
}
import ./timed_linux { Life, measure_among, never_ever, repeated, sleepers, working }

test "threads start and end, and ids are used again" with scenarios {
  sim.set_max_delay(0ms)
  with_machine(() => {
    put(FakeThread { id: 101 })
    put(FakeThread { id: 102 })
    put(FakeThread { id: 104 })
    put(FakeThread { id: 200, process_id: 200 })
    window = record_while(() => {
      end("/proc/100/task/101")
      end("/proc/200")
      put(FakeThread { id: 102, started: 600, ran_ms: 201 })
      put(FakeThread { id: 103, started: 600, ran_ms: 401, waited_ms: 200 })

      // An old thread took over this id by exec, and its lifetime's work says nothing about the
      // window.
      put(FakeThread { id: 104, ran_ms: 4000 })
    })

    expect usages(window) == [(100, 0, 0), (102, 100, 0), (103, 200, 100)]
    expect window.ended == 4
    report = run_command("check --from -", input: machine.encode(window)).stdout
    expect report.contains("That leaves out 4 threads that ended during the measurement.")
  })
}

test "a thread that starts in a later window is timed from that window's start" with scenarios {
  sim.set_max_delay(0ms)
  with_machine(() => {
    result = run_series("record", 3, number => if number == 2 {
      put(FakeThread { id: 101, started: 749, ran_ms: 400 })
      put(FakeThread { id: 102, started: 749, state: "R", ran_ms: 0 })
    } else if number == 3 {
      end("/proc/100/task/101")
      end("/proc/100/task/102")
    })

    windows = windows_in(result.stdout)
    expect usages(windows[1]) == [(100, 0, 0), (101, 200, 0), (102, 0, 750)]
    expect windows.map(window => (window.threads.size, window.ended)) == [(1, 0), (3, 0), (1, 2)]
  })
}

test "whenever an old thread comes into view, it's counted or there's no verdict" with scenarios {
  with_machine(() => {
    put(FakeThread { id: 101, state: "R" })
    (result, _) = sim.pause_at_file_operation(
      each(1..=80),
      1m,
      () => run_while("check", () => put(FakeThread { id: 102, state: "R" })),
      _ => put(FakeThread { id: 102, state: "R" }),
    )

    if result.exit_code == 1 {
      expect result.stdout.contains("Demand 2000, capacity 1000")
    } else {
      stderr = "too-many: thread 102 was missed at the start, so please measure again\n"
      expect result == CommandResult { exit_code: 2, stderr }
    }
  })
}

test "a process that has ended isn't widened, though its parent hasn't reaped it" with scenarios {
  sim.set_max_delay(0ms)
  with_machine(() => {
    reader = FakeThread { id: 101, name: "reader" }
    logger = FakeThread { id: 200, process_id: 200, name: "logger" }
    put(reader)
    put(logger)
    result = run_series("check", 3, number => {
      put(FakeThread { ..reader, ran_ms: 5000 + 1200 * number })
      state = if number == 1 { "S" } else { "Z" }
      put(FakeThread { ..logger, state, ran_ms: 5800, waited_ms: 1000 })
    })

    expect result.exit_code == 1 and result.stdout.ends_with(":\n  taskset -pc 0-1 101\n")
  })
}

test "a process's other threads keep its id and name once its first has ended" with scenarios {
  sim.set_max_delay(0ms)
  with_machine(() => {
    put(FakeThread { id: 101 })
    window = record_while(() => {
      put(FakeThread { id: 100, name: "sensord", state: each("Z", "X"), ran_ms: 5400 })
      put(FakeThread { id: 101, ran_ms: 5200 })
    })

    expect usages(window) == [(101, 100, 0)] and window.ended == 1
    expect window.threads[0].process_id == 100 and window.threads[0].process_name == "sensord"
  })
}

// A process of a few threads, which end at any time or never. Each is reaped at once or never,
// except that Linux keeps the first until all the others are gone.
fn random_process(process_id: Int, edit rng: random.Rng) -> List<Life> {
  var lives = List<Life>()
  for id in process_id..=process_id + rng.below(3) {
    died =
      [-5000, 50_000 + rng.below(1_200_000), 300_000 + rng.below(50_000), never_ever][rng.below(4)]
    spells = if rng.below(2) == 0 { [] } else { repeated(working(0, 2), 20, 1500) }
    lives.push(Life {
      id,
      process_id,
      spells: spells.filter(spell => spell.slept <= died),
      died,
      reaped: [died, never_ever][rng.below(2)],
    })
  }

  lives[0].reaped = lives.map(life => life.reaped).max() else never_ever
  lives
}

test "a thread that has ended is unlisted, and counts as ended once, in that window" (seed: u64) {
  var rng = random.new(seed), lives = List<Life>()
  for process_id in [100, 110, 300, 310] { lives.append(random_process(process_id, edit rng)) }

  // This one starts and ends within the second window, and is never reaped.
  brief = Life { id: 400, process_id: 400, born: 450_000, died: 451_000 }
  measured = measure_among(lives + [brief] + sleepers(40 * rng.below(11)), 300ms, 4)
  var living = lives.count(life => life.died > 0)
  for at, window in measured.windows {
    to = measured.edges[at + 1]
    expect window.threads.all(thread => thread.id != brief.id)
    var listed = 0
    for life in lives {
      thread = window.threads.first_where(thread => thread.id == life.id) else {
        expect life.died < to + 25_000  // It may have ended while the threads were being read.
        continue
      }

      expect life.died > to
      expect thread.process_id == life.process_id and thread.process_name == "t{life.process_id}"
      listed += 1
    }

    expect window.ended == living - listed + if at == 1 { 1 } else { 0 }
    living = listed
  }
}
