// These tests measure threads that are kept waiting. Linux only counts a wait once it's over.
import random
import sim
import server/scenarios { start_command, write_file }
import ./machine
import ./staged_linux {
  FakeThread, end, put, record_while, run_while, usages, windows_in, with_machine,
}

test "a thread that's shut out by another is found, though its counters stand still"
    with scenarios {
  with_machine(() => {
    put(FakeThread { id: 101, state: "R" })
    put(FakeThread { id: 102, state: "R", name: "hog" })
    result = run_while("check --fixed hog", () => {
      put(FakeThread { id: 102, state: "R", name: "hog", ran_ms: 7000 })
    })

    expect result.exit_code == 1
    expect result.stdout.contains("Demand 2000, capacity 1000")
    expect result.stdout.ends_with(":\n  taskset -pc 0-1 101\n")
  })
}

test "a thread that starts in the window and is shut out at once isn't idle" with scenarios {
  sim.set_max_delay(0ms)
  with_machine(() => {
    window = record_while(() => {
      put(FakeThread { id: 101, started: 549, state: "R", ran_ms: 0 })
      put(FakeThread { id: 102, started: 549, state: "R", ran_ms: 201, waited_ms: 20 })
      put(FakeThread { id: 103, started: 549, state: "R", ran_ms: 201, sleeps: 1 })
      put(FakeThread { id: 104, started: 700, state: "R", ran_ms: 0 })  // It has only just started.

      // Half a second after the window, they all get their turns.
      scenarios.wait(1499ms)
      put(FakeThread { id: 101, started: 549, ran_ms: 1, waited_ms: 1999, sleeps: 1 })
      put(FakeThread { id: 102, started: 549, ran_ms: 202, waited_ms: 1798, sleeps: 1 })
      put(FakeThread { id: 103, started: 549, ran_ms: 202, waited_ms: 499, sleeps: 2 })
      put(FakeThread { id: 104, started: 700, ran_ms: 1, waited_ms: 499, sleeps: 1 })
    })

    expect usages(window)
      == [(100, 0, 0), (101, 0, 750), (102, 100, 650), (103, 100, 0), (104, 0, 0)]
  })
}

test "a thread that wakes in the window and is shut out to its end isn't idle" with scenarios {
  sim.set_max_delay(0ms)
  with_machine(() => {
    put(FakeThread { id: 101 })
    put(FakeThread { id: 102 })
    window = record_while(() => {
      put(FakeThread { id: 101, state: "R" })
      put(FakeThread { id: 102, state: "R" })

      // Half a second after the window, one of them gets its turn.
      scenarios.wait(1499ms)
      put(FakeThread { id: 101, ran_ms: 5001, waited_ms: 1499, sleeps: 1 })
    })

    expect usages(window) == [(100, 0, 0), (101, 0, 500), (102, 0, 1000)]
  })
}

test "a thread that ends or is replaced while it's watched keeps its reading" with scenarios {
  sim.set_max_delay(0ms)
  with_machine(() => {
    put(FakeThread { id: 101 })
    put(FakeThread { id: 102 })
    window = record_while(() => {
      for id in 101..=102 { put(FakeThread { id, state: "R", ran_ms: 5200 }) }
      put(FakeThread { id: 103, started: 549, state: "R", ran_ms: 0 })
      scenarios.wait(1499ms)
      end("/proc/100/task/101")
      end("/proc/100/task/103")
      put(FakeThread { id: 102, started: 740, state: "R", ran_ms: 5200, waited_ms: 900 })
    })

    expect usages(window) == [(100, 0, 0), (101, 100, 0), (102, 100, 0), (103, 0, 750)]
  })
}

test "a new thread that's shut out isn't idle if an old shell became the tool" with scenarios {
  with_machine(() => {
    write_file("/proc/self/stat", FakeThread { id: 900, started: 20 }.stat())
    window = record_while(() => put(FakeThread { id: 101, started: 600, state: "R", ran_ms: 0 }))
    expect usages(window) == [(100, 0, 0), (101, 0, 1000)]
  })
}

test "the part of a wait that came before the window isn't demand" with scenarios {
  sim.set_max_delay(0ms)
  with_machine(() => {
    put(FakeThread { id: 101, state: "R" })
    process = start_command("record")
    scenarios.wait(199ms)
    put(FakeThread { id: 101, ran_ms: 5001, waited_ms: 9000, sleeps: 1 })
    expect process.wait_for_exit(1m) == 0
    expect usages(machine.decode(process.stdout())) == [(100, 0, 0), (101, 0, 100)]
  })
}

// What a thread does for 10 ms.
type Tick = asleep | waiting | running

// At least 8 seconds, in spells of a few ticks or of up to 4 seconds.
fn random_life(edit rng: random.Rng) -> List<Tick> {
  var life = List<Tick>()
  while life.size < 800 {
    life.grow_by(rng.below(if rng.below(2) == 0 { 3 } else { 100 }), :asleep)
    life.grow_by(rng.below(if rng.below(3) == 0 { 400 } else { 20 }), :waiting)
    life.grow_by(1 + rng.below(10), :running)
  }

  life
}

// Counts as Linux does, which adds a wait only when it's over.
fn begin_tick(edit thread: FakeThread, life: [Tick], tick: Int) {
  (done, next) = (life[tick - 1], life[tick])
  if done is :running { thread.ran_ms += 10 }
  if done is :running and next is :asleep { thread.sleeps += 1 }
  if done is :waiting and next is :running {
    began = (life[..tick].find_last_where(earlier => earlier is not :waiting) else -1) + 1
    thread.waited_ms += 10 * (tick - began)
  }

  thread.state = if next is :asleep { "S" } else { "R" }
}

// Each window's demand is the part of it in which a random thread really was runnable.
fn expect_true_demand(seed: u64, count: Int) {
  sim.set_max_delay(0ms)
  var rng = random.new(seed), thread = FakeThread { id: 101 }
  life = random_life(edit rng) + random_life(edit rng)
  with_machine(() => {
    // The windows are 200 ticks each from 300 on, and fall a millisecond behind them.
    for tick in 1..=300 { begin_tick(edit thread, life, tick) }
    put(thread)
    process = start_command("record --count {count}")
    scenarios.wait(9ms)
    for tick in 301..=500 + 200 * count {
      earlier = copy thread
      begin_tick(edit thread, life, tick)
      if thread != earlier { put(thread) }
      scenarios.wait(10ms)
    }

    expect process.wait_for_exit(1m) == 0
    windows = windows_in(process.stdout())
    expect windows.size == count
    for at, window in windows {
      demand = Int(window.threads[1].demand())
      last = 500 + 200 * at
      if life[last..=last + 200].all(tick => tick is :waiting) {
        expect demand == 1000  // It's starved, and nothing shows since when.
      } else {
        // Each of its ends may be out by a hundredth of the window, and by one tick of running.
        expect (demand - 5 * life[last - 200..last].count(tick => tick is not :asleep)).abs() <= 15
      }
    }
  })
}

test "demand is the time that the thread really was runnable, in one window" (seed: u64)
    with scenarios {
  expect_true_demand(seed, 1)
}

test "demand is the time that the thread really was runnable, in a series" (seed: u64)
    with scenarios {
  expect_true_demand(seed, 3)
}
