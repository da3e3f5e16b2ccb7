// These tests measure threads that call exec.
import random
import sim
import server/scenarios { write_file }
import ./proc_files { stat_after }
import ./staged_linux { FakeThread, end, put, record_while, run_while, usages, with_machine }
import ./timed_linux { Life, Spell, demand_of, measure_among, never_ever, sleepers, tolerance }

test "a thread that calls exec isn't charged for its earlier work" with scenarios {
  sim.set_max_delay(0ms)
  with_machine(() => {
    put(FakeThread { id: 101, name: "reader" })
    put(FakeThread { id: 200, process_id: 200, ran_ms: 10 })
    put(FakeThread { id: 201, process_id: 200, ran_ms: 2500 })
    result = run_while("check", () => {
      put(FakeThread { id: 101, name: "reader", ran_ms: 6200 })
      end("/proc/200/task/201")
      put(FakeThread { id: 200, process_id: 200, name: each("sleep", "worker"), ran_ms: 2501 })
      write_file("/proc/stat", stat_after([80, 200, 200, 200]))
    })

    expect result.exit_code == 0 and result.stdout.contains("Demand is 600 of 4000")
  })
}

test "a first thread still counts if its time can only be its own" with scenarios {
  sim.set_max_delay(0ms)
  with_machine(() => {
    // It has no other, or one that's behind it, stays ahead of it, or is still there.
    (other_ms, does_other_end) =
      each<(Int?, Bool)>((none, true), (4000, true), (7000, true), (5500, false))
    if other_ms is some(ran_ms) { put(FakeThread { id: 101, ran_ms }) }
    window = record_while(() => {
      put(FakeThread { id: 100, name: "new-program", ran_ms: 6000 })
      if does_other_end { end("/proc/100/task/101") }
    })

    expect usages(window)[0] == (100, 500, 0)
  })
}

test "a first thread that may have been replaced counts for what either would have done"
    with scenarios {
  sim.set_max_delay(0ms)
  with_machine(() => {
    put(FakeThread { id: 101, ran_ms: 5400 })
    window = record_while(() => {
      put(FakeThread { id: 100, ran_ms: 6000 })
      end("/proc/100/task/101")
    })

    expect usages(window) == [(100, 300, 0)] and window.ended == 1
  })
}

// Now and then it waits, works and sleeps, until the time `until`.
fn random_spells(edit rng: random.Rng, from: Int, until: Int) -> List<Spell> {
  var spells = List<Spell>(), now = from
  most_sleep = [10_000, 500_000, 20_000_000][rng.below(3)]
  loop {
    woke = now + rng.below(most_sleep)
    ran_from = woke + [0, rng.below(20_000)][rng.below(2)]
    now = ran_from + 1000 + rng.below(100_000)
    if now > until { return spells }
    spells.push(Spell { woke, ran_from, slept: now })
  }
}

test "whenever a thread calls exec, nobody is charged for work from before a window" (seed: u64) {
  var rng = random.new(seed)
  (born, exec) = (
    -3_000_000,
    [rng.below(800_000), 60_000 + rng.below(80_000), 340_000 + rng.below(90_000)][rng.below(3)],
  )
  var first = Life {
    id: 300,
    process_id: 300,
    born,
    died: [exec, -1000][rng.below(2)],
    reaped: exec,
  }

  first.spells = random_spells(edit rng, born, first.died)

  // Linux wakes the first thread to end it.
  if first.died == exec {
    first.spells.retain(spell => spell.slept < exec - 20_000)
    first.spells.push(Spell { woke: exec - 20_000, ran_from: exec, slept: exec })
  }

  worked_until = [-1000, exec, 1_500_000][rng.below(3)]
  second = Life {
    ..first,
    id: 301,
    died: exec,
    spells: random_spells(edit rng, born, worked_until),
  }

  program = Life { ..second, id: 300, took_id: exec, died: never_ever, reaped: never_ever }
  lives = [first, second, program] + sleepers(40 * rng.below(51))
  measured = measure_among(lives, 200ms, 5, tool_born: [0, -9_000_000][rng.below(2)])
  for at, window in measured.windows {
    (from, to) = (if at == 0 { 0 } else { measured.edges[at] }, measured.edges[at + 1])

    // A thread that's read among the sleepers may be charged for work from just after the window.
    wanted = [first, second].sum(life => life.runnable_time(from, to + 90_000))
    length = to - measured.edges[at]
    expect demand_of(window, 300) <= 1000 * wanted / length + tolerance

    // A living thread is only left out around the exec.
    if exec < from or first.died > to + 200_000 {
      expect window.threads.any(thread => thread.id == 300)
    }
  }
}
