// These tests measure a simulated Linux, where it matters just when each thread is read.
import random
import ./timed_linux {
  Life, Pause, Spell, measure_among, never_ever, process, repeated, sleepers, working,
}
import ./machine { Window }

fn demand_in(window: Window) -> Int { window.threads.sum(thread => Int(thread.demand())) }

test "two processes that take turns aren't overloaded, however many threads sleep" {
  acquire = process(100, repeated(working(0, 300), 1000, 6000))
  compress = process(300, repeated(working(310, 600), 1000, 6000))
  measured = measure_among([acquire, compress] + sleepers(each(0, 400, 2000)), 200ms, 20)
  expect measured.windows.all(window => demand_in(window) <= 1000)
}

test "the reader beside a busy loop is short by about 600, however many threads sleep" {
  reader = process(100, repeated(working(0, 6), 10, 2000))
  hog = process(300, repeated(Spell { woke: 0, ran_from: 6000, slept: 10_000 }, 10, 2000))
  measured = measure_among([reader, hog] + sleepers(each(0, 400, 2000)), 200ms, 5)
  expect measured.windows.all(window => 1570 <= demand_in(window) <= 1630)
}

// Some threads take turns on the processor, and may wait for theirs. Their ids are on both sides of
// the sleepers'. Each starts with its first turn, or else is old and may have done nothing so far.
fn random_turns(edit rng: random.Rng, lengths_ms: [Int]) -> List<Life> {
  var lives = List.filled_by(2 + rng.below(4), at => process(100 + 200 * (at % 2) + at, []))
  var now = -1000 * rng.below(300), last = -1
  while now < 2_500_000 {
    at = (last + 1 + rng.below(lives.size - 1)) % lives.size
    ran_from = now + 1000 * [0, 0, 0, rng.below(60)][rng.below(4)]
    slept = ran_from + 1000 * lengths_ms[rng.below(lengths_ms.size)]
    if lives[at].spells.is_empty() and rng.below(2) == 0 { lives[at].born = now }
    lives[at].spells.push(Spell { woke: now, ran_from, slept })
    now = slept + 1000 * [0, 0, 10, rng.below(200)][rng.below(4)]
    last = at
  }

  lives
}

fn demand_of(window: Window, id: Int) -> Int {
  window.threads.sum(thread => if thread.id == id { Int(thread.demand()) } else { 0 })
}

// A wait that crosses an end of the window may be out by a hundredth of the window, and 2,000
// threads take 2 ms to list, which is another.
const tolerance = 25

test "whatever sleeps between them, all threads are measured over the same time" (seed: u64) {
  var rng = random.new(seed)

  // A thread that has never worked can't be told from the sleepers, so its turns outlast an edge.
  has_worked = rng.below(2) == 0
  var lives = random_turns(edit rng, if has_worked { [3, 20, 100, 300] } else { [150, 300] })
  for edit life in lives {
    if has_worked and life.born < -1_000_000 { life.spells.insert(0, working(-9000, -8999)) }
  }

  measured = measure_among(lives + sleepers(20 * rng.below(101)), 200ms, 6)
  for at, window in measured.windows {
    (from, to) = (measured.edges[at], measured.edges[at + 1])
    expect demand_in(window) <= 1000 + tolerance

    // The processors' first window leaves out the first reading of the threads.
    if at == 0 { continue }
    for life in lives {
      truth = 1000 * life.runnable_time(from, to) / (to - from)
      expect (demand_of(window, life.id) - truth).abs() <= tolerance
    }
  }
}

test "even a thread that's read late loses no work, and isn't charged for any from before" (
  seed: u64,
) {
  var rng = random.new(seed)
  lives = random_turns(edit rng, [3, 20])
  measured = measure_among(lives + sleepers(2000), 200ms, 6)
  for life in lives {
    // From each window on, it's charged at most what it ran from then on.
    var charged = 0
    for at in reverse 1..6 {
      ran = measured.windows[at].threads.sum(one => if one.id == life.id {
        Int(one.ran)
      } else {
        0
      })

      charged += ran * (measured.edges[at + 1] - measured.edges[at]) / 1000
      expect charged <= life.running_time(measured.edges[at], measured.edges[6] + 100_000) + 100
    }

    // It's charged at least what it ran in the middle, less rounding.
    expect charged >= life.running_time(measured.edges[1] + 100_000, measured.edges[6]) - 1100
  }
}

// A process of a few threads, which end at any time or never. Each is reaped at once or never,
// except that Linux keeps the first until all the others are gone.
fn random_process(process_id: Int, edit rng: random.Rng) -> List<Life> {
  var lives = List<Life>()
  for id in process_id..=process_id + rng.below(3) {
    died =
      [-5000, 50_000 + rng.below(1_200_000), 300_000 + rng.below(50_000), never_ever][rng.below(4)]
    spells = if rng.below(2) == 0 { [] } else { repeated(working(0, 2), 20, 1500) }
    lives.push(Life {
      id,
      process_id,
      spells: spells.filter(spell => spell.slept <= died),
      died,
      reaped: [died, never_ever][rng.below(2)],
    })
  }

  lives[0].reaped = lives.map(life => life.reaped).max() else never_ever
  lives
}

test "a thread that has ended is unlisted, and counts as ended once, in that window" (seed: u64) {
  var rng = random.new(seed), lives = List<Life>()
  for process_id in [100, 110, 300, 310] { lives.append(random_process(process_id, edit rng)) }

  // This one starts and ends within the second window, and is never reaped.
  brief = Life { id: 400, process_id: 400, born: 450_000, died: 451_000 }
  measured = measure_among(lives + [brief] + sleepers(40 * rng.below(11)), 300ms, 4)
  var living = lives.count(life => life.died > 0)
  for at, window in measured.windows {
    end = measured.edges[at + 1]
    expect window.threads.all(thread => thread.id != brief.id)
    var listed = 0
    for life in lives {
      thread = window.threads.first_where(thread => thread.id == life.id) else {
        expect life.died < end + 25_000  // It may have ended while the threads were being read.
        continue
      }

      expect life.died > end
      expect thread.process_id == life.process_id and thread.process_name == "t{life.process_id}"
      listed += 1
    }

    expect window.ended == living - listed + if at == 1 { 1 } else { 0 }
    living = listed
  }
}

fn ran_long(window: Window) -> Bool { machine.encode(window).contains(`"overran":true`) }

test "wherever the tool is paused, a window is in doubt or else true to its length" {
  lives = [process(100, repeated(working(0, 150), 450, 3000)), process(300, [])]
  pause = Pause { after_steps: each(0..250), time: each(90_000, 210_000, 1_000_000) }
  measured = measure_among(lives, 200ms, 3, pause)

  // The last step is past the end, so every one has been tried.
  if pause.after_steps == 249 { expect measured == measure_among(lives, 200ms, 3) }
  for at, window in measured.windows {
    (from, to) = (measured.edges[at], measured.edges[at + 1])
    if ran_long(window) {
      expect pause.time > 200_000
    } else {
      expect to - from <= 400_000
      truth = 1000 * lives[0].runnable_time(from, to) / (to - from)
      if pause.time > 200_000 { expect (demand_of(window, 100) - truth).abs() <= tolerance }
    }
  }
}

test "a window that's drawn out by slow reading is in doubt once that doubles it" {
  (count, is_doubled) = each((2000, false), (6000, true))
  measured = measure_among(sleepers(count), 200ms, 3)
  expect measured.windows.all(window => ran_long(window) == is_doubled)
}

// Now and then it waits, works and sleeps, until the time `end`.
fn random_spells(edit rng: random.Rng, from: Int, end: Int) -> List<Spell> {
  var spells = List<Spell>(), now = from
  most_sleep = [10_000, 500_000, 20_000_000][rng.below(3)]
  loop {
    woke = now + rng.below(most_sleep)
    ran_from = woke + [0, rng.below(20_000)][rng.below(2)]
    now = ran_from + 1000 + rng.below(100_000)
    if now > end { return spells }
    spells.push(Spell { woke, ran_from, slept: now })
  }
}

test "whenever a thread calls exec, nobody is charged for work from before a window" (seed: u64) {
  var rng = random.new(seed)
  (born, exec) = (
    -3_000_000,
    [rng.below(800_000), 60_000 + rng.below(80_000), 340_000 + rng.below(90_000)][rng.below(3)],
  )
  var first = Life {
    id: 300,
    process_id: 300,
    born,
    died: [exec, -1000][rng.below(2)],
    reaped: exec,
  }

  first.spells = random_spells(edit rng, born, first.died)

  // Linux wakes the first thread to end it.
  if first.died == exec {
    first.spells.retain(spell => spell.slept < exec - 20_000)
    first.spells.push(Spell { woke: exec - 20_000, ran_from: exec, slept: exec })
  }

  worked_until = [-1000, exec, 1_500_000][rng.below(3)]
  second = Life {
    ..first,
    id: 301,
    died: exec,
    spells: random_spells(edit rng, born, worked_until),
  }

  program = Life { ..second, id: 300, took_id: exec, died: never_ever, reaped: never_ever }
  lives = [first, second, program] + sleepers(40 * rng.below(51))
  measured = measure_among(lives, 200ms, 5, tool_born: [0, -9_000_000][rng.below(2)])
  for at, window in measured.windows {
    (from, to) = (if at == 0 { 0 } else { measured.edges[at] }, measured.edges[at + 1])

    // A thread that's read among the sleepers may be charged for work from just after the window.
    wanted = [first, second].sum(life => life.runnable_time(from, to + 90_000))
    length = to - measured.edges[at]
    expect demand_of(window, 300) <= 1000 * wanted / length + tolerance

    // A living thread is only left out around the exec.
    if exec < from or first.died > to + 200_000 {
      expect window.threads.any(thread => thread.id == 300)
    }
  }
}
