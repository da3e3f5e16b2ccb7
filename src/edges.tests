// These tests measure threads among many sleepers, where it matters just when each is read.
import random
import ./machine { Window }
import ./timed_linux {
  Life, Spell, demand_of, measure_among, process, repeated, sleepers, tolerance, working,
}

fn demand_in(window: Window) -> Int { window.threads.sum(thread => Int(thread.demand())) }

test "two processes that take turns aren't overloaded, however many threads sleep" {
  acquire = process(100, repeated(working(0, 300), 1000, 6000))
  compress = process(300, repeated(working(310, 600), 1000, 6000))
  measured = measure_among([acquire, compress] + sleepers(each(0, 400, 2000)), 200ms, 20)
  expect measured.windows.all(window => demand_in(window) <= 1000)
}

test "the reader beside a busy loop is short by about 600, however many threads sleep" {
  reader = process(100, repeated(working(0, 6), 10, 2000))
  hog = process(300, repeated(Spell { woke: 0, ran_from: 6000, slept: 10_000 }, 10, 2000))
  measured = measure_among([reader, hog] + sleepers(each(0, 400, 2000)), 200ms, 5)
  expect measured.windows.all(window => 1570 <= demand_in(window) <= 1630)
}

// Some threads take turns on the processor, and may wait for theirs. Their ids are on both sides of
// the sleepers'. Each starts with its first turn, or else is old and may have done nothing so far.
fn random_turns(edit rng: random.Rng, lengths_ms: [Int]) -> List<Life> {
  var lives = List.filled_by(2 + rng.below(4), at => process(100 + 200 * (at % 2) + at, []))
  var now = -1000 * rng.below(300), last = -1
  while now < 2_500_000 {
    at = (last + 1 + rng.below(lives.size - 1)) % lives.size
    ran_from = now + 1000 * [0, 0, 0, rng.below(60)][rng.below(4)]
    slept = ran_from + 1000 * lengths_ms[rng.below(lengths_ms.size)]
    if lives[at].spells.is_empty() and rng.below(2) == 0 { lives[at].born = now }
    lives[at].spells.push(Spell { woke: now, ran_from, slept })
    now = slept + 1000 * [0, 0, 10, rng.below(200)][rng.below(4)]
    last = at
  }

  lives
}

test "whatever sleeps between them, all threads are measured over the same time" (seed: u64) {
  var rng = random.new(seed)

  // A thread that has never worked can't be told from the sleepers, so its turns outlast an edge.
  has_worked = rng.below(2) == 0
  var lives = random_turns(edit rng, if has_worked { [3, 20, 100, 300] } else { [150, 300] })
  for edit life in lives {
    if has_worked and life.born < -1_000_000 { life.spells.insert(0, working(-9000, -8999)) }
  }

  measured = measure_among(lives + sleepers(20 * rng.below(101)), 200ms, 6)
  for at, window in measured.windows {
    (from, to) = (measured.edges[at], measured.edges[at + 1])
    expect demand_in(window) <= 1000 + tolerance

    // The processors' first window leaves out the first reading of the threads.
    if at == 0 { continue }
    for life in lives {
      truth = 1000 * life.runnable_time(from, to) / (to - from)
      expect (demand_of(window, life.id) - truth).abs() <= tolerance
    }
  }
}

test "even a thread that's read late loses no work, and isn't charged for any from before" (
  seed: u64,
) {
  var rng = random.new(seed)
  lives = random_turns(edit rng, [3, 20])
  measured = measure_among(lives + sleepers(2000), 200ms, 6)
  for life in lives {
    // From each window on, it's charged at most what it ran from then on.
    var charged = 0
    for at in reverse 1..6 {
      ran = measured.windows[at].threads.sum(one => if one.id == life.id {
        Int(one.ran)
      } else {
        0
      })

      charged += ran * (measured.edges[at + 1] - measured.edges[at]) / 1000
      expect charged <= life.running_time(measured.edges[at], measured.edges[6] + 100_000) + 100
    }

    // It's charged at least what it ran in the middle, less rounding.
    expect charged >= life.running_time(measured.edges[1] + 100_000, measured.edges[6]) - 1100
  }
}
