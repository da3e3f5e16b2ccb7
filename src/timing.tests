// These tests measure a simulated Linux, where it matters just when each thread is read.
import ./linux { Life, Spell, measure_among, process, repeated, sleepers, working }
import ./machine { Machine }

fn demand_in(window: Machine) -> Int { window.threads.sum(thread => Int(thread.demand())) }

test "two processes that take turns aren't overloaded, however many threads sleep" {
  acquire = process(100, repeated(working(0, 300), 1000, 6000))
  compress = process(300, repeated(working(310, 600), 1000, 6000))
  measured = measure_among([acquire, compress] + sleepers(each(0, 400, 2000)), 200ms, 20)
  expect measured.windows.all(window => demand_in(window) <= 1000)
}

test "the reader beside a busy loop is short by about 600, however many threads sleep" {
  reader = process(100, repeated(working(0, 6), 10, 2000))
  hog = process(300, repeated(Spell { woke: 0, ran_from: 6000, slept: 10_000 }, 10, 2000))
  measured = measure_among([reader, hog] + sleepers(each(0, 400, 2000)), 200ms, 5)
  expect measured.windows.all(window => 1570 <= demand_in(window) <= 1630)
}
