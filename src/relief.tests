import ./model { Mask, Sketch, need }

fn grant(thread: Size, cpu: Size) -> Grant { Grant { thread, cpu } }

fn sets(lists: [List<Size>]) -> List<BitSet> { lists.map(cpus => BitSet.of(cpus)) }

test "nothing is suggested when the demand fits" {
  expect plan([need(1000, [0])], sets([[0, 1]])).grants.is_empty()
}

test "one large thread is let out, and not several small ones" {
  needs = [need(900, [0]), need(200, [0]), need(200, [0]), need(200, [0])]
  found = plan(needs, sets([[1], [1], [1], [1]]))
  expect found.grants == [grant(0, 1)]
  expect found.shortfalls_without == [500] and found.after.shortfall == 0
}

test "an idle processor is preferred to a busy one" {
  needs = [need(600, [0]), need(600, [0]), need(500, [1])]
  expect plan(needs, sets([[1, 2], [], []])).grants == [grant(0, 2)]
}

test "a thread outside the crowd makes room, when that's the only way" {
  needs = [need(1000, [0]), need(1000, [0]), need(1000, [1])]
  found = plan(needs, sets([[1], [], [2]]))
  expect found.grants == [grant(0, 1), grant(2, 2)] and found.after.shortfall == 0
}

test "a way out that leads nowhere is dropped" {
  needs = [need(1000, [0]), need(1000, [0]), need(1000, [1]), need(1000, [2])]
  expect plan(needs, sets([[1, 2], [], [], [3]])).grants == [grant(0, 2), grant(3, 3)]
}

test "threads that can't be widened leave their own excess" {
  needs = [need(700, [0]), need(700, [0]), need(700, [0])]
  found = plan(needs, sets([[], [1], []]))
  expect found.grants == [grant(1, 1)]
  expect found.after.shortfall == 400 and found.stuck.threads == [0, 2]
}

test "on a full machine, every thread is part of what can't be relieved" {
  found = plan([need(1000, [0]), need(1000, [0]), need(1000, [1])], sets([[1], [1], [0]]))
  expect found.grants.is_empty() and found.stuck == Crowd { threads: [0, 1, 2], cpus: [0, 1] }
}

fn model_shortfall(sketches: [Sketch], grants: [Grant]) -> Int {
  var wider = copy sketches
  for each in grants { wider[each.thread].mask |= 1 << each.cpu }
  model.shortfall(model.needs_of(wider))
}

// Each thread starts on one or two processors, so that most cases are overloaded.
test "by the model, the plan does all that can be done, and needs every grant" (
  threads: List<(model.Busyness, u8, u8, Mask)>,
) {
  sketches = threads.map(((busyness, first, second, _)) => Sketch {
    busyness,
    mask: (1 << (Int(first) % 5)) | (1 << (Int(second) % 2)),
  })

  var everything = copy sketches
  for at, thread in threads { everything[at].mask |= thread.3 }
  best = model_shortfall(everything, [])

  found = plan(model.needs_of(sketches), threads.map(thread => model.set_of(thread.3)))
  expect found.after.shortfall == best and model_shortfall(sketches, found.grants) == best
  for at, skipped in found.grants {
    shortfall = model_shortfall(sketches, found.grants.filter(each => each != skipped))
    expect shortfall > best and shortfall == found.shortfalls_without[at]
  }
}
