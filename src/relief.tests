import ./model { Mask, Sketch, need }

// In these tests, a thread's id is its position plus 1.
fn grant(thread: Size, cpu: Size) -> Grant { Grant { id: thread + 1, cpu } }

fn sets(lists: [List<Size>]) -> List<BitSet> { lists.map(cpus => BitSet.of(cpus)) }

fn workload_of(needs: [Need], openable: [BitSet]) -> Workload {
  Workload(List.filled_by(needs.size, thread => Id(thread + 1)), needs, openable)
}

fn plan_one(needs: [Need], openable: [BitSet]) -> Plan { plan([workload_of(needs, openable)]) }

test "nothing is suggested when the demand fits" {
  expect plan_one([need(1000, [0])], sets([[0, 1]])).grants.is_empty()
}

test "one large thread is let out, and not several small ones" {
  needs = [need(900, [0]), need(200, [0]), need(200, [0]), need(200, [0])]
  found = plan_one(needs, sets([[1], [1], [1], [1]]))
  expect found.grants == [grant(0, 1)]
  expect found.losses == [Loss { place: 0, shortfall: 500 }]
    and found.outcomes[0].after.shortfall == 0
}

test "an idle processor is preferred to a busy one" {
  needs = [need(600, [0]), need(600, [0]), need(500, [1])]
  expect plan_one(needs, sets([[1, 2], [], []])).grants == [grant(0, 2)]
}

test "a thread outside the crowd makes room, when that's the only way" {
  needs = [need(1000, [0]), need(1000, [0]), need(1000, [1])]
  found = plan_one(needs, sets([[1], [], [2]]))
  expect found.grants == [grant(0, 1), grant(2, 2)] and found.outcomes[0].after.shortfall == 0
}

test "a way out that leads nowhere is dropped" {
  needs = [need(1000, [0]), need(1000, [0]), need(1000, [1]), need(1000, [2])]
  expect plan_one(needs, sets([[1, 2], [], [], [3]])).grants == [grant(0, 2), grant(3, 3)]
}

test "threads that can't be widened leave their own excess" {
  needs = [need(700, [0]), need(700, [0]), need(700, [0])]
  found = plan_one(needs, sets([[], [1], []]))
  expect found.grants == [grant(1, 1)]
  expect found.outcomes[0].after.shortfall == 400 and found.outcomes[0].stuck.threads == [0, 2]
}

test "on a full machine, every thread is part of what can't be relieved" {
  found = plan_one([need(1000, [0]), need(1000, [0]), need(1000, [1])], sets([[1], [1], [0]]))
  expect found.grants.is_empty()
    and found.outcomes[0].stuck == Crowd { threads: [0, 1, 2], cpus: [0, 1] }
}

fn model_shortfall(sketches: [Sketch], grants: [Grant]) -> Int {
  var wider = copy sketches
  for each in grants { wider[each.id - 1].mask |= 1 << each.cpu }
  model.shortfall(model.needs_of(wider))
}

// Each thread starts on one or two processors, so that most cases are overloaded.
test "by the model, the plan does all that can be done, and needs every grant" (
  threads: List<(model.Busyness, u8, u8, Mask)>,
) {
  sketches = threads.map(((busyness, first, second, _)) => Sketch {
    busyness,
    mask: (1 << (Int(first) % 5)) | (1 << (Int(second) % 2)),
  })

  var everything = copy sketches
  for at, thread in threads { everything[at].mask |= thread.3 }
  best = model_shortfall(everything, [])

  found = plan_one(model.needs_of(sketches), threads.map(thread => model.set_of(thread.3)))
  expect found.outcomes[0].after.shortfall == best
    and model_shortfall(sketches, found.grants) == best
  for at, skipped in found.grants {
    shortfall = model_shortfall(sketches, found.grants.filter(each => each != skipped))
    expect shortfall > best and shortfall == found.losses[at].shortfall
  }
}

// Two threads that may only use processor 0, of which the second could be given 1.
fn pair(first: allocation.Load, second: allocation.Load) -> Workload {
  workload_of([need(first, [0]), need(second, [0])], sets([[], [1]]))
}

test "one grant serves every window, and its loss is in the earliest where it matters most" {
  found = plan([pair(700, 500), pair(100, 0), pair(900, 700), pair(800, 800)])
  expect found.grants == [grant(1, 1)] and found.losses == [Loss { place: 2, shortfall: 600 }]
}

test "a loss goes by how much the shortfall rises, and not by how high it ends" {
  jammed = workload_of([need(600, [0]), need(500, [0]), need(1000, [2]), need(1000, [2])], sets([
    [],
    [1],
    [],
    [],
  ]))

  found = plan([jammed, pair(700, 500)])
  expect found.losses == [Loss { place: 1, shortfall: 200 }]
  expect found.outcomes.map(outcome => outcome.after.shortfall) == [1000, 0]
}

test "a grant for one window is dropped if another window's will do for both" {
  worst = workload_of([need(900, [0]), need(800, [0]), need(0, [0])], sets([[1], [1], []]))
  other = workload_of([need(0, [0]), need(800, [0]), need(300, [0])], sets([[1], [1], []]))
  expect plan([worst, other]).grants == [grant(1, 1)]
}

test "threads are matched by id, wherever a window has them" {
  late = Workload([2, 7], [need(500, [0]), need(900, [0])], sets([[1], []]))
  found = plan([pair(700, 500), Workload([], [], []), late])
  expect found.grants == [grant(1, 1)] and found.losses == [Loss { place: 2, shortfall: 400 }]
}
