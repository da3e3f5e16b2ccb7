import ./model { Sketch, need }

fn groups_of(needs: [Need]) -> List<Crowd> { overloads(needs, solve(needs)) }

test "no threads fit, and so does a processor that's exactly full" {
  expect solve([]).shortfall == 0
  expect groups_of([need(600, [3]), need(400, [3])]).is_empty()
  expect solve([need(600, [3]), need(401, [3])]).shortfall == 1
}

test "a thread's time may be split between processors" {
  expect solve([need(666, [0, 1]), need(667, [0, 1]), need(667, [0, 1])]).shortfall == 0
}

test "overlapping sets are overloaded together, though each fits alone" {
  needs = [
    need(900, [0, 1]),
    need(900, [0, 1]),
    need(700, [1, 2]),
    need(700, [1, 2]),
    need(500, [0, 1, 2, 3]),
    need(0, [0]),
  ]
  expect groups_of(needs) == [Crowd { threads: [0, 1, 2, 3], cpus: [0, 1, 2] }]
  expect solve(needs).shortfall == 200
}

test "separate overloads are separate groups, worst first" {
  needs = [need(600, [0]), need(900, [8191]), need(600, [0]), need(900, [8191]), need(1000, [1])]
  expect groups_of(needs)
    == [Crowd { threads: [1, 3], cpus: [8191] }, Crowd { threads: [0, 2], cpus: [0] }]
}

test "a thread that has no processor is an overload by itself" {
  expect groups_of([need(5, [])]) == [Crowd { threads: [0], cpus: [] }]
}

test "the shortfall is the model's, and the groups account for all of it" (sketches: List<Sketch>) {
  needs = model.needs_of(sketches)
  solution = solve(needs)
  groups = overloads(needs, solution)
  expect solution.shortfall == model.shortfall(needs)
  expect groups.sum(group => group.demand(needs) - group.capacity()) == solution.shortfall
  expect groups.flat_map(group => group.threads).sorted() == solution.crowded.threads
  expect groups.flat_map(group => group.cpus).sorted() == solution.crowded.cpus
}

test "a later thread joins the groups that it overlaps" {
  sets: List<List<Size>> = [[0], [0], [2], [2], [4], [4], [0, 2]]
  needs = sets.map(cpus => need(1000, cpus))
  expect groups_of(needs)
    == [Crowd { threads: [0, 1, 2, 3, 6], cpus: [0, 2] }, Crowd { threads: [4, 5], cpus: [4] }]
}

// Most threads have one processor, so that there are often several groups.
test "the groups are the model's" (threads: List<(model.Busyness, u8)>, links: List<Sketch>) {
  pinned = threads.map(((busyness, cpu)) => Sketch { busyness, mask: 1 << (Int(cpu) % 5) })
  needs = model.needs_of(pinned + pinned + links.first_items(2))
  expect groups_of(needs).sorted_by(group => group.threads[0]) == model.groups(needs)
}
