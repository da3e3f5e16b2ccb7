fn need(demand: Load, allowed: [Size]) -> Need { Need { demand, allowed: BitSet.of(allowed) } }

fn share(thread: Size, cpu: Size, amount: Load) -> Share { Share { thread, cpu, amount } }

test "the check of an allocation refuses each kind of wrong one" {
  needs = [need(700, [0]), need(700, [0, 1])]
  expect check_allocation(needs, [share(0, 0, 700), share(1, 0, 300), share(1, 1, 400)])
  expect not check_allocation(needs, [share(0, 1, 1)])
  expect not check_allocation(needs, [share(2, 0, 1)])
  expect not check_allocation(needs, [share(1, 0, 300), share(1, 1, 401)])
  expect not check_allocation(needs, [share(0, 0, 700), share(1, 0, 301)])
}

test "the check of a crowd refuses a way out, and a thread that's counted twice" {
  needs = [need(700, [0]), need(700, [0, 1])]
  expect check_confined(needs, Crowd { threads: [0, 1], cpus: [0, 1] })
  expect not check_confined(needs, Crowd { threads: [0, 1], cpus: [0] })
  expect not check_confined(needs, Crowd { threads: [0, 0], cpus: [0] })
  expect not check_confined(needs, Crowd { threads: [2], cpus: [0] })
}
