fn stat_named(name: [u8]) -> List<u8> {
  concat([
    "811 (",
    name,
    ") S 1 810 810 0 -1 4194368 105 0 0 0 7 3 0 0 20 0 3 0 4767 3133440 417\n",
  ])
}

test "a name may hold spaces, parentheses and line breaks" {
  name = each("can-rx", "", "a) R 1 (b", "x\ny", " (")
  expect parse_stat(stat_named(name)) == Identity { id: 811, name, started: 4767, is_bound: false }
}

test "a name needn't be UTF-8, and may be cut in the middle of a character" {
  expect parse_stat(stat_named(['a', 0xff, 'b']))?.name == "a\u{fffd}b"
  expect parse_stat(stat_named(['a', 0xc3]))?.name == "a"
}

test "a kernel thread that's bound to its processor is recognized" {
  stat = "14 (ksoftirqd/0) S 2 0 0 0 -1 69238848 0 0 0 0 1 0 0 0 20 0 1 0 13 0 0\n"
  expect parse_stat(stat) == Identity { id: 14, name: "ksoftirqd/0", started: 13, is_bound: true }
}

test "reads the state, the sleeps and the processors" {
  text = "Name:\tState: S\nState:\tR (running)\nCpus_allowed:\td\nCpus_allowed_list:\t0,2-3\n"
    + "nonvoluntary_ctxt_switches:\t9\nvoluntary_ctxt_switches:\t4\n"
  status = parse_status(text) else panic("not read")
  expect status.is_runnable and status.sleeps == 4 and "{status.allowed}" == "0,2-3"
  expect parse_status(text.replace("Cpus_allowed_list", "Other")) is none
}

test "reads the running and waiting time" {
  expect parse_schedstat("1500 250 3\n") == Times { ran_ns: 1500, waited_ns: 250 }
  expect parse_schedstat(each("", "1500", "-1 2 3", "18446744073709551615 0 0")) is none
}

test "no bytes make a parser panic" (bytes: List<u8>) {
  _ = (
    parse_stat(bytes),
    parse_stat(stat_named(bytes)),
    parse_status(bytes),
    parse_schedstat(bytes),
    parse_idle_ticks(concat(["cpu", bytes])),
  )
}

// Two readings of a thread that sleeps now and then, two seconds apart.
fn pair(ran: Duration, waited: Duration) -> (Reading, Reading) {
  first = Reading {
    identity: Identity { id: 811, name: "can-rx", started: 4767, is_bound: false },
    status: Status {
      is_runnable: true,
      sleeps: 4,
      allowed: cpus.parse("0") else panic("not read"),
    },
    times: Times { ran_ns: 7_000_000_000, waited_ns: 9_000_000_000 },
    at: Clock.monotonic(),
  }

  var last = first
  last.status.sleeps += 1
  last.times.ran_ns += ran.micros() * 1000
  last.times.waited_ns += waited.micros() * 1000
  last.at += 2s
  (first, last)
}

fn usage_after(ran: Duration, waited: Duration) -> Usage? {
  (first, last) = pair(ran, waited)
  usage_between(first, last)
}

test "demand is the share of the time spent running or waiting, rounded down" {
  expect usage_after(600ms, 200ms) == Usage { ran: 300, waited: 100 }
  expect usage_after(1999us, 0s) == Usage { ran: 0, waited: 0 }
  expect usage_after(1ms, 1ms) == Usage { ran: 0, waited: 1 }
}

test "a wait that began before the first reading can't make more than a whole processor" {
  expect usage_after(100ms, 8s) == Usage { ran: 50, waited: 950 }
  expect usage_after(2004ms, 0s) == Usage { ran: 1000, waited: 0 }
}

test "a thread that's shut out altogether has waited the whole time, unless it's asleep" {
  var (first, last) = pair(0s, 0s)
  last.status.sleeps = first.status.sleeps
  expect usage_between(first, last) == Usage { ran: 0, waited: 1000 }
  first.status.is_runnable = false
  last.status.is_runnable = false
  expect usage_between(first, last) == Usage { ran: 0, waited: 0 }
}

test "another thread with the same id isn't compared with the first" {
  var (first, last) = pair(1s, 0s)
  last.identity.started += 1
  expect usage_between(first, last) is none
  expect usage_after(-1s, 0s) is none
}

test "waiting for a disk is idle, and interrupts and stolen time aren't" {
  stat = "cpu  1 2 3 4 5 6 7 8 0 0\ncpu0 1 2 4 800 16 32 64 128 0 0\ncpu12 0 0 0 5 0\nintr 9 0\n"
  expect parse_idle_ticks(stat) == Map.of_pairs([(0, 816), (12, 5)])
  expect parse_idle_ticks(each("", "cpu  1 2 3 4 5\n", "cpu0 1 2 3 4\n", "cpu0 1 2 3 x 5\n"))
    is none
}

fn used_after(idle_ticks: Int, elapsed: Duration) -> Load? {
  first = Idle { ticks: Map.of_pairs([(3, 7000)]), at: Clock.monotonic() }
  last = Idle { ticks: Map.of_pairs([(3, 7000 + idle_ticks)]), at: first.at + elapsed }
  used_between(first, last, 3)
}

test used_after {
  0, 2s       => 1000
  80, 2s      => 600
  200, 2s     => 0
  201, 2s     => 0
  -1, 2s      => 1000
  1, 30ms     => 666
  1 << 61, 2s => 0
}
