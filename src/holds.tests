import ./readings

fn thread(name: Str) -> Thread {
  Thread {
    id: 811,
    name,
    process_id: 810,
    process_name: "sensord",
    ran: 0,
    waited: 0,
    allowed: cpus.Cpus { set: BitSet.of([0]) },
  }
}

test "a mark is an id, a name or the start of a name, of the thread or its process" {
  expect covers(each("811", "810", "can-rx", "sensord", "can-*", "sens*", "*"), thread("can-rx"))
  expect not covers(each("81", "812", "can", "can-rx2", "CAN-RX", "rx*", ""), thread("can-rx"))
}

test "a long name covers the part of it that Linux kept" {
  expect covers(each("strain-gauge-reader", "strain-gauge-read*"), thread("strain-gauge-re"))
  expect covers("kettenspannung-ü", thread("kettenspannung-"))
  expect covers("drehzahlsensorü", thread("drehzahlsensor"))
}

test "a long prefix doesn't cover a name that only begins like it" {
  // A kernel thread's isn't cut.
  expect covers("irq/128-enp3s0-rx*", thread("irq/128-enp3s0-rx-0"))
  expect not covers("irq/128-enp3s0-rx*", thread("irq/128-enp3s0-tx-0"))
  expect not covers("drehzahlsensorü*", thread("drehzahlsensor2"))
}

// The proofs take it that Linux's cut, once it's read from /proc, is `first_bytes(15)`.
test "wherever Linux cuts a name, that name and each start of it cover the thread" {
  given = "x".repeat(each(10..=16)) + each("", "a", " ", ")", "*", "ü", "€", "🚜") + each("", "-rx")
  stat = concat(["811 (", given.bytes.first_items(15), ") S" + " 0".repeat(19)])
  seen = thread(readings.parse_stat(stat)?.name else panic("not read"))
  expect seen.name == given.first_bytes(15)
  expect covers(given, seen) and not covers("y{given}", seen)
  for size in 0..=given.size {
    start = given.first_bytes(size)
    expect covers("{start}*", seen)
    if start.size < 15 { expect not covers("{start}y*", seen) }
  }
}

fn listed(text: Str) -> cpus.Cpus { cpus.parse(text) else panic("not a list of processors") }

// The processors 0 to 2 are online, and 2 and 4 are isolated.
fn hold_if_allowed(allowed: Text) -> Hold? {
  window = Window { online: listed("0-2"), isolated: listed("2,4"), threads: [] }
  history = history_of(Series.of(window), [])
  hold_on(history, window, Thread { ..thread("can-rx"), allowed: listed(allowed) })
}

test "a thread is held if all the processors that it can use are isolated" {
  expect hold_if_allowed(each("2", "2-3", "2-4", "4")) == :isolated
  expect hold_if_allowed(each("0", "1-2", "1,4", "3", "3-4", "")) is none
}

// The hold on the thread in each window that lists it.
fn holds_through(sightings: [Thread?], marks: [Text] = []) -> List<Hold?> {
  windows = sightings.map(seen => Window {
    online: listed("0-2"),
    isolated: listed("2"),
    threads: if seen is some(one) { [one] } else { [] },
  })

  var measured = Series.of(windows[0])
  for window in windows[1..] { measured.add(window) }
  history = history_of(measured, marks)
  windows.flat_map(window => window.threads.map(one => hold_on(history, window, one)))
}

test "a mark that covers a thread in one window fixes it in all" {
  sightings: List<Thread?> = [thread("init"), thread("can-rx"), thread("idle")]
  expect holds_through(sightings, [each("init", "can-*", "idle")]) == [:marked, :marked, :marked]
}

test "starting late, missing a window, and changing name or demand don't hold a thread" {
  other = Thread { ..thread("worker"), process_name: "other", ran: 500, waited: 1 }
  expect holds_through([none, thread("can-rx"), none, other]) == [none, none]
}

test "a thread is held if it isn't the same in every window, or is gone by the last" {
  usual = thread("can-rx")
  odd = each(
    Thread { ..usual, process_id: 811 },
    Thread { ..usual, allowed: listed("0,7") },
    Thread { ..usual, cpuset: listed("0-2") },
  )

  expect holds_through([usual, odd, usual]) == [:changed, :changed, :changed]
  expect holds_through([usual, odd, none]) == [:gone, :gone]
}

test "being fixed, bound or isolated is said before being gone or changed, where it's true" {
  usual = thread("can-rx")
  expect holds_through([Thread { ..usual, is_bound: true }, usual]) == [:bound, :changed]
  expect holds_through([Thread { ..usual, allowed: listed("2") }, usual, none])
    == [:isolated, :gone]
  expect holds_through([usual, none], ["811"]) == [:marked]
}
