import ./cpus { Cpus }
import ./readings

fn thread(name: Str) -> Thread {
  Thread {
    id: 811,
    name,
    process_id: 810,
    process_name: "sensord",
    ran: 0,
    waited: 0,
    allowed: Cpus { set: BitSet.of([0]) },
  }
}

test "a mark is an id, a name or the start of a name, of the thread or its process" {
  expect covers(each("811", "810", "can-rx", "sensord", "can-*", "sens*", "*"), thread("can-rx"))
  expect not covers(each("81", "812", "can", "can-rx2", "CAN-RX", "rx*", ""), thread("can-rx"))
}

test "a long name covers the part of it that Linux kept" {
  expect covers(each("strain-gauge-reader", "strain-gauge-read*"), thread("strain-gauge-re"))
  expect covers("kettenspannung-ü", thread("kettenspannung-"))
  expect covers("drehzahlsensorü", thread("drehzahlsensor"))
}

test "a long prefix doesn't cover a name that only begins like it" {
  // A kernel thread's isn't cut.
  expect covers("irq/128-enp3s0-rx*", thread("irq/128-enp3s0-rx-0"))
  expect not covers("irq/128-enp3s0-rx*", thread("irq/128-enp3s0-tx-0"))
  expect not covers("drehzahlsensorü*", thread("drehzahlsensor2"))
}

// The proofs take it that Linux's cut, once it's read from /proc, is `first_bytes(15)`.
test "wherever Linux cuts a name, that name and each start of it cover the thread" {
  given = "x".repeat(each(10..=16)) + each("", "a", " ", ")", "*", "ü", "€", "🚜") + each("", "-rx")
  stat = concat(["811 (", given.bytes.first_items(15), ") S" + " 0".repeat(19)])
  seen = thread(readings.parse_stat(stat)?.name else panic("not read"))
  expect seen.name == given.first_bytes(15)
  expect covers(given, seen) and not covers("y{given}", seen)
  for size in 0..=given.size {
    start = given.first_bytes(size)
    expect covers("{start}*", seen)
    if start.size < 15 { expect not covers("{start}y*", seen) }
  }
}

fn listed(text: Str) -> Cpus { cpus.parse(text) else panic("not a list of processors") }

// The processors 0 to 2 are online, and 2 and 4 are isolated.
fn hold_if_allowed(allowed: Text) -> Hold? {
  measured = Machine { online: listed("0-2"), isolated: listed("2,4"), threads: [] }
  hold_on(measured, Thread { ..thread("can-rx"), allowed: listed(allowed) }, [])
}

test "a thread is held if all the processors that it can use are isolated" {
  expect hold_if_allowed(each("2", "2-3", "2-4", "4")) == :isolated
  expect hold_if_allowed(each("0", "1-2", "1,4", "3", "3-4", "")) is none
}
