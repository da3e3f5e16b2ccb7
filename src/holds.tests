import ./cpus { Cpus }

fn thread(name: Str) -> Thread {
  Thread {
    id: 811,
    name,
    process_id: 810,
    process_name: "sensord",
    ran: 0,
    waited: 0,
    allowed: Cpus { set: BitSet.of([0]) },
  }
}

test "a mark is an id, a name or the start of a name, of the thread or its process" {
  expect covers(each("811", "810", "can-rx", "sensord", "can-*", "sens*", "*"), thread("can-rx"))
  expect not covers(each("81", "812", "can", "can-rx2", "CAN-RX", "rx*", ""), thread("can-rx"))
}

test "a long name covers the part of it that Linux kept" {
  expect covers(each("strain-gauge-reader", "strain-gauge-read*"), thread("strain-gauge-re"))
  expect covers("kettenspannung-ü", thread("kettenspannung-"))
  expect covers("drehzahlsensorü", thread("drehzahlsensor"))
}

fn listed(text: Str) -> Cpus { cpus.parse(text) else panic("not a list of processors") }

// The processors 0 to 2 are online, and 2 and 4 are isolated.
fn hold_if_allowed(allowed: Text) -> Hold? {
  measured = Machine { online: listed("0-2"), isolated: listed("2,4"), threads: [] }
  hold_on(measured, Thread { ..thread("can-rx"), allowed: listed(allowed) }, [])
}

test "a thread is held if all the processors that it can use are isolated" {
  expect hold_if_allowed(each("2", "2-3", "2-4", "4")) == :isolated
  expect hold_if_allowed(each("0", "1-2", "1,4", "3", "3-4", "")) is none
}
