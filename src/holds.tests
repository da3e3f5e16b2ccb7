import ./cpus { Cpus }

fn thread(name: Str) -> Thread {
  Thread {
    id: 811,
    name,
    process_id: 810,
    process_name: "sensord",
    ran: 0,
    waited: 0,
    allowed: Cpus { set: BitSet.of([0]) },
  }
}

test "a mark is an id, a name or the start of a name, of the thread or its process" {
  expect covers(each("811", "810", "can-rx", "sensord", "can-*", "sens*", "*"), thread("can-rx"))
  expect not covers(each("81", "812", "can", "can-rx2", "CAN-RX", "rx*", ""), thread("can-rx"))
}

test "a long name covers the part of it that Linux kept" {
  expect covers(each("strain-gauge-reader", "strain-gauge-read*"), thread("strain-gauge-re"))
  expect covers("kettenspannung-ü", thread("kettenspannung-"))
  expect covers("drehzahlsensorü", thread("drehzahlsensor"))
}
