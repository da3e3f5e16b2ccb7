test "a name that looks like the JSON around it is written as it is" {
  name = each(`{"id":`, `{`, `id":`, `"overran":false,`, `overran":false,`, `"overran`, `\`)
  online = Cpus { set: BitSet.of([0]) }
  thread = Thread {
    id: 1,
    name,
    process_id: 1,
    process_name: name,
    ran: 0,
    waited: 0,
    allowed: online,
  }

  window = Window { online, overran: each(false, true), threads: [thread] }
  expect decode(encode(window)) == window and encode(window).lines().size == 2
}
