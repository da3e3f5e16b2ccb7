import server/scenarios { CommandResult }
import ./recordings

test "a name that looks like the JSON around it is written as it is" {
  name = each(`{"id":`, `{`, `id":`, `"overran":false,`, `overran":false,`, `"overran`, `\`)
  online = Cpus { set: BitSet.of([0]) }
  thread = Thread {
    id: 1,
    name,
    process_id: 1,
    process_name: name,
    ran: 0,
    waited: 0,
    allowed: online,
  }

  window = Window { online, overran: each(false, true), threads: [thread] }
  expect decode(encode(window)) == window and encode(window).lines().size == 2
}

test "a recording that allows a thread more than its cpuset is refused" with scenarios {
  stderr = "too-many: -: thread 811 is allowed processor 1, which is outside its cpuset\n"
  recording = recordings.window("'online':'0-3'", [
    recordings.thread(811, "can-rx", 500, 400, "0-1", cpuset: "0"),
    recordings.thread(812, "gauges", 500, 400, "0-1", cpuset: "0"),
  ])
  recordings.expect_check([recording], "", CommandResult { exit_code: 2, stderr })
}
