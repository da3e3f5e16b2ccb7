fn thread(id: Id, allowed: Text) -> Thread {
  Thread {
    id,
    name: "worker",
    process_id: 1,
    process_name: "rig",
    ran: 1,
    waited: 0,
    allowed: cpus.parse(allowed) else panic("not a list of processors"),
  }
}

test "a thread's grants go in one command, since a second would undo the first" {
  threads = [thread(9, "1,8191"), thread(8, "0"), thread(7, "0")]
  grants = [Grant { id: 9, cpu: 2 }, Grant { id: 7, cpu: 3 }, Grant { id: 9, cpu: 64 }]
  expect commands_for(threads, grants).map(command => command.text())
    == ["taskset -pc 1-2,64,8191 9", "taskset -pc 0,3 7"]
}
