// Helpers for tests that run the real main on recordings, which are written here with ' for ".
import server/scenarios { CommandResult, run_command }
import ./main

pub fn thread(
  id: Int,
  name: Str,
  ran: Int,
  waited: Int,
  allowed: Str,
  process: (Int, Str)? = none,
  cpuset: Str? = none,
  is_bound: Bool = false,
) -> Text {
  (process_id, process_name) = process else (id, name)
  var more = if cpuset is some(list) { ",'cpuset':'{list}'" } else { "" }
  if is_bound { more.add(",'is_bound':true") }
  "\{'id':{id},'name':'{name}','process_id':{process_id},'process_name':'{process_name}',"
    + "'ran':{ran},'waited':{waited},'allowed':'{allowed}'{more}}"
}

pub fn window(fields: Str, threads: [Text]) -> Text {
  "\{{fields},'threads':[{threads.join(",")}]}".replace("'", `"`)
}

pub fn expect_check(windows: [Text], options: Str, expected: CommandResult) {
  scenarios.run(main.main, autostart: false, () => {
    input = windows.join(each("", "\n", "\n\n"))
    expect run_command("check --from - {options}", input: input) == expected
  })
}

pub fn check_files(options: Str, files: [(Str, Text)], input: Str = "") -> CommandResult {
  var result = CommandResult {}
  scenarios.run(main.main, autostart: false, () => {
    for (name, contents) in files { scenarios.write_file(name, contents) }
    result = run_command("check {options}", input: input)
  })

  result
}

// What can-rx and logger each ran and waited, on processor 0 of these.
pub fn day(can_rx: (Int, Int), logger: (Int, Int), online: Str = "0-1") -> Text {
  threads = [
    thread(811, "can-rx", can_rx.0, can_rx.1, "0"),
    thread(920, "logger", logger.0, logger.1, "0"),
  ]

  window("'online':'{online}'", threads) + "\n"
}

pub fn quiet_day(online: Str = "0-1") -> Text { day((600, 0), (50, 0), online) }
