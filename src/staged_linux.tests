// A simulated Linux for the real main to run on. A test changes its files by hand while the tool
// sleeps. Where it matters just when each file is read, use timed_linux.tests.
import server/scenarios { CommandResult, main_host, start_command, write_file }
import ./cpus { Cpus }
import ./machine { Window }
import ./main
import ./model
import ./proc_files { stat_after }

pub data FakeThread {
  id: Int,
  process_id: Int = 100,
  name: Text = "worker",
  flags: Int = 0,
  started: Int = 10,
  state: Text = "S",
  sleeps: Int = 0,
  ran_ms: Int = 5000,
  waited_ms: Int = 0,
  allowed: Text = "0",
}

pub fn FakeThread.stat(self) -> Text { proc_files.stat(@id, @name, @state, @started, @flags) }

pub fn FakeThread.files(self) -> List<(Text, Text)> {
  folder = "/proc/{@process_id}/task/{@id}"
  [
    ("{folder}/stat", @stat()),
    ("{folder}/schedstat", proc_files.schedstat(@ran_ms * 1_000_000, @waited_ms * 1_000_000)),
    ("{folder}/status", proc_files.status(@state, @allowed, @sleeps)),
  ]
}

pub fn put(thread: FakeThread) {
  for (path, contents) in thread.files() { write_file(path, contents) }
}

pub fn end(folder: Str) {
  main_host().edit_disk(disk => {
    disk.files.retain((path, _) => not path.starts_with("{folder}/"))
    disk.folders.retain((path, _) => not "{path}/".starts_with("{folder}/"))
  })
}

// The machine has four processors, and the process 100. The tool is 900, and started at tick 500.
// No processor is ever idle, unless the scene says so.
pub fn with_machine(scene: fn()) {
  scenarios.run(main.main, autostart: false, () => {
    own = FakeThread { id: 900, process_id: 900, name: "too-many", started: 500, state: "R" }
    put(own)
    write_file("/proc/self/stat", own.stat())
    write_file("/proc/stat", stat_after([0, 0, 0, 0]))
    write_file("/sys/devices/system/cpu/online", "0-3\n")
    write_file("/sys/devices/system/cpu/isolated", "\n")
    put(FakeThread { id: 100, name: "sensord" })
    scene()
  })
}

pub fn run_while(arguments: Str, change: fn()) -> CommandResult {
  process = start_command(arguments)
  scenarios.wait(1s)
  change()
  exit_code = process.wait_for_exit(1m) else panic("it didn't end")
  CommandResult { exit_code, stdout: process.stdout(), stderr: process.stderr() }
}

pub fn record_while(change: fn()) -> Window { machine.decode(run_while("record", change).stdout) }

// Makes a change in the middle of each window of 2 seconds.
pub fn run_series(command: Str, count: Int, change: fn(Int)) -> CommandResult {
  run_while(
    "{command} --count {count}",
    () => for number in 1..=count {
      if number > 1 { scenarios.wait(2s) }
      change(number)
    },
  )
}

// Each window's recording starts a line of its own.
pub fn windows_in(recording: Str) -> List<Window> {
  recording.split_text("]}\n").filter(part => part != "").map(part => machine.decode(part + "]}"))
}

pub fn usages(window: Window) -> List<(Int, Int, Int)> {
  window.threads.map(thread => (Int(thread.id), Int(thread.ran), Int(thread.waited)))
}

// A set of the simulated machine's processors, with a bit for each.
pub type Mask = Int where 0 <= it < 16

pub fn line_of(mask: Int) -> Text { "{Cpus { set: model.set_of(mask) }}\n" }
