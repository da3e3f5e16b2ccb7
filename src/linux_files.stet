// Reads Linux's files in /proc and /sys.
import io
import ./cpus { Cpus }
import ./cpusets
import ./machine { Id }
import ./readings { Identity, Idle, Reading, Times }

// Why the machine couldn't be measured.
pub data Error { message: Text }

// This program's own process.
pub fn read_own() -> Identity { read_with("/proc/self/stat", readings.parse_stat) }

// Each thread's process and id. It leaves out this program, whose own work is no part of the
// machine's usual load.
pub fn list_threads(own_id: Id) -> List<(Id, Id)> {
  var listed = List<(Id, Id)>()
  for process_id in ids_in("/proc") {
    if process_id == own_id { continue }
    folder: Path = "/proc/{process_id}/task"
    for id in unless_ended(folder, () => threads_in(folder)) else [] {
      listed.push((process_id, id))
    }
  }

  listed
}

pub fn folder_of(process_id: Id, id: Id) -> Path { "/proc/{process_id}/task/{id}" }

// A thread can end at any moment, and reads then fail in several ways. If its folder is still
// there, the failure is real, and a verdict without that thread could be wrong.
pub fn unless_ended<T>(folder: Path, read: fn() -> T fails Error) -> T? {
  some(read()) catch e {
    if io.exists(folder) catch _ { fail e } { fail e }
    none
  }
}

pub fn has_thread(process_id: Id, id: Id) -> Bool {
  io.exists(folder_of(process_id, id)) catch e { fail Error { message: "{e}" } }
}

pub fn read_thread(folder: Path) -> Reading {
  Reading {
    identity: read_with("{folder}/stat", readings.parse_stat),
    status: read_with("{folder}/status", readings.parse_status),
    times: read_times(folder),
    at: Clock.monotonic(),
  }
}

pub fn read_times(folder: Path) -> Times {
  read_with("{folder}/schedstat", readings.parse_schedstat)
}

// It's empty if Linux has no control groups.
pub fn read_cgroup(folder: Path) -> List<u8> { read_if_present("{folder}/cgroup") else [] }

pub fn read_idle() -> Idle {
  Idle { ticks: read_with("/proc/stat", readings.parse_idle_ticks), at: Clock.monotonic() }
}

// Many threads share a control group, so this reads each group's cpuset just once.
pub type Cpusets { by_cgroup: Map<List<u8>, Cpus?> }

pub fn Cpusets.new() -> Cpusets { Cpusets { by_cgroup: Map() } }

pub fn Cpusets.find(edit self, cgroup: [u8]) -> Cpus? {
  if not @by_cgroup.has(cgroup) { @by_cgroup[cgroup] = read_cpuset(cgroup) }
  @by_cgroup[cgroup]
}

// Returns none if there are no cpusets, or they aren't mounted in the usual place.
fn read_cpuset(cgroup: [u8]) -> Cpus? {
  root: Path = "/sys/fs/cgroup"
  for file in cpusets.files_to_try(cgroup) {
    if read_cpus_if_present(try root.inside(file)) is some(cpuset) { return cpuset }
  }

  none
}

pub fn read_online() -> Cpus { read_with("/sys/devices/system/cpu/online", parse_cpus) }

// Those that were isolated at boot, and those in cpusets' isolated partitions, if Linux lists them.
pub fn read_isolated() -> Cpus {
  var isolated = read_with("/sys/devices/system/cpu/isolated", parse_cpus)
  if read_cpus_if_present("/sys/fs/cgroup/cpuset.cpus.isolated") is some(partitions) {
    isolated.set.add_all(partitions.set)
  }

  isolated
}

fn read_cpus_if_present(path: Path) -> Cpus? {
  line = try read_if_present(path)
  parse_cpus(line) else fail malformed(path)
}

fn read_if_present(path: Path) -> List<u8>? {
  some(io.read(path)) catch e {
    if e.reason is not :missing { fail Error { message: "{e}" } }
    none
  }
}

// If a thread ends during a listing, Linux can skip others. It's unlikely to skip the same twice.
fn threads_in(folder: Path) -> List<Id> { Set.of(ids_in(folder) + ids_in(folder)).keys() }

fn ids_in(folder: Path) -> List<Id> {
  names = io.list_names(folder) catch e { fail Error { message: "{e}" } }
  names.filter_map(name => Id.of(try name.to_int()))
}

fn read_with<T: Owned>(path: Path, parse: fn([u8]) -> T?) -> T {
  contents = io.read(path) catch e { fail Error { message: "{e}" } }
  parse(contents) else fail malformed(path)
}

fn malformed(path: Path) -> Error {
  Error { message: "\"{path}\" isn't in the form that Linux writes" }
}

fn parse_cpus(line: [u8]) -> Cpus? { cpus.parse(try line.trim().utf8()) }
