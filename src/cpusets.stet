// Finds the cpuset that a thread is in. Linux quietly drops any processor outside it from a
// thread's set, so a suggestion has to stay inside.
import system

// Returns the files below /sys/fs/cgroup that may list the thread's cpuset, given its file
// `cgroup`. They're nearest first, since a group without its own is limited by the one above it.
pub fn files_to_try(cgroup: [u8]) -> List<Text> {
  var files = List<Text>()
  for line in cgroup.split('\n') {
    (_, some(rest)) = line.cut(':') else continue
    (controllers, some(group)) = rest.cut(':') else continue
    if controllers.split(',').any(name => name == "cpuset".bytes) {
      return upward("cpuset/", group, "cpuset.effective_cpus")  // Version 1.
    }

    if controllers.is_empty() { files = upward("", group, "cpuset.cpus.effective") }  // Version 2.
  }

  files
}

fn upward(mount: Str, group: [u8], file: Str) -> List<Text> {
  var folder = copy mount, files: List<Text> = [mount + file]
  for name in group.split('/') {
    if name.is_empty() { continue }
    if name == "..".bytes { return [] }  // It's outside this container's groups, and can't be seen.
    folder += "{system.decode_file_name(name)}/"
    files.push(folder + file)
  }

  files.reversed()
}

expect files_to_try("0::/rig.slice/a:b.service\n") == [
  "rig.slice/a:b.service/cpuset.cpus.effective",
  "rig.slice/cpuset.cpus.effective",
  "cpuset.cpus.effective",
]

expect files_to_try("4:cpu:/x\n3:cpuset:/rig\n0::/y\n")
  == ["cpuset/rig/cpuset.effective_cpus", "cpuset/cpuset.effective_cpus"]

expect files_to_try("0::/\n") == ["cpuset.cpus.effective"]
expect files_to_try("0::/../other\n").is_empty()
expect files_to_try("").is_empty()
