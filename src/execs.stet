// When a thread calls exec, its process's other threads end, and it takes over the id and start
// time of the first. It keeps its own counters, and Linux doesn't say that this happened. So all
// its earlier work would look like a gain by the first thread.
//
// To prevent that, whatever works out a gain from two readings passes the earlier through
// `baseline`. That's done to date a reading back, to split a wait, and to find a window's usage.
import ./linux_files
import ./machine { Id }
import ./readings { Reading }
import ./surveys { Seen, Survey }

// Only the first thread of a process that has others can be taken over.
pub fn could_take_over(surveyed: Survey, id: Id) -> Bool { surveyed.others.has(id) }

// What to measure `later` from. That's `first`, unless all the process's other threads are gone. It
// then has the highest counters that `later` could have taken over from one of them. Those come
// from `read_since` if it has the thread, and otherwise from the survey.
pub fn baseline(
  first: Reading,
  later: Reading,
  surveyed: Survey,
  read_since: Map<Id, Seen>,
) -> Reading {
  process_id = first.identity.id
  others = surveyed.others.get(process_id) else return first
  var times = first.times
  for id in others {
    other = (read_since.get(id) else surveyed.threads[id]).reading
    if could_become(other, later) {
      times.ran_ns = max(times.ran_ns, other.times.ran_ns)
      times.waited_ns = max(times.waited_ns, other.times.waited_ns)
    }
  }

  if times == first.times or others.any(id => linux_files.has_thread(process_id, id)) {
    return first
  }

  Reading { ..first, times }
}

// A thread's counters never go down.
fn could_become(other: Reading, later: Reading) -> Bool {
  other.times.ran_ns <= later.times.ran_ns
    and other.times.waited_ns <= later.times.waited_ns
    and other.status.sleeps <= later.status.sleeps
}
