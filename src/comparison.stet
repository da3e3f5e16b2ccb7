// Turns two edges into the window between them. What isn't a counter, such as a thread's cpuset or
// which processors are online, is read just once, now that the window is over.
import ./allocation { Load }
import ./cpus { Cpus }
import ./edges { Edge }
import ./fates
import ./linux_files { Error }
import ./machine { Id, Thread, Window }
import ./readings { Counter, Idle, Usage }

// The window began no earlier than the tick `opened`.
pub fn window_between(before: Edge, after: Edge, opened: Counter, overran: Bool) -> Window {
  claim if succeeds { result.used is not none and machine.keeps_to_cpusets(result) }

  (found, ended) = threads_between(before, after, opened)
  online = linux_files.read_online()
  isolated = linux_files.read_isolated()
  used = online.set.list().map(cpu => used_on(cpu, before.idle, after.idle))
  threads = found.map(thread => reconciled(thread, online))
  Window { online, isolated, ended, used, overran, threads }
}

// The threads to list, by rising id, and how many ended.
fn threads_between(before: Edge, after: Edge, opened: Counter) -> (List<Thread>, Size) {
  var threads = List<Thread>(), lasted = Set<Id>(), cpusets = linux_files.Cpusets()
  shut_out = Set.of(after.waiting)
  for id, seen in after.threads {
    counted = match fates.fate_of(id, seen, before, after, opened) {
      :lasted(usage) => {
        lasted.add(id)
        usage
      }
      :started(usage) => usage
      :ended | :replaced => continue
      :missed => fail Error {
        message: "thread {id} was missed at the start, so please measure again",
      }
    }

    Usage { ran, waited } = if shut_out.has(id) { counted.filled() } else { counted }
    threads.push(Thread {
      id,
      name: seen.reading.identity.name,
      process_id: seen.process_id,
      process_name: after.threads[seen.process_id].reading.identity.name,
      ran,
      waited,
      allowed: seen.reading.status.allowed,
      cpuset: cpusets.find(seen.cgroup),
      is_bound: seen.reading.identity.is_bound,
    })
  }

  threads.sort_by(thread => thread.id)
  (threads, fates.count_ended(before, after, lasted))
}

// The cpuset that was found can lack processors that the thread had, as when it has just been
// narrowed. The thread's own set is what Linux went by, so those count as part of its cpuset.
fn reconciled(thread: Thread, online: Cpus) -> Thread {
  claim machine.keeps_to_cpuset(result, online)

  var cpuset = copy thread.cpuset else return thread
  cpuset.set.add_all(thread.beyond_cpuset(online))
  Thread { ..thread, cpuset }
}

fn used_on(cpu: Size, first: Idle, last: Idle) -> Load {
  readings.used_between(first, last, cpu)
    else fail Error { message: "processor {cpu} wasn't online throughout, so please measure again" }
}
