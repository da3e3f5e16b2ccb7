// Measures the running machine, by reading every thread's counters at each end of each window.
import tasks
import ./allocation { Load }
import ./cpus { Cpus }
import ./edges { Edge, read_edge }
import ./execs
import ./linux_files { Error }
import ./machine { Id, Machine, Thread }
import ./readings { Counter, Identity, Idle, Usage }
import ./series { Series }
import ./surveys

pub fn measure(length: Duration, count: Int) -> Series {
  require length > 0s, count > 0
  claim if succeeds {
    result.windows.size == count and every each in result.windows { each.used is not none }
  }

  own = linux_files.read_own()
  start = Clock.monotonic()
  var edge = read_edge(own.id, surveys.opening_survey(own.id), length)

  // Reading an edge is this program's own work, so the first and the last are kept outside `used`.
  edge.idle = linux_files.read_idle()
  watch_waits(edit edge, length)
  var measured = Series.of(measure_next(edit edge, own, start, length, is_last: count == 1))
  for done in 1..count {
    invariant measured.windows.size == done

    next = measure_next(edit edge, own, start, length, is_last: done + 1 == count)
    measured.add(next) catch e { fail Error { message: "{e}, so please measure again" } }
  }

  measured
}

// Measures the window that starts at `edge`, and moves that to the window's end.
fn measure_next(
  edit edge: Edge,
  own: Identity,
  start: MonotonicTime,
  length: Duration,
  is_last: Bool,
) -> Machine {
  require length > 0s
  claim if succeeds { result.used is not none and machine.keeps_to_cpusets(result) }

  sleep(due(edge, length) - edge.surveyed.took - Clock.monotonic())
  surveyed = surveys.survey(own.id, edge.threads)
  sleep(due(edge, length) - Clock.monotonic())
  var after = read_edge(own.id, surveyed, length)
  if after.threads.all((_, seen) => seen.reading.times.ran_ns == 0) {
    fail Error { message: "no thread shows any running time, so this kernel isn't counting it" }
  }

  // A thread that never slept wanted the whole window, so only a later one needs its wait seen out.
  if is_last {
    after.waiting.retain(
      id => not (edge.reading(id) is some(first)
        and readings.never_slept(first, after.threads[id].reading))
    )
  }

  watch_waits(edit after, length)
  opened = readings.tick_after(own.started, edge.began - start)
  measured = machine_between(edge, after, opened, length)
  edge = after
  measured
}

// When the window that starts at `edge` should end. It's drawn out if reading the edge took over
// half of it.
fn due(edge: Edge, length: Duration) -> MonotonicTime {
  edge.idle.at + max(length, (edge.finished - edge.idle.at) * 2)
}

// Whether the window lasted over twice `length`. It lasts at least that once, so it also has for
// the last thread to be read, if the edge at its end took more than that again.
fn overran(before: Edge, after: Edge, length: Duration) -> Bool {
  after.idle.at - before.began > length * 2 or after.finished - after.began > length
}

// The window began no earlier than the tick `opened`.
fn machine_between(before: Edge, after: Edge, opened: Counter, length: Duration) -> Machine {
  claim if succeeds { result.used is not none and machine.keeps_to_cpusets(result) }

  var threads = List<Thread>(), followed = 0
  var known_cpusets = Map<List<u8>, Cpus?>()
  shut_out = Set.of(after.waiting)
  for id, seen in after.threads {
    last = after.reading(id) else continue
    leader = after.threads.get(seen.process_id) else continue  // The process ended as it was read.
    var usage: Usage? = none
    if before.reading(id) is some(first) {
      baseline = execs.baseline(first, seen.reading, before.surveyed, before.threads)
      usage = readings.usage_between(baseline, last)
    }

    if usage is not none {
      followed += 1
    } else if before.has(last.identity) {
      continue  // Another thread took over its id by exec, so it counts as ended.
    } else if last.identity.started >= opened {
      // It's no older than the window, so all that it has done was done there.
      usage = readings.usage_of_new(last, opened, last.at - before.began)
    } else if not before.threads.has(id) {
      fail Error { message: "thread {id} was missed at the start, so please measure again" }
    }

    counted = usage else continue
    Usage { ran, waited } = if shut_out.has(id) { counted.filled() } else { counted }
    if not known_cpusets.has(seen.cgroup) {
      known_cpusets[seen.cgroup] = linux_files.read_cpuset(seen.cgroup)
    }

    threads.push(Thread {
      id,
      name: last.identity.name,
      process_id: seen.process_id,
      process_name: leader.reading.identity.name,
      ran,
      waited,
      allowed: last.status.allowed,
      cpuset: known_cpusets[seen.cgroup],
      is_bound: last.identity.is_bound,
    })
  }

  threads.sort_by(thread => thread.id)
  online = linux_files.read_online()
  isolated = linux_files.read_isolated()
  used = online.set.list().map(cpu => used_on(cpu, before.idle, after.idle))
  threads = threads.map(thread => reconciled(thread, online))
  living = before.threads.count((_, seen) => not seen.has_ended())
  brief =
    after.threads.count((_, seen) => seen.has_ended() and not before.has(seen.reading.identity))
  Machine {
    online,
    isolated,
    ended: living - followed + brief,
    used,
    overran: overran(before, after, length),
    threads,
  }
}

// The cpuset that was found can lack processors that the thread had, as when it has just been
// narrowed. The thread's own set is what Linux went by, so those count as part of its cpuset.
fn reconciled(thread: Thread, online: Cpus) -> Thread {
  claim machine.keeps_to_cpuset(result, online)

  var cpuset = copy thread.cpuset else return thread
  cpuset.set.add_all(thread.beyond_cpuset(online))
  Thread { ..thread, cpuset }
}

// Watches the waiting threads until they get to run. Those that are left were still shut out after
// a whole window.
fn watch_waits(edit edge: Edge, length: Duration) {
  end = Clock.monotonic() + length
  while not edge.waiting.is_empty() {
    sleep(min(edge.next_look, end) - Clock.monotonic())
    is_over = Clock.monotonic() >= end
    edge.look(length)
    if is_over { break }
  }
}

fn sleep(time: Duration) {
  if time > 0s and tasks.sleep(time) is not :woke {
    fail Error { message: "the measurement was interrupted" }
  }
}

fn used_on(cpu: Size, first: Idle, last: Idle) -> Load {
  readings.used_between(first, last, cpu)
    else fail Error { message: "processor {cpu} wasn't online throughout, so please measure again" }
}
