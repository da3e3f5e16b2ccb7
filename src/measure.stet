// Measures the running machine, by reading every thread's counters at each end of each window.
import tasks
import ./allocation { Load }
import ./cpus { Cpus }
import ./linux_files { Error }
import ./machine { Id, Machine, Thread }
import ./readings { Counter, Identity, Idle, Reading, Times, Usage }
import ./series { Series }

const at_work_ns = 1_000_000  // A thread that only stirs gains less than this in a window.

// What was read at one end of a window. The next window starts from the very same readings, so no
// time falls between the two.
data Edge {
  surveyed: Survey,
  began: MonotonicTime,  // The rest was read between this and `finished`.
  idle: Idle,
  threads: Map<Id, Seen> = Map(),  // Some may have ended. A first thread still names its process.
  finished: MonotonicTime,
  waiting: List<Id> = [],  // These were runnable, and haven't been seen to run since.
  next_look: MonotonicTime,
}

// The thread as it was when the reading began, or none if it has ended. If each had a window of its
// own, work from different times would add up to an overload.
fn Edge.reading(self, id: Id) -> Reading? {
  seen = try @threads.get(id)
  if seen.has_ended() { return none }
  readings.backdated(seen.reading, @surveyed.threads.get(id)?.reading, @began)
}

// What to measure `later` from. That's `first`, unless another thread may have taken over its id by
// calling exec, which ends all the process's others.
fn Edge.baseline(self, first: Reading, later: Reading) -> Reading {
  process_id = first.identity.id
  others = @surveyed.others.get(process_id) else return first
  var times = first.times
  for id in others {
    times.allow_for((@threads.get(id) else @surveyed.threads[id]).reading, later)
  }

  if times == first.times or others.any(id => linux_files.has_thread(process_id, id)) {
    return first
  }

  Reading { ..first, times }
}

// Whether it has this very thread, alive or not.
fn Edge.has(self, identity: Identity) -> Bool {
  @threads.get(identity.id)?.reading.identity.started == identity.started
}

pub fn measure(window: Duration, count: Int) -> Series {
  require window > 0s, count > 0
  claim if succeeds {
    result.windows.size == count and every each in result.windows { each.used is not none }
  }

  own = linux_files.read_own()
  start = Clock.monotonic()
  var edge = read_edge(own.id, survey(own.id, survey(own.id, Map()).threads), window)

  // A scan is this program's own work, so the first and the last are kept outside `used`.
  edge.idle = linux_files.read_idle()
  edge.count_waits(window)
  var measured = Series.of(measure_next(edit edge, own, start, window, is_last: count == 1))
  for done in 1..count {
    invariant measured.windows.size == done

    next = measure_next(edit edge, own, start, window, is_last: done + 1 == count)
    measured.add(next) catch e { fail Error { message: "{e}, so please measure again" } }
  }

  measured
}

// Measures the window that starts at `edge`, and moves that to the window's end.
fn measure_next(
  edit edge: Edge,
  own: Identity,
  start: MonotonicTime,
  window: Duration,
  is_last: Bool,
) -> Machine {
  require window > 0s
  claim if succeeds { result.used is not none and machine.keeps_to_cpusets(result) }

  sleep(edge.due(window) - edge.surveyed.took - Clock.monotonic())
  surveyed = survey(own.id, edge.threads)
  sleep(edge.due(window) - Clock.monotonic())
  var after = read_edge(own.id, surveyed, window)
  if after.threads.all((_, seen) => seen.reading.times.ran_ns == 0) {
    fail Error { message: "no thread shows any running time, so this kernel isn't counting it" }
  }

  // A thread that never slept wanted the whole window, so only a later one needs its wait seen out.
  if is_last {
    after.waiting.retain(
      id => not (edge.reading(id) is some(first)
        and readings.never_slept(first, after.threads[id].reading))
    )
  }

  after.count_waits(window)
  opened = readings.tick_after(own.started, edge.began - start)
  measured = machine_between(edge, after, opened, window)
  edge = after
  measured
}

// When the window that starts here should end. It's drawn out if the scan took over half of it.
fn Edge.due(self, window: Duration) -> MonotonicTime {
  @idle.at + max(window, (@finished - @idle.at) * 2)
}

// Whether it lasted over twice `window`. It lasts at least one, so it also has for the last thread
// to be read, if the reading at its end took more than another.
fn overran(before: Edge, after: Edge, window: Duration) -> Bool {
  after.idle.at - before.began > window * 2 or after.finished - after.began > window
}

// The window began no earlier than the tick `opened`.
fn machine_between(before: Edge, after: Edge, opened: Counter, window: Duration) -> Machine {
  claim if succeeds { result.used is not none and machine.keeps_to_cpusets(result) }

  var threads = List<Thread>(), followed = 0
  var known_cpusets = Map<List<u8>, Cpus?>()
  shut_out = Set.of(after.waiting)
  for id, seen in after.threads {
    last = after.reading(id) else continue
    leader = after.threads.get(seen.process_id) else continue  // The process ended during the scan.
    var usage: Usage? = none
    if before.reading(id) is some(first) {
      usage = readings.usage_between(before.baseline(first, seen.reading), last)
    }

    if usage is not none {
      followed += 1
    } else if before.has(last.identity) {
      continue  // Another thread took over its id by exec, so it counts as ended.
    } else if last.identity.started >= opened {
      // It's no older than the window, so all that it has done was done there.
      usage = readings.usage_of_new(last, opened, last.at - before.began)
    } else if not before.threads.has(id) {
      fail Error { message: "thread {id} was missed at the start, so please measure again" }
    }

    counted = usage else continue
    Usage { ran, waited } = if shut_out.has(id) { counted.filled() } else { counted }
    if not known_cpusets.has(seen.cgroup) {
      known_cpusets[seen.cgroup] = linux_files.read_cpuset(seen.cgroup)
    }

    threads.push(Thread {
      id,
      name: last.identity.name,
      process_id: seen.process_id,
      process_name: leader.reading.identity.name,
      ran,
      waited,
      allowed: last.status.allowed,
      cpuset: known_cpusets[seen.cgroup],
      is_bound: last.identity.is_bound,
    })
  }

  threads.sort_by(thread => thread.id)
  online = linux_files.read_online()
  isolated = linux_files.read_isolated()
  used = online.set.list().map(cpu => used_on(cpu, before.idle, after.idle))
  threads = threads.map(thread => reconciled(thread, online))
  living = before.threads.count((_, seen) => not seen.has_ended())
  brief =
    after.threads.count((_, seen) => seen.has_ended() and not before.has(seen.reading.identity))
  Machine {
    online,
    isolated,
    ended: living - followed + brief,
    used,
    overran: overran(before, after, window),
    threads,
  }
}

// The cpuset that was found can lack processors that the thread had, as when it has just been
// narrowed. The thread's own set is what Linux went by, so those count as part of its cpuset.
fn reconciled(thread: Thread, online: Cpus) -> Thread {
  claim machine.keeps_to_cpuset(result, online)

  var cpuset = copy thread.cpuset else return thread
  cpuset.set.add_all(thread.beyond_cpuset(online))
  Thread { ..thread, cpuset }
}

data Seen { process_id: Id, reading: Reading, cgroup: List<u8> }

fn Seen.has_ended(self) -> Bool { @reading.status.has_ended }

fn Seen.ended(self) -> Seen {
  var gone = self
  gone.reading.status.is_runnable = false
  gone.reading.status.has_ended = true
  gone
}

// A first look at the threads, just before a window ends. It shows which are at work, so that those
// can be read together as it does, and it bounds what any other can have done by then.
data Survey {
  threads: Map<Id, Seen>,
  others: Map<Id, List<Id>> = Map(),  // Each process's threads but the first, if it has any.
  busiest_first: List<Id>,
  at_work: Size,
  took: Duration,
}

// A thread that hasn't run since it was `known` takes just one read.
fn survey(own_id: Id, known: Map<Id, Seen>) -> Survey {
  start = Clock.monotonic()
  var threads = Map<Id, Seen>(), others = Map<Id, List<Id>>(), gains = Map<Id, Int>()
  for (process_id, id) in linux_files.list_threads(own_id) {
    folder = linux_files.folder_of(process_id, id)
    last = known.get(id)?.reading
    reading = linux_files.unless_ended(folder, () => {
      if last is some(same) and linux_files.read_times(folder) == same.times {
        Reading { ..same, at: Clock.monotonic() }
      } else {
        linux_files.read_thread(folder)
      }
    }) else continue

    gains[id] = reading.times.total_ns() - (last?.times.total_ns() else 0)
    threads[id] = Seen { process_id, reading, cgroup: [] }
    if id != process_id { others.get_or_insert(process_id, []).push(id) }
  }

  // Of those that have been idle, one that has done more in its life is likelier to wake.
  busiest_first = threads.keys().sorted_by(id => (-gains[id], -threads[id].reading.times.ran_ns))
  at_work = gains.count((_, gain) => gain >= at_work_ns)
  Survey { threads, others, busiest_first, at_work, took: Clock.monotonic() - start }
}

// Reads those that are at work, then any that have started since the survey, and then the rest.
fn read_edge(own_id: Id, take surveyed: Survey, window: Duration) -> Edge {
  listed = surveyed.busiest_first.map(id => (surveyed.threads[id].process_id, id))
  at_work = surveyed.at_work
  began = Clock.monotonic()
  var edge = Edge {
    surveyed,
    began,
    idle: linux_files.read_idle(),
    finished: began,
    next_look: began + window / 100,
  }

  edge.scan(listed[..at_work], window)
  edge.scan(
    linux_files.list_threads(own_id).filter(((_, id)) => not edge.surveyed.threads.has(id)),
    window,
  )
  edge.scan(listed[at_work..], window)
  edge.finished = Clock.monotonic()
  edge
}

// A wait can only be split if it's seen to end, so those that were found waiting are watched
// meanwhile.
fn Edge.scan(edit self, listed: [(Id, Id)], window: Duration) {
  for (process_id, id) in listed {
    folder = linux_files.folder_of(process_id, id)
    seen = linux_files.unless_ended(folder, () => Seen {
      process_id,
      reading: linux_files.read_thread(folder),
      cgroup: linux_files.read_cgroup(folder),
    })
      else @surveyed.threads.get(id)?.ended()
      else continue

    if @surveyed.others.has(id) and @surveyed.threads.get(id) is some(earlier) {
      @surveyed.threads[id].reading = @baseline(earlier.reading, seen.reading)
    }

    if seen.reading.status.is_runnable { @waiting.push(id) }
    @threads[id] = seen
    if Clock.monotonic() >= @next_look { @look(window) }
  }
}

// Watches the waiting threads until they get to run. Those that are left were still shut out after
// a whole window.
fn Edge.count_waits(edit self, window: Duration) {
  end = Clock.monotonic() + window
  while not @waiting.is_empty() {
    sleep(min(@next_look, end) - Clock.monotonic())
    is_over = Clock.monotonic() >= end
    @look(window)
    if is_over { break }
  }
}

// If a waiting thread has now got to run, this adds the wait that it was in to its reading.
fn Edge.look(edit self, window: Duration) {
  start = Clock.monotonic()
  var still_waiting = List<Id>()
  for id in @waiting {
    folder = linux_files.folder_of(@threads[id].process_id, id)
    later = linux_files.unless_ended(folder, () => linux_files.read_thread(folder)) else continue
    first = @baseline(@threads[id].reading, later)
    if readings.never_slept(first, later) and first.times == later.times {
      still_waiting.push(id)
    } else {
      @threads[id].reading.times.waited_ns += readings.wait_before(first, later)
    }
  }

  @waiting = still_waiting

  // Looking takes a processor too, so it's kept to a tenth of the time.
  now = Clock.monotonic()
  @next_look = now + max(window / 100, (now - start) * 9)
}

fn sleep(time: Duration) {
  if time > 0s and tasks.sleep(time) is not :woke {
    fail Error { message: "the measurement was interrupted" }
  }
}

fn used_on(cpu: Size, first: Idle, last: Idle) -> Load {
  readings.used_between(first, last, cpu)
    else fail Error { message: "processor {cpu} wasn't online throughout, so please measure again" }
}
