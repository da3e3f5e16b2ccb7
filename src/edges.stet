// The full reading of the threads and the processors, at one end of a window.
import ./execs
import ./linux_files
import ./machine { Id }
import ./readings { Identity, Idle, Reading }
import ./surveys { Seen, Survey }

// The next window starts from the very edge that ended the last, so no time falls between the two.
pub data Edge {
  surveyed: Survey,
  began: MonotonicTime,  // The rest was read between this and `finished`.
  idle: Idle,
  threads: Map<Id, Seen> = Map(),  // Some may have ended. A first thread still names its process.
  exec_baselines: Map<Id, Reading> = Map(),  // In dating back, these stand in for the survey's.
  finished: MonotonicTime,
  waiting: List<Id> = [],  // These were runnable, and haven't been seen to run since.
  next_look: MonotonicTime,
}

// The thread as it was when the edge began, or none if it has ended. If each had a window of its
// own, work from different times would add up to an overload.
pub fn Edge.reading(self, id: Id) -> Reading? {
  seen = try @threads.get(id)
  if seen.has_ended() { return none }
  earlier = @exec_baselines.get(id) else @surveyed.threads.get(id)?.reading
  readings.backdated(seen.reading, earlier, @began)
}

// Whether it has this very thread, alive or not.
pub fn Edge.has(self, identity: Identity) -> Bool {
  @threads.get(identity.id)?.reading.identity.started == identity.started
}

// Reads those that are at work, then any that have started since the survey, and then the rest.
// `length` is that of a window.
pub fn read_edge(own_id: Id, take surveyed: Survey, length: Duration) -> Edge {
  listed = surveyed.busiest_first.map(id => (surveyed.threads[id].process_id, id))
  at_work = surveyed.at_work
  began = Clock.monotonic()
  var edge = Edge {
    surveyed,
    began,
    idle: linux_files.read_idle(),
    finished: began,
    next_look: began + length / 100,
  }

  edge.read_threads(listed[..at_work], length)
  started = linux_files.list_threads(own_id).filter(((_, id)) => not edge.surveyed.threads.has(id))
  edge.read_threads(started, length)
  edge.read_threads(listed[at_work..], length)
  edge.finished = Clock.monotonic()
  edge
}

// A wait can only be split if it's seen to end, so those that were found waiting are watched
// meanwhile.
fn Edge.read_threads(edit self, listed: [(Id, Id)], length: Duration) {
  for (process_id, id) in listed {
    folder = linux_files.folder_of(process_id, id)
    seen = linux_files.unless_ended(folder, () => Seen {
      process_id,
      reading: linux_files.read_thread(folder),
      cgroup: linux_files.read_cgroup(folder),
    })
      else @surveyed.threads.get(id)?.ended()
      else continue

    // This can't be left until the reading is dated back, as the other threads may have ended by
    // then.
    if execs.could_take_over(@surveyed, id) and @surveyed.threads.get(id) is some(earlier) {
      @exec_baselines[id] = execs.baseline(earlier.reading, seen.reading, @surveyed, @threads)
    }

    if seen.reading.status.is_runnable { @waiting.push(id) }
    @threads[id] = seen
    if Clock.monotonic() >= @next_look { @look(length) }
  }
}

// If a waiting thread has now got to run, this adds the wait that it was in to its reading.
pub fn Edge.look(edit self, length: Duration) {
  start = Clock.monotonic()
  var still_waiting = List<Id>()
  for id in @waiting {
    folder = linux_files.folder_of(@threads[id].process_id, id)
    later = linux_files.unless_ended(folder, () => linux_files.read_thread(folder)) else continue
    first = execs.baseline(@threads[id].reading, later, @surveyed, @threads)
    if readings.never_slept(first, later) and first.times == later.times {
      still_waiting.push(id)
    } else {
      @threads[id].reading.times.waited_ns += readings.wait_before(first, later)
    }
  }

  @waiting = still_waiting

  // Looking takes a processor too, so it's kept to a tenth of the time.
  now = Clock.monotonic()
  @next_look = now + max(length / 100, (now - start) * 9)
}
