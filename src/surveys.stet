// A quick look at every thread, just before a window ends. It shows which are at work, so that
// those can be read together as it does, and it bounds what any other can have done by then.
import ./linux_files
import ./machine { Id }
import ./readings { Reading }

const at_work_ns = 1_000_000  // A thread that only stirs gains less than this in a window.

// A thread, as a survey or an edge found it. A survey leaves `cgroup` empty.
pub data Seen { process_id: Id, reading: Reading, cgroup: List<u8> }

pub fn Seen.has_ended(self) -> Bool { @reading.status.has_ended }

pub fn Seen.ended(self) -> Seen {
  var gone = self
  gone.reading.status.is_runnable = false
  gone.reading.status.has_ended = true
  gone
}

pub data Survey {
  threads: Map<Id, Seen>,
  others: Map<Id, List<Id>> = Map(),  // Each process's threads but the first, if it has any.
  busiest_first: List<Id>,
  at_work: Size,  // How many of `busiest_first` are at work.
  took: Duration,
}

// The survey before the first window. A thread is at work if it has gained since it was last known,
// so this takes two. After just one, any that had ever been busy would seem to be at work. The
// second also takes about as long as later ones will, which says when to start the next.
pub fn opening_survey(own_id: Id) -> Survey {
  lifetimes = survey(own_id, Map())
  survey(own_id, lifetimes.threads)
}

// A thread that hasn't run since it was `known` takes just one read.
pub fn survey(own_id: Id, known: Map<Id, Seen>) -> Survey {
  start = Clock.monotonic()
  var threads = Map<Id, Seen>(), others = Map<Id, List<Id>>(), gains = Map<Id, Int>()
  for (process_id, id) in linux_files.list_threads(own_id) {
    folder = linux_files.folder_of(process_id, id)
    last = known.get(id)?.reading
    reading = linux_files.unless_ended(folder, () => {
      if last is some(same) and linux_files.read_times(folder) == same.times {
        Reading { ..same, at: Clock.monotonic() }
      } else {
        linux_files.read_thread(folder)
      }
    }) else continue

    gains[id] = reading.times.total_ns() - (last?.times.total_ns() else 0)
    threads[id] = Seen { process_id, reading, cgroup: [] }
    if id != process_id { others.get_or_insert(process_id, []).push(id) }
  }

  // Of those that have been idle, one that has done more in its life is likelier to wake.
  busiest_first = threads.keys().sorted_by(id => (-gains[id], -threads[id].reading.times.ran_ns))
  at_work = gains.count((_, gain) => gain >= at_work_ns)
  Survey { threads, others, busiest_first, at_work, took: Clock.monotonic() - start }
}
