// What was measured on a machine in one window of time. Its JSON is the format of a recording.
import bitset { BitSet }
import json { Json }
import ./allocation { Load, Need, whole }
import ./cpus { Cpus }

pub type Id = Int where 1 <= it <= 4_194_304  // Linux's PID_MAX_LIMIT.

pub data Thread {
  id: Id,
  name: Text,
  process_id: Id,
  process_name: Text,
  ran: Load,
  waited: Load,
  allowed: Cpus,
  cpuset: Cpus? = none,    // The most that its control group lets it have, if that's known.
  is_bound: Bool = false,  // Linux refuses to change its processors, as for a kworker.
} where ran + waited <= whole, "ran and waited add up to more than 1000"

pub data Window {
  online: Cpus,
  isolated: Cpus = Cpus.empty(),  // Linux doesn't balance load to, from or among these.
  ended: Size = 0,  // How many threads ended during the measurement. Their demand is unknown.
  used: List<Load>? = none,  // How much each online processor wasn't idle, lowest first.
  overran: Bool = false,  // The window lasted over twice as long as was asked for.
  threads: List<Thread>,
}
  where has_distinct_ids(threads), "a thread is listed twice",
    if used is some(loads) { loads.size == online.set.list().size },
    "used must have one number for each online processor"

Window is Json { null_is_none = false }

fn has_distinct_ids(threads: [Thread]) -> Bool {
  claim result == threads.all_distinct(thread => thread.id)

  Set.of(threads.map(thread => thread.id)).size == threads.size
}

// Linux grants a thread no online processor outside its cpuset, unless the kernel has bound it.
pub spec fn keeps_to_cpuset(thread: Thread, online: Cpus) -> Bool {
  if not thread.is_bound and thread.cpuset is some(cpuset) {
    every cpu: Size {
      if thread.allowed.set.has(cpu) and online.set.has(cpu) { cpuset.set.has(cpu) }
    }
  } else {
    true
  }
}

pub spec fn keeps_to_cpusets(window: Window) -> Bool {
  every thread in window.threads { keeps_to_cpuset(thread, window.online) }
}

pub fn Thread.demand(self) -> Load { @ran + @waited }

// The online processors that the thread is allowed, though its cpuset wouldn't grant them.
pub fn Thread.beyond_cpuset(self, online: Cpus) -> BitSet {
  claim every cpu: Size {
    result.has(cpu)
      == (not @is_bound
        and @cpuset is some(cpuset)
        and @allowed.set.has(cpu)
        and online.set.has(cpu)
        and not cpuset.set.has(cpu))
  }

  if @is_bound { return BitSet.new() }
  cpuset = @cpuset else return BitSet.new()
  var beyond = copy @allowed.set
  beyond.retain_all(online.set)
  beyond.remove_all(cpuset.set)
  beyond
}

// A thread's set can name processors that are switched off, and those give it nothing.
pub fn Window.need_of(self, thread: Thread) -> Need {
  claim result.demand == thread.ran + thread.waited
  claim every cpu: Size {
    result.allowed.has(cpu) == (thread.allowed.set.has(cpu) and @online.set.has(cpu))
  }

  var allowed = copy thread.allowed.set
  allowed.retain_all(@online.set)
  Need { demand: thread.demand(), allowed }
}

// Puts each thread on a line of its own, so that a recording is easy to search and to edit. It only
// has `overran` if that's true.
//
// It's safe to edit the JSON as text, since no name can hold either pattern. Each has a whole key,
// with its quotes and its colon. A quote inside a name is escaped, and the one that ends it is
// never followed by a colon. The patterns do rely on `id` being a thread's first field, and on
// `overran` not being a window's last.
pub fn encode(window: Window) -> Text {
  json.encode(window).replace(`"overran":false,`, "").replace(`{"id":`, "\n" + `{"id":`) + "\n"
}

pub data BeyondCpuset { id: Id, cpu: Size }

pub BeyondCpuset is Shown {
  fn text(self) -> LogLine {
    "thread {@id} is allowed processor {@cpu}, which is outside its cpuset"
  }
}

pub fn decode(recording: [u8]) -> Window {
  claim if succeeds { keeps_to_cpusets(result) }

  window = json.decode_strict<Window>(recording)
  for thread in window.threads {
    if thread.beyond_cpuset(window.online).first_from(0) is some(cpu) {
      fail BeyondCpuset { id: thread.id, cpu }
    }
  }

  window
}
