// Signs that a machine may be dropping work, even if its threads' demand fits.
import ./machine { Thread, Window }

const notable = 100  // This much uncounted work, or waiting, is more than noise.
const nearly_full = 900

pub data Doubts {
  overran: Bool,          // The window ran long, so its averages may hide a burst.
  cpus: List<Size>,       // Uncounted work may be crowding these. They're lowest first.
  threads: List<Thread>,  // These waited, and Linux won't spread them. They're by rising id.
}

pub spec fn uncounted_work(window: Window) -> Int {
  used = window.used else return 0
  used.sum() - window.threads.sum(thread => thread.ran)
}

spec fn can_use(window: Window, thread: Thread, cpu: Int) -> Bool {
  thread.allowed.set.has(cpu) and window.online.set.has(cpu)
}

// A thread with no online processor is pinned to none. If it ran at all, that's an overload.
spec fn is_pinned(window: Window, thread: Thread, cpu: Int) -> Bool {
  can_use(window, thread, cpu) and every other: Size {
    if can_use(window, thread, other) { other == cpu }
  }
}

spec fn pinned_work(window: Window, cpu: Int) -> Int {
  window.threads.sum(thread => if is_pinned(window, thread, cpu) { thread.ran } else { 0 })
}

spec fn is_crowded(window: Window, cpu: Int, used: Int) -> Bool {
  used >= 900 and used >= pinned_work(window, cpu) + 100
}

pub spec fn is_cpu_in_doubt(window: Window, cpu: Int) -> Bool {
  uncounted_work(window) >= 100
    and window.used is some(used)
    and any at, online in window.online.set.list() {
      online == cpu and is_crowded(window, cpu, used[at])
    }
}

// It waited, and one of its processors is isolated, so that Linux won't move it to or from another.
pub spec fn is_thread_in_doubt(window: Window, thread: Thread) -> Bool {
  thread.waited >= 100 and any cpu: Size {
    can_use(window, thread, cpu)
      and window.isolated.set.has(cpu)
      and any other: Size { can_use(window, thread, other) and other != cpu }
  }
}

pub spec fn is_in_doubt(window: Window) -> Bool {
  window.overran
    or (any cpu: Size { is_cpu_in_doubt(window, cpu) })
    or any thread in window.threads { is_thread_in_doubt(window, thread) }
}

pub fn Doubts.is_empty(self) -> Bool { not @overran and @cpus.is_empty() and @threads.is_empty() }

pub spec fn are_all_of(found: Doubts, window: Window) -> Bool {
  found.overran == window.overran
    and (every cpu: Size { found.cpus.has(cpu) == is_cpu_in_doubt(window, cpu) })
    and is_permutation(
      found.threads,
      window.threads.filter(thread => is_thread_in_doubt(window, thread)),
    )
}

pub fn find(window: Window) -> Doubts {
  claim are_all_of(result, window)
  claim result.is_empty() == not is_in_doubt(window)

  threads = window.threads.filter(thread => waits_unspread(window, thread))
  Doubts {
    overran: window.overran,
    cpus: cpus_in_doubt(window),
    threads: threads.sorted_by(thread => thread.id),
  }
}

fn waits_unspread(window: Window, thread: Thread) -> Bool {
  claim result == is_thread_in_doubt(window, thread)

  thread.waited >= notable
    and window.isolated.set.has_any(window.need_of(thread).allowed)
    and only_cpu(window, thread) is none
}

// The processor time that no listed thread accounts for, or none if there's too little to mention.
pub fn uncounted(window: Window) -> Int? {
  claim (result is not none) == (uncounted_work(window) >= 100)
  claim if result is some(work) { work == uncounted_work(window) }

  used = try window.used
  work = used.sum(load => Int(load)) - window.threads.sum(thread => Int(thread.ran))
  if work >= notable { work } else { none }
}

fn cpus_in_doubt(window: Window) -> List<Size> {
  claim every cpu: Size { result.has(cpu) == is_cpu_in_doubt(window, cpu) }

  used = window.used else return []
  if uncounted(window) is none { return [] }
  pinned = pinned_work_by_cpu(window)
  online = window.online.set.list()
  var found = List<Size>()
  for at, cpu in online {
    invariant every listed in found { is_cpu_in_doubt(window, listed) }
    invariant every earlier in 0..at {
      if is_crowded(window, online[earlier], used[earlier]) { found.has(online[earlier]) }
    }

    if used[at] >= nearly_full and used[at] - (pinned.get(cpu) else 0) >= notable {
      found.push(cpu)
    }
  }

  found
}

fn pinned_work_by_cpu(window: Window) -> Map<Size, Int> {
  claim every cpu: Size { (result.get(cpu) else 0) == pinned_work(window, cpu) }

  var work = Map<Size, Int>()
  for thread in window.threads {
    if only_cpu(window, thread) is some(cpu) { work.get_or_insert(cpu, 0) += thread.ran }
  }

  work
}

fn only_cpu(window: Window, thread: Thread) -> Size? {
  claim every cpu: Size { (result == cpu) == is_pinned(window, thread, cpu) }

  own = window.need_of(thread).allowed
  lowest = try own.first_from(0)
  if own.first_from(lowest + 1) is none { lowest } else { none }
}
