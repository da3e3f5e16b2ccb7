// Signs that a machine may be dropping work, even if its threads' demand fits.
import ./machine { Machine, Thread }

const notable = 100  // This much uncounted work, or waiting, is more than noise.
const nearly_full = 900

pub data Doubts {
  overran: Bool,          // The window ran long, so its averages may hide a burst.
  cpus: List<Size>,       // Uncounted work may be crowding these. They're lowest first.
  threads: List<Thread>,  // These waited, and Linux won't spread them. They're by rising id.
}

pub spec fn uncounted_work(measured: Machine) -> Int {
  used = measured.used else return 0
  used.sum() - measured.threads.sum(thread => thread.ran)
}

spec fn can_use(measured: Machine, thread: Thread, cpu: Int) -> Bool {
  thread.allowed.set.has(cpu) and measured.online.set.has(cpu)
}

// A thread with no online processor is pinned to none. If it ran at all, that's an overload.
spec fn is_pinned(measured: Machine, thread: Thread, cpu: Int) -> Bool {
  can_use(measured, thread, cpu) and every other: Size {
    if can_use(measured, thread, other) { other == cpu }
  }
}

spec fn pinned_work(measured: Machine, cpu: Int) -> Int {
  measured.threads.sum(thread => if is_pinned(measured, thread, cpu) { thread.ran } else { 0 })
}

spec fn is_crowded(measured: Machine, cpu: Int, used: Int) -> Bool {
  used >= 900 and used >= pinned_work(measured, cpu) + 100
}

pub spec fn is_cpu_in_doubt(measured: Machine, cpu: Int) -> Bool {
  uncounted_work(measured) >= 100
    and measured.used is some(used)
    and any at, online in measured.online.set.list() {
      online == cpu and is_crowded(measured, cpu, used[at])
    }
}

// It waited, and one of its processors is isolated, so that Linux won't move it to or from another.
pub spec fn is_thread_in_doubt(measured: Machine, thread: Thread) -> Bool {
  thread.waited >= 100 and any cpu: Size {
    can_use(measured, thread, cpu)
      and measured.isolated.set.has(cpu)
      and any other: Size { can_use(measured, thread, other) and other != cpu }
  }
}

pub spec fn is_in_doubt(measured: Machine) -> Bool {
  measured.overran
    or (any cpu: Size { is_cpu_in_doubt(measured, cpu) })
    or any thread in measured.threads { is_thread_in_doubt(measured, thread) }
}

pub fn Doubts.is_empty(self) -> Bool { not @overran and @cpus.is_empty() and @threads.is_empty() }

pub spec fn are_all_of(found: Doubts, measured: Machine) -> Bool {
  found.overran == measured.overran
    and (every cpu: Size { found.cpus.has(cpu) == is_cpu_in_doubt(measured, cpu) })
    and is_permutation(
      found.threads,
      measured.threads.filter(thread => is_thread_in_doubt(measured, thread)),
    )
}

pub fn find(measured: Machine) -> Doubts {
  claim are_all_of(result, measured)
  claim result.is_empty() == not is_in_doubt(measured)

  threads = measured.threads.filter(thread => waits_unspread(measured, thread))
  Doubts {
    overran: measured.overran,
    cpus: cpus_in_doubt(measured),
    threads: threads.sorted_by(thread => thread.id),
  }
}

fn waits_unspread(measured: Machine, thread: Thread) -> Bool {
  claim result == is_thread_in_doubt(measured, thread)

  thread.waited >= notable
    and measured.isolated.set.has_any(measured.need_of(thread).allowed)
    and only_cpu(measured, thread) is none
}

// The processor time that no listed thread accounts for, or none if there's too little to mention.
pub fn uncounted(measured: Machine) -> Int? {
  claim (result is not none) == (uncounted_work(measured) >= 100)
  claim if result is some(work) { work == uncounted_work(measured) }

  used = try measured.used
  work = used.sum(load => Int(load)) - measured.threads.sum(thread => Int(thread.ran))
  if work >= notable { work } else { none }
}

fn cpus_in_doubt(measured: Machine) -> List<Size> {
  claim every cpu: Size { result.has(cpu) == is_cpu_in_doubt(measured, cpu) }

  used = measured.used else return []
  if uncounted(measured) is none { return [] }
  pinned = pinned_work_by_cpu(measured)
  online = measured.online.set.list()
  var found = List<Size>()
  for at, cpu in online {
    invariant every listed in found { is_cpu_in_doubt(measured, listed) }
    invariant every earlier in 0..at {
      if is_crowded(measured, online[earlier], used[earlier]) { found.has(online[earlier]) }
    }

    if used[at] >= nearly_full and used[at] - (pinned.get(cpu) else 0) >= notable {
      found.push(cpu)
    }
  }

  found
}

fn pinned_work_by_cpu(measured: Machine) -> Map<Size, Int> {
  claim every cpu: Size { (result.get(cpu) else 0) == pinned_work(measured, cpu) }

  var work = Map<Size, Int>()
  for thread in measured.threads {
    if only_cpu(measured, thread) is some(cpu) { work.get_or_insert(cpu, 0) += thread.ran }
  }

  work
}

fn only_cpu(measured: Machine, thread: Thread) -> Size? {
  claim every cpu: Size { (result == cpu) == is_pinned(measured, thread, cpu) }

  own = measured.need_of(thread).allowed
  lowest = try own.first_from(0)
  if own.first_from(lowest + 1) is none { lowest } else { none }
}
