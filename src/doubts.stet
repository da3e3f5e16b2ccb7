// Signs that a machine may be dropping work, even if its threads' demand fits.
import ./machine { Machine, Thread }

pub spec fn uncounted_work(measured: Machine) -> Int {
  used = measured.used else return 0
  used.sum() - measured.threads.sum(thread => thread.ran)
}

spec fn can_use(measured: Machine, thread: Thread, cpu: Int) -> Bool {
  thread.allowed.set.has(cpu) and measured.online.set.has(cpu)
}

// A thread with no online processor is pinned to none. If it ran at all, that's an overload.
spec fn is_pinned(measured: Machine, thread: Thread, cpu: Int) -> Bool {
  can_use(measured, thread, cpu) and every other: Size {
    if can_use(measured, thread, other) { other == cpu }
  }
}

spec fn pinned_work(measured: Machine, threads: [Thread], cpu: Int) -> Int {
  threads.sum(thread => if is_pinned(measured, thread, cpu) { thread.ran } else { 0 })
}

pub spec fn is_cpu_in_doubt(measured: Machine, cpu: Int) -> Bool {
  uncounted_work(measured) >= 100
    and measured.used is some(used)
    and any at, online in measured.online.set.list() {
      online == cpu
        and used[at] >= 900
        and used[at] >= pinned_work(measured, measured.threads, cpu) + 100
    }
}

pub spec fn is_in_doubt(measured: Machine) -> Bool {
  any cpu: Size { is_cpu_in_doubt(measured, cpu) }
}
