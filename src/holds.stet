// Which threads have to stay where they are, and where the others could go.
import bitset { BitSet }
import ./cpus
import ./machine { Id, Thread, Window }
import ./series { Series }

const kernel_name_bytes = 15  // Linux keeps this much of a thread's name.

// The mark is the name, or its start and a star, either in full or as Linux would have cut it.
pub spec fn is_mark_for(mark: Str, name: Str) -> Bool {
  name == mark
    or name == mark.first_bytes(15)
    or (mark.strip_suffix("*") is some(start)
      and (name.starts_with(start) or name == start.first_bytes(15)))
}

pub spec fn is_covered(mark: Str, thread: Thread) -> Bool {
  (mark.to_int() is some(id) and (id == thread.id or id == thread.process_id))
    or is_mark_for(mark, thread.name)
    or is_mark_for(mark, thread.process_name)
}

// The name starts this way, or else is long enough to have been cut, and does as far as it goes.
spec fn could_start_with(name: Str, start: Str) -> Bool {
  name.starts_with(start) or (12 <= name.size <= 15 and start.starts_with(name))
}

// A mark is what the engineer passes to --fixed. If it names a process, it covers all its threads.
pub fn covers(mark: Str, thread: Thread) -> Bool {
  claim result == is_covered(mark, thread)

  // A prefix never covers a thread whose names are known to start some other way.
  claim if result and mark.to_int() is none and mark.strip_suffix("*") is some(start) {
    could_start_with(thread.name, start) or could_start_with(thread.process_name, start)
  }

  if mark.to_int() is some(id) and (id == thread.id or id == thread.process_id) { return true }
  covers_name(mark, thread.name) or covers_name(mark, thread.process_name)
}

// The engineer knows a thread or a process by the name that it was `given`. Marking that name, or
// any start of it, protects the thread, whether or not Linux has cut the name short.
pub proof fn given_name_protects(mark: Str, given: Str, thread: Thread) {
  require thread.name == given
    or thread.name == given.first_bytes(15)
    or thread.process_name == given
    or thread.process_name == given.first_bytes(15)
  claim if mark == given { is_covered(mark, thread) }

  // `first_bytes` doesn't claim just where it ends if the cut splits a character, so that's tested.
  claim if mark.strip_suffix("*") is some(start)
      and given.starts_with(start)
      and given.is_boundary(min(given.size, 15)) {
    is_covered(mark, thread)
  }
}

fn covers_name(mark: Str, name: Str) -> Bool {
  if mark.strip_suffix("*") is some(prefix)
      and (name.starts_with(prefix) or name == prefix.first_bytes(kernel_name_bytes)) {
    return true
  }

  name == mark or name == mark.first_bytes(kernel_name_bytes)
}

pub table Hold | reason: Str {
  marked       | "marked as fixed"
  bound        | "bound by the kernel"
  isolated     | "on isolated processors, which Linux wouldn't move it from"
  gone         | "gone by the last window"
  changed      | "not the same in every window"
}

// A mark that covers a thread in one window fixes it in all.
pub spec fn is_fixed(measured: Series, marks: [Text], id: Int) -> Bool {
  any window in measured.windows {
    any thread in window.threads {
      thread.id == id and any mark in marks { is_covered(mark, thread) }
    }
  }
}

pub spec fn is_listed(window: Window, id: Int) -> Bool {
  any thread in window.threads { thread.id == id }
}

pub spec fn is_gone(measured: Series, id: Int) -> Bool {
  (any window in measured.windows { is_listed(window, id) }) and not is_listed(measured.last(), id)
}

pub spec fn is_same(thread: Thread, other: Thread) -> Bool {
  thread.process_id == other.process_id
    and thread.is_bound == other.is_bound
    and cpus.are_same(thread.allowed, other.allowed)
    and (thread.cpuset is none) == (other.cpuset is none)
    and if thread.cpuset is some(one) and other.cpuset is some(two) {
      cpus.are_same(one, two)
    } else {
      true
    }
}

// The last window lists the thread, and some window shows it otherwise.
pub spec fn has_changed(measured: Series, id: Int) -> Bool {
  any window in measured.windows {
    any thread in window.threads { thread.id == id and differs_from(measured.last(), thread) }
  }
}

spec fn differs_from(last: Window, thread: Thread) -> Bool {
  any latest in last.threads { latest.id == thread.id and not is_same(thread, latest) }
}

// The ids of the threads that are held for a reason that one window alone may not show.
pub data History { fixed: BitSet, gone: BitSet, changed: BitSet }

pub spec fn History.holds(self, id: Id) -> Bool {
  @fixed.has(id) or @gone.has(id) or @changed.has(id)
}

pub spec fn is_history(history: History, measured: Series, marks: [Text]) -> Bool {
  (every id: Id { history.fixed.has(id) == is_fixed(measured, marks, id) })
    and (every id: Id { history.gone.has(id) == is_gone(measured, id) })
    and every id: Id { history.changed.has(id) == has_changed(measured, id) }
}

pub fn history_of(measured: Series, marks: [Text]) -> History {
  claim is_history(result, measured, marks)

  fixed = ids_where(measured, thread => marks.any(mark => covers(mark, thread)))

  // This is only for speed. One window is its own last, so the search below would find nothing.
  if measured.is_single() {
    return History { fixed, gone: BitSet.new(), changed: BitSet.new() }
  }

  last = measured.last()
  positions = positions_in(last)
  gone = ids_where(measured, thread => not positions.has(thread.id))
  changed = ids_where(
    measured,
    thread => positions.get(thread.id) is some(at) and not matches(thread, last.threads[at]),
  )

  History { fixed, gone, changed }
}

// The ids of the threads that pass the test in some window.
fn ids_where(measured: Series, passes: fn(Thread) -> Bool) -> BitSet {
  claim every id: Id {
    result.has(id) == any window in measured.windows {
      any thread in window.threads { thread.id == id and passes(thread) }
    }
  }

  var ids = BitSet.new()
  for window in measured.windows {
    for thread in window.threads {
      if passes(thread) { ids.add(thread.id) }
    }
  }

  ids
}

fn positions_in(window: Window) -> Map<Id, Size> {
  claim every at, thread in window.threads { result.get(thread.id) == at }
  claim every id, at in result { at < window.threads.size and window.threads[at].id == id }

  var positions = Map<Id, Size>()
  for at, thread in window.threads { positions[thread.id] = at }
  positions
}

// What has to stay the same, if one command is to suit the thread in every window.
fn matches(thread: Thread, other: Thread) -> Bool {
  claim result == is_same(thread, other)

  if thread.process_id != other.process_id or thread.is_bound != other.is_bound { return false }
  if not thread.allowed.matches(other.allowed) { return false }
  cpuset = thread.cpuset else return other.cpuset is none
  other.cpuset is some(other_cpuset) and cpuset.matches(other_cpuset)
}

// Every processor that the thread can run on is isolated. If it can run on none, it has some that
// are switched off, and all of those are isolated.
pub spec fn is_isolated(window: Window, thread: Thread) -> Bool {
  allowed = thread.allowed.set
  online = window.online.set
  isolated = window.isolated.set
  if any cpu: Size { allowed.has(cpu) and online.has(cpu) } {
    every cpu: Size {
      if allowed.has(cpu) and online.has(cpu) { isolated.has(cpu) }
    }
  } else {
    (any cpu: Size { allowed.has(cpu) }) and every cpu: Size {
      if allowed.has(cpu) { isolated.has(cpu) }
    }
  }
}

pub fn hold_on(history: History, window: Window, thread: Thread) -> Hold? {
  // The reason that's given is true, and no thread is held without one.
  spec is_free =
    not history.fixed.has(thread.id) and not thread.is_bound and not is_isolated(window, thread)
  claim match result {
    some(:marked) => history.fixed.has(thread.id)
    some(:bound) => thread.is_bound
    some(:isolated) => is_isolated(window, thread)
    some(:gone) => is_free and history.gone.has(thread.id)
    some(:changed) => is_free and not history.gone.has(thread.id) and history.changed.has(thread.id)
    none => is_free and not history.gone.has(thread.id) and not history.changed.has(thread.id)
  }

  if history.fixed.has(thread.id) { return :marked }
  if thread.is_bound { return :bound }
  if has_only_isolated(window, thread) { return :isolated }
  if history.gone.has(thread.id) { return :gone }
  if history.changed.has(thread.id) { return :changed }
  none
}

// A processor that's switched off is no way out. A thread with none online goes by its whole set.
fn has_only_isolated(window: Window, thread: Thread) -> Bool {
  claim result == is_isolated(window, thread)

  var own = copy thread.allowed.set
  if own.has_any(window.online.set) { own.retain_all(window.online.set) }
  window.isolated.set.has_any(own) and window.isolated.set.has_all(own)
}

pub spec fn is_in_cpuset(thread: Thread, cpu: Int) -> Bool {
  if thread.cpuset is some(cpuset) { cpuset.set.has(cpu) } else { true }
}

// Whether Linux would let the thread use this processor, and move it there.
pub spec fn could_use(window: Window, thread: Thread, cpu: Int) -> Bool {
  not thread.is_bound
    and not is_isolated(window, thread)
    and window.online.set.has(cpu)
    and not window.isolated.set.has(cpu)
    and is_in_cpuset(thread, cpu)
}

// Whether a suggestion may give this processor to this thread of one of the windows.
pub spec fn may_open(
  measured: Series,
  marks: [Text],
  window: Window,
  thread: Thread,
  cpu: Int,
) -> Bool {
  not is_fixed(measured, marks, thread.id)
    and not is_gone(measured, thread.id)
    and not has_changed(measured, thread.id)
    and could_use(window, thread, cpu)
}

pub fn openable(history: History, window: Window, thread: Thread) -> BitSet {
  claim every cpu: Size {
    result.has(cpu) == (not history.holds(thread.id) and could_use(window, thread, cpu))
  }

  if hold_on(history, window, thread) is not none { return BitSet.new() }
  var open = copy window.online.set
  open.remove_all(window.isolated.set)
  if thread.cpuset is some(cpuset) { open.retain_all(cpuset.set) }
  open
}
