// Which threads have to stay where they are, and where the others could go.
import bitset { BitSet }
import ./machine { Machine, Thread }

const kernel_name_bytes = 15  // Linux keeps this much of a thread's name.

// The mark is the name, or its start and a star, either in full or as Linux would have cut it.
pub spec fn is_mark_for(mark: Str, name: Str) -> Bool {
  name == mark
    or name == mark.first_bytes(15)
    or (mark.strip_suffix("*") is some(start)
      and (name.starts_with(start) or name == start.first_bytes(15)))
}

pub spec fn is_covered(mark: Str, thread: Thread) -> Bool {
  (mark.to_int() is some(id) and (id == thread.id or id == thread.process_id))
    or is_mark_for(mark, thread.name)
    or is_mark_for(mark, thread.process_name)
}

// The name starts this way, or else is long enough to have been cut, and does as far as it goes.
spec fn could_start_with(name: Str, start: Str) -> Bool {
  name.starts_with(start) or (12 <= name.size <= 15 and start.starts_with(name))
}

// A mark is what the engineer passes to --fixed. If it names a process, it covers all its threads.
pub fn covers(mark: Str, thread: Thread) -> Bool {
  claim if mark == thread.name or mark == thread.process_name { result }
  claim if mark.to_int() is some(id) and (id == thread.id or id == thread.process_id) { result }
  claim result == is_covered(mark, thread)

  // A prefix never covers a thread whose names are known to start some other way.
  claim if result and mark.to_int() is none and mark.strip_suffix("*") is some(start) {
    could_start_with(thread.name, start) or could_start_with(thread.process_name, start)
  }

  if mark.to_int() is some(id) and (id == thread.id or id == thread.process_id) { return true }
  covers_name(mark, thread.name) or covers_name(mark, thread.process_name)
}

// The engineer knows a thread or a process by the name that it was `given`. Marking that name, or
// any start of it, protects the thread, whether or not Linux has cut the name short.
pub proof fn given_name_protects(mark: Str, given: Str, thread: Thread) {
  require thread.name == given
    or thread.name == given.first_bytes(15)
    or thread.process_name == given
    or thread.process_name == given.first_bytes(15)
  claim if mark == given { is_covered(mark, thread) }

  // `first_bytes` doesn't claim just where it ends if the cut splits a character, so that's tested.
  claim if mark.strip_suffix("*") is some(start)
      and given.starts_with(start)
      and given.is_boundary(min(given.size, 15)) {
    is_covered(mark, thread)
  }
}

fn covers_name(mark: Str, name: Str) -> Bool {
  if mark.strip_suffix("*") is some(prefix)
      and (name.starts_with(prefix) or name == prefix.first_bytes(kernel_name_bytes)) {
    return true
  }

  name == mark or name == mark.first_bytes(kernel_name_bytes)
}

pub table Hold | reason: Str {
  marked       | "marked as fixed"
  bound        | "bound by the kernel"
  isolated     | "on isolated processors, which Linux wouldn't move it from"
}

pub spec fn is_fixed(thread: Thread, marks: [Text]) -> Bool {
  any mark in marks { is_covered(mark, thread) }
}

// Every processor that the thread can run on is isolated. If it can run on none, it has some that
// are switched off, and all of those are isolated.
pub spec fn is_isolated(measured: Machine, thread: Thread) -> Bool {
  allowed = thread.allowed.set
  online = measured.online.set
  isolated = measured.isolated.set
  if any cpu: Size { allowed.has(cpu) and online.has(cpu) } {
    every cpu: Size {
      if allowed.has(cpu) and online.has(cpu) { isolated.has(cpu) }
    }
  } else {
    (any cpu: Size { allowed.has(cpu) }) and every cpu: Size {
      if allowed.has(cpu) { isolated.has(cpu) }
    }
  }
}

pub fn hold_on(measured: Machine, thread: Thread, marks: [Text]) -> Hold? {
  // The reason that's given is true, and no thread is held without one.
  claim match result {
    some(:marked) => is_fixed(thread, marks)
    some(:bound) => thread.is_bound
    some(:isolated) => is_isolated(measured, thread)
    none =>
      not is_fixed(thread, marks) and not thread.is_bound and not is_isolated(measured, thread)
  }

  if marks.any(mark => covers(mark, thread)) { return :marked }
  if thread.is_bound { return :bound }
  if has_only_isolated(measured, thread) { return :isolated }
  none
}

// A processor that's switched off is no way out. A thread with none online goes by its whole set.
fn has_only_isolated(measured: Machine, thread: Thread) -> Bool {
  claim result == is_isolated(measured, thread)

  var own = copy thread.allowed.set
  if own.has_any(measured.online.set) { own.retain_all(measured.online.set) }
  measured.isolated.set.has_any(own) and measured.isolated.set.has_all(own)
}

pub spec fn is_in_cpuset(thread: Thread, cpu: Int) -> Bool {
  if thread.cpuset is some(cpuset) { cpuset.set.has(cpu) } else { true }
}

// Whether a suggestion may give this processor to this thread.
pub spec fn may_open(measured: Machine, thread: Thread, marks: [Text], cpu: Int) -> Bool {
  not is_fixed(thread, marks)
    and not thread.is_bound
    and not is_isolated(measured, thread)
    and measured.online.set.has(cpu)
    and not measured.isolated.set.has(cpu)
    and is_in_cpuset(thread, cpu)
}

pub fn openable(measured: Machine, thread: Thread, marks: [Text]) -> BitSet {
  claim every cpu: Size { result.has(cpu) == may_open(measured, thread, marks, cpu) }

  if hold_on(measured, thread, marks) is not none { return BitSet.new() }
  var open = copy measured.online.set
  open.remove_all(measured.isolated.set)
  if thread.cpuset is some(cpuset) { open.retain_all(cpuset.set) }
  open
}
