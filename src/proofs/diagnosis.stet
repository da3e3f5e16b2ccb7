part of diagnosis

spec fn is_planned_from(
  planned: relief.Workload,
  history: History,
  window: Window,
  alone: Assessment,
) -> Bool {
  planned.ids == alone.busy.map(thread => thread.id)
    and identical(planned.needs, alone.needs)
    and every at, thread in alone.busy {
      every cpu: Size {
        planned.openable[at].has(cpu)
          == (not history.holds(thread.id) and holds.could_use(window, thread, cpu))
      }
    }
}

spec fn is_all_planned(measured: Series, marks: [Text], found: Diagnosis) -> Bool {
  covers_picked_windows(measured, found)
    and holds.is_history(found.history, measured, marks)
    and every place, planned in found.planned {
      is_planned_from(planned, found.history, found.window(measured, place), found.alone[place])
    }
}

spec fn is_in(window: Window, thread: Thread) -> Bool {
  any listed in window.threads { identical(listed, thread) }
}

proof fn limit_is_beyond_relief(
  measured: Series,
  marks: [Text],
  found: Diagnosis,
  place: Place,
  widest: [allocation.Need],
) {
  require is_all_planned(measured, marks, found), place < found.picked.size
  require relief.is_widest(found.planned[place], widest),
    relief.is_at_limit(widest, found.plan.outcomes[place])
  claim is_beyond_relief(measured, marks, found, place)

  relief.same_excess(found.alone[place].needs, widest, found.plan.outcomes[place].stuck)
}

proof fn permitted_is_allowed(measured: Series, marks: [Text], found: Diagnosis, grant: Grant) {
  require is_all_planned(measured, marks, found)
  require any planned in found.planned { relief.is_permitted(planned, grant) }
  claim may_grant(measured, marks, grant)

  prove every place, planned in found.planned {
    every position, thread in found.alone[place].busy {
      if thread.id == grant.id and planned.openable[position].has(grant.cpu) {
        may_grant(measured, marks, grant)
      }
    }
  } by {
    if thread.id == grant.id and planned.openable[position].has(grant.cpu) {
      one_window_speaks_for_all(measured, marks, found.picked[place], thread, grant)
    }
  }
}

// A thread that may be widened is the same in every window, and so are the processors.
proof fn one_window_speaks_for_all(
  measured: Series,
  marks: [Text],
  number: WindowNumber,
  thread: Thread,
  grant: Grant,
) {
  require 1 <= Int(number) <= measured.windows.size,
    is_in(measured.window(number), thread),
    thread.id == grant.id
  require holds.may_open(measured, marks, measured.window(number), thread, grant.cpu)
  claim may_grant(measured, marks, grant)

  prove holds.is_listed(measured.last(), grant.id)
  prove every window in measured.windows {
    every other in window.threads {
      if other.id == grant.id { holds.could_use(window, other, grant.cpu) }
    }
  } by {
    if other.id == grant.id {
      prove holds.is_same(other, thread)
      same_could_use(measured.window(number), thread, window, other, grant.cpu)
    }
  }
}

proof fn same_could_use(window: Window, thread: Thread, later: Window, other: Thread, cpu: Size) {
  require series.has_same_processors(window, later), holds.is_same(other, thread)
  require holds.could_use(window, thread, cpu)
  claim holds.could_use(later, other, cpu)
}

proof fn commands_are_safe(
  measured: Series,
  marks: [Text],
  grants: [Grant],
  commands: [taskset.Command],
) {
  require taskset.carry_out(commands, measured.last().threads, grants)
  require every grant in grants { may_grant(measured, marks, grant) }
  claim every command in commands { is_safe(measured, marks, command) }

  widened = measured.last().threads.filter(thread => taskset.is_widened(thread, grants))
  prove every at, command in commands { is_safe(measured, marks, command) } by {
    command_is_safe(measured, marks, grants, widened[at], command)
  }
}

proof fn command_is_safe(
  measured: Series,
  marks: [Text],
  grants: [Grant],
  latest: Thread,
  command: taskset.Command,
) {
  require is_in(measured.last(), latest), taskset.is_widened(latest, grants)
  require taskset.is_command_for(command, latest, grants)
  require every grant in grants { may_grant(measured, marks, grant) }
  claim is_safe(measured, marks, command)

  prove not holds.is_fixed(measured, marks, latest.id)
    and not holds.has_changed(measured, latest.id)
  prove every window in measured.windows {
    every thread in window.threads {
      if thread.id == latest.id { holds.is_same(thread, latest) }
    }
  }
}
