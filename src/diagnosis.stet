// Everything that the report says about a machine.
import ./allocation { Crowd, Need, excess, is_confined }
import ./doubts { Doubts }
import ./holds
import ./machine { Machine, Thread }
import ./relief { Plan }
import ./solver { Solution, is_solution }
import ./taskset

// `busy` has the threads that have any demand. The other fields refer to them by position.
pub data Diagnosis {
  busy: List<Thread>,
  needs: List<Need>,
  solution: Solution,
  overloads: List<Crowd>,
  plan: Plan,
  commands: List<taskset.Command>,
  doubts: Doubts,
}

pub table Verdict | exit_code: u8 {
  fits            | 0
  overloaded      | 1
  in_doubt        | 2
}

// What the plan leaves unmet is the excess of a crowd that no suggestion could let out.
pub spec fn is_beyond_relief(measured: Machine, marks: [Text], found: Diagnosis) -> Bool {
  stuck = found.plan.outcomes[0].stuck
  found.needs.size == found.busy.size
    and is_confined(found.needs, stuck)
    and found.plan.outcomes[0].after.shortfall == excess(found.needs, stuck)
    and every thread in stuck.threads {
      every cpu: Size {
        if holds.may_open(measured, found.busy[thread], marks, cpu) { stuck.cpus.has(cpu) }
      }
    }
}

// Whichever thread has the command's id, it isn't fixed, loses no processor, and only gains ones
// that the rules allow.
pub spec fn is_safe(measured: Machine, marks: [Text], command: taskset.Command) -> Bool {
  every thread in measured.threads {
    if thread.id == command.id {
      not holds.is_fixed(thread, marks) and every cpu: Size {
        if thread.allowed.set.has(cpu) {
          command.allowed.set.has(cpu)
        } else {
          not command.allowed.set.has(cpu) or holds.may_open(measured, thread, marks, cpu)
        }
      }
    }
  }
}

pub spec fn may_grant(measured: Machine, marks: [Text], grant: relief.Grant) -> Bool {
  every thread in measured.threads {
    if thread.id == grant.id { holds.may_open(measured, thread, marks, grant.cpu) }
  }
}

pub fn diagnose(measured: Machine, marks: [Text]) -> Diagnosis {
  claim result.busy == measured.threads.filter(thread => thread.ran + thread.waited > 0)
  claim result.needs == result.busy.map(thread => measured.need_of(thread))
  claim is_solution(result.needs, result.solution)
  claim every group in result.overloads {
    is_confined(result.needs, group) and excess(result.needs, group) > 0
  }

  claim every group in result.overloads { solver.lists_only_its_own(result.needs, group) }
  claim solver.share_no_processor(result.overloads)
  claim solver.is_worst_first(result.needs, result.overloads)
  claim result.overloads.sum(group => excess(result.needs, group)) == result.solution.shortfall
  claim result.fits() or not result.overloads.is_empty()
  claim relief.is_checked([window_of(measured, result.busy, marks)], result.plan)
  claim is_beyond_relief(measured, marks, result)

  // A fixed thread is never widened, and no suggestion is one that Linux would refuse or ignore.
  claim every grant in result.plan.grants { may_grant(measured, marks, grant) }
  claim taskset.carry_out(result.commands, result.busy, result.plan.grants)
  claim every command in result.commands { is_safe(measured, marks, command) }
  claim doubts.are_all_of(result.doubts, measured)
  claim result.doubts.is_empty() == not doubts.is_in_doubt(measured)

  busy = measured.threads.filter(thread => thread.demand() > 0)
  needs = busy.map(thread => measured.need_of(thread))
  solution = solver.solve(needs)
  overloads = solver.overloads(needs, solution)
  plan = relief.plan([window_of(measured, busy, marks)])
  commands = taskset.commands_for(busy, plan.grants)
  proof commands_are_safe(measured, marks, busy, plan.grants, commands)
  Diagnosis { busy, needs, solution, overloads, plan, commands, doubts: doubts.find(measured) }
}

fn window_of(measured: Machine, busy: [Thread], marks: [Text]) -> relief.Window {
  relief.Window(
    busy.map(thread => thread.id),
    busy.map(thread => measured.need_of(thread)),
    busy.map(thread => holds.openable(measured, thread, marks)),
  )
}

// The verdict is never "fits" while some thread would go short, and never "overloaded" while some
// allocation, found by any means, would serve them all.
pub proof fn verdict_is_right(found: Diagnosis, thread: Size, other: [allocation.Share]) {
  require is_solution(found.needs, found.solution)
  claim if found.fits() and thread < found.needs.size {
    allocation.received(found.solution.shares, thread) == found.needs[thread].demand
  }

  claim if not found.fits() and allocation.is_allocation(found.needs, other) {
    allocation.unmet(found.needs, other) > 0
  }

  if found.fits() and thread < found.needs.size {
    allocation.all_are_served(found.needs, found.solution.shares, thread)
  }

  if allocation.is_allocation(found.needs, other) {
    // No allocation leaves less unmet than the shortfall.
    allocation.no_allocation_beats_a_crowd(found.needs, found.solution.crowded, other)

    // The shortfall can't be negative, since an empty crowd has no excess.
    allocation.no_allocation_beats_a_crowd(
      found.needs,
      Crowd { threads: [], cpus: [] },
      found.solution.shares,
    )
  }
}

// Take any other permissions that the rules allow, and any allocation that uses them. It leaves at
// least as much demand unmet as the plan does.
pub proof fn no_permissions_do_better(
  measured: Machine,
  marks: [Text],
  found: Diagnosis,
  others: [relief.Grant],
  shares: [allocation.Share],
) {
  require is_beyond_relief(measured, marks, found)
  require every grant in others { may_grant(measured, marks, grant) }

  claim if relief.widened(window_of(measured, found.busy, marks), others) returns wider
      and allocation.is_allocation(wider, shares) {
    allocation.unmet(wider, shares) >= found.plan.outcomes[0].after.shortfall
  }

  if relief.widened(window_of(measured, found.busy, marks), others) returns wider
      and allocation.is_allocation(wider, shares) {
    allocation.no_allocation_beats_a_crowd(wider, found.plan.outcomes[0].stuck, shares)
  }
}

proof fn commands_are_safe(
  measured: Machine,
  marks: [Text],
  busy: [Thread],
  grants: [relief.Grant],
  commands: [taskset.Command],
) {
  require taskset.carry_out(commands, busy, grants)
  require every thread in busy {
    any listed in measured.threads { identical(listed, thread) }
  }

  require every grant in grants { may_grant(measured, marks, grant) }

  claim every command in commands { is_safe(measured, marks, command) }
}

pub fn Diagnosis.fits(self) -> Bool { @solution.shortfall == 0 }

pub fn Diagnosis.verdict(self) -> Verdict {
  if not @fits() { :overloaded } else if @doubts.is_empty() { :fits } else { :in_doubt }
}
