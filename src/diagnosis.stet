// Everything that the report says about a machine.
import ./allocation { excess, is_confined }
import ./assessment { Assessment }
import ./holds
import ./machine { Machine, Thread }
import ./relief { Plan }
import ./taskset

pub data Diagnosis { alone: Assessment, plan: Plan, commands: List<taskset.Command> }

// What the plan leaves unmet is the excess of a crowd that no suggestion could let out.
pub spec fn is_beyond_relief(measured: Machine, marks: [Text], found: Diagnosis) -> Bool {
  stuck = found.plan.outcomes[0].stuck
  found.alone.needs.size == found.alone.busy.size
    and is_confined(found.alone.needs, stuck)
    and found.plan.outcomes[0].after.shortfall == excess(found.alone.needs, stuck)
    and every thread in stuck.threads {
      every cpu: Size {
        if holds.may_open(measured, found.alone.busy[thread], marks, cpu) { stuck.cpus.has(cpu) }
      }
    }
}

// Whichever thread has the command's id, it isn't fixed, loses no processor, and only gains ones
// that the rules allow.
pub spec fn is_safe(measured: Machine, marks: [Text], command: taskset.Command) -> Bool {
  every thread in measured.threads {
    if thread.id == command.id {
      not holds.is_fixed(thread, marks) and every cpu: Size {
        if thread.allowed.set.has(cpu) {
          command.allowed.set.has(cpu)
        } else {
          not command.allowed.set.has(cpu) or holds.may_open(measured, thread, marks, cpu)
        }
      }
    }
  }
}

pub spec fn may_grant(measured: Machine, marks: [Text], grant: relief.Grant) -> Bool {
  every thread in measured.threads {
    if thread.id == grant.id { holds.may_open(measured, thread, marks, grant.cpu) }
  }
}

pub fn diagnose(measured: Machine, marks: [Text]) -> Diagnosis {
  claim assessment.is_of(result.alone, measured)
  claim relief.is_checked([window_of(measured, result.alone.busy, marks)], result.plan)
  claim is_beyond_relief(measured, marks, result)

  // A fixed thread is never widened, and no suggestion is one that Linux would refuse or ignore.
  claim every grant in result.plan.grants { may_grant(measured, marks, grant) }
  claim taskset.carry_out(result.commands, result.alone.busy, result.plan.grants)
  claim every command in result.commands { is_safe(measured, marks, command) }

  alone = assessment.assess(measured)
  busy = alone.busy
  plan = relief.plan([window_of(measured, busy, marks)])
  commands = taskset.commands_for(busy, plan.grants)
  proof commands_are_safe(measured, marks, busy, plan.grants, commands)
  Diagnosis { alone, plan, commands }
}

fn window_of(measured: Machine, busy: [Thread], marks: [Text]) -> relief.Window {
  relief.Window(
    busy.map(thread => thread.id),
    busy.map(thread => measured.need_of(thread)),
    busy.map(thread => holds.openable(measured, thread, marks)),
  )
}

// Take any other permissions that the rules allow, and any allocation that uses them. It leaves at
// least as much demand unmet as the plan does.
pub proof fn no_permissions_do_better(
  measured: Machine,
  marks: [Text],
  found: Diagnosis,
  others: [relief.Grant],
  shares: [allocation.Share],
) {
  require is_beyond_relief(measured, marks, found)
  require every grant in others { may_grant(measured, marks, grant) }

  claim if relief.widened(window_of(measured, found.alone.busy, marks), others) returns wider
      and allocation.is_allocation(wider, shares) {
    allocation.unmet(wider, shares) >= found.plan.outcomes[0].after.shortfall
  }

  if relief.widened(window_of(measured, found.alone.busy, marks), others) returns wider
      and allocation.is_allocation(wider, shares) {
    allocation.no_allocation_beats_a_crowd(wider, found.plan.outcomes[0].stuck, shares)
  }
}

proof fn commands_are_safe(
  measured: Machine,
  marks: [Text],
  busy: [Thread],
  grants: [relief.Grant],
  commands: [taskset.Command],
) {
  require taskset.carry_out(commands, busy, grants)
  require every thread in busy {
    any listed in measured.threads { identical(listed, thread) }
  }

  require every grant in grants { may_grant(measured, marks, grant) }

  claim every command in commands { is_safe(measured, marks, command) }
}
