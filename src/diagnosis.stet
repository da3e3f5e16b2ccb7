// Everything that the report says about a series of one or more windows.
part proofs/diagnosis

import ./allocation { excess, is_confined }
import ./assessment { Assessment, Verdict }
import ./holds { History }
import ./machine { Thread, Window }
import ./picks { Place }
import ./relief { Grant, Plan }
import ./series { Series, WindowNumber }
import ./taskset

// `picked` has the numbers of the windows that were judged. `alone`, `planned` and the plan know
// each of those by its place in `picked`. `planned` is what the plan was made from. `history` and
// `commands` go by the whole series, so that the commands are safe to run after it.
pub data Diagnosis {
  picked: List<WindowNumber>,
  alone: List<Assessment>,
  history: History,
  planned: List<relief.Workload>,
  plan: Plan,
  commands: List<taskset.Command>,
}

// Each picked window was assessed, and the plan was made from just those threads and needs.
pub spec fn covers_picked_windows(measured: Series, found: Diagnosis) -> Bool {
  picks.are_numbers(found.picked, measured.windows.size)
    and found.alone.size == found.picked.size
    and found.planned.size == found.picked.size
    and found.plan.outcomes.size == found.picked.size
    and every place, alone in found.alone {
      assessment.is_of(alone, found.window(measured, place))
        and found.planned[place].ids == alone.busy.map(thread => thread.id)
        and identical(found.planned[place].needs, alone.needs)
    }
}

// What the plan leaves unmet in the window is the excess of a crowd that no suggestion could let
// out.
pub spec fn is_beyond_relief(
  measured: Series,
  marks: [Text],
  found: Diagnosis,
  place: Place,
) -> Bool {
  alone = found.alone[place]
  outcome = found.plan.outcomes[place]
  is_confined(alone.needs, outcome.stuck)
    and outcome.after.shortfall == excess(alone.needs, outcome.stuck)
    and every thread in outcome.stuck.threads {
      every cpu: Size {
        if holds.may_open(measured, marks, found.window(measured, place), alone.busy[thread], cpu) {
          outcome.stuck.cpus.has(cpu)
        }
      }
    }
}

// The thread is there at the end, and the rules allow the grant in every window that lists it.
pub spec fn may_grant(measured: Series, marks: [Text], grant: Grant) -> Bool {
  holds.is_listed(measured.last(), grant.id) and every window in measured.windows {
    every thread in window.threads {
      if thread.id == grant.id { holds.may_open(measured, marks, window, thread, grant.cpu) }
    }
  }
}

// Whichever thread has the command's id, in whichever window, no mark covers it, it loses no
// processor, and it only gains ones that the rules allow.
pub spec fn is_safe(measured: Series, marks: [Text], command: taskset.Command) -> Bool {
  every window in measured.windows {
    every thread in window.threads {
      if thread.id == command.id {
        (every mark in marks { not holds.is_covered(mark, thread) }) and every cpu: Size {
          if thread.allowed.set.has(cpu) {
            command.allowed.set.has(cpu)
          } else {
            not command.allowed.set.has(cpu) or holds.may_open(measured, marks, window, thread, cpu)
          }
        }
      }
    }
  }
}

pub fn diagnose(measured: Series, picked: [WindowNumber], marks: [Text]) -> Diagnosis {
  proved require picks.are_numbers(picked, measured.windows.size)
  claim result.picked == picked and covers_picked_windows(measured, result)
  claim holds.is_history(result.history, measured, marks)
  claim relief.is_checked(result.planned, result.plan)
  claim every place in 0..picked.size { is_beyond_relief(measured, marks, result, place) }

  // A fixed thread is never widened, and no suggestion is one that Linux would refuse or ignore.
  claim every grant in result.plan.grants { may_grant(measured, marks, grant) }
  claim taskset.carry_out(result.commands, measured.last().threads, result.plan.grants)
  claim every command in result.commands { is_safe(measured, marks, command) }

  history = holds.history_of(measured, marks)
  alone = picked.map(number => assessment.assess(measured.window(number)))
  planned = List.filled_by(
    alone.size,
    place => to_plan(history, measured.window(picked[place]), alone[place]),
  )
  plan = relief.plan(planned)
  commands = taskset.commands_for(measured.last().threads, plan.grants)
  found = Diagnosis { picked, alone, history, planned, plan, commands }
  prove is_all_planned(measured, marks, found)
  prove every place in 0..found.alone.size { is_beyond_relief(measured, marks, found, place) } by {
    limit_is_beyond_relief(measured, marks, found, place, relief.widest(found.planned[place]))
  }

  prove every grant in found.plan.grants { may_grant(measured, marks, grant) } by {
    permitted_is_allowed(measured, marks, found, grant)
  }

  proof commands_are_safe(measured, marks, found.plan.grants, found.commands)
  found
}

fn to_plan(history: History, window: Window, alone: Assessment) -> relief.Workload {
  proved require assessment.is_of(alone, window)
  claim is_planned_from(result, history, window, alone)

  openable = alone.busy.map(thread => holds.openable(history, window, thread))
  relief.Workload(alone.busy.map(thread => thread.id), alone.needs, openable)
}

// Take any other permissions that the rules allow, and any allocation that uses them in some
// picked window. It leaves at least as much demand unmet there as the plan does.
pub proof fn no_permissions_do_better(
  measured: Series,
  marks: [Text],
  found: Diagnosis,
  place: Place,
  others: [Grant],
  shares: [allocation.Share],
) {
  require covers_picked_windows(measured, found), place < found.picked.size
  require is_beyond_relief(measured, marks, found, place)
  require every grant in others { may_grant(measured, marks, grant) }
  claim if relief.widened(found.planned[place], others) returns wider
      and allocation.is_allocation(wider, shares) {
    allocation.unmet(wider, shares) >= found.plan.outcomes[place].after.shortfall
  }

  if relief.widened(found.planned[place], others) returns wider
      and allocation.is_allocation(wider, shares) {
    relief.same_excess(found.alone[place].needs, wider, found.plan.outcomes[place].stuck)
    prove every thread, id in found.planned[place].ids {
      id == found.alone[place].busy[thread].id
        and is_in(found.window(measured, place), found.alone[place].busy[thread])
    }

    prove is_confined(wider, found.plan.outcomes[place].stuck)
    allocation.no_allocation_beats_a_crowd(wider, found.plan.outcomes[place].stuck, shares)
  }
}

pub fn Diagnosis.window(self, measured: Series, place: Place) -> read Window {
  measured.window(@picked[place])
}

// The picked windows that would get this verdict alone.
pub fn Diagnosis.places_with(self, verdict: Verdict) -> List<Place> {
  claim every place: Place {
    result.has(place) == (place < @alone.size and @alone[place].verdict() == verdict)
  }

  var found = List<Place>()
  for place, alone in @alone {
    if alone.verdict() == verdict { found.push(place) }
  }

  found
}

pub fn Diagnosis.verdict(self) -> Verdict {
  if @alone.any(alone => alone.verdict() is :overloaded) { return :overloaded }
  if @alone.any(alone => alone.verdict() is :in_doubt) { :in_doubt } else { :fits }
}
