// Everything that the report says about a machine.
import ./allocation { Crowd, Need, excess, is_confined }
import ./machine { Machine, Thread }
import ./solver { Solution, is_solution }

// `busy` has the threads that have any demand. The other fields refer to them by position.
pub data Diagnosis {
  busy: List<Thread>,
  needs: List<Need>,
  solution: Solution,
  overloads: List<Crowd>,
}

pub fn diagnose(measured: Machine) -> Diagnosis {
  claim result.busy == measured.threads.filter(thread => thread.ran + thread.waited > 0)
  claim result.needs == result.busy.map(thread => measured.need_of(thread))
  claim is_solution(result.needs, result.solution)
  claim every group in result.overloads {
    is_confined(result.needs, group) and excess(result.needs, group) > 0
  }

  busy = measured.threads.filter(thread => thread.demand() > 0)
  needs = busy.map(thread => measured.need_of(thread))
  solution = solver.solve(needs)
  overloads = solver.overloads(needs, solution)
  Diagnosis { busy, needs, solution, overloads }
}

pub fn Diagnosis.fits(self) -> Bool { @solution.shortfall == 0 }
