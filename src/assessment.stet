// What one window shows when it's taken alone, before any permission is added.
import ./allocation { Crowd, Need, excess, is_confined }
import ./doubts { Doubts }
import ./machine { Thread, Window }
import ./solver { Solution, is_solution }

// `busy` has the threads that have any demand. The other fields refer to them by position.
pub data Assessment {
  busy: List<Thread>,
  needs: List<Need>,
  solution: Solution,
  overloads: List<Crowd>,
  doubts: Doubts,
}

pub table Verdict | exit_code: u8 {
  fits            | 0
  overloaded      | 1
  in_doubt        | 2
}

pub spec fn is_of(found: Assessment, window: Window) -> Bool {
  identical(found.busy, window.threads.filter(thread => thread.ran + thread.waited > 0))
    and identical(found.needs, found.busy.map(thread => window.need_of(thread)))
    and is_solution(found.needs, found.solution)
    and are_overloads(found.needs, found.overloads, found.solution.shortfall)
    and doubts.are_all_of(found.doubts, window)
    and found.doubts.is_empty() == not doubts.is_in_doubt(window)
}

spec fn are_overloads(needs: [Need], groups: [Crowd], shortfall: Int) -> Bool {
  (every group in groups { is_confined(needs, group) and excess(needs, group) > 0 })
    and (every group in groups { solver.lists_only_its_own(needs, group) })
    and solver.share_no_processor(groups)
    and solver.is_worst_first(needs, groups)
    and groups.sum(group => excess(needs, group)) == shortfall
    and (shortfall == 0 or not groups.is_empty())
}

pub fn assess(window: Window) -> Assessment {
  claim is_of(result, window)

  busy = window.threads.filter(thread => thread.demand() > 0)
  needs = busy.map(thread => window.need_of(thread))
  solution = solver.solve(needs)
  overloads = solver.overloads(needs, solution)
  Assessment { busy, needs, solution, overloads, doubts: doubts.find(window) }
}

// The verdict is never "fits" while some thread would go short, and never "overloaded" while some
// allocation, found by any means, would serve them all.
pub proof fn verdict_is_right(found: Assessment, thread: Size, other: [allocation.Share]) {
  require is_solution(found.needs, found.solution)
  claim if found.fits() and thread < found.needs.size {
    allocation.received(found.solution.shares, thread) == found.needs[thread].demand
  }

  claim if not found.fits() and allocation.is_allocation(found.needs, other) {
    allocation.unmet(found.needs, other) > 0
  }

  if found.fits() and thread < found.needs.size {
    allocation.all_are_served(found.needs, found.solution.shares, thread)
  }

  if allocation.is_allocation(found.needs, other) {
    // No allocation leaves less unmet than the shortfall.
    allocation.no_allocation_beats_a_crowd(found.needs, found.solution.crowded, other)

    // The shortfall can't be negative, since an empty crowd has no excess.
    allocation.no_allocation_beats_a_crowd(
      found.needs,
      Crowd { threads: [], cpus: [] },
      found.solution.shares,
    )
  }
}

pub fn Assessment.fits(self) -> Bool { @solution.shortfall == 0 }

pub fn Assessment.verdict(self) -> Verdict {
  if not @fits() { :overloaded } else if @doubts.is_empty() { :fits } else { :in_doubt }
}
