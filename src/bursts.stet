// Gathers the overloads of several windows, so that one that comes back is only shown once.
import ./allocation { Crowd, excess }
import ./assessment { Assessment }
import ./picks { Place }

// The worst of the groups that are confined to some set of processors. It's from the window at
// `place`, and `places` lists all that have such a group, in order.
pub data Burst { group: Crowd, short: Int, place: Place, places: List<Place> }

// It's one of the overloads of the window that it names.
pub spec fn is_real(alone: [Assessment], burst: Burst) -> Bool {
  burst.place < alone.size
    and alone[burst.place].overloads.has(burst.group)
    and burst.short == excess(alone[burst.place].needs, burst.group)
}

// It has the group's processors, lists its window, and is worse or else as bad and no later.
pub spec fn stands_for(burst: Burst, place: Place, found: Assessment, group: Crowd) -> Bool {
  short = excess(found.needs, group)
  burst.group.cpus == group.cpus
    and burst.places.has(place)
    and (burst.short > short or (burst.short == short and burst.place <= place))
}

// They come worst first, then by window, then by lowest processor.
pub fn gather(alone: [Assessment]) -> List<Burst> {
  claim every burst in result { is_real(alone, burst) }
  claim every place, found in alone {
    every group in found.overloads {
      any burst in result { stands_for(burst, place, found, group) }
    }
  }

  var bursts = Map<List<Size>, Burst>()
  for place, found in alone {
    invariant are_real(alone, bursts, place)
    invariant every done in 0..place { has_all(bursts, done, alone[done], alone[done].overloads) }

    for at, group in found.overloads {
      invariant are_real(alone, bursts, place)
      invariant every done in 0..place { has_all(bursts, done, alone[done], alone[done].overloads) }

      invariant has_all(bursts, place, found, found.overloads[..at])

      short = group.demand(found.needs) - group.capacity()
      edit burst = bursts.get_or_insert(group.cpus, Burst { group, short, place, places: [] })
      if short > burst.short {
        burst.group = group
        burst.short = short
        burst.place = place
      }

      // A window can have several groups with no processor at all.
      if burst.places.last() != place { burst.places.push(place) }
    }
  }

  bursts.values().sorted_by(burst => (-burst.short, burst.place, burst.group.cpus[..]))
}

spec fn are_real(alone: [Assessment], bursts: Map<List<Size>, Burst>, latest: Int) -> Bool {
  every cpus, burst in bursts {
    is_real(alone, burst) and burst.group.cpus == cpus and burst.place <= latest
  }
}

spec fn has_all(
  bursts: Map<List<Size>, Burst>,
  place: Place,
  found: Assessment,
  groups: [Crowd],
) -> Bool {
  every group in groups {
    bursts.get(group.cpus) is some(burst) and stands_for(burst, place, found, group)
  }
}
