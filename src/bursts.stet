// Gathers the overloads of several windows, so that one that comes back is only shown once.
import ./allocation { Crowd }
import ./assessment { Assessment }

// The worst of the groups that are confined to some set of processors. It's from `window`, and
// `windows` lists all that have such a group, in order.
pub data Burst { group: Crowd, short: Int, window: Size, windows: List<Size> }

// They come worst first, then by window, then by lowest processor.
pub fn gather(alone: [Assessment]) -> List<Burst> {
  var bursts = Map<List<Size>, Burst>()
  for window, found in alone {
    for group in found.overloads {
      short = group.demand(found.needs) - group.capacity()
      edit burst = bursts.get_or_insert(group.cpus, Burst { group, short, window, windows: [] })
      if short > burst.short {
        burst = Burst { group, short, window, windows: burst.windows }
      }

      // A window can have several groups with no processor at all.
      if burst.windows.last() != window { burst.windows.push(window) }
    }
  }

  bursts.values().sorted_by(burst => (-burst.short, burst.window, burst.group.cpus[..]))
}
