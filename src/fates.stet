// What became of each thread between the two edges of a window.
import ./edges { Edge }
import ./execs
import ./machine { Id }
import ./readings { Counter, Usage }
import ./surveys { Seen }

pub type Fate =
  | lasted(Usage)   // It was there at both ends.
  | started(Usage)  // It's no older than the window, so all that it has done was done there.
  | ended
  | replaced  // An older thread has taken over its id, as by exec, and can't be measured either.
  | missed    // It's older than the window, but wasn't found at the start.

// `seen` is what `after` has for this id. The window began no earlier than the tick `opened`.
pub fn fate_of(id: Id, seen: Seen, before: Edge, after: Edge, opened: Counter) -> Fate {
  last = after.reading(id) else return :ended
  if not after.threads.has(seen.process_id) { return :ended }  // Its process did as it was read.
  if before.reading(id) is some(first) {
    baseline = execs.baseline(first, seen.reading, before.surveyed, before.threads)
    if readings.usage_between(baseline, last) is some(usage) { return :lasted(usage) }
  }

  // It has the same start time, but its counters went down or it had already ended.
  if before.has(last.identity) { return :replaced }
  if last.identity.started >= opened {
    return :started(readings.usage_of_new(last, opened, last.at - before.began))
  }

  if before.threads.has(id) { :replaced } else { :missed }
}

// How many threads ended in the window, given the ids of those that lasted through it.
pub fn count_ended(before: Edge, after: Edge, lasted: Set<Id>) -> Size {
  lost = before.threads.count((id, seen) => not seen.has_ended() and not lasted.has(id))
  came_and_went =
    after.threads.count((_, seen) => seen.has_ended() and not before.has(seen.reading.identity))
  lost + came_and_went
}
