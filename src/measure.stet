// Measures the running machine, by reading every thread's counters at each end of each window. This
// module says when. Just before an end it takes a survey, and at the end it reads an edge. It then
// watches any threads that were waiting, and compares that edge with the one before.
import tasks
import ./comparison
import ./edges { Edge, read_edge }
import ./linux_files { Error }
import ./machine { Window }
import ./readings { Identity }
import ./series { Series }
import ./surveys

pub fn measure(length: Duration, count: Int) -> Series {
  require length > 0s, count > 0
  claim if succeeds {
    result.windows.size == count and every window in result.windows { window.used is not none }
  }

  own = linux_files.read_own()
  start = Clock.monotonic()
  var edge = read_edge(own.id, surveys.opening_survey(own.id), length)

  // Reading an edge is this program's own work, so the first and the last are kept outside `used`.
  edge.idle = linux_files.read_idle()
  watch_waits(edit edge, length)
  var measured = Series.of(measure_next(edit edge, own, start, length, is_last: count == 1))
  for done in 1..count {
    invariant measured.windows.size == done

    next = measure_next(edit edge, own, start, length, is_last: done + 1 == count)
    measured.add(next) catch e { fail Error { message: "{e}, so please measure again" } }
  }

  measured
}

// Measures the window that starts at `edge`, and moves that to the window's end.
fn measure_next(
  edit edge: Edge,
  own: Identity,
  start: MonotonicTime,
  length: Duration,
  is_last: Bool,
) -> Window {
  require length > 0s
  claim if succeeds { result.used is not none and machine.keeps_to_cpusets(result) }

  sleep(due(edge, length) - edge.surveyed.took - Clock.monotonic())
  surveyed = surveys.survey(own.id, edge.threads)
  sleep(due(edge, length) - Clock.monotonic())
  var after = read_edge(own.id, surveyed, length)
  if after.threads.all((_, seen) => seen.reading.times.ran_ns == 0) {
    fail Error { message: "no thread shows any running time, so this kernel isn't counting it" }
  }

  // A thread that never slept wanted the whole window, so only a later one needs its wait seen out.
  if is_last {
    after.waiting.retain(
      id => not (edge.reading(id) is some(first)
        and readings.never_slept(first, after.threads[id].reading))
    )
  }

  watch_waits(edit after, length)
  opened = readings.tick_after(own.started, edge.began - start)
  window = comparison.window_between(edge, after, opened, overran(edge, after, length))
  edge = after
  window
}

// When the window that starts at `edge` should end. It's drawn out if reading the edge took over
// half of it.
fn due(edge: Edge, length: Duration) -> MonotonicTime {
  edge.idle.at + max(length, (edge.finished - edge.idle.at) * 2)
}

// Whether the window lasted over twice `length`. It lasts at least that once, so it also has for
// the last thread to be read, if the edge at its end took more than that again.
fn overran(before: Edge, after: Edge, length: Duration) -> Bool {
  after.idle.at - before.began > length * 2 or after.finished - after.began > length
}

// Watches the waiting threads until they get to run. Those that are left were still shut out after
// a whole window.
fn watch_waits(edit edge: Edge, length: Duration) {
  end = Clock.monotonic() + length
  while not edge.waiting.is_empty() {
    sleep(min(edge.next_look, end) - Clock.monotonic())
    is_over = Clock.monotonic() >= end
    edge.look(length)
    if is_over { break }
  }
}

fn sleep(time: Duration) {
  if time > 0s and tasks.sleep(time) is not :woke {
    fail Error { message: "the measurement was interrupted" }
  }
}
