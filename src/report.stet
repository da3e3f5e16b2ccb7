// Puts a diagnosis into words.
import bitset { BitSet }
import printf
import unicode
import ./allocation { Crowd, Need, whole }
import ./assessment { Assessment }
import ./bursts
import ./diagnosis { Diagnosis }
import ./doubts { Doubts }
import ./holds
import ./machine { Id, Window, Thread }
import ./picks { Place }
import ./ranges
import ./relief { Outcome }
import ./series { Series }

pub fn write(measured: Series, found: Diagnosis) -> Text {
  claim match found.verdict() {
    :fits => result.starts_with("{opening(measured, found)}\nFits")
    :overloaded => result.starts_with("{opening(measured, found)}\n{findings(measured, found)}")
    :in_doubt => result.starts_with("{opening(measured, found)}\n{first_doubt(measured, found)}")
  }

  verdict = match found.verdict() {
    :fits => "Fits: every thread's demand can be met on the processors it may use.\n"
    :overloaded => findings(measured, found)
    :in_doubt => first_doubt(measured, found)
  }

  var text = "{opening(measured, found)}\n{verdict}"
  if not measured.last().isolated.set.is_empty() { text.add("\n{isolation(measured.last())}") }
  text
}

fn opening(measured: Series, found: Diagnosis) -> Text {
  claim if measured.is_single() { result == summary(measured.last(), found.alone[0]) }

  if measured.is_single() { return summary(measured.last(), found.alone[0]) }
  "{judged(measured, found)} on {processors(measured.last().online.set.list())}: "
    + "{found.places_with(:overloaded).size} overloaded, "
    + "{found.places_with(:in_doubt).size} in doubt, "
    + "{found.places_with(:fits).size} fitting.\n"
}

fn is_all_picked(measured: Series, found: Diagnosis) -> Bool {
  found.picked.size == measured.windows.size
}

fn judged(measured: Series, found: Diagnosis) -> Text {
  if is_all_picked(measured, found) { return "{measured.windows.size} windows" }
  numbers = found.picked.map(number => Size(number))
  "{numbers.size} of {measured.windows.size} windows ({ranges.format(numbers)})"
}

// Says which picked window a paragraph is from, and which others of `places` it stands for.
fn heading(measured: Series, found: Diagnosis, shown: Place, places: [Place]) -> Text {
  if measured.is_single() { return "" }
  others = places.filter(place => place != shown).map(place => Size(found.picked[place]))
  if others.is_empty() { return "Window {found.picked[shown]}:\n" }
  "Window {found.picked[shown]} (also {ranges.format(others)}):\n"
}

fn first_doubt(measured: Series, found: Diagnosis) -> Text {
  spec doubted = found.places_with(:in_doubt)
  claim doubted.first() is some(at)
    and result.starts_with("{heading(measured, found, at, doubted)}No verdict")

  places = found.places_with(:in_doubt)
  first = places[0]
  heading(measured, found, first, places)
    + no_verdict(found.window(measured, first), found.alone[first].doubts)
}

fn no_verdict(window: Window, found: Doubts) -> Text {
  claim if not found.is_empty() { result.starts_with("No verdict") }
  claim if found.overran { result.starts_with("No verdict: the window ran long") }

  var text = ""
  if found.overran {
    text.add("No verdict: the window ran long, and may hide a burst.\n")
  }

  if not found.cpus.is_empty() {
    text.add("No verdict: uncounted work may be crowding {processors(found.cpus)}.\n")
  }

  for thread in found.threads {
    own = processors(window.need_of(thread).allowed.list())
    text.add("No verdict: thread {thread.id} waited {thread.waited}, ")
    text.add("and Linux won't spread it over {own}.\n")
  }

  text
}

fn findings(measured: Series, found: Diagnosis) -> Text {
  claim every paragraph in overloads(measured, found) { result.contains(paragraph) }
  claim every paragraph in advice(measured, found) { result.contains(paragraph) }

  paragraphs = overloads(measured, found) + advice(measured, found)
  proof joining_keeps_each(paragraphs.map(paragraph => paragraph.bytes))
  paragraphs.join("\n")
}

proof fn joining_keeps_each(parts: [[u8]]) {
  claim every part in parts { parts.join("\n").contains(part) }

  if parts.size > 1 { joining_keeps_each(parts[..parts.size - 1]) }
}

fn overloads(measured: Series, found: Diagnosis) -> List<Text> {
  claim if measured.is_single() {
    result == crowding(measured.last(), found.alone[0])
  } else {
    every burst in bursts.gather(found.alone) {
      any paragraph in result {
        paragraph.ends_with(overload(found.alone[burst.place], burst.group))
      }
    }
  }

  if measured.is_single() { return crowding(measured.last(), found.alone[0]) }
  bursts.gather(found.alone).map(
    burst => heading(measured, found, burst.place, burst.places)
      + overload(found.alone[burst.place], burst.group)
  )
}

fn crowding(window: Window, found: Assessment) -> List<Text> {
  claim result.size == found.overloads.size + 1 and result.has(room_elsewhere(window, found))
  claim every at, group in found.overloads { result[at] == overload(found, group) }

  found.overloads.map(group => overload(found, group)) + [room_elsewhere(window, found)]
}

fn advice(measured: Series, found: Diagnosis) -> List<Text> {
  claim if found.plan.grants.size > 0 { result.has(commands(found)) }
  claim if any outcome in found.plan.outcomes { outcome.after.shortfall > 0 } {
    result.has(remainder(measured, found))
  }

  var paragraphs = List<Text>()
  if not found.plan.grants.is_empty() {
    paragraphs.push(suggestions(measured, found))
    paragraphs.push(commands(found))
  }

  if found.plan.most_left() > 0 { paragraphs.push(remainder(measured, found)) }
  paragraphs
}

fn processors(numbers: [Size]) -> Text {
  match numbers {
    [] => "no processor"
    [only] => "processor {only}"
    else => "processors {ranges.format(numbers)}"
  }
}

fn threads(count: Int) -> Text { count.with_noun("thread", "threads") }

fn totals(window: Window) -> Text {
  spec measured_demand = signed_decimal(window.threads.sum(thread => thread.ran + thread.waited))
  spec online_time = signed_decimal(1000 * window.online.set.list().size)
  claim result.bytes == "Demand is " + measured_demand + " of " + online_time

  demand = window.threads.sum(thread => Int(thread.demand()))
  "Demand is {demand} of {whole * window.online.set.list().size}"
}

fn summary(window: Window, found: Assessment) -> Text {
  claim result.contains(totals(window))
  spec work = doubts.uncounted_work(window)
  claim if work >= 100 {
    result.bytes.ends_with(
      "Another " + signed_decimal(work) + " was used by work that no listed thread accounts for.\n"
    )
  }

  online = window.online.set.list()
  var text =
    "{threads(window.threads.size)} on {processors(online)}, {found.busy.size} of them busy.\n"
      + "{totals(window)}, where one processor is {whole}.\n"
  if window.ended > 0 {
    text.add("That leaves out {threads(window.ended)} that ended during the measurement.\n")
  }

  if doubts.uncounted(window) is some(uncounted) {
    text.add("Another {uncounted} was used by work that no listed thread accounts for.\n")
  }

  text
}

fn overload(found: Assessment, group: Crowd) -> Text {
  claim result.contains(figures(found.needs, group))

  var rows: List<List<Text>> = [["THREAD", "NAME", "PROCESS", "RAN", "WAITED", "DEMAND", "ALLOWED"]]
  for at in group.threads.sorted_by(at => -found.needs[at].demand) {
    thread = found.busy[at]
    rows.push([
      "{thread.id}",
      thread.name,
      "{thread.process_name} ({thread.process_id})",
      "{thread.ran}",
      "{thread.waited}",
      "{thread.demand()}",
      "{thread.allowed}",
    ])
  }

  "Overloaded: {threads(group.threads.size)} confined to {processors(group.cpus)}. "
    + figures(found.needs, group)
    + indented(unicode.format_table(rows, [:right, :left, :left, :right, :right, :right]))
}

fn figures(needs: [Need], group: Crowd) -> Text {
  claim result.bytes
    == "Demand "
      + signed_decimal(group.threads.sum(thread => allocation.demand_of(needs, thread)))
      + ", capacity "
      + signed_decimal(1000 * group.cpus.size)
      + ", short by "
      + signed_decimal(allocation.excess(needs, group))
      + ".\n"

  demand = group.demand(needs)
  "Demand {demand}, capacity {group.capacity()}, short by {demand - group.capacity()}.\n"
}

fn uncrowded(window: Window, found: Assessment) -> List<Size> {
  claim every at in 1..result.size { result[at - 1] < result[at] }
  claim every cpu: Size {
    result.has(cpu)
      == (window.online.set.has(cpu) and every group in found.overloads { not group.cpus.has(cpu) })
  }

  var others = copy window.online.set
  others.remove_all(BitSet.of(found.overloads.flat_map(group => group.cpus)))
  others.list()
}

fn room_elsewhere(window: Window, found: Assessment) -> Text {
  spec outside = uncrowded(window, found)
  spec unused = outside.sum(cpu => 1000 - allocation.used(found.solution.shares, cpu))
  claim if unused == 0 {
    result.starts_with("No processor")
  } else {
    result.bytes == "There is " + signed_decimal(unused) + " to spare on {processors(outside)}.\n"
  }

  others = uncrowded(window, found)
  spare = found.solution.spare_on(others)
  if spare == 0 { return "No processor has time to spare.\n" }
  "There is {spare} to spare on {processors(others)}.\n"
}

fn suggestions(measured: Series, found: Diagnosis) -> Text {
  var rows: List<List<Text>> = [
    ["THREAD", "NAME", "ADD PROCESSOR", "SHORT WITHOUT IT", "IN WINDOW"],
  ]
  var own = Map<Id, List<Size>>()
  for at, grant in found.plan.grants { own.get_or_insert(grant.id, []).push(at) }
  for thread in measured.last().threads {
    for at in own.get(thread.id) else continue {
      (cpu, loss) = (found.plan.grants[at].cpu, found.plan.losses[at])
      rows.push([
        "{thread.id}",
        thread.name,
        "{cpu}",
        "{loss.shortfall}",
        "{found.picked[loss.place]}",
      ])
    }
  }

  var solved = "Solved again in every window"
  if not is_all_picked(measured, found) { solved = "Solved again in every picked window" }
  if measured.is_single() {
    solved = "Solved again"
    for edit row in rows { _ = row.pop() }
  }

  left = found.plan.most_left()
  outcome = if left == 0 { "all the demand fits" } else { "it is still short by {left}" }
  "Suggested permissions. {solved} with all of these, {outcome}.\n"
    + indented(unicode.format_table(rows, [:right, :left, :right, :right, :right]))
}

fn commands(found: Diagnosis) -> Text {
  // Below its heading, it has a line for each command, and nothing else.
  claim result.cut('\n').1 is some(lines)
    and lines.bytes == found.commands.flat_map(command => "  {command.text()}\n".bytes)

  var text = "To add them, run these, and then measure again:\n"
  for command in found.commands { text.add("  {command.text()}\n") }
  text
}

fn remainder(measured: Series, found: Diagnosis) -> Text {
  spec shown = found.plan.worst_place()
  claim result.ends_with(beyond_relief(found.window(measured, shown), found, shown))

  worst = found.plan.worst_place()
  heading(measured, found, worst, found.plan.places_left_short())
    + beyond_relief(found.window(measured, worst), found, worst)
}

fn beyond_relief(window: Window, found: Diagnosis, shown: Place) -> Text {
  Outcome { after, stuck } = found.plan.outcomes[shown]
  var text = "No added permission can meet the remaining {after.shortfall}: "
    + "{threads(stuck.threads.size)} can't go beyond {processors(stuck.cpus)}.\n"
  for at in stuck.threads {
    thread = found.alone[shown].busy[at]
    if holds.hold_on(found.history, window, thread) is some(hold) {
      text.add("  {label(thread)} is {hold.reason}.\n")
    } else if thread.cpuset is some(cpuset) and not cpuset.set.has_all(window.online.set) {
      text.add("  {label(thread)} is kept to {processors(cpuset.set.list())} by its cpuset.\n")
    }
  }

  text
}

fn isolation(window: Window) -> Text {
  "Isolated, and so never suggested: {processors(window.isolated.set.list())}.\n"
    + "Linux doesn't move threads to, from or among isolated processors. Demand that fits on them\n"
    + "is only met if each thread is pinned to one that has room for it.\n"
}

// A thread chooses its own name, which could pass for a command if it opened a line.
fn label(thread: Thread) -> Text {
  "Thread {printf.replace_control_chars(thread.name)} ({thread.id})"
}

fn indented(lines: Str) -> Text { lines.lines().map(line => "  {line}\n").join("") }
