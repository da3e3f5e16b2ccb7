// The report on a single window. It gives the machine's totals and spare time, and no window
// numbers.
import bitset { BitSet }
import ./allocation { whole }
import ./assessment { Assessment }
import ./diagnosis { Diagnosis }
import ./doubts
import ./machine { Window }
import ./picks { Place }
import ./wording { Suggestion, beyond_relief, commands, overload, processors, threads }

const only: Place = 0

pub fn write(window: Window, found: Diagnosis) -> Text {
  require found.alone.size == 1
  spec opening = summary(window, found.alone[only])
  claim match found.verdict() {
    :fits => result.starts_with("{opening}\nFits")
    :overloaded => result.starts_with("{opening}\n{findings(window, found)}")
    :in_doubt => result.starts_with("{opening}\nNo verdict")
  }

  verdict = match found.verdict() {
    :fits => wording.fits
    :overloaded => findings(window, found)
    :in_doubt => wording.no_verdict(window, found.alone[only].doubts)
  }

  "{summary(window, found.alone[only])}\n{verdict}"
}

fn summary(window: Window, found: Assessment) -> Text {
  claim result.contains(totals(window))
  spec work = doubts.uncounted_work(window)
  claim if work >= 100 {
    result.bytes.ends_with(
      "Another " + signed_decimal(work) + " was used by work that no listed thread accounts for.\n"
    )
  }

  online = window.online.set.list()
  var text =
    "{threads(window.threads.size)} on {processors(online)}, {found.busy.size} of them busy.\n"
      + "{totals(window)}, where one processor is {whole}.\n"
  if window.ended > 0 {
    text.add("That leaves out {threads(window.ended)} that ended during the measurement.\n")
  }

  if doubts.uncounted(window) is some(uncounted) {
    text.add("Another {uncounted} was used by work that no listed thread accounts for.\n")
  }

  text
}

fn totals(window: Window) -> Text {
  spec measured_demand = signed_decimal(window.threads.sum(thread => thread.ran + thread.waited))
  spec online_time = signed_decimal(1000 * window.online.set.list().size)
  claim result.bytes == "Demand is " + measured_demand + " of " + online_time

  demand = window.threads.sum(thread => Int(thread.demand()))
  "Demand is {demand} of {whole * window.online.set.list().size}"
}

fn findings(window: Window, found: Diagnosis) -> Text {
  claim every paragraph in crowding(window, found.alone[only]) { result.contains(paragraph) }
  claim every paragraph in advice(window, found) { result.contains(paragraph) }

  wording.joined(crowding(window, found.alone[only]) + advice(window, found))
}

fn crowding(window: Window, found: Assessment) -> List<Text> {
  claim result.size == found.overloads.size + 1 and result.has(room_elsewhere(window, found))
  claim every at, group in found.overloads { result[at] == overload(found, group) }

  found.overloads.map(group => overload(found, group)) + [room_elsewhere(window, found)]
}

fn room_elsewhere(window: Window, found: Assessment) -> Text {
  spec outside = uncrowded(window, found)
  spec unused = outside.sum(cpu => 1000 - allocation.used(found.solution.shares, cpu))
  claim if unused == 0 {
    result.starts_with("No processor")
  } else {
    result.bytes == "There is " + signed_decimal(unused) + " to spare on {processors(outside)}.\n"
  }

  others = uncrowded(window, found)
  spare = found.solution.spare_on(others)
  if spare == 0 { return "No processor has time to spare.\n" }
  "There is {spare} to spare on {processors(others)}.\n"
}

fn uncrowded(window: Window, found: Assessment) -> List<Size> {
  claim every at in 1..result.size { result[at - 1] < result[at] }
  claim every cpu: Size {
    result.has(cpu)
      == (window.online.set.has(cpu) and every group in found.overloads { not group.cpus.has(cpu) })
  }

  var others = copy window.online.set
  others.remove_all(BitSet.of(found.overloads.flat_map(group => group.cpus)))
  others.list()
}

fn advice(window: Window, found: Diagnosis) -> List<Text> {
  claim if found.plan.grants.size > 0 { result.has(commands(found)) }
  claim if any outcome in found.plan.outcomes { outcome.after.shortfall > 0 } {
    result.has(beyond_relief(window, found, only))
  }

  var paragraphs = List<Text>()
  if not found.plan.grants.is_empty() {
    paragraphs.push(suggestions(window, found))
    paragraphs.push(commands(found))
  }

  if found.plan.most_left() > 0 { paragraphs.push(beyond_relief(window, found, only)) }
  paragraphs
}

fn suggestions(window: Window, found: Diagnosis) -> Text {
  rows = wording.suggestions_in(found.plan, window).map(suggestion => suggestion.cells())
  wording.suggestion_table(found.plan, "Solved again", [Suggestion.titles()] + rows)
}
