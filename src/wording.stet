// The sentences and tables that the report on one window shares with the report on a series.
import printf
import unicode
import ./allocation { Crowd, Need }
import ./assessment { Assessment }
import ./diagnosis { Diagnosis }
import ./doubts { Doubts }
import ./holds
import ./machine { Id, Thread, Window }
import ./picks { Place }
import ./ranges
import ./relief { Loss, Outcome, Plan }

pub const fits = "Fits: every thread's demand can be met on the processors it may use.\n"

// Each paragraph ends its last line, so this leaves a blank one between them.
pub fn joined(paragraphs: [Text]) -> Text {
  claim every paragraph in paragraphs { result.contains(paragraph) }

  paragraphs.join("\n")
}

pub fn processors(numbers: [Size]) -> Text {
  match numbers {
    [] => "no processor"
    [only] => "processor {only}"
    else => "processors {ranges.format(numbers)}"
  }
}

pub fn threads(count: Int) -> Text { count.with_noun("thread", "threads") }

pub fn no_verdict(window: Window, found: Doubts) -> Text {
  claim if not found.is_empty() { result.starts_with("No verdict") }
  claim if found.overran { result.starts_with("No verdict: the window ran long") }

  var text = ""
  if found.overran {
    text.add("No verdict: the window ran long, and may hide a burst.\n")
  }

  if not found.cpus.is_empty() {
    text.add("No verdict: uncounted work may be crowding {processors(found.cpus)}.\n")
  }

  for thread in found.threads {
    own = processors(window.need_of(thread).allowed.list())
    text.add("No verdict: thread {thread.id} waited {thread.waited}, ")
    text.add("and Linux won't spread it over {own}.\n")
  }

  text
}

pub fn overload(found: Assessment, group: Crowd) -> Text {
  claim result.contains(figures(found.needs, group))

  var rows: List<List<Text>> = [["THREAD", "NAME", "PROCESS", "RAN", "WAITED", "DEMAND", "ALLOWED"]]
  for at in group.threads.sorted_by(at => -found.needs[at].demand) {
    thread = found.busy[at]
    rows.push([
      "{thread.id}",
      thread.name,
      "{thread.process_name} ({thread.process_id})",
      "{thread.ran}",
      "{thread.waited}",
      "{thread.demand()}",
      "{thread.allowed}",
    ])
  }

  "Overloaded: {threads(group.threads.size)} confined to {processors(group.cpus)}. "
    + figures(found.needs, group)
    + indented(unicode.format_table(rows, [:right, :left, :left, :right, :right, :right]))
}

fn figures(needs: [Need], group: Crowd) -> Text {
  claim result.bytes
    == "Demand "
      + signed_decimal(group.threads.sum(thread => allocation.demand_of(needs, thread)))
      + ", capacity "
      + signed_decimal(1000 * group.cpus.size)
      + ", short by "
      + signed_decimal(allocation.excess(needs, group))
      + ".\n"

  demand = group.demand(needs)
  "Demand {demand}, capacity {group.capacity()}, short by {demand - group.capacity()}.\n"
}

// One of the plan's grants, and what would be lost without it.
pub data Suggestion { id: Id, name: Text, cpu: Size, loss: Loss }

pub fn Suggestion.titles() -> List<Text> { ["THREAD", "NAME", "ADD PROCESSOR", "SHORT WITHOUT IT"] }

pub fn Suggestion.cells(self) -> List<Text> { ["{@id}", @name, "{@cpu}", "{@loss.shortfall}"] }

// They come in the last window's order, and have its names.
pub fn suggestions_in(plan: Plan, last: Window) -> List<Suggestion> {
  var own = Map<Id, List<Size>>(), listed = List<Suggestion>()
  for at, grant in plan.grants { own.get_or_insert(grant.id, []).push(at) }
  for thread in last.threads {
    for at in own.get(thread.id) else continue {
      (cpu, loss) = (plan.grants[at].cpu, plan.losses[at])
      listed.push(Suggestion { id: thread.id, name: thread.name, cpu, loss })
    }
  }

  listed
}

// `solved` says where the plan was checked. The first row has the columns' titles.
pub fn suggestion_table(plan: Plan, solved: Str, rows: [List<Text>]) -> Text {
  left = plan.most_left()
  outcome = if left == 0 { "all the demand fits" } else { "it is still short by {left}" }
  "Suggested permissions. {solved} with all of these, {outcome}.\n"
    + indented(unicode.format_table(rows, [:right, :left, :right, :right, :right]))
}

pub fn commands(found: Diagnosis) -> Text {
  // Below its heading, it has a line for each command, and nothing else.
  claim result.cut('\n').1 is some(lines)
    and lines.bytes == found.commands.flat_map(command => "  {command.text()}\n".bytes)

  var text = "To add them, run these, and then measure again:\n"
  for command in found.commands { text.add("  {command.text()}\n") }
  text
}

pub fn beyond_relief(window: Window, found: Diagnosis, place: Place) -> Text {
  Outcome { after, stuck } = found.plan.outcomes[place]
  var text = "No added permission can meet the remaining {after.shortfall}: "
    + "{threads(stuck.threads.size)} can't go beyond {processors(stuck.cpus)}.\n"
  for at in stuck.threads {
    thread = found.alone[place].busy[at]
    if holds.hold_on(found.history, window, thread) is some(hold) {
      text.add("  {label(thread)} is {hold.reason}.\n")
    } else if thread.cpuset is some(cpuset) and not cpuset.set.has_all(window.online.set) {
      text.add("  {label(thread)} is kept to {processors(cpuset.set.list())} by its cpuset.\n")
    }
  }

  text
}

// A thread chooses its own name, which could pass for a command if it opened a line.
fn label(thread: Thread) -> Text {
  "Thread {printf.replace_control_chars(thread.name)} ({thread.id})"
}

fn indented(lines: Str) -> Text { lines.lines().map(line => "  {line}\n").join("") }
