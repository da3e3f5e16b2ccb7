// The report on a series. It counts the picked windows by verdict, and heads what it finds with
// their numbers.
import ./bursts
import ./diagnosis { Diagnosis }
import ./picks { Place }
import ./ranges
import ./series { Series }
import ./wording { Suggestion, beyond_relief, commands, no_verdict, overload, processors }

pub fn write(measured: Series, found: Diagnosis) -> Text {
  claim match found.verdict() {
    :fits => result.starts_with("{opening(measured, found)}\nFits")
    :overloaded => result.starts_with("{opening(measured, found)}\n{findings(measured, found)}")
    :in_doubt => result.starts_with("{opening(measured, found)}\n{first_doubt(measured, found)}")
  }

  verdict = match found.verdict() {
    :fits => wording.fits
    :overloaded => findings(measured, found)
    :in_doubt => first_doubt(measured, found)
  }

  "{opening(measured, found)}\n{verdict}"
}

fn opening(measured: Series, found: Diagnosis) -> Text {
  "{judged(measured, found)} on {processors(measured.last().online.set.list())}: "
    + "{found.places_with(:overloaded).size} overloaded, "
    + "{found.places_with(:in_doubt).size} in doubt, "
    + "{found.places_with(:fits).size} fitting.\n"
}

fn is_all_picked(measured: Series, found: Diagnosis) -> Bool {
  found.picked.size == measured.windows.size
}

fn judged(measured: Series, found: Diagnosis) -> Text {
  if is_all_picked(measured, found) { return "{measured.windows.size} windows" }
  numbers = found.picked.map(number => Size(number))
  "{numbers.size} of {measured.windows.size} windows ({ranges.format(numbers)})"
}

// Says which picked window a paragraph is from, and which others of `places` it stands for.
fn heading(found: Diagnosis, shown: Place, places: [Place]) -> Text {
  others = places.filter(place => place != shown).map(place => Size(found.picked[place]))
  if others.is_empty() { return "Window {found.picked[shown]}:\n" }
  "Window {found.picked[shown]} (also {ranges.format(others)}):\n"
}

fn first_doubt(measured: Series, found: Diagnosis) -> Text {
  spec doubted = found.places_with(:in_doubt)
  claim doubted.first() is some(place)
    and result.starts_with("{heading(found, place, doubted)}No verdict")

  places = found.places_with(:in_doubt)
  first = places[0]
  heading(found, first, places)
    + no_verdict(found.window(measured, first), found.alone[first].doubts)
}

fn findings(measured: Series, found: Diagnosis) -> Text {
  claim every paragraph in overloads(found) { result.contains(paragraph) }
  claim every paragraph in advice(measured, found) { result.contains(paragraph) }

  wording.joined(overloads(found) + advice(measured, found))
}

fn overloads(found: Diagnosis) -> List<Text> {
  claim every burst in bursts.gather(found.alone) {
    any paragraph in result {
      paragraph.ends_with(overload(found.alone[burst.place], burst.group))
    }
  }

  bursts.gather(found.alone).map(
    burst => heading(found, burst.place, burst.places)
      + overload(found.alone[burst.place], burst.group)
  )
}

fn advice(measured: Series, found: Diagnosis) -> List<Text> {
  claim if found.plan.grants.size > 0 { result.has(commands(found)) }
  claim if any outcome in found.plan.outcomes { outcome.after.shortfall > 0 } {
    result.has(remainder(measured, found))
  }

  var paragraphs = List<Text>()
  if not found.plan.grants.is_empty() {
    paragraphs.push(suggestions(measured, found))
    paragraphs.push(commands(found))
  }

  if found.plan.most_left() > 0 { paragraphs.push(remainder(measured, found)) }
  paragraphs
}

fn suggestions(measured: Series, found: Diagnosis) -> Text {
  var rows: List<List<Text>> = [Suggestion.titles() + ["IN WINDOW"]]
  for suggestion in wording.suggestions_in(found.plan, measured.last()) {
    rows.push(suggestion.cells() + ["{found.picked[suggestion.loss.place]}"])
  }

  windows = if is_all_picked(measured, found) { "every window" } else { "every picked window" }
  wording.suggestion_table(found.plan, "Solved again in {windows}", rows)
}

fn remainder(measured: Series, found: Diagnosis) -> Text {
  spec shown = found.plan.worst_place()
  claim result.ends_with(beyond_relief(found.window(measured, shown), found, shown))

  worst = found.plan.worst_place()
  heading(found, worst, found.plan.places_left_short())
    + beyond_relief(found.window(measured, worst), found, worst)
}
