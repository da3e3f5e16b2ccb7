// Puts a diagnosis into words. A single window and a series each have their own kind of report.
import ./diagnosis { Diagnosis }
import ./machine { Window }
import ./series { Series }
import ./series_report
import ./window_report
import ./wording { processors }

// One window that's picked from several is still reported as a series.
pub fn write(measured: Series, found: Diagnosis) -> Text {
  claim if measured.is_single() {
    result.starts_with(window_report.write(measured.last(), found))
  } else {
    result.starts_with(series_report.write(measured, found))
  }

  var text = if measured.is_single() {
    window_report.write(measured.last(), found)
  } else {
    series_report.write(measured, found)
  }

  if not measured.last().isolated.set.is_empty() { text.add("\n{isolation(measured.last())}") }
  text
}

fn isolation(window: Window) -> Text {
  "Isolated, and so never suggested: {processors(window.isolated.set.list())}.\n"
    + "Linux doesn't move threads to, from or among isolated processors. Demand that fits on them\n"
    + "is only met if each thread is pinned to one that has room for it.\n"
}
