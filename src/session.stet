// Answers queries about one set of measurements.
import io
import ./dataset { Dataset }
import ./diagnostic { Diagnostic }
import ./plan { Plan }
import ./query
import ./report

pub data Session { measurements: Dataset, now: Moment, lookback: Duration }

// Prints the answer or the error, and returns false if it was an error.
pub fn Session.answer(self, text: Str) -> Bool {
  var warnings = List<Diagnostic>()
  plan = Plan.of(query.parse(text), @measurements, edit warnings) catch e {
    io.print_error(e.render("error", text))
    return false
  }

  for warning in warnings { io.print_error(warning.render("warning", text)) }
  if plan.labels.is_empty() {
    Console.print("no series")
  } else {
    values = plan.values_at(@measurements, @now, @lookback)
    print(report.moment_table(plan.labels, @now, values))
    if report.has_partial(values) { print(report.partial_footnote) }
  }

  true
}

fn print(lines: Str) { Console.print(lines.trim_suffix("\n")) }
