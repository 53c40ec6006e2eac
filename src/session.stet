// Answers queries about one set of measurements.
import io
import ./dataset { Dataset }
import ./diagnostic { Diagnostic }
import ./period { Period, When }
import ./plan { Plan }
import ./query
import ./report { Row }

pub data Session { measurements: Dataset, when: When, lookback: Duration }

// Prints the answer or the error, and returns false if it was an error.
pub fn Session.answer(self, text: Str) -> Bool {
  var warnings = List<Diagnostic>()
  plan = Plan.of(query.parse(text), @measurements, edit warnings) catch e {
    io.print_error(e.render("error", text))
    return false
  }

  for warning in warnings { io.print_error(warning.render("warning", text)) }
  if plan.labels.is_empty() {
    Console.print("no series")
    return true
  }

  match @when {
    :moment(now) => @print_moment(plan, now)
    :period(period) => @print_period(plan, period)
  }

  true
}

fn Session.row_at(self, plan: Plan, now: Moment) -> Row {
  Row { now, values: plan.values_at(@measurements, now, @lookback) }
}

fn Session.print_moment(self, plan: Plan, now: Moment) {
  row = @row_at(plan, now)
  print(report.moment_table(plan.labels, now, row.values))
  if report.has_partial(row.values) { print(report.partial_footnote) }
}

// A long period is printed as several tables, so that it never has to be in memory at once.
const steps_per_table = 100

fn Session.print_period(self, plan: Plan, period: Period) {
  count = period.step_count()
  var has_partial = false
  for first in 0..count by steps_per_table {
    size = min(steps_per_table, count - first)
    rows = List.filled_by(size, index => @row_at(plan, period.moment(first + index)))
    if first > 0 { print("") }
    print(report.period_table(plan.labels, rows))
    if rows.any(row => report.has_partial(row.values)) { has_partial = true }
  }

  if has_partial { print(report.partial_footnote) }
}

fn print(lines: Str) { Console.print(lines.trim_suffix("\n")) }
