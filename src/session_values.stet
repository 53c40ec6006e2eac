// Answers a query for values, as a table or as CSV.
part of session

fn Session.answer_with_values(self, expression: Expression, text: Str) {
  claim before Session.print_moment_table(_, _, now) { @timeframe == :moment(now) }
  claim before Session.print_period_tables(_, _, period) { @timeframe == :period(period) }

  var warnings = List<Diagnostic>()
  plan = Plan.of(expression, @measurements, edit warnings)
  @print_warnings(warnings, text)
  match @format {
    :csv => @print_values_csv(plan)
    :table => print_table_answer(plan.shape, () => match @timeframe {
      :moment(now) => @print_moment_table(plan, now)
      :period(period) => @print_period_tables(plan, period)
    })
  }
}

// Whether the row has the time of a moment, and the answer for that moment alone.
spec fn Session.is_row_at(self, row: Row, plan: Plan, micros: Int) -> Bool {
  row.now.micros() == micros and plan.has_values(row.now, @lookback, row.values)
}

spec fn Session.is_step(self, row: Row, plan: Plan, period: Period, index: Int) -> Bool {
  @is_row_at(row, plan, period.start.micros() + index * period.step.micros())
}

fn Session.row_at(self, plan: Plan, now: Moment) -> Row {
  claim @is_row_at(result, plan, now.micros())

  Row { now, values: plan.values_at(now, @lookback) }
}

fn Session.print_moment_table(self, plan: Plan, now: Moment) -> Coverage {
  claim report.moment_table.calls.size == 1
  claim before report.moment_table(labels, shown, values) {
    labels == plan.shape.labels and shown == now and plan.has_values(now, @lookback, values)
  }

  row = @row_at(plan, now)
  print(report.moment_table(plan.shape.labels, now, row.values))
  row.coverage()
}

// A long period is printed as several tables, so that it never has to be in memory at once.
const steps_per_table = 100

fn Session.print_period_tables(self, plan: Plan, period: Period) -> Coverage {
  // The tables have every step, once and in order.
  claim report.period_table.calls.size == period.step_count().ceil_div(steps_per_table)
  claim before report.period_table(labels, rows) {
    spec done = report.period_table.calls.size * steps_per_table
    labels == plan.shape.labels
      and rows.size == min(steps_per_table, period.step_count() - done)
      and every at, row in rows { @is_step(row, plan, period, done + at) }
  }

  count = period.step_count()
  var coverage = Coverage.complete
  for first in 0..count by steps_per_table {
    invariant first == report.period_table.calls.size * steps_per_table

    size = min(steps_per_table, count - first)
    rows = List.filled_by(size, index => @row_at(plan, period.moment(first + index)))
    if first > 0 { print("") }
    print(report.period_table(plan.shape.labels, rows))
    for row in rows { coverage = coverage.along_with(row.coverage()) }
  }

  coverage
}

fn Session.print_values_csv(self, plan: Plan) {
  claim if not plan.shape.labels.is_empty() {
    report.csv_lines.calls.size
      == if @timeframe is :period(period) { period.step_count() } else { 1 }
  }

  claim before report.csv_lines(labels, row) {
    labels == plan.shape.labels and match @timeframe {
      :moment(now) => @is_row_at(row, plan, now.micros())
      :period(period) => @is_step(row, plan, period, report.csv_lines.calls.size)
    }
  }

  print(report.csv_header)
  if plan.shape.labels.is_empty() { return }

  period = @timeframe.as_period()
  for index in 0..period.step_count() {
    print(report.csv_lines(plan.shape.labels, @row_at(plan, period.moment(index))))
  }
}
