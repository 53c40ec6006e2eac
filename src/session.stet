// Answers queries about one set of measurements.
import io
import ./command { BadCommand, Lookback }
import ./dataset { Dataset }
import ./diagnostic { Diagnostic }
import ./episode { History }
import ./period { EndsBeforeStart, Period, Step, Timeframe }
import ./plan { ConditionPlan, Plan }
import ./query { Condition, Expression, Minimum }
import ./report { Format, Row }
import ./state { Relation }
import ./syntax { format_time }
import ./timeline { TimeRange }

pub type Session {
  measurements: Dataset,
  sampled: TimeRange,  // from the earliest sample to the latest
  timeframe: Timeframe,
  lookback: Lookback,
  format: Format,
}

pub type Outcome = done | failed | quit

// Starts at the last sample's moment. Returns none if there are no samples.
pub fn Session.of(take measurements: Dataset, lookback: Lookback, format: Format) -> Session? {
  sampled = try measurements.time_range()
  Session { measurements, sampled, timeframe: :moment(sampled.last), lookback, format }
}

pub fn Session.set_moment(edit self, now: Moment?) { @timeframe = :moment(now else @sampled.last) }

pub fn Session.set_period(edit self, step: Step, start: Moment?, end: Moment?) {
  @timeframe = :period(Period.of(step, start, end, @sampled))
}

// Carries out a query or a command, and prints the answer or the error.
pub fn Session.run(edit self, line: Str) -> Outcome {
  @interpret(line) catch e {
    io.print_error(match e {
      Diagnostic(problem) => problem.render("error", line)
      BadCommand(problem) => "error: {problem.message}"
      EndsBeforeStart(problem) => "error: {problem.message()}"
    })

    :failed
  }
}

fn Session.interpret(edit self, line: Str) -> Outcome {
  match command.parse(line) {
    :nothing => {}
    :query => @answer(line)
    :at(now) => @set_moment(now)
    :step(step, start, end) => @set_period(step, start, end)
    :lookback(length) => @lookback = length
    :metrics => print(report.metrics_table(@measurements))
    :help => print(command.help)
    :quit => return :quit
  }

  :done
}

fn Session.answer(self, text: Str) {
  match query.parse(text) {
    :values(expression) => @show_values(expression, text)
    :episodes(condition) => @list_episodes(condition, text)
  }
}

// Call this once it's known that the query will be answered.
fn Session.print_warnings(self, warnings: [Diagnostic], text: Str) {
  for warning in warnings { io.print_error(warning.render("warning", text)) }

  if @timeframe is :period(period) and period.misses_newest_sample() {
    io.print_error(
      "warning: the period's last step is at {format_time(period.last_step())}, "
        + "but the newest sample is at {format_time(@sampled.last)}"
    )
  }
}

fn Session.show_values(self, expression: Expression, text: Str) {
  claim before Session.print_moment(_, _, now) { @timeframe == :moment(now) }
  claim before Session.print_period(_, _, period) { @timeframe == :period(period) }

  var warnings = List<Diagnostic>()
  plan = Plan.of(expression, @measurements, edit warnings)
  @print_warnings(warnings, text)
  if @format == :csv { return @print_csv(plan) }
  if plan.shape.labels.is_empty() { return print("no series") }

  match @timeframe {
    :moment(now) => @print_moment(plan, now)
    :period(period) => @print_period(plan, period)
  }
}

// Whether the row has the time of a moment, and the answer for that moment alone.
spec fn Session.is_row_at(self, row: Row, plan: Plan, micros: Int) -> Bool {
  row.now.micros() == micros and plan.has_values(row.now, @lookback, row.values)
}

spec fn Session.is_step(self, row: Row, plan: Plan, period: Period, index: Int) -> Bool {
  @is_row_at(row, plan, period.start.micros() + index * period.step.micros())
}

fn Session.row_at(self, plan: Plan, now: Moment) -> Row {
  claim @is_row_at(result, plan, now.micros())

  Row { now, values: plan.values_at(now, @lookback) }
}

fn Session.print_moment(self, plan: Plan, now: Moment) {
  claim report.moment_table.calls.size == 1
  claim before report.moment_table(labels, shown, values) {
    labels == plan.shape.labels and shown == now and plan.has_values(now, @lookback, values)
  }

  row = @row_at(plan, now)
  print(report.moment_table(plan.shape.labels, now, row.values))
  if report.has_partial(row.values) { print(report.partial_footnote) }
}

// A long period is printed as several tables, so that it never has to be in memory at once.
const steps_per_table = 100

fn Session.print_period(self, plan: Plan, period: Period) {
  // The tables have every step, once and in order.
  claim report.period_table.calls.size == period.step_count().ceil_div(steps_per_table)
  claim before report.period_table(labels, rows) {
    spec done = report.period_table.calls.size * steps_per_table
    labels == plan.shape.labels
      and rows.size == min(steps_per_table, period.step_count() - done)
      and every at, row in rows { @is_step(row, plan, period, done + at) }
  }

  count = period.step_count()
  var has_partial = false
  for first in 0..count by steps_per_table {
    invariant first == report.period_table.calls.size * steps_per_table

    size = min(steps_per_table, count - first)
    rows = List.filled_by(size, index => @row_at(plan, period.moment(first + index)))
    if first > 0 { print("") }
    print(report.period_table(plan.shape.labels, rows))
    if rows.any(row => report.has_partial(row.values)) { has_partial = true }
  }

  if has_partial { print(report.partial_footnote) }
}

fn Session.print_csv(self, plan: Plan) {
  claim if not plan.shape.labels.is_empty() {
    report.csv_lines.calls.size
      == if @timeframe is :period(period) { period.step_count() } else { 1 }
  }

  claim before report.csv_lines(labels, row) {
    labels == plan.shape.labels and match @timeframe {
      :moment(now) => @is_row_at(row, plan, now.micros())
      :period(period) => @is_step(row, plan, period, report.csv_lines.calls.size)
    }
  }

  print(report.csv_header)
  if plan.shape.labels.is_empty() { return }

  match @timeframe {
    :moment(now) => print(report.csv_lines(plan.shape.labels, @row_at(plan, now)))
    :period(period) => for index in 0..period.step_count() {
      print(report.csv_lines(plan.shape.labels, @row_at(plan, period.moment(index))))
    }
  }
}

fn Session.list_episodes(self, condition: Condition, text: Str) {
  claim before Session.histories(_, _, relation, period) {
    relation == condition.first.relation and period == @timeframe.as_period()
  }

  var warnings = List<Diagnostic>()
  plan = ConditionPlan.of(condition, @measurements, edit warnings)
  period = @timeframe.as_period()
  least = least_steps(condition.minimum, period)
  @print_warnings(warnings, text)

  findings = episode.findings_in(@histories(plan, condition.first.relation, period), least)
  if @format == :csv {
    print(report.episodes_csv_header)
    for finding in findings {
      print(report.episode_csv_line(plan.shape.labels[finding.series], finding.episode, period))
    }
  } else if findings.is_empty() {
    print(if plan.shape.labels.is_empty() { "no series" } else { "no episodes" })
  } else {
    print(report.episodes_table(plan.shape.labels, findings, period))
    if findings.any(finding => finding.episode.peak?.coverage == :partial) {
      print(report.partial_footnote)
    }
  }
}

// A `for` that no stretch could meet would always give `no episodes`, so it's refused.
fn least_steps(minimum: Minimum?, period: Period) -> Int {
  claim fails == (minimum is some(given) and given.length > period.reach())
  claim if succeeds {
    result == if minimum is some(given) { period.steps_to_cover(given.length) } else { 0 }
  }

  Minimum { length, span } = minimum else return 0
  if length > period.reach() {
    fail Diagnostic {
      span,
      message: "`for` is longer than the {period.reach()} from the period's first step to its last",
      details: ["to ask about a longer period, use --step or :step"],
    }
  }

  period.steps_to_cover(length)
}

// Whether the history has the first `count` steps, each with the series' state at that moment
// alone.
spec fn Session.has_states(
  self,
  history: History,
  plan: ConditionPlan,
  series: Int,
  period: Period,
  count: Int,
) -> Bool {
  history.states.size == count <= period.step_count() and every step, state in history.states {
    plan.states(period.moment(step), @lookback).get(series) is some(expected)
      and identical(state, expected)
  }
}

// Returns a history for each of the plan's series.
fn Session.histories(
  self,
  plan: ConditionPlan,
  relation: Relation,
  period: Period,
) -> List<History> {
  claim result.size == plan.shape.labels.size
  claim every series, history in result {
    history.relation == relation and @has_states(history, plan, series, period, period.step_count())
  }

  if plan.shape.labels.is_empty() { return [] }

  var histories = List.filled(plan.shape.labels.size, History.new(relation))
  for step in 0..period.step_count() {
    states = plan.states_at(period.moment(step), @lookback)
    for series in 0..histories.size {
      invariant every at, history in histories {
        history.relation == relation
          and @has_states(history, plan, at, period, if at < series { step + 1 } else { step })
      }

      histories[series].add(states[series])
    }
  }

  histories
}

fn print(lines: Str) { Console.print(lines.trim_suffix("\n")) }
