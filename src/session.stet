// Answers queries about one set of measurements.
part session_values, session_episodes

import io
import ./command { BadCommand, Lookback }
import ./dataset { Dataset }
import ./diagnostic { Diagnostic }
import ./episode { Finding, History }
import ./period { EndsBeforeStart, Period, Step, Timeframe }
import ./plan { ConditionPlan, Plan }
import ./query { Condition, Expression, Minimum }
import ./report { Format, Row }
import ./shape { Shape }
import ./state { Relation }
import ./syntax { format_time }
import ./timeline { TimeRange }
import ./value { Coverage }

pub type Session {
  measurements: Dataset,
  sampled: TimeRange,  // from the earliest sample to the latest
  timeframe: Timeframe,
  lookback: Lookback,
  format: Format,
}

pub type Outcome = done | failed | quit

// Starts at the last sample's moment. Returns none if there are no samples.
pub fn Session.of(take measurements: Dataset, lookback: Lookback, format: Format) -> Session? {
  sampled = try measurements.time_range()
  Session { measurements, sampled, timeframe: :moment(sampled.last), lookback, format }
}

pub fn Session.set_moment(edit self, now: Moment?) { @timeframe = :moment(now else @sampled.last) }

pub fn Session.set_period(edit self, step: Step, start: Moment?, end: Moment?) {
  @timeframe = :period(Period.of(step, start, end, @sampled))
}

// Carries out a query or a command, and prints the answer or the error.
pub fn Session.run(edit self, line: Str) -> Outcome {
  @interpret(line) catch e {
    io.print_error(match e {
      Diagnostic(problem) => problem.render("error", line)
      BadCommand(problem) => "error: {problem.message}"
      EndsBeforeStart(problem) => "error: {problem.message()}"
    })

    :failed
  }
}

fn Session.interpret(edit self, line: Str) -> Outcome {
  match command.parse(line) {
    :nothing => {}
    :query => @answer(line)
    :at(now) => @set_moment(now)
    :step(step, start, end) => @set_period(step, start, end)
    :lookback(length) => @lookback = length
    :metrics => print(report.metrics_table(@measurements))
    :help => print(command.help)
    :quit => return :quit
  }

  :done
}

fn Session.answer(self, text: Str) {
  match query.parse(text) {
    :values(expression) => @answer_with_values(expression, text)
    :episodes(condition) => @answer_with_episodes(condition, text)
  }
}

// Call this once it's known that the query will be answered.
fn Session.print_warnings(self, warnings: [Diagnostic], text: Str) {
  for warning in warnings { io.print_error(warning.render("warning", text)) }

  if @timeframe is :period(period) and period.misses_newest_sample() {
    io.print_error(
      "warning: the period's last step is at {format_time(period.last_step())}, "
        + "but the newest sample is at {format_time(@sampled.last)}"
    )
  }
}

// `print_tables` is only called if there are series, and says whether it marked any number.
fn print_table_answer(shape: Shape, print_tables: fn() -> Coverage) {
  if shape.labels.is_empty() { return print("no series") }

  if print_tables() == :partial { print(report.partial_footnote) }
}

fn print(lines: Str) { Console.print(lines.trim_suffix("\n")) }
