// Answers a `when` query, as a table or as CSV.
part of session

fn Session.answer_with_episodes(self, condition: Condition, text: Str) {
  claim before Session.histories(_, _, relation, period) {
    relation == condition.first.relation and period == @timeframe.as_period()
  }

  var warnings = List<Diagnostic>()
  plan = ConditionPlan.of(condition, @measurements, edit warnings)
  period = @timeframe.as_period()
  least = least_steps(condition.minimum, period)
  @print_warnings(warnings, text)

  findings = episode.findings_in(@histories(plan, condition.first.relation, period), least)
  match @format {
    :csv => print_episodes_csv(plan.shape, findings, period)
    :table =>
      print_table_answer(plan.shape, () => print_episodes_table(plan.shape, findings, period))
  }
}

fn print_episodes_table(shape: Shape, findings: [Finding], period: Period) -> Coverage {
  if findings.is_empty() {
    print("no episodes")
    return :complete
  }

  print(report.episodes_table(shape.labels, findings, period))
  if findings.any(finding => finding.episode.peak?.coverage == :partial) {
    :partial
  } else {
    :complete
  }
}

fn print_episodes_csv(shape: Shape, findings: [Finding], period: Period) {
  print(report.episodes_csv_header)
  for finding in findings {
    print(report.episode_csv_line(shape.labels[finding.series], finding.episode, period))
  }
}

// A `for` that no stretch could meet would always give `no episodes`, so it's refused.
fn least_steps(minimum: Minimum?, period: Period) -> Int {
  claim fails == (minimum is some(given) and given.length > period.reach())
  claim if succeeds {
    result == if minimum is some(given) { period.steps_to_cover(given.length) } else { 0 }
  }

  Minimum { length, span } = minimum else return 0
  if length > period.reach() {
    fail Diagnostic {
      span,
      message: "`for` is longer than the {period.reach()} from the period's first step to its last",
      details: ["to ask about a longer period, use --step or :step"],
    }
  }

  period.steps_to_cover(length)
}

// Whether the history has the first `count` steps, each with the series' state at that moment
// alone.
spec fn Session.has_states(
  self,
  history: History,
  plan: ConditionPlan,
  series: Int,
  period: Period,
  count: Int,
) -> Bool {
  history.states.size == count <= period.step_count() and every step, state in history.states {
    plan.states(period.moment(step), @lookback).get(series) is some(expected)
      and identical(state, expected)
  }
}

// Returns a history for each of the plan's series.
fn Session.histories(
  self,
  plan: ConditionPlan,
  relation: Relation,
  period: Period,
) -> List<History> {
  claim result.size == plan.shape.labels.size
  claim every series, history in result {
    history.relation == relation and @has_states(history, plan, series, period, period.step_count())
  }

  if plan.shape.labels.is_empty() { return [] }

  var histories = List.filled(plan.shape.labels.size, History.new(relation))
  for step in 0..period.step_count() {
    states = plan.states_at(period.moment(step), @lookback)
    for series in 0..histories.size {
      invariant every at, history in histories {
        history.relation == relation
          and @has_states(history, plan, at, period, if at < series { step + 1 } else { step })
      }

      histories[series].add(states[series])
    }
  }

  histories
}
