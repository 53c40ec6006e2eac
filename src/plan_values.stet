// Works out a plan's values, or a condition's states, at one moment.
part of plan

// Returns a value for each series of the shape. A sample stands for its series until it's older
// than `lookback`.
pub fn Plan.values_at(self, now: Moment, lookback: Lookback) -> List<Value> {
  claim @has_values(now, lookback, result)

  @source.values_at(now, lookback)
}

fn Source.values_at(self, now: Moment, lookback: Lookback) -> List<Value> {
  claim identical(result, @values(now, lookback))

  match self {
    :number(number) => [Value.of(number)]
    :reading(reading) => reading.values_at(now, lookback)
    :aggregate(grouping) => grouping.values_at(now, lookback)
    :chain(first, links) => {
      var values = first.source.values_at(now, lookback)
      for done, link in links {
        invariant identical(
          values,
          chained(first.source.values(now, lookback), links, done, now, lookback),
        )

        operand = link.operand.source.values_at(now, lookback)
        values = link.pairing.positions.map(
          ((left, right)) => link.operator.apply(values[left], operand[right])
        )
      }

      values
    }
  }
}

// Returns a state for each series of the shape.
pub fn ConditionPlan.states_at(self, now: Moment, lookback: Lookback) -> List<State> {
  claim identical(result, @states(now, lookback))

  var states = @first.states_at(now, lookback)
  for done, planned in @ands {
    invariant identical(states, @states_after(done, now, lookback))

    next = planned.comparison.states_at(now, lookback)
    states = planned.pairing.positions.map(pair => state.both(states[pair.0], next[pair.1]))
  }

  states
}

fn PlannedComparison.states_at(self, now: Moment, lookback: Lookback) -> List<State> {
  claim identical(result, @states(now, lookback))

  left = @left.source.values_at(now, lookback)
  right = @right.source.values_at(now, lookback)
  @pairing.positions.map(pair => @relation.compare(left[pair.0], right[pair.1]))
}
