// Plans the condition of a `when` query, whose series are matched just as in arithmetic.
part of plan

// Like a Plan, but it gives each series a state in place of a value.
pub type ConditionPlan { pub readonly labels: List<Labels>, first: Check }

// A comparison that has been planned.
data Check { left: Operand, relation: Relation, right: Operand, pairing: Pairing }

pub fn ConditionPlan.of(
  condition: Condition,
  measurements: Dataset,
  edit warnings: List<Diagnostic>,
) -> ConditionPlan {
  from measurements

  (first, labels) = plan_check(condition.first, measurements, edit warnings)
  ConditionPlan { labels, first }
}

// Also returns the labels of the comparison's series.
fn plan_check(
  inequality: Inequality,
  measurements: Dataset,
  edit warnings: List<Diagnostic>,
) -> (Check, List<Labels>) {
  from measurements

  left = Plan.of(inequality.left, measurements, edit warnings)
  right = Plan.of(inequality.right, measurements, edit warnings)
  sides = Sides {
    operation: inequality.operation,
    left: left.labels,
    right: right.labels,
    left_names: left.names,
    right_names: right.names,
  }

  joined = join(sides, edit warnings)
  check = Check {
    left: Operand.of(left),
    relation: inequality.relation,
    right: Operand.of(right),
    pairing: joined.pairing,
  }

  (check, joined.labels)
}

// Returns a state for each of `labels`.
pub fn ConditionPlan.states_at(self, now: Moment, lookback: Lookback) -> List<State> {
  @first.states_at(now, lookback)
}

fn Check.states_at(self, now: Moment, lookback: Lookback) -> List<State> {
  left = @left.source.values_at(now, lookback)
  right = @right.source.values_at(now, lookback)
  @pairing.pairs.map(pair => @relation.compare(left[pair.0], right[pair.1]))
}
