// Plans the condition of a `when` query, whose series are matched just as in arithmetic.
part of plan

// Like a Plan, but it gives each series a state in place of a value.
pub type ConditionPlan { pub readonly labels: List<Labels>, first: Check, clauses: List<Clause> }
  claim @first.heeds_doubts()
    and every at in 0..@clauses.size { and_heeds_doubts(@first, @clauses, at) }

// A comparison that has been planned.
data Check { left: Operand, relation: Relation, right: Operand, pairing: Pairing }

// An `and`. The pairing's left side is all that comes before it, and its right side is the check.
data Clause { pairing: Pairing, check: Check }

pub fn ConditionPlan.of(
  condition: Condition,
  measurements: Dataset,
  edit warnings: List<Diagnostic>,
) -> ConditionPlan {
  from measurements

  claim if succeeds { result.answers(condition, measurements) }

  start = plan_check(condition.first, measurements, edit warnings)
  first = take start.check
  var labels = take start.labels, names = take start.names, doubts = take start.doubts
  var clauses = List<Clause>()
  for done, (operation, inequality) in condition.rest {
    invariant clauses.size == done, labels == labels_before(first, clauses, done)
    invariant are_names_before(names, condition, done, measurements)
    invariant every name: Text {
      doubts.has(name) == doubts_before(first, clauses, done, name)
    }

    invariant every at in 0..done { and_heeds_doubts(first, clauses, at) }

    // Each `and` joins the result of all that's before it to its own comparison.
    invariant every at, clause in clauses {
      clause.follows(labels_before(first, clauses, at), condition, at, measurements)
    }

    next = plan_check(inequality, measurements, edit warnings)
    sides = Sides {
      operation,
      left: labels,
      right: next.labels,
      left_names: names,
      right_names: next.names,
    }

    doubts.add_all(next.doubts)
    joined = join(sides, edit doubts, edit warnings)
    clauses.push(Clause { pairing: joined.pairing, check: next.check })
    labels = joined.labels
    names = joined.names
  }

  ConditionPlan { labels, first, clauses }
}

data CheckPlan { check: Check, labels: List<Labels>, names: List<Text>, doubts: Doubts }

fn plan_check(
  inequality: Inequality,
  measurements: Dataset,
  edit warnings: List<Diagnostic>,
) -> CheckPlan {
  from measurements

  claim if succeeds {
    result.check.answers(inequality, measurements)
      and result.labels == result.check.pairing.labels()
      and are_distinct(result.labels)
      and have_only(result.labels, result.names)
      and are_names_in(result.names, inequality, measurements)
  }

  claim if succeeds {
    result.check.heeds_doubts()
      and every name: Text { result.doubts.has(name) == result.check.doubts(name) }
  }

  left = Plan.of(inequality.left, measurements, edit warnings)
  right = Plan.of(inequality.right, measurements, edit warnings)
  sides = Sides {
    operation: inequality.operation,
    left: left.labels,
    right: right.labels,
    left_names: left.names,
    right_names: right.names,
  }

  var doubts = left.doubts
  doubts.add_all(right.doubts)
  joined = join(sides, edit doubts, edit warnings)
  check = Check {
    left: Operand.of(left),
    relation: inequality.relation,
    right: Operand.of(right),
    pairing: joined.pairing,
  }

  CheckPlan { check, labels: joined.labels, names: joined.names, doubts }
}

// Returns a state for each of `labels`.
pub fn ConditionPlan.states_at(self, now: Moment, lookback: Lookback) -> List<State> {
  claim identical(result, @states(now, lookback))

  var states = @first.states_at(now, lookback)
  for done, clause in @clauses {
    invariant identical(states, @states_after(done, now, lookback))

    next = clause.check.states_at(now, lookback)
    states = clause.pairing.pairs.map(pair => state.both(states[pair.0], next[pair.1]))
  }

  states
}

fn Check.states_at(self, now: Moment, lookback: Lookback) -> List<State> {
  claim identical(result, @states(now, lookback))

  left = @left.source.values_at(now, lookback)
  right = @right.source.values_at(now, lookback)
  @pairing.pairs.map(pair => @relation.compare(left[pair.0], right[pair.1]))
}
