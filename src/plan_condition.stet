// Plans the condition of a `when` query, whose series are matched just as in arithmetic.
part of plan

// Like a Plan, but it gives each series a state in place of a value.
pub type ConditionPlan {
  pub readonly shape: Shape,
  first: PlannedComparison,
  ands: List<PlannedAnd>,
}
  claim @first.heeds_doubts() and every at in 0..@ands.size { and_heeds_doubts(@first, @ands, at) }

data PlannedComparison { left: Operand, relation: Relation, right: Operand, pairing: Pairing }

// The pairing's left side is all that comes before the `and`, and its right side is the comparison.
data PlannedAnd { pairing: Pairing, comparison: PlannedComparison }

pub fn ConditionPlan.of(
  condition: Condition,
  measurements: Dataset,
  edit warnings: List<Diagnostic>,
) -> ConditionPlan {
  from measurements

  claim if succeeds { result.answers(condition, measurements) }

  start = plan_comparison(condition.first, measurements, edit warnings)
  first = take start.comparison
  var shape = take start.shape, ands = List<PlannedAnd>()
  for done, (operation, asked) in condition.rest {
    invariant ands.size == done, shape.labels == labels_after_ands(first, ands, done)
    invariant are_names_after_ands(shape.names, condition, done, measurements)
    invariant every name: Text {
      shape.doubts.has(name) == doubts_after_ands(first, ands, done, name)
    }

    invariant every at in 0..done { and_heeds_doubts(first, ands, at) }

    // Each `and` joins the result of all that's before it to its own comparison.
    invariant every at, planned in ands {
      planned.follows(labels_after_ands(first, ands, at), condition, at, measurements)
    }

    next = plan_comparison(asked, measurements, edit warnings)
    joined = join(shape, operation, next.shape, edit warnings)
    ands.push(PlannedAnd { pairing: joined.pairing, comparison: next.comparison })
    shape = joined.shape
  }

  ConditionPlan { shape, first, ands }
}

// A comparison's result, and how its states are worked out.
data Compared { shape: Shape, comparison: PlannedComparison }

fn plan_comparison(
  asked: Comparison,
  measurements: Dataset,
  edit warnings: List<Diagnostic>,
) -> Compared {
  from measurements

  claim if succeeds {
    result.comparison.answers(asked, measurements)
      and result.shape.labels == result.comparison.pairing.labels()
      and are_names_in(result.shape.names, asked, measurements)
  }

  claim if succeeds {
    result.comparison.heeds_doubts() and every name: Text {
      result.shape.doubts.has(name) == result.comparison.doubts(name)
    }
  }

  left = Plan.of(asked.left, measurements, edit warnings)
  right = Plan.of(asked.right, measurements, edit warnings)
  joined = join(left.shape, asked.operation, right.shape, edit warnings)
  comparison = PlannedComparison {
    left: Operand.of(left),
    relation: asked.relation,
    right: Operand.of(right),
    pairing: joined.pairing,
  }

  Compared { shape: joined.shape, comparison }
}
