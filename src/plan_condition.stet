// Plans the condition of a `when` query, whose series are matched just as in arithmetic.
part of plan

// Like a Plan, but it gives each series a state in place of a value.
pub type ConditionPlan { pub readonly shape: Shape, first: Check, clauses: List<Clause> }
  claim @first.heeds_doubts()
    and every at in 0..@clauses.size { and_heeds_doubts(@first, @clauses, at) }

// A comparison that has been planned.
data Check { left: Operand, relation: Relation, right: Operand, pairing: Pairing }

// An `and`. The pairing's left side is all that comes before it, and its right side is the check.
data Clause { pairing: Pairing, check: Check }

pub fn ConditionPlan.of(
  condition: Condition,
  measurements: Dataset,
  edit warnings: List<Diagnostic>,
) -> ConditionPlan {
  from measurements

  claim if succeeds { result.answers(condition, measurements) }

  start = plan_check(condition.first, measurements, edit warnings)
  first = take start.check
  var shape = take start.shape, clauses = List<Clause>()
  for done, (operation, inequality) in condition.rest {
    invariant clauses.size == done, shape.labels == labels_before(first, clauses, done)
    invariant are_names_before(shape.names, condition, done, measurements)
    invariant every name: Text {
      shape.doubts.has(name) == doubts_before(first, clauses, done, name)
    }

    invariant every at in 0..done { and_heeds_doubts(first, clauses, at) }

    // Each `and` joins the result of all that's before it to its own comparison.
    invariant every at, clause in clauses {
      clause.follows(labels_before(first, clauses, at), condition, at, measurements)
    }

    next = plan_check(inequality, measurements, edit warnings)
    joined = join(shape, operation, next.shape, edit warnings)
    clauses.push(Clause { pairing: joined.pairing, check: next.check })
    shape = joined.shape
  }

  ConditionPlan { shape, first, clauses }
}

data CheckPlan { shape: Shape, check: Check }

fn plan_check(
  inequality: Inequality,
  measurements: Dataset,
  edit warnings: List<Diagnostic>,
) -> CheckPlan {
  from measurements

  claim if succeeds {
    result.check.answers(inequality, measurements)
      and result.shape.labels == result.check.pairing.labels()
      and are_names_in(result.shape.names, inequality, measurements)
  }

  claim if succeeds {
    result.check.heeds_doubts()
      and every name: Text { result.shape.doubts.has(name) == result.check.doubts(name) }
  }

  left = Plan.of(inequality.left, measurements, edit warnings)
  right = Plan.of(inequality.right, measurements, edit warnings)
  joined = join(left.shape, inequality.operation, right.shape, edit warnings)
  check = Check {
    left: Operand.of(left),
    relation: inequality.relation,
    right: Operand.of(right),
    pairing: joined.pairing,
  }

  CheckPlan { shape: joined.shape, check }
}
