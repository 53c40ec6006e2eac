// Runs a query in two stages. Planning works out from labels alone which series the result has and
// where each comes from, and is the only stage that can fail. The plan then gives their values at
// any moment, in plan_values.stet.
part plan_aggregate, plan_condition, plan_values, plan_skipping, plan_rules, plan_proofs

import ./command { Lookback }
import ./dataset { Dataset }
import ./diagnostic { Diagnostic }
import ./labels { Labels, are_distinct, have_only }
import ./matching
import ./query { Comparison, Condition, Expression, LabelChoice, Term, check_names }
import ./reading { Reading, check_kind, has_all_with_data, is_rising }
import ./selection { Selected, find_metric, select }
import ./shape { Pairing, Shape, join }
import ./state { Relation, State }
import ./timeline { Finite }
import ./value { Aggregate, Operator, Value, marked, value_in, values_in }

// A plan borrows the measurements that it was made for, so it can't be run on any others.
pub type Plan { pub readonly shape: Shape, source: Source }
  claim every name: Text { @shape.doubts.has(name) == @source.doubts(name) }
  claim @source.heeds_doubts()

type Source = number(Finite) | reading(Reading) | aggregate(Grouping) | chain(Operand, List<Link>)

// Once it's planned, only proofs need an operand's labels.
data Operand { source: Source, labels: ProofOnly<List<Labels>> }

fn Operand.of(take plan: Plan) -> Operand {
  from plan

  Operand { labels: proof_only(plan.shape.labels), source: take plan.source }
}

// The pairing's left side is the chain's result so far, and its right side is the operand.
data Link { operator: Operator, pairing: Pairing, operand: Operand }

// Adds to `warnings` whatever may make the result smaller than its author expects.
pub fn Plan.of(
  expression: Expression,
  measurements: Dataset,
  edit warnings: List<Diagnostic>,
) -> Plan {
  from measurements

  claim if succeeds {
    result.source.answers(expression, measurements, result.shape.labels)
      and are_names_of(result.shape.names, expression, measurements)
  }

  match expression {
    // A number is one series with no labels, so it matches every series.
    :number(number) => Plan { shape: Shape.of([Labels.empty()], []), source: :number(number) }
    :select(selector, quantity) => {
      metric = find_metric(selector.metric, measurements)
      check_kind(quantity, selector.metric, metric.kind)
      Selected { shape, selection } = select(selector, metric, edit warnings)
      Plan { shape, source: :reading(Reading.of(selection, quantity)) }
    }
    :aggregate(aggregate, choice, operand) =>
      plan_aggregate(aggregate, choice, Plan.of(operand, measurements, edit warnings))
    :chain(first, rest) => plan_chain(first, rest, measurements, edit warnings)
  }
}

fn plan_chain(
  first: Expression,
  rest: [Term],
  measurements: Dataset,
  edit warnings: List<Diagnostic>,
) -> Plan {
  from measurements

  claim if succeeds {
    result.source is :chain(head, links)
      and head.answers(first, measurements)
      and follows(head, links, first, rest, measurements)
      and result.shape.labels == labels_after_links(head, links, links.size)
      and are_names_after_links(result.shape.names, first, rest, rest.size, measurements)
  }

  start = Plan.of(first, measurements, edit warnings)
  var shape = take start.shape, links = List<Link>()
  head = Operand { source: take start.source, labels: proof_only(shape.labels) }
  for done, term in rest {
    invariant links.size == done, shape.labels == labels_after_links(head, links, done)
    invariant are_names_after_links(shape.names, first, rest, done, measurements)
    invariant every name: Text {
      shape.doubts.has(name) == doubts_after_links(head, links, done, name)
    }

    invariant every at, link in links {
      link.operand.source.heeds_doubts() and link_heeds_doubts(head, links, at)
    }

    // Each link joins the result of the links before it to its own operand.
    invariant every at, link in links {
      link.follows(labels_after_links(head, links, at), rest[at])
        and link.operand.answers(rest[at].operand, measurements)
        and are_names_after_links(link.pairing.sides.left_names, first, rest, at, measurements)
        and are_names_of(link.pairing.sides.right_names, rest[at].operand, measurements)
    }

    operand = Plan.of(term.operand, measurements, edit warnings)
    joined = join(shape, term.operation, operand.shape, edit warnings)
    links.push(Link {
      operator: term.operator,
      pairing: joined.pairing,
      operand: Operand.of(operand),
    })

    shape = joined.shape
  }

  Plan { shape, source: :chain(head, links) }
}
