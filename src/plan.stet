// Runs a query in two stages. Planning works out from labels alone which series the result has and
// where each comes from, and is the only stage that can fail. The plan then gives their values at
// any moment.
part plan_condition, plan_rules, plan_proofs

import ./command { Lookback }
import ./dataset { Dataset }
import ./diagnostic { Diagnostic }
import ./labels { Labels, are_distinct }
import ./matching
import ./query { Condition, Expression, Inequality, LabelChoice, Term, check_names }
import ./reading { Reading, check_kind, has_all_with_data, is_rising }
import ./selection { Selected, find_metric, select }
import ./shape { Pairing, Shape, join }
import ./state { Relation, State }
import ./timeline { Finite }
import ./value { Aggregate, Operator, Value, marked, value_in, values_in }

// A plan borrows the measurements that it was made for, so it can't be run on any others.
pub type Plan { pub readonly shape: Shape, source: Source }
  claim every name: Text { @shape.doubts.has(name) == @source.doubts(name) }
  claim @source.heeds_doubts()

type Source = number(Finite) | reading(Reading) | aggregate(Grouping) | chain(Operand, List<Link>)

// `group_of` has the position of the group that each of the operand's series is in.
type Grouping {
  aggregate: Aggregate,
  kept: List<Text>,
  groups: List<Group>,
  group_of: List<Size>,
  operand: Operand,
}
  claim are_placed_by(@groups, @group_of)

// The members are positions in the aggregate's operand.
data Group { members: List<Size>, may_lack_series: Bool }

// Once it's planned, only proofs need an operand's labels.
data Operand { source: Source, labels: ProofOnly<List<Labels>> }

fn Operand.of(take plan: Plan) -> Operand {
  from plan

  Operand { labels: proof_only(plan.shape.labels), source: take plan.source }
}

// The pairing's left side is the chain's result so far, and its right side is the operand.
data Link { operator: Operator, pairing: Pairing, operand: Operand }

// Adds to `warnings` whatever may make the result smaller than its author expects.
pub fn Plan.of(
  expression: Expression,
  measurements: Dataset,
  edit warnings: List<Diagnostic>,
) -> Plan {
  from measurements

  claim if succeeds {
    result.source.answers(expression, measurements, result.shape.labels)
      and are_names_of(result.shape.names, expression, measurements)
  }

  match expression {
    // A number is one series with no labels, so it matches every series.
    :number(number) => Plan { shape: Shape.of([Labels.empty()], []), source: :number(number) }
    :select(selector, quantity) => {
      metric = find_metric(selector.metric, measurements)
      check_kind(quantity, selector.metric, metric.kind)
      Selected { shape, selection } = select(selector, metric, edit warnings)
      Plan { shape, source: :reading(Reading.of(selection, quantity)) }
    }
    :aggregate(aggregate, choice, operand) =>
      plan_aggregate(aggregate, choice, Plan.of(operand, measurements, edit warnings))
    :chain(first, rest) => plan_chain(first, rest, measurements, edit warnings)
  }
}

fn plan_chain(
  first: Expression,
  rest: [Term],
  measurements: Dataset,
  edit warnings: List<Diagnostic>,
) -> Plan {
  from measurements

  claim if succeeds {
    result.source is :chain(head, links)
      and head.answers(first, measurements)
      and follows(head, links, first, rest, measurements)
      and result.shape.labels == labels_after(head, links, links.size)
      and are_names_after(result.shape.names, first, rest, rest.size, measurements)
  }

  start = Plan.of(first, measurements, edit warnings)
  var shape = take start.shape, links = List<Link>()
  head = Operand { source: take start.source, labels: proof_only(shape.labels) }
  for done, term in rest {
    invariant links.size == done, shape.labels == labels_after(head, links, done)
    invariant are_names_after(shape.names, first, rest, done, measurements)
    invariant every name: Text {
      shape.doubts.has(name) == doubts_after(head, links, done, name)
    }

    invariant every at, link in links {
      link.operand.source.heeds_doubts() and heeds_doubts_at(head, links, at)
    }

    // Each link joins the result of the links before it to its own operand.
    invariant every at, link in links {
      link.follows(labels_after(head, links, at), rest[at])
        and link.operand.answers(rest[at].operand, measurements)
        and are_names_after(link.pairing.sides.left_names, first, rest, at, measurements)
        and are_names_of(link.pairing.sides.right_names, rest[at].operand, measurements)
    }

    operand = Plan.of(term.operand, measurements, edit warnings)
    joined = join(shape, term.operation, operand.shape, edit warnings)
    links.push(Link {
      operator: term.operator,
      pairing: joined.pairing,
      operand: Operand.of(operand),
    })

    shape = joined.shape
  }

  Plan { shape, source: :chain(head, links) }
}

fn plan_aggregate(aggregate: Aggregate, choice: LabelChoice, take operand: Plan) -> Plan {
  from operand

  claim if succeeds {
    result.source is :aggregate(Grouping { aggregate: planned, kept, groups, operand: inner, .. })
      and planned == aggregate
      and kept == result.shape.names
      and identical(inner.source, old operand.source)
      and inner.labels == old operand.shape.labels
      and are_groups_of(choice, inner.labels, result.shape.labels, groups)
      and inner.source.marks(groups, result.shape.labels, kept)
  }

  claim if succeeds {
    every name: Text {
      result.shape.names.has(name) == ((old operand.shape.names).has(name) and choice.chooses(name))
    }
  }

  claim fails
    == ((any name in choice.names() { not (old operand.shape.names).has(name.text) })
      or any name in old operand.shape.names {
        choice.chooses(name) and (old operand.source).doubts(name)
      })

  check_names(choice.names(), operand.shape.names, "inside this `{aggregate.name}`")

  names = choice.among(operand.shape.names)
  operand.shape.doubts.check(names, "`{aggregate.name}` keeps")

  keys = operand.shape.labels.map(labels => labels.only(names))
  prove every at, key in keys { is_chosen_part(choice, key, operand.shape.labels[at]) }
  members = matching.positions_by_key(keys)
  labels = members.keys().sorted()
  lacking = operand.source.lacking_groups(labels, names)
  groups = labels.map(key => Group { members: members[key], may_lack_series: lacking.has(key) })
  proof keys_make_a_partition(keys, labels, groups)
  group_of = group_of_each(groups, keys.size)
  grouping = Grouping { aggregate, kept: names, groups, group_of, operand: Operand.of(operand) }
  Plan { shape: Shape.of(labels, names), source: :aggregate(grouping) }
}

fn group_of_each(groups: [Group], series_count: Size) -> List<Size> {
  proved require are_a_partition(groups, series_count)

  claim are_placed_by(groups, result)

  var group_of = List.filled(series_count, Size(0))
  for at, group in groups {
    invariant every done in 0..at {
      every member in groups[done].members { group_of[member] == done }
    }

    for index, member in group.members {
      invariant every other in group.members[..index] { group_of[other] == at }

      group_of[member] = at
    }
  }

  group_of
}

// Returns the groups that may have lost a series to an operator anywhere in this source.
fn Source.lacking_groups(self, groups: [Labels], kept: [Text]) -> Set<Labels> {
  claim every group in groups { result.has(group) == @may_lack(group, kept) }

  match self {
    :number(_) | :reading(_) => Set()
    // A label that's dropped here may be brought back further out, with some other value.
    :aggregate(Grouping { kept: kept_here, operand, .. }) =>
      operand.source.lacking_groups(groups, kept.filter(name => kept_here.has(name)))
    :chain(first, links) => {
      var lacking = first.source.lacking_groups(groups, kept)
      for done, link in links {
        invariant every group in groups {
          lacking.has(group)
            == (first.source.may_lack(group, kept)
              or any at in 0..done { links[at].may_lack(group, kept) })
        }

        lacking.add_all(link.operand.source.lacking_groups(groups, kept))
        lacking.extend(link.pairing.unpaired.possible_groups(groups, kept))
      }

      lacking
    }
  }
}

// Returns a value for each series of the shape. A sample stands for its series until it's older
// than `lookback`.
pub fn Plan.values_at(self, now: Moment, lookback: Lookback) -> List<Value> {
  claim @has_values(now, lookback, result)

  @source.values_at(now, lookback)
}

fn Source.values_at(self, now: Moment, lookback: Lookback) -> List<Value> {
  claim identical(result, @values(now, lookback))

  match self {
    :number(number) => [Value.of(number)]
    :reading(reading) => reading.values_at(now, lookback)
    :aggregate(grouping) => grouping.values_at(now, lookback)
    :chain(first, links) => {
      var values = first.source.values_at(now, lookback)
      for done, link in links {
        invariant identical(
          values,
          chained(first.source.values(now, lookback), links, done, now, lookback),
        )

        operand = link.operand.source.values_at(now, lookback)
        values = link.pairing.pairs.map(
          ((left, right)) => link.operator.apply(values[left], operand[right])
        )
      }

      values
    }
  }
}

// A member with no data only marks its group, so it needn't be looked at.
fn Grouping.values_at(self, now: Moment, lookback: Lookback) -> List<Value> {
  claim identical(result, @values(now, lookback))

  (positions, values) = @operand.source.present_values(now, lookback)
  spec all = @operand.source.values(now, lookback)
  var present = List.filled(@groups.size, List<Value>())
  for at, position in positions {
    invariant every index, group in @groups {
      identical(
        present[index],
        values_in(all, positions[..at].filter(other => group.members.has(other))),
      )
    }

    present[@group_of[position]].push(values[at])
  }

  prove every index, group in @groups {
    identical(
      marked(@aggregate.over(present[index]), present[index].size < group.members.size),
      @aggregate.over(values_in(all, group.members)),
    )
  } by {
    a_group_may_skip(@aggregate, group.members, positions, all)
  }

  List.filled_by(@groups.size, at => {
    has_absent = present[at].size < @groups[at].members.size
    @aggregate.over(present[at]).marked_if(has_absent or @groups[at].may_lack_series)
  })
}

// Returns the series' positions and their values, but may skip some that are missing. That keeps a
// step's time from depending on how many series have gone or are yet to come.
fn Source.present_values(self, now: Moment, lookback: Lookback) -> (List<Size>, List<Value>) {
  claim has_all_with_data(result.0, @values(now, lookback))
  claim identical(result.1, values_in(@values(now, lookback), result.0))

  if self is :reading(reading) { return reading.present_values(now, lookback) }

  values = @values_at(now, lookback)
  (List.filled_by(values.size, at => Size(at)), values)
}
