// What a plan means, in the terms that the claims of plan.stet and its parts use. None of this is
// run.
part of plan

// Whether the source and its series' labels are what the expression asks for.
spec fn Source.answers(
  self,
  expression: Expression,
  measurements: Dataset,
  labels: [Labels],
) -> Bool {
  match expression {
    :number(asked) =>
      self is :number(number) and identical(number, asked) and labels == [Labels.empty()]
    :select(selector, asked) => self is :reading(Reading { selection, quantity })
      and quantity == asked
      and measurements.metrics.get(selector.metric.text) is some(metric)
      and selection.is_of(selector, metric, labels)
    :aggregate(asked, choice, inner) => self
        is :aggregate(Grouping { aggregate, kept, groups, operand, .. })
      and aggregate == asked
      and operand.answers(inner, measurements)
      and are_names_of(kept, expression, measurements)
      and are_groups_of(choice, operand.labels, labels, groups)
      and operand.source.marks(groups, labels, kept)
    :chain(first, rest) => self is :chain(head, links)
      and head.answers(first, measurements)
      and follows(head, links, first, rest, measurements)
      and labels == labels_after_links(head, links, links.size)
  }
}

spec fn Operand.answers(self, expression: Expression, measurements: Dataset) -> Bool {
  @source.answers(expression, measurements, @labels)
}

// Which labels an expression has doesn't depend on its filters, or on which series find a partner.
spec fn has_label(expression: Expression, measurements: Dataset, name: Text) -> Bool {
  match expression {
    :number(_) => false
    :select(selector, _) =>
      measurements.metrics.get(selector.metric.text) is some(metric) and metric.has_label(name)
    :aggregate(_, choice, inner) => has_label(inner, measurements, name) and choice.chooses(name)
    :chain(first, rest) => has_label(first, measurements, name)
      or any at in 0..rest.size { has_label(rest[at].operand, measurements, name) }
  }
}

spec fn are_names_of(names: [Text], expression: Expression, measurements: Dataset) -> Bool {
  every name: Text { names.has(name) == has_label(expression, measurements, name) }
}

// Whether they're the names after the first `count` links of a chain.
spec fn are_names_after_links(
  names: [Text],
  first: Expression,
  rest: [Term],
  count: Int,
  measurements: Dataset,
) -> Bool {
  every name: Text {
    names.has(name)
      == (has_label(first, measurements, name) or any at in 0..rest.size {
        at < count and has_label(rest[at].operand, measurements, name)
      })
  }
}

spec fn is_chosen_part(choice: LabelChoice, kept: Labels, labels: Labels) -> Bool {
  every name: Text {
    kept.value(name) == if choice.chooses(name) { labels.value(name) } else { "" }
  }
}

// Whether each series is in a group, once, that's labeled with its chosen labels.
spec fn are_groups_of(
  choice: LabelChoice,
  series: [Labels],
  labels: [Labels],
  groups: [Group],
) -> Bool {
  groups.size == labels.size
    and (every at, group in groups {
      group.members.size > 0
        and group.members.all_distinct(position => position)
        and every position in group.members {
          position < series.size and is_chosen_part(choice, labels[at], series[position])
        }
    })
    and every position in 0..series.size {
      any group in groups {
        any member in group.members { member == position }
      }
    }
}

// Whether just the groups that may have lost a series in this source say so.
spec fn Source.marks(self, groups: [Group], labels: [Labels], kept: [Text]) -> Bool {
  groups.size == labels.size
    and every at, group in groups { group.may_lack_series == @may_lack(labels[at], kept) }
}

// Whether an operator at any depth left out a series that may belong to the group. `kept` has the
// labels that every aggregate keeps on the way from here out to the group.
spec fn Source.may_lack(self, group: Labels, kept: [Text]) -> Bool {
  match self {
    :number(_) | :reading(_) => false
    :aggregate(Grouping { kept: kept_here, operand, .. }) =>
      operand.source.may_lack(group, kept.filter(name => kept_here.has(name)))
    :chain(first, links) => first.source.may_lack(group, kept)
      or any link in links { link.may_lack(group, kept) }
  }
}

spec fn Link.may_lack(self, group: Labels, kept: [Text]) -> Bool {
  @pairing.unpaired.may_belong_to(group, kept) or @operand.source.may_lack(group, kept)
}

// Whether the label is in doubt. None is after an aggregate, which may only drop it.
spec fn Source.doubts(self, name: Text) -> Bool {
  self is :chain(first, links) and doubts_after_links(first, links, links.size, name)
}

// Whether it's in doubt after the first `count` links of a chain.
spec fn doubts_after_links(head: Operand, links: [Link], count: Int, name: Text) -> Bool {
  head.source.doubts(name) or any at in 0..links.size {
    at < count
      and (links[at].operand.source.doubts(name) or links[at].pairing.sides.puts_in_doubt(name))
  }
}

// Whether, at any depth, no operator compares a label in doubt and no aggregate keeps one.
spec fn Source.heeds_doubts(self) -> Bool {
  match self {
    :number(_) | :reading(_) => true
    :aggregate(Grouping { kept, operand, .. }) => operand.source.heeds_doubts()
      and every name in kept { not operand.source.doubts(name) }
    :chain(first, links) => first.source.heeds_doubts() and every at, link in links {
      link.operand.source.heeds_doubts() and link_heeds_doubts(first, links, at)
    }
  }
}

spec fn link_heeds_doubts(head: Operand, links: [Link], at: Int) -> Bool {
  links.get(at) is some(link) and every name: Text {
    if link.pairing.sides.compares(name) {
      not doubts_after_links(head, links, at, name) and not link.operand.source.doubts(name)
    }
  }
}

spec fn follows(
  head: Operand,
  links: [Link],
  first: Expression,
  rest: [Term],
  measurements: Dataset,
) -> Bool {
  links.size == rest.size and every at, link in links {
    link.follows(labels_after_links(head, links, at), rest[at])
      and link.operand.answers(rest[at].operand, measurements)
      and are_names_after_links(link.pairing.sides.left_names, first, rest, at, measurements)
      and are_names_of(link.pairing.sides.right_names, rest[at].operand, measurements)
  }
}

spec fn Link.follows(self, left: [Labels], term: Term) -> Bool {
  @operator == term.operator and @pairing.joins(left, term.operation, @operand.labels)
}

// The labels after the first `count` links of a chain.
spec fn labels_after_links(head: Operand, links: [Link], count: Int) -> [Labels] {
  if links.get(count - 1) is some(link) { link.pairing.labels() } else { head.labels }
}

pub spec fn Plan.has_values(self, now: Moment, lookback: Duration, values: [Value]) -> Bool {
  identical(values, @source.values(now, lookback))
}

// `measure.over`, `aggregate.over` and `operator.apply` have claims of their own.
spec fn Source.values(self, now: Moment, lookback: Duration) -> [Value] {
  match self {
    :number(number) => [:known(number, :complete)]
    :reading(reading) => reading.values(now, lookback)
    :aggregate(grouping) => grouping.values(now, lookback)
    :chain(first, links) =>
      chained(first.source.values(now, lookback), links, links.size, now, lookback)
  }
}

spec fn Grouping.values(self, now: Moment, lookback: Duration) -> [Value] {
  values = @operand.source.values(now, lookback)
  @groups.map(
    group => marked(@aggregate.over(values_in(values, group.members)), group.may_lack_series)
  )
}

// The values after the first `count` links of a chain.
spec fn chained(
  start: [Value],
  links: [Link],
  count: Int,
  now: Moment,
  lookback: Duration,
) -> [Value] {
  if not (0 < count <= links.size) { return start }

  link = links[count - 1]
  left = chained(start, links, count - 1, now, lookback)
  right = link.operand.source.values(now, lookback)
  link.pairing.positions.map(
    pair => link.operator.apply(value_in(left, pair.0), value_in(right, pair.1))
  )
}

// Whether each comparison and each `and` is planned as the condition asks.
spec fn ConditionPlan.answers(self, condition: Condition, measurements: Dataset) -> Bool {
  @first.answers(condition.first, measurements)
    and @shape.labels == labels_after_ands(@first, @ands, @ands.size)
    and @ands.size == condition.rest.size
    and every at, planned in @ands {
      planned.follows(labels_after_ands(@first, @ands, at), condition, at, measurements)
    }
}

spec fn PlannedComparison.answers(self, asked: Comparison, measurements: Dataset) -> Bool {
  @relation == asked.relation
    and @left.answers(asked.left, measurements)
    and @right.answers(asked.right, measurements)
    and @pairing.joins(@left.labels, asked.operation, @right.labels)
    and are_names_of(@pairing.sides.left_names, asked.left, measurements)
    and are_names_of(@pairing.sides.right_names, asked.right, measurements)
}

// Whether it's the `and` at that position in the condition.
spec fn PlannedAnd.follows(
  self,
  left: [Labels],
  condition: Condition,
  at: Int,
  measurements: Dataset,
) -> Bool {
  condition.rest.get(at) is some((operation, asked))
    and @comparison.answers(asked, measurements)
    and @pairing.joins(left, operation, @comparison.pairing.labels())
    and are_names_after_ands(@pairing.sides.left_names, condition, at, measurements)
    and are_names_in(@pairing.sides.right_names, asked, measurements)
}

// The labels after the first `count` of a condition's `and`s.
spec fn labels_after_ands(first: PlannedComparison, ands: [PlannedAnd], count: Int) -> [Labels] {
  if ands.get(count - 1) is some(planned) {
    planned.pairing.labels()
  } else {
    first.pairing.labels()
  }
}

spec fn has_label_in(asked: Comparison, measurements: Dataset, name: Text) -> Bool {
  has_label(asked.left, measurements, name) or has_label(asked.right, measurements, name)
}

spec fn are_names_in(names: [Text], asked: Comparison, measurements: Dataset) -> Bool {
  every name: Text { names.has(name) == has_label_in(asked, measurements, name) }
}

spec fn are_names_after_ands(
  names: [Text],
  condition: Condition,
  count: Int,
  measurements: Dataset,
) -> Bool {
  every name: Text {
    names.has(name)
      == (has_label_in(condition.first, measurements, name) or any at in 0..condition.rest.size {
        at < count and has_label_in(condition.rest[at].1, measurements, name)
      })
  }
}

spec fn PlannedComparison.doubts(self, name: Text) -> Bool {
  @left.source.doubts(name) or @right.source.doubts(name) or @pairing.sides.puts_in_doubt(name)
}

spec fn PlannedComparison.heeds_doubts(self) -> Bool {
  @left.source.heeds_doubts() and @right.source.heeds_doubts() and every name: Text {
    if @pairing.sides.compares(name) {
      not @left.source.doubts(name) and not @right.source.doubts(name)
    }
  }
}

// Whether the label is in doubt after the first `count` of a condition's `and`s.
spec fn doubts_after_ands(
  first: PlannedComparison,
  ands: [PlannedAnd],
  count: Int,
  name: Text,
) -> Bool {
  first.doubts(name) or any at in 0..ands.size {
    at < count and (ands[at].comparison.doubts(name) or ands[at].pairing.sides.puts_in_doubt(name))
  }
}

spec fn and_heeds_doubts(first: PlannedComparison, ands: [PlannedAnd], at: Int) -> Bool {
  ands.get(at) is some(planned) and planned.comparison.heeds_doubts() and every name: Text {
    if planned.pairing.sides.compares(name) {
      not doubts_after_ands(first, ands, at, name) and not planned.comparison.doubts(name)
    }
  }
}

spec fn state_in(states: [State], at: Int) -> State { states.get(at) else State.unknown }

// `relation.compare` and `state.both` have claims of their own.
pub spec fn ConditionPlan.states(self, now: Moment, lookback: Duration) -> [State] {
  @states_after(@ands.size, now, lookback)
}

spec fn ConditionPlan.states_after(self, count: Int, now: Moment, lookback: Duration) -> [State] {
  if not (0 < count <= @ands.size) { return @first.states(now, lookback) }

  planned = @ands[count - 1]
  left = @states_after(count - 1, now, lookback)
  right = planned.comparison.states(now, lookback)
  planned.pairing.positions.map(pair => state.both(state_in(left, pair.0), state_in(right, pair.1)))
}

spec fn PlannedComparison.states(self, now: Moment, lookback: Duration) -> [State] {
  left = @left.source.values(now, lookback)
  right = @right.source.values(now, lookback)
  @pairing.positions.map(pair => @relation.compare(value_in(left, pair.0), value_in(right, pair.1)))
}
