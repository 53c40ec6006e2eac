// What a plan means, in the terms that plan.stet's claims use. None of this is run.
part of plan

// The samples that are no newer than `now`, and no older than `reach`. This counts in exact
// microseconds, where the code subtracts times.
spec fn seen(timeline: Timeline, now: Moment, reach: Duration) -> [Sample] {
  timeline.samples.filter(sample => 0 <= now.micros() - sample.time.micros() <= reach.micros())
}

spec fn newest_of(samples: [Sample]) -> Value {
  if samples.last() is some(sample) { :known(sample.value, :complete) } else { :missing }
}

spec fn Selection.timelines(self) -> [Timeline] {
  @positions.filter_map(at => @metric.series.get(at)?.timeline)
}

// The code never reads past the end, but a spec needs a value for every position.
spec fn value_in(values: [Value], at: Size) -> Value { values.get(at) else Value.missing }

pub spec fn Plan.has_values(self, now: Moment, lookback: Duration, values: [Value]) -> Bool {
  identical(values, @source.values(now, lookback))
}

// `measure.over`, `aggregate.over` and `operator.apply` have claims of their own.
spec fn Source.values(self, now: Moment, lookback: Duration) -> [Value] {
  match self {
    :number(number) => [:known(number, :complete)]
    :newest(selection) =>
      selection.timelines().map(timeline => newest_of(seen(timeline, now, lookback)))
    :measure(measure, counters, window) =>
      counters.selection.timelines().map(timeline => measure.over(seen(timeline, now, window)))
    :aggregate(aggregate, groups, operand) => {
      values = operand.values(now, lookback)
      groups.map(members => aggregate.over(members.map(at => value_in(values, at))))
    }
    :chain(first, links) => chained(first.values(now, lookback), links, links.size, now, lookback)
  }
}

// The values after the first `count` links of a chain.
spec fn chained(
  start: [Value],
  links: [Link],
  count: Int,
  now: Moment,
  lookback: Duration,
) -> [Value] {
  if not (0 < count <= links.size) { return start }

  link = links[count - 1]
  left = chained(start, links, count - 1, now, lookback)
  right = link.operand.values(now, lookback)
  link.pairs.map(pair => link.operator.apply(value_in(left, pair.0), value_in(right, pair.1)))
}
