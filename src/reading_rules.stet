// What's read from a series, in the terms that reading.stet's claims use. None of this is run.
part of reading

// The samples that are no newer than `now`, and no older than `reach`. This counts in exact
// microseconds, where the code subtracts times.
spec fn seen(timeline: Timeline, now: Moment, reach: Duration) -> [Sample] {
  timeline.samples.filter(sample => 0 <= now.micros() - sample.time.micros() <= reach.micros())
}

spec fn newest_of(samples: [Sample]) -> Value {
  if samples.last() is some(sample) { :known(sample.value, :complete) } else { :missing }
}

spec fn measure_of(
  measure: Measure,
  kind: Kind,
  samples: [Sample],
  now: Moment,
  window: Duration,
  lookback: Duration,
) -> Value {
  marked(measure.over(kind, samples), has_long_silence(samples, now, window, lookback))
}

spec fn Reading.value_of(self, timeline: Timeline, now: Moment, lookback: Duration) -> Value {
  match @quantity {
    :newest_sample => newest_of(seen(timeline, now, lookback))
    :measure(measure, window) => measure_of(
      measure,
      @selection.metric.kind,
      seen(timeline, now, window),
      now,
      window,
      lookback,
    )
  }
}

pub spec fn Reading.values(self, now: Moment, lookback: Duration) -> [Value] {
  @selection.timelines().map(timeline => @value_of(timeline, now, lookback))
}

pub spec fn is_rising(positions: [Size]) -> Bool { positions.strictly_sorted((a, b) => a < b) }

// Whether the positions are in order, and only skip values that are missing.
pub spec fn has_all_with_data(positions: [Size], values: [Value]) -> Bool {
  is_rising(positions) and every position: Size {
    positions.has(position) or value_in(values, position) is :missing
  }
}
