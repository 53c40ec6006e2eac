fn sample(second: Int, value: Finite) -> Sample {
  Sample { time: Moment.from_seconds(second), value }
}

test "samples are sorted, and a repeated one counts once" {
  timeline = Timeline.of([sample(20, 2.0), sample(10, 1.0), sample(20, 2.0)])
  expect timeline.samples == [sample(10, 1.0), sample(20, 2.0)]
}

test "two values for one time are refused" {
  expect Timeline.of([sample(20, 2.0), sample(10, 1.0), sample(20, 3.0)]) fails Conflict { .. }
}

test "a window includes both of its edges" {
  timeline = Timeline.of([9, 10, 15, 20, 21].map(second => sample(second, 0.0)))
  (first, past_last) = timeline.positions_between(Moment.from_seconds(10), Moment.from_seconds(20))
  expect timeline.samples[first..past_last].map(found => found.time.seconds()) == [10, 15, 20]
  expect timeline.positions_between(Moment.from_seconds(11), Moment.from_seconds(14)) == (2, 2)
}

test "a long gap is found in just the stretches that hold it, wherever it is in its block" {
  (long, count) = (each(0, 1, 62, 63, 64, 127, 128, 191), each(193, 194, 256))
  timeline =
    Timeline.of(List.filled_by(count, at => sample(if at > long { at + 1 } else { at }, 0.0)))
  for first in 0..=count {
    for past_last in first..=count {
      expect timeline.has_gap_over(2s - 1us, first, past_last) == (first <= long < past_last - 1)
      expect not timeline.has_gap_over(2s, first, past_last)
    }
  }
}
