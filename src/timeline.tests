fn sample(second: Int, value: Finite) -> Sample {
  Sample { time: Moment.from_seconds(second), value }
}

test "samples are sorted, and a repeated one counts once" {
  timeline = Timeline.of([sample(20, 2.0), sample(10, 1.0), sample(20, 2.0)])
  expect timeline.samples == [sample(10, 1.0), sample(20, 2.0)]
}

test "two values for one time are refused" {
  expect Timeline.of([sample(20, 2.0), sample(10, 1.0), sample(20, 3.0)]) fails Conflict { .. }
}

test "a window includes both of its edges" {
  timeline = Timeline.of([9, 10, 15, 20, 21].map(second => sample(second, 0.0)))
  window = timeline.between(Moment.from_seconds(10), Moment.from_seconds(20))
  expect window.map(found => found.time.seconds()) == [10, 15, 20]
  expect timeline.between(Moment.from_seconds(11), Moment.from_seconds(14)).is_empty()
}
