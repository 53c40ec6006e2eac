fn every_10s(values: [F64]) -> List<Sample> {
  List.filled_by(values.size, at => Sample {
    time: Moment.from_seconds(10 * at),
    value: values[at],
  })
}

test "a drop is a restart from zero" {
  window = every_10s([100.0, 150.0, 20.0, 20.0, 0.0, 30.0])
  expect Measure.increase.over(:counter, window) == Value.of(100.0)
  expect Measure.rate.over(:counter, window) == Value.of(2.0)
  expect Measure.resets.over(:counter, window) == Value.of(2.0)
}

test "a flat counter is zero, but too few samples are missing data" {
  measure = each(Measure.all)
  expect measure.over(:counter, every_10s([7.0, 7.0])) == Value.of(0.0)
  expect measure.over(:counter, every_10s([7.0])) == :missing
  expect measure.over(:counter, []) == :missing
}

test "an increase that overflows is undefined" {
  expect Measure.increase.over(:counter, every_10s([0.0, 1e308, 0.0, 1e308])) == :undefined
}

// Simulates a server that counts events, and restarts just after some of the samples.
test "every event is counted once, if each restart shows as a drop" (periods: List<(u8, Bool)>) {
  var readings: List<F64> = [1000.0], counter = 1000, events = 0
  for (count, wants_restart) in periods {
    if wants_restart and Int(count) < counter { counter = 0 }
    counter += count
    events += count
    readings.push(F64(counter))
  }

  expected = if periods.is_empty() { Value.missing } else { Value.of(F64(events)) }
  expect Measure.increase.over(:counter, every_10s(readings)) == expected
  expect Measure.slope.over(:counter, every_10s(readings))
    == Measure.rate.over(:counter, every_10s(readings))
}

fn slope_of(kind: Kind, values: [F64]) -> Value { Measure.slope.over(kind, every_10s(values)) }

test "a gauge's slope goes by its first and last samples, and takes two" {
  expect slope_of(:gauge, [-10.0, 900.0, 30.0]) == Value.of(2.0)
  expect slope_of(:gauge, [30.0, 900.0, -10.0]) == Value.of(-2.0)
  expect slope_of(:gauge, [7.0]) == :missing
  expect slope_of(:gauge, []) == :missing
}

test "a gauge that ends where it began has a slope of 0" (level: Finite, between: List<Finite>) {
  ends: List<F64> = [level]
  expect slope_of(:gauge, ends + between.map(number => F64(number)) + ends) == Value.of(0.0)
}

test "a counter's slope reads a drop as a restart, wherever the counter ends" {
  expect slope_of(:counter, [100.0, 20.0, 40.0]) == Value.of(2.0)
  expect slope_of(:counter, [100.0, 20.0, 100.0]) == Value.of(5.0)
  expect slope_of(:counter, [100.0, 20.0, 300.0]) == Value.of(15.0)
}

test "a counter that never drops has a gauge's slope, to the last digit" {
  // Adding up these two rises rounds differently from subtracting the ends.
  values = [0.1, 0.2, 1.1]
  expect slope_of(each(Kind.all), values) == Value.of(0.05)
  expect Measure.rate.over(:counter, every_10s(values)) != Value.of(0.05)
}

test "a slope that overflows is undefined" {
  huge = each(1e308, -1e308)
  expect slope_of(:gauge, [-huge, huge]) == :undefined
  expect slope_of(:counter, [0.0, 1e308, 0.0, 1e308]) == :undefined

  sudden = [
    Sample { time: Moment.from_ms(0), value: 0.0 },
    Sample { time: Moment.from_ms(1), value: huge },
  ]
  expect Measure.slope.over(:gauge, sudden) == :undefined
}
