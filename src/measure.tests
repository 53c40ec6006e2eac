fn every_10s(values: [F64]) -> List<Sample> {
  List.filled_by(values.size, at => Sample {
    time: Moment.from_seconds(10 * at),
    value: values[at],
  })
}

test "a drop is a restart from zero" {
  window = every_10s([100.0, 150.0, 20.0, 20.0, 0.0, 30.0])
  expect Measure.increase.over(window) == Value.of(100.0)
  expect Measure.rate.over(window) == Value.of(2.0)
  expect Measure.resets.over(window) == Value.of(2.0)
}

test "a flat counter is zero, but too few samples are missing data" {
  measure = each(Measure.all)
  expect measure.over(every_10s([7.0, 7.0])) == Value.of(0.0)
  expect measure.over(every_10s([7.0])) == :missing
  expect measure.over([]) == :missing
}

test "an increase that overflows is undefined" {
  expect Measure.increase.over(every_10s([0.0, 1e308, 0.0, 1e308])) == :undefined
}

// Simulates a server that counts events, and restarts just after some of the samples.
test "every event is counted once, if each restart shows as a drop" (periods: List<(u8, Bool)>) {
  var readings: List<F64> = [1000.0], counter = 1000, events = 0
  for (count, wants_restart) in periods {
    if wants_restart and Int(count) < counter { counter = 0 }
    counter += count
    events += count
    readings.push(F64(counter))
  }

  expected = if periods.is_empty() { Value.missing } else { Value.of(F64(events)) }
  expect Measure.increase.over(every_10s(readings)) == expected
}
