// One series' samples in order of time, and the rules for which of them a query sees.

pub type Finite = F64 where it.is_finite()
pub data Sample { time: Moment, value: Finite }

pub type Timeline { pub readonly samples: List<Sample>, pub readonly longest_gap: Duration }
  claim is_in_order(@samples)
  claim has_no_gap_over(@samples, @longest_gap)

pub spec fn is_in_order(samples: [Sample]) -> Bool {
  every later in 0..samples.size {
    every earlier in 0..later { samples[earlier].time < samples[later].time }
  }
}

pub spec fn has_no_gap_over(samples: [Sample], limit: Duration) -> Bool {
  every at in 1..samples.size { samples[at].time - samples[at - 1].time <= limit }
}

pub spec fn has_no_negatives(samples: [Sample]) -> Bool {
  every sample in samples { sample.value >= 0.0 }
}

// This compares with `==`, so 0 and -0 are the same reading.
spec fn has_reading(samples: [Sample], wanted: Sample) -> Bool {
  any sample in samples { sample.time == wanted.time and sample.value == wanted.value }
}

// Two samples that give different values for the same time.
pub data Conflict { first: Sample, second: Sample }

// Takes samples in any order. One that's repeated, as when two exports overlap, counts once.
pub fn Timeline.of(take samples: List<Sample>) -> Timeline {
  claim if succeeds {
    every given in old samples { has_reading(result.samples, given) }
  }

  claim if succeeds {
    every kept in result.samples {
      any given in old samples { identical(kept, given) }
    }
  }

  claim fails == any a in old samples {
    any b in old samples { a.time == b.time and a.value != b.value }
  }

  samples.sort_by(sample => sample.time)

  var ordered = List<Sample>()
  for at, sample in samples {
    invariant every done in 0..at { has_reading(ordered, samples[done]) }
    invariant if ordered.last() is some(newest) {
      every later in at..samples.size { newest.time <= samples[later].time }
    }

    if ordered.last() is some(last) and last.time == sample.time {
      if last.value != sample.value { fail Conflict { first: last, second: sample } }
      continue
    }

    ordered.push(sample)
  }

  Timeline { longest_gap: longest_gap(ordered), samples: ordered }
}

fn longest_gap(samples: [Sample]) -> Duration {
  claim has_no_gap_over(samples, result)

  var longest = 0s
  for at in 1..samples.size {
    longest = max(longest, samples[at].time - samples[at - 1].time)
  }

  longest
}

// Returns the samples from `start` to `end`, including both edges.
pub fn Timeline.between(self, start: Moment, end: Moment) -> [Sample] {
  require start <= end

  claim is_in_order(result), has_no_gap_over(result, @longest_gap)
  claim identical(result, @samples.filter(sample => start <= sample.time <= end))
  claim every sample in result { start <= sample.time <= end }
  claim every sample in result {
    any known in @samples { identical(known, sample) }
  }

  claim every sample in @samples {
    if start <= sample.time <= end {
      any found in result { identical(found, sample) }
    }
  }

  first = @samples.partition_point(sample => sample.time < start)
  past_last = @samples.partition_point(sample => sample.time <= end)
  @samples[first..past_last]
}

// Returns the newest sample from `start` to `end`, including both edges.
pub fn Timeline.newest_between(self, start: Moment, end: Moment) -> Sample? {
  require start <= end

  claim (result is not none) == any sample in @samples { start <= sample.time <= end }
  claim if result is some(newest) {
    start <= newest.time <= end
      and (any sample in @samples { identical(sample, newest) })
      and every sample in @samples { not (newest.time < sample.time <= end) }
  }

  @between(start, end).last()
}
