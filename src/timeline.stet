// One series' samples in order of time, and the rules for which of them a query sees.
import ./maxima { Maxima }

pub type Finite = F64 where it.is_finite()
pub data Sample { time: Moment, value: Finite }

// A gap runs from a sample to the next, and has the earlier one's position. They're taken in
// blocks, and `longest_gaps` has the longest of each block, in microseconds.
pub type Timeline { pub readonly samples: List<Sample>, longest_gaps: Maxima }
  claim is_in_order(@samples)
  claim bound_gaps(@longest_gaps.numbers, @samples)

const gaps_per_block = 64

pub spec fn is_in_order(samples: [Sample]) -> Bool {
  every later in 0..samples.size {
    every earlier in 0..later { samples[earlier].time < samples[later].time }
  }
}

spec fn bound_gaps(longest: [Int], samples: [Sample]) -> Bool {
  longest.size == samples.size.ceil_div(gaps_per_block) and every at in 0..samples.size - 1 {
    samples[at + 1].time.micros() - samples[at].time.micros() <= longest[at / gaps_per_block]
  }
}

pub spec fn has_no_negatives(samples: [Sample]) -> Bool {
  every sample in samples { sample.value >= 0.0 }
}

// This compares with `==`, so 0 and -0 are the same reading.
spec fn has_reading(samples: [Sample], wanted: Sample) -> Bool {
  any sample in samples { sample.time == wanted.time and sample.value == wanted.value }
}

// Two samples that give different values for the same time.
pub data Conflict { first: Sample, second: Sample }

// Takes samples in any order. One that's repeated, as when two exports overlap, counts once.
pub fn Timeline.of(take samples: List<Sample>) -> Timeline {
  claim if succeeds {
    every given in old samples { has_reading(result.samples, given) }
  }

  claim if succeeds {
    every kept in result.samples {
      any given in old samples { identical(kept, given) }
    }
  }

  claim fails == any a in old samples {
    any b in old samples { a.time == b.time and a.value != b.value }
  }

  samples.sort_by(sample => sample.time)

  var ordered = List<Sample>()
  for at, sample in samples {
    invariant every done in 0..at { has_reading(ordered, samples[done]) }
    invariant if ordered.last() is some(newest) {
      every later in at..samples.size { newest.time <= samples[later].time }
    }

    if ordered.last() is some(last) and last.time == sample.time {
      if last.value != sample.value { fail Conflict { first: last, second: sample } }
      continue
    }

    ordered.push(sample)
  }

  Timeline { longest_gaps: Maxima.of(longest_gaps(ordered)), samples: ordered }
}

// The times of the first and last of some samples.
pub data TimeRange { first: Moment, last: Moment }

// Returns none if there are no samples.
pub fn Timeline.time_range(self) -> TimeRange? {
  TimeRange { first: try @samples.first()?.time, last: try @samples.last()?.time }
}

fn gap_at(samples: [Sample], at: Size) -> Duration { samples[at + 1].time - samples[at].time }

fn longest_gaps(samples: [Sample]) -> List<Int> {
  claim bound_gaps(result, samples)

  var longest = List.filled(samples.size.ceil_div(gaps_per_block), 0)
  for at in 0..samples.size - 1 {
    block = at / gaps_per_block
    longest[block] = max(longest[block], gap_at(samples, at).micros())
  }

  longest
}

// Whether two neighbors among `samples[first..past_last]` are more than `limit` apart. Only the
// blocks that have such a gap are read, so this hardly depends on how many samples there are.
pub fn Timeline.has_gap_over(self, limit: Duration, first: Size, past_last: Size) -> Bool {
  require past_last <= @samples.size

  claim result == any at in first..past_last - 1 {
    @samples[at + 1].time.micros() - @samples[at].time.micros() > limit.micros()
  }

  end_block = past_last.ceil_div(gaps_per_block)
  var next_block = first / gaps_per_block
  while @longest_gaps.first_above(limit.micros(), next_block, end_block) is some(block) {
    invariant every at in first..min(past_last - 1, next_block * gaps_per_block) {
      @samples[at + 1].time.micros() - @samples[at].time.micros() <= limit.micros()
    }

    next_block = block + 1
    for at in max(first, block * gaps_per_block)..min(past_last - 1, next_block * gaps_per_block) {
      if gap_at(@samples, at) > limit { return true }
    }
  }

  false
}

// Returns the position of the first sample from `start` to `end`, including both edges, and the
// position after the last.
pub fn Timeline.positions_between(self, start: Moment, end: Moment) -> (Size, Size) {
  require start <= end

  claim result.0 <= result.1 <= @samples.size
  claim identical(
    @samples[result.0..result.1],
    @samples.filter(sample => start <= sample.time <= end),
  )
  claim is_in_order(@samples[result.0..result.1])

  (
    @samples.partition_point(sample => sample.time < start),
    @samples.partition_point(sample => sample.time <= end),
  )
}

// Returns the newest sample from `start` to `end`, including both edges.
pub fn Timeline.newest_between(self, start: Moment, end: Moment) -> Sample? {
  require start <= end

  claim (result is not none) == any sample in @samples { start <= sample.time <= end }
  claim if result is some(newest) {
    start <= newest.time <= end
      and (any sample in @samples { identical(sample, newest) })
      and every sample in @samples { not (newest.time < sample.time <= end) }
  }

  (first, past_last) = @positions_between(start, end)
  @samples[first..past_last].last()
}
