// Finds which of many series were around at a time, without looking at most of the others.
import ./maxima { Maxima }
import ./timeline { TimeRange }

// The times of a series' first and last samples, and its position in the list that it came from.
data Stay { first: Moment, last: Moment, position: Size }

// The stays are in order of their first times, and `lasts` has their last ones, in microseconds.
pub type Roster {
  stays: List<Stay>,
  lasts: Maxima,
  pub readonly ranges: ProofOnly<List<TimeRange?>>,
}
  claim are_stays_of(@stays, @ranges)
  claim every later in 0..@stays.size {
    every earlier in 0..later { @stays[earlier].first <= @stays[later].first }
  }
  claim @lasts.numbers == @stays.map(stay => stay.last.micros())

spec fn are_stays_of(stays: [Stay], ranges: [TimeRange?]) -> Bool {
  stays.all_distinct(stay => stay.position)
    and (every stay in stays {
      stay.position < ranges.size
        and ranges[stay.position] == TimeRange { first: stay.first, last: stay.last }
    })
    and every position, range in ranges {
      range is none or any stay in stays { stay.position == position }
    }
}

pub spec fn touches(range: TimeRange?, start: Moment, end: Moment) -> Bool {
  range is some(TimeRange { first, last }) and first <= end and start <= last
}

// Takes each series' time range, or none if it has no samples.
pub fn Roster.of(ranges: [TimeRange?]) -> Roster {
  claim result.ranges == ranges

  var stays = List<Stay>()
  for position, range in ranges {
    invariant are_stays_of(stays, ranges[..position])

    if range is some(TimeRange { first, last }) { stays.push(Stay { first, last, position }) }
  }

  stays.sort_by(stay => stay.first)
  Roster {
    lasts: Maxima.of(stays.map(stay => stay.last.micros())),
    stays,
    ranges: proof_only(ranges),
  }
}

// Returns, in order, the positions of the series that had begun by `end` and not ended before
// `start`.
pub fn Roster.present(self, start: Moment, end: Moment) -> List<Size> {
  claim result.strictly_sorted((a, b) => a < b)
  claim every position: Size {
    result.has(position) == (position < @ranges.size and touches(@ranges[position], start, end))
  }

  begun = @stays.partition_point(stay => stay.first <= end)
  var positions = List<Size>(), next = 0
  while @lasts.first_above(start.micros() - 1, next, begun) is some(at) {
    invariant 0 <= next <= begun, positions.all_distinct(position => position)
    invariant every position in positions {
      any done in 0..next {
        @stays[done].position == position and start <= @stays[done].last
      }
    }

    invariant every done in 0..next {
      if start <= @stays[done].last { positions.has(@stays[done].position) }
    }

    positions.push(@stays[at].position)
    next = at + 1
  }

  positions.sort()
  positions
}

test "a roster finds just the ranges that touch the time asked about" (drawn: List<(u8, u8)?>) {
  ranges = drawn.map(range => range.map(((first, length)) => TimeRange {
    first: Moment.from_seconds(first % 8),
    last: Moment.from_seconds(first % 8 + length % 4),
  }))

  roster = Roster.of(ranges)
  (offset, reach) = (each(0us, 1us), each(0s, 2s - 1us))
  for second in 0..12 {
    start = Moment.from_seconds(second) + offset
    end = start + reach
    expect roster.present(start, end) == List
      .filled_by(ranges.size, at => at)
      .filter(
        at => ranges[at] is some(TimeRange { first, last }) and first <= end and start <= last
      )
  }
}
