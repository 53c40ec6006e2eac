// The moments that a query is asked about.
import ./syntax { format_time }
import ./timeline { TimeRange }

pub type Step = Duration where it > 0s, "must be above zero"
pub data Period { start: Moment, end: Moment, step: Step, is_end_given: Bool } where start <= end
pub type Timeframe = moment(Moment) | period(Period)

// One moment counts as a period of one step, whose length makes no difference.
pub fn Timeframe.as_period(self) -> Period {
  claim match self {
    :moment(now) => result.start == now and result.step_count() == 1
    :period(period) => result == period
  }

  match self {
    :moment(now) => Period { start: now, end: now, step: 1s, is_end_given: true }
    :period(period) => period
  }
}

pub data EndsBeforeStart { start: Moment, end: Moment }

pub fn EndsBeforeStart.message(self) -> Text {
  "the period ends ({format_time(@end)}) before it starts ({format_time(@start)})"
}

// By default, a period runs from the first sample to the newest.
pub fn Period.of(
  step: Step,
  given_start: Moment?,
  given_end: Moment?,
  sampled: TimeRange,
) -> Period {
  (start, end) = (given_start else sampled.first, given_end else sampled.last)
  if end < start { fail EndsBeforeStart { start, end } }
  Period { start, end, step, is_end_given: given_end is not none }
}

// Steps are counted from the start, so the end is only included if one lands on it.
pub fn Period.step_count(self) -> Int {
  claim result >= 1
  claim @start.micros() + (result - 1) * @step.micros() <= @end.micros()
  claim @start.micros() + result * @step.micros() > @end.micros()

  (@end - @start) / @step + 1
}

pub fn Period.moment(self, index: Int) -> Moment {
  proved require 0 <= index < @step_count()

  claim result.micros() == @start.micros() + index * @step.micros()
  claim @start <= result <= @end

  @start + @step * index
}

pub fn Period.last_step(self) -> Moment { @moment(@step_count() - 1) }

// Whether it was left to end at the newest sample, but no step lands there.
pub fn Period.misses_newest_sample(self) -> Bool { not @is_end_given and @last_step() < @end }

// The time from the first step to the last.
pub fn Period.reach(self) -> Duration {
  claim result.micros() == (@step_count() - 1) * @step.micros()

  @step * (@step_count() - 1)
}

// Returns how far apart two steps' indexes have to be for the steps to be at least `length` apart.
pub fn Period.steps_to_cover(self, length: Duration) -> Int {
  claim result * @step.micros() >= length.micros()
  claim (result - 1) * @step.micros() < length.micros()

  length.micros().ceil_div(@step.micros())
}

test "the last step never passes the end" {
  sampled = TimeRange { first: Moment.from_seconds(10), last: Moment.from_seconds(each(30, 39)) }
  period = Period.of(10s, none, none, sampled)
  expect List.filled_by(period.step_count(), index => period.moment(index).seconds())
    == [10, 20, 30]
}

test "only a period with no end of its own can miss the newest sample" {
  sampled = TimeRange { first: Moment.from_seconds(10), last: Moment.from_seconds(39) }
  expect Period.of(10s, none, none, sampled).misses_newest_sample()
  expect not Period.of(10s, none, sampled.last, sampled).misses_newest_sample()
  expect not Period.of(29s, none, none, sampled).misses_newest_sample()
}
