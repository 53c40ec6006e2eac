// The moments that a query is asked about.
import ./syntax { format_time }

pub type Step = Duration where it > 0s, "must be above zero"
pub data Period { start: Moment, end: Moment, step: Step } where start <= end
pub type Timeframe = moment(Moment) | period(Period)

// One moment counts as a period of one step, whose length makes no difference.
pub fn Timeframe.as_period(self) -> Period {
  claim match self {
    :moment(now) => result.start == now and result.step_count() == 1
    :period(period) => result == period
  }

  match self {
    :moment(now) => Period { start: now, end: now, step: 1s }
    :period(period) => period
  }
}

pub data EndsBeforeStart { start: Moment, end: Moment }

pub fn EndsBeforeStart.message(self) -> Text {
  "the period ends ({format_time(@end)}) before it starts ({format_time(@start)})"
}

pub fn Period.between(start: Moment, end: Moment, step: Step) -> Period {
  if end < start { fail EndsBeforeStart { start, end } }
  Period { start, end, step }
}

// Steps are counted from the start, so the end is only included if one lands on it.
pub fn Period.step_count(self) -> Int {
  claim result >= 1
  claim @start.micros() + (result - 1) * @step.micros() <= @end.micros()
  claim @start.micros() + result * @step.micros() > @end.micros()

  (@end - @start) / @step + 1
}

pub fn Period.moment(self, index: Int) -> Moment {
  proved require 0 <= index < @step_count()

  claim result.micros() == @start.micros() + index * @step.micros()
  claim @start <= result <= @end

  @start + @step * index
}

pub fn Period.last_step(self) -> Moment { @moment(@step_count() - 1) }

// The time from the first step to the last.
pub fn Period.reach(self) -> Duration {
  claim result.micros() == (@step_count() - 1) * @step.micros()

  @step * (@step_count() - 1)
}

// Returns how far apart two steps' indexes have to be for the steps to be at least `length` apart.
pub fn Period.steps_to_cover(self, length: Duration) -> Int {
  claim result * @step.micros() >= length.micros()
  claim (result - 1) * @step.micros() < length.micros()

  length.micros().ceil_div(@step.micros())
}

test "the last step never passes the end" {
  period = Period.between(Moment.from_seconds(10), Moment.from_seconds(each(30, 39)), 10s)
  expect List.filled_by(period.step_count(), index => period.moment(index).seconds())
    == [10, 20, 30]
}
