// Reads a value from the samples of each series that a selector has picked.
part reading_rules

import ./command { Lookback }
import ./dataset { Kind }
import ./diagnostic { Diagnostic }
import ./measure { Measure }
import ./query { Name, Quantity, Window }
import ./selection { Selection }
import ./silence { has_long_silence, is_interrupted }
import ./timeline { Sample, Timeline, has_no_negatives }
import ./value { Value, marked, value_in, values_in }

pub type Reading { pub readonly selection: Selection, pub readonly quantity: Quantity }
  claim if @quantity is :measure(measure, _) { measure.takes(@selection.metric.kind) }

// Fails unless the quantity can be read from a metric of this kind.
pub fn check_kind(quantity: Quantity, metric: Name, kind: Kind) {
  claim fails == (quantity is :measure(measure, _) and not measure.takes(kind))

  if quantity is :measure(measure, _) and not measure.takes(kind) {
    fail Diagnostic {
      span: metric.span,
      message: "`{measure.name}` needs a counter, but {metric.text} is a gauge",
      details: [
        "a gauge may fall at any time, and each fall would be read as a reset",
        "to see how fast it rose or fell, use `slope`",
      ],
    }
  }
}

pub fn Reading.of(take selection: Selection, quantity: Quantity) -> Reading {
  from selection

  proved require if quantity is :measure(measure, _) { measure.takes(selection.metric.kind) }

  Reading { selection, quantity }
}

pub fn Reading.values_at(self, now: Moment, lookback: Lookback) -> List<Value> {
  claim identical(result, @values(now, lookback))

  List.filled_by(@selection.positions.size, at => @value_at(at, now, lookback))
}

// Returns some of the series' positions, and their values. The others are missing, since all their
// samples are too old or too new.
pub fn Reading.present_values(self, now: Moment, lookback: Lookback) -> (List<Size>, List<Value>) {
  claim has_all_with_data(result.0, @values(now, lookback))
  claim identical(result.1, values_in(@values(now, lookback), result.0))

  reach: Duration = if @quantity is :measure(_, window) { window } else { lookback }
  positions = @selection.roster.present(now - reach, now)
  prove every at in positions { at < @selection.positions.size }
  prove every at in 0..@selection.positions.size {
    identical(
      value_in(@values(now, lookback), at),
      @value_of(@selection.timeline(at), now, lookback),
    )
  }

  (positions, positions.map(at => @value_at(at, now, lookback)))
}

fn Reading.value_at(self, at: Size, now: Moment, lookback: Lookback) -> Value {
  claim identical(result, @value_of(@selection.timeline(at), now, lookback))

  timeline = @selection.timeline(at)
  match @quantity {
    :newest_sample => newest_value(timeline, now, lookback)
    :measure(measure, window) =>
      measured_value(measure, @selection.metric.kind, timeline, now, window, lookback)
  }
}

fn newest_value(timeline: Timeline, now: Moment, lookback: Lookback) -> Value {
  claim identical(result, newest_of(seen(timeline, now, lookback)))

  sample = timeline.newest_between(now - lookback, now) else return :missing
  Value.of(sample.value)
}

fn measured_value(
  measure: Measure,
  kind: Kind,
  timeline: Timeline,
  now: Moment,
  window: Window,
  lookback: Lookback,
) -> Value {
  proved require measure.takes(kind), kind == :gauge or has_no_negatives(timeline.samples)

  claim identical(
    result,
    measure_of(measure, kind, seen(timeline, now, window), now, window, lookback),
  )

  (first, past_last) = timeline.positions_between(now - window, now)
  measure.over(kind, timeline.samples[first..past_last])
    .marked_if(is_interrupted(timeline, first, past_last, now, window, lookback))
}
