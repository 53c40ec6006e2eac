// Finds whether a series went quiet in a window for long enough that its number needs a mark.
import ./command { Lookback }
import ./query { Window }
import ./timeline { Sample, Timeline }

// A silence runs between two neighbors among the window's start, its samples and its end.
pub spec fn has_long_silence(
  samples: [Sample],
  now: Moment,
  window: Duration,
  lookback: Duration,
) -> Bool {
  any at in 0..=samples.size {
    start = if at == 0 { now.micros() - window.micros() } else { samples[at - 1].time.micros() }
    end = if at == samples.size { now.micros() } else { samples[at].time.micros() }
    end - start > lookback.micros()
  }
}

// Whether the window that ends `now`, which holds the samples at `first..past_last`, goes for
// longer than `lookback` without one.
pub fn is_interrupted(
  timeline: Timeline,
  first: Size,
  past_last: Size,
  now: Moment,
  window: Window,
  lookback: Lookback,
) -> Bool {
  proved require first <= past_last <= timeline.samples.size,
    every sample in timeline.samples[first..past_last] { sample.time <= now }

  claim result == has_long_silence(timeline.samples[first..past_last], now, window, lookback)

  if first == past_last { return window > lookback }

  // `now - window` would be cut short at the earliest Moment.
  window - (now - timeline.samples[first].time) > lookback
    or now - timeline.samples[past_last - 1].time > lookback
    or timeline.has_gap_over(lookback, first, past_last)
}
