// What a series' samples in one window say about how it changed.
import ./dataset { Kind }
import ./timeline { Finite, Sample, has_no_negatives, is_in_order }
import ./value { Value }

pub type Measure = rate | increase | resets | slope

pub fn Measure.takes(self, kind: Kind) -> Bool { self == :slope or kind == :counter }

// Nothing is extrapolated to the window's edges: a rate is the growth between the first and last
// samples, over the time between them.
pub fn Measure.over(self, kind: Kind, window: [Sample]) -> Value {
  proved require if self is :rate | :increase | :resets { kind == :counter }
  proved require is_in_order(window), kind == :gauge or has_no_negatives(window)

  // One sample says nothing about growth, so that isn't a rate of zero.
  claim (result is :missing) == (window.size < 2)
  claim if kind == :counter and result is :known(number, _) { number >= 0.0 }

  claim if window.size >= 2 {
    spec expected = measured(self, kind, window)
    if result is :known(number, coverage) {
      number == expected and coverage == :complete
    } else {
      not expected.is_finite()
    }
  }

  // A gauge is never shown as moving the wrong way, or as moving at all if it ends where it began.
  claim if kind == :gauge and window.size >= 2 {
    spec first: F64 = window[0].value
    spec last: F64 = window[window.size - 1].value
    if result is :known(number, _) {
      (if last >= first { number >= 0.0 }) and if last <= first { number <= 0.0 }
    } else {
      last != first
    }
  }

  if window.size < 2 { return :missing }

  elapsed = window[window.size - 1].time - window[0].time
  Value.of(match self {
    :rate => per_second(increase(window), elapsed)
    :increase => increase(window)
    :resets => F64(resets(window))
    :slope => per_second(change(kind, window), elapsed)
  })
}

spec fn measured(measure: Measure, kind: Kind, window: [Sample]) -> F64 {
  (some(first), some(last)) = (window.first(), window.last()) else return 0.0
  seconds = (last.time - first.time).float_seconds()
  match measure {
    :rate => grown(window) / seconds
    :increase => grown(window)
    :resets => F64(drops(window))
    :slope => changed(kind, window) / seconds
  }
}

spec fn changed(kind: Kind, window: [Sample]) -> F64 {
  (some(first), some(last)) = (window.first(), window.last()) else return 0.0
  if kind == :gauge or drops(window) == 0 { last.value - first.value } else { grown(window) }
}

// A counter that has dropped is compared with zero, and not with its earlier value.
spec fn grown(window: [Sample]) -> F64 {
  if window.size < 2 { return 0.0 }

  before: F64 = window[window.size - 2].value
  after: F64 = window[window.size - 1].value
  grown(window[..window.size - 1]) + if after < before { after } else { after - before }
}

spec fn drops(window: [Sample]) -> Int {
  range_list(1, window.size).count(at => window[at].value < window[at - 1].value)
}

fn per_second(amount: F64, elapsed: Duration) -> F64 {
  proved require elapsed > 0s

  claim if amount >= 0.0 { result >= 0.0 }

  amount / elapsed.float_seconds()
}

// A counter that dropped has restarted, so its two ends don't tell how much it changed.
fn change(kind: Kind, window: [Sample]) -> F64 {
  require not window.is_empty()

  claim if kind == :counter and has_no_negatives(window) { result >= 0.0 }
  claim identical(result, changed(kind, window))

  if kind == :counter and resets(window) > 0 { return increase(window) }

  window[window.size - 1].value - window[0].value
}

fn increase(window: [Sample]) -> F64 {
  claim if has_no_negatives(window) { result >= 0.0 }
  claim identical(result, grown(window))

  var total = 0.0
  for at in 1..window.size {
    invariant window.is_empty() or identical(total, grown(window[..at]))

    total += growth(window[at - 1].value, window[at].value)
  }

  total
}

// After a drop, all that the counter holds was counted since it restarted from zero.
fn growth(before: Finite, after: Finite) -> F64 {
  claim if before >= 0.0 and after >= 0.0 { 0.0 <= result <= after }

  if after < before { after } else { after - before }
}

fn resets(window: [Sample]) -> Size {
  claim result == drops(window)
  claim if result == 0 and window.size > 0 { window[0].value <= window[window.size - 1].value }

  var count = 0
  for at in 1..window.size {
    invariant if count == 0 and window.size > 0 { window[0].value <= window[at - 1].value }

    if window[at].value < window[at - 1].value { count += 1 }
  }

  count
}
