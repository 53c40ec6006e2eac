// Picks the series of a metric that pass a selector's filters.
part selection_rules

import glob
import ./dataset { Dataset, Metric }
import ./diagnostic { Diagnostic }
import ./labels { Labels, are_distinct }
import ./query { Filter, Name, Selector, check_names, listed }
import ./roster { Roster }
import ./shape { Shape }
import ./timeline { Timeline }

// Positions in a metric's list of series, and a roster of those series.
pub type Selection {
  pub readonly metric: read Metric,
  pub readonly positions: List<Size>,
  pub readonly roster: Roster,
}
  claim @roster.ranges.size == @positions.size and every at, position in @positions {
    position < @metric.series.size
      and @roster.ranges[at] == @metric.series[position].timeline.time_range()
  }

pub fn Selection.timeline(self, at: Size) -> read Timeline {
  @metric.series[@positions[at]].timeline
}

pub fn find_metric(name: Name, measurements: Dataset) -> read Metric {
  from measurements

  claim if succeeds {
    measurements.metrics.get(name.text) is some(metric) and identical(result, metric)
  }

  measurements.metrics.get(name.text) else fail Diagnostic {
    span: name.span,
    message: "there's no metric called {name.text}",
    details: ["the metrics are: {listed(measurements.metrics.keys().sorted())}"],
  }
}

pub data Selected { shape: Shape, selection: Selection }

pub fn select(selector: Selector, metric: Metric, edit warnings: List<Diagnostic>) -> Selected {
  from metric

  claim if succeeds {
    result.selection.is_of(selector, metric, result.shape.labels) and every name: Text {
      result.shape.names.has(name) == metric.has_label(name) and not result.shape.doubts.has(name)
    }
  }

  names = metric.label_names()
  check_names(selector.filters.map(filter => filter.label), names, "of {selector.metric.text}")

  var labels = List<Labels>(), positions = List<Size>()
  for position, series in metric.series {
    invariant are_distinct(labels), labels.size == positions.size
    invariant every at, chosen in positions {
      chosen < position and metric.series[chosen].labels == labels[at]
    }

    // Of the series so far, just those that pass have been chosen.
    invariant every earlier in 0..position {
      positions.has(earlier) == is_selected(selector, metric.series[earlier].labels)
    }

    if selector.filters.all(filter => passes(series.labels, filter)) {
      labels.push(series.labels)
      positions.push(position)
    }
  }

  if positions.is_empty() {
    warnings.push(Diagnostic {
      span: selector.metric.span,
      message: "no series of {selector.metric.text} has these labels",
    })
  }

  roster = Roster.of(positions.map(position => metric.series[position].timeline.time_range()))
  Selected { shape: Shape.of(labels, names), selection: Selection { metric, positions, roster } }
}

fn passes(labels: Labels, filter: Filter) -> Bool {
  claim result == meets(labels, filter)

  actual = labels.value(filter.label.text)
  match filter.test {
    :equal => actual == filter.operand
    :not_equal => actual != filter.operand
    :like => glob.matches_wildcard(filter.operand, actual)
    :not_like => not glob.matches_wildcard(filter.operand, actual)
  }
}
