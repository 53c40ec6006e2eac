// What a selector asks for, in the terms that selection.stet's claims use. None of this is run.
part of selection

spec fn is_selected(selector: Selector, labels: Labels) -> Bool {
  every filter in selector.filters { meets(labels, filter) }
}

spec fn meets(labels: Labels, filter: Filter) -> Bool {
  opaque

  actual = labels.value(filter.label.text)
  is_alike = if filter.test is :like | :not_like {
    glob.matches_wildcard(filter.operand, actual)
  } else {
    actual == filter.operand
  }

  is_alike == (filter.test is :equal | :like)
}

// Whether it has just the series that pass every filter, and `labels` are theirs.
pub spec fn Selection.is_of(self, selector: Selector, metric: Metric, labels: [Labels]) -> Bool {
  opaque

  identical(@metric, metric)
    and labels.size == @positions.size
    and (every at, position in @positions { metric.series.get(position)?.labels == labels[at] })
    and every position, series in metric.series {
      @positions.has(position) == is_selected(selector, series.labels)
    }
}

pub spec fn Selection.timelines(self) -> [Timeline] {
  @positions.map(at => @metric.series[at].timeline)
}
