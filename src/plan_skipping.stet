// Works out an aggregate's values without looking at the series that have gone or are yet to come.
// That keeps a step's time from depending on how many of those there are.
part of plan

// A member with no data only marks its group, so it needn't be looked at.
fn Grouping.values_at(self, now: Moment, lookback: Lookback) -> List<Value> {
  claim identical(result, @values(now, lookback))

  (positions, values) = @operand.source.present_values(now, lookback)
  spec all = @operand.source.values(now, lookback)
  var present = List.filled(@groups.size, List<Value>())
  for at, position in positions {
    invariant every index, group in @groups {
      identical(
        present[index],
        values_in(all, positions[..at].filter(other => group.members.has(other))),
      )
    }

    present[@group_of[position]].push(values[at])
  }

  prove every index, group in @groups {
    identical(
      marked(@aggregate.over(present[index]), present[index].size < group.members.size),
      @aggregate.over(values_in(all, group.members)),
    )
  } by {
    a_group_may_skip(@aggregate, group.members, positions, all)
  }

  List.filled_by(@groups.size, at => {
    has_absent = present[at].size < @groups[at].members.size
    @aggregate.over(present[at]).marked_if(has_absent or @groups[at].may_lack_series)
  })
}

// Returns the series' positions and their values, but may skip some that are missing.
fn Source.present_values(self, now: Moment, lookback: Lookback) -> (List<Size>, List<Value>) {
  claim has_all_with_data(result.0, @values(now, lookback))
  claim identical(result.1, values_in(@values(now, lookback), result.0))

  if self is :reading(reading) { return reading.present_values(now, lookback) }

  values = @values_at(now, lookback)
  (List.filled_by(values.size, at => Size(at)), values)
}
