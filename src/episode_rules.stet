// What episodes and stretches are, in terms of a series' states at all the steps. None of this is
// run.
part of episode

spec fn Episode.covers(self, step: Int) -> Bool { @first <= step <= @last }

spec fn Episode.is_like(self, state: State) -> Bool {
  if @peak is none { state is :unknown } else { state is :met(_, _) }
}

// Whether it's a whole run of met steps or of unknown ones, with the right peak.
spec fn Episode.is_in(self, states: [State], relation: Relation) -> Bool {
  0 <= @first <= @last < states.size
    and (every step in @first..=@last { @is_like(states[step]) })
    and (@first == 0 or not @is_like(states[@first - 1]))
    and (@last == states.size - 1 or not @is_like(states[@last + 1]))
    and if @peak is some(peak) { peak.is_of(states, @first, @last, relation) }
}

spec fn Peak.is_of(self, states: [State], first: Int, last: Int, relation: Relation) -> Bool {
  0 <= first <= @step <= last < states.size
    and (states[@step] is :met(own, _) and own == @number)
    and (every step in first..=last {
      if states[step] is :met(other, _) {
        (if relation is :below | :at_most { @number <= other } else { @number >= other })
          and (step >= @step or other != @number)
      }
    })
    and (@coverage == :partial) == any step in first..=last { states[step] is :met(_, :partial) }
}

spec fn are_in_order(episodes: [Episode]) -> Bool {
  every later in 0..episodes.size {
    every earlier in 0..later { episodes[earlier].last < episodes[later].first }
  }
}

// Whether they're all of the episodes, once each.
spec fn are_episodes_of(episodes: [Episode], states: [State], relation: Relation) -> Bool {
  (every episode in episodes { episode.is_in(states, relation) })
    and are_in_order(episodes)
    and every step, state in states {
      state is :clear or any episode in episodes { episode.covers(step) }
    }
}

spec fn has_no_clear(states: [State], first: Int, last: Int) -> Bool {
  0 <= first <= last < states.size and every step in first..=last { states[step] is not :clear }
}

// Whether the step is in a stretch whose last step is at least `least` steps after its first.
spec fn is_lasting(states: [State], step: Int, least: Int) -> Bool {
  any first in 0..=step {
    any last in step..states.size { last - first >= least and has_no_clear(states, first, last) }
  }
}

// Whether they're the episodes of just the stretches that last, each whole and unchanged.
spec fn History.keeps(self, kept: [Episode], least: Int) -> Bool {
  (every episode in kept {
    episode.is_in(@states, @relation) and is_lasting(@states, episode.first, least)
  })
    and are_in_order(kept)
    and every step in 0..@states.size {
      if is_lasting(@states, step, least) {
        any episode in kept { episode.covers(step) }
      }
    }
}

spec fn Finding.is_in(self, histories: [History], least: Int) -> Bool {
  histories.get(@series) is some(history)
    and @episode.is_in(history.states, history.relation)
    and is_lasting(history.states, @episode.first, least)
}

spec fn Finding.is_apart_from(self, other: Finding) -> Bool {
  @series != other.series
    or @episode.last < other.episode.first
    or other.episode.last < @episode.first
}

spec fn are_apart(findings: [Finding]) -> Bool {
  every later in 0..findings.size {
    every earlier in 0..later { findings[earlier].is_apart_from(findings[later]) }
  }
}

spec fn has_step(findings: [Finding], series: Int, step: Int) -> Bool {
  any finding in findings { finding.series == series and finding.episode.covers(step) }
}
