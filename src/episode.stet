// Turns each series' states across a period into episodes. A step is known by its index.
part episode_rules

import ./state { Relation, State }
import ./timeline { Finite }
import ./value { Coverage }

// A whole run of met steps, which has a peak, or of unknown ones, which has none.
pub data Episode { first: Int, last: Int, peak: Peak? }

pub data Peak { number: Finite, step: Int, coverage: Coverage }

// A tie goes to the earlier step.
fn Peak.followed_by(self, later: Peak, relation: Relation) -> Peak {
  is_beaten = match relation {
    :above | :at_least => later.number > @number
    :below | :at_most => later.number < @number
  }

  best = if is_beaten { later } else { self }
  Peak { ..best, coverage: @coverage.along_with(later.coverage) }
}

// One series' episodes so far. It takes no room for each step, so a period can be of any length.
pub type History {
  pub readonly relation: Relation,  // the first comparison's
  step_count: Int = 0,
  episodes: List<Episode> = [],
  pub readonly states: ProofOnly<List<State>> = proof_only([]),
}
  claim @step_count == @states.size
  claim are_episodes_of(@episodes, @states, @relation)

pub fn History.new(relation: Relation) -> History { History { relation } }

// Takes the state of the next step.
pub fn History.add(edit self, state: State) {
  claim identical(@states, old @states + [state]) and @relation == old @relation

  step = @step_count
  @step_count += 1
  @states = proof_only(@states + [state])
  peak: Peak? = match state {
    :met(number, coverage) => Peak { number, step, coverage }
    :unknown => none
    :clear => return
  }

  if edit @episodes.last() is some(latest)
      and latest.last == step - 1
      and (latest.peak is none) == (peak is none) {
    latest.last = step
    if (latest.peak, peak) is (some(so_far), some(next)) {
      latest.peak = so_far.followed_by(next, @relation)
    }
  } else {
    @episodes.push(Episode { first: step, last: step, peak })
  }
}

// Returns the episodes of each stretch whose last step is at least `least` steps after its first. A
// stretch is the episodes that have no clear step between them.
fn History.lasting(self, least: Int) -> List<Episode> {
  claim @keeps(result, least)

  var kept = List<Episode>(), start = 0
  for at, episode in @episodes {
    invariant 0 <= start <= at, at < @episodes.size or start == at
    invariant if start < @episodes.size {
      spec first = @episodes[start].first
      (first == 0 or @states[first - 1] is :clear)
        and has_no_clear(@states, first, @episodes[at].last)
    }

    invariant are_in_order(kept),
      every done in kept {
        done.is_in(@states, @relation)
          and is_lasting(@states, done.first, least)
          and (start == @episodes.size or done.last < @episodes[start].first)
      }

    invariant every step in 0..@states.size {
      if is_lasting(@states, step, least)
          and (start == @episodes.size or step < @episodes[start].first) {
        any done in kept { done.covers(step) }
      }
    }

    if @episodes.get(at + 1)?.first == episode.last + 1 { continue }
    if episode.last - @episodes[start].first >= least { kept.extend(@episodes[start..at + 1]) }
    start = at + 1
  }

  kept
}

// An episode, and the position of its series.
pub data Finding { series: Size, episode: Episode }

// Returns the lasting episodes of all the series, in order of their first steps and then their
// series.
pub fn findings_in(histories: [History], least: Int) -> List<Finding> {
  claim every finding in result { finding.is_in(histories, least) }
  claim are_apart(result)
  claim every at in 1..result.size { result[at - 1].episode.first <= result[at].episode.first }
  claim every series, history in histories {
    every step in 0..history.states.size {
      if is_lasting(history.states, step, least) { has_step(result, series, step) }
    }
  }

  // With no `for`, only a step that's clear goes unreported.
  claim if least == 0 {
    every series, history in histories {
      every step, state in history.states {
        has_step(result, series, step) == (state is not :clear)
      }
    }
  }

  var findings = List<Finding>()
  for series, history in histories {
    invariant every finding in findings {
      finding.series < series and finding.is_in(histories, least)
    }

    invariant every done in 0..series {
      every step in 0..histories[done].states.size {
        if is_lasting(histories[done].states, step, least) { has_step(findings, done, step) }
      }
    }

    findings.append(history.lasting(least).map(episode => Finding { series, episode }))
  }

  findings.sort_by(finding => (finding.episode.first, finding.series))
  findings
}
