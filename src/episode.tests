// A digit is a met step with that number, `*` a partial 5, `?` an unknown step and `.` a clear one.
fn history_of(steps: Str, relation: Relation = :above) -> History {
  var history = History.new(relation)
  for step in steps.bytes {
    history.add(match step {
      '.' => :clear
      '?' => :unknown
      '*' => :met(5.0, :partial)
      else => :met(F64(step - '0'), :complete)
    })
  }

  history
}

fn shown(episodes: [Episode]) -> Text {
  episodes
    .map(episode => {
      steps = "{episode.first}-{episode.last}"
      peak = episode.peak else return "{steps}:?"
      "{steps}:{if peak.coverage == :partial { "*" } else { "" }}{peak.number}@{peak.step}"
    })
    .join(" ")
}

test "an episode is a whole run of met steps, or of unknown ones" {
  expect shown(history_of("12.3??4.?").episodes) == "0-1:2@1 3-3:3@3 4-5:? 6-6:4@6 8-8:?"
  expect shown(history_of("?.?").episodes) == "0-0:? 2-2:?"
  expect history_of(each("", "...")).episodes.is_empty()
}

test "a peak is the earliest of the highest numbers, or of the lowest" {
  expect shown(history_of("471714", each(:above, :at_least)).episodes) == "0-5:7@1"
  expect shown(history_of("471714", each(:below, :at_most)).episodes) == "0-5:1@2"
}

test "a peak is partial if any step of its own episode was" {
  expect shown(history_of(each("*91.2", "19*.2")).episodes) == "0-2:*9@1 4-4:2@4"
}

test "a step is in no episode if it's clear, and otherwise in one of its own kind" (
  states: List<State>,
) {
  var history = History.new(:above)
  for state in states { history.add(state) }
  for step, state in states {
    around = history.episodes.filter(episode => episode.first <= step <= episode.last)
    expect around.size == if state is :clear { 0 } else { 1 }
    expect around.all(episode => (episode.peak is none) == (state is :unknown))
  }
}

test "a stretch is kept or removed whole, and a gap doesn't cut it up" {
  history = history_of("1.23.4?5.???")
  expect history.lasting(0) == history.episodes
  expect shown(history.lasting(1)) == "2-3:3@3 5-5:4@5 6-6:? 7-7:5@7 9-11:?"
  expect shown(history.lasting(2)) == "5-5:4@5 6-6:? 7-7:5@7 9-11:?"
  expect history.lasting(3).is_empty()
}
