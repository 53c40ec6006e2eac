// Finds the series that belong together. A series' key is the part of its labels that's compared,
// and a series is known by its position in a list of keys.
import ./labels { Labels }

pub fn positions_by_key(keys: [Labels]) -> Map<Labels, List<Size>> {
  claim every key in keys { result.has(key) }
  claim every key, positions in result { are_positions_of(key, keys, positions) }
  claim every _, positions in result { positions.strictly_sorted((a, b) => a < b) }

  var groups = Map<Labels, List<Size>>()
  for at, key in keys {
    invariant every done in 0..at { groups.has(keys[done]) }
    invariant every seen, positions in groups { are_positions_of(seen, keys[..at], positions) }
    invariant every _, positions in groups { positions.strictly_sorted((a, b) => a < b) }

    groups.get_or_insert(key, []).push(at)
  }

  groups
}

spec fn occurrences(key: Labels, keys: [Labels]) -> Int { keys.count(other => other == key) }

pub spec fn are_positions_of(key: Labels, keys: [Labels], positions: [Size]) -> Bool {
  positions.size == occurrences(key, keys)
    and positions.size > 0
    and (every at, other in keys {
      if other == key { positions.has(at) }
    })
    and (every at in positions { at < keys.size and keys[at] == key })
    and positions.all_distinct(at => at)
}

// The series on each side of an operator that have one key.
pub data Match { key: Labels, left: List<Size>, right: List<Size> }

// A match with several series on both sides.
pub data Clash { found: Match }

// Returns a match for each key that's on both sides.
pub fn match_up(left: [Labels], right: [Labels]) -> List<Match> {
  claim fails == any key in left { occurrences(key, left) > 1 and occurrences(key, right) > 1 }
  claim if succeeds {
    every found in result {
      is_match_of(found, left, right) and (found.left.size == 1 or found.right.size == 1)
    }
  }

  claim if succeeds {
    every key in left {
      if right.has(key) {
        any found in result { found.key == key }
      }
    }
  }

  claim if succeeds { result.all_distinct(found => found.key) }
  claim if fails Clash { found } {
    is_match_of(found, left, right) and found.left.size > 1 and found.right.size > 1
  }

  on_left = positions_by_key(left)
  on_right = positions_by_key(right)
  var matches = List<Match>()
  for key, positions in on_left {
    invariant every done, _ in on_left {
      if not _rest.has(done) and on_right.has(done) {
        any found in matches { found.key == done }
      }
    }

    invariant every found in matches { not _rest.has(found.key) }

    partners = on_right.get(key) else continue
    found = Match { key, left: positions, right: partners }
    if positions.size > 1 and partners.size > 1 { fail Clash { found } }
    matches.push(found)
  }

  matches
}

pub spec fn is_match_of(found: Match, left: [Labels], right: [Labels]) -> Bool {
  are_positions_of(found.key, left, found.left) and are_positions_of(found.key, right, found.right)
}
