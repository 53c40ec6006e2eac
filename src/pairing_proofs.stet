// Lemmas about matching. The first is a promise to users, and the rest of these lemmas and terms
// only serve the proofs in pairing.stet.
part of pairing

// Taking other series away leaves a pair with the labels that it had, apart from those in doubt.
pub proof fn a_pair_keeps_its_labels(whole: Sides, before: Pair, fewer: Sides, after: Pair) {
  require fewer.is_part_of(whole), fewer.are_named(), not whole.is_ambiguous()
  require whole.is_pair(before), fewer.is_pair(after)
  require whole.left[before.left] == fewer.left[after.left],
    whole.right[before.right] == fewer.right[after.right]

  claim every name: Text {
    fewer.puts_in_doubt(name) or after.labels.value(name) == before.labels.value(name)
  }

  spec a = fewer.left[after.left]
  spec b = fewer.right[after.right]
  prove every name: Text { fewer.compares(name) == whole.compares(name) }
  prove if fewer.has_several_like(a, fewer.right) { whole.has_several_like(a, whole.right) }
  prove if fewer.has_several_like(a, fewer.left) { whole.has_several_like(a, whole.left) }
  prove if fewer.has_several_like(a, fewer.left) { not whole.has_several_like(a, whole.right) }
  prove if not fewer.has_several_like(a, fewer.left)
      and not fewer.has_several_like(a, fewer.right) {
    every name: Text {
      if fewer.left_names.has(name) and fewer.right_names.has(name) {
        fewer.puts_in_doubt(name) or a.value(name) == b.value(name)
      }
    }
  }

  prove every name: Text {
    if not fewer.left_names.has(name) { a.value(name) == "" }
  }

  prove every name: Text {
    if not fewer.right_names.has(name) { b.value(name) == "" }
  }
}

spec fn Sides.is_keyed_by(self, compared: [Text]) -> Bool {
  every name: Text { compared.has(name) == @compares(name) }
}

// Whether `key` is the part of the labels that's compared.
spec fn Sides.is_key_of(self, key: Labels, labels: Labels) -> Bool {
  opaque

  every name: Text {
    key.value(name) == if @compares(name) { labels.value(name) } else { "" }
  }
}

spec fn Sides.are_keys_of(self, keys: [Labels], side: [Labels]) -> Bool {
  keys.size == side.size and every at, key in keys { @is_key_of(key, side[at]) }
}

spec fn Sides.are_positions_like(self, labels: Labels, side: [Labels], positions: [Size]) -> Bool {
  positions.size > 0
    and (every at in positions { at < side.size and @matches(side[at], labels) })
    and (every at, other in side {
      if @matches(other, labels) { positions.has(at) }
    })
    and positions.all_distinct(at => at)
}

spec fn Sides.is_group(self, found: Match) -> Bool {
  @are_positions_like(found.key, @left, found.left)
    and @are_positions_like(found.key, @right, found.right)
}

spec fn Sides.are_groups(self, matches: [Match]) -> Bool {
  (every found in matches {
    @is_group(found) and (found.left.size == 1 or found.right.size == 1)
  })
    and (every later in 0..matches.size {
      every earlier in 0..later { not @matches(matches[earlier].key, matches[later].key) }
    })
    and every a in @left {
      every b in @right {
        if @matches(a, b) {
          any found in matches { @matches(a, found.key) }
        }
      }
    }
}

spec fn are_places_in(side: [Labels], positions: [Size]) -> Bool {
  (every at in positions { at < side.size }) and positions.all_distinct(at => at)
}

spec fn has_pairs_of(pairs: [Pair], found: Match) -> Bool {
  every l in found.left {
    every r in found.right { has_pair(pairs, l, r) }
  }
}

proof fn matching_is_mutual(sides: Sides, a: Labels, b: Labels) {
  about sides.matches(a, b)
  claim sides.matches(a, b) == sides.matches(b, a)
  claim sides.matches(a, a)
}

proof fn matching_carries_over(sides: Sides, a: Labels, b: Labels, c: Labels) {
  about sides.matches(a, b), sides.matches(b, c)
  claim if sides.matches(a, b) and sides.matches(b, c) { sides.matches(a, c) }
}

proof fn a_key_matches(sides: Sides, key: Labels, labels: Labels) {
  about sides.is_key_of(key, labels)
  claim if sides.is_key_of(key, labels) { sides.matches(labels, key) }
}

proof fn equal_keys_match(sides: Sides, key: Labels, a: Labels, other: Labels, b: Labels) {
  about sides.is_key_of(key, a), sides.is_key_of(other, b)
  claim if sides.is_key_of(key, a) and sides.is_key_of(other, b) {
    (key == other) == sides.matches(a, b)
  }

  equal_by_values(key, other)
}

proof fn a_group_decides_ambiguity(sides: Sides, found: Match, labels: Labels) {
  require are_distinct(sides.left),
    are_distinct(sides.right),
    sides.is_group(found),
    sides.matches(labels, found.key)
  claim sides.has_several_like(labels, sides.left) == (found.left.size > 1)
  claim sides.has_several_like(labels, sides.right) == (found.right.size > 1)

  several_positions(sides, found.key, sides.left, found.left, labels)

  // The same goes for the right.
  several_positions(sides, found.key, sides.right, found.right, labels)
}

proof fn several_positions(
  sides: Sides,
  key: Labels,
  side: [Labels],
  positions: [Size],
  labels: Labels,
) {
  require are_distinct(side),
    sides.are_positions_like(key, side, positions),
    sides.matches(labels, key)
  claim sides.has_several_like(labels, side) == (positions.size > 1)
}

proof fn lists_all_like(
  sides: Sides,
  key: Labels,
  side: [Labels],
  positions: [Size],
  series: [Labels],
) {
  require sides.are_positions_like(key, side, positions), are_distinct(series)
  require series.size == positions.size,
    every at, labels in series { labels == side[positions[at]] }
  claim sides.are_all_like(key, side, series)
}

proof fn groups_are_not_ambiguous(sides: Sides, matches: [Match]) {
  require are_distinct(sides.left), are_distinct(sides.right), sides.are_groups(matches)
  claim not sides.is_ambiguous()
}

proof fn a_blend_matches(sides: Sides, labels: Labels, a: Labels, b: Labels) {
  about sides.is_blend_of(labels, a, b), sides.matches(a, b)
  claim if sides.is_blend_of(labels, a, b) and sides.matches(a, b) { sides.matches(labels, a) }
}

pub proof fn pairs_are_named(sides: Sides, pairs: [Pair], names: [Text]) {
  require sides.are_named(), sides.are_paired_by(pairs)
  require every name: Text {
    names.has(name) == (sides.left_names.has(name) or sides.right_names.has(name))
  }

  claim every pair in pairs { has_only(pair.labels, names) }
}

spec fn are_not_at(positions: [Size], side: [Labels], series: [Labels]) -> Bool {
  opaque

  (every at, labels in side { positions.has(at) or series.has(labels) })
    and every labels in series {
      any at, other in side { other == labels and not positions.has(at) }
    }
}

proof fn unpaired_are_lone(sides: Sides, pairs: [Pair], left: [Labels], right: [Labels]) {
  require sides.are_paired_by(pairs)
  require are_not_at(pairs.map(pair => pair.left), sides.left, left)
  require are_not_at(pairs.map(pair => pair.right), sides.right, right)

  claim every labels: Labels {
    left.has(labels) == sides.is_lone(labels, sides.left, sides.right)
  }

  claim every labels: Labels {
    right.has(labels) == sides.is_lone(labels, sides.right, sides.left)
  }

  // On each side, a series is in a pair just when it has a partner.
  prove every at, labels in sides.left {
    pairs.map(pair => pair.left).has(at)
      == any other in sides.right { sides.matches(labels, other) }
  }

  prove every at, labels in sides.right {
    pairs.map(pair => pair.right).has(at)
      == any other in sides.left { sides.matches(labels, other) }
  }
}

spec fn Sides.differs_in(self, found: Match, name: Text) -> Bool {
  found.left is [l]
    and found.right is [r]
    and @left.get(l) is some(a)
    and @right.get(r) is some(b)
    and a.value(name) != b.value(name)
}

proof fn doubts_go_by_groups(sides: Sides, matches: [Match], name: Text) {
  require sides.are_distinct(), sides.are_groups(matches)

  claim sides.puts_in_doubt(name)
    == (sides.left_names.has(name)
      and sides.right_names.has(name)
      and not sides.compares(name)
      and any found in matches { sides.differs_in(found, name) })

  prove every found in matches {
    every a in sides.left {
      if sides.matches(a, found.key) {
        sides.has_several_like(a, sides.left) == (found.left.size > 1)
          and sides.has_several_like(a, sides.right) == (found.right.size > 1)
      }
    }
  } by {
    if sides.matches(a, found.key) { a_group_decides_ambiguity(sides, found, a) }
  }
}
