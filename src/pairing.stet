// Decides which series an operator combines, and what its results are labeled.
part pairing_rules, pairing_proofs

import ./diagnostic { Diagnostic }
import ./doubt { Cause, Doubts }
import ./labels { Labels, are_distinct, equal_by_values, has_only, have_only, names_in }
import ./matching { Match }
import ./query { Operation, check_names }

// `left` and `right` are positions in the operands.
pub data Pair { labels: Labels, left: Size, right: Size }

// The series on either side of an operator that have no partner, and the labels that it compared.
pub data Unpaired { series: List<Labels>, compared: List<Text> }

// Returns the groups that one of these series may belong to, given the labels that they keep. Only
// a label that was compared can rule a group out, since a partner could have supplied any other.
pub fn Unpaired.possible_groups(self, groups: [Labels], kept: [Text]) -> List<Labels> {
  claim every group: Labels {
    result.has(group) == (groups.has(group) and @may_belong_to(group, kept))
  }

  if @series.is_empty() { return [] }

  names = @compared.filter(name => kept.has(name))
  prove every group in groups {
    every labels in @series {
      (labels.only(names) == group.only(names)) == @agree(labels, group, kept)
    }
  } by {
    equal_by_values(labels.only(names), group.only(names))
  }

  keys = Set.of(@series.map(labels => labels.only(names)))
  groups.filter(group => keys.has(group.only(names)))
}

// One use of an operator, with the labels of its operands' series, and the names of the labels that
// each operand has. A series that lacks one of its own side's labels has "" for it.
pub data Sides {
  operation: Operation,
  left: [Labels],
  right: [Labels],
  left_names: [Text],
  right_names: [Text],
}

// Returns the names of the result's labels, in alphabetical order.
pub fn Sides.names(self) -> List<Text> {
  claim every name: Text {
    result.has(name) == (@left_names.has(name) or @right_names.has(name))
  }

  Set.of(@left_names + @right_names).keys().sorted()
}

// The pairs are in the order of their labels, which are all different. `raised` has the labels that
// this operator puts in doubt.
pub data PairedUp { pairs: List<Pair>, unpaired: Unpaired, raised: Doubts }

pub fn pair_up(sides: Sides, edit warnings: List<Diagnostic>) -> PairedUp {
  proved require sides.are_distinct(), sides.are_named()

  claim if succeeds {
    sides.are_paired_by(result.pairs) and sides.leaves_out(result.unpaired)
  }

  claim if succeeds {
    every name: Text { result.raised.has(name) == sides.puts_in_doubt(name) }
  }

  claim fails == (sides.has_unknown_name() or sides.is_ambiguous())
  claim if fails problem and not sides.has_unknown_name() { problem.span == sides.operation.span }

  // Each side that has a series left out gets a warning.
  claim if succeeds and sides.left.size > 0 and sides.right.size > 0 {
    (old warnings).is_prefix_of(warnings)
      and warnings.size
        == old warnings.size
          + (if sides.has_lone(sides.left, sides.right) { 1 } else { 0 })
          + (if sides.has_lone(sides.right, sides.left) { 1 } else { 0 })
  }

  Sides { operation, left, right, .. } = sides
  compared = compared_names(sides)

  // Whatever left an operand empty has already been warned of.
  if left.is_empty() or right.is_empty() {
    unpaired = Unpaired { series: left + right, compared }
    return PairedUp { pairs: [], unpaired, raised: Doubts.empty() }
  }

  matches = find_matches(sides, compared)
  pairs = pairs_in(sides, matches)
  lone_left = series_not_at(pairs.map(pair => pair.left), left)
  lone_right = series_not_at(pairs.map(pair => pair.right), right)
  proof unpaired_are_lone(sides, pairs, lone_left, lone_right)
  prove lone_left.is_empty() == not sides.has_lone(left, right)

  // The same goes for the right.
  prove lone_right.is_empty() == not sides.has_lone(right, left)
  if not lone_left.is_empty() {
    warnings.push(left_out(operation, "left", lone_left, compared))
  }

  if not lone_right.is_empty() {
    warnings.push(left_out(operation, "right", lone_right, compared))
  }

  PairedUp {
    pairs,
    unpaired: Unpaired { series: lone_left + lone_right, compared },
    raised: doubts_in(sides, matches, compared),
  }
}

fn find_matches(sides: Sides, compared: [Text]) -> List<Match> {
  proved require sides.are_distinct(), sides.is_keyed_by(compared)

  claim if succeeds { sides.are_groups(result) }
  claim fails == sides.is_ambiguous()
  claim if fails problem { problem.span == sides.operation.span }

  // The series that are shown are all of those that clash, and no others.
  claim before blame(_, key, on_left, on_right) {
    on_left.size > 1
      and on_right.size > 1
      and sides.are_all_like(key, sides.left, on_left)
      and sides.are_all_like(key, sides.right, on_right)
  }

  Sides { operation, left, right, .. } = sides
  left_keys = left.map(labels => labels.only(compared))
  right_keys = right.map(labels => labels.only(compared))
  prove sides.are_keys_of(left_keys, left)
  prove sides.are_keys_of(right_keys, right)
  matches = matching.match_up(left_keys, right_keys) catch clash {
    found = clash.found
    proof a_group_decides_ambiguity(sides, found, left[found.left[0]])
    (on_left, on_right) = (series_at(found.left, left), series_at(found.right, right))

    // Both sides need the same argument, though the prover finds one of them by itself.
    proof {
      lists_all_like(sides, found.key, left, found.left, on_left)
      lists_all_like(sides, found.key, right, found.right, on_right)
    }

    fail blame(operation, found.key, on_left, on_right)
  }

  prove every found in matches { sides.is_key_of(found.key, left[found.left[0]]) }

  proof groups_are_not_ambiguous(sides, matches)
  matches
}

fn pairs_in(sides: Sides, matches: [Match]) -> List<Pair> {
  proved require sides.are_distinct(), sides.are_named(), sides.are_groups(matches)

  claim sides.are_paired_by(result)

  var pairs = List<Pair>()
  for at, found in matches {
    invariant every pair in pairs { sides.is_pair(pair) }
    invariant every pair in pairs {
      every later in at..matches.size { not sides.matches(pair.labels, matches[later].key) }
    }

    more = pairs_of(found, sides)
    prove every pair in more {
      sides.has_several_like(sides.left[pair.left], sides.right) == (found.right.size != 1)
    } by {
      a_group_decides_ambiguity(sides, found, sides.left[pair.left])
    }

    // A pair's labels still match its own key, so no pair from another match can have them.
    prove every pair in more { sides.matches(pair.labels, found.key) }
    pairs.append(more)
  }

  pairs.sort_by(pair => pair.labels)
  prove are_all_different(pairs)
  prove every pair in pairs { sides.is_pair(pair) }
  prove every found in matches { has_pairs_of(pairs, found) }
  pairs
}

fn doubts_in(sides: Sides, matches: [Match], compared: [Text]) -> Doubts {
  proved require sides.are_distinct(), sides.is_keyed_by(compared), sides.are_groups(matches)

  claim every name: Text { result.has(name) == sides.puts_in_doubt(name) }

  ignored = sides.left_names.filter(name => sides.right_names.has(name) and not compared.has(name))
  var doubts = Doubts.empty()
  for at, found in matches {
    invariant every name: Text {
      doubts.has(name)
        == (ignored.has(name) and any done in 0..at { sides.differs_in(matches[done], name) })
    }

    if found.left.size > 1 or found.right.size > 1 { continue }

    (left, right) = (sides.left[found.left[0]], sides.right[found.right[0]])
    names = ignored.filter(name => not doubts.has(name) and left.value(name) != right.value(name))
    if not names.is_empty() {
      doubts.add(names, Cause { operation: sides.operation, left, right })
    }
  }

  prove every name: Text { doubts.has(name) == sides.puts_in_doubt(name) } by {
    doubts_go_by_groups(sides, matches, name)
  }

  doubts
}

fn series_at(positions: [Size], side: [Labels]) -> List<Labels> {
  proved require are_distinct(side), are_places_in(side, positions)

  claim result.size == positions.size
    and every at, labels in result { labels == side[positions[at]] }
  claim are_distinct(result)

  positions.map(at => side[at])
}

fn series_not_at(positions: [Size], side: [Labels]) -> List<Labels> {
  claim result.is_empty() == every at in 0..side.size { positions.has(at) }
  claim are_not_at(positions, side, result)

  taken = Set.of(positions)
  var others = List<Labels>()
  for at, labels in side {
    if not taken.has(at) { others.push(labels) }
  }

  others
}

// Unless the query says otherwise, the labels that both sides have are compared.
fn compared_names(sides: Sides) -> List<Text> {
  claim fails == sides.has_unknown_name()
  claim if succeeds { sides.is_keyed_by(result) }

  operation = sides.operation
  (left, right) = (sides.left_names, sides.right_names)
  symbol = operation.symbol
  match operation.compared {
    :only(names) => {
      check_names(names, left, "on the left of `{symbol}`")
      check_names(names, right, "on the right of `{symbol}`")
    }
    :all_but(names) => check_names(names, sides.names(), "on either side of `{symbol}`")
  }

  operation.compared.among(left.filter(name => right.has(name)))
}

fn pairs_of(found: Match, sides: Sides) -> List<Pair> {
  proved require sides.are_distinct(), sides.are_named()
  proved require found.left.size == 1 or found.right.size == 1
  proved require are_places_in(sides.left, found.left), are_places_in(sides.right, found.right)

  claim every pair in result {
    found.left.has(pair.left)
      and found.right.has(pair.right)
      and sides.is_blend_of(pair.labels, sides.left[pair.left], sides.right[pair.right])
      and sides.takes_side(
        pair.labels,
        sides.left[pair.left],
        sides.right[pair.right],
        found.right.size != 1,
      )
  }

  claim has_pairs_of(result, found)
  claim are_all_different(result)

  Sides { left, right, left_names, right_names, .. } = sides
  follows_left = found.right.size == 1
  blends = if follows_left {
    blended(series_at(found.left, left), left_names, right[found.right[0]])
  } else {
    blended(series_at(found.right, right), right_names, left[found.left[0]])
  }

  spec all = blends
  var pairs = List<Pair>()
  for at, labels in take blends {
    invariant pairs.size == at
    invariant every done, pair in pairs {
      pair.labels == all[done]
        and pair.left == found.left[if follows_left { done } else { 0 }]
        and pair.right == found.right[if follows_left { 0 } else { done }]
    }

    (left_at, right_at) = if follows_left { (at, 0) } else { (0, at) }
    pairs.push(Pair { labels, left: found.left[left_at], right: found.right[right_at] })
  }

  pairs
}

// The side with several series keeps its labels, so that the results can be told apart. The single
// partner only adds labels that aren't among that side's `names`.
fn blended(several: [Labels], names: [Text], partner: Labels) -> List<Labels> {
  proved require are_distinct(several), have_only(several, names)

  claim result.size == several.size
    and every at, labels in result { adds_to(labels, several[at], names, partner) }
  claim are_distinct(result)

  added = partner.without(names)
  blends = several.map(labels => labels.plus(added))

  prove every i in 0..blends.size {
    every j in 0..i { blends[i] != blends[j] }
  } by {
    equal_by_values(several[i], several[j])
  }

  blends
}

fn left_out(operation: Operation, side: Str, series: [Labels], compared: [Text]) -> Diagnostic {
  Diagnostic {
    span: operation.span,
    message: "`{operation.symbol}` leaves out {series.size} series on its {side} "
      + "with no partner on ({compared.join(", ")})",
    details: examples(series),
  }
}

fn blame(operation: Operation, key: Labels, left: [Labels], right: [Labels]) -> Diagnostic {
  claim result.span == operation.span

  Diagnostic {
    span: operation.span,
    message: "`{operation.symbol}` is ambiguous: {left.size} series on its left "
      + "match {right.size} on its right",
    details: ["they match on {key.written()}"]
      + describe_side("left", left)
      + describe_side("right", right)
      + ["to leave one series on a side, filter it or wrap it in `sum without (...)`"],
  }
}

fn describe_side(side: Str, series: [Labels]) -> List<Text> {
  differing = names_in(series)
    .filter(name => series.any(labels => labels.value(name) != series[0].value(name)))
  ["on the {side}, they differ in ({differing.join(", ")}):"] + examples(series)
}

const max_examples = 8

fn examples(series: [Labels]) -> List<Text> {
  var lines = series.first_items(max_examples).map(labels => "  {labels.written()}")
  if series.size > max_examples { lines.push("  and {series.size - max_examples} more") }
  lines
}
