// Decides which series an operator combines, and what its results are labeled.
import ./diagnostic { Diagnostic }
import ./labels { Labels, names_in }
import ./matching { Match }
import ./query { Operation, check_names }

// `left` and `right` are positions in the operands.
pub data Pair { labels: Labels, left: Size, right: Size }

// Returns the pairs in the order of their labels, which are all different.
pub fn pair_up(
  operation: Operation,
  left: [Labels],
  right: [Labels],
  edit warnings: List<Diagnostic>,
) -> List<Pair> {
  // Whatever left an operand empty has already been warned of.
  if left.is_empty() or right.is_empty() { return [] }

  compared = compared_names(operation, names_in(left), names_in(right))
  left_keys = left.map(labels => labels.only(compared))
  right_keys = right.map(labels => labels.only(compared))
  matches = matching.match_up(left_keys, right_keys) catch clash {
    fail blame(operation, clash.found, left, right)
  }

  pairs = matches.flat_map(found => pairs_of(found, left, right)).sorted_by(pair => pair.labels)
  for (side, all, paired) in [
    ("left", left, Set.of(pairs.map(pair => pair.left))),
    ("right", right, Set.of(pairs.map(pair => pair.right))),
  ] {
    var unpaired = List<Labels>()
    for position, labels in all {
      if not paired.has(position) { unpaired.push(labels) }
    }

    if unpaired.is_empty() { continue }
    warnings.push(Diagnostic {
      span: operation.span,
      message: "`{operation.operator.symbol}` leaves out {unpaired.size} series on its {side} "
        + "with no partner on ({compared.join(", ")})",
      details: examples(unpaired),
    })
  }

  pairs
}

// Unless the query says otherwise, the labels that occur on both sides are compared.
fn compared_names(operation: Operation, left: [Text], right: [Text]) -> List<Text> {
  symbol = operation.operator.symbol
  match operation.compared {
    :only(names) => {
      check_names(names, left, "on the left of `{symbol}`")
      check_names(names, right, "on the right of `{symbol}`")
    }
    :all_but(names) =>
      check_names(names, Set.of(left + right).keys().sorted(), "on either side of `{symbol}`")
  }

  operation.compared.among(left.filter(name => right.has(name)))
}

// The side with several series keeps its labels, so that the results can be told apart. The single
// partner only adds labels that none of them has.
fn pairs_of(found: Match, left: [Labels], right: [Labels]) -> List<Pair> {
  if found.right.size == 1 {
    partner = found.right[0]
    added = right[partner].without(names_in(found.left.map(at => left[at])))
    found.left.map(at => Pair { labels: left[at].plus(added), left: at, right: partner })
  } else {
    partner = found.left[0]
    added = left[partner].without(names_in(found.right.map(at => right[at])))
    found.right.map(at => Pair { labels: right[at].plus(added), left: partner, right: at })
  }
}

fn blame(operation: Operation, clash: Match, left: [Labels], right: [Labels]) -> Diagnostic {
  claim result.span == operation.span

  Diagnostic {
    span: operation.span,
    message: "`{operation.operator.symbol}` is ambiguous: {clash.left.size} series on its left "
      + "match {clash.right.size} on its right",
    details: ["they match on {clash.key.written()}"]
      + describe_side("left", clash.left.map(at => left[at]))
      + describe_side("right", clash.right.map(at => right[at]))
      + ["to leave one series on a side, filter it or wrap it in `sum without (...)`"],
  }
}

fn describe_side(side: Str, series: [Labels]) -> List<Text> {
  differing = names_in(series)
    .filter(name => series.any(labels => labels.value(name) != series[0].value(name)))
  ["on the {side}, they differ in ({differing.join(", ")}):"] + examples(series)
}

const max_examples = 8

fn examples(series: [Labels]) -> List<Text> {
  var lines = series.first_items(max_examples).map(labels => "  {labels.written()}")
  if series.size > max_examples { lines.push("  and {series.size - max_examples} more") }
  lines
}
