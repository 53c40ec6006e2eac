// What's known about a result before any value is worked out, and how an operator changes that.
import ./diagnostic { Diagnostic }
import ./doubt { Doubts }
import ./labels { Labels, are_distinct, have_only }
import ./pairing { Pair, PairedUp, Sides, Unpaired }
import ./query { Operation }

// `labels` has an item for each series. `names` has the labels that the result would have with no
// series filtered out or left unpaired, so that removing one series can't change how another is
// matched.
pub type Shape {
  pub readonly labels: List<Labels>,
  pub readonly names: List<Text>,
  pub readonly doubts: Doubts,
}
  claim are_distinct(@labels)
  claim have_only(@labels, @names)

// Only an operator puts a label in doubt, so this has none.
pub fn Shape.of(take labels: List<Labels>, take names: List<Text>) -> Shape {
  proved require are_distinct(labels), have_only(labels, names)

  Shape { labels, names, doubts: Doubts.empty() }
}

// `positions` has the place of each pair's two series, on the left of an operator and on its right.
// Only proofs need the whole pairs.
pub data Pairing {
  positions: List<(Size, Size)>,
  unpaired: Unpaired,
  sides: ProofOnly<Sides>,
  pairs: ProofOnly<List<Pair>>,
}

pub spec fn Pairing.labels(self) -> [Labels] { @pairs.map(pair => pair.labels) }

pub spec fn Pairing.joins(self, left: [Labels], operation: Operation, right: [Labels]) -> Bool {
  @sides.operation == operation
    and @sides.left == left
    and @sides.right == right
    and not @sides.is_ambiguous()
    and @sides.are_paired_by(@pairs)
    and @sides.leaves_out(@unpaired)
    and @positions == @pairs.map(pair => (pair.left, pair.right))
}

// An operator's result, and which series each of its own comes from.
pub data Joined { shape: Shape, pairing: Pairing }

// Matches the series on the two sides of an operator. The result has the doubts of both sides, and
// any that the operator raises.
pub fn join(
  left: Shape,
  operation: Operation,
  right: Shape,
  edit warnings: List<Diagnostic>,
) -> Joined {
  spec asked = sides_of(left, operation, right)
  claim if succeeds {
    identical(result.pairing.sides, asked)
      and result.pairing.joins(left.labels, operation, right.labels)
      and result.shape.labels == result.pairing.labels()
      and every name: Text {
        result.shape.names.has(name) == (left.names.has(name) or right.names.has(name))
      }
  }

  claim fails
    == (asked.has_unknown_name() or asked.is_ambiguous() or any name: Text {
      asked.compares(name) and (left.doubts.has(name) or right.doubts.has(name))
    })

  claim if succeeds {
    every name: Text {
      result.shape.doubts.has(name)
        == (left.doubts.has(name) or right.doubts.has(name) or asked.puts_in_doubt(name))
    }
  }

  sides = sides_of(left, operation, right)
  PairedUp { pairs, unpaired, raised } = pairing.pair_up(sides, edit warnings)

  var doubts = left.doubts
  doubts.add_all(right.doubts)
  doubts.check(unpaired.compared, "`{operation.symbol}` compares")
  doubts.add_all(raised)

  names = sides.names()
  proof pairing.pairs_are_named(sides, pairs, names)
  Joined {
    shape: Shape { labels: pairs.map(pair => pair.labels), names, doubts },
    pairing: Pairing {
      positions: pairs.map(pair => (pair.left, pair.right)),
      unpaired,
      sides: proof_only(sides),
      pairs: proof_only(pairs),
    },
  }
}

fn sides_of(left: Shape, operation: Operation, right: Shape) -> Sides {
  Sides {
    operation,
    left: left.labels,
    right: right.labels,
    left_names: left.names,
    right_names: right.names,
  }
}
