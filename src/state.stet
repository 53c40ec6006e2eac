// What a `when` query finds for one series at one moment.
import ./timeline { Finite }
import ./value { Coverage, Value }

pub type State =
  | met(Finite, Coverage)  // with the number on the left of the first comparison
  | clear
  | unknown

// A symbol comes before any that it starts with, so that they can be tried in order.
pub table Relation | symbol: Str {
  at_least         | ">="
  above            | ">"
  at_most          | "<="
  below            | "<"
}

// Says again what each symbol means, for claims.
spec fn Relation.is_true_of(self, left: F64, right: F64) -> Bool {
  (left > right and @symbol is ">" | ">=")
    or (left < right and @symbol is "<" | "<=")
    or (left == right and @symbol is ">=" | "<=")
}

pub fn Relation.compare(self, left: Value, right: Value) -> State {
  claim (result is :met(_, _))
    == (left is :known(a, _) and right is :known(b, _) and @is_true_of(a, b))
  claim (result is :clear)
    == (left is :known(a, :complete) and right is :known(b, :complete) and not @is_true_of(a, b))
  claim if result is :met(number, coverage) {
    left is :known(a, _)
      and identical(number, a)
      and (coverage == :complete)
        == (left is :known(_, :complete) and right is :known(_, :complete))
  }

  (:known(a, left_coverage), :known(b, right_coverage)) = (left, right) else return :unknown

  coverage = left_coverage.along_with(right_coverage)
  holds = match self {
    :at_least => a >= b
    :above => a > b
    :at_most => a <= b
    :below => a < b
  }

  // What's missing from a partial side might have made the comparison hold.
  if holds { :met(a, coverage) } else if coverage == :complete { :clear } else { :unknown }
}

// This is `and`.
pub fn both(left: State, right: State) -> State {
  claim (result is :clear) == (left is :clear or right is :clear)
  claim (result is :met(_, _)) == (left is :met(_, _) and right is :met(_, _))
  claim if result is :met(number, coverage) {
    left is :met(first, _)
      and identical(number, first)
      and (coverage == :complete) == (left is :met(_, :complete) and right is :met(_, :complete))
  }

  match (left, right) {
    (:clear, _) | (_, :clear) => :clear
    (:unknown, _) | (_, :unknown) => :unknown
    (:met(number, coverage), :met(_, other)) => :met(number, coverage.along_with(other))
  }
}

test "a comparison goes by all the digits" {
  five = Value.of(5.0)
  for (number, holding) in [(5.0000001, ">= >"), (5.0, ">= <="), (4.9999999, "<= <")] {
    for relation in Relation.all {
      expected: State = if holding.words().has(relation.symbol) {
        :met(number, :complete)
      } else {
        :clear
      }

      expect relation.compare(Value.of(number), five) == expected
    }
  }
}

test "a side with no number makes a comparison unknown" {
  relation = each(Relation.all)
  gap = each(Value.missing, Value.undefined)
  other = each(Value.of(0.0), Value.missing, Value.undefined)
  expect relation.compare(gap, other) == :unknown and relation.compare(other, gap) == :unknown
}

test "a partial side can meet a comparison, but never clear it" {
  (left, right): (Coverage, Coverage) = each((:partial, :complete), (:complete, :partial))
  expect Relation.above.compare(Value.of(2.0, left), Value.of(1.0, right)) == :met(2.0, :partial)
  expect Relation.below.compare(Value.of(2.0, left), Value.of(1.0, right)) == :unknown
}

test "`and` is clear if either side is, and keeps the first number and any mark" {
  met = State.met(1.0, :complete)
  other = each(met, State.clear, State.unknown)
  expect both(:clear, other) == :clear and both(other, :clear) == :clear
  expect both(met, :unknown) == :unknown and both(:unknown, met) == :unknown
  expect both(met, :met(2.0, :partial)) == :met(1.0, :partial)
}
