// What a series of a result holds at one moment, and how values combine when some are missing.
part value_rules, value_proofs

import math
import ./timeline { Finite }

pub type Value =
  | known(Finite, Coverage)
  | missing    // There were no samples to work from.
  | undefined  // There were samples, but the result isn't a finite number.

// A number is partial if it was worked out with some data missing.
pub type Coverage = complete | partial

pub fn Coverage.along_with(self, other: Coverage) -> Coverage {
  if self == :complete { other } else { :partial }
}

pub fn Value.of(number: F64, coverage: Coverage = :complete) -> Value {
  if number.is_finite() { :known(number, coverage) } else { :undefined }
}

fn Value.number(self) -> F64? {
  if self is :known(number, _) { some(number) } else { none }
}

pub fn Value.is_complete(self) -> Bool { self is :known(_, :complete) }

pub fn Value.marked_if(self, is_partial: Bool) -> Value {
  if is_partial and self is :known(number, _) { :known(number, :partial) } else { self }
}

pub type Aggregate = sum | avg | min | max | count

// Combines the members that have a number, and leaves out the rest.
pub fn Aggregate.over(self, members: [Value]) -> Value {
  claim (result is :missing) == every member in members { member is :missing }
  claim if result is :known(_, coverage) {
    (any member in members { member is :known(_, _) })
      and (coverage == :complete) == every member in members { member is :known(_, :complete) }
  }

  // The number comes from the members that have one, and only a sum that overflows withholds it.
  claim if result is :known(number, _) { is_aggregate_of(self, numbers_in(members), number) }
  claim if numbers_in(members).size > 0 and result is not :known(_, _) {
    (self is :sum | :avg) and not math.exact_sum(numbers_in(members)).is_finite()
  }

  // However it's rounded, an average is never above its greatest member or below its least.
  claim if self == :avg and result is :known(number, _) { is_within(numbers_in(members), number) }

  if members.all(member => member is :missing) { return :missing }

  numbers = members.filter_map(member => member.number())
  if numbers.is_empty() { return :undefined }

  coverage: Coverage = if members.all(member => member.is_complete()) {
    :complete
  } else {
    :partial
  }

  Value.of(@of_numbers(numbers), coverage)
}

// Sums are exact, so that a small member isn't lost beside large ones.
fn Aggregate.of_numbers(self, numbers: [F64]) -> F64 {
  require not numbers.is_empty()
  proved require every number in numbers { number.is_finite() }

  claim if result.is_finite() { is_aggregate_of(self, numbers, result) }
  claim result.is_finite() or (self is :sum | :avg and not math.exact_sum(numbers).is_finite())

  prove 1.0 <= F64(numbers.size) <= 1e18
  match self {
    :sum => math.exact_sum(numbers)
    // Rounding can take an average just past its members, as it does for three of 0.1.
    :avg => rough_average(numbers).clamp(least(numbers), greatest(numbers))
    :min => least(numbers)
    :max => greatest(numbers)
    :count => F64(numbers.size)
  }
}

fn least(numbers: [F64]) -> F64 { numbers.min() else panic("there are numbers") }

fn greatest(numbers: [F64]) -> F64 { numbers.max() else panic("there are numbers") }

// Dividing first rounds each number, so that's only done if their sum overflows.
fn rough_average(numbers: [F64]) -> F64 {
  count = F64(numbers.size)
  total = math.exact_sum(numbers)
  if total.is_finite() {
    total / count
  } else {
    math.exact_sum(numbers.map(number => number / count))
  }
}

pub table Operator | symbol: Str {
  plus             | "+"
  minus            | "-"
  times            | "*"
  divide           | "/"
}

// Dividing by zero is undefined, like anything else that has no finite result.
pub fn Operator.apply(self, left: Value, right: Value) -> Value {
  claim (result is :missing) == (left is :missing or right is :missing)
  claim if result is :known(_, coverage) {
    left is :known(_, _)
      and right is :known(_, _)
      and (coverage == :complete)
        == (left is :known(_, :complete) and right is :known(_, :complete))
  }

  claim if left is :known(a, _) and right is :known(b, _) {
    spec exact = match self {
      :plus => a + b
      :minus => a - b
      :times => a * b
      :divide => a / b
    }

    if result is :known(number, _) { number == exact } else { not exact.is_finite() }
  }

  if left is :missing or right is :missing { return :missing }
  (:known(a, left_coverage), :known(b, right_coverage)) = (left, right) else return :undefined

  number = match self {
    :plus => a + b
    :minus => a - b
    :times => a * b
    :divide => a / b
  }

  Value.of(number, left_coverage.along_with(right_coverage))
}
