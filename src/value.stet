// What a series of a result holds at one moment, and how values combine when some are missing.
part value_rules

import math
import ./timeline { Finite }

pub type Value =
  | known(Finite, Coverage)
  | missing    // There were no samples to work from.
  | undefined  // There were samples, but the result isn't a finite number.

// A number is partial if it was worked out with some data missing.
pub type Coverage = complete | partial

pub fn Coverage.along_with(self, other: Coverage) -> Coverage {
  if self == :complete { other } else { :partial }
}

pub fn Value.of(number: F64, coverage: Coverage = :complete) -> Value {
  if number.is_finite() { :known(number, coverage) } else { :undefined }
}

fn Value.number(self) -> F64? {
  if self is :known(number, _) { some(number) } else { none }
}

pub fn Value.is_complete(self) -> Bool { self is :known(_, :complete) }

pub fn Value.marked_if(self, is_partial: Bool) -> Value {
  if is_partial and self is :known(number, _) { :known(number, :partial) } else { self }
}

pub type Aggregate = sum | avg | min | max | count

// Combines the members that have a number, and leaves out the rest.
pub fn Aggregate.over(self, members: [Value]) -> Value {
  claim (result is :missing) == every member in members { member is :missing }
  claim if result is :known(_, coverage) {
    (any member in members { member is :known(_, _) })
      and (coverage == :complete) == every member in members { member is :known(_, :complete) }
  }

  // The number comes from the members that have one, and only a sum that overflows withholds it.
  claim if result is :known(number, _) { is_aggregate_of(self, numbers_in(members), number) }
  claim if numbers_in(members).size > 0 and result is not :known(_, _) {
    (self is :sum | :avg) and not math.exact_sum(numbers_in(members)).is_finite()
  }

  // However it's rounded, an average is never above its greatest member or below its least.
  claim if self == :avg and result is :known(number, _) { is_within(numbers_in(members), number) }

  if members.all(member => member is :missing) { return :missing }

  numbers = members.filter_map(member => member.number())
  if numbers.is_empty() { return :undefined }

  coverage: Coverage = if members.all(member => member.is_complete()) {
    :complete
  } else {
    :partial
  }

  Value.of(@of_numbers(numbers), coverage)
}

spec fn numbers_in(members: [Value]) -> [F64] {
  members.filter_map(member => if member is :known(number, _) { some(F64(number)) } else { none })
}

spec fn is_within(numbers: [F64], number: F64) -> Bool {
  (any lower in numbers { lower <= number }) and any higher in numbers { number <= higher }
}

spec fn is_aggregate_of(aggregate: Aggregate, numbers: [F64], number: F64) -> Bool {
  match aggregate {
    :sum => number == math.exact_sum(numbers)
    :avg => {
      total = math.exact_sum(numbers)
      quotient = total / F64(numbers.size)
      is_within(numbers, number)
        and if total.is_finite() {
          number == quotient
            or (quotient < number and is_least(numbers, number))
            or (quotient > number and is_greatest(numbers, number))
        }
    }
    :min => is_least(numbers, number)
    :max => is_greatest(numbers, number)
    :count => number == F64(numbers.size)
  }
}

spec fn is_least(numbers: [F64], number: F64) -> Bool {
  (any other in numbers { number == other }) and every other in numbers { number <= other }
}

spec fn is_greatest(numbers: [F64], number: F64) -> Bool {
  (any other in numbers { number == other }) and every other in numbers { number >= other }
}

// A series with no number never moves an aggregate's number, wherever it is in the group.
pub proof fn a_gap_is_not_zero(aggregate: Aggregate, before: [Value], gap: Value, after: [Value]) {
  require gap is not :known(_, _), before.size + after.size < 1 << 48

  claim aggregate.over(before + [gap] + after).number() == aggregate.over(before + after).number()
}

// An aggregate may skip members that are missing, if it's then marked.
pub proof fn skipping_only_marks(
  aggregate: Aggregate,
  members: [Size],
  value_of: fn(Size) -> Value,
  is_read: fn(Size) -> Bool,
) {
  require members.size <= 1 << 48,
    every member in members { is_read(member) or value_of(member) is :missing }

  spec all = members.map(value_of)
  spec present = members.filter(is_read).map(value_of)
  claim identical(aggregate.over(present).marked_if(present.size < all.size), aggregate.over(all))

  skipping_keeps_numbers(members, value_of, is_read)
  prove (every member in all { member is :missing })
    == every member in present { member is :missing }
  prove (every member in all { member.is_complete() })
    == (present.size == all.size and every member in present { member.is_complete() })
}

proof fn skipping_keeps_numbers(
  members: [Size],
  value_of: fn(Size) -> Value,
  is_read: fn(Size) -> Bool,
) {
  require every member in members { is_read(member) or value_of(member) is :missing }

  claim identical(
    members.filter(is_read).map(value_of).filter_map(member => member.number()),
    members.map(value_of).filter_map(member => member.number()),
  )

  if members.size > 0 {
    skipping_keeps_numbers(members[..members.size - 1], value_of, is_read)
  }
}

// Sums are exact, so that a small member isn't lost beside large ones.
fn Aggregate.of_numbers(self, numbers: [F64]) -> F64 {
  require not numbers.is_empty()
  proved require every number in numbers { number.is_finite() }

  claim if result.is_finite() { is_aggregate_of(self, numbers, result) }
  claim result.is_finite() or (self is :sum | :avg and not math.exact_sum(numbers).is_finite())

  prove 1.0 <= F64(numbers.size) <= 1e18
  match self {
    :sum => math.exact_sum(numbers)
    // Rounding can take an average just past its members, as it does for three of 0.1.
    :avg => rough_average(numbers).clamp(least(numbers), greatest(numbers))
    :min => least(numbers)
    :max => greatest(numbers)
    :count => F64(numbers.size)
  }
}

fn least(numbers: [F64]) -> F64 { numbers.min() else panic("there are numbers") }

fn greatest(numbers: [F64]) -> F64 { numbers.max() else panic("there are numbers") }

// Dividing first rounds each number, so that's only done if their sum overflows.
fn rough_average(numbers: [F64]) -> F64 {
  count = F64(numbers.size)
  total = math.exact_sum(numbers)
  if total.is_finite() {
    total / count
  } else {
    math.exact_sum(numbers.map(number => number / count))
  }
}

pub table Operator | symbol: Str {
  plus             | "+"
  minus            | "-"
  times            | "*"
  divide           | "/"
}

// Dividing by zero is undefined, like anything else that has no finite result.
pub fn Operator.apply(self, left: Value, right: Value) -> Value {
  claim (result is :missing) == (left is :missing or right is :missing)
  claim if result is :known(_, coverage) {
    left is :known(_, _)
      and right is :known(_, _)
      and (coverage == :complete)
        == (left is :known(_, :complete) and right is :known(_, :complete))
  }

  claim if left is :known(a, _) and right is :known(b, _) {
    spec exact = match self {
      :plus => a + b
      :minus => a - b
      :times => a * b
      :divide => a / b
    }

    if result is :known(number, _) { number == exact } else { not exact.is_finite() }
  }

  if left is :missing or right is :missing { return :missing }
  (:known(a, left_coverage), :known(b, right_coverage)) = (left, right) else return :undefined

  number = match self {
    :plus => a + b
    :minus => a - b
    :times => a * b
    :divide => a / b
  }

  Value.of(number, left_coverage.along_with(right_coverage))
}
