// What a series of a result holds at one moment, and how values combine when some are missing.
import math
import ./timeline { Finite }

pub type Value =
  | known(Finite, Coverage)
  | missing    // There were no samples to work from.
  | undefined  // There were samples, but the result isn't a finite number.

// A number is partial if it comes from a group in which some series had no value.
pub type Coverage = complete | partial

pub fn Value.of(number: F64, coverage: Coverage = :complete) -> Value {
  if number.is_finite() { :known(number, coverage) } else { :undefined }
}

fn Value.number(self) -> F64? {
  if self is :known(number, _) { some(number) } else { none }
}

pub fn Value.is_complete(self) -> Bool { self is :known(_, :complete) }

pub type Aggregate = sum | avg | min | max | count

// Combines the members that have a number, and leaves out the rest.
pub fn Aggregate.over(self, members: [Value]) -> Value {
  claim (result is :missing) == every member in members { member is :missing }
  claim if result is :known(_, coverage) {
    (any member in members { member is :known(_, _) })
      and (coverage == :complete) == every member in members { member is :known(_, :complete) }
  }

  if members.all(member => member is :missing) { return :missing }

  numbers = members.filter_map(member => member.number())
  if numbers.is_empty() { return :undefined }

  coverage: Coverage = if members.all(member => member.is_complete()) {
    :complete
  } else {
    :partial
  }

  Value.of(@of_numbers(numbers), coverage)
}

// Sums are exact, so that a small member isn't lost beside large ones.
fn Aggregate.of_numbers(self, numbers: [F64]) -> F64 {
  require not numbers.is_empty()

  match self {
    :sum => math.exact_sum(numbers)
    :avg => math.exact_sum(numbers) / F64(numbers.size)
    :min => numbers.min() else panic("there are numbers")
    :max => numbers.max() else panic("there are numbers")
    :count => F64(numbers.size)
  }
}

pub table Operator | symbol: Str {
  plus             | "+"
  minus            | "-"
  times            | "*"
  divide           | "/"
}

// Dividing by zero is undefined, like anything else that has no finite result.
pub fn Operator.apply(self, left: Value, right: Value) -> Value {
  claim (result is :missing) == (left is :missing or right is :missing)
  claim if result is :known(_, coverage) {
    left is :known(_, _)
      and right is :known(_, _)
      and (coverage == :complete)
        == (left is :known(_, :complete) and right is :known(_, :complete))
  }

  if left is :missing or right is :missing { return :missing }
  (:known(a, _), :known(b, _)) = (left, right) else return :undefined

  number = match self {
    :plus => a + b
    :minus => a - b
    :times => a * b
    :divide => a / b
  }

  Value.of(number, if left.is_complete() and right.is_complete() { :complete } else { :partial })
}
