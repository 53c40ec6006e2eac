// The terms that claims about values use. None of this is run.
part of value

// A mark leaves the number alone, and there's none without a number.
pub spec fn marked(value: Value, is_partial: Bool) -> Value {
  if is_partial and value is :known(number, _) { :known(number, :partial) } else { value }
}

// The code never reads past the end, but a spec needs a value for every position.
pub spec fn value_in(values: [Value], at: Size) -> Value { values.get(at) else Value.missing }

pub spec fn values_in(values: [Value], positions: [Size]) -> [Value] {
  positions.map(at => value_in(values, at))
}

spec fn numbers_in(members: [Value]) -> [F64] {
  members.filter_map(member => if member is :known(number, _) { some(F64(number)) } else { none })
}

spec fn is_within(numbers: [F64], number: F64) -> Bool {
  (any lower in numbers { lower <= number }) and any higher in numbers { number <= higher }
}

spec fn is_aggregate_of(aggregate: Aggregate, numbers: [F64], number: F64) -> Bool {
  match aggregate {
    :sum => number == math.exact_sum(numbers)
    :avg => {
      total = math.exact_sum(numbers)
      quotient = total / F64(numbers.size)
      is_within(numbers, number)
        and if total.is_finite() {
          number == quotient
            or (quotient < number and is_least(numbers, number))
            or (quotient > number and is_greatest(numbers, number))
        }
    }
    :min => is_least(numbers, number)
    :max => is_greatest(numbers, number)
    :count => number == F64(numbers.size)
  }
}

spec fn is_least(numbers: [F64], number: F64) -> Bool {
  (any other in numbers { number == other }) and every other in numbers { number <= other }
}

spec fn is_greatest(numbers: [F64], number: F64) -> Bool {
  (any other in numbers { number == other }) and every other in numbers { number >= other }
}
