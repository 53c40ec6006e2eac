// The terms that claims about values use. None of this is run.
part of value

// A mark leaves the number alone, and there's none without a number.
pub spec fn marked(value: Value, is_partial: Bool) -> Value {
  if is_partial and value is :known(number, _) { :known(number, :partial) } else { value }
}

// The code never reads past the end, but a spec needs a value for every position.
pub spec fn value_in(values: [Value], at: Size) -> Value { values.get(at) else Value.missing }

pub spec fn values_in(values: [Value], positions: [Size]) -> [Value] {
  positions.map(at => value_in(values, at))
}
