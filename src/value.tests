test "an aggregate leaves out what has no value, and says so" {
  members: List<Value> = [Value.of(4.0), each(Value.missing, Value.undefined), Value.of(2.0)]
  expect Aggregate.all.map(aggregate => aggregate.over(members))
    == [6.0, 3.0, 2.0, 4.0, 2.0].map(number => Value.of(number, :partial))
}

test "an aggregate of no data isn't zero" {
  aggregate = each(Aggregate.all)
  expect aggregate.over([:missing, :missing]) == :missing
  expect aggregate.over([:missing, :undefined]) == :undefined
}

test "a gap never moves an aggregate's number" (
  aggregate: Aggregate,
  before: List<Value>,
  after: List<Value>,
) {
  expect aggregate.over(before + [Value.missing] + after).number()
    == aggregate.over(before + after).number()
}

test "an average of equal numbers is that number" {
  value = Value.of(each(0.1, 1e308, F64.max_value()))
  expect Aggregate.avg.over([value, value, value]) == value
}

test "an average scales with its numbers, even if their sum overflows" (small: List<i8>) {
  scale = F64(2).powi(1016)
  if small.is_empty() { return }

  expected = F64(small.sum(number => Int(number))) / F64(small.size)
  average = Aggregate.avg.over(small.map(number => Value.of(F64(number) * scale))).number()
  expect average is some(number) and (number / scale - expected).abs() < 1e-13
}

test "a sum is exact, or else undefined" {
  expect Aggregate.sum.over([1e20, 1.0, -1e20].map(number => Value.of(number))) == Value.of(1.0)
  expect Aggregate.sum.over([Value.of(1e308), Value.of(1e308)]) == :undefined
}
