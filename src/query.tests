fn error_of(text: Str) -> Text {
  _ = parse(text) catch e { return "{e.span.start}: {e.message}" }
  "no error"
}

test "`when` is a metric's name wherever that makes a whole query" {
  expect parse(each("when", "when - 5", "when -load", "when\{a=\"1\"} * 2", "when - (x)", "whenx"))
    is :values(_)
  expect parse(
    each(
      "when when > 5",
      "when -5 < x",
      "when(x)>=1",
      "when and < for and for < and for 0s",
      " # late\nwhen when-1<=when",
    )
  ) is :episodes(_)
}

test "a comparison in the wrong place is pointed at" {
  // The last `>` is the one at fault.
  text = each(
    "load > 5",
    "(load >= 5)",
    "when > 5",
    "when * 2 > 5",
    "when - on (host) load > 5",
    "when (load > 5)",
    "when -(load > 5)",
    "when 9 > load > 1",
    "when load < 9 and (load > 1)",
    "when 0 < count(load > 5)",
    "when load < 9 for 2m > 1",
    "when rate(c[5m] > 5)",
  )
  expect error_of(text)
    .starts_with("{text.find_last('>') else -1}: a comparison can only go after `when`")
}

test "a mistake in a comparison is pointed at" {
  expect error_of(each("when load ", "when load == 5", "when load != 5"))
    == "10: expected `>`, `>=`, `<` or `<=`"
  expect error_of("when load >") == "11: expected a metric, a function or a number"
  expect error_of("when load > 1 and load") == "22: expected `>`, `>=`, `<` or `<=`"
  expect error_of("when load > 1 " + each("or", "android") + " load > 2")
    .starts_with("14: expected an operator, `and`")
  expect error_of("when rat(c[5m]) > 1") == "5: there's no function called rat"
  expect error_of("when " + "(".repeat(999)).ends_with("the query is nested more than 200 deep")
}

test "a mistake in `for` is pointed at" {
  expect error_of("when x > 1 for " + each("-1m", "-1ns")) == "15: `for` can't be negative"
  expect error_of("when x > 1 for " + each("", "2", "ever"))
    == "15: expected a duration, such as 2m"
  expect error_of("when x > 1 for 2m " + each("for 3m", "and x > 2"))
    == "18: expected the end of the query"
}
