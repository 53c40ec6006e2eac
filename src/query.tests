// Where it matters how a query was read, these tests go by its answer.
import ./plan { ask }

fn error_of(text: Str) -> Text {
  _ = parse(text) catch e { return "{e.span.start}: {e.message}" }
  "no error"
}

test "arithmetic has the usual precedence" {
  expect ask("1 + 2 * 3 - 8 / 4 / 2") == "=6"
  expect ask("-(1 + .5e1) * -2 - 1e-1") == "=11.9"
  expect ask("1" + "+1".repeat(20_000)) == "=20001"
}

test "a metric may have a function's name" { expect ask("rate") == "=-3" }

test "a mistake in a selector is pointed at" {
  expect error_of(`requests{host=a}`) == "14: expected a value in double quotes"
  expect error_of(`requests{host}`) == "13: expected `=`, `!=`, `~` or `!~`"
  expect error_of(`requests{host=~"a"}`).starts_with("13: there are no regular expressions")
}

test "a mistake in a rate is pointed at" {
  expect error_of("rat(requests[5m])") == "0: there's no function called rat"
  expect error_of("rate(requests)").starts_with("13: expected a counter with a window")
  expect error_of(each("rate(sum(requests)[5m])", "rate(sum by (host) (requests)[5m])"))
    .starts_with("5: resets only show in a counter itself")
  expect error_of("requests[5m]").starts_with("8: a window can only go inside")
  expect error_of("rate(requests[" + each("0s", "5", "-5m", "") + "])")
    == "14: expected a duration above zero, such as 5m"
}

test "a mistake in a slope is pointed at, with no talk of counters" {
  expect error_of(each("slope(errors)", "slope(errors*2[5m])"))
    == "12: expected a metric with a window, as in slope(disk_used[5m])"
  expect error_of(each("slope()", "slope(5[5m])", "slope(-errors[5m])", "slope((errors)[5m])"))
    == "6: expected a metric's name"
  expect error_of(
    "slope(" + each("sum(errors)", "sum by (host) (errors)", "slope(errors[1m])") + "[5m])"
  ) == "6: `slope` needs a metric itself, so work from it: sum(slope(disk_used[5m]))"
  expect error_of("slope(errors[0s])") == "13: expected a duration above zero, such as 5m"
  expect error_of("errors[5m]")
    == "6: a window can only go inside `rate`, `increase`, `resets` or `slope`"
}

test "a mistake in an aggregate is pointed at" {
  expect error_of("sum by (host) (requests) by (host)")
    == "25: expected an operator or the end of the query"
  expect error_of("sum by host (requests)") == "7: expected labels in parentheses, as in (host)"
}

test "a mistake in arithmetic is pointed at" {
  expect error_of("1 +") == "3: expected a metric, a function or a number"
  expect error_of("1 + 5m") == "4: this isn't a number"
}

test "a query's innermost part is one of the 200 levels that it may have" {
  (open, close, expected) = each(("(", ")", "=-3"), ("sum(", ")", "=-3"), ("-", "", "=3"))
  expect ask(open.repeat(199) + "rate" + close.repeat(199)) == expected
  for too_deep in [open.repeat(200) + "rate" + close.repeat(200), open.repeat(999)] {
    expect error_of(too_deep).ends_with("the query is nested more than 200 deep")
  }
}

test "`when` is a metric's name wherever that makes a whole query" {
  expect parse(each("when", "when - 5", "when -load", "when\{a=\"1\"} * 2", "when - (x)", "whenx"))
    is :values(_)
  expect parse(
    each(
      "when when > 5",
      "when -5 < x",
      "when(x)>=1",
      "when and < for and for < and for 0s",
      " # late\nwhen when-1<=when",
    )
  ) is :episodes(_)
}

test "a comparison in the wrong place is pointed at" {
  // The last `>` is the one at fault.
  text = each(
    "load > 5",
    "(load >= 5)",
    "when > 5",
    "when * 2 > 5",
    "when - on (host) load > 5",
    "when (load > 5)",
    "when -(load > 5)",
    "when 9 > load > 1",
    "when load < 9 and (load > 1)",
    "when 0 < count(load > 5)",
    "when load < 9 for 2m > 1",
    "when rate(c[5m] > 5)",
  )
  expect error_of(text)
    .starts_with("{text.find_last('>') else -1}: a comparison can only go after `when`")
}

test "a mistake in a comparison is pointed at" {
  expect error_of(each("when load ", "when load == 5", "when load != 5"))
    == "10: expected `>`, `>=`, `<` or `<=`"
  expect error_of("when load >") == "11: expected a metric, a function or a number"
  expect error_of("when load > 1 and load") == "22: expected `>`, `>=`, `<` or `<=`"
  expect error_of("when load > 1 " + each("or", "android") + " load > 2")
    .starts_with("14: expected an operator, `and`")
  expect error_of("when rat(c[5m]) > 1") == "5: there's no function called rat"
  expect error_of("when " + "(".repeat(999)).ends_with("the query is nested more than 200 deep")
}

test "a mistake in `for` is pointed at" {
  expect error_of("when x > 1 for " + each("-1m", "-1ns")) == "15: `for` can't be negative"
  expect error_of("when x > 1 for " + each("", "2", "ever"))
    == "15: expected a duration, such as 2m"
  expect error_of("when x > 1 for 2m " + each("for 3m", "and x > 2"))
    == "18: expected the end of the query"
}
