import ./dataset { Loader }
import ./query

const file = """
  counter requests\{host="a", region="eu"}
    0 0
    10 100
    20 200
  counter requests\{host="b", region="eu"}
    0 500
    10 550
    20 10
  counter requests\{host="c1", region="us", canary="yes"}
    0 40
  gauge rate
    20 -3
  """

// Returns the answer in one line: any warnings and then each series, or else the error.
fn ask(text: Str, second: Int = 20) -> Text {
  var loader = Loader.new(), warnings = List<Diagnostic>()
  for line in file.lines() { loader.add_line(line) }
  measurements = loader.finish()

  plan = Plan.of(query.parse(text), measurements, edit warnings) catch e {
    return "error at {e.span.start}: {e.message}"
  }

  values = plan.values_at(measurements, Moment.from_seconds(second), 15s)

  var parts = warnings.map(warning => "warning at {warning.span.start}: {warning.message}")
  for at, labels in plan.labels {
    name = names_in([labels]).map(label => labels.value(label)).join("/")
    parts.push("{name}={shown(values[at])}")
  }

  parts.join(" ")
}

fn shown(value: Value) -> Text {
  match value {
    :known(number, :complete) => "{number}"
    :known(number, :partial) => "*{number}"
    :missing => "missing"
    :undefined => "undefined"
  }
}

test "a selector gives the newest sample, until that's too old" {
  expect ask("requests", 15) == "yes/c1/us=40 a/eu=100 b/eu=550"
  expect ask("requests", 16) == "yes/c1/us=missing a/eu=100 b/eu=550"
  expect ask("requests", -1) == "yes/c1/us=missing a/eu=missing b/eu=missing"
}

test "filters choose series by their labels" {
  expect ask(`requests{region="eu", host!="a"}`) == "b/eu=10"
  expect ask(`requests{host~"c*"}`) == "yes/c1/us=missing"
  expect ask(`requests{host!~"??"}`) == "a/eu=200 b/eu=10"
  expect ask(each(`requests{canary=""}`, `requests{canary!="yes"}`)) == "a/eu=200 b/eu=10"
  expect ask(`requests{host="z"}`) == "warning at 0: no series of requests has these labels"
}

test "a mistake in a selector is pointed at" {
  expect ask(" request") == "error at 1: there's no metric called request"
  expect ask(`requests{hots="a"}`) == "error at 9: no series of requests has the label hots"
  expect ask(`requests{host=a}`) == "error at 14: expected a value in double quotes"
  expect ask(`requests{host}`) == "error at 13: expected `=`, `!=`, `~` or `!~`"
  expect ask(`requests{host=~"a"}`).starts_with("error at 13: there are no regular expressions")
}

test "a rate uses the samples in its window" {
  expect ask("rate(requests[20s])") == "yes/c1/us=missing a/eu=10 b/eu=3"
  expect ask("rate(requests[1h])") == "yes/c1/us=missing a/eu=10 b/eu=3"
  expect ask("increase(requests[19s])") == "yes/c1/us=missing a/eu=100 b/eu=10"
  expect ask("resets(requests[1m])", 19) == "yes/c1/us=missing a/eu=0 b/eu=0"
  expect ask("rate(requests[9s])") == "yes/c1/us=missing a/eu=missing b/eu=missing"
}

test "a metric may have a function's name" { expect ask("rate") == "=-3" }

test "a mistake in a rate is pointed at" {
  expect ask("rate(rate[5m])") == "error at 5: `rate` needs a counter, but rate is a gauge"
  expect ask("rat(requests[5m])") == "error at 0: there's no function called rat"
  expect ask("rate(requests)").starts_with("error at 13: expected a counter with a window")
  expect ask("requests[5m]").starts_with("error at 8: a window can only go inside")
  expect ask("rate(requests[" + each("0s", "5", "-5m", "") + "])")
    == "error at 14: expected a duration above zero, such as 5m"
}

test "an aggregate groups by the chosen labels" {
  expect ask("sum(requests)", 10) == "=690"
  expect ask(
    each(
      "sum by (region) (requests)",
      "sum(requests) by (region)",
      "sum without (host, canary) (requests)",
    )
  ) == "eu=210 us=missing"
  expect ask("max by (canary) (requests)", 10) == "=550 yes=40"
}

test "a host with no data doesn't drag an average down" {
  expect ask("avg(rate(requests[20s]))") == "=*6.5"
  expect ask("min(sum(requests))") == "=*210"
}

test "an aggregate of no series has no series" {
  expect ask(`sum by (host) (requests{host="z"})`)
    == "warning at 15: no series of requests has these labels"
}

test "a mistake in an aggregate is pointed at" {
  expect ask("sum by (regoin) (requests)")
    == "error at 8: no series inside this `sum` has the label regoin"
  expect ask("sum by (host) (requests) by (host)") == "error at 25: expected the end of the query"
  expect ask("sum(".repeat(199) + "rate" + ")".repeat(199)) == "=-3"
  expect ask("sum(".repeat(999)).ends_with("the query is nested more than 200 deep")
}
