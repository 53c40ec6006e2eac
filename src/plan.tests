import ./dataset { load }
import ./labels { names_in }
import ./query

const file = """
  counter requests\{host="a", region="eu"}
    0 0
    10 100
    20 200
  counter requests\{host="b", region="eu"}
    0 500
    10 550
    20 10
  counter requests\{host="c1", region="us", canary="yes"}
    0 40
  gauge errors\{host="a", code="500"}
    20 20
  gauge errors\{host="a", code="503"}
    20 0
  gauge errors\{host="b", code="500"}
  gauge rate
    20 -3
  """

pub data Answer { warnings: List<Diagnostic>, series: List<(Labels, Value)> }

// Parses, plans and runs a query, or fails with its error. A `when` query has no values, so it's
// only planned.
pub fn answer_to(text: Str, measurements: Dataset, second: Int, lookback: Lookback) -> Answer {
  var answer = Answer { warnings: [], series: [] }
  match query.parse(text) {
    :values(expression) => {
      plan = Plan.of(expression, measurements, edit answer.warnings)
      values = plan.values_at(Moment.from_seconds(second), lookback)
      expect values.size == plan.shape.labels.size
      for at, labels in plan.shape.labels { answer.series.push((labels, values[at])) }
    }
    :episodes(condition) => _ = ConditionPlan.of(condition, measurements, edit answer.warnings)
  }

  answer
}

// Returns the answer in one line: any warnings and then each series, or else the error.
pub fn ask(text: Str, second: Int = 20, saved: Str = file, lookback: Lookback = 15s) -> Text {
  measurements = load([saved])
  answer = answer_to(text, measurements, second, lookback) catch e {
    return "error at {e.span.start}: {e.message}"
  }

  var parts = answer.warnings.map(warning => "warning at {warning.span.start}: {warning.message}")
  for (labels, value) in answer.series {
    name = names_in([labels]).map(label => labels.value(label)).join("/")
    parts.push("{name}={shown(value)}")
  }

  parts.join(" ")
}

pub fn shown(value: Value) -> Text {
  match value {
    :known(number, :complete) => "{number}"
    :known(number, :partial) => "*{number}"
    :missing => "missing"
    :undefined => "undefined"
  }
}

test "a selector gives the newest sample, until that's too old" {
  expect ask("requests", 15) == "yes/c1/us=40 a/eu=100 b/eu=550"
  expect ask("requests", 16) == "yes/c1/us=missing a/eu=100 b/eu=550"
  expect ask("requests", -1) == "yes/c1/us=missing a/eu=missing b/eu=missing"
}

test "filters choose series by their labels" {
  expect ask(`requests{region="eu", host!="a"}`) == "b/eu=10"
  expect ask(`requests{host~"c*"}`) == "yes/c1/us=missing"
  expect ask(`requests{host!~"??"}`) == "a/eu=200 b/eu=10"
  expect ask(each(`requests{canary=""}`, `requests{canary!="yes"}`)) == "a/eu=200 b/eu=10"
  expect ask(`requests{host~"\\a"}`) == "a/eu=200"
  expect ask(each(`requests{host="z"}`, `requests{host~"c\\*"}`))
    == "warning at 0: no series of requests has these labels"
}

test "an unknown metric, or an unknown label in a filter, is pointed at" {
  expect ask(" request") == "error at 1: there's no metric called request"
  expect ask(`requests{hots="a"}`) == "error at 9: no series of requests has the label hots"
}

test "a rate uses the samples in its window" {
  expect ask("rate(requests[20s])") == "yes/c1/us=missing a/eu=10 b/eu=3"
  expect ask("rate(requests[1h])") == "yes/c1/us=missing a/eu=*10 b/eu=*3"
  expect ask("increase(requests[19s])") == "yes/c1/us=missing a/eu=100 b/eu=10"
  expect ask("resets(requests[1m])", 19) == "yes/c1/us=missing a/eu=*0 b/eu=*0"
  expect ask("rate(requests[9s])") == "yes/c1/us=missing a/eu=missing b/eu=missing"
}

test "a window that reaches back past the earliest possible time holds every sample" {
  expect ask("increase(requests[300000000h])") == "yes/c1/us=missing a/eu=*200 b/eu=*60"
}

test "a silence is measured to the microsecond, however long it is" {
  expect ask("increase(requests[35s])") == "yes/c1/us=missing a/eu=200 b/eu=60"
  expect ask("increase(requests[35000001us])") == "yes/c1/us=missing a/eu=*200 b/eu=*60"

  ages = "increase(requests[300000000h])"
  expect ask(ages, lookback: 300000000h - 20s) == "yes/c1/us=missing a/eu=200 b/eu=60"
  expect ask(ages, lookback: 300000000h - 20s - 1us) == "yes/c1/us=missing a/eu=*200 b/eu=*60"
}

test "a rate of a gauge is pointed at" {
  expect ask("rate(rate[5m])") == "error at 5: `rate` needs a counter, but rate is a gauge"
}

test "an aggregate groups by the chosen labels" {
  expect ask("sum(requests)", 10) == "=690"
  expect ask(
    each(
      "sum by (region) (requests)",
      "sum(requests) by (region)",
      "sum without (host, canary) (requests)",
    )
  ) == "eu=210 us=missing"
  expect ask("max by (canary) (requests)", 10) == "=550 yes=40"
}

test "a host with no data doesn't drag an average down" {
  expect ask("avg(rate(requests[20s]))") == "=*6.5"
  expect ask("min(sum(requests))") == "=*210"
}

test "an aggregate of no series has no series" {
  expect ask(`sum by (host) (requests{host="z"})`)
    == "warning at 15: no series of requests has these labels"
}

test "an unknown label in an aggregate is pointed at" {
  expect ask("sum by (regoin) (requests)")
    == "error at 8: no series inside this `sum` has the label regoin"
}

test "arithmetic compares the labels that are on both sides" {
  expect ask(`errors / requests{region="eu"}`) == "500/a/eu=0.1 500/b/eu=missing 503/a/eu=0"
  expect ask(`requests{region="eu"} / errors`) == "500/a/eu=10 500/b/eu=missing 503/a/eu=undefined"
  expect ask("100 * errors / sum(errors)") == "500/a=*100 500/b=missing 503/a=*0"
}

test "`on` and `ignoring` choose the labels to compare" {
  expect ask(
    `requests{region="eu"} - ` + each("on (region)", "ignoring (host)") + ` requests{host="b"}`
  ) == "a/eu=190 b/eu=0"
  expect ask(`requests{host="b"} - on () errors`) == "500/a/eu=-10 500/b/eu=missing 503/a/eu=10"
}

// Only the canaries have the label `canary`.
const rollout = """
  gauge errors\{host="a"}
    20 50
  gauge errors\{host="a", canary="yes"}
    20 1
  gauge requests\{host="a"}
    20 1000
  gauge requests\{host="a", canary="yes"}
    20 10
  """

test "a filter doesn't change what's divided by what" {
  expect ask("errors / requests", saved: rollout) == "yes/a=0.1 a=0.05"
  expect ask(`errors{canary=""} / ` + each("", "on (canary, host) ") + "requests", saved: rollout)
    == "warning at 18: `/` leaves out 1 series on its right with no partner on (canary, host) "
      + "a=0.05"
}

test "a series that lacks a label doesn't take its partner's value for it" {
  expect ask(`errors{canary=""} / ignoring (canary) errors{canary="yes"}`, saved: rollout) == "a=50"
}

test "a label can still be named when a filter leaves no series that has it" {
  expect ask(`sum without (canary) (errors{canary=""})`, saved: rollout) == "a=50"
}

test "an unknown label is refused even if filters leave no series" {
  expect ask(`sum by (hots) (requests{host="z"})`)
    == "error at 8: no series inside this `sum` has the label hots"
  expect ask(`1 + ignoring (hots) requests{host="z"}`)
    == "error at 14: no series on either side of `+` has the label hots"
}

test "a series with no partner is left out, with a warning" {
  expect ask(`errors + requests{host!="a"}`)
    == "warning at 7: `+` leaves out 2 series on its left with no partner on (host) "
      + "warning at 7: `+` leaves out 1 series on its right with no partner on (host) "
      + "500/b/eu=missing"
}

// The hosts c and d have no `used`, and d and e have no region.
const disks = """
  gauge total\{host="a", region="eu"}
    20 100
  gauge total\{host="b", region="us"}
    20 200
  gauge total\{host="c", region="us"}
    20 400
  gauge total\{host="d"}
    20 800
  gauge total\{host="e"}
    20 1600
  gauge used\{host="a", region="eu"}
    20 10
  gauge used\{host="b", region="us"}
    20 20
  gauge used\{host="e"}
    20 30
  gauge price\{region="eu"}
    20 2
  """

// Returns what follows the warning about c and d.
fn ask_disks(text: Str, second: Int = 20) -> Text {
  ask(text, second, disks).cut_text("no partner on (host, region) ").1 else panic("no warning")
}

test "each aggregate marks the groups of the series that were left out, and keeps its numbers" {
  expect Aggregate.all.map(aggregate => ask_disks("{aggregate.name} by (region) (total - used)"))
    == [
      "=*1570 eu=90 us=*180",
      "=*1570 eu=90 us=*180",
      "=*1570 eu=90 us=*180",
      "=*1570 eu=90 us=*180",
      "=*1 eu=1 us=*1",
    ]
}

test "a left-out series doesn't change `no data` or `undefined`" {
  expect ask_disks("sum(total - used)", 0) == "=missing"
  expect ask_disks("sum((total - used) / 0)") == "=undefined"
}

test "a left-out series only marks the aggregates that it's inside" {
  expect ask_disks("(total - used) / sum(total)").count("*") == 0
}

test "a label that an aggregate has dropped no longer keeps a left-out series from a group" {
  by_host = "sum by (host) (total - used)"
  expect ask_disks("sum without (host) ({by_host})") == "=*1840"

  // With a partner, c and d would have been priced in eu too.
  expect ask_disks("sum by (region) ({by_host} * price)") == "eu=*3680"
}

test "a long list of series is cut short" {
  saved = List.filled_by(10, host => "gauge up\{host=\"{host}\"}").join("\n")
  answer = answer_to(`up / up{host="3"}`, load([saved]), 0, 0s)
  expect answer.warnings.map(warning => warning.details)
    == [[0, 1, 2, 4, 5, 6, 7, 8].map(host => "  \{host=\"{host}\"}") + ["  and 1 more"]]
}

test "missing data stays missing, whatever it's combined with" {
  symbol = each("+", "-", "*", "/")
  expect ask(`errors{host="b"}` + symbol + "0") == "500/b=missing"
  expect ask("0" + symbol + `errors{host="b"}`) == "500/b=missing"
}

test "an ambiguous match is blamed on its own operator, whatever the time" {
  expect ask("1 / errors * (2 / errors / on (host) errors) / 3", each(-100, 20))
    == "error at 25: `/` is ambiguous: 2 series on its left match 2 on its right"
}

test "an unknown label after `on` or `ignoring` is pointed at" {
  expect ask("errors / on (code) requests")
    == "error at 13: no series on the right of `/` has the label code"
  expect ask("1 / on (code) errors")
    == "error at 8: no series on the left of `/` has the label code"
  expect ask("1 + ignoring (x) 2") == "error at 14: no series on either side of `+` has the label x"
}
