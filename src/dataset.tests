// Takes the contents of each file. The planner's tests use this too.
pub fn load(files: [Str]) -> Dataset {
  var loader = Loader.new()
  for file in files {
    loader.start_file()
    for line in file.lines() { loader.add_line(line) }
  }

  loader.finish()
}

fn refusal(files: [Str]) -> Text {
  _ = load(files) catch e { return e.message }
  "accepted"
}

test "a series is put together from its pieces, in any order" {
  first = "# saved\ncounter up\{b=\"2\", a=\"1\"} # web\n  20 2.5 # late\n\ngauge heat\n30\t-4"
  second = "counter up \{ a = \"1\", b = \"2\", }\n1970-01-01T00:00:10Z 1\n20 2.5\ncounter up"
  measurements = load([first, second])
  expect measurements == load([second, first])
  expect measurements.time_range()
    == TimeRange { first: Moment.from_seconds(10), last: Moment.from_seconds(30) }

  up = measurements.metrics["up"]
  expect up.series.map(series => series.labels.written()) == ["\{}", `{a="1", b="2"}`]
  expect up.series[1].timeline.samples.map(sample => sample.value) == [1.0, 2.5]
}

test "a counter is refused if it's negative in any of its pieces" {
  expect refusal(["counter a\n1 1\ngauge b\n1 -1", "gauge b\n2 -1\ncounter a\n2 -1e-300"])
    == "a counter can't be negative"
  expect refusal(["counter a\{x=\"1\"}\n1 1", "gauge a\{x=\"2\"}\n1 -1"])
    == "a was a counter before"
  expect refusal(["counter a\n1 -0"]) == "accepted"
}

test "a series needn't have samples" { expect load(["gauge up"]).time_range() is none }

test "damaged files are refused" {
  expect refusal(["gauge a", "1 1"]) == "this sample comes before any `counter` or `gauge` line"
  expect refusal(["gauge a", "counter a"]) == "a was a gauge before"
  expect refusal(["meter a"]) == "expected `counter`, `gauge` or a sample"
  expect refusal(["gauge 9"]) == "expected a metric's name"
  expect refusal([`gauge a{x="1", x="2"}`]) == "the label x is given twice"
  expect refusal([`gauge a{x="1" y="2"}`]) == "expected `,` or `}`"
  expect refusal([`gauge a{x="1}`]) == "this quote is never closed"
  expect refusal(["counter a\n1 -1"]) == "a counter can't be negative"
  expect refusal([each("gauge a\n1", "gauge a\n1 2 3")]) == "expected a time and a value"
  expect refusal(["gauge a\n10:00 1"]).starts_with("expected a time such as")
  expect refusal(["gauge a\n1 " + each("NaN", "inf", "1e999", "-")])
    .starts_with("expected a number")
  expect refusal(["gauge a\n1 1", "gauge a\n1 2"])
    == "a\{} has two values at 1970-01-01T00:00:01Z: 1 and 2"
}

// Each sample's value is its place in the order of the clock, which is tried in every second around
// the end of a minute. Only 60 may be refused, and nothing may be moved.
test "samples keep the order that their clock gave them, or else are refused" {
  (minute, next_minute, zone) = each(
    ("2016-12-31T23:59", "2017-01-01T00:00", "Z"),
    ("2015-06-30t23:59", "2015-07-01t00:00", "z"),
    ("2017-01-01T05:29", "2017-01-01T05:30", "+05:30"),
    ("2016-12-31T15:59", "2016-12-31T16:00", "-0800"),
    ("2027-01-05T10:00", "2027-01-05T10:01", "+00"),
  )
  fraction = each("", ".5", ".600", ".9999999999")
  second = each(0..=60)
  file = "gauge a\n{minute}:{second.zero_pad(2)}{fraction}{zone} 1\n{next_minute}:00{zone} 2"
  measurements = load([file]) catch e {
    expect second == 60 and e.message.ends_with("leap seconds aren't taken")
    return
  }

  expect measurements.metrics["a"].series[0].timeline.samples.map(sample => sample.value)
    == [1.0, 2.0]
}
