// Tables and CSV of values, at one moment or across a period.
import random
import server/scenarios { CommandResult }
import ../syntax
import ./helpers { prints, run_lmq, web }

test "a query is about the last sample's moment, unless it's given another" with scenarios {
  expect run_lmq([web], "", ["requests"]) == prints([
    "host  method  1970-01-01T00:02:00Z",
    "a     GET                       60",
    "a     PUT                       60",
  ])

  // Naming a file twice changes nothing.
  expect run_lmq([web], "file1 --at 30", ["errors"]) == prints([
    "code  host  1970-01-01T00:00:30Z",
    "500   a                        0",
    "503   a                  no data",
  ])
  expect run_lmq([web], "--lookback 59s", ["requests"]).stdout
    .ends_with("PUT                  no data\n")
}

test "filters choose the series, and a table has the labels of those" with scenarios {
  saved = """
    gauge load\{host="web1"}
      0 1
      301 2
    gauge load\{host="web12"}
      0 3
    gauge load\{host="db1", canary="yes"}
      1 5

    """
  expect run_lmq([saved], "", [
    `load{host~"web?"}`,
    `load{canary="", host!~"*1"}`,
    `load{canary!=""}`,
    `count(load{host!~"web1|db1"})`,
  ])
    == prints([
      "host  1970-01-01T00:05:01Z",
      "web1                     2",
      "host   1970-01-01T00:05:01Z",
      "web12               no data",
      "canary  host  1970-01-01T00:05:01Z",
      "yes     db1                      5",
      "1970-01-01T00:05:01Z",
      "                  *2",
      "* partial: worked out with some data missing",
    ])
}

test "a counter may restart between two files that overlap and are out of order" with scenarios {
  early = "# before the restart\ncounter requests\n  60 160\n  0 100\n"
  late = "counter requests\n  1970-01-01T01:03:00+01:00 90\n  120 30  # restarted\n  60 160\n"
  expect run_lmq([late, early], "", [
    "increase(requests[3m])", "rate(requests[3m])", "resets(requests[3m])",
  ])
    == prints([
      "1970-01-01T00:03:00Z",
      "                 150",
      "1970-01-01T00:03:00Z",
      "            0.833333",
      "1970-01-01T00:03:00Z",
      "                   1",
    ])
}

test "a period has a row for each step, and runs from the first sample by default" with scenarios {
  expect run_lmq([web], "--step 1m", ["rate(requests[1m])"]) == prints([
    "host                        a        a",
    "method                    GET      PUT",
    "1970-01-01T00:00:00Z  no data  no data",
    "1970-01-01T00:01:00Z       10        1",
    "1970-01-01T00:02:00Z        1  no data",
  ])
  expect run_lmq([web], "--from 30 --to 100 --step 45s", ["count(errors)"]) == prints([
    "1970-01-01T00:00:30Z  *1",
    "1970-01-01T00:01:15Z   2",
    "* partial: worked out with some data missing",
  ])
}

test "CSV has every digit, and an empty cell where there's no number" with scenarios {
  expect run_lmq([web], "--format csv --from 0 --to 60 --step 1m", ["1 / errors"]) == prints([
    "time,labels,value,status",
    `1970-01-01T00:00:00Z,"{code=""500"", host=""a""}",,undefined`,
    `1970-01-01T00:00:00Z,"{code=""503"", host=""a""}",,missing`,
    `1970-01-01T00:01:00Z,"{code=""500"", host=""a""}",0.16666666666666666,complete`,
    `1970-01-01T00:01:00Z,"{code=""503"", host=""a""}",,undefined`,
  ])
  expect run_lmq([web], "--format csv --at 0", ["sum(errors)"])
    == prints(["time,labels,value,status", "1970-01-01T00:00:00Z,\{},0,partial"])
}

test "a long period is split into tables, with no step lost or repeated" with scenarios {
  tables = run_lmq([web], "--to 200 --step 1s", ["1"]).stdout
    .split_text("\n\n")
    .map(part => part.lines().size)
  expect tables == [100, 100, 1]
}

test "a mark in any of a long period's tables gets the footnote, once" with scenarios {
  lines = run_lmq([web], "--to 120 --step 1s", ["count(errors)"]).stdout.lines()
  expect lines.count(line => line.ends_with(" *1")) == 60 and lines[120].ends_with(" 2")
  expect lines.filter(line => line.starts_with("* partial")) == [lines[122]]
}

test "each of a long period's tables has the headings" with scenarios {
  saved = "gauge up\{app=\"web\", host=\"a\"}\n0 1\ngauge up\{app=\"web\", host=\"b\"}\n1 1\n"
  var lines: List<Text> = ["app                   web", "1970-01-01T00:00:00Z   *1"]
  for second in 1..100 {
    lines.push("{syntax.format_time(Moment.from_seconds(second))}    2")
  }

  lines += [
    "",
    "app                   web",
    "1970-01-01T00:01:40Z    2",
    "* partial: worked out with some data missing",
  ]
  expect run_lmq([saved], "--step 1s --to 100", ["sum by (app) (up)"])
    == CommandResult { stdout: lines.join("\n") + "\n" }
}

const late_errors = "counter errors\n0 0\n3600 0\n4200 0\n5400 20000\n6600 40000\n"

const short_period_warning = "warning: the period's last step is at 1970-01-01T01:00:00Z, "
  + "but the newest sample is at 1970-01-01T01:50:00Z\n"

test "a period with no end warns of samples after its last step" with scenarios {
  expect run_lmq([late_errors], "--step 1h", ["when errors > 0"])
    == CommandResult { stdout: "no episodes\n", stderr: short_period_warning }
  expect run_lmq([late_errors], "--step 1h --to 6600", ["when errors > 0"])
    == prints(["no episodes"])
}

test "only a query that's answered gets that warning, while that period stands" with scenarios {
  for (lines, count) in [
    ("errors; when errors > 0; errors / 0", 3),
    (":metrics; errors +; error; when errors > 0 for 2h", 0),
    (":step 1h 0 6600; errors; :step 1h 3600; errors", 1),
    (":step 1h 7000 6999; errors", 1),
    (":step 10m; errors; :at 0; errors", 0),
  ] {
    result = run_lmq([late_errors], "--step 1h", lines.split(';').list())
    expect result.stderr.count(short_period_warning) == count
    expect result.stderr.count("warning") == count
  }
}

// This goes by the steps that are printed, and not by how they're worked out.
test "a period with no end reaches the newest sample, or says so once" (seed: u64) with scenarios {
  var rng = random.new(seed)
  newest = 250 * (4 + rng.below(20))
  step = "{250 * (1 + rng.below(6))}ms"
  start = ["", "0.25", "1"][rng.below(3)]
  (options, commands): (Text, List<Str>) = if rng.below(2) == 0 {
    ("--step {step}" + (if start == "" { "" } else { " --from {start}" }), [])
  } else {
    ("--step 1s --to 9", [":step {step} {start}"])
  }

  query = ["a", `a{x="2"}`, "when a > 0", `when a{x="2"} > 0`][rng.below(4)]
  format = ["table", "csv"][rng.below(2)]
  saved = "gauge a\{x=\"1\"}\n0 1\ngauge b\n{F64(newest) / 1000.0} 1\n"
  last_step = run_lmq([saved], options, commands + ["1"]).stdout.words().list().reversed()[1]
  newest_time = syntax.format_time(Moment.from_ms(newest))

  result = run_lmq([saved], "{options} --format {format}", commands + [query])
  warnings = result.stderr.lines().filter(line => line.starts_with("warning: "))
  expect result.exit_code == 0 and warnings.size == if last_step == newest_time { 0 } else { 1 }
  expect warnings.all(warning => warning.contains(last_step) and warning.contains(newest_time))
}
