// These tests run the real main on a simulated machine.
import csv
import random
import shlex
import time
import server/scenarios { CommandResult, becomes_true, run_command, start_command }
import ./model

const web = """
  counter requests\{host="a", method="GET"}
    0 0
    60 600
    120 60
  counter requests\{host="a", method="PUT"}
    0 0
    60 60
  counter errors\{host="a", code="500"}
    0 0
    60 6
    120 12
  counter errors\{host="a", code="503"}
    60 0
    120 0

  """

// Sets up a machine that has lmq, and these contents in file1, file2 and so on.
fn with_files(contents: [[u8]], scene: fn()) {
  names = file_names(contents.size)
  files = List.filled_by(contents.size, at => (names[at][..], contents[at]))
  scenarios.run(main, autostart: false, files: files, scene)
}

fn file_names(count: Size) -> List<Text> { List.filled_by(count, at => "file{at + 1}") }

// Runs lmq on files with these contents. The options are written as in a shell, and each query or
// command gets a -q.
fn run_lmq(files: [[u8]], options: Str, queries: [Str] = [], input: [u8] = []) -> CommandResult {
  arguments = file_names(files.size) + [options] + queries.map(query => shlex.join(["-q", query]))
  var result = CommandResult {}
  with_files(files, () => result = run_command(arguments.join(" "), input))
  result
}

// Returns a file of series that have a value for each minute from 10:00, or `_` where there's none.
fn minutely(all: [(Str, Str)]) -> Text {
  var text = ""
  for (header, values) in all {
    text.add("{header}\n")
    for minute, value in values.words().list() {
      if value != "_" { text.add("2027-01-05T10:{minute.zero_pad(2)}:00Z {value}\n") }
    }
  }

  text
}

// Returns the lines below a CSV answer's header, without their quotes.
fn csv_rows(result: CommandResult) -> List<Text> {
  expect result.exit_code == 0
  result.stdout.lines()[1..].map(line => line.replace("\"", ""))
}

fn prints(lines: [Str]) -> CommandResult { CommandResult { stdout: lines.join("\n") + "\n" } }

fn refuses(exit_code: u8, lines: [Str]) -> CommandResult {
  CommandResult { exit_code, stderr: lines.join("\n") + "\n" }
}

test "a query is about the last sample's moment, unless it's given another" with scenarios {
  expect run_lmq([web], "", ["requests"]) == prints([
    "host  method  1970-01-01T00:02:00Z",
    "a     GET                       60",
    "a     PUT                       60",
  ])

  // Naming a file twice changes nothing.
  expect run_lmq([web], "file1 --at 30", ["errors"]) == prints([
    "code  host  1970-01-01T00:00:30Z",
    "500   a                        0",
    "503   a                  no data",
  ])
  expect run_lmq([web], "--lookback 59s", ["requests"]).stdout
    .ends_with("PUT                  no data\n")
}

test "a sum that leaves out a series is marked" with scenarios {
  expect run_lmq([web], "", ["sum by (host) (rate(requests[1m]))"]) == prints([
    "host  1970-01-01T00:02:00Z",
    "a                       *1",
    "* partial: worked out with some data missing",
  ])
}

// web2 goes silent after 10:15.
const outage = """
  counter requests\{host="web1"}
    2027-01-05T10:00:00Z 1000
    2027-01-05T10:05:00Z 4000
    2027-01-05T10:10:00Z 7000
    2027-01-05T10:15:00Z 10000
    2027-01-05T10:20:00Z 13000
    2027-01-05T10:25:00Z 16000
    2027-01-05T10:30:00Z 19000
  counter requests\{host="web2"}
    2027-01-05T10:00:00Z 500
    2027-01-05T10:05:00Z 3500
    2027-01-05T10:10:00Z 6500
    2027-01-05T10:15:00Z 9500

  """

test "a long silence in a window is marked, and so is a sum that includes it" with scenarios {
  expect csv_rows(run_lmq([outage], "--format csv", ["increase(requests[30m])"])) == [
    `2027-01-05T10:30:00Z,{host=web1},18000,complete`,
    `2027-01-05T10:30:00Z,{host=web2},9000,partial`,
  ]
  expect csv_rows(run_lmq([outage], "--format csv", ["sum(rate(requests[30m]))"]))
    == [`2027-01-05T10:30:00Z,{},20,partial`]
}

test "the session's lookback decides which silences are long" with scenarios {
  expect csv_rows(run_lmq([outage], "--format csv", [":lookback 15m", "increase(requests[30m])"]))
    == [
      `2027-01-05T10:30:00Z,{host=web1},18000,complete`,
      `2027-01-05T10:30:00Z,{host=web2},9000,complete`,
    ]
  expect csv_rows(run_lmq([outage], "--format csv", [":lookback 4m", "increase(requests[30m])"]))
    == [
      `2027-01-05T10:30:00Z,{host=web1},18000,partial`,
      `2027-01-05T10:30:00Z,{host=web2},9000,partial`,
    ]
}

test "a period marks just the steps whose windows hold a long silence" with scenarios {
  expect run_lmq([outage], "--step 5m --from 2027-01-05T10:15:00Z", ["60 * rate(requests[15m])"])
    == prints([
      "host                  web1     web2",
      "2027-01-05T10:15:00Z   600      600",
      "2027-01-05T10:20:00Z   600      600",
      "2027-01-05T10:25:00Z   600     *600",
      "2027-01-05T10:30:00Z   600  no data",
      "* partial: worked out with some data missing",
    ])
}

test "a silence counts anywhere in a window, once it's longer than the lookback" with scenarios {
  gaps = """
    counter c\{gap="exact"}
      2027-01-05T10:14:00Z 10
      2027-01-05T10:16:00Z 5
    counter c\{gap="first"}
      2027-01-05T10:09:59Z 0
      2027-01-05T10:14:01Z 10
      2027-01-05T10:18:00Z 20
    counter c\{gap="inner"}
      2027-01-05T10:10:00Z 10
      2027-01-05T10:13:00Z 20
      2027-01-05T10:17:01Z 5
      2027-01-05T10:20:00Z 30
    counter c\{gap="last"}
      2027-01-05T10:12:00Z 10
      2027-01-05T10:15:59Z 20
      2027-01-05T10:20:01Z 30
    counter c\{gap="single"}
      2027-01-05T10:20:00Z 10

    """
  expect run_lmq([gaps], "--format csv --at 2027-01-05T10:20:00Z --lookback 4m", ["resets(c[10m])"])
    == prints([
      "time,labels,value,status",
      `2027-01-05T10:20:00Z,"{gap=""exact""}",1,complete`,
      `2027-01-05T10:20:00Z,"{gap=""first""}",0,partial`,
      `2027-01-05T10:20:00Z,"{gap=""inner""}",1,partial`,
      `2027-01-05T10:20:00Z,"{gap=""last""}",0,partial`,
      `2027-01-05T10:20:00Z,"{gap=""single""}",,missing`,
    ])
}

// web3 has no `used`.
const disks = """
  gauge total\{host="web1", region="eu"}
    2027-01-05T10:30:00Z 100
  gauge total\{host="web2", region="us"}
    2027-01-05T10:30:00Z 200
  gauge total\{host="web3", region="us"}
    2027-01-05T10:30:00Z 400
  gauge used\{host="web1", region="eu"}
    2027-01-05T10:30:00Z 10
  gauge used\{host="web2", region="us"}
    2027-01-05T10:30:00Z 20

  """

test "a sum is marked if arithmetic inside it left out a host, but a pair isn't" with scenarios {
  expect csv_rows(run_lmq([disks], "--format csv", ["sum(total - used)"]))
    == [`2027-01-05T10:30:00Z,{},270,partial`]
  expect csv_rows(run_lmq([disks], "--format csv", ["total - used"])) == [
    `2027-01-05T10:30:00Z,{host=web1, region=eu},90,complete`,
    `2027-01-05T10:30:00Z,{host=web2, region=us},180,complete`,
  ]
}

test "only a label that was compared keeps a left-out series from a group" with scenarios {
  expect csv_rows(run_lmq([disks], "--format csv", ["sum by (region) (total - used)"])) == [
    `2027-01-05T10:30:00Z,{region=eu},90,complete`,
    `2027-01-05T10:30:00Z,{region=us},180,partial`,
  ]
  expect csv_rows(run_lmq([disks], "--format csv", ["sum by (region) (total - on (host) used)"]))
    == [
      `2027-01-05T10:30:00Z,{region=eu},90,partial`,
      `2027-01-05T10:30:00Z,{region=us},180,partial`,
    ]
  expect csv_rows(run_lmq([disks], "--format csv", ["max without (host) (used - total)"])) == [
    `2027-01-05T10:30:00Z,{region=eu},-90,complete`,
    `2027-01-05T10:30:00Z,{region=us},-180,partial`,
  ]
}

test "a left-out series counts at any depth, and if a filter took its partner" with scenarios {
  expect csv_rows(run_lmq([disks], "--format csv", ["sum by (host) (total - used)"])) == [
    `2027-01-05T10:30:00Z,{host=web1},90,complete`,
    `2027-01-05T10:30:00Z,{host=web2},180,complete`,
  ]
  expect csv_rows(run_lmq([disks], "--format csv", ["count(2 * sum by (host) (total - used))"]))
    == [`2027-01-05T10:30:00Z,{},2,partial`]
  expect csv_rows(run_lmq([disks], "--format csv", [`sum(total{host!="web3"} - used)`]))
    == [`2027-01-05T10:30:00Z,{},270,complete`]
  expect csv_rows(run_lmq([disks], "--format csv", [`avg(total{region="eu"} - used)`]))
    == [`2027-01-05T10:30:00Z,{},90,partial`]
}

test "the mark for a left-out series passes through arithmetic, with the warning" with scenarios {
  result = run_lmq([disks], "", ["sum by (region) (total - used) / 10"])
  expect result.exit_code == 0
    and result.stdout.lines() == [
      "region  2027-01-05T10:30:00Z",
      "eu                         9",
      "us                       *18",
      "* partial: worked out with some data missing",
    ]
  expect result.stderr.contains("leaves out 1 series on its left with no partner")
}

test "an ambiguous match shows its operator and the labels that clash" with scenarios {
  expect run_lmq([web], "", ["1 / errors / requests / 2"]) == refuses(1, [
    "error at 1:12: `/` is ambiguous: 2 series on its left match 2 on its right",
    "  | 1 / errors / requests / 2",
    "  |            ^",
    `  they match on {host="a"}`,
    "  on the left, they differ in (code):",
    `    {code="500", host="a"}`,
    `    {code="503", host="a"}`,
    "  on the right, they differ in (method):",
    `    {host="a", method="GET"}`,
    `    {host="a", method="PUT"}`,
    "  to leave one series on a side, filter it or wrap it in `sum without (...)`",
  ])
}

// Cluster a is written to on a1, and has the replicas a2 and a3.
const replicas = """
  gauge written\{cluster="a", host="a1"}
    0 1000
  gauge applied\{cluster="a", host="a2"}
    0 100
  gauge applied\{cluster="a", host="a3"}
    0 1000
  gauge load\{host="a1"}
    0 1
  gauge load\{host="a2"}
    0 9
  gauge load\{host="a3"}
    0 1

  """

test "a label in doubt can't be compared, and is blamed on its own operator" with scenarios {
  query = `when written - on (cluster) applied{host="a2"} > 500 and load > 5`
  expect run_lmq([replicas], "", [query]) == refuses(1, [
    "error at 1:14: `-` leaves the label host in doubt, and `and` compares it",
    "  | {query}",
    "  |              ^",
    "  it matches one series with just one, and they differ in host:",
    `    {cluster="a", host="a1"}`,
    `    {cluster="a", host="a2"}`,
    "  to say whose host you mean, drop it from one side with `sum without (...)`",
  ])
}

test "several partners or an aggregate leave no doubt, and a doubt can be shown" with scenarios {
  expect run_lmq([replicas], "", [
    "when written - on (cluster) applied > 500 and load > 5",
    `when sum without (host) (written) - applied{host="a2"} > 500 and load > 5`,
    `written - on (cluster) applied{host="a2"}`,
  ]).stdout.lines()
    == [
      "cluster  host  from                  to                    peak  at",
      "a        a2    1970-01-01T00:00:00Z  1970-01-01T00:00:00Z   900  1970-01-01T00:00:00Z",
      "cluster  host  from                  to                    peak  at",
      "a        a2    1970-01-01T00:00:00Z  1970-01-01T00:00:00Z   900  1970-01-01T00:00:00Z",
      "cluster  host  1970-01-01T00:00:00Z",
      "a        a1                     900",
    ]
}

test "a lost partner can't move a number to another group" with scenarios {
  saved = minutely([
    (`gauge written{db="a", region="eu"}`, "1000"),
    (`gauge written{db="b", region="eu"}`, "10"),
    (`gauge applied{db="a", region="us"}`, "100"),
    (`gauge applied{db="a", region="asia"}`, "1000"),
    (`gauge applied{db="b", region="eu"}`, "5"),
    (`gauge up{region="eu"}`, "1"),
    (`gauge up{region="us"}`, "1"),
  ])
  result = run_lmq([saved], "", ["sum by (region) (written - on (db) (applied * up))"])
  expect result.exit_code == 1 and result.stdout == ""
  expect result.stderr.starts_with(
    "error at 1:26: `-` leaves the label region in doubt, and `sum` keeps it\n"
  )
}

test "a label stays in doubt until an aggregate drops it" with scenarios {
  ratio = `replies{code="500"} / ignoring (code) replies{code="200"}`
  saved = minutely([
    (`gauge replies{host="web1", region="eu", code="200"}`, "80"),
    (`gauge replies{host="web1", region="eu", code="500"}`, "20"),
    (`gauge replies{host="web2", region="us", code="200"}`, "50"),
    (`gauge replies{host="web2", region="us", code="500"}`, "25"),
    (`gauge weight{host="web1", region="eu"}`, "4"),
    (`gauge weight{host="web2", region="us"}`, "10"),
  ])
  result = run_lmq([saved], "--format csv", [
    "sum by (region) ({ratio} * on (host) weight)",
    "sum without (host) ({ratio} * weight)",
    "{ratio} * weight * replies",
    "sum by (host) ({ratio}) * replies\{code=\"200\"}",
  ])
  expect result.exit_code == 1
    and result.stdout.lines() == [
      "time,labels,value,status",
      `2027-01-05T10:00:00Z,"{region=""eu""}",1,complete`,
      `2027-01-05T10:00:00Z,"{region=""us""}",5,complete`,
      "time,labels,value,status",
      `2027-01-05T10:00:00Z,"{code=""200"", host=""web1"", region=""eu""}",20,complete`,
      `2027-01-05T10:00:00Z,"{code=""200"", host=""web2"", region=""us""}",25,complete`,
    ]
  expect result.stderr.lines().filter(line => line.starts_with("error")) == [
    "error at 1:41: `/` leaves the label code in doubt, and `sum` keeps it",
    "error at 1:21: `/` leaves the label code in doubt, and `*` compares it",
  ]
}

test "a period has a row for each step, and runs from the first sample by default" with scenarios {
  expect run_lmq([web], "--step 1m", ["rate(requests[1m])"]) == prints([
    "host                        a        a",
    "method                    GET      PUT",
    "1970-01-01T00:00:00Z  no data  no data",
    "1970-01-01T00:01:00Z       10        1",
    "1970-01-01T00:02:00Z        1  no data",
  ])
  expect run_lmq([web], "--from 30 --to 100 --step 45s", ["count(errors)"]) == prints([
    "1970-01-01T00:00:30Z  *1",
    "1970-01-01T00:01:15Z   2",
    "* partial: worked out with some data missing",
  ])
}

const late_errors = "counter errors\n0 0\n3600 0\n4200 0\n5400 20000\n6600 40000\n"

const short_period_warning = "warning: the period's last step is at 1970-01-01T01:00:00Z, "
  + "but the newest sample is at 1970-01-01T01:50:00Z\n"

test "a period with no end warns of samples after its last step" with scenarios {
  expect run_lmq([late_errors], "--step 1h", ["when errors > 0"])
    == CommandResult { stdout: "no episodes\n", stderr: short_period_warning }
  expect run_lmq([late_errors], "--step 1h --to 6600", ["when errors > 0"])
    == prints(["no episodes"])
}

test "only a query that's answered gets that warning, while that period stands" with scenarios {
  for (lines, count) in [
    ("errors; when errors > 0; errors / 0", 3),
    (":metrics; errors +; error; when errors > 0 for 2h", 0),
    (":step 1h 0 6600; errors; :step 1h 3600; errors", 1),
    (":step 1h 7000 6999; errors", 1),
    (":step 10m; errors; :at 0; errors", 0),
  ] {
    result = run_lmq([late_errors], "--step 1h", lines.split(';').list())
    expect result.stderr.count(short_period_warning) == count
    expect result.stderr.count("warning") == count
  }
}

// This goes by the steps that are printed, and not by how they're worked out.
test "a period with no end reaches the newest sample, or says so once" (seed: u64) with scenarios {
  var rng = random.new(seed)
  newest = 250 * (4 + rng.below(20))
  step = "{250 * (1 + rng.below(6))}ms"
  start = ["", "0.25", "1"][rng.below(3)]
  (options, commands): (Text, List<Str>) = if rng.below(2) == 0 {
    ("--step {step}" + (if start == "" { "" } else { " --from {start}" }), [])
  } else {
    ("--step 1s --to 9", [":step {step} {start}"])
  }

  query = ["a", `a{x="2"}`, "when a > 0", `when a{x="2"} > 0`][rng.below(4)]
  format = ["table", "csv"][rng.below(2)]
  saved = "gauge a\{x=\"1\"}\n0 1\ngauge b\n{F64(newest) / 1000.0} 1\n"
  last_step = run_lmq([saved], options, commands + ["1"]).stdout.words().list().reversed()[1]
  newest_time = syntax.format_time(Moment.from_ms(newest))

  result = run_lmq([saved], "{options} --format {format}", commands + [query])
  warnings = result.stderr.lines().filter(line => line.starts_with("warning: "))
  expect result.exit_code == 0 and warnings.size == if last_step == newest_time { 0 } else { 1 }
  expect warnings.all(warning => warning.contains(last_step) and warning.contains(newest_time))
}

test "a long period is split into tables, with no step lost or repeated" with scenarios {
  tables = run_lmq([web], "--to 200 --step 1s", ["1"]).stdout
    .split_text("\n\n")
    .map(part => part.lines().size)
  expect tables == [100, 100, 1]
}

test "a mark in any of a long period's tables gets the footnote, once" with scenarios {
  lines = run_lmq([web], "--to 120 --step 1s", ["count(errors)"]).stdout.lines()
  expect lines.count(line => line.ends_with(" *1")) == 60 and lines[120].ends_with(" 2")
  expect lines.filter(line => line.starts_with("* partial")) == [lines[122]]
}

test "a period's options have to make sense" with scenarios {
  expect run_lmq([web], "--from 121 --step 1s", ["1"]) == refuses(2, [
    "lmq: the period ends (1970-01-01T00:02:00Z) before it starts (1970-01-01T00:02:01Z)",
  ])
  for options in ["--step 0s", "--from 0", "--to 0", "--at 0 --step 1s"] {
    expect run_lmq([web], options, ["1"]).exit_code == 2
  }
}

test "a bad query exits with 1, and an empty answer with 0" with scenarios {
  expect run_lmq([web], "", ["request"]) == refuses(1, [
    "error at 1:1: there's no metric called request",
    "  | request",
    "  | ^^^^^^^",
    "  the metrics are: errors, requests",
  ])

  nothing = run_lmq([web], "", [`errors{code="404"}`])
  expect nothing.exit_code == 0 and nothing.stdout == "no series\n"
  expect nothing.stderr.starts_with("warning at 1:1: no series of errors has these labels\n")
}

test "a bad file or option exits with 2" with scenarios {
  expect run_lmq([], "x", ["up"]) == refuses(2, ["lmq: x: no such file or folder"])
  expect run_lmq([web, "gauge up\n0 1\n60 up\n"], "", ["up"])
    == refuses(2, ["lmq: file2:3: expected a number (if there's no value, leave the line out)"])
  expect run_lmq([""], "", ["up"]) == refuses(2, ["lmq: the files have no samples"])
  expect run_lmq([web], "--at noon", ["up"])
    == refuses(2, ["lmq: --at needs {syntax.BadTime.unreadable.expected}"])
  expect run_lmq([web], "--lookback=-1s", ["up"]).exit_code == 2
  expect run_lmq([], "", ["up"]).exit_code == 2
}

test "a leap second is refused in a file, an option or a command" with scenarios {
  leap = "2016-12-31T23:59:60.5Z"
  wanted = "a time whose seconds are below 60, since leap seconds aren't taken"
  saved = "counter a\n2016-12-31T23:59:59.5Z 1000\n{leap} 1002\n2017-01-01T00:00:00Z 1003\n"
  expect run_lmq([saved], "", ["increase(a[1m])"])
    == refuses(2, ["lmq: file1:3: expected {wanted}"])

  for (before, option) in [("", "--at"), ("--step 1m", "--from"), ("--step 1m", "--to")] {
    expect run_lmq([web], "{before} {option} {leap}", ["1"])
      == refuses(2, ["lmq: {option} needs {wanted}"])
  }

  for start in [":at", ":step 1m", ":step 1m 0"] {
    expect run_lmq([web], "", ["{start} {leap}"]) == refuses(1, ["error: expected {wanted}"])
  }
}

test "a file that's cut off in a number gets a warning" with scenarios {
  saved = "counter c\n0 1000\n60 2000\n120 30"
  expect run_lmq([saved], "", ["resets(c[5m])"]) == CommandResult {
    stdout: "1970-01-01T00:02:00Z\n                   1\n",
    stderr: "warning: file1:4: this line has no line break, so the file may have been cut off\n",
  }
}

test "a reader that goes away ends the tool with 141" with scenarios {
  with_files([web], () => {
    process = start_command("file1 -q requests")
    process.close_output()
    expect process.wait_for_exit(1m) == 141
  })
}

test "a session keeps its settings, and goes on after a mistake" with scenarios {
  script = """
    # What happened?
    :at 60
    sum(errors)
    :step 1m 999

    :step 30s 60 90
    :lookback 0s
    sum(errors)
    :at
    sum(errors)
    :quit
    sum(errors)
    """
  result = run_lmq([web], "", input: script)
  expect result.exit_code == 1 and result.stderr.starts_with("error: the period ends")
  expect result.stdout.lines() == [
    "1970-01-01T00:01:00Z",
    "                   6",
    "1970-01-01T00:01:00Z        6",
    "1970-01-01T00:01:30Z  no data",
    "1970-01-01T00:02:00Z",
    "                  12",
  ]
}

test "commands can be given as arguments too" with scenarios {
  expect run_lmq([web], "", [":metrics", "-1"]) == prints([
    "metric    kind     series  from                  to                    labels",
    "errors    counter       2  1970-01-01T00:00:00Z  1970-01-01T00:02:00Z  code, host",
    "requests  counter       2  1970-01-01T00:00:00Z  1970-01-01T00:02:00Z  host, method",
    "1970-01-01T00:02:00Z",
    "                  -1",
  ])
  expect run_lmq([web], "", [":help"]).stdout.contains(":step DURATION")
  expect run_lmq([web], "", [":help"]).stdout.contains("when QUERY > QUERY")
  expect run_lmq([web], "", [":help"]).stdout.contains("slope(disk_used[10m])")
}

test "a terminal gets a prompt, which outlasts a mistake" with scenarios {
  with_files([web], () => {
    process = start_command("file1", has_terminal: true)
    for (keys, expected) in [("", "lmq>"), ("1 +\r", "error at 1:4"), ("1111 * 7\r", "7777")] {
      process.type_text(keys)
      expect becomes_true(1s, () => process.terminal_output().contains(expected))
    }

    process.type_text(":quit\r")
    expect process.wait_for_exit(1s) == 0
  })
}

test "at the prompt, Ctrl-C clears the line and Ctrl-D leaves" with scenarios {
  with_files([web], () => {
    process = start_command("file1", has_terminal: true)
    for (keys, expected) in [("", "lmq>"), ("2 +\u{3}1111 * 7\r", "7777")] {
      process.type_text(keys)
      expect becomes_true(1s, () => process.terminal_output().contains(expected))
    }

    process.type_text("\u{4}")
    expect process.wait_for_exit(1s) == 0
  })
}

test "CSV has every digit, and an empty cell where there's no number" with scenarios {
  expect run_lmq([web], "--format csv --from 0 --to 60 --step 1m", ["1 / errors"]) == prints([
    "time,labels,value,status",
    `1970-01-01T00:00:00Z,"{code=""500"", host=""a""}",,undefined`,
    `1970-01-01T00:00:00Z,"{code=""503"", host=""a""}",,missing`,
    `1970-01-01T00:01:00Z,"{code=""500"", host=""a""}",0.16666666666666666,complete`,
    `1970-01-01T00:01:00Z,"{code=""503"", host=""a""}",,undefined`,
  ])
  expect run_lmq([web], "--format csv --at 0", ["sum(errors)"])
    == prints(["time,labels,value,status", "1970-01-01T00:00:00Z,\{},0,partial"])
}

test "a series that has gone, or is yet to come, marks its group" with scenarios {
  saved = minutely([
    (`gauge memory{app="a", pod="a-0"}`, "10 11"),
    (`gauge memory{app="a", pod="a-1"}`, "_ _ _ 20"),
    (`gauge memory{app="b", pod="b-0"}`, "1 2 _ _ 3"),
  ])
  options = "--format csv --step 1m --to 2027-01-05T10:05:00Z --lookback 1m"
  expect run_lmq([saved], options, ["sum by (app) (memory)"]) == prints([
    "time,labels,value,status",
    `2027-01-05T10:00:00Z,"{app=""a""}",10,partial`,
    `2027-01-05T10:00:00Z,"{app=""b""}",1,complete`,
    `2027-01-05T10:01:00Z,"{app=""a""}",11,partial`,
    `2027-01-05T10:01:00Z,"{app=""b""}",2,complete`,
    `2027-01-05T10:02:00Z,"{app=""a""}",11,partial`,
    `2027-01-05T10:02:00Z,"{app=""b""}",2,complete`,
    `2027-01-05T10:03:00Z,"{app=""a""}",20,partial`,
    `2027-01-05T10:03:00Z,"{app=""b""}",,missing`,
    `2027-01-05T10:04:00Z,"{app=""a""}",20,partial`,
    `2027-01-05T10:04:00Z,"{app=""b""}",3,complete`,
    `2027-01-05T10:05:00Z,"{app=""a""}",,missing`,
    `2027-01-05T10:05:00Z,"{app=""b""}",3,complete`,
  ])
}

test "`when` lists the episodes in order of time, and a gap as unknown" with scenarios {
  saved = minutely([
    (`counter requests{host="web1"}`, "0 1000 2000 3000 4000 5000 6000 7000"),
    (`counter errors{host="web1"}`, "0 10 20 30 40 120 130 140"),
    (`counter requests{host="web2"}`, "5000 6000 7000 8000 _ _ 300 1300"),
    (`counter errors{host="web2"}`, "50 60 260 760 _ _ 90 190"),
    (`counter requests{host="web3"}`, "0 1000 2000 3000 4000 5000 6000 7000"),
    (`counter errors{host="web3"}`, "0 10 20 30 40 50 60 70"),
  ])
  expect run_lmq([saved], "--from 2027-01-05T10:01:00Z --step 1m", [
    "when 100 * increase(errors[1m]) / increase(requests[1m]) > 5",
  ])
    == prints([
      "host  from                  to                       peak  at",
      "web2  2027-01-05T10:02:00Z  2027-01-05T10:03:00Z       50  2027-01-05T10:03:00Z",
      "web2  2027-01-05T10:04:00Z  2027-01-05T10:06:00Z  unknown",
      "web1  2027-01-05T10:05:00Z  2027-01-05T10:05:00Z        8  2027-01-05T10:05:00Z",
      "web2  2027-01-05T10:07:00Z  2027-01-05T10:07:00Z       10  2027-01-05T10:07:00Z",
    ])
}

test "each comparison goes by all the digits, and has its own kind of peak" with scenarios {
  saved = minutely([
    (`gauge load{host="web1"}`, "5 7 7 5.0000001 5 -2 -2 6"),
    (`gauge load{host="web2"}`, "6 5 5 5 5 5 5 5"),
  ])
  queries: List<Str> = ["when load > 5", "when load >= 5", "when load < 5", "when load <= 5"]
  expect run_lmq([saved], "--step 1m --format csv", queries) == prints([
    "labels,from,to,peak,at,status",
    `"{host=""web2""}",2027-01-05T10:00:00Z,2027-01-05T10:00:00Z,6,2027-01-05T10:00:00Z,complete`,
    `"{host=""web1""}",2027-01-05T10:01:00Z,2027-01-05T10:03:00Z,7,2027-01-05T10:01:00Z,complete`,
    `"{host=""web1""}",2027-01-05T10:07:00Z,2027-01-05T10:07:00Z,6,2027-01-05T10:07:00Z,complete`,
    "labels,from,to,peak,at,status",
    `"{host=""web1""}",2027-01-05T10:00:00Z,2027-01-05T10:04:00Z,7,2027-01-05T10:01:00Z,complete`,
    `"{host=""web2""}",2027-01-05T10:00:00Z,2027-01-05T10:07:00Z,6,2027-01-05T10:00:00Z,complete`,
    `"{host=""web1""}",2027-01-05T10:07:00Z,2027-01-05T10:07:00Z,6,2027-01-05T10:07:00Z,complete`,
    "labels,from,to,peak,at,status",
    `"{host=""web1""}",2027-01-05T10:05:00Z,2027-01-05T10:06:00Z,-2,2027-01-05T10:05:00Z,complete`,
    "labels,from,to,peak,at,status",
    `"{host=""web1""}",2027-01-05T10:00:00Z,2027-01-05T10:00:00Z,5,2027-01-05T10:00:00Z,complete`,
    `"{host=""web2""}",2027-01-05T10:01:00Z,2027-01-05T10:07:00Z,5,2027-01-05T10:01:00Z,complete`,
    `"{host=""web1""}",2027-01-05T10:04:00Z,2027-01-05T10:06:00Z,-2,2027-01-05T10:05:00Z,complete`,
  ])
}

test "a partial side marks a peak, or makes a failed comparison unknown" with scenarios {
  saved = minutely([
    (`gauge queue{host="web1"}`, "10 90 120 70 20 10 10"),
    (`gauge queue{host="web2"}`, "10 60 _ _ _ 10 10"),
  ])
  expect run_lmq([saved], "--step 1m --lookback 30s", [
    "when sum(queue) > 100",
    "when sum(queue) < 50",
    `when queue{host="web1"} > sum(queue) / 2`,
  ])
    == prints([
      "from                  to                       peak  at",
      "2027-01-05T10:01:00Z  2027-01-05T10:02:00Z     *150  2027-01-05T10:01:00Z",
      "2027-01-05T10:03:00Z  2027-01-05T10:04:00Z  unknown",
      "* partial: worked out with some data missing",
      "from                  to                       peak  at",
      "2027-01-05T10:00:00Z  2027-01-05T10:00:00Z       20  2027-01-05T10:00:00Z",
      "2027-01-05T10:02:00Z  2027-01-05T10:03:00Z  unknown",
      "2027-01-05T10:04:00Z  2027-01-05T10:06:00Z      *20  2027-01-05T10:04:00Z",
      "* partial: worked out with some data missing",
      "host  from                  to                    peak  at",
      "web1  2027-01-05T10:01:00Z  2027-01-05T10:04:00Z  *120  2027-01-05T10:02:00Z",
      "* partial: worked out with some data missing",
    ])
}

test "`when` works across many steps, at one moment, and on a metric called when" with scenarios {
  saved = minutely([(`gauge when{host="web1"}`, "7 9 8 1 1")])
  script: List<Str> = [
    ":step 1s",
    "when when > 5",
    ":at 2027-01-05T10:02:00Z",
    "when when > 5",
    "when when > 8",
    `when when{host="db1"} > 5`,
    "when - 5",
  ]
  result = run_lmq([saved], "", input: script.join("\n") + "\n")
  expect result.exit_code == 0
    and result.stdout.lines() == [
      "host  from                  to                    peak  at",
      "web1  2027-01-05T10:00:00Z  2027-01-05T10:02:59Z     9  2027-01-05T10:01:00Z",
      "host  from                  to                    peak  at",
      "web1  2027-01-05T10:02:00Z  2027-01-05T10:02:00Z     8  2027-01-05T10:02:00Z",
      "no episodes",
      "no series",
      "host  2027-01-05T10:02:00Z",
      "web1                     3",
    ]
}

test "a table of episodes only has columns for the labels of its rows" with scenarios {
  saved = minutely([(`gauge load{canary="yes", host="a"}`, "1"), (`gauge load{host="b"}`, "9")])
  expect run_lmq([saved], "", ["when load > 5"]) == prints([
    "host  from                  to                    peak  at",
    "b     2027-01-05T10:00:00Z  2027-01-05T10:00:00Z     9  2027-01-05T10:00:00Z",
  ])
}

test "comparisons and `and` match series as arithmetic does, with its warning" with scenarios {
  saved = minutely([
    (`gauge failed{host="web1", region="eu"}`, "0 0 6 8 1"),
    (`gauge jobs{host="web1", region="eu"}`, "0 0 10 10 10"),
    (`gauge failed{host="web2", region="eu"}`, "1 5 9 9 9"),
    (`gauge jobs{host="web2", region="eu"}`, "1 10 _ 12 10"),
    (`gauge failed{host="web3", region="us"}`, "9 9 9 9 9"),
    (`gauge jobs{host="web3", region="us"}`, "10 10 10 10 10"),
    (`gauge limit{region="eu"}`, "0.5 0.5 0.5 0.5 0.5"),
  ])
  result = run_lmq([saved], "--step 1m --lookback 30s", [
    "when failed / jobs >= on (region) limit",
    "when failed / jobs >= on (region) limit and jobs > 1",
  ])
  expect result.exit_code == 0
    and result.stdout.lines() == [
      "host  region  from                  to                       peak  at",
      "web1  eu      2027-01-05T10:00:00Z  2027-01-05T10:01:00Z  unknown",
      "web2  eu      2027-01-05T10:00:00Z  2027-01-05T10:01:00Z        1  2027-01-05T10:00:00Z",
      "web1  eu      2027-01-05T10:02:00Z  2027-01-05T10:03:00Z      0.8  2027-01-05T10:03:00Z",
      "web2  eu      2027-01-05T10:02:00Z  2027-01-05T10:02:00Z  unknown",
      "web2  eu      2027-01-05T10:03:00Z  2027-01-05T10:04:00Z      0.9  2027-01-05T10:04:00Z",
      "host  region  from                  to                       peak  at",
      "web2  eu      2027-01-05T10:01:00Z  2027-01-05T10:01:00Z      0.5  2027-01-05T10:01:00Z",
      "web1  eu      2027-01-05T10:02:00Z  2027-01-05T10:03:00Z      0.8  2027-01-05T10:03:00Z",
      "web2  eu      2027-01-05T10:02:00Z  2027-01-05T10:02:00Z  unknown",
      "web2  eu      2027-01-05T10:03:00Z  2027-01-05T10:04:00Z      0.9  2027-01-05T10:04:00Z",
    ]
  expect result.stderr.lines().filter(line => line.starts_with("warning")) == [
    "warning at 1:20: `>=` leaves out 1 series on its left with no partner on (region)",
    "warning at 1:20: `>=` leaves out 1 series on its left with no partner on (region)",
    "warning at 1:41: `and` leaves out 1 series on its right with no partner on (host, region)",
  ]
}

test "a clash is blamed on its own comparison or `and`" with scenarios {
  saved = minutely([
    (`gauge errors{code="500", host="web1"}`, "3"),
    (`gauge errors{code="503", host="web1"}`, "4"),
    (`gauge requests{host="web1", method="GET"}`, "50"),
    (`gauge requests{host="web1", method="POST"}`, "20"),
  ])
  for (query, error) in [
    ("when 2 * errors > 1 and requests > 10", "error at 1:21: `and` is ambiguous"),
    ("when 2 > 1 and errors <= requests", "error at 1:23: `<=` is ambiguous"),
  ] {
    result = run_lmq([saved], "", [query])
    expect result.exit_code == 1 and result.stdout == "" and result.stderr.starts_with(error)
  }
}

test "`for` keeps whole stretches, gaps and all, if they last long enough" with scenarios {
  saved = minutely([
    (`gauge load{host="web1"}`, "1 9 8 9 1 9 9 1"),
    (`gauge load{host="web2"}`, "1 1 7 _ _ 8 1 1"),
    (`gauge load{host="web3"}`, "_ 1 1 1 1"),
    (`gauge load{host="web4"}`, "9 9 1 1 1 1 1 9"),
  ])
  expect run_lmq([saved], "--step 1m --lookback 30s --format csv", [
    "when load > 5 for 2m",
    "when load > 5 for 121s",
    "when load > 5 for 7m",
  ])
    == prints([
      "labels,from,to,peak,at,status",
      `"{host=""web1""}",2027-01-05T10:01:00Z,2027-01-05T10:03:00Z,9,2027-01-05T10:01:00Z,complete`,
      `"{host=""web2""}",2027-01-05T10:02:00Z,2027-01-05T10:02:00Z,7,2027-01-05T10:02:00Z,complete`,
      `"{host=""web2""}",2027-01-05T10:03:00Z,2027-01-05T10:04:00Z,,,unknown`,
      `"{host=""web2""}",2027-01-05T10:05:00Z,2027-01-05T10:05:00Z,8,2027-01-05T10:05:00Z,complete`,
      `"{host=""web3""}",2027-01-05T10:05:00Z,2027-01-05T10:07:00Z,,,unknown`,
      "labels,from,to,peak,at,status",
      `"{host=""web2""}",2027-01-05T10:02:00Z,2027-01-05T10:02:00Z,7,2027-01-05T10:02:00Z,complete`,
      `"{host=""web2""}",2027-01-05T10:03:00Z,2027-01-05T10:04:00Z,,,unknown`,
      `"{host=""web2""}",2027-01-05T10:05:00Z,2027-01-05T10:05:00Z,8,2027-01-05T10:05:00Z,complete`,
      "labels,from,to,peak,at,status",
    ])
}

test "a misplaced comparison or an impossible `for` prints nothing but its error" with scenarios {
  saved = minutely([(`gauge load{host="web1"}`, "9 9 9 9")])
  result = run_lmq([saved], "--step 2m --format csv", [
    "load > 5",
    "when load",
    "when 1 < load < 10",
    "when count(load > 5) > 0",
    "when (load > 5)",
    "when load > 5 for -1m",
    "when load > 5 for 3m",
    "when load > 5 for 2m",
    ":at",
    "when load > 5 for 1s",
  ])
  expect result.exit_code == 1
    and result.stdout.lines() == [
      "labels,from,to,peak,at,status",
      `"{host=""web1""}",2027-01-05T10:00:00Z,2027-01-05T10:02:00Z,9,2027-01-05T10:00:00Z,complete`,
    ]
  errors = result.stderr.lines().filter_map(line => line.strip_prefix("error at "))
  expect errors.map(error => error.cut(' ').0).join(" ")
    == "1:6: 1:10: 1:15: 1:17: 1:12: 1:19: 1:19: 1:19:"
  expect errors[6] == "1:19: `for` is longer than the 120s from the period's first step to its last"
}

fn disk_used() -> Text {
  minutely([
    (`gauge disk_used{host="db1", region="eu"}`, "1000 1060 1600 1300 1720"),
    (`gauge disk_used{host="db2", region="eu"}`, "900 840 780 720 660"),
    (`gauge disk_used{host="db3", region="us"}`, "500 800 200 350 500"),
  ])
}

test "a slope shows how fast each series rose or fell" with scenarios {
  expect run_lmq([disk_used()], "", ["slope(disk_used[4m])"]) == prints([
    "host  region  2027-01-05T10:04:00Z",
    "db1   eu                         3",
    "db2   eu                        -1",
    "db3   us                         0",
  ])
}

test "a slope can go in an aggregate, in arithmetic and in `when`" with scenarios {
  expect run_lmq([disk_used()], "--at 2027-01-05T10:03:00Z", [
    "3600 * sum by (region) (slope(disk_used[2m]))",
  ])
    == prints([
      "region  2027-01-05T10:03:00Z",
      "eu                      3600",
      "us                    -13500",
    ])
  expect run_lmq([disk_used()], "--from 2027-01-05T10:01:00Z --step 1m", [
    "when slope(disk_used[1m]) >= 5",
  ])
    == prints([
      "host  region  from                  to                    peak  at",
      "db3   us      2027-01-05T10:01:00Z  2027-01-05T10:01:00Z     5  2027-01-05T10:01:00Z",
      "db1   eu      2027-01-05T10:02:00Z  2027-01-05T10:02:00Z     9  2027-01-05T10:02:00Z",
      "db1   eu      2027-01-05T10:04:00Z  2027-01-05T10:04:00Z     7  2027-01-05T10:04:00Z",
    ])
}

test "a slope goes by the time between its samples, and not by the window's length" with scenarios {
  uneven = """
    gauge temperature\{rack="a"}
      2027-01-05T10:00:00Z -2
      2027-01-05T10:00:20Z 3
      2027-01-05T10:01:00Z -17
      2027-01-05T10:01:10Z -10
      2027-01-05T10:01:50Z 10
      2027-01-05T10:02:50Z 4

    """
  period = "--from 2027-01-05T10:00:00Z --to 2027-01-05T10:03:00Z --step 1m"
  expect run_lmq([uneven], "{period} --format csv", ["slope(temperature[1m])"]) == prints([
    "time,labels,value,status",
    `2027-01-05T10:00:00Z,"{rack=""a""}",,missing`,
    `2027-01-05T10:01:00Z,"{rack=""a""}",-0.25,complete`,
    `2027-01-05T10:02:00Z,"{rack=""a""}",0.54,complete`,
    `2027-01-05T10:03:00Z,"{rack=""a""}",,missing`,
  ])
}

test "a slope is marked if its window holds a long silence" with scenarios {
  saved = minutely([("gauge queue", "300 _ _ 120")])
  expect run_lmq([saved], "--format csv --lookback 3m", [
    "slope(queue[3m])", ":lookback 179s", "slope(queue[3m])",
  ])
    == prints([
      "time,labels,value,status",
      `2027-01-05T10:03:00Z,{},-1,complete`,
      "time,labels,value,status",
      `2027-01-05T10:03:00Z,{},-1,partial`,
    ])
}

test "a period marks a slope at just the steps whose windows hold the silence" with scenarios {
  saved = minutely([("gauge disk", "0 120 240 360 _ _ 720 840 960 1080")])
  options = "--format csv --step 1m --from 2027-01-05T10:03:00Z --lookback 1m"
  expect run_lmq([saved], options, ["slope(disk[3m])"]) == prints([
    "time,labels,value,status",
    `2027-01-05T10:03:00Z,{},2,complete`,
    `2027-01-05T10:04:00Z,{},2,complete`,
    `2027-01-05T10:05:00Z,{},2,partial`,
    `2027-01-05T10:06:00Z,{},2,partial`,
    `2027-01-05T10:07:00Z,{},2,partial`,
    `2027-01-05T10:08:00Z,{},2,complete`,
    `2027-01-05T10:09:00Z,{},2,complete`,
  ])
}

test "a slope takes a counter too, and never shows its restart as a fall" with scenarios {
  saved = minutely([
    (`gauge queue{host="web1"}`, "300 420 60"),
    (`counter requests{host="web1"}`, "1000 1300 2200"),
    (`counter errors{host="web1"}`, "300 420 60"),
  ])
  expect run_lmq([saved], "", ["slope(queue[2m]) / slope(requests[2m])", "slope(errors[2m])"])
    == prints([
      "host  2027-01-05T10:02:00Z",
      "web1                  -0.2",
      "host  2027-01-05T10:02:00Z",
      "web1                   1.5",
    ])
}

test "the other measures refuse a gauge, and suggest `slope`" with scenarios {
  name = each("rate", "increase", "resets")
  expect run_lmq([disk_used()], "", ["{name}(disk_used[4m])"]) == refuses(1, [
    "error at 1:{name.size + 2}: `{name}` needs a counter, but disk_used is a gauge",
    "  | {name}(disk_used[4m])",
    "  | {" ".repeat(name.size)} ^^^^^^^^^",
    "  a gauge may fall at any time, and each fall would be read as a reset",
    "  to see how fast it rose or fell, use `slope`",
  ])
}

test "a slope of an aggregate is refused" with scenarios {
  expect run_lmq([disk_used()], "", ["slope(sum(disk_used)[4m])"]) == refuses(1, [
    "error at 1:7: `slope` needs a metric itself, so work from it: sum(slope(disk_used[5m]))",
    "  | slope(sum(disk_used)[4m])",
    "  |       ^",
  ])
}

test "a metric may be called slope" with scenarios {
  saved = minutely([(`gauge slope{host="web1"}`, "9 3")])
  expect run_lmq([saved], "", ["slope + slope(slope[1m])", `when slope{host="web1"} >= sum(slope)`])
    == prints([
      "host  2027-01-05T10:01:00Z",
      "web1                   2.9",
      "host  from                  to                    peak  at",
      "web1  2027-01-05T10:01:00Z  2027-01-05T10:01:00Z     3  2027-01-05T10:01:00Z",
    ])
}

fn read_csv(output: Str) -> List<(Int, Text, model.Cell)> {
  csv.rows(output, ',')[1..].map(row => {
    now = time.parse(row[0]) else panic("the first column is a time")
    (now.seconds(), row[1], model.Cell { number: row[2].to_float(), status: row[3] })
  })
}

fn expect_refusal(result: CommandResult, refusal: model.Refusal, query: Str) {
  expect result.exit_code == 1 and result.stdout == ""
  match refusal {
    :unknown_label => expect result.stderr.contains("has the label")
    :rate_of_gauge => expect result.stderr.contains("needs a counter, but g is a gauge")
    :for_too_long => expect result.stderr.contains("`for` is longer than")
    :ambiguous(clash) => expect result.stderr == clash.text("error", query)
    :in_doubt(doubts) => expect doubts.any(doubt => result.stderr == doubt.text("error", query))
  }
}

// Runs a made-up query across a period, where the model answers for each moment by itself, and then
// at one moment with the files swapped. Returns the kinds of answer that came up.
fn compare_with_model(seed: u64) -> List<Text> {
  var rng = random.new(seed), kinds = List<Text>()
  series = model.make_series(edit rng)
  tree = model.make_tree(edit rng, 3)
  (one, two) = model.make_files(edit rng, series)
  second = rng.below(14)
  lookback = rng.below(4)
  query = tree.text()
  options = "--lookback {lookback}s"
  period = "--from 0 --to 14 --step 3s {options}"

  as_csv = run_lmq([one, two], "{period} --format csv", [query])
  as_table = run_lmq([one, two], period, [query])
  at_moment = run_lmq([two, one], "--at {second} {options}", [query])
  answers = [0, 3, 6, 9, 12].map(now => model.answer(tree, series, now, lookback)) catch refusal {
    for result in [as_csv, as_table, at_moment] { expect_refusal(result, refusal, query) }
    if refusal is :rate_of_gauge { kinds.push("gauge") }
    if refusal is :ambiguous(_) { kinds.push("ambiguous") }
    return kinds
  }

  warnings = answers[0].warnings
  stderr = warnings.map(warning => warning.text("warning", query)).join("")
  rows = answers.flat_map(answer => answer.csv_rows())
  expect as_csv.exit_code == 0 and as_csv.stderr == stderr
  expect read_csv(as_csv.stdout) == rows
  expect as_table == CommandResult { stdout: model.period_table(answers), stderr }
  expect at_moment == CommandResult {
    stdout: model.moment_table(model.answer(tree, series, second, lookback)),
    stderr,
  }

  kinds = rows.map(row => row.2.status)
  if rows.any(row => row.2.number is not none) {
    if query.contains("slope(x") { kinds.push("slope of a counter") }
    if query.contains("slope(g") { kinds.push("slope of a gauge") }
  }

  for warning in warnings {
    kinds.push(if warning.details.is_empty() { "no series" } else { "no partner" })
  }

  kinds
}

test "answers match the model's" (seed: u64) with scenarios { _ = compare_with_model(seed) }

test "the made-up queries reach every kind of answer" with scenarios {
  var kinds = Set<Text>()
  for seed in 0..200 { kinds.extend(compare_with_model(u64(seed))) }
  expect kinds.keys().sorted() == [
    "ambiguous", "complete", "gauge", "missing", "no partner", "no series", "partial",
    "slope of a counter", "slope of a gauge", "undefined",
  ]
}

// Runs a made-up `when` query across a period or at one moment. Returns the kinds of answer that
// came up.
fn compare_episodes_with_model(seed: u64) -> List<Text> {
  var rng = random.new(seed), kinds = List<Text>()
  series = model.make_series(edit rng)
  search = model.make_search(edit rng)
  (one, two) = model.make_files(edit rng, series)
  (start, step, lookback) = (rng.below(8), 1 + rng.below(3), rng.below(4))
  is_moment = rng.below(5) == 0
  moments =
    List.filled_by(if is_moment { 1 } else { (13 - start) / step + 1 }, at => start + at * step)
  query = search.text()
  times = if is_moment { "--at {start}" } else { "--from {start} --to 13 --step {step}s" }
  options = "{times} --lookback {lookback}s"

  as_csv = run_lmq([one, two], "{options} --format csv", [query])
  as_table = run_lmq([one, two], options, [query])
  listing = search.listing(series, moments, lookback) catch refusal {
    for result in [as_csv, as_table] { expect_refusal(result, refusal, query) }
    if refusal is :for_too_long { kinds.push("too long") }
    if refusal is :ambiguous(_) { kinds.push("ambiguous") }
    return kinds
  }

  stderr = listing.warnings.map(warning => warning.text("warning", query)).join("")
  expect as_table == CommandResult { stdout: listing.table_text(), stderr }
  expect as_csv.exit_code == 0 and as_csv.stderr == stderr
  expect listing.csv_rows() == csv.rows(as_csv.stdout, ',')[1..]
    .map(row => (row[..3] + [row[4]], model.Cell { number: row[3].to_float(), status: row[5] }))

  kinds = listing.episodes.map(episode => episode.peak.status)
  if listing.episodes.is_empty() { kinds.push(as_table.stdout.trim()) }
  if stderr.contains("`and` leaves out") { kinds.push("no partner") }

  kinds
}

test "episodes match the model's" (seed: u64) with scenarios {
  _ = compare_episodes_with_model(seed)
}

test "the made-up `when` queries reach every kind of answer" with scenarios {
  var kinds = Set<Text>()
  for seed in 0..200 { kinds.extend(compare_episodes_with_model(u64(seed))) }
  expect kinds.keys().sorted() == [
    "ambiguous", "complete", "no episodes", "no partner", "no series", "partial", "too long",
    "unknown",
  ]
}

// Changes one byte of the text, or cuts the text off there.
fn damaged(text: Str, position: u16, new_byte: u8?) -> List<u8> {
  var bytes = copy text.bytes
  index = Int(position) % bytes.size
  if new_byte is some(byte) { bytes[index] = byte } else { bytes.truncate(index) }
  bytes
}

test "a damaged query is answered or refused" (position: u16, new_byte: u8?) with scenarios {
  query = each(
    `-1.5e-1 * sum by (host) (rate(errors{code!~"é\"*"}[1m])) / on (host) requests # é`,
    `when -errors{code!="é"} <= on () 1 and on (host) sum by (host) (requests) > 0 for 0s # é`,
  )
  result = run_lmq([web], "", input: damaged(query, position, new_byte))
  expect result.exit_code
    == if result.stderr.contains("error at") or result.stderr.contains("error: ") { 1 } else { 0 }
}

test "a damaged file is read or refused" (position: u16, new_byte: u8?) with scenarios {
  result = run_lmq([damaged(web, position, new_byte)], "", [":metrics"])
  messages = result.stderr.lines().filter(line => not line.starts_with("warning: file1:"))
  expect result.exit_code
    == if messages.first() is some(first) and first.starts_with("lmq: ") { 2 } else { 0 }
}

test "wherever a file is cut off, no false number is shown without a word" with scenarios {
  line_break = each("\n", "\r\n")
  whole = "\u{feff}counter c\n0 1000\n# late\n60 2.5e3\n120 3000\n".replace("\n", line_break)
  options = "--format csv --lookback 0s --from 0 --to 120 --step 1m"
  true_lines = run_lmq([whole], options, ["c"]).stdout.lines().map(line => copy line)
  expect true_lines.count(line => line.ends_with(",complete")) == 3

  for size in 0..=whole.size {
    part = whole.bytes[..size]
    result = run_lmq([part], options, ["c"])
    if result.stderr.is_empty() {
      expect result.stdout.lines().all(line => line.ends_with(",missing") or true_lines.has(line))
    }

    expect not (part.ends_with("\n") and result.stderr.contains("warning"))
  }
}
