// How fast a metric rose or fell.
import server/scenarios
import ./helpers { minutely, prints, refuses, run_lmq }

fn disk_used() -> Text {
  minutely([
    (`gauge disk_used{host="db1", region="eu"}`, "1000 1060 1600 1300 1720"),
    (`gauge disk_used{host="db2", region="eu"}`, "900 840 780 720 660"),
    (`gauge disk_used{host="db3", region="us"}`, "500 800 200 350 500"),
  ])
}

test "a slope shows how fast each series rose or fell" with scenarios {
  expect run_lmq([disk_used()], "", ["slope(disk_used[4m])"]) == prints([
    "host  region  2027-01-05T10:04:00Z",
    "db1   eu                         3",
    "db2   eu                        -1",
    "db3   us                         0",
  ])
}

test "a slope can go in an aggregate, in arithmetic and in `when`" with scenarios {
  expect run_lmq([disk_used()], "--at 2027-01-05T10:03:00Z", [
    "3600 * sum by (region) (slope(disk_used[2m]))",
  ])
    == prints([
      "region  2027-01-05T10:03:00Z",
      "eu                      3600",
      "us                    -13500",
    ])
  expect run_lmq([disk_used()], "--from 2027-01-05T10:01:00Z --step 1m", [
    "when slope(disk_used[1m]) >= 5",
  ])
    == prints([
      "host  region  from                  to                    peak  at",
      "db3   us      2027-01-05T10:01:00Z  2027-01-05T10:01:00Z     5  2027-01-05T10:01:00Z",
      "db1   eu      2027-01-05T10:02:00Z  2027-01-05T10:02:00Z     9  2027-01-05T10:02:00Z",
      "db1   eu      2027-01-05T10:04:00Z  2027-01-05T10:04:00Z     7  2027-01-05T10:04:00Z",
    ])
}

test "a slope goes by the time between its samples, and not by the window's length" with scenarios {
  uneven = """
    gauge temperature\{rack="a"}
      2027-01-05T10:00:00Z -2
      2027-01-05T10:00:20Z 3
      2027-01-05T10:01:00Z -17
      2027-01-05T10:01:10Z -10
      2027-01-05T10:01:50Z 10
      2027-01-05T10:02:50Z 4

    """
  period = "--from 2027-01-05T10:00:00Z --to 2027-01-05T10:03:00Z --step 1m"
  expect run_lmq([uneven], "{period} --format csv", ["slope(temperature[1m])"]) == prints([
    "time,labels,value,status",
    `2027-01-05T10:00:00Z,"{rack=""a""}",,missing`,
    `2027-01-05T10:01:00Z,"{rack=""a""}",-0.25,complete`,
    `2027-01-05T10:02:00Z,"{rack=""a""}",0.54,complete`,
    `2027-01-05T10:03:00Z,"{rack=""a""}",,missing`,
  ])
}

test "a slope is marked if its window holds a long silence" with scenarios {
  saved = minutely([("gauge queue", "300 _ _ 120")])
  expect run_lmq([saved], "--format csv --lookback 3m", [
    "slope(queue[3m])", ":lookback 179s", "slope(queue[3m])",
  ])
    == prints([
      "time,labels,value,status",
      `2027-01-05T10:03:00Z,{},-1,complete`,
      "time,labels,value,status",
      `2027-01-05T10:03:00Z,{},-1,partial`,
    ])
}

test "a period marks a slope at just the steps whose windows hold the silence" with scenarios {
  saved = minutely([("gauge disk", "0 120 240 360 _ _ 720 840 960 1080")])
  options = "--format csv --step 1m --from 2027-01-05T10:03:00Z --lookback 1m"
  expect run_lmq([saved], options, ["slope(disk[3m])"]) == prints([
    "time,labels,value,status",
    `2027-01-05T10:03:00Z,{},2,complete`,
    `2027-01-05T10:04:00Z,{},2,complete`,
    `2027-01-05T10:05:00Z,{},2,partial`,
    `2027-01-05T10:06:00Z,{},2,partial`,
    `2027-01-05T10:07:00Z,{},2,partial`,
    `2027-01-05T10:08:00Z,{},2,complete`,
    `2027-01-05T10:09:00Z,{},2,complete`,
  ])
}

test "a slope takes a counter too, and never shows its restart as a fall" with scenarios {
  saved = minutely([
    (`gauge queue{host="web1"}`, "300 420 60"),
    (`counter requests{host="web1"}`, "1000 1300 2200"),
    (`counter errors{host="web1"}`, "300 420 60"),
  ])
  expect run_lmq([saved], "", ["slope(queue[2m]) / slope(requests[2m])", "slope(errors[2m])"])
    == prints([
      "host  2027-01-05T10:02:00Z",
      "web1                  -0.2",
      "host  2027-01-05T10:02:00Z",
      "web1                   1.5",
    ])
}

test "the other measures refuse a gauge, and suggest `slope`" with scenarios {
  name = each("rate", "increase", "resets")
  expect run_lmq([disk_used()], "", ["{name}(disk_used[4m])"]) == refuses(1, [
    "error at 1:{name.size + 2}: `{name}` needs a counter, but disk_used is a gauge",
    "  | {name}(disk_used[4m])",
    "  | {" ".repeat(name.size)} ^^^^^^^^^",
    "  a gauge may fall at any time, and each fall would be read as a reset",
    "  to see how fast it rose or fell, use `slope`",
  ])
}

test "a slope of an aggregate is refused" with scenarios {
  expect run_lmq([disk_used()], "", ["slope(sum(disk_used)[4m])"]) == refuses(1, [
    "error at 1:7: `slope` needs a metric itself, so work from it: sum(slope(disk_used[5m]))",
    "  | slope(sum(disk_used)[4m])",
    "  |       ^",
  ])
}

test "a metric may be called slope" with scenarios {
  saved = minutely([(`gauge slope{host="web1"}`, "9 3")])
  expect run_lmq([saved], "", ["slope + slope(slope[1m])", `when slope{host="web1"} >= sum(slope)`])
    == prints([
      "host  2027-01-05T10:01:00Z",
      "web1                   2.9",
      "host  from                  to                    peak  at",
      "web1  2027-01-05T10:01:00Z  2027-01-05T10:01:00Z     3  2027-01-05T10:01:00Z",
    ])
}
