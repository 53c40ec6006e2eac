// `when` queries.
import server/scenarios
import ./helpers { minutely, prints, run_lmq }

test "`when` lists the episodes in order of time, and a gap as unknown" with scenarios {
  saved = minutely([
    (`counter requests{host="web1"}`, "0 1000 2000 3000 4000 5000 6000 7000"),
    (`counter errors{host="web1"}`, "0 10 20 30 40 120 130 140"),
    (`counter requests{host="web2"}`, "5000 6000 7000 8000 _ _ 300 1300"),
    (`counter errors{host="web2"}`, "50 60 260 760 _ _ 90 190"),
    (`counter requests{host="web3"}`, "0 1000 2000 3000 4000 5000 6000 7000"),
    (`counter errors{host="web3"}`, "0 10 20 30 40 50 60 70"),
  ])
  expect run_lmq([saved], "--from 2027-01-05T10:01:00Z --step 1m", [
    "when 100 * increase(errors[1m]) / increase(requests[1m]) > 5",
  ])
    == prints([
      "host  from                  to                       peak  at",
      "web2  2027-01-05T10:02:00Z  2027-01-05T10:03:00Z       50  2027-01-05T10:03:00Z",
      "web2  2027-01-05T10:04:00Z  2027-01-05T10:06:00Z  unknown",
      "web1  2027-01-05T10:05:00Z  2027-01-05T10:05:00Z        8  2027-01-05T10:05:00Z",
      "web2  2027-01-05T10:07:00Z  2027-01-05T10:07:00Z       10  2027-01-05T10:07:00Z",
    ])
}

test "each comparison goes by all the digits, and has its own kind of peak" with scenarios {
  saved = minutely([
    (`gauge load{host="web1"}`, "5 7 7 5.0000001 5 -2 -2 6"),
    (`gauge load{host="web2"}`, "6 5 5 5 5 5 5 5"),
  ])
  queries: List<Str> = ["when load > 5", "when load >= 5", "when load < 5", "when load <= 5"]
  expect run_lmq([saved], "--step 1m --format csv", queries) == prints([
    "labels,from,to,peak,at,status",
    `"{host=""web2""}",2027-01-05T10:00:00Z,2027-01-05T10:00:00Z,6,2027-01-05T10:00:00Z,complete`,
    `"{host=""web1""}",2027-01-05T10:01:00Z,2027-01-05T10:03:00Z,7,2027-01-05T10:01:00Z,complete`,
    `"{host=""web1""}",2027-01-05T10:07:00Z,2027-01-05T10:07:00Z,6,2027-01-05T10:07:00Z,complete`,
    "labels,from,to,peak,at,status",
    `"{host=""web1""}",2027-01-05T10:00:00Z,2027-01-05T10:04:00Z,7,2027-01-05T10:01:00Z,complete`,
    `"{host=""web2""}",2027-01-05T10:00:00Z,2027-01-05T10:07:00Z,6,2027-01-05T10:00:00Z,complete`,
    `"{host=""web1""}",2027-01-05T10:07:00Z,2027-01-05T10:07:00Z,6,2027-01-05T10:07:00Z,complete`,
    "labels,from,to,peak,at,status",
    `"{host=""web1""}",2027-01-05T10:05:00Z,2027-01-05T10:06:00Z,-2,2027-01-05T10:05:00Z,complete`,
    "labels,from,to,peak,at,status",
    `"{host=""web1""}",2027-01-05T10:00:00Z,2027-01-05T10:00:00Z,5,2027-01-05T10:00:00Z,complete`,
    `"{host=""web2""}",2027-01-05T10:01:00Z,2027-01-05T10:07:00Z,5,2027-01-05T10:01:00Z,complete`,
    `"{host=""web1""}",2027-01-05T10:04:00Z,2027-01-05T10:06:00Z,-2,2027-01-05T10:05:00Z,complete`,
  ])
}

test "a partial side marks a peak, or makes a failed comparison unknown" with scenarios {
  saved = minutely([
    (`gauge queue{host="web1"}`, "10 90 120 70 20 10 10"),
    (`gauge queue{host="web2"}`, "10 60 _ _ _ 10 10"),
  ])
  expect run_lmq([saved], "--step 1m --lookback 30s", [
    "when sum(queue) > 100",
    "when sum(queue) < 50",
    `when queue{host="web1"} > sum(queue) / 2`,
  ])
    == prints([
      "from                  to                       peak  at",
      "2027-01-05T10:01:00Z  2027-01-05T10:02:00Z     *150  2027-01-05T10:01:00Z",
      "2027-01-05T10:03:00Z  2027-01-05T10:04:00Z  unknown",
      "* partial: worked out with some data missing",
      "from                  to                       peak  at",
      "2027-01-05T10:00:00Z  2027-01-05T10:00:00Z       20  2027-01-05T10:00:00Z",
      "2027-01-05T10:02:00Z  2027-01-05T10:03:00Z  unknown",
      "2027-01-05T10:04:00Z  2027-01-05T10:06:00Z      *20  2027-01-05T10:04:00Z",
      "* partial: worked out with some data missing",
      "host  from                  to                    peak  at",
      "web1  2027-01-05T10:01:00Z  2027-01-05T10:04:00Z  *120  2027-01-05T10:02:00Z",
      "* partial: worked out with some data missing",
    ])
}

test "`when` works across many steps, at one moment, and on a metric called when" with scenarios {
  saved = minutely([(`gauge when{host="web1"}`, "7 9 8 1 1")])
  script: List<Str> = [
    ":step 1s",
    "when when > 5",
    ":at 2027-01-05T10:02:00Z",
    "when when > 5",
    "when when > 8",
    `when when{host="db1"} > 5`,
    "when - 5",
  ]
  result = run_lmq([saved], "", input: script.join("\n") + "\n")
  expect result.exit_code == 0
    and result.stdout.lines() == [
      "host  from                  to                    peak  at",
      "web1  2027-01-05T10:00:00Z  2027-01-05T10:02:59Z     9  2027-01-05T10:01:00Z",
      "host  from                  to                    peak  at",
      "web1  2027-01-05T10:02:00Z  2027-01-05T10:02:00Z     8  2027-01-05T10:02:00Z",
      "no episodes",
      "no series",
      "host  2027-01-05T10:02:00Z",
      "web1                     3",
    ]
}

test "a table of episodes only has columns for the labels of its rows" with scenarios {
  saved = minutely([(`gauge load{canary="yes", host="a"}`, "1"), (`gauge load{host="b"}`, "9")])
  expect run_lmq([saved], "", ["when load > 5"]) == prints([
    "host  from                  to                    peak  at",
    "b     2027-01-05T10:00:00Z  2027-01-05T10:00:00Z     9  2027-01-05T10:00:00Z",
  ])
}

test "comparisons and `and` match series as arithmetic does, with its warning" with scenarios {
  saved = minutely([
    (`gauge failed{host="web1", region="eu"}`, "0 0 6 8 1"),
    (`gauge jobs{host="web1", region="eu"}`, "0 0 10 10 10"),
    (`gauge failed{host="web2", region="eu"}`, "1 5 9 9 9"),
    (`gauge jobs{host="web2", region="eu"}`, "1 10 _ 12 10"),
    (`gauge failed{host="web3", region="us"}`, "9 9 9 9 9"),
    (`gauge jobs{host="web3", region="us"}`, "10 10 10 10 10"),
    (`gauge limit{region="eu"}`, "0.5 0.5 0.5 0.5 0.5"),
  ])
  result = run_lmq([saved], "--step 1m --lookback 30s", [
    "when failed / jobs >= on (region) limit",
    "when failed / jobs >= on (region) limit and jobs > 1",
  ])
  expect result.exit_code == 0
    and result.stdout.lines() == [
      "host  region  from                  to                       peak  at",
      "web1  eu      2027-01-05T10:00:00Z  2027-01-05T10:01:00Z  unknown",
      "web2  eu      2027-01-05T10:00:00Z  2027-01-05T10:01:00Z        1  2027-01-05T10:00:00Z",
      "web1  eu      2027-01-05T10:02:00Z  2027-01-05T10:03:00Z      0.8  2027-01-05T10:03:00Z",
      "web2  eu      2027-01-05T10:02:00Z  2027-01-05T10:02:00Z  unknown",
      "web2  eu      2027-01-05T10:03:00Z  2027-01-05T10:04:00Z      0.9  2027-01-05T10:04:00Z",
      "host  region  from                  to                       peak  at",
      "web2  eu      2027-01-05T10:01:00Z  2027-01-05T10:01:00Z      0.5  2027-01-05T10:01:00Z",
      "web1  eu      2027-01-05T10:02:00Z  2027-01-05T10:03:00Z      0.8  2027-01-05T10:03:00Z",
      "web2  eu      2027-01-05T10:02:00Z  2027-01-05T10:02:00Z  unknown",
      "web2  eu      2027-01-05T10:03:00Z  2027-01-05T10:04:00Z      0.9  2027-01-05T10:04:00Z",
    ]
  expect result.stderr.lines().filter(line => line.starts_with("warning")) == [
    "warning at 1:20: `>=` leaves out 1 series on its left with no partner on (region)",
    "warning at 1:20: `>=` leaves out 1 series on its left with no partner on (region)",
    "warning at 1:41: `and` leaves out 1 series on its right with no partner on (host, region)",
  ]
}

test "a clash is blamed on its own comparison or `and`" with scenarios {
  saved = minutely([
    (`gauge errors{code="500", host="web1"}`, "3"),
    (`gauge errors{code="503", host="web1"}`, "4"),
    (`gauge requests{host="web1", method="GET"}`, "50"),
    (`gauge requests{host="web1", method="POST"}`, "20"),
  ])
  for (query, error) in [
    ("when 2 * errors > 1 and requests > 10", "error at 1:21: `and` is ambiguous"),
    ("when 2 > 1 and errors <= requests", "error at 1:23: `<=` is ambiguous"),
  ] {
    result = run_lmq([saved], "", [query])
    expect result.exit_code == 1 and result.stdout == "" and result.stderr.starts_with(error)
  }
}

test "`for` keeps whole stretches, gaps and all, if they last long enough" with scenarios {
  saved = minutely([
    (`gauge load{host="web1"}`, "1 9 8 9 1 9 9 1"),
    (`gauge load{host="web2"}`, "1 1 7 _ _ 8 1 1"),
    (`gauge load{host="web3"}`, "_ 1 1 1 1"),
    (`gauge load{host="web4"}`, "9 9 1 1 1 1 1 9"),
  ])
  expect run_lmq([saved], "--step 1m --lookback 30s --format csv", [
    "when load > 5 for 2m",
    "when load > 5 for 121s",
    "when load > 5 for 7m",
  ])
    == prints([
      "labels,from,to,peak,at,status",
      `"{host=""web1""}",2027-01-05T10:01:00Z,2027-01-05T10:03:00Z,9,2027-01-05T10:01:00Z,complete`,
      `"{host=""web2""}",2027-01-05T10:02:00Z,2027-01-05T10:02:00Z,7,2027-01-05T10:02:00Z,complete`,
      `"{host=""web2""}",2027-01-05T10:03:00Z,2027-01-05T10:04:00Z,,,unknown`,
      `"{host=""web2""}",2027-01-05T10:05:00Z,2027-01-05T10:05:00Z,8,2027-01-05T10:05:00Z,complete`,
      `"{host=""web3""}",2027-01-05T10:05:00Z,2027-01-05T10:07:00Z,,,unknown`,
      "labels,from,to,peak,at,status",
      `"{host=""web2""}",2027-01-05T10:02:00Z,2027-01-05T10:02:00Z,7,2027-01-05T10:02:00Z,complete`,
      `"{host=""web2""}",2027-01-05T10:03:00Z,2027-01-05T10:04:00Z,,,unknown`,
      `"{host=""web2""}",2027-01-05T10:05:00Z,2027-01-05T10:05:00Z,8,2027-01-05T10:05:00Z,complete`,
      "labels,from,to,peak,at,status",
    ])
}

test "a misplaced comparison or an impossible `for` prints nothing but its error" with scenarios {
  saved = minutely([(`gauge load{host="web1"}`, "9 9 9 9")])
  result = run_lmq([saved], "--step 2m --format csv", [
    "load > 5",
    "when load",
    "when 1 < load < 10",
    "when count(load > 5) > 0",
    "when (load > 5)",
    "when load > 5 for -1m",
    "when load > 5 for 3m",
    "when load > 5 for 2m",
    ":at",
    "when load > 5 for 1s",
  ])
  expect result.exit_code == 1
    and result.stdout.lines() == [
      "labels,from,to,peak,at,status",
      `"{host=""web1""}",2027-01-05T10:00:00Z,2027-01-05T10:02:00Z,9,2027-01-05T10:00:00Z,complete`,
    ]
  errors = result.stderr.lines().filter_map(line => line.strip_prefix("error at "))
  expect errors.map(error => error.cut(' ').0).join(" ")
    == "1:6: 1:10: 1:15: 1:17: 1:12: 1:19: 1:19: 1:19:"
  expect errors[6] == "1:19: `for` is longer than the 120s from the period's first step to its last"
}
