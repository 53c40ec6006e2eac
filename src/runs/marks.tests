// Which numbers are marked partial: for a series with no data, a silence or a lost partner.
import server/scenarios
import ./helpers { csv_rows, minutely, prints, run_lmq, web }

test "a sum that leaves out a series is marked" with scenarios {
  expect run_lmq([web], "", ["sum by (host) (rate(requests[1m]))"]) == prints([
    "host  1970-01-01T00:02:00Z",
    "a                       *1",
    "* partial: worked out with some data missing",
  ])
}

test "a series that has gone, or is yet to come, marks its group" with scenarios {
  saved = minutely([
    (`gauge memory{app="a", pod="a-0"}`, "10 11"),
    (`gauge memory{app="a", pod="a-1"}`, "_ _ _ 20"),
    (`gauge memory{app="b", pod="b-0"}`, "1 2 _ _ 3"),
  ])
  options = "--format csv --step 1m --to 2027-01-05T10:05:00Z --lookback 1m"
  expect run_lmq([saved], options, ["sum by (app) (memory)"]) == prints([
    "time,labels,value,status",
    `2027-01-05T10:00:00Z,"{app=""a""}",10,partial`,
    `2027-01-05T10:00:00Z,"{app=""b""}",1,complete`,
    `2027-01-05T10:01:00Z,"{app=""a""}",11,partial`,
    `2027-01-05T10:01:00Z,"{app=""b""}",2,complete`,
    `2027-01-05T10:02:00Z,"{app=""a""}",11,partial`,
    `2027-01-05T10:02:00Z,"{app=""b""}",2,complete`,
    `2027-01-05T10:03:00Z,"{app=""a""}",20,partial`,
    `2027-01-05T10:03:00Z,"{app=""b""}",,missing`,
    `2027-01-05T10:04:00Z,"{app=""a""}",20,partial`,
    `2027-01-05T10:04:00Z,"{app=""b""}",3,complete`,
    `2027-01-05T10:05:00Z,"{app=""a""}",,missing`,
    `2027-01-05T10:05:00Z,"{app=""b""}",3,complete`,
  ])
}

// web2 goes silent after 10:15.
const outage = """
  counter requests\{host="web1"}
    2027-01-05T10:00:00Z 1000
    2027-01-05T10:05:00Z 4000
    2027-01-05T10:10:00Z 7000
    2027-01-05T10:15:00Z 10000
    2027-01-05T10:20:00Z 13000
    2027-01-05T10:25:00Z 16000
    2027-01-05T10:30:00Z 19000
  counter requests\{host="web2"}
    2027-01-05T10:00:00Z 500
    2027-01-05T10:05:00Z 3500
    2027-01-05T10:10:00Z 6500
    2027-01-05T10:15:00Z 9500

  """

test "a long silence in a window is marked, and so is a sum that includes it" with scenarios {
  expect csv_rows(run_lmq([outage], "--format csv", ["increase(requests[30m])"])) == [
    `2027-01-05T10:30:00Z,{host=web1},18000,complete`,
    `2027-01-05T10:30:00Z,{host=web2},9000,partial`,
  ]
  expect csv_rows(run_lmq([outage], "--format csv", ["sum(rate(requests[30m]))"]))
    == [`2027-01-05T10:30:00Z,{},20,partial`]
}

test "the session's lookback decides which silences are long" with scenarios {
  expect csv_rows(run_lmq([outage], "--format csv", [":lookback 15m", "increase(requests[30m])"]))
    == [
      `2027-01-05T10:30:00Z,{host=web1},18000,complete`,
      `2027-01-05T10:30:00Z,{host=web2},9000,complete`,
    ]
  expect csv_rows(run_lmq([outage], "--format csv", [":lookback 4m", "increase(requests[30m])"]))
    == [
      `2027-01-05T10:30:00Z,{host=web1},18000,partial`,
      `2027-01-05T10:30:00Z,{host=web2},9000,partial`,
    ]
}

test "a period marks just the steps whose windows hold a long silence" with scenarios {
  expect run_lmq([outage], "--step 5m --from 2027-01-05T10:15:00Z", ["60 * rate(requests[15m])"])
    == prints([
      "host                  web1     web2",
      "2027-01-05T10:15:00Z   600      600",
      "2027-01-05T10:20:00Z   600      600",
      "2027-01-05T10:25:00Z   600     *600",
      "2027-01-05T10:30:00Z   600  no data",
      "* partial: worked out with some data missing",
    ])
}

test "a silence counts anywhere in a window, once it's longer than the lookback" with scenarios {
  gaps = """
    counter c\{gap="exact"}
      2027-01-05T10:14:00Z 10
      2027-01-05T10:16:00Z 5
    counter c\{gap="first"}
      2027-01-05T10:09:59Z 0
      2027-01-05T10:14:01Z 10
      2027-01-05T10:18:00Z 20
    counter c\{gap="inner"}
      2027-01-05T10:10:00Z 10
      2027-01-05T10:13:00Z 20
      2027-01-05T10:17:01Z 5
      2027-01-05T10:20:00Z 30
    counter c\{gap="last"}
      2027-01-05T10:12:00Z 10
      2027-01-05T10:15:59Z 20
      2027-01-05T10:20:01Z 30
    counter c\{gap="single"}
      2027-01-05T10:20:00Z 10

    """
  expect run_lmq([gaps], "--format csv --at 2027-01-05T10:20:00Z --lookback 4m", ["resets(c[10m])"])
    == prints([
      "time,labels,value,status",
      `2027-01-05T10:20:00Z,"{gap=""exact""}",1,complete`,
      `2027-01-05T10:20:00Z,"{gap=""first""}",0,partial`,
      `2027-01-05T10:20:00Z,"{gap=""inner""}",1,partial`,
      `2027-01-05T10:20:00Z,"{gap=""last""}",0,partial`,
      `2027-01-05T10:20:00Z,"{gap=""single""}",,missing`,
    ])
}

// web3 has no `used`.
const disks = """
  gauge total\{host="web1", region="eu"}
    2027-01-05T10:30:00Z 100
  gauge total\{host="web2", region="us"}
    2027-01-05T10:30:00Z 200
  gauge total\{host="web3", region="us"}
    2027-01-05T10:30:00Z 400
  gauge used\{host="web1", region="eu"}
    2027-01-05T10:30:00Z 10
  gauge used\{host="web2", region="us"}
    2027-01-05T10:30:00Z 20

  """

test "a sum is marked if arithmetic inside it left out a host, but a pair isn't" with scenarios {
  expect csv_rows(run_lmq([disks], "--format csv", ["sum(total - used)"]))
    == [`2027-01-05T10:30:00Z,{},270,partial`]
  expect csv_rows(run_lmq([disks], "--format csv", ["total - used"])) == [
    `2027-01-05T10:30:00Z,{host=web1, region=eu},90,complete`,
    `2027-01-05T10:30:00Z,{host=web2, region=us},180,complete`,
  ]
}

test "only a label that was compared keeps a left-out series from a group" with scenarios {
  expect csv_rows(run_lmq([disks], "--format csv", ["sum by (region) (total - used)"])) == [
    `2027-01-05T10:30:00Z,{region=eu},90,complete`,
    `2027-01-05T10:30:00Z,{region=us},180,partial`,
  ]
  expect csv_rows(run_lmq([disks], "--format csv", ["sum by (region) (total - on (host) used)"]))
    == [
      `2027-01-05T10:30:00Z,{region=eu},90,partial`,
      `2027-01-05T10:30:00Z,{region=us},180,partial`,
    ]
  expect csv_rows(run_lmq([disks], "--format csv", ["max without (host) (used - total)"])) == [
    `2027-01-05T10:30:00Z,{region=eu},-90,complete`,
    `2027-01-05T10:30:00Z,{region=us},-180,partial`,
  ]
}

test "a left-out series counts at any depth, and if a filter took its partner" with scenarios {
  expect csv_rows(run_lmq([disks], "--format csv", ["sum by (host) (total - used)"])) == [
    `2027-01-05T10:30:00Z,{host=web1},90,complete`,
    `2027-01-05T10:30:00Z,{host=web2},180,complete`,
  ]
  expect csv_rows(run_lmq([disks], "--format csv", ["count(2 * sum by (host) (total - used))"]))
    == [`2027-01-05T10:30:00Z,{},2,partial`]
  expect csv_rows(run_lmq([disks], "--format csv", [`sum(total{host!="web3"} - used)`]))
    == [`2027-01-05T10:30:00Z,{},270,complete`]
  expect csv_rows(run_lmq([disks], "--format csv", [`avg(total{region="eu"} - used)`]))
    == [`2027-01-05T10:30:00Z,{},90,partial`]
}

test "the mark for a left-out series passes through arithmetic, with the warning" with scenarios {
  result = run_lmq([disks], "", ["sum by (region) (total - used) / 10"])
  expect result.exit_code == 0
    and result.stdout.lines() == [
      "region  2027-01-05T10:30:00Z",
      "eu                         9",
      "us                       *18",
      "* partial: worked out with some data missing",
    ]
  expect result.stderr.contains("leaves out 1 series on its left with no partner")
}
