// Answers that may surprise someone, and that README.md lists under "Limits".
import server/scenarios
import ./helpers { csv_rows, prints, run_lmq }

const saved = """
  gauge cpu
    0 10
    60 99
    420 10
  counter errors
    180 5000
    300 5000
  gauge used\{v="1"}
    0 1
  gauge used\{v="2"}
    420 1

  """

test "one sample can satisfy `for`, since the lookback repeats it" with scenarios {
  expect csv_rows(run_lmq([saved], "--format csv --step 1m", ["when cpu > 90 for 5m"]))
    == [`{},1970-01-01T00:01:00Z,1970-01-01T00:06:00Z,99,1970-01-01T00:01:00Z,complete`]
}

test "with the limit on the left, the peak is the limit" with scenarios {
  expect csv_rows(run_lmq([saved], "--format csv --step 1m", ["when 90 < cpu"]))
    == [`{},1970-01-01T00:01:00Z,1970-01-01T00:06:00Z,90,1970-01-01T00:01:00Z,complete`]
}

test "a new counter's first value isn't growth" with scenarios {
  expect csv_rows(run_lmq([saved], "--format csv --step 1m", [":at 300", "increase(errors[5m])"]))
    == [`1970-01-01T00:05:00Z,{},0,complete`]
}

test "a retired series keeps a sum from being clear, unless it's filtered out" with scenarios {
  expect run_lmq([saved], "--format csv --step 1m", [
    ":at 420",
    "when sum(used) > 5",
    `when sum(used{v="2"}) > 5`,
  ])
    == prints([
      "labels,from,to,peak,at,status",
      `{},1970-01-01T00:07:00Z,1970-01-01T00:07:00Z,,,unknown`,
      "labels,from,to,peak,at,status",
    ])
}

test "`!~` with a regular expression excludes nothing, and gives no warning" with scenarios {
  expect run_lmq([saved], "--format csv --at 420 --lookback 7m", [`count(used{v!~"1|2"})`])
    == prints(["time,labels,value,status", `1970-01-01T00:07:00Z,{},2,complete`])
}
