// How a run ends, and the files and options that it won't start with.
import server/scenarios { start_command }
import ../syntax
import ./helpers { refuses, run_lmq, web, with_files }

test "a bad query exits with 1, and an empty answer with 0" with scenarios {
  expect run_lmq([web], "", ["request"]) == refuses(1, [
    "error at 1:1: there's no metric called request",
    "  | request",
    "  | ^^^^^^^",
    "  the metrics are: errors, requests",
  ])

  nothing = run_lmq([web], "", [`errors{code="404"}`])
  expect nothing.exit_code == 0 and nothing.stdout == "no series\n"
  expect nothing.stderr.starts_with("warning at 1:1: no series of errors has these labels\n")
}

test "199 pairs of parentheses work, and 200 exit with 1" with scenarios {
  (deepest, too_deep) =
    ("(".repeat(199) + "up" + ")".repeat(199), "(".repeat(200) + "up" + ")".repeat(200))
  result = run_lmq(["gauge up\n0 1\n"], "", [deepest, too_deep])
  expect result.exit_code == 1 and result.stdout == "1970-01-01T00:00:00Z\n                   1\n"
  expect result.stderr.starts_with("error at 1:201: the query is nested more than 200 deep")
}

test "files that disagree about a sample exit with 2" with scenarios {
  header = `gauge up{host="a"}`
  expect run_lmq(["{header}\n60 1\n", "{header}\n1970-01-01T00:01:00Z 2\n"], "", ["up"])
    == refuses(2, [`lmq: up{host="a"} has two values at 1970-01-01T00:01:00Z: 1 and 2`])
}

test "a bad file or option exits with 2" with scenarios {
  expect run_lmq([], "x", ["up"]) == refuses(2, ["lmq: x: no such file or folder"])
  expect run_lmq([web, "gauge up\n0 1\n60 up\n"], "", ["up"])
    == refuses(2, ["lmq: file2:3: expected a number (if there's no value, leave the line out)"])
  expect run_lmq([""], "", ["up"]) == refuses(2, ["lmq: the files have no samples"])
  expect run_lmq([web], "--at noon", ["up"])
    == refuses(2, ["lmq: --at needs {syntax.BadTime.unreadable.expected}"])
  expect run_lmq([web], "--lookback=-1s", ["up"]).exit_code == 2
  expect run_lmq([], "", ["up"]).exit_code == 2
}

test "a period's options have to make sense" with scenarios {
  expect run_lmq([web], "--from 121 --step 1s", ["1"]) == refuses(2, [
    "lmq: the period ends (1970-01-01T00:02:00Z) before it starts (1970-01-01T00:02:01Z)",
  ])
  for options in ["--step 0s", "--from 0", "--to 0", "--at 0 --step 1s"] {
    expect run_lmq([web], options, ["1"]).exit_code == 2
  }
}

test "a leap second is refused in a file, an option or a command" with scenarios {
  leap = "2016-12-31T23:59:60.5Z"
  wanted = "a time whose seconds are below 60, since leap seconds aren't taken"
  saved = "counter a\n2016-12-31T23:59:59.5Z 1000\n{leap} 1002\n2017-01-01T00:00:00Z 1003\n"
  expect run_lmq([saved], "", ["increase(a[1m])"])
    == refuses(2, ["lmq: file1:3: expected {wanted}"])

  for (before, option) in [("", "--at"), ("--step 1m", "--from"), ("--step 1m", "--to")] {
    expect run_lmq([web], "{before} {option} {leap}", ["1"])
      == refuses(2, ["lmq: {option} needs {wanted}"])
  }

  for start in [":at", ":step 1m", ":step 1m 0"] {
    expect run_lmq([web], "", ["{start} {leap}"]) == refuses(1, ["error: expected {wanted}"])
  }
}

test "a reader that goes away ends the tool with 141" with scenarios {
  with_files([web], () => {
    process = start_command("file1 -q requests")
    process.close_output()
    expect process.wait_for_exit(1m) == 141
  })
}
