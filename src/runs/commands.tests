// Commands, whether they come from a pipe, from -q or from the prompt.
import server/scenarios { becomes_true, start_command }
import ./helpers { prints, run_lmq, web, with_files }

test "a session keeps its settings, and goes on after a mistake" with scenarios {
  script = """
    # What happened?
    :at 60
    sum(errors)
    :step 1m 999

    :step 30s 60 90
    :lookback 0s
    sum(errors)
    :at
    sum(errors)
    :quit
    sum(errors)
    """
  result = run_lmq([web], "", input: script)
  expect result.exit_code == 1 and result.stderr.starts_with("error: the period ends")
  expect result.stdout.lines() == [
    "1970-01-01T00:01:00Z",
    "                   6",
    "1970-01-01T00:01:00Z        6",
    "1970-01-01T00:01:30Z  no data",
    "1970-01-01T00:02:00Z",
    "                  12",
  ]
}

test "a piped session answers each line until :quit" with scenarios {
  saved = """
    gauge size\{disk="a"}
      0 3
    gauge size\{disk="b"}
      0 0
    gauge size\{disk="c"}
    gauge used\{disk="a"}
      60 2
    gauge used\{disk="b"}
      60 1
    gauge used\{disk="c"}
      60 1

    """
  script = ":metrics\nused / size  # how full\n1 + 2 * 3 - 8 / 4 / 2\n1234567.8\n:quit\nnothing\n"
  expect run_lmq([saved], "", input: script) == prints([
    "metric  kind   series  from                  to                    labels",
    "size    gauge       3  1970-01-01T00:00:00Z  1970-01-01T00:00:00Z  disk",
    "used    gauge       3  1970-01-01T00:01:00Z  1970-01-01T00:01:00Z  disk",
    "disk  1970-01-01T00:01:00Z",
    "a                 0.666667",
    "b                undefined",
    "c                  no data",
    "1970-01-01T00:01:00Z",
    "                   6",
    "1970-01-01T00:01:00Z",
    "             1234568",
  ])
}

test "commands can be given as arguments too" with scenarios {
  expect run_lmq([web], "", [":metrics", "-1"]) == prints([
    "metric    kind     series  from                  to                    labels",
    "errors    counter       2  1970-01-01T00:00:00Z  1970-01-01T00:02:00Z  code, host",
    "requests  counter       2  1970-01-01T00:00:00Z  1970-01-01T00:02:00Z  host, method",
    "1970-01-01T00:02:00Z",
    "                  -1",
  ])
  expect run_lmq([web], "", [":help"]).stdout.contains(":step DURATION")
  expect run_lmq([web], "", [":help"]).stdout.contains("when QUERY > QUERY")
  expect run_lmq([web], "", [":help"]).stdout.contains("slope(disk_used[10m])")
}

test "a terminal gets a prompt, which outlasts a mistake" with scenarios {
  with_files([web], () => {
    process = start_command("file1", has_terminal: true)
    for (keys, expected) in [("", "lmq>"), ("1 +\r", "error at 1:4"), ("1111 * 7\r", "7777")] {
      process.type_text(keys)
      expect becomes_true(1s, () => process.terminal_output().contains(expected))
    }

    process.type_text(":quit\r")
    expect process.wait_for_exit(1s) == 0
  })
}

test "at the prompt, Ctrl-C clears the line and Ctrl-D leaves" with scenarios {
  with_files([web], () => {
    process = start_command("file1", has_terminal: true)
    for (keys, expected) in [("", "lmq>"), ("2 +\u{3}1111 * 7\r", "7777")] {
      process.type_text(keys)
      expect becomes_true(1s, () => process.terminal_output().contains(expected))
    }

    process.type_text("\u{4}")
    expect process.wait_for_exit(1s) == 0
  })
}
