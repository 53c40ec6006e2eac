// Files and queries that have been damaged or cut off.
import server/scenarios { CommandResult }
import ./helpers { run_lmq, web }

test "a file that's cut off in a number gets a warning" with scenarios {
  saved = "counter c\n0 1000\n60 2000\n120 30"
  expect run_lmq([saved], "", ["resets(c[5m])"]) == CommandResult {
    stdout: "1970-01-01T00:02:00Z\n                   1\n",
    stderr: "warning: file1:4: this line has no line break, so the file may have been cut off\n",
  }
}

test "wherever a file is cut off, no false number is shown without a word" with scenarios {
  line_break = each("\n", "\r\n")
  whole = "\u{feff}counter c\n0 1000\n# late\n60 2.5e3\n120 3000\n".replace("\n", line_break)
  options = "--format csv --lookback 0s --from 0 --to 120 --step 1m"
  true_lines = run_lmq([whole], options, ["c"]).stdout.lines().map(line => copy line)
  expect true_lines.count(line => line.ends_with(",complete")) == 3

  for size in 0..=whole.size {
    part = whole.bytes[..size]
    result = run_lmq([part], options, ["c"])
    if result.stderr.is_empty() {
      expect result.stdout.lines().all(line => line.ends_with(",missing") or true_lines.has(line))
    }

    expect not (part.ends_with("\n") and result.stderr.contains("warning"))
  }
}

// Changes one byte of the text, or cuts the text off there.
fn damaged(text: Str, position: u16, new_byte: u8?) -> List<u8> {
  var bytes = copy text.bytes
  index = Int(position) % bytes.size
  if new_byte is some(byte) { bytes[index] = byte } else { bytes.truncate(index) }
  bytes
}

test "a damaged query is answered or refused" (position: u16, new_byte: u8?) with scenarios {
  query = each(
    `-1.5e-1 * sum by (host) (rate(errors{code!~"é\"*"}[1m])) / on (host) requests # é`,
    `when -errors{code!="é"} <= on () 1 and on (host) sum by (host) (requests) > 0 for 0s # é`,
  )
  result = run_lmq([web], "", input: damaged(query, position, new_byte))
  expect result.exit_code
    == if result.stderr.contains("error at") or result.stderr.contains("error: ") { 1 } else { 0 }
}

test "a damaged file is read or refused" (position: u16, new_byte: u8?) with scenarios {
  result = run_lmq([damaged(web, position, new_byte)], "", [":metrics"])
  messages = result.stderr.lines().filter(line => not line.starts_with("warning: file1:"))
  expect result.exit_code
    == if messages.first() is some(first) and first.starts_with("lmq: ") { 2 } else { 0 }
}
