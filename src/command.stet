// What a line of a session asks for.
import time
import ./period { Step }
import ./syntax

pub type Command =
  | nothing
  | query
  | at(Moment?)
  | step(Step, start: Moment?, end: Moment?)
  | lookback(Lookback)
  | metrics
  | help
  | quit

pub type Lookback = Duration where it >= 0s, "can't be negative"

pub data BadCommand { message: Text }

pub const help = """
  Queries
    requests\{region="eu", host~"web*"}  select by label, with = != ~ !~
    rate(requests[5m])                  also increase and resets
    slope(disk_used[10m])               rise or fall per second; a counter's drop is a restart
    sum by (region) (QUERY)             also avg, min, max and count, and `without`
    QUERY / QUERY                       also + - *, and numbers
    QUERY / on (host) QUERY             choose the labels to match on; also `ignoring`
    when QUERY > QUERY                  list the episodes in which it's met or unknown; also >= < <=
    when A > B and C < D for 2m         need both, and leave out stretches shorter than 2m
  Commands
    :at [TIME]                          ask about one moment
    :step DURATION [FROM [TO]]          ask about a period
    :lookback DURATION                  set how long a sample stands for its series
    :metrics                            list the metrics and their labels
    :help, :quit
  """

pub fn parse(line: Str) -> Command {
  // What's pasted or given to -q may have line breaks, and each of them ends a comment.
  words = line.lines().flat_map(part => part.cut('#').0.words().list())
  first = words.first() else return :nothing
  if not first.starts_with(":") { return :query }

  match words {
    [":at"] => :at(none)
    [":at", moment] => :at(parse_time(moment))
    [":step", step] => :step(parse_step(step), none, none)
    [":step", step, start] => :step(parse_step(step), parse_time(start), none)
    [":step", step, start, end] => :step(parse_step(step), parse_time(start), parse_time(end))
    [":lookback", length] => :lookback(parse_lookback(length))
    [":metrics"] => :metrics
    [":help"] => :help
    [":quit"] => :quit
    else => fail BadCommand { message: "that isn't a command that :help lists" }
  }
}

fn parse_time(word: Str) -> Moment {
  syntax.parse_time(word) catch e { fail BadCommand { message: "expected {e.expected}" } }
}

fn parse_duration(word: Str) -> Duration {
  time.parse_duration(word) else fail BadCommand { message: "expected a duration, such as 30s" }
}

fn parse_step(word: Str) -> Step {
  Step.of(parse_duration(word)) else fail BadCommand { message: "a step must be above zero" }
}

fn parse_lookback(word: Str) -> Lookback {
  Lookback.of(parse_duration(word)) else fail BadCommand { message: "a lookback can't be negative" }
}

test "a line is a command only if it starts with a colon" {
  expect parse(each("", "  # a note")) == :nothing
  expect parse(each("up", "# a note\nup")) == :query
  expect parse(" :step 1m 60  # from here") == :step(1m, Moment.from_seconds(60), none)
  expect parse(
    each(":", ":step", ":step 0s", ":step 5", ":at noon", ":lookback -1s")
  ) fails BadCommand { .. }
}

test "a comment in a command ends with its line" {
  expect parse(":step 1m  # from:\n60") == :step(1m, Moment.from_seconds(60), none)
  expect parse("# before the restart\n:at 60") == :at(Moment.from_seconds(60))
  expect parse(":at 60  # before the restart\nup") fails BadCommand { .. }
}

test "comments make no difference to what's asked for" (lines: List<(u8, Bool)>) {
  choices: List<Text> = ["", ":step", ":at", ":quit", "1m", "60", "up"]
  var plain = "", commented = ""
  for (choice, has_comment) in lines.first_items(4) {
    line = choices[Int(choice) % choices.size]
    plain.add("{line}\n")
    commented.add(if has_comment { "{line} # :at 5\n" } else { "{line}\n" })
  }

  expect (some(parse(commented)) catch _ { none }) == (some(parse(plain)) catch _ { none })
}
