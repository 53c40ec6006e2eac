// The command line: reads the options and the files, and starts a session.
import cli
import io
import system
import ./dataset { BadData, Dataset, Loader }
import ./period { Period, Step, When }
import ./session { Session }
import ./syntax

// Answers queries about saved server measurements.
data Options {
  files: Files,
  query: cli.AnyText,       // the query to answer
  at: Text?,                // the moment to ask about (default: that of the last sample)
  step: Step?,              // ask about a period, in steps of this length
  start: Text?,             // the start of the period (default: the first sample)
  end: Text?,               // the end of the period (default: the last sample)
  lookback: Lookback = 5m,  // how long a sample stands for its series
}
  where at is none or step is none, "give either --at or --step",
    step is not none or (start is none and end is none), "--from and --to need --step"

Options is cli.Cli {
  files as "FILE",
  query as "-q --query QUERY",
  at as "--at TIME",
  start as "--from TIME",
  end as "--to TIME"
}

type Files = List<cli.File> where it.size > 0
type Lookback = Duration where it >= 0s, "can't be negative"

type CannotStart { message: Text }

fn load(files: [cli.File]) -> Dataset {
  var loader = Loader.new()
  for file in files {
    var line_number = 0
    loader.start_file()
    io.reader(file.path()).each_line(line => {
      line_number += 1
      loader.add_line(line)
    }) catch e {
      message = match e {
        BadData(bad) => "{file.text()}:{line_number}: {bad.message}"
        io.Error(failure) => failure.unquoted()
      }

      fail CannotStart { message }
    }
  }

  loader.finish() catch e { fail CannotStart { message: e.message } }
}

fn parse_time_option(name: Str, given: Text?) -> Moment? {
  text = try given
  syntax.parse_time(text) else fail CannotStart { message: "{name} needs {syntax.time_forms}" }
}

fn start_session(options: Options) -> Session {
  at = parse_time_option("--at", options.at)
  start = parse_time_option("--from", options.start)
  end = parse_time_option("--to", options.end)

  measurements = load(options.files)
  (first, last) = measurements.span() else fail CannotStart { message: "the files have no samples" }
  when: When = if options.step is some(step) {
    :period(Period.between(start else first, end else last, step) catch e {
      fail CannotStart { message: e.message() }
    })
  } else {
    :moment(at else last)
  }

  Session { measurements, when, lookback: options.lookback }
}

fn main() -> u8 {
  options = cli.read<Options>("lmq") catch e { return cli.report(e) }
  session = start_session(options) catch e {
    return io.report(2, "lmq: {system.unquoted_line(e.message)}")
  }

  if session.answer(options.query.text()) { 0 } else { 1 }
}
