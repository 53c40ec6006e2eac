// The command line: reads the options and the files, and starts a session.
import cli
import io
import system
import ./dataset { BadData, Dataset, Loader }
import ./session { Session }
import ./syntax

// Answers queries about saved server measurements.
data Options {
  files: Files,
  query: cli.AnyText,       // the query to answer
  at: Text?,                // the moment to ask about (default: that of the last sample)
  lookback: Lookback = 5m,  // how long a sample stands for its series
}

Options is cli.Cli {
  files as "FILE", query as "-q --query QUERY", at as "--at TIME"
}

type Files = List<cli.File> where it.size > 0
type Lookback = Duration where it >= 0s, "can't be negative"

type CannotStart { message: Text }

fn load(files: [cli.File]) -> Dataset {
  var loader = Loader.new()
  for file in files {
    var line_number = 0
    loader.start_file()
    io.reader(file.path()).each_line(line => {
      line_number += 1
      loader.add_line(line)
    }) catch e {
      message = match e {
        BadData(bad) => "{file.text()}:{line_number}: {bad.message}"
        io.Error(failure) => failure.unquoted()
      }

      fail CannotStart { message }
    }
  }

  loader.finish() catch e { fail CannotStart { message: e.message } }
}

fn parse_time_option(name: Str, given: Text?) -> Moment? {
  text = try given
  syntax.parse_time(text) else fail CannotStart { message: "{name} needs {syntax.time_forms}" }
}

fn start(options: Options) -> Session {
  at = parse_time_option("--at", options.at)
  measurements = load(options.files)
  (_, last) = measurements.span() else fail CannotStart { message: "the files have no samples" }
  Session { measurements, now: at else last, lookback: options.lookback }
}

fn main() -> u8 {
  options = cli.read<Options>("lmq") catch e { return cli.report(e) }
  session = start(options) catch e {
    return io.report(2, "lmq: {system.unquoted_line(e.message)}")
  }

  if session.answer(options.query.text()) { 0 } else { 1 }
}
