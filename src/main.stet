// The command line: reads the options and the files, and starts a session.
import cli
import io
import screen_io
import system
import terminal
import extra/prompt
import ./command { Lookback }
import ./dataset { Dataset, Loader }
import ./period { Step }
import ./report { Format }
import ./session { Session }
import ./syntax

// Answers queries about saved server measurements.
data Options {
  files: Files,
  queries: List<cli.AnyText>,  // a query or a command (default: read them from standard input)
  at: Text?,                   // the moment to ask about (default: that of the last sample)
  step: Step?,                 // ask about a period, in steps of this length
  start: Text?,                // the start of the period (default: the first sample)
  end: Text?,                  // the end of the period (default: the last sample)
  lookback: Lookback = 5m,     // how long a sample stands for its series
  format: Format = :table,     // how to print answers
}
  where at is none or step is none, "give either --at or --step",
    step is not none or (start is none and end is none), "--from and --to need --step"

Options is cli.Cli {
  files as "FILE",
  queries as "-q --query QUERY",
  at as "--at TIME",
  step as "--step DURATION",
  start as "--from TIME",
  end as "--to TIME",
  lookback as "--lookback DURATION",
  format as "--format"
}

type Files = List<cli.File> where it.size > 0

type CannotStart { message: Text }

fn load(files: [cli.File]) -> Dataset {
  var loader = Loader.new()
  for file in files {
    load_file(edit loader, file) catch io.Error(failure) {
      fail CannotStart { message: failure.unquoted() }
    }
  }

  loader.finish() catch e { fail CannotStart { message: e.message } }
}

fn load_file(edit loader: Loader, file: cli.File) {
  var input = io.reader(file.path()), line_number = 0, line_start = 0
  loader.start_file()
  while input.read_line() is some(line) {
    line_number += 1

    // Part of a number reads as another number, and in a counter as a restart.
    if input.position() == line_start + line.size {
      io.print_error(
        "warning: {file.text()}:{line_number}: "
          + "this line has no line break, so the file may have been cut off"
      )
    }

    loader.add_line(line) catch e {
      fail CannotStart { message: "{file.text()}:{line_number}: {e.message}" }
    }

    line_start = input.position()
  }
}

fn parse_time_option(name: Str, given: Text?) -> Moment? {
  text = try given
  syntax.parse_time(text) catch e { fail CannotStart { message: "{name} needs {e.expected}" } }
}

fn start_session(options: Options) -> Session {
  at = parse_time_option("--at", options.at)
  start = parse_time_option("--from", options.start)
  end = parse_time_option("--to", options.end)

  var session = Session.of(load(options.files), options.lookback, options.format)
    else fail CannotStart { message: "the files have no samples" }
  if options.step is some(step) {
    session.set_period(step, start, end) catch e { fail CannotStart { message: e.message() } }
  } else {
    session.set_moment(at)
  }

  session
}

// Runs lines until they end, and returns 1 if any of them failed.
fn run_lines<E>(edit session: Session, next_line: fn() -> Text? fails E) -> u8 {
  var exit_code: u8 = 0
  while next_line() is some(line) {
    match session.run(line) {
      :done => {}
      :failed => exit_code = 1
      :quit => break
    }
  }

  exit_code
}

fn run_arguments(edit session: Session, queries: [cli.AnyText]) -> u8 {
  var waiting = queries.map(query => query.text()).reversed()
  run_lines(edit session, () => waiting.pop())
}

fn run_stdin(edit session: Session) -> u8 {
  var input = io.stdin()
  run_lines(edit session, () => input.read_line().map(line => line.utf8_lossy())) catch e {
    io.report(2, "lmq: {e}")
  }
}

// Someone who's typing has seen their mistakes already, so those don't affect the exit code.
fn run_prompt(edit session: Session) -> u8 {
  io.print_error("Type a query, :metrics, :help or :quit.")
  var input = prompt.Input.new("lmq> ", [])
  _ = run_lines(edit session, () => {
    match terminal.prompt(screen => with screen_io.ScreenIo = screen { input.read() }) {
      :text(line) => some(line)
      :interrupted => some("")
      :eof => none
    }
  }) catch e {
    if e is terminal.NoTerminal(_) { return run_stdin(edit session) }
    return io.report(2, "lmq: {e}")
  }

  0
}

// This is public so that the tests in src/runs can start it.
pub fn main() -> u8 {
  options = cli.read<Options>("lmq") catch e { return cli.report(e) }
  var session = start_session(options) catch e {
    return io.report(2, "lmq: {system.unquoted_line(e.message)}")
  }

  if not options.queries.is_empty() { return run_arguments(edit session, options.queries) }
  if Terminal.is_terminal(:input) { run_prompt(edit session) } else { run_stdin(edit session) }
}
