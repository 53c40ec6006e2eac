// The tests in this folder run the real main on a simulated machine, by these helpers.
import shlex
import server/scenarios { CommandResult, run_command }
import ../main

// Runs lmq on files with these contents. The options are written as in a shell, and each query or
// command gets a -q.
pub fn run_lmq(
  files: [[u8]],
  options: Str,
  queries: [Str] = [],
  input: [u8] = [],
) -> CommandResult {
  arguments = file_names(files.size) + [options] + queries.map(query => shlex.join(["-q", query]))
  var result = CommandResult {}
  with_files(files, () => result = run_command(arguments.join(" "), input))
  result
}

// Sets up a machine that has lmq, and these contents in file1, file2 and so on.
pub fn with_files(contents: [[u8]], scene: fn()) {
  names = file_names(contents.size)
  files = List.filled_by(contents.size, at => (names[at][..], contents[at]))
  scenarios.run(main.main, autostart: false, files: files, scene)
}

fn file_names(count: Size) -> List<Text> { List.filled_by(count, at => "file{at + 1}") }

pub fn prints(lines: [Str]) -> CommandResult { CommandResult { stdout: lines.join("\n") + "\n" } }

pub fn refuses(exit_code: u8, lines: [Str]) -> CommandResult {
  CommandResult { exit_code, stderr: lines.join("\n") + "\n" }
}

// Returns the lines below a CSV answer's header, without their quotes.
pub fn csv_rows(result: CommandResult) -> List<Text> {
  expect result.exit_code == 0
  result.stdout.lines()[1..].map(line => line.replace("\"", ""))
}

// Returns a file of series that have a value for each minute from 10:00, or `_` where there's none.
pub fn minutely(all: [(Str, Str)]) -> Text {
  var text = ""
  for (header, values) in all {
    text.add("{header}\n")
    for minute, value in values.words().list() {
      if value != "_" { text.add("2027-01-05T10:{minute.zero_pad(2)}:00Z {value}\n") }
    }
  }

  text
}

// A small file, for tests that need no data of their own.
pub const web = """
  counter requests\{host="a", method="GET"}
    0 0
    60 600
    120 60
  counter requests\{host="a", method="PUT"}
    0 0
    60 60
  counter errors\{host="a", code="500"}
    0 0
    60 6
    120 12
  counter errors\{host="a", code="503"}
    60 0
    120 0

  """
