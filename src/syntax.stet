// The names, strings and times that files and queries have in common.
import decimal
import scan { Scanner }
import time

pub const comments = scan.Comments { line: "#" }

pub const name_bytes =
  ascii_set_where(c => c is 'a'..='z' | 'A'..='Z' | '0'..='9' | '_' | ':' | '.')

// `what` says in the error what kind of name was expected.
pub fn read_name(edit input: Scanner, what: Str) -> Str {
  if input.skip_to_token() is not some('a'..='z' | 'A'..='Z' | '_') {
    fail input.error("expected {what}")
  }

  input.eat_while(name_bytes)
}

pub fn read_string(edit input: Scanner) -> Text {
  if not input.eat_token("\"") { fail input.error("expected a value in double quotes") }

  start = input.offset() - 1
  var value = ""
  loop {
    value.add(input.eat_chars_while(c => c is not '"' | '\\' | '\n'))
    if input.eat("\"") { return value }
    if not input.eat("\\") { fail input.error_at(start, "this quote is never closed") }

    if input.eat("\"") {
      value.add("\"")
    } else if input.eat("\\") {
      value.add("\\")
    } else {
      fail input.error_at(input.offset() - 1, `only \" and \\ can be escaped`)
    }
  }
}

// Reads items with commas between them, as far as `close`. The last item may have a comma too.
pub fn read_list(
  edit input: Scanner,
  close: Str,
  read_item: fn(edit Scanner) fails scan.ParseError,
) {
  while not input.eat_token(close) {
    read_item(edit input)
    if input.eat_token(close) { return }
    if not input.eat_token(",") { fail input.error("expected `,` or `{close}`") }
  }
}

pub table BadTime | expected: Str {
  unreadable      | "a time such as 2027-01-05T10:00:00Z, or seconds since 1970"
  leap_second     | "a time whose seconds are below 60, since leap seconds aren't taken"
}

// Where the seconds start in RFC 3339, along with their colon.
const seconds_offset = "2027-01-05T10:00".size

pub fn parse_time(text: Str) -> Moment {
  // `time.parse` would read this as the next second, which has samples of its own.
  if text.bytes.slice(seconds_offset, seconds_offset + 3) == ":60".bytes {
    fail BadTime.leap_second
  }

  read_moment(text) else fail BadTime.unreadable
}

// Both forms are limited to the years 0 to 9999, which also refuses a count of milliseconds.
fn read_moment(text: Str) -> Moment? {
  if text.has(':') { return time.parse(text) }

  moment = try Moment.checked_from_micros(try decimal.read(text, 6))
  if time.min_millis <= moment.ms() <= time.max_millis { moment } else { none }
}

pub fn format_time(moment: Moment) -> Text { "{time.Timestamp.of(moment)}" }

test "a time has two forms" {
  expect parse_time("1970-01-01T01:01:00+01:00") == Moment.from_seconds(60)
  expect parse_time("60.25") == Moment.from_ms(60_250)
  expect parse_time(
    each("", "noon", "10:00", "2027-01-05T10:00:00", "1799143200000")
  ) fails :unreadable
  expect parse_time("253402300799") == parse_time("9999-12-31T23:59:59Z")
  expect parse_time(
    each("253402300800", "-62167219201", "9999-12-31T23:59:59-01:00")
  ) fails :unreadable
  expect format_time(Moment.from_seconds(60)) == "1970-01-01T00:01:00Z"
}

test "a string can hold quotes and backslashes" {
  var input = scan.new(` "a\"b\\#" "c\n" `)
  expect read_string(edit input) == `a"b\#`
  expect read_string(edit input) fails scan.ParseError { offset: 13, .. }
}
