// The syntax of a query.
import scan { Scanner }
import time
import ./counter { Measure }
import ./diagnostic { Diagnostic, Span }
import ./syntax

pub type Expression = select(Selector) | measure(Measure, Selector, Window)

pub type Window = Duration where it > 0s

pub data Name { text: Text, span: Span }
pub data Selector { metric: Name, filters: List<Filter> }
pub data Filter { label: Name, comparison: Comparison, operand: Text }

pub table Comparison | symbol: Str {
  equal              | "="
  not_equal          | "!="
  like               | "~"
  not_like           | "!~"
}

pub fn parse(text: Str) -> Expression {
  var input = scan.new(text, syntax.comments)
  read_query(edit input) catch e {
    fail Diagnostic { span: Span { start: e.offset, end: e.offset }, message: e.message }
  }
}

fn read_query(edit input: Scanner) -> Expression {
  expression = read_operand(edit input)
  if input.skip_to_token() is not none { fail input.error("expected the end of the query") }
  expression
}

// A name is only a function's if a call follows, so a metric may be called `rate`.
fn read_operand(edit input: Scanner) -> Expression {
  name = read_name(edit input, "a metric or a function")
  if input.eat_token("(") {
    measure = Measure.from_name(name.text)
      else fail input.error_at(name.span.start, "there's no function called {name.text}")
    return read_measure(edit input, measure)
  }

  selector = read_selector(edit input, name)
  if input.skip_to_token() is some('[') {
    fail input.error("a window can only go inside `rate`, `increase` or `resets`")
  }

  :select(selector)
}

fn read_measure(edit input: Scanner, measure: Measure) -> Expression {
  metric = read_name(edit input, "a counter's name")
  selector = read_selector(edit input, metric)
  if not input.eat_token("[") {
    fail input.error("expected a counter with a window, as in {measure.name}(requests[5m])")
  }

  word = input.eat_word(syntax.name_bytes)
  window = parse_window(word) else fail input.error_at(
    input.offset() - word.size,
    "expected a duration above zero, such as 5m",
  )
  input.expect_token("]")
  input.expect_token(")")
  :measure(measure, selector, window)
}

fn parse_window(text: Str) -> Window? { Window.of(try time.parse_duration(text)) }

fn read_name(edit input: Scanner, what: Str) -> Name {
  text: Text = syntax.read_name(edit input, what)
  Name { text, span: span_of_last(input, text) }
}

// Returns the span of a token that has just been read.
fn span_of_last(input: Scanner, token: Str) -> Span {
  Span { start: input.offset() - token.size, end: input.offset() }
}

fn read_selector(edit input: Scanner, take metric: Name) -> Selector {
  var filters = List<Filter>()
  if input.eat_token("\{") {
    syntax.read_list(edit input, "}", rest => filters.push(read_filter(edit rest)))
  }

  Selector { metric, filters }
}

fn read_filter(edit input: Scanner) -> Filter {
  label = read_name(edit input, "a label's name")
  if input.eat_token("=~") {
    fail input.error_at(
      input.offset() - 2,
      `there are no regular expressions, but ~ takes a wildcard, as in host~"web*"`,
    )
  }

  for comparison in Comparison.all {
    if input.eat_token(comparison.symbol) {
      return Filter { label, comparison, operand: syntax.read_string(edit input) }
    }
  }

  fail input.error("expected `=`, `!=`, `~` or `!~`")
}
