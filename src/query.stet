// The syntax of a query.
import scan { Scanner }
import ./diagnostic { Diagnostic, Span }
import ./syntax

pub type Expression = select(Selector)

pub data Name { text: Text, span: Span }
pub data Selector { metric: Name, filters: List<Filter> }
pub data Filter { label: Name, comparison: Comparison, operand: Text }

pub table Comparison | symbol: Str {
  equal              | "="
  not_equal          | "!="
  like               | "~"
  not_like           | "!~"
}

pub fn parse(text: Str) -> Expression {
  var input = scan.new(text, syntax.comments)
  read_query(edit input) catch e {
    fail Diagnostic { span: Span { start: e.offset, end: e.offset }, message: e.message }
  }
}

fn read_query(edit input: Scanner) -> Expression {
  expression = Expression.select(read_selector(edit input))
  if input.skip_to_token() is not none { fail input.error("expected the end of the query") }
  expression
}

fn read_name(edit input: Scanner, what: Str) -> Name {
  text: Text = syntax.read_name(edit input, what)
  Name { text, span: span_of_last(input, text) }
}

// Returns the span of a token that has just been read.
fn span_of_last(input: Scanner, token: Str) -> Span {
  Span { start: input.offset() - token.size, end: input.offset() }
}

fn read_selector(edit input: Scanner) -> Selector {
  metric = read_name(edit input, "a metric's name")
  var filters = List<Filter>()
  if input.eat_token("\{") {
    syntax.read_list(edit input, "}", rest => filters.push(read_filter(edit rest)))
  }

  Selector { metric, filters }
}

fn read_filter(edit input: Scanner) -> Filter {
  label = read_name(edit input, "a label's name")
  if input.eat_token("=~") {
    fail input.error_at(
      input.offset() - 2,
      `there are no regular expressions, but ~ takes a wildcard, as in host~"web*"`,
    )
  }

  for comparison in Comparison.all {
    if input.eat_token(comparison.symbol) {
      return Filter { label, comparison, operand: syntax.read_string(edit input) }
    }
  }

  fail input.error("expected `=`, `!=`, `~` or `!~`")
}
