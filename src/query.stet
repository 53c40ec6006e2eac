// The syntax of a query.
import scan { Scanner }
import time
import ./diagnostic { Diagnostic, Span }
import ./measure { Measure }
import ./state { Relation }
import ./syntax
import ./timeline { Finite }
import ./value { Aggregate, Operator }

pub type Query = values(Expression) | episodes(Condition)

// What follows `when`. Each operation is an `and`, and they're applied from left to right.
pub data Condition { first: Comparison, rest: List<(Operation, Comparison)>, minimum: Minimum? }

// The duration after `for`.
pub data Minimum { length: Duration, span: Span } where length >= 0s

pub data Comparison {
  left: Expression,
  relation: Relation,
  operation: Operation,
  right: Expression,
}

pub type Expression =
  | number(Finite)
  | select(Selector, Quantity)
  | aggregate(Aggregate, LabelChoice, Expression)
  | chain(Expression, List<Term>)  // applied from left to right

pub data Term { operator: Operator, operation: Operation, operand: Expression }

// One use of an operator, with all that's needed to match its sides. The span is that of its
// symbol.
pub data Operation { symbol: Text, span: Span, compared: LabelChoice }

// What's read from each series that a selector picks.
pub type Quantity = newest_sample | measure(Measure, Window)

pub type Window = Duration where it > 0s

// `by` and `without` choose the labels that an aggregate keeps, and `on` and `ignoring` those that
// an operator compares.
pub type LabelChoice = only(List<Name>) | all_but(List<Name>)

pub fn LabelChoice.names(self) -> [Name] {
  match self {
    :only(names) | :all_but(names) => names
  }
}

pub spec fn LabelChoice.chooses(self, label: Text) -> Bool {
  match self {
    :only(names) => any name in names { name.text == label }
    :all_but(names) => every name in names { name.text != label }
  }
}

// Returns the candidates that are chosen.
pub fn LabelChoice.among(self, candidates: [Text]) -> List<Text> {
  claim every name: Text {
    result.has(name) == (candidates.has(name) and @chooses(name))
  }

  candidates.filter(candidate => @names().any(name => name.text == candidate) == (self is :only(_)))
}

pub data Name { text: Text, span: Span }

// A misspelled label would otherwise give an answer that looks right.
pub fn check_names(names: [Name], known: [Text], place: Str) {
  claim fails == any name in names { not known.has(name.text) }

  unknown = names.first_where(name => not known.has(name.text)) else return
  fail Diagnostic {
    span: unknown.span,
    message: "no series {place} has the label {unknown.text}",
    details: ["the labels are: {listed(known)}"],
  }
}

pub fn listed(names: [Text]) -> Text {
  if names.is_empty() { "(none)" } else { names.join(", ") }
}

pub data Selector { metric: Name, filters: List<Filter> }
pub data Filter { label: Name, test: FilterTest, operand: Text }

pub table FilterTest | symbol: Str {
  equal              | "="
  not_equal          | "!="
  like               | "~"
  not_like           | "!~"
}

// Keeps a query from overflowing the stack, here or when it's run. Each call of `read_operand` is a
// level, so the innermost operand is one too.
const max_nesting = 200

pub fn parse(text: Str) -> Query {
  read_query(text) catch e {
    fail Diagnostic { span: Span { start: e.offset, end: e.offset }, message: e.message }
  }
}

// A metric may be called `when`, so that's only a keyword if the text isn't an ordinary query. If
// it can't be read either way, the error is from the reading that got further.
fn read_query(text: Str) -> Query {
  var plain = scan.new(text, syntax.comments), input = scan.new(text, syntax.comments)
  Query.values(read_values(edit plain)) catch plain_error {
    if not input.eat_keyword("when", syntax.name_bytes) { fail plain_error }

    Query.episodes(read_condition(edit input)) catch error {
      fail if input.offset() > plain.offset() { error } else { plain_error }
    }
  }
}

fn read_values(edit input: Scanner) -> Expression {
  expression = read_outermost(edit input)
  expect_end(edit input, "an operator or the end of the query")
  expression
}

fn read_condition(edit input: Scanner) -> Condition {
  first = read_comparison(edit input)
  var rest = List<(Operation, Comparison)>()
  while input.eat_keyword("and", syntax.name_bytes) {
    operation = read_operation(edit input, "and")
    rest.push((operation, read_comparison(edit input)))
  }

  if not input.eat_keyword("for", syntax.name_bytes) {
    expect_end(edit input, "an operator, `and`, `for` or the end of the query")
    return Condition { first, rest, minimum: none }
  }

  minimum = read_minimum(edit input)
  expect_end(edit input, "the end of the query")
  Condition { first, rest, minimum }
}

fn read_minimum(edit input: Scanner) -> Minimum {
  if input.skip_to_token() is some('-') { fail input.error("`for` can't be negative") }

  word = input.eat_word(syntax.name_bytes)
  span = span_of_last(input, word)
  length = time.parse_duration(word)
    else fail input.error_at(span.start, "expected a duration, such as 2m")
  Minimum { length, span }
}

fn read_comparison(edit input: Scanner) -> Comparison {
  left = read_outermost(edit input)
  relation = Relation.all.first_where(relation => input.eat_token(relation.symbol))
    else fail input.error("expected `>`, `>=`, `<` or `<=`")
  operation = read_operation(edit input, relation.symbol)
  Comparison { left, relation, operation, right: read_outermost(edit input) }
}

fn expect_end(edit input: Scanner, expected: Str) {
  refuse_comparison(edit input)
  if input.skip_to_token() is not none { fail input.error("expected {expected}") }
}

fn expect_close(edit input: Scanner) {
  refuse_comparison(edit input)
  input.expect_token(")")
}

fn refuse_comparison(edit input: Scanner) {
  if input.skip_to_token() is some('<' | '>') {
    fail input.error("a comparison can only go after `when` or `and`, as in: when a > 1 and a < 9")
  }
}

fn read_outermost(edit input: Scanner) -> Expression {
  read_sum(edit input) catch TooDeep {} {
    fail input.error("the query is nested more than {max_nesting} deep")
  }
}

fn read_sum(edit input: Scanner) -> Expression {
  read_chain(edit input, [:plus, :minus], rest => read_product(edit rest))
}

fn read_product(edit input: Scanner) -> Expression {
  read_chain(edit input, [:times, :divide], rest => read_operand(edit rest))
}

// A chain is a list, so that a long one doesn't make a deep tree.
fn read_chain(
  edit input: Scanner,
  operators: [Operator],
  read_part: fn(edit Scanner) -> Expression fails scan.ParseError | TooDeep,
) -> Expression {
  first = read_part(edit input)
  var terms = List<Term>()
  while operators.first_where(operator => input.eat_token(operator.symbol)) is some(operator) {
    operation = read_operation(edit input, operator.symbol)
    terms.push(Term { operator, operation, operand: read_part(edit input) })
  }

  if terms.is_empty() { first } else { :chain(first, terms) }
}

// Reads the rest of an operation whose symbol has just been read.
fn read_operation(edit input: Scanner, symbol: Str) -> Operation {
  span = span_of_last(input, symbol)
  compared = read_label_choice(edit input, "on", "ignoring") else LabelChoice.all_but([])
  Operation { symbol, span, compared }
}

fn read_number(edit input: Scanner) -> Finite {
  start = input.offset()
  digits = input.eat_while(syntax.name_bytes)
  has_exponent = digits.ends_with("e") or digits.ends_with("E")
  if has_exponent and (input.eat("-") or input.eat("+")) { input.skip_while(syntax.name_bytes) }
  input.text_since(start).to_float() else fail input.error_at(start, "this isn't a number")
}

// A name is only a function's if a call follows, so a metric may be called `rate`.
fn read_operand(edit input: Scanner) -> Expression {
  max_depth max_nesting

  if input.eat_token("(") {
    inner = read_sum(edit input)
    expect_close(edit input)
    return inner
  }

  if input.eat_token("-") {
    operation = Operation { symbol: "-", span: span_of_last(input, "-"), compared: :all_but([]) }
    negation = Term { operator: :minus, operation, operand: read_operand(edit input) }
    return :chain(:number(0.0), [negation])
  }

  if input.skip_to_token() is some('0'..='9' | '.') { return :number(read_number(edit input)) }

  name = read_name(edit input, "a metric, a function or a number")
  if Aggregate.from_name(name.text) is some(aggregate) {
    leading = read_label_choice(edit input, "by", "without")
    if leading is not none or input.skip_to_token() is some('(') {
      return read_aggregate(edit input, aggregate, leading)
    }
  }

  if input.eat_token("(") {
    measure = Measure.from_name(name.text)
      else fail input.error_at(name.span.start, "there's no function called {name.text}")
    return read_measure(edit input, measure)
  }

  selector = read_selector(edit input, name)
  if input.skip_to_token() is some('[') {
    fail input.error("a window can only go inside `rate`, `increase`, `resets` or `slope`")
  }

  :select(selector, :newest_sample)
}

// The labels may come before the operand or after it.
fn read_aggregate(
  edit input: Scanner,
  aggregate: Aggregate,
  take leading: LabelChoice?,
) -> Expression {
  input.expect_token("(")
  operand = read_sum(edit input)
  expect_close(edit input)
  choice = leading else read_label_choice(edit input, "by", "without") else LabelChoice.only([])
  :aggregate(aggregate, choice, operand)
}

// Reads a clause such as `by (host, region)`, if one comes next.
fn read_label_choice(edit input: Scanner, only: Str, all_but: Str) -> LabelChoice? {
  if input.eat_keyword(only, syntax.name_bytes) { return :only(read_label_names(edit input)) }
  if input.eat_keyword(all_but, syntax.name_bytes) { return :all_but(read_label_names(edit input)) }
  none
}

fn read_label_names(edit input: Scanner) -> List<Name> {
  if not input.eat_token("(") {
    fail input.error("expected labels in parentheses, as in (host)")
  }

  var names = List<Name>()
  syntax.read_list(edit input, ")", rest => names.push(read_name(edit rest, "a label's name")))
  names
}

fn read_measure(edit input: Scanner, measure: Measure) -> Expression {
  (wanted, sample_name) = if measure.takes(:gauge) {
    ("metric", "disk_used")
  } else {
    ("counter", "requests")
  }

  example = "{measure.name}({sample_name}[5m])"

  metric = read_name(edit input, "a {wanted}'s name")
  if input.skip_to_token() is some('(') or input.eat_keyword("by", syntax.name_bytes) {
    // A sum of counters falls when one of them restarts, but not to zero.
    reason = if measure == :slope {
      "`slope` needs a metric itself"
    } else {
      "resets only show in a counter itself"
    }

    fail input.error_at(metric.span.start, "{reason}, so work from it: sum({example})")
  }

  selector = read_selector(edit input, metric)
  if not input.eat_token("[") {
    fail input.error("expected a {wanted} with a window, as in {example}")
  }

  word = input.eat_word(syntax.name_bytes)
  window = parse_window(word) else fail input.error_at(
    input.offset() - word.size,
    "expected a duration above zero, such as 5m",
  )
  input.expect_token("]")
  expect_close(edit input)
  :select(selector, :measure(measure, window))
}

fn parse_window(text: Str) -> Window? { Window.of(try time.parse_duration(text)) }

fn read_name(edit input: Scanner, what: Str) -> Name {
  text: Text = syntax.read_name(edit input, what)
  Name { text, span: span_of_last(input, text) }
}

// Returns the span of a token that has just been read.
fn span_of_last(input: Scanner, token: Str) -> Span {
  Span { start: input.offset() - token.size, end: input.offset() }
}

fn read_selector(edit input: Scanner, take metric: Name) -> Selector {
  var filters = List<Filter>()
  if input.eat_token("\{") {
    syntax.read_list(edit input, "}", rest => filters.push(read_filter(edit rest)))
  }

  Selector { metric, filters }
}

fn read_filter(edit input: Scanner) -> Filter {
  label = read_name(edit input, "a label's name")
  if input.eat_token("=~") {
    fail input.error_at(
      input.offset() - 2,
      `there are no regular expressions, but ~ takes a wildcard, as in host~"web*"`,
    )
  }

  test = FilterTest.all.first_where(test => input.eat_token(test.symbol))
    else fail input.error("expected `=`, `!=`, `~` or `!~`")
  Filter { label, test, operand: syntax.read_string(edit input) }
}
