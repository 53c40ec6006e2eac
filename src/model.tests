// A slow and obvious version of the language, written from README.md. It shares no code with the
// program. It also makes up the measurements and the queries that the two are compared on.
import math
import printf
import random { Rng }

// The values of the labels a, b and c. 0 means that the series doesn't have that label.
type Tags = List<Int>

const names: List<Text> = ["a", "b", "c"]

// The samples are (second, value), in no order.
pub data Series { metric: Text, tags: Tags, samples: List<(Int, Int)> }

fn kind_of(metric: Str) -> Str {
  if metric == "g" { "gauge" } else { "counter" }
}

pub data Filter { label: Int, symbol: Text, operand: Text }

// A tree has parentheses only where it has a `grouped`.
pub type Tree =
  | number(Int)
  | select(metric: Text, filters: List<Filter>, measure: Text?, window: Int)
  | aggregate(name: Text, is_without: Bool, listed: List<Int>, Tree)
  | binary(symbol: Text, clause: Text?, listed: List<Int>, Tree, Tree)
  | negated(Tree)
  | grouped(Tree)

fn pick(edit rng: Rng, choices: [Str]) -> Text { choices[rng.below(choices.size)] }

fn some_labels(edit rng: Rng) -> List<Int> { [0, 1, 2].filter(_ => rng.below(3) == 0) }

// Most of x's and g's series have a and b, and most of y's have a and c. The values 2 and 12 differ
// in length, for wildcards, and sort differently as text and as numbers.
pub fn make_series(edit rng: Rng) -> List<Series> {
  var all = List<Series>()
  for (metric, own) in [("x", 1), ("y", 2), ("g", 1)] {
    for _ in 0..=rng.below(5) {
      tags = List.filled_by(3, at => {
        is_usual = at == 0 or at == own
        if is_usual == (rng.below(8) > 0) { 2 + 10 * rng.below(2) } else { 0 }
      })

      if all.any(other => other.metric == metric and other.tags == tags) { continue }

      is_silent = not all.is_empty() and rng.below(10) == 0
      seconds = List
        .filled_by(12, second => second)
        .filter(second => not is_silent and (second == 6 or rng.below(2) == 0))
      lowest = if kind_of(metric) == "gauge" { -3 } else { 0 }
      samples = seconds.map(second => (second, lowest + rng.below(6)))
      all.push(Series { metric, tags, samples })
    }
  }

  all
}

// Of the filters that are made up, this passes the same ones as "" does, apart from those with "".
pub const filler = 345

// Gives each series every label of its metric, with `filler` for those that it lacked.
pub fn filled_in(all: [Series]) -> List<Series> {
  all.map(series => Series {
    ..series,
    tags: List.filled_by(3, at => {
      is_used = all.any(other => other.metric == series.metric and other.tags[at] != 0)
      if is_used and series.tags[at] == 0 { filler } else { series.tags[at] }
    }),
  })
}

fn make_filters(edit rng: Rng) -> List<Filter> {
  List.filled_by(max(rng.below(6) - 3, 0), _ => Filter {
    label: if rng.below(2) == 0 { 0 } else { rng.below(3) },
    symbol: pick(edit rng, ["=", "!=", "~", "!~"]),
    operand: pick(edit rng, ["2", "12", "2", "12", "", "1", "*", "?", "1*", "*2"]),
  })
}

fn precedence(symbol: Str) -> Int {
  if symbol == "+" or symbol == "-" { 1 } else { 2 }
}

// Groups the operand if it binds less tightly than `least`, and now and then when it doesn't.
fn make_operand(edit rng: Rng, depth: Int, least: Int) -> Tree {
  tree = make_tree(edit rng, depth)
  needs_grouping = tree is :binary(symbol, _, _, _, _) and precedence(symbol) < least
  if needs_grouping or rng.below(6) == 0 { :grouped(tree) } else { tree }
}

pub fn make_tree(edit rng: Rng, depth: Int) -> Tree {
  match if depth == 0 { rng.below(3) } else { rng.below(11) } {
    0 if rng.below(2) == 0 => :number(rng.below(3))
    0 | 1 => :select(pick(edit rng, ["x", "y", "g"]), make_filters(edit rng), none, 0)
    2 if rng.below(3) == 0 =>
      :select(pick(edit rng, ["x", "g"]), make_filters(edit rng), "slope", 1 + rng.below(6))
    2 => :select(
      if rng.below(12) == 0 { "g" } else { pick(edit rng, ["x", "y"]) },
      make_filters(edit rng),
      pick(edit rng, ["rate", "increase", "resets"]),
      1 + rng.below(6),
    )
    3..=5 => {
      name = pick(edit rng, ["sum", "avg", "min", "max", "count"])
      :aggregate(name, rng.below(2) == 0, some_labels(edit rng), make_tree(edit rng, depth - 1))
    }
    6 => :negated(make_operand(edit rng, depth - 1, 3))
    else => {
      symbol = pick(edit rng, ["+", "-", "*", "/"])
      clause = if rng.below(4) == 0 { some(pick(edit rng, ["on", "ignoring"])) } else { none }
      listed = some_labels(edit rng)
      :binary(
        symbol,
        clause,
        listed,
        make_operand(edit rng, depth - 1, precedence(symbol)),
        make_operand(edit rng, depth - 1, precedence(symbol) + 1),
      )
    }
  }
}

fn make_join(edit rng: Rng, symbol: Str, left: Tree, right: Tree) -> Tree {
  clause = if rng.below(8) == 0 { some(pick(edit rng, ["on", "ignoring"])) } else { none }
  :binary(symbol, clause, some_labels(edit rng), left, right)
}

fn make_comparison(edit rng: Rng, symbol: Str) -> Tree {
  (left_depth, right_depth) = (rng.below(2), rng.below(2))
  left = make_tree(edit rng, left_depth)
  right: Tree = if rng.below(2) == 0 {
    :number(rng.below(4))
  } else {
    make_tree(edit rng, right_depth)
  }

  make_join(edit rng, symbol, left, right)
}

// A `when` query. Its tree has comparisons and `and` as binary operators.
pub data Search { tree: Tree, first_symbol: Text, seconds: Int? }

pub fn make_search(edit rng: Rng) -> Search {
  symbols = List.filled_by(max(rng.below(4), 1), _ => pick(edit rng, [">", ">=", "<", "<="]))
  var tree = make_comparison(edit rng, symbols[0])
  for symbol in symbols[1..] {
    next = make_comparison(edit rng, symbol)
    tree = make_join(edit rng, "and", tree, next)
  }

  seconds = if rng.below(2) == 0 { some(rng.below(8)) } else { none }
  Search { tree, first_symbol: symbols[0], seconds }
}

pub fn Search.text(self) -> Text {
  "when {@tree.text()}" + (@seconds.map(seconds => " for {seconds}s") else "")
}

// Puts the query inside an aggregate, and often some arithmetic, in which it's on the left.
pub fn make_wrapper(edit rng: Rng, inner: Str) -> Text {
  clause = pick(edit rng, ["", "on ()", "on (a)", "ignoring (a)"])
  arithmetic = if rng.below(2) == 0 {
    "* {clause} {make_operand(edit rng, 0, 3).text()}"
  } else {
    ""
  }

  "{pick(edit rng, ["sum", "avg", "min", "max", "count"])} {pick(edit rng, ["by", "without"])} "
    + "{list_text(some_labels(edit rng))} (({inner}) {arithmetic})"
}

fn tags_text(tags: Tags) -> Text {
  "\{"
    + [0, 1, 2].filter(at => tags[at] != 0).map(at => "{names[at]}=\"{tags[at]}\"").join(", ")
    + "}"
}

// Deals the samples out to two files in a random order, each under a line of its own.
pub fn make_files(edit rng: Rng, all: [Series]) -> (Text, Text) {
  var pieces = all.flat_map(series => {
    header = "{kind_of(series.metric)} {series.metric}{tags_text(series.tags)}\n"
    [header] + series.samples.map(((second, value)) => "{header}{second} {value}\n")
  })

  rng.shuffle(edit pieces)
  cut = rng.below(pieces.size)
  (pieces[..cut].join(""), pieces[cut..].join(""))
}

fn list_text(listed: [Int]) -> Text { "(" + listed.map(at => names[at]).join(", ") + ")" }

fn selector_text(metric: Str, filters: [Filter]) -> Text {
  if filters.is_empty() { return metric }

  parts = filters.map(filter => "{names[filter.label]}{filter.symbol}\"{filter.operand}\"")
  "{metric}\{" + parts.join(", ") + "}"
}

pub fn Tree.text(self) -> Text {
  match self {
    :number(number) => "{number}"
    :select(metric, filters, none, _) => selector_text(metric, filters)
    :select(metric, filters, some(measure), window) =>
      "{measure}({selector_text(metric, filters)}[{window}s])"
    :aggregate(name, is_without, listed, inner) =>
      "{name} {if is_without { "without" } else { "by" }} {list_text(listed)} ({inner.text()})"
    :binary(symbol, clause, listed, left, right) => {
      matching = clause.map(word => "{word} {list_text(listed)}") else ""
      "{left.text()} {symbol} {matching} {right.text()}"
    }
    :negated(inner) => "-{inner.text()}"
    :grouped(inner) => "({inner.text()})"
  }
}

pub data Cell { number: F64?, status: Text }

pub data Line { tags: Tags, cell: Cell }

// An error or a warning about a part of a query.
pub data Remark { column: Int, width: Int = 1, message: Text, details: List<Text> }

// Where several labels or pairs of series are in doubt, the error may be about any of them.
pub type Refusal =
  | unknown_label
  | rate_of_gauge
  | for_too_long
  | ambiguous(Remark)
  | in_doubt(List<Remark>)

fn cell_of(number: F64, is_complete: Bool = true) -> Cell {
  if not number.is_finite() { return Cell { number: none, status: "undefined" } }
  Cell { number, status: if is_complete { "complete" } else { "partial" } }
}

fn missing() -> Cell { Cell { number: none, status: "missing" } }

fn read_series(series: Series, measure: Text?, window: Int, now: Int, lookback: Int) -> Cell {
  reach = if measure is none { lookback } else { window }
  seen = series.samples.filter(sample => now - reach <= sample.0 <= now).sorted()
  last = seen.last() else return missing()
  name = measure else return cell_of(F64(last.1))
  if seen.size == 1 { return missing() }

  // Each restart loses what the counter held just before it. A gauge never restarts.
  var lost = List<Int>()
  for at in 1..seen.size {
    if kind_of(series.metric) == "counter" and seen[at].1 < seen[at - 1].1 {
      lost.push(seen[at - 1].1)
    }
  }

  grown = F64(last.1 - seen[0].1 + lost.sum())
  number = match name {
    "resets" => F64(lost.size)
    "increase" => grown
    else => grown / F64(last.0 - seen[0].0)
  }

  // Every stretch of the window that's longer than the lookback needs a sample inside it.
  starts = List.filled_by(max(window - lookback, 0), offset => now - window + offset)
  cell_of(number, starts.all(start => seen.any(sample => start < sample.0 <= start + lookback)))
}

fn fits_wildcard(pattern: Str, text: Str) -> Bool {
  if pattern.is_empty() { return text.is_empty() }
  if pattern[0] == '*' and fits_wildcard(pattern[1..], text) { return true }
  if text.is_empty() { return false }
  if pattern[0] == '*' { return fits_wildcard(pattern, text[1..]) }
  (pattern[0] == '?' or pattern[0] == text[0]) and fits_wildcard(pattern[1..], text[1..])
}

fn tag_text(tag: Int) -> Text {
  if tag == 0 { "" } else { "{tag}" }
}

fn passes(tags: Tags, filter: Filter) -> Bool {
  text = tag_text(tags[filter.label])
  is_alike = if filter.symbol.ends_with("~") {
    fits_wildcard(filter.operand, text)
  } else {
    filter.operand == text
  }

  is_alike != filter.symbol.starts_with("!")
}

fn has_label(lines: [Line], at: Int) -> Bool { lines.any(line => line.tags[at] != 0) }

// Returns the labels that a query has, whatever its filters.
fn Tree.labels(self, all: [Series]) -> List<Int> {
  match self {
    :number(_) => []
    :select(metric, _, _, _) =>
      [0, 1, 2].filter(at => all.any(series => series.metric == metric and series.tags[at] != 0))
    :aggregate(_, is_without, listed, inner) =>
      inner.labels(all).filter(at => listed.has(at) != is_without)
    :binary(_, _, _, left, right) => left.labels(all) + right.labels(all)
    :negated(inner) | :grouped(inner) => inner.labels(all)
  }
}

// A series that had no partner, and the labels that can show that it isn't in a group.
data Stray { tags: Tags, telling: List<Int> }

fn aggregate(
  name: Str,
  is_without: Bool,
  listed: [Int],
  lines: [Line],
  strays: [Stray],
) -> List<Line> {
  groups = lines.group_by(line => List.filled_by(3, at => if listed.has(at) != is_without {
    line.tags[at]
  } else {
    0
  }))

  groups.map((tags, members) => {
    numbers = members.filter_map(member => member.cell.number).sorted()
    if members.all(member => member.cell == missing()) { return Line { tags, cell: missing() } }
    if numbers.is_empty() { return Line { tags, cell: cell_of(F64.nan()) } }

    number = match name {
      "sum" => math.exact_sum(numbers)
      "avg" =>
        (math.exact_sum(numbers) / F64(numbers.size)).clamp(numbers[0], numbers[numbers.size - 1])
      "min" => numbers[0]
      "max" => numbers[numbers.size - 1]
      else => F64(numbers.size)
    }

    is_complete = members.all(member => member.cell.status == "complete")
      and strays.all(stray => stray.telling.any(at => stray.tags[at] != tags[at]))
    Line { tags, cell: cell_of(number, is_complete) }
  })
}

// A state is a cell too. One that's met has a number, and the others are "clear" or "unknown".
fn judge(symbol: Str, left: Cell, right: Cell) -> Cell {
  statuses = [left.status, right.status]
  is_complete = statuses.all(status => status == "complete")
  (clear, unknown) =
    (Cell { number: none, status: "clear" }, Cell { number: none, status: "unknown" })
  if statuses.has("clear") { return clear }

  (some(a), some(b)) = (left.number, right.number) else return unknown
  holds = symbol == "and" or symbol.has(if a == b { '=' } else if a < b { '<' } else { '>' })
  if holds { cell_of(a, is_complete) } else if is_complete { clear } else { unknown }
}

fn calculate(symbol: Str, left: Cell, right: Cell) -> Cell {
  if not "+-*/".contains(symbol) { return judge(symbol, left, right) }
  if left == missing() or right == missing() { return missing() }

  (a, b) = (left.number else F64.nan(), right.number else F64.nan())
  number = match symbol {
    "+" => a + b
    "-" => a - b
    "*" => a * b
    else => a / b
  }

  cell_of(number, left.status == "complete" and right.status == "complete")
}

fn compared_labels(clause: Text?, listed: [Int], left: [Int], right: [Int]) -> List<Int> {
  shared = [0, 1, 2].filter(at => left.has(at) and right.has(at))
  word = clause else return shared
  if word == "on" {
    if listed.any(at => not shared.has(at)) { fail Refusal.unknown_label }
    return copy listed
  }

  if listed.any(at => not (left + right).has(at)) { fail Refusal.unknown_label }
  shared.filter(at => not listed.has(at))
}

fn examples(lines: [Line]) -> List<Text> {
  shown = lines.first_items(8).map(line => "  {tags_text(line.tags)}")
  if lines.size > 8 { shown + ["  and {lines.size - 8} more"] } else { shown }
}

fn clash_side(side: Str, lines: [Line]) -> List<Text> {
  differing = [0, 1, 2].filter(at => Set.of(lines.map(line => line.tags[at])).size > 1)
  ["on the {side}, they differ in {list_text(differing)}:"] + examples(lines)
}

fn clash(symbol: Str, column: Int, compared: [Int], left: [Line], right: [Line]) -> Remark {
  key = List.filled_by(3, at => if compared.has(at) { left[0].tags[at] } else { 0 })
  Remark {
    column,
    width: symbol.size,
    message: "`{symbol}` is ambiguous: {left.size} series on its left match {right.size} on its right",
    details: ["they match on {tags_text(key)}"]
      + clash_side("left", left)
      + clash_side("right", right)
      + ["to leave one series on a side, filter it or wrap it in `sum without (...)`"],
  }
}

fn unpaired(compared: [Int], own: [Line], others: [Line]) -> List<Line> {
  own.filter(line => others.all(other => compared.any(at => line.tags[at] != other.tags[at])))
}

fn left_out(
  symbol: Str,
  column: Int,
  compared: [Int],
  left: [Line],
  right: [Line],
) -> List<Remark> {
  var remarks = List<Remark>()
  for (side, own, others) in [("left", left, right), ("right", right, left)] {
    alone = unpaired(compared, own, others)
    if alone.is_empty() { continue }

    remarks.push(Remark {
      column,
      width: symbol.size,
      message: "`{symbol}` leaves out {alone.size} series on its {side} with no partner on "
        + list_text(compared),
      details: examples(alone),
    })
  }

  remarks
}

fn combine(
  symbol: Str,
  column: Int,
  compared: [Int],
  left: [Line],
  right: [Line],
  on_left: [Int],
  on_right: [Int],
) -> List<Line> {
  var lines = List<Line>()
  for a in left {
    for b in right {
      if compared.any(at => a.tags[at] != b.tags[at]) { continue }

      lefts = left.filter(other => compared.all(at => other.tags[at] == b.tags[at]))
      rights = right.filter(other => compared.all(at => other.tags[at] == a.tags[at]))
      if lefts.size > 1 and rights.size > 1 {
        fail Refusal.ambiguous(clash(symbol, column, compared, lefts, rights))
      }

      tags = List.filled_by(3, at => if rights.size > 1 {
        if on_right.has(at) { b.tags[at] } else { a.tags[at] }
      } else {
        if on_left.has(at) { a.tags[at] } else { b.tags[at] }
      })

      lines.push(Line { tags, cell: calculate(symbol, a.cell, b.cell) })
    }
  }

  lines
}

// Two series that matched just each other, and a label that they differ in.
data Doubt { label: Int, symbol: Text, column: Int, left: Tags, right: Tags }

fn doubts_of(
  symbol: Str,
  column: Int,
  compared: [Int],
  left: [Line],
  right: [Line],
  shared: [Int],
) -> List<Doubt> {
  var doubts = List<Doubt>()
  for line in left {
    lefts = left.filter(other => compared.all(at => other.tags[at] == line.tags[at]))
    rights = right.filter(other => compared.all(at => other.tags[at] == line.tags[at]))
    ([a], [b]) = (lefts, rights) else continue
    for label in shared.filter(at => a.tags[at] != b.tags[at]) {
      doubts.push(Doubt { label, symbol, column, left: a.tags, right: b.tags })
    }
  }

  doubts
}

fn refuse_doubts(doubts: [Doubt], used: [Int], use: Str) {
  remarks = doubts.filter(doubt => used.has(doubt.label)).map(doubt => Remark {
    column: doubt.column,
    width: doubt.symbol.size,
    message: "`{doubt.symbol}` leaves the label {names[doubt.label]} in doubt, and {use} it",
    details: [
      "it matches one series with just one, and they differ in {names[doubt.label]}:",
      "  {tags_text(doubt.left)}",
      "  {tags_text(doubt.right)}",
      "to say whose {names[doubt.label]} you mean, drop it from one side with `sum without (...)`",
    ],
  })

  if not remarks.is_empty() { fail Refusal.in_doubt(remarks) }
}

// Sorts by each label's name and then its value, as text.
fn in_order(lines: [Line]) -> List<Line> {
  lines.sorted_by(
    line => [0, 1, 2].filter(at => line.tags[at] != 0).map(at => (at, tag_text(line.tags[at])))
  )
}

// Works out a query at one moment, and collects its warnings, the series that it leaves out and the
// labels that are in doubt.
data Run {
  all: List<Series>,
  now: Int,
  lookback: Int,
  warnings: List<Remark> = [],
  strays: List<Stray> = [],
  doubts: List<Doubt> = [],
}

// `column` is where the tree's text starts in the query.
fn Run.evaluate(edit self, tree: Tree, column: Int) -> List<Line> {
  end = column + tree.text().size
  first_doubt = @doubts.size
  in_order(match tree {
    :number(number) => [Line { tags: [0, 0, 0], cell: cell_of(F64(number)) }]
    :select(metric, filters, measure, window) => {
      if measure is some(name) and name != "slope" and kind_of(metric) == "gauge" {
        fail Refusal.rate_of_gauge
      }

      lines = @all.filter(series => series.metric == metric).map(series => Line {
        tags: series.tags,
        cell: read_series(series, measure, window, @now, @lookback),
      })

      if filters.any(filter => not has_label(lines, filter.label)) { fail Refusal.unknown_label }

      chosen = lines.filter(line => filters.all(filter => passes(line.tags, filter)))
      if chosen.is_empty() {
        @warnings.push(Remark {
          column: column + (measure.map(name => name.size + 1) else 0),
          message: "no series of {metric} has these labels",
          details: [],
        })
      }

      chosen
    }
    :aggregate(name, is_without, listed, inner) => {
      first_inside = @strays.size
      lines = @evaluate(inner, end - 1 - inner.text().size)
      if listed.any(at => not inner.labels(@all).has(at)) { fail Refusal.unknown_label }

      refuse_doubts(@doubts.split_off(first_doubt), tree.labels(@all), "`{name}` keeps")
      for edit stray in @strays[first_inside..] {
        stray.telling.retain(at => listed.has(at) != is_without)
      }

      aggregate(name, is_without, listed, lines, @strays[first_inside..])
    }
    :binary(symbol, clause, listed, left, right) => {
      lefts = @evaluate(left, column)
      rights = @evaluate(right, end - right.text().size)
      (on_left, on_right) = (left.labels(@all), right.labels(@all))
      compared = compared_labels(clause, listed, on_left, on_right)
      symbol_column = column + left.text().size + 1
      lines = combine(symbol, symbol_column, compared, lefts, rights, on_left, on_right)
      refuse_doubts(@doubts[first_doubt..], compared, "`{symbol}` compares")
      if lefts.is_empty() or rights.is_empty() { return [] }

      shared = on_left.filter(at => on_right.has(at))
      @doubts.append(doubts_of(symbol, symbol_column, compared, lefts, rights, shared))
      @warnings.append(left_out(symbol, symbol_column, compared, lefts, rights))
      for line in unpaired(compared, lefts, rights) + unpaired(compared, rights, lefts) {
        @strays.push(Stray { tags: line.tags, telling: compared })
      }

      lines
    }
    :negated(inner) => @evaluate(inner, column + 1).map(line => Line {
      ..line,
      cell: Cell { ..line.cell, number: line.cell.number.map(number => -number) },
    })
    :grouped(inner) => @evaluate(inner, column + 1)
  })
}

pub data Answer { now: Int, lines: List<Line>, warnings: List<Remark> }

pub fn answer(tree: Tree, all: [Series], now: Int, lookback: Int, column: Int = 1) -> Answer {
  var run = Run { all, now, lookback }
  lines = run.evaluate(tree, column)
  Answer { now, lines, warnings: run.warnings }
}

// Returns (second, labels, cell) for each series.
pub fn Answer.csv_rows(self) -> List<(Int, Text, Cell)> {
  @lines.map(line => (@now, tags_text(line.tags), line.cell))
}

fn Cell.text(self) -> Text {
  number = @number else return if @status == "missing" { "no data" } else { "undefined" }
  mark = if @status == "partial" { "*" } else { "" }
  if number == 0.0 { return mark + "0" }
  mark + if number.abs() < 1e5 { printf.format_double(number, 'g', 6) } else { number.to_fixed(0) }
}

fn time_text(second: Int) -> Text { "1970-01-01T00:00:{second.zero_pad(2)}Z" }

fn aligned(rows: [List<Text>], is_right: fn(Int) -> Bool) -> Text {
  var text = ""
  for row in rows {
    cells = List.filled_by(row.size, at => {
      width = rows.map(other => other[at].size).max() else 0
      if is_right(at) { row[at].pad_start(width) } else { row[at].pad_end(width) }
    })

    text.add("{cells.join("  ").trim_end()}\n")
  }

  text
}

fn footnote(cells: [Cell]) -> Text {
  if cells.all(cell => cell.status != "partial") { return "" }
  "* partial: worked out with some data missing\n"
}

// The first `left_columns` columns are aligned left, and the rest right.
fn table_text(rows: [List<Text>], left_columns: Int, answers: [Answer]) -> Text {
  if answers[0].lines.is_empty() { return "no series\n" }

  aligned(rows, at => at >= left_columns)
    + footnote(answers.flat_map(answer => answer.lines.map(line => line.cell)))
}

pub fn moment_table(answer: Answer) -> Text {
  used = [0, 1, 2].filter(at => has_label(answer.lines, at))
  heading = used.map(at => names[at]) + [time_text(answer.now)]
  rows = answer.lines.map(line => used.map(at => tag_text(line.tags[at])) + [line.cell.text()])
  table_text([heading] + rows, used.size, [answer])
}

pub fn period_table(answers: [Answer]) -> Text {
  lines = answers[0].lines
  headings = [0, 1, 2]
    .filter(at => has_label(lines, at))
    .map(at => [names[at]] + lines.map(line => tag_text(line.tags[at])))
  rows = answers.map(answer => [time_text(answer.now)] + answer.lines.map(line => line.cell.text()))
  table_text(headings + rows, 1, answers)
}

pub fn Remark.text(self, severity: Str, query: Str) -> Text {
  "{severity} at 1:{@column}: {@message}\n"
    + "  | {query}\n"
    + "  | {" ".repeat(@column - 1)}{"^".repeat(@width)}\n"
    + @details.map(detail => "  {detail}\n").join("")
}

// The times are in seconds.
pub data Episode { tags: Tags, from: Int, to: Int, peak: Cell, at: Int? }

pub data Listing { episodes: List<Episode>, series_count: Int, warnings: List<Remark> }

// Returns the first and last of the cells around `at` that all pass the test.
fn run_around(cells: [Cell], at: Int, belongs: fn(Cell) -> Bool) -> (Int, Int) {
  var first = at, last = at
  while first > 0 and belongs(cells[first - 1]) { first -= 1 }
  while last < cells.size - 1 and belongs(cells[last + 1]) { last += 1 }
  (first, last)
}

// Asks about each moment by itself, and then looks both ways from each step of each series.
pub fn Search.listing(self, all: [Series], moments: [Int], lookback: Int) -> Listing {
  answers = moments.map(now => answer(@tree, all, now, lookback, "when ".size + 1))
  least = @seconds else 0
  if least > moments[moments.size - 1] - moments[0] { fail Refusal.for_too_long }

  var episodes = List<Episode>()
  for step, now in moments {
    for series, line in answers[step].lines {
      if line.cell.status == "clear" { continue }

      cells = answers.map(other => other.lines[series].cell)
      is_met = line.cell.number is not none
      (first, last) = run_around(cells, step, cell => if is_met {
        cell.number is not none
      } else {
        cell.status == "unknown"
      })

      (start, end) = run_around(cells, step, cell => cell.status != "clear")
      if first != step or moments[end] - moments[start] < least { continue }

      own = cells[first..last + 1]
      numbers = own.filter_map(cell => cell.number)
      number = if @first_symbol.has('>') { numbers.max() } else { numbers.min() }
      status = if own.any(cell => cell.status == "partial") { "partial" } else { line.cell.status }
      at = numbers.find_where(other => other == number).map(offset => moments[first + offset])
      episodes.push(Episode {
        tags: line.tags,
        from: now,
        to: moments[last],
        peak: Cell { number, status },
        at,
      })
    }
  }

  Listing { episodes, series_count: answers[0].lines.size, warnings: answers[0].warnings }
}

// Returns the labels and the three times of each episode, and its peak.
pub fn Listing.csv_rows(self) -> List<(List<Text>, Cell)> {
  @episodes.map(episode => {
    at = episode.at.map(second => time_text(second)) else ""
    ([tags_text(episode.tags), time_text(episode.from), time_text(episode.to), at], episode.peak)
  })
}

pub fn Listing.table_text(self) -> Text {
  if @series_count == 0 { return "no series\n" }
  if @episodes.is_empty() { return "no episodes\n" }

  used = [0, 1, 2].filter(at => @episodes.any(episode => episode.tags[at] != 0))
  rows = @episodes.map(
    episode => used.map(at => tag_text(episode.tags[at])) + [
      time_text(episode.from),
      time_text(episode.to),
      if episode.at is none { "unknown" } else { episode.peak.text() },
      episode.at.map(second => time_text(second)) else "",
    ]
  )
  heading = used.map(at => names[at]) + ["from", "to", "peak", "at"]
  aligned([heading] + rows, at => at == used.size + 2)
    + footnote(@episodes.map(episode => episode.peak))
}
