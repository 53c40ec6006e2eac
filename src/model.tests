// A slow and obvious version of the language, written from README.md. It shares no code with the
// program. It also makes up the measurements and the queries that main.tests compares them on.
import math
import random { Rng }

// The values of the labels a, b and c. 0 means that the series doesn't have that label.
type Tags = List<Int>

const names: List<Text> = ["a", "b", "c"]

// The samples are (second, value), in no order.
pub data Counter { metric: Text, tags: Tags, samples: List<(Int, Int)> }

pub type Tree =
  | number(Int)
  | select(metric: Text, measure: Text?, window: Int)
  | aggregate(name: Text, is_without: Bool, listed: List<Int>, Tree)
  | binary(symbol: Text, clause: Text?, listed: List<Int>, Tree, Tree)

fn pick(edit rng: Rng, choices: [Str]) -> Text { choices[rng.below(choices.size)] }

fn some_labels(edit rng: Rng) -> List<Int> { [0, 1, 2].filter(_ => rng.below(3) == 0) }

// Most of x's series have a and b, and most of y's have a and c.
pub fn make_counters(edit rng: Rng) -> List<Counter> {
  var counters = List<Counter>()
  for (metric, own) in [("x", 1), ("y", 2)] {
    for _ in 0..=rng.below(5) {
      tags = List.filled_by(3, at => {
        is_usual = at == 0 or at == own
        if is_usual == (rng.below(8) > 0) { 1 + rng.below(2) } else { 0 }
      })

      if counters.any(other => other.metric == metric and other.tags == tags) { continue }

      seconds =
        List.filled_by(12, second => second).filter(second => second == 6 or rng.below(2) == 0)
      samples = seconds.map(second => (second, rng.below(6)))
      counters.push(Counter { metric, tags, samples })
    }
  }

  counters
}

pub fn make_tree(edit rng: Rng, depth: Int) -> Tree {
  match if depth == 0 { rng.below(3) } else { rng.below(10) } {
    0 if rng.below(2) == 0 => :number(rng.below(3))
    0 | 1 => :select(pick(edit rng, ["x", "y"]), none, 0)
    2 => :select(
      pick(edit rng, ["x", "y"]),
      pick(edit rng, ["rate", "increase", "resets"]),
      1 + rng.below(6),
    )
    3..=5 => {
      name = pick(edit rng, ["sum", "avg", "min", "max", "count"])
      :aggregate(name, rng.below(2) == 0, some_labels(edit rng), make_tree(edit rng, depth - 1))
    }
    else => {
      symbol = pick(edit rng, ["+", "-", "*", "/"])
      clause = if rng.below(4) == 0 { some(pick(edit rng, ["on", "ignoring"])) } else { none }
      listed = some_labels(edit rng)
      :binary(
        symbol,
        clause,
        listed,
        make_tree(edit rng, depth - 1),
        make_tree(edit rng, depth - 1),
      )
    }
  }
}

fn tags_text(tags: Tags) -> Text {
  "\{"
    + [0, 1, 2].filter(at => tags[at] != 0).map(at => "{names[at]}=\"{tags[at]}\"").join(", ")
    + "}"
}

// Deals the samples out to two files in a random order, each under a line of its own.
pub fn make_files(edit rng: Rng, counters: [Counter]) -> (Text, Text) {
  var pieces = counters.flat_map(
    counter => counter.samples.map(
      ((second, value)) => "counter {counter.metric}{tags_text(counter.tags)}\n{second} {value}\n"
    )
  )
  rng.shuffle(edit pieces)
  cut = rng.below(pieces.size)
  (pieces[..cut].join(""), pieces[cut..].join(""))
}

fn list_text(listed: [Int]) -> Text { "(" + listed.map(at => names[at]).join(", ") + ")" }

pub fn Tree.text(self) -> Text {
  match self {
    :number(number) => "{number}"
    :select(metric, none, _) => metric
    :select(metric, some(measure), window) => "{measure}({metric}[{window}s])"
    :aggregate(name, is_without, listed, inner) =>
      "{name} {if is_without { "without" } else { "by" }} {list_text(listed)} ({inner.text()})"
    :binary(symbol, clause, listed, left, right) => {
      matching = clause.map(word => "{word} {list_text(listed)}") else ""
      "({left.text()} {symbol} {matching} {right.text()})"
    }
  }
}

pub data Cell { number: F64?, status: Text }

data Line { tags: Tags, cell: Cell }

pub type Refusal = unknown_label | ambiguous(column: Int)

pub const lookback_seconds = 1

fn cell_of(number: F64, is_complete: Bool = true) -> Cell {
  if not number.is_finite() { return Cell { number: none, status: "undefined" } }
  Cell { number, status: if is_complete { "complete" } else { "partial" } }
}

fn missing() -> Cell { Cell { number: none, status: "missing" } }

fn read_counter(counter: Counter, measure: Text?, window: Int, now: Int) -> Cell {
  reach = if measure is none { lookback_seconds } else { window }
  seen = counter.samples.filter(sample => now - reach <= sample.0 <= now).sorted()
  last = seen.last() else return missing()
  name = measure else return cell_of(F64(last.1))
  if seen.size == 1 { return missing() }

  // Each restart loses what the counter held just before it.
  var lost = List<Int>()
  for at in 1..seen.size {
    if seen[at].1 < seen[at - 1].1 { lost.push(seen[at - 1].1) }
  }

  grown = F64(last.1 - seen[0].1 + lost.sum())
  cell_of(match name {
    "resets" => F64(lost.size)
    "increase" => grown
    else => grown / F64(last.0 - seen[0].0)
  })
}

fn has_label(lines: [Line], at: Int) -> Bool { lines.any(line => line.tags[at] != 0) }

fn aggregate(name: Str, is_without: Bool, listed: [Int], lines: [Line]) -> List<Line> {
  if not lines.is_empty() and listed.any(at => not has_label(lines, at)) {
    fail Refusal.unknown_label
  }

  groups = lines.group_by(line => List.filled_by(3, at => if listed.has(at) != is_without {
    line.tags[at]
  } else {
    0
  }))

  groups.map((tags, members) => {
    numbers = members.filter_map(member => member.cell.number).sorted()
    if members.all(member => member.cell == missing()) { return Line { tags, cell: missing() } }
    if numbers.is_empty() { return Line { tags, cell: cell_of(F64.nan()) } }

    number = match name {
      "sum" => math.exact_sum(numbers)
      "avg" => math.exact_sum(numbers) / F64(numbers.size)
      "min" => numbers[0]
      "max" => numbers[numbers.size - 1]
      else => F64(numbers.size)
    }

    Line { tags, cell: cell_of(number, members.all(member => member.cell.status == "complete")) }
  })
}

fn calculate(symbol: Str, left: Cell, right: Cell) -> Cell {
  if left == missing() or right == missing() { return missing() }

  (a, b) = (left.number else F64.nan(), right.number else F64.nan())
  number = match symbol {
    "+" => a + b
    "-" => a - b
    "*" => a * b
    else => a / b
  }

  cell_of(number, left.status == "complete" and right.status == "complete")
}

fn compared_labels(clause: Text?, listed: [Int], left: [Line], right: [Line]) -> List<Int> {
  shared = [0, 1, 2].filter(at => has_label(left, at) and has_label(right, at))
  word = clause else return shared
  if word == "on" {
    if listed.any(at => not shared.has(at)) { fail Refusal.unknown_label }
    return copy listed
  }

  if listed.any(at => not has_label(left + right, at)) { fail Refusal.unknown_label }
  shared.filter(at => not listed.has(at))
}

fn combine(symbol: Str, column: Int, compared: [Int], left: [Line], right: [Line]) -> List<Line> {
  var lines = List<Line>()
  for a in left {
    for b in right {
      if compared.any(at => a.tags[at] != b.tags[at]) { continue }

      lefts = left.filter(other => compared.all(at => other.tags[at] == b.tags[at]))
      rights = right.filter(other => compared.all(at => other.tags[at] == a.tags[at]))
      if lefts.size > 1 and rights.size > 1 { fail Refusal.ambiguous(column) }

      tags = List.filled_by(3, at => if rights.size > 1 {
        if has_label(rights, at) { b.tags[at] } else { a.tags[at] }
      } else {
        if has_label(lefts, at) { a.tags[at] } else { b.tags[at] }
      })

      lines.push(Line { tags, cell: calculate(symbol, a.cell, b.cell) })
    }
  }

  lines
}

// `column` is where the tree's text starts in the query.
fn evaluate(tree: Tree, column: Int, counters: [Counter], now: Int) -> List<Line> {
  match tree {
    :number(number) => [Line { tags: [0, 0, 0], cell: cell_of(F64(number)) }]
    :select(metric, measure, window) => counters
      .filter(counter => counter.metric == metric)
      .map(counter => Line {
        tags: counter.tags,
        cell: read_counter(counter, measure, window, now),
      })
    :aggregate(name, is_without, listed, inner) => {
      start = column + tree.text().size - 1 - inner.text().size
      aggregate(name, is_without, listed, evaluate(inner, start, counters, now))
    }
    :binary(symbol, clause, listed, left, right) => {
      lefts = evaluate(left, column + 1, counters, now)
      rights = evaluate(right, column + tree.text().size - 1 - right.text().size, counters, now)
      if lefts.is_empty() or rights.is_empty() { return [] }

      compared = compared_labels(clause, listed, lefts, rights)
      combine(symbol, column + left.text().size + 2, compared, lefts, rights)
    }
  }
}

// Returns (second, labels, cell) for each series at each of the seconds.
pub fn answers(tree: Tree, counters: [Counter], seconds: [Int]) -> List<(Int, Text, Cell)> {
  seconds.flat_map(
    now => evaluate(tree, 1, counters, now).map(line => (now, tags_text(line.tags), line.cell))
  )
}
