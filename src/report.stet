// Lays out results as text.
import csv
import printf
import unicode { Align }
import ./dataset { Dataset }
import ./episode { Episode, Finding }
import ./labels { Labels, names_in }
import ./period { Period }
import ./query { listed }
import ./syntax
import ./timeline { Finite }
import ./value { Coverage, Value }

pub type Format = table | csv

pub const partial_footnote = "* partial: worked out with some data missing"

// A row for each series, and a column for each label.
pub fn moment_table(labels: [Labels], now: Moment, values: [Value]) -> Text {
  require labels.size == values.size

  names = names_in(labels)
  var rows: List<List<Text>> = [names + [syntax.format_time(now)]]
  for at, series in labels { rows.push(label_values(series, names) + [cell(values[at])]) }
  unicode.format_table(rows, List.filled(names.size, Align.left) + [Align.right])
}

// The values of all the series at one step.
pub data Row { now: Moment, values: List<Value> }

// It's partial if any of its numbers is.
pub fn Row.coverage(self) -> Coverage {
  if @values.any(value => value is :known(_, :partial)) { :partial } else { :complete }
}

// A row for each step, and a column for each series, under a heading row for each label.
pub fn period_table(labels: [Labels], steps: [Row]) -> Text {
  var rows = List<List<Text>>()
  for name in names_in(labels) {
    rows.push([name] + labels.map(series => copy series.value(name)))
  }

  for step in steps {
    rows.push([syntax.format_time(step.now)] + step.values.map(value => cell(value)))
  }

  unicode.format_table(rows, [Align.left] + List.filled(labels.size, Align.right))
}

pub fn metrics_table(measurements: Dataset) -> Text {
  var rows: List<List<Text>> = [["metric", "kind", "series", "from", "to", "labels"]]
  for name, metric in measurements.metrics {
    (from_text, to_text) = if metric.time_range() is some(range) {
      (syntax.format_time(range.first), syntax.format_time(range.last))
    } else {
      (cell(:missing), cell(:missing))
    }

    names = metric.label_names()
    rows.push([name, metric.kind.name, "{metric.series.size}", from_text, to_text, listed(names)])
  }

  unicode.format_table(rows, [:left, :left, :right])
}

pub const csv_header = "time,labels,value,status"

// A line for each series, with all of its number's digits. With no number, the cell is empty.
pub fn csv_lines(labels: [Labels], step: Row) -> Text {
  require labels.size == step.values.size

  now = syntax.format_time(step.now)
  var lines = ""
  for at, series in labels {
    (number, status): (Text, Text) = match step.values[at] {
      :known(number, coverage) => ("{number}", coverage.name)
      :missing => ("", "missing")
      :undefined => ("", "undefined")
    }

    csv.add_exact_row(edit lines, [now, csv_name(series), number, status], ',', line_ending: :lf)
  }

  lines
}

// A row for each episode, and a column for each label that those rows have.
pub fn episodes_table(labels: [Labels], findings: [Finding], period: Period) -> Text {
  shown = Set.of(findings.map(finding => finding.series))
  names = names_in(shown.map(series => labels[series]))
  var rows: List<List<Text>> = [names + ["from", "to", "peak", "at"]]
  for Finding { series, episode } in findings {
    times = [step_time(period, episode.first), step_time(period, episode.last)]
    outcome: List<Text> = if episode.peak is some(peak) {
      [cell(:known(peak.number, peak.coverage)), step_time(period, peak.step)]
    } else {
      ["unknown"]
    }

    rows.push(label_values(labels[series], names) + times + outcome)
  }

  unicode.format_table(rows, List.filled(names.size + 2, Align.left) + [Align.right])
}

pub const episodes_csv_header = "labels,from,to,peak,at,status"

pub fn episode_csv_line(labels: Labels, episode: Episode, period: Period) -> Text {
  (number, at, status): (Text, Text, Text) = if episode.peak is some(peak) {
    ("{peak.number}", step_time(period, peak.step), peak.coverage.name)
  } else {
    ("", "", "unknown")
  }

  (first, last) = (step_time(period, episode.first), step_time(period, episode.last))
  var line = ""
  csv.add_exact_row(
    edit line,
    [csv_name(labels), first, last, number, at, status],
    ',',
    line_ending: :lf,
  )
  line
}

fn step_time(period: Period, step: Int) -> Text {
  require 0 <= step < period.step_count()

  syntax.format_time(period.moment(step))
}

fn csv_name(labels: Labels) -> Text { printf.replace_control_chars(labels.written()) }

fn label_values(labels: Labels, names: [Text]) -> List<Text> {
  names.map(name => copy labels.value(name))
}

fn cell(value: Value) -> Text {
  match value {
    :known(number, :complete) => rounded(number)
    :known(number, :partial) => "*" + rounded(number)
    :missing => "no data"
    :undefined => "undefined"
  }
}

// Keeps six significant digits, or more if the whole part has more.
fn rounded(number: Finite) -> Text {
  if number == 0.0 { return "0" }  // It may be -0.
  if 1e5 <= number.abs() < 1e15 { return number.to_fixed(0) }
  printf.format_double(number, 'g', 6)
}

expect [0.1 + 0.2, -0.0, 2.0 / 3.0, 999_999.7, 123_456_789_012.0, 1e-9, -2e20].map(x => rounded(x))
  == ["0.3", "0", "0.666667", "1000000", "123456789012", "1e-09", "-2e+20"]
