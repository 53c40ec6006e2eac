// The measurements that queries run on, and the file format that they're read from:
//
//     counter requests{host="web1", region="eu"}
//       2027-01-05T10:00:00Z 120
//       2027-01-05T10:00:15Z 135
import scan
import ./labels { Labels, names_in }
import ./syntax
import ./timeline { Finite, Sample, TimeRange, Timeline, has_no_negatives }

pub type Kind = counter | gauge
pub data Series { labels: Labels, timeline: Timeline }

// The series are in the order of their labels.
pub type Metric { pub readonly kind: Kind, pub readonly series: List<Series> }
  claim if @kind == :counter {
    every series in @series { has_no_negatives(series.timeline.samples) }
  }
  claim @series.all_distinct(series => series.labels)

fn Metric.add(edit self, take series: Series) {
  proved require @kind == :gauge or has_no_negatives(series.timeline.samples)
  proved require every known in @series { known.labels != series.labels }

  claim @kind == old @kind and identical(@series, old @series + [old series])

  @series.push(series)
}

pub spec fn Metric.has_label(self, name: Text) -> Bool {
  any series in @series { not series.labels.value(name).is_empty() }
}

// Returns each name that any of the series has, in alphabetical order.
pub fn Metric.label_names(self) -> List<Text> {
  claim every name: Text { result.has(name) == @has_label(name) }

  names_in(@series.map(series => series.labels))
}

pub data Dataset { metrics: Map<Text, Metric> }

// Returns none if there are no samples.
pub fn Metric.time_range(self) -> TimeRange? {
  covering(@series.filter_map(series => series.timeline.time_range()))
}

pub fn Dataset.time_range(self) -> TimeRange? {
  covering(@metrics.filter_map((_, metric) => metric.time_range()))
}

fn covering(ranges: [TimeRange]) -> TimeRange? {
  TimeRange {
    first: try ranges.map(range => range.first).min(),
    last: try ranges.map(range => range.last).max(),
  }
}

pub data BadData { message: Text }

data Header { kind: Kind, name: Text, labels: Labels }

// Collects the lines of any number of files. A series may be in several pieces.
pub type Loader {
  kinds: Map<Text, Kind> = Map(),
  positions: Map<(Text, Labels), Size> = Map(),
  pending: List<PendingSeries> = [],
  current: Size? = none,  // the position in `pending` of the series that samples are added to
}
  claim every at, series in @pending {
    @kinds.get(series.header.name) == series.header.kind
      and @positions.get((series.header.name, series.header.labels)) == at
  }
  claim every series in @pending { series.is_allowed() }

data PendingSeries { header: Header, samples: List<Sample> }

spec fn PendingSeries.is_allowed(self) -> Bool {
  @header.kind == :gauge or has_no_negatives(@samples)
}

pub fn Loader.new() -> Loader { Loader {} }

// Keeps a file that has lost its first line from adding samples to the previous file's series.
pub fn Loader.start_file(edit self) { @current = none }

pub fn Loader.add_line(edit self, bytes: [u8]) {
  line = (bytes.utf8() else fail BadData { message: "this line isn't UTF-8" }).trim()
  first = line.get(0) else return
  if first == '#' { return }
  if first.is_letter() {
    header = parse_header(line) catch e { fail BadData { message: e.message } }
    return @start_series(header)
  }

  at = @current
    else fail BadData { message: "this sample comes before any `counter` or `gauge` line" }
  edit series = @pending[at]
  series.samples.push(parse_sample(line, series.header.kind))
}

fn Loader.start_series(edit self, take header: Header) {
  kind = @kinds.get_or_insert(header.name, header.kind)
  if kind != header.kind {
    fail BadData { message: "{header.name} was a {kind.name} before" }
  }

  at = @positions.get_or_insert((header.name, header.labels), @pending.size)
  if at == @pending.size { @pending.push(PendingSeries { header, samples: [] }) }
  @current = at
}

pub fn Loader.finish(take self) -> Dataset {
  spec kinds = @kinds
  prove @pending.all_distinct(series => (series.header.name, series.header.labels))
  var pending = take @pending, metrics = Map<Text, Metric>()
  pending.sort_by(series => (series.header.name, series.header.labels))
  spec all = pending
  prove all.all_distinct(series => (series.header.name, series.header.labels))
  prove every series in all {
    kinds.get(series.header.name) == series.header.kind and series.is_allowed()
  }

  for at, series in take pending {
    invariant every name, metric in metrics { kinds.get(name) == metric.kind }
    invariant every name, metric in metrics {
      every known in metric.series {
        every later in at..all.size {
          all[later].header.name != name or all[later].header.labels != known.labels
        }
      }
    }

    PendingSeries { header, samples } = take series
    timeline = Timeline.of(samples) catch conflict {
      fail BadData {
        message: "{header.name}{header.labels.written()} has two values at "
          + "{syntax.format_time(conflict.first.time)}: "
          + "{conflict.first.value} and {conflict.second.value}",
      }
    }

    edit metric = metrics.get_or_insert(header.name, Metric { kind: header.kind, series: [] })
    metric.add(Series { labels: header.labels, timeline })
  }

  Dataset { metrics }
}

fn parse_header(line: Str) -> Header {
  var input = scan.new(line, syntax.comments), values = Map<Text, Text>()
  kind = Kind.from_name(input.eat_word(syntax.name_bytes))
    else fail input.error("expected `counter`, `gauge` or a sample")
  name: Text = syntax.read_name(edit input, "a metric's name")
  if input.eat_token("\{") {
    syntax.read_list(edit input, "}", rest => {
      label: Text = syntax.read_name(edit rest, "a label's name")
      if values.has(label) { fail rest.error("the label {label} is given twice") }
      rest.expect_token("=")
      values[label] = syntax.read_string(edit rest)
    })
  }

  input.expect_end()
  Header { kind, name, labels: Labels.of(values) }
}

fn parse_sample(line: Str, kind: Kind) -> Sample {
  claim if succeeds and kind == :counter { result.value >= 0.0 }

  var words = line.cut('#').0.words()
  (some(time_text), some(value_text), none) = (words.next(), words.next(), words.next())
    else fail BadData { message: "expected a time and a value" }
  time = syntax.parse_time(time_text) catch e { fail BadData { message: "expected {e.expected}" } }
  value: Finite = value_text.to_float()
    else fail BadData { message: "expected a number (if there's no value, leave the line out)" }
  if kind == :counter and value < 0.0 { fail BadData { message: "a counter can't be negative" } }

  Sample { time, value }
}
