// The labels that tell one series from another.

// Sorted by name, so that equal sets are equal values however they were written.
pub type Labels { pairs: List<(Text, Text)> }

pub Labels is Ordered

pub fn Labels.empty() -> Labels { Labels { pairs: [] } }

// An empty value is the same as not having the label.
pub fn Labels.of(values: Map<Text, Text>) -> Labels {
  pairs = values.map((name, value) => (name, value)).filter(pair => not pair.1.is_empty())
  Labels { pairs: pairs.sorted() }
}

// Returns "" for a label that isn't there.
pub fn Labels.value(self, name: Str) -> Str {
  for pair in @pairs {
    if pair.0 == name { return pair.1 }
  }

  ""
}

pub fn Labels.only(self, names: [Text]) -> Labels {
  Labels { pairs: @pairs.filter(pair => names.has(pair.0)) }
}

pub fn Labels.without(self, names: [Text]) -> Labels {
  Labels { pairs: @pairs.filter(pair => not names.has(pair.0)) }
}

pub fn Labels.plus(self, others: Labels) -> Labels {
  require others.pairs.all(pair => @value(pair.0).is_empty())

  Labels { pairs: (@pairs + others.pairs).sorted() }
}

// Writes the labels as a file or a query would.
pub fn Labels.written(self) -> Text {
  "\{" + @pairs.map(((name, value)) => "{name}={quoted(value)}").join(", ") + "}"
}

fn quoted(value: Str) -> Text {
  "\"" + value.replace("\\", "\\\\").replace("\"", "\\\"") + "\""
}

// Returns each name that any of the sets has, in alphabetical order.
pub fn names_in(sets: [Labels]) -> List<Text> {
  var names = Set<Text>()
  for labels in sets {
    for pair in labels.pairs { names.add(pair.0) }
  }

  names.keys().sorted()
}

test "order and empty values don't matter" {
  labels = Labels.of(Map.of_pairs([("region", "eu"), ("zone", ""), ("host", `a"b`)]))
  expect labels == Labels.of(Map.of_pairs([("host", `a"b`), ("region", "eu")]))
  expect labels.written() == `{host="a\"b", region="eu"}`
  expect labels.value("region") == "eu" and labels.value("zone") == ""
  expect labels.only(["region", "zone"]).written() == `{region="eu"}`
  expect names_in([labels, Labels.empty(), labels]) == ["host", "region"]
}
