// The labels that tell one series from another.

// Sorted by name, so that equal sets are equal values however they were written.
pub type Labels { pairs: List<(Text, Text)> }
  claim every later in 0..@pairs.size {
    every earlier in 0..later { @pairs[earlier].0 < @pairs[later].0 }
  }
  claim every pair in @pairs { not pair.1.is_empty() }

pub Labels is Ordered

pub fn Labels.empty() -> Labels { Labels { pairs: [] } }

// An empty value is the same as not having the label.
pub fn Labels.of(values: Map<Text, Text>) -> Labels {
  pairs = values.map((name, value) => (name, value)).filter(pair => not pair.1.is_empty())
  Labels { pairs: pairs.sorted() }
}

// Returns "" for a label that isn't there.
pub fn Labels.value(self, name: Str) -> Str {
  claim if result.is_empty() {
    every pair in @pairs { pair.0 != name }
  } else {
    any pair in @pairs { pair.0 == name and pair.1 == result }
  }

  claim every pair in @pairs {
    if pair.0 == name { pair.1 == result }
  }

  for pair in @pairs {
    if pair.0 == name { return pair.1 }
  }

  ""
}

pub fn Labels.only(self, names: [Text]) -> Labels {
  claim every name: Text {
    result.value(name) == if names.has(name) { @value(name) } else { "" }
  }

  Labels { pairs: @pairs.filter(pair => names.has(pair.0)) }
}

pub fn Labels.without(self, names: [Text]) -> Labels {
  claim every name: Text {
    result.value(name) == if names.has(name) { "" } else { @value(name) }
  }

  Labels { pairs: @pairs.filter(pair => not names.has(pair.0)) }
}

pub fn Labels.plus(self, others: Labels) -> Labels {
  require others.pairs.all(pair => @value(pair.0).is_empty())

  claim every name: Text {
    result.value(name) == if @value(name).is_empty() { others.value(name) } else { @value(name) }
  }

  Labels { pairs: (@pairs + others.pairs).sorted() }
}

// Two sets are equal just when no label tells them apart.
pub proof fn equal_by_values(a: Labels, b: Labels) {
  claim (a == b) == every name: Text { a.value(name) == b.value(name) }

  if (every name: Text { a.value(name) == b.value(name) }) {
    prove every pair in a.pairs { a.value(pair.0) == pair.1 and b.pairs.has(pair) }
    prove every pair in b.pairs { b.value(pair.0) == pair.1 and a.pairs.has(pair) }
    same_members_sorted(a.pairs, b.pairs, (x, y) => x.0 < y.0)
  }
}

// Writes the labels as a file or a query would.
pub fn Labels.written(self) -> Text {
  "\{" + @pairs.map(((name, value)) => "{name}={quoted(value)}").join(", ") + "}"
}

fn quoted(value: Str) -> Text {
  "\"" + value.replace("\\", "\\\\").replace("\"", "\\\"") + "\""
}

pub spec fn are_distinct(sets: [Labels]) -> Bool { sets.all_distinct(labels => labels) }

pub spec fn occurs_in(name: Text, sets: [Labels]) -> Bool {
  any labels in sets { not labels.value(name).is_empty() }
}

pub spec fn has_only(labels: Labels, names: [Text]) -> Bool {
  every name: Text { names.has(name) or labels.value(name).is_empty() }
}

pub spec fn have_only(sets: [Labels], names: [Text]) -> Bool {
  every labels in sets { has_only(labels, names) }
}

// Returns each name that any of the sets has, in alphabetical order.
pub fn names_in(sets: [Labels]) -> List<Text> {
  claim every name: Text { result.has(name) == occurs_in(name, sets) }

  var names = Set<Text>()
  for at, labels in sets {
    invariant every name: Text { names.has(name) == occurs_in(name, sets[..at]) }

    for done, pair in labels.pairs {
      invariant every name: Text {
        names.has(name)
          == (occurs_in(name, sets[..at])
            or any earlier in labels.pairs[..done] { earlier.0 == name })
      }

      names.add(pair.0)
    }
  }

  names.keys().sorted()
}

test "order and empty values don't matter" {
  labels = Labels.of(Map.of_pairs([("region", "eu"), ("zone", ""), ("host", `a"b`)]))
  expect labels == Labels.of(Map.of_pairs([("host", `a"b`), ("region", "eu")]))
  expect labels.written() == `{host="a\"b", region="eu"}`
  expect labels.value("region") == "eu" and labels.value("zone") == ""
  expect labels.only(["region", "zone"]).written() == `{region="eu"}`
  expect names_in([labels, Labels.empty(), labels]) == ["host", "region"]
}
