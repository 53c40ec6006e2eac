// Tests of the planner on made-up measurements and queries.
import random { Rng }
import ./dataset { Dataset, load }
import ./labels { Labels, names_in }
import ./model
import ./plan { answer_to, shown }
import ./value { Value }

fn load_made_up(edit rng: Rng, all: [model.Series]) -> Dataset {
  (one, two) = model.make_files(edit rng, all)
  load([one, two])
}

// Returns the warnings and series of an answer, or else where it failed, with no sign of the
// filler.
fn without_filler(edit rng: Rng, all: [model.Series], text: Str) -> List<Text> {
  measurements = load_made_up(edit rng, all)
  answer = answer_to(text, measurements, 6, 1s) catch e { return ["error at {e.span.start}"] }
  series = answer.series.map(((labels, value)) => {
    filled = names_in([labels]).filter(name => labels.value(name) == "{model.filler}")
    "{labels.without(filled).written()}={shown(value)}"
  })

  answer.warnings.map(warning => "{warning.span.start}: {warning.message}") + series.sorted()
}

// This asks the program twice, so it doesn't rest on the model's reading of the rules.
test "lacking a label is the same as having some other value for it" (seed: u64) {
  var rng = random.new(seed)
  for _ in 0..20 {
    all = model.make_series(edit rng)
    text = model.make_tree(edit rng, 3).text()

    // The spaces keep each operator at the same position in both queries.
    expect without_filler(edit rng, all, text.replace(`""`, `""   `))
      == without_filler(edit rng, model.filled_in(all), text.replace(`""`, "\"{model.filler}\""))
  }
}

// Returns the value of each series, or none if the query is refused.
fn values_of(text: Str, measurements: Dataset) -> Map<Labels, Value>? {
  answer = answer_to(text, measurements, 6, 6s) catch _ { return none }
  Map.of_pairs(answer.series)
}

// This also asks twice, and knows nothing of the rule for which groups a series may belong to.
test "a complete number is the same as if no series had lost its partner" (seed: u64) {
  var rng = random.new(seed)
  measurements = load_made_up(edit rng, model.make_series(edit rng))
  for _ in 0..50 {
    var text = "x + HOLE"
    for _ in 0..=rng.below(3) { text = model.make_wrapper(edit rng, text) }
    whole = values_of(text.replace("HOLE", "x"), measurements) else continue

    for fewer in [`x{a!="2"}`, `x{b!="2"}`, `x{b!=""}`] {
      answer = values_of(text.replace("HOLE", fewer), measurements) else continue
      for labels, value in answer {
        :known(number, :complete) = value else continue

        // The other may be marked, if the series goes on to lack a partner further out.
        expect whole.get(labels) is some(:known(expected, _)) and number == expected
      }
    }
  }
}

const bit_metrics: List<Text> = ["p", "q", "r", "s"]

// Gives each series a bit of its own, so that adding them up shows which ones were matched.
fn make_bits(edit rng: Rng) -> Dataset {
  var saved = "", bit = 1
  for metric in bit_metrics {
    all = List.filled_by(3, _ => ["a", "b"].map(name => "{name}=\"{"1".repeat(rng.below(3))}\""))
    for labels in Set.of(all[rng.below(3)..]) {
      saved.add("gauge {metric}\{{labels.join(", ")}}\n6 {bit}\n")
      bit *= 2
    }
  }

  load([saved])
}

// Returns a query that adds up the metrics, and the same one with some filters.
fn make_addition(edit rng: Rng, metrics: [Text]) -> (Text, Text) {
  if metrics is [metric] {
    filters = ["", "", `{a!="1"}`, `{b!="1"}`, `{a="1"}`, `{b=""}`]
    return (metric, metric + filters[rng.below(filters.size)])
  }

  cut = 1 + rng.below(metrics.size - 1)
  left = make_addition(edit rng, metrics[..cut])
  right = make_addition(edit rng, metrics[cut..])
  clause = ["", "on ()", "on (a)", "ignoring (a)"][rng.below(4)]
  ("({left.0} + {clause} {right.0})", "({left.1} + {clause} {right.1})")
}

// This asks twice too, and knows nothing of labels in doubt. A filter inside one operator makes
// series lose their partners at the next.
test "a filter never makes a number match another series or count in another group" (seed: u64) {
  var rng = random.new(seed)
  measurements = make_bits(edit rng)
  for _ in 0..100 {
    (whole, filtered) = make_addition(edit rng, bit_metrics[rng.below(3)..])
    all = values_of(whole, measurements) else continue
    fewer = values_of(filtered, measurements) else continue
    expect fewer.all((_, value) => all.values().has(value))

    for name in ["a", "b"] {
      groups = values_of("max by ({name}) ({filtered})", measurements) else continue
      for group, highest in groups {
        expect all.any(
          (labels, value) => labels.only([name]) == group
            and value.marked_if(true) == highest.marked_if(true)
        )
      }
    }
  }
}

// Few made-up queries use a label in doubt, so this plans many more than src/runs does. Returns
// the first line of each error about one.
fn compare_doubts_with_model(seed: u64) -> List<Text> {
  var rng = random.new(seed), errors = List<Text>()
  all = model.make_series(edit rng)
  measurements = load_made_up(edit rng, all)
  for _ in 0..50 {
    (values, search) = (model.make_tree(edit rng, 3), model.make_search(edit rng))
    for (start, tree) in [("", values), ("when ", search.tree)] {
      text = start + tree.text()
      var error: Text? = none
      _ = answer_to(text, measurements, 6, 1s) catch e { error = e.render("error", text) }
      _ = model.answer(tree, all, 6, 1, start.size + 1) catch refusal {
        shown_error = error else ""
        if refusal is :in_doubt(doubts) {
          expect doubts.any(doubt => doubt.text("error", text) == shown_error + "\n")
          errors.push(shown_error.cut('\n').0)
        } else {
          expect error is not none and not shown_error.contains("in doubt")
        }

        continue
      }

      expect error is none
    }
  }

  errors
}

test "a label in doubt refuses just the queries that it does in the model" (seed: u64) {
  _ = compare_doubts_with_model(seed)
}

test "the made-up queries reach each way to raise a doubt and to run into one" {
  errors = List.filled_by(200, seed => compare_doubts_with_model(u64(seed))).join([])
  for part in [
    "`/` leaves", "`>` leaves", "`and` leaves", "`/` comp", "`>` comp", "`and` comp", "keeps",
  ] {
    expect errors.any(error => error.contains(part))
  }
}
