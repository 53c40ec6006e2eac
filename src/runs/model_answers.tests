// Whole runs on made-up files and queries, compared with the model.
import csv
import random
import time
import server/scenarios { CommandResult }
import ../model
import ./helpers { run_lmq }

fn read_csv(output: Str) -> List<(Int, Text, model.Cell)> {
  csv.rows(output, ',')[1..].map(row => {
    now = time.parse(row[0]) else panic("the first column is a time")
    (now.seconds(), row[1], model.Cell { number: row[2].to_float(), status: row[3] })
  })
}

fn expect_refusal(result: CommandResult, refusal: model.Refusal, query: Str) {
  expect result.exit_code == 1 and result.stdout == ""
  match refusal {
    :unknown_label => expect result.stderr.contains("has the label")
    :rate_of_gauge => expect result.stderr.contains("needs a counter, but g is a gauge")
    :for_too_long => expect result.stderr.contains("`for` is longer than")
    :ambiguous(clash) => expect result.stderr == clash.text("error", query)
    :in_doubt(doubts) => expect doubts.any(doubt => result.stderr == doubt.text("error", query))
  }
}

// Runs a made-up query across a period, where the model answers for each moment by itself, and then
// at one moment with the files swapped. Returns the kinds of answer that came up.
fn compare_with_model(seed: u64) -> List<Text> {
  var rng = random.new(seed), kinds = List<Text>()
  series = model.make_series(edit rng)
  tree = model.make_tree(edit rng, 3)
  (one, two) = model.make_files(edit rng, series)
  second = rng.below(14)
  lookback = rng.below(4)
  query = tree.text()
  options = "--lookback {lookback}s"
  period = "--from 0 --to 14 --step 3s {options}"

  as_csv = run_lmq([one, two], "{period} --format csv", [query])
  as_table = run_lmq([one, two], period, [query])
  at_moment = run_lmq([two, one], "--at {second} {options}", [query])
  answers = [0, 3, 6, 9, 12].map(now => model.answer(tree, series, now, lookback)) catch refusal {
    for result in [as_csv, as_table, at_moment] { expect_refusal(result, refusal, query) }
    if refusal is :rate_of_gauge { kinds.push("gauge") }
    if refusal is :ambiguous(_) { kinds.push("ambiguous") }
    return kinds
  }

  warnings = answers[0].warnings
  stderr = warnings.map(warning => warning.text("warning", query)).join("")
  rows = answers.flat_map(answer => answer.csv_rows())
  expect as_csv.exit_code == 0 and as_csv.stderr == stderr
  expect read_csv(as_csv.stdout) == rows
  expect as_table == CommandResult { stdout: model.period_table(answers), stderr }
  expect at_moment == CommandResult {
    stdout: model.moment_table(model.answer(tree, series, second, lookback)),
    stderr,
  }

  kinds = rows.map(row => row.2.status)
  if rows.any(row => row.2.number is not none) {
    if query.contains("slope(x") { kinds.push("slope of a counter") }
    if query.contains("slope(g") { kinds.push("slope of a gauge") }
  }

  for warning in warnings {
    kinds.push(if warning.details.is_empty() { "no series" } else { "no partner" })
  }

  kinds
}

test "answers match the model's" (seed: u64) with scenarios { _ = compare_with_model(seed) }

test "the made-up queries reach every kind of answer" with scenarios {
  var kinds = Set<Text>()
  for seed in 0..200 { kinds.extend(compare_with_model(u64(seed))) }
  expect kinds.keys().sorted() == [
    "ambiguous", "complete", "gauge", "missing", "no partner", "no series", "partial",
    "slope of a counter", "slope of a gauge", "undefined",
  ]
}

// Runs a made-up `when` query across a period or at one moment. Returns the kinds of answer that
// came up.
fn compare_episodes_with_model(seed: u64) -> List<Text> {
  var rng = random.new(seed), kinds = List<Text>()
  series = model.make_series(edit rng)
  search = model.make_search(edit rng)
  (one, two) = model.make_files(edit rng, series)
  (start, step, lookback) = (rng.below(8), 1 + rng.below(3), rng.below(4))
  is_moment = rng.below(5) == 0
  moments =
    List.filled_by(if is_moment { 1 } else { (13 - start) / step + 1 }, at => start + at * step)
  query = search.text()
  times = if is_moment { "--at {start}" } else { "--from {start} --to 13 --step {step}s" }
  options = "{times} --lookback {lookback}s"

  as_csv = run_lmq([one, two], "{options} --format csv", [query])
  as_table = run_lmq([one, two], options, [query])
  listing = search.listing(series, moments, lookback) catch refusal {
    for result in [as_csv, as_table] { expect_refusal(result, refusal, query) }
    if refusal is :for_too_long { kinds.push("too long") }
    if refusal is :ambiguous(_) { kinds.push("ambiguous") }
    return kinds
  }

  stderr = listing.warnings.map(warning => warning.text("warning", query)).join("")
  expect as_table == CommandResult { stdout: listing.table_text(), stderr }
  expect as_csv.exit_code == 0 and as_csv.stderr == stderr
  expect listing.csv_rows() == csv.rows(as_csv.stdout, ',')[1..]
    .map(row => (row[..3] + [row[4]], model.Cell { number: row[3].to_float(), status: row[5] }))

  kinds = listing.episodes.map(episode => episode.peak.status)
  if listing.episodes.is_empty() { kinds.push(as_table.stdout.trim()) }
  if stderr.contains("`and` leaves out") { kinds.push("no partner") }

  kinds
}

test "episodes match the model's" (seed: u64) with scenarios {
  _ = compare_episodes_with_model(seed)
}

test "the made-up `when` queries reach every kind of answer" with scenarios {
  var kinds = Set<Text>()
  for seed in 0..200 { kinds.extend(compare_episodes_with_model(u64(seed))) }
  expect kinds.keys().sorted() == [
    "ambiguous", "complete", "no episodes", "no partner", "no series", "partial", "too long",
    "unknown",
  ]
}
