# lmq

lmq is for an engineer who's digging through saved server measurements after an outage. You give it files
of measurements, and ask questions in a small query language: which hosts were failing, how badly, and from
when until when. It works out rates that allow for restarts, adds series up by their labels, and does
arithmetic between results, at one moment or in steps across a period.

It tries not to mislead you while you do that. Missing data is never taken for zero, and a number that was
worked out with some data missing is marked. If it's not clear which series you meant to combine, lmq
refuses the query and shows you why. Read [Limits](#limits) before you trust a quiet answer.

## Digging through an outage
Build lmq with `stet release -o out/lmq`. The file examples/outage.txt has five minutes of measurements from
three web servers. Start by asking what's in it.
```console
$ out/lmq examples/outage.txt -q :metrics
metric     kind     series  from                  to                    labels
errors     counter       4  2027-01-05T10:00:00Z  2027-01-05T10:05:00Z  code, host, region
memory_mb  gauge         3  2027-01-05T10:00:00Z  2027-01-05T10:05:00Z  host, region
requests   counter       5  2027-01-05T10:00:00Z  2027-01-05T10:05:00Z  host, method, region
```

To see what share of requests failed, you might divide one rate by the other. But web2 has two kinds of
error and two kinds of request, so lmq can't tell what to divide by what.
```console
$ out/lmq examples/outage.txt -q 'rate(errors[1m]) / rate(requests[1m])'
error at 1:18: `/` is ambiguous: 2 series on its left match 2 on its right
  | rate(errors[1m]) / rate(requests[1m])
  |                  ^
  they match on {host="web2", region="eu"}
  on the left, they differ in (code):
    {code="500", host="web2", region="eu"}
    {code="503", host="web2", region="eu"}
  on the right, they differ in (method):
    {host="web2", method="GET", region="eu"}
    {host="web2", method="POST", region="eu"}
  to leave one series on a side, filter it or wrap it in `sum without (...)`
```

Add up each side by host first, and ask about each minute. Half of web2's requests were failing at 10:03.
web3 stopped reporting, which shows as `no data`, and not as a host with no errors.
```console
$ out/lmq examples/outage.txt --from 2027-01-05T10:01:00Z --step 1m -q '100 * sum by (host) (rate(errors[1m])) / sum by (host) (rate(requests[1m]))'
host                       web1       web2     web3
2027-01-05T10:01:00Z  0.0909091  0.0909091      0.1
2027-01-05T10:02:00Z  0.0909091          5      0.1
2027-01-05T10:03:00Z  0.0833333         50  no data
2027-01-05T10:04:00Z   0.181818         10  no data
2027-01-05T10:05:00Z  0.0909091  0.0909091  no data
```

In a longer file you wouldn't want to read every step. A `when` query lists just the times when a series
crossed a limit, and those when there's no telling whether it did.
```console
$ out/lmq examples/outage.txt --from 2027-01-05T10:01:00Z --step 1m -q 'when 100 * sum by (host) (rate(errors[1m])) / sum by (host) (rate(requests[1m])) > 1 for 2m'
host  from                  to                       peak  at
web2  2027-01-05T10:02:00Z  2027-01-05T10:04:00Z       50  2027-01-05T10:03:00Z
web3  2027-01-05T10:03:00Z  2027-01-05T10:05:00Z  unknown
```

Now look for a cause. web2's memory was high from a minute before its errors rose, and by 10:04 its
counters had restarted.
```console
$ out/lmq examples/outage.txt --from 2027-01-05T10:01:00Z --step 1m -q 'when memory_mb > 1000' -q 'when max(resets(requests{host="web2"}[1m])) > 0'
host  region  from                  to                    peak  at
web2  eu      2027-01-05T10:01:00Z  2027-01-05T10:03:00Z  3980  2027-01-05T10:03:00Z
from                  to                    peak  at
2027-01-05T10:04:00Z  2027-01-05T10:04:00Z     1  2027-01-05T10:04:00Z
```

Last, see how many requests were being served each second at the end. The total has a `*`, since it had to
leave out web3.
```console
$ out/lmq examples/outage.txt -q 'sum(rate(requests[2m]))'
2027-01-05T10:05:00Z
                *205
* partial: worked out with some data missing
```

## Running it
`lmq FILE... -q QUERY` answers a query, and `-q` may be repeated. Without it, lmq prompts for queries,
or reads one from each line of standard input. Commands can go wherever queries do.

| Option | Command | Effect |
|-|-|-|
| `--at TIME` | `:at [TIME]` | Ask about one moment. The default is that of the last sample. |
| `--step 1m`, with `--from TIME` and `--to TIME` if you like | `:step 1m [FROM [TO]]` | Ask about a period. By default it runs from the first sample to the newest. |
| `--lookback 5m` | `:lookback 5m` | Set how long a sample stands for its series, and how long a silence in a window may be. The default is 5m. |
| `--format csv` | | Print a line for each series and step, with all of a number's digits. Each answer starts with its own header. |
| | `:metrics`, `:help`, `:quit` | List what the files hold, recall the syntax, or leave. |

A period stops at its last whole step. If you gave it no end, and the files' newest sample is after that
step, each query that's answered gets one warning on standard error, with both times.

It exits with 1 if a query or a command failed, with 2 for a bad option or file, and with 101 if its
output can't be written, as on a full disk. If a pipe's reader has gone, as after `| head`, it exits
quietly with 141.

## Files
```text
# A `counter` only climbs, until a restart. A `gauge` may go either way.
counter requests{host="web1", region="eu"}
  2027-01-05T10:00:00Z 90000
  1799143260 96000
gauge temperature
  2027-01-05T11:00:00+01:00 -3.5
```
A time is RFC 3339, or seconds since 1970. Leap seconds aren't taken: a time whose seconds field is 60 is
refused, here or in an option or a command. Samples may be in any order, and a series may be spread over
several files. Where a value is missing, leave out its line. A negative counter is refused, and so are
two different values for one series and time. A last line with no line break is read as it stands, but
gets a warning, since its number may have been cut short. A metric may have a function's name, such as
`slope`.

## Queries
| Write | For |
|-|-|
| `requests{region="eu", host!="web1"}` | Each series' newest sample within the lookback. `~` and `!~` take the wildcards `*` and `?`. A label that a series lacks reads as `""`. |
| `rate(requests[5m])` | A counter's growth per second. `increase` gives the growth itself, and `resets` the number of drops. |
| `slope(disk_used[10m])` | How fast any metric rose or fell, per second. It's negative if a gauge fell. |
| `sum by (region) (…)` | One series for each region. There are also `avg`, `min`, `max` and `count`, and `without (host)`. With no labels, everything is one group. |
| `a / b`, `100 * a` | Arithmetic with `+ - * /`, numbers and parentheses. |
| `a / on (host) b`, `a / ignoring (code) b` | The same, with a choice of labels to match on. |
| `when a > b and c <= d for 2m` | The episodes in which a series crossed a limit, as described below. |

**Windows** include both edges, so `[5m]` at 10:05 sees the samples at 10:00 and at 10:05. A rate is the
growth from the window's first sample to its last, divided by the time between those two. Nothing is
extrapolated, and it takes two samples. After a drop, the new value counts as growth from zero.

**A slope** is the change from the window's first sample to its last, divided by the seconds between those
two. Nothing is fitted, so a gauge that ends where it began has a slope of 0, whatever it did in between.
It takes two samples too. A counter's drop is still a restart, and not a fall: in a window where a counter
drops, its slope is its `rate`.

A `rate`, `increase`, `resets` or `slope` is partial if its window holds a silence that's longer than the
lookback: from its start to its first sample, from one sample to the next, or from its last sample to its
end.

**Matching** compares the labels that both sides have. A side has every label of its metrics that no
aggregate has dropped, whatever its filters, so if both metrics have a `canary` label, then
`errors{canary=""} / requests` still compares it. One series may match several, on either side, but several against
several is an error. A result has the labels of the side with several series, or else of the left side,
plus the single partner's for any labels that this side doesn't have. A series with no partner is left
out, with a warning. All this goes by labels alone, whether or not a series has data at that moment.

**Labels in doubt.** When an operator matches one series with just one, and they differ in a label that
both sides have, nothing says whose label you meant, so it's in doubt. That takes `on` or `ignoring`. A
lacking label reads as `""`, and comparisons and `and` are operators too. A label in doubt shows the left's
value, and stays in doubt until an aggregate drops it. If before then an operator compares it, or an
aggregate keeps it, the query fails, and the error points at the operator that matched the two series. So
if `written` is on host a1, then `sum by (host) (written - on (cluster) applied{host="a2"})` is refused. To
say that you mean a2, write `sum without (host) (written)` on the left.

**Missing data** prints as `no data`, and arithmetic on it gives `no data`. Division by zero and
overflow give `undefined`. An aggregate uses the series that have a number, and is partial if it had to
leave any out. A partial number has a `*` in a table and the status `partial` in CSV, and whatever is
computed from it is partial too. A mark never changes a number, or which series an answer has,
except that it can add a row to a list of episodes.

An aggregate is also partial if an operator anywhere inside it left out a series with no partner that
may belong to its group, even if a filter took the partner away. Such a series is only known not to
belong if it differs from the group in a label that the operator compared, and that the aggregate keeps,
as does every aggregate between the two. So if only web3 has no `used`, and it's in `us`, then
`sum by (region) (total - used)` leaves `eu` complete, but `sum by (region) (total - on (host) used)`
marks every region. `total - used` itself has no marks for this, only the warning.

## Episodes
After `when` come one or more comparisons, joined by `and` from left to right, and then `for` and a
duration if you like. A comparison is two queries with `>`, `>=`, `<` or `<=` between them, and can't go
anywhere else, even in parentheses. Comparisons and `and` match and label series as arithmetic does, and
take `on` and `ignoring`.

**States.** At each step, going by all the digits, a comparison is:
- *met* if both sides have numbers and it holds
- *clear* if both have complete numbers and it fails
- *unknown* if a side is `no data` or `undefined`, or if it fails with a partial side, which may be hiding
  trouble.

`and` is clear if either side is clear, met if both are met, and otherwise unknown.

**Rows.** An episode is a whole run of a series' met steps, or of its unknown ones, and `from` and `to`
are its first and last steps. One moment counts as a period of one step. A met episode's `peak` is the
highest number on the left of the first comparison, or the lowest if that's `<` or `<=`, and `at` is the
earliest step with that number. The peak is partial if any side of any comparison was, at any of the
episode's steps. Rows are sorted by `from`, and then by labels.

With no rows, it prints `no episodes`, or `no series` if there are none, and still exits with 0. The CSV's
columns are `labels,from,to,peak,at,status`. The status is `complete`, `partial` or `unknown`, and the
last leaves `peak` and `at` empty.

**`for`.** A series' episodes with no clear step between them form a stretch. `for 2m` keeps a stretch's
rows just if its last step is at least 2m after its first, so a gap can't hide a long outage by cutting it
up. A `for` that's negative, or longer than the time from the period's first step to its last, is an error.

## Limits
lmq gives no warning or mark for these, except where that's said.

### What a sample or a window can't show
- A restart can't be seen if the counter has caught up with its old value by the next sample.
- A new counter's first value isn't counted as growth. If `errors{code="503"}` first appears at 5000 and
  stays there, its `increase` is a complete 0.
- A silence of the lookback or less goes unmarked, so it takes a shorter lookback to find one.
- Nothing between a period's steps is seen, so a short spike can fall between two of them.
- A change between two samples only counts in a window that holds both. So `increase(errors[1m])` at steps
  of 1m can miss a whole burst or a restart, and so can a `when` that uses it. To avoid that, make the window
  at least the step plus the time between samples.
- Values are 64-bit floats. Those above 2^53 are rounded as they're read, so near 2^64 an increase of 600
  can read as 0.
- A number that was cut short at the end of a file is still used, after the warning. In a counter it can
  look like a restart.

### Filters and labels
- `!~` takes a wildcard, so with a regular expression it usually excludes nothing, and gives no warning.
  `host!~"web1|web2"` keeps both hosts. Write `host!="web1", host!="web2"` instead.
- A label that only one side has isn't compared. If no series of `errors` has a `canary` label, then
  `errors / requests` divides a host's errors by its canary's requests too.
- Two series that never overlap in time, such as two versions of a service, can still clash.
- A retired series keeps its aggregates partial, since it has no data from then on. So a `when` on them
  can't be clear without a filter that leaves the retired series out.
- A control character in a label's value is printed as U+FFFD, even in CSV, and a tab in an error as a
  space. So two series that differ only in those look alike.

### `when` queries
- `no episodes` may not cover every series. One with no partner only gets the warning: it has no row, not
  even an unknown one.
- Only the period's steps count, so `for` may drop a long outage that the period only catches the end of.
- One sample can satisfy `for`, since the lookback repeats it. A spike just before a host goes silent can
  pass `for 5m`. A shorter lookback shows that silence as unknown, though `for` still counts it.
- With the limit on the left of a comparison, the peak is the limit. `when 1000 < memory_mb` has a peak of
  1000, so write `when memory_mb > 1000`.

### Speed and memory
The samples are held in memory. Eleven million of them load in about 1.3 s and take 200 MB. A period
takes time in proportion to its steps and to the samples in each window. On that data, 1,440 steps take
3 s with a window of 5m, and 24 s with one of 6h. A counter's slope takes a little longer than its rate, and
a gauge's hardly depends on the window's length, or on any silences. A `when` query takes about as long as
its sides do, and holds its episodes in memory until the period ends. 1.4 million of them take 200 MB more as
CSV, and 600 MB more as a table.

**Series that come and go.** At each step, an aggregate of a selector, or of a function of one, skips the
series whose samples all lie before its window or all after it. On a week of 500 pods that are renamed
hourly, which makes 84,000 series, `sum(memory)` and `sum(rate(requests[5m]))` take a second or two at
`--step 1m`, wherever they are in a query. Some queries are still slow there, since they visit every series
at every step:
- A selector, or a function of one, that isn't directly inside an aggregate. `when memory > 100` and
  `sum(memory * 2)` take about five minutes, so write `2 * sum(memory)` if you can.
- An aggregate that keeps a group for each pod. `when max by (pod) (memory) > 100` takes half a minute, and
  a table of it has 850 million cells.

A series that goes and later comes back under the same labels isn't skipped in between.

## What's proved, and what's only tested
A proved rule has been checked by the compiler for every input, and a tested one only for the inputs that
the tests try. The proofs cover how an answer is worked out from the loaded samples and the parsed query.
Reading, printing and some of the hand-overs between stages are only tested. To check both, run
`stet prove --thorough` and then `stet test --thorough --scripts`.

### Proved
The files in src whose names end in `_rules` define most of the proofs' terms. "Missing" below is what prints
as `no data`.
- **Samples.** Putting a series in order loses no sample and invents none, and fails just when it has two
  values for one time. No counter that's loaded has a negative sample.
- **Selectors and windows.** A selector picks just the series that pass its filters. For each, it gives the
  newest sample within the lookback, and never one after the moment asked about. A rate or a slope uses
  just the samples in its window. These edges are exact to the microsecond.
- **Counters.** `rate`, `increase` and `resets` are only ever taken of a counter, and are never negative.
  Their numbers are as described above, and they're missing just when the window has under two samples.
- **Slopes.** A slope's number is as described above, and it's missing just when the window has under two
  samples. A counter's is never negative. A gauge's is 0 if it ends the window where it began, is never
  negative if it ends higher, and is never positive if it ends lower.
- **Aggregates.** Each series is in the one group that has its chosen labels. A group's number is the sum,
  average, minimum, maximum or count of the members that have a number, so a gap never moves it. It's
  missing just when all its members are. An average is never outside the range of its members.
- **Arithmetic** gives its operator's number, and is missing just when either side is.
- **Marks.** A mark changes no number, and `no data` and `undefined` stay as they are. A number is partial
  in just these cases:
  - a `rate`, `increase`, `resets` or `slope` whose window holds a silence longer than the lookback
  - arithmetic with a partial side
  - an aggregate with a member that's partial or has no number
  - an aggregate inside which an operator left out a series that may belong to the group, by the rule
    under "Missing data".
- **Matching.** An operator combines each two series that agree on the compared labels, once, and no
  others. A filter never changes the names of the labels that are compared. A result has the labels of the
  side with several series, or else of the left, plus the partner's for any that this side doesn't have. No
  two series of an answer have the same labels. Leaving out a series with no partner adds a warning, unless
  the other side has no series at all.
- **Labels in doubt.** An operator puts just the labels in doubt that are described above. No query that
  gets an answer compares one, or keeps one in an aggregate. Taking other series away from an operator
  leaves each of its results with the labels that it had, apart from those in doubt.
- **Clashes.** A query in which several series match several gets no numbers. Matching only fails for
  that, for an unknown label or for comparing one that's in doubt. A clash's error has the position of the
  operator that was being matched, and is made from all the series of one clash, and no others.
- **Periods.** A period has as many steps as fit. In a query without `when`, each is handed to the table
  or the CSV once and in order, at the start plus a whole number of steps, with the answer for that moment
  alone.
- **States.** The rules for matching and clashes hold for comparisons and `and` too. Both are met, clear or
  unknown just as described, so a comparison is never clear with a side that's partial or has no number. At
  each step of a period, a series has its state for that moment alone.
- **Episodes.** Each is a whole run of met steps or of unknown ones. Its peak, `at` and mark are as
  described. Without `for`, a step is in no episode if it's clear, and otherwise in exactly one. `for`
  keeps just the episodes of the stretches that are long enough, unchanged, and is refused if it's longer
  than the time from the first step to the last. Episodes are in order of their first steps.

The proofs take the library's exact sum and wildcard matching as right, and their arithmetic is that of
64-bit floats. They don't show that a query ends, or that it doesn't panic: some indexes, sizes and
preconditions are checked at run time. Nor do they lift any of the limits above.

### Only tested
- **Reading.** Tests check that files, queries, options and commands are read as described. Each sample goes
  in the right series, whatever the order of the files. A file that's cut off gets its warning, and a leap
  second is refused. Operators have the usual precedence, and each one's position is recorded.
- **Accepting and refusing.** Tests check that a valid file or query is accepted, even with a metric called
  `slope`, and that an unknown metric or label is refused outside matching.
- **Settings.** Tests check that a query is run with the moment, period and lookback that you set, or with
  their defaults, and that a period which stops before the newest sample gets its warning.
- **Filters and lost partners.** Tests on generated queries check that across a whole query, a filter never
  makes a number match a different series or count in a different group. They also check that enough groups
  are marked, so that taking partners away changes no number that's still called complete.
- **Huge averages.** Tests check the average of numbers whose sum overflows.
- **Hand-overs.** Tests check that a session passes each query on to be planned, and its plan on to be
  printed, and that an operator's error and warnings are passed on unchanged. In a `when` query, they check
  that `for` and the series' states are passed on to be listed, and that the list is printed with each
  episode's labels and times.
- **Order.** Tests check the order of series, and that of episodes which start together.
- **Errors and warnings.** Tests check their text, and that they're shown. That includes which series a
  warning names, the warning for filters that leave no series, and which operator and series are shown for a
  label in doubt.
- **Printing.** Tests check rounding, `no data`, the `*` mark, its footnote and the CSV's status.
- **Speed.** The scripts in test/ run large inputs, and check that silences and renamed series don't slow a
  query down by much. The figures above were measured by hand.

Besides examples, whole runs on small generated files and queries are compared with a separate plain
model, in src/model.tests. That compares the CSV, each kind of table, the warnings and the clashes. The
other tests of whole runs are in src/runs, and test/readme.sh runs the examples on this page.
