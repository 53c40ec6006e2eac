# lmq

A query language for saved server measurements. It selects series by label, computes rates that allow
for counter resets, aggregates, and does arithmetic between results, at one moment or across a period.

Build it with `stet release -o out/lmq`, and try it on the sample outage:

```console
$ out/lmq examples/outage.txt --from 2027-01-05T10:01:00Z --step 1m -q '100 * sum by (host) (rate(errors[1m])) / sum by (host) (rate(requests[1m]))'
host                       web1       web2     web3
2027-01-05T10:01:00Z  0.0909091  0.0909091      0.1
2027-01-05T10:02:00Z  0.0909091          5      0.1
2027-01-05T10:03:00Z  0.0833333         50  no data
2027-01-05T10:04:00Z   0.181818         10  no data
2027-01-05T10:05:00Z  0.0909091  0.0909091  no data
$ out/lmq examples/outage.txt -q 'sum(rate(requests[2m]))'
2027-01-05T10:05:00Z
                *205
* partial: leaves out series that had no value
$ out/lmq examples/outage.txt -q 'rate(errors[2m]) / rate(requests[2m])'
error at 1:18: `/` is ambiguous: 2 series on its left match 2 on its right
  | rate(errors[2m]) / rate(requests[2m])
  |                  ^
  they match on {host="web2", region="eu"}
  on the left, they differ in (code):
    {code="500", host="web2", region="eu"}
    {code="503", host="web2", region="eu"}
  on the right, they differ in (method):
    {host="web2", method="GET", region="eu"}
    {host="web2", method="POST", region="eu"}
  to leave one series on a side, filter it or wrap it in `sum without (...)`
```

## Running it
`lmq FILE... -q QUERY` answers a query, and `-q` may be repeated. Without it, lmq prompts for queries,
or reads one from each line of standard input. Commands can go wherever queries do.

| Option | Command | Effect |
|-|-|-|
| `--at TIME` | `:at [TIME]` | Ask about one moment. The default is that of the last sample. |
| `--step 1m`, with `--from TIME` and `--to TIME` if you like | `:step 1m [FROM [TO]]` | Ask about a period. By default it covers all the samples. |
| `--lookback 5m` | `:lookback 5m` | Set how long a sample stands for its series. The default is 5m. |
| `--format csv` | | Print a line for each series and step, with all of a number's digits. |
| | `:metrics`, `:help`, `:quit` | List what the files hold, recall the syntax, or leave. |

It exits with 1 if a query or a command failed, and with 2 for a bad option or file.

## Files
```text
# A `counter` only climbs, until a restart. A `gauge` may go either way.
counter requests{host="web1", region="eu"}
  2027-01-05T10:00:00Z 90000
  1799143260 96000
gauge temperature
  2027-01-05T11:00:00+01:00 -3.5
```
A time is RFC 3339, or seconds since 1970. Samples may be in any order, and a series may be spread over
several files. Where a value is missing, leave out its line. A negative counter is refused, and so are
two different values for one series and time.

## Queries
| Write | For |
|-|-|
| `requests{region="eu", host!="web1"}` | Each series' newest sample within the lookback. `~` and `!~` take the wildcards `*` and `?`. A label that a series lacks reads as `""`. |
| `rate(requests[5m])` | A counter's growth per second. `increase` gives the growth itself, and `resets` the number of drops. |
| `sum by (region) (…)` | One series for each region. There are also `avg`, `min`, `max` and `count`, and `without (host)`. With no labels, everything is one group. |
| `a / b`, `100 * a` | Arithmetic with `+ - * /`, numbers and parentheses. |
| `a / on (host) b`, `a / ignoring (code) b` | The same, with a choice of labels to match on. |

**Windows** include both edges, so `[5m]` at 10:05 sees the samples at 10:00 and at 10:05. A rate is the
growth from the window's first sample to its last, divided by the time between those two. Nothing is
extrapolated, and it takes two samples. After a drop, the new value counts as growth from zero. A
restart can't be seen if the counter has caught up with its old value by the next sample.

**Matching** compares the labels that occur on both sides. One series may match several, on either
side, but several against several is an error. A result has the labels of the side with several series,
or else of the left side, plus any others that the single partner has. A series with no partner is left
out, with a warning. All this goes by labels alone, whether or not a series has data at that moment.

**Missing data** prints as `no data`, and arithmetic on it gives `no data`. Division by zero and
overflow give `undefined`. An aggregate uses the series that have a number, and if it had to leave any
out, it's marked with `*`, as is whatever is computed from it.

## What's proved, and what's only tested
These are proved of the functions that make each decision:
- Putting a series in order loses no sample and invents none. A window has just the samples between its
  edges, and a selector takes the newest of those.
- A rate, an increase or a count of resets is never negative if no sample is. It's missing exactly when
  the window has fewer than two samples.
- Arithmetic is missing exactly when either side is, and an aggregate exactly when all its members are. A
  number goes unmarked only if each value that went into that operation was an unmarked number.
- Given the labels to compare, matching fails exactly when several series match several. Otherwise it
  finds all the series that agree on those labels, and no others.
- A period has as many steps as fit between its start and its end.

The rest is only tested: reading files and queries, refusing bad samples, working out a window's
edges, the numbers themselves, choosing the labels to compare, turning matches into labeled results,
which operator an error points at, and printing. Besides examples, whole runs on generated files and
queries are compared with a separate plain model, in src/model.tests.

The samples are held in memory. Eleven million of them load in about a second and take 200 MB. A period
takes time in proportion to its steps and to the samples in each window. On that data, 1,440 steps take
3 s with a window of 5m, and 24 s with one of 6h.
