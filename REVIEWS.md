# Reviews

## 2027-01-06, of 69d9aa2

### What I tried
I read the code and its claims, and ran the built program on:
- the 24 given cases, precedence, keywords, wildcards, bad slopes, and chains of 100,000 operators
- odd times, durations and numbers, CRLF, a byte order mark, and series with no samples
- a file given twice, cut short, emptied during a session, linked or piped in, and lmq's own output
- the prompt in a terminal, with history, Ctrl-C, pasted lines and redirected output
- 300,000 series, 200,000 metrics, 10,000 label names, a 20 MB label and two million shuffled samples.
  None took over 5 s.

I found no panic, and nothing wrong in `slope` itself.

### Bugs, worst first
**1. A filter or a lost partner can put a number under another series' labels.** Later operators and
aggregates then give wrong answers.

*Input (a):*
```text
gauge written{cluster="a", host="a1"}
0 1000
gauge applied{cluster="a", host="a2"}
0 100
gauge applied{cluster="a", host="a3"}
0 1000
gauge load{host="a1"}
0 1
gauge load{host="a2"}
0 9
gauge load{host="a3"}
0 1
```
`when written - on (cluster) applied > 500 and load > 5` lists a2, with a peak of 900. Now ask about
just that host: `when written - on (cluster) applied{host="a2"} > 500 and load > 5`.
- Right answer: the same row, since "a filter never changes which series match" (NOTES.md, rule 3).
- It printed `no episodes`, having matched a2's lag with a1's load. It warned that a2's and a3's `load`
  have no partner, much as the first query did of a1's.

*Input (b):* on examples/outage.txt, `sum by (region) (memory_mb{host="web1"} - on () memory_mb)` gives
`eu` 210 and `us` 179. Add `{region="us"}` to the second `memory_mb`.
- Right answer: `us` 179, as before, since it's the same two series.
- It printed `eu` 179, with no mark and no warning.

*Input (c),* with no filter:
```text
gauge written{db="a", region="eu"}
0 1000
gauge written{db="b", region="eu"}
0 10
gauge applied{db="a", region="us"}
0 100
gauge applied{db="a", region="asia"}
0 1000
gauge applied{db="b", region="eu"}
0 5
gauge up{region="eu"}
0 1
gauge up{region="us"}
0 1
gauge up{region="asia"}
0 1
```
`sum by (region) (written - on (db) (applied * up))` gives `asia` 0, `eu` 5 and `us` 900. Remove the
file's last two lines, and ask again.
- Right answer: `eu` 5 and `us` 900, since only `asia` lost a partner. README.md said that "taking partners
  away never changes an aggregate's number that's still called complete".
- It printed `eu` 905, unmarked, and no `us`. The warning named only the series in `asia`.

README.md's sentence on a result's labels allows these answers, so it and rule 3 can't both stand.

**2. A leap second can invent a restart.** Ask for `increase(a[1m])` and `resets(a[1m])` of:
```text
counter a
2016-12-31T23:59:59.5Z 1000
2016-12-31T23:59:60.5Z 1002
2017-01-01T00:00:00Z 1003
```
- Right answer: 3 and 0, or else an error that leap seconds aren't taken. These are valid RFC 3339 times,
  in order, and the counter only climbs.
- It printed 1005 and 1, with no mark or warning. With different values at `23:59:60Z` and `00:00:00Z`,
  it refused the file for having "two values at 2017-01-01T00:00:00Z".

This is rare: it needs samples no more than a second apart, from a clock that writes `:60`.

**3. The nesting limit is off by one.** The input is `1` inside 200 pairs of parentheses.
- Right answer: 1, since NOTES.md says that "a query may be nested 200 deep".
- It failed with "the query is nested more than 200 deep". 199 pairs work. This is harmless.

### Known gaps, for the owner to decide
README.md or NOTES.md names each of these. I tried them, and each could mislead someone.
- **`when` can say `no episodes` of a host that it never checked.** With `used` at 1 for host a and 99 for
  b, and a `limit` of 50 for a alone, `when used > limit` prints that and exits with 0. Only standard error
  mentions b. Rule 11 says that missing data never passes for all clear.
- **`for` drops an outage that began before the period.** On examples/outage.txt, with `--step 1m`,
  `when memory_mb > 1000 for 2m` lists web2 from 10:01 to 10:03. From 10:03 on, it prints `no episodes`.
- **Nothing between steps is seen.** With `--step 5m`, `when memory_mb > 1000` misses web2's 3980.
- **A silence within the lookback isn't marked.** web3 is silent for the last three of five minutes, yet
  `sum(rate(requests[5m]))` is a complete 264, and `count(memory_mb)` is 3.
- **A script goes on after a bad command.** `-q ':at 10:02' -q memory_mb` prints an error, answers for
  10:05, and exits with 1.
- **A label that only one side has isn't compared.** A host's 10 `errors` are divided by its canary's 10
  `requests` too, which shows the canary failing every time, with no warning.
- **A number that's cut short is still used.** A counter at 90000, 96000 and a cut-off `10` shows a restart,
  unmarked, after the warning about the line break.
- **Large counters are rounded silently.** From 18446744073709000000 to 18446744073709000600, `increase` is 0.
- **Labels that differ only in control characters print alike,** even in CSV.
- **A counter's slope across a restart isn't the ticket's formula.** 300, 420, 60 over two minutes gives
  1.5, and not -2. That's the open question in NOTES.md, and it agrees with SPEC.md.

## 2027-01-07, of c624728

The code is the same as at 69d9aa2, so this adds to the review above.

### What I tried
I read the code and its claims, and ran the built program on:
- the 24 given cases, which pass, and each bug and gap above, which are all still there
- 177,000 damaged queries and 3,000 damaged files, with no panic
- the years 0 and 9999, durations from 1ns to 73,000 years, -0, sums that overflow, a file given three
  times, a full disk and closed streams
- the prompt, with lines pasted, typed while files load and typed during a query
- 12 million samples, with and without a gap, and windows from 5m to 1d.

### Bugs, worst first
Bug 1 above is still the worst. This new one comes next, ahead of the leap second.

**4. One gap in a gauge makes its slope take minutes instead of seconds.** The input is a week of samples
from 20 hosts, which all go silent once, for ten minutes:
```sh
awk -v gap=600 'BEGIN { for (h = 0; h < 20; h++) { printf "gauge disk{host=\"h%d\"}\n", h
  for (t = 0; t <= 604800; t++) if (t <= 600000 || t >= 600000 + gap) print t, t } }' > week
tmp/main week --step 10s -q 'max(slope(disk[1d]))'
```
- Right answer: the table in about 2 s, which is what it takes with `gap=0`, or with `[5m]`. README.md says
  that the time for a gauge's slope "hardly depends on the window's length", and files from an outage are
  likely to have a gap.
- It took 221 s. Asking about just the second day (`--from 86400 --to 172800`), where no window reaches the
  gap, took 41 s. With `gap=0` that takes 1.6 s, and prints the same table.

### Known gaps, for the owner to decide
These are in addition to those above.
- **A burst or a restart can fall between two windows, even if they touch.** Take a counter `errors` that's
  0 at 7 and 52 seconds, and 5000 at 67 and 112. With `--from 60 --to 120 --step 1m`, `increase(errors[1m])`
  is a complete 0 at both steps, and `when increase(errors[1m]) > 0` prints `no episodes`. If it drops from
  9000 to 0 there instead, so does `when resets(errors[1m]) > 0`. That follows from rule 5 in NOTES.md, but
  a window as long as the step is a natural thing to ask for, and README.md's examples use one.
- **A restart isn't seen if the counter catches up.** One that's at 100, restarts, and reaches 150 by its
  next sample has an `increase` of 50 and no `resets`, unmarked.
- **A retired series never goes away.** If `used` and `size` have `v="1"` only at 0 seconds, and `v="2"`
  only at 9000, then at 9000 `used / on (host) size` is refused as ambiguous. And `when sum(used) > 5` is
  unknown where the one live series is 1, so after a deployment it can't be clear without a filter.
- **With the limit on the left, the peak is the limit.** On examples/outage.txt, with `--step 1m`,
  `when 1000 < memory_mb` shows a peak of 1000 at 10:01, where web2 reached 3980 at 10:03.
- **A long window over a period is slow for counters too,** with no gap. With the samples above as a
  counter and `gap=0`, `max(rate(disk[1d]))` takes 47 s at `--step 1m`. Ctrl-C then ends the whole session.

## 2027-01-07, of 034986a

The code is still the same as at 69d9aa2. I looked where the two reviews above didn't, and didn't try their
findings again.

### What I tried
I read the code, and checked the built program from Python. I found nothing wrong in:
- 30,000 formulas of plain numbers, for precedence, signs and a table's rounding
- 20,000 groups' sums and averages near overflow, against exact fractions
- 30,000 times in both forms, with offsets, and 5,000 wildcards on labels with quotes, `#` and wide
  characters, read back from CSV
- 55,000 nested aggregates' numbers, before and after a partner was taken away, with no `on` or `ignoring`.
  None changed and was still called complete.

By hand, I tried habits from PromQL, other ways to write a time or a duration, files with CR line ends, and
the prompt with Ctrl-Z, a resized window and pasted comments. I also tried series that come and go.

### Bugs, worst first
Bug 1 is still the worst. This new one ranks with bug 4.

**5. Series that come and go make a period take minutes instead of seconds.** The input is a week of samples
from 500 pods, which are replaced every hour by pods with new names:
```sh
awk -v life=3600 'BEGIN { for (p = 0; p < 500; p++) for (t = 0; t < 604800; t += 60) {
  if (t % life == 0) printf "gauge memory{pod=\"p%d-%d\"}\n", p, t / life
  print t, 1 } }' > pods
tmp/main pods --step 1m --lookback 59s -q 'sum(memory)'
```
- Right answer: the table in a few seconds. With `life=604800` it takes 1.4 s, and has the same steps, the
  same five million samples and the same 500 of them at each step. README.md says that "a period takes time
  in proportion to its steps and to the samples in each window".
- It took 179 s, or 152 s from `stet release`, though the file loads in 0.6 s. At `--step 15s` I stopped it
  after ten minutes. The numbers were right.

`sum(rate(requests[5m]))` at `--step 1m` does the same. On a week of 100 pods that live for ten minutes each,
it took 66 s, against 0.3 s if they keep their names.

### Known gaps, for the owner to decide
These are in addition to those above.
- **By default, a period can leave out the newest samples,** which is where an outage is likely to be. Take a
  counter `errors` with a sample each minute from 0 to 110 minutes, which is 0 until minute 70 and then climbs
  to 40000. With `--step 1h`, `when errors > 0` prints `no episodes`, with no warning, since the last step
  is at minute 60. With `--from 3600` too, so does `when increase(errors[61m]) > 0`, whose window is as long
  as README.md advises. NOTES.md says that the end is only included if a step lands on it, but README.md
  says that by default a period "covers all the samples".
- **`!~` with a regular expression silently excludes nothing.** On examples/outage.txt,
  `sum(increase(errors{code!~"5.."}[5m]))` is 3540, all of it from codes 500 and 503, and
  `count(memory_mb{host!~"web1|web2"})` is 3. Both are valid PromQL, where they mean something else. `=~`
  gets an error that explains wildcards, but `!~` gets no word. Nor does a typo, as in `host!="wbe2"`.
- **A new counter's first value is never counted.** Many exporters only create `errors{code="503"}` at its
  first error. If it appears at 180 seconds with 5000, and is still 5000 at 300, then `increase(errors[5m])`
  is a complete 0, and `when increase(errors[5m]) > 0` prints `no episodes`.
- **One sample can satisfy `for 5m`.** Take a gauge `cpu` that's 10 at 0 seconds, 99 at 60 and 10 at 420.
  With `--step 1m`, `when cpu > 90 for 5m` lists a five-minute episode, unmarked, since the lookback repeats
  the one reading. So a spike just before a host goes silent passes for a long one.
