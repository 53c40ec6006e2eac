# Notes

## Rules that must always hold
1. A restart never gives me a negative rate or slope: a counter that drops has started again from zero.
2. Missing data is never shown or counted as zero, and I'm told when an answer leaves some out. A number is
   marked partial just when one of these is behind it:
   - a window that held a silence longer than the lookback
   - an aggregate that left out a series with no number
   - a group that may have lost a series for want of a partner.

   Behind a peak is every side of every comparison, at every step of its episode. A mark never changes a
   number, or which series an answer has. In a `when` query alone it can add a row, since a comparison that
   fails with a partial side is unknown.
3. Arithmetic only combines series whose labels match, and misses no such pair. A filter or a lost partner
   never makes a number match a different series, or count in a different group. At worst the query is
   refused.
4. If several series on the left match several on the right, I get no numbers. I'm shown the operator
   that's responsible, and the labels that clash.
5. An answer uses the samples in its window, and none from before or after it.
6. Each step of a period has the answer that I'd get by asking about that moment alone. In a `when`
   query, that's its state: met, clear or unknown.
7. The order of my files, and of the samples in them, makes no difference to an answer.
8. Missing data never passes for all clear. Each step of each series is in no row of a `when` query if it's
   clear, and otherwise in exactly one. `for` then removes only whole stretches that are too short, and never
   changes a row.
9. A gauge that ends a window where it began has a slope of 0, whatever it did in between.

## Other rules
- A table shows six significant digits, or all of the whole part below 10^15.
- Times are kept to the microsecond, in the years 0 to 9999, and are printed in UTC. Finer digits are
  dropped from RFC 3339 and refused in seconds since 1970.
- A name starts with an ASCII letter or `_`, and may also have digits, `.` and `:`. A label's value may
  escape `\"` and `\\`. In a file, a query or a command, `#` starts a comment that ends with its line.
- In a wildcard, a backslash makes the next character literal, so `~"a\\*"` only matches `a*`.
- A metric has one kind across all the files. Files with no samples at all are refused.
- An unknown metric is an error, and so is a rate or a slope of anything but a selector with a window.
- A slope is `undefined` if the change itself overflows, even if the change per second would fit.
- Naming a label that the metrics in question don't have, or that an aggregate has dropped, is an error.
  Filters that leave no series only give a warning.
- The lookback includes both of its edges.
- `count` of a group with no data is `no data`, and not 0.
- A series with no data keeps its row or column. Series are sorted by their labels.
- An ambiguous match reports the first set of series that clash, with up to 8 from each side.
- A label is in doubt for a whole result, even once the series that raised the doubt has been left out. The
  error is about the earliest doubt that's in the way. If the operator that compares the label also has a
  clash, the error is about the clash.
- A query may be nested 200 levels deep, so that it can't overflow the stack. The innermost number, selector
  or function of a window is one level. Each pair of parentheses, aggregate or leading `-` around it adds
  another, and other operators add none. So 199 pairs of parentheses are the most that work.
- After an operator, a comparison's symbol or `and`, `on` and `ignoring` are keywords. A metric with such
  a name needs parentheses there.
- A line that reads as an ordinary query is one. So `when - 5` subtracts from a metric called `when`, but
  `when -5 < load` lists episodes. Metrics may be called `and` and `for` too.
- `for 0s` keeps every row, and is the only `for` that one moment allows.
- A period's table of values starts again, with its headings, every 100 steps. Episodes are in one table,
  and none is printed until the whole period has been worked out.
- A session goes on after an error. Mistakes that are typed at the prompt don't change the exit code.
  With `TERM=dumb` there's no prompt, and lines are read as they are from a pipe.
- Ctrl-C clears the line at the prompt, but ends the program while a query is running.
