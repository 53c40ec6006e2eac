#!/bin/sh
# Checks that series which come and go don't slow down an aggregate, on a week of samples, one each
# minute.
set -eu
. "$(dirname "$0")/expect.sh"
. "$(dirname "$0")/timing.sh"

# Takes the metric, the number of pods, and how many seconds pod p keeps a name.
write_week() {
  awk 'BEGIN {
    for (p = 0; p < '"$2"'; p++) {
      life = '"$3"'
      for (t = 0; t < 604800; t += 60) {
        if (t % life == 0) printf "'"$1"'{app=\"a%d\", pod=\"p%d-%d\"}\n", p % 4, p, t / life
        print t, t % life
      }
    }
  }' > week
}

write_week 'gauge memory' 500 604800
set_pace week --step 1m --lookback 59s -q 'sum(memory)'
write_week 'gauge memory' 500 3600
keep_pace week --step 1m --lookback 59s -q 'sum(memory)'

# A sum is partial, since the pods of all the other hours have no data.
expect_equal "$(grep -c ':02:00Z,{},60000,partial$' out)" 168
expect_equal "$(grep -c ',partial$' out)" 10080

# The same goes for every aggregate and function, wherever the aggregate is, and even if some pods
# last all week among those that last for minutes.
write_week 'counter requests' 100 604800
set_pace week --step 1m -q 'sum(rate(requests[5m]))'
write_week 'counter requests' 100 'p % 10 == 0 ? 604800 : 120 * (p % 10)'
for query in \
  'sum(rate(requests[5m]))' \
  'avg by (app) (increase(requests[1h]))' \
  'max without (pod) (resets(requests[5m]))' \
  'min(slope(requests{app!="a0"}[5m]))' \
  'max(sum by (app) (requests) / count(requests))' \
  'when sum(requests) > 0 and count by (app) (requests) < 10'
do
  keep_pace week --step 1m -q "$query"
done
