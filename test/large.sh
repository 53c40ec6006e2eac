#!/bin/sh
# Runs the built program on a day of samples from 1,000 hosts, and on 100,000 series.
set -eu
. "$(dirname "$0")/expect.sh"

# Every host serves 2 requests a second, and restarts just after a sample every 100 minutes.
awk 'BEGIN {
  for (host = 0; host < 1000; host++) {
    printf "counter requests{host=\"h%d\", region=\"r%d\"}\n", host, host % 4
    for (minute = 0; minute <= 1440; minute++) print minute * 60, ((minute + host) % 100 + 1) * 120
  }
}' > day
"$PROGRAM" day --format csv --from 60 --step 1m -q 'sum by (region) (rate(requests[1h]))' > out

# Until 00:55, a window starts more than the lookback before the first sample.
expect_equal "$(grep -c 'T00:.*,500,partial$' out)" 216
expect_equal "$(grep -c ',500,complete$' out)" 5544
expect_equal "$(grep -c . out)" 5761

# A counter's slope allows for its restarts too.
"$PROGRAM" day --format csv --from 60 --step 1m -q 'sum by (region) (slope(requests[1h]))' > slopes
cmp out slopes

# In a gauge, the same drops are falls.
sed 's/^counter requests/gauge queue/' day > queues
"$PROGRAM" queues --format csv --from 60 --step 1m -q 'when slope(queue[1m]) < 0' > out
expect_equal "$(grep -c ',-198,1970.*,complete$' out)" 14400
expect_equal "$(grep -c . out)" 14401

# Ten hosts restart each minute. At the first step, no window has two samples yet.
"$PROGRAM" day --format csv --step 1m -q 'when resets(requests[1m]) > 0' > out
expect_equal "$(grep -c ',1,1970.*,complete$' out)" 14400
expect_equal "$(grep -c ',,,unknown$' out)" 1000
expect_equal "$(grep -c . out)" 15401

# A counter is this high for its last ten steps, unless an end of the day cuts them short.
"$PROGRAM" day --step 1m -q 'when requests > 10800 and rate(requests[1h]) >= 0 for 9m' > out
expect_equal "$(grep -c '12000  1970' out)" 14320
expect_equal "$(grep -c '^host' out)" 1

# An episode of 8.6 million steps is one row.
expect_equal "$("$PROGRAM" day --format csv --step 10ms -q 'when max(requests{host="h0"}) > 0' | tail -n +2)" \
  '{},1970-01-01T00:00:00Z,1970-01-02T00:00:00Z,12000,1970-01-01T01:39:00Z,complete'

awk 'BEGIN {
  for (host = 0; host < 100000; host++) printf "gauge load{host=\"h%d\"}\n0 %d\n", host, host + 1
}' > wide
expect_equal "$("$PROGRAM" wide --format csv -q 'sum(load / load)' | tail -n 1)" \
  '1970-01-01T00:00:00Z,{},100000,complete'

"$PROGRAM" wide -q 'when load > avg(load) and load <= 90000' > out
expect_equal "$(grep -c '^h[0-9]' out)" 40000

# Nine hosts in ten lose their partners, which marks the total, but none of the other hosts.
by_host='sum by (host) (load / load{host~"*0"})'
"$PROGRAM" wide --format csv -q "$by_host" -q "sum($by_host)" > out 2> err
expect_equal "$(grep -c ',1,complete$' out)" 10000
expect_equal "$(tail -n 1 out)" '1970-01-01T00:00:00Z,{},10000,partial'

expect_exit 1 "$PROGRAM" wide -q 'load / on () load'
expect_equal "$(grep -c 'and 99992 more' err)" 2

# Each host matches just its own copy, which puts `side` in doubt.
awk 'BEGIN {
  for (host = 0; host < 100000; host++) {
    for (side = 1; side <= 2; side++) printf "gauge load{host=\"h%d\", side=\"%d\"}\n0 %d\n", host, side, side
  }
}' > twins
gap='load{side="2"} - ignoring (side) load{side="1"}'
expect_exit 1 "$PROGRAM" twins --format csv -q "sum by (side) ($gap)" -q "sum($gap)"
expect_equal "$(grep -c 'leaves the label side in doubt' err)" 1
expect_equal "$(tail -n +2 out)" '1970-01-01T00:00:00Z,{},100000,complete'

# A period is printed as it's worked out, so even one of 86 billion steps starts at once.
expect_equal "$("$PROGRAM" day --step 1us -q 1 | head -n 1)" '1970-01-01T00:00:00Z         1'
