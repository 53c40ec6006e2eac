#!/bin/sh
# Checks that silences don't slow down a gauge's slope, on a week of samples, one each second.
set -eu
. "$(dirname "$0")/expect.sh"
. "$(dirname "$0")/timing.sh"

# Takes the number of hosts, and a condition on t for the seconds that have a sample.
write_week() {
  awk 'BEGIN {
    for (host = 0; host < '"$1"'; host++) {
      printf "gauge disk{host=\"h%d\"}\n", host
      for (t = 0; t <= 604800; t++) if ('"$2"') print t, t
    }
  }' > week
}

write_week 20 1
set_pace week --step 10s -q 'max(slope(disk[1d]))'
write_week 20 't <= 600000 || t >= 600600'
keep_pace week --step 10s -q 'max(slope(disk[1d]))'

# A window is complete from five minutes short of a day, until the silence is five minutes old.
expect_equal "$(grep -c ',1,complete$' out)" $(((600300 - 86100) / 10 + 1))
expect_equal "$(grep -c ',1,partial$' out)" $(((86090 + 604800 - 600300) / 10))

# The same goes for any window and any lookback, wherever the silences are and however many.
write_week 2 1
set_pace week --step 2s -q 'max(slope(disk[5m]))'
early='t < 100 || t >= 700'
daily='t % 90000 >= 600'
ever_longer='t % 600 >= t / 2000'
many_short_and_one_long='t % 10 < 8 && (t < 300000 || t >= 300600)'
for kept in "$early" "$daily" "$ever_longer" "$many_short_and_one_long"; do
  echo "with a sample where $kept"
  write_week 2 "$kept"
  keep_pace week --step 2s -q 'max(slope(disk[1d]))' -q 'when slope(disk[7d]) < 0' \
    -q ':lookback 2s' -q 'max(slope(disk[6h]))'
done
