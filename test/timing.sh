# Helpers for the scripts that compare how long two runs of $PROGRAM take.

# Runs the program on an easy input, and sets a limit from that which allows for a busy machine.
set_pace() {
  began=$(date +%s)
  "$PROGRAM" --format csv "$@" > easy
  limit=$((4 * ($(date +%s) - began) + 10))
}

keep_pace() {
  timeout "$limit" "$PROGRAM" --format csv "$@" > out \
    || { echo "$*: failed, or took over $limit s"; exit 1; }
}
