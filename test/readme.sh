#!/bin/sh
# Runs each command in README.md's console blocks, and checks that it prints just what's shown.
set -eu
. "$(dirname "$0")/expect.sh"

project="$(dirname "$0")/.."
mkdir examples out
cp "$project/examples/outage.txt" examples
ln -s "$PROGRAM" out/lmq

awk '/^```/ { is_console = ($0 == "```console"); next } is_console' "$project/README.md" > shown
expect_text shown '$ out/lmq'

# One example shows an error, so these go by what's printed and not by exit codes.
sed -n 's/^\$ //p' shown | while IFS= read -r command; do
  printf '$ %s\n' "$command"
  sh -c "$command" < /dev/null 2>&1 || true
done > printed
diff shown printed
