#!/bin/sh
# Tests the output and exit codes of the built program, $PROGRAM. It runs in an empty folder.
set -eu
. "$(dirname "$0")/expect.sh"

printf 'gauge up{host="a"}\n60 1\n' > in
printf 'host  1970-01-01T00:01:00Z\na                        1\n' > expected
expect_exit 0 "$PROGRAM" in -q up
diff expected out

expect_exit 1 "$PROGRAM" in -q down
expect_text err "there's no metric called down"

expect_exit 2 "$PROGRAM" missing -q up
expect_text err 'no such file or folder'

expect_exit 101 sh -c '"$PROGRAM" in -q up > /dev/full'
expect_text err "couldn't write"

expect_exit 0 "$PROGRAM" --help
expect_text out usage
