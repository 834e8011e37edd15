#!/bin/sh
# Tests the output and exit codes of the built program, $PROGRAM. It runs in an empty folder.
set -eu
sample=$(dirname "$0")/../sample

expect_exit() {
  expected=$1
  shift
  code=0
  "$@" || code=$?
  [ "$code" = "$expected" ] || { echo "$*: exited with $code, and not $expected" >&2; exit 1; }
}

expect_exit 0 "$PROGRAM" "$sample/stories.csv" > out
diff "$sample/queue.txt" out

# As in README.md, rejecting the first suggestion leaves just the second.
echo 'decision,tag,relation,other' > january.csv
echo 'rejected,H/C,synonym,Hurt/Comfort' >> january.csv
expect_exit 0 "$PROGRAM" "$sample/stories.csv" --decisions january.csv > out
sed '1,/^$/d; s/^2\./1./' "$sample/queue.txt" | diff - out

expect_exit 1 "$PROGRAM" missing
expect_exit 2 "$PROGRAM"
expect_exit 3 "$PROGRAM" "$sample/stories.csv" > /dev/full
