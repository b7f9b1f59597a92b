#!/bin/sh
# Tests the output and exit codes of the built program, $PROGRAM. It runs in an empty folder.
set -eu

# Runs a command, saves what it prints in the files out and err, and checks its exit code.
expect_exit() {
  expected_code=$1
  shift
  code=0
  "$@" > out 2> err || code=$?
  if [ "$code" != "$expected_code" ]; then
    echo "$*: expected exit code $expected_code, but got $code: $(cat err)"
    exit 1
  fi
}

expect_text() {
  grep -qF -- "$2" "$1" || { echo "expected '$2' in $1, but got: $(cat "$1")"; exit 1; }
}

demo=$(dirname "$0")/../demo
expect_exit 0 "$PROGRAM" "$demo/churn.jsonl"
diff "$demo/churn.txt" out

# Each kind of event may come in a file of its own.
for kind in limit scale place sample kill; do
  grep "\"event\":\"$kind\"" "$demo/churn.jsonl" > "$kind"
done
expect_exit 0 "$PROGRAM" place sample kill scale - < limit
diff "$demo/churn.txt" out

# The indexer grew 8 minutes after its move, so a shorter window takes it out of the cascade.
expect_exit 0 "$PROGRAM" "$demo/churn.jsonl" --window 5m
expect_text out 'Cascade 1: 2 evictions'

echo 'not JSON' > damaged
expect_exit 1 "$PROGRAM" damaged
expect_text err 'damaged:1:'

expect_exit 2 "$PROGRAM" missing
expect_text err 'no such file or folder'

if [ -w /dev/full ]; then
  expect_exit 3 sh -c '"$PROGRAM" "$1" > /dev/full' sh "$demo/churn.jsonl"
  expect_text err 'the output is incomplete'
fi

expect_exit 0 "$PROGRAM" --help
expect_text out usage
