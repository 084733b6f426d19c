#!/bin/sh
# Tests the output and exit codes of the built program, $PROGRAM. It runs in an empty folder.
set -eu

# Runs a command, saves what it prints in the files out and err, and checks its exit code.
expect_exit() {
  expected_code=$1
  shift
  code=0
  "$@" > out 2> err || code=$?
  if [ "$code" != "$expected_code" ]; then
    echo "$*: expected exit code $expected_code, but got $code: $(cat err)"
    exit 1
  fi
}

expect_text() {
  grep -qF -- "$2" "$1" || { echo "expected '$2' in $1, but got: $(cat "$1")"; exit 1; }
}

cp -R "$(dirname "$0")/../example/." .
options='--site site.json --windows windows.csv'

expect_exit 1 "$PROGRAM" $options logs/*
diff report.txt out

expect_exit 1 "$PROGRAM" $options --scope scope.csv logs/*
diff scoped-report.txt out

# A log can come from a pipe, as it would from zcat.
mkfifo pipe
cat logs/* > pipe &
expect_exit 1 "$PROGRAM" $options pipe
expect_text out 'By Alice Ng or Bob Ruiz'

expect_exit 2 "$PROGRAM" $options missing
expect_text err 'no such file or folder'

# A report that's lost mustn't pass for one that was written.
if [ -c /dev/full ]; then
  expect_exit 3 sh -c '"$@" > /dev/full' sh "$PROGRAM" $options logs/*
  expect_text err 'the report is incomplete'
fi

expect_exit 0 "$PROGRAM" --help
expect_text out usage
