#!/bin/sh
# Tests the output and exit codes of the built program, $PROGRAM. It runs in an empty folder.
set -e

expect_exit() {
  expected=$1
  shift
  code=0
  "$@" > out 2> err || code=$?
  [ "$code" = "$expected" ] || { echo "$*: exit code $code, not $expected: $(cat err)"; exit 1; }
}

expect_text() {
  grep -qF -- "$2" "$1" || { echo "expected '$2' in $1, but got: $(cat "$1")"; exit 1; }
}

printf '2024-03-01 Ada\n2024-03-09 Ben\n' > record
expect_exit 0 "$PROGRAM" record --half-life 1d
expect_text out 'Without Ada, the furnace would have stood cold'
expect_text out ' 2 DAYS LONGER '

expect_exit 0 "$PROGRAM" < /dev/null
expect_text out 'this crew is invented'

echo 'yesterday Cy' >> record
expect_exit 1 "$PROGRAM" record
expect_text err 'line 3'
[ ! -s out ]

expect_exit 2 "$PROGRAM" missing
expect_text err 'no such file or folder'

expect_exit 0 "$PROGRAM" --help
expect_text out usage
