#!/bin/sh
# A large crew takes seconds and not minutes in the built program, $PROGRAM, for the shapes of
# record and the half-lives below. Not every shape is quick: see the limits in README.md.
set -e

# Writes 300,000 entries by 60,000 people. The arguments give entry i's minute and its person.
write_record() {
  awk "BEGIN {
    for (i = 0; i < 300000; i++) {
      m = $1
      printf \"%d-%02d-%02d %02d:%02d P%d\n\", 2005 + int(m / 483840), 1 + int(m / 40320) % 12,
        1 + int(m / 1440) % 28, int(m / 60) % 24, m % 60, $2
    }
  }" > record
}

expect_quick() {
  timeout 40 "$PROGRAM" record "$@" > out || { echo "failed or too slow: $shape $*"; exit 1; }
  grep -q 'pushes of air by a crew of 60,000' out
}

shape='steady turns'
write_record 'i * 30' 'i % 60000'
expect_quick --half-life 1m
expect_quick --half-life 365d

shape='one date from a clock that was never set'
echo '1970-01-01 P0' >> record
expect_quick

shape='two stray dates, which slow the fitted fade'
echo '1925-01-01 P1' >> record
expect_quick

shape='a crowd, and then a long solo'
write_record 'i' '(i < 60000 ? i : 0)'
expect_quick --half-life 7d

shape='everyone at once, on five days'
write_record 'int(i / 60000) * 14400' 'i % 60000'
expect_quick --half-life 1d
