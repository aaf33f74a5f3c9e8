#!/bin/sh
# A large crew takes seconds and not minutes, in the built program, $PROGRAM.
set -e

# One date from a clock that was never set makes the fitted fade very slow.
awk 'BEGIN {
  print "1970-01-01 P0"
  for (i = 0; i < 400000; i++)
    printf "%d-%02d-%02d %02d:%02d P%d\n", 2005 + i % 19, 1 + i % 11, 1 + i % 27, i % 23, i % 59, i % 60000
}' > record

timeout 40 "$PROGRAM" record > out
grep -q '400,001 pushes of air by a crew of 60,000' out
